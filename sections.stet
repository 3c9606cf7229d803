// The open sections of one loop, in order. Any of them can be removed in constant time.

import ./counter
import ./holders { Holders }
import ./mask { Kind, Mask }

// `loop_id` and `number` tell a section from every other, and `place` is where it's kept while it's
// open. `kinds` is what it asked to mask, and `earlier` is the mask from just before it did.
pub type Section {
  pub readonly loop_id: Int,
  number: Int,
  place: Size,
  pub readonly kinds: Mask,
  pub readonly earlier: Mask,
}

// `outer` and `inner` are the places of the section's neighbors.
type Link { section: Section, outer: Size?, inner: Size? }

// A doubly linked list. `in_order` has its sections, outermost first.
pub type Sections {
  pub readonly loop_id: Int,
  issued: Int,
  links: List<Link?>,
  vacant: List<Size>,
  innermost: Size?,
  holders: Holders,
  pub readonly in_order: ProofOnly<List<Section>>,
}
  // No two sections share a number, so a token can't stand for any but its own.
  claim every i, section in @in_order {
    section.loop_id == @loop_id
      and section.number < @issued
      and every j in 0..i { @in_order[j].number < section.number }
  }

  // The links hold those sections, in that order, and no others.
  claim @innermost == place_at(@in_order, @in_order.size - 1)
  claim every i, section in @in_order {
    section.place < @links.size
      and @links[section.place] is some(link)
      and link.section == section
      and link.outer == place_at(@in_order, i - 1)
      and link.inner == place_at(@in_order, i + 1)
  }

  claim every place, slot in @links {
    if slot is some(link) { link.section.place == place and @in_order.has(link.section) }
  }

  claim every i, place in @vacant {
    place < @links.size and @links[place] is none and every j in 0..i { @vacant[j] != place }
  }

  // Every place is in use or ready for reuse, so sections that have ended don't pile up.
  claim @links.size == @in_order.size + @vacant.size

  claim every kind: Kind {
    @holders.count(kind) == @in_order.count(section => section.kinds.has(kind))
  }

spec fn place_at(sections: [Section], i: Int) -> Size? { sections.get(i)?.place }

pub fn Sections.new(loop_id: Int) -> Sections {
  claim result.loop_id == loop_id and result.in_order.is_empty() and result.issued == 0

  Sections {
    loop_id,
    issued: 0,
    links: [],
    vacant: [],
    innermost: none,
    holders: Holders.new(),
    in_order: proof_only([]),
  }
}

pub fn Sections.has(self, section: Section) -> Bool {
  claim result == @in_order.has(section)

  @links.get(section.place) is some(some(link)) and link.section == section
}

pub fn Sections.is_innermost(self, section: Section) -> Bool {
  claim result == (@in_order.last() == section)

  @innermost == section.place and @has(section)
}

// Returns the kinds that some open section asked for.
pub fn Sections.held(self) -> Mask {
  claim every kind: Kind {
    result.has(kind) == @in_order.any(section => section.kinds.has(kind))
  }

  @holders.held
}

// Opens a section inside all the others. Inlining this and `remove` saves a quarter of its time.
pub inline fn Sections.add(edit self, kinds: Mask, earlier: Mask) -> Section {
  claim result.kinds == kinds and result.earlier == earlier
  claim @in_order == old @in_order + [result] and @issued == old @issued + 1
  claim @links.size == max(old @links.size, @in_order.size)

  number = @issued
  @issued = counter.next(number)
  place = @vacant.pop() else @links.size
  section = Section { loop_id: @loop_id, number, place, kinds, earlier }
  link = Link { section, outer: @innermost, inner: none }
  if place < @links.size { @links[place] = link } else { @links.push(link) }
  if @innermost is some(outer) { link_at(edit @links, outer).inner = place }
  @innermost = place
  @holders.add(kinds)
  @in_order = proof_only(@in_order + [section])
  section
}

pub inline fn Sections.remove(edit self, section: Section) {
  proved require @in_order.has(section)

  claim @in_order == (old @in_order).filter(other => other != section)
  claim @issued == old @issued

  spec at = @in_order.find(section) else 0
  Link { outer, inner, .. } = link_at(@links, section.place)
  if outer is some(place) { link_at(edit @links, place).inner = inner }
  if inner is some(place) { link_at(edit @links, place).outer = outer } else { @innermost = outer }
  @links[section.place] = none
  @vacant.push(section.place)
  @holders.remove(section.kinds)
  @in_order = proof_only(@in_order[..at] + @in_order[at + 1..])
}

// The panic is written out because a user's release doesn't take this package's claims as given.
// The loop's calls are proved never to reach it.
fn link_at(links: [Link?], place: Size) -> edit Link {
  if place < links.size and edit links[place] is some(link) { return link }
  panic("an open section has a link")
}
