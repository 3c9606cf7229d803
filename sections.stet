// The open sections of one loop, in order. Any of them can be removed in constant time.

import ./counter
import ./holders { Holders }
import ./mask { Kind, Mask }

// `loop_id` and `number` tell a section from every other, and `slot` is where it's kept while it's
// open. `kinds` is what it asked to mask, and `earlier` is the mask from just before it did.
pub type Section {
  pub readonly loop_id: Int,
  number: Int,
  slot: Size,
  pub readonly kinds: Mask,
  pub readonly earlier: Mask,
}

// `outer` and `inner` are the slots of the section's neighbors.
type Link { section: Section, outer: Size?, inner: Size? }

// A doubly linked list. `in_order` has its sections, outermost first.
pub type Sections {
  pub readonly loop_id: Int,
  issued: Int,
  links: List<Link?>,
  vacant: List<Size>,
  innermost: Size?,
  holders: Holders,
  pub readonly in_order: ProofOnly<List<Section>>,
}
  // No two sections share a number, so a token can't stand for any but its own.
  claim every i, section in @in_order {
    section.loop_id == @loop_id
      and section.number < @issued
      and every j in 0..i { @in_order[j].number < section.number }
  }

  // The links hold those sections, in that order, and no others.
  claim @innermost == slot_at(@in_order, @in_order.size - 1)
  claim every i, section in @in_order {
    section.slot < @links.size
      and @links[section.slot] is some(link)
      and link.section == section
      and link.outer == slot_at(@in_order, i - 1)
      and link.inner == slot_at(@in_order, i + 1)
  }

  claim every slot, kept in @links {
    if kept is some(link) { link.section.slot == slot and @in_order.has(link.section) }
  }

  claim every i, slot in @vacant {
    slot < @links.size and @links[slot] is none and every j in 0..i { @vacant[j] != slot }
  }

  // Every slot is in use or ready for reuse, so sections that have ended don't pile up.
  claim @links.size == @in_order.size + @vacant.size

  claim every kind: Kind {
    @holders.holding(kind) == @in_order.count(section => section.kinds.has(kind))
  }

spec fn slot_at(sections: [Section], i: Int) -> Size? { sections.get(i)?.slot }

pub fn Sections.new(loop_id: Int) -> Sections {
  claim result.loop_id == loop_id and result.in_order.is_empty() and result.issued == 0

  Sections {
    loop_id,
    issued: 0,
    links: [],
    vacant: [],
    innermost: none,
    holders: Holders.new(),
    in_order: proof_only([]),
  }
}

pub fn Sections.has(self, section: Section) -> Bool {
  claim result == @in_order.has(section)

  @links.get(section.slot) is some(some(link)) and link.section == section
}

pub fn Sections.is_innermost(self, section: Section) -> Bool {
  claim result == (@in_order.last() == section)

  @innermost == section.slot and @has(section)
}

// Returns the kinds that some open section asked for.
pub fn Sections.held(self) -> Mask {
  claim every kind: Kind {
    result.has(kind) == @in_order.any(section => section.kinds.has(kind))
  }

  @holders.held
}

// Opens a section inside all the others. Inlining this and `remove` saves a quarter of its time.
pub inline fn Sections.add(edit self, kinds: Mask, earlier: Mask) -> Section {
  claim result.kinds == kinds and result.earlier == earlier
  claim @in_order == old @in_order + [result] and @issued == old @issued + 1
  claim @links.size == max(old @links.size, @in_order.size)

  number = @issued
  @issued = counter.next(number)
  slot = @vacant.pop() else @links.size
  section = Section { loop_id: @loop_id, number, slot, kinds, earlier }
  link = Link { section, outer: @innermost, inner: none }
  if slot < @links.size { @links[slot] = link } else { @links.push(link) }
  if @innermost is some(outer) { link_at(edit @links, outer).inner = slot }
  @innermost = slot
  @holders.add(kinds)
  @in_order = proof_only(@in_order + [section])
  section
}

pub inline fn Sections.remove(edit self, section: Section) {
  proved require @in_order.has(section)

  claim @in_order == (old @in_order).filter(other => other != section)
  claim @issued == old @issued

  spec at = @in_order.find(section) else 0
  Link { outer, inner, .. } = link_at(@links, section.slot)
  if outer is some(slot) { link_at(edit @links, slot).inner = inner }
  if inner is some(slot) { link_at(edit @links, slot).outer = outer } else { @innermost = outer }
  @links[section.slot] = none
  @vacant.push(section.slot)
  @holders.remove(section.kinds)
  @in_order = proof_only(@in_order[..at] + @in_order[at + 1..])
}

// The panic is written out because a user's release doesn't take this package's claims as given.
// The loop's calls are proved never to reach it.
fn link_at(links: [Link?], slot: Size) -> edit Link {
  if slot < links.size and edit links[slot] is some(link) { return link }
  panic("an open section has a link")
}
