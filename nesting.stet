// The open critical sections of one loop, the mask that they make, and their tokens.

import ./counter
import ./mask { Kind, Mask }

// `loop_id` and `number` tell a section from every other. `kinds` is what it asked to mask, and
// `earlier` is the mask from just before it did.
pub type Section {
  pub readonly loop_id: Int,
  number: Int,
  pub readonly kinds: Mask,
  pub readonly earlier: Mask,
}

sealed Hidden

// The right to end one critical section.
pub unique type Token { hidden: Hidden<Section> } must finish

// A refused token comes back, since its section is still open. A failure couldn't carry it.
pub unique type Outcome = restored | refused(Token, Refusal)

pub type Refusal = not_innermost | wrong_loop

pub Refusal is Shown {
  fn text(self) -> LogLine {
    match self {
      :not_innermost => "a section inside the token's is still open"
      :wrong_loop => "the token was issued by another event loop"
    }
  }
}

pub data WrongLoop {}

pub WrongLoop is Shown {
  fn text(self) -> LogLine { "the abandoned token was issued by another event loop" }
}

// `sections` has the outermost first.
pub type Nesting {
  pub readonly loop_id: Int,
  issued: Int,
  pub readonly sections: List<Section>,
  pub readonly mask: Mask,
}
  // No two sections share a number, so a token can't stand for any but its own.
  claim every i, section in @sections {
    section.loop_id == @loop_id
      and section.number < @issued
      and every j in 0..i { @sections[j].number < section.number }
  }

  // An open section's kinds are masked now, and will still be when one inside it is restored.
  claim every section in @sections { covers(@mask, section.kinds) }
  claim every i, inner in @sections {
    every j in 0..i { covers(inner.earlier, @sections[j].kinds) }
  }

pub spec fn covers(mask: Mask, other: Mask) -> Bool {
  every kind: Kind {
    if other.has(kind) { mask.has(kind) }
  }
}

// This is an ordinary function because a spec function can't use `reveal`.
fn Token.section(self) -> Section { reveal @hidden }

pub spec fn section_of(token: Token) -> Section { token.section() }

pub fn Nesting.new(loop_id: Int) -> Nesting {
  claim result.loop_id == loop_id and result.sections.is_empty() and result.mask == Mask.empty()

  Nesting { loop_id, issued: 0, sections: [], mask: Mask.empty() }
}

pub fn Nesting.enter(edit self, kinds: Mask) -> Token {
  claim @mask == (old @mask).union(kinds)
  claim section_of(result).kinds == kinds and section_of(result).earlier == old @mask
  claim @sections == old @sections + [section_of(result)]

  section = Section { loop_id: @loop_id, number: @issued, kinds, earlier: @mask }
  @issued = counter.next(@issued)
  @sections.push(section)
  @mask = @mask.union(kinds)
  Token { hidden: Hidden(section) }
}

pub fn Nesting.restore(edit self, take token: Token) -> Outcome {
  spec own = section_of(old token)

  claim (result is :restored) == ((old @sections).last() == own)
  claim if result is :refused(returned, _) {
    identical(self, old self) and section_of(returned) == own
  } else {
    @mask == own.earlier and old @sections == @sections + [own]
  }

  claim (result is :refused(_, :wrong_loop)) == (own.loop_id != @loop_id)

  section = token.section()
  if section.loop_id != @loop_id { return :refused(token, :wrong_loop) }
  if @sections.last() != section { return :refused(token, :not_innermost) }

  Token { hidden: _ } = take token
  _ = @sections.pop()
  @mask = section.earlier
  :restored
}

// This uses the token up even when it fails, so that there's always a way to be rid of one.
pub fn Nesting.abandon(edit self, take token: Token) fails WrongLoop {
  spec own = section_of(old token)

  claim fails == not (old @sections).has(own)
  claim if fails { identical(self, old self) }
  claim @mask == old @mask
  claim @sections == (old @sections).filter(section => section != own)

  Token { hidden } = take token

  // The search would fail for another loop's token too, but only after looking at every section.
  if reveal hidden.loop_id != @loop_id { fail WrongLoop {} }
  at = @sections.find_last_where(section => section == reveal hidden) else fail WrongLoop {}
  _ = @sections.remove(at)
}
