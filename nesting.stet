// The open critical sections of one loop, the mask that they make, and their tokens.
// What each call promises is claimed once, on the call in eventmask.stet that makes it.

import ./mask { Kind, Mask }
import ./sections { Section, Sections }

sealed Hidden

// The right to end one critical section.
pub unique type Token { hidden: Hidden<Section> } must finish

// A refused token comes back, since its section is still open. A failure couldn't carry it.
pub unique type Outcome = restored | refused(Token, Refusal)
pub unique type AbandonOutcome = abandoned | refused(Token, Refusal)

pub type Refusal = not_innermost | wrong_loop

pub Refusal is Shown {
  fn text(self) -> LogLine {
    match self {
      :not_innermost => "a section inside the token's is still open"
      :wrong_loop => "the token was issued by another event loop"
    }
  }
}

pub type Nesting { pub readonly open: Sections, pub readonly mask: Mask }
  // An open section's kinds are masked now, and will still be when one inside it is restored.
  claim every section in @open.in_order { covers(@mask, section.kinds) }
  claim every i, inner in @open.in_order {
    every j in 0..i { covers(inner.earlier, @open.in_order[j].kinds) }
  }

pub spec fn covers(mask: Mask, other: Mask) -> Bool {
  every kind: Kind {
    if other.has(kind) { mask.has(kind) }
  }
}

// This is an ordinary function because a spec function can't use `reveal`.
fn Token.section(self) -> Section { reveal @hidden }

pub spec fn section_of(token: Token) -> Section { token.section() }

pub fn Nesting.new(loop_id: Int) -> Nesting {
  Nesting { open: Sections.new(loop_id), mask: Mask.empty() }
}

pub fn Nesting.enter(edit self, kinds: Mask) -> Token {
  section = @open.add(kinds, earlier: @mask)
  @mask = @mask.union(kinds)
  Token { hidden: Hidden(section) }
}

pub fn Nesting.restore(edit self, take token: Token) -> Outcome {
  section = token.section()
  if section.loop_id != @open.loop_id { return :refused(token, :wrong_loop) }
  if not @open.is_innermost(section) { return :refused(token, :not_innermost) }

  Token { hidden: _ } = take token
  @open.remove(section)
  @mask = section.earlier
  :restored
}

pub fn Nesting.abandon(edit self, take token: Token) -> AbandonOutcome {
  // A token's section is open for as long as the token lasts, so if it isn't here, it's elsewhere.
  section = token.section()
  if not @open.has(section) { return :refused(token, :wrong_loop) }

  Token { hidden: _ } = take token
  @open.remove(section)
  :abandoned
}

pub fn Nesting.unmask(edit self, kinds: Mask) -> Mask {
  before = @mask
  @mask = before.difference(kinds.difference(@open.held()))
  before.difference(@mask)
}

pub fn discard(take token: Token) { Token { hidden: _ } = take token }
