// A machine that makes any run of calls on a loop, so that claims can say what holds over a run.
// It's only here for those proofs: users can't import it.
//
// Each part proves one rule. It begins with the function that claims the rule, and goes on to the
// terms and lemmas that it needs.

part proofs/payloads, proofs/counts, proofs/places, proofs/one_section, proofs/tokens

import ./eventmask { Event, EventLoop, Kind, Mask, PostOutcome, Section, Token, WhenFull, discard }
import ./mask { kind_count }
import ./nesting { section_of }

// A Size picks one of the tokens that the program holds.
pub type Step =
  | post(Kind, Int)
  | next
  | set_limit(Kind, Int, WhenFull)
  | remove_limit(Kind)
  | mask(Mask)
  | unmask(Mask)
  | restore(Size)
  | abandon(Size)
  | discard(Size)

type Answer = posted(Kind, Int, PostOutcome<Int>) | delivered(Event<Int>) | nothing

// Makes one call on the loop, and returns what it said about an event. Its claims say what one call
// does to payloads, counts, places and tokens, in the terms of the part that has that name.
fn take_step(edit events: EventLoop<Int>, edit tokens: List<Token>, step: Step) -> Answer {
  claim every kind: Kind {
    explains_payloads(result, kind, payloads(old events, kind), payloads(events, kind))
  }

  claim every kind: Kind {
    explains_counts(result, kind, counts(old events, kind), counts(events, kind))
  }

  claim every kind: Kind {
    explains_places(result, kind, places(old events, kind), places(events, kind))
  }

  claim every kind: Kind { respects_place(result, kind, old events, events) }
  claim every kind: Kind { result.posted_of(kind) == posted_by(step, kind) }
  claim every section: Section {
    explains_tokens(
      step,
      spare_tokens(old events, old tokens, section),
      spare_tokens(events, tokens, section),
    )
  }

  match step {
    :post(kind, payload) => return :posted(kind, payload, events.post(kind, payload))
    :next => if events.next() is some(event) { return :delivered(event) }
    :set_limit(kind, size, when_full) => events.set_limit(kind, size, when_full) catch _ {}
    :remove_limit(kind) => events.remove_limit(kind)
    :mask(kinds) => tokens.push(events.mask(kinds))
    :unmask(kinds) => _ = events.unmask(kinds)
    :restore(at) => if at < tokens.size {
      match events.restore(tokens.remove(at)) {
        :restored => {}
        :refused(token, _) => tokens.push(token)
      }
    }
    :abandon(at) => if at < tokens.size {
      match events.abandon(tokens.remove(at)) {
        :abandoned => {}
        :refused(token, _) => tokens.push(token)
      }
    }
    :discard(at) => if at < tokens.size { discard(tokens.remove(at)) }
  }

  :nothing
}

fn posted_by(step: Step, watched: Kind) -> Int? {
  if step is :post(kind, payload) and kind == watched { payload } else { none }
}

fn sets_limit(step: Step, watched: Kind) -> Bool {
  step is :set_limit(kind, _, _) and kind == watched
}

fn Answer.posted_of(self, watched: Kind) -> Int? {
  if self is :posted(kind, payload, _) and kind == watched { payload } else { none }
}

fn Answer.delivered_of(self, watched: Kind) -> Int? {
  if self is :delivered(event) and event.kind == watched { event.payload } else { none }
}

spec fn listed(item: Int?) -> [Int] {
  if item is some(x) { [x] } else { [] }
}
