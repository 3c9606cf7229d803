// What holds over any run of calls. This file is only here for its proofs: users can't import it.

import ./eventmask { Event, EventLoop, Kind, Mask, Section, Token, discard }
import ./nesting { section_of }

// A number picks one of the tokens that the program holds.
pub type Step = post(Kind, Int) | next | mask(Mask) | restore(Size) | abandon(Size) | discard(Size)

// Makes one call on the loop, and returns the event if that delivered one.
fn take_step(edit events: EventLoop<Int>, edit tokens: List<Token>, step: Step) -> Event<Int>? {
  match step {
    :post(kind, payload) => _ = events.post(kind, payload)
    :next => return events.next()
    :mask(kinds) => tokens.push(events.mask(kinds))
    :restore(at) => if at < tokens.size {
      match events.restore(tokens.remove(at)) {
        :restored => {}
        :refused(token, _) => tokens.push(token)
      }
    }
    :abandon(at) => if at < tokens.size {
      match events.abandon(tokens.remove(at)) {
        :abandoned => {}
        :refused(token, _) => tokens.push(token)
      }
    }
    :discard(at) => if at < tokens.size { discard(tokens.remove(at)) }
  }

  none
}

spec fn payloads(events: EventLoop<Int>, kind: Kind) -> [Int] {
  events.waiting(kind).map(entry => entry.payload)
}

fn posted_by(step: Step, watched: Kind) -> Int? {
  if step is :post(kind, payload) and kind == watched { payload } else { none }
}

pub data KindHistory { posted: List<Int>, delivered: List<Int> }

// No event of a kind is lost, repeated or overtaken, whatever the program does with its sections.
pub fn follow_kind(
  edit events: EventLoop<Int>,
  edit tokens: List<Token>,
  watched: Kind,
  steps: [Step],
) -> KindHistory {
  claim result.posted == steps.filter_map(step => posted_by(step, watched))
  claim result.delivered + payloads(events, watched)
    == payloads(old events, watched) + result.posted

  var posted = List<Int>(), delivered = List<Int>()
  for step in steps {
    invariant delivered + payloads(events, watched) == payloads(old events, watched) + posted

    if posted_by(step, watched) is some(payload) { posted.push(payload) }
    if take_step(edit events, edit tokens, step) is some(event) and event.kind == watched {
      delivered.push(event.payload)
    }
  }

  KindHistory { posted, delivered }
}

pub data SectionHistory { delivered: List<Event<Int>>, is_restored: Bool }

// Whatever is done with the other tokens meanwhile, a section is never interrupted by its kinds,
// and restoring its token brings back the mask from before it.
pub fn run_section(
  edit events: EventLoop<Int>,
  edit others: List<Token>,
  kinds: Mask,
  steps: [Step],
) -> SectionHistory {
  // This is how the prover knows that none of them is a copy of the token to come.
  proved require every other in others {
    section_of(other).loop_id != events.id() or events.sections().has(section_of(other))
  }

  claim every event in result.delivered { not kinds.has(event.kind) }
  claim if result.is_restored { events.current_mask() == (old events).current_mask() }
  claim if steps.all(step => step is not :mask(_)) { result.is_restored }

  token = events.mask(kinds)
  spec own = section_of(token)
  var delivered = List<Event<Int>>()
  for at, step in steps {
    invariant events.sections().has(own)
    invariant if steps[..at].all(done => done is not :mask(_)) { events.sections().last() == own }
    invariant every other in others { section_of(other) != own }

    if take_step(edit events, edit others, step) is some(event) { delivered.push(event) }
  }

  match events.restore(token) {
    :restored => SectionHistory { delivered, is_restored: true }
    :refused(returned, _) => {
      others.push(returned)
      SectionHistory { delivered, is_restored: false }
    }
  }
}

// Whatever is done with the other tokens meanwhile, and however often another loop refuses it, a
// token can still be abandoned on its own loop. This returns whether it was.
pub fn abandon_section(
  edit events: EventLoop<Int>,
  edit elsewhere: EventLoop<Int>,
  edit others: List<Token>,
  kinds: Mask,
  steps: [Step],
) -> Bool {
  proved require elsewhere.id() != events.id()
  proved require every other in others {
    section_of(other).loop_id != events.id() or events.sections().has(section_of(other))
  }

  claim result
  claim identical(elsewhere, old elsewhere)

  var token = events.mask(kinds)
  spec own = section_of(token)
  for step in steps {
    invariant section_of(token) == own and events.sections().has(own)
    invariant every other in others { section_of(other) != own }

    _ = take_step(edit events, edit others, step)
    match elsewhere.abandon(token) {
      :abandoned => return false
      :refused(returned, _) => token = returned
    }
  }

  match events.abandon(token) {
    :abandoned => true
    :refused(returned, _) => {
      others.push(returned)
      false
    }
  }
}

// How many tokens the program holds for a section, less the one that it needs if that's open here.
spec fn spare_tokens(events: EventLoop<Int>, tokens: [Token], section: Section) -> Int {
  held = tokens.count(token => section_of(token) == section)
  if events.sections().has(section) { held - 1 } else { held }
}

// Unless it's discarded, a token is used up exactly when its section ends. So no open section is
// left without its token, no token outlasts its section, and another loop's tokens are all kept.
pub fn follow_tokens(edit events: EventLoop<Int>, edit tokens: List<Token>, steps: [Step]) {
  claim every section: Section {
    spare_tokens(events, tokens, section) <= spare_tokens(old events, old tokens, section)
  }

  claim if steps.all(step => step is not :discard(_)) {
    every section: Section {
      spare_tokens(events, tokens, section) == spare_tokens(old events, old tokens, section)
    }
  }

  for at, step in steps {
    invariant every section: Section {
      spare_tokens(events, tokens, section) <= spare_tokens(old events, old tokens, section)
    }

    invariant if steps[..at].all(done => done is not :discard(_)) {
      every section: Section {
        spare_tokens(events, tokens, section) == spare_tokens(old events, old tokens, section)
      }
    }

    _ = take_step(edit events, edit tokens, step)
  }
}
