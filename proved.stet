// What holds over any run of calls. This file is only here for its proofs: users can't import it.

part proofs/one_call, proofs/places

import ./eventmask { Event, EventLoop, Kind, Mask, PostOutcome, Section, Token, WhenFull, discard }
import ./mask { kind_count }
import ./nesting { section_of }
import ./subsequence { is_subsequence }

// A Size picks one of the tokens that the program holds.
pub type Step =
  | post(Kind, Int)
  | next
  | set_limit(Kind, Int, WhenFull)
  | remove_limit(Kind)
  | mask(Mask)
  | unmask(Mask)
  | restore(Size)
  | abandon(Size)
  | discard(Size)

type Answer = posted(Kind, Int, PostOutcome<Int>) | delivered(Event<Int>) | nothing

// Makes one call on the loop, and returns what it said about an event.
fn take_step(edit events: EventLoop<Int>, edit tokens: List<Token>, step: Step) -> Answer {
  claim every kind: Kind {
    explains(result, kind, payloads(old events, kind), payloads(events, kind))
  }

  claim every kind: Kind {
    explains_counts(result, kind, counts(old events, kind), counts(events, kind))
  }

  claim every kind: Kind {
    explains_places(result, kind, places(old events, kind), places(events, kind))
  }

  claim every kind: Kind { respects_place(result, kind, old events, events) }
  claim every kind: Kind { result.posted_of(kind) == posted_by(step, kind) }

  match step {
    :post(kind, payload) => return :posted(kind, payload, events.post(kind, payload))
    :next => if events.next() is some(event) { return :delivered(event) }
    :set_limit(kind, size, when_full) => events.set_limit(kind, size, when_full) catch _ {}
    :remove_limit(kind) => events.remove_limit(kind)
    :mask(kinds) => tokens.push(events.mask(kinds))
    :unmask(kinds) => _ = events.unmask(kinds)
    :restore(at) => if at < tokens.size {
      match events.restore(tokens.remove(at)) {
        :restored => {}
        :refused(token, _) => tokens.push(token)
      }
    }
    :abandon(at) => if at < tokens.size {
      match events.abandon(tokens.remove(at)) {
        :abandoned => {}
        :refused(token, _) => tokens.push(token)
      }
    }
    :discard(at) => if at < tokens.size { discard(tokens.remove(at)) }
  }

  :nothing
}

spec fn payloads(events: EventLoop<Int>, kind: Kind) -> [Int] {
  events.waiting(kind).map(entry => entry.payload)
}

fn posted_by(step: Step, watched: Kind) -> Int? {
  if step is :post(kind, payload) and kind == watched { payload } else { none }
}

fn Answer.posted_of(self, watched: Kind) -> Int? {
  if self is :posted(kind, payload, _) and kind == watched { payload } else { none }
}

fn Answer.delivered_of(self, watched: Kind) -> Int? {
  if self is :delivered(event) and event.kind == watched { event.payload } else { none }
}

fn Answer.handed_back_of(self, watched: Kind) -> Int? {
  :posted(kind, _, outcome) = self else return none
  if kind != watched { return none }
  match outcome {
    :added => none
    :refused(payload) | :merged(payload) => payload
    :pushed_out(event) => event.payload
  }
}

fn sets_limit(step: Step, watched: Kind) -> Bool {
  step is :set_limit(kind, _, _) and kind == watched
}

pub data KindHistory { posted: List<Int>, delivered: List<Int>, handed_back: List<Int> }

// No payload of a kind is lost, repeated or overtaken, whatever the program does with its sections
// and its limits.
pub fn follow_kind(
  edit events: EventLoop<Int>,
  edit tokens: List<Token>,
  watched: Kind,
  steps: [Step],
) -> KindHistory {
  spec before = payloads(old events, watched)

  claim result.posted == steps.filter_map(step => posted_by(step, watched))
  claim is_permutation(
    result.delivered + payloads(events, watched) + result.handed_back,
    before + result.posted,
  )
  claim is_subsequence(result.delivered + payloads(events, watched), before + result.posted)
  claim if result.handed_back.is_empty() {
    result.delivered + payloads(events, watched) == before + result.posted
  }

  claim if (old events).limit(watched) is none
      and not steps.any(step => sets_limit(step, watched)) {
    result.handed_back.is_empty()
  }

  proof subsequence.of_itself(before)
  var posted = List<Int>(), delivered = List<Int>(), handed_back = List<Int>()
  for at, step in steps {
    invariant is_permutation(delivered + payloads(events, watched) + handed_back, before + posted)
    invariant is_subsequence(delivered + payloads(events, watched), before + posted)
    invariant if handed_back.is_empty() { delivered + payloads(events, watched) == before + posted }
    invariant if (old events).limit(watched) is none
        and not steps[..at].any(done => sets_limit(done, watched)) {
      events.limit(watched) is none and handed_back.is_empty()
    }

    spec queue = payloads(events, watched)
    answer = take_step(edit events, edit tokens, step)
    proof keeps_order(answer, watched, queue, payloads(events, watched), delivered, before + posted)
    proof keeps_payloads(answer, watched, queue, payloads(events, watched))

    if posted_by(step, watched) is some(payload) { posted.push(payload) }
    if answer.delivered_of(watched) is some(payload) { delivered.push(payload) }
    if answer.handed_back_of(watched) is some(payload) { handed_back.push(payload) }
  }

  KindHistory { posted, delivered, handed_back }
}

spec fn counts(events: EventLoop<Int>, kind: Kind) -> [Int] {
  events.waiting(kind).map(entry => entry.count)
}

// `left` has the events that were delivered or pushed out.
pub data CountHistory { refused: Int, left: List<Event<Int>> }

// Every post of a kind that isn't refused is counted in one event, and without a limit, in its own.
pub fn follow_counts(
  edit events: EventLoop<Int>,
  edit tokens: List<Token>,
  watched: Kind,
  steps: [Step],
) -> CountHistory {
  spec began_plain = (old events).limit(watched) is none
    and every count in counts(old events, watched) { count == 1 }

  claim result.left.sum(event => event.count) + counts(events, watched).sum()
    == counts(old events, watched).sum()
      + steps.count(step => posted_by(step, watched) is not none)
      - result.refused

  claim if began_plain and not steps.any(step => sets_limit(step, watched)) {
    result.refused == 0 and every event in result.left { event.count == 1 }
  }

  var refused = 0, left = List<Event<Int>>()
  for at, step in steps {
    invariant left.sum(event => event.count) + counts(events, watched).sum()
      == counts(old events, watched).sum()
        + steps[..at].count(done => posted_by(done, watched) is not none)
        - refused

    invariant if began_plain and not steps[..at].any(done => sets_limit(done, watched)) {
      events.limit(watched) is none
        and refused == 0
        and every event in left { event.count == 1 }
        and every count in counts(events, watched) { count == 1 }
    }

    spec queue = counts(events, watched)
    answer = take_step(edit events, edit tokens, step)
    proof keeps_counts(answer, watched, queue, counts(events, watched))

    match answer {
      :posted(kind, _, :refused(_)) if kind == watched => refused += 1
      :posted(_, _, :pushed_out(event)) | :delivered(event) if event.kind == watched =>
        left.push(event)
      else => {}
    }
  }

  CountHistory { refused, left }
}

// How many events of the kinds under `end` are pending.
spec fn pending_under(events: EventLoop<Int>, end: Int) -> Int {
  if 0 < end <= kind_count {
    pending_under(events, end - 1) + events.waiting(end - 1).size
  } else {
    0
  }
}

// No kind is starved, whatever is posted and whatever limits are set. This takes steps until a kind
// is delivered or masked, and returns how many calls of `next` didn't deliver it.
pub fn wait_for_kind(
  edit events: EventLoop<Int>,
  edit tokens: List<Token>,
  watched: Kind,
  steps: [Step],
) -> Int {
  proved require events.pending(watched) > 0

  claim result < pending_under(old events, kind_count)

  spec place = places(events, watched)[0]
  proof fewer_ahead_than_pending(events, watched, place, kind_count)
  var misses = 0
  for step in steps {
    // The kind's first place never moves, even if the event that had it is pushed out.
    invariant places(events, watched).first() == place
    invariant misses + ahead_under(events, place, kind_count)
      < pending_under(old events, kind_count)

    if events.current_mask().has(watched) { break }
    spec before = events
    answer = take_step(edit events, edit tokens, step)
    if answer.delivered_of(watched) is not none { break }
    proof gets_closer(answer, watched, place, before, events, kind_count)
    if step is :next { misses += 1 }
  }

  misses
}

pub data SectionHistory { delivered: List<Event<Int>>, is_restored: Bool }

// Whatever is unmasked or done with the other tokens meanwhile, a section is never interrupted by
// its kinds, and restoring its token brings back the mask from before it.
pub fn run_section(
  edit events: EventLoop<Int>,
  edit others: List<Token>,
  kinds: Mask,
  steps: [Step],
) -> SectionHistory {
  // This is how the prover knows that none of them is a copy of the token to come.
  proved require every other in others {
    section_of(other).loop_id != events.id() or events.sections().has(section_of(other))
  }

  claim every event in result.delivered { not kinds.has(event.kind) }
  claim if result.is_restored { events.current_mask() == (old events).current_mask() }
  claim if steps.all(step => step is not :mask(_)) { result.is_restored }

  token = events.mask(kinds)
  spec own = section_of(token)
  var delivered = List<Event<Int>>()
  for at, step in steps {
    invariant events.sections().has(own)
    invariant if steps[..at].all(done => done is not :mask(_)) { events.sections().last() == own }
    invariant every other in others { section_of(other) != own }

    if take_step(edit events, edit others, step) is :delivered(event) { delivered.push(event) }
  }

  match events.restore(token) {
    :restored => SectionHistory { delivered, is_restored: true }
    :refused(returned, _) => {
      others.push(returned)
      SectionHistory { delivered, is_restored: false }
    }
  }
}

// Whatever is done with the other tokens meanwhile, and however often another loop refuses it, a
// token can still be abandoned on its own loop. This returns whether it was.
pub fn abandon_section(
  edit events: EventLoop<Int>,
  edit elsewhere: EventLoop<Int>,
  edit others: List<Token>,
  kinds: Mask,
  steps: [Step],
) -> Bool {
  proved require elsewhere.id() != events.id()
  proved require every other in others {
    section_of(other).loop_id != events.id() or events.sections().has(section_of(other))
  }

  claim result
  claim identical(elsewhere, old elsewhere)

  var token = events.mask(kinds)
  spec own = section_of(token)
  for step in steps {
    invariant section_of(token) == own and events.sections().has(own)
    invariant every other in others { section_of(other) != own }

    _ = take_step(edit events, edit others, step)
    match elsewhere.abandon(token) {
      :abandoned => return false
      :refused(returned, _) => token = returned
    }
  }

  match events.abandon(token) {
    :abandoned => true
    :refused(returned, _) => {
      others.push(returned)
      false
    }
  }
}

// How many tokens the program holds for a section, less the one that it needs if that's open here.
spec fn spare_tokens(events: EventLoop<Int>, tokens: [Token], section: Section) -> Int {
  held = tokens.count(token => section_of(token) == section)
  if events.sections().has(section) { held - 1 } else { held }
}

// Unless it's discarded, a token is used up exactly when its section ends. So no open section is
// left without its token, no token outlasts its section, and another loop's tokens are all kept.
pub fn follow_tokens(edit events: EventLoop<Int>, edit tokens: List<Token>, steps: [Step]) {
  claim every section: Section {
    spare_tokens(events, tokens, section) <= spare_tokens(old events, old tokens, section)
  }

  claim if steps.all(step => step is not :discard(_)) {
    every section: Section {
      spare_tokens(events, tokens, section) == spare_tokens(old events, old tokens, section)
    }
  }

  for at, step in steps {
    invariant every section: Section {
      spare_tokens(events, tokens, section) <= spare_tokens(old events, old tokens, section)
    }

    invariant if steps[..at].all(done => done is not :discard(_)) {
      every section: Section {
        spare_tokens(events, tokens, section) == spare_tokens(old events, old tokens, section)
      }
    }

    _ = take_step(edit events, edit tokens, step)
  }
}
