// No payload is lost, repeated or overtaken, because each call's answer accounts for what it did to
// the payloads that were pending.

part of proved

pub data KindHistory { posted: List<Int>, delivered: List<Int>, handed_back: List<Int> }

// No payload of a kind is lost, repeated or overtaken, whatever the program does with its sections
// and its limits.
pub fn follow_kind(
  edit events: EventLoop<Int>,
  edit tokens: List<Token>,
  watched: Kind,
  steps: [Step],
) -> KindHistory {
  spec before = payloads(old events, watched)

  claim result.posted == steps.filter_map(step => posted_by(step, watched))
  claim is_permutation(
    result.delivered + payloads(events, watched) + result.handed_back,
    before + result.posted,
  )
  claim is_subsequence(result.delivered + payloads(events, watched), before + result.posted)
  claim if result.handed_back.is_empty() {
    result.delivered + payloads(events, watched) == before + result.posted
  }

  claim if (old events).limit(watched) is none
      and not steps.any(step => sets_limit(step, watched)) {
    result.handed_back.is_empty()
  }

  proof is_own_subsequence(before)
  var posted = List<Int>(), delivered = List<Int>(), handed_back = List<Int>()
  for at, step in steps {
    invariant is_permutation(delivered + payloads(events, watched) + handed_back, before + posted)
    invariant is_subsequence(delivered + payloads(events, watched), before + posted)
    invariant if handed_back.is_empty() { delivered + payloads(events, watched) == before + posted }
    invariant if (old events).limit(watched) is none
        and not steps[..at].any(done => sets_limit(done, watched)) {
      events.limit(watched) is none and handed_back.is_empty()
    }

    spec queue = payloads(events, watched)
    answer = take_step(edit events, edit tokens, step)
    proof keeps_order(answer, watched, queue, payloads(events, watched), delivered, before + posted)
    proof keeps_payloads(answer, watched, queue, payloads(events, watched))

    if posted_by(step, watched) is some(payload) { posted.push(payload) }
    if answer.delivered_of(watched) is some(payload) { delivered.push(payload) }
    if answer.handed_back_of(watched) is some(payload) { handed_back.push(payload) }
  }

  KindHistory { posted, delivered, handed_back }
}

// The payloads of a kind's pending events, oldest first.
spec fn payloads(events: EventLoop<Int>, kind: Kind) -> [Int] {
  events.waiting(kind).map(entry => entry.payload)
}

fn Answer.handed_back_of(self, watched: Kind) -> Int? {
  :posted(kind, _, outcome) = self else return none
  if kind != watched { return none }
  match outcome {
    :added => none
    :refused(payload) | :merged(payload) => payload
    :pushed_out(event) => event.payload
  }
}

// Whether an answer accounts for what became of one kind's pending payloads.
spec fn explains_payloads(answer: Answer, watched: Kind, before: [Int], after: [Int]) -> Bool {
  match answer {
    :posted(kind, payload, outcome) if kind == watched => match outcome {
      :added => after == before + [payload]
      :refused(returned) => after == before and returned == payload
      :pushed_out(event) =>
        before.size > 0 and before[0] == event.payload and after == before[1..] + [payload]
      :merged(returned) =>
        before.last() == returned and after == before[..before.size - 1] + [payload]
    }
    :delivered(event) if event.kind == watched => before == [event.payload] + after
    else => after == before
  }
}

// One call neither loses a payload nor repeats one.
proof fn keeps_payloads(answer: Answer, watched: Kind, before: [Int], after: [Int]) {
  require explains_payloads(answer, watched, before, after)
  claim every x: Int {
    (
      after + listed(answer.delivered_of(watched)) + listed(answer.handed_back_of(watched))
    ).count_of(x) == (before + listed(answer.posted_of(watched))).count_of(x)
  }
}

// After one call, the delivered and pending payloads are still in the order that they were posted.
proof fn keeps_order(
  answer: Answer,
  watched: Kind,
  before: [Int],
  after: [Int],
  delivered: [Int],
  all: [Int],
) {
  require explains_payloads(answer, watched, before, after), is_subsequence(delivered + before, all)
  claim is_subsequence(
    delivered + listed(answer.delivered_of(watched)) + after,
    all + listed(answer.posted_of(watched)),
  )

  kept = delivered + before
  if answer is :posted(kind, _, outcome) and kind == watched {
    if outcome is :pushed_out(_) { stays_subsequence(kept, all, delivered.size) }
    if outcome is :merged(_) { stays_subsequence(kept, all, kept.size - 1) }
  }
}

// Whether `part` is what's left of `whole` once some of its items are taken out.
spec fn is_subsequence(part: [Int], whole: [Int]) -> Bool {
  if part.size == 0 { return true }
  last = whole.last() else return false
  earlier = whole[..whole.size - 1]
  is_subsequence(part, earlier)
    or (part[part.size - 1] == last and is_subsequence(part[..part.size - 1], earlier))
}

proof fn is_own_subsequence(whole: [Int]) { claim is_subsequence(whole, whole) }

// Taking an item out of `part` leaves the rest in order.
proof fn stays_subsequence(part: [Int], whole: [Int], at: Int) {
  require is_subsequence(part, whole), 0 <= at < part.size
  claim is_subsequence(part[..at] + part[at + 1..], whole)

  if whole.size > 0 {
    earlier = whole[..whole.size - 1]
    if is_subsequence(part, earlier) {
      stays_subsequence(part, earlier, at)
    } else if at < part.size - 1 {
      stays_subsequence(part[..part.size - 1], earlier, at)
    }
  }
}
