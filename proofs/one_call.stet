// What a single call does to one kind, for the proofs about runs of calls.

part of proved

// Whether an answer accounts for what became of one kind's pending payloads.
spec fn explains(answer: Answer, watched: Kind, before: [Int], after: [Int]) -> Bool {
  match answer {
    :posted(kind, payload, outcome) if kind == watched => match outcome {
      :added => after == before + [payload]
      :refused(returned) => after == before and returned == payload
      :pushed_out(event) =>
        before.size > 0 and before[0] == event.payload and after == before[1..] + [payload]
      :merged(returned) =>
        before.last() == returned and after == before[..before.size - 1] + [payload]
    }
    :delivered(event) if event.kind == watched => before == [event.payload] + after
    else => after == before
  }
}

spec fn listed(item: Int?) -> [Int] {
  if item is some(x) { [x] } else { [] }
}

// One call neither loses a payload nor repeats one.
proof fn keeps_payloads(answer: Answer, watched: Kind, before: [Int], after: [Int]) {
  require explains(answer, watched, before, after)
  claim every x: Int {
    (
      after + listed(answer.delivered_of(watched)) + listed(answer.handed_back_of(watched))
    ).count_of(x) == (before + listed(answer.posted_of(watched))).count_of(x)
  }
}

// After one call, the delivered and pending payloads are still in the order that they were posted.
proof fn keeps_order(
  answer: Answer,
  watched: Kind,
  before: [Int],
  after: [Int],
  delivered: [Int],
  all: [Int],
) {
  require explains(answer, watched, before, after), is_subsequence(delivered + before, all)
  claim is_subsequence(
    delivered + listed(answer.delivered_of(watched)) + after,
    all + listed(answer.posted_of(watched)),
  )

  kept = delivered + before
  if answer is :posted(kind, _, outcome) and kind == watched {
    if outcome is :pushed_out(_) { subsequence.without_item(kept, all, delivered.size) }
    if outcome is :merged(_) { subsequence.without_item(kept, all, kept.size - 1) }
  }
}

// Whether an answer accounts for what became of the counts of one kind's pending events.
spec fn explains_counts(answer: Answer, watched: Kind, before: [Int], after: [Int]) -> Bool {
  match answer {
    :posted(kind, _, outcome) if kind == watched => match outcome {
      :added => after == before + [1]
      :refused(_) => after == before
      :pushed_out(event) =>
        event.kind == watched and before.first() == event.count and after == before[1..] + [1]
      :merged(_) =>
        before.last() is some(newest) and after == before[..before.size - 1] + [newest + 1]
    }
    :posted(_, _, :pushed_out(event)) => event.kind != watched and after == before
    :delivered(event) if event.kind == watched => before == [event.count] + after
    else => after == before
  }
}

// One call adds one to the total for a post that isn't refused, and takes off an event that leaves.
proof fn keeps_counts(answer: Answer, watched: Kind, before: [Int], after: [Int]) {
  require explains_counts(answer, watched, before, after)
  claim after.sum() - before.sum() == match answer {
    :posted(kind, _, outcome) if kind == watched => match outcome {
      :added | :merged(_) => 1
      :refused(_) => 0
      :pushed_out(event) => 1 - event.count
    }
    :delivered(event) if event.kind == watched => -event.count
    else => 0
  }
}
