// No kind is starved, because no call puts more events ahead of a kind that's waiting, and each
// delivery of another kind takes one away.

part of proved

// No kind is starved, whatever is posted and whatever limits are set. This takes steps until a kind
// is delivered or masked, and returns how many calls of `next` didn't deliver it.
pub fn wait_for_kind(
  edit events: EventLoop<Int>,
  edit tokens: List<Token>,
  watched: Kind,
  steps: [Step],
) -> Int {
  proved require events.pending(watched) > 0

  claim result < pending_under(old events, kind_count)

  spec place = places(events, watched)[0]
  proof fewer_ahead_than_pending(events, watched, place, kind_count)
  var misses = 0
  for step in steps {
    // The kind's first place never moves, even if the event that had it is pushed out.
    invariant places(events, watched).first() == place
    invariant misses + ahead_under(events, place, kind_count)
      < pending_under(old events, kind_count)

    if events.current_mask().has(watched) { break }
    spec before = events
    answer = take_step(edit events, edit tokens, step)
    if answer.delivered_of(watched) is not none { break }
    proof gets_closer(answer, watched, place, before, events, kind_count)
    if step is :next { misses += 1 }
  }

  misses
}

// How many events of the kinds under `end` are pending.
spec fn pending_under(events: EventLoop<Int>, end: Int) -> Int {
  if 0 < end <= kind_count {
    pending_under(events, end - 1) + events.waiting(end - 1).size
  } else {
    0
  }
}

// The places in line of a kind's pending events, oldest first.
spec fn places(events: EventLoop<Int>, kind: Kind) -> [Int] {
  events.waiting(kind).map(entry => entry.place)
}

// Whether an answer accounts for what became of the places of one kind's pending events.
spec fn explains_places(answer: Answer, watched: Kind, before: [Int], after: [Int]) -> Bool {
  match answer {
    :posted(kind, _, :added) if kind == watched =>
      after.size > 0 and after[..after.size - 1] == before
    :posted(kind, _, :pushed_out(_)) if kind == watched and before.size > 1 =>
      after.size > 0 and after[..after.size - 1] == before[..1] + before[2..]
    :delivered(event) if event.kind == watched => before.size > 0 and after == before[1..]
    else => after == before
  }
}

// Whether a call that began with `before` left a waiting kind its place. A new place is behind that
// kind, and unless the kind is masked, a delivery is of that kind or from ahead of it.
spec fn respects_place(
  answer: Answer,
  watched: Kind,
  before: EventLoop<Int>,
  after: EventLoop<Int>,
) -> Bool {
  place = places(before, watched).first() else return true
  match answer {
    :posted(kind, _, outcome)
      if outcome is :added or (outcome is :pushed_out(_) and places(before, kind).size > 1) =>
        places(after, kind).last() is some(newest) and place < newest
    :delivered(event) if event.kind != watched and not before.current_mask().has(watched) =>
      places(before, event.kind).first() is some(first) and first < place
    else => true
  }
}

spec fn ahead_in(queue: [Int], place: Int) -> Int { queue.count(other => other < place) }

// How many events of the kinds under `end` are ahead of `place`.
spec fn ahead_under(events: EventLoop<Int>, place: Int, end: Int) -> Int {
  claim result >= 0

  if not 0 < end <= kind_count { return 0 }
  ahead_under(events, place, end - 1) + ahead_in(places(events, end - 1), place)
}

// A kind's first event is pending, and isn't ahead of itself.
proof fn fewer_ahead_than_pending(events: EventLoop<Int>, watched: Kind, place: Int, end: Int) {
  require places(events, watched).first() == place, 0 <= end <= kind_count
  claim ahead_under(events, place, end) + (if watched < end { 1 } else { 0 })
    <= pending_under(events, end)

  if end > 0 { fewer_ahead_than_pending(events, watched, place, end - 1) }
}

// What one call does to the number of one kind's events that are ahead of `place`.
proof fn none_gets_ahead(answer: Answer, kind: Kind, before: [Int], after: [Int], place: Int) {
  require explains_places(answer, kind, before, after)
  require if answer.delivered_of(kind) is not none {
    before[0] < place
  } else {
    after == before or after[after.size - 1] > place
  }

  claim ahead_in(after, place) + listed(answer.delivered_of(kind)).size <= ahead_in(before, place)
}

// The same for all the kinds under `end`, after a call that didn't deliver the watched kind.
proof fn gets_closer(
  answer: Answer,
  watched: Kind,
  place: Int,
  before: EventLoop<Int>,
  after: EventLoop<Int>,
  end: Int,
) {
  require every kind: Kind {
    explains_places(answer, kind, places(before, kind), places(after, kind))
  }

  require respects_place(answer, watched, before, after), places(before, watched).first() == place
  require not before.current_mask().has(watched), answer.delivered_of(watched) is none
  require 0 <= end <= kind_count

  spec taken = if answer is :delivered(event) and event.kind < end { 1 } else { 0 }

  claim ahead_under(after, place, end) + taken <= ahead_under(before, place, end)

  if end > 0 {
    gets_closer(answer, watched, place, before, after, end - 1)
    none_gets_ahead(answer, end - 1, places(before, end - 1), places(after, end - 1), place)
  }
}
