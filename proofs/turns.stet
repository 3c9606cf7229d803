// Why a kind that's waiting gets its turn: no call puts more events ahead of it, and each delivery
// of another kind takes one away.

part of proved

spec fn places(events: EventLoop<Int>, kind: Kind) -> [Int] {
  events.waiting(kind).map(entry => entry.arrival)
}

// Whether an answer accounts for what became of the places of one kind's pending events.
spec fn explains_places(answer: Answer, watched: Kind, before: [Int], after: [Int]) -> Bool {
  match answer {
    :posted(kind, _, :added) if kind == watched =>
      after.size > 0 and after[..after.size - 1] == before
    :posted(kind, _, :pushed_out(_)) if kind == watched and before.size > 1 =>
      after.size > 0 and after[..after.size - 1] == before[..1] + before[2..]
    :delivered(event) if event.kind == watched => before.size > 0 and after == before[1..]
    else => after == before
  }
}

// Whether a call that began with `before` left a waiting kind its turn. A new place is behind that
// kind, and unless the kind is masked, a delivery is of that kind or from ahead of it.
spec fn respects_turn(
  answer: Answer,
  watched: Kind,
  before: EventLoop<Int>,
  after: EventLoop<Int>,
) -> Bool {
  turn = places(before, watched).first() else return true
  match answer {
    :posted(kind, _, outcome)
      if outcome is :added or (outcome is :pushed_out(_) and places(before, kind).size > 1) =>
        places(after, kind).last() is some(newest) and turn < newest
    :delivered(event) if event.kind != watched and not before.current_mask().has(watched) =>
      places(before, event.kind).first() is some(first) and first < turn
    else => true
  }
}

spec fn count_ahead(queue: [Int], turn: Int) -> Int { queue.count(place => place < turn) }

// How many events of the kinds under `end` have a place before `turn`.
spec fn ahead_under(events: EventLoop<Int>, turn: Int, end: Int) -> Int {
  claim result >= 0

  if not 0 < end <= kind_count { return 0 }
  ahead_under(events, turn, end - 1) + count_ahead(places(events, end - 1), turn)
}

// A kind's first event is pending, and isn't ahead of itself.
proof fn fewer_ahead_than_pending(events: EventLoop<Int>, watched: Kind, turn: Int, end: Int) {
  require places(events, watched).first() == turn, 0 <= end <= kind_count
  claim ahead_under(events, turn, end) + (if watched < end { 1 } else { 0 })
    <= pending_under(events, end)

  if end > 0 { fewer_ahead_than_pending(events, watched, turn, end - 1) }
}

// What one call does to the number of one kind's events that are ahead of `turn`.
proof fn none_gets_ahead(answer: Answer, kind: Kind, before: [Int], after: [Int], turn: Int) {
  require explains_places(answer, kind, before, after)
  require if answer.delivered_of(kind) is not none {
    before[0] < turn
  } else {
    after == before or after[after.size - 1] > turn
  }

  claim count_ahead(after, turn) + listed(answer.delivered_of(kind)).size
    <= count_ahead(before, turn)
}

// The same for all the kinds under `end`, after a call that didn't deliver the watched kind.
proof fn gets_closer(
  answer: Answer,
  watched: Kind,
  turn: Int,
  before: EventLoop<Int>,
  after: EventLoop<Int>,
  end: Int,
) {
  require every kind: Kind {
    explains_places(answer, kind, places(before, kind), places(after, kind))
  }

  require respects_turn(answer, watched, before, after), places(before, watched).first() == turn
  require not before.current_mask().has(watched), answer.delivered_of(watched) is none
  require 0 <= end <= kind_count

  spec taken = if answer is :delivered(event) and event.kind < end { 1 } else { 0 }

  claim ahead_under(after, turn, end) + taken <= ahead_under(before, turn, end)

  if end > 0 {
    gets_closer(answer, watched, turn, before, after, end - 1)
    none_gets_ahead(answer, end - 1, places(before, end - 1), places(after, end - 1), turn)
  }
}
