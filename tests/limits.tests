// Limits on a kind's pending events, and what a post does when its kind is full.

import eventmask { Event, EventLoop, Kind, Limit, LimitRefusal, Mask }
import ./helpers { Connection, add, drain, finish, incoming, input, reading, signal }

test "a full kind refuses a post until an event is taken" {
  var events = EventLoop<Text>.new()
  events.set_limit(incoming, 2, :refuse)
  add(edit events, incoming, ["a", "b"])
  expect events.post(incoming, "c") == :refused("c")
  add(edit events, input, ["key"])
  expect events.next() == Event { kind: incoming, payload: "a" }
  add(edit events, incoming, ["c"])
  expect drain(edit events) == ["b", "key", "c"]
}

test "with a limit of 1, the new event takes the place of the one that it pushes out" {
  var events = EventLoop<Text>.new()
  events.set_limit(reading, 1, :push_out)
  token = events.mask(Mask.of([reading]))
  add(edit events, reading, ["r1"])
  add(edit events, input, ["key"])
  expect events.post(reading, "r2") == :pushed_out(Event { kind: reading, payload: "r1" })
  expect events.post(reading, "r3") == :pushed_out(Event { kind: reading, payload: "r2" })
  finish(edit events, token)
  expect drain(edit events) == ["r3", "key"]
}

test "with a larger limit, only the oldest remaining event moves up, and the new one is last" {
  var events = EventLoop<Text>.new()
  events.set_limit(reading, 3, :push_out)
  for (data_payload, reading_payload) in [("a", "r1"), ("b", "r2"), ("c", "r3")] {
    add(edit events, incoming, [data_payload])
    add(edit events, reading, [reading_payload])
  }

  add(edit events, incoming, ["d"])
  expect events.post(reading, "r4") == :pushed_out(Event { kind: reading, payload: "r1" })
  expect drain(edit events) == ["a", "r2", "b", "c", "r3", "d", "r4"]
}

test "each event that moves up takes over the same place" {
  var events = EventLoop<Text>.new()
  events.set_limit(reading, 3, :push_out)
  for (reading_payload, data_payload) in [("r1", "a"), ("r2", "b"), ("r3", "c")] {
    add(edit events, reading, [reading_payload])
    add(edit events, incoming, [data_payload])
  }

  expect events.post(reading, "r4") == :pushed_out(Event { kind: reading, payload: "r1" })
  expect events.post(reading, "r5") == :pushed_out(Event { kind: reading, payload: "r2" })
  expect drain(edit events) == ["r3", "a", "b", "c", "r4", "r5"]
}

test "a place that was taken over is kept when the kind begins to merge" {
  var events = EventLoop<Text>.new()
  events.set_limit(reading, 1, :push_out)
  add(edit events, reading, ["r1"])
  add(edit events, input, ["key"])
  expect events.post(reading, "r2") == :pushed_out(Event { kind: reading, payload: "r1" })

  events.set_limit(reading, 1, :merge)
  expect events.post(reading, "r3") == :merged("r2")
  expect events.next() == Event { kind: reading, payload: "r3", count: 2 }
  expect drain(edit events) == ["key"]
}

test "a place that was taken over is passed on after the limit is raised" {
  var events = EventLoop<Text>.new()
  events.set_limit(reading, 1, :push_out)
  add(edit events, reading, ["r1"])
  add(edit events, input, ["key"])
  expect events.post(reading, "r2") == :pushed_out(Event { kind: reading, payload: "r1" })

  events.set_limit(reading, 2, :push_out)
  add(edit events, reading, ["r3"])
  add(edit events, incoming, ["a"])
  expect events.post(reading, "r4") == :pushed_out(Event { kind: reading, payload: "r2" })
  expect drain(edit events) == ["r3", "key", "a", "r4"]
}

test "the event that moves up keeps its own payload and count" {
  var events = EventLoop<Text>.new()
  events.set_limit(reading, 2, :merge)
  add(edit events, reading, ["r1"])
  add(edit events, input, ["key"])
  add(edit events, reading, ["r2"])
  expect events.post(reading, "r3") == :merged("r2")

  events.set_limit(reading, 2, :push_out)
  expect events.post(reading, "r4") == :pushed_out(Event { kind: reading, payload: "r1" })
  events.remove_limit(reading)
  expect events.next() == Event { kind: reading, payload: "r3", count: 2 }
  expect drain(edit events) == ["key", "r4"]
}

test "two kinds that push out each keep their place, until they're delivered" {
  var events = EventLoop<Text>.new()
  events.set_limit(reading, 1, :push_out)
  events.set_limit(signal, 1, :push_out)
  add(edit events, signal, ["s1"])
  add(edit events, reading, ["r1"])
  expect events.post(reading, "r2") == :pushed_out(Event { kind: reading, payload: "r1" })
  expect events.post(signal, "s2") == :pushed_out(Event { kind: signal, payload: "s1" })
  expect events.next() == Event { kind: signal, payload: "s2" }
  add(edit events, signal, ["s3"])
  expect events.post(reading, "r3") == :pushed_out(Event { kind: reading, payload: "r2" })
  expect drain(edit events) == ["r3", "s3"]
}

test "a post pushes out the oldest event of its own kind, and not the oldest of all" {
  var events = EventLoop<Text>.new()
  events.set_limit(incoming, 2, :push_out)
  add(edit events, input, ["key"])
  add(edit events, incoming, ["a", "b"])
  expect events.post(incoming, "c") == :pushed_out(Event { kind: incoming, payload: "a" })
  expect drain(edit events) == ["key", "b", "c"]
}

test "a merged event keeps its place, and counts its posts" {
  var events = EventLoop<Text>.new()
  events.set_limit(reading, 1, :merge)
  token = events.mask(Mask.of([reading]))
  add(edit events, reading, ["r1"])
  add(edit events, input, ["key"])
  expect events.post(reading, "r2") == :merged("r1")
  expect events.post(reading, "r3") == :merged("r2")
  expect events.pending(reading) == 1

  finish(edit events, token)
  expect events.next() == Event { kind: reading, payload: "r3", count: 3 }
  expect events.next() == Event { kind: input, payload: "key", count: 1 }
  expect events.next() is none
  add(edit events, reading, ["r4"])
  expect events.next() == Event { kind: reading, payload: "r4", count: 1 }
}

test "a post merges into the newest event, which keeps its count when it's pushed out" {
  var events = EventLoop<Text>.new()
  events.set_limit(incoming, 2, :merge)
  add(edit events, incoming, ["a"])
  add(edit events, input, ["key"])
  add(edit events, incoming, ["b"])
  expect events.post(incoming, "c") == :merged("b")
  expect events.post(incoming, "d") == :merged("c")

  events.set_limit(incoming, 2, :push_out)
  expect events.post(incoming, "e") == :pushed_out(Event { kind: incoming, payload: "a", count: 1 })
  expect events.post(incoming, "f") == :pushed_out(Event { kind: incoming, payload: "d", count: 3 })
  expect drain(edit events) == ["e", "key", "f"]
}

test "an event keeps its count when its limit is removed" {
  var events = EventLoop<Text>.new()
  events.set_limit(reading, 1, :merge)
  add(edit events, reading, ["r1"])
  expect events.post(reading, "r2") == :merged("r1")
  for _ in 0..2 { events.remove_limit(reading) }
  add(edit events, reading, ["r3"])
  expect events.next() == Event { kind: reading, payload: "r2", count: 2 }
  expect drain(edit events) == ["r3"]
}

test "a limit that's refused says why, and changes nothing" {
  var events = EventLoop<Text>.new()
  add(edit events, incoming, ["a", "b", "c"])
  expect events.set_limit(incoming, 2, :refuse) fails :under_pending
  expect events.set_limit(incoming, 0, :refuse) fails :under_one
  expect events.set_limit(incoming, Int.min_value(), :refuse) fails :under_one
  expect events.limit(incoming) is none

  events.set_limit(incoming, 3, :refuse)
  expect events.post(incoming, "d") == :refused("d")
  expect events.set_limit(incoming, 2, :merge) fails :under_pending
  expect events.limit(incoming) == Limit { size: 3, when_full: :refuse }

  events.remove_limit(incoming)
  add(edit events, incoming, ["d"])
  expect drain(edit events) == ["a", "b", "c", "d"]
}

expect "{LimitRefusal.under_one}" == "the limit is under 1"
expect "{LimitRefusal.under_pending}" == "the limit is under the number of events that are pending"

test "a limit outlasts the section that set it, and belongs to one loop" {
  var events = EventLoop<Text>.new()
  token = events.mask(Mask.of([incoming]))
  events.set_limit(incoming, 1, :refuse) catch why { panic("{why}") }
  add(edit events, incoming, ["a"])
  expect events.post(incoming, "b") == :refused("b")
  expect events.next() is none

  finish(edit events, token)
  expect events.current_mask() == Mask.empty()
  expect events.limit(incoming) == Limit { size: 1, when_full: :refuse }
  expect events.post(incoming, "c") == :refused("c")

  var other = EventLoop<Text>.new()
  expect other.limit(incoming) is none
  add(edit other, incoming, ["b", "c"])
  expect drain(edit events) == ["a"]
}

test "the largest limit reserves no memory" {
  var events = EventLoop<Text>.new()
  events.set_limit(reading, Int.max_value(), :refuse)
  expect events.limit(reading) == Limit { size: Int.max_value(), when_full: :refuse }
  add(edit events, reading, ["r1", "r2"])
  expect drain(edit events) == ["r1", "r2"]
}

test "each way hands back a payload that can't be copied" {
  var events = EventLoop<Connection>.new()
  events.set_limit(0, 1, :refuse)
  events.set_limit(31, 1, :push_out)
  events.set_limit(63, 1, :merge)
  expect events.post(0, Connection { id: 1 }) is :added
  expect events.post(0, Connection { id: 2 }) is :refused(back) and back.id == 2
  expect events.post(31, Connection { id: 3 }) is :added
  expect events.post(31, Connection { id: 4 }) is :pushed_out(event) and event.payload.id == 3
  expect events.post(63, Connection { id: 5 }) is :added
  expect events.post(63, Connection { id: 6 }) is :merged(back) and back.id == 5

  var delivered = List<(Kind, Int, Int)>()
  while events.next() is some(event) { delivered.push((event.kind, event.payload.id, event.count)) }
  expect delivered == [(0, 1, 1), (31, 4, 1), (63, 6, 2)]
}
