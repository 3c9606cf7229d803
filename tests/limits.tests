// Limits on a kind's pending events, as a user sees them.

import eventmask { Event, EventLoop, Kind, Limit, LimitRefusal, Mask, Token }

const timer: Kind = 0
const input: Kind = 1
const incoming: Kind = 2

// Posts events that have to be added.
fn add(edit events: EventLoop<Text>, kind: Kind, payloads: [Str]) {
  for payload in payloads { expect events.post(kind, payload) == :added }
}

fn drain(edit events: EventLoop<Text>) -> List<Text> {
  var payloads = List<Text>()
  while events.next() is some(event) { payloads.push(take event.payload) }
  payloads
}

fn finish(edit events: EventLoop<Text>, take token: Token) {
  :restored = events.restore(token) else panic("the restore was refused")
}

test "a full kind refuses a post until an event is taken" {
  var events = EventLoop<Text>.new()
  events.set_limit(incoming, 2, :refuse)
  add(edit events, incoming, ["a", "b"])
  expect events.post(incoming, "c") == :refused("c")
  add(edit events, input, ["key"])
  expect events.next() == Event { kind: incoming, payload: "a" }
  add(edit events, incoming, ["c"])
  expect drain(edit events) == ["b", "key", "c"]
}

test "an event that pushes another out waits behind every pending event" {
  var events = EventLoop<Text>.new()
  events.set_limit(timer, 1, :push_out)
  token = events.mask(Mask.of([timer]))
  add(edit events, timer, ["t1"])
  add(edit events, input, ["key"])
  expect events.post(timer, "t2") == :pushed_out(Event { kind: timer, payload: "t1" })
  expect events.post(timer, "t3") == :pushed_out(Event { kind: timer, payload: "t2" })
  finish(edit events, token)
  expect drain(edit events) == ["key", "t3"]
}

test "a post pushes out the oldest event of its own kind, and not the oldest of all" {
  var events = EventLoop<Text>.new()
  events.set_limit(incoming, 2, :push_out)
  add(edit events, input, ["key"])
  add(edit events, incoming, ["a", "b"])
  expect events.post(incoming, "c") == :pushed_out(Event { kind: incoming, payload: "a" })
  expect drain(edit events) == ["key", "b", "c"]
}

test "a limit that's refused says why, and changes nothing" {
  var events = EventLoop<Text>.new()
  add(edit events, incoming, ["a", "b", "c"])
  expect events.set_limit(incoming, 2, :refuse) fails :under_pending
  expect events.set_limit(incoming, 0, :refuse) fails :under_one
  expect events.set_limit(incoming, Int.min_value(), :refuse) fails :under_one
  expect events.limit(incoming) is none

  events.set_limit(incoming, 3, :refuse)
  expect events.post(incoming, "d") == :refused("d")
  expect events.set_limit(incoming, 2, :refuse) fails :under_pending
  expect events.limit(incoming) == Limit { size: 3, when_full: :refuse }

  events.remove_limit(incoming)
  add(edit events, incoming, ["d"])
  expect drain(edit events) == ["a", "b", "c", "d"]
}

expect "{LimitRefusal.under_one}" == "the limit is under 1"
expect "{LimitRefusal.under_pending}" == "the limit is under the number of events that are pending"

test "a limit outlasts the section that set it, and belongs to one loop" {
  var events = EventLoop<Text>.new()
  token = events.mask(Mask.of([incoming]))
  events.set_limit(incoming, 1, :refuse) catch why { panic("{why}") }
  add(edit events, incoming, ["a"])
  expect events.post(incoming, "b") == :refused("b")
  expect events.next() is none

  finish(edit events, token)
  expect events.current_mask() == Mask.empty()
  expect events.limit(incoming) == Limit { size: 1, when_full: :refuse }
  expect events.post(incoming, "c") == :refused("c")

  var other = EventLoop<Text>.new()
  expect other.limit(incoming) is none
  add(edit other, incoming, ["b", "c"])
  expect drain(edit events) == ["a"]
}

test "the largest limit reserves no memory" {
  var events = EventLoop<Text>.new()
  events.set_limit(timer, Int.max_value(), :refuse)
  expect events.limit(timer) == Limit { size: Int.max_value(), when_full: :refuse }
  add(edit events, timer, ["t1", "t2"])
  expect drain(edit events) == ["t1", "t2"]
}
