// Which event is delivered next, and which ones wait.

import eventmask { Event, EventLoop, Kind, Mask }
import ./helpers { Connection, add, drain, finish, reading, signal }

test "an event that arrived before its kind was masked waits too" {
  var events = EventLoop<Text>.new()
  add(edit events, reading, ["r1"])
  expect events.pending(reading) == 1
  token = events.mask(Mask.all())
  expect events.next() is none
  finish(edit events, token)
  expect events.next() == Event { kind: reading, payload: "r1" }
}

test "a new event doesn't overtake one that was just released" {
  var events = EventLoop<Text>.new()
  token = events.mask(Mask.of([reading]))
  add(edit events, reading, ["held"])
  finish(edit events, token)
  add(edit events, reading, ["new"])
  add(edit events, signal, ["hangup"])
  expect drain(edit events) == ["held", "new", "hangup"]
}

test "all 64 kinds keep their order of arrival, while half of them are masked and afterward" {
  var events = EventLoop<Text>.new(), even = List<Kind>(), odd = List<Kind>()
  for kind in reverse 0..64 {
    add(edit events, kind, ["{kind}"])
    if kind % 2 == 0 { even.push(kind) } else { odd.push(kind) }
  }

  token = events.mask(Mask.of(even))
  for kind in odd { expect events.next() == Event { kind, payload: "{kind}" } }
  expect events.next() is none
  finish(edit events, token)
  for kind in even { expect events.next() == Event { kind, payload: "{kind}" } }
  expect events.next() is none
}

test "an event can carry something that can't be copied" {
  var events = EventLoop<Connection>.new()
  expect events.post(signal, Connection { id: 7 }) is :added
  expect events.next() is some(event) and event.payload.id == 7
}
