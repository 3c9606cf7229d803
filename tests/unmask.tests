// Unmasking kinds after an abandon.

import eventmask { Event, EventLoop, Limit, Mask, discard }
import ./helpers { add, drain, finish, give_up, incoming, input, reading }

// Returns a loop on which "r1", "a" and "r2" wait behind an abandoned section.
fn after_an_abandon() -> EventLoop<Text> {
  var events = EventLoop<Text>.new()
  token = events.mask(Mask.of([reading, incoming]))
  add(edit events, reading, ["r1"])
  add(edit events, incoming, ["a"])
  add(edit events, input, ["key"])
  add(edit events, reading, ["r2"])
  give_up(edit events, token)
  expect drain(edit events) == ["key"]
  events
}

test "unmasking an abandoned section's kinds releases their events, oldest first" {
  var events = after_an_abandon()
  expect events.unmask(Mask.of([reading, incoming])).kinds() == [0, 2]
  expect events.current_mask().kinds() == []
  expect drain(edit events) == ["r1", "a", "r2"]
}

test "only the kinds that are named and masked are unmasked" {
  var events = after_an_abandon()
  expect events.unmask(Mask.of([input, incoming])).kinds() == [2]
  expect events.current_mask().kinds() == [0]
  expect drain(edit events) == ["a"] and events.pending(reading) == 2
  for kinds in [Mask.of([incoming]), Mask.empty()] {
    expect events.unmask(kinds).kinds() == []
    expect events.current_mask().kinds() == [0]
  }
}

test "an abandoned inner section's kind can be unmasked while the outer one is open" {
  var events = EventLoop<Text>.new()
  outer = events.mask(Mask.of([reading]))
  inner = events.mask(Mask.of([incoming]))
  add(edit events, reading, ["r1"])
  add(edit events, incoming, ["a"])
  give_up(edit events, inner)
  expect events.unmask(Mask.of([incoming])).kinds() == [2]
  expect events.current_mask().kinds() == [0] and drain(edit events) == ["a"]
  finish(edit events, outer)
  expect events.current_mask().kinds() == [] and drain(edit events) == ["r1"]
}

test "a later section can mask an unmasked kind again, and every kind can be named at once" {
  var events = EventLoop<Text>.new()
  give_up(edit events, events.mask(Mask.of([0, 31, 63])))
  expect events.unmask(Mask.of([63])).kinds() == [63]
  token = events.mask(Mask.of([63]))
  expect events.current_mask().kinds() == [0, 31, 63]
  finish(edit events, token)
  expect events.current_mask().kinds() == [0, 31]
  expect events.unmask(Mask.all()).kinds() == [0, 31]
  expect events.current_mask().kinds() == []
}

test "an event that moved up while it was masked still has that place once it's unmasked" {
  var events = EventLoop<Text>.new()
  events.set_limit(reading, 2, :push_out)
  token = events.mask(Mask.of([reading, incoming]))
  for (kind, payload) in [(reading, "r1"), (incoming, "a"), (reading, "r2"), (incoming, "b")] {
    add(edit events, kind, [payload])
  }

  expect events.post(reading, "r3") == :pushed_out(Event { kind: reading, payload: "r1" })
  give_up(edit events, token)
  expect events.next() is none
  expect events.unmask(Mask.of([incoming])).kinds() == [2]
  expect events.next() == Event { kind: incoming, payload: "a" }
  expect events.unmask(Mask.of([reading])).kinds() == [0]
  expect drain(edit events) == ["r2", "b", "r3"]
}

test "unmasking changes no limit and no count" {
  var events = EventLoop<Text>.new()
  events.set_limit(reading, 1, :merge)
  give_up(edit events, events.mask(Mask.of([reading])))
  for payload in ["r1", "r2", "r3"] { _ = events.post(reading, payload) }
  expect events.unmask(Mask.of([reading])).kinds() == [0]
  expect events.pending(reading) == 1
    and events.limit(reading) == Limit { size: 1, when_full: :merge }
  expect events.post(reading, "r4") == :merged("r3")
  expect events.next() == Event { kind: reading, payload: "r4", count: 4 }
}

test "unmasking changes no other loop" {
  var first = EventLoop<Text>.new(), second = EventLoop<Text>.new()
  first_token = first.mask(Mask.of([incoming]))
  second_token = second.mask(Mask.of([incoming]))
  add(edit first, incoming, ["a"])
  add(edit second, incoming, ["a"])
  give_up(edit first, first_token)
  give_up(edit second, second_token)
  expect first.unmask(Mask.of([incoming])).kinds() == [2]
  expect first.current_mask().kinds() == [] and drain(edit first) == ["a"]
  expect second.current_mask().kinds() == [2] and drain(edit second) == []
}

test "cleaning up after an inner section doesn't interrupt the outer one" {
  var events = EventLoop<Text>.new()
  outer = events.mask(Mask.of([reading]))
  give_up(edit events, events.mask(Mask.of([reading, incoming])))
  add(edit events, reading, ["r1"])
  add(edit events, incoming, ["a"])
  expect events.unmask(Mask.all()).kinds() == [2]
  expect events.current_mask().kinds() == [0] and drain(edit events) == ["a"]
  finish(edit events, outer)
  expect drain(edit events) == ["r1"]
}

test "an open section keeps a kind that was already masked when it asked for it" {
  var events = EventLoop<Text>.new()
  outer = events.mask(Mask.of([reading]))
  inner = events.mask(Mask.of([reading]))
  give_up(edit events, outer)
  expect events.unmask(Mask.of([reading])).kinds() == []
  give_up(edit events, inner)
  expect events.unmask(Mask.of([reading])).kinds() == [0]
}

test "an abandoned middle section's kind can be unmasked once no open section shares it" {
  var events = EventLoop<Text>.new()
  outer = events.mask(Mask.of([0]))
  middle = events.mask(Mask.of([0, 1]))
  inner = events.mask(Mask.of([1, 2]))
  give_up(edit events, middle)
  expect events.unmask(Mask.all()).kinds() == []
  finish(edit events, inner)
  expect events.current_mask().kinds() == [0, 1]
  expect events.unmask(Mask.all()).kinds() == [1]
  expect events.current_mask().kinds() == [0]
  finish(edit events, outer)
  expect events.current_mask().kinds() == []
}

test "a discarded token's section is still open, so its kinds can't be unmasked" {
  var events = EventLoop<Text>.new()
  discard(events.mask(Mask.of([reading])))
  expect events.unmask(Mask.all()).kinds() == [] and events.current_mask().kinds() == [0]
}

test "a restore brings back the earlier mask, even a kind that was unmasked meanwhile" {
  var events = after_an_abandon()
  token = events.mask(Mask.of([input]))
  expect events.unmask(Mask.of([reading])).kinds() == [0]
  expect events.next()?.payload == "r1"
  finish(edit events, token)
  expect events.current_mask().kinds() == [0, 2] and drain(edit events) == []
  expect events.unmask(Mask.of([reading])).kinds() == [0] and drain(edit events) == ["r2"]
}

test "an unmasked kind isn't masked again by a later section's restore, or by an abandon" {
  var events = EventLoop<Text>.new()
  give_up(edit events, events.mask(Mask.of([0])))
  outer = events.mask(Mask.of([1]))
  expect events.unmask(Mask.of([0])).kinds() == [0]
  finish(edit events, events.mask(Mask.of([2])))
  expect events.current_mask().kinds() == [1]
  give_up(edit events, outer)
  expect events.current_mask().kinds() == [1]
}
