// Discarding a token, whether or not its loop is gone.

import eventmask { EventLoop, Mask, Token, discard }
import ./helpers {
  abandon_wrongly, add, drain, finish, give_up, hold_reading_and_key, input, reading, signal,
}

fn token_of_a_dropped_loop() -> Token {
  var events = EventLoop<Text>.new()
  events.mask(Mask.of([0]))
}

test "a program can be rid of a token whose loop is gone" {
  orphan = token_of_a_dropped_loop()
  var events = EventLoop<Text>.new()
  token = events.mask(Mask.of([5]))
  add(edit events, 5, ["held"])
  :refused(returned, why) = events.restore(orphan) else panic("the token isn't this loop's")
  expect why == :wrong_loop
  discard(abandon_wrongly(edit events, returned))
  expect events.current_mask() == Mask.of([5]) and events.pending(5) == 1
  finish(edit events, token)
  expect drain(edit events) == ["held"]
}

test "discarding a token whose loop is still there leaves its section open" {
  var events = EventLoop<Text>.new()
  (outer, inner) = hold_reading_and_key(edit events)
  discard(inner)
  expect events.current_mask() == Mask.of([0, 1])
  expect events.pending(0) == 1 and events.pending(1) == 1
  :refused(returned, why) = events.restore(outer) else panic("inner is still open")
  expect why == :not_innermost
  discard(returned)
}

test "a discarded token's section holds up only the sections outside it" {
  var ours = EventLoop<Text>.new()
  outer = ours.mask(Mask.of([reading]))
  middle = ours.mask(Mask.of([input]))
  inner = ours.mask(Mask.of([signal]))
  add(edit ours, reading, ["r1"])
  add(edit ours, input, ["key"])
  add(edit ours, signal, ["hangup"])
  discard(middle)
  expect drain(edit ours) == []

  // The section inside it ends as usual.
  finish(edit ours, inner)
  expect ours.current_mask() == Mask.of([reading, input]) and drain(edit ours) == ["hangup"]

  :refused(returned, why) = ours.restore(outer) else panic("middle is still open")
  expect why == :not_innermost
  give_up(edit ours, returned)

  // Later sections work too, though they can't unmask what the other two masked.
  later = ours.mask(Mask.all())
  add(edit ours, signal, ["another hangup"])
  finish(edit ours, later)
  expect ours.current_mask() == Mask.of([reading, input])
  expect drain(edit ours) == ["another hangup"]
  expect ours.pending(reading) == 1 and ours.pending(input) == 1
}
