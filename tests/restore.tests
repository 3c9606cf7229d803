// Restoring a token, and when that's refused.

import eventmask { EventLoop, Mask }
import ./helpers { add, drain, finish, give_up, input, reading, signal }

test "each restore releases only the kinds that its section added" {
  var events = EventLoop<Text>.new()
  outer = events.mask(Mask.of([reading]))
  inner = events.mask(Mask.of([reading, input]))
  add(edit events, reading, ["r1"])
  add(edit events, input, ["key"])
  add(edit events, signal, ["hangup"])
  add(edit events, reading, ["r2"])
  expect drain(edit events) == ["hangup"]
  expect events.pending(reading) == 2 and events.pending(input) == 1

  finish(edit events, inner)
  expect events.current_mask() == Mask.of([reading])
  expect drain(edit events) == ["key"]

  finish(edit events, outer)
  expect events.current_mask() == Mask.empty()
  expect drain(edit events) == ["r1", "r2"]
  expect events.pending(reading) == 0
}

test "a refused restore releases nothing" {
  var events = EventLoop<Text>.new()
  outer = events.mask(Mask.of([reading]))
  inner = events.mask(Mask.empty())
  add(edit events, reading, ["r1"])
  :refused(returned, why) = events.restore(outer) else panic("inner is still open")
  expect "{why}" == "a section inside the token's is still open"
  expect events.current_mask() == Mask.of([reading]) and drain(edit events) == []
  finish(edit events, inner)
  finish(edit events, returned)
  expect drain(edit events) == ["r1"]
}

test "two new loops don't accept each other's tokens" {
  var ours = EventLoop<Text>.new(), theirs = EventLoop<Text>.new()
  our_token = ours.mask(Mask.of([reading]))
  their_token = theirs.mask(Mask.of([reading]))
  :refused(returned, why) = ours.restore(their_token) else panic("the token isn't ours")
  expect why == :wrong_loop and ours.current_mask() == Mask.of([reading])
  expect "{why}" == "the token was issued by another event loop"
  finish(edit ours, our_token)
  finish(edit theirs, returned)
}

test "a token that was refused for each reason is restored once the inner one is abandoned" {
  var ours = EventLoop<Text>.new(), theirs = EventLoop<Text>.new()
  outer = ours.mask(Mask.of([0]))
  inner = ours.mask(Mask.of([1]))
  :refused(returned, :wrong_loop) = theirs.restore(outer) else panic("the token isn't theirs")
  :refused(again, :not_innermost) = ours.restore(returned) else panic("inner is still open")
  give_up(edit ours, inner)
  expect ours.current_mask() == Mask.of([0, 1])
  finish(edit ours, again)
  expect ours.current_mask() == Mask.empty() and theirs.current_mask() == Mask.empty()
}
