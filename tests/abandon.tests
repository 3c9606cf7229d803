// Abandoning a token, on its own loop and on another.

import eventmask { EventLoop, Mask, Token }
import ./helpers {
  abandon_wrongly, add, drain, finish, give_up, hold_reading_and_key, reading, signal,
}

test "an abandoned section's kinds stay masked until an outer one is restored" {
  var events = EventLoop<Text>.new()
  outer = events.mask(Mask.of([reading]))
  inner = events.mask(Mask.of([signal]))
  add(edit events, signal, ["hangup"])
  give_up(edit events, inner)
  expect events.current_mask() == Mask.of([reading, signal]) and drain(edit events) == []
  finish(edit events, outer)
  expect events.current_mask() == Mask.empty() and drain(edit events) == ["hangup"]
}

test "abandoning an outer section doesn't change what an inner token restores" {
  var events = EventLoop<Text>.new()
  outer = events.mask(Mask.of([reading]))
  inner = events.mask(Mask.of([signal]))
  give_up(edit events, outer)
  finish(edit events, inner)
  expect events.current_mask() == Mask.of([reading])
}

test "a token that's abandoned on the wrong loop comes back, and can be restored on its own" {
  var ours = EventLoop<Text>.new(), theirs = EventLoop<Text>.new()
  (outer, inner) = hold_reading_and_key(edit ours)
  returned = abandon_wrongly(edit theirs, inner)
  expect ours.current_mask() == Mask.of([0, 1]) and theirs.current_mask() == Mask.empty()
  expect ours.pending(0) == 1 and ours.pending(1) == 1
  finish(edit ours, returned)
  expect ours.current_mask() == Mask.of([0]) and drain(edit ours) == ["key"]
  finish(edit ours, outer)
  expect ours.current_mask() == Mask.empty() and drain(edit ours) == ["r1"]
}

test "the refusal to abandon another loop's token says why" {
  var ours = EventLoop<Text>.new(), theirs = EventLoop<Text>.new()
  :refused(token, why) = ours.abandon(theirs.mask(Mask.empty())) else panic("the token isn't ours")
  expect "{why}" == "the token was issued by another event loop"
  finish(edit theirs, token)
}

test "a token that came back can be abandoned on its own loop" {
  var ours = EventLoop<Text>.new(), theirs = EventLoop<Text>.new()
  (outer, inner) = hold_reading_and_key(edit ours)
  give_up(edit ours, abandon_wrongly(edit theirs, inner))
  expect ours.current_mask() == Mask.of([0, 1]) and ours.next() is none
  finish(edit ours, outer)
  expect ours.current_mask() == Mask.empty() and drain(edit ours) == ["r1", "key"]
}

test "an outer token that came back still has to wait for the inner one" {
  var ours = EventLoop<Text>.new(), theirs = EventLoop<Text>.new()
  (outer, inner) = hold_reading_and_key(edit ours)
  returned = abandon_wrongly(edit theirs, outer)
  :refused(again, why) = ours.restore(returned) else panic("inner is still open")
  expect why == :not_innermost
  finish(edit ours, inner)
  expect ours.current_mask() == Mask.of([0])
  finish(edit ours, again)
  expect ours.current_mask() == Mask.empty()
}

test "a token can be refused again and again, and ends no section on a loop with the same history" {
  var ours = EventLoop<Text>.new(), theirs = EventLoop<Text>.new()
  var our_token = ours.mask(Mask.of([3]))
  their_token = theirs.mask(Mask.of([3]))
  for _ in 0..3 { our_token = abandon_wrongly(edit theirs, our_token) }

  finish(edit theirs, their_token)
  expect theirs.current_mask() == Mask.empty() and ours.current_mask() == Mask.of([3])
  finish(edit ours, our_token)
  expect ours.current_mask() == Mask.empty()
}

test "two loops' tokens in one list can be abandoned by trying each loop in turn" {
  var ours = EventLoop<Text>.new(), theirs = EventLoop<Text>.new(), refused = List<Int>()
  our_outer = ours.mask(Mask.empty())
  their_outer = theirs.mask(Mask.empty())
  var tokens = List<Token>()
  tokens.push(ours.mask(Mask.of([0])))
  tokens.push(theirs.mask(Mask.of([2])))
  tokens.push(ours.mask(Mask.of([1])))
  for at, token in take tokens {
    match ours.abandon(token) {
      :abandoned => {}
      :refused(returned, _) => {
        refused.push(at)
        give_up(edit theirs, returned)
      }
    }
  }

  expect refused == [1]
  expect ours.current_mask() == Mask.of([0, 1]) and theirs.current_mask() == Mask.of([2])
  finish(edit ours, our_outer)
  finish(edit theirs, their_outer)
  expect ours.current_mask() == Mask.empty() and theirs.current_mask() == Mask.empty()
}
