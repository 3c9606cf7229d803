import ./tests/helpers {
  Connection, abandon_wrongly, add, drain, finish, give_up, hold_reading_and_key, input, reading,
  signal,
}

test "each restore releases only the kinds that its section added" {
  var events = EventLoop<Text>.new()
  outer = events.mask(Mask.of([reading]))
  inner = events.mask(Mask.of([reading, input]))
  add(edit events, reading, ["r1"])
  add(edit events, input, ["key"])
  add(edit events, signal, ["hangup"])
  add(edit events, reading, ["r2"])
  expect drain(edit events) == ["hangup"]
  expect events.pending(reading) == 2 and events.pending(input) == 1

  finish(edit events, inner)
  expect events.current_mask() == Mask.of([reading])
  expect drain(edit events) == ["key"]

  finish(edit events, outer)
  expect events.current_mask() == Mask.empty()
  expect drain(edit events) == ["r1", "r2"]
  expect events.pending(reading) == 0
}

test "an event that arrived before its kind was masked waits too" {
  var events = EventLoop<Text>.new()
  add(edit events, reading, ["r1"])
  expect events.pending(reading) == 1
  token = events.mask(Mask.all())
  expect events.next() is none
  finish(edit events, token)
  expect events.next() == Event { kind: reading, payload: "r1" }
}

test "a new event doesn't overtake one that was just released" {
  var events = EventLoop<Text>.new()
  token = events.mask(Mask.of([reading]))
  add(edit events, reading, ["held"])
  finish(edit events, token)
  add(edit events, reading, ["new"])
  add(edit events, signal, ["hangup"])
  expect drain(edit events) == ["held", "new", "hangup"]
}

test "a refused restore releases nothing" {
  var events = EventLoop<Text>.new()
  outer = events.mask(Mask.of([reading]))
  inner = events.mask(Mask.empty())
  add(edit events, reading, ["r1"])
  :refused(returned, why) = events.restore(outer) else panic("inner is still open")
  expect "{why}" == "a section inside the token's is still open"
  expect events.current_mask() == Mask.of([reading]) and drain(edit events) == []
  finish(edit events, inner)
  finish(edit events, returned)
  expect drain(edit events) == ["r1"]
}

test "two new loops don't accept each other's tokens" {
  var ours = EventLoop<Text>.new(), theirs = EventLoop<Text>.new()
  our_token = ours.mask(Mask.of([reading]))
  their_token = theirs.mask(Mask.of([reading]))
  :refused(returned, why) = ours.restore(their_token) else panic("the token isn't ours")
  expect why == :wrong_loop and ours.current_mask() == Mask.of([reading])
  expect "{why}" == "the token was issued by another event loop"
  finish(edit ours, our_token)
  finish(edit theirs, returned)
}

// With 200 ids, a fair bit is the same in all of them about once in 10^60 tries.
test "new loops get different ids, which vary in all 63 bits" {
  ids = List.filled_by(200, _ => EventLoop<Text>.new().nesting.open.loop_id)
  expect Set.of(ids).size == ids.size
  for bit in 0..63 {
    expect ids.any(id => (id >> bit) & 1 == 0) and ids.any(id => (id >> bit) & 1 == 1)
  }
}

test "an abandoned section's kinds stay masked until an outer one is restored" {
  var events = EventLoop<Text>.new()
  outer = events.mask(Mask.of([reading]))
  inner = events.mask(Mask.of([signal]))
  add(edit events, signal, ["hangup"])
  give_up(edit events, inner)
  expect events.current_mask() == Mask.of([reading, signal]) and drain(edit events) == []
  finish(edit events, outer)
  expect events.current_mask() == Mask.empty() and drain(edit events) == ["hangup"]
}

test "abandoning an outer section doesn't change what an inner token restores" {
  var events = EventLoop<Text>.new()
  outer = events.mask(Mask.of([reading]))
  inner = events.mask(Mask.of([signal]))
  give_up(edit events, outer)
  finish(edit events, inner)
  expect events.current_mask() == Mask.of([reading])
}

test "a token that's abandoned on the wrong loop comes back, and can be restored on its own" {
  var ours = EventLoop<Text>.new(), theirs = EventLoop<Text>.new()
  (outer, inner) = hold_reading_and_key(edit ours)
  returned = abandon_wrongly(edit theirs, inner)
  expect ours.current_mask() == Mask.of([0, 1]) and theirs.current_mask() == Mask.empty()
  expect ours.pending(0) == 1 and ours.pending(1) == 1
  finish(edit ours, returned)
  expect ours.current_mask() == Mask.of([0]) and drain(edit ours) == ["key"]
  finish(edit ours, outer)
  expect ours.current_mask() == Mask.empty() and drain(edit ours) == ["r1"]
}

test "a token that came back can be abandoned on its own loop" {
  var ours = EventLoop<Text>.new(), theirs = EventLoop<Text>.new()
  (outer, inner) = hold_reading_and_key(edit ours)
  give_up(edit ours, abandon_wrongly(edit theirs, inner))
  expect ours.current_mask() == Mask.of([0, 1]) and ours.next() is none
  finish(edit ours, outer)
  expect ours.current_mask() == Mask.empty() and drain(edit ours) == ["r1", "key"]
}

test "an outer token that came back still has to wait for the inner one" {
  var ours = EventLoop<Text>.new(), theirs = EventLoop<Text>.new()
  (outer, inner) = hold_reading_and_key(edit ours)
  returned = abandon_wrongly(edit theirs, outer)
  :refused(again, why) = ours.restore(returned) else panic("inner is still open")
  expect why == :not_innermost
  finish(edit ours, inner)
  expect ours.current_mask() == Mask.of([0])
  finish(edit ours, again)
  expect ours.current_mask() == Mask.empty()
}

test "a token can be refused again and again, and ends no section on a loop with the same history" {
  var ours = EventLoop<Text>.new(), theirs = EventLoop<Text>.new()
  var our_token = ours.mask(Mask.of([3]))
  their_token = theirs.mask(Mask.of([3]))
  for _ in 0..3 { our_token = abandon_wrongly(edit theirs, our_token) }

  finish(edit theirs, their_token)
  expect theirs.current_mask() == Mask.empty() and ours.current_mask() == Mask.of([3])
  finish(edit ours, our_token)
  expect ours.current_mask() == Mask.empty()
}

test "two loops' tokens in one list can be abandoned by trying each loop in turn" {
  var ours = EventLoop<Text>.new(), theirs = EventLoop<Text>.new(), refused = List<Int>()
  our_outer = ours.mask(Mask.empty())
  their_outer = theirs.mask(Mask.empty())
  var tokens = List<Token>()
  tokens.push(ours.mask(Mask.of([0])))
  tokens.push(theirs.mask(Mask.of([2])))
  tokens.push(ours.mask(Mask.of([1])))
  for at, token in take tokens {
    match ours.abandon(token) {
      :abandoned => {}
      :refused(returned, _) => {
        refused.push(at)
        give_up(edit theirs, returned)
      }
    }
  }

  expect refused == [1]
  expect ours.current_mask() == Mask.of([0, 1]) and theirs.current_mask() == Mask.of([2])
  finish(edit ours, our_outer)
  finish(edit theirs, their_outer)
  expect ours.current_mask() == Mask.empty() and theirs.current_mask() == Mask.empty()
}

test "a discarded token's section holds up only the sections outside it" {
  var ours = EventLoop<Text>.new()
  outer = ours.mask(Mask.of([reading]))
  middle = ours.mask(Mask.of([input]))
  inner = ours.mask(Mask.of([signal]))
  add(edit ours, reading, ["r1"])
  add(edit ours, input, ["key"])
  add(edit ours, signal, ["hangup"])
  discard(middle)
  expect drain(edit ours) == []

  // The section inside it ends as usual.
  finish(edit ours, inner)
  expect ours.current_mask() == Mask.of([reading, input]) and drain(edit ours) == ["hangup"]

  :refused(returned, why) = ours.restore(outer) else panic("middle is still open")
  expect why == :not_innermost
  give_up(edit ours, returned)

  // Later sections work too, though they can't unmask what the other two masked.
  later = ours.mask(Mask.all())
  add(edit ours, signal, ["another hangup"])
  finish(edit ours, later)
  expect ours.current_mask() == Mask.of([reading, input])
  expect drain(edit ours) == ["another hangup"]
  expect ours.pending(reading) == 1 and ours.pending(input) == 1
}

fn token_of_a_dropped_loop() -> Token {
  var events = EventLoop<Text>.new()
  events.mask(Mask.of([0]))
}

test "a program can be rid of a token whose loop is gone" {
  orphan = token_of_a_dropped_loop()
  var events = EventLoop<Text>.new()
  token = events.mask(Mask.of([5]))
  add(edit events, 5, ["held"])
  :refused(returned, why) = events.restore(orphan) else panic("the token isn't this loop's")
  expect why == :wrong_loop
  discard(abandon_wrongly(edit events, returned))
  expect events.current_mask() == Mask.of([5]) and events.pending(5) == 1
  finish(edit events, token)
  expect drain(edit events) == ["held"]
}

test "discarding a token whose loop is still there leaves its section open" {
  var events = EventLoop<Text>.new()
  (outer, inner) = hold_reading_and_key(edit events)
  discard(inner)
  expect events.current_mask() == Mask.of([0, 1])
  expect events.pending(0) == 1 and events.pending(1) == 1
  :refused(returned, why) = events.restore(outer) else panic("inner is still open")
  expect why == :not_innermost
  discard(returned)
}

test "the refusal to abandon another loop's token says why" {
  var ours = EventLoop<Text>.new(), theirs = EventLoop<Text>.new()
  :refused(token, why) = ours.abandon(theirs.mask(Mask.empty())) else panic("the token isn't ours")
  expect "{why}" == "the token was issued by another event loop"
  finish(edit theirs, token)
}

test "an event can carry something that can't be copied" {
  var events = EventLoop<Connection>.new()
  expect events.post(signal, Connection { id: 7 }) is :added
  expect events.next() is some(event) and event.payload.id == 7
}
