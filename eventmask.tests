const timer: Kind = 0
const child_exit: Kind = 1
const input: Kind = 63

fn drain(edit events: EventLoop<Text>) -> List<Text> {
  var payloads = List<Text>()
  while events.next() is some(event) { payloads.push(take event.payload) }
  payloads
}

fn finish(edit events: EventLoop<Text>, take token: Token) {
  :restored = events.restore(token) else panic("the restore was refused")
}

// Masks kind 0, and inside that kind 1, and posts one event of each. The outer token comes first.
fn hold_tick_and_key(edit events: EventLoop<Text>) -> (Token, Token) {
  outer = events.mask(Mask.of([0]))
  inner = events.mask(Mask.of([1]))
  expect events.post(0, "tick") is :added
  expect events.post(1, "key") is :added
  (outer, inner)
}

test "each restore releases only the kinds that its section added" {
  var events = EventLoop<Text>.new()
  outer = events.mask(Mask.of([timer]))
  inner = events.mask(Mask.of([timer, child_exit]))
  expect events.post(timer, "tick 1") is :added
  expect events.post(child_exit, "exit") is :added
  expect events.post(input, "key") is :added
  expect events.post(timer, "tick 2") is :added
  expect drain(edit events) == ["key"]
  expect events.pending(timer) == 2 and events.pending(child_exit) == 1

  finish(edit events, inner)
  expect events.current_mask() == Mask.of([timer])
  expect drain(edit events) == ["exit"]

  finish(edit events, outer)
  expect events.current_mask() == Mask.empty()
  expect drain(edit events) == ["tick 1", "tick 2"]
  expect events.pending(timer) == 0
}

test "an event that arrived before its kind was masked waits too" {
  var events = EventLoop<Text>.new()
  expect events.post(timer, "tick") is :added
  expect events.pending(timer) == 1
  token = events.mask(Mask.all())
  expect events.next() is none
  finish(edit events, token)
  expect events.next() == Event { kind: timer, payload: "tick" }
}

test "a new event doesn't overtake one that was just released" {
  var events = EventLoop<Text>.new()
  token = events.mask(Mask.of([timer]))
  expect events.post(timer, "held") is :added
  finish(edit events, token)
  expect events.post(timer, "new") is :added
  expect events.post(input, "key") is :added
  expect drain(edit events) == ["held", "new", "key"]
}

test "a refused restore releases nothing" {
  var events = EventLoop<Text>.new()
  outer = events.mask(Mask.of([timer]))
  inner = events.mask(Mask.empty())
  expect events.post(timer, "tick") is :added
  :refused(returned, why) = events.restore(outer) else panic("inner is still open")
  expect "{why}" == "a section inside the token's is still open"
  expect events.current_mask() == Mask.of([timer]) and drain(edit events) == []
  finish(edit events, inner)
  finish(edit events, returned)
  expect drain(edit events) == ["tick"]
}

test "two new loops don't accept each other's tokens" {
  var ours = EventLoop<Text>.new(), theirs = EventLoop<Text>.new()
  our_token = ours.mask(Mask.of([timer]))
  their_token = theirs.mask(Mask.of([timer]))
  :refused(returned, why) = ours.restore(their_token) else panic("the token isn't ours")
  expect why == :wrong_loop and ours.current_mask() == Mask.of([timer])
  expect "{why}" == "the token was issued by another event loop"
  finish(edit ours, our_token)
  finish(edit theirs, returned)
}

// With 200 ids, a fair bit is the same in all of them about once in 10^60 tries.
test "new loops get different ids, which vary in all 63 bits" {
  ids = List.filled_by(200, _ => EventLoop<Text>.new().nesting.open.loop_id)
  expect Set.of(ids).size == ids.size
  for bit in 0..63 {
    expect ids.any(id => (id >> bit) & 1 == 0) and ids.any(id => (id >> bit) & 1 == 1)
  }
}

test "an abandoned section's kinds stay masked until an outer one is restored" {
  var events = EventLoop<Text>.new()
  outer = events.mask(Mask.of([timer]))
  inner = events.mask(Mask.of([input]))
  expect events.post(input, "key") is :added
  :abandoned = events.abandon(inner) else panic("the token is ours")
  expect events.current_mask() == Mask.of([timer, input]) and drain(edit events) == []
  finish(edit events, outer)
  expect events.current_mask() == Mask.empty() and drain(edit events) == ["key"]
}

test "abandoning an outer section doesn't change what an inner token restores" {
  var events = EventLoop<Text>.new()
  outer = events.mask(Mask.of([timer]))
  inner = events.mask(Mask.of([input]))
  :abandoned = events.abandon(outer) else panic("the token is ours")
  finish(edit events, inner)
  expect events.current_mask() == Mask.of([timer])
}

// Tries to abandon another loop's token, and returns it.
fn abandon_wrongly(edit events: EventLoop<Text>, take token: Token) -> Token {
  :refused(returned, :wrong_loop) = events.abandon(token) else panic("the token isn't this loop's")
  returned
}

test "a token that's abandoned on the wrong loop comes back, and can be restored on its own" {
  var ours = EventLoop<Text>.new(), theirs = EventLoop<Text>.new()
  (outer, inner) = hold_tick_and_key(edit ours)
  returned = abandon_wrongly(edit theirs, inner)
  expect ours.current_mask() == Mask.of([0, 1]) and theirs.current_mask() == Mask.empty()
  expect ours.pending(0) == 1 and ours.pending(1) == 1
  finish(edit ours, returned)
  expect ours.current_mask() == Mask.of([0]) and drain(edit ours) == ["key"]
  finish(edit ours, outer)
  expect ours.current_mask() == Mask.empty() and drain(edit ours) == ["tick"]
}

test "a token that came back can be abandoned on its own loop" {
  var ours = EventLoop<Text>.new(), theirs = EventLoop<Text>.new()
  (outer, inner) = hold_tick_and_key(edit ours)
  :abandoned = ours.abandon(abandon_wrongly(edit theirs, inner)) else panic("the token is ours")
  expect ours.current_mask() == Mask.of([0, 1]) and ours.next() is none
  finish(edit ours, outer)
  expect ours.current_mask() == Mask.empty() and drain(edit ours) == ["tick", "key"]
}

test "an outer token that came back still has to wait for the inner one" {
  var ours = EventLoop<Text>.new(), theirs = EventLoop<Text>.new()
  (outer, inner) = hold_tick_and_key(edit ours)
  returned = abandon_wrongly(edit theirs, outer)
  :refused(again, why) = ours.restore(returned) else panic("inner is still open")
  expect why == :not_innermost
  finish(edit ours, inner)
  expect ours.current_mask() == Mask.of([0])
  finish(edit ours, again)
  expect ours.current_mask() == Mask.empty()
}

test "a token can be refused again and again, and ends no section on a loop with the same history" {
  var ours = EventLoop<Text>.new(), theirs = EventLoop<Text>.new()
  var our_token = ours.mask(Mask.of([3]))
  their_token = theirs.mask(Mask.of([3]))
  for _ in 0..3 { our_token = abandon_wrongly(edit theirs, our_token) }

  finish(edit theirs, their_token)
  expect theirs.current_mask() == Mask.empty() and ours.current_mask() == Mask.of([3])
  finish(edit ours, our_token)
  expect ours.current_mask() == Mask.empty()
}

test "two loops' tokens in one list can be abandoned by trying each loop in turn" {
  var ours = EventLoop<Text>.new(), theirs = EventLoop<Text>.new(), refused = List<Int>()
  our_outer = ours.mask(Mask.empty())
  their_outer = theirs.mask(Mask.empty())
  var tokens = List<Token>()
  tokens.push(ours.mask(Mask.of([0])))
  tokens.push(theirs.mask(Mask.of([2])))
  tokens.push(ours.mask(Mask.of([1])))
  for at, token in take tokens {
    match ours.abandon(token) {
      :abandoned => {}
      :refused(returned, _) => {
        refused.push(at)
        :abandoned = theirs.abandon(returned) else panic("the token is theirs")
      }
    }
  }

  expect refused == [1]
  expect ours.current_mask() == Mask.of([0, 1]) and theirs.current_mask() == Mask.of([2])
  finish(edit ours, our_outer)
  finish(edit theirs, their_outer)
  expect ours.current_mask() == Mask.empty() and theirs.current_mask() == Mask.empty()
}

test "a discarded token's section holds up only the sections outside it" {
  var ours = EventLoop<Text>.new()
  outer = ours.mask(Mask.of([timer]))
  middle = ours.mask(Mask.of([child_exit]))
  inner = ours.mask(Mask.of([input]))
  expect ours.post(timer, "tick") is :added
  expect ours.post(child_exit, "exit") is :added
  expect ours.post(input, "key") is :added
  discard(middle)
  expect drain(edit ours) == []

  // The section inside it ends as usual.
  finish(edit ours, inner)
  expect ours.current_mask() == Mask.of([timer, child_exit]) and drain(edit ours) == ["key"]

  :refused(returned, why) = ours.restore(outer) else panic("middle is still open")
  expect why == :not_innermost
  :abandoned = ours.abandon(returned) else panic("the token is ours")

  // Later sections work too, though they can't unmask what the other two masked.
  later = ours.mask(Mask.all())
  expect ours.post(input, "another key") is :added
  finish(edit ours, later)
  expect ours.current_mask() == Mask.of([timer, child_exit])
  expect drain(edit ours) == ["another key"]
  expect ours.pending(timer) == 1 and ours.pending(child_exit) == 1
}

fn token_of_a_dropped_loop() -> Token {
  var events = EventLoop<Text>.new()
  events.mask(Mask.of([0]))
}

test "a program can be rid of a token whose loop is gone" {
  orphan = token_of_a_dropped_loop()
  var events = EventLoop<Text>.new()
  token = events.mask(Mask.of([5]))
  expect events.post(5, "held") is :added
  :refused(returned, why) = events.restore(orphan) else panic("the token isn't this loop's")
  expect why == :wrong_loop
  discard(abandon_wrongly(edit events, returned))
  expect events.current_mask() == Mask.of([5]) and events.pending(5) == 1
  finish(edit events, token)
  expect drain(edit events) == ["held"]
}

test "discarding a token whose loop is still there leaves its section open" {
  var events = EventLoop<Text>.new()
  (outer, inner) = hold_tick_and_key(edit events)
  discard(inner)
  expect events.current_mask() == Mask.of([0, 1])
  expect events.pending(0) == 1 and events.pending(1) == 1
  :refused(returned, why) = events.restore(outer) else panic("inner is still open")
  expect why == :not_innermost
  discard(returned)
}

test "the refusal to abandon another loop's token says why" {
  var ours = EventLoop<Text>.new(), theirs = EventLoop<Text>.new()
  :refused(token, why) = ours.abandon(theirs.mask(Mask.empty())) else panic("the token isn't ours")
  expect "{why}" == "the token was issued by another event loop"
  finish(edit theirs, token)
}

unique type Connection { id: Int }

test "an event can carry something that can't be copied" {
  var events = EventLoop<Connection>.new()
  expect events.post(input, Connection { id: 7 }) is :added
  expect events.next() is some(event) and event.payload.id == 7
}
