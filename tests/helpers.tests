// What the tests in this folder share.

import eventmask { EventLoop, Kind, Mask, Token }

pub const reading: Kind = 0
pub const input: Kind = 1
pub const incoming: Kind = 2
pub const signal: Kind = 63

// A payload that can't be copied.
pub unique type Connection { pub id: Int }

// Posts events that have to be added.
pub fn add(edit events: EventLoop<Text>, kind: Kind, payloads: [Str]) {
  for payload in payloads { expect events.post(kind, payload) == :added }
}

// Takes the events that are ready, which each have to stand for one post.
pub fn drain(edit events: EventLoop<Text>) -> List<Text> {
  var payloads = List<Text>()
  while events.next() is some(event) {
    expect event.count == 1
    payloads.push(take event.payload)
  }

  payloads
}

// Restores a token that has to be accepted.
pub fn finish(edit events: EventLoop<Text>, take token: Token) {
  :restored = events.restore(token) else panic("the restore was refused")
}

// Abandons a token that has to be accepted.
pub fn give_up(edit events: EventLoop<Text>, take token: Token) {
  :abandoned = events.abandon(token) else panic("the abandon was refused")
}

// Tries to abandon another loop's token, and returns it.
pub fn abandon_wrongly(edit events: EventLoop<Text>, take token: Token) -> Token {
  :refused(returned, :wrong_loop) = events.abandon(token) else panic("the token isn't this loop's")
  returned
}

// Masks readings, and inside that input, and posts "r1" and "key". The outer token comes first.
pub fn hold_reading_and_key(edit events: EventLoop<Text>) -> (Token, Token) {
  outer = events.mask(Mask.of([reading]))
  inner = events.mask(Mask.of([input]))
  add(edit events, reading, ["r1"])
  add(edit events, input, ["key"])
  (outer, inner)
}
