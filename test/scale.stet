// Runs a large backlog and a deep nesting through the package, and prints how long each took.

import eventmask { EventLoop, Kind, Mask, Token }

const count = 1_000_000
const flowing: Kind = 63

fn timed(what: Str, work: fn()) {
  start = Clock.monotonic()
  work()
  Console.print("{what}: {Clock.monotonic() - start}")
}

fn hold_and_release() {
  var events = EventLoop<Int>.new()
  token = events.mask(Mask.all().excluding(flowing))
  timed("hold a million events of 63 kinds", () => {
    for n in 0..count { events.post(n % flowing, n) }
  })

  timed("deliver a million events past them", () => {
    for n in 0..count {
      events.post(flowing, n)
      if events.next()?.payload != n { panic("the unmasked kind was held up") }
    }
  })

  :restored = events.restore(token) else panic("no inner section is open")
  timed("deliver the held events", () => {
    for n in 0..count {
      if events.next()?.payload != n { panic("event {n} was out of order") }
    }
  })

  if events.next() is not none { panic("an event was delivered twice") }
}

fn nest_and_unwind() {
  var events = EventLoop<Int>.new(), tokens = List<Token>()
  for depth in 0..count { tokens.push(events.mask(Mask.of([depth * 64 / count]))) }
  if events.current_mask() != Mask.all() { panic("a kind wasn't masked") }

  tokens.reverse()
  for token in take tokens {
    :restored = events.restore(token) else panic("the innermost token was refused")
  }

  if events.current_mask() != Mask.empty() { panic("a kind was left masked") }
}

fn main() {
  hold_and_release()
  timed("open and restore a million nested sections", nest_and_unwind)
}
