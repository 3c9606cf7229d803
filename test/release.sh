#!/bin/sh
# A program that makes every call has to be releasable, with or without `must` lines. Its release
# checks the package's guards and loops again, without the package's claims, so it can fail though
# `stet prove` passes here.
set -e
. test/new_caller.inc

program=$(cat <<'END'
import local/eventmask { EventLoop, Mask, WhenFull, discard }

unique type Connection { id: Int }

fn overfill(edit events: EventLoop<Connection>, when_full: WhenFull) {
  events.set_limit(5, 0, when_full) catch why { Log.line("{why}") }
  events.set_limit(5, 1, when_full)
  for id in 1..=2 {
    match events.post(5, Connection { id }) {
      :added => {}
      :refused(back) | :merged(back) => Console.print("{when_full} {back.id}")
      :pushed_out(event) => Console.print("{when_full} {event.payload.id} {event.count}")
    }
  }

  if events.limit(5) is some(limit) and events.next() is some(event) {
    Console.print("{limit.size} {event.payload.id} {event.count}")
  }

  events.remove_limit(5)
}

fn main() {
  var events = EventLoop<Connection>.new()
  for when_full in WhenFull.all { overfill(edit events, when_full) }
  outer = events.mask(Mask.of([1]).including(2).union(Mask.empty()))
  inner = events.mask(Mask.all().difference(Mask.all().excluding(63)))
  _ = events.post(63, Connection { id: 7 })
  _ = events.post(0, Connection { id: 8 })
  var other = EventLoop<Connection>.new()
  :refused(returned, why) = other.abandon(outer) else panic("the token isn't theirs")
  Log.line("{why}")
  :abandoned = events.abandon(returned) else panic("the token is ours")
  :restored = events.restore(inner) else panic("no inner section is open")
  discard(events.mask(Mask.empty()))

  mask = events.current_mask()
  Console.print("{mask} {mask.kinds().size} {mask.has(63)} {mask.first() == 1} {events.pending(0)}")
  for _ in 0..3 {
    if events.next() is some(event) { Console.print("{event.payload.id}") }
  }

  Console.print("{events.unmask(Mask.of([0, 2]))} {events.current_mask()}")
}
END
)

expected=$(printf '%s\n' 'refuse 2' '1 1 1' 'push_out 1 1' '1 2 1' 'merge 1' '1 2 2' \
  '[1, 2] 2 false true 1' 7 8 '[2] [1]')

# Takes the lines that go above the program.
release_with() {
  printf '%s\n' "$@" "$program" > src/main.stet
  stet release > log 2>&1 || fail "the program couldn't be released with: $*"
  out/main > log
  [ "$(cat log)" = "$expected" ] || fail "it printed something else:"
}

release_with '// No must line.'
release_with 'must be proved' 'must only panic explicitly' 'must terminate'
