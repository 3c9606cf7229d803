#!/bin/sh
# A program that makes every call has to be releasable, with or without `must` lines. Its release
# checks the package's guards and loops again, without the package's claims, so it can fail though
# `stet prove` passes here.
set -e
. test/new_caller.inc

program=$(cat <<'END'
import local/eventmask { EventLoop, Mask, discard }

unique type Connection { id: Int }

fn main() {
  var events = EventLoop<Connection>.new()
  outer = events.mask(Mask.of([1]).including(2).union(Mask.empty()))
  inner = events.mask(Mask.all().difference(Mask.all().excluding(63)))
  _ = events.post(63, Connection { id: 7 })
  _ = events.post(0, Connection { id: 8 })
  var other = EventLoop<Connection>.new()
  :refused(returned, why) = other.abandon(outer) else panic("the token isn't theirs")
  Log.line("{why}")
  :abandoned = events.abandon(returned) else panic("the token is ours")
  :restored = events.restore(inner) else panic("no inner section is open")
  discard(events.mask(Mask.empty()))

  mask = events.current_mask()
  Console.print("{mask} {mask.kinds().size} {mask.has(63)} {mask.first() == 1} {events.pending(0)}")
  for _ in 0..3 {
    if events.next() is some(event) { Console.print("{event.payload.id}") }
  }
}
END
)

# Takes the lines that go above the program.
release_with() {
  printf '%s\n' "$@" "$program" > src/main.stet
  stet release > log 2>&1 || fail "the program couldn't be released with: $*"
  out/main > log
  [ "$(cat log)" = "$(printf '[1, 2] 2 false true 1\n7\n8')" ] || fail "it printed something else:"
}

release_with '// No must line.'
release_with 'must be proved' 'must only panic explicitly' 'must terminate'
