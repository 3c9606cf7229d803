#!/bin/sh
# A program that makes every call has to be releasable. Its release proves the package's guards
# again, without the package's claims, so it can fail though `stet prove` passes here.
set -e
. test/new_caller.inc

cat > src/main.stet <<'END'
import local/eventmask { EventLoop, Mask }

unique type Connection { id: Int }

fn main() {
  var events = EventLoop<Connection>.new()
  outer = events.mask(Mask.of([1]).including(2).union(Mask.empty()))
  inner = events.mask(Mask.all().difference(Mask.all().excluding(63)))
  events.post(63, Connection { id: 7 })
  events.post(0, Connection { id: 8 })
  events.abandon(outer) catch e { Log.line("{e}") }
  :restored = events.restore(inner) else panic("no inner section is open")

  mask = events.current_mask()
  Console.print("{mask} {mask.kinds().size} {mask.has(63)} {mask.first() == 1} {events.pending(0)}")
  while events.next() is some(event) { Console.print("{event.payload.id}") }
}
END

stet release > log 2>&1 || fail "the program couldn't be released"
out/main > log
[ "$(cat log)" = "$(printf '[1, 2] 2 false true 1\n7\n8')" ] || fail "it printed something else:"

cat > src/main.stet <<'END'
must terminate

import local/eventmask { EventLoop }

fn main() {
  var events = EventLoop<Int>.new()
  events.post(0, 7)
  if events.next() is some(event) { Console.print("{event.payload}") }
}
END

stet release > log 2>&1 || fail "a program that must terminate couldn't be released"
