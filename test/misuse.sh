#!/bin/sh
# Each misuse of a token has to stop a caller's program from building, and for the right reason.
set -e
. test/new_caller.inc

restore=':restored = events.restore(token) else panic("refused")'

# Builds a program that opens a section, and then runs the given lines.
build() {
  {
    echo 'import local/eventmask { EventLoop, Mask, Token }'
    echo 'fn main() {'
    printf '  %s\n' 'var events = EventLoop<Int>.new()' 'token = events.mask(Mask.all())' "$@"
    echo '}'
  } > src/main.stet
  stet build --dev -o program > log 2>&1
}

# Takes what the misuse is, the compiler's error code, and the lines.
refused() {
  misuse=$1 code=$2
  shift 2
  if build "$@" || ! grep -q "error: $code:" log; then
    fail "$misuse wasn't refused with $code"
  fi
}

build "$restore" || fail "a proper use didn't build"
./program

refused 'dropping a token' not-finished '_ = events.next()'
refused 'returning early' not-finished 'if events.pending(0) == 0 { return }' "$restore"
refused 'ignoring an outcome' not-finished '_ = events.restore(token)'
refused 'dropping a refused token' not-finished \
  'match events.restore(token) { :restored => {}; :refused(_, _) => {} }'
refused 'losing a token in an event' unmet-trait \
  'var other = EventLoop<Token>.new()' 'other.post(0, token)'
refused 'taking a token apart' not-yours 'Token { .. } = take token'
refused 'restoring twice' use-after-move "$restore" "$restore"
refused 'restoring after abandoning' use-after-move 'events.abandon(token) catch _ {}' "$restore"
refused 'copying a token' unmet-trait 'events.abandon(copy token) catch _ {}' "$restore"
refused 'copying a loop' unmet-trait 'var twin = copy events' '_ = twin.next()' "$restore"
refused 'forging a token' private-field 'events.abandon(Token {}) catch _ {}' "$restore"
refused 'reading a token' private-field '_ = token.hidden' "$restore"
refused 'asking for its section' not-public '_ = token.section()' "$restore"
refused 'comparing tokens' not-comparable '_ = token == token' "$restore"
refused 'printing a token' not-printable 'Console.print("{token}")' "$restore"
