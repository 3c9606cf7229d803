#!/bin/sh
# Each misuse of a token has to stop a caller's program from building, and for the right reason.
set -e
. test/new_caller.inc

restore=':restored = events.restore(token) else panic("refused")'
abandon=':abandoned = events.abandon(token) else panic("refused")'

top=''

# Builds a program that opens a section, and then runs the given lines. $top goes above its main.
build() {
  {
    echo 'import local/eventmask { EventLoop, Mask, Token, discard }'
    echo "$top"
    echo 'fn main() {'
    printf '  %s\n' 'var events = EventLoop<Int>.new()' 'token = events.mask(Mask.all())' "$@"
    echo '}'
  } > src/main.stet
  stet build --dev -o program > log 2>&1
}

# Takes what the misuse is, the compiler's error code, and the lines.
refused() {
  misuse=$1 code=$2
  shift 2
  if build "$@" || ! grep -q "error: $code:" log; then
    fail "$misuse wasn't refused with $code"
  fi
}

build "$restore" || fail "a proper use didn't build"
./program
build 'discard(token)' || fail "discarding a token didn't build"
./program

refused 'dropping a token' not-finished '_ = events.next()'
refused 'returning early' not-finished 'if events.pending(0) == 0 { return }' "$restore"
refused 'overwriting a token' not-finished \
  'var slot = token' 'slot = events.mask(Mask.all())' 'discard(slot)'
refused 'dropping a list of tokens' not-finished 'var tokens = List<Token>()' 'tokens.push(token)'
refused 'ignoring an outcome' not-finished '_ = events.restore(token)'
refused 'dropping a refused token' not-finished \
  'match events.restore(token) { :restored => {}; :refused(_, _) => {} }'
refused "ignoring an abandon's outcome" not-finished '_ = events.abandon(token)'
refused 'abandoning as a statement' unused-value 'events.abandon(token)'
refused 'dropping the token from a refused abandon' not-finished \
  'match events.abandon(token) { :abandoned => {}; :refused(_, _) => {} }'
refused 'returning from a refused abandon' not-finished \
  ':abandoned = events.abandon(token) else return'
refused 'only testing an abandon' not-finished 'if events.abandon(token) is :abandoned { return }'
refused 'losing a token in an event' unmet-trait \
  'var other = EventLoop<Token>.new()' '_ = other.post(0, token)'
refused 'taking a token apart' not-yours 'Token { .. } = take token'
refused 'restoring twice' use-after-move "$restore" "$restore"
refused 'restoring after abandoning' use-after-move "$abandon" "$restore"
refused 'restoring after discarding' use-after-move 'discard(token)' "$restore"
refused 'discarding twice' use-after-move 'discard(token)' 'discard(token)'
refused 'copying a token' unmet-trait 'discard(copy token)' "$restore"
refused 'copying a loop' unmet-trait 'var twin = copy events' '_ = twin.next()' "$restore"
refused 'forging a token' private-field 'discard(Token {})' "$restore"
refused 'reading a token' private-field '_ = token.hidden' "$restore"
refused 'asking for its section' not-public '_ = token.section()' "$restore"
refused 'comparing tokens' not-comparable '_ = token == token' "$restore"
refused 'printing a token' not-printable 'Console.print("{token}")' "$restore"
refused 'reaching into a loop' private-field '_ = events.nesting' "$restore"
refused "listing a loop's sections" proof-only-function '_ = events.sections()' "$restore"
refused "asking for a loop's id" proof-only-function '_ = events.id()' "$restore"

# An answer can hold a payload that its owner has to deal with.
refused 'posting as a statement' unused-value 'events.post(0, 1)' "$restore"

top='type Oops {}'
refused 'failing inside a section' not-finished \
  'if events.pending(0) == 0 { fail Oops {} }' "$restore"

top='import json'
refused 'encoding a token' unmet-trait 'Console.print(json.encode(token))' "$restore"

# Whoever can choose a loop's id can issue tokens that look like another loop's.
top='import local/eventmask/nesting'
refused 'choosing an id' not-listed '_ = nesting.Nesting.new(1)' "$restore"

# A debug print does build, so it mustn't show what the token holds.
top=''
build 'trace(token)' "$restore" || fail "tracing a token didn't build"
./program > log 2>&1
[ "$(cat log)" = 'token = Token { .. }' ] || fail 'tracing a token showed:'
