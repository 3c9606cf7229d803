#!/bin/sh
# Each example in README.md has to build in a program that has added the package, and print what its
# comments say.
set -e
. test/new_caller.inc

# Takes which example it is, counting from 1, and the lines that it has to print.
check() {
  number=$1
  shift
  awk -v wanted="$number" '/^```/ { inside = /stet/ && ++seen == wanted; next } inside' \
    "$package/README.md" > src/main.stet
  stet build --dev -o example > log 2>&1 || fail "example $number didn't build"
  ./example > log
  [ "$(cat log)" = "$(printf '%s\n' "$@")" ] || fail "example $number printed something else:"
}

check 1 key tick
check 2 'tick 10000 (10000)' 'key (1)'
check 3 'unmasked [0]' tick
