#!/bin/sh
# README.md's example has to build in a program that has added the package, and print what it says.
set -e
. test/new_caller.inc

sed -n '/^```stet$/,/^```$/p' "$package/README.md" | grep -v '^```' > src/main.stet
stet build --dev -o example > log 2>&1 || fail "the example didn't build"
./example > log
[ "$(cat log)" = "$(printf 'key\ntick')" ] || fail "the example printed something else:"
