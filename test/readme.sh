#!/bin/sh
# Runs README.md's example with $PROGRAM, which has to print exactly what's shown.
set -eu

sed -n '/^```console$/,/^```$/p' "$(dirname "$0")/../README.md" | grep -v '^```' > example
mkdir -p tmp
ln -s "$PROGRAM" tmp/main
sed -n 's/^\$ //p' example | sh > out
grep -v '^\$ ' example | diff - out
