#!/bin/sh
# Plays the built program, $PROGRAM, through a pipe.
set -eu

printf 'gran photo\nwait 20\nquit\n' | "$PROGRAM" --seed 1 > out
grep -q 'GRAN gets a stamp: \[PASSPORT PHOTO' out

# A huge line that isn't text is only an unknown command.
{ head -c 10000000 /dev/zero | tr '\0' '\377'; printf '\nquit\n'; } | "$PROGRAM" > out
grep -q "I don't know that command" out
grep -q 'You go home' out
