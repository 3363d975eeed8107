#!/bin/sh
# Plays the built program, $PROGRAM, through a pipe.
set -eu

printf 'gran photo\nwait 20\nquit\n' | "$PROGRAM" --seed 1 > out
grep -q 'GRAN gets a stamp: \[PASSPORT PHOTO' out

# A huge line that isn't text is only an unknown command.
{ head -c 10000000 /dev/zero | tr '\0' '\377'; printf '\nquit\n'; } | "$PROGRAM" > out
grep -q "I don't know that command" out
grep -q 'You go home' out

# A player who only waits, for however long, sees a rival open.
yes 'wait 9223372036854775807' | head -n 100 | "$PROGRAM" --seed 2 > out
grep -q 'OPEN FOR BUSINESS' out
tail -n 1 out | grep -q 'You lose'

# Three full lists are scheduled and played to the end, and a huge one is refused.
full="sidewalk at fri 16 $(yes address | head -n 11 | tr '\n' ' ')"
{
  for who in gran uncle kid; do echo "errands $who $full"; done
  printf 'errands gran '; yes photo | head -n 1000000 | tr '\n' ' '; echo
  echo schedule
  yes 'wait 9223372036854775807' | head -n 100
} | "$PROGRAM" --seed 2 > out
grep -q 'A list holds at most 12 errands' out
test "$(grep -cE '^(GRAN|UNCLE|KID) +(sidewalk|address) ' out)" = 36
grep -q 'OPEN FOR BUSINESS' out

# Of 36 complaints, only two get a form, and a huge list of them is refused.
full=$(yes 'complain zoning at mon 10' | head -n 12 | tr '\n' ' ')
{
  for who in gran uncle kid; do echo "errands $who $full"; done
  printf 'errands gran '; yes 'complain zoning' | head -n 1000000 | tr '\n' ' '; echo
  echo schedule
  yes 'wait 9223372036854775807' | head -n 100
} | "$PROGRAM" --seed 2 > out
grep -q 'A list holds at most 12 errands' out
# The three lists are answered with one, two and three of these, and the schedule has three.
test "$(grep -c 'is STUCK at complain zoning' out)" = 9
test "$(grep -cE '(GRAN|UNCLE|KID) has a COMPLAINT' out)" = 2
grep -q 'OPEN FOR BUSINESS' out

# An answer arrives while the input is still open.
mkfifo input answers
timeout 60 "$PROGRAM" --seed 1 < input > answers &
exec 3> input 4< answers
echo hint >&3
grep -q 'Gran suggests' <&4
exec 3>&-
wait $!
