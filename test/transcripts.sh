#!/bin/sh
# Replays each game in transcripts/ through $PROGRAM, which has to print exactly the same. A line
# that begins with "> " is typed, and the first line gives the seed.
set -eu

for transcript in "$(dirname "$0")"/transcripts/*.txt; do
  echo "$transcript"
  seed=$(head -n 1 "$transcript" | cut -d ' ' -f 2)
  sed -n 's/^> //p' "$transcript" | "$PROGRAM" --seed "$seed" > out
  grep -v '^> ' "$transcript" | diff - out
done
