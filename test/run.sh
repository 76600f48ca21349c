#!/bin/sh
# Plays the built program, $PROGRAM. This runs in an empty folder.
set -eu

expect_count() {
  count=$(grep -cF -- "$2" out) || true
  [ "$count" = "$1" ] || { echo "expected '$2' $1 times, but found it $count times"; exit 1; }
}

# A whole game.
{ echo '30 oil'; yes pass | head -n 11; } | "$PROGRAM" --seed 7 > out
expect_count 1 'is yours, for 30 grains'
expect_count 12 'Your bid?'
expect_count 1 'Eleven million years later'

# Bytes that aren't text, a line of 10 MB and a flood of slips all leave the game where it was.
{
  printf '\377\376\n'
  head -c 10000000 /dev/zero | tr '\0' 9
  echo
  yes glub | head -n 100000
} | "$PROGRAM" --seed 7 > out
expect_count 100001 "The water doesn't understand"
expect_count 1 "You don't have that much glass"
expect_count 1 'meters down'

# Input that can't be read, as a folder can't, exits with 2.
code=0
"$PROGRAM" --seed 7 < . > out 2> errors || code=$?
[ "$code" = 2 ] || { echo "expected unreadable input to exit with 2, but got $code"; exit 1; }
grep -q '^glass: ' errors
