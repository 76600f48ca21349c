#!/bin/sh
# Plays the built program, $PROGRAM. This runs in an empty folder.
set -eu

expect_count() {
  count=$(grep -cF -- "$2" out) || true
  [ "$count" = "$1" ] || { echo "expected '$2' $1 times, but found it $count times"; exit 1; }
}

# A whole game.
{ echo '30 oil'; yes pass | head -n 11; } | "$PROGRAM" --seed 7 > out
expect_count 1 'is yours, for 30 grains'
expect_count 12 'Your bid?'
expect_count 1 'Eleven million years later'

# Bytes that aren't text, a line of 10 MB and a flood of slips all leave the game where it was.
{
  printf '\377\376\n'
  head -c 10000000 /dev/zero | tr '\0' 9
  echo
  yes glub | head -n 100000
} | "$PROGRAM" --seed 7 > out
expect_count 100001 "The water doesn't understand"
expect_count 1 "You don't have that much glass"
expect_count 1 'meters down'

# A file's last line isn't played if it has no line end, however long it is.
{ printf 'pass\n41'; head -c 10000000 /dev/zero | tr '\0' ' '; } > moves
"$PROGRAM" --seed 7 < moves > out
expect_count 2 'Your bid?'
expect_count 1 "so it wasn't played"

# Input that can't be read, as a folder can't, exits with 2.
code=0
"$PROGRAM" --seed 7 < . > out 2> errors || code=$?
[ "$code" = 2 ] || { echo "expected unreadable input to exit with 2, but got $code"; exit 1; }
grep -q '^glass: ' errors

expect_refusal() {
  code=0
  echo pass | "$PROGRAM" "$@" > out 2> errors || code=$?
  [ "$code" = 2 ] && [ -s errors ] && [ ! -s out ] || { echo "'$*' gave $code"; exit 1; }
}

fall() { yes pass | head -n 12; }
season() { fall; for _ in 2 3 4 5; do echo next; fall; done; }

# Without --keep, nothing is written.
mkdir empty
(cd empty && fall | "$PROGRAM" --seed 77 && season | "$PROGRAM" --season --seed 7) > out
expect_count 6 'Eleven million years later'
[ -z "$(ls -A empty)" ]

# A kept season survives a kill, and a flood of slips.
mkfifo keys
"$PROGRAM" --season --seed 7 --keep dive < keys > out &
player=$!
exec 3> keys
season | head -n 16 >&3
for _ in $(seq 600); do
  [ "$(grep -cF '(4 of 12)' out)" = 2 ] && break
  sleep 0.1
done
kill -KILL "$player"
wait "$player" 2> /dev/null || true
exec 3>&-
{ yes glub | head -n 100000; season | tail -n +17; } | "$PROGRAM" --season --keep dive > out
expect_count 1 'Fall 2 of 5 goes on'
expect_count 100000 "The water doesn't understand"
expect_count 1 '~ The last page ~'

# Plays a season of passes, whose output has been sent where it can't all be written.
expect_unwritten() {
  code=0
  season | "$PROGRAM" "$@" 2> errors || code=$?
  [ "$code" = 2 ] && grep -q "can't write its output" errors ||
    { echo "'$*' gave $code" >&2; exit 1; }
}

expect_unwritten --seed 7 > /dev/full
expect_unwritten --season --seed 7 > /dev/full
expect_unwritten --season --seed 7 --keep unseen > /dev/full
expect_unwritten --season --keep unseen >&-
"$PROGRAM" --season --keep unseen < /dev/null > out
expect_count 1 '(1 of 12)'

# A file that can take the opening but not a whole season stops it partway.
(ulimit -f 16; expect_unwritten --season --seed 7 > out)
expect_count 1 'THE WEIGHT OF GLASS'

# A closed pipe ends an endless game, with no message.
yes glub | { "$PROGRAM" 2> errors || echo $? > code; } | head -n 1 > out
[ "$(cat code)" = 141 ]
[ ! -s errors ]

# A folder, a missing folder, deep nesting and a huge file are all refused.
expect_refusal --season --keep empty
expect_refusal --season --keep nowhere/dive
{ printf '{"seed":7,"steps":'; head -c 900000 /dev/zero | tr '\0' '['; } > deep
expect_refusal --season --keep deep
head -c 10000000 /dev/zero > huge
expect_refusal --season --keep huge
[ "$(wc -c < huge)" -eq 10000000 ]
