#!/bin/sh
# Runs a wall of many piles in many layers, with one trial. slow/large.sh does much more with it.
set -eu

awk -f "$(dirname "$0")/large_wall.awk" > large.json
"$PROGRAM" --trials 1 large.json > out
grep -qFx 'The given load is ALLOWABLE.' out
grep -qFx 'At permanent + 4.356 x traffic, pile P39 fails by bending.' out
test "$(grep -c '^P[0-9]' out)" = 48

# Most of the piles fail, and none of them twice.
awk '/^ *[0-9]+  P/ { print $2 }' out | sort > failed
test "$(wc -l < failed)" = 36
test -z "$(uniq -d failed)"
