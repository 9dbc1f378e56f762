#!/bin/sh
# Runs a wall of many piles in many layers, with its losses, six vehicles, 50 spots and a moved bed.
#
# It takes over a minute, so the gate leaves it out. Run it in an empty folder, with PROGRAM set to
# the built program.
set -eu

awk -f "$(dirname "$0")/../test/large_wall.awk" > large.json

"$PROGRAM" --trials 48 large.json > out
grep -qF 'The given load is ALLOWABLE.' out
grep -qF 'The wall can lose any 1 of its 48 decayed piles.' out
test "$(grep -c '^P[0-9]' out)" = 48
highest=$(sed -n 's/^Highest allowable load: \(.*\)\.$/\1/p' out)

# Several piles fail, and none of them twice.
awk '/^ *[0-9]+  P/ { print $2 }' out | sort > failed
test "$(wc -l < failed)" -gt 10
test -z "$(uniq -d failed)"

# With five more vehicles there are 63 choices. The skip holds the wall back, so it doesn't govern.
others=
for name in 'car 1' 'car 2' 'car 3' 'car 4' skip; do
  if [ "$name" = skip ]; then push_kn=-5; else push_kn=5; fi
  others="$others, {\"name\": \"$name\", \"kind\": \"traffic\", \"x_m\": -2, \"level_m\": 0, \"toward_canal_kn\": $push_kn}"
done
sed "\$s/]}\$/$others]}/" large.json > busy.json

"$PROGRAM" --trials 1 busy.json > out
grep -qFx 'Governing traffic: trucks + car 1 + car 2 + car 3 + car 4.' out

# A strip may have 50 spots. At -2 m, where the file has the trucks, its row is the file's result.
strip='"parking": {"vehicle": "trucks", "from_m": -2.45, "to_m": 0, "step_m": 0.05}'
sed "\$s/]}\$/], $strip}/" large.json > parked.json

"$PROGRAM" --trials 1 parked.json > out
test "$(grep -c ' yes .* 0 or more$' out)" = 50
grep -qFx -- "-2.000  yes        $highest  0 or more" out
grep -qFx 'It may park from -2.450 to 0.000 m.' out

# With the bed moved, that row is the result of the file with each ground_m edited by hand.
sed 's/"ground_m": -[0-9]\.[0-9]/&25/' large.json > edited.json
"$PROGRAM" --trials 1 edited.json > out
lowered=$(sed -n 's/^Highest allowable load: \(.*\)\.$/\1/p' out)
test "$lowered" != "$highest"

"$PROGRAM" --trials 1 --bed -0.025 parked.json > out
test "$(sed -n 2p out)" = 'The canal bed is 0.025 m lower than in the file.'
grep -qFx -- "-2.000  yes        $lowered  0 or more" out
