#!/bin/sh
# Runs the example's wall under the most traffic that a file may have: six vehicles and 50 spots.
set -eu

cars=
for number in 1 2 3 4 5; do
  cars="$cars{\"name\": \"car $number\", \"kind\": \"traffic\", \"x_m\": -2.6, \"level_m\": 0, \"toward_canal_kn\": 1}, "
done
strip='"parking": {"vehicle": "parked truck", "from_m": -2.45, "to_m": 0, "step_m": 0.05}'
sed "s/\"loads\": \[/$strip, &$cars/" "$(dirname "$0")/../examples/canal.json" > busy.json

"$PROGRAM" --trials 0 busy.json > out
test "$(grep -c ' yes .* 0 or more$' out)" = 50
grep -qFx 'Governing traffic: car 1 + car 2 + car 3 + car 4 + car 5 + parked truck at -2.450 m.' out
