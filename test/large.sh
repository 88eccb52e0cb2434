#!/bin/sh
# Runs the example study with ten times its riders, about four million trips, through the built
# program. This is what tests the real vector instructions, since other tests run a lane at a time.
set -eu

examples=$(dirname "$0")/../examples
sed 's/"riders": [0-9]*/&0/' "$examples/patterns.json" > patterns.json
cp "$examples/current.json" "$examples/proposed.json" .
echo '{"name": "Dearest", "base_fare": 100000, "zone_fare": 100000}' > dearest.json

"$PROGRAM" invent patterns.json > trips.csv
test "$(wc -l < trips.csv)" -gt 4000000

"$PROGRAM" verify trips.csv current.json proposed.json dearest.json > out
test "$(grep -c "every rider's total matches" out)" = 3

# The revenue that compare reports is the sum of the riders' totals.
"$PROGRAM" riders trips.csv proposed.json > riders.csv
listed=$(tr -d . < riders.csv | awk -F, 'NR > 1 { cents += $4 } END { printf "%.0f", cents }')
"$PROGRAM" compare trips.csv current.json proposed.json > out
reported=$(tr -d ,. < out | awk '/^All riders/ { print $5; exit }')
test "$listed" = "$reported"

# The widest range has ten million fares.
"$PROGRAM" search trips.csv current.json proposed.json \
  --from 0 --to 100000 --step 0.01 --max-rise-percent 5 > out
grep -q '^Recommended base fare: 2\.2[0-9]$' out
