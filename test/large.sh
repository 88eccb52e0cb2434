#!/bin/sh
# Runs the example study with ten times its riders, about four million trips, through the built
# program. This is what tests the real vector instructions, since other tests run a lane at a time.
set -eu

examples=$(dirname "$0")/../examples
sed 's/"riders": [0-9]*/&0/' "$examples/patterns.json" > patterns.json
cp "$examples/current.json" "$examples/proposed.json" .
echo '{"name": "Dearest", "base_fare": 100000, "zone_fare": 100000}' > dearest.json

"$PROGRAM" invent patterns.json > trips.csv
test "$(wc -l < trips.csv)" -gt 4000000

"$PROGRAM" verify trips.csv current.json proposed.json dearest.json > out
test "$(grep -c "every rider's total matches" out)" = 3

# The revenue that compare reports is the sum of the riders' totals.
"$PROGRAM" riders trips.csv proposed.json > riders.csv
listed=$(tr -d . < riders.csv | awk -F, 'NR > 1 { cents += $4 } END { printf "%.0f", cents }')
"$PROGRAM" compare trips.csv current.json proposed.json > out
reported=$(tr -d ,. < out | awk '/^All riders/ { print $5; exit }')
test "$listed" = "$reported"

# The widest range has ten million fares.
"$PROGRAM" search trips.csv current.json proposed.json \
  --from 0 --to 100000 --step 0.01 --max-rise-percent 5 > out
grep -q '^Recommended base fare: 2\.2[0-9]$' out

# By the totals that riders prints, the fare that search printed preserves revenue and keeps each
# group within the limit, and a cent less loses revenue.
fare=$(sed -n 's/^Recommended base fare: //p' out)
below=$(awk -v fare="$fare" 'BEGIN { printf "%.2f", fare - 0.01 }')
sed "s/\"base_fare\": [0-9.]*/\"base_fare\": $fare/" proposed.json > at-fare.json
sed "s/\"base_fare\": [0-9.]*/\"base_fare\": $below/" proposed.json > below.json
"$PROGRAM" riders trips.csv current.json at-fare.json below.json > narrow.csv
tr -d . < narrow.csv | awk -F, '
  NR > 1 { before[$2] += $4; after[$2] += $5; today += $4; at_fare += $5; below += $6 }
  END {
    for (group in before) if (after[group] * 100 > before[group] * 105) exit 1
    exit !(below < today && today <= at_fare)
  }'

# One dear policy moves them all to 32-bit lanes, which changes no total.
"$PROGRAM" riders trips.csv current.json at-fare.json below.json dearest.json |
  cut -d, -f1-6 | cmp - narrow.csv

# The same trips give the same totals in order of time, where every line's rider is looked up, and
# through a pipe.
{ head -n 1 trips.csv; tail -n +2 trips.csv | LC_ALL=C sort -s -t, -k3,3; } > by-time.csv
"$PROGRAM" riders by-time.csv proposed.json > by-time-riders.csv
test "$(sort riders.csv | cksum)" = "$(sort by-time-riders.csv | cksum)"
cat by-time.csv | "$PROGRAM" riders /dev/stdin proposed.json | cmp - by-time-riders.csv

# Every rider is listed with the number of their lines, in the order in which they first appear.
awk -F, 'NR > 1 { if (!trips[$1]++) label[++riders] = $1 "," $2; }
  END { for (n = 1; n <= riders; n++) { split(label[n], cells); print label[n] "," trips[cells[1]] } }' \
  by-time.csv > counted
tail -n +2 by-time-riders.csv | cut -d, -f1-3 | cmp - counted

# Of two mistakes deep in the file, the first is reported, though another core may meet the second
# sooner.
sed -e '3000000s/,[a-z-]*,/,other,/' -e '3020000s/T/X/' by-time.csv > bad.csv
expected='3000000: an earlier line puts this rider in another group'
test "$("$PROGRAM" riders bad.csv proposed.json 2>&1)" = "farecap: bad.csv:$expected"
test "$(cat bad.csv | "$PROGRAM" riders /dev/stdin proposed.json 2>&1)" = "farecap: /dev/stdin:$expected"
