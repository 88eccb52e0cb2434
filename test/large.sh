#!/bin/sh
# Runs the example study with ten times its riders, about four million trips, through the built
# program. This is what tests the real vector instructions, since other tests run a lane at a time.
set -eu
. "$(dirname "$0")/study_helpers.sh"

invent_tenfold 2027-03
test "$(wc -l < trips.csv)" -gt 4000000
expect_replays_match current.json proposed.json dearest.json

# The revenue that compare reports is the sum of the riders' totals.
"$PROGRAM" riders trips.csv proposed.json > riders.csv
listed=$(tr -d . < riders.csv | awk -F, 'NR > 1 { cents += $4 } END { printf "%.0f", cents }')
"$PROGRAM" compare trips.csv current.json proposed.json > out
reported=$(tr -d ,. < out | awk '/^All riders/ { print $5; exit }')
test "$listed" = "$reported"

expect_recommendation current.json proposed.json $widest_range --max-rise-percent 5
grep -q '^Recommended base fare: 2\.2[0-9]$' out
expect_break_even current.json proposed.json "$(cent_below "$fare")" "$fare"

# By the same list, that fare keeps each group within the limit.
tr -d . < break-even.csv | awk -F, '
  NR > 1 { before[$2] += $4; after[$2] += $5 }
  END { for (group in before) if (after[group] * 100 > before[group] * 105) exit 1 }'

# One dear policy moves them all to 32-bit lanes, which changes no total.
"$PROGRAM" riders trips.csv current.json at-fare.json below.json dearest.json |
  cut -d, -f1-6 | cmp - break-even.csv

# In order of time, every line's rider is looked up.
expect_same_totals_by_time proposed.json

# Every rider is listed with the number of their lines, in the order in which they first appear.
awk -F, 'NR > 1 { if (!trips[$1]++) label[++riders] = $1 "," $2; }
  END { for (n = 1; n <= riders; n++) { split(label[n], cells); print label[n] "," trips[cells[1]] } }' \
  by-time.csv > counted
tail -n +2 by-time-riders.csv | cut -d, -f1-3 | cmp - counted

# Of two mistakes deep in the file, the first is reported, though another core may meet the second
# sooner.
sed -e '3000000s/,[a-z-]*,/,other,/' -e '3020000s/T/X/' by-time.csv > bad.csv
expected='3000000: an earlier line puts this rider in another group'
test "$("$PROGRAM" riders bad.csv proposed.json 2>&1)" = "farecap: bad.csv:$expected"
test "$(cat bad.csv | "$PROGRAM" riders /dev/stdin proposed.json 2>&1)" = "farecap: /dev/stdin:$expected"
