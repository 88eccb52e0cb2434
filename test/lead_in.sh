#!/bin/sh
# Runs the example study through the built program in April 2027, whose lead-in is March 29 to 31,
# with ten times its riders.
set -eu
. "$(dirname "$0")/study_helpers.sh"

invent_tenfold 2027-04
test "$(grep -c ',2027-03-' trips.csv)" -gt 400000

# Both widths of lanes leave out the lead-in as the plain replay does.
expect_replays_match proposed.json dearest.json

# In order of time, the month is March until some way into the file.
expect_same_totals_by_time proposed.json

# Those who ride in April are listed with their April trips, in the order of their first lines.
awk -F, 'NR > 1 { if (!lines[$1]++) name[++riders] = $1; if ($3 >= "2027-04") trips[$1]++ }
  END { for (n = 1; n <= riders; n++) if (trips[name[n]]) print name[n] "," trips[name[n]] }' \
  by-time.csv > counted
tail -n +2 by-time-riders.csv | cut -d, -f1,3 | cmp - counted
test "$(wc -l < counted)" -lt "$(tail -n +2 trips.csv | cut -d, -f1 | uniq | wc -l)"

# The trips that are counted and those that aren't are all of the file's, in either order.
for file in trips.csv by-time.csv; do
  "$PROGRAM" compare $file current.json proposed.json | tr -d , > out
  grep -q "^2027-04: $(grep -c ',2027-04-' $file) trips by " out
  grep -qx "Not counted: $(grep -c ',2027-03-' $file) lead-in trips" out
done

# A trip on March 28 is fine until the first in April.
sed '2s/03-29/03-28/' by-time.csv > bad.csv
line=$(grep -n -m 1 ',2027-04-' bad.csv | cut -d: -f1)
"$PROGRAM" riders bad.csv proposed.json 2>&1 | grep -q "^farecap: bad.csv:$line: this trip and those"

# A search can reach each of its three verdicts.
expect_recommendation current.json proposed.json $widest_range --max-rise-percent 10
expect_refusal "Preserving revenue takes $fare, " \
  current.json proposed.json $widest_range --max-rise-percent 1
expect_refusal 'Even 100,000.00, ' dearest.json proposed.json $widest_range --max-rise-percent 10

# That fare preserves revenue, and 2.25 doesn't. It only seems to without the lead-in, which gets a
# warning.
expect_break_even current.json proposed.json 2.25 "$fare"
grep -v ',2027-03-' trips.csv > april.csv
"$PROGRAM" compare april.csv current.json below.json > out 2> err
grep -q '^All riders .* +1\.[0-9]*%$' out
grep -q 'lead-in' err
