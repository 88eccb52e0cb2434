#!/bin/sh
# Runs the example study through the built program in April 2027, whose lead-in is March 29 to 31,
# with ten times its riders.
set -eu

examples=$(dirname "$0")/../examples
sed -e 's/"riders": [0-9]*/&0/' -e 's/2027-03/2027-04/' "$examples/patterns.json" > patterns.json
cp "$examples/current.json" "$examples/proposed.json" .
echo '{"name": "Dearest", "base_fare": 100000, "zone_fare": 100000}' > dearest.json

"$PROGRAM" invent patterns.json > trips.csv
test "$(grep -c ',2027-03-' trips.csv)" -gt 400000

# Both widths of lanes leave out the lead-in as the plain replay does.
"$PROGRAM" verify trips.csv proposed.json dearest.json > out
test "$(grep -c "every rider's total matches" out)" = 2

# In order of time, the month is March until some way into the file.
{ head -n 1 trips.csv; tail -n +2 trips.csv | LC_ALL=C sort -s -t, -k3,3; } > by-time.csv
"$PROGRAM" riders trips.csv proposed.json > riders.csv
"$PROGRAM" riders by-time.csv proposed.json > by-time-riders.csv
test "$(sort riders.csv | cksum)" = "$(sort by-time-riders.csv | cksum)"
cat by-time.csv | "$PROGRAM" riders /dev/stdin proposed.json | cmp - by-time-riders.csv

# Those who ride in April are listed with their April trips, in the order of their first lines.
awk -F, 'NR > 1 { if (!lines[$1]++) name[++riders] = $1; if ($3 >= "2027-04") trips[$1]++ }
  END { for (n = 1; n <= riders; n++) if (trips[name[n]]) print name[n] "," trips[name[n]] }' \
  by-time.csv > counted
tail -n +2 by-time-riders.csv | cut -d, -f1,3 | cmp - counted
test "$(wc -l < counted)" -lt "$(tail -n +2 trips.csv | cut -d, -f1 | uniq | wc -l)"

# The trips that are counted and those that aren't are all of the file's, in either order.
for file in trips.csv by-time.csv; do
  "$PROGRAM" compare $file current.json proposed.json | tr -d , > out
  grep -q "^2027-04: $(grep -c ',2027-04-' $file) trips by " out
  grep -qx "Not counted: $(grep -c ',2027-03-' $file) lead-in trips" out
done

# A trip on March 28 is fine until the first in April.
sed '2s/03-29/03-28/' by-time.csv > bad.csv
line=$(grep -n -m 1 ',2027-04-' bad.csv | cut -d: -f1)
"$PROGRAM" riders bad.csv proposed.json 2>&1 | grep -q "^farecap: bad.csv:$line: this trip and those"

# The widest range has ten million fares, which would take many minutes to try.
search() {
  timeout 60 "$PROGRAM" search "$@" --from 0 --to 100000 --step 0.01 > out || test $? = 1
}

search trips.csv current.json proposed.json --max-rise-percent 10
fare=$(sed -n 's/^Recommended base fare: //p' out)
search trips.csv current.json proposed.json --max-rise-percent 1
grep -q "^Preserving revenue takes $fare, " out
search trips.csv dearest.json proposed.json --max-rise-percent 10
grep -q '^Even 100,000.00, ' out

# By the totals that riders prints, that fare preserves revenue, and 2.25 doesn't. It only seems to
# without the lead-in, which gets a warning.
sed "s/\"base_fare\": [0-9.]*/\"base_fare\": $fare/" proposed.json > at-fare.json
sed 's/"base_fare": [0-9.]*/"base_fare": 2.25/' proposed.json > below.json
"$PROGRAM" riders trips.csv current.json at-fare.json below.json | tr -d . | awk -F, '
  NR > 1 { today += $4; at_fare += $5; below += $6 }
  END { exit !(below < today && today <= at_fare) }'

grep -v ',2027-03-' trips.csv > april.csv
"$PROGRAM" compare april.csv current.json below.json > out 2> err
grep -q '^All riders .* +1\.[0-9]*%$' out
grep -q 'lead-in' err
