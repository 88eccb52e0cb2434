#!/bin/sh
# Runs the example study with passes through the built program, in April 2027, which has a lead-in,
# and with ten times its riders.
set -eu

examples=$(dirname "$0")/../examples
sed -e 's/"riders": [0-9]*/&0/' -e 's/2027-03/2027-04/' "$examples/patterns.json" > patterns.json
cp "$examples/current.json" "$examples/passes.json" .
sed 's/"weekly_cap": 28.00/&, "monthly_cap": 95/' "$examples/proposed.json" > capped.json
sed 's/"max_transfers": 1/&, "weekly_cap": 28, "monthly_cap": 95/' passes.json > both.json
sed 's/"zone_fare": [0-9.]*/"zone_fare": 1000, "monthly_cap": 99/' passes.json > wide.json
"$PROGRAM" invent patterns.json > trips.csv

# Both widths of lanes agree with the plain replay.
"$PROGRAM" verify trips.csv passes.json capped.json both.json wide.json > out
test "$(grep -c "every rider's total matches" out)" = 4

# Offering passes makes nobody pay more, nobody pays above the monthly cap, and only students hold
# their pass.
"$PROGRAM" riders trips.csv current.json passes.json both.json > riders.csv
awk -F, 'NR > 1 && ($5 > $4 || $7 > 95 || ($6 == "School" && $2 != "student")) { exit 1 }' riders.csv

# The table of passes adds up what riders lists.
tr -d . < riders.csv | awk -F, '
  function name(cell) { return cell == "" ? "No pass" : cell }
  NR > 1 { pair = name($6) "|" name($8); riders[pair]++; before[pair] += $5; after[pair] += $7 }
  END { for (p in riders) printf "%s|%d|%.0f|%.0f\n", p, riders[p], before[p], after[p] }' | sort > listed
test "$(wc -l < listed)" -gt 3
"$PROGRAM" compare trips.csv passes.json both.json --examples 0 > out
sed -e '1,/^Pass before/d' -e 's/   */|/g' out | tr -d ,. | cut -d'|' -f1-5 | sort | cmp - listed

search() {
  timeout 60 "$PROGRAM" search trips.csv "$@" --from 0 --to 100000 --step 0.01 \
    --max-rise-percent 20 > out || test $? = 1
}

# By the totals that riders prints, the fare that's found preserves revenue, and a cent less doesn't.
search passes.json both.json
fare=$(sed -n 's/^Recommended base fare: //p' out)
below=$(awk -v fare="$fare" 'BEGIN { printf "%.2f", fare - 0.01 }')
sed "s/\"base_fare\": [0-9.]*/\"base_fare\": $fare/" both.json > at-fare.json
sed "s/\"base_fare\": [0-9.]*/\"base_fare\": $below/" both.json > below.json
"$PROGRAM" riders trips.csv passes.json at-fare.json below.json | tr -d . | awk -F, '
  NR > 1 { today += $4; at_fare += $6; below += $8 }
  END { exit !(below < today && today <= at_fare) }'

# Once everyone holds the pass, revenue stays a cent a rider short, for ten million fares.
echo '{"name": "A", "base_fare": 99, "passes": [{"name": "P", "price": 50.01}]}' > dearer.json
sed 's/50.01/50.00/' dearer.json > cheaper.json
search dearer.json cheaper.json
grep -q '^Even 100,000.00, ' out
