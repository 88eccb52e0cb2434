#!/bin/sh
# Runs the example study with passes through the built program, in April 2027, which has a lead-in,
# and with ten times its riders.
set -eu
. "$(dirname "$0")/study_helpers.sh"

sed 's/"weekly_cap": 28.00/&, "monthly_cap": 95/' "$examples/proposed.json" > capped.json
sed 's/"max_transfers": 1/&, "weekly_cap": 28, "monthly_cap": 95/' passes.json > both.json
sed 's/"zone_fare": [0-9.]*/"zone_fare": 1000, "monthly_cap": 99/' passes.json > wide.json
invent_tenfold 2027-04

# Both widths of lanes agree with the plain replay.
expect_replays_match passes.json capped.json both.json wide.json

# Offering passes makes nobody pay more, nobody pays above the monthly cap, and only students hold
# their pass.
"$PROGRAM" riders trips.csv current.json passes.json both.json > riders.csv
awk -F, 'NR > 1 && ($5 > $4 || $7 > 95 || ($6 == "School" && $2 != "student")) { exit 1 }' riders.csv

# The table of passes adds up what riders lists.
tr -d . < riders.csv | awk -F, '
  function name(cell) { return cell == "" ? "No pass" : cell }
  NR > 1 { pair = name($6) "|" name($8); riders[pair]++; before[pair] += $5; after[pair] += $7 }
  END { for (p in riders) printf "%s|%d|%.0f|%.0f\n", p, riders[p], before[p], after[p] }' | sort > listed
test "$(wc -l < listed)" -gt 3
"$PROGRAM" compare trips.csv passes.json both.json --examples 0 > out
sed -e '1,/^Pass before/d' -e 's/   */|/g' out | tr -d ,. | cut -d'|' -f1-5 | sort | cmp - listed

expect_recommendation passes.json both.json $widest_range --max-rise-percent 20
expect_break_even passes.json both.json "$(cent_below "$fare")" "$fare"

# Once everyone holds the pass, revenue stays a cent a rider short, for ten million fares.
pass_for_all 50.01 0 > dearer.json
pass_for_all 50.00 0 > cheaper.json
expect_refusal 'Even 100,000.00, ' dearer.json cheaper.json $widest_range --max-rise-percent 20
