#!/bin/sh
# Runs the example study with a minimum saving through the built program. The searches have ten
# times its riders, in March 2027 and in April, which has a lead-in.
set -eu
. "$(dirname "$0")/study_helpers.sh"

sed 's/"max_transfers": 1/&, "min_pass_saving": 10/' passes.json > wary.json
sed 's/"discount_percent": 40/&, "min_pass_saving": 2.50/' wary.json > own.json
sed 's/"zone_fare": [0-9.]*/"zone_fare": 1000/' own.json > wide.json

# 1,746 of the example's holders save less than 10.00, and pay 7,656.40 more without their pass.
"$PROGRAM" invent "$examples/patterns.json" > trips.csv
"$PROGRAM" compare trips.csv passes.json wary.json --examples 0 > out
grep -q '^All riders .* +7,656\.40 ' out
grep -q '^All riders .* 1,746 ' out

pass_for_all 50.01 0 > dearer.json
pass_for_all 50.00 10 > cheaper.json

for month in 2027-03 2027-04; do
  invent_tenfold $month

  # Both widths of lanes agree with the plain replay.
  expect_replays_match own.json wide.json

  expect_recommendation passes.json own.json $widest_range --max-rise-percent 20
  expect_break_even passes.json own.json "$(cent_below "$fare")" "$fare"

  # From 60.00 on, everyone holds the pass, and revenue stays a cent a rider short.
  expect_refusal 'Even 100,000.00, ' \
    dearer.json cheaper.json --from 60 --to 100000 --step 0.01 --max-rise-percent 20
done
