#!/bin/sh
# Runs the example study with a minimum saving through the built program. The searches have ten
# times its riders, in March 2027 and in April, which has a lead-in.
set -eu

examples=$(dirname "$0")/../examples
cp "$examples/passes.json" .
sed 's/"max_transfers": 1/&, "min_pass_saving": 10/' passes.json > wary.json
sed 's/"discount_percent": 40/&, "min_pass_saving": 2.50/' wary.json > own.json
sed 's/"zone_fare": [0-9.]*/"zone_fare": 1000/' own.json > wide.json

# 1,746 of the example's holders save less than 10.00, and pay 7,656.40 more without their pass.
"$PROGRAM" invent "$examples/patterns.json" > trips.csv
"$PROGRAM" compare trips.csv passes.json wary.json --examples 0 > out
grep -q '^All riders .* +7,656\.40 ' out
grep -q '^All riders .* 1,746 ' out

search() {
  timeout 60 "$PROGRAM" search trips.csv "$@" --to 100000 --step 0.01 --max-rise-percent 20 > out \
    || test $? = 1
}

echo '{"name": "A", "base_fare": 99, "passes": [{"name": "P", "price": 50.01}]}' > dearer.json
sed 's/50.01}]/50.00}], "min_pass_saving": 10/' dearer.json > cheaper.json

for month in 2027-03 2027-04; do
  sed -e 's/"riders": [0-9]*/&0/' -e "s/2027-03/$month/" "$examples/patterns.json" > patterns.json
  "$PROGRAM" invent patterns.json > trips.csv

  # Both widths of lanes agree with the plain replay.
  "$PROGRAM" verify trips.csv own.json wide.json > out
  test "$(grep -c "every rider's total matches" out)" = 2

  # By the totals that riders prints, the fare that's found preserves revenue, and a cent less doesn't.
  search passes.json own.json --from 0
  fare=$(sed -n 's/^Recommended base fare: //p' out)
  below=$(awk -v fare="$fare" 'BEGIN { printf "%.2f", fare - 0.01 }')
  sed "s/\"base_fare\": [0-9.]*/\"base_fare\": $fare/" own.json > at-fare.json
  sed "s/\"base_fare\": [0-9.]*/\"base_fare\": $below/" own.json > below.json
  "$PROGRAM" riders trips.csv passes.json at-fare.json below.json | tr -d . | awk -F, '
    NR > 1 { today += $4; at_fare += $6; below += $8 }
    END { exit !(below < today && today <= at_fare) }'

  # From 60.00 on, everyone holds the pass, and revenue stays a cent a rider short.
  search dearer.json cheaper.json --from 60
  grep -q '^Even 100,000.00, ' out
done
