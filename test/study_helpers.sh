# Steps for the scripts that run the example study at scale. Each works in the current folder, on
# the file trips.csv. This file has no #! line, so that it isn't run as a test.

examples=$(dirname "$0")/../examples
cp "$examples/current.json" "$examples/proposed.json" "$examples/passes.json" .

# This policy needs 32-bit lanes.
echo '{"name": "Dearest", "base_fare": 100000, "zone_fare": 100000}' > dearest.json

# This has ten million fares, which would take many minutes to try.
widest_range='--from 0 --to 100000 --step 0.01'

# invent_tenfold MONTH
# Writes trips.csv for that month, with ten times the example's riders.
invent_tenfold() {
  sed -e 's/"riders": [0-9]*/&0/' -e "s/2027-03/$1/" "$examples/patterns.json" > patterns.json
  "$PROGRAM" invent patterns.json > trips.csv
}

# with_base_fare POLICY FARE
# Prints the policy with that base fare.
with_base_fare() {
  sed "s/\"base_fare\": [0-9.]*/\"base_fare\": $2/" "$1"
}

# pass_for_all PRICE MIN_SAVING
# Prints a policy whose one pass costs less than a trip.
pass_for_all() {
  printf '{"name": "A", "base_fare": 99, "passes": [{"name": "P", "price": %s}],
    "min_pass_saving": %s}\n' "$1" "$2"
}

# cent_below FARE
cent_below() {
  awk -v fare="$1" 'BEGIN { printf "%.2f", fare - 0.01 }'
}

# expect_replays_match POLICY...
# Checks that the lanes agree with the plain replay under each policy.
expect_replays_match() {
  "$PROGRAM" verify trips.csv "$@" > out
  test "$(grep -c "every rider's total matches" out)" = $#
}

# expect_same_totals_by_time POLICY
# Checks that the trips give the same totals in order of time, and through a pipe. It leaves them in
# that order in by-time.csv, and their list of riders in by-time-riders.csv.
expect_same_totals_by_time() {
  { head -n 1 trips.csv; tail -n +2 trips.csv | LC_ALL=C sort -s -t, -k3,3; } > by-time.csv
  "$PROGRAM" riders trips.csv "$1" > riders.csv
  "$PROGRAM" riders by-time.csv "$1" > by-time-riders.csv
  test "$(sort riders.csv | cksum)" = "$(sort by-time-riders.csv | cksum)"
  cat by-time.csv | "$PROGRAM" riders /dev/stdin "$1" | cmp - by-time-riders.csv
}

# expect_recommendation CURRENT PROPOSED OPTION...
# Checks that a search recommends a fare within a minute, and sets $fare to it.
expect_recommendation() {
  timeout 60 "$PROGRAM" search trips.csv "$@" > out
  fare=$(sed -n 's/^Recommended base fare: //p' out)
  test -n "$fare"
}

# expect_refusal REASON CURRENT PROPOSED OPTION...
# Checks that a search refuses within a minute, with a line that starts with the reason.
expect_refusal() {
  reason=$1
  shift
  code=0
  timeout 60 "$PROGRAM" search trips.csv "$@" > out || code=$?
  test $code = 1
  grep -q "^$reason" out
}

# expect_break_even CURRENT PROPOSED SHORT_FARE FARE
# Checks, by the totals that riders lists, that the proposal loses revenue at the first fare and
# preserves it at the second. It leaves the proposal at those in below.json and at-fare.json, and
# the list in break-even.csv, with the current policy first, and then at-fare.json and below.json.
expect_break_even() {
  with_base_fare "$2" "$3" > below.json
  with_base_fare "$2" "$4" > at-fare.json
  "$PROGRAM" riders trips.csv "$1" at-fare.json below.json > break-even.csv
  tr -d . < break-even.csv | awk -F, '
    NR == 1 { for (n = 4; n <= NF; n++) if ($n !~ / pass$/) total[++policies] = n }
    NR > 1 { today += $(total[1]); at_fare += $(total[2]); below += $(total[3]) }
    END { exit !(policies == 3 && below < today && today <= at_fare) }'
}
