#!/bin/sh
# Runs the built program on inputs that are large in one way each. Every run should take about a
# second, and would take minutes if its time grew with the square of its input.
set -eu

# Runs a command of the program's, and saves what it prints in the files out and err.
promptly() {
  timeout 30 "$PROGRAM" "$@" > out 2> err || { echo "$*: exit code $?: $(head -n 3 err)"; exit 1; }
}

# Prints a line 400,000 times, with its number in place of each &.
numbered() {
  seq 100000 499999 | sed "s/.*/$1/"
}

header=rider,group,time,from_zone,to_zone
echo '{"name": "Low", "base_fare": 1}' > low.json
echo '{"name": "High", "base_fare": 2}' > high.json

# Runs every command that replays these trips. They have a rider r100000, and cost twice as much
# under the second policy as under the first, whose base fare is in effect 1.00.
try_commands() {
  promptly riders "$@"
  promptly verify "$@"
  promptly explain "$1" r100000 "$2" "$3"
  promptly compare "$@" --examples 400000
  grep -q '^All riders .* 400,000.00  *800,000.00 ' out
  promptly search "$@" --from 0 --to 100000 --step 0.01 --max-rise-percent 0
  grep -q '^Recommended base fare: 1.00$' out
}

# One rider makes every trip, and they're out of order.
{ echo $header; numbered '&' | sed 's/.*\(.\)/r100000,a,2027-03-1\1T08:00,1,1/'; } > trips.csv
try_commands trips.csv low.json high.json

# Each rider has a pattern of their own, with four trips.
trip='{"at": "08:00", "from_zone": 1, "to_zone": 1}'
pattern='"group": "a", "riders": 1, "outings": [{"days": ["sun"], "trips": ['$trip']}]'
{
  echo '{"month": "2027-03", "patterns": ['
  numbered "{\"name\": \"p&\", $pattern}," | sed '$s/,$/]}/'
} > patterns.json

promptly invent patterns.json
test "$(wc -l < out)" -eq 1600001

# Each rider is in a group of their own, which has its own terms.
{ echo $header; numbered 'r&,g&,2027-03-01T08:00,1,1'; } > groups.csv
{
  echo '{"name": "Terms", "base_fare": 2, "groups": {'
  numbered '"g&": {"discount_percent": 50},'
  echo '"absent": {}}}'
} > terms.json

try_commands groups.csv terms.json high.json
promptly riders groups.csv terms.json
test "$(grep -c ',1,1\.00$' out)" = 400000
test "$(cat err)" = 'farecap: warning: Terms has terms for "absent", but no rider is in that group'

# So they are here, and each has a lead-in trip too, which another rider in their group has alone.
{
  echo $header
  numbered 'gone&,g&,2027-03-31T08:00,1,1'
  numbered 'r&,g&,2027-03-31T08:00,1,1'
  numbered 'r&,g&,2027-04-01T08:00,1,1'
} > lead-in.csv

try_commands lead-in.csv terms.json high.json

# One pass lists every one of those groups.
{
  echo '{"name": "Listed", "base_fare": 2, "passes": [{"name": "P", "price": 1, "groups": ['
  numbered '"g&",'
  echo '"absent"]}]}'
} > listed.json

try_commands groups.csv listed.json high.json

# One rider has 400,000 passes to choose from, and the last is the cheapest.
{ echo $header; echo r,a,2027-03-01T08:00,1,1; } > one.csv
{
  echo '{"name": "Many", "base_fare": 2, "passes": ['
  numbered '{"name": "p&", "price": 1.50},'
  echo '{"name": "last", "price": 1}]}'
} > many.json

promptly compare one.csv many.json many.json
grep -q '^last  *last  *1  *1.00  *1.00 ' out
