#!/bin/sh
# Runs the built program on inputs that are large in one way each. Every run should take about a
# second, and would take minutes if its time grew with the square of its input.
set -eu

# Runs a command of the program's, and saves what it prints in the files out and err.
promptly() {
  timeout 30 "$PROGRAM" "$@" > out 2> err || { echo "$*: exit code $?: $(head -n 3 err)"; exit 1; }
}

# Prints a line 400,000 times, with its number in place of each &.
numbered() {
  seq 100000 499999 | sed "s/.*/$1/"
}

header=rider,group,time,from_zone,to_zone

# Each rider is in a group of their own, which has its own terms.
{ echo $header; numbered 'r&,g&,2027-03-01T08:00,1,1'; } > groups.csv
{
  echo '{"name": "Terms", "base_fare": 2, "groups": {'
  numbered '"g&": {"discount_percent": 50},'
  echo '"absent": {}}}'
} > terms.json

promptly riders groups.csv terms.json
test "$(grep -c ',1,1\.00$' out)" = 400000
test "$(cat err)" = 'farecap: warning: Terms has terms for "absent", but no rider is in that group'
