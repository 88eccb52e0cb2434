#!/bin/sh
# Tests the output and exit codes of the built program, $PROGRAM. It runs in an empty folder.
set -eu

# Runs a command, saves what it prints in the files out and err, and checks its exit code.
expect_exit() {
  expected_code=$1
  shift
  code=0
  "$@" > out 2> err || code=$?
  if [ "$code" != "$expected_code" ]; then
    echo "$*: expected exit code $expected_code, but got $code: $(cat err)"
    exit 1
  fi
}

expect_text() {
  grep -qF -- "$2" "$1" || { echo "expected '$2' in $1, but got: $(cat "$1")"; exit 1; }
}

printf 'rider,group,time,from_zone,to_zone\nann,adult,2027-03-05T08:00,1,2\n' > trips.csv
echo '{"name": "Today", "base_fare": 2, "zone_fare": 0.25}' > today.json
expect_exit 0 "$PROGRAM" explain trips.csv ann today.json
expect_text out 'Fri 2027-03-05  08:00  1 to 2   2.25'

# A policy may come through a pipe too.
cat today.json | "$PROGRAM" explain trips.csv ann /dev/stdin | cmp - out

expect_exit 2 "$PROGRAM" explain missing.csv ann today.json
expect_text err 'no such file or folder'

expect_exit 0 "$PROGRAM" --help
expect_text out usage

# Whatever prints anything says so if that's lost. The commands are those that the help lists.
echo '{"month": "2027-03", "patterns": []}' > patterns.json
for command in $(sed -n 's/^  \([a-z][a-z]*\) .*/\1/p' out); do
  case $command in
    invent) operands=patterns.json ;;
    search) operands='trips.csv today.json today.json --from 1 --to 3 --max-rise-percent 5' ;;
    explain) operands='trips.csv ann today.json' ;;
    *) operands='trips.csv today.json today.json' ;;
  esac

  for words in "$command $operands" "$command --help" "help $command" -h --help help; do
    expect_exit 0 "$PROGRAM" $words
    test -s out
    expect_exit 3 sh -c "\"\$PROGRAM\" $words > /dev/full"
    expect_text err 'the output is incomplete'
  done
done

# A pipe's line may be longer than a piece, and its last needs no line feed.
name=$(head -c 300000 /dev/zero | tr '\0' n)
{ cat trips.csv; printf '%s,adult,2027-03-05T08:00,1,2\nann,adult,2027-03-06T08:00,1,1' "$name"; } |
  "$PROGRAM" riders /dev/stdin today.json > out
printf 'rider,group,trips,Today\nann,adult,2,4.25\n%s,adult,1,2.25\n' "$name" | cmp - out
