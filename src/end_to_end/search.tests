// `search`: its verdicts, then its range and step, then the lead-in, and then passes.
import server/scenarios { CommandResult, run_command }
import ../policies { Money }
import ./fixtures {
  capped, flat, local_pass, three_adults, three_riders, today, with_inputs, zoned,
}

// Ann's first week is capped at 7.00, so at a base fare F the revenue is 7.50 + 2.5 F.
const recommended = `
  2027-03: 8 trips by 3 riders

  Recommended base fare: 3.00
  It's the lowest in the range that preserves revenue with no group's average cost rising by more than 100.00%.

  == From Today to Capped at 3.00 ==

  Revenue
  Group       Riders  Before  After  Change   Percent
  adult            2   14.00  13.00   -1.00    -7.14%
  student          1    1.00   2.00   +1.00  +100.00%
  All riders       3   15.00  15.00    0.00     0.00%

  Cost to riders
  Group       Average before  Average after  Pay more  Pay less  Largest rise
  adult                 7.00           6.50         1         1          1.00
  student               1.00           2.00         1         0          1.00
  All riders            5.00           5.00         2         1          1.00
  `

test "search recommends a fare, or says why it can't" with scenarios {
  with_inputs(three_riders, [today, capped], () => {
    command = "search trips Today Capped --from 1"
    expect run_command("{command} --to 5 --max-rise-percent 100")
      == CommandResult { stdout: "{recommended}\n" }

    over = run_command("{command} --to 5 --max-rise-percent 99.99")
    expect over.exit_code == 1 and not over.stdout.contains("Recommended")
    expect over.stdout.contains(
      "takes 3.00, which raises the average cost by more than 99.99% for: student\n"
    )

    short = run_command("{command} --to 2.99 --max-rise-percent 100")
    expect short.exit_code == 1 and short.stdout.contains("Even 2.99, the highest in the range")
  })
}

test "search names every group that would pay too much" with scenarios {
  with_inputs(three_riders, [today], () => {
    over = run_command("search trips Today Today --from 3 --to 3 --max-rise-percent 49")
    expect over.exit_code == 1 and over.stdout.contains("49.00% for: adult, student\n")
  })
}

test "a group that rides free today is over any limit" with scenarios {
  lines = `
    ann,adult,2027-03-01T08:00,1,1
    bo,student,2027-03-01T08:00,1,1
    `
  free = `{"name": "Free", "base_fare": 2, "groups": {"student": {"discount_percent": 100}}}`
  expected = `
    2027-03: 2 trips by 2 riders

    No base fare can be recommended.
    Preserving revenue takes 1.00, which raises the average cost by more than 500.00% for: student
    Fares between the steps of 0.05 weren't tried.

    == From Free to Flat at 1.00 ==

    Revenue
    Group       Riders  Before  After  Change   Percent
    adult            1    2.00   1.00   -1.00   -50.00%
    student          1    0.00   1.00   +1.00  was free
    All riders       2    2.00   2.00    0.00     0.00%

    Cost to riders
    Group       Average before  Average after  Pay more  Pay less  Largest rise
    adult                 2.00           1.00         0         1          0.00
    student               0.00           1.00         1         0          1.00
    All riders            1.00           1.00         1         1          1.00
    `
  with_inputs(lines, [free, flat], () => {
    command = "search trips Free Flat --from 1 --to 1 --step 0.05 --max-rise-percent 500"
    expect run_command(command) == CommandResult { exit_code: 1, stdout: "{expected}\n" }
  })
}

test "search refuses a range or a limit that makes no sense" with scenarios {
  with_inputs(three_riders, [today, capped], () => {
    for options in [
      "--from 3 --to 2 --max-rise-percent 5",
      "--from 1 --to 2 --step 0 --max-rise-percent 5",
      "--from 1 --to 2 --max-rise-percent -1",
      "--from 1 --to 2",
    ] {
      result = run_command("search trips Today Capped {options}")
      expect result.exit_code == 2 and result.stdout == ""
    }
  })
}

const three_trips = `
  ann,adult,2027-03-01T08:00,1,1
  ann,adult,2027-03-01T17:00,1,1
  bo,student,2027-03-02T08:00,1,1
  `

// These differ only in their base fares, so a search from Odd to Low breaks even at 2.02.
const odd = `{"name": "Odd", "base_fare": 2.02}`
const low = `{"name": "Low", "base_fare": 1}`

test "with no step, search goes by the cent" with scenarios {
  expected = `
    2027-03: 3 trips by 2 riders

    Recommended base fare: 2.02
    It's the lowest in the range that preserves revenue with no group's average cost rising by more than 1.00%.

    == From Odd to Low at 2.02 ==

    Revenue
    Group       Riders  Before  After  Change  Percent
    adult            1    4.04   4.04    0.00    0.00%
    student          1    2.02   2.02    0.00    0.00%
    All riders       2    6.06   6.06    0.00    0.00%

    Cost to riders
    Group       Average before  Average after  Pay more  Pay less  Largest rise
    adult                 4.04           4.04         0         0          0.00
    student               2.02           2.02         0         0          0.00
    All riders            3.03           3.03         0         0          0.00
    `
  with_inputs(three_trips, [odd, low], () => {
    expect run_command("search trips Odd Low --from 1.00 --to 3.00 --max-rise-percent 1")
      == CommandResult { stdout: "{expected}\n" }
  })
}

test "a refusal says that the fares between its steps weren't tried" with scenarios {
  expected = `
    2027-03: 3 trips by 2 riders

    No base fare can be recommended.
    Preserving revenue takes 2.05, which raises the average cost by more than 1.00% for: adult, student
    Fares between the steps of 0.05 weren't tried.

    == From Odd to Low at 2.05 ==

    Revenue
    Group       Riders  Before  After  Change  Percent
    adult            1    4.04   4.10   +0.06   +1.49%
    student          1    2.02   2.05   +0.03   +1.49%
    All riders       2    6.06   6.15   +0.09   +1.49%

    Cost to riders
    Group       Average before  Average after  Pay more  Pay less  Largest rise
    adult                 4.04           4.10         1         0          0.06
    student               2.02           2.05         1         0          0.03
    All riders            3.03           3.08         2         0          0.06
    `
  with_inputs(three_trips, [odd, low], () => {
    command = "search trips Odd Low --from 1.00 --to 3.00 --step 0.05 --max-rise-percent 1"
    expect run_command(command) == CommandResult { exit_code: 1, stdout: "{expected}\n" }
  })
}

// With no rise allowed, 2.02 is the only fare that would do.
test "a search finds a fare that would do, or else says which it didn't try" (below: u8, above: u8)
    with scenarios {
  ends = "--from {Money.units(max(202 - Int(below), 0))} --to {Money.units(202 + Int(above))}"
  with_inputs(three_trips, [odd, low], () => {
    command = "search trips Odd Low {ends} --max-rise-percent 0"
    by_default = run_command(command)
    expect by_default.stdout.lines()[2] == "Recommended base fare: 2.02"
    expect by_default.stdout.lines()[4] == "" and run_command("{command} --step 0.01") == by_default

    for (step, written) in [("0.02", "0.02"), ("1000", "1,000.00")] {
      expect run_command("{command} --step {step}").stdout.lines()[4]
        == "Fares between the steps of {written} weren't tried."
    }
  })
}

test "a refusal names the top of the range, though it's between two steps" with scenarios {
  expected = `
    2027-03: 3 trips by 2 riders

    No base fare can be recommended.
    Even 2.01, the highest in the range, brings in less than the current policy.
    Fares between the steps of 0.05 weren't tried.

    == From Odd to Low at 2.01 ==

    Revenue
    Group       Riders  Before  After  Change  Percent
    adult            1    4.04   4.02   -0.02   -0.49%
    student          1    2.02   2.01   -0.01   -0.49%
    All riders       2    6.06   6.03   -0.03   -0.49%

    Cost to riders
    Group       Average before  Average after  Pay more  Pay less  Largest rise
    adult                 4.04           4.02         0         1          0.00
    student               2.02           2.01         0         1          0.00
    All riders            3.03           3.02         0         2          0.00
    `
  with_inputs(three_trips, [odd, low], () => {
    command = "search trips Odd Low --from 1.00 --to 2.01 --step 0.05 --max-rise-percent 1"
    expect run_command(command) == CommandResult { exit_code: 1, stdout: "{expected}\n" }
  })
}

test "the top of the range is recommended, though it's between two steps" with scenarios {
  lines = `
    ann,adult,2027-03-30T08:00,1,1
    ann,adult,2027-04-01T08:00,1,1
    bo,adult,2027-04-05T08:00,1,1
    bo,adult,2027-04-12T08:00,1,1
    `
  expected = `
    2027-04: 3 trips by 2 riders
    Not counted: 1 lead-in trip

    Recommended base fare: 2.24
    It's the lowest in the range that preserves revenue with no group's average cost rising by more than 1.00%.
    Fares between the steps of 0.25 weren't tried.

    == From Flat to LowCap at 2.24 ==

    Revenue
    Group       Riders  Before  After  Change  Percent
    adult            2    6.00   6.04   +0.04   +0.67%
    All riders       2    6.00   6.04   +0.04   +0.67%

    Cost to riders
    Group       Average before  Average after  Pay more  Pay less  Largest rise
    adult                 3.00           3.02         1         1          0.48
    All riders            3.00           3.02         1         1          0.48
    `
  low_cap = `{"name": "LowCap", "base_fare": 1, "weekly_cap": 3.8}`
  with_inputs(lines, [flat, low_cap], () => {
    command = "search trips Flat LowCap --from 1.00 --to 2.24 --step 0.25 --max-rise-percent 1"
    expect run_command(command) == CommandResult { stdout: "{expected}\n" }
  })
}

// At 2.00, ann pays 6.00 in the month. At 2.50 her lead-in takes more of the cap, and she pays
// 5.00.
test "search goes past a fare that's over the limit to a higher one that isn't" with scenarios {
  april = `
    ann,adult,2027-03-30T08:00,1,1
    ann,adult,2027-03-31T08:00,1,1
    ann,adult,2027-04-01T08:00,1,1
    ann,adult,2027-04-02T08:00,1,1
    ann,adult,2027-04-03T08:00,1,1
    bo,student,2027-04-12T08:00,1,2
    bo,student,2027-04-19T08:00,2,1
    `
  expected = `
    2027-04: 5 trips by 2 riders
    Not counted: 2 lead-in trips

    Recommended base fare: 2.50
    It's the lowest in the range that preserves revenue with no group's average cost rising by more than 15.00%.
    Fares between the steps of 0.50 weren't tried.

    == From ByZone to TenAWeek at 2.50 ==

    Revenue
    Group       Riders  Before  After  Change  Percent
    adult            1    4.50   5.00   +0.50  +11.12%
    student          1    5.00   5.00    0.00    0.00%
    All riders       2    9.50  10.00   +0.50   +5.27%

    Cost to riders
    Group       Average before  Average after  Pay more  Pay less  Largest rise
    adult                 4.50           5.00         1         0          0.50
    student               5.00           5.00         0         0          0.00
    All riders            4.75           5.00         1         0          0.50
    `
  by_zone = `{"name": "ByZone", "base_fare": 1.50, "zone_fare": 1}`
  ten_a_week = `{"name": "TenAWeek", "base_fare": 2, "weekly_cap": 10}`
  with_inputs(april, [by_zone, ten_a_week], () => {
    command = "search trips ByZone TenAWeek --from 1.00 --to 4.00 --step 0.50 --max-rise-percent"
    expect run_command("{command} 15") == CommandResult { stdout: "{expected}\n" }

    over = run_command("{command} 5")
    expect over.exit_code == 1
    expect over.stdout.contains(
      "takes 2.00, which raises the average cost by more than 5.00% for: adult\n"
    )
  })
}

test "a rider who's left out is in the lead-in's count, and sets their group's place"
    with scenarios {
  lines = `
    gone,student,2027-03-29T08:00,1,1
    ed,visitor,2027-03-31T08:00,1,1
    ann,adult,2027-04-01T08:00,1,1
    ann,adult,2027-04-02T08:00,1,1
    bo,student,2027-04-05T08:00,1,1
    `
  tight_week = `{"name": "TightWeek", "base_fare": 2, "weekly_cap": 3.80}`
  expected = `
    2027-04: 3 trips by 2 riders
    Not counted: 2 lead-in trips

    Recommended base fare: 2.20
    It's the lowest in the range that preserves revenue with no group's average cost rising by more than 10.00%.

    == From Flat to TightWeek at 2.20 ==

    Revenue
    Group       Riders  Before  After  Change  Percent
    student          1    2.00   2.20   +0.20  +10.00%
    adult            1    4.00   3.80   -0.20   -5.00%
    All riders       2    6.00   6.00    0.00    0.00%

    Cost to riders
    Group       Average before  Average after  Pay more  Pay less  Largest rise
    student               2.00           2.20         1         0          0.20
    adult                 4.00           3.80         0         1          0.00
    All riders            3.00           3.00         1         1          0.20
    `
  with_inputs(lines, [flat, tight_week], () => {
    command = "search trips Flat TightWeek --from 1 --to 3 --max-rise-percent 10"
    expect run_command(command) == CommandResult { stdout: "{expected}\n" }
  })
}

test "in a search, riders choose their pass afresh at each fare" with scenarios {
  lines = `
    kim,adult,2027-03-01T08:00,1,1
    kim,adult,2027-03-02T08:00,1,1
    kim,adult,2027-03-03T08:00,1,1
    kim,adult,2027-03-04T08:00,1,1
    kim,adult,2027-03-05T08:00,1,1
    lee,adult,2027-03-01T08:00,1,1
    lee,adult,2027-03-02T08:00,1,1
    `
  season = `
    {"name": "Season", "base_fare": 1.00,
     "passes": [{"name": "Monthly", "price": 9.00}]}
    `
  expected = `
    2027-03: 7 trips by 2 riders

    Recommended base fare: 2.50
    It's the lowest in the range that preserves revenue with no group's average cost rising by more than 5.00%.

    == From Flat to Season at 2.50 ==

    Revenue
    Group       Riders  Before  After  Change  Percent
    adult            2   14.00  14.00    0.00    0.00%
    All riders       2   14.00  14.00    0.00    0.00%

    Cost to riders
    Group       Average before  Average after  Pay more  Pay less  Largest rise
    adult                 7.00           7.00         1         1          1.00
    All riders            7.00           7.00         1         1          1.00

    Passes
    Pass before  Pass after  Riders  Before  After  Change  Percent  Pay more
    No pass      No pass          1    4.00   5.00   +1.00  +25.00%         1
    No pass      Monthly          1   10.00   9.00   -1.00  -10.00%         0
    `
  with_inputs(lines, [flat, season], () => {
    expect run_command(
      "search trips Flat Season --from 1.00 --to 5.00 --step 0.01 --max-rise-percent 5"
    ) == CommandResult { stdout: "{expected}\n" }
  })
}

test "search finds the lowest fare with a lead-in, a pass before and a monthly cap after"
    with scenarios {
  lines = `
    max,adult,2027-03-29T08:00,1,1
    max,adult,2027-03-30T08:00,1,1
    max,adult,2027-03-31T08:00,1,1
    max,adult,2027-04-01T08:00,1,1
    max,adult,2027-04-02T08:00,1,1
    max,adult,2027-04-03T08:00,1,1
    ned,adult,2027-04-05T08:00,1,1
    ned,adult,2027-04-12T08:00,1,1
    ned,adult,2027-04-19T08:00,1,1
    ned,adult,2027-04-26T08:00,1,1
    `
  prepaid = `
    {"name": "Prepaid", "base_fare": 2.00,
     "passes": [{"name": "Monthly", "price": 5.00}]}
    `
  two_caps = `{"name": "TwoCaps", "base_fare": 2.00, "weekly_cap": 12.00, "monthly_cap": 5.50}`
  expected = `
    2027-04: 7 trips by 2 riders
    Not counted: 3 lead-in trips

    Recommended base fare: 1.50
    It's the lowest in the range that preserves revenue with no group's average cost rising by more than 0.00%.

    == From Prepaid to TwoCaps at 1.50 ==

    Revenue
    Group       Riders  Before  After  Change  Percent
    adult            2   10.00  10.00    0.00    0.00%
    All riders       2   10.00  10.00    0.00    0.00%

    Cost to riders
    Group       Average before  Average after  Pay more  Pay less  Largest rise
    adult                 5.00           5.00         1         1          0.50
    All riders            5.00           5.00         1         1          0.50

    Passes
    Pass before  Pass after  Riders  Before  After  Change  Percent  Pay more
    Monthly      No pass          2   10.00  10.00    0.00    0.00%         1
    `
  with_inputs(lines, [prepaid, two_caps], () => {
    expect run_command(
      "search trips Prepaid TwoCaps --from 1.00 --to 9.00 --step 0.01 --max-rise-percent 0"
    ) == CommandResult { stdout: "{expected}\n" }
  })
}

test "a search preserves what's paid today by those who skip a pass" with scenarios {
  expected = `
    2027-03: 12 trips by 3 riders

    Recommended base fare: 1.67
    It's the lowest in the range that preserves revenue with no group's average cost rising by more than 5.00%.

    == From Wary to Flat at 1.67 ==

    Revenue
    Group       Riders  Before  After  Change  Percent
    adult            3   20.00  20.04   +0.04   +0.20%
    All riders       3   20.00  20.04   +0.04   +0.20%

    Cost to riders
    Group       Average before  Average after  Pay more  Pay less  Largest rise
    adult                 6.67           6.68         1         2          2.35
    All riders            6.67           6.68         1         2          2.35

    Passes
    Pass before  Pass after  Riders  Before  After  Change  Percent  Pay more
    No pass      No pass          2   14.00  11.69   -2.31  -16.50%         0
    Local        No pass          1    6.00   8.35   +2.35  +39.17%         1
    `
  wary = zoned("Wary", [`"min_pass_saving": 3.00`, local_pass])
  with_inputs(three_adults, [wary, flat], () => {
    expect run_command("search trips Wary Flat --from 1.00 --to 3.00 --max-rise-percent 5")
      == CommandResult { stdout: "{expected}\n" }
  })
}

test "search goes on to the fare at which a group takes up a pass" with scenarios {
  lines = `
    ann,adult,2027-03-01T08:00,1,1
    bo,student,2027-03-01T08:00,1,1
    `
  ten = `{"name": "Ten", "base_fare": 10, "groups": {"student": {"discount_percent": 50}}}`
  choosy = `
    {"name": "Choosy", "base_fare": 2, "min_pass_saving": 3,
     "groups": {"adult": {"min_pass_saving": 99}, "student": {"min_pass_saving": null}},
     "passes": [{"name": "All", "price": 5}]}
    `
  expected = `
    2027-03: 2 trips by 2 riders

    Recommended base fare: 10.00
    It's the lowest in the range that preserves revenue with no group's average cost rising by more than 0.00%.

    == From Ten to Choosy at 10.00 ==

    Revenue
    Group       Riders  Before  After  Change  Percent
    adult            1   10.00  10.00    0.00    0.00%
    student          1    5.00   5.00    0.00    0.00%
    All riders       2   15.00  15.00    0.00    0.00%

    Cost to riders
    Group       Average before  Average after  Pay more  Pay less  Largest rise
    adult                10.00          10.00         0         0          0.00
    student               5.00           5.00         0         0          0.00
    All riders            7.50           7.50         0         0          0.00

    Passes
    Pass before  Pass after  Riders  Before  After  Change  Percent  Pay more
    No pass      No pass          1   10.00  10.00    0.00    0.00%         0
    No pass      All              1    5.00   5.00    0.00    0.00%         0
    `
  with_inputs(lines, [ten, choosy], () => {
    command = "search trips Ten Choosy --from 1 --to 12 --max-rise-percent 0"
    expect run_command(command) == CommandResult { stdout: "{expected}\n" }
  })
}
