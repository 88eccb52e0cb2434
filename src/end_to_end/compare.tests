// `compare`: its tables and examples, then the lead-in, and then passes.
import server/scenarios { CommandResult, run_command }
import ./fixtures {
  ann_worked, capped, commuters, flat, local_pass, three_adults, three_passes, three_riders, today,
  weekly, with_inputs, zoned,
}

const compared = `
  2027-03: 8 trips by 3 riders

  == From Today to Capped ==

  Revenue
  Group       Riders  Before  After  Change  Percent
  adult            2   14.00  11.00   -3.00  -21.42%
  student          1    1.00   1.50   +0.50  +50.00%
  All riders       3   15.00  12.50   -2.50  -16.66%

  Cost to riders
  Group       Average before  Average after  Pay more  Pay less  Largest rise
  adult                 7.00           5.50         0         1          0.00
  student               1.00           1.50         1         0          0.50
  All riders            5.00           4.17         1         1          0.50
  `

const bo_worked = `
  Day             Time   Zones   Today    Capped
  Mon 2027-03-01  08:00  1 to 3   1.00      1.50
    Week total                    1.00      1.50
    Month total                   1.00      1.50
  `

test "compare shows each group, and the riders who lose and gain most" with scenarios {
  with_inputs(three_riders, [today, capped], () => {
    expect run_command("compare trips Today Capped --examples 0")
      == CommandResult { stdout: "{compared}\n" }

    loser = "bo (student) would pay 0.50 more\n{bo_worked}"
    winner = "ann (adult) would pay 3.00 less\n{ann_worked}"
    expect run_command("compare trips Today Capped")
      == CommandResult { stdout: "{compared}\n\n{loser}\n\n{winner}\n" }
  })
}

test "compare takes several proposals, and gives no example if nothing changes" with scenarios {
  with_inputs(three_riders, [today], () => {
    output = run_command("compare trips Today Today Today").stdout
    expect output.count("== From Today to Today ==") == 2 and not output.contains("would pay")
    expect run_command("compare trips Today").exit_code == 2
  })
}

test "each of several proposals gets what it would get alone" with scenarios {
  dearer = `{"name": "Dearer", "base_fare": 3}`
  with_inputs(three_riders, [today, dearer, capped], () => {
    first = run_command("compare trips Today Dearer").stdout
    second = run_command("compare trips Today Capped").stdout
    expect run_command("compare trips Today Dearer Capped").stdout
      == first + second.trim_prefix("2027-03: 8 trips by 3 riders\n")
  })
}

test "a tie for an example goes to the rider who comes first in the file" with scenarios {
  lines = `
    zoe,adult,2027-03-01T08:00,1,3
    ann,adult,2027-03-01T07:00,3,1
    bo,adult,2027-03-02T08:00,1,4
    cy,adult,2027-03-02T09:00,1,1
    `
  zones = `{"name": "Zones", "base_fare": 1.50, "zone_fare": 0.50}`
  same = `{"name": "Same", "base_fare": 2, "daily_cap": 2}`
  expected = `
    2027-03: 4 trips by 4 riders

    == From Flat to Zones ==

    Revenue
    Group       Riders  Before  After  Change  Percent
    adult            4    8.00   9.50   +1.50  +18.75%
    All riders       4    8.00   9.50   +1.50  +18.75%

    Cost to riders
    Group       Average before  Average after  Pay more  Pay less  Largest rise
    adult                 2.00           2.38         3         1          1.00
    All riders            2.00           2.38         3         1          1.00

    bo (adult) would pay 1.00 more
    Day             Time   Zones   Flat    Zones
    Tue 2027-03-02  08:00  1 to 4  2.00     3.00
      Week total                   2.00     3.00
      Month total                  2.00     3.00

    zoe (adult) would pay 0.50 more
    Day             Time   Zones   Flat    Zones
    Mon 2027-03-01  08:00  1 to 3  2.00     2.50
      Week total                   2.00     2.50
      Month total                  2.00     2.50

    cy (adult) would pay 0.50 less
    Day             Time   Zones   Flat    Zones
    Tue 2027-03-02  09:00  1 to 1  2.00     1.50
      Week total                   2.00     1.50
      Month total                  2.00     1.50

    == From Flat to Same ==

    Revenue
    Group       Riders  Before  After  Change  Percent
    adult            4    8.00   8.00    0.00    0.00%
    All riders       4    8.00   8.00    0.00    0.00%

    Cost to riders
    Group       Average before  Average after  Pay more  Pay less  Largest rise
    adult                 2.00           2.00         0         0          0.00
    All riders            2.00           2.00         0         0          0.00
    `
  with_inputs(lines, [flat, zones, same], () => {
    expect run_command("compare trips Flat Zones Same --examples 2")
      == CommandResult { stdout: "{expected}\n" }
  })
}

test "compare counts only the month's trips, riders and groups" with scenarios {
  january = `
    di,student,2026-12-28T08:00,1,1
    di,student,2026-12-29T08:00,1,1
    di,student,2026-12-31T08:00,1,1
    ed,visitor,2026-12-31T20:00,1,1
    flo,adult,2027-01-02T10:00,1,1
    di,student,2027-01-01T08:00,1,1
    di,student,2027-01-03T08:00,1,1
    `
  expected = `
    2027-01: 3 trips by 2 riders
    Not counted: 4 lead-in trips

    == From Flat to Weekly ==

    Revenue
    Group       Riders  Before  After  Change  Percent
    student          1    4.00   1.00   -3.00  -75.00%
    adult            1    2.00   2.00    0.00    0.00%
    All riders       2    6.00   3.00   -3.00  -50.00%

    Cost to riders
    Group       Average before  Average after  Pay more  Pay less  Largest rise
    student               4.00           1.00         0         1          0.00
    adult                 2.00           2.00         0         0          0.00
    All riders            3.00           1.50         0         1          0.00

    di (student) would pay 3.00 less
    Day              Time   Zones    Flat    Weekly
    Mon 2026-12-28   08:00  1 to 1   2.00      2.00
    Tue 2026-12-29   08:00  1 to 1   2.00      2.00
    Thu 2026-12-31   08:00  1 to 1   2.00      2.00
      Lead-in total                  6.00      6.00
    Fri 2027-01-01   08:00  1 to 1   2.00      1.00  weekly cap
    Sun 2027-01-03   08:00  1 to 1   2.00      0.00  weekly cap
      Week total                    10.00      7.00
      Month total                    4.00      1.00
    `
  with_inputs(january, [flat, weekly], () => {
    expect run_command("compare trips Flat Weekly") == CommandResult { stdout: "{expected}\n" }
  })
}

test "a week that spans the 1st says how many of its trips aren't counted" with scenarios {
  lines = `
    ann,adult,2027-04-26T08:00,1,1
    bo,student,2027-04-27T08:00,1,1
    bo,student,2027-04-30T23:59,1,1
    ann,adult,2027-05-01T00:00,1,1
    `
  expected = `
    2027-05: 1 trip by 1 rider
    Not counted: 3 lead-in trips

    == From Flat to Tight ==

    Revenue
    Group       Riders  Before  After  Change  Percent
    adult            1    2.00   1.00   -1.00  -50.00%
    All riders       1    2.00   1.00   -1.00  -50.00%

    Cost to riders
    Group       Average before  Average after  Pay more  Pay less  Largest rise
    adult                 2.00           1.00         0         1          0.00
    All riders            2.00           1.00         0         1          0.00
    `
  tight = `{"name": "Tight", "base_fare": 2, "weekly_cap": 3}`
  with_inputs(lines, [flat, tight], () => {
    expect run_command("compare trips Flat Tight --examples 0")
      == CommandResult { stdout: "{expected}\n" }
  })
}

test "compare has a row for each pairing of passes that has riders" with scenarios {
  mix = `
    {"name": "Mix", "base_fare": 2.00, "zone_fare": 0.50, "monthly_cap": 9.00,
     "groups": {"student": {"discount_percent": 50, "monthly_cap": 4.50}},
     "passes": [{"name": "Local", "price": 7.00, "boundaries": 0}]}
    `
  expected = `
    2027-03: 21 trips by 5 riders

    == From Passes to Mix ==

    Revenue
    Group       Riders  Before  After  Change  Percent
    adult            4   32.00  31.00   -1.00   -3.12%
    student          1    4.00   4.50   +0.50  +12.50%
    All riders       5   36.00  35.50   -0.50   -1.38%

    Cost to riders
    Group       Average before  Average after  Pay more  Pay less  Largest rise
    adult                 8.00           7.75         1         2          1.00
    student               4.00           4.50         1         0          0.50
    All riders            7.20           7.10         2         2          1.00

    Passes
    Pass before  Pass after  Riders  Before  After  Change  Percent  Pay more
    No pass      No pass          1    6.00   6.00    0.00    0.00%         0
    Local        No pass          1   10.00   9.00   -1.00  -10.00%         0
    Local        Local            1    6.00   7.00   +1.00  +16.67%         1
    All zones    No pass          1   10.00   9.00   -1.00  -10.00%         0
    School       No pass          1    4.00   4.50   +0.50  +12.50%         1

    ed (adult) would pay 1.00 more
    Day             Time   Zones   Passes          Mix
    Mon 2027-03-01  08:00  1 to 1    0.00  pass   0.00  pass
    Tue 2027-03-02  08:00  1 to 1    0.00  pass   0.00  pass
    Wed 2027-03-03  08:00  1 to 1    0.00  pass   0.00  pass
    Thu 2027-03-04  08:00  1 to 1    0.00  pass   0.00  pass
    Fri 2027-03-05  08:00  1 to 1    0.00  pass   0.00  pass
      Week total                     0.00         0.00
      Pass                           6.00  Local  7.00  Local
      Month total                    6.00         7.00

    bo (adult) would pay 1.00 less
    Day             Time   Zones   Passes              Mix
    Mon 2027-03-01  08:00  3 to 1    0.00  pass       3.00
    Tue 2027-03-02  08:00  3 to 1    0.00  pass       3.00
    Wed 2027-03-03  08:00  3 to 1    0.00  pass       3.00
    Thu 2027-03-04  08:00  3 to 1    0.00  pass       0.00  monthly cap
    Fri 2027-03-05  08:00  3 to 1    0.00  pass       0.00  monthly cap
      Week total                     0.00             9.00
      Pass                          10.00  All zones
      Month total                   10.00             9.00
    `
  with_inputs(commuters, [three_passes, mix], () => {
    expect run_command("compare trips Passes Mix") == CommandResult { stdout: "{expected}\n" }
  })
}

test "the table of passes is there even if nobody buys one" with scenarios {
  unsold = `{"name": "Unsold", "base_fare": 2, "passes": [{"name": "P", "price": 99}]}`
  with_inputs(three_riders, [today, capped, unsold], () => {
    output = run_command("compare trips Today Capped Unsold --examples 0").stdout
    expect output.count("\nPasses\n") == 1
    expect output.ends_with(
      "No pass      No pass          3   15.00  16.00   +1.00   +6.67%         1\n"
    )
  })
}

test "compare shows who gives up a pass that saves too little" with scenarios {
  expected = `
    2027-03: 12 trips by 3 riders

    == From Keen to Wary ==

    Revenue
    Group       Riders  Before  After  Change  Percent
    adult            3   18.00  20.00   +2.00  +11.12%
    All riders       3   18.00  20.00   +2.00  +11.12%

    Cost to riders
    Group       Average before  Average after  Pay more  Pay less  Largest rise
    adult                 6.00           6.67         1         0          2.00
    All riders            6.00           6.67         1         0          2.00

    Passes
    Pass before  Pass after  Riders  Before  After  Change  Percent  Pay more
    No pass      No pass          1    6.00   6.00    0.00    0.00%         0
    Local        No pass          1    6.00   8.00   +2.00  +33.34%         1
    Local        Local            1    6.00   6.00    0.00    0.00%         0

    bo (adult) would pay 2.00 more
    Day             Time   Zones   Keen         Wary
    Mon 2027-03-01  08:00  1 to 1  0.00  pass   2.00
    Tue 2027-03-02  08:00  1 to 1  0.00  pass   2.00
    Wed 2027-03-03  08:00  1 to 1  0.00  pass   2.00
    Thu 2027-03-04  08:00  1 to 1  0.00  pass   2.00
      Week total                   0.00         8.00
      Pass                         6.00  Local
      Month total                  6.00         8.00
    `
  keen = zoned("Keen", [local_pass])
  wary = zoned("Wary", [`"min_pass_saving": 3.00`, local_pass])
  with_inputs(three_adults, [keen, wary], () => {
    expect run_command("compare trips Keen Wary") == CommandResult { stdout: "{expected}\n" }
  })
}
