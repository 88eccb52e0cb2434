// `explain`: each trip's charge and note, then the lead-in, the monthly cap and passes.
import server/scenarios { CommandResult, run_command }
import ./fixtures {
  ann_worked, capped, flat, local_pass, refusal, three_riders, today, weekly, with_inputs, zoned,
}

test "explain works through a rider's trips" with scenarios {
  with_inputs(three_riders, [today, capped], () => {
    expect run_command("explain trips ann Today Capped")
      == CommandResult { stdout: "ann (adult)\n\n{ann_worked}\n" }
    expect run_command("explain trips al Today") == refusal(`trips: no rider is named "al"`)
  })
}

test "explain puts trips in order, and a window doesn't include its end" with scenarios {
  lines = `
    di,student,2027-03-01 09:30,1,1
    di,student,2027-03-01T08:00,3,1

    di,student,2027-03-01T08:00,1,1
    di,student,2027-03-01T09:29,1,9
    `
  half = `
    {"name": "Half", "base_fare": 2.75, "zone_fare": 0.55, "transfer_minutes": 90,
     "groups": {"student": {"discount_percent": 50}}}
    `
  expected = `
    di (student)

    Day             Time   Zones   Half
    Mon 2027-03-01  08:00  3 to 1  1.91
    Mon 2027-03-01  08:00  1 to 1  0.00  transfer
    Mon 2027-03-01  09:29  1 to 9  0.00  transfer
    Mon 2027-03-01  09:30  1 to 1  1.37
      Week total                   3.28
      Month total                  3.28
    `
  with_inputs(lines.replace("\n", "\r\n"), [half], () => {
    expect run_command("explain trips di Half") == CommandResult { stdout: "{expected}\n" }
  })
}

test "explain shows the lead-in, which is in its week's total and not the month's" with scenarios {
  april = `
    cy,adult,2027-03-30T08:00,1,1
    cy,adult,2027-03-31T23:30,1,2
    cy,adult,2027-04-01T00:10,2,2
    cy,adult,2027-04-01T00:20,2,3
    cy,adult,2027-04-02T08:00,1,1
    cy,adult,2027-04-05T08:00,1,1
    di,adult,2027-03-31T23:59,1,1
    di,adult,2027-04-05T08:00,1,1
    gone,adult,2027-03-31T08:00,1,1
    `
  cy = `
    Day              Time   Zones    Flat    Weekly
    Tue 2027-03-30   08:00  1 to 1   2.00      2.00
    Wed 2027-03-31   23:30  1 to 2   2.00      2.00
      Lead-in total                  4.00      4.00
    Thu 2027-04-01   00:10  2 to 2   2.00      0.00  transfer
    Thu 2027-04-01   00:20  2 to 3   2.00      2.00
    Fri 2027-04-02   08:00  1 to 1   2.00      1.00  weekly cap
      Week total                    10.00      7.00
    Mon 2027-04-05   08:00  1 to 1   2.00      2.00
      Week total                     2.00      2.00
      Month total                    8.00      5.00
    `
  di = `
    Day              Time   Zones   Flat
    Wed 2027-03-31   23:59  1 to 1  2.00
      Lead-in total                 2.00
      Week total                    2.00
    Mon 2027-04-05   08:00  1 to 1  2.00
      Week total                    2.00
      Month total                   2.00
    `
  with_inputs(april, [flat, weekly], () => {
    expect run_command("explain trips cy Flat Weekly")
      == CommandResult { stdout: "cy (adult)\n\n{cy}\n" }
    expect run_command("explain trips di Flat") == CommandResult { stdout: "di (adult)\n\n{di}\n" }
    expect run_command("explain trips gone Flat") == refusal(`trips: no rider is named "gone"`)
  })
}

test "the monthly cap starts on the 1st, and is noted where it lowers a fare" with scenarios {
  lines = `
    flo,adult,2027-03-29T08:00,1,1
    flo,adult,2027-03-30T08:00,1,1
    flo,adult,2027-04-01T00:00,1,1
    flo,adult,2027-04-05T08:00,1,1
    flo,adult,2027-04-05T17:00,1,1
    flo,adult,2027-04-06T08:00,1,1
    flo,adult,2027-04-06T08:30,1,1
    flo,adult,2027-04-30T23:59,1,1
    `
  caps = `
    {"name": "Caps", "base_fare": 2.50, "transfer_minutes": 60,
     "daily_cap": 3.00, "weekly_cap": 6.00, "monthly_cap": 4.00,
     "groups": {"adult": {"monthly_cap": 20.00}}}
    `
  expected = `
    flo (adult)

    Day              Time   Zones   Caps
    Mon 2027-03-29   08:00  1 to 1  2.50
    Tue 2027-03-30   08:00  1 to 1  2.50
      Lead-in total                 5.00
    Thu 2027-04-01   00:00  1 to 1  1.00  weekly cap
      Week total                    6.00
    Mon 2027-04-05   08:00  1 to 1  2.50
    Mon 2027-04-05   17:00  1 to 1  0.50  daily cap
    Tue 2027-04-06   08:00  1 to 1  0.00  monthly cap
    Tue 2027-04-06   08:30  1 to 1  0.00  transfer
      Week total                    3.00
    Fri 2027-04-30   23:59  1 to 1  0.00  monthly cap
      Week total                    0.00
      Month total                   4.00
    `
  with_inputs(lines, [caps], () => {
    expect run_command("explain trips flo Caps") == CommandResult { stdout: "{expected}\n" }
  })
}

test "explain shows a holder's trips, and the pass's price in the month's total" with scenarios {
  lines = `
    gus,adult,2027-03-30T08:00,1,2
    gus,adult,2027-03-31T23:30,2,1
    gus,adult,2027-04-01T00:10,1,4
    gus,adult,2027-04-01T08:00,4,1
    gus,adult,2027-04-02T08:00,1,2
    gus,adult,2027-04-05T08:00,1,1
    gus,adult,2027-04-05T08:30,1,5
    gus,adult,2027-04-05T12:00,5,1
    gus,adult,2027-04-05T18:00,1,4
    gus,adult,2027-04-06T08:00,1,2
    gus,adult,2027-04-12T08:00,2,1
    `
  card = `
    {"name": "Card", "base_fare": 3.00, "zone_fare": 1.00, "transfer_minutes": 60, "max_transfers": 1,
     "daily_cap": 4.00, "weekly_cap": 9.00,
     "passes": [{"name": "Two zones", "price": 7.50, "boundaries": 1}]}
    `
  cash = `
    {"name": "Cash", "base_fare": 3.00, "zone_fare": 1.00, "transfer_minutes": 60, "max_transfers": 1,
     "daily_cap": 4.00, "weekly_cap": 9.00, "passes": []}
    `
  expected = `
    gus (adult)

    Day              Time   Zones    Card               Cash
    Tue 2027-03-30   08:00  1 to 2   4.00               4.00
    Wed 2027-03-31   23:30  2 to 1   4.00               4.00
      Lead-in total                  8.00               8.00
    Thu 2027-04-01   00:10  1 to 4   0.00  transfer     0.00  transfer
    Thu 2027-04-01   08:00  4 to 1   1.00  weekly cap   1.00  weekly cap
    Fri 2027-04-02   08:00  1 to 2   0.00  pass         0.00  weekly cap
      Week total                     9.00               9.00
    Mon 2027-04-05   08:00  1 to 1   0.00  pass         3.00
    Mon 2027-04-05   08:30  1 to 5   0.00  transfer     0.00  transfer
    Mon 2027-04-05   12:00  5 to 1   3.00  pass         1.00  daily cap
    Mon 2027-04-05   18:00  1 to 4   1.00  daily cap    0.00  daily cap
    Tue 2027-04-06   08:00  1 to 2   0.00  pass         4.00
      Week total                     4.00               8.00
    Mon 2027-04-12   08:00  2 to 1   0.00  pass         4.00
      Week total                     0.00               4.00
      Pass                           7.50  Two zones
      Month total                   12.50              13.00
    `
  with_inputs(lines, [card, cash], () => {
    expect run_command("explain trips gus Card Cash") == CommandResult { stdout: "{expected}\n" }
  })
}

test "explain shows no pass where the month alone saves too little" with scenarios {
  lines = `
    ann,adult,2027-03-29T08:00,1,1
    ann,adult,2027-03-30T08:00,1,1
    ann,adult,2027-04-01T08:00,1,1
    ann,adult,2027-04-02T08:00,1,1
    ann,adult,2027-04-03T08:00,1,1
    ann,adult,2027-04-05T08:00,1,1
    ann,adult,2027-04-06T08:00,1,1
    `
  expected = `
    ann (adult)

    Day              Time   Zones    Two         Three
    Mon 2027-03-29   08:00  1 to 1  2.00          2.00
    Tue 2027-03-30   08:00  1 to 1  2.00          2.00
      Lead-in total                 4.00          4.00
    Thu 2027-04-01   08:00  1 to 1  0.00  pass    2.00
    Fri 2027-04-02   08:00  1 to 1  0.00  pass    2.00
    Sat 2027-04-03   08:00  1 to 1  0.00  pass    0.00  weekly cap
      Week total                    4.00          8.00
    Mon 2027-04-05   08:00  1 to 1  0.00  pass    2.00
    Tue 2027-04-06   08:00  1 to 1  0.00  pass    2.00
      Week total                    0.00          4.00
      Pass                          6.00  Local
      Month total                   6.00          8.00
    `
  two = zoned("Two", [`"min_pass_saving": 2.00`, `"weekly_cap": 8.00`, local_pass])
  three = zoned("Three", [`"min_pass_saving": 3.00`, `"weekly_cap": 8.00`, local_pass])
  with_inputs(lines, [two, three], () => {
    expect run_command("explain trips ann Two Three") == CommandResult { stdout: "{expected}\n" }
  })
}
