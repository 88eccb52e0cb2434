// `riders`: its totals, then the lead-in, then who holds which pass, and then the marks on names.
import sim
import time
import server/scenarios { CommandResult, run_command }
import ../fares { Trip }
import ../policies { Money }
import ../samples
import ./fixtures {
  capped, commuters, daily_trips, flat, local_pass, three_adults, three_passes, three_riders, today,
  weekly, with_inputs, zoned,
}

test "riders lists every total" with scenarios {
  with_inputs(three_riders, [today, capped], () => {
    rows = "ann,adult,6,12.00,9.00\nbo,student,1,1.00,1.50\ncy,adult,1,2.00,2.00\n"
    expect run_command("riders trips Today Capped")
      == CommandResult { stdout: "rider,group,trips,Today,Capped\n{rows}" }
  })
}

test "the largest amounts are listed in full" with scenarios {
  lines = `
    ann,adult,2027-03-01T08:00,0,255
    ann,adult,2027-03-31T23:59,255,0
    bo,adult,2027-03-01T08:00,7,7
    `
  dear = `{"name": "Dear", "base_fare": 100000, "zone_fare": 100000}`
  far = `
    {"name": "Far", "base_fare": 100000, "zone_fare": 100000,
     "passes": [{"name": "Most", "price": 100000, "boundaries": 254}]}
    `
  expected = `
    rider,group,trips,Dear,Far,Far pass
    ann,adult,2,51200000.00,300000.00,Most
    bo,adult,1,100000.00,100000.00,
    `
  with_inputs(lines, [dear, far], () => {
    expect run_command("riders trips Dear Far") == CommandResult { stdout: "{expected}\n" }
  })
}

test "lead-in trips use up the first week's cap and open windows, but aren't counted"
    with scenarios {
  april = `
    ann,adult,2027-03-29T00:00,1,1
    ann,adult,2027-03-30T08:00,1,1
    ann,adult,2027-03-31T08:00,1,1
    gone,adult,2027-03-30T09:00,1,1
    bo,adult,2027-04-01T00:10,1,1
    ann,adult,2027-04-01T08:00,1,1
    ann,adult,2027-04-04T23:59,1,1
    ann,adult,2027-04-30T23:59,1,1
    bo,adult,2027-03-31T23:30,1,1
    `
  with_inputs(april, [flat, weekly], () => {
    listed = "rider,group,trips,Flat,Weekly\nann,adult,3,6.00,3.00\nbo,adult,1,2.00,0.00\n"
    expect run_command("riders trips Flat Weekly") == CommandResult { stdout: listed }
  })
}

// The rider's card knows nothing of months, and has been charging them since a Monday well before.
test "a month's total is what the rider's card was charged in it" (number: u8) with scenarios {
  month = time.YearMonth { year: 2027 + number % 2, month: 1 + number / 2 % 12 }
  first = month.first_day()
  start = first.monday().plus_days(-7) else panic("that's a date")
  var before = List<Trip>(), during = List<Trip>(), lines = List<Text>()
  for day, date in start.through(first.with_day(10)) {
    for hour in 6..6 + Int(date == first) + Sim.below(3) {
      trip = Trip { minute: u16(day * 1440 + hour * 60), from_zone: 1, to_zone: u8(Sim.below(3)) }
      if date < first { before.push(trip) } else { during.push(trip) }
      line = "al,student,{date}T{hour.zero_pad(2)}:00,1,{trip.to_zone}"
      if day >= 7 { lines.insert(Sim.below(lines.size + 1), line) }
    }
  }

  policy = policies.parse(capped)
  charged = samples.model_cost(before + during, policy, "student")
    - samples.model_cost(before, policy, "student")
  with_inputs(lines.join("\n"), [capped], () => {
    listed = "rider,group,trips,Capped\nal,student,{during.size},{Money.units(charged)}\n"
    expect run_command("riders trips Capped") == CommandResult { stdout: listed }
  })
}

test "riders names each rider's pass, under a policy that has any" with scenarios {
  monthly = `
    {"name": "Monthly", "base_fare": 2.00, "zone_fare": 0.50, "monthly_cap": 9.00,
     "groups": {"student": {"discount_percent": 50, "monthly_cap": 4.50}}}
    `
  expected = `
    rider,group,trips,Passes,Passes pass,Monthly
    ann,adult,3,6.00,,6.00
    bo,adult,5,10.00,All zones,9.00
    cy,adult,4,10.00,Local,9.00
    di,student,4,4.00,School,4.50
    ed,adult,5,6.00,Local,9.00
    `
  with_inputs(commuters, [three_passes, monthly], () => {
    expect run_command("riders trips Passes Monthly") == CommandResult { stdout: "{expected}\n" }
  })
}

test "a pass is chosen for the month alone, and not if the monthly cap is cheaper" with scenarios {
  lines = `
    hal,adult,2027-03-29T08:00,1,1
    hal,adult,2027-03-30T08:00,1,1
    hal,adult,2027-03-31T08:00,1,1
    hal,adult,2027-04-01T08:00,1,1
    hal,adult,2027-04-02T08:00,1,1
    ida,adult,2027-04-05T08:00,1,2
    ida,adult,2027-04-06T08:00,1,2
    ida,adult,2027-04-07T08:00,1,2
    ida,adult,2027-04-08T08:00,1,2
    jo,adult,2027-04-05T08:00,1,1
    jo,adult,2027-04-06T08:00,1,1
    jo,adult,2027-04-07T08:00,1,1
    jo,adult,2027-04-08T08:00,1,1
    gone,adult,2027-03-29T08:00,1,1
    gone,adult,2027-03-30T08:00,1,1
    gone,adult,2027-03-31T08:00,1,1
    `
  a_policy = `
    {"name": "A", "base_fare": 2.00, "zone_fare": 0.50,
     "passes": [{"name": "Local", "price": 5.00, "boundaries": 0},
                {"name": "Free", "price": 0, "groups": ["senoir"]}]}
    `
  b_policy = `
    {"name": "B", "base_fare": 2.00, "zone_fare": 0.50, "monthly_cap": 6.50,
     "passes": [{"name": "Local", "price": 5.00, "boundaries": 0}]}
    `
  expected = `
    rider,group,trips,A,A pass,B,B pass
    hal,adult,2,4.00,,4.00,
    ida,adult,4,7.00,Local,6.50,
    jo,adult,4,5.00,Local,5.00,Local
    `
  warning = "farecap: warning: A has terms for \"senoir\", but no rider is in that group\n"
  with_inputs(lines, [a_policy, b_policy], () => {
    expect run_command("riders trips A B")
      == CommandResult { stdout: "{expected}\n", stderr: warning }
  })
}

test "a pass has to save something, and at least the minimum" with scenarios {
  expected = `
    rider,group,trips,Zero,Zero pass,Exact,Exact pass,Over,Over pass
    ann,adult,3,6.00,,6.00,,6.00,
    bo,adult,4,6.00,Local,6.00,Local,8.00,
    cy,adult,5,6.00,Local,6.00,Local,6.00,Local
    `
  zero = zoned("Zero", [`"min_pass_saving": 0.00`, local_pass])
  exact = zoned("Exact", [`"min_pass_saving": 2.00`, local_pass])
  over = zoned("Over", [`"min_pass_saving": 2.01`, local_pass])
  with_inputs(three_adults, [zero, exact, over], () => {
    expect run_command("riders trips Zero Exact Over") == CommandResult { stdout: "{expected}\n" }
  })
}

test "a group's minimum saving may be lower or higher, and has no discount" with scenarios {
  lines = daily_trips([
    ("ann,adult", 4, "1,1"),
    ("bo,student", 4, "1,1"),
    ("cy,low-income", 10, "1,1"),
    ("di,low-income", 11, "1,1"),
    ("ed,senior", 8, "1,1"),
    ("flo,senior", 9, "1,1"),
  ])
  groups = `
    "groups": {"student": {"min_pass_saving": 0.00},
               "low-income": {"discount_percent": 50, "min_pass_saving": 5.00},
               "senior": {"discount_percent": 50}}
    `
  expected = `
    rider,group,trips,Own,Own pass
    ann,adult,4,8.00,
    bo,student,4,6.00,Local
    cy,low-income,10,10.00,
    di,low-income,11,6.00,Local
    ed,senior,8,8.00,
    flo,senior,9,6.00,Local
    `
  own = zoned("Own", [`"min_pass_saving": 3.00`, groups, local_pass])
  with_inputs(lines, [own], () => {
    expect run_command("riders trips Own") == CommandResult { stdout: "{expected}\n" }
  })
}

test "the saving is the cheapest pass's, after any caps" with scenarios {
  lines = daily_trips([("ann,adult", 5, "1,3"), ("bo,adult", 4, "1,3"), ("cy,adult", 5, "1,1")])
  two_passes = `
    "passes": [{"name": "Local", "price": 6.00, "boundaries": 0},
               {"name": "All zones", "price": 10.00}]
    `
  expected = `
    rider,group,trips,Both,Both pass,Cap,Cap pass,None
    ann,adult,5,10.00,All zones,12.00,,15.00
    bo,adult,4,12.00,,12.00,,12.00
    cy,adult,5,6.00,Local,6.00,Local,10.00
    `
  both = zoned("Both", [`"min_pass_saving": 3.00`, two_passes])
  cap = zoned("Cap", [`"min_pass_saving": 3.00`, `"monthly_cap": 12.00`, two_passes])
  no_passes = zoned("None", [`"min_pass_saving": 3.00`])
  with_inputs(lines, [both, cap, no_passes], () => {
    expect run_command("riders trips Both Cap None") == CommandResult { stdout: "{expected}\n" }
  })
}

test "riders marks the names that a spreadsheet would change" with scenarios {
  lines = "007,5-17,2027-03-05T08:00,1,1\n7,adult,2027-03-05T08:00,1,1"
  with_inputs(lines, [`{"name": "2027-04", "base_fare": 2.50}`], () => {
    expect run_command("riders trips 2027-04").stdout.replace("\"", "")
      == "rider,group,trips,'2027-04\n'007,'5-17,1,2.50\n7,adult,1,2.50\n"
  })
}

test "riders marks a number, a formula and TRUE, but not E5" with scenarios {
  lines = `
    E5,adult,2027-03-01T08:00,1,1
    1E5,adult,2027-03-01T08:00,1,1
    =E5,adult,2027-03-01T08:00,1,1
    TRUE,adult,2027-03-01T08:00,1,1
    `
  expected = `
    rider,group,trips,Flat
    E5,adult,1,2.00
    "'1E5","adult","1","2.00"
    "'=E5","adult","1","2.00"
    "'TRUE","adult","1","2.00"
    `
  with_inputs(lines, [flat], () => {
    expect run_command("riders trips Flat") == CommandResult { stdout: "{expected}\n" }
  })
}

test "riders lists a name such as E1001 as it is" with scenarios {
  lines = `
    D1001,adult,2027-03-01T08:00,1,1
    E1001,adult,2027-03-01T08:00,1,1
    e-1,E2,2027-03-01T08:00,1,1
    e-1,E2,2027-03-02T08:00,1,1
    `
  expected = `
    rider,group,trips,E1,E1 pass
    D1001,adult,1,2.00,
    E1001,adult,1,2.00,
    e-1,E2,2,3.00,E0
    `
  coded = `{"name": "E1", "base_fare": 2, "passes": [{"name": "E0", "price": 3}]}`
  with_inputs(lines, [coded], () => {
    expect run_command("riders trips E1") == CommandResult { stdout: "{expected}\n" }
  })
}

test "riders marks inside a name too, and a number of over 11 digits" with scenarios {
  lines = `
    007,E2,2027-03-01T08:00,1,1
    a;-b,adult,2027-03-01T08:00,1,1
    a;-7,adult,2027-03-01T08:00,1,1
    may-12,adult,2027-03-01T08:00,1,1
    12345678901,adult,2027-03-01T08:00,1,1
    123456789012,adult,2027-03-01T08:00,1,1
    "Lee, Al",E2,2027-03-01T08:00,1,1
    `
  coded = `
    {"name": "P", "base_fare": 2,
     "passes": [{"name": "E-1", "price": 1.50, "groups": ["E2"]}]}
    `
  expected = `
    rider,group,trips,P,P pass
    "'007","E2","1","1.50","E-1"
    "a;'-b","adult","1","2.00",""
    "a;-7","adult","1","2.00",""
    may-12,adult,1,2.00,
    12345678901,adult,1,2.00,
    "'123456789012","adult","1","2.00",""
    "Lee, Al",E2,1,1.50,E-1
    `
  with_inputs(lines, [coded], () => {
    expect run_command("riders trips P") == CommandResult { stdout: "{expected}\n" }
  })
}
