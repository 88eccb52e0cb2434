// What several commands share, which is their counts, their warnings and a closed pipe, and then
// `invent` and `verify`. The other commands and the input files are tested in end_to_end/.
import sim
import server/scenarios { CommandResult, run_command, start_command, write_file }
import ./samples
import ./end_to_end/fixtures { capped, flat, three_riders, today, weekly, with_inputs }

// With so few trips each, some riders and groups have only lead-in trips.
test "every trip in a file is reported, as counted or as not" (april: u8, may: u8) with scenarios {
  (lead_in, counted) = (Int(april % 8), 1 + Int(may % 8))
  dates = List.filled_by(lead_in, _ => sim.one_of(["04-26T00:00", "04-30T23:59"]))
    + List.filled_by(counted, _ => sim.one_of(["05-01T00:00", "05-31T23:59"]))
  var lines = List<Text>()
  for date in dates {
    rider = Sim.below(5)
    lines.insert(Sim.below(lines.size + 1), "r{rider},g{rider % 3},2027-{date},1,1")
  }

  with_inputs(lines.join("\n"), [flat, weekly], () => {
    for command in ["compare", "verify", "search --from 1 --to 3 --max-rise-percent 0"] {
      printed = run_command("{command} trips Flat Weekly").stdout
      expect printed.starts_with("2027-05: {counted.with_noun("trip")} by ")
      expect printed.count("Not counted") == Int(lead_in > 0)
      if lead_in > 0 {
        expect printed.lines()[1] == "Not counted: {lead_in.with_noun("lead-in trip")}"
      }
    }
  })
}

const no_lead_in = "farecap: warning: revenue may be overstated, since 2027-04 doesn't start on a Monday and there are no lead-in trips to count toward its first week's cap\n"

test "compare and search warn once if a weekly cap needs a lead-in that's missing" with scenarios {
  april = "ann,adult,2027-04-01T08:00,1,1"
  (lines, lacks_lead_in) = each(
    (Text(april), true),
    ("{april}\nann,adult,2027-03-31T08:00,1,1", false),
    ("{april}\ngone,adult,2027-03-31T08:00,1,1", false),
    (Text("ann,adult,2027-03-02T08:00,1,1"), false),
  )

  daily = `{"name": "Daily", "base_fare": 2, "daily_cap": 5}`
  adults = `{"name": "Adults", "base_fare": 2, "groups": {"adult": {"weekly_cap": 7}}}`
  with_inputs(lines, [flat, weekly, daily, adults], () => {
    for pair in ["Flat Weekly", "Weekly Flat", "Weekly Weekly", "Flat Adults", "Flat Daily"] {
      warning = if lacks_lead_in and pair != "Flat Daily" { no_lead_in } else { "" }
      for command in [
        "compare trips {pair}",
        "search trips {pair} --from 2 --to 2 --max-rise-percent 0",
      ] {
        ran = run_command(command)
        expect ran.exit_code == 0 and ran.stderr == warning
      }
    }

    for command in ["riders trips Weekly", "explain trips ann Weekly", "verify trips Weekly"] {
      expect run_command(command).stderr == ""
    }
  })
}

test "terms for a group with no riders get a warning" with scenarios {
  with_inputs(three_riders, [], () => {
    write_file("typo", today.replace("student", "studnet"))
    result = run_command("explain trips bo typo")
    expect result.exit_code == 0
    expect result.stderr
      == "farecap: warning: Today has terms for \"studnet\", but no rider is in that group\n"
  })
}

test "a group with no riders gets one warning for each policy that names it" with scenarios {
  typo = `
    {"name": "Typo", "base_fare": 2, "groups": {"senoir": {}},
     "passes": [{"name": "P", "price": 1, "groups": ["senoir", "adult"]},
                {"name": "Q", "price": 1, "groups": ["senoir"]}]}
    `
  warning = "farecap: warning: Typo has terms for \"senoir\", but no rider is in that group\n"
  with_inputs(three_riders, [typo], () => {
    expect run_command("riders trips Typo Typo").stderr == warning.repeat(2)
  })
}

test "a reader that goes away ends the tool with 141" with scenarios {
  with_inputs(three_riders, [today], () => {
    process = start_command("explain trips ann Today")
    process.close_output()
    expect process.wait_for_exit(1m) == 141
  })
}

const plan = `
  {"month": "2027-03", "patterns": [{"name": "a", "group": "adult", "riders": 1, "outings": [
    {"days": ["mon"], "spread_minutes": 600, "trips": [{"at": "08:00", "from_zone": 1, "to_zone": 2}]}
  ]}]}
  `

test "invent gives other trips for each seed" with scenarios {
  with_inputs("", [], () => {
    write_file("plan", plan)
    months = [-1, 0, 1, 2, 3].map(seed => run_command("invent plan --seed {seed}").stdout)
    expect Set.of(months).size == 5 and run_command("invent plan").stdout == months[2]
  })
}

test "verify compares the two replays" with scenarios {
  with_inputs(three_riders, [capped], () => {
    verdict = "Capped: every rider's total matches (0 ms in lanes, 0 ms plain)"
    expect run_command("verify trips Capped")
      == CommandResult { stdout: "2027-03: 8 trips by 3 riders\n{verdict}\n" }
  })
}

test "verify would notice a cent's difference" {
  month = samples.read_lines("{rows.header}\n{three_riders}".lines())
  expect report.first_mismatch(month, [900, 150, 201], [900, 150, 200])
    == "cy pays 2.01 in lanes, but 2.00 in a plain replay"
}
