// These tests run the real main on a simulated machine. Their amounts were worked out by hand.
import sim
import tasks
import server/scenarios { CommandResult, run_command, start_command, write_file }
import ./samples
import ./end_to_end/fixtures {
  capped, flat, local_pass, refusal, three_adults, three_riders, today, weekly, with_inputs, zoned,
}

const good_csv = "{rows.header}\n{three_riders}"

test "a file's last line needs no line feed" with scenarios {
  with_inputs(three_riders, [capped], () => {
    write_file("unended", good_csv)
    expect run_command("riders unended Capped") == run_command("riders trips Capped")
  })
}

const plan = `
  {"month": "2027-03", "patterns": [{"name": "a", "group": "adult", "riders": 1, "outings": [
    {"days": ["mon"], "spread_minutes": 600, "trips": [{"at": "08:00", "from_zone": 1, "to_zone": 2}]}
  ]}]}
  `

test "invent gives other trips for each seed" with scenarios {
  with_inputs("", [], () => {
    write_file("plan", plan)
    months = [-1, 0, 1, 2, 3].map(seed => run_command("invent plan --seed {seed}").stdout)
    expect Set.of(months).size == 5 and run_command("invent plan").stdout == months[2]
  })
}

test "verify compares the two replays" with scenarios {
  with_inputs(three_riders, [capped], () => {
    verdict = "Capped: every rider's total matches (0 ms in lanes, 0 ms plain)"
    expect run_command("verify trips Capped")
      == CommandResult { stdout: "2027-03: 8 trips by 3 riders\n{verdict}\n" }
  })
}

test "verify would notice a cent's difference" {
  month = samples.read_lines("{rows.header}\n{three_riders}".lines())
  expect report.first_mismatch(month, [900, 150, 201], [900, 150, 200])
    == "cy pays 2.01 in lanes, but 2.00 in a plain replay"
}

test "a mistake in a file is reported with its place" with scenarios {
  with_inputs(three_riders, [today], () => {
    expect run_command("explain x ann Today") == refusal("x: no such file or folder")
    expect run_command("explain trips ann x") == refusal("x: no such file or folder")

    write_file("bad", "{good_csv}\ncy,adult,2027-04-01T09:00,1,1")
    expect run_command("explain bad ann Today")
      == refusal("bad:10: this trip and those above it aren't all in one month and its lead-in")

    write_file("bad", "")
    expect run_command("explain bad ann Today") == refusal("bad: there are no trips")

    write_file("bad", `{"name": "A", "base_fare": -2}`)
    expect run_command("explain trips ann bad")
      == refusal(`bad: "base_fare": must be from 0.00 to 100000.00`)
  })
}

test "a spreadsheet's byte-order mark and line endings are accepted" with scenarios {
  with_inputs(three_riders, [capped], () => {
    write_file("exported", "\u{feff}" + good_csv.replace("\n", "\r\n") + "\r\n")
    expect run_command("explain exported ann Capped") == run_command("explain trips ann Capped")
  })
}

test "a byte-order mark that starts a line with quotes is refused" with scenarios {
  joined = "\u{feff}ann,\"adult\",2027-03-02T08:00,1,1"
  with_inputs("ann,adult,2027-03-01T08:00,1,1\n{joined}", [today], () => {
    expect run_command("riders trips Today") == refusal("trips:3: {rows.Problem.bad_name.message}")
  })
}

test "a group's name can't hide a space that isn't ASCII" with scenarios {
  group = each("student\u{a0}", "\u{3000}student", "student\u{200b}", "\u{2060}student")
  rule = "can't be empty, have a space at either end or have a control character"
  with_inputs(three_riders, [today], () => {
    write_file("pasted", good_csv.replace("student", group))
    expect run_command("riders pasted Today") == refusal("pasted:8: a name {rule}")

    write_file("pasted", today.replace("student", group))
    expect run_command("riders trips pasted")
      == refusal("pasted: \"groups.{group}\": its name {rule}")
  })
}

test "terms for a group with no riders get a warning" with scenarios {
  with_inputs(three_riders, [], () => {
    write_file("typo", today.replace("student", "studnet"))
    result = run_command("explain trips bo typo")
    expect result.exit_code == 0
    expect result.stderr
      == "farecap: warning: Today has terms for \"studnet\", but no rider is in that group\n"
  })
}

// Runs a command that reads the file live, which is written over just before one of the command's
// file operations.
fn run_during_write(command: Str, operation: Int, before: Str, after: Str) -> CommandResult {
  write_file("live", before)
  _ = tasks.sleep(1s)
  (ran, write) = sim.pause_at_file_operation(
    operation,
    1m,
    () => run_command(command),
    _ => write_file("live", after),
  )

  if operation == past_every_operation { expect write is none }
  ran
}

const past_every_operation = 20

test "trips that are written over during a read aren't mixed with the new ones" with scenarios {
  operation = each(1..=past_every_operation)
  with_inputs(three_riders, [today], () => {
    listed =
      run_during_write("riders live Today", operation, good_csv, good_csv.replace("ann", "eve"))
    expect not (listed.stdout.contains("ann") and listed.stdout.contains("eve"))
  })
}

test "a file that changes gives its old answer or its new one, or is refused for that"
    with scenarios {
  (command, before, after) = each(
    ("riders live Today", Text(good_csv), good_csv.replace("adult", "child")),
    ("riders live Today", Text(good_csv), good_csv.replace("ann", "annabel")),
    ("riders live Today", Text(good_csv), good_csv.replace("ann", "a")),
    ("riders live Today", Text(good_csv), "{good_csv}0\ndi,adult,2027-03-02T09:00,1,1"),
    ("riders live Today", Text(good_csv), Text("")),
    ("riders trips live", Text(today), Text(capped)),
    ("riders trips live", Text(capped), Text(today)),
  )

  operation = each(1..=past_every_operation)
  with_inputs(three_riders, [today], () => {
    var answers: List<CommandResult> = [refusal("live: it has changed since it was read")]
    for text in [before, after] {
      write_file("live", text)
      answers.push(run_command(command))
    }

    ran = run_during_write(command, operation, before, after)
    expect answers.has(ran)
  })
}

test "a reader that goes away ends the tool with 141" with scenarios {
  with_inputs(three_riders, [today], () => {
    process = start_command("explain trips ann Today")
    process.close_output()
    expect process.wait_for_exit(1m) == 141
  })
}

const no_lead_in = "farecap: warning: revenue may be overstated, since 2027-04 doesn't start on a Monday and there are no lead-in trips to count toward its first week's cap\n"

test "compare and search warn once if a weekly cap needs a lead-in that's missing" with scenarios {
  april = "ann,adult,2027-04-01T08:00,1,1"
  (lines, lacks_lead_in) = each(
    (Text(april), true),
    ("{april}\nann,adult,2027-03-31T08:00,1,1", false),
    ("{april}\ngone,adult,2027-03-31T08:00,1,1", false),
    (Text("ann,adult,2027-03-02T08:00,1,1"), false),
  )

  daily = `{"name": "Daily", "base_fare": 2, "daily_cap": 5}`
  adults = `{"name": "Adults", "base_fare": 2, "groups": {"adult": {"weekly_cap": 7}}}`
  with_inputs(lines, [flat, weekly, daily, adults], () => {
    for pair in ["Flat Weekly", "Weekly Flat", "Weekly Weekly", "Flat Adults", "Flat Daily"] {
      warning = if lacks_lead_in and pair != "Flat Daily" { no_lead_in } else { "" }
      for command in [
        "compare trips {pair}",
        "search trips {pair} --from 2 --to 2 --max-rise-percent 0",
      ] {
        ran = run_command(command)
        expect ran.exit_code == 0 and ran.stderr == warning
      }
    }

    for command in ["riders trips Weekly", "explain trips ann Weekly", "verify trips Weekly"] {
      expect run_command(command).stderr == ""
    }
  })
}

test "two passes with one name are refused" with scenarios {
  twice = `
    {"name": "Now", "base_fare": 2.00,
     "passes": [{"name": "Monthly", "price": 60.00},
                {"name": "Monthly", "price": 30.00, "groups": ["adult"]}]}
    `
  with_inputs(three_riders, [], () => {
    write_file("twice", twice)
    expect run_command("riders trips twice")
      == refusal(`twice: "passes": two passes can't have the same name`)
  })
}

test "a group with no riders gets one warning for each policy that names it" with scenarios {
  typo = `
    {"name": "Typo", "base_fare": 2, "groups": {"senoir": {}},
     "passes": [{"name": "P", "price": 1, "groups": ["senoir", "adult"]},
                {"name": "Q", "price": 1, "groups": ["senoir"]}]}
    `
  warning = "farecap: warning: Typo has terms for \"senoir\", but no rider is in that group\n"
  with_inputs(three_riders, [typo], () => {
    expect run_command("riders trips Typo Typo").stderr == warning.repeat(2)
  })
}

test "a negative minimum saving is refused" with scenarios {
  with_inputs(three_adults, [], () => {
    write_file("Bad", zoned("Bad", [`"groups": {"adult": {"min_pass_saving": -0.01}}`, local_pass]))
    expect run_command("riders trips Bad")
      == refusal(`Bad: "groups.adult.min_pass_saving": must be from 0.00 to 100000.00`)
  })
}

// With so few trips each, some riders and groups have only lead-in trips.
test "every trip in a file is reported, as counted or as not" (april: u8, may: u8) with scenarios {
  (lead_in, counted) = (Int(april % 8), 1 + Int(may % 8))
  dates = List.filled_by(lead_in, _ => sim.one_of(["04-26T00:00", "04-30T23:59"]))
    + List.filled_by(counted, _ => sim.one_of(["05-01T00:00", "05-31T23:59"]))
  var lines = List<Text>()
  for date in dates {
    rider = Sim.below(5)
    lines.insert(Sim.below(lines.size + 1), "r{rider},g{rider % 3},2027-{date},1,1")
  }

  with_inputs(lines.join("\n"), [flat, weekly], () => {
    for command in ["compare", "verify", "search --from 1 --to 3 --max-rise-percent 0"] {
      printed = run_command("{command} trips Flat Weekly").stdout
      expect printed.starts_with("2027-05: {counted.with_noun("trip")} by ")
      expect printed.count("Not counted") == Int(lead_in > 0)
      if lead_in > 0 {
        expect printed.lines()[1] == "Not counted: {lead_in.with_noun("lead-in trip")}"
      }
    }
  })
}

test "a mistake in a student's cap names the group" with scenarios {
  groups = `"groups": {"adult": {"daily_cap": 6}, "student": {"daily_cap": 3.001}}`
  with_inputs(three_riders, [], () => {
    write_file("P", zoned("P", [groups]))
    expect run_command("riders trips P")
      == refusal(`P: "groups.student.daily_cap": must have at most 2 digits after the point`)
  })
}

// Returns the one line that refuses a policy with these groups, between two good ones.
fn refusal_of_groups(groups: Str) -> Text {
  start = "\u{feff}" + `{"name": "P", "base_fare": 2, "groups": {"adult": {}, `
  write_file("P", start + groups + `, "senior": {}}}`)
  ran = run_command("riders trips P")
  expect ran.exit_code == 2 and ran.stdout == ""
  expect ran.stderr.char_list().filter(c => c.is_unsafe_to_print()) == ['\n']
  ran.stderr
}

test "any mistake in a group's terms names the group, however it's spelled" with scenarios {
  long = "long".repeat(100)
  (spelled, name) = each(
    ("low income", "low income"),
    ("a.b, *", "a.b, *"),
    ("aîné", "aîné"),
    (`a\u00een\u00e9`, "aîné"),
    (`\"a\\b\"`, `"a\b"`),
    (long[..], long[..]),
  )

  with_inputs(three_riders, [], () => {
    for terms in [
      `{"discount_percent": 101}`,
      `{"daily_cap": 3.001}`,
      `{"weekly_cap": true}`,
      `{"monthly_cap": 1, "monthly_cap": 1}`,
      `{"min_pass_saving": -1}`,
      `{"dayly\ncap": 3}`,
      `{"\ud83d": 3}`,
      `null`,
      `[]`,
      `{}, "` + spelled + `": {}`,
    ] {
      expect refusal_of_groups("\"{spelled}\": {terms}").starts_with("farecap: P: \"groups.{name}")
    }
  })
}

test "a group's name can't break the message's line" with scenarios {
  hidden = each(`\n`, `\r`, `\u0000`, `\u001b[2J`, `\u0085`, `\u2028`, "\u{2028}", "\u{202e}")
  with_inputs(three_riders, [], () => {
    message = refusal_of_groups("\"stu{hidden}dent\": \{}")
    expect message.starts_with(`farecap: P: "groups.stu`) and message.contains(`dent": its name`)
  })
}

test "a group's mistake gives its line too, and other mistakes name no group" with scenarios {
  with_inputs(three_riders, [], () => {
    expect refusal_of_groups("\n\n\"a, b\": null")
      == "farecap: P: \"groups.a, b, line 3\": is null\n"
    write_file("P", zoned("P", ["\n\"dayly_cap\": 3"]))
    expect run_command("riders trips P")
      == refusal("P: line 2: dayly_cap isn't allowed here. Did you mean daily_cap?")
  })
}
