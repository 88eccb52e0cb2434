// Reading the input files: what's accepted, mistakes in trips, mistakes in policies, and files that
// change while they're read.
import sim
import tasks
import server/scenarios { CommandResult, run_command, write_file }
import ../rows
import ./fixtures {
  capped, flat, local_pass, refusal, three_adults, three_riders, today, with_inputs, zoned,
}

const good_csv = "{rows.header}\n{three_riders}"

test "a file's last line needs no line feed" with scenarios {
  with_inputs(three_riders, [capped], () => {
    write_file("unended", good_csv)
    expect run_command("riders unended Capped") == run_command("riders trips Capped")
  })
}

test "a spreadsheet's byte-order mark and line endings are accepted" with scenarios {
  with_inputs(three_riders, [capped], () => {
    write_file("exported", "\u{feff}" + good_csv.replace("\n", "\r\n") + "\r\n")
    expect run_command("explain exported ann Capped") == run_command("explain trips ann Capped")
  })
}

test "a mistake in a file is reported with its place" with scenarios {
  with_inputs(three_riders, [today], () => {
    expect run_command("explain x ann Today") == refusal("x: no such file or folder")
    expect run_command("explain trips ann x") == refusal("x: no such file or folder")

    write_file("bad", "{good_csv}\ncy,adult,2027-04-01T09:00,1,1")
    expect run_command("explain bad ann Today")
      == refusal("bad:10: this trip and those above it aren't all in one month and its lead-in")

    write_file("bad", "")
    expect run_command("explain bad ann Today") == refusal("bad: there are no trips")

    write_file("bad", `{"name": "A", "base_fare": -2}`)
    expect run_command("explain trips ann bad")
      == refusal(`bad: "base_fare": must be from 0.00 to 100000.00`)
  })
}

test "a rider can't be in two groups, and a blank line counts toward the line's number"
    with scenarios {
  lines = `
    ann,adult,2027-03-01T08:00,1,1
    bo,student,2027-03-01T08:00,1,1

    ann,Adult,2027-03-02T08:00,1,1
    `
  with_inputs(lines, [flat], () => {
    expect run_command("riders trips Flat")
      == refusal("trips:5: an earlier line puts this rider in another group")
  })
}

test "a byte-order mark that starts a line with quotes is refused" with scenarios {
  joined = "\u{feff}ann,\"adult\",2027-03-02T08:00,1,1"
  with_inputs("ann,adult,2027-03-01T08:00,1,1\n{joined}", [today], () => {
    expect run_command("riders trips Today") == refusal("trips:3: {rows.Problem.bad_name.message}")
  })
}

test "a group's name can't hide a space that isn't ASCII" with scenarios {
  group = each("student\u{a0}", "\u{3000}student", "student\u{200b}", "\u{2060}student")
  rule = "can't be empty, have a space at either end or have a control character"
  with_inputs(three_riders, [today], () => {
    write_file("pasted", good_csv.replace("student", group))
    expect run_command("riders pasted Today") == refusal("pasted:8: a name {rule}")

    write_file("pasted", today.replace("student", group))
    expect run_command("riders trips pasted")
      == refusal("pasted: \"groups.{group}\": its name {rule}")
  })
}

test "two passes with one name are refused" with scenarios {
  twice = `
    {"name": "Now", "base_fare": 2.00,
     "passes": [{"name": "Monthly", "price": 60.00},
                {"name": "Monthly", "price": 30.00, "groups": ["adult"]}]}
    `
  with_inputs(three_riders, [], () => {
    write_file("twice", twice)
    expect run_command("riders trips twice")
      == refusal(`twice: "passes": two passes can't have the same name`)
  })
}

test "a negative minimum saving is refused" with scenarios {
  with_inputs(three_adults, [], () => {
    write_file("Bad", zoned("Bad", [`"groups": {"adult": {"min_pass_saving": -0.01}}`, local_pass]))
    expect run_command("riders trips Bad")
      == refusal(`Bad: "groups.adult.min_pass_saving": must be from 0.00 to 100000.00`)
  })
}

test "a mistake in a student's cap names the group" with scenarios {
  groups = `"groups": {"adult": {"daily_cap": 6}, "student": {"daily_cap": 3.001}}`
  with_inputs(three_riders, [], () => {
    write_file("P", zoned("P", [groups]))
    expect run_command("riders trips P")
      == refusal(`P: "groups.student.daily_cap": must have at most 2 digits after the point`)
  })
}

// Returns the one line that refuses a policy with these groups, between two good ones.
fn refusal_of_groups(groups: Str) -> Text {
  start = "\u{feff}" + `{"name": "P", "base_fare": 2, "groups": {"adult": {}, `
  write_file("P", start + groups + `, "senior": {}}}`)
  ran = run_command("riders trips P")
  expect ran.exit_code == 2 and ran.stdout == ""
  expect ran.stderr.char_list().filter(c => c.is_unsafe_to_print()) == ['\n']
  ran.stderr
}

test "any mistake in a group's terms names the group, however it's spelled" with scenarios {
  long = "long".repeat(100)
  (spelled, name) = each(
    ("low income", "low income"),
    ("a.b, *", "a.b, *"),
    ("aîné", "aîné"),
    (`a\u00een\u00e9`, "aîné"),
    (`\"a\\b\"`, `"a\b"`),
    (long[..], long[..]),
  )

  with_inputs(three_riders, [], () => {
    for terms in [
      `{"discount_percent": 101}`,
      `{"daily_cap": 3.001}`,
      `{"weekly_cap": true}`,
      `{"monthly_cap": 1, "monthly_cap": 1}`,
      `{"min_pass_saving": -1}`,
      `{"dayly\ncap": 3}`,
      `{"\ud83d": 3}`,
      `null`,
      `[]`,
      `{}, "` + spelled + `": {}`,
    ] {
      expect refusal_of_groups("\"{spelled}\": {terms}").starts_with("farecap: P: \"groups.{name}")
    }
  })
}

test "a group's name can't break the message's line" with scenarios {
  hidden = each(`\n`, `\r`, `\u0000`, `\u001b[2J`, `\u0085`, `\u2028`, "\u{2028}", "\u{202e}")
  with_inputs(three_riders, [], () => {
    message = refusal_of_groups("\"stu{hidden}dent\": \{}")
    expect message.starts_with(`farecap: P: "groups.stu`) and message.contains(`dent": its name`)
  })
}

test "a group's mistake gives its line too, and other mistakes name no group" with scenarios {
  with_inputs(three_riders, [], () => {
    expect refusal_of_groups("\n\n\"a, b\": null")
      == "farecap: P: \"groups.a, b, line 3\": is null\n"
    write_file("P", zoned("P", ["\n\"dayly_cap\": 3"]))
    expect run_command("riders trips P")
      == refusal("P: line 2: dayly_cap isn't allowed here. Did you mean daily_cap?")
  })
}

const past_every_operation = 20

// Runs a command that reads the file live, which is written over just before one of the command's
// file operations.
fn run_during_write(command: Str, operation: Int, before: Str, after: Str) -> CommandResult {
  write_file("live", before)
  _ = tasks.sleep(1s)
  (ran, write) = sim.pause_at_file_operation(
    operation,
    1m,
    () => run_command(command),
    _ => write_file("live", after),
  )

  if operation == past_every_operation { expect write is none }
  ran
}

test "trips that are written over during a read aren't mixed with the new ones" with scenarios {
  operation = each(1..=past_every_operation)
  with_inputs(three_riders, [today], () => {
    listed =
      run_during_write("riders live Today", operation, good_csv, good_csv.replace("ann", "eve"))
    expect not (listed.stdout.contains("ann") and listed.stdout.contains("eve"))
  })
}

test "a file that changes gives its old answer or its new one, or is refused for that"
    with scenarios {
  (command, before, after) = each(
    ("riders live Today", Text(good_csv), good_csv.replace("adult", "child")),
    ("riders live Today", Text(good_csv), good_csv.replace("ann", "annabel")),
    ("riders live Today", Text(good_csv), good_csv.replace("ann", "a")),
    ("riders live Today", Text(good_csv), "{good_csv}0\ndi,adult,2027-03-02T09:00,1,1"),
    ("riders live Today", Text(good_csv), Text("")),
    ("riders trips live", Text(today), Text(capped)),
    ("riders trips live", Text(capped), Text(today)),
  )

  operation = each(1..=past_every_operation)
  with_inputs(three_riders, [today], () => {
    var answers: List<CommandResult> = [refusal("live: it has changed since it was read")]
    for text in [before, after] {
      write_file("live", text)
      answers.push(run_command(command))
    }

    ran = run_during_write(command, operation, before, after)
    expect answers.has(ran)
  })
}
