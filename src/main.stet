// The command line. Only this module prints, and only it and trip_files read files.
import cli
import cores
import io
import json
import system
import ./impact
import ./lanes
import ./month_tariffs { Tariffs }
import ./names { Name }
import ./patterns
import ./policies { Amount, Policy }
import ./reader { TripFile }
import ./report
import ./rider_list
import ./ridership { Ridership }
import ./rows
import ./search
import ./trip_files

// Replays a month of riders' trips under fare policies, to show who would pay more.
type Command =
  | invent(patterns: cli.File, Invent)  // print a month of made-up trips, as CSV
  // compare revenue by group
  | compare(trips: cli.File, current: cli.File, proposed: PolicyFiles, Compare)
  // find a base fare that preserves revenue
  | search(trips: cli.File, current: cli.File, proposed: cli.File, Search)
  | riders(trips: cli.File, policies: PolicyFiles)  // list each rider's total, as CSV
  | explain(trips: cli.File, rider: Text, policies: PolicyFiles)  // work through one rider's trips
  | verify(trips: cli.File, policies: PolicyFiles)  // check every total against a plain replay

type PolicyFiles = List<cli.File> where it.size > 0

data Invent {
  seed: Int = 1,  // another seed gives other trips
}

data Compare {
  examples: Size = 1,  // work through the N riders who lose most, and the N who gain most
}

data Search {
  from: Amount,                             // the lowest base fare to consider
  to: Amount,                               // the highest
  step: search.Step = search.default_step,  // the gap between one fare and the next
  max_rise: search.Limit,                   // how far any group's average cost may rise, in percent
} where from <= to, "--from is above --to"

Command is cli.Cli

Search is cli.Cli {
  from as "--from FARE",
  to as "--to FARE",
  step as "--step AMOUNT",
  max_rise as "--max-rise-percent P"
}

Invent is cli.Cli { seed as "--seed N" }
Compare is cli.Cli { examples as "--examples N" }

// A mistake in what the user gave us.
data BadInput { message: Text }

fn read_trips(file: cli.File) -> TripFile {
  random = Random.bytes(32)
  var salt = [u64(0); 4]
  for k in 0..4 { salt[k] = random.load_le64(8 * k) }
  trip_files.read(file.path(), salt) catch e {
    message = match e {
      io.Error(problem) => problem.unquoted()
      reader.BadLine(line) => "{file}:{line.line_number}: {line.problem.message}"
      reader.NoTrips(_) => "{file}: there are no trips"
    }

    fail BadInput { message }
  }
}

fn read_json<T: Owned>(file: cli.File, parse: fn([u8]) -> T fails json.Error) -> T {
  source = io.open(file.path()).read_all() catch e { fail BadInput { message: e.unquoted() } }
  parse(source) catch e {
    fail BadInput { message: "{file}: {json_mistake(source, e)}" }
  }
}

// The library's message is for a log, so its path has a * in place of a group's name.
fn json_mistake(source: [u8], mistake: json.Error) -> Text {
  (_, some(rest)) = mistake.logged_path().cut('*') else return "{mistake}"
  group = policies.group_of_mistake(source, mistake) else return mistake.public_message()
  "\"groups.{group}{rest}\": {mistake.reason}"
}

fn read_policy(file: cli.File) -> Policy { read_json(file, policies.parse) }

// A misspelled group would lose its discount unnoticed, but a sample may also just lack a group.
fn warn_of_absent_groups(policy: Policy, present: Set<Name>) {
  for group in policy.named_groups() {
    if not present.has(group) {
      io.print_error(
        "farecap: warning: {policy.name} has terms for \"{group}\", but no rider is in that group"
      )
    }
  }
}

fn warn_of_missing_lead_in(file: TripFile, all: [Policy]) {
  TripFile { month, uncounted_trips } = file
  if month.month_start > 0 and uncounted_trips == 0 and all.any(policy => policy.has_weekly_cap()) {
    io.print_error(
      "farecap: warning: revenue may be overstated, since {month.month} doesn't start on a Monday and there are no lead-in trips to count toward its first week's cap"
    )
  }
}

// The policies are read first, so that a mistake in one is reported without a wait.
fn read_inputs(trips: cli.File, policy_files: [cli.File]) -> (TripFile, List<Policy>) {
  all = policy_files.map(file => read_policy(file))
  trip_file = read_trips(trips)
  present = Set.of(trip_file.month.groups)
  for policy in all { warn_of_absent_groups(policy, present) }
  (trip_file, all)
}

// A batch's CSV should still be in its core's cache when it's printed.
const batch_trips = 8000

fn invent(file: cli.File, options: Invent) -> u8 {
  timetable = patterns.Timetable(read_json(file, patterns.parse))
  io.write_stdout("{rows.header}\n")
  _ = cores.fold_stream(
    patterns.Progress(options.seed),
    (edit progress) => timetable.next_batch(edit progress, batch_trips),
    :in_order,
    (),
    batch => timetable.csv(batch),
    (edit _, take lines) => io.write_stdout(lines),
  )

  0
}

fn compare(trips: cli.File, policy_files: [cli.File], options: Compare) -> u8 {
  (file, all) = read_inputs(trips, policy_files)
  month = file.month
  warn_of_missing_lead_in(file, all)
  (current, proposals) = (all[0], all[1..])
  io.write_stdout(report.title(file))
  for at, compared in impact.compare(month, current, proposals, options.examples) {
    io.write_stdout("\n== From {current.name} to {proposals[at].name} ==\n\n")
    io.write_stdout(report.comparison(month, current, proposals[at], compared))
    io.write_stdout(report.examples(month, [copy current, copy proposals[at]], compared))
  }

  0
}

// Returns 1 if no fare can be recommended.
fn find_fare(trips: cli.File, policy_files: [cli.File; 2], options: Search) -> u8 {
  (file, all) = read_inputs(trips, policy_files)
  month = file.month
  warn_of_missing_lead_in(file, all)
  (current, proposed) = (all[0], all[1])
  range = search.FareRange { lowest: options.from, highest: options.to, step: options.step }
  (found, compared) = search.search(month, current, proposed, range, options.max_rise)

  answer = report.finding(month, found, options.step, options.max_rise)
  io.write_stdout("{report.title(file)}\n{answer}")
  io.write_stdout("\n== From {current.name} to {proposed.name} at {found.fare} ==\n\n")
  io.write_stdout(report.comparison(month, current, proposed, compared))
  if found.verdict is :recommended { 0 } else { 1 }
}

fn list_riders(trips: cli.File, policy_files: [cli.File]) -> u8 {
  (file, columns) = read_inputs(trips, policy_files)
  io.write_stdout(rider_list.heading(columns))
  print_rider_lines(file.month, columns)
  0
}

fn print_rider_lines(month: Ridership, columns: List<Policy>) {
  by_policy = columns.map(policy => Tariffs(month, policy))
  cores.fold(
    List.filled_by(month.cohorts.size, at => at),
    :in_order,
    (),
    cohort => rider_list.cohort_lines(month, cohort, by_policy, columns),
    (edit _, take lines) => io.write_stdout(lines),
  )
}

fn explain(trips: cli.File, name: Str, policy_files: [cli.File]) -> u8 {
  (file, columns) = read_inputs(trips, policy_files)
  month = file.month
  rider = month.find_rider(name)
    else fail BadInput { message: "{trips}: no rider is named \"{name}\"" }
  io.write_stdout("{rider.name} ({month.groups[rider.group]})\n\n")
  io.write_stdout(report.worked_example(month, rider, columns))
  0
}

// Returns 1 if the two replays disagree, which would be a bug in this program.
fn verify(trips: cli.File, policy_files: [cli.File]) -> u8 {
  (file, all) = read_inputs(trips, policy_files)
  month = file.month
  io.write_stdout(report.title(file))
  for policy in all {
    start = Clock.monotonic()
    fast = lanes.rider_totals(month, policy)
    halfway = Clock.monotonic()
    plain = lanes.plain_totals(month, policy)
    end = Clock.monotonic()

    if report.first_mismatch(month, fast, plain) is some(mismatch) {
      io.write_stdout("{policy.name}: {mismatch}\n")
      return 1
    }

    times = "{(halfway - start).ms()} ms in lanes, {(end - halfway).ms()} ms plain"
    io.write_stdout("{policy.name}: every rider's total matches ({times})\n")
  }

  0
}

fn run() -> u8 {
  // The library would exit with 101 if it couldn't print the help.
  command = cli.read<Command>("farecap", prints_help: false) catch e {
    if e.reason is not :help { return cli.report(e) }
    for line in e.help { io.write_stdout("{line}\n") }
    return 0
  }

  match command {
    :invent(file, options) => invent(file, options)
    :compare(trips, current, proposed, options) => compare(trips, [current] + proposed, options)
    :search(trips, current, proposed, options) => find_fare(trips, [current, proposed], options)
    :riders(trips, policy_files) => list_riders(trips, policy_files)
    :explain(trips, rider, policy_files) => explain(trips, rider, policy_files)
    :verify(trips, policy_files) => verify(trips, policy_files)
  }
}

fn main() -> u8 {
  run() catch e {
    match e {
      BadInput(bad) => io.report(2, "farecap: {system.unquoted_line(bad.message)}")
      io.Error(lost) => if lost.reason is :closed {
        141
      } else {
        io.report(3, "farecap: the output is incomplete: {lost}")
      }
    }
  }
}
