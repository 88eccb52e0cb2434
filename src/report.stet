// Lays out comparisons, a search's answer and worked examples as text.
import unicode { Align }
import ./fares { Charge, Reason, Trip }
import ./impact { Comparison, Impact, Pairings }
import ./names { Name }
import ./passes { PassNumber, no_pass }
import ./policies { Money, Policy, no_pass_name }
import ./reader { TripFile }
import ./ridership { Rider, Ridership }
import ./search { Finding, Limit, Step }

fn money(cents: Int) -> Text { Money.units(cents).text().with_commas() }

fn signed_money(cents: Int) -> Text {
  if cents > 0 { "+{money(cents)}" } else { money(cents) }
}

// To the nearest cent.
fn average(cents: Int, riders: Size) -> Text {
  money(cents.mul_div(1, riders, :half_up) else panic("each group has a rider"))
}

// A rise is rounded up, so that one that's over a limit never looks as if it were within it.
fn percent_change(before: Int, after: Int) -> Text {
  if before == 0 {
    return if after == 0 { "0.00%" } else { "was free" }
  }

  hundredths =
    (i128(after - before).abs() * 10_000 + if after > before { before - 1 } else { 0 }) / before
  sign = if after > before { "+" } else if after < before { "-" } else { "" }
  "{sign}{hundredths / 100}.{Int(hundredths % 100).zero_pad(2)}%"
}

expect percent_change(300, 301) == "+0.34%" and percent_change(300, 299) == "-0.33%"
expect percent_change(200, 210) == "+5.00%" and percent_change(200, 200) == "0.00%"
expect percent_change(0, 1) == "was free" and percent_change(1, 0) == "-100.00%"

// Lays out a table of numbers, with so many labels at the start of each row.
fn number_table(rows: [List<Text>], labels: Size = 1) -> Text {
  unicode.format_table(rows, List.filled_by(rows[0].size, at => if at < labels {
    Align.left
  } else {
    Align.right
  }))
}

// A table with a row for each group, and one for all riders.
fn group_table(
  month: Ridership,
  comparison: Comparison,
  heading: [Text],
  cells: fn(Impact) -> List<Text>,
) -> Text {
  var rows: List<List<Text>> = [labeled("Group", heading)]
  for at, group in comparison.groups { rows.push(labeled(month.groups[at], cells(group))) }
  rows.push(labeled("All riders", cells(comparison.everyone)))
  number_table(rows)
}

fn labeled(label: Str, cells: [Text]) -> List<Text> {
  var row: List<Text> = [label]
  row.extend(cells)
  row
}

pub fn title(file: TripFile) -> Text {
  TripFile { month, uncounted_trips } = file
  counted = "{month.month}: {month.trip_count().with_noun("trip")} by {month.rider_count().with_noun("rider")}\n"
  if uncounted_trips == 0 { return counted }
  "{counted}Not counted: {uncounted_trips.with_noun("lead-in trip")}\n"
}

const revenue_heading: List<Text> = ["Riders", "Before", "After", "Change", "Percent"]

fn revenue_cells(row: Impact) -> List<Text> {
  [
    row.riders.with_commas(),
    money(row.before),
    money(row.after),
    signed_money(row.after - row.before),
    percent_change(row.before, row.after),
  ]
}

fn pass_name(policy: Policy, held: PassNumber) -> Text { policy.pass(held)?.name else no_pass_name }

fn pass_table(current: Policy, proposed: Policy, pairings: Pairings) -> Text {
  var rows: List<List<Text>> = [["Pass before", "Pass after"] + revenue_heading + ["Pay more"]]
  for entry in pairings.entry_list().sorted_by(entry => entry.key) {
    labels: List<Text> = [pass_name(current, entry.key.0), pass_name(proposed, entry.key.1)]
    rows.push(labels + revenue_cells(entry.value) + [entry.value.paying_more.with_commas()])
  }

  number_table(rows, labels: 2)
}

// Shows the revenue from each group and how its riders fare, and the same by the passes they hold.
pub fn comparison(
  month: Ridership,
  current: Policy,
  proposed: Policy,
  compared: Comparison,
) -> Text {
  revenue = group_table(month, compared, revenue_heading, revenue_cells)

  heading: List<Text> = ["Average before", "Average after", "Pay more", "Pay less", "Largest rise"]
  riders = group_table(month, compared, heading, group => [
    average(group.before, group.riders),
    average(group.after, group.riders),
    group.paying_more.with_commas(),
    group.paying_less.with_commas(),
    money(group.largest_rise),
  ])

  tables = "Revenue\n{revenue}\nCost to riders\n{riders}"
  if compared.pairings.is_empty() { return tables }
  "{tables}\nPasses\n{pass_table(current, proposed, compared.pairings)}"
}

// Works through the trips of the riders who'd lose most, and those who'd gain most.
pub fn examples(month: Ridership, pair: [Policy; 2], compared: Comparison) -> Text {
  var text = ""
  for at, change in compared.rises + compared.falls {
    rider = month.rider(change.rider)
    text.add("\n{rider.name} ({month.groups[rider.group]}) would pay {money(change.cents)} ")
    text.add(if at < compared.rises.size { "more\n" } else { "less\n" })
    text.add(worked_example(month, rider, pair))
  }

  text
}

// Says what a search found. The comparison at that fare goes below it.
pub fn finding(month: Ridership, found: Finding, step: Step, limit: Limit) -> Text {
  fare = money(found.fare.units)
  answer = match found.verdict {
    :recommended => """
      Recommended base fare: {fare}
      It's the lowest in the range that preserves revenue with no group's average cost rising by more than {limit}%.

      """
    :over_limit(groups) => """
      No base fare can be recommended.
      Preserving revenue takes {fare}, which raises the average cost by more than {limit}% for: {groups.map(at => month.groups[at]).join(", ")}

      """
    :short_of_revenue => """
      No base fare can be recommended.
      Even {fare}, the highest in the range, brings in less than the current policy.

      """
  }

  if step == 0.01 { return answer }
  "{answer}Fares between the steps of {money(step.units)} weren't tried.\n"
}

// Describes the first rider whose totals from the two replays differ.
pub fn first_mismatch(month: Ridership, fast: [Int], plain: [Int]) -> Text? {
  for at in 0..month.rider_count() {
    if fast[at] != plain[at] {
      return "{month.name(at)} pays {money(fast[at])} in lanes, but {money(plain[at])} in a plain replay"
    }
  }

  none
}

table weekday_name(days_since_monday: Int) -> Str {
  0    => "Mon"
  1    => "Tue"
  2    => "Wed"
  3    => "Thu"
  4    => "Fri"
  5    => "Sat"
  else => "Sun"
}

table note(reason: Reason, has_pass: Bool) -> Str {
  :full_fare   | false => ""
  :full_fare   | true  => "pass"
  :transfer    | _     => "transfer"
  :daily_cap   | _     => "daily cap"
  :weekly_cap  | _     => "weekly cap"
  :monthly_cap | _     => "monthly cap"
}

fn trip_cells(month: Ridership, trip: Trip) -> List<Text> {
  [
    "{weekday_name(trip.day() % 7)} {month.date(trip.day())}",
    ridership.clock_time(trip.minute),
    "{trip.from_zone} to {trip.to_zone}",
  ]
}

// What a rider pays under one policy: the price of any pass that they hold, and each trip's charge.
data Bill { pass: Name? = none, price: Int = 0, charges: List<Charge> }

fn Bill.new(month: Ridership, rider: Rider, policy: Policy) -> Bill {
  tariff = policy.tariff(month.groups[rider.group])
  held = if policy.passes.is_empty() { no_pass } else { month.choose(rider, policy).pass }
  pass = policy.pass(held)
    else return Bill { charges: fares.replay(rider.trips, tariff, month.month_start) }
  charges = fares.replay(rider.trips, tariff.with_pass(pass.boundaries), month.month_start)
  Bill { pass: pass.name, price: pass.price.units, charges }
}

fn Bill.paid(self, from: Int, to: Int) -> Int { @charges[from..to].sum(charge => charge.paid) }

// Lists what a rider pays for each trip under each policy, and why, with a total for each week.
// The lead-in is in its week's total, but not in the month's.
pub fn worked_example(month: Ridership, rider: Rider, columns: [Policy]) -> Text {
  bills = columns.map(policy => Bill(month, rider, policy))

  var heading: List<Text> = ["Day", "Time", "Zones"]
  var alignments: List<Align> = [:left, :left, :left]
  for policy in columns {
    heading.append([policy.name, ""])
    alignments.extend([:right, :left])
  }

  var rows: List<List<Text>> = [heading]
  lead_in = rider.trips.count(trip => trip.minute < month.month_start)
  var week_start = 0
  for at, trip in rider.trips {
    var row = trip_cells(month, trip)
    for bill in bills {
      Charge { paid, reason, .. } = bill.charges[at]
      row.append([money(paid), note(reason, bill.pass is not none and at >= lead_in)])
    }

    rows.push(row)

    if at + 1 == lead_in { rows.push(total_row("Lead-in", bills, 0, lead_in)) }
    if rider.trips.get(at + 1)?.week() != trip.week() {
      rows.push(total_row("Week", bills, week_start, at + 1))
      week_start = at + 1
    }
  }

  if bills.any(bill => bill.pass is not none) {
    rows.push(summary_row("Pass", bills, bill => if bill.pass is some(name) {
      [money(bill.price), name]
    } else {
      ["", ""]
    }))
  }

  rows.push(summary_row("Month total", bills, bill => [
    money(bill.price + bill.paid(lead_in, rider.trips.size)),
    "",
  ]))
  unicode.format_table(rows, alignments)
}

fn total_row(period: Str, bills: [Bill], from: Int, to: Int) -> List<Text> {
  summary_row("{period} total", bills, bill => [money(bill.paid(from, to)), ""])
}

fn summary_row(label: Str, bills: [Bill], cells: fn(Bill) -> List<Text>) -> List<Text> {
  var row: List<Text> = ["  {label}", "", ""]
  for bill in bills { row.append(cells(bill)) }
  row
}
