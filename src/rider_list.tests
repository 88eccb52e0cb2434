import sim
import ./fares { Trip }
import ./ridership { Rider }
import ./samples { any_month, any_policy, model_choices, riders_of, ridership_of }

// What `riders` prints for a month of one cohort.
fn rider_csv(month: Ridership, columns: List<Policy>) -> Text {
  by_policy = columns.map(policy => Tariffs(month, policy))
  lines = cohort_lines(month, 0, by_policy, columns)
  concat([heading(columns), lines]).into_text() else panic("the CSV is text")
}

fn must_be_unmarked(name: Str) -> Bool {
  name.bytes[0].is_letter()
    and name.bytes.all(c => c.is_letter() or c.is_digit() or c == '-')
    and name.lower_ascii() is not "true" | "false"
}

fn name_cell(name: Str) -> (Text, csv.ColumnFormat) {
  (name, if name != "" and must_be_unmarked(name) { :general } else { :words })
}

fn plain_line(cells: [(Text, csv.ColumnFormat)]) -> Text {
  var out = csv.Writer.for_people(',', cells.map(cell => cell.1), line_ending: :lf)
  for cell in cells { out.write_cell(cell.0) }
  out.take_text()
}

// The plain version, which gives every cell to the CSV library.
fn plain_rider_csv(month: Ridership, columns: [Policy]) -> Text {
  choices = columns.map(policy => model_choices(month, policy))
  var titles: List<Text> = ["rider", "group", "trips"]
  for policy in columns {
    titles.push(policy.name)
    if policy.passes.size > 0 { titles.push("{policy.name} pass") }
  }

  var listed = plain_line(titles.map(cell => name_cell(cell)))
  for at, rider in riders_of(month) {
    var cells: List<(Text, csv.ColumnFormat)> = [
      name_cell(rider.name),
      name_cell(month.groups[rider.group]),
      ("{rider.trips.count(trip => trip.minute >= month.month_start)}", :general),
    ]
    for p, policy in columns {
      cells.push((Money.units(choices[p][at].total).text(), :general))
      if policy.passes.size > 0 {
        cells.push(name_cell(policy.passes.get(choices[p][at].pass - 1)?.name else ""))
      }
    }

    listed.add(plain_line(cells))
  }

  listed
}

fn any_name() -> Text {
  parts = [
    "a", "0", "-", "_", "1E5", "007", "TRUE", "ID", "sep", "=", "+", "@", ",", ";", "\"", "é",
  ]
  List.filled_by(1 + Sim.below(3), _ => Text(sim.one_of(parts))).join("")
    + sim.one_of(["", "", "long".repeat(9)])
}

test "riders are listed just as the CSV library would list them" (count: u8) {
  usual = any_month(1 + count % 20)
  riders = riders_of(usual).map(rider => Rider { ..rider, name: any_name() })
  month = ridership_of(usual.month, ["adult", "student", any_name()], riders)
  columns = List.filled_by(2, _ => any_policy())
  expect rider_csv(month, columns) == plain_rider_csv(month, columns)
}

// Every word of up to three of these parts.
fn number_like_names() -> List<Text> {
  parts = ["", "0", "7", "e", "E", "-", ".", "x", "123456", "12345", "tRue", "False"]
  var names = Set<Text>()
  for first in parts[1..] {
    for second in parts {
      for third in parts { _ = names.add("{first}{second}{third}") }
    }
  }

  names.keys()
}

// A spreadsheet shows a number as it was written only if it's whole, and has at most 11 digits.
fn would_be_converted(cell: Str) -> Bool {
  is_kept = cell.size <= 11 and cell.to_int() is some(number) and "{number}" == cell
  is_range = cell.cut('-') is (low, some(high)) and [low, high].all(end => end.to_u64() is not none)
  (cell.to_float() is not none and not is_kept)
    or is_range
    or cell.lower_ascii() is "true" | "false"
}

test "a name that's like a number is marked, whether it's a rider's, a group's or a policy's" {
  usual = any_month(0)
  for name in number_like_names() {
    for place in 0..3 {
      given: List<Text> = List.filled_by(3, at => if at == place { name } else { "a" })
      month = ridership_of(usual.month, [given[1]], [Rider { name: given[0], group: 0, trips: [] }])
      columns: List<Policy> = [Policy { name: given[2], base_fare: 1 }]
      listed = rider_csv(month, columns)
      expect listed == plain_rider_csv(month, columns)

      [titles, row] = csv.rows(listed, ',') else panic("there's one rider")
      cell = if place == 2 { titles[3] } else { row[place] }
      expect csv.unescape_formula(cell) == name and not would_be_converted(cell)
    }
  }
}

test "a pass's name is marked for spreadsheets too, and so is its column's" {
  name = each("=1+1", "007", "TRUE", "1-2", "@a,\"b")
  month = samples.month_of([
    Rider { name: "a", group: 0, trips: [Trip { minute: 0, from_zone: 1, to_zone: 1 }] },
  ])
  policy = Policy { name: "=A", base_fare: 2, passes: [policies.Pass { name, price: 1.50 }] }
  [titles, row] =
    csv.rows(rider_csv(month, [copy policy, policy]), ',') else panic("there's one rider")
  expect titles[3..] == ["'=A", "'=A pass", "'=A", "'=A pass"]
  expect row[3..] == ["1.50", "'{name}", "1.50", "'{name}"]
}

// Whether a cell could start a formula, whichever separator the spreadsheet is set to. There's
// nothing to run in a sign that only has a number's characters after it.
fn could_run(cell: Str) -> Bool {
  text = cell.trim_chars("\"").bytes
  first = text.first() else return false
  first is '=' | '@'
    or (first is '+' | '-' and not text[1..].all(c => c.is_digit() or c is ',' | 'E'))
    or (cell.replace(";", ",").cut(',') is (_, some(rest)) and could_run(rest))
}

fn any_code() -> Text {
  rest = List.filled_by(Sim.below(4), _ => Text(sim.one_of(["1", "007", "e", "-", "-"])))
  sim.one_of(["E", "e", "E", "D", "ID", "tRue", "FALSE"]) + rest.join("")
}

test "a code is left alone and no name can run, whatever else is in the row" (_round: u8) {
  given = List.filled_by(5, _ => if Sim.below(3) == 0 { any_name() } else { any_code() })
  [rider, group, pass, first, second] = given else panic("there are five")
  trip = Trip { minute: 0, from_zone: 1, to_zone: 1 }
  month = ridership_of(
    samples.month_of([]).month,
    [group],
    [Rider { name: rider, group: 0, trips: [trip] }],
  )
  listed = rider_csv(month, [
    Policy { name: first, base_fare: 2, passes: [policies.Pass { name: pass, price: 1 }] },
    Policy { name: second, base_fare: 2 },
  ])

  [titles, row] = csv.rows(listed, ',') else panic("there's one rider")
  for at, cell in [row[0], row[1], row[4], titles[3], titles[5]] {
    expect csv.unescape_formula(cell) == given[at] and not could_run(cell)
    if must_be_unmarked(given[at]) { expect cell == given[at] }
  }
}
