import sim
import ./samples { any_month, any_policy, model_totals, riders_of, ridership_of }

// The plain version, which gives every cell to the CSV library.
fn plain_rider_csv(month: Ridership, columns: [Policy]) -> Text {
  totals = columns.map(policy => model_totals(month, policy))
  var out = csv.Writer.for_people(',', line_ending: :lf)
  for cell in ["rider", "group", "trips"] { out.write_cell(cell) }
  for policy in columns { out.write_cell(policy.name) }
  out.end_row()

  for at, rider in riders_of(month) {
    out.write_cell(rider.name)
    out.write_cell(month.groups[rider.group])
    out.write_cell("{rider.trips.size}")
    for column in totals { out.write_cell(Money.units(column[at]).text()) }
    out.end_row()
  }

  out.take_text()
}

fn any_name() -> Text {
  parts = [
    "a", "0", "-", "_", "1E5", "007", "TRUE", "ID", "sep", "=", "+", "@", ",", ";", "\"", "é",
  ]
  List.filled_by(1 + Sim.below(3), _ => Text(sim.one_of(parts))).join("")
    + sim.one_of(["", "", "long".repeat(9)])
}

test "riders are listed just as the CSV library would list them" (count: u8) {
  usual = any_month(1 + count % 20)
  riders = riders_of(usual).map(rider => Rider { ..rider, name: any_name() })
  month = ridership_of(usual.month, ["adult", "student", any_name()], riders)
  columns = List.filled_by(2, _ => any_policy())
  by_policy = columns.map(policy => lanes.tariffs(month, policy))
  lines = rider_lines(month, 0, by_policy, proof_only(columns))
  expect concat([rider_heading(columns), lines]) == plain_rider_csv(month, columns).bytes
}
