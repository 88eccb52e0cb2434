// Lays results out as text.
import unicode { Align }
import ./fares { Charge, Reason, Trip }
import ./policies { Money, Policy }
import ./ridership { Rider, Ridership }

fn money(cents: Int) -> Text { Money.units(cents).text().with_commas() }

table weekday_name(days_since_monday: Int) -> Str {
  0    => "Mon"
  1    => "Tue"
  2    => "Wed"
  3    => "Thu"
  4    => "Fri"
  5    => "Sat"
  else => "Sun"
}

table note(reason: Reason) -> Str {
  :full_fare  => ""
  :transfer   => "transfer"
  :daily_cap  => "daily cap"
  :weekly_cap => "weekly cap"
}

fn trip_cells(month: Ridership, trip: Trip) -> List<Text> {
  minute = Int(trip.minute) % fares.minutes_per_day
  [
    "{weekday_name(trip.day() % 7)} {month.date(trip.day())}",
    "{(minute / 60).zero_pad(2)}:{(minute % 60).zero_pad(2)}",
    "{trip.from_zone} to {trip.to_zone}",
  ]
}

// Lists what a rider pays for each trip under each policy, and why, with a total for each week.
pub fn worked_example(month: Ridership, rider: Rider, columns: [Policy]) -> Text {
  group = month.groups[rider.group]
  replays = columns.map(policy => fares.replay(rider.trips, policy.tariff(group)))

  var heading: List<Text> = ["Day", "Time", "Zones"]
  var alignments: List<Align> = [:left, :left, :left]
  for policy in columns {
    heading.append([policy.name, ""])
    alignments.extend([:right, :left])
  }

  var rows: List<List<Text>> = [heading]
  var week_start = 0
  for at, trip in rider.trips {
    var row = trip_cells(month, trip)
    for charges in replays {
      row.append([money(charges[at].paid), note(charges[at].reason)])
    }

    rows.push(row)

    if rider.trips.get(at + 1)?.week() != trip.week() {
      rows.push(total_row("Week", replays, week_start, at + 1))
      week_start = at + 1
    }
  }

  rows.push(total_row("Month", replays, 0, rider.trips.size))
  unicode.format_table(rows, alignments)
}

fn total_row(period: Str, replays: [List<Charge>], from: Int, to: Int) -> List<Text> {
  var row: List<Text> = ["  {period} total", "", ""]
  for charges in replays {
    row.append([money(charges[from..to].sum(charge => charge.paid)), ""])
  }

  row
}
