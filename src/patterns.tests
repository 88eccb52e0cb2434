import sim
import ./rows
import ./samples { read_lines, riders_of }

// The plain way to invent a month: one pass over the riders, and a cell at a time.
fn plain_csv(plan: Plan, seed: Int) -> Text {
  dates = plan.month.first_day().monday().through(plan.month.last_day())
  var rngs = [random.new(seed), random.stream(seed, 1)]
  var out = csv.Writer.for_programs(',', line_ending: :lf)
  for pattern in plan.patterns {
    for number in 1..=pattern.riders {
      for (minute, leg) in plain_rides(pattern, dates, edit rngs) {
        out.write_cell("{pattern.name}-{number}")
        out.write_cell(pattern.group)
        out.write_cell("{dates[minute / minutes_per_day]}T{ridership.clock_time(minute)}")
        out.write_cell("{leg.from_zone}")
        out.write_cell("{leg.to_zone}")
        out.end_row()
      }
    }
  }

  out.take_text()
}

// The second generator is for the days before the month.
fn plain_rides(
  pattern: Pattern,
  dates: [time.Date],
  edit rngs: [random.Rng; 2],
) -> List<(Int, Leg)> {
  var rides = List<(Int, Leg)>()
  for day, date in dates {
    weekday = Weekday.all[date.weekday() - 1]
    edit rng = rngs[Int(date.month != dates[dates.size - 1].month)]
    for outing in pattern.outings {
      if not outing.days.has(weekday) or rng.below(100) >= outing.chance_percent { continue }
      var start = day * minutes_per_day + rng.between(0, outing.spread_minutes)
      for n, leg in outing.trips {
        if n > 0 and leg.at < outing.trips[n - 1].at { start += minutes_per_day }
        minute = start + (minute_of_day(leg.at) else panic("a ClockTime is valid"))
        if minute < dates.size * minutes_per_day { rides.push((minute, leg)) }
      }
    }
  }

  rides.sorted_by(ride => ride.0)
}

fn batched_csv(plan: Plan, seed: Int, batch_trips: Size) -> Text {
  timetable = Timetable(plan)
  var progress = Progress(seed), bytes = List<u8>()
  while timetable.next_batch(edit progress, batch_trips) is some(batch) {
    bytes.append(timetable.csv(batch))
  }

  bytes.into_text() else panic("the CSV is text")
}

fn invented(patterns: Str, seed: Int = 1, month: Str = "2027-02") -> Text {
  plan = parse("\{\"month\": \"{month}\", \"patterns\": [{patterns}]}")
  "{rows.header}\n{batched_csv(plan, seed, 100)}"
}

fn read_back(text: Str) -> ridership.Ridership { read_lines(text.lines()) }

const weekly = `
  {"name": "Sun, late", "group": "adult", "riders": 1, "outings": [
    {"days": ["sun"], "trips": [{"at": "23:59", "from_zone": 2, "to_zone": 1}]},
    {"days": ["sun"], "trips": [{"at": "09:05", "from_zone": 1, "to_zone": 2}]}
  ]}
  `

const irregular = `
  {"name": "a", "group": "adult", "riders": 100, "outings": [{
    "days": ["mon", "tue"], "chance_percent": 25, "spread_minutes": 3,
    "trips": [{"at": "08:00", "from_zone": 1, "to_zone": 2}, {"at": "08:30", "from_zone": 2, "to_zone": 2}]
  }]}
  `

test "a pattern with no chance in it gives exactly its trips, in order" {
  var expected = "rider,group,time,from_zone,to_zone\n"
  for day in ["07", "14", "21", "28"] {
    expected.add("\"Sun, late-1\",adult,2027-02-{day}T09:05,1,2\n")
    expected.add("\"Sun, late-1\",adult,2027-02-{day}T23:59,2,1\n")
  }

  expect invented(weekly) == expected
}

test "an outing keeps to its days, its chance and its spread, and moves as one" {
  month = read_back(invented(irregular))
  expect 320 < month.trip_count() < 480  // A quarter of 100 riders' 16 trips is 400.

  var starts = Set<Int>()
  for rider in riders_of(month) {
    for pair in rider.trips.chunks(2) {
      expect pair[0].day() % 7 < 2 and pair[1].minute == pair[0].minute + 30
      _ = starts.add(Int(pair[0].minute) % 1440)
    }
  }

  expect starts == Set.of([480, 481, 482, 483])
}

test "the seed decides the trips" {
  expect invented(irregular, 7) == invented(irregular, 7)
  expect invented(irregular, 7) != invented(irregular, 8)
}

test "a trip that's delayed past the month's end is left out" {
  late = weekly.replace(`"days"`, `"spread_minutes": 600, "days"`)
  expect read_back(invented(late)).trip_count() == 7
}

test "a ride home after midnight is on the next day" {
  night = `
    {"name": "n", "group": "adult", "riders": 1, "outings": [{"days": ["wed"], "trips": [
      {"at": "23:00", "from_zone": 1, "to_zone": 2}, {"at": "00:30", "from_zone": 2, "to_zone": 1}
    ]}]}
    `
  expect invented(night).lines()[1..3]
    == ["n-1,adult,2027-02-03T23:00,1,2", "n-1,adult,2027-02-04T00:30,2,1"]

  // February ends on a Sunday, so its last ride home is left out.
  expect read_back(invented(night.replace("wed", "sun"))).trip_count() == 7
}

test "the lead-in has trips too, and an outing may run from it into the month" {
  nights = `
    {"name": "night", "group": "adult", "riders": 1, "outings": [
      {"days": ["mon"], "trips": [
        {"at": "23:00", "from_zone": 1, "to_zone": 2},
        {"at": "00:30", "from_zone": 2, "to_zone": 3},
        {"at": "00:30", "from_zone": 3, "to_zone": 1}
      ]},
      {"days": ["wed"], "trips": [
        {"at": "22:00", "from_zone": 4, "to_zone": 5}, {"at": "06:00", "from_zone": 5, "to_zone": 4}
      ]}
    ]}
    `
  var endings = List<Text>()
  for monday in ["05-31", "06-07", "06-14", "06-21", "06-28"] {
    start = time.Date.parse("2027-{monday}") else panic("that's a date")
    days = start.through(start.plus_days(3) else panic("that's a date"))
    endings.append(["{days[0]}T23:00,1,2", "{days[1]}T00:30,2,3", "{days[1]}T00:30,3,1"])
    endings.append(["{days[2]}T22:00,4,5", "{days[3]}T06:00,5,4"])
  }

  expect endings.pop() == "2027-07-01T06:00,5,4"
  expect invented(nights, month: "2027-06")
    == "{rows.header}\n" + endings.map(ending => "night-1,adult,{ending}\n").join("")
}

test "a seed draws the month's own days as it did before there was a lead-in" {
  tuesdays = `
    {"name": "a", "group": "b", "riders": 2, "outings": [{
      "days": ["tue"], "chance_percent": 70, "spread_minutes": 59,
      "trips": [{"at": "08:00", "from_zone": 1, "to_zone": 2}]
    }]}
    `
  lines = invented(tuesdays, month: "2027-04").lines().map(line => Text(line))
  expect lines.any(line => line.contains("2027-03-30"))
  expect lines.filter(line => line.contains("2027-04-")) == [
    "a-1,b,2027-04-13T08:34,1,2",
    "a-1,b,2027-04-20T08:41,1,2",
    "a-1,b,2027-04-27T08:04,1,2",
    "a-2,b,2027-04-06T08:52,1,2",
    "a-2,b,2027-04-13T08:55,1,2",
  ]
}

test "a mistake in a pattern is refused" {
  patterns = each(
    "{weekly}, {weekly}",
    weekly.replace("23:59", "24:00"),
    weekly.replace("09:05", "9:05"),
    weekly.replace("09:05", "9:005"),
    weekly.replace("sun", "sunday"),
    weekly.replace("\"riders\": 1", "\"riders\": -1"),
  )

  expect invented(patterns) fails json.Error { .. }
}

fn any_outing() -> Outing {
  Outing {
    days: Weekday.all.filter(_ => Sim.below(4) == 0),
    chance_percent: sim.one_of([0, 50, 100]),
    spread_minutes: sim.one_of([0, 1, 90, 5000, 1 << 56]),
    trips: List.filled_by(Sim.below(4), _ => Leg {
      at: sim.one_of(["00:00", "08:30", "08:31", "23:59"]),
      from_zone: sim.one_of([0, 9, 10, 255]),
      to_zone: sim.one_of([1, 99, 100]),
    }),
  }
}

fn any_name() -> Text {
  sim.one_of(["a", "Lee, \"Al\"", "#é", "=1", "long".repeat(20)])
}

test "batches of any size give the plain version's CSV" (seed: Int, batch_trips: u8) {
  patterns = List.filled_by(Sim.below(4), n => Pattern {
    name: "{any_name()}{n}",
    group: any_name(),
    riders: sim.one_of([0, 1, 11]),
    outings: List.filled_by(Sim.below(3), _ => any_outing()),
  })

  month = time.YearMonth { year: sim.one_of([0, 2028, 9999]), month: 1 + Sim.below(12) }
  plan = Plan { month, patterns }
  expect batched_csv(plan, seed, batch_trips) == plain_csv(plan, seed)
}

test "an outing's trips are made as listed, each within a day of the last" (seed: Int) {
  legs = List.filled_by(1 + Sim.below(6), n => Leg {
    at: ridership.clock_time(sim.one_of([0, 30, 1380, 1439, Sim.below(1440)])),
    from_zone: u8(n),
    to_zone: 0,
  })

  outing = Outing { days: [:mon], spread_minutes: sim.one_of([0, 600]), trips: legs }
  pattern = Pattern { name: "a", group: "adult", riders: 1, outings: [copy outing] }
  plan = Plan { month: time.YearMonth { year: 2027, month: 2 }, patterns: [pattern] }
  trips = read_back("{rows.header}\n{batched_csv(plan, seed, 100)}").rider(0).trips
  expect trips.size == 4 * legs.size
  first = minute_of_day(legs[0].at) else panic("a ClockTime is valid")
  for week, made in trips.chunks(legs.size).list() {
    delay = Int(made[0].minute) - week * 7 * minutes_per_day - first
    expect 0 <= delay <= outing.spread_minutes
    for n, trip in made {
      expect trip.from_zone == n and ridership.clock_time(trip.minute - delay) == legs[n].at
      expect n == 0 or trip.minute - made[n - 1].minute < minutes_per_day
    }
  }
}
