fn invented(patterns: Str, seed: Int = 1) -> Text {
  var text = ""
  plan = parse("\{\"month\": \"2027-02\", \"patterns\": [{patterns}]}")
  invent(plan, seed, piece => text.add(piece))
  text
}

fn read_back(text: Str) -> ridership.Ridership {
  var reader = ridership.Reader()
  for line in text.lines() { reader.add_line(line) }
  reader.finish()
}

const weekly = `
  {"name": "Sun, late", "group": "adult", "riders": 1, "outings": [{"days": ["sun"], "trips": [
    {"at": "23:59", "from_zone": 2, "to_zone": 1}, {"at": "09:05", "from_zone": 1, "to_zone": 2}
  ]}]}
  `

const irregular = `
  {"name": "a", "group": "adult", "riders": 100, "outings": [{
    "days": ["mon", "tue"], "chance_percent": 25, "spread_minutes": 3,
    "trips": [{"at": "08:00", "from_zone": 1, "to_zone": 2}, {"at": "08:30", "from_zone": 2, "to_zone": 2}]
  }]}
  `

test "a pattern with no chance in it gives exactly its trips, in order" {
  var expected = "rider,group,time,from_zone,to_zone\n"
  for day in ["07", "14", "21", "28"] {
    expected.add("\"Sun, late-1\",adult,2027-02-{day}T09:05,1,2\n")
    expected.add("\"Sun, late-1\",adult,2027-02-{day}T23:59,2,1\n")
  }

  expect invented(weekly) == expected
}

test "an outing keeps to its days, its chance and its spread, and moves as one" {
  month = read_back(invented(irregular))
  expect 320 < month.trip_count() < 480  // A quarter of 100 riders' 16 trips is 400.

  var starts = Set<Int>()
  for rider in month.riders {
    for pair in rider.trips.chunks(2) {
      expect pair[0].day() % 7 < 2 and pair[1].minute == pair[0].minute + 30
      _ = starts.add(Int(pair[0].minute) % 1440)
    }
  }

  expect starts == Set.of([480, 481, 482, 483])
}

test "the seed decides the trips" {
  expect invented(irregular, 7) == invented(irregular, 7)
  expect invented(irregular, 7) != invented(irregular, 8)
}

test "a trip that's delayed past the month's end is left out" {
  late = weekly.replace(`"days"`, `"spread_minutes": 600, "days"`)
  expect read_back(invented(late)).trip_count() == 7
}

test "a mistake in a pattern is refused" {
  patterns = each(
    "{weekly}, {weekly}",
    weekly.replace("23:59", "24:00"),
    weekly.replace("09:05", "9:05"),
    weekly.replace("09:05", "9:005"),
    weekly.replace("sun", "sunday"),
    weekly.replace("\"riders\": 1", "\"riders\": -1"),
  )

  expect invented(patterns) fails json.Error { .. }
}
