import ./fares { Trip }
import ./ridership { clock_time }
import ./rows { header }
import ./samples { read_lines, riders_of, salt }

// Returns what's wrong with a line that follows a good one.
fn problem_with(line: [u8]) -> Problem? {
  var reader = Reader(salt)
  reader.add_line(header)
  reader.add_line("ann,adult,2027-02-01T08:00,1,2")
  reader.add_line(line) catch e {
    expect e.line_number == 3
    return e.problem
  }

  none
}

test "trips are gathered by rider and put in order, with ties as in the file" {
  month = read_lines([
    header,
    "bo,student,2027-03-02T09:00,3,1",
    "ann,adult,2027-03-01 08:30,1,2",
    "",
    "bo,student,2027-03-01T00:00,255,0",
    "bo,student,2027-03-02T09:00,1,1",
    "cy,student,2027-03-31T23:59,1,1",
  ])

  expect month.groups == ["student", "adult"] and month.trip_count() == 5
  expect riders_of(month).map(rider => "{rider.name} {rider.group}") == ["bo 0", "ann 1", "cy 0"]
  expect month.rider(0).trips == [
    Trip { minute: 0, from_zone: 255, to_zone: 0 },
    Trip { minute: 1980, from_zone: 3, to_zone: 1 },
    Trip { minute: 1980, from_zone: 1, to_zone: 1 },
  ]
}

test "every day of the year keeps its date, and weeks start on Monday" {
  year = each(2027, 2028)
  first = time.Date.of(year, 1, 1) else panic("that's a date")
  last = time.Date.of(year, 12, 31) else panic("that's a date")
  for date in first.through(last) {
    month = read_lines([header, "a,b,{date}T23:59,1,1"])
    trip = month.rider(0).trips[0]
    expect month.date(trip.day()) == date and month.date(trip.week() * 7) == date.monday()
  }
}

test "quoted cells are read as CSV" {
  month = read_lines([
    `"rider","group","time","from_zone","to_zone"`,
    `"Lee, ""Al""",adult,2027-03-01T08:00,1,2`,
    `"bo","adult","2027-03-01T08:00","1","2"`,
    `bo,adult,2027-03-01T09:00,1,2`,
  ])

  expect riders_of(month).map(rider => "{rider.name}: {rider.trips.size}")
    == [`Lee, "Al": 1`, "bo: 2"]
}

test "a mistake is refused, with its line" {
  expect problem_with("ann,adult,2027-02-28T23:59,1,2") is none
  expect problem_with("ann,adult,2027-02-01T08:00,1") == :bad_cell_count
  expect problem_with("ann,adult,2027-02-01T08:00,1,2,") == :bad_cell_count
  expect problem_with(`"ann,adult,2027-02-01T08:00,1,2`) == :bad_quotes
  expect problem_with("ann,child,2027-02-01T08:00,1,2") == :second_group
  expect problem_with("bo,adult ,2027-02-01T08:00,1,2") == :bad_name
  expect problem_with(",adult,2027-02-01T08:00,1,2") == :bad_name
  expect problem_with(concat([[u8(0xff)], ",adult,2027-02-01T08:00,1,2"])) == :not_utf8
  expect problem_with("ann,adult,2027-03-01T08:00,1,2") == :second_month
  for when in ["02-29T08:00", "02-00T08:00", "02-01T24:00", "02-01T08:60", "02-01T8:000", "02-01"] {
    expect problem_with("ann,adult,2027-{when},1,2") == :bad_time
  }

  expect problem_with("ann,adult,2027-02-01-08:00,1,2") == :bad_time
  expect problem_with("ann,adult,2027-02-01T08.00,1,2") == :bad_time
  for zone in ["256", "-1", "", "A"] {
    expect problem_with("ann,adult,2027-02-01T08:00,1,{zone}") == :bad_zone
  }
}

test "a byte-order mark where two files were joined doesn't make a second rider" {
  expect problem_with("\u{feff}ann,adult,2027-02-01T09:00,1,2") == :bad_name
}

// Returns the file's month, or the number of the line that's refused.
fn month_or_line(dates: [Str]) -> Text {
  var reader = Reader(salt)
  reader.add_line(header)
  for date in dates {
    reader.add_line("al,a,{date}T00:00,1,1") catch e { return "line {e.line_number}" }
  }

  "{reader.finish().month.month}"
}

test "the month is the latest trip's, and the first line that can't go with the rest is refused" {
  expect month_or_line(["2027-03-29", "2027-03-31"]) == "2027-03"
  expect month_or_line(["2027-03-29", "2027-04-30", "2027-03-31"]) == "2027-04"
  expect month_or_line(["2027-03-30", "2027-03-28", "2027-04-01", "2027-04-02"]) == "line 4"
  expect month_or_line(["2027-03-30", "2027-04-01", "2027-03-28"]) == "line 4"
  expect month_or_line(["2027-03-30", "2027-04-30", "2027-05-01"]) == "line 4"
  expect month_or_line(["2027-02-28", "2027-03-01"]) == "line 3"
  expect month_or_line(["0000-01-01", "9999-12-31"]) == "line 3"
}

test "those with only lead-in trips are left out, and the rest keep their first lines' order" {
  month = read_lines([
    header,
    "ed,visitor,2027-03-31T23:59,1,1",
    "gone,student,2027-03-29T08:00,1,1",
    "bo,adult,2027-03-29T08:00,1,1",
    "cy,student,2027-04-01T00:00,1,1",
    "bo,adult,2027-04-02T08:00,1,1",
  ])

  expect month.groups == ["student", "adult"] and month.trip_count() == 2
  expect riders_of(month).map(rider => "{rider.name} {rider.group}") == ["bo 1", "cy 0"]
}

test "a file needs its header and a trip" {
  expect read_lines(["a,b,2027-03-01T08:00,1,2"]) fails BadLine { problem: :bad_header, .. }
  expect read_lines([header]) fails NoTrips {}
  expect read_lines([]) fails NoTrips {}
}

test "a damaged first trip is read or refused, and never panics" (position: u8, byte: u8) {
  var line = copy "ann,adult,2027-02-01T08:00,1,2".bytes
  line[Int(position) % line.size] = byte
  var reader = Reader(salt)
  reader.add_line(header)
  reader.add_line(line) catch _ { return }
  expect reader.finish().month.trip_count() == 1
}

test "the calendar's first and last months can be read" {
  date = each("0000-01-01", "0001-01-01", "9999-12-31")
  month = read_lines([header, "a,b,{date}T08:00,1,1"])
  expect "{month.date(month.rider(0).trips[0].day())}" == date
}

type Traveler = al | bo | ali
type SmallZone = Int where 0 <= it <= 12
data Line { rider: Traveler, minute: u8, from: SmallZone, to: SmallZone, is_quoted: Bool }

fn read_generated(lines: [Line], quotes_all: Bool) -> TripFile {
  var reader = Reader(salt)
  reader.add_line(header)
  reader.add_line("al,adult,2027-03-01T00:00,1,1")
  for line in lines {
    name = if quotes_all or line.is_quoted { "\"{line.rider.name}\"" } else { "{line.rider.name}" }
    reader.add_line("{name},adult,2027-03-09T{clock_time(line.minute)},{line.from},{line.to}")
  }

  reader.finish()
}

test "the shortcuts read a file just as the CSV library does" (lines: List<Line>) {
  expect read_generated(lines, false) == read_generated(lines, true)
}

test "a quoted line between two of one rider's doesn't take the second" {
  when = "2027-03-01T08:00"
  month = read_lines([header, "al,a,{when},1,1", "\"bo\",a,{when},1,1", "al,a,{when},1,1"])
  expect riders_of(month).map(rider => rider.trips.size) == [2, 1]
}
