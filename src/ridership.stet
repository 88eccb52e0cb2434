// A month of riders and their trips, read from CSV with one trip on each line.
import csv
import time { YearMonth }
import ./cohorts { Cohort, cohort_size }
import ./fares { Minute, Trip, Trips, Zone, minutes_per_day }
import ./names { Name }

pub const header = "rider,group,time,from_zone,to_zone"

// `group` is a position in the Ridership's groups.
pub data Rider { name: Name, group: Size, trips: Trips }

// Riders and groups are in the order in which the file first names them. Every cohort but the last
// is full.
pub data Ridership {
  month: YearMonth,
  groups: List<Name>,
  names: List<Name>,
  cohorts: List<Cohort>,
}
  where names.size == cohorts.sum(cohort => cohort.size()) and every cohort in cohorts {
    every group in cohort.groups { group < groups.size }
  }

pub fn Ridership.of(month: YearMonth, take groups: List<Name>, riders: [Rider]) -> Ridership {
  var packed = List<Cohort>()
  for members in riders.chunks(cohort_size) {
    var cohort = Cohort {}
    for rider in members {
      cohort.add_member(u32(rider.group), rider.trips.map(cohorts.pack))
    }

    packed.push(cohort)
  }

  Ridership { month, groups, names: riders.map(rider => rider.name), cohorts: packed }
}

pub fn Ridership.rider_count(self) -> Size { @names.size }
pub fn Ridership.trip_count(self) -> Int { @cohorts.sum(cohort => cohort.trips.size) }
pub fn Ridership.name(self, rider: Int) -> Str { @names[rider] }

pub fn Ridership.group(self, rider: Int) -> Size {
  @cohorts[rider / cohort_size].groups[rider % cohort_size]
}

pub fn Ridership.rider(self, at: Int) -> Rider {
  trips = @cohorts[at / cohort_size].trips_of(at % cohort_size)
  Rider { name: @name(at), group: @group(at), trips }
}

pub fn Ridership.find_rider(self, name: Str) -> Rider? {
  @rider(try @names.find_where(each => each == name))
}

// Returns the date of a day that's counted as `Trip.day` counts it.
pub fn Ridership.date(self, day: Int) -> time.Date {
  first = @month.first_day()
  first.plus_days(day - (first.weekday() - 1)) else panic("a trip's day is in its month")
}

// Returns the time of day, such as 08:30, that's so many minutes after some midnight.
pub fn clock_time(minutes: Int) -> Text {
  "{(minutes / 60 % 24).zero_pad(2)}:{(minutes % 60).zero_pad(2)}"
}

pub table Problem | message: Str {
  bad_header      | "the first line must be rider,group,time,from_zone,to_zone"
  not_utf8        | "the text isn't UTF-8"
  bad_quotes      | "a quote or a line break is out of place"
  bad_cell_count  | "expected five cells: rider,group,time,from_zone,to_zone"
  bad_name        | "a name can't be empty, have a space at either end or have a control character"
  second_group    | "an earlier line puts this rider in another group"
  bad_time        | "expected a real date and time, written like 2027-03-01T08:30"
  second_month    | "this trip isn't in the same month as the first one"
  bad_zone        | "a zone must be a number from 0 to 255"
}

pub data BadLine { line_number: Int, problem: Problem }
pub data NoTrips {}

// The month that the first trip fixed, with what's needed to read the others' times quickly.
data Calendar { month: YearMonth, prefix: List<u8>, days: Int, days_since_monday: Int }

fn Calendar.new(month: YearMonth) -> Calendar {
  Calendar {
    month,
    prefix: copy "{month}-".bytes,
    days: month.last_day().day,
    days_since_monday: month.first_day().weekday() - 1,
  }
}

fn two_digits(text: [u8], at: Size) -> Int? {
  [tens, ones] = text[at..at + 2] else return none
  if tens.is_digit() and ones.is_digit() { Int(tens - '0') * 10 + (ones - '0') } else { none }
}

// Reads 2027-03-01T08:30, or the same with a space for the T.
fn Calendar.minute(self, text: [u8]) -> Minute {
  if text.size != 16 or text[10] is not 'T' | ' ' or text[13] != ':' { fail Problem.bad_time }
  if not text.starts_with(@prefix) {
    fail if time.Date.parse(text[..10]) is none { Problem.bad_time } else { Problem.second_month }
  }

  day = two_digits(text, 8) else fail Problem.bad_time
  hour = two_digits(text, 11) else fail Problem.bad_time
  minute = two_digits(text, 14) else fail Problem.bad_time
  if day < 1 or day > @days or hour > 23 or minute > 59 { fail Problem.bad_time }
  u16((@days_since_monday + day - 1) * minutes_per_day + hour * 60 + minute)
}

fn parse_zone(text: [u8]) -> Zone {
  number = text.parse_digits(10) else fail Problem.bad_zone
  u8.of(number) else fail Problem.bad_zone
}

fn parse_name(bytes: [u8]) -> Name {
  text = bytes.utf8() else fail Problem.not_utf8
  if not names.is_name(text) { fail Problem.bad_name }
  Text(text)
}

// A rider whose trips aren't in order yet.
data Draft { name: Name, group: Size, trips: List<Trip> = [] }

// Takes a file a line at a time, so that only the trips stay in memory, at four bytes each.
pub type Reader {
  line_number: Int = 0,
  has_header: Bool = false,
  calendar: Calendar? = none,
  groups: List<Name> = [],
  group_positions: Map<List<u8>, Size> = Map(),
  riders: List<Draft> = [],
  rider_positions: Map<List<u8>, Size> = Map(),
  last_rider: Size = 0,
  last_names: List<u8> = [],  // How the last line began, as in "ann,adult,", unless it had quotes.
}

pub fn Reader.new() -> Reader { Reader {} }

pub fn Reader.add_line(edit self, line: [u8]) {
  @line_number += 1
  if line.is_empty() { return }
  {
    if @add_usual_line(line) { return }
    @last_names.clear()
    if @has_header and not line.has('"') { @add_plain_line(line) } else { @add_csv_line(line) }
  } catch problem {
    fail BadLine { line_number: @line_number, problem }
  }
}

// The usual line has the same rider as the one before, and zones of one digit, so each cell's place
// is known. Returns false, having done nothing, for any other line.
fn Reader.add_usual_line(edit self, line: [u8]) -> Bool {
  start = @last_names.size
  if start == 0 or line.size != start + 20 or line[..start] != @last_names { return false }
  [',', from, ',', to] = line[start + 16..] else return false
  if not from.is_digit() or not to.is_digit() { return false }

  calendar = @calendar else panic("the last line had a trip")
  trip = Trip {
    minute: calendar.minute(line[start..start + 16]),
    from_zone: from - '0',
    to_zone: to - '0',
  }

  @riders[@last_rider].trips.push(trip)
  true
}

// A line with no quotes has cells that can be read where they are.
fn Reader.add_plain_line(edit self, line: [u8]) {
  (rider, some(after_rider)) = line.cut(',') else fail Problem.bad_cell_count
  (group, some(after_group)) = after_rider.cut(',') else fail Problem.bad_cell_count
  (when, some(zones)) = after_group.cut(',') else fail Problem.bad_cell_count
  (from, some(to)) = zones.cut(',') else fail Problem.bad_cell_count
  if to.has(',') { fail Problem.bad_cell_count }
  @add_trip(rider, group, when, from, to)
  @last_names.extend(line[..line.size - after_group.size])
}

// No valid cell has a line break in it, so each line is a whole row.
fn Reader.add_csv_line(edit self, line: [u8]) {
  text = line.utf8() else fail Problem.not_utf8
  rows = csv.rows(text, ',') catch _ { fail Problem.bad_quotes }
  [cells] = rows else fail Problem.bad_cell_count
  if @has_header {
    [rider, group, when, from, to] = cells else fail Problem.bad_cell_count
    @add_trip(rider, group, when, from, to)
  } else {
    if cells.size != 5 or cells.join(",") != header { fail Problem.bad_header }
    @has_header = true
  }
}

fn Reader.add_trip(edit self, rider: [u8], group: [u8], when: [u8], from: [u8], to: [u8]) {
  if @calendar is none {
    @calendar = Calendar(YearMonth.parse(when.first_items(7)) else fail Problem.bad_time)
  }

  calendar = @calendar else panic("it was just set")
  trip = Trip {
    minute: calendar.minute(when),
    from_zone: parse_zone(from),
    to_zone: parse_zone(to),
  }

  @last_rider = @rider_positions.get(rider) else @add_rider(rider, group)
  edit draft = @riders[@last_rider]
  if @groups[draft.group].bytes != group { fail Problem.second_group }
  draft.trips.push(trip)
}

fn Reader.add_rider(edit self, name: [u8], group: [u8]) -> Size {
  draft = Draft {
    name: parse_name(name),
    group: @group_positions.get(group) else @add_group(group),
  }

  @rider_positions[copy name] = @riders.size
  @riders.push(draft)
  @riders.size - 1
}

fn Reader.add_group(edit self, name: [u8]) -> Size {
  @groups.push(parse_name(name))
  @group_positions[copy name] = @groups.size - 1
  @groups.size - 1
}

// A rider's trips in the same minute stay in the file's order.
pub fn Reader.finish(take self) -> Ridership {
  month = @calendar?.month else fail NoTrips {}
  var riders = List<Rider>()
  for draft in take @riders {
    var trips = take draft.trips
    trips.sort_by(trip => trip.minute)
    riders.push(Rider { name: take draft.name, group: draft.group, trips })
  }

  Ridership.of(month, take @groups, riders)
}
