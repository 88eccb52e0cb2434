// The plain way to read a trips file, a line at a time into a list for each rider, and generated
// files to compare the fast way with it on.
import sim
import time { Date, YearMonth }
import ./fares { Trip }
import ./names { Name }
import ./reader { BadLine, NoTrips, TripFile }
import ./ridership { Rider }
import ./rows { Calendar, Problem }
import ./samples

pub type Outcome = read(TripFile) | bad_line(BadLine) | no_trips

pub fn outcome(read_file: fn() -> TripFile fails BadLine | NoTrips) -> Outcome {
  Outcome.read(read_file()) catch e {
    match e {
      BadLine(line) => :bad_line(line)
      NoTrips(_) => :no_trips
    }
  }
}

// Until the month is known, a trip has its date, and its minute counts from that day's start.
type PlainReader {
  dates: List<Date> = [],
  groups: List<Name> = [],
  riders: Map<Name, (Name, List<(Date, Trip)>)> = Map(),
}

fn first_monday(month: YearMonth) -> Int {
  month.first_day().day_number() + 1 - month.first_day().weekday()
}

// The month is that of the latest trip.
fn PlainReader.month(self) -> YearMonth? { (try @dates.max()).year_month() }

fn PlainReader.add(edit self, cells: rows.Cells) {
  date = Date.parse(cells.when.first_items(10)) else fail Problem.bad_time
  minute = Calendar(date.year_month()).minute(cells.when) % 1440
  @dates.push_unique(date)
  monday = first_monday(@month() else panic("there's a trip"))
  if @dates.any(each => each.day_number() < monday) { fail Problem.second_month }

  trip = Trip { minute, from_zone: rows.parse_zone(cells.from), to_zone: rows.parse_zone(cells.to) }
  name = rows.parse_name(cells.rider)
  if not @riders.has(name) {
    group = rows.parse_name(cells.group)
    @groups.push_unique(group)
    @riders[name] = (group, [])
  }

  edit rider = @riders.get(name) else panic("it was just added")
  if rider.0.bytes != cells.group { fail Problem.second_group }
  rider.1.push((date, trip))
}

pub fn read_plainly(text: [u8]) -> TripFile {
  var plain = PlainReader {}, has_header = false
  for at, line in text.lines() {
    if line.is_empty() { continue }
    {
      if has_header {
        rows.with_cells(line, cells => plain.add(cells))
      } else {
        rows.check_header(line, at + 1)
      }
    } catch problem {
      fail BadLine { line_number: at + 1, problem }
    }

    has_header = true
  }

  month = plain.month() else fail NoTrips {}
  uncounted_trips =
    plain.riders.values().sum(rider => rider.1.count(((date, _)) => date < month.first_day()))
  plain.riders.retain((_, rider) => rider.1.any(((date, _)) => date.year_month() == month))
  groups = plain.groups.filter(group => plain.riders.any((_, rider) => rider.0 == group))
  ridden = samples.ridership_of(month, groups, plain.riders.map((name, rider) => {
    trips = rider.1.map(((date, trip)) => Trip {
      ..trip,
      minute: u16((date.day_number() - first_monday(month)) * 1440 + trip.minute),
    })

    group = groups.find(rider.0) else panic("it has a rider")
    Rider { name, group, trips: trips.sorted_by(trip => trip.minute) }
  }))

  TripFile { month: ridden, uncounted_trips }
}

// Some of these begin with others, and they end on both sides of a slot's size and a hash's stride.
fn label(rider: Int) -> Text {
  name = match rider % 8 {
    0 => "\"Lee, {rider}\""
    1 => "Zoë {rider}"
    2 | 3 => "r".repeat(20 + rider / 2)
    else => "r{rider / 4}{"0".repeat(rider % 4)}"
  }

  "{name},{["adult", "adults", "\"a,b\""][rider % 3]}"
}

fn any_line(rider: Int, dates: [Str]) -> Text {
  zone = sim.one_of(["1", "0", "9", "1", "10", "255", "007", "0001", "\"3\""])
  when = "{sim.one_of(dates)}{sim.one_of(["T", "T", " "])}"
    + sim.one_of(["08:00", "08:07", "08:08", "00:00", "23:59"])
  ending = sim.one_of(["\n", "\n", "\n", "\n", "\r\n", "\n\n", "\n\r\n"])
  zones = if Sim.below(2) == 0 { "{zone},{Sim.below(10)}" } else { "{Sim.below(10)},{zone}" }
  "{label(rider)},{when},{zones}{ending}"
}

// The dates for a file's trips. The first is that of its first trip.
fn any_dates() -> List<Str> {
  match Sim.below(8) {
    0 | 1 => ["2027-02-01", "2027-02-09", "2027-02-28"]  // There's no lead-in.
    2 => ["2027-04-30", "2027-03-29", "2027-03-31", "2027-04-01"]
    3 => ["2027-03-31", "2027-03-29", "2027-03-30", "2027-04-01", "2027-04-30"]
    4 => ["2026-12-28", "2026-12-31", "2027-01-31"]
    5 => ["2028-02-29", "2028-02-28", "2028-02-28", "2028-02-29", "2028-03-01"]
    6 => ["2027-03-30", "2027-03-28", "2027-03-31", "2027-04-01"]  // These don't all go together.
    else => ["2027-04-26", "2027-03-29", "2027-04-30", "2027-05-01"]  // Nor do these.
  }
}

// A header and a trip, and then up to 120 more, in runs. Half of the files are then damaged.
pub fn any_file() -> List<u8> {
  dates = any_dates()
  var text = concat([rows.header, "\nr1,adults,{dates[0]}T08:00,1,1\n"])
  start = text.size
  riders = sim.one_of([3, 40])
  runs = sim.one_of([0, 3, 40])

  // The last date is held back for a while, so that the month may change anywhere in the file.
  held_back = sim.one_of([0, Sim.below(runs + 1)])
  for run in 0..runs {
    rider = Sim.below(riders)
    usable = dates[..dates.size - Int(run < held_back)]
    for _ in 0..sim.one_of([1, 1, 3]) { text.extend(any_line(rider, usable)) }
  }

  if text.size == start { return text }
  for _ in 0..sim.one_of([0, 0, 1, 2]) {
    text[start + Sim.below(text.size - start)] =
      sim.one_of([0, '\n', '\r', '"', ',', ' ', '/', '3', '6', ':', 's', 'T', 0xb1, 0xff])
  }

  text.truncate(text.size - sim.one_of([0, 0, 0, 1]))
  text
}
