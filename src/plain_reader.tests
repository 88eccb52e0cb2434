// The plain way to read a trips file, a line at a time into a list for each rider, and generated
// files to compare the fast way with it on.
import sim
import time { YearMonth }
import ./fares { Trip }
import ./names { Name }
import ./reader { BadLine, NoTrips }
import ./ridership { Rider, Ridership }
import ./rows { Calendar, Problem }
import ./samples

pub type Outcome = read(Ridership) | bad_line(BadLine) | no_trips

pub fn outcome(read_file: fn() -> Ridership fails BadLine | NoTrips) -> Outcome {
  Outcome.read(read_file()) catch e {
    match e {
      BadLine(line) => :bad_line(line)
      NoTrips(_) => :no_trips
    }
  }
}

type PlainReader {
  calendar: Calendar? = none,
  groups: List<Name> = [],
  riders: Map<Name, (Size, List<Trip>)> = Map(),
}

fn PlainReader.add(edit self, cells: rows.Cells) {
  calendar =
    @calendar else Calendar(YearMonth.parse(cells.when.first_items(7)) else fail Problem.bad_time)
  trip = cells.trip(calendar)
  @calendar = calendar
  name = rows.parse_name(cells.rider)
  if not @riders.has(name) {
    group = rows.parse_name(cells.group)
    @groups.push_unique(group)
    @riders[name] = (@groups.find(group) else panic("it was just added"), [])
  }

  edit rider = @riders.get(name) else panic("it was just added")
  if @groups[rider.0].bytes != cells.group { fail Problem.second_group }
  rider.1.push(trip)
}

pub fn read_plainly(text: [u8]) -> Ridership {
  var plain = PlainReader {}, has_header = false
  for at, line in text.lines() {
    if line.is_empty() { continue }
    {
      if has_header {
        rows.with_cells(line, cells => plain.add(cells))
      } else {
        rows.check_header(line, at + 1)
      }
    } catch problem {
      fail BadLine { line_number: at + 1, problem }
    }

    has_header = true
  }

  month = plain.calendar?.month else fail NoTrips {}
  samples.ridership_of(month, plain.groups, plain.riders.map((name, rider) => Rider {
    name,
    group: rider.0,
    trips: rider.1.sorted_by(trip => trip.minute),
  }))
}

// Some of these begin with others, and they end on both sides of a slot's size and a hash's stride.
fn label(rider: Int) -> Text {
  name = match rider % 8 {
    0 => "\"Lee, {rider}\""
    1 => "Zoë {rider}"
    2 | 3 => "r".repeat(20 + rider / 2)
    else => "r{rider / 4}{"0".repeat(rider % 4)}"
  }

  "{name},{["adult", "adults", "\"a,b\""][rider % 3]}"
}

fn any_line(rider: Int) -> Text {
  zone = sim.one_of(["1", "0", "9", "1", "10", "255", "007", "0001", "\"3\""])
  when = "{sim.one_of(["01", "09", "28"])}{sim.one_of(["T", "T", " "])}"
    + sim.one_of(["08:00", "08:07", "08:08", "00:00", "23:59"])
  ending = sim.one_of(["\n", "\n", "\n", "\n", "\r\n", "\n\n", "\n\r\n"])
  zones = if Sim.below(2) == 0 { "{zone},{Sim.below(10)}" } else { "{Sim.below(10)},{zone}" }
  "{label(rider)},2027-02-{when},{zones}{ending}"
}

// A header and a trip, and then up to 120 more, in runs. Half of the files are then damaged.
pub fn any_file() -> List<u8> {
  var text = concat([rows.header, "\nr1,adults,2027-02-01T08:00,1,1\n"])
  start = text.size
  riders = sim.one_of([3, 40])
  for _ in 0..sim.one_of([0, 3, 40]) {
    rider = Sim.below(riders)
    for _ in 0..sim.one_of([1, 1, 3]) { text.extend(any_line(rider)) }
  }

  if text.size == start { return text }
  for _ in 0..sim.one_of([0, 0, 1, 2]) {
    text[start + Sim.below(text.size - start)] =
      sim.one_of([0, '\n', '\r', '"', ',', ' ', '/', '3', '6', ':', 's', 'T', 0xb1, 0xff])
  }

  text.truncate(text.size - sim.one_of([0, 0, 0, 1]))
  text
}
