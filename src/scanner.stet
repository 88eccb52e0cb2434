// Reads a piece of a trips file, on any core. It only says whether the piece has a mistake, and
// leaves it to `Reader.add_line` to say what and where.
import hint
import masks
import ./cohorts { PackedTrip }
import ./directory { Directory }
import ./fares { minutes_per_day }
import ./labels { Labels }
import ./rows { Calendar, Problem }

// Trips by riders who were in the directory, in the file's order. `riders` has each trip's rider.
pub data Known { riders: List<u32> = [], trips: List<PackedTrip> = [] }

// Consecutive lines of a rider who wasn't in the directory. Their trips are in order of time.
pub data Stranger { hashed: u64, start: Size, end: Size }

// `labels` has a label for each run. The names are valid, but a rider may have several runs.
pub data Strangers {
  labels: Labels = Labels(),
  runs: List<Stranger> = [],
  trips: List<PackedTrip> = [],
}

// `runs` counts the runs of one rider's lines, whoever the rider was.
pub data Batch { lines: Size, runs: Size, known: Known, strangers: Strangers }

// Consecutive lines with the same label. If `label_size` is 0, the label isn't in the text as it
// stands, and `at` is its position in the scan's `odd_labels`.
data Run {
  at: Size = 0,
  name_size: Size = 0,
  label_size: Size = 0,
  hashed: u64 = 0,
  end: Size = 0,  // how many trips have been read, with this run's
  guess: Int = -1,
}

// Each trip's cells, to be decoded together in vectors. A time is the 8 bytes after its month, as
// in "01T08:30", and `zones` has the first zone in its second byte and the last in its fourth.
type Cells { times: List<u64> = [], zones: List<u32> = [] }

// Enough for any load that reading a line makes, from its start or from its label's end.
const margin = 32

// Returns a zone of up to three digits and where it ends.
inline fn zone_at(text: [u8], start: Size) -> (u32, Size)? {
  var zone: u32 = 0, at = start
  while at < start + 3 and text[at].is_digit() {
    zone = zone * 10 + u32(text[at] - '0')
    at += 1
  }

  if at > start and zone <= 255 { (zone, at) } else { none }
}

// Reads what follows a label, if it's written in the usual way, and returns where the next line
// starts. `month` is how a time has to start.
inline fn Cells.read_trip(edit self, text: [u8], at: Size, month: u64) -> Size? {
  require at + margin <= text.size

  if text.load_le64(at) != month { return none }

  // This leaves 0 for each separator of ",3,1\n", and each digit's value.
  var zones = (text.load_le64(at + 16) & 0xff_ffff_ffff) ^ 0x0a_302c_302c, next = at + 21
  if (zones | (zones + 0x7f_767f_767f)) & 0x80_8080_8080 != 0 {
    (from, comma) = try zone_at(text, at + 17)
    (to, end) = try zone_at(text, comma + 1)
    next = end + 1 + Int(text[end] == '\r')
    if text[at + 16] != ',' or text[comma] != ',' or text[next - 1] != '\n' { return none }
    zones = u64((from << 8) | (to << 24))
  }

  @times.push(text.load_le64(at + 8))
  @zones.push(u32(zones))
  next
}

// Returns the trips, or fails if any time is wrong.
simd fn Cells.decode(self, calendar: Calendar) -> List<PackedTrip> {
  require @zones.size == @times.size

  (days, skipped) = (u32(calendar.days), u32(calendar.days_since_monday))
  var trips = List.filled(@times.size, u32(0)), wrong: u32 = 0
  for at, time in @times {
    // These leave each digit's value, and 0 for the T of "01T0" and the colon of "8:30".
    front = u32.wrap(time) ^ 0x3054_3030
    back = u32.wrap(time >> 32) ^ 0x3030_3a30
    left = if (front >> 16) & 0xff == 'T' ^ ' ' { front & 0xff00_ffff } else { front }
    day = (left & 0xff) * 10 + ((left >> 8) & 0xff) -% 1
    hour = (left >> 24) * 10 + (back & 0xff)
    minute = ((back >> 16) & 0xff) * 10 + (back >> 24)
    wrong |= (left | (left +% 0x767f_7676) | back | (back +% 0x7676_7f76)) & 0x8080_8080
    wrong |= u32(Int((day >= days) | (hour > 23) | (minute > 59)))

    // Nothing wraps unless the time is wrong.
    since_monday = (day +% skipped) *% minutes_per_day +% hour * 60 +% minute
    trips[at] = (since_monday <<% 16) | (@zones[at] & 0xff00) | (@zones[at] >> 24)
  }

  if wrong != 0 { fail Problem.bad_time }
  trips
}

// Returns the sizes of the name and the label that start at `at`, unless they have quotes or the
// line ends first.
inline fn label_at(text: [u8], at: Size) -> (Size, Size)? {
  require at + margin <= text.size

  commas = masks.bitmask_x32(k => text[at + k] == ',')
  later_commas = commas & (commas -% 1)
  if later_commas == 0 { return long_label_at(text[at..]) }
  stops = masks.bitmask_x32(k => (text[at + k] == '\n') | (text[at + k] == '"'))
  if stops & (later_commas ^ (later_commas - 1)) != 0 { return none }
  (commas.trailing_zeros(), later_commas.trailing_zeros() + 1)
}

const cell_ends = ascii_set(",\"\n")

fn long_label_at(text: [u8]) -> (Size, Size)? {
  hint.no_inline()
  name_end = try text.find_in(cell_ends)
  group_end = name_end + 1 + try text[name_end + 1..].find_in(cell_ends)
  if text[name_end] == ',' and text[group_end] == ',' { (name_end, group_end + 1) } else { none }
}

// Reads the lines from `start` on that have its label, and returns where they end. Returns none,
// having read nothing, unless the first is written in the usual way.
inline fn Cells.read_run(
  edit self,
  text: [u8],
  start: Size,
  label_size: Size,
  month: u64,
) -> Size? {
  last_start = text.size - margin - label_size
  if start > last_start { return none }
  var at = try @read_trip(text, start + label_size, month)
  while at <= last_start and labels.same_start(text[start..], text[at..], label_size) {
    at = @read_trip(text, at + label_size, month) else break
  }

  at
}

// All that a scan has found, apart from the cells.
type Findings {
  odd_labels: Labels = Labels(),
  blank_lines: Size = 0,
  known_riders: List<u32> = [],
  strangers: Strangers = Strangers {},
}

// Reads any line that isn't blank.
fn Findings.read_odd_line(
  edit self,
  line: [u8],
  calendar: Calendar,
  salt: directory.Salt,
) -> (u64, u32, u64) {
  hint.no_inline()
  var found: (u64, u32, u64) = (0, 0, 0)
  rows.with_cells(line, cells => {
    trip = cells.trip(calendar)
    @odd_labels.add(cells.rider, cells.group)
    zones = (u32(trip.from_zone) << 8) | (u32(trip.to_zone) << 24)
    found = (cells.when.load_le64(8), zones, directory.hash(cells.rider, salt))
  })

  found
}

// Notes whose a run's trips are. They start at `start`.
inline fn Findings.settle(edit self, run: Run, start: Size, text: [u8], riders: Directory) {
  if run.guess >= 0
      and run.label_size > 0
      and riders.labels.starts(run.guess, text[run.at..], run.label_size) {
    @known_riders.push(u32(run.guess))
    for _ in start + 1..run.end { @known_riders.push(u32(run.guess)) }
  } else {
    @settle_by_name(run, start, text, riders)
  }
}

simd fn Findings.settle_by_name(edit self, run: Run, start: Size, text: [u8], riders: Directory) {
  hint.no_inline()
  (name, group) = if run.label_size == 0 {
    @odd_labels.cells(run.at)
  } else {
    (text[run.at..][..run.name_size], text[run.at..][run.name_size + 1..run.label_size - 1])
  }

  if riders.find(name, run.hashed) is some(rider) {
    if riders.labels.cells(rider).1 != group { fail Problem.second_group }
    @known_riders.grow_by(run.end - start, u32(rider))
  } else {
    rows.check_name(name)
    @strangers.labels.add(name, group)
    @strangers.runs.push(Stranger { hashed: run.hashed, start, end: run.end })
  }
}

// Finding a rider takes two reads from memory, the second of which depends on the first. So a run
// waits this many runs for its bucket to arrive, and as many again for its label.
const delay = 12
const queue_size = 32

// `text` has whole lines. Fails if there's a mistake, though not always with the first.
pub simd fn scan(text: [u8], calendar: Calendar, riders: Directory) -> Batch {
  month = calendar.prefix.load_le64(0)
  var cells = Cells {}, found = Findings {}
  cells.times.reserve(text.size / 32)
  cells.zones.reserve(text.size / 32)
  if riders.labels.size() > 0 { found.known_riders.reserve(text.size / 32) }

  var queue = [Run {}; queue_size], runs: Size = 0, settled_trips: Size = 0, at: Size = 0
  while at < text.size {
    if at + margin <= text.size
        and label_at(text, at) is some((name_size, label_size))
        and cells.read_run(text, at, label_size, month) is some(next) {
      hashed = if name_size <= directory.stride {
        directory.hash_prefix(text[at..], name_size, riders.salt)
      } else {
        directory.hash(text[at..][..name_size], riders.salt)
      }

      queue[runs % queue_size] = Run { at, name_size, label_size, hashed, end: cells.times.size }
      riders.prefetch(hashed)
      at = next
    } else {
      (line, next) = rows.line_at(text, at)
      at = next
      if line.is_empty() {
        found.blank_lines += 1
        continue
      }

      (time, zones, hashed) = found.read_odd_line(line, calendar, riders.salt)
      cells.times.push(time)
      cells.zones.push(zones)
      queue[runs % queue_size] = Run {
        at: found.odd_labels.size() - 1,
        hashed,
        end: cells.times.size,
      }
    }

    runs += 1
    if runs > delay {
      edit run = queue[(runs - 1 - delay) % queue_size]
      run.guess = riders.guess(run.hashed)
    }

    if runs > 2 * delay {
      run = queue[(runs - 1 - 2 * delay) % queue_size]
      found.settle(run, settled_trips, text, riders)
      settled_trips = run.end
    }
  }

  for waiting in max(runs - 2 * delay, 0)..runs {
    run = queue[waiting % queue_size]
    found.settle_by_name(run, settled_trips, text, riders)
    settled_trips = run.end
  }

  found.into_batch(cells.decode(calendar), runs)
}

// Divides the trips between the known riders and the strangers.
simd fn Findings.into_batch(take self, take trips: List<PackedTrip>, runs: Size) -> Batch {
  lines = trips.size + @blank_lines
  var strangers = take @strangers, known = Known { riders: take @known_riders }
  if known.riders.is_empty() {
    strangers.trips = trips
  } else if strangers.runs.is_empty() {
    known.trips = trips
  } else {
    known.trips.reserve_exact(known.riders.size)
    var at: Size = 0
    for edit run in strangers.runs {
      known.trips.extend(trips[at..run.start])
      at = run.end
      start = strangers.trips.size
      strangers.trips.extend(trips[run.start..run.end])
      (run.start, run.end) = (start, strangers.trips.size)
    }

    known.trips.extend(trips[at..])
  }

  for run in strangers.runs {
    cohorts.put_in_order(edit strangers.trips[run.start..run.end])
  }

  Batch { lines, runs, known, strangers }
}
