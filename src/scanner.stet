// Reads a piece of a trips file, on any core. It only says whether the piece has a mistake, and
// leaves it to `Reader.add_line` to say what and where.
import masks
import ./cohorts { PackedTrip, packed_limit }
import ./directory { Directory, Salt }
import ./fares { minutes_per_day }
import ./labels { Labels }
import ./rows { Calendar, Problem }

// Trips by riders who were in the directory, in the file's order. `riders` has each trip's rider.
pub data Known { riders: List<u32> = [], trips: List<PackedTrip> = [] }

// Consecutive lines of a rider who wasn't in the directory.
pub data Stranger { hashed: u64, start: Size, end: Size }

// `labels` has a label for each run. The names are valid, but a rider may have several runs.
pub type Strangers {
  pub readonly labels: Labels,
  pub readonly runs: List<Stranger>,
  pub readonly trips: List<PackedTrip>,
}
  // Each run's trips are in order of time.
  claim every run in @runs { cohorts.is_run(@trips, run.start, run.end) }

inline fn Strangers.new(
  take labels: Labels,
  take runs: List<Stranger>,
  take trips: List<PackedTrip>,
) -> Strangers {
  var sorted: Size = 0
  for at, run in runs {
    invariant every done in 0..at {
      runs[done].end <= sorted and cohorts.is_run(trips, runs[done].start, runs[done].end)
    }

    if run.start != sorted { panic("each run starts where the last one ends") }
    cohorts.put_in_order(edit trips[run.start..run.end])
    sorted = run.end
  }

  Strangers { labels, runs, trips }
}

// `runs` counts the runs of one rider's lines, whoever the rider was.
pub data Batch { lines: Size, runs: Size, known: Known, strangers: Strangers }

// Consecutive lines with the same label. If `label_size` is 0, the label isn't in the text as it
// stands, and `at` is its position in the scan's odd labels. `end` counts the trips up to its last.
data Run { at: Size = 0, label_size: Size = 0, hashed: u64 = 0, end: Size = 0 }

// Room to scan in, which can serve many pieces. Each trip's cells are kept to be decoded together
// in vectors. A time is the 8 bytes after its month, as in "01T08:30", and `zones` has the first
// zone in its second byte and the last in its fourth. Its first byte is 1 for a lead-in trip.
pub type Scanner { times: List<u64> = [], zones: List<u32> = [], runs: List<Run> = [] }

pub fn Scanner.new() -> Scanner { Scanner {} }

// How far a scan has got: its place in the text, and how much of the scanner's lists it has filled.
data Cursor { at: Size = 0, trips: Size = 0, runs: Size = 0 }

// No line with a trip is shorter than ",,2027-03-01T08:30,1,1".
const min_line_size = 22

// Enough for any load that reading a line makes, from its start or from its label's end.
const margin = 32

// Returns a zone of up to three digits and where it ends.
inline fn zone_at(text: [u8], start: Size) -> (u32, Size)? {
  var zone: u32 = 0, at = start
  while at < start + 3 and text[at].is_digit() {
    zone = zone * 10 + u32(text[at] - '0')
    at += 1
  }

  if at > start and zone <= 255 { (zone, at) } else { none }
}

// Reads what follows a label, if it's written in the usual way. Its time has to start with `month`
// or `lead_in`. Returns what goes in the scanner's `zones`, and the size of the rest of the line.
inline fn trip_at(rest: [u8], month: u64, lead_in: u64) -> (u32, Size)? {
  require rest.size == margin

  var is_lead_in: u32 = 0
  if rest.load_le64(0) != month {
    if rest.load_le64(0) != lead_in { return none }
    is_lead_in = 1
  }

  // This leaves 0 for each separator of ",3,1\n", and each digit's value.
  zones = rest.load_le32(16) ^ 0x302c_302c
  if (zones | (zones +% 0x767f_767f)) & 0x8080_8080 == 0 and rest[20] == '\n' {
    return (zones | is_lead_in, 21)
  }

  (from, comma) = try zone_at(rest, 17)
  (to, end) = try zone_at(rest, comma + 1)
  size = end + 1 + Int(rest[end] == '\r')
  if rest[16] != ',' or rest[comma] != ',' or rest[size - 1] != '\n' { return none }
  ((from << 8) | (to << 24) | is_lead_in, size)
}

// A time's digits and separators become 0 to 9 and 0 when these are taken from them by exclusive
// or. They're for its two halves, as in "01T0" and "8:30".
const front_zeros: u32 = 0x3054_3030
const back_zeros: u32 = 0x3030_3a30

// Returns the trips, or fails if any time is wrong.
simd fn decode(times: [u64], zones: [u32], calendar: Calendar) -> List<PackedTrip> {
  require zones.size == times.size, times.size % 16 == 0

  Calendar { own, lead_in, .. } = calendar
  var trips: List<PackedTrip> = List.filled(times.size, 0), wrong = [u32(0); 16]
  for first in 0..times.size by 16 {
    some_times = times[first..][..16]
    some_zones = zones[first..][..16]
    var fronts = [u32(0); 16], backs = [u32(0); 16], row: [PackedTrip; 16] = [0; 16]
    for k in 0..16 { fronts[k] = u32.wrap(some_times[k]) ^ front_zeros }
    for k in 0..16 { backs[k] = u32.wrap(some_times[k] >> 32) ^ back_zeros }
    for k in 0..16 {
      front = if fronts[k] & 0xff_0000 == u32('T' ^ ' ') << 16 {
        fronts[k] & 0xff00_ffff
      } else {
        fronts[k]
      }

      back = backs[k]
      is_own = some_zones[k] & 1 == 0
      first_day = if is_own { own.first } else { lead_in.first }
      days = if is_own { own.count } else { lead_in.count }
      skipped = if is_own { own.days_since_monday } else { lead_in.days_since_monday }
      day = (front & 0xff) * 10 + ((front >> 8) & 0xff) -% first_day
      hour = (front >> 24) * 10 + (back & 0xff)
      minute = ((back >> 16) & 0xff) * 10 + (back >> 24)
      strays = (front | (front +% 0x767f_7676) | back | (back +% 0x7676_7f76)) & 0x8080_8080
      wrong[k] |= if (day >= days) | (hour > 23) | (minute > 59) { 1 } else { strays }

      // Nothing wraps, or is past the limit, unless the time is wrong.
      since_monday = (day +% skipped) *% minutes_per_day +% hour * 60 +% minute
      trip = (since_monday <<% 16) | (some_zones[k] & 0xff00) | (some_zones[k] >> 24)
      wrong[k] |= if trip < packed_limit { 0 } else { 1 }
      row[k] = min(trip, packed_limit - 1)
    }

    trips[first..][..16].copy_from(row)
  }

  if wrong.any(bits => bits != 0) { fail Problem.bad_time }
  trips
}

const cell_ends = ascii_set(",\"\n")

// Returns the size of the label that starts `line` and the hash of its name, unless the label has
// quotes or the line ends first.
fn long_label_at(line: [u8], salt: Salt) -> (Size, u64)? {
  name_end = try line.find_in(cell_ends)
  group_end = name_end + 1 + try line[name_end + 1..].find_in(cell_ends)
  if line[name_end] != ',' or line[group_end] != ',' { return none }
  (group_end + 1, directory.hash(line[..name_end], salt))
}

// The same, and quicker for a label that's within the margin.
inline fn label_at(line: [u8], salt: Salt) -> (Size, u64)? {
  require line.size >= margin

  commas = masks.bitmask_x32(k => line[k] == ',')
  later_commas = commas & (commas -% 1)
  if later_commas == 0 { return long_label_at(line, salt) }

  size = later_commas.trailing_zeros() + 1
  stops = masks.bitmask_x32(k => (line[k] == '\n') | (line[k] == '"'))
  if stops.trailing_zeros() < size { return none }
  (size, directory.hash_prefix(line, commas.trailing_zeros(), salt))
}

// Reads lines until one isn't written in the usual way, or is too near the end of the text.
simd fn Scanner.read_usual_lines(
  edit self,
  text: [u8],
  start: Cursor,
  calendar: Calendar,
  salt: Salt,
) -> Cursor {
  (month, lead_in) = (calendar.own.prefix, calendar.lead_in.prefix)
  edit times = @times[..]
  edit zones = @zones[..times.size]
  edit runs = @runs[..times.size]
  var at = start.at, trips = start.trips, run_count = start.runs
  while at + margin <= text.size {
    (first, first_trip) = (at, trips)
    (label_size, hashed) = label_at(text[at..], salt) else break
    while at + label_size + margin <= text.size {
      rest = text[at + label_size..][..margin]
      (pair, rest_size) = trip_at(rest, month, lead_in) else break
      (times[trips], zones[trips]) = (rest.load_le64(8), pair)
      trips += 1
      at += label_size + rest_size
      if at + label_size + margin > text.size { break }
      if not labels.same_start(text[first..], text[at..], label_size) { break }
    }

    if trips == first_trip { break }
    runs[run_count] = Run { at: first, label_size, hashed, end: trips }
    run_count += 1
  }

  Cursor { at, trips, runs: run_count }
}

// All that a scan has found, apart from what's in the scanner.
type Findings {
  odd_labels: Labels = Labels(),
  blank_lines: Size = 0,
  known_riders: List<u32> = [],
  stranger_labels: Labels = Labels(),
  strangers: List<Stranger> = [],
}

// Reads one line, however it's written.
fn Scanner.read_odd_line(
  edit self,
  text: [u8],
  edit cursor: Cursor,
  edit found: Findings,
  calendar: Calendar,
  salt: Salt,
) {
  (line, next) = rows.line_at(text, cursor.at)
  cursor.at = next
  if line.is_empty() {
    found.blank_lines += 1
    return
  }

  rows.with_cells(line, cells => {
    trip = cells.trip(calendar)
    @times[cursor.trips] = cells.when.load_le64(8)
    is_lead_in = u32(Int(trip.minute < calendar.month_start()))
    @zones[cursor.trips] = (u32(trip.from_zone) << 8) | (u32(trip.to_zone) << 24) | is_lead_in
    cursor.trips += 1

    hashed = directory.hash(cells.rider, salt)
    @runs[cursor.runs] = Run { at: found.odd_labels.size(), hashed, end: cursor.trips }
    cursor.runs += 1
    found.odd_labels.add(cells.rider, cells.group)
  })
}

// Returns the rider of a run whose trips start at `start`, or else notes that they're a stranger.
simd fn Findings.identify(
  edit self,
  run: Run,
  start: Size,
  text: [u8],
  riders: Directory,
) -> Size? {
  (name, group) = if run.label_size == 0 {
    @odd_labels.cells(run.at)
  } else {
    label = text[run.at..][..run.label_size - 1]
    name_end = label.find_or_end(',')
    (label[..name_end], label[name_end + 1..])
  }

  if riders.find(name, run.hashed) is some(rider) {
    if riders.labels.cells(rider).1 != group { fail Problem.second_group }
    return rider
  }

  rows.check_name(name)
  @stranger_labels.add(name, group)
  @strangers.push(Stranger { hashed: run.hashed, start, end: run.end })
  none
}

// Finding a rider takes two reads from memory, the second of which depends on the first. Each is
// started for this many runs in a tight loop, since that's what lets their waits overlap.
const burst = 16

// Finds each run's rider.
simd fn Findings.identify_all(edit self, runs: [Run], text: [u8], riders: Directory) {
  var guesses = List.filled(runs.size, -1)
  var known = List.filled(runs.last()?.end else 0, u32(0)), count: Size = 0, start: Size = 0
  for lead in 0..runs.size + 2 * burst by burst {
    for at in lead..min(lead + burst, runs.size) { riders.prefetch(runs[at].hashed) }

    (from, to) = (max(lead - burst, 0), min(lead, runs.size))
    for at in from..to { guesses[at] = riders.guess(runs[at].hashed) }
    for at in from..to { riders.labels.prefetch(guesses[at]) }

    for at in max(lead - 2 * burst, 0)..min(from, runs.size) {
      run = runs[at]
      first = replace(edit start, run.end)
      var rider = guesses[at]
      if rider < 0
          or run.label_size == 0
          or not riders.labels.starts(rider, text[run.at..], run.label_size) {
        rider = @identify(run, first, text, riders) else continue
      }

      known[count] = u32(rider)
      if run.end - first > 1 { known[count..][..run.end - first].fill(u32(rider)) }
      count += run.end - first
    }
  }

  known.truncate(count)
  @known_riders = known
}

// `text` has whole lines. Fails if there's a mistake, though not always with the first, or a trip
// that's after the calendar's month.
pub fn Scanner.scan(edit self, text: [u8], calendar: Calendar, riders: Directory) -> Batch {
  room = (text.size / min_line_size).round_up(16)
  @times.grow_to(room, 0)
  @zones.grow_to(room, 0)
  @runs.grow_to(room, Run {})

  var cursor = Cursor {}, found = Findings {}
  loop {
    cursor = @read_usual_lines(text, cursor, calendar, riders.salt)
    if cursor.at == text.size { break }
    @read_odd_line(text, edit cursor, edit found, calendar, riders.salt)
  }

  found.identify_all(@runs[..cursor.runs], text, riders)

  // The last vector is filled up with a valid time.
  padded = cursor.trips.round_up(16)
  @times[cursor.trips..padded].fill("01T00:00".bytes.load_le64(0))
  @zones[cursor.trips..padded].fill(0)
  var trips = decode(@times[..padded], @zones[..padded], calendar)
  trips.truncate(cursor.trips)
  found.into_batch(trips, cursor.runs)
}

// Divides the trips between the known riders and the strangers.
simd fn Findings.into_batch(take self, take trips: List<PackedTrip>, runs: Size) -> Batch {
  lines = trips.size + @blank_lines
  var strangers = take @strangers, known = Known { riders: take @known_riders }
  var their_trips = List<PackedTrip>()
  if known.riders.is_empty() {
    their_trips = trips
  } else if strangers.is_empty() {
    known.trips = trips
  } else {
    known.trips.reserve_exact(known.riders.size)
    var at: Size = 0
    for edit run in strangers {
      known.trips.extend(trips[at..run.start])
      at = run.end
      start = their_trips.size
      their_trips.extend(trips[run.start..run.end])
      (run.start, run.end) = (start, their_trips.size)
    }

    known.trips.extend(trips[at..])
  }

  Batch { lines, runs, known, strangers: Strangers(take @stranger_labels, strangers, their_trips) }
}
