// Gathers a file's trips by rider. Only the trips stay in memory, at about four bytes each.
import parallel
import time { YearMonth }
import ./cohorts { Cohort, Log, PackedTrip, cohort_size }
import ./directory { Directory, Salt }
import ./labels { Labels }
import ./names { Name }
import ./ridership { Ridership }
import ./rows { Calendar, Cells, Problem }
import ./scanner { Batch, Known, Stranger, Strangers }

// What a trips file holds. `uncounted_trips` is how many of its trips come before the month. A
// rider who has no others is left out of `month`, so it may have fewer lead-in trips than that, or
// none.
pub data TripFile { month: Ridership, uncounted_trips: Size }

pub data BadLine { line_number: Int, problem: Problem }
pub data NoTrips {}

// A rider's first lines go straight into their cohort, in order of time. Any that come after
// another rider's go into that cohort's log, until the file ends.
pub type Reader {
  line_number: Int = 0,
  has_header: Bool = false,
  pub readonly calendar: Calendar? = none,  // for the latest trip's month
  groups: List<Name> = [],
  group_positions: Map<List<u8>, u32> = Map(),
  last_group: u32 = 0,
  pub readonly riders: Directory,
  cohorts: List<Cohort> = [],
  pub logs: List<Log> = [],
}

pub fn Reader.new(salt: Salt) -> Reader { Reader { riders: Directory(salt) } }

pub fn Reader.add_line(edit self, line: [u8]) {
  @line_number += 1
  if line.is_empty() { return }
  {
    if @has_header { return rows.with_cells(line, cells => @add_cells(cells)) }
    rows.check_header(line, @line_number)
    @has_header = true
  } catch problem {
    fail BadLine { line_number: @line_number, problem }
  }
}

fn Reader.add_cells(edit self, cells: Cells) {
  month = YearMonth.parse(cells.when.first_items(7)) else fail Problem.bad_time
  if not (@calendar is some(so_far) and month <= so_far.month) {
    later = Calendar(month)
    _ = later.minute(cells.when)  // A time that isn't real doesn't move the month.
    @move_on(later)
  }

  trip = cells.trip(@calendar else panic("it was just set"))
  rows.check_name(cells.rider)
  var labels = Labels()
  labels.add(cells.rider, cells.group)
  @add_run(labels, 0, directory.hash(cells.rider, @riders.salt), [cohorts.pack(trip)])
}

// The month is that of the latest trip, so the trips so far have to be the lead-in of a later one.
fn Reader.move_on(edit self, later: Calendar) {
  if @calendar is some(so_far) {
    start = so_far.minutes_until(later)
    @merge_logs()
    if @cohorts.any(cohort => cohort.has_trip_before(start)) { fail Problem.second_month }
    for edit cohort in @cohorts { cohort.restart_clock(u16(start)) }
  }

  @calendar = later
}

// Adds the next piece's strangers and counts its lines, or returns false if it has a mistake.
pub simd fn Reader.add_strangers(edit self, batch: Batch) -> Bool {
  Strangers { labels, runs, trips } = batch.strangers
  for at, run in runs {
    if at % 64 == 0 { @prefetch(runs[at..].first_items(64)) }
    @add_run(labels, at, run.hashed, trips[run.start..run.end]) catch _ { return false }
  }

  @line_number += batch.lines
  true
}

// A stranger may well have been added since the scan, so this fetches their label too.
inline fn Reader.prefetch(self, runs: [Stranger]) {
  for run in runs { @riders.prefetch(run.hashed) }
  for run in runs { @riders.labels.prefetch(@riders.guess(run.hashed)) }
}

// A rider who's known to one piece is known to every piece that's scanned with the same directory.
// So these can be logged before earlier pieces' strangers are added.
pub simd fn log_known(edit logs: [Log], known: Known) {
  require known.trips.size == known.riders.size

  for at, rider in known.riders {
    logs[rider / cohort_size].add(rider % cohort_size, known.trips[at])
  }
}

// Adds some trips, whose rider is at `at` in `labels`.
inline fn Reader.add_run(edit self, labels: Labels, at: Int, hashed: u64, trips: [PackedTrip]) {
  proved require cohorts.is_chronological(trips)

  (name, group) = labels.cells(at)
  if @riders.find(name, hashed) is some(rider) {
    if @riders.labels.cells(rider).1 != group { fail Problem.second_group }
    return @add_later_trips(rider, trips)
  }

  if @groups.is_empty() or @groups[@last_group].bytes != group {
    @last_group = @group_positions.get(group) else @add_group(group)
  }

  if @riders.labels.size() % cohort_size == 0 { @add_cohort() }
  @cohorts[@riders.labels.size() / cohort_size].add_member(@last_group, trips)
  @riders.add(labels, at, hashed)
}

inline fn Reader.add_later_trips(edit self, rider: Size, trips: [PackedTrip]) {
  proved require cohorts.is_chronological(trips)

  edit cohort = @cohorts[rider / cohort_size]
  edit log = @logs[rider / cohort_size]
  if rider == @riders.labels.size() - 1 and log.is_empty() and cohort.extend_last(trips) { return }
  for trip in trips { log.add(u32(rider % cohort_size), trip) }
}

fn Reader.add_group(edit self, name: [u8]) -> u32 {
  position = u32(@groups.size)
  @groups.push(rows.parse_name(name))
  @group_positions[copy name] = position
  position
}

fn Reader.add_cohort(edit self) {
  cohorts.add_cohort(edit @cohorts)
  @logs.push(Log())
}

// A rider's trips in the same minute stay in the file's order.
fn Reader.merge_logs(edit self) {
  edit merged = @cohorts
  edit logs = @logs
  parallel.each_index(merged.size, at => {
    if not logs[at].is_empty() { merged[at].merge(replace(edit logs[at], Log())) }
  })
}

pub fn Reader.finish(take self) -> TripFile {
  calendar = @calendar else fail NoTrips {}
  all_labels = replace(edit @riders, Directory(@riders.salt)).into_labels()
  @merge_logs()
  everyone = Ridership {
    month: calendar.month,
    month_start: calendar.month_start(),
    groups: take @groups,
    labels: all_labels,
    cohorts: take @cohorts,
  }

  uncounted_trips = everyone.cohorts.sum(cohort => cohort.trips.size) - everyone.trip_count()
  month = if uncounted_trips > 0 { everyone.without_absentees() } else { everyone }
  TripFile { month, uncounted_trips }
}
