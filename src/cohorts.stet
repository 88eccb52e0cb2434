// Riders are kept in cohorts, each of which is small enough for one core to work on in its cache.
import ./fares { Minute, Trip, Trips, max_days, minutes_per_day }

pub const cohort_size = 4096

// A trip's minute is in the high 16 bits, then its first zone, and then its last.
pub type PackedTrip = u32 where it < packed_limit
pub const packed_limit = (max_days * minutes_per_day) << 16

pub fn pack(trip: Trip) -> PackedTrip {
  claim unpack(result) == trip

  (u32(trip.minute) << 16) | (u32(trip.from_zone) << 8) | u32(trip.to_zone)
}

pub fn unpack(trip: PackedTrip) -> Trip {
  Trip { minute: u16(trip >> 16), from_zone: u8.wrap(trip >> 8), to_zone: u8.wrap(trip) }
}

// Up to `cohort_size` riders, who are called its members. `groups` has each one's position in the
// month's groups, and `ends` has where each one's trips end.
pub type Cohort {
  pub readonly groups: List<u32> = [],
  ends: List<Size> = [],
  pub readonly trips: List<PackedTrip> = [],
}
  // Each member has a group, and each trip is one member's.
  claim @groups.size == @ends.size and start_of(@ends, @ends.size) == @trips.size
  // Each member's trips are in order of time.
  claim every member in 0..@ends.size { is_run(@trips, start_of(@ends, member), @ends[member]) }

spec fn start_of(ends: [Size], member: Int) -> Int { ends.get(member - 1) else 0 }

// Whether `start..end` is within the trips, and in order of time.
pub spec fn is_run(trips: [PackedTrip], start: Int, end: Int) -> Bool {
  0 <= start <= end <= trips.size
    and every at in start + 1..end { minute(trips[at - 1]) <= minute(trips[at]) }
}

pub spec fn is_chronological(trips: [PackedTrip]) -> Bool { is_run(trips, 0, trips.size) }

pub fn Cohort.new() -> Cohort { Cohort {} }
pub fn Cohort.size(self) -> Size { @ends.size }

pub fn Cohort.packed_trips(self, member: Int) -> [PackedTrip] {
  require 0 <= member < @size()
  claim never panics
  claim is_chronological(result)

  @trips[if member == 0 { 0 } else { @ends[member - 1] }..@ends[member]]
}

pub inline fn Cohort.prefetch(self, member: Int) {
  trips = @packed_trips(member).first_items(128)
  for at in 0..trips.size by 16 { trips.prefetch(at) }
}

// A member's trips. They're in order, so all that's proved of the plain replay holds for them.
pub spec fn Cohort.history(self, member: Int) -> [Trip] {
  claim every i in 1..result.size { result[i - 1].minute <= result[i].minute }

  if 0 <= member < @size() { @packed_trips(member).map(unpack) } else { [] }
}

pub fn Cohort.trips_of(self, member: Int) -> Trips {
  claim result == @history(member)

  @packed_trips(member).map(unpack)
}

// How many of a member's trips are at the minute `month_start` or later.
pub inline fn Cohort.count_from(self, member: Int, month_start: Minute) -> Size {
  trips = @packed_trips(member)
  if month_start == 0 { return trips.size }
  trips.size - (trips.find_where(trip => minute(trip) >= month_start) else trips.size)
}

pub fn Cohort.has_trip_before(self, start: Int) -> Bool {
  claim result == any member in 0..@size() {
    any trip in @history(member) { trip.minute < start }
  }

  for member in 0..@size() {
    if @packed_trips(member).first() is some(trip) and minute(trip) < start { return true }
  }

  false
}

// Counts each trip's minute from `start` instead. No trip may be before that.
pub fn Cohort.restart_clock(edit self, start: Minute) {
  for edit trip in @trips { trip -= u32(start) << 16 }
}

pub fn Cohort.add_member(edit self, group: u32, trips: [PackedTrip]) {
  proved require is_chronological(trips)
  claim @groups == old @groups + [group] and @packed_trips(@size() - 1) == trips
  claim every other in 0..@size() - 1 { @packed_trips(other) == (old self).packed_trips(other) }

  @groups.push(group)
  @trips.extend(trips)
  @ends.push(@trips.size)
}

// Gives the last member more trips, unless that would put theirs out of order.
pub fn Cohort.extend_last(edit self, trips: [PackedTrip]) -> Bool {
  proved require is_chronological(trips)
  spec last = (old self).size() - 1
  claim @groups == old @groups
  claim @packed_trips(last) == (old self).packed_trips(last) + if result { trips } else { [] }
  claim every other in 0..last { @packed_trips(other) == (old self).packed_trips(other) }

  if minute(trips[0]) < minute(@trips[@trips.size - 1]) { return false }
  @trips.extend(trips)
  @ends[@ends.size - 1] = @trips.size
  true
}

// Gives up the last cohort's spare room, and adds an empty one. Neighboring cohorts tend to have
// about as many trips.
pub fn add_cohort(edit all: List<Cohort>) {
  var next = Cohort()
  if edit all.last() is some(last) {
    last.trips.shrink_to_fit()
    next.trips.reserve_exact(last.trips.size + last.trips.size / 32)
  }

  all.push(next)
}

pub inline fn minute(trip: PackedTrip) -> u32 { trip >> 16 }

inline fn is_in_order(trips: [PackedTrip]) -> Bool {
  claim if result { is_chronological(trips) }

  if trips.size <= 8 { return trips.is_sorted_by(minute) }

  // Eight pairs are checked at a time, and the last eight may overlap the ones before.
  var wrong: u32 = 0
  for start in 0..trips.size - 1 by 8 {
    invariant if wrong == 0 { is_run(trips, 0, min(start + 1, trips.size)) }

    nine = trips[min(start, trips.size - 9)..][..9]
    var row = [u32(0); 8]
    for k in 0..8 { row[k] = minute(nine[k + 1]) }
    for k in 0..8 {
      wrong |= if minute(nine[k]) > row[k] { u32(1) << k } else { 0 }
    }
  }

  wrong == 0
}

// Trips in the same minute keep their order.
pub inline fn put_in_order(edit trips: [PackedTrip]) {
  claim is_chronological(trips) and is_permutation(trips, old trips)

  if not is_in_order(trips) { trips.sort_by(minute) }
}

// A log's word has a member in bits 19 to 30, and the low 19 bits of a trip. The trip's other bits
// say which eight minutes it's in, and are logged only when they change, in a word with bit 31 set.
// So a file in order of time takes little more than four bytes a trip.
const low_bits = 19
const low_mask: u32 = (1 << low_bits) - 1
const sets_period: u32 = 1 << 31

// A log grows by pages, so that it's never copied and has little room to spare.
const page_size = 4096

// The trips of a cohort's members that came after other riders' lines, in the file's order.
pub type Log { period: u32 = 0, page: List<u32> = [], full_pages: List<List<u32>> = [] }

pub fn Log.new() -> Log { Log {} }
pub fn Log.is_empty(self) -> Bool { @page.is_empty() }

pub inline fn Log.add(edit self, member: u32, trip: PackedTrip) {
  require member < cohort_size

  if @page.size > page_size - 2 { @turn_page() }
  if trip >> low_bits != @period {
    @period = trip >> low_bits
    @page.push(sets_period | @period)
  }

  @page.push((member << low_bits) | (trip & low_mask))
}

fn Log.turn_page(edit self) {
  @full_pages.push(@page.take())
  @page.reserve_exact(page_size)
}

// Gives each member their trips from the log.
pub simd fn Cohort.merge(edit self, take log: Log) {
  var pages = take log.full_pages
  pages.push(take log.page)

  // A word that sets the period is counted too, one place past the members.
  var counts = [0; cohort_size + 1]
  for page in pages {
    for at in 0..page.size by 16 { page.prefetch(at) }
    for word in page { counts[Int(word >> low_bits)] += 1 }
  }

  var trips: List<PackedTrip> = List.filled(@trips.size + counts[..cohort_size].sum(), u32(0))
  var ends = [0; cohort_size], start = 0
  for member in 0..@size() {
    first_trips = @packed_trips(member)
    ends[member] = start + first_trips.size
    trips[start..ends[member]].copy_from(first_trips)
    start = ends[member] + counts[member]
  }

  var period: u32 = 0
  for page in take pages {
    for word in page {
      if word >= sets_period {
        period = word <<% low_bits
      } else {
        edit end = ends[Int(word >> low_bits)]
        trips[end] = period | (word & low_mask)
        end += 1
      }
    }
  }

  start = 0
  for member, edit end in @ends {
    invariant start == start_of(@ends, member)
    invariant every done in 0..member {
      @ends[done] <= start and is_run(trips, start_of(@ends, done), @ends[done])
    }

    end = ends[member]
    put_in_order(edit trips[start..end])
    start = end
  }

  if start != trips.size { panic("a log only has trips by its cohort's members") }
  @trips = trips
}
