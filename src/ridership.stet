// A month of riders and their trips.
part proofs/ridership

import parallel
import time { YearMonth }
import ./cohorts { Cohort, PackedTrip, cohort_size }
import ./fares { Minute, Tariff, Trip, Trips }
import ./labels { Labels }
import ./ledgers { owed }
import ./names { Name }
import ./passes { Choice, ExactChoice, Offer, no_pass }
import ./policies { Policy }

// `group` is a position in the Ridership's groups.
pub data Rider { name: Name, group: Size, trips: Trips }

// Riders and groups are in the order in which the file first names them. Trips before the minute
// `month_start` are the lead-in, which is charged as usual but counts in no total.
pub data Ridership {
  month: YearMonth,
  month_start: Minute,
  groups: List<Name>,
  labels: Labels,
  cohorts: List<Cohort>,
}
  where is_numbered(cohorts, labels.size()) and every cohort in cohorts {
    every group in cohort.groups { group < groups.size }
  }

// Whether the cohorts have so many riders in all, and every one but the last is full. Then a
// rider's number says which cohort they're in, and where.
fn is_numbered(all: [Cohort], riders: Size) -> Bool {
  all.size == riders.ceil_div(cohort_size) and every at in 0..all.size {
    all[at].size() == min(riders - at * cohort_size, cohort_size)
  }
}

pub fn Ridership.rider_count(self) -> Size { @labels.size() }

// This leaves out the lead-in.
pub fn Ridership.trip_count(self) -> Int {
  parallel.map(@cohorts, cohort => @trip_counts(cohort).sum()).sum()
}

fn Ridership.trip_counts(self, cohort: Cohort) -> List<Size> {
  List.filled_by(cohort.size(), member => cohort.count_from(member, @month_start))
}

pub fn Ridership.name(self, rider: Int) -> Str {
  @labels.name(rider).utf8() else panic("a name is checked as it's read")
}

pub fn Ridership.group(self, rider: Int) -> Size {
  require 0 <= rider < @rider_count()
  claim never panics

  @cohorts[rider / cohort_size].groups[rider % cohort_size]
}

pub fn Ridership.rider(self, at: Int) -> Rider {
  trips = @cohorts[at / cohort_size].trips_of(at % cohort_size)
  Rider { name: @name(at), group: @group(at), trips }
}

pub spec fn Ridership.counts_every_trip(self) -> Bool {
  every cohort in @cohorts {
    every member in 0..cohort.size() {
      every trip in cohort.history(member) { trip.minute >= @month_start }
    }
  }
}

pub fn Ridership.has_lead_in_trips(self) -> Bool {
  claim result == not @counts_every_trip()

  @month_start > 0
    and parallel.map(@cohorts, cohort => cohort.has_trip_before(@month_start)).has(true)
}

// A rider's own pass and total, by their own trips and their group's terms.
pub spec fn Ridership.choice(self, rider: Int, policy: Policy) -> ExactChoice {
  if not 0 <= rider < @rider_count() { return ExactChoice { pass: no_pass, total: 0 } }
  trips = @cohorts[rider / cohort_size].history(rider % cohort_size)
  group = @groups[@group(rider)]
  offers = policy.open_offers(group)
  passes.held(trips, policy.tariff(group), offers, @month_start, policy.min_saving(group))
}

pub spec fn Ridership.owes(self, rider: Int, policy: Policy) -> Int {
  opaque
  @choice(rider, policy).total
}

// Finds a rider's pass and total by plain replays.
pub fn Ridership.choose(self, rider: Rider, policy: Policy) -> Choice {
  group = @groups[rider.group]
  (tariff, offers) = (policy.tariff(group), policy.offers(group))
  passes.choose(rider.trips, tariff, offers, @month_start, policy.min_saving(group))
}

pub spec fn Ridership.all_owe(self, policy: Policy) -> [Int] {
  range_list(0, @rider_count()).map(rider => @owes(rider, policy))
}

pub fn Ridership.find_rider(self, name: Str) -> Rider? {
  for at in 0..@rider_count() {
    if @labels.name(at) == name.bytes { return @rider(at) }
  }

  none
}

// Returns the date of a day that's counted as `Trip.day` counts it.
pub fn Ridership.date(self, day: Int) -> time.Date {
  first = @month.first_day()
  first.plus_days(day - (first.weekday() - 1))
    else panic("a trip's day is in its month or the lead-in")
}

// Returns the time of day, such as 08:30, that's so many minutes after some midnight.
pub fn clock_time(minutes: Int) -> Text {
  "{(minutes / 60 % 24).zero_pad(2)}:{(minutes % 60).zero_pad(2)}"
}

// Leaves out the riders who have only lead-in trips, and the groups that have only such riders.
pub fn Ridership.without_absentees(take self) -> Ridership {
  are_present = parallel.map(@cohorts, cohort => @trip_counts(cohort).map(count => count > 0))
  if not are_present.any(members => members.has(false)) { return self }

  var has_riders = List.filled(@groups.size, false)
  for at, cohort in @cohorts {
    for member, group in cohort.groups {
      if are_present[at][member] { has_riders[group] = true }
    }
  }

  var groups = List<Name>(), positions = List<u32>()
  for at, name in @groups {
    positions.push(u32(groups.size))
    if has_riders[at] { groups.push(name) }
  }

  // Each cohort is dropped once it's been copied, so that the trips aren't held twice.
  var kept = Selection()
  for at, cohort in take @cohorts {
    for member, group in cohort.groups {
      if not are_present[at][member] { continue }
      kept.add(@labels, at * cohort_size + member, positions[group], cohort.packed_trips(member))
    }
  }

  Ridership {
    month: @month,
    month_start: @month_start,
    groups,
    labels: take kept.labels,
    cohorts: take kept.cohorts,
  }
}

// Returns a month of at most `size` riders, who are spread evenly through this one's.
pub fn Ridership.sample(self, size: Size) -> Ridership {
  require size > 0

  var chosen = Selection()
  for rider in 0..@rider_count() by max(@rider_count().ceil_div(size), 1) {
    (cohort, member) = (@cohorts[rider / cohort_size], rider % cohort_size)
    chosen.add(@labels, rider, cohort.groups[member], cohort.packed_trips(member))
  }

  Ridership { ..self, labels: take chosen.labels, cohorts: take chosen.cohorts }
}

// Some of a month's riders, numbered afresh as they're added.
type Selection { labels: Labels, cohorts: List<Cohort> = [] }

fn Selection.new() -> Selection { Selection { labels: Labels() } }

// Adds the rider who's at `rider` in `source`.
inline fn Selection.add(edit self, source: Labels, rider: Int, group: u32, trips: [PackedTrip]) {
  proved require cohorts.is_chronological(trips)

  if @labels.size() % cohort_size == 0 { cohorts.add_cohort(edit @cohorts) }
  @cohorts[@cohorts.size - 1].add_member(group, trips)
  @labels.add_from(source, rider)
}
