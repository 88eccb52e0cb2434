// Loads up to 32 riders' trips into a block of steps, each of which has one trip for every lane.
part of lanes

// The most steps that are loaded at once. Only a rider with dozens of trips a day has more.
const max_steps = 1024

// Up to 32 riders' trips, in the first `size` steps. Each step has the next trip of each. `packed`
// is room to turn them around in, and `days` and `weeks` are those of the last step. `longest` is
// the most trips that any of them has.
type Block {
  steps: List<Step> = [],
  size: Size = 0,
  longest: Size = 0,
  most_zones: u16 = 0,
  packed: List<Row> = [],
  days: NarrowRow = [0; lane_count],
  weeks: NarrowRow = [0; lane_count],
}
  claim every row in @packed { is_blank(row) }

// One trip of each lane's, with all that doesn't depend on the policy worked out. The masks are
// 0xffff for yes and 0 for no. A lane that has run out of trips has no `is_trip`, and no zones.
type Step {
  minute: NarrowRow = [0; lane_count],
  zones_crossed: NarrowRow = [0; lane_count],
  is_trip: NarrowRow = [0; lane_count],
  is_same_day: NarrowRow = [0; lane_count],
  is_same_week: NarrowRow = [0; lane_count],
}

// Gives the block to up to 32 members. If all their trips fit, they're loaded once, for every
// replay.
fn Block.start(edit self, cohort: Cohort, members: [Size]) {
  require members.size <= lane_count
  claim @is_started_with(members.map(member => cohort.history(member)))

  var longest: Size = 0
  for member in members { longest = max(longest, cohort.packed_trips(member).size) }
  if longest >= 1 << 32 { panic("a total might not fit in its lane") }
  @longest = longest
  if longest <= max_steps { @load(cohort, members, 0, longest) }
}

// Loads `size` steps from step `first` on. Unless that's 0, the steps before it were loaded last.
simd fn Block.load(edit self, cohort: Cohort, members: [Size], first: Size, size: Size) {
  require members.size <= lane_count, size <= max_steps
  spec histories = members.map(member => cohort.history(member))
  proved require remembers(@days, @weeks, histories, first)
  claim @size == size and size <= @steps.size and @longest == old @longest
  claim remembers(@days, @weeks, histories, first + size)
  claim show(@steps[..size], histories, first) and cross_at_most(@steps[..size], @most_zones)

  @size = size
  @steps.grow_to(size, Step {})
  @packed.grow_to(size, [no_trip; lane_count])

  edit packed = @packed[..size]
  turn_around(edit packed, cohort, members, first)

  var days = @days, weeks = @weeks, most_zones = [u16(0); lane_count]
  for at, edit step in @steps[..packed.size] {
    // Each row is left blank as its trips move into a step.
    invariant every i, row in packed {
      if i < at { is_blank(row) } else { has_trips(row, cohort, members, first + i) }
    }

    // The steps so far have each lane's trips, and the lanes know the date of the last.
    invariant remembers(days, weeks, histories, first + at) and show(@steps[..at], histories, first)
    invariant every i in 0..at {
      every k in 0..lane_count { @steps[i].zones_crossed[k] <= most_zones[k] }
    }

    spec (row, last_days, last_weeks) = (packed[at], days, weeks)
    step.decode(edit packed[at], edit days, edit weeks)
    proof decoded_step_shows_trips(step, row, last_days, last_weeks, cohort, members, first + at)
    for k in 0..lane_count { most_zones[k] = max(most_zones[k], step.zones_crossed[k]) }
  }

  var most: u16 = 0
  for k in 0..lane_count { most = max(most, most_zones[k]) }
  (@most_zones, @days, @weeks) = (most, days, weeks)
}

// No trip has this minute.
const no_trip: u32 = 0xffff_0000

// Gives each member's lane their trips from `first` on, one in each row.
inline fn turn_around(edit packed: [Row], cohort: Cohort, members: [Size], first: Size) {
  require members.size <= lane_count
  proved require every row in packed { is_blank(row) }
  claim every at, row in packed { has_trips(row, cohort, members, first + at) }

  for lane, member in members {
    all = cohort.packed_trips(member)
    trips = all[min(first, all.size)..].first_items(packed.size)
    edit rows = packed[..trips.size]
    for step, trip in trips { rows[step][lane] = trip }
  }
}

// Fills in a step from a row of packed trips, which it leaves blank.
inline fn Step.decode(edit self, edit row: Row, edit days: NarrowRow, edit weeks: NarrowRow) {
  claim is_blank(row)
  claim every k in 0..lane_count { @decodes(k, (old row)[k], (old days)[k], (old weeks)[k]) }
  claim every k in 0..lane_count { is_dated(@minute[k], days[k], weeks[k]) }

  var minutes = [u16(0); lane_count], zones = [u16(0); lane_count]
  for k in 0..lane_count { minutes[k] = u16(row[k] >> 16) }
  for k in 0..lane_count { zones[k] = u16.wrap(row[k]) }
  row = [no_trip; lane_count]
  for k in 0..lane_count {
    (from, to) = (zones[k] >> 8, zones[k] & 0xff)
    (day, week) = (minutes[k] / minutes_per_day, minutes[k] / (7 * minutes_per_day))
    @minute[k] = minutes[k]
    @zones_crossed[k] = max(from, to) -% min(from, to)
    @is_trip[k] = mask(minutes[k] != u16(no_trip >> 16))
    @is_same_day[k] = mask(day == days[k])
    @is_same_week[k] = mask(week == weeks[k])
    (days[k], weeks[k]) = (day, week)
  }
}

inline fn mask(is_set: Bool) -> u16 {
  if is_set { 0xffff } else { 0 }
}
