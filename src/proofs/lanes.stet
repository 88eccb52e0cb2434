// What the lanes' numbers stand for. Nothing here is built.
part of lanes

spec fn is_mask(bits: u16) -> Bool { bits == 0 or bits == 0xffff }

// Whether lane `k` of a step has the trip at `at`, or is idle if there's no such trip.
spec fn Step.shows(self, k: Int, trips: [Trip], at: Int) -> Bool {
  require 0 <= k < lane_count

  @zones_crossed[k] <= 255
    and is_mask(@is_same_day[k])
    and is_mask(@is_same_week[k])
    and if 0 <= at < trips.size {
      @is_trip[k] == 0xffff
        and @minute[k] == trips[at].minute
        and @zones_crossed[k] == trips[at].zones_crossed()
        and (at == 0 or @is_same_day[k] == mask(is_same_day(trips, at)))
        and (at == 0 or @is_same_week[k] == mask(is_same_week(trips, at)))
    } else {
      @is_trip[k] == 0
    }
}

// Whether the steps have each lane's trips from `first` on. Lanes past the histories are unused.
spec fn show(steps: [Step], histories: [[Trip]], first: Int) -> Bool {
  histories.size <= lane_count and every at, step in steps {
    every k, trips in histories { step.shows(k, trips, first + at) }
  }
}

spec fn cross_at_most(steps: [Step], zones: Int) -> Bool {
  every step in steps {
    every k in 0..lane_count { step.zones_crossed[k] <= zones }
  }
}

// Whether each lane has the day and the week of its trip before `at`, if there is one.
spec fn remembers(days: NarrowRow, weeks: NarrowRow, histories: [[Trip]], at: Int) -> Bool {
  histories.size <= lane_count and every k, trips in histories {
    if 0 < at <= trips.size { is_dated(trips[at - 1].minute, days[k], weeks[k]) }
  }
}

spec fn is_dated(minute: Int, day: Int, week: Int) -> Bool {
  day == minute / 1440 and week == minute / 10_080
}

spec fn is_blank(row: Row) -> Bool {
  every k in 0..lane_count { row[k] == no_trip }
}

// Whether a row has each member's trip at `at`, and nothing else.
spec fn has_trips(row: Row, cohort: Cohort, members: [Size], at: Int) -> Bool {
  every k in 0..lane_count {
    if k < members.size {
      members[k] < cohort.size() and row[k] == word_at(cohort.packed_trips(members[k]), at)
    } else {
      row[k] == no_trip
    }
  }
}

spec fn word_at(trips: [PackedTrip], at: Int) -> u32 {
  if 0 <= at < trips.size { trips[at] } else { no_trip }
}

// Whether lane `k` of a step is what `word` holds, after a trip on this day and in this week.
spec fn Step.decodes(self, k: Int, word: u32, day: u16, week: u16) -> Bool {
  require 0 <= k < lane_count

  (from, to) = (u16.wrap(word) >> 8, u16.wrap(word) & 0xff)
  @minute[k] == word >> 16
    and @zones_crossed[k] == max(from, to) - min(from, to)
    and @is_trip[k] == mask(@minute[k] != 0xffff)
    and @is_same_day[k] == mask(@minute[k] / 1440 == day)
    and @is_same_week[k] == mask(@minute[k] / 10_080 == week)
}

proof fn decoded_step_shows_trips(
  step: Step,
  row: Row,
  days: NarrowRow,
  weeks: NarrowRow,
  cohort: Cohort,
  members: [Size],
  at: Int,
) {
  spec histories = members.map(member => cohort.history(member))

  require has_trips(row, cohort, members, at), remembers(days, weeks, histories, at)
  require every k in 0..lane_count { step.decodes(k, row[k], days[k], weeks[k]) }

  claim every k, trips in histories { step.shows(k, trips, at) }
}

// The trips of each lane's rider.
type Histories = List<List<Trip>>

// What the lanes have until they're given riders' tariffs.
spec fn idle_tariffs() -> [Tariff] {
  range_list(0, lane_count).map(_ => Tariff { base_fare: 0, max_transfers: 0 })
}

spec fn LaneTariffs.has(self, k: Int, tariff: Tariff) -> Bool {
  require 0 <= k < lane_count

  @base_fare[k] == tariff.base_fare
    and @lead_in_fare[k] == tariff.lead_in_base()
    and max(tariff.base_fare, tariff.lead_in_base()) <= @top_base_fare
    and @zone_fare[k] == tariff.zone_fare
    and tariff.zone_fare <= @top_zone_fare
    and @covered[k] == tariff.covered
    and @transfer_minutes[k] == min(tariff.transfer_minutes, 0x1_0000)
    and @max_transfers[k] == min(tariff.max_transfers else unlimited, unlimited)
    and is_cap(@daily_cap[k], @has_daily_cap[k], tariff.daily_cap, @top_cap)
    and is_cap(@weekly_cap[k], @has_weekly_cap[k], tariff.weekly_cap, @top_cap)
    and @monthly_cap[k] == (tariff.monthly_cap else unlimited)
}

spec fn is_cap(cents: Int, has_cap: Int, cap: Price?, top: Int) -> Bool {
  if cap is some(most) {
    cents == most and most <= top and has_cap == 0xffff
  } else {
    cents == unlimited and has_cap == 0
  }
}

// Whether the fare for crossing so many zones, and each cap, is at most `top`.
spec fn fits(tariff: Tariff, zones: Int, top: Int) -> Bool {
  max(tariff.base_fare, tariff.lead_in_base()) + tariff.zone_fare * zones <= top
    and max(tariff.daily_cap else 0, tariff.weekly_cap else 0) <= top
}

// One lane's clock, what it has left, and its total, as numbers that can't wrap.
spec data Meter { closes: Int, transfers: Int, today: Int, this_week: Int, total: Int }

// Whether a meter agrees with a rider's ledger after `count` steps. `top` is the most that its lane
// holds. Only the total matters once the trips have run out.
spec fn Meter.follows(
  self,
  trips: [Trip],
  tariff: Tariff,
  month_start: Minute,
  count: Int,
  top: Int,
) -> Bool {
  so_far = ledger(trips, tariff, month_start, count)
  @total == counted(trips, tariff, month_start, count)
    and @total <= count * top
    and if count < trips.size {
      min(@closes, 0xffff) == min(so_far.closes, 0xffff)
        and (count == 0 or @transfers == min(tariff.max_transfers else top, top) - so_far.transfers)
        and (if tariff.daily_cap is some(cap) { @today == cap - so_far.today })
        and (if tariff.weekly_cap is some(cap) { @this_week == cap - so_far.this_week })
    }
}

spec fn follow(
  meters: [Meter],
  histories: [[Trip]],
  tariffs: LaneTariffs,
  count: Int,
  top: Int,
) -> Bool {
  histories.size <= meters.size and meters.size == lane_count and every k, trips in histories {
    meters[k].follows(trips, tariffs.given[k], tariffs.month_start, count, top)
  }
}

spec fn wide_meters(
  closes: Row,
  transfers: Row,
  today: Row,
  this_week: Row,
  totals: [u64; lane_count],
) -> [Meter] {
  range_list(0, lane_count).map(k => Meter {
    closes: closes[k],
    transfers: transfers[k],
    today: today[k],
    this_week: this_week[k],
    total: totals[k],
  })
}

spec fn narrow_meters(
  closes: NarrowRow,
  transfers: NarrowRow,
  today: NarrowRow,
  this_week: NarrowRow,
  low: NarrowRow,
  high: NarrowRow,
) -> [Meter] {
  range_list(0, lane_count).map(k => Meter {
    closes: closes[k],
    transfers: transfers[k],
    today: today[k],
    this_week: this_week[k],
    total: high[k] * 0x1_0000 + low[k],
  })
}

spec fn Meters.follow(self, histories: [[Trip]], tariffs: LaneTariffs, count: Int) -> Bool {
  meters = wide_meters(@window_closes, @transfers_left, @left_today, @left_this_week, @totals)
  follow(meters, histories, tariffs, count, unlimited)
}

// What a step does to lane `k`, in exact arithmetic. Both widths are proved to do just this, so
// their wrapping operators lose nothing.
spec fn Meter.next(
  self,
  step: Step,
  k: Int,
  tariff: Tariff,
  month_start: Minute,
  top: Int,
) -> Meter {
  require 0 <= k < lane_count

  is_transfer = step.minute[k] < @closes and @transfers != 0
  today = left_under(tariff.daily_cap, step.is_same_day[k], @today, top)
  this_week = left_under(tariff.weekly_cap, step.is_same_week[k], @this_week, top)
  if is_transfer {
    return Meter { ..self, transfers: @transfers - 1, today, this_week }
  }

  fare = tariff.fare_across(step.zones_crossed[k], step.minute[k] >= month_start)
  charge = if step.is_trip[k] == 0 { 0 } else { min(fare, min(today, this_week)) }
  Meter {
    closes: min(step.minute[k] + min(tariff.transfer_minutes, 0x1_0000), top),
    transfers: min(tariff.max_transfers else top, top),
    today: today - charge,
    this_week: this_week - charge,
    total: @total + if step.minute[k] >= month_start { charge } else { 0 },
  }
}

spec fn left_under(cap: Price?, is_same_period: u16, left: Int, top: Int) -> Int {
  most = cap else return top
  if is_same_period == 0 { most } else { left }
}

// An exact step keeps a lane in line with its rider's ledger, at either width.
proof fn meter_follows_step(
  meter: Meter,
  step: Step,
  k: Int,
  trips: [Trip],
  tariff: Tariff,
  month_start: Minute,
  at: Int,
  top: Int,
) {
  require 0 <= k < lane_count, 0 <= at < top, top == narrow_max or top == unlimited
  require step.shows(k, trips, at), fits(tariff, step.zones_crossed[k], top)
  require meter.follows(trips, tariff, month_start, at, top)
  claim meter.next(step, k, tariff, month_start, top)
    .follows(trips, tariff, month_start, at + 1, top)
}

// What each lane's rider owes.
spec fn lanes_owe(histories: [[Trip]], tariffs: LaneTariffs) -> [Int] {
  require histories.size <= lane_count

  range_list(0, histories.size).map(k => owed(histories[k], tariffs.given[k], tariffs.month_start))
}

// Whether just the first `done` policies' lists have been given what the lanes' riders owe.
spec fn are_extended(
  totals: [[Int]],
  earlier: [[Int]],
  done: Int,
  histories: [[Trip]],
  by_policy: [LaneTariffs],
) -> Bool {
  require histories.size <= lane_count, totals.size == earlier.size, totals.size == by_policy.size

  every p, column in totals {
    column == if p < done { earlier[p] + lanes_owe(histories, by_policy[p]) } else { earlier[p] }
  }
}

// Whether the block knows how long these histories are, and has them loaded if they fit.
spec fn Block.is_started_with(self, histories: [[Trip]]) -> Bool {
  @longest <= unlimited
    and (every trips in histories { trips.size <= @longest })
    and if @longest <= max_steps {
      @size == @longest
        and @size <= @steps.size
        and show(@steps[..@size], histories, 0)
        and cross_at_most(@steps[..@size], @most_zones)
    }
}

// A member's choice among no pass and their first `count` offers.
spec fn member_best(cohort: Cohort, member: Int, given: Tariffs, count: Int) -> ExactChoice {
  nothing = ExactChoice { pass: no_pass, total: 0 }
  group = cohort.groups.get(member) else return nothing
  tariff = given.by_group.get(group) else return nothing
  passes.best(cohort.history(member), tariff, given.offers_to(group), given.month_start, count)
}

spec fn is_best(
  pass: PassNumber,
  total: Int,
  cohort: Cohort,
  member: Int,
  given: Tariffs,
  count: Int,
) -> Bool {
  member_best(cohort, member, given, count) == ExactChoice { pass, total }
}

spec fn is_cheapest(
  pass: PassNumber,
  total: Int,
  cohort: Cohort,
  member: Int,
  given: Tariffs,
) -> Bool {
  is_best(
    pass,
    total,
    cohort,
    member,
    given,
    given.offers_to(cohort.groups.get(member) else 0).size,
  )
}

spec fn is_owed(totals: [Int], cohort: Cohort, members: [Size], given: Tariffs) -> Bool {
  totals.size == members.size
    and every at, member in members { totals[at] == member_owes(cohort, member, given) }
}

spec fn is_held(held: [PassNumber], cohort: Cohort, members: [Size], given: Tariffs) -> Bool {
  held.size == (if given.has_passes() { members.size } else { 0 })
    and every at, pass in held { pass == member_choice(cohort, members[at], given).pass }
}

// Whether a policy's lists have the choices of `others`, and then what `members` pay with no pass.
spec fn awaits_passes(
  totals: [Int],
  held: [PassNumber],
  cohort: Cohort,
  others: [Size],
  members: [Size],
  given: Tariffs,
) -> Bool {
  totals.size == others.size + members.size
    and is_held(held, cohort, others, given)
    and (every at, member in others { totals[at] == member_owes(cohort, member, given) })
    and every k, member in members {
      is_best(no_pass, totals[others.size + k], cohort, member, given, 0)
    }
}

// Whether a tariff is the member's with their offer at `round`, if they have so many.
spec fn has_pass(tariff: Tariff, cohort: Cohort, member: Int, given: Tariffs, round: Int) -> Bool {
  group = cohort.groups.get(member) else return false
  offer = given.offers_to(group).get(round) else return true
  given.by_group.get(group) is some(own) and tariff == own.with_pass(offer.boundaries)
}

// Whether each lane that has a group has that group's tariff under every policy.
spec fn are_set(
  lane_tariffs: [LaneTariffs],
  groups: [u32?; lane_count],
  by_policy: [Tariffs],
) -> Bool {
  lane_tariffs.size == by_policy.size and every p, each in lane_tariffs {
    each.month_start == by_policy[p].month_start and every k in 0..lane_count {
      if groups[k] is some(group) { by_policy[p].by_group.get(group) == each.given[k] }
    }
  }
}

proof fn cohorts_join_up(month: Ridership, policy: Policy, parts: [[Int]], count: Int) {
  require parts.size == month.cohorts.size, 0 <= count <= parts.size
  require every c, part in parts {
    part.size == month.cohorts[c].size()
      and every member, total in part { total == month.owes(c * cohort_size + member, policy) }
  }

  decreases count
  claim parts[..count].flat_map(part => part)
    == month.all_owe(policy)[..min(count * cohort_size, month.rider_count())]

  if count > 0 { cohorts_join_up(month, policy, parts, count - 1) }
}
