// The fast replay. Each vector lane follows one rider's trips in order, with its own transfer clock
// and what's left under each cap, so that 16 riders are charged by the same instructions.
import parallel
import ./cohorts { Cohort }
import ./fares { Tariff, minutes_per_day }
import ./policies { Policy }
import ./ridership { Ridership }

const lane_count = 16

// A number for each lane.
type Row = [u32; lane_count]

// A step is a trip with all that doesn't depend on the policy worked out. Its minute is in the low
// 16 bits, and the zones that it crosses are in the next 8. A lane that has run out of trips holds
// zeros.
const is_trip: u32 = 1 << 24
const starts_day: u32 = 1 << 25
const starts_week: u32 = 1 << 26

// No packed trip has this minute.
const no_trip = u32.max_value()

// Fills `steps` so that row n has the nth trip of each of up to 16 members.
simd fn load_steps(cohort: Cohort, members: [Size], edit steps: List<Row>) {
  require members.size <= lane_count

  steps.clear()
  for lane, member in members {
    trips = cohort.packed_trips(member)
    steps.grow_to(trips.size, [no_trip; lane_count])
    edit rows = steps[..trips.size]
    for step, trip in trips { rows[step][lane] = trip }
  }

  var days = [no_trip; lane_count], weeks = [no_trip; lane_count]
  for edit step in steps {
    for k in 0..lane_count {
      trip = step[k]
      (minute, from, to) = (trip >> 16, (trip >> 8) & 0xff, trip & 0xff)
      (day, week) = (minute / minutes_per_day, minute / (7 * minutes_per_day))
      word = is_trip
        | ((max(from, to) - min(from, to)) << 16)
        | minute
        | (if day != days[k] { starts_day } else { 0 })
        | (if week != weeks[k] { starts_week } else { 0 })
      step[k] = if trip == no_trip { 0 } else { word }
      (days[k], weeks[k]) = (day, week)
    }
  }
}

// Each lane's tariff.
type LaneTariffs {
  base_fare: Row = [0; lane_count],
  zone_fare: Row = [0; lane_count],
  transfer_minutes: Row = [0; lane_count],
  max_transfers: Row = [0; lane_count],
  daily_cap: Row = [0; lane_count],
  weekly_cap: Row = [0; lane_count],

  // Where there's no cap, the largest one stands in, and these flags start it again on every trip.
  restarts: Row = [0; lane_count],
}

fn LaneTariffs.set(edit self, lane: Int, tariff: Tariff) {
  unlimited = Int(u32.max_value())
  @base_fare[lane] = u32(tariff.base_fare)
  @zone_fare[lane] = u32(tariff.zone_fare)
  @daily_cap[lane] = u32(tariff.daily_cap else unlimited)
  @weekly_cap[lane] = u32(tariff.weekly_cap else unlimited)
  @restarts[lane] = if tariff.daily_cap is none { starts_day } else { 0 }
  if tariff.weekly_cap is none { @restarts[lane] |= starts_week }

  // No two trips are 2^16 minutes apart, and `replay_block` takes fewer than 2^32 of them, so any
  // larger limit acts as these do.
  @transfer_minutes[lane] = u32(min(tariff.transfer_minutes, 1 << 16))
  @max_transfers[lane] = u32(min(tariff.max_transfers else unlimited, unlimited))
}

// Returns each lane's total in cents.
//
// The wrapping operators only keep guards out of the vector code, and nothing that's used wraps: a
// Fare fits in 32 bits, a charge is at most what's left under each cap, and a total adds up fewer
// than 2^32 charges.
simd fn replay_block(steps: [Row], tariffs: LaneTariffs) -> [u64; lane_count] {
  require steps.size < 1 << 32

  var window_closes = [u32(0); lane_count], transfers_left = [u32(0); lane_count]
  var left_today = [u32(0); lane_count], left_this_week = [u32(0); lane_count]
  var totals = [u64(0); lane_count]
  for step in steps {
    var charges = [u32(0); lane_count]
    for k in 0..lane_count {
      word = step[k]
      minute = word & 0xffff
      is_transfer = (minute < window_closes[k]) & (transfers_left[k] != 0)
      window_closes[k] = if is_transfer {
        window_closes[k]
      } else {
        minute +% tariffs.transfer_minutes[k]
      }

      transfers_left[k] = if is_transfer {
        transfers_left[k] -% 1
      } else {
        tariffs.max_transfers[k]
      }

      flags = word | tariffs.restarts[k]
      today = if flags & starts_day != 0 { tariffs.daily_cap[k] } else { left_today[k] }
      this_week = if flags & starts_week != 0 { tariffs.weekly_cap[k] } else { left_this_week[k] }

      fare = tariffs.base_fare[k] +% (tariffs.zone_fare[k] *% ((word >> 16) & 0xff))
      is_free = is_transfer | (word & is_trip == 0)
      charges[k] = if is_free { 0 } else { min(fare, min(today, this_week)) }
      left_today[k] = today -% charges[k]
      left_this_week[k] = this_week -% charges[k]
    }

    for k in 0..lane_count { totals[k] = totals[k] +% u64(charges[k]) }
  }

  totals
}

// A policy's tariff for each of the month's groups.
pub type Tariffs = List<Tariff>

pub fn tariffs(month: Ridership, policy: Policy) -> Tariffs {
  month.groups.map(group => policy.tariff(group))
}

// What a cohort's members pay, in cents. Each list of `by_policy` is in the order of `members`, in
// which a group's members are together.
pub data Totals { members: List<Size>, by_policy: List<List<Int>> }

// Returns one policy's totals in the cohort's own order.
pub fn Totals.in_order(self, policy: Int) -> List<Int> {
  var totals = List.filled(@members.size, 0)
  for at, member in @members { totals[member] = @by_policy[policy][at] }
  totals
}

// Sixteen members' trips are loaded into lanes, and replayed under every policy while they're still
// in the nearest cache.
pub fn cohort_totals(cohort: Cohort, by_policy: [Tariffs]) -> Totals {
  // Members of one group with about as many trips share a block, so that the lanes' tariffs seldom
  // change and few lanes are ever idle.
  var order: List<Size> = List.filled_by(cohort.size(), member => member)
  order.sort_by_int(member => {
    Int(cohort.groups[member]) * 256 + min(cohort.packed_trips(member).size, 255)
  })

  var totals = by_policy.map(_ => List<Int>())
  for edit column in totals { column.reserve_exact(order.size) }
  var lane_tariffs = by_policy.map(_ => LaneTariffs {})
  var lane_groups: [u32?; lane_count] = [none; lane_count], steps = List<Row>()
  for members in order.chunks(lane_count) {
    for lane, member in members {
      group = cohort.groups[member]
      if lane_groups[lane] == group { continue }
      lane_groups[lane] = group
      for at, by_group in by_policy { lane_tariffs[at].set(lane, by_group[group]) }
    }

    load_steps(cohort, members, edit steps)
    for at, edit column in totals {
      paid = replay_block(steps, lane_tariffs[at])
      for total in paid[..members.size] { column.push(Int(total)) }
    }
  }

  Totals { members: order, by_policy: totals }
}

// Returns what each rider pays in the month, in cents.
pub fn rider_totals(month: Ridership, policy: Policy) -> List<Int> {
  tested claim result == plain_totals(month, policy)

  by_policy = [tariffs(month, policy)]
  parallel.map(month.cohorts, cohort => cohort_totals(cohort, by_policy).in_order(0)).flatten()
}

// The same totals, by the plain replay of one rider at a time.
pub fn plain_totals(month: Ridership, policy: Policy) -> List<Int> {
  List.filled_by(month.rider_count(), at => {
    rider = month.rider(at)
    fares.total(rider.trips, policy.tariff(month.groups[rider.group]))
  })
}
