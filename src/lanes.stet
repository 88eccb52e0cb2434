// The fast replay. Each vector lane follows one rider's trips in order, with its own transfer clock
// and what's left under each cap, so that 16 riders are charged by the same instructions.
import parallel
import ./fares { Tariff, Trip, Trips }
import ./policies { Policy }
import ./ridership { Rider, Ridership }

const lane_count = 16

// A number for each lane.
type Row = [u32; lane_count]

// A trip is packed into 32 bits, with all that doesn't depend on the policy already worked out. Its
// minute is in the low 16, and the zones that it crosses are in the next 8. A lane that has run out
// of trips holds zeros.
const is_trip: u32 = 1 << 24
const starts_day: u32 = 1 << 25
const starts_week: u32 = 1 << 26

fn pack_trip(trip: Trip, previous: Trip?) -> u32 {
  var word = is_trip | (u32(trip.zones_crossed()) << 16) | u32(trip.minute)
  if previous?.day() != trip.day() { word |= starts_day }
  if previous?.week() != trip.week() { word |= starts_week }
  word
}

// Up to 16 riders. Row n of `steps` has the nth trip of each.
type Block { riders: List<Size>, groups: List<Size>, steps: List<Row> }

fn Block.new(everyone: [Rider], riders: [Size]) -> Block {
  longest = riders.map(at => everyone[at].trips.size).max() else panic("a block has a rider")
  var steps = List.filled(longest, [u32(0); lane_count])
  for lane, at in riders {
    var previous: Trip? = none
    for step, trip in everyone[at].trips {
      steps[step][lane] = pack_trip(trip, previous)
      previous = trip
    }
  }

  Block { riders: copy riders, groups: riders.map(at => everyone[at].group), steps }
}

// Each lane's tariff.
type LaneTariffs {
  base_fare: Row = [0; lane_count],
  zone_fare: Row = [0; lane_count],
  transfer_minutes: Row = [0; lane_count],
  max_transfers: Row = [0; lane_count],
  daily_cap: Row = [0; lane_count],
  weekly_cap: Row = [0; lane_count],

  // Where there's no cap, the largest one stands in, and these flags start it again on every trip.
  restarts: Row = [0; lane_count],
}

fn LaneTariffs.set(edit self, lane: Int, tariff: Tariff) {
  unlimited = Int(u32.max_value())
  @base_fare[lane] = u32(tariff.base_fare)
  @zone_fare[lane] = u32(tariff.zone_fare)
  @daily_cap[lane] = u32(tariff.daily_cap else unlimited)
  @weekly_cap[lane] = u32(tariff.weekly_cap else unlimited)
  if tariff.daily_cap is none { @restarts[lane] |= starts_day }
  if tariff.weekly_cap is none { @restarts[lane] |= starts_week }

  // No two trips are 2^16 minutes apart, and `replay_block` takes fewer than 2^32 of them, so any
  // larger limit acts as these do.
  @transfer_minutes[lane] = u32(min(tariff.transfer_minutes, 1 << 16))
  @max_transfers[lane] = u32(min(tariff.max_transfers else unlimited, unlimited))
}

// Returns each lane's total in cents.
//
// The wrapping operators only keep guards out of the vector code, and nothing that's used wraps: a
// Fare fits in 32 bits, a charge is at most what's left under each cap, and a total adds up fewer
// than 2^32 charges.
simd fn replay_block(steps: [Row], tariffs: LaneTariffs) -> [u64; lane_count] {
  require steps.size < 1 << 32

  var window_closes = [u32(0); lane_count], transfers_left = [u32(0); lane_count]
  var left_today = [u32(0); lane_count], left_this_week = [u32(0); lane_count]
  var totals = [u64(0); lane_count]
  for step in steps {
    var charges = [u32(0); lane_count]
    for k in 0..lane_count {
      word = step[k]
      minute = word & 0xffff
      is_transfer = (minute < window_closes[k]) & (transfers_left[k] != 0)
      window_closes[k] = if is_transfer {
        window_closes[k]
      } else {
        minute +% tariffs.transfer_minutes[k]
      }

      transfers_left[k] = if is_transfer {
        transfers_left[k] -% 1
      } else {
        tariffs.max_transfers[k]
      }

      flags = word | tariffs.restarts[k]
      today = if flags & starts_day != 0 { tariffs.daily_cap[k] } else { left_today[k] }
      this_week = if flags & starts_week != 0 { tariffs.weekly_cap[k] } else { left_this_week[k] }

      fare = tariffs.base_fare[k] +% (tariffs.zone_fare[k] *% ((word >> 16) & 0xff))
      is_free = is_transfer | (word & is_trip == 0)
      charges[k] = if is_free { 0 } else { min(fare, min(today, this_week)) }
      left_today[k] = today -% charges[k]
      left_this_week[k] = this_week -% charges[k]
    }

    for k in 0..lane_count { totals[k] = totals[k] +% u64(charges[k]) }
  }

  totals
}

fn Block.totals(self, by_group: [Tariff]) -> [u64; lane_count] {
  var tariffs = LaneTariffs {}
  for lane, group in @groups { tariffs.set(lane, by_group[group]) }
  replay_block(@steps, tariffs)
}

fn pack(riders: [Rider]) -> List<Block> {
  // Riders with about as many trips share a block, so that few lanes are ever idle.
  var order: List<Size> = List.filled_by(riders.size, at => at)
  order.sort_by_int(at => riders[at].trips.size)

  parallel.filled_by(order.size.ceil_div(lane_count), block => {
    Block(riders, order[block * lane_count..].first_items(lane_count))
  })
}

// A month that's packed once, to be replayed under many policies.
pub type Study { pub readonly month: Ridership, blocks: List<Block> }
  tested claim @blocks == pack(@month.riders)

pub fn Study.new(take month: Ridership) -> Study {
  blocks = pack(month.riders)
  Study { month, blocks }
}

// Returns what each rider pays in the month, in cents.
pub fn Study.rider_totals(self, policy: Policy) -> List<Int> {
  tested claim result == plain_totals(@month, policy)

  by_group = @month.groups.map(group => policy.tariff(group))
  block_totals = parallel.map(@blocks, block => block.totals(by_group))

  var totals = List.filled(@month.riders.size, 0)
  for at, block in @blocks {
    for lane, rider in block.riders { totals[rider] = Int(block_totals[at][lane]) }
  }

  totals
}

// The same totals, by the plain replay of one rider at a time.
pub fn plain_totals(month: Ridership, policy: Policy) -> List<Int> {
  month.riders.map(rider => fares.total(rider.trips, policy.tariff(month.groups[rider.group])))
}
