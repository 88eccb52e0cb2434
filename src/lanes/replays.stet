// Charges a block's trips. The narrow replay has 16-bit lanes, and is used where the amounts fit
// and all the steps are loaded at once. The wide one has 32-bit lanes, and takes any block.
part of lanes

// Replays those members under each policy, and adds their totals to that policy's list.
fn Block.replay(
  edit self,
  cohort: Cohort,
  members: [Size],
  by_policy: [LaneTariffs],
  edit totals: [List<Int>],
) {
  require members.size <= lane_count, totals.size == by_policy.size
  spec histories = members.map(member => cohort.history(member))
  proved require @is_started_with(histories)
  claim @is_started_with(histories)
  claim every p, column in totals {
    column == (old totals)[p] + lanes_owe(histories, by_policy[p])
  }

  longest = @longest
  prove every each in by_policy {
    every k, trips in histories {
      owed_for(trips, each.given[k], each.month_start, longest)
        == owed(trips, each.given[k], each.month_start)
    }
  }

  if longest <= max_steps and by_policy.all(each => @is_narrow(each)) {
    for at, edit column in totals {
      column.extend(
        replay_narrow(@steps[..@size], by_policy[at], proof_only(histories))[..members.size]
      )
    }

    return
  }

  var meters = by_policy.map(each => Meters(each))
  for first in 0..longest by max_steps {
    invariant @is_started_with(histories) and @longest == longest
    invariant first >= longest or remembers(@days, @weeks, histories, first)

    invariant meters.size == by_policy.size
      and every p, each in meters { each.follow(histories, by_policy[p], min(first, longest)) }

    if longest > max_steps {
      @load(cohort, members, first, min(longest - first, max_steps))
    }

    for at, edit each in meters {
      invariant every p, other in meters {
        other.follow(histories, by_policy[p], if p < at { first + @size } else { first })
      }

      each.replay_wide(@steps[..@size], by_policy[at], proof_only(histories), proof_only(first))
    }
  }

  for at, edit column in totals {
    invariant are_extended(totals, old totals, at, histories, by_policy)

    spec (earlier, due) = (column, lanes_owe(histories, by_policy[at]))
    prove every k in 0..members.size {
      meters[at].totals[k]
        == counted(histories[k], by_policy[at].given[k], by_policy[at].month_start, longest)
    }

    for k, total in meters[at].totals[..members.size] {
      column.push(by_policy[at].cap_month(k, Int(total)))
    }

    prove column == earlier + due
  }
}

// Each lane's transfer clock, what's left under its caps, and its total in cents.
type Meters {
  window_closes: Row = [0; lane_count],
  transfers_left: Row = [0; lane_count],
  left_today: Row,
  left_this_week: Row,
  totals: [u64; lane_count] = [0; lane_count],
}

fn Meters.new(tariffs: LaneTariffs) -> Meters {
  Meters { left_today: tariffs.daily_cap, left_this_week: tariffs.weekly_cap }
}

// Charges the next steps, under any tariffs.
//
// The wrapping operators only keep guards out of the vector code. The claim shows that they lose
// nothing: a Fare fits in 32 bits, a charge is at most what's left under each cap, and a total adds
// up fewer than 2^32 charges.
simd fn Meters.replay_wide(
  edit self,
  steps: [Step],
  tariffs: LaneTariffs,
  histories: ProofOnly<Histories>,
  first: ProofOnly<Size>,
) {
  proved require show(steps, histories, first), first + steps.size <= unlimited
  proved require @follow(histories, tariffs, first)
  claim @follow(histories, tariffs, first + steps.size)

  var window_closes = @window_closes, transfers_left = @transfers_left
  var left_today = @left_today, left_this_week = @left_this_week, totals = @totals
  for at, step in steps {
    spec meters = wide_meters(window_closes, transfers_left, left_today, left_this_week, totals)

    invariant follow(meters, histories, tariffs, first + at, unlimited)

    var charges = [u32(0); lane_count]
    for k in 0..lane_count {
      spec now = wide_meters(window_closes, transfers_left, left_today, left_this_week, totals)

      invariant every j in 0..min(k, histories.size) {
        Meter { ..now[j], total: totals[j] + charges[j] }
          == meters[j].next(step, j, tariffs.given[j], tariffs.month_start, unlimited)
      }

      prove tariffs.has(k, tariffs.given[k]) and now[k] == meters[k]
      prove if k < histories.size { step.shows(k, histories[k], first + at) }
      minute = u32(step.minute[k])
      is_transfer = (minute < window_closes[k]) & (transfers_left[k] != 0)
      window_closes[k] = if is_transfer {
        window_closes[k]
      } else {
        minute +% tariffs.transfer_minutes[k]
      }

      transfers_left[k] = if is_transfer {
        transfers_left[k] -% 1
      } else {
        tariffs.max_transfers[k]
      }

      keeps_day = u32(step.is_same_day[k] & tariffs.has_daily_cap[k]) != 0
      keeps_week = u32(step.is_same_week[k] & tariffs.has_weekly_cap[k]) != 0
      today = if keeps_day { left_today[k] } else { tariffs.daily_cap[k] }
      this_week = if keeps_week { left_this_week[k] } else { tariffs.weekly_cap[k] }

      is_in_month = minute >= u32(tariffs.month_start)
      base = if is_in_month { tariffs.base_fare[k] } else { tariffs.lead_in_fare[k] }
      covered = if is_in_month { u32(tariffs.covered[k]) } else { 0 }
      zones = u32(step.zones_crossed[k]).saturating_sub(covered)
      fare = base +% (tariffs.zone_fare[k] *% zones)
      prove if k < histories.size {
        fare == tariffs.given[k].fare_across(step.zones_crossed[k], is_in_month)
      }

      is_free = is_transfer | (u32(step.is_trip[k]) == 0)
      charge = if is_free { 0 } else { min(fare, min(today, this_week)) }
      left_today[k] = today -% charge
      left_this_week[k] = this_week -% charge
      charges[k] = if is_in_month { charge } else { 0 }
    }

    for k in 0..lane_count { totals[k] = totals[k] +% u64(charges[k]) }

    // Each lane has taken an exact step, and that's what its rider's ledger does.
    prove every k, trips in histories {
      meters[k].next(step, k, tariffs.given[k], tariffs.month_start, unlimited)
        .follows(trips, tariffs.given[k], tariffs.month_start, first + at + 1, unlimited)
    } by {
      meter_follows_step(
        meters[k],
        step,
        k,
        trips,
        tariffs.given[k],
        tariffs.month_start,
        first + at,
        unlimited,
      )
    }
  }

  self = Meters { window_closes, transfers_left, left_today, left_this_week, totals }
}

const narrow_max = 0xffff

// Whether every fare and cap fits in 16 bits, as nearly any city's do.
fn Block.is_narrow(self, tariffs: LaneTariffs) -> Bool {
  top_fare = tariffs.top_base_fare + tariffs.top_zone_fare * @most_zones
  max(top_fare, tariffs.top_cap) <= narrow_max
}

// In a narrow block, no fare, minute or count of transfers is above `narrow_max`. So a limit that's
// larger acts as that does.
inline fn narrowed(row: Row) -> NarrowRow {
  claim every k in 0..lane_count { result[k] == min(row[k], narrow_max) }

  var narrow = [u16(0); lane_count]
  for k in 0..lane_count { narrow[k] = u16(min(row[k], narrow_max)) }
  narrow
}

// The same as `replay_wide` for all of a narrow block's steps, in half as many vectors. Only a
// total's low half wraps, and it carries into its high half.
simd fn replay_narrow(
  steps: [Step],
  tariffs: LaneTariffs,
  histories: ProofOnly<Histories>,
) -> [Int; lane_count] {
  proved require show(steps, histories, 0), steps.size <= max_steps, tariffs.top_cap <= narrow_max
  proved require every step in steps {
    every k, tariff in tariffs.given { fits(tariff, step.zones_crossed[k], narrow_max) }
  }

  claim every k, trips in histories {
    result[k] == owed_for(trips, tariffs.given[k], tariffs.month_start, steps.size)
  }

  (base_fare, zone_fare) = (narrowed(tariffs.base_fare), narrowed(tariffs.zone_fare))
  lead_in_fare = narrowed(tariffs.lead_in_fare)
  (minutes, transfers) = (narrowed(tariffs.transfer_minutes), narrowed(tariffs.max_transfers))
  (daily_cap, weekly_cap) = (narrowed(tariffs.daily_cap), narrowed(tariffs.weekly_cap))

  var window_closes = [u16(0); lane_count], transfers_left = [u16(0); lane_count]
  var left_today = copy daily_cap, left_this_week = copy weekly_cap
  var low = [u16(0); lane_count], high = [u16(0); lane_count]
  for at, step in steps {
    spec meters =
      narrow_meters(window_closes, transfers_left, left_today, left_this_week, low, high)

    invariant follow(meters, histories, tariffs, at, narrow_max)

    for k in 0..lane_count {
      spec now = narrow_meters(window_closes, transfers_left, left_today, left_this_week, low, high)

      invariant every j in 0..min(k, histories.size) {
        now[j] == meters[j].next(step, j, tariffs.given[j], tariffs.month_start, narrow_max)
      }

      prove tariffs.has(k, tariffs.given[k]) and now[k] == meters[k]
      prove if k < histories.size { step.shows(k, histories[k], at) and high[k] < max_steps }
      minute = step.minute[k]
      is_transfer = (minute < window_closes[k]) & (transfers_left[k] != 0)
      window_closes[k] = if is_transfer {
        window_closes[k]
      } else {
        minute.saturating_add(minutes[k])
      }

      transfers_left[k] = if is_transfer { transfers_left[k] -% 1 } else { transfers[k] }

      keeps_day = step.is_same_day[k] & tariffs.has_daily_cap[k]
      keeps_week = step.is_same_week[k] & tariffs.has_weekly_cap[k]
      today = (left_today[k] & keeps_day) | (daily_cap[k] & ~keeps_day)
      this_week = (left_this_week[k] & keeps_week) | (weekly_cap[k] & ~keeps_week)

      is_in_month = minute >= tariffs.month_start
      base = if is_in_month { base_fare[k] } else { lead_in_fare[k] }
      zones = step.zones_crossed[k].saturating_sub(if is_in_month { tariffs.covered[k] } else { 0 })
      fare = (base +% (zone_fare[k] *% zones)) & step.is_trip[k]
      spec tariff = tariffs.given[k]
      prove if k < histories.size {
        today == left_under(tariff.daily_cap, step.is_same_day[k], left_today[k], narrow_max)
      }

      prove if k < histories.size {
        this_week
          == left_under(tariff.weekly_cap, step.is_same_week[k], left_this_week[k], narrow_max)
      }

      prove if k < histories.size {
        fare
          == if step.is_trip[k] == 0 {
            0
          } else {
            tariff.fare_across(step.zones_crossed[k], is_in_month)
          }
      }

      charge = if is_transfer { 0 } else { min(fare, min(today, this_week)) }
      left_today[k] = today -% charge
      left_this_week[k] = this_week -% charge
      added = if is_in_month { charge } else { 0 }
      low[k] = low[k] +% added
      high[k] = if low[k] < added { high[k] +% 1 } else { high[k] }
    }

    // Each lane has taken an exact step, and that's what its rider's ledger does.
    prove every k, trips in histories {
      meters[k].next(step, k, tariffs.given[k], tariffs.month_start, narrow_max)
        .follows(trips, tariffs.given[k], tariffs.month_start, at + 1, narrow_max)
    } by {
      meter_follows_step(
        meters[k],
        step,
        k,
        trips,
        tariffs.given[k],
        tariffs.month_start,
        at,
        narrow_max,
      )
    }
  }

  var totals = [0; lane_count]
  for k in 0..lane_count {
    totals[k] = Int(min((u32(high[k]) << 16) | u32(low[k]), tariffs.monthly_cap[k]))
  }

  totals
}
