// One tariff for each lane, laid out as vectors.
part of lanes

const unlimited = 0xffff_ffff

// Each lane's tariff. Where there's no cap, the largest one stands in, and its mask starts it again
// on every trip. A trip before the minute `month_start` is charged, but left out of the total.
type LaneTariffs {
  month_start: Minute,
  base_fare: Row = [0; lane_count],
  lead_in_fare: Row = [0; lane_count],
  zone_fare: Row = [0; lane_count],
  covered: NarrowRow = [0; lane_count],
  transfer_minutes: Row = [0; lane_count],
  max_transfers: Row = [0; lane_count],
  daily_cap: Row = [unlimited; lane_count],
  weekly_cap: Row = [unlimited; lane_count],
  monthly_cap: Row = [unlimited; lane_count],
  has_daily_cap: NarrowRow = [0; lane_count],
  has_weekly_cap: NarrowRow = [0; lane_count],

  // These are the most of any tariff that a lane has had.
  top_base_fare: Int = 0,
  top_zone_fare: Int = 0,
  top_cap: Int = 0,

  given: ProofOnly<List<Tariff>> = proof_only(idle_tariffs()),
}
  claim @given.size == lane_count and every k, tariff in @given { @has(k, tariff) }

fn LaneTariffs.set(edit self, lane: Int, tariff: Tariff) {
  claim @given == (old @given).with_item_at(lane, tariff)

  @base_fare[lane] = u32(tariff.base_fare)
  @lead_in_fare[lane] = u32(tariff.lead_in_base())
  @zone_fare[lane] = u32(tariff.zone_fare)
  @covered[lane] = tariff.covered
  @daily_cap[lane] = u32(tariff.daily_cap else unlimited)
  @weekly_cap[lane] = u32(tariff.weekly_cap else unlimited)
  @monthly_cap[lane] = u32(tariff.monthly_cap else unlimited)
  @has_daily_cap[lane] = mask(tariff.daily_cap is not none)
  @has_weekly_cap[lane] = mask(tariff.weekly_cap is not none)

  // No two trips are 2^16 minutes apart, and a rider has fewer than 2^32 of them, so any
  // larger limit acts as these do.
  @transfer_minutes[lane] = u32(min(tariff.transfer_minutes, 1 << 16))
  @max_transfers[lane] = u32(min(tariff.max_transfers else unlimited, unlimited))

  @top_base_fare = max(@top_base_fare, max(tariff.base_fare, tariff.lead_in_base()))
  @top_zone_fare = max(@top_zone_fare, tariff.zone_fare)
  @top_cap = max(@top_cap, max(tariff.daily_cap else 0, tariff.weekly_cap else 0))
  @given = proof_only(@given.with_item_at(lane, tariff))
}

// Every trip after the monthly cap is reached is free, so the lanes only apply it to the total.
inline fn LaneTariffs.cap_month(self, lane: Int, total: Int) -> Int {
  if @monthly_cap[lane] == unlimited { total } else { min(total, @monthly_cap[lane]) }
}

// Gives each member's lane their group's tariff under each policy. A lane keeps its tariffs from
// block to block, while its group in `lane_groups` stays the same.
inline fn give_tariffs(
  edit lane_tariffs: [LaneTariffs],
  edit lane_groups: [u32?; lane_count],
  cohort: Cohort,
  members: [Size],
  by_policy: [Tariffs],
) {
  proved require are_set(lane_tariffs, lane_groups, by_policy), members.size <= lane_count
  claim are_set(lane_tariffs, lane_groups, by_policy)
  claim every k, member in members { lane_groups[k] == cohort.groups[member] }

  for lane, member in members {
    group = cohort.groups[member]
    if lane_groups[lane] == group { continue }
    lane_groups[lane] = group
    spec earlier = lane_tariffs
    for at, given in by_policy {
      invariant lane_tariffs.size == earlier.size and every p, each in lane_tariffs {
        each.month_start == earlier[p].month_start
          and if p < at {
            group < by_policy[p].by_group.size
              and each.given == earlier[p].given.with_item_at(lane, by_policy[p].by_group[group])
          } else {
            each.given == earlier[p].given
          }
      }

      lane_tariffs[at].set(lane, given.by_group[group])
    }
  }
}
