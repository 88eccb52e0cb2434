// The fast replay. Each vector lane follows one rider's trips in order, with its own transfer clock
// and what's left under each cap, so that 32 riders are charged by the same instructions.
//
// This file has what other modules call. For each block of riders, `cohort_totals` gives the lanes
// their tariffs, loads their trips, replays them and chooses their passes. Each of those jobs has a
// part in lanes/, and so do the Totals that it returns.
part lanes/blocks, lanes/lane_tariffs, lanes/replays, lanes/choosing, lanes/totals, proofs/lanes

import parallel
import ./cohorts { Cohort, PackedTrip, cohort_size }
import ./fares { Minute, Price, Tariff, Trip, minutes_per_day }
import ./ledgers { counted, is_same_day, is_same_week, ledger, owed, owed_for }
import ./month_tariffs { Tariffs, are_tariffs_of_each }
import ./passes { Choice, ExactChoice, Offer, PassNumber, no_pass }
import ./policies { Policy }
import ./ridership { Ridership }

const lane_count = 32

// A number for each lane.
type Row = [u32; lane_count]
type NarrowRow = [u16; lane_count]

// Returns what each rider pays in the month, in cents.
pub fn rider_totals(month: Ridership, policy: Policy) -> List<Int> {
  claim result == month.all_owe(policy)
  claim if plain_totals(month, policy) returns plain { result == plain }

  by_policy = [Tariffs(month, policy)]
  parts = parallel.map(month.cohorts, cohort => cohort_totals(cohort, by_policy).in_order(0))
  proof cohorts_join_up(month, policy, parts, parts.size)
  parts.flatten()
}

// The same totals, by the plain replay of one rider at a time.
pub fn plain_totals(month: Ridership, policy: Policy) -> List<Int> {
  claim result == month.all_owe(policy)

  List.filled_by(month.rider_count(), at => month.choose(month.rider(at), policy).total)
}

// Returns, for each policy, the pass and the total of each of one cohort's riders.
pub fn cohort_columns(
  month: Ridership,
  cohort: Size,
  by_policy: [Tariffs],
  all: ProofOnly<List<Policy>>,
) -> List<List<Choice>> {
  proved require are_tariffs_of_each(by_policy, month, all)
  claim result.size == all.size and every p, column in result {
    column.size == month.cohorts[cohort].size() and every member, choice in column {
      choice.total == month.owes(cohort * cohort_size + member, all[p])
        and choice.pass == month.choice(cohort * cohort_size + member, all[p]).pass
    }
  }

  totals = cohort_totals(month.cohorts[cohort], by_policy)
  List.filled_by(by_policy.size, policy => totals.choices(policy))
}

// A block of members' trips is loaded into lanes, and replayed under every policy while it's still
// in the nearest cache.
pub fn cohort_totals(cohort: Cohort, by_policy: [Tariffs]) -> Totals {
  claim result.are_for(cohort, by_policy)

  // Members of one group with about as many trips share a block, so that the lanes' tariffs seldom
  // change and few lanes are ever idle.
  var order: List<Size> = List.filled_by(cohort.size(), member => member)
  prove order == range_list(0, cohort.size())
  order.sort_by_int(member => {
    Int(cohort.groups[member]) * 0x1_0000 + min(cohort.packed_trips(member).size, 0xffff)
  })

  var totals = by_policy.map(_ => List<Int>())
  for edit column in totals { column.reserve_exact(order.size) }
  var held = by_policy.map(_ => List<PassNumber>())
  for edit column in held { column.reserve_exact(order.size) }
  var lane_tariffs = by_policy.map(given => LaneTariffs { month_start: given.month_start })
  var lane_groups: [u32?; lane_count] = [none; lane_count], block = Block {}
  for first in 0..order.size by lane_count {
    invariant are_owed(totals, cohort, order[..min(first, order.size)], by_policy)
    invariant are_held(held, cohort, order[..min(first, order.size)], by_policy)
    invariant are_set(lane_tariffs, lane_groups, by_policy)

    members = order[first..].first_items(lane_count)
    for next in order[first + members.size..].first_items(lane_count) { cohort.prefetch(next) }
    give_tariffs(edit lane_tariffs, edit lane_groups, cohort, members, by_policy)
    block.start(cohort, members)
    block.replay(cohort, members, lane_tariffs, edit totals)
    block.choose_under_each(
      cohort,
      members,
      by_policy,
      first,
      edit totals,
      edit held,
      proof_only(copy order[..first]),
    )
    prove order[..first] + members == order[..min(first + lane_count, order.size)]
  }

  Totals { members: order, by_policy: totals, held }
}
