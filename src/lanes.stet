// The fast replay. Each vector lane follows one rider's trips in order, with its own transfer clock
// and what's left under each cap, so that 32 riders are charged by the same instructions.
part lanes/blocks, lanes/lane_tariffs, lanes/replays, proofs/lanes

import parallel
import ./cohorts { Cohort, PackedTrip, cohort_size }
import ./fares { Minute, Price, Tariff, Trip, minutes_per_day }
import ./ledgers { counted, is_same_day, is_same_week, ledger, owed, owed_for }
import ./month_tariffs { Tariffs, are_tariffs_of_each }
import ./passes { Choice, ExactChoice, Offer, PassNumber, no_pass }
import ./policies { Policy }
import ./ridership { Ridership }

const lane_count = 32

// A number for each lane.
type Row = [u32; lane_count]
type NarrowRow = [u16; lane_count]

// The lists start with what the members pay with no pass. This replays them with each pass that
// they're offered, and keeps the cheapest if it saves enough. Each round tries every lane's next
// offer.
fn Block.choose_passes(
  edit self,
  cohort: Cohort,
  members: [Size],
  given: Tariffs,
  edit totals: [Int],
  edit held: [PassNumber],
) {
  require members.size <= lane_count, totals.size == members.size, held.size == members.size
  spec histories = members.map(member => cohort.history(member))
  proved require @is_started_with(histories)
  proved require every k, member in members {
    is_best(held[k], totals[k], cohort, member, given, 0)
  }

  claim @is_started_with(histories)
  claim every k, member in members {
    member_choice(cohort, member, given) == ExactChoice { pass: held[k], total: totals[k] }
  }

  var without = [0; lane_count]
  for lane, total in totals { without[lane] = total }

  var rounds: Size = 0
  for member in members {
    rounds = max(rounds, given.offers_to(cohort.groups[member]).size)
  }

  var holding = [LaneTariffs { month_start: given.month_start }], replayed = [List<Int>()]
  for round in 0..rounds {
    invariant every k, member in members {
      is_best(held[k], totals[k], cohort, member, given, round)
    }

    holding[0].give_passes(cohort, members, given, round)
    replayed[0].clear()
    @replay(cohort, members, holding, edit replayed)
    for lane, member in members {
      invariant every k, each in members {
        is_best(held[k], totals[k], cohort, each, given, if k < lane { round + 1 } else { round })
      }

      offer = given.offers_to(cohort.groups[member]).get(round) else continue
      total = offer.price + replayed[0][lane]
      if total < totals[lane] { (held[lane], totals[lane]) = (offer.pass, total) }
    }
  }

  skip_small_savings(cohort, members, given, without, edit totals, edit held)
}

// Takes back each pass that saves too little on what its holder would pay `without` one.
fn skip_small_savings(
  cohort: Cohort,
  members: [Size],
  given: Tariffs,
  without: [Int; lane_count],
  edit totals: [Int],
  edit held: [PassNumber],
) {
  require members.size <= lane_count, totals.size == members.size, held.size == members.size
  proved require every k, member in members {
    is_best(no_pass, without[k], cohort, member, given, 0)
      and is_cheapest(held[k], totals[k], cohort, member, given)
  }

  claim every k, member in members {
    member_choice(cohort, member, given) == ExactChoice { pass: held[k], total: totals[k] }
  }

  if given.min_savings.is_empty() { return }
  for lane, member in members {
    if without[lane] - totals[lane] < given.min_saving(cohort.groups[member]) {
      (held[lane], totals[lane]) = (no_pass, without[lane])
    }
  }
}

// Chooses passes under each policy that has any. These members come after `first` others in its
// lists.
fn Block.choose_under_each(
  edit self,
  cohort: Cohort,
  members: [Size],
  by_policy: [Tariffs],
  first: Size,
  edit totals: [List<Int>],
  edit held: [List<PassNumber>],
  others: ProofOnly<List<Size>>,
) {
  require members.size <= lane_count
  spec histories = members.map(member => cohort.history(member))
  proved require @is_started_with(histories), others.size == first
  proved require totals.size == by_policy.size, held.size == by_policy.size
  proved require every p, given in by_policy {
    awaits_passes(totals[p], held[p], cohort, others, members, given)
  }

  claim are_owed(totals, cohort, others + members, by_policy)
  claim are_held(held, cohort, others + members, by_policy)

  for at, given in by_policy {
    invariant every p in at..by_policy.size {
      totals[p] == (old totals)[p] and held[p] == (old held)[p]
    }

    invariant every p in 0..at {
      is_owed(totals[p], cohort, others + members, by_policy[p])
        and is_held(held[p], cohort, others + members, by_policy[p])
    }

    if given.has_passes() {
      held[at].grow_by(members.size, no_pass)
      @choose_passes(cohort, members, given, edit totals[at][first..], edit held[at][first..])
    }
  }
}

// Gives each member's lane the pass of their offer at `round`, if they have so many.
fn LaneTariffs.give_passes(
  edit self,
  cohort: Cohort,
  members: [Size],
  given: Tariffs,
  round: Size,
) {
  require members.size <= lane_count
  claim @month_start == old @month_start
  claim every k, member in members { has_pass(@given[k], cohort, member, given, round) }

  for lane, member in members {
    group = cohort.groups[member]
    offer = given.offers_to(group).get(round) else continue
    @set(lane, given.by_group[group].with_pass(offer.boundaries))
  }
}

// What a cohort's members pay under each policy, in cents, and the passes that they hold. Each
// policy's lists are in the order of `members`, in which a group's members are together.
pub type Totals {
  pub readonly members: List<Size>,
  pub readonly by_policy: List<List<Int>>,
  held: List<List<PassNumber>>,  // A policy with no passes has an empty list.
}
  // Each member is listed once.
  claim is_permutation(@members, range_list(0, @members.size))

// The pass of the member who's listed at `at`.
pub fn Totals.pass(self, policy: Int, at: Int) -> PassNumber {
  if @held[policy].is_empty() { no_pass } else { @held[policy][at] }
}

// Whether these are what the cohort's members owe and hold under each policy.
pub spec fn Totals.are_for(self, cohort: Cohort, by_policy: [Tariffs]) -> Bool {
  @members.size == cohort.size()
    and are_owed(@by_policy, cohort, @members, by_policy)
    and are_held(@held, cohort, @members, by_policy)
}

pub spec fn are_owed(
  totals: [[Int]],
  cohort: Cohort,
  members: [Size],
  by_policy: [Tariffs],
) -> Bool {
  totals.size == by_policy.size
    and every p, column in totals { is_owed(column, cohort, members, by_policy[p]) }
}

spec fn are_held(
  held: [[PassNumber]],
  cohort: Cohort,
  members: [Size],
  by_policy: [Tariffs],
) -> Bool {
  held.size == by_policy.size
    and every p, column in held { is_held(column, cohort, members, by_policy[p]) }
}

pub spec fn member_choice(cohort: Cohort, member: Int, given: Tariffs) -> ExactChoice {
  nothing = ExactChoice { pass: no_pass, total: 0 }
  group = cohort.groups.get(member) else return nothing
  tariff = given.by_group.get(group) else return nothing
  offers = given.offers_to(group)
  passes.held(cohort.history(member), tariff, offers, given.month_start, given.min_saving(group))
}

pub spec fn member_owes(cohort: Cohort, member: Int, given: Tariffs) -> Int {
  member_choice(cohort, member, given).total
}

// Returns one policy's totals in the cohort's own order.
pub fn Totals.in_order(self, policy: Int) -> List<Int> {
  claim result.size == @members.size
  claim every member in 0..result.size {
    any at in 0..@members.size {
      @members[at] == member and result[member] == @by_policy[policy][at]
    }
  }

  var totals = List.filled(@members.size, 0)
  for at, member in @members { totals[member] = @by_policy[policy][at] }

  totals
}

// The same, with each member's pass.
fn Totals.choices(self, policy: Int) -> List<Choice> {
  claim result.size == @members.size
  claim every member in 0..result.size {
    any at in 0..@members.size {
      @members[at] == member
        and result[member] == Choice { pass: @pass(policy, at), total: @by_policy[policy][at] }
    }
  }

  var choices = List.filled(@members.size, Choice { pass: no_pass, total: 0 })
  for at, member in @members {
    choices[member] = Choice { pass: @pass(policy, at), total: @by_policy[policy][at] }
  }

  choices
}

// A block of members' trips is loaded into lanes, and replayed under every policy while it's still
// in the nearest cache.
pub fn cohort_totals(cohort: Cohort, by_policy: [Tariffs]) -> Totals {
  claim result.are_for(cohort, by_policy)

  // Members of one group with about as many trips share a block, so that the lanes' tariffs seldom
  // change and few lanes are ever idle.
  var order: List<Size> = List.filled_by(cohort.size(), member => member)
  prove order == range_list(0, cohort.size())
  order.sort_by_int(member => {
    Int(cohort.groups[member]) * 0x1_0000 + min(cohort.packed_trips(member).size, 0xffff)
  })

  var totals = by_policy.map(_ => List<Int>())
  for edit column in totals { column.reserve_exact(order.size) }
  var held = by_policy.map(_ => List<PassNumber>())
  for edit column in held { column.reserve_exact(order.size) }
  var lane_tariffs = by_policy.map(given => LaneTariffs { month_start: given.month_start })
  var lane_groups: [u32?; lane_count] = [none; lane_count], block = Block {}
  for first in 0..order.size by lane_count {
    invariant are_owed(totals, cohort, order[..min(first, order.size)], by_policy)
    invariant are_held(held, cohort, order[..min(first, order.size)], by_policy)

    // A lane keeps its tariffs from block to block, while its group stays the same.
    invariant are_set(lane_tariffs, lane_groups, by_policy)

    members = order[first..].first_items(lane_count)
    for next in order[first + members.size..].first_items(lane_count) { cohort.prefetch(next) }
    for lane, member in members {
      invariant are_set(lane_tariffs, lane_groups, by_policy)
      invariant every k in 0..lane { lane_groups[k] == cohort.groups[members[k]] }

      group = cohort.groups[member]
      if lane_groups[lane] == group { continue }
      lane_groups[lane] = group
      spec earlier = lane_tariffs
      for at, given in by_policy {
        invariant lane_tariffs.size == earlier.size and every p, each in lane_tariffs {
          each.month_start == earlier[p].month_start
            and if p < at {
              group < by_policy[p].by_group.size
                and each.given == earlier[p].given.with_item_at(lane, by_policy[p].by_group[group])
            } else {
              each.given == earlier[p].given
            }
        }

        lane_tariffs[at].set(lane, given.by_group[group])
      }
    }

    block.start(cohort, members)
    block.replay(cohort, members, lane_tariffs, edit totals)
    block.choose_under_each(
      cohort,
      members,
      by_policy,
      first,
      edit totals,
      edit held,
      proof_only(copy order[..first]),
    )
    prove order[..first] + members == order[..min(first + lane_count, order.size)]
  }

  Totals { members: order, by_policy: totals, held }
}

// Returns, for each policy, the pass and the total of each of one cohort's riders.
pub fn cohort_columns(
  month: Ridership,
  cohort: Size,
  by_policy: [Tariffs],
  all: ProofOnly<List<Policy>>,
) -> List<List<Choice>> {
  proved require are_tariffs_of_each(by_policy, month, all)
  claim result.size == all.size and every p, column in result {
    column.size == month.cohorts[cohort].size() and every member, choice in column {
      choice.total == month.owes(cohort * cohort_size + member, all[p])
        and choice.pass == month.choice(cohort * cohort_size + member, all[p]).pass
    }
  }

  totals = cohort_totals(month.cohorts[cohort], by_policy)
  List.filled_by(by_policy.size, policy => totals.choices(policy))
}

// Returns what each rider pays in the month, in cents.
pub fn rider_totals(month: Ridership, policy: Policy) -> List<Int> {
  claim result == month.all_owe(policy)
  claim if plain_totals(month, policy) returns plain { result == plain }

  by_policy = [Tariffs(month, policy)]
  parts = parallel.map(month.cohorts, cohort => cohort_totals(cohort, by_policy).in_order(0))
  proof cohorts_join_up(month, policy, parts, parts.size)
  parts.flatten()
}

// The same totals, by the plain replay of one rider at a time.
pub fn plain_totals(month: Ridership, policy: Policy) -> List<Int> {
  claim result == month.all_owe(policy)

  List.filled_by(month.rider_count(), at => month.choose(month.rider(at), policy).total)
}
