// Who wins and who loses when one policy replaces another. Amounts are in cents.
part proofs/impact

import parallel
import ./cohorts { Cohort, cohort_size }
import ./lanes { Totals, member_owes }
import ./month_tariffs { Tariffs, are_tariffs_of }
import ./passes { PassNumber }
import ./policies { Policy }
import ./ridership { Ridership }

pub data Impact {
  riders: Size = 0,
  before: Int = 0,
  after: Int = 0,
  paying_more: Size = 0,
  paying_less: Size = 0,
  largest_rise: Int = 0,
}

// The figures of an impact that are sums over its riders.
pub spec type Figure = riders | before | after | paying_more | paying_less

pub spec fn Impact.figure(self, figure: Figure) -> Int {
  match figure {
    :riders => @riders
    :before => @before
    :after => @after
    :paying_more => @paying_more
    :paying_less => @paying_less
  }
}

// What a rider with these two totals adds to a figure.
pub spec fn rider_figure(figure: Figure, before: Int, after: Int) -> Int {
  match figure {
    :riders => 1
    :before => before
    :after => after
    :paying_more => Int(after > before)
    :paying_less => Int(after < before)
  }
}

// `before` and `after` have some riders' totals.
simd fn Impact.of(before: [Int], after: [Int]) -> Impact {
  require before.size == after.size
  claim every figure: Figure {
    result.figure(figure) == figure_sum(figure, before, after, before.size)
  }

  var paying_more = 0, paying_less = 0, largest_rise = 0
  for at in 0..before.size {
    invariant paying_more == figure_sum(:paying_more, before, after, at)
    invariant paying_less == figure_sum(:paying_less, before, after, at)

    paying_more += Int(after[at] > before[at])
    paying_less += Int(after[at] < before[at])
    largest_rise = max(largest_rise, after[at] - before[at])
  }

  Impact {
    riders: before.size,
    before: before.sum(),
    after: after.sum(),
    paying_more,
    paying_less,
    largest_rise,
  }
}

fn Impact.add(edit self, other: Impact) {
  @riders += other.riders
  @before += other.before
  @after += other.after
  @paying_more += other.paying_more
  @paying_less += other.paying_less
  @largest_rise = max(@largest_rise, other.largest_rise)
}

// How much more, or less, a rider would pay.
pub data Change { rider: Size, cents: Int }

// Keeps at most `count`, with the largest first. Of riders who tie, the earlier one comes first.
fn keep_largest(edit changes: List<Change>, count: Size) {
  changes.sort_by(change => (-change.cents, change.rider))
  changes.truncate(count)
}

// Returns at most `count` of a cohort's riders, whose totals rise most.
fn largest_rises(
  first_rider: Size,
  members: [Size],
  from: [Int],
  to: [Int],
  count: Size,
) -> List<Change> {
  require from.size == members.size, to.size == members.size

  var found = List<Change>()
  if count == 0 { return found }

  // A rise has to beat this one.
  var least = Change { rider: 0, cents: 0 }
  for at, member in members {
    change = Change { rider: first_rider + member, cents: to[at] - from[at] }
    if change.cents < least.cents { continue }
    if change.cents == least.cents and change.rider >= least.rider { continue }
    found.push(change)
    if found.size > 2 * count {
      keep_largest(edit found, count)
      least = found[count - 1]
    }
  }

  keep_largest(edit found, count)
  found
}

// The riders who'd hold each pass before and each pass after. A pairing with none is left out.
pub type Pairings = Map<(PassNumber, PassNumber), Impact>

// Adds up a cohort's totals by the passes held under the first policy and under another.
fn pairings(replayed: Totals, policy: Size) -> Pairings {
  (before, after) = (replayed.by_policy[0], replayed.by_policy[policy])
  held = List.filled_by(before.size, at => (replayed.pass(0, at), replayed.pass(policy, at)))
  var found: Pairings = Map(), start = 0
  for run in held.chunks_by(pair => pair) {
    end = start + run.size
    found.get_or_insert(run[0], Impact {}).add(Impact.of(before[start..end], after[start..end]))
    start = end
  }

  found
}

// `groups` is in the order of the month's groups. `rises` and `falls` have the riders who'd lose
// most and gain most. `pairings` is empty if neither policy has passes.
pub data Comparison {
  groups: List<Impact>,
  everyone: Impact = Impact {},
  rises: List<Change> = [],
  falls: List<Change> = [],
  pairings: Pairings = Map(),
}

// A place in a comparison's table. With no group, it's in the row for everyone.
pub spec data Cell { group: Size?, figure: Figure }

pub spec fn Cell.covers(self, group: Int) -> Bool {
  if @group is some(own) { own == group }
}

// What a rider adds to a cell, by their own totals.
pub spec fn Cell.of_rider(
  self,
  month: Ridership,
  current: Policy,
  proposed: Policy,
  rider: Int,
) -> Int {
  if not (0 <= rider < month.rider_count() and @covers(month.group(rider))) { return 0 }
  rider_figure(@figure, month.owes(rider, current), month.owes(rider, proposed))
}

pub spec fn Cell.of_riders(
  self,
  month: Ridership,
  current: Policy,
  proposed: Policy,
  start: Int,
  end: Int,
) -> Int {
  range_list(start, end).sum(rider => @of_rider(month, current, proposed, rider))
}

pub spec fn Comparison.value(self, cell: Cell) -> Int {
  row = if cell.group is some(group) { @groups.get(group) else Impact {} } else { @everyone }
  row.figure(cell.figure)
}

// Whether there's a row for every group, and each cell adds up all of its riders and no others.
pub spec fn Comparison.adds_up(self, month: Ridership, current: Policy, proposed: Policy) -> Bool {
  @groups.size == month.groups.size and every cell: Cell {
    @value(cell) == cell.of_riders(month, current, proposed, 0, month.rider_count())
  }
}

// One cohort's part of a comparison. `groups` has only those that it has members of.
data Share {
  groups: List<(Size, Impact)>,
  rises: List<Change>,
  falls: List<Change>,
  pairings: Pairings,
}

// Adds up the totals of each span, which is a run of `members` who are in one group.
fn span_impacts(
  cohort: Cohort,
  spans: [[Size]],
  before: [Int],
  after: [Int],
) -> List<(Size, Impact)> {
  spec members = spans.flat_map(span => span)
  proved require every span in spans {
    every member in span { cohort.groups.get(member) == cohort.groups.get(span[0]) }
  }

  claim every cell: Cell {
    cell.of_impacts(result) == cell.of_members(cohort, members, before, after, 0, members.size)
  }

  var groups = List<(Size, Impact)>(), start = 0
  for at, span in spans {
    invariant start == spans[..at].flat_map(each => each).size
    invariant every cell: Cell {
      cell.of_impacts(groups) == cell.of_members(cohort, members, before, after, 0, start)
    }

    end = start + span.size
    (group, impact) = (cohort.groups[span[0]], Impact.of(before[start..end], after[start..end]))
    proof span_is_in_place(spans, at)
    prove every cell: Cell {
      cell.of_impact(group, impact) == cell.of_members(cohort, members, before, after, start, end)
    } by {
      span_adds_up(cell, cohort, members, before, after, start, end, group)
    }

    groups.push((group, impact))
    start = end
  }

  groups
}

// Returns a share for each policy after the first.
fn shares(cohort: Cohort, first_rider: Size, by_policy: [Tariffs], examples: Size) -> List<Share> {
  claim result.size == by_policy.size - 1
    and every p, share in result { share.is_of(cohort, by_policy[0], by_policy[p + 1]) }

  replayed = lanes.cohort_totals(cohort, by_policy)
  Totals { members, by_policy: totals, .. } = replayed
  spans = members.chunks_by(member => cohort.groups[member])
  prove spans.flat_map(span => span) == members
  before = totals[0]
  List.filled_by(totals.size - 1, proposal => {
    after = totals[proposal + 1]
    has_passes = by_policy[0].has_passes() or by_policy[proposal + 1].has_passes()
    share = Share {
      groups: span_impacts(cohort, spans, before, after),
      rises: largest_rises(first_rider, members, before, after, examples),
      falls: largest_rises(first_rider, members, after, before, examples),
      pairings: if has_passes { pairings(replayed, proposal + 1) } else { Map() },
    }

    proof order_is_ignored(cohort, members, before, after, by_policy[0], by_policy[proposal + 1])
    share
  })
}

fn Comparison.add(edit self, share: Share) {
  claim @groups.size == old @groups.size
  claim every cell: Cell {
    @value(cell) == (old self).value(cell) + cell.of_impacts(share.groups)
  }

  for (group, impact) in share.groups {
    @groups[group].add(impact)
    @everyone.add(impact)
  }

  @rises.extend(share.rises)
  @falls.extend(share.falls)
  for pair, impact in share.pairings { @pairings.get_or_insert(pair, Impact {}).add(impact) }
}

// Joins every cohort's share of one proposal's comparison.
fn Comparison.of(
  by_cohort: [List<Share>],
  proposal: Size,
  groups: Size,
  examples: Size,
) -> Comparison {
  claim result.groups.size == groups
  claim every cell: Cell { result.value(cell) == cell.of_shares(by_cohort, proposal) }

  var whole = Comparison { groups: List.filled(groups, Impact {}) }
  for cohort_shares in by_cohort { whole.add(cohort_shares[proposal]) }

  keep_largest(edit whole.rises, examples)
  keep_largest(edit whole.falls, examples)
  whole
}

// Compares each proposal with the current policy, in one pass over the month that keeps no rider's
// total. `examples` is the most rises, and the most falls, to list.
pub fn compare(
  month: Ridership,
  current: Policy,
  proposals: [Policy],
  examples: Size,
) -> List<Comparison> {
  claim result.size == proposals.size
  claim every at, compared in result { compared.adds_up(month, current, proposals[at]) }

  var by_policy: List<Tariffs> = [Tariffs(month, current)]
  for policy in proposals { by_policy.push(Tariffs(month, policy)) }
  by_cohort = parallel.filled_by(month.cohorts.size, at => {
    shares(month.cohorts[at], at * cohort_size, by_policy, examples)
  })

  prove every p, proposed in proposals {
    every cell: Cell {
      cell.of_shares(by_cohort, p)
        == cell.of_riders(month, current, proposed, 0, month.rider_count())
    }
  } by {
    shares_add_up(by_cohort, p, month, current, proposed, by_policy[0], by_policy[p + 1])
  }

  List.filled_by(proposals.size, at => Comparison.of(by_cohort, at, month.groups.size, examples))
}
