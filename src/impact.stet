// Who wins and who loses when one policy replaces another. Amounts are in cents.
import parallel
import ./cohorts { Cohort, cohort_size }
import ./lanes { Tariffs, Totals }
import ./policies { Policy }
import ./ridership { Ridership }

pub data Impact {
  riders: Size = 0,
  before: Int = 0,
  after: Int = 0,
  paying_more: Size = 0,
  paying_less: Size = 0,
  largest_rise: Int = 0,
}

// `before` and `after` have some riders' totals.
simd fn Impact.of(before: [Int], after: [Int]) -> Impact {
  require before.size == after.size

  var paying_more = 0, paying_less = 0, largest_rise = 0
  for at in 0..before.size {
    paying_more += Int(after[at] > before[at])
    paying_less += Int(after[at] < before[at])
    largest_rise = max(largest_rise, after[at] - before[at])
  }

  Impact {
    riders: before.size,
    before: before.sum(),
    after: after.sum(),
    paying_more,
    paying_less,
    largest_rise,
  }
}

fn Impact.add(edit self, other: Impact) {
  @riders += other.riders
  @before += other.before
  @after += other.after
  @paying_more += other.paying_more
  @paying_less += other.paying_less
  @largest_rise = max(@largest_rise, other.largest_rise)
}

// How much more, or less, a rider would pay.
pub data Change { rider: Size, cents: Int }

// Keeps at most `count`, with the largest first. Of riders who tie, the earlier one comes first.
fn keep_largest(edit changes: List<Change>, count: Size) {
  changes.sort_by(change => (-change.cents, change.rider))
  changes.truncate(count)
}

// Returns at most `count` of a cohort's riders, whose totals rise most.
fn largest_rises(
  first_rider: Size,
  members: [Size],
  from: [Int],
  to: [Int],
  count: Size,
) -> List<Change> {
  require from.size == members.size, to.size == members.size

  var found = List<Change>()
  if count == 0 { return found }

  // A rise has to beat this one.
  var least = Change { rider: 0, cents: 0 }
  for at, member in members {
    change = Change { rider: first_rider + member, cents: to[at] - from[at] }
    if change.cents < least.cents { continue }
    if change.cents == least.cents and change.rider >= least.rider { continue }
    found.push(change)
    if found.size > 2 * count {
      keep_largest(edit found, count)
      least = found[count - 1]
    }
  }

  keep_largest(edit found, count)
  found
}

// `groups` is in the order of the month's groups. `rises` and `falls` have the riders who'd lose
// most and gain most.
pub data Comparison {
  groups: List<Impact>,
  everyone: Impact = Impact {},
  rises: List<Change> = [],
  falls: List<Change> = [],
}

// One cohort's part of a comparison. `groups` has only those that it has members of.
data Share { groups: List<(Size, Impact)>, rises: List<Change>, falls: List<Change> }

// Returns a share for each policy after the first.
fn shares(cohort: Cohort, first_rider: Size, by_policy: [Tariffs], examples: Size) -> List<Share> {
  replayed = lanes.cohort_totals(cohort, by_policy)
  Totals { members, by_policy: totals } = replayed
  spans = members.chunks_by(member => cohort.groups[member])
  before = totals[0]
  totals[1..].map(after => {
    var groups = List<(Size, Impact)>(), start = 0
    for span in spans {
      end = start + span.size
      groups.push((cohort.groups[span[0]], Impact.of(before[start..end], after[start..end])))
      start = end
    }

    Share {
      groups,
      rises: largest_rises(first_rider, members, before, after, examples),
      falls: largest_rises(first_rider, members, after, before, examples),
    }
  })
}

// Compares each proposal with the current policy, in one pass over the month that keeps no rider's
// total. `examples` is the most rises, and the most falls, to list.
pub fn compare(
  month: Ridership,
  current: Policy,
  proposals: [Policy],
  examples: Size,
) -> List<Comparison> {
  claim result.size == proposals.size

  var by_policy: List<Tariffs> = [lanes.tariffs(month, current)]
  for policy in proposals { by_policy.push(lanes.tariffs(month, policy)) }
  by_cohort = parallel.filled_by(month.cohorts.size, at => {
    shares(month.cohorts[at], at * cohort_size, by_policy, examples)
  })

  List.filled_by(proposals.size, proposal => {
    var whole = Comparison { groups: List.filled(month.groups.size, Impact {}) }
    for cohort_shares in by_cohort {
      share = cohort_shares[proposal]
      for (group, impact) in share.groups {
        whole.groups[group].add(impact)
        whole.everyone.add(impact)
      }

      whole.rises.extend(share.rises)
      whole.falls.extend(share.falls)
    }

    keep_largest(edit whole.rises, examples)
    keep_largest(edit whole.falls, examples)
    whole
  })
}
