// Finds the lowest base fare at which a proposal brings in as much as the current policy does.
import ./lanes
import ./policies { Amount, Money, Policy }
import ./ridership { Ridership }

// How far a group's average cost may rise, as a percentage.
pub type Limit = Hundredths where 0 <= it, "can't be negative"
pub type Hundredths = Decimal(2)

pub type Step = Money where 0 < it <= 100_000, "must be from 0.01 to 100000.00"

// The fares to choose from: `lowest`, and each step above it that isn't past `highest`.
pub data FareRange { lowest: Amount, highest: Amount, step: Step } where lowest <= highest

fn FareRange.last_step(self) -> Size { (@highest - @lowest).units / @step.units }

fn FareRange.fare(self, steps: Size) -> Amount {
  require steps <= @last_step()

  @lowest + @step * steps
}

pub type Verdict =
  | recommended
  | over_limit(groups: List<Size>)  // It preserves revenue, but these groups would pay too much.
  | short_of_revenue                // It's the range's last fare, and still brings in too little.

pub data Finding { fare: Amount, verdict: Verdict }

pub fn at_fare(policy: Policy, base_fare: Amount) -> Policy { Policy { ..policy, base_fare } }

spec fn group_total(month: Ridership, totals: [Int], group: Int, riders: Int) -> Int {
  if riders <= 0 or riders > month.rider_count() or riders > totals.size { return 0 }
  last = riders - 1
  group_total(month, totals, group, last)
    + if month.group(last) == group { totals[last] } else { 0 }
}

// A group has the same riders before and after, so its average rises just as its total does.
spec fn rises_too_far(
  month: Ridership,
  before: [Int],
  after: [Int],
  group: Int,
  limit: Limit,
) -> Bool {
  was = group_total(month, before, group, month.rider_count())
  rise = group_total(month, after, group, month.rider_count()) - was
  rise * 10_000 > was * limit.units
}

fn group_totals(month: Ridership, totals: [Int]) -> List<Int> {
  require totals.size == month.rider_count()
  claim result.size == month.groups.size
  claim every g in 0..result.size { result[g] == group_total(month, totals, g, totals.size) }

  var sums = List.filled(month.groups.size, 0)
  for at, total in totals { sums[month.group(at)] += total }

  sums
}

// `before` and `after` have each rider's total. Nothing is rounded.
fn groups_over_limit(month: Ridership, before: [Int], after: [Int], limit: Limit) -> List<Size> {
  claim every g in 0..month.groups.size {
    result.has(g) == rises_too_far(month, before, after, g, limit)
  }

  claim every g in result { g < month.groups.size }

  (old_sums, new_sums) = (group_totals(month, before), group_totals(month, after))
  var over = List<Size>()
  for group in 0..month.groups.size {
    invariant every g in over { g < group }

    was = i128(old_sums[group])
    if (i128(new_sums[group]) - was) * 10_000 > was * limit.units { over.push(group) }
  }

  over
}

// A higher base fare never lowers a rider's total, because the fare doesn't decide which trips are
// transfers. So a binary search finds the lowest fare that preserves revenue, and if that one is
// over the limit, so is every other that does.
pub fn search(
  month: Ridership,
  current: Policy,
  proposed: Policy,
  range: FareRange,
  limit: Limit,
) -> Finding {
  spec old_totals = lanes.rider_totals(month, current)
  spec new_totals = lanes.rider_totals(month, at_fare(proposed, result.fare))
  claim range.lowest <= result.fare <= range.highest

  // A fare is recommended exactly when it preserves revenue and keeps every group within the limit.
  claim (result.verdict is :recommended)
    == (new_totals.sum() >= old_totals.sum() and every g in 0..month.groups.size {
      not rises_too_far(month, old_totals, new_totals, g, limit)
    })

  before = lanes.rider_totals(month, current)
  target = before.sum()

  var low: Size = 0, high = range.last_step()
  while low < high {
    middle = (low + high) / 2
    revenue = lanes.rider_totals(month, at_fare(proposed, range.fare(middle))).sum()
    if revenue >= target { high = middle } else { low = middle + 1 }
  }

  fare = range.fare(low)
  after = lanes.rider_totals(month, at_fare(proposed, fare))
  if after.sum() < target { return Finding { fare, verdict: :short_of_revenue } }
  over = groups_over_limit(month, before, after, limit)
  Finding { fare, verdict: if over.is_empty() { :recommended } else { :over_limit(over) } }
}
