// Finds the lowest base fare at which a proposal brings in as much as the current policy does.
import ./impact { Comparison, Impact }
import ./lanes
import ./policies { Amount, Money, Policy }
import ./ridership { Ridership }

// How far a group's average cost may rise, as a percentage.
pub type Limit = Hundredths where 0 <= it, "can't be negative"
pub type Hundredths = Decimal(2)

pub type Step = Money where 0 < it <= 100_000, "must be from 0.01 to 100000.00"

// The fares to choose from: `lowest`, and each step above it that isn't past `highest`.
pub data FareRange { lowest: Amount, highest: Amount, step: Step } where lowest <= highest

fn FareRange.last_step(self) -> Size { (@highest - @lowest).units / @step.units }

fn FareRange.fare(self, steps: Size) -> Amount {
  require steps <= @last_step()

  @lowest + @step * steps
}

pub type Verdict =
  | recommended
  | over_limit(groups: List<Size>)  // It preserves revenue, but these groups would pay too much.
  | short_of_revenue                // It's the range's last fare, and still brings in too little.

pub data Finding { fare: Amount, verdict: Verdict }

fn at_fare(policy: Policy, base_fare: Amount) -> Policy { Policy { ..policy, base_fare } }

spec fn group_total(month: Ridership, totals: [Int], group: Int, riders: Int) -> Int {
  if riders <= 0 or riders > month.rider_count() or riders > totals.size { return 0 }
  last = riders - 1
  group_total(month, totals, group, last)
    + if month.group(last) == group { totals[last] } else { 0 }
}

// A group has the same riders before and after, so its average rises just as its total does.
spec fn rises_too_far(
  month: Ridership,
  before: [Int],
  after: [Int],
  group: Int,
  limit: Limit,
) -> Bool {
  was = group_total(month, before, group, month.rider_count())
  rise = group_total(month, after, group, month.rider_count()) - was
  rise * 10_000 > was * limit.units
}

// Nothing is rounded.
fn groups_over_limit(groups: [Impact], limit: Limit) -> List<Size> {
  claim every g in 0..groups.size {
    result.has(g)
      == ((groups[g].after - groups[g].before) * 10_000 > groups[g].before * limit.units)
  }

  claim every g in result { g < groups.size }

  var over = List<Size>()
  for at, group in groups {
    invariant every g in over { g < at }

    was = i128(group.before)
    if (i128(group.after) - was) * 10_000 > was * limit.units { over.push(at) }
  }

  over
}

fn preserves_revenue(compared: Comparison) -> Bool {
  compared.everyone.after >= compared.everyone.before
}

// A higher base fare never lowers a rider's total, because the fare doesn't decide which trips are
// transfers. So a binary search finds the lowest fare that preserves revenue, and if that one is
// over the limit, so is every other that does.
fn bisect(month: Ridership, current: Policy, proposed: Policy, range: FareRange) -> Size {
  claim result <= range.last_step()

  target = lanes.rider_totals(month, current).sum()
  var low: Size = 0, high = range.last_step()
  while low < high {
    middle = (low + high) / 2
    revenue = lanes.rider_totals(month, at_fare(proposed, range.fare(middle))).sum()
    if revenue >= target { high = middle } else { low = middle + 1 }
  }

  low
}

// Finds the same step as `bisect`, with the comparison there. Each pass over the month tries a step
// and the one below it, so one pass is enough if `guess` is right.
fn home_in(
  month: Ridership,
  current: Policy,
  proposed: Policy,
  range: FareRange,
  guess: Size,
) -> (Size, Comparison) {
  require guess <= range.last_step()
  claim result.0 <= range.last_step()

  var low: Size = 0, high = range.last_step(), step = guess, reach: Size = 1
  loop {
    var tried: List<Policy> = [at_fare(proposed, range.fare(step))]
    if step > low { tried.push(at_fare(proposed, range.fare(step - 1))) }
    compared = impact.compare(month, current, tried, 0)
    if step > low and preserves_revenue(compared[1]) {
      high = step - 1
      step = max(step - reach, (low + high) / 2)
    } else if step < high and not preserves_revenue(compared[0]) {
      low = step + 1
      step = min(step + reach, (low + high) / 2)
    } else {
      return (step, compared[0])
    }

    reach = min(reach * 4, high - low + 1)
  }
}

// With this many riders, a sample's fare is usually within a cent of the whole month's.
const sample_size = 12_000

// Returns a finding, and the comparison at its fare.
pub fn search(
  month: Ridership,
  current: Policy,
  proposed: Policy,
  range: FareRange,
  limit: Limit,
) -> (Finding, Comparison) {
  spec found = result.0
  spec compared = result.1
  claim range.lowest <= found.fare <= range.highest

  // A fare is recommended exactly when it preserves revenue and keeps every group within the limit.
  claim (found.verdict is :recommended)
    == (compared.everyone.after >= compared.everyone.before and every group in compared.groups {
      (group.after - group.before) * 10_000 <= group.before * limit.units
    })

  // The same, going by each rider's own total.
  spec old_totals = lanes.rider_totals(month, current)
  spec new_totals = lanes.rider_totals(month, at_fare(proposed, found.fare))
  tested claim (found.verdict is :recommended)
    == (new_totals.sum() >= old_totals.sum() and every g in 0..month.groups.size {
      not rises_too_far(month, old_totals, new_totals, g, limit)
    })

  guess = bisect(month.sample(sample_size), current, proposed, range)
  (step, comparison) = home_in(month, current, proposed, range, guess)
  over = groups_over_limit(comparison.groups, limit)
  verdict: Verdict = if not preserves_revenue(comparison) {
    :short_of_revenue
  } else if over.is_empty() {
    :recommended
  } else {
    :over_limit(over)
  }

  (Finding { fare: range.fare(step), verdict }, comparison)
}
