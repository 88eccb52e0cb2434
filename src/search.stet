// Finds the lowest base fare at which a proposal brings in as much as the current policy does,
// without costing any group too much more.
//
// `search` chooses one of two methods. With no lead-in trips and no minimum saving, a higher fare
// never lowers a total, and search/homing.stet goes almost straight to the answer. Otherwise
// search/narrowing.stet rules out stretches of fares, and tries those that are left.
part search/homing, search/narrowing, search/rider_bounds
part proofs/narrowing, proofs/rider_bounds, proofs/search

import parallel
import ./cohorts { Cohort, cohort_size }
import ./fares { Price }
import ./impact { Cell, Comparison, Figure, Impact }
import ./lanes { member_owes }
import ./ledgers
import ./month_tariffs { Tariffs, are_tariffs_of }
import ./passes
import ./policies { Amount, Money, Policy }
import ./ridership { Ridership }

// How far a group's average cost may rise, as a percentage.
pub type Limit = Hundredths where 0 <= it, "can't be negative"
pub type Hundredths = Decimal(2)

pub type Step = Money where 0 < it <= 100_000, "must be from 0.01 to 100000.00"
pub const default_step: Step = 0.01

// The fares to choose from: `lowest`, each step above it that's below `highest`, and `highest`.
pub data FareRange { lowest: Amount, highest: Amount, step: Step } where lowest <= highest

spec fn FareRange.has(self, fare: Amount) -> Bool {
  fare == @highest
    or (@lowest <= fare < @highest and (fare.units - @lowest.units) % @step.units == 0)
}

// The last step may be a short one.
fn FareRange.last_step(self) -> Size { (@highest - @lowest).units.ceil_div(@step.units) }

fn FareRange.fare(self, steps: Size) -> Amount {
  require steps <= @last_step()

  min(@lowest + @step * steps, @highest)
}

pub type Verdict =
  | recommended
  | over_limit(groups: List<Size>)  // It preserves revenue, but these groups would pay too much.
  | short_of_revenue                // It's the range's highest, and still brings in too little.

pub data Finding { fare: Amount, verdict: Verdict }

spec fn group_total(month: Ridership, totals: [Int], group: Int, riders: Int) -> Int {
  if riders <= 0 or riders > month.rider_count() or riders > totals.size { return 0 }
  last = riders - 1
  group_total(month, totals, group, last)
    + if month.group(last) == group { totals[last] } else { 0 }
}

// What a search is about. Its methods go by each rider's own total, and not by any comparison.
spec data Study { month: Ridership, current: Policy, proposed: Policy }

spec fn Study.policy(self, fare: Amount) -> Policy { Policy { ..@proposed, base_fare: fare } }
spec fn Study.before(self) -> [Int] { @month.all_owe(@current) }
spec fn Study.after(self, fare: Amount) -> [Int] { @month.all_owe(@policy(fare)) }

spec fn Study.keeps_revenue(self, fare: Amount) -> Bool { @after(fare).sum() >= @before().sum() }

// A group has the same riders before and after, so its average rises just as its total does.
spec fn Study.rises_too_far(self, fare: Amount, group: Int, limit: Limit) -> Bool {
  was = group_total(@month, @before(), group, @month.rider_count())
  rise = group_total(@month, @after(fare), group, @month.rider_count()) - was
  rise * 10_000 > was * limit.units
}

spec fn Study.accepts(self, fare: Amount, limit: Limit) -> Bool {
  @keeps_revenue(fare) and every g in 0..@month.groups.size { not @rises_too_far(fare, g, limit) }
}

spec fn Study.is_shown_by(self, fare: Amount, compared: Comparison) -> Bool {
  compared.adds_up(@month, @current, @policy(fare))
}

// Returns a finding, and the comparison at its fare.
pub fn search(
  month: Ridership,
  current: Policy,
  proposed: Policy,
  range: FareRange,
  limit: Limit,
) -> (Finding, Comparison) {
  spec found = result.0
  spec compared = result.1
  spec study = Study { month, current, proposed }
  claim range.has(found.fare) and study.is_shown_by(found.fare, compared)

  // A fare is recommended exactly when it preserves revenue and keeps every group within the limit,
  // going by each rider's own total at that fare.
  claim (found.verdict is :recommended) == study.accepts(found.fare, limit)

  // The same, going by the comparison that's shown.
  claim (found.verdict is :recommended)
    == (compared.everyone.after >= compared.everyone.before and every group in compared.groups {
      (group.after - group.before) * 10_000 <= group.before * limit.units
    })

  // A refusal gives the right reason, and names just the groups that would pay too much.
  claim (found.verdict is :short_of_revenue) == not study.keeps_revenue(found.fare)
  claim if found.verdict is :over_limit(named) {
    every g: Size {
      named.has(g) == (g < month.groups.size and study.rises_too_far(found.fare, g, limit))
    }
  }

  // No lower fare in the range would do. Below a refusal's, they all lose revenue.
  claim every fare: Amount {
    if range.has(fare) and fare < found.fare {
      not study.accepts(fare, limit)
        and (found.verdict is :recommended or not study.keeps_revenue(fare))
    }
  }

  // It only refuses if no fare in the range would do. If all fall short, it names the last.
  claim every fare: Amount {
    if range.has(fare) and study.accepts(fare, limit) { found.verdict is :recommended }
  }

  claim every fare: Amount {
    if range.has(fare) and found.verdict is :short_of_revenue { fare <= found.fare }
  }

  // Whatever the step, neither end of the range is missed.
  claim if study.accepts(range.lowest, limit) or study.accepts(range.highest, limit) {
    found.verdict is :recommended
  }

  claim if found.verdict is :short_of_revenue { found.fare == range.highest }

  // With the default step, no amount between the range's ends is missed.
  claim every fare: Amount {
    if range.step == default_step
        and range.lowest <= fare <= range.highest
        and study.accepts(fare, limit) {
      found.verdict is :recommended and found.fare <= fare
    }
  }

  (step, comparison) = if proposed.may_skip_passes() or month.has_lead_in_trips() {
    narrow_down(month, current, proposed, range, limit)
  } else {
    guess = guess_step(month, current, proposed, range)
    found_step = home_in(month, current, proposed, range, guess)
    proof bracket_settles_the_range(study, range, limit, found_step.0)
    found_step
  }

  prove study.is_settled_by(range, limit, step)
  prove every fare: Amount {
    if range.has(fare) { range.fare(range.step_of(fare)) == fare }
  }

  proof comparison_has_totals(study, range.fare(step), comparison)
  over = groups_over_limit(comparison.groups, limit)
  prove if over.first() is some(g) {
    g < month.groups.size and study.rises_too_far(range.fare(step), g, limit)
  }

  verdict: Verdict = if not preserves_revenue(comparison) {
    :short_of_revenue
  } else if over.is_empty() {
    :recommended
  } else {
    :over_limit(over)
  }

  (Finding { fare: range.fare(step), verdict }, comparison)
}

fn at_fare(policy: Policy, base_fare: Amount) -> Policy { Policy { ..policy, base_fare } }

fn preserves_revenue(compared: Comparison) -> Bool {
  compared.everyone.after >= compared.everyone.before
}

// Nothing is rounded.
fn is_over_limit(before: Int, after: Int, limit: Limit) -> Bool {
  claim result == ((after - before) * 10_000 > before * limit.units)

  (i128(after) - before) * 10_000 > i128(before) * limit.units
}

fn groups_over_limit(groups: [Impact], limit: Limit) -> List<Size> {
  claim every g in 0..groups.size {
    result.has(g)
      == ((groups[g].after - groups[g].before) * 10_000 > groups[g].before * limit.units)
  }

  claim every g in result { g < groups.size }

  var over = List<Size>()
  for at, group in groups {
    invariant every g in over { g < at }

    if is_over_limit(group.before, group.after, limit) { over.push(at) }
  }

  over
}
