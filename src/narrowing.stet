// The search where there are lead-in trips. A higher fare may then lower a total, as the lead-in
// takes more of the week's cap. But it never lowers what the lead-in costs, or what all the trips
// do. So between two fares, a total can only fall by as much as its lead-in rises, and that rules
// out most of the range without trying it.
part of search

// What a step's fare brings in, in the month and with the lead-in too.
data Probe { step: Size, in_month: Comparison, in_all: Comparison }

fn Probe.new(
  month: Ridership,
  current: Policy,
  proposed: Policy,
  range: FareRange,
  step: Size,
) -> Probe {
  require step <= range.last_step()
  claim result.step == step and Study { month, current, proposed }.is_probed_by(range, result)

  tried: List<Policy> = [at_fare(proposed, range.fare(step))]
  Probe {
    step,
    in_month: impact.compare(month, current, tried, 0)[0],
    in_all: impact.compare_from(month, 0, current, tried, 0)[0],
  }
}

// Whether a fare preserves revenue, and keeps every group within the limit if there is one.
fn would_do(compared: Comparison, limit: Limit?) -> Bool {
  claim result == passes(compared, limit)

  preserves_revenue(compared)
    and not (limit is some(most) and not groups_over_limit(compared.groups, most).is_empty())
}

// If this is true, no fare from `low`'s to `high`'s would do.
fn rule_out(low: Probe, high: Probe, limit: Limit?) -> Bool {
  claim if result { is_ruled_out(low, high, limit) }

  least_lead_in = low.in_all.everyone.after - low.in_month.everyone.after
  if high.in_all.everyone.after - least_lead_in < low.in_month.everyone.before { return true }

  most = limit else return false
  for at, group in high.in_month.groups {
    most_lead_in = high.in_all.groups[at].after - group.after
    if is_over_limit(group.before, low.in_all.groups[at].after - most_lead_in, most) { return true }
  }

  false
}

// This many fares can be tried in one pass, for about the cost of halving their range twice.
const steps_per_pass = 32

// Returns the lowest step from `low`'s to `high`'s whose fare would do.
fn lowest_between(
  month: Ridership,
  current: Policy,
  proposed: Policy,
  range: FareRange,
  limit: Limit?,
  low: Probe,
  high: Probe,
) -> Size? {
  require low.step <= high.step <= range.last_step()
  spec study = Study { month, current, proposed }
  proved require study.is_probed_by(range, low), study.is_probed_by(range, high)
  claim if result is some(found) {
    low.step <= found <= high.step and study.meets(range.fare(found), limit)
  }

  claim study.all_fail(range, limit, low.step, result else (high.step + 1))

  if rule_out(low, high, limit) {
    proof ruled_out_fares_fail(study, range, limit, low, high)
    return none
  }

  if high.step - low.step < steps_per_pass {
    tried =
      List.filled_by(high.step - low.step + 1, at => at_fare(proposed, range.fare(low.step + at)))
    compared = impact.compare(month, current, tried, 0)
    prove every each: Size {
      if low.step <= each <= high.step {
        passes(compared[each - low.step], limit) == study.meets(range.fare(each), limit)
      }
    } by {
      comparison_decides(study, range.fare(each), compared[each - low.step], limit)
    }

    return low.step + try compared.find_where(each => would_do(each, limit))
  }

  // In a very wide range, the fares that matter are near the start.
  step = min((low.step + high.step) / 2, 8 * (low.step + steps_per_pass))
  middle = Probe(month, current, proposed, range, step)
  lowest_between(month, current, proposed, range, limit, low, middle)
    else lowest_between(month, current, proposed, range, limit, middle, high)
}

// Returns the lowest step that's acceptable, or else the lowest that preserves revenue, or else the
// last, with the comparison there.
fn narrow_down(
  month: Ridership,
  current: Policy,
  proposed: Policy,
  range: FareRange,
  limit: Limit,
) -> (Size, Comparison) {
  spec study = Study { month, current, proposed }
  claim study.is_settled_by(range, limit, result.0)
    and study.is_shown_by(range.fare(result.0), result.1)

  first = Probe(month, current, proposed, range, 0)
  last = Probe(month, current, proposed, range, range.last_step())
  step = lowest_between(month, current, proposed, range, none, first, last)
    else return (last.step, last.in_month)

  enough = Probe(month, current, proposed, range, step)
  proof comparison_decides(study, range.fare(step), enough.in_month, limit)
  if would_do(enough.in_month, limit) { return (step, enough.in_month) }
  fair = lowest_between(month, current, proposed, range, limit, enough, last)
    else return (step, enough.in_month)
  (fair, Probe(month, current, proposed, range, fair).in_month)
}
