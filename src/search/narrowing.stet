// The search where a higher fare may lower a total, as the lead-in takes more of the week's cap, or
// as a pass starts to save enough. Bounds on what riders pay in a stretch of fares rule out most of
// the range, and each fare that's left is tried.
part of search

// Returns the lowest step that's acceptable, or else the lowest that preserves revenue, or else the
// last, with the comparison there.
fn narrow_down(
  month: Ridership,
  current: Policy,
  proposed: Policy,
  range: FareRange,
  limit: Limit,
) -> (Size, Comparison) {
  spec study = Study { month, current, proposed }
  claim study.is_settled_by(range, limit, result.0)
    and study.is_shown_by(range.fare(result.0), result.1)

  last = range.last_step()
  enough = lowest_between(month, current, proposed, range, none, 0, last)
  step = enough else last
  compared = impact.compare(month, current, [at_fare(proposed, range.fare(step))], 0)[0]
  proof comparison_decides(study, range.fare(step), compared, limit)
  if enough is none or would_do(compared, limit) { return (step, compared) }

  fair =
    lowest_between(month, current, proposed, range, limit, step, last) else return (step, compared)
  (fair, impact.compare(month, current, [at_fare(proposed, range.fare(fair))], 0)[0])
}

// This many fares can be tried in one replay, for about the cost of halving their range twice.
const steps_per_replay = 32

// Returns the lowest step from `low` to `high` whose fare would do.
fn lowest_between(
  month: Ridership,
  current: Policy,
  proposed: Policy,
  range: FareRange,
  limit: Limit?,
  low: Size,
  high: Size,
) -> Size? {
  require low <= high <= range.last_step()
  spec study = Study { month, current, proposed }
  claim if result is some(found) {
    low <= found <= high and study.meets(range.fare(found), limit)
  }

  claim study.all_fail(range, limit, low, result else (high + 1))

  if rule_out(month, current, proposed, limit, range.fare(low), range.fare(high)) { return none }

  if high - low < steps_per_replay {
    tried = List.filled_by(high - low + 1, at => at_fare(proposed, range.fare(low + at)))
    compared = impact.compare(month, current, tried, 0)
    prove every each: Size {
      if low <= each <= high {
        comparison_meets(compared[each - low], limit) == study.meets(range.fare(each), limit)
      }
    } by {
      comparison_decides(study, range.fare(each), compared[each - low], limit)
    }

    return low + try compared.find_where(each => would_do(each, limit))
  }

  // In a very wide range, the fares that matter are near the start.
  middle = min((low + high) / 2, 8 * (low + steps_per_replay))
  lowest_between(month, current, proposed, range, limit, low, middle)
    else lowest_between(month, current, proposed, range, limit, middle, high)
}

// Whether a fare preserves revenue, and keeps every group within the limit if there is one.
fn would_do(compared: Comparison, limit: Limit?) -> Bool {
  claim result == comparison_meets(compared, limit)

  preserves_revenue(compared)
    and not (limit is some(most) and not groups_over_limit(compared.groups, most).is_empty())
}

// If this is true, no fare from `low` to `high` would do.
//
// Where riders may skip a pass, a rider's total under a bounding policy isn't itself a bound, since
// they may choose otherwise in between. Bounding each rider allows for that. But it replays five
// policies and keeps figures for every rider, so the cheaper comparison is used wherever it can be.
fn rule_out(
  month: Ridership,
  current: Policy,
  proposed: Policy,
  limit: Limit?,
  low: Amount,
  high: Amount,
) -> Bool {
  spec study = Study { month, current, proposed }
  claim every fare: Amount {
    if result and low <= fare <= high { not study.meets(fare, limit) }
  }

  if proposed.may_skip_passes() {
    rule_out_by_rider(month, current, proposed, limit, low, high)
  } else {
    rule_out_by_comparison(month, current, proposed, limit, low, high)
  }
}

// Whether even the upper bound loses revenue, or even the lower bound puts a group over the limit.
fn rule_out_by_comparison(
  month: Ridership,
  current: Policy,
  proposed: Policy,
  limit: Limit?,
  low: Amount,
  high: Amount,
) -> Bool {
  proved require not proposed.may_skip_passes()
  spec study = Study { month, current, proposed }
  claim every fare: Amount {
    if result and low <= fare <= high { not study.meets(fare, limit) }
  }

  var bounds: List<Policy> = [upper_bound(proposed, low, high)]
  if limit is not none { bounds.push(lower_bound(proposed, low, high)) }
  compared = impact.compare(month, current, bounds, 0)
  if not preserves_revenue(compared[0]) {
    proof short_fares_fail(study, low, high, compared[0])
    return true
  }

  most = limit else return false
  for at, group in compared[1].groups {
    if is_over_limit(group.before, group.after, most) {
      proof dear_fares_fail(study, low, high, compared[1], at, most)
      return true
    }
  }

  false
}

// A dearer month never lowers what a rider pays with a given pass or with none, and a dearer
// lead-in never raises it. So no fare from `low` to `high` costs them more than this policy, which
// charges the month at `high` and the lead-in at `low`.
fn upper_bound(policy: Policy, low: Amount, high: Amount) -> Policy {
  Policy { ..policy, base_fare: high, lead_in_fare: policy.lead_in_fare else low }
}

// Likewise, no fare from `low` to `high` costs them less than this policy.
fn lower_bound(policy: Policy, low: Amount, high: Amount) -> Policy {
  Policy { ..policy, base_fare: low, lead_in_fare: policy.lead_in_fare else high }
}
