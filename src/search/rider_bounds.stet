// Bounds each rider's total in a stretch of fares, for `rule_out`. The stretch's ends bound what
// they'd pay with no pass, and with their cheapest. Those two say whether the pass saves enough all
// through, or never does, or may.
part of search

// What a rider would pay with no pass, and the least that's open to them.
data Costs { without: Int, cheapest: Int }

// What some riders pay today, and the least and the most that they'd pay in a stretch of fares.
data Bounds { today: Int = 0, least: Int = 0, most: Int = 0 }

// For a rider whose costs are from `low` to `high`. If the choice is the same all through, the
// minimum adds no slack, so a stretch where revenue is level is ruled out at once.
fn Bounds.of(today: Int, low: Costs, high: Costs, min_saving: Price) -> Bounds {
  never_holds = high.without - low.cheapest < min_saving
  always_holds = low.without - high.cheapest >= min_saving
  Bounds {
    today,
    least: if never_holds { low.without } else { low.cheapest },
    most: if always_holds { high.cheapest } else { min(high.without, high.cheapest + min_saving) },
  }
}

fn Bounds.add(edit self, other: Bounds) {
  @today += other.today
  @least += other.least
  @most += other.most
}

fn without_passes(given: Tariffs) -> Tariffs { Tariffs { ..given, offers: [], min_savings: [] } }
fn at_any_saving(given: Tariffs) -> Tariffs { Tariffs { ..given, min_savings: [] } }

// Returns the bounds for each of a cohort's members, from their costs under `cheap` and `dear`.
fn member_bounds(cohort: Cohort, current: Tariffs, cheap: Tariffs, dear: Tariffs) -> List<Bounds> {
  claim result.size == cohort.size()
    and every member, own in result { own.are_for_member(cohort, member, current, cheap, dear) }

  by_policy = [
    copy current,
    without_passes(cheap),
    at_any_saving(cheap),
    without_passes(dear),
    at_any_saving(dear),
  ]
  replayed = lanes.cohort_totals(cohort, by_policy)
  totals = List.filled_by(by_policy.size, at => replayed.in_order(at))
  prove every at, column in totals {
    every member, total in column { total == member_owes(cohort, member, by_policy[at]) }
  }

  List.filled_by(cohort.size(), member => {
    low = Costs { without: totals[1][member], cheapest: totals[2][member] }
    high = Costs { without: totals[3][member], cheapest: totals[4][member] }

    // These are the member's own costs at the two ends.
    prove member_costs(cohort, member, cheap)
      == ExactCosts { without: low.without, cheapest: low.cheapest }
    prove member_costs(cohort, member, dear)
      == ExactCosts { without: high.without, cheapest: high.cheapest }
    Bounds.of(totals[0][member], low, high, cheap.min_saving(cohort.groups[member]))
  })
}

// Whether even the most that riders could pay loses revenue, or even the least puts a group over
// the limit.
fn rule_out_by_rider(
  month: Ridership,
  current: Policy,
  proposed: Policy,
  limit: Limit?,
  low: Amount,
  high: Amount,
) -> Bool {
  proved require proposed.may_skip_passes()
  spec study = Study { month, current, proposed }
  claim every fare: Amount {
    if result and low <= fare <= high { not study.meets(fare, limit) }
  }

  today = Tariffs(month, current)
  cheap = Tariffs(month, lower_bound(proposed, low, high))
  dear = Tariffs(month, upper_bound(proposed, low, high))
  by_cohort = parallel.map(month.cohorts, cohort => member_bounds(cohort, today, cheap, dear))

  var groups = List.filled(month.groups.size, Bounds {}), everyone = Bounds {}
  for rider in 0..month.rider_count() {
    // Each row bounds what its riders so far pay, at every fare in the stretch.
    invariant every g, row in groups { row.are_for_row(study, g, rider, low, high) }
    invariant everyone.are_for_row(study, none, rider, low, high)

    own = by_cohort[rider / cohort_size][rider % cohort_size]
    proof bounds_hold_for_rider(study, rider, low, high, own, today, cheap, dear)
    spec (earlier_groups, earlier) = (groups, everyone)
    groups[month.group(rider)].add(own)
    everyone.add(own)
    proof row_takes_rider(study, none, rider, low, high, earlier, own, everyone)
    prove every g, row in groups { row.are_for_row(study, g, rider + 1, low, high) } by {
      row_takes_rider(study, g, rider, low, high, earlier_groups[g], own, row)
    }
  }

  proof bounds_decide(study, low, high, everyone, groups, limit)
  everyone.most < everyone.today
    or (limit is some(most) and groups.any(group => is_over_limit(group.today, group.least, most)))
}
