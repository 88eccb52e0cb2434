// The search where riders may skip a pass. A higher fare may then lower a total, as the pass starts
// to save enough. But the ends of a stretch of fares still bound what a rider would pay with no
// pass, and with their cheapest. Those two say whether they hold it all through, or never, or may.
part of search

// What a rider would pay with no pass, and the least that's open to them.
data Costs { without: Int, cheapest: Int }

// What some riders pay today, and the least and the most that they'd pay in a stretch of fares.
data Bounds { today: Int = 0, least: Int = 0, most: Int = 0 }

// For a rider whose costs are from `low` to `high`. If the choice is the same all through, the
// minimum adds no slack, so a stretch where revenue is level is ruled out at once.
fn Bounds.of(today: Int, low: Costs, high: Costs, min_saving: Price) -> Bounds {
  never_holds = high.without - low.cheapest < min_saving
  always_holds = low.without - high.cheapest >= min_saving
  Bounds {
    today,
    least: if never_holds { low.without } else { low.cheapest },
    most: if always_holds { high.cheapest } else { min(high.without, high.cheapest + min_saving) },
  }
}

fn Bounds.add(edit self, other: Bounds) {
  @today += other.today
  @least += other.least
  @most += other.most
}

fn without_passes(given: Tariffs) -> Tariffs { Tariffs { ..given, offers: [], min_savings: [] } }
fn at_any_saving(given: Tariffs) -> Tariffs { Tariffs { ..given, min_savings: [] } }

// Returns each rider's bounds from `low` to `high`, by cohort.
fn rider_bounds(
  month: Ridership,
  current: Policy,
  proposed: Policy,
  low: Amount,
  high: Amount,
) -> List<List<Bounds>> {
  cheap = lanes.tariffs(month, at_fares(proposed, low, high))
  dear = lanes.tariffs(month, at_fares(proposed, high, low))
  by_policy = [
    lanes.tariffs(month, current),
    without_passes(cheap),
    at_any_saving(cheap),
    without_passes(dear),
    at_any_saving(dear),
  ]

  parallel.map(month.cohorts, cohort => {
    replayed = lanes.cohort_totals(cohort, by_policy)
    totals = List.filled_by(by_policy.size, at => replayed.in_order(at))
    List.filled_by(
      cohort.size(),
      member => Bounds.of(
        totals[0][member],
        Costs { without: totals[1][member], cheapest: totals[2][member] },
        Costs { without: totals[3][member], cheapest: totals[4][member] },
        cheap.min_saving(cohort.groups[member]),
      ),
    )
  })
}

// If this is true, no fare from `low` to `high` would do.
fn rule_out_by_rider(
  month: Ridership,
  current: Policy,
  proposed: Policy,
  limit: Limit?,
  low: Amount,
  high: Amount,
) -> Bool {
  by_cohort = rider_bounds(month, current, proposed, low, high)
  var groups = List.filled(month.groups.size, Bounds {}), everyone = Bounds {}
  for rider in 0..month.rider_count() {
    own = by_cohort[rider / cohort_size][rider % cohort_size]
    groups[month.group(rider)].add(own)
    everyone.add(own)
  }

  everyone.most < everyone.today
    or (limit is some(most) and groups.any(group => is_over_limit(group.today, group.least, most)))
}
