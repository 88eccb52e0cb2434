// Why a stretch of fares can be ruled out where riders may skip a pass. Nothing here is built.
part of search

spec data ExactCosts { without: Int, cheapest: Int }

spec fn member_costs(cohort: Cohort, member: Int, given: Tariffs) -> ExactCosts {
  nothing = ExactCosts { without: 0, cheapest: 0 }
  group = cohort.groups.get(member) else return nothing
  tariff = given.by_group.get(group) else return nothing
  (trips, offers) = (cohort.history(member), given.offers_to(group))
  ExactCosts {
    without: ledgers.owed(trips, tariff, given.month_start),
    cheapest: passes.best(trips, tariff, offers, given.month_start, offers.size).total,
  }
}

// Whether the bounds are wide enough for any costs from those under `cheap` to those under `dear`.
spec fn Bounds.are_for_member(
  self,
  cohort: Cohort,
  member: Int,
  current: Tariffs,
  cheap: Tariffs,
  dear: Tariffs,
) -> Bool {
  group = cohort.groups.get(member) else return false
  min_saving = cheap.min_saving(group)
  (low, high) = (member_costs(cohort, member, cheap), member_costs(cohort, member, dear))
  @today == member_owes(cohort, member, current)
    and (@least <= low.cheapest
      or (@least <= low.without and high.without - low.cheapest < min_saving))
    and (@most >= min(high.without, high.cheapest + min_saving)
      or (@most >= high.cheapest and low.without - high.cheapest >= min_saving))
}

// A rider's costs at any fare in a stretch are between those at its ends, so the bounds hold there.
proof fn bounds_hold_at_fare(
  study: Study,
  rider: Int,
  low: Amount,
  fare: Amount,
  high: Amount,
  own: Bounds,
  today: Tariffs,
  cheap: Tariffs,
  dear: Tariffs,
) {
  spec month = study.month

  require 0 <= rider < month.rider_count(), low <= fare <= high, study.proposed.may_skip_passes()
  require are_tariffs_of(cheap, month, lower_bound(study.proposed, low, high))
  require are_tariffs_of(dear, month, upper_bound(study.proposed, low, high))
  require own.are_for_member(
    month.cohorts[rider / cohort_size],
    rider % cohort_size,
    today,
    cheap,
    dear,
  )

  claim own.least <= month.owes(rider, study.policy(fare)) <= own.most

  shift_raises_costs(month, lower_bound(study.proposed, low, high), study.policy(fare), rider)
  shift_raises_costs(month, study.policy(fare), upper_bound(study.proposed, low, high), rider)
}

// Whether these bound what a row's first riders pay at every fare from `low` to `high`.
spec fn Bounds.are_for_row(
  self,
  study: Study,
  group: Size?,
  riders: Int,
  low: Amount,
  high: Amount,
) -> Bool {
  every fare: Amount {
    if low <= fare <= high {
      @today == study.cell_sum(fare, group, :before, riders)
        and @least <= study.cell_sum(fare, group, :after, riders) <= @most
    }
  }
}

spec fn Bounds.are_for_rider(self, study: Study, rider: Int, low: Amount, high: Amount) -> Bool {
  @today == study.month.owes(rider, study.current) and every fare: Amount {
    if low <= fare <= high {
      @least <= study.month.owes(rider, study.policy(fare)) <= @most
    }
  }
}

proof fn bounds_hold_for_rider(
  study: Study,
  rider: Int,
  low: Amount,
  high: Amount,
  own: Bounds,
  today: Tariffs,
  cheap: Tariffs,
  dear: Tariffs,
) {
  spec month = study.month

  require 0 <= rider < month.rider_count(), study.proposed.may_skip_passes()
  require are_tariffs_of(today, month, study.current)
  require are_tariffs_of(cheap, month, lower_bound(study.proposed, low, high))
  require are_tariffs_of(dear, month, upper_bound(study.proposed, low, high))
  require own.are_for_member(
    month.cohorts[rider / cohort_size],
    rider % cohort_size,
    today,
    cheap,
    dear,
  )

  claim own.are_for_rider(study, rider, low, high)

  prove every fare: Amount {
    if low <= fare <= high {
      own.least <= month.owes(rider, study.policy(fare)) <= own.most
    }
  } by {
    bounds_hold_at_fare(study, rider, low, fare, high, own, today, cheap, dear)
  }
}

// A row's bounds take in one more rider's, if they're in that row.
proof fn row_takes_rider(
  study: Study,
  group: Size?,
  rider: Int,
  low: Amount,
  high: Amount,
  row: Bounds,
  own: Bounds,
  next: Bounds,
) {
  require 0 <= rider < study.month.rider_count()
  require row.are_for_row(study, group, rider, low, high),
    own.are_for_rider(study, rider, low, high)
  require if group is none or group == study.month.group(rider) {
    next.today == row.today + own.today
      and next.least == row.least + own.least
      and next.most == row.most + own.most
  } else {
    next == row
  }

  claim next.are_for_row(study, group, rider + 1, low, high)

  prove every fare: Amount {
    every figure: Figure {
      study.cell_sum(fare, group, figure, rider + 1)
        == study.cell_sum(fare, group, figure, rider)
          + Cell { group, figure }.of_rider(study.month, study.current, study.policy(fare), rider)
    }
  }
}

proof fn bounds_decide(
  study: Study,
  low: Amount,
  high: Amount,
  everyone: Bounds,
  groups: [Bounds],
  limit: Limit?,
) {
  spec riders = study.month.rider_count()

  require everyone.are_for_row(study, none, riders, low, high)
  require groups.size == study.month.groups.size
    and every g, row in groups { row.are_for_row(study, g, riders, low, high) }

  claim every fare: Amount {
    if low <= fare <= high and everyone.most < everyone.today { not study.keeps_revenue(fare) }
  } by {
    column_adds_up(study, fare, none, :before, riders)
    column_adds_up(study, fare, none, :after, riders)
  }

  claim every g, row in groups {
    every fare: Amount {
      if low <= fare <= high and limit is some(most) and is_over_limit(row.today, row.least, most) {
        study.rises_too_far(fare, g, most)
      }
    }
  } by {
    column_adds_up(study, fare, g, :before, riders)
    column_adds_up(study, fare, g, :after, riders)
  }
}
