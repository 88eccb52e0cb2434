// Why a stretch of fares can be ruled out from its ends. Nothing here is built.
part of search

// Whether two policies are the same, except that `high` may have a dearer month and a cheaper
// lead-in.
spec fn shifts_fares_to_month(low: Policy, high: Policy) -> Bool {
  low.base_fare <= high.base_fare
    and (high.lead_in_fare else high.base_fare) <= (low.lead_in_fare else low.base_fare)
    and identical(high, Policy {
      ..low,
      base_fare: high.base_fare,
      lead_in_fare: high.lead_in_fare,
    })
}

// Such a shift lowers neither what a rider would pay with no pass, nor the least that's open to
// them.
proof fn shift_raises_costs(month: Ridership, low: Policy, high: Policy, rider: Int) {
  require shifts_fares_to_month(low, high), 0 <= rider < month.rider_count()

  spec (trips, group) = (month.history(rider), month.groups[month.group(rider)])
  spec (cheap, dear, month_start) = (low.tariff(group), high.tariff(group), month.month_start)
  claim ledgers.owed(trips, cheap, month_start) <= ledgers.owed(trips, dear, month_start)
  claim month.cheapest(rider, low).total <= month.cheapest(rider, high).total

  offers = low.open_offers(group)
  ledgers.shift_never_costs_less(trips, cheap, dear, month_start)
  passes.shift_never_costs_less(trips, cheap, dear, offers, month_start, offers.size)
}

proof fn shift_raises_one_total(month: Ridership, low: Policy, high: Policy, rider: Int) {
  require shifts_fares_to_month(low, high), 0 <= rider < month.rider_count()
  require not low.may_skip_passes()
  claim month.owes(rider, low) <= month.owes(rider, high)

  shift_raises_costs(month, low, high, rider)
}

// With no minimum saving, it never lowers a row's revenue. It leaves today's alone.
proof fn shift_raises_revenue(
  month: Ridership,
  current: Policy,
  low: Policy,
  high: Policy,
  group: Size?,
  riders: Int,
) {
  require shifts_fares_to_month(low, high),
    not low.may_skip_passes(),
    0 <= riders <= month.rider_count()
  decreases riders

  spec (before, after) = (Cell { group, figure: :before }, Cell { group, figure: :after })
  claim before.of_riders(month, current, low, 0, riders)
    == before.of_riders(month, current, high, 0, riders)
  claim after.of_riders(month, current, low, 0, riders)
    <= after.of_riders(month, current, high, 0, riders)

  if riders > 0 {
    shift_raises_revenue(month, current, low, high, group, riders - 1)
    shift_raises_one_total(month, low, high, riders - 1)
  }
}

// The most that a stretch of fares can bring in is too little.
proof fn short_fares_fail(study: Study, low: Amount, high: Amount, most: Comparison) {
  spec (month, bound) = (study.month, upper_bound(study.proposed, low, high))

  require not study.proposed.may_skip_passes()
  require most.adds_up(month, study.current, bound), not preserves_revenue(most)

  claim every fare: Amount {
    if low <= fare <= high { not study.keeps_revenue(fare) }
  } by {
    shift_raises_revenue(month, study.current, study.policy(fare), bound, none, month.rider_count())
    column_adds_up(study, fare, none, :before, month.rider_count())
    column_adds_up(study, fare, none, :after, month.rider_count())
  }

  prove most.value(Cell { group: none, figure: :before }) == most.everyone.before
  prove most.value(Cell { group: none, figure: :after }) == most.everyone.after
}

// The least that a group can pay in a stretch of fares is too much.
proof fn dear_fares_fail(
  study: Study,
  low: Amount,
  high: Amount,
  least: Comparison,
  group: Size,
  limit: Limit,
) {
  spec (month, bound) = (study.month, lower_bound(study.proposed, low, high))

  require not study.proposed.may_skip_passes()
  require least.adds_up(month, study.current, bound), group < least.groups.size
  require is_over_limit(least.groups[group].before, least.groups[group].after, limit)

  claim every fare: Amount {
    if low <= fare <= high { study.rises_too_far(fare, group, limit) }
  } by {
    shift_raises_revenue(
      month,
      study.current,
      bound,
      study.policy(fare),
      group,
      month.rider_count(),
    )
    column_adds_up(study, fare, group, :before, month.rider_count())
    column_adds_up(study, fare, group, :after, month.rider_count())
  }
}

// Whether a comparison preserves revenue, and keeps every group within the limit if there is one.
spec fn comparison_meets(compared: Comparison, limit: Limit?) -> Bool {
  compared.everyone.after >= compared.everyone.before
    and if limit is some(most) {
      every group in compared.groups {
        (group.after - group.before) * 10_000 <= group.before * most.units
      }
    }
}

proof fn comparison_decides(study: Study, fare: Amount, compared: Comparison, limit: Limit?) {
  require study.is_shown_by(fare, compared)
  claim comparison_meets(compared, limit) == study.meets(fare, limit)

  comparison_has_totals(study, fare, compared)
}
