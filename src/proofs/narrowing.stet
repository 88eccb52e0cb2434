// Why a stretch of fares can be ruled out from its ends. Nothing here is built.
part of search

// The same study, with totals that take in the lead-in.
spec fn Study.whole(self) -> Study { Study { ..self, month: @month.counted_from(0) } }

spec fn Study.is_probed_by(self, range: FareRange, probe: Probe) -> Bool {
  probe.step <= range.last_step()
    and @is_shown_by(range.fare(probe.step), probe.in_month)
    and @whole().is_shown_by(range.fare(probe.step), probe.in_all)
}

// What the first riders pay, if they're in this group. With no group, they all count.
spec fn Study.paid(self, fare: Amount, group: Size?, riders: Int) -> Int {
  @cell_sum(fare, group, :after, riders)
}

proof fn higher_fare_raises_one_riders_costs(study: Study, low: Amount, high: Amount, rider: Int) {
  require low <= high, 0 <= rider < study.month.rider_count()

  spec (month, whole) = (study.month, study.whole().month)
  spec (cheap, dear) = (study.policy(low), study.policy(high))
  claim whole.owes(rider, cheap) <= whole.owes(rider, dear)
  claim whole.owes(rider, cheap) - month.owes(rider, cheap)
    <= whole.owes(rider, dear) - month.owes(rider, dear)

  trips = month.cohorts[rider / cohort_size].history(rider % cohort_size)
  group = month.groups[month.group(rider)]
  ledgers.higher_fare_never_costs_less(trips, cheap.tariff(group), dear.tariff(group), 0)
  ledgers.higher_fare_never_lowers_lead_in(
    trips,
    cheap.tariff(group),
    dear.tariff(group),
    month.month_start,
    trips.size,
  )
}

// A higher fare lowers neither what all of a group's trips cost, nor what its lead-in does.
proof fn higher_fare_raises_costs(
  study: Study,
  low: Amount,
  high: Amount,
  group: Size?,
  riders: Int,
) {
  require low <= high, 0 <= riders <= study.month.rider_count()
  decreases riders

  spec whole = study.whole()
  claim whole.paid(low, group, riders) <= whole.paid(high, group, riders)
  claim whole.paid(low, group, riders) - study.paid(low, group, riders)
    <= whole.paid(high, group, riders) - study.paid(high, group, riders)

  if riders > 0 {
    higher_fare_raises_costs(study, low, high, group, riders - 1)
    higher_fare_raises_one_riders_costs(study, low, high, riders - 1)
  }
}

spec fn revenue(compared: Comparison, group: Size?) -> Int {
  compared.value(Cell { group, figure: :after })
}

spec fn Probe.lead_in(self, group: Size?) -> Int {
  revenue(@in_all, group) - revenue(@in_month, group)
}

// The most and the least that a group can pay in the month, at a fare between two others.
proof fn total_is_bounded(
  study: Study,
  range: FareRange,
  low: Probe,
  high: Probe,
  step: Size,
  group: Size?,
) {
  require study.is_probed_by(range, low),
    study.is_probed_by(range, high),
    low.step <= step <= high.step

  spec riders = study.month.rider_count()
  spec paid = study.paid(range.fare(step), group, riders)
  claim paid <= revenue(high.in_all, group) - low.lead_in(group)
  claim paid >= revenue(low.in_all, group) - high.lead_in(group)

  higher_fare_raises_costs(study, range.fare(low.step), range.fare(step), group, riders)
  higher_fare_raises_costs(study, range.fare(step), range.fare(high.step), group, riders)
}

// Whether the most that the month can bring in is too little.
spec fn is_short(low: Probe, high: Probe) -> Bool {
  revenue(high.in_all, none) - low.lead_in(none) < low.in_month.everyone.before
}

// Whether the least that a group can pay is too much.
spec fn is_too_dear(low: Probe, high: Probe, group: Size, limit: Limit) -> Bool {
  was = high.in_month.value(Cell { group, figure: :before })
  (revenue(low.in_all, group) - high.lead_in(group) - was) * 10_000 > was * limit.units
}

proof fn short_fares_fail(study: Study, range: FareRange, low: Probe, high: Probe, step: Size) {
  require study.is_probed_by(range, low),
    study.is_probed_by(range, high),
    low.step <= step <= high.step
  require is_short(low, high)
  claim not study.keeps_revenue(range.fare(step))

  riders = study.month.rider_count()
  total_is_bounded(study, range, low, high, step, none)
  column_adds_up(study, range.fare(step), none, :after, riders)
  column_adds_up(study, range.fare(low.step), none, :before, riders)
  prove low.in_month.value(Cell { group: none, figure: :before }) == low.in_month.everyone.before
}

proof fn dear_fares_fail(
  study: Study,
  range: FareRange,
  low: Probe,
  high: Probe,
  step: Size,
  group: Size,
  limit: Limit,
) {
  require study.is_probed_by(range, low),
    study.is_probed_by(range, high),
    low.step <= step <= high.step
  require is_too_dear(low, high, group, limit)
  claim study.rises_too_far(range.fare(step), group, limit)

  riders = study.month.rider_count()
  total_is_bounded(study, range, low, high, step, group)
  column_adds_up(study, range.fare(step), group, :after, riders)
  column_adds_up(study, range.fare(high.step), group, :before, riders)
}

spec fn is_ruled_out(low: Probe, high: Probe, limit: Limit?) -> Bool {
  is_short(low, high)
    or (limit is some(most)
      and any g in 0..high.in_month.groups.size { is_too_dear(low, high, g, most) })
}

proof fn ruled_out_fares_fail(
  study: Study,
  range: FareRange,
  limit: Limit?,
  low: Probe,
  high: Probe,
) {
  require study.is_probed_by(range, low),
    study.is_probed_by(range, high),
    is_ruled_out(low, high, limit)
  claim study.all_fail(range, limit, low.step, high.step + 1)

  prove every step: Size {
    if low.step <= step <= high.step { not study.meets(range.fare(step), limit) }
  } by {
    if is_short(low, high) { short_fares_fail(study, range, low, high, step) }
    if limit is some(most) {
      prove every g in 0..study.month.groups.size {
        if is_too_dear(low, high, g, most) { study.rises_too_far(range.fare(step), g, most) }
      } by {
        dear_fares_fail(study, range, low, high, step, g, most)
      }
    }
  }
}

// Whether a comparison preserves revenue, and keeps every group within the limit if there is one.
spec fn passes(compared: Comparison, limit: Limit?) -> Bool {
  compared.everyone.after >= compared.everyone.before
    and if limit is some(most) {
      every group in compared.groups {
        (group.after - group.before) * 10_000 <= group.before * most.units
      }
    }
}

proof fn comparison_decides(study: Study, fare: Amount, compared: Comparison, limit: Limit?) {
  require study.is_shown_by(fare, compared)
  claim passes(compared, limit) == study.meets(fare, limit)

  comparison_has_totals(study, fare, compared)
}
