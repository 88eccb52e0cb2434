// Lemmas for the search's claims. Nothing here is built.
part of search

// What the first riders add to a cell.
spec fn Study.cell_sum(self, fare: Amount, group: Size?, figure: Figure, riders: Int) -> Int {
  Cell { group, figure }.of_riders(@month, @current, @policy(fare), 0, riders)
}

// The riders' totals that a column of revenue adds up.
spec fn Study.column(self, fare: Amount, figure: Figure) -> [Int] {
  if figure is :before { @before() } else { @after(fare) }
}

proof fn column_adds_up(study: Study, fare: Amount, group: Size?, figure: Figure, riders: Int) {
  require 0 <= riders <= study.month.rider_count(), figure is :before | :after
  decreases riders

  spec totals = study.column(fare, figure)
  claim study.cell_sum(fare, group, figure, riders)
    == if group is some(g) {
      group_total(study.month, totals, g, riders)
    } else {
      totals[..riders].sum()
    }

  if riders > 0 {
    last = riders - 1
    cell = Cell { group, figure }
    added = cell.of_rider(study.month, study.current, study.policy(fare), last)
    column_adds_up(study, fare, group, figure, last)
    prove added == if cell.covers(study.month.group(last)) { totals[last] } else { 0 }
    prove study.cell_sum(fare, group, figure, riders)
      == study.cell_sum(fare, group, figure, last) + added
  }
}

proof fn comparison_has_totals(study: Study, fare: Amount, compared: Comparison) {
  require study.is_shown_by(fare, compared)

  spec riders = study.month.rider_count()
  claim preserves_revenue(compared) == study.keeps_revenue(fare)
  claim every g, row in compared.groups {
    row.before == group_total(study.month, study.before(), g, riders)
      and row.after == group_total(study.month, study.after(fare), g, riders)
  } by {
    column_adds_up(study, fare, g, :before, riders)
    column_adds_up(study, fare, g, :after, riders)
  }

  column_adds_up(study, fare, none, :before, riders)
  column_adds_up(study, fare, none, :after, riders)
  prove compared.value(Cell { group: none, figure: :before }) == compared.everyone.before
}

// Whether the step below `low` loses revenue and step `high` preserves it, except at the range's
// ends.
spec fn Study.is_bracketed(self, range: FareRange, low: Size, high: Size) -> Bool {
  low <= high <= range.last_step()
    and (low == 0 or not @keeps_revenue(range.fare(low - 1)))
    and (high == range.last_step() or @keeps_revenue(range.fare(high)))
}

// Whether there's nothing by which a higher fare could lower a total.
spec fn Study.only_rises(self) -> Bool {
  @month.counts_every_trip() and not @proposed.may_skip_passes()
}

proof fn higher_fare_raises_each_total(study: Study, low: Amount, high: Amount) {
  require low <= high, study.only_rises()

  spec month = study.month
  claim every rider in 0..month.rider_count() {
    study.after(low)[rider] <= study.after(high)[rider]
  } by {
    trips = month.cohorts[rider / cohort_size].history(rider % cohort_size)
    group = month.groups[month.group(rider)]
    offers = study.proposed.open_offers(group)
    (cheap, dear) = (study.policy(low).tariff(group), study.policy(high).tariff(group))
    prove cheap.base_fare <= dear.base_fare
    prove cheap.lead_in_base() <= dear.lead_in_base()
    prove cheap.covered == dear.covered
    prove every trip in trips { trip.minute >= month.month_start }
    passes.higher_fare_never_costs_less(trips, cheap, dear, offers, month.month_start, offers.size)
  }
}

proof fn larger_totals_add_up_to_more(
  month: Ridership,
  low: [Int],
  high: [Int],
  group: Int,
  riders: Int,
) {
  require 0 <= riders <= low.size,
    low.size == high.size,
    every at in 0..low.size { low[at] <= high[at] }
  decreases riders
  claim low[..riders].sum() <= high[..riders].sum()
  claim group_total(month, low, group, riders) <= group_total(month, high, group, riders)

  if riders > 0 {
    larger_totals_add_up_to_more(month, low, high, group, riders - 1)
  }
}

proof fn higher_fare_raises_totals(study: Study, low: Amount, high: Amount, limit: Limit) {
  require low <= high, study.only_rises()

  spec month = study.month
  claim if study.keeps_revenue(low) { study.keeps_revenue(high) }
  claim every g in 0..month.groups.size {
    if study.rises_too_far(low, g, limit) { study.rises_too_far(high, g, limit) }
  }

  higher_fare_raises_each_total(study, low, high)
  larger_totals_add_up_to_more(month, study.after(low), study.after(high), 0, month.rider_count())
}

// Whether a step is the search's answer: the lowest that's acceptable, or else the lowest that
// preserves revenue, or else the last.
spec fn Study.is_settled_by(self, range: FareRange, limit: Limit, step: Size) -> Bool {
  step <= range.last_step()
    and if @accepts(range.fare(step), limit) {
      @all_fail(range, limit, 0, step)
    } else {
      @all_fail(range, limit, 0, range.last_step() + 1)
        and @all_fail(range, none, 0, step)
        and (@keeps_revenue(range.fare(step)) or step == range.last_step())
    }
}

// With no limit, a fare only has to preserve revenue.
spec fn Study.meets(self, fare: Amount, limit: Limit?) -> Bool {
  if limit is some(most) { @accepts(fare, most) } else { @keeps_revenue(fare) }
}

spec fn Study.all_fail(self, range: FareRange, limit: Limit?, start: Int, end: Int) -> Bool {
  every step: Size {
    if start <= step < end and step <= range.last_step() { not @meets(range.fare(step), limit) }
  }
}

proof fn bracket_settles_the_range(study: Study, range: FareRange, limit: Limit, step: Size) {
  require study.is_bracketed(range, step, step), study.only_rises()
  claim study.is_settled_by(range, limit, step)

  prove every lower: Size {
    if lower < step { not study.keeps_revenue(range.fare(lower)) }
  } by {
    higher_fare_raises_totals(study, range.fare(lower), range.fare(step - 1), limit)
  }

  prove every higher: Size {
    if step < higher <= range.last_step() and study.accepts(range.fare(higher), limit) {
      study.accepts(range.fare(step), limit)
    }
  } by {
    higher_fare_raises_totals(study, range.fare(step), range.fare(higher), limit)
  }
}

// Each of a range's fares is some step's.
spec fn FareRange.step_of(self, fare: Amount) -> Size {
  require @has(fare)
  claim result <= @last_step() and @fare(result) == fare

  if fare == @highest { @last_step() } else { (fare.units - @lowest.units) / @step.units }
}
