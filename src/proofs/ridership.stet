// The rules for a rider's total, in terms of the policy as it's written. Nothing here is built.
part of ridership

pub spec fn Ridership.history(self, rider: Int) -> [Trip] {
  require 0 <= rider < @rider_count()

  @cohorts[rider / cohort_size].history(rider % cohort_size)
}

// Whether a rider may hold this pass. Anyone may hold none.
spec fn Ridership.may_hold(self, rider: Int, policy: Policy, number: Int) -> Bool {
  require 0 <= rider < @rider_count()

  pass = policy.passes.get(number - 1) else return number == no_pass
  if pass.groups is some(buyers) { buyers.names.has(@groups[@group(rider)]) } else { true }
}

// What a plain replay charges a rider who holds this pass, with its stated price.
spec fn Ridership.cost_with(self, rider: Int, policy: Policy, number: Int) -> Int {
  require 0 <= rider < @rider_count()

  tariff = policy.tariff(@groups[@group(rider)])
  pass = policy.passes.get(number - 1) else return owed(@history(rider), tariff, @month_start)
  pass.price.units + owed(@history(rider), tariff.with_pass(pass.boundaries), @month_start)
}

// Whether a choice is the rider's cheapest up to the pass `last`, and the first of any that tie.
spec fn Ridership.is_cheapest(
  self,
  rider: Int,
  policy: Policy,
  chosen: ExactChoice,
  last: Int,
) -> Bool {
  require 0 <= rider < @rider_count()

  chosen.pass <= last
    and @may_hold(rider, policy, chosen.pass)
    and chosen.total == @cost_with(rider, policy, chosen.pass)
    and every other in 0..last + 1 {
      if @may_hold(rider, policy, other) {
        chosen.total + Int(other < chosen.pass) <= @cost_with(rider, policy, other)
      }
    }
}

proof fn later_offers_are_ignored(
  trips: [Trip],
  tariff: Tariff,
  offers: [Offer],
  longer: [Offer],
  month_start: Minute,
  count: Int,
) {
  require offers.is_prefix_of(longer), 0 <= count <= offers.size
  decreases count
  claim passes.best(trips, tariff, longer, month_start, count)
    == passes.best(trips, tariff, offers, month_start, count)

  if count > 0 {
    later_offers_are_ignored(trips, tariff, offers, longer, month_start, count - 1)
  }
}

proof fn best_so_far_is_cheapest(month: Ridership, rider: Int, policy: Policy, count: Size) {
  require 0 <= rider < month.rider_count(), count <= policy.passes.size
  decreases count

  spec group = month.groups[month.group(rider)]
  spec (trips, tariff) = (month.history(rider), policy.tariff(group))
  spec offers = policies.offers_among(policy.passes, group, count)
  spec chosen = passes.best(trips, tariff, offers, month.month_start, offers.size)
  claim month.is_cheapest(rider, policy, chosen, count)

  if count > 0 {
    earlier = policies.offers_among(policy.passes, group, count - 1)
    best_so_far_is_cheapest(month, rider, policy, count - 1)
    later_offers_are_ignored(trips, tariff, earlier, offers, month.month_start, earlier.size)
  }
}

pub spec fn Ridership.cheapest(self, rider: Int, policy: Policy) -> ExactChoice {
  require 0 <= rider < @rider_count()

  group = @groups[@group(rider)]
  offers = policy.open_offers(group)
  passes.best(@history(rider), policy.tariff(group), offers, @month_start, offers.size)
}

pub proof fn rider_holds_a_pass_that_saves_enough(month: Ridership, rider: Int, policy: Policy) {
  require 0 <= rider < month.rider_count()

  // The cheapest is the least that a plain replay charges, with no pass or any one that's open to
  // the rider. A tie goes to no pass, and then to the first listed.
  spec cheapest = month.cheapest(rider, policy)
  claim month.is_cheapest(rider, policy, cheapest, policy.passes.size)

  // They hold it exactly when it saves something, and at least their minimum.
  spec held = month.choice(rider, policy).pass
  spec saving = month.cost_with(rider, policy, no_pass) - cheapest.total
  spec minimum = policy.min_saving(month.groups[month.group(rider)])
  claim (held != no_pass) == (saving > 0 and saving >= minimum)
  claim held == no_pass or held == cheapest.pass

  // Their total is what a plain replay charges with the pass that they hold, or with none.
  claim month.owes(rider, policy) == month.cost_with(rider, policy, held)
  claim month.owes(rider, policy) == month.choice(rider, policy).total

  best_so_far_is_cheapest(month, rider, policy, policy.passes.size)
}

// Nobody pays more than with no pass, or passes up as much as their minimum. With no minimum, they
// pay the least that's open to them.
pub proof fn skipping_costs_less_than_the_minimum(month: Ridership, rider: Int, policy: Policy) {
  require 0 <= rider < month.rider_count()

  spec total = month.owes(rider, policy)
  spec minimum = policy.min_saving(month.groups[month.group(rider)])
  claim total <= month.cost_with(rider, policy, no_pass)
  claim every other in 0..policy.passes.size + 1 {
    if month.may_hold(rider, policy, other) {
      total - month.cost_with(rider, policy, other) < max(minimum, 1)
    }
  }

  rider_holds_a_pass_that_saves_enough(month, rider, policy)
}

// Offering another pass, anywhere in the list, never makes anyone pay more.
pub proof fn more_passes_never_cost_more(
  month: Ridership,
  rider: Int,
  fewer: Policy,
  more: Policy,
) {
  require 0 <= rider < month.rider_count()
  require identical(more, Policy { ..fewer, passes: more.passes })
  require every pass in fewer.passes {
    any at in 0..more.passes.size { identical(more.passes[at], pass) }
  }

  claim month.owes(rider, more) <= month.owes(rider, fewer)

  // The rider's old cheapest is still open to them at the same cost, so the saving is no smaller.
  rider_holds_a_pass_that_saves_enough(month, rider, fewer)
  rider_holds_a_pass_that_saves_enough(month, rider, more)
}

// Nobody's total, pass included, is above everyone's monthly cap or their group's.
pub proof fn total_is_within_monthly_caps(month: Ridership, rider: Int, policy: Policy) {
  require 0 <= rider < month.rider_count()

  spec own = policy.groups.get(month.groups[month.group(rider)])
  claim if policy.monthly_cap is some(cap) { month.owes(rider, policy) <= cap.units }
  claim if own?.monthly_cap is some(cap) { month.owes(rider, policy) <= cap.units }

  // A pass is only held if it's cheaper than none, and that total is capped.
  skipping_costs_less_than_the_minimum(month, rider, policy)
}
