import sim
import ./fares { Trip }
import ./ridership { Rider }
import ./samples { any_month, any_policy, any_riders, model_totals, month_of }

// Tries every fare with the model, and doesn't assume that a higher one brings in more.
fn plain_finding(
  month: Ridership,
  current: Policy,
  proposed: Policy,
  range: FareRange,
  limit: Limit,
) -> Finding {
  before = model_totals(month, current)
  var refusal = Finding { fare: range.lowest, verdict: :short_of_revenue }
  var tried = List<Amount>()
  for cents in range.lowest.units..range.highest.units by range.step.units {
    tried.push(Money.units(cents))
  }

  for fare in tried + [range.highest] {
    after = model_totals(month, Policy { ..proposed, base_fare: fare })
    var allowances = [0; 3]
    for at in 0..month.rider_count() {
      allowances[month.group(at)] += before[at] * (10_000 + limit.units) - after[at] * 10_000
    }

    over: List<Size> = [0, 1, 2].filter(group => allowances[group] < 0).map(group => Size(group))
    keeps_revenue = after.sum() >= before.sum()
    if keeps_revenue and over.is_empty() { return Finding { fare, verdict: :recommended } }
    if refusal.verdict is :short_of_revenue {
      refusal = Finding {
        fare,
        verdict: if keeps_revenue { :over_limit(over) } else { :short_of_revenue },
      }
    }
  }

  refusal
}

type RiderCount = Int where 1 <= it <= 8

test "the search recommends what trying every fare would" (riders: RiderCount) {
  month = any_month(riders)
  current = any_policy()

  // Two unrelated policies seldom have an acceptable fare, so most proposals change just a little.
  proposed = if Sim.below(4) == 0 {
    any_policy()
  } else {
    Policy { ..current, transfer_minutes: 45, zone_fare: 0 }
  }

  range = FareRange {
    lowest: Money.units(Sim.below(100)),
    highest: 6,
    step: sim.one_of([0.25, 0.37, 7]),
  }

  limit: Limit = sim.one_of([0, 2.5, 20, 500])

  expect search(month, current, proposed, range, limit).0
    == plain_finding(month, current, proposed, range, limit)
}

// Most of these trips are in the first week, so totals rise and fall as the fare goes up.
fn any_busy_start(riders: Size) -> Ridership {
  month_of(
    List.filled_by(riders, n => {
      days: List<Int> =
        List.filled(Sim.below(4), 2) + List.filled(1 + Sim.below(6), sim.one_of([3, 3, 7]))
      trips = days.map(day => Trip {
        minute: u16(day * 1440),
        from_zone: 1,
        to_zone: u8(1 + Sim.below(2)),
      })

      Rider { name: "r{n}", group: Sim.below(3), trips }
    }),
    3,
  )
}

test "it does so where a higher fare brings in less, too" (riders: RiderCount) {
  month = any_busy_start(riders)
  proposed = Policy {
    ..with_student_discount(sim.one_of([0, 33])),
    weekly_cap: Money.units(100 + Sim.below(300)),
    monthly_cap: if Sim.below(3) == 0 { Money.units(Sim.below(300)) } else { none },
    passes: samples.any_passes(300),
    min_pass_saving: samples.any_min_saving(200),
  }

  // Today's revenue is near what some fare in the range brings in.
  current = Policy {
    ..proposed,
    base_fare: Money.units(Sim.below(200)),
    zone_fare: sim.one_of([0, 0.03]),
  }

  range = FareRange {
    lowest: Money.units(Sim.below(80)),
    highest: 2,
    step: sim.one_of([0.01, 0.07]),
  }

  limit: Limit = sim.one_of([0, 2.5, 20])
  expect search(month, current, proposed, range, limit).0
    == plain_finding(month, current, proposed, range, limit)
}

// With few riders and low prices, revenue drops several times in the range.
test "it does so where riders take up a pass as the fare rises" (riders: RiderCount) {
  month = if Sim.below(2) == 0 { any_busy_start(riders) } else { month_of(any_riders(riders)) }
  student = policies.GroupTerms {
    discount_percent: sim.one_of([0, 33]),
    min_pass_saving: if Sim.below(2) == 0 { none } else { samples.any_min_saving(400) },
  }

  proposed = Policy {
    name: "Wary",
    base_fare: 0,
    zone_fare: sim.one_of([0, 0.03]),
    weekly_cap: if Sim.below(2) == 0 { none } else { Money.units(100 + Sim.below(600)) },
    groups: Map.of_pairs([("student", student)]),
    passes: samples.any_passes(300) + [policies.Pass { name: "Local", price: 2, boundaries: 0 }],
    min_pass_saving: Money.units(Sim.below(300)),
  }

  current = Policy { ..proposed, base_fare: Money.units(Sim.below(120)), zone_fare: 0.03 }
  fine = FareRange { lowest: Money.units(Sim.below(40)), highest: 1.50, step: 0.01 }

  // This one's answer is often its highest fare, which is seldom a whole number of steps up.
  coarse = FareRange { lowest: 0, highest: current.base_fare, step: 0.25 }
  limit: Limit = sim.one_of([0, 2.5, 20])
  for range in [fine, coarse] {
    expect search(month, current, proposed, range, limit).0
      == plain_finding(month, current, proposed, range, limit)
  }
}

// The proofs say nothing of a call that panics, so this tries the ends of every input's range.
test "any search that can be asked for is answered" (
  current: Policy,
  proposed: Policy,
  range: FareRange,
  limit: Limit,
) {
  month = any_month(3)
  (found, compared) = search(month, current, proposed, range, limit)
  expect compared.everyone.after
    == model_totals(month, Policy { ..proposed, base_fare: found.fare }).sum()
}

// An adult and a student each make one trip.
fn two_riders() -> Ridership {
  trips = [Trip { minute: 480, from_zone: 1, to_zone: 1 }]
  riders = [
    Rider { name: "a", group: 0, trips: copy trips[..] },
    Rider { name: "s", group: 1, trips: copy trips[..] },
  ]
  month_of(riders)
}

fn with_student_discount(percent: policies.Percent) -> Policy {
  terms = policies.GroupTerms { discount_percent: percent }
  Policy { name: "A", base_fare: 2, groups: Map.of_pairs([("student", terms)]) }
}

const cent_by_cent = FareRange { lowest: 0, highest: 100_000, step: 0.01 }

test "a rise of exactly the limit is allowed, and no more" {
  (current, proposed) = (with_student_discount(50), with_student_discount(100))
  expect search(two_riders(), current, proposed, cent_by_cent, 50).0
    == Finding { fare: 3, verdict: :recommended }
  expect search(two_riders(), current, proposed, cent_by_cent, 49.99).0
    == Finding { fare: 3, verdict: :over_limit([0]) }
}

test "a group that rides free can't be charged under any limit" {
  (current, proposed) = (with_student_discount(100), with_student_discount(0))
  expect search(two_riders(), current, proposed, cent_by_cent, Hundredths.units(Int.max_value())).0
    == Finding { fare: 1, verdict: :over_limit([1]) }
}

test "a low cap can leave every fare short" {
  current = with_student_discount(0)
  range = FareRange { lowest: 1, highest: 5, step: 0.30 }
  expect search(two_riders(), current, Policy { ..current, daily_cap: 1.99 }, range, 10).0
    == Finding { fare: 5, verdict: :short_of_revenue }
}

test "a range may have just one fare" {
  current = with_student_discount(0)
  expect search(two_riders(), current, current, FareRange { lowest: 2, highest: 2, step: 1 }, 0).0
    == Finding { fare: 2, verdict: :recommended }
}

// Only such a proposal gets a binary search.
fn without_min_savings(policy: Policy) -> Policy {
  var keen = Policy { ..policy, min_pass_saving: 0 }
  for _, edit terms in keen.groups { terms.min_pass_saving = none }
  keen
}

test "any first guess leads to the fare that a binary search finds" (riders: RiderCount) {
  month = month_of(any_riders(riders))
  current = any_policy()
  proposed = without_min_savings(Policy { ..current, transfer_minutes: 45, zone_fare: 0 })
  range = FareRange { lowest: 0, highest: 6, step: sim.one_of([0.01, 0.37]) }

  // So small a month is its own sample, so this guess is exact.
  expected = guess_step(month, current, proposed, range)
  near = (expected + Sim.below(5) - 2).clamp(0, range.last_step())
  guess = sim.one_of([0, range.last_step(), near, Sim.below(range.last_step())])
  at_expected = impact.compare(month, current, [at_fare(proposed, range.fare(expected))], 0)
  expect home_in(month, current, proposed, range, guess) == (expected, at_expected[0])
}

test "a sample takes riders from all through the month" {
  month = any_month(10)
  expect samples.riders_of(month.sample(4)) == [0, 3, 6, 9].map(at => month.rider(at))
  expect month.sample(10) == month
}

test "a wide range is ruled out where a monthly cap holds revenue level as the lead-in rises" {
  trips = [0, 1440].map(minute => Trip { minute: u16(minute), from_zone: 1, to_zone: 1 })
  month = month_of([Rider { name: "a", group: 0, trips }], 1)
  current = with_student_discount(0)
  expect search(month, current, Policy { ..current, monthly_cap: 1.99 }, cent_by_cent, 0).0
    == Finding { fare: 100_000, verdict: :short_of_revenue }
}

// A rider skips this pass until their trips would cost 8.00.
fn with_wary_riders() -> Policy {
  pass = policies.Pass { name: "All", price: 5 }
  Policy { name: "Wary", base_fare: 2, passes: [pass], min_pass_saving: 3 }
}

test "a fare just below the one at which riders take up a pass is found" {
  current = Policy { name: "Now", base_fare: 7.99 }
  expect search(two_riders(), current, with_wary_riders(), cent_by_cent, 0).0
    == Finding { fare: 7.99, verdict: :recommended }
}

test "a wide range is ruled out where every rider holds their pass" {
  range = FareRange { ..cent_by_cent, lowest: 8 }
  expect search(
    two_riders(),
    Policy { name: "Now", base_fare: 5.01 },
    with_wary_riders(),
    range,
    0,
  ).0 == Finding { fare: 100_000, verdict: :short_of_revenue }
}

test "a wide range is ruled out where a cap keeps a pass from ever saving enough" {
  current = Policy { ..with_student_discount(50), base_fare: 8 }
  proposed = Policy { ..with_wary_riders(), daily_cap: 7 }
  expect search(two_riders(), current, proposed, cent_by_cent, 49).0
    == Finding { fare: 6, verdict: :over_limit([1]) }
}

test "a higher fare is recommended if a pass brings a group back within the limit" {
  student = policies.GroupTerms { discount_percent: 50 }
  current = Policy { name: "Now", base_fare: 10, groups: Map.of_pairs([("student", student)]) }
  adult = policies.GroupTerms { min_pass_saving: 99 }
  proposed = Policy { ..with_wary_riders(), groups: Map.of_pairs([("adult", adult)]) }

  // 7.50 preserves revenue, but costs the student half as much again.
  expect search(two_riders(), current, proposed, cent_by_cent, 0).0
    == Finding { fare: 10, verdict: :recommended }
}
