import sim
import ./fares { Trip }
import ./policies { Money }
import ./ridership { Rider }
import ./samples { any_month, any_policy, model_choices, model_totals, month_of }

type RiderCount = Int where 0 <= it <= 40

test "every rider's total matches the plain replay and the model" (riders: RiderCount) {
  month = any_month(riders)
  for _ in 0..5 {
    policy = any_policy()
    totals = rider_totals(month, policy)
    expect totals == plain_totals(month, policy)
    expect totals == model_totals(month, policy)
  }
}

// The proofs say nothing of a call that panics, so this tries the ends of every field's range.
test "any policy that can be written is replayed" (riders: RiderCount, policy: Policy) {
  month = any_month(riders)
  expect rider_totals(month, policy) == model_totals(month, policy)
}

test "a block may be full, or have just one rider" {
  policy = Policy { name: "Flat", base_fare: 2.50 }
  trip = Trip { minute: 480, from_zone: 1, to_zone: 1 }
  count = each(1, 15, 16, 17, 31, 32, 33, 64, 65)

  // The riders who come first have the most trips, so packing reverses their order.
  riders = List.filled_by(count, n => Rider {
    name: "r{n}",
    group: 0,
    trips: List.filled(count - n, trip),
  })

  month = month_of(riders)
  expect rider_totals(month, policy) == List.filled_by(count, n => 250 * (count - n))
}

test "with no cap, a day of the dearest trips costs more than 32 bits hold" {
  policy = Policy { name: "Dear", base_fare: 100_000, zone_fare: 100_000 }
  trips = List.filled(5, Trip { minute: 53_279, from_zone: 255, to_zone: 0 })
  month = month_of([Rider { name: "a", group: 0, trips }])
  expect rider_totals(month, policy) == [12_800_000_000]
  expect rider_totals(month, Policy { ..policy, monthly_cap: 100_000 }) == [10_000_000]
}

test "policies that are replayed together don't affect each other" (riders: RiderCount) {
  month = any_month(riders + 1)
  all = List.filled_by(3, _ => any_policy())
  totals = cohort_totals(month.cohorts[0], all.map(policy => Tariffs(month, policy)))
  for at, policy in all { expect totals.in_order(at) == model_totals(month, policy) }
}

test "amounts on both sides of 16 bits are charged in full" {
  cents = Money.units(each(65_534, 65_535, 65_536))
  policy = each(
    Policy { name: "Base", base_fare: cents },
    Policy { name: "Lead-in", base_fare: 1, lead_in_fare: cents, weekly_cap: 655.35 },
    Policy { name: "Zones", base_fare: cents - 6, zone_fare: 2 },
    Policy { name: "Day", base_fare: 300, daily_cap: cents },
    Policy { name: "Week", base_fare: 300, weekly_cap: cents },
    Policy { name: "Month", base_fare: 300, monthly_cap: cents },
  )

  trips = List.filled(5, Trip { minute: 53_279, from_zone: 4, to_zone: 1 })
  early = [0, 1440].map(minute => Trip { minute: u16(minute), from_zone: 1, to_zone: 1 })
  month =
    month_of([Rider { name: "a", group: 0, trips }, Rider { name: "b", group: 0, trips: early }], 1)
  expect rider_totals(month, policy) == model_totals(month, policy)
}

test "the most that 16-bit lanes can add up carries into the high half" {
  count = each(max_steps, max_steps + 1)
  trips = List.filled(count, Trip { minute: 0, from_zone: 0, to_zone: 255 })
  month = month_of([Rider { name: "a", group: 0, trips }])
  expect rider_totals(month, Policy { name: "A", base_fare: 0, zone_fare: 2.57 })
    == [count * 65_535]
}

test "windows and caps carry over from one load of steps to the next" (gap: u8) {
  trips = List.filled_by(max_steps + 40, n => {
    Trip { minute: u16(n * (gap % 50)), from_zone: 1, to_zone: u8(n % 3) }
  })

  month = month_of(
    [Rider { name: "a", group: 1, trips }, Rider { name: "b", group: 2, trips: copy trips[..5] }],
    Sim.below(7),
  )

  policy = any_policy()
  expect rider_totals(month, policy) == model_totals(month, policy)
}

test "a window may give more transfers than 16 bits can count" {
  set_time_limit(120s)
  trips = List.filled(narrow_max + 3, cohorts.pack(Trip { minute: 0, from_zone: 1, to_zone: 1 }))
  var cohort = Cohort()
  cohort.add_member(0, trips)
  tariff = fares.Tariff { base_fare: 200, transfer_minutes: 1 }
  expect cohort_totals(cohort, [Tariffs { by_group: [tariff], month_start: 0 }]).in_order(0)
    == [200]
}

test "each rider holds the pass that the plain replay and the model choose" (riders: RiderCount) {
  month = any_month(riders + 1)
  all = List.filled_by(3, _ => any_policy())
  totals = cohort_totals(month.cohorts[0], all.map(policy => Tariffs(month, policy)))
  for at, policy in all {
    expected = model_choices(month, policy)
    expect totals.choices(at) == expected
    expect samples.riders_of(month).map(rider => month.choose(rider, policy)) == expected
  }
}
