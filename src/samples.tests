// Generated months and policies, and a model of the fare rules, for the other tests.
import sim
import time
import ./cohorts { Cohort, cohort_size }
import ./directory { Salt }
import ./fares { Trip }
import ./labels { Labels }
import ./names { Name }
import ./passes { Choice }
import ./policies { Amount, Buyers, GroupTerms, Money, Pass, Passes, Policy }
import ./reader { Reader }
import ./ridership { Rider, Ridership }

// The gaps between trips favor the edges of windows, days and weeks.
fn any_trips() -> List<Trip> {
  var trips = List<Trip>(), minute = sim.one_of([0, 480, 1439, 10_079, Sim.below(53_280)])
  for _ in 0..Sim.below(30) {
    if minute >= 53_280 { break }
    trips.push(Trip { minute: u16(minute), from_zone: any_zone(), to_zone: any_zone() })
    minute += sim.one_of([0, 1, 29, 30, 59, 60, 61, 90, 400, 1440 - minute % 1440, Sim.below(5000)])
  }

  trips
}

fn any_zone() -> u8 { sim.one_of([0, 1, 1, 2, 2, 3, 255]) }

pub fn month_of(riders: [Rider], lead_in_days: Int = 0) -> Ridership {
  // These start on each day from Monday to Sunday.
  month = time.YearMonth { year: 2027, month: [3, 6, 12, 7, 10, 5, 8][lead_in_days] }
  ridership_of(month, ["adult", "student", "senior"], riders)
}

pub fn ridership_of(month: time.YearMonth, take groups: List<Name>, riders: [Rider]) -> Ridership {
  var packed = List<Cohort>(), labels = Labels()
  for members in riders.chunks(cohort_size) {
    var cohort = Cohort()
    for rider in members {
      labels.add(rider.name, groups[rider.group])
      cohort.add_member(u32(rider.group), rider.trips.map(cohorts.pack))
    }

    packed.push(cohort)
  }

  month_start = u16((month.first_day().weekday() - 1) * 1440)
  Ridership { month, month_start, groups, labels, cohorts: packed }
}

pub const salt: Salt = [0x243f_6a88_85a3_08d3, 0x1319_8a2e_0370_7344, 0xa409_3822, 0x082e_fa98]

pub fn read_lines(lines: [Str]) -> Ridership {
  var input = Reader(salt)
  for line in lines { input.add_line(line) }
  input.finish().month
}

pub fn any_riders(count: Size) -> List<Rider> {
  List.filled_by(count, n => Rider { name: "r{n}", group: Sim.below(3), trips: any_trips() })
}

pub fn any_month(riders: Size) -> Ridership { month_of(any_riders(riders), Sim.below(7)) }

pub fn riders_of(month: Ridership) -> List<Rider> {
  List.filled_by(month.rider_count(), at => month.rider(at))
}

fn any_amount(usual_cents: Int) -> Amount {
  Money.units(
    if Sim.below(6) == 0 { sim.one_of([0, 1, 10_000_000]) } else { Sim.below(usual_cents) }
  )
}

fn any_cap(usual_cents: Int) -> Amount? {
  if Sim.below(3) == 0 { none } else { any_amount(usual_cents) }
}

// A total that's at this cap says little about the other rules, so most tariffs have none.
fn any_monthly_cap() -> Amount? {
  if Sim.below(4) == 0 { any_amount(5000) } else { none }
}

fn any_terms() -> GroupTerms {
  GroupTerms {
    discount_percent: sim.one_of([0, 33, 50, 100]),
    daily_cap: any_cap(1000),
    weekly_cap: any_cap(3000),
    monthly_cap: any_monthly_cap(),
    min_pass_saving: if Sim.below(3) == 0 { any_min_saving(1500) } else { none },
  }
}

pub fn any_min_saving(usual_cents: Int) -> Amount {
  if Sim.below(2) == 0 { 0 } else { any_amount(usual_cents) }
}

// Round prices make ties likely.
pub fn any_passes(usual_cents: Int) -> Passes {
  List.filled_by(sim.one_of([0, 0, 1, 2, 3]), n => Pass {
    name: "p{n}",
    price: if Sim.below(3) == 0 { Money.units(usual_cents / 4) } else { any_amount(usual_cents) },
    boundaries: sim.one_of([0, 0, 1, 2, 254, 255]),
    groups: if Sim.below(2) == 0 { none } else { any_buyers() },
  })
}

fn any_buyers() -> Buyers {
  names: List<Name> =
    List.filled_by(2, _ => Name(sim.one_of(["adult", "student", "senior", "absent"])))
  Buyers { names: Set.of(names) }
}

pub fn any_policy() -> Policy {
  Policy {
    name: "Generated",
    base_fare: any_amount(400),
    zone_fare: any_amount(100),
    transfer_minutes: sim.one_of([0, 1, 30, 60, 90, 1440, 65_536, 1 << 32]),
    max_transfers: if Sim.below(2) == 0 { none } else { sim.one_of([0, 1, 2, 1 << 32]) },
    daily_cap: any_cap(1000),
    weekly_cap: any_cap(3000),
    monthly_cap: any_monthly_cap(),
    groups: Map.of_pairs([("student", any_terms()), ("senior", any_terms())]),
    passes: any_passes(3000),
    min_pass_saving: any_min_saving(1500),
  }
}

fn capped(cents: Int, caps: [Amount?]) -> Int {
  var least = cents
  for cap in caps {
    if cap is some(amount) { least = min(least, amount.units) }
  }

  least
}

// What some trips cost, from the README's words. It shares no code with either replay, and keeps no
// running totals: it groups the trips into journeys, and then caps whole days and whole weeks.
// The month starts on `first_day`.
pub fn model_cost(
  trips: [Trip],
  policy: Policy,
  group: Name,
  first_day: Int = 0,
  pass: Pass? = none,
) -> Int {
  var journeys = List<List<Trip>>()
  for trip in trips {
    if edit journeys.last() is some(journey)
        and Int(trip.minute) < Int(journey[0].minute) + policy.transfer_minutes
        and journey.size <= (policy.max_transfers else trips.size) {
      journey.push(trip)
    } else {
      journeys.push([trip])
    }
  }

  terms = policy.groups.get(group) else GroupTerms {}
  per_zone = policy.zone_fare.units * (100 - terms.discount_percent) / 100
  var days = List.filled(42, 0)
  for journey in journeys {
    first = journey[0]
    day = Int(first.minute) / 1440
    stated = if day < first_day {
      policy.lead_in_fare else policy.base_fare
    } else {
      policy.base_fare
    }

    base = stated.units * (100 - terms.discount_percent) / 100
    crossed = (Int(first.from_zone) - first.to_zone).abs()
    days[day] += if pass is some(held) and day >= first_day {
      per_zone * max(crossed - held.boundaries, 0)
    } else {
      base + per_zone * crossed
    }
  }

  var total = 0
  for week in days.chunks(7) {
    spent = week.sum(day => capped(day, [policy.daily_cap, terms.daily_cap]))
    total += capped(spent, [policy.weekly_cap, terms.weekly_cap])
  }

  total
}

// An option costs its price, and what the month's trips add to the cost of the lead-in.
pub fn model_choices(month: Ridership, policy: Policy) -> List<Choice> {
  first_day = month.month.first_day().weekday() - 1
  riders_of(month).map(rider => {
    group = month.groups[rider.group]
    lead_in = rider.trips.filter(trip => trip.day() < first_day)
    var options = List<Choice>()
    for number in 0..=policy.passes.size {
      pass: Pass? = policy.passes.get(number - 1)
      if pass?.groups is some(buyers) and not buyers.names.has(group) { continue }
      cost = (pass?.price.units else 0)
        + model_cost(rider.trips, policy, group, first_day, pass)
        - model_cost(lead_in, policy, group, first_day)
      total = capped(cost, [policy.monthly_cap, policy.groups.get(group)?.monthly_cap])
      options.push(Choice { pass: number, total })
    }

    cheapest = options.sorted_by(option => (option.total, option.pass))[0]
    saving = options[0].total - cheapest.total
    wanted = policy.groups.get(group)?.min_pass_saving else policy.min_pass_saving
    if saving > 0 and saving >= wanted.units { cheapest } else { options[0] }
  })
}

pub fn model_totals(month: Ridership, policy: Policy) -> List<Int> {
  model_choices(month, policy).map(choice => choice.total)
}
