// Which pass a rider holds. This is the plain way to choose, which the lanes have to match.
import ./fares { Minute, Price, Tariff, Trip, Trips }
import ./ledgers { is_fare_rise, is_shift_to_month, owed }

// A policy's passes are numbered from 1, as they're listed.
pub type PassNumber = Size
pub const no_pass = 0

// A pass that a rider may buy.
pub data Offer { pass: PassNumber, price: Price, boundaries: u8 }

// `total` is for the month, in cents, with the pass's price.
pub data Choice { pass: PassNumber, total: Int }

pub spec data ExactChoice { pass: PassNumber, total: Int }

pub spec fn Offer.cost(self, trips: [Trip], tariff: Tariff, month_start: Minute) -> Int {
  @price + owed(trips, tariff.with_pass(@boundaries), month_start)
}

// The best of no pass and the first `count` offers, or all of them if there are fewer.
pub spec fn best(
  trips: [Trip],
  tariff: Tariff,
  offers: [Offer],
  month_start: Minute,
  count: Int,
) -> ExactChoice {
  decreases count
  claim result.total <= owed(trips, tariff, month_start)

  if count <= 0 {
    return ExactChoice { pass: no_pass, total: owed(trips, tariff, month_start) }
  }

  if count > offers.size { return best(trips, tariff, offers, month_start, offers.size) }
  so_far = best(trips, tariff, offers, month_start, count - 1)
  total = offers[count - 1].cost(trips, tariff, month_start)
  if total < so_far.total { ExactChoice { pass: offers[count - 1].pass, total } } else { so_far }
}

// The best of them all, unless it saves too little.
pub spec fn held(
  trips: [Trip],
  tariff: Tariff,
  offers: [Offer],
  month_start: Minute,
  min_saving: Price,
) -> ExactChoice {
  cheapest = best(trips, tariff, offers, month_start, offers.size)
  without = owed(trips, tariff, month_start)
  if without - cheapest.total >= min_saving { return cheapest }
  ExactChoice { pass: no_pass, total: without }
}

pub fn choose(
  trips: Trips,
  tariff: Tariff,
  offers: [Offer],
  month_start: Minute,
  min_saving: Price = 0,
) -> Choice {
  spec chosen = held(trips, tariff, offers, month_start, min_saving)
  claim result.pass == chosen.pass and result.total == chosen.total

  without = Choice { pass: no_pass, total: fares.total(trips, tariff, month_start) }
  var choice = without
  for at, offer in offers {
    spec so_far = best(trips, tariff, offers, month_start, at)

    invariant choice.pass == so_far.pass and choice.total == so_far.total

    total = offer.price + fares.total(trips, tariff.with_pass(offer.boundaries), month_start)
    if total < choice.total { choice = Choice { pass: offer.pass, total } }
  }

  if without.total - choice.total < min_saving { without } else { choice }
}

// A higher base fare makes no choice cheaper where every trip is counted, so the best is no
// cheaper.
pub proof fn higher_fare_never_costs_less(
  trips: [Trip],
  low: Tariff,
  high: Tariff,
  offers: [Offer],
  month_start: Minute,
  count: Int,
) {
  require is_fare_rise(low, high), 0 <= count <= offers.size
  require every trip in trips { trip.minute >= month_start }
  decreases count
  claim best(trips, low, offers, month_start, count).total
    <= best(trips, high, offers, month_start, count).total

  ledgers.higher_fare_never_costs_less(trips, low, high, month_start)
  if count > 0 {
    covered = offers[count - 1].boundaries
    ledgers.higher_fare_never_costs_less(
      trips,
      low.with_pass(covered),
      high.with_pass(covered),
      month_start,
    )
    higher_fare_never_costs_less(trips, low, high, offers, month_start, count - 1)
  }
}

// The same goes for a dearer month or a cheaper lead-in, for any rider.
pub proof fn shift_never_costs_less(
  trips: [Trip],
  low: Tariff,
  high: Tariff,
  offers: [Offer],
  month_start: Minute,
  count: Int,
) {
  require is_shift_to_month(low, high), 0 <= count <= offers.size
  require every i in 1..trips.size { trips[i - 1].minute <= trips[i].minute }
  decreases count
  claim best(trips, low, offers, month_start, count).total
    <= best(trips, high, offers, month_start, count).total

  ledgers.shift_never_costs_less(trips, low, high, month_start)
  if count > 0 {
    covered = offers[count - 1].boundaries
    ledgers.shift_never_costs_less(
      trips,
      low.with_pass(covered),
      high.with_pass(covered),
      month_start,
    )
    shift_never_costs_less(trips, low, high, offers, month_start, count - 1)
  }
}
