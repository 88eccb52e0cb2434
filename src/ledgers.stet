// What a rider owes, for proofs. Both replays are proved to charge exactly this, which is how the
// plain replay's claims about caps and windows reach the totals that the lanes work out.
import ./fares { Price, Tariff, Trip }

// Where a rider stands after some trips. Their latest window closes at the minute `closes`, and has
// given so many `transfers`. The amounts are what they've paid, in cents.
pub spec data Ledger { closes: Int, transfers: Int, today: Int, this_week: Int, total: Int }

pub spec fn is_same_day(trips: [Trip], at: Int) -> Bool {
  0 < at < trips.size and trips[at - 1].day() == trips[at].day()
}

pub spec fn is_same_week(trips: [Trip], at: Int) -> Bool {
  0 < at < trips.size and trips[at - 1].week() == trips[at].week()
}

spec fn under_cap(cents: Int, cap: Price?, paid: Int) -> Int {
  if cap is some(most) { min(cents, most - paid) } else { cents }
}

// The ledger after one more trip.
pub spec fn Ledger.next(
  self,
  tariff: Tariff,
  minute: Int,
  fare: Int,
  keeps_day: Bool,
  keeps_week: Bool,
) -> Ledger {
  today = if keeps_day { @today } else { 0 }
  this_week = if keeps_week { @this_week } else { 0 }
  has_run_out = tariff.max_transfers is some(most) and @transfers >= most
  if minute < @closes and not has_run_out {
    return Ledger { ..self, transfers: @transfers + 1, today, this_week }
  }

  paid = under_cap(under_cap(fare, tariff.daily_cap, today), tariff.weekly_cap, this_week)
  Ledger {
    closes: minute + tariff.transfer_minutes,
    transfers: 0,
    today: today + paid,
    this_week: this_week + paid,
    total: @total + paid,
  }
}

// The ledger after the first `count` trips, or after them all if there are fewer.
pub spec fn ledger(trips: [Trip], tariff: Tariff, count: Int) -> Ledger {
  decreases count

  if count <= 0 {
    return Ledger { closes: 0, transfers: 0, today: 0, this_week: 0, total: 0 }
  }

  at = count - 1
  earlier = ledger(trips, tariff, at)
  if at >= trips.size { return earlier }
  trip = trips[at]
  earlier.next(
    tariff,
    trip.minute,
    tariff.fare(trip),
    is_same_day(trips, at),
    is_same_week(trips, at),
  )
}

pub spec fn owed(trips: [Trip], tariff: Tariff) -> Int { ledger(trips, tariff, trips.size).total }
