// What a rider owes, for proofs. Both replays are proved to charge exactly this, which is how the
// plain replay's claims about caps and windows reach the totals that the lanes work out.
import ./fares { Minute, Price, Tariff, Trip }

// Where a rider stands after some trips. Their latest window closes at the minute `closes`, and has
// given so many `transfers`. The amounts are what they'd have paid with no monthly cap, in cents.
pub spec data Ledger { closes: Int, transfers: Int, today: Int, this_week: Int, total: Int }

pub spec fn is_same_day(trips: [Trip], at: Int) -> Bool {
  0 < at < trips.size and trips[at - 1].day() == trips[at].day()
}

pub spec fn is_same_week(trips: [Trip], at: Int) -> Bool {
  0 < at < trips.size and trips[at - 1].week() == trips[at].week()
}

spec fn under_cap(cents: Int, cap: Price?, paid: Int) -> Int {
  if cap is some(most) { min(cents, most - paid) } else { cents }
}

// The ledger after one more trip.
pub spec fn Ledger.next(
  self,
  tariff: Tariff,
  minute: Int,
  fare: Int,
  keeps_day: Bool,
  keeps_week: Bool,
) -> Ledger {
  today = if keeps_day { @today } else { 0 }
  this_week = if keeps_week { @this_week } else { 0 }
  has_run_out = tariff.max_transfers is some(most) and @transfers >= most
  if minute < @closes and not has_run_out {
    return Ledger { ..self, transfers: @transfers + 1, today, this_week }
  }

  paid = under_cap(under_cap(fare, tariff.daily_cap, today), tariff.weekly_cap, this_week)
  Ledger {
    closes: minute + tariff.transfer_minutes,
    transfers: 0,
    today: today + paid,
    this_week: this_week + paid,
    total: @total + paid,
  }
}

// The ledger after the first `count` trips, or after them all if there are fewer. The month begins
// at the minute `month_start`.
pub spec fn ledger(trips: [Trip], tariff: Tariff, month_start: Minute, count: Int) -> Ledger {
  decreases count
  claim 0 <= result.transfers <= max(count, 0)

  if count <= 0 {
    return Ledger { closes: 0, transfers: 0, today: 0, this_week: 0, total: 0 }
  }

  if count > trips.size { return ledger(trips, tariff, month_start, trips.size) }
  at = count - 1
  trip = trips[at]
  ledger(trips, tariff, month_start, at).next(
    tariff,
    trip.minute,
    tariff.fare(trip, month_start),
    is_same_day(trips, at),
    is_same_week(trips, at),
  )
}

// What the trip at `at` adds to the ledger.
spec fn entry(trips: [Trip], tariff: Tariff, month_start: Minute, at: Int) -> Int {
  ledger(trips, tariff, month_start, at + 1).total - ledger(trips, tariff, month_start, at).total
}

// What the first `count` trips add to the ledger, leaving out the lead-in.
pub spec fn counted(trips: [Trip], tariff: Tariff, month_start: Minute, count: Int) -> Int {
  decreases count

  if count <= 0 { return 0 }
  if count > trips.size { return counted(trips, tariff, month_start, trips.size) }
  at = count - 1
  counted(trips, tariff, month_start, at)
    + if trips[at].minute >= month_start { entry(trips, tariff, month_start, at) } else { 0 }
}

// The monthly cap never starts again, so it can be left out of the ledger and applied to the sum.
pub spec fn owed_for(trips: [Trip], tariff: Tariff, month_start: Minute, count: Int) -> Int {
  under_cap(counted(trips, tariff, month_start, count), tariff.monthly_cap, 0)
}

pub spec fn owed(trips: [Trip], tariff: Tariff, month_start: Minute) -> Int {
  owed_for(trips, tariff, month_start, trips.size)
}

// What the trip at `at` costs.
pub spec fn due(trips: [Trip], tariff: Tariff, month_start: Minute, at: Int) -> Int {
  require 0 <= at < trips.size

  if trips[at].minute < month_start { return entry(trips, tariff, month_start, at) }
  owed_for(trips, tariff, month_start, at + 1) - owed_for(trips, tariff, month_start, at)
}

// Nothing is paid back, and nothing is paid above a cap.
pub spec fn Ledger.is_within(self, tariff: Tariff) -> Bool {
  0 <= @today <= @this_week <= @total
    and (if tariff.daily_cap is some(cap) { @today <= cap })
    and (if tariff.weekly_cap is some(cap) { @this_week <= cap })
}

// Whether `high` has paid at least as much as `low` in earlier weeks, and in this one. It may have
// paid less today, but only by reaching the weekly cap sooner.
spec fn keeps_ahead(low: Ledger, high: Ledger, weekly_cap: Price?) -> Bool {
  low.closes == high.closes
    and low.transfers == high.transfers
    and low.total - low.this_week <= high.total - high.this_week
    and ((weekly_cap is some(cap) and high.this_week == cap)
      or (low.today <= high.today and low.this_week - low.today <= high.this_week - high.today))
}

spec fn differ_only_in_base_fares(a: Tariff, b: Tariff) -> Bool {
  b == Tariff { ..a, base_fare: b.base_fare, lead_in_fare: b.lead_in_fare }
}

// Whether two tariffs are the same, except that `high` may have higher base fares.
pub spec fn is_fare_rise(low: Tariff, high: Tariff) -> Bool {
  differ_only_in_base_fares(low, high)
    and low.base_fare <= high.base_fare
    and low.lead_in_base() <= high.lead_in_base()
}

proof fn higher_fare_keeps_ahead(
  trips: [Trip],
  low: Tariff,
  high: Tariff,
  month_start: Minute,
  count: Int,
) {
  require is_fare_rise(low, high)
  decreases count
  claim ledger(trips, low, month_start, count).is_within(low)
    and ledger(trips, high, month_start, count).is_within(high)
  claim keeps_ahead(
    ledger(trips, low, month_start, count),
    ledger(trips, high, month_start, count),
    low.weekly_cap,
  )

  if count > 0 {
    higher_fare_keeps_ahead(trips, low, high, month_start, count - 1)
  }
}

proof fn all_are_counted(trips: [Trip], tariff: Tariff, month_start: Minute, count: Int) {
  require every trip in trips { trip.minute >= month_start }
  decreases count
  claim counted(trips, tariff, month_start, count)
    == ledger(trips, tariff, month_start, count).total

  if count > 0 { all_are_counted(trips, tariff, month_start, count - 1) }
}

// A higher base fare never lowers a total that counts all of a rider's trips.
pub proof fn higher_fare_never_costs_less(
  trips: [Trip],
  low: Tariff,
  high: Tariff,
  month_start: Minute,
) {
  require is_fare_rise(low, high), every trip in trips { trip.minute >= month_start }
  claim 0 <= owed(trips, low, month_start) <= owed(trips, high, month_start)

  // The higher fare's ledger keeps ahead, and each total is its ledger's.
  higher_fare_keeps_ahead(trips, low, high, month_start, trips.size)
  all_are_counted(trips, low, month_start, trips.size)
  all_are_counted(trips, high, month_start, trips.size)
}

// Nor does it lower what the trips before `month_start` cost, which is the part that isn't counted,
// or what all the trips do before any monthly cap.
pub proof fn higher_fare_never_lowers_lead_in(
  trips: [Trip],
  low: Tariff,
  high: Tariff,
  month_start: Minute,
  count: Int,
) {
  require is_fare_rise(low, high), 0 <= count <= trips.size
  require every i in 1..trips.size { trips[i - 1].minute <= trips[i].minute }
  decreases count
  claim ledger(trips, low, month_start, count).total - counted(trips, low, month_start, count)
    <= ledger(trips, high, month_start, count).total - counted(trips, high, month_start, count)
  claim ledger(trips, low, month_start, count).total
    <= ledger(trips, high, month_start, count).total
  claim if count == 0 or trips[count - 1].minute < month_start {
    counted(trips, low, month_start, count) == 0 and counted(trips, high, month_start, count) == 0
  }

  if count > 0 {
    higher_fare_never_lowers_lead_in(trips, low, high, month_start, count - 1)
  }

  // The lead-in comes first, so until it ends, its cost is the ledger's total under either fare.
  higher_fare_keeps_ahead(trips, low, high, month_start, count)
}

// Whether two tariffs are the same, except that `high` may have a dearer month and a cheaper
// lead-in.
pub spec fn is_shift_to_month(low: Tariff, high: Tariff) -> Bool {
  differ_only_in_base_fares(low, high)
    and low.base_fare <= high.base_fare
    and high.lead_in_base() <= low.lead_in_base()
}

// Whether `high`, whose month has cost `lead` more so far, would still have paid as much as `low`
// if both went on to reach today's caps, or this week's.
spec fn keeps_lead(low: Ledger, high: Ledger, lead: Int, tariff: Tariff) -> Bool {
  lead >= 0
    and low.closes == high.closes
    and low.transfers == high.transfers
    and (tariff.weekly_cap is none or high.this_week - low.this_week <= lead)
    and if tariff.daily_cap is some(cap) {
      under_cap(cap - low.today, tariff.weekly_cap, low.this_week) <= lead + cap - high.today
    }
}

proof fn trip_keeps_lead(
  behind: Ledger,
  ahead: Ledger,
  lead: Int,
  low: Tariff,
  high: Tariff,
  minute: Int,
  fare: (Int, Int),
  keeps_day: Bool,
  keeps_week: Bool,
) {
  require differ_only_in_base_fares(low, high), 0 <= fare.0 <= fare.1, keeps_week or not keeps_day
  require keeps_lead(behind, ahead, lead, low)

  spec next_behind = behind.next(low, minute, fare.0, keeps_day, keeps_week)
  spec next_ahead = ahead.next(high, minute, fare.1, keeps_day, keeps_week)
  spec gain = (next_ahead.total - ahead.total) - (next_behind.total - behind.total)
  claim keeps_lead(next_behind, next_ahead, lead + gain, low)
}

proof fn shift_keeps_lead(
  trips: [Trip],
  low: Tariff,
  high: Tariff,
  month_start: Minute,
  count: Int,
) {
  require is_shift_to_month(low, high), 0 <= count <= trips.size
  require every i in 1..trips.size { trips[i - 1].minute <= trips[i].minute }
  decreases count

  spec lead = counted(trips, high, month_start, count) - counted(trips, low, month_start, count)
  spec (behind, ahead) =
    (ledger(trips, low, month_start, count), ledger(trips, high, month_start, count))
  claim behind.is_within(low) and ahead.is_within(high)

  // Until the lead-in ends, it's `low` that has the higher fare.
  claim if count == 0 or trips[count - 1].minute < month_start {
    lead == 0 and keeps_ahead(ahead, behind, low.weekly_cap)
  }

  claim keeps_lead(behind, ahead, lead, low)

  if count > 0 {
    at = count - 1
    trip = trips[at]
    shift_keeps_lead(trips, low, high, month_start, at)
    if trip.minute >= month_start {
      trip_keeps_lead(
        ledger(trips, low, month_start, at),
        ledger(trips, high, month_start, at),
        counted(trips, high, month_start, at) - counted(trips, low, month_start, at),
        low,
        high,
        trip.minute,
        (low.fare(trip, month_start), high.fare(trip, month_start)),
        is_same_day(trips, at),
        is_same_week(trips, at),
      )
    }
  }
}

// Neither a dearer month nor a cheaper lead-in ever lowers a total.
pub proof fn shift_never_costs_less(trips: [Trip], low: Tariff, high: Tariff, month_start: Minute) {
  require is_shift_to_month(low, high)
  require every i in 1..trips.size { trips[i - 1].minute <= trips[i].minute }
  claim owed(trips, low, month_start) <= owed(trips, high, month_start)

  shift_keeps_lead(trips, low, high, month_start, trips.size)
}
