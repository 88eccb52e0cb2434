// The fare rules, as a plain replay of one rider's trips. This is what every total has to match.
import ./ledgers { due, ledger, owed, owed_for }

pub const minutes_per_day = 24 * 60

// A month has at most 31 days, and starts at most 6 days after a Monday.
pub const max_days = 37

// With these two limits, the fare for the longest trip fits in a 32-bit vector lane.
pub const max_price = 10_000_000
pub type Zone = u8

// A fare or a cap that a policy states, in cents.
pub type Price = Int where 0 <= it <= max_price

// What one trip costs, in cents.
pub type Fare = Int where 0 <= it <= 256 * max_price

// Minutes since the start of the Monday on or before the first of the month.
pub type Minute = u16 where it < max_days * minutes_per_day

pub data Trip { minute: Minute, from_zone: Zone, to_zone: Zone }

pub fn Trip.day(self) -> Int { Int(@minute) / minutes_per_day }
pub fn Trip.week(self) -> Int { Int(@minute) / (7 * minutes_per_day) }
pub fn Trip.zones_crossed(self) -> u8 { max(@from_zone, @to_zone) - min(@from_zone, @to_zone) }

// One rider's trips, in the order that they were made.
pub type Trips = List<Trip> where every i in 1..it.size { it[i - 1].minute <= it[i].minute }

// The prices and limits for one group of riders, with any discount already taken off.
pub data Tariff {
  base_fare: Price,
  zone_fare: Price = 0,  // for each zone boundary that a trip crosses
  transfer_minutes: Size = 0,
  max_transfers: Size? = none,  // in one window
  daily_cap: Price? = none,
  weekly_cap: Price? = none,
  monthly_cap: Price? = none,
  lead_in_fare: Price? = none,  // if the lead-in has a base fare of its own
  covered: u8 = 0,              // how many boundaries are free on each trip in the month
}

pub fn Tariff.lead_in_base(self) -> Price { @lead_in_fare else @base_fare }

pub spec fn Tariff.fare_across(self, boundaries: Int, is_in_month: Bool) -> Int {
  if not is_in_month {
    return (@lead_in_fare else @base_fare) + @zone_fare * boundaries
  }

  @base_fare + @zone_fare * max(boundaries - @covered, 0)
}

pub fn Tariff.fare(self, trip: Trip, month_start: Minute) -> Fare {
  claim result
    == @fare_across((Int(trip.to_zone) - trip.from_zone).abs(), trip.minute >= month_start)

  if trip.minute < month_start { return @lead_in_base() + @zone_fare * trip.zones_crossed() }
  @base_fare + @zone_fare * trip.zones_crossed().saturating_sub(@covered)
}

// The tariff for the holder of a pass that covers so many boundaries.
pub fn Tariff.with_pass(self, covered: u8) -> Tariff {
  // In the month, they pay only for each boundary beyond those. The lead-in's fares are as usual.
  claim every crossed: u8 {
    result.fare_across(crossed, true) == @zone_fare * max(Int(crossed) - covered, 0)
      and result.fare_across(crossed, false) == @fare_across(crossed, false)
  }

  // So are windows, transfers and caps.
  claim self
    == Tariff { ..result, base_fare: @base_fare, lead_in_fare: @lead_in_fare, covered: @covered }

  Tariff { ..self, base_fare: 0, lead_in_fare: @lead_in_base(), covered }
}

// Why a trip cost what it did.
pub type Reason = full_fare | transfer | daily_cap | weekly_cap | monthly_cap

pub data Charge { trip: Trip, paid: Fare, reason: Reason }

// Each trip that isn't a transfer opens a window, even if a cap made that trip free.
data Window { opened: Minute, transfers: Size = 0 }

fn Window.admits(self, trip: Trip, tariff: Tariff) -> Bool {
  has_run_out = tariff.max_transfers is some(most) and @transfers >= most
  Int(trip.minute) - @opened < tariff.transfer_minutes and not has_run_out
}

// Charges a trip that isn't a transfer, given what the rider has paid so far that day, week and
// month.
fn capped_charge(
  trip: Trip,
  tariff: Tariff,
  month_start: Minute,
  paid_today: Size,
  paid_this_week: Size,
  paid_this_month: Size,
) -> Charge {
  var charge = Charge { trip, paid: tariff.fare(trip, month_start), reason: :full_fare }
  if tariff.daily_cap is some(cap) and paid_today + charge.paid > cap {
    charge = Charge { trip, paid: cap - paid_today, reason: :daily_cap }
  }

  if tariff.weekly_cap is some(cap) and paid_this_week + charge.paid > cap {
    charge = Charge { trip, paid: cap - paid_this_week, reason: :weekly_cap }
  }

  if trip.minute >= month_start
      and tariff.monthly_cap is some(cap)
      and paid_this_month + charge.paid > cap {
    charge = Charge { trip, paid: cap - paid_this_month, reason: :monthly_cap }
  }

  charge
}

spec fn paid_on_day(charges: [Charge], day: Int) -> Int {
  charges.sum(charge => if Int(charge.trip.minute) / 1440 == day { Int(charge.paid) } else { 0 })
}

spec fn paid_in_week(charges: [Charge], week: Int) -> Int {
  charges.sum(charge => if Int(charge.trip.minute) / 10_080 == week { Int(charge.paid) } else { 0 })
}

spec fn paid_in_month(charges: [Charge], month_start: Minute) -> Int {
  charges.sum(charge => if charge.trip.minute >= month_start { Int(charge.paid) } else { 0 })
}

// Whether the charge at `at` follows, by less than `minutes`, a trip that wasn't itself a transfer.
spec fn is_in_a_window(charges: [Charge], at: Int, minutes: Int) -> Bool {
  require 0 <= at < charges.size

  any opener in 0..at {
    charges[opener].reason is not :transfer
      and 0 <= Int(charges[at].trip.minute) - charges[opener].trip.minute < minutes
  }
}

spec fn is_justified(charges: [Charge], at: Int, tariff: Tariff, month_start: Minute) -> Bool {
  require 0 <= at < charges.size

  Charge { trip, paid, reason } = charges[at]
  paid <= tariff.fare(trip, month_start) and match reason {
    :full_fare => paid == tariff.fare(trip, month_start)
    :transfer => paid == 0 and is_in_a_window(charges, at, tariff.transfer_minutes)
    :daily_cap => tariff.daily_cap is some(cap) and paid_on_day(charges, trip.day()) == cap
    :weekly_cap => tariff.weekly_cap is some(cap) and paid_in_week(charges, trip.week()) == cap
    :monthly_cap => tariff.monthly_cap is some(cap)
      and paid_in_month(charges, month_start) == cap
      and trip.minute >= month_start
      and paid < tariff.fare(trip, month_start)
  }
}

// The position of the latest trip before `at` that wasn't a transfer, or -1.
spec fn last_opener(charges: [Charge], at: Int) -> Int {
  require 0 <= at <= charges.size
  claim -1 <= result < at
  claim result == -1 or charges[result].reason is not :transfer
  claim every i in result + 1..at { charges[i].reason is :transfer }

  if at > 0 and charges[at - 1].reason is :transfer { last_opener(charges, at - 1) } else { at - 1 }
}

// Whether the latest window is still open for the trip at `at`, and has a transfer left.
spec fn qualifies(charges: [Charge], at: Int, tariff: Tariff) -> Bool {
  require 0 <= at < charges.size

  opener = last_opener(charges, at)
  opener >= 0
    and Int(charges[at].trip.minute) - charges[opener].trip.minute < tariff.transfer_minutes
    and if tariff.max_transfers is some(most) { at - opener <= most }
}

// Returns what each trip costs. Those before `month_start` are the lead-in.
pub fn replay(trips: Trips, tariff: Tariff, month_start: Minute) -> List<Charge> {
  claim result.size == trips.size and every i in 0..trips.size { result[i].trip == trips[i] }

  // Nobody pays more than a cap.
  claim if tariff.daily_cap is some(cap) {
    every d: Int { paid_on_day(result, d) <= cap }
  }

  claim if tariff.weekly_cap is some(cap) {
    every w: Int { paid_in_week(result, w) <= cap }
  }

  claim if tariff.monthly_cap is some(cap) { paid_in_month(result, month_start) <= cap }

  // No trip costs more than its fare, and one costs less only in a window or at a cap.
  claim every i in 0..result.size { is_justified(result, i, tariff, month_start) }

  // A trip is a transfer exactly when it qualifies, and then it's free.
  claim every i in 0..result.size {
    (result[i].reason is :transfer) == qualifies(result, i, tariff)
  }

  claim every i in 0..result.size {
    if qualifies(result, i, tariff) { result[i].paid == 0 }
  }

  // Nobody gets more than `max_transfers` transfers in a row.
  claim if tariff.max_transfers is some(most) {
    every last in most..result.size {
      any i in last - most..last + 1 { result[i].reason is not :transfer }
    }
  }

  // The lanes are proved to charge these amounts too.
  claim every i in 0..result.size { result[i].paid == due(trips, tariff, month_start, i) }

  var charges = List<Charge>()
  var window: Window? = none
  var day = 0, week = 0
  var paid_today: Size = 0, paid_this_week: Size = 0, paid_this_month: Size = 0
  for at, trip in trips {
    invariant charges.size == at and every i in 0..at { charges[i].trip == trips[i] }
    invariant if at == 0 {
      day == 0 and week == 0
    } else {
      day == trips[at - 1].day() and week == trips[at - 1].week()
    }

    invariant paid_today == paid_on_day(charges, day)
      and paid_this_week == paid_in_week(charges, week)
    invariant every d: Int {
      if d > day { paid_on_day(charges, d) == 0 }
    }

    invariant every w: Int {
      if w > week { paid_in_week(charges, w) == 0 }
    }

    invariant if tariff.daily_cap is some(cap) {
      every d: Int { paid_on_day(charges, d) <= cap }
    }

    invariant if tariff.weekly_cap is some(cap) {
      every w: Int { paid_in_week(charges, w) <= cap }
    }

    invariant if window is some(open) {
      at > 0 and open.opened <= trips[at - 1].minute and any i in 0..at {
        charges[i].reason is not :transfer and trips[i].minute == open.opened
      }
    }

    invariant every i in 0..at { is_justified(charges, i, tariff, month_start) }
    invariant if window is some(open) {
      open.transfers < at
        and last_opener(charges, at) == at - 1 - open.transfers
        and trips[at - 1 - open.transfers].minute == open.opened
    } else {
      at == 0
    }

    invariant every i in 0..at {
      (charges[i].reason is :transfer) == qualifies(charges, i, tariff)
    }

    spec so_far = ledger(trips, tariff, month_start, at)

    invariant so_far.is_within(tariff)
    invariant paid_this_month == paid_in_month(charges, month_start)
    invariant paid_this_month == owed_for(trips, tariff, month_start, at)

    // The ledger knows no monthly cap, so it runs ahead once that's reached.
    invariant (so_far.today == paid_today and so_far.this_week == paid_this_week)
      or (at > 0
        and trips[at - 1].minute >= month_start
        and tariff.monthly_cap is some(cap)
        and paid_this_month == cap)
    invariant every i in 0..at { charges[i].paid == due(trips, tariff, month_start, i) }
    invariant if window is some(open) {
      so_far.closes == open.opened + tariff.transfer_minutes and so_far.transfers == open.transfers
    }

    spec earlier = charges

    if trip.day() != day { (day, paid_today) = (trip.day(), 0) }
    if trip.week() != week { (week, paid_this_week) = (trip.week(), 0) }

    if edit window is some(open) and open.admits(trip, tariff) {
      open.transfers += 1
      charges.push(Charge { trip, paid: 0, reason: :transfer })
    } else {
      charge = capped_charge(trip, tariff, month_start, paid_today, paid_this_week, paid_this_month)
      window = Window { opened: trip.minute }
      paid_today += charge.paid
      paid_this_week += charge.paid
      if trip.minute >= month_start { paid_this_month += charge.paid }
      charges.push(charge)
    }

    prove every i in 0..at + 1 { last_opener(charges, i) == last_opener(earlier, i) }
  }

  charges
}

// Returns what the trips from the minute `month_start` on cost, in cents. Earlier ones are charged
// too, so they use up caps and open windows.
pub fn total(trips: Trips, tariff: Tariff, month_start: Minute) -> Int {
  claim result == owed(trips, tariff, month_start)

  replay(trips, tariff, month_start)
    .sum(charge => if charge.trip.minute >= month_start { Int(charge.paid) } else { 0 })
}
