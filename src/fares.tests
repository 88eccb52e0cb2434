// Day 0 is a Monday.
fn at(day: Int, hour: Int, minute: Int = 0) -> Trip {
  Trip { minute: u16(day * 1440 + hour * 60 + minute), from_zone: 1, to_zone: 1 }
}

fn payments(trips: Trips, tariff: Tariff) -> List<Int> {
  replay(trips, tariff, 0).map(charge => Int(charge.paid))
}

test "a fare grows with the zones crossed, in either direction" {
  tariff = Tariff { base_fare: 200, zone_fare: 75 }
  outward = Trip { ..at(0, 9), to_zone: 3 }
  inward = Trip { ..at(0, 10), from_zone: 4 }
  expect payments([at(0, 8), outward, inward], tariff) == [200, 350, 425]
  expect total([], tariff, 0) == 0
}

test "a window closes on the minute, and a transfer doesn't extend it" {
  tariff = Tariff { base_fare: 200, transfer_minutes: 90 }
  expect payments([at(0, 8), at(0, 9, 29), at(0, 9, 30), at(0, 10)], tariff) == [200, 0, 200, 0]
}

test "the month's first minute isn't inside a window" {
  expect payments([at(0, 0)], Tariff { base_fare: 200, transfer_minutes: 90 }) == [200]
}

test "with no window, even a trip in the same minute is charged" {
  expect payments([at(0, 8), at(0, 8)], Tariff { base_fare: 200 }) == [200, 200]
}

test "a trip after the last free transfer opens a new window" {
  tariff = Tariff { base_fare: 200, transfer_minutes: 90, max_transfers: 1 }
  expect payments([at(0, 8), at(0, 8, 10), at(0, 8, 20), at(0, 9, 40)], tariff) == [200, 0, 200, 0]
}

test "a window stays open past midnight" {
  tariff = Tariff { base_fare: 200, transfer_minutes: 90 }
  expect payments([at(6, 23, 30), at(7, 0, 30)], tariff) == [200, 0]
}

test "the daily cap takes a part fare, and starts again at midnight" {
  trips = [at(0, 8), at(0, 12), at(0, 17), at(0, 23, 59), at(1, 0)]
  expect payments(trips, Tariff { base_fare: 200, daily_cap: 450 }) == [200, 200, 50, 0, 200]
}

test "the weekly cap counts what was paid, and starts again on Monday" {
  tariff = Tariff { base_fare: 200, daily_cap: 300, weekly_cap: 550 }
  trips: Trips = [at(0, 8), at(0, 17), at(1, 8), at(1, 17), at(6, 23, 59), at(7, 0)]
  expect payments(trips, tariff) == [200, 100, 200, 50, 0, 200]
  expect replay(trips, tariff, 0).map(charge => charge.reason)
    == [:full_fare, :daily_cap, :full_fare, :weekly_cap, :weekly_cap, :full_fare]
}

test "a trip that a cap made free still opens a window" {
  tariff = Tariff { base_fare: 200, transfer_minutes: 60, daily_cap: 200 }
  expect payments([at(0, 8), at(0, 23, 50), at(1, 0, 10)], tariff) == [200, 0, 0]
}

test "trips before those that are counted still use up the cap and open a window" {
  tariff = Tariff { base_fare: 200, transfer_minutes: 60, weekly_cap: 500 }
  trips: Trips = [at(0, 8), at(2, 23, 30), at(3, 0, 10), at(3, 8), at(7, 8)]
  expect total(trips, tariff, 3 * 1440) == 0 + 100 + 200
  expect total(trips, tariff, 7 * 1440 + 8 * 60) == 200
}

test "the lead-in's own base fare ends as the month starts" {
  tariff = Tariff { base_fare: 200, lead_in_fare: 350, weekly_cap: 600 }
  trips: Trips = [at(2, 23, 59), at(3, 0), at(3, 8)]
  expect replay(trips, tariff, 3 * 1440).map(charge => Int(charge.paid)) == [350, 200, 50]
}

test "the lead-in neither uses up the monthly cap nor is limited by it" {
  trips: Trips = [at(1, 8), at(2, 23, 59), at(3, 0), at(7, 8), at(14, 8)]
  (cap, expected) = each((300, [200, 200, 200, 100, 0]), (0, [200, 200, 0, 0, 0]))
  charges = replay(trips, Tariff { base_fare: 200, monthly_cap: cap }, 3 * 1440)
  expect charges.map(charge => Int(charge.paid)) == expected
}

test "the monthly cap is the reason only where it lowers a charge" {
  tariff = Tariff { base_fare: 200, weekly_cap: 300, monthly_cap: 300 }
  expect replay([at(0, 8), at(1, 8), at(2, 8), at(7, 8)], tariff, 0).map(charge => charge.reason)
    == [:full_fare, :weekly_cap, :weekly_cap, :monthly_cap]
  expect replay([at(0, 8)], Tariff { ..tariff, monthly_cap: 200 }, 0)[0].reason == :full_fare
}

test "a holder pays in full in the lead-in, and then for the boundaries beyond their pass" {
  tariff = Tariff { base_fare: 200, zone_fare: 50, transfer_minutes: 60, weekly_cap: 400 }
  trips: Trips = [
    Trip { ..at(2, 22), to_zone: 2 },
    at(3, 0),
    Trip { ..at(3, 0, 59), to_zone: 9 },
    Trip { ..at(3, 8), to_zone: 4 },
    Trip { ..at(4, 8), from_zone: 4 },
  ]
  expect replay(trips, tariff.with_pass(1), 3 * 1440).map(charge => Int(charge.paid))
    == [250, 0, 0, 100, 50]
}
