// A trip at 08:00 on each of the first days, across so many boundaries.
fn daily(boundaries: [u8]) -> Trips {
  List.filled_by(boundaries.size, day => Trip {
    minute: u16(day * 1440 + 480),
    from_zone: 0,
    to_zone: boundaries[day],
  })
}

const zoned = Tariff { base_fare: 200, zone_fare: 50 }

test "a tie goes to no pass, and then to the first listed" {
  (local, all_zones, pass, total) =
    each((400, 500, no_pass, 500), (399, 499, 1, 499), (399, 498, 2, 498))
  offers = [
    Offer { pass: 1, price: local, boundaries: 0 },
    Offer { pass: 2, price: all_zones, boundaries: 255 },
  ]
  expect choose(daily([0, 2]), zoned, offers, 0) == Choice { pass, total }
}

test "a pass's price counts toward no daily or weekly cap" {
  tariff = Tariff { ..zoned, daily_cap: 200, weekly_cap: 300 }
  offers = [Offer { pass: 1, price: 350, boundaries: 0 }]
  expect choose(daily([1, 0, 0, 0, 0, 0, 0, 0]), tariff, offers, 0)
    == Choice { pass: 1, total: 400 }
}

test "a pass never takes a total above the monthly cap" {
  offers = [Offer { pass: 1, price: 250, boundaries: 0 }]
  expect choose(daily([2, 2]), Tariff { ..zoned, monthly_cap: 300 }, offers, 0)
    == Choice { pass: no_pass, total: 300 }
}

test "the lead-in's cost is no reason to buy a pass" {
  offers = [Offer { pass: 1, price: 250, boundaries: 255 }]
  expect choose(daily([0, 0, 0]), zoned, offers, 2 * 1440) == Choice { pass: no_pass, total: 200 }
}

test "the cheapest pass is held if it saves exactly the minimum, and not a cent less" {
  (min_saving, pass, total) = each((0, 2, 300), (100, 2, 300), (200, 2, 300), (201, no_pass, 500))
  offers = [
    Offer { pass: 1, price: 300, boundaries: 0 },
    Offer { pass: 2, price: 300, boundaries: 255 },
  ]
  expect choose(daily([0, 2]), zoned, offers, 0, min_saving) == Choice { pass, total }
}
