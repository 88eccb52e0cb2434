import ./samples { any_month }

test "an average is to the nearest cent, and half a cent is rounded up" {
  expect [9, 10, 11].map(cents => average(cents, 4)) == ["0.02", "0.03", "0.03"]
}

test "a worked example names each day of the week" {
  month = any_month(0)
  for day in 0..fares.max_days {
    trip = Trip { minute: u16(day * 1440), from_zone: 1, to_zone: 1 }
    date = month.date(day)
    name = "MonTueWedThuFriSatSun"[3 * (date.weekday() - 1)..][..3]
    expect trip_cells(month, trip)[0] == "{name} {date}"
  }
}
