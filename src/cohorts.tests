test "a trip survives packing" (trip: Trip) { expect unpack(pack(trip)) == trip }

test "merging gives each member their trips in order, with ties as they came" (
  first: Trip,
  later: List<(Bool, Trip)>,
) {
  var cohort = Cohort {}, log = Log()
  var expected: List<List<Trip>> = [[first], [first]]
  for _ in 0..2 { cohort.add_member(0, [pack(first)]) }
  for (is_second, trip) in later {
    log.add(u32(Int(is_second)), pack(trip))
    expected[Int(is_second)].push(trip)
  }

  cohort.merge(log)
  for member, trips in expected {
    expect cohort.trips_of(member) == trips.sorted_by(trip => trip.minute)
  }
}

test "a log may have several pages, and name the last member of a full cohort" {
  var cohort = Cohort {}, log = Log()
  for _ in 0..cohort_size { cohort.add_member(0, []) }
  trips = List.filled_by(9000, n => Trip { minute: u16(n * 5), from_zone: 255, to_zone: 1 })
  for trip in trips { log.add(cohort_size - 1, pack(trip)) }
  cohort.merge(log)
  expect cohort.trips_of(cohort_size - 1) == trips and cohort.trips.size == trips.size
}

test "one trip out of order is noticed wherever it is" {
  for size in 0..27 {
    in_order: List<PackedTrip> = List.filled_by(size, n => u32(n) << 16)
    expect is_in_order(in_order)
    for at in 1..size {
      var trips = copy in_order
      trips.swap(at - 1, at)
      expect not is_in_order(trips)
    }
  }
}
