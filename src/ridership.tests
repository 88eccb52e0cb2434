import ./fares { Trip }
import ./samples { month_of }

fn cohorts_of(sizes: [Size]) -> List<Cohort> {
  sizes.map(size => {
    var cohort = Cohort()
    for _ in 0..size { cohort.add_member(0, []) }
    cohort
  })
}

test "only the last cohort may be short, and none is empty" {
  expect is_numbered([], 0) and is_numbered(cohorts_of([4096]), 4096)
  expect is_numbered(cohorts_of([4096, 1]), 4097)
  expect not is_numbered(cohorts_of([4095, 2]), 4097)
  expect not is_numbered(cohorts_of([4096, 0]), 4096)
  expect not is_numbered(cohorts_of([4097]), 4097)
  expect not is_numbered(cohorts_of([2]), 3)
}

test "a sample may fill more than one cohort" {
  month = month_of(List.filled_by(cohort_size + 2, n => Rider {
    name: "r{n}",
    group: n % 3,
    trips: [Trip { minute: u16(n), from_zone: 0, to_zone: 1 }],
  }))

  expect month.sample(cohort_size + 2) == month
}

test "riders who are left out make room for those of the next cohort" {
  riders = List.filled_by(cohort_size + 9, n => Rider {
    name: "r{n}",
    group: n % 3,
    trips: [
      Trip { minute: if n % 1000 == 7 { 1439 } else { u16(1440 + n) }, from_zone: 0, to_zone: 1 },
    ],
  })

  expect month_of(riders, 1).without_absentees()
    == month_of(riders.filter(rider => rider.trips[0].day() > 0), 1)
}
