import ./fares { Trip }
import ./ridership { Rider }
import ./samples { any_month, any_policy, model_choices, model_totals, month_of }

fn Impact.add_rider(edit self, before: Int, after: Int) {
  @riders += 1
  @before += before
  @after += after
  if after > before { @paying_more += 1 }
  if after < before { @paying_less += 1 }
  @largest_rise = max(@largest_rise, after - before)
}

fn plain_rises(from: [Int], to: [Int], count: Size) -> List<Change> {
  var rising = List<Change>()
  for at in 0..from.size {
    if to[at] > from[at] { rising.push(Change { rider: at, cents: to[at] - from[at] }) }
  }

  rising.sort_by_int(change => -change.cents)
  rising.truncate(count)
  rising
}

// The plain version, which goes through a list of every rider's total.
fn plain_comparison(
  month: Ridership,
  current: Policy,
  proposed: Policy,
  examples: Size,
) -> Comparison {
  (before, after) = (model_totals(month, current), model_totals(month, proposed))
  var groups = List.filled(month.groups.size, Impact {}), everyone = Impact {}
  for at in 0..month.rider_count() {
    groups[month.group(at)].add_rider(before[at], after[at])
    everyone.add_rider(before[at], after[at])
  }

  var by_passes: Pairings = Map()
  if current.passes.size + proposed.passes.size > 0 {
    later = model_choices(month, proposed)
    for at, earlier in model_choices(month, current) {
      by_passes.get_or_insert((earlier.pass, later[at].pass), Impact {})
        .add_rider(before[at], after[at])
    }
  }

  Comparison {
    groups,
    everyone,
    rises: plain_rises(before, after, examples),
    falls: plain_rises(after, before, examples),
    pairings: by_passes,
  }
}

fn rising_riders(to: [Int], count: Size) -> List<Size> {
  members: List<Size> = List.filled_by(to.size, at => at)
  largest_rises(0, members, List.filled(to.size, 5), to, count).map(change => change.rider)
}

expect rising_riders([6, 9, 1, 9, 5], 9) == [1, 3, 0]
expect rising_riders([6, 9, 7], 1) == [1]

test "each comparison matches the plain version" (riders: u8, examples: u8) {
  month = any_month(riders % 40)
  current = any_policy()
  proposals = List.filled_by(2, _ => any_policy())
  expect compare(month, current, proposals, examples % 5)
    == proposals.map(proposed => plain_comparison(month, current, proposed, examples % 5))
}

test "examples and groups are gathered from every cohort" {
  month = month_of(List.filled_by(cohort_size + 50, n => Rider {
    name: "r{n}",
    group: n % 3,
    trips: [Trip { minute: 0, from_zone: 0, to_zone: u8(n % 7 + n / (cohort_size + 40)) }],
  }))

  current = Policy { name: "Flat", base_fare: 3 }
  proposed = Policy { name: "Zoned", base_fare: 1, zone_fare: 1 }
  expect compare(month, current, [copy proposed], 3)
    == [plain_comparison(month, current, proposed, 3)]
}

test "pairings of passes are gathered from every cohort" {
  month = month_of(List.filled_by(cohort_size + 2, n => Rider {
    name: "r{n}",
    group: 0,
    trips: [Trip { minute: 0, from_zone: 0, to_zone: u8(n % 2) }],
  }))

  pass = policies.Pass { name: "All", price: 1.50 }
  proposed = Policy { name: "Zoned", base_fare: 1, zone_fare: 1, passes: [pass] }
  found = compare(month, Policy { name: "Flat", base_fare: 1 }, [proposed], 0)[0].pairings
  expect found.map((pair, row) => (pair, row.riders, row.after))
    == [((0, 0), 2049, 204_900), ((0, 1), 2049, 307_350)]
}
