// Who wins and who loses when one policy replaces another. Amounts are in cents.
import ./ridership { Ridership }

pub data Impact {
  riders: Size = 0,
  before: Int = 0,
  after: Int = 0,
  paying_more: Size = 0,
  paying_less: Size = 0,
  largest_rise: Int = 0,
}

fn Impact.add_rider(edit self, before: Int, after: Int) {
  @riders += 1
  @before += before
  @after += after
  if after > before { @paying_more += 1 }
  if after < before { @paying_less += 1 }
  @largest_rise = max(@largest_rise, after - before)
}

// `groups` is in the order of the month's groups.
pub data Comparison { groups: List<Impact>, everyone: Impact }

// `before` and `after` have each rider's total.
pub fn compare(month: Ridership, before: [Int], after: [Int]) -> Comparison {
  require before.size == month.rider_count(), after.size == month.rider_count()

  var groups = List.filled(month.groups.size, Impact {}), everyone = Impact {}
  for at in 0..month.rider_count() {
    groups[month.group(at)].add_rider(before[at], after[at])
    everyone.add_rider(before[at], after[at])
  }

  Comparison { groups, everyone }
}

// Returns the positions of at most `count` riders whose totals rise, with the largest rise first.
// Of riders who tie, the earlier one comes first.
pub fn largest_rises(from: [Int], to: [Int], count: Size) -> List<Int> {
  require from.size == to.size

  var rising = List<Int>()
  for at in 0..from.size {
    if to[at] > from[at] { rising.push(at) }
  }

  rising.sort_by_int(at => from[at] - to[at])
  rising.truncate(count)
  rising
}

expect largest_rises([5, 5, 5, 5, 5], [6, 9, 1, 9, 5], 9) == [1, 3, 0]
expect largest_rises([5, 5, 5], [6, 9, 7], 1) == [1]
