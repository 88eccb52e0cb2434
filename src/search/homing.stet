// The search where a higher base fare never lowers a rider's total. It only has to find the lowest
// fare that preserves revenue: if that one is over the limit, so is every other that does.
part of search

// With this many riders, a sample's fare is usually within a cent of the whole month's.
const sample_size = 12_000

// Guesses the lowest step that preserves revenue, by a binary search on a sample of the riders. A
// wrong guess only costs time.
fn guess_step(month: Ridership, current: Policy, proposed: Policy, range: FareRange) -> Size {
  claim result <= range.last_step()

  sample = month.sample(sample_size)
  target = lanes.rider_totals(sample, current).sum()
  var low: Size = 0, high = range.last_step()
  while low < high {
    middle = (low + high) / 2
    revenue = lanes.rider_totals(sample, at_fare(proposed, range.fare(middle))).sum()
    if revenue >= target { high = middle } else { low = middle + 1 }
  }

  low
}

// Returns the lowest step that preserves revenue, or else the last, with the comparison there. Each
// replay of the month tries a step and the one below it, so one is enough if `guess` is right.
fn home_in(
  month: Ridership,
  current: Policy,
  proposed: Policy,
  range: FareRange,
  guess: Size,
) -> (Size, Comparison) {
  require guess <= range.last_step()
  spec study = Study { month, current, proposed }
  claim result.0 <= range.last_step() and study.is_shown_by(range.fare(result.0), result.1)
  claim study.is_bracketed(range, result.0, result.0)

  var low: Size = 0, high = range.last_step(), step = guess, reach: Size = 1
  loop {
    invariant low <= step <= high and reach > 0 and study.is_bracketed(range, low, high)
    decreases high - low

    var tried: List<Policy> = [at_fare(proposed, range.fare(step))]
    if step > low { tried.push(at_fare(proposed, range.fare(step - 1))) }
    compared = impact.compare(month, current, tried, 0)
    proof {
      comparison_has_totals(study, range.fare(step), compared[0])
      if step > low {
        comparison_has_totals(study, range.fare(step - 1), compared[1])
      }
    }

    if step > low and preserves_revenue(compared[1]) {
      high = step - 1
      step = max(step - reach, (low + high) / 2)
    } else if step < high and not preserves_revenue(compared[0]) {
      low = step + 1
      step = min(step + reach, (low + high) / 2)
    } else {
      return (step, compared[0])
    }

    reach = min(reach * 4, high - low + 1)
  }
}
