// Why adding up by span, and then by cohort, counts every rider once. Nothing here is built.
part of impact

// A figure for the first `count` riders in two lists of totals.
spec fn figure_sum(figure: Figure, before: [Int], after: [Int], count: Int) -> Int {
  require 0 <= count <= min(before.size, after.size)
  claim if figure is :riders { result == count }
  claim if figure is :before { result == before[..count].sum() }
  claim if figure is :after { result == after[..count].sum() }

  if count == 0 { return 0 }
  last = count - 1
  figure_sum(figure, before, after, last) + rider_figure(figure, before[last], after[last])
}

spec fn Cell.of_impact(self, group: Int, impact: Impact) -> Int {
  if @covers(group) { impact.figure(@figure) } else { 0 }
}

spec fn Cell.of_impacts(self, impacts: [(Size, Impact)]) -> Int {
  impacts.sum(((group, impact)) => @of_impact(group, impact))
}

spec fn Cell.of_shares(self, by_cohort: [List<Share>], proposal: Int) -> Int {
  by_cohort.sum(each => if each.get(proposal) is some(share) {
    @of_impacts(share.groups)
  } else {
    0
  })
}

// What the member who's listed at `at` adds to a cell, by the totals that are listed there.
spec fn Cell.of_listed(
  self,
  cohort: Cohort,
  members: [Size],
  before: [Int],
  after: [Int],
  at: Int,
) -> Int {
  if not 0 <= at < min(members.size, min(before.size, after.size)) { return 0 }
  group = cohort.groups.get(members[at]) else return 0
  if @covers(group) { rider_figure(@figure, before[at], after[at]) } else { 0 }
}

spec fn Cell.of_members(
  self,
  cohort: Cohort,
  members: [Size],
  before: [Int],
  after: [Int],
  start: Int,
  end: Int,
) -> Int {
  range_list(start, end).sum(at => @of_listed(cohort, members, before, after, at))
}

// What a member adds to a cell, by what they owe.
spec fn Cell.of_member(
  self,
  cohort: Cohort,
  current: Tariffs,
  proposed: Tariffs,
  member: Int,
) -> Int {
  if not (cohort.groups.get(member) is some(group) and @covers(group)) { return 0 }
  rider_figure(@figure, member_owes(cohort, member, current), member_owes(cohort, member, proposed))
}

spec fn Cell.of_cohort(self, cohort: Cohort, current: Tariffs, proposed: Tariffs) -> Int {
  range_list(0, cohort.size()).sum(member => @of_member(cohort, current, proposed, member))
}

spec fn Share.is_of(self, cohort: Cohort, current: Tariffs, proposed: Tariffs) -> Bool {
  every cell: Cell {
    cell.of_impacts(@groups) == cell.of_cohort(cohort, current, proposed)
  }
}

proof fn span_is_in_place(spans: [[Size]], at: Int) {
  require 0 <= at < spans.size
  claim spans.flat_map(span => span)
    == spans[..at].flat_map(span => span) + spans[at] + spans[at + 1..].flat_map(span => span)
}

proof fn sum_shifts(start: Int, count: Int, f: fn(Int) -> Int, g: fn(Int) -> Int) {
  require every at in 0..count { f(at) == g(start + at) }
  decreases count
  claim range_list(0, count).sum(f) == range_list(start, start + count).sum(g)

  if count > 0 { sum_shifts(start, count - 1, f, g) }
}

proof fn span_adds_up(
  cell: Cell,
  cohort: Cohort,
  members: [Size],
  before: [Int],
  after: [Int],
  start: Int,
  end: Int,
  group: u32,
) {
  require 0 <= start <= end <= min(members.size, min(before.size, after.size))
  require every at in start..end { cohort.groups.get(members[at]) == group }

  spec in_span = figure_sum(cell.figure, before[start..end], after[start..end], end - start)
  claim cell.of_members(cohort, members, before, after, start, end)
    == if cell.covers(group) { in_span } else { 0 }
}

proof fn order_is_ignored(
  cohort: Cohort,
  members: [Size],
  before: [Int],
  after: [Int],
  current: Tariffs,
  proposed: Tariffs,
) {
  require is_permutation(members, range_list(0, cohort.size()))
  require lanes.are_owed([before, after], cohort, members, [current, proposed])
  claim every cell: Cell {
    cell.of_members(cohort, members, before, after, 0, members.size)
      == cell.of_cohort(cohort, current, proposed)
  } by {
    prove every at, member in members {
      cell.of_listed(cohort, members, before, after, at)
        == cell.of_member(cohort, current, proposed, member)
    }

    prove cell.of_members(cohort, members, before, after, 0, members.size)
      == members.sum(member => cell.of_member(cohort, current, proposed, member))
  }
}

// The shares of the first cohorts add up to those cohorts' riders.
proof fn shares_add_up(
  by_cohort: [List<Share>],
  proposal: Int,
  month: Ridership,
  current: Policy,
  proposed: Policy,
  before: Tariffs,
  after: Tariffs,
) {
  require are_tariffs_of(before, month, current), are_tariffs_of(after, month, proposed)
  require by_cohort.size <= month.cohorts.size and every at, each in by_cohort {
    each.get(proposal) is some(share) and share.is_of(month.cohorts[at], before, after)
  }

  decreases by_cohort.size

  spec riders = min(by_cohort.size * cohort_size, month.rider_count())
  claim every cell: Cell {
    cell.of_shares(by_cohort, proposal) == cell.of_riders(month, current, proposed, 0, riders)
  }

  if by_cohort.size > 0 {
    last = by_cohort.size - 1
    cohort = month.cohorts[last]
    shares_add_up(by_cohort[..last], proposal, month, current, proposed, before, after)
    prove every cell: Cell {
      cell.of_cohort(cohort, before, after)
        == cell.of_riders(month, current, proposed, last * cohort_size, riders)
    } by {
      sum_shifts(
        last * cohort_size,
        cohort.size(),
        member => cell.of_member(cohort, before, after, member),
        rider => cell.of_rider(month, current, proposed, rider),
      )
    }
  }
}
