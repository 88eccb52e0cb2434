// What the replay of a cohort returns, and what it means for that to be right.
part of lanes

// What a cohort's members pay under each policy, in cents, and the passes that they hold. Each
// policy's lists are in the order of `members`, in which a group's members are together.
pub type Totals {
  pub readonly members: List<Size>,
  pub readonly by_policy: List<List<Int>>,
  held: List<List<PassNumber>>,  // A policy with no passes has an empty list.
}
  // Each member is listed once.
  claim is_permutation(@members, range_list(0, @members.size))

// The pass of the member who's listed at `at`.
pub fn Totals.pass(self, policy: Int, at: Int) -> PassNumber {
  if @held[policy].is_empty() { no_pass } else { @held[policy][at] }
}

// Returns one policy's totals in the cohort's own order.
pub fn Totals.in_order(self, policy: Int) -> List<Int> {
  @by_member(0, at => @by_policy[policy][at])
}

// The same, with each member's pass.
fn Totals.choices(self, policy: Int) -> List<Choice> {
  @by_member(Choice { pass: no_pass, total: 0 }, at => Choice {
    pass: @pass(policy, at),
    total: @by_policy[policy][at],
  })
}

// Returns a value for each member, where `listed(at)` is that of the one who's listed at `at`.
inline fn Totals.by_member<T: Plain + Equal>(self, blank: T, listed: fn(Int) -> T) -> List<T> {
  claim result.size == @members.size
  claim every member in 0..result.size {
    any at in 0..@members.size { @members[at] == member and result[member] == listed(at) }
  }

  var values = List.filled(@members.size, blank)
  for at, member in @members { values[member] = listed(at) }
  values
}

// Whether these are what the cohort's members owe and hold under each policy.
pub spec fn Totals.are_for(self, cohort: Cohort, by_policy: [Tariffs]) -> Bool {
  @members.size == cohort.size()
    and are_owed(@by_policy, cohort, @members, by_policy)
    and are_held(@held, cohort, @members, by_policy)
}

pub spec fn are_owed(
  totals: [[Int]],
  cohort: Cohort,
  members: [Size],
  by_policy: [Tariffs],
) -> Bool {
  totals.size == by_policy.size
    and every p, column in totals { is_owed(column, cohort, members, by_policy[p]) }
}

spec fn are_held(
  held: [[PassNumber]],
  cohort: Cohort,
  members: [Size],
  by_policy: [Tariffs],
) -> Bool {
  held.size == by_policy.size
    and every p, column in held { is_held(column, cohort, members, by_policy[p]) }
}

pub spec fn member_choice(cohort: Cohort, member: Int, given: Tariffs) -> ExactChoice {
  nothing = ExactChoice { pass: no_pass, total: 0 }
  group = cohort.groups.get(member) else return nothing
  tariff = given.by_group.get(group) else return nothing
  offers = given.offers_to(group)
  passes.held(cohort.history(member), tariff, offers, given.month_start, given.min_saving(group))
}

pub spec fn member_owes(cohort: Cohort, member: Int, given: Tariffs) -> Int {
  member_choice(cohort, member, given).total
}
