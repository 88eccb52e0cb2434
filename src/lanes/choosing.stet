// Chooses the passes of a block's members, by replaying the block with each one that they may buy.
part of lanes

// Chooses passes under each policy that has any. These members come after `first` others in its
// lists.
fn Block.choose_under_each(
  edit self,
  cohort: Cohort,
  members: [Size],
  by_policy: [Tariffs],
  first: Size,
  edit totals: [List<Int>],
  edit held: [List<PassNumber>],
  others: ProofOnly<List<Size>>,
) {
  require members.size <= lane_count
  spec histories = members.map(member => cohort.history(member))
  proved require @is_started_with(histories), others.size == first
  proved require totals.size == by_policy.size, held.size == by_policy.size
  proved require every p, given in by_policy {
    awaits_passes(totals[p], held[p], cohort, others, members, given)
  }

  claim are_owed(totals, cohort, others + members, by_policy)
  claim are_held(held, cohort, others + members, by_policy)

  for at, given in by_policy {
    invariant every p in at..by_policy.size {
      totals[p] == (old totals)[p] and held[p] == (old held)[p]
    }

    invariant every p in 0..at {
      is_owed(totals[p], cohort, others + members, by_policy[p])
        and is_held(held[p], cohort, others + members, by_policy[p])
    }

    if given.has_passes() {
      held[at].grow_by(members.size, no_pass)
      @choose_passes(cohort, members, given, edit totals[at][first..], edit held[at][first..])
    }
  }
}

// The lists start with what the members pay with no pass. This replays them with each pass that
// they're offered, and keeps the cheapest if it saves enough. Each round tries every lane's next
// offer.
fn Block.choose_passes(
  edit self,
  cohort: Cohort,
  members: [Size],
  given: Tariffs,
  edit totals: [Int],
  edit held: [PassNumber],
) {
  require members.size <= lane_count, totals.size == members.size, held.size == members.size
  spec histories = members.map(member => cohort.history(member))
  proved require @is_started_with(histories)
  proved require every k, member in members {
    is_best(held[k], totals[k], cohort, member, given, 0)
  }

  claim @is_started_with(histories)
  claim every k, member in members {
    member_choice(cohort, member, given) == ExactChoice { pass: held[k], total: totals[k] }
  }

  var without = [0; lane_count]
  for lane, total in totals { without[lane] = total }

  var rounds: Size = 0
  for member in members {
    rounds = max(rounds, given.offers_to(cohort.groups[member]).size)
  }

  var holding = [LaneTariffs { month_start: given.month_start }], replayed = [List<Int>()]
  for round in 0..rounds {
    invariant every k, member in members {
      is_best(held[k], totals[k], cohort, member, given, round)
    }

    holding[0].give_passes(cohort, members, given, round)
    replayed[0].clear()
    @replay(cohort, members, holding, edit replayed)
    for lane, member in members {
      invariant every k, each in members {
        is_best(held[k], totals[k], cohort, each, given, if k < lane { round + 1 } else { round })
      }

      offer = given.offers_to(cohort.groups[member]).get(round) else continue
      total = offer.price + replayed[0][lane]
      if total < totals[lane] { (held[lane], totals[lane]) = (offer.pass, total) }
    }
  }

  skip_small_savings(cohort, members, given, without, edit totals, edit held)
}

// Gives each member's lane the pass of their offer at `round`, if they have so many.
fn LaneTariffs.give_passes(
  edit self,
  cohort: Cohort,
  members: [Size],
  given: Tariffs,
  round: Size,
) {
  require members.size <= lane_count
  claim @month_start == old @month_start
  claim every k, member in members { has_pass(@given[k], cohort, member, given, round) }

  for lane, member in members {
    group = cohort.groups[member]
    offer = given.offers_to(group).get(round) else continue
    @set(lane, given.by_group[group].with_pass(offer.boundaries))
  }
}

// Takes back each pass that saves too little on what its holder would pay `without` one.
fn skip_small_savings(
  cohort: Cohort,
  members: [Size],
  given: Tariffs,
  without: [Int; lane_count],
  edit totals: [Int],
  edit held: [PassNumber],
) {
  require members.size <= lane_count, totals.size == members.size, held.size == members.size
  proved require every k, member in members {
    is_best(no_pass, without[k], cohort, member, given, 0)
      and is_cheapest(held[k], totals[k], cohort, member, given)
  }

  claim every k, member in members {
    member_choice(cohort, member, given) == ExactChoice { pass: held[k], total: totals[k] }
  }

  if given.min_savings.is_empty() { return }
  for lane, member in members {
    if without[lane] - totals[lane] < given.min_saving(cohort.groups[member]) {
      (held[lane], totals[lane]) = (no_pass, without[lane])
    }
  }
}
