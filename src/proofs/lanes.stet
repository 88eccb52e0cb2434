// What the lanes' numbers stand for. Nothing here is built.
part of lanes

// Whether lane `k` of a step has the trip at `at`, or is idle if there's no such trip.
spec fn Step.shows(self, k: Int, trips: [Trip], at: Int) -> Bool {
  require 0 <= k < lane_count

  if 0 <= at < trips.size {
    @is_trip[k] == 0xffff
      and @minute[k] == trips[at].minute
      and @zones_crossed[k] == trips[at].zones_crossed()
      and (at == 0 or @is_same_day[k] == mask(is_same_day(trips, at)))
      and (at == 0 or @is_same_week[k] == mask(is_same_week(trips, at)))
  } else {
    @is_trip[k] == 0
  }
}

// Whether the steps have each lane's trips from `first` on. Lanes past the histories are unused.
spec fn show(steps: [Step], histories: [[Trip]], first: Int) -> Bool {
  histories.size <= lane_count and every at, step in steps {
    every k, trips in histories { step.shows(k, trips, first + at) }
  }
}

spec fn cross_at_most(steps: [Step], zones: Int) -> Bool {
  every step in steps {
    every k in 0..lane_count { step.zones_crossed[k] <= zones }
  }
}

// Whether each lane has the day and the week of its trip before `at`, if there is one.
spec fn remembers(days: NarrowRow, weeks: NarrowRow, histories: [[Trip]], at: Int) -> Bool {
  histories.size <= lane_count and every k, trips in histories {
    if 0 < at <= trips.size { is_dated(trips[at - 1].minute, days[k], weeks[k]) }
  }
}

spec fn is_dated(minute: Int, day: Int, week: Int) -> Bool {
  day == minute / 1440 and week == minute / 10_080
}

spec fn is_blank(row: Row) -> Bool {
  every k in 0..lane_count { row[k] == no_trip }
}

// Whether a row has each member's trip at `at`, and nothing else.
spec fn has_trips(row: Row, cohort: Cohort, members: [Size], at: Int) -> Bool {
  every k in 0..lane_count {
    if k < members.size {
      members[k] < cohort.size() and row[k] == word_at(cohort.packed_trips(members[k]), at)
    } else {
      row[k] == no_trip
    }
  }
}

spec fn word_at(trips: [PackedTrip], at: Int) -> u32 {
  if 0 <= at < trips.size { trips[at] } else { no_trip }
}

// Whether lane `k` of a step is what `word` holds, after a trip on this day and in this week.
spec fn Step.decodes(self, k: Int, word: u32, day: u16, week: u16) -> Bool {
  require 0 <= k < lane_count

  (from, to) = (u16.wrap(word) >> 8, u16.wrap(word) & 0xff)
  @minute[k] == word >> 16
    and @zones_crossed[k] == max(from, to) - min(from, to)
    and @is_trip[k] == mask(@minute[k] != 0xffff)
    and @is_same_day[k] == mask(@minute[k] / 1440 == day)
    and @is_same_week[k] == mask(@minute[k] / 10_080 == week)
}

proof fn decoded_step_shows_trips(
  step: Step,
  row: Row,
  days: NarrowRow,
  weeks: NarrowRow,
  cohort: Cohort,
  members: [Size],
  at: Int,
) {
  spec histories = members.map(member => cohort.history(member))

  require has_trips(row, cohort, members, at), remembers(days, weeks, histories, at)
  require every k in 0..lane_count { step.decodes(k, row[k], days[k], weeks[k]) }

  claim every k, trips in histories { step.shows(k, trips, at) }
}
