// Invents a month of trips, and its lead-in, from made-up travel patterns.
import csv
import json { Json }
import random
import time
import ./fares { Zone, minutes_per_day }
import ./names { Name }
import ./policies { Percent }
import ./ridership

type Weekday = mon | tue | wed | thu | fri | sat | sun

type ClockTime = Text where minute_of_day(it) is not none, "must be a time from 00:00 to 23:59"

fn minute_of_day(text: Str) -> Int? {
  if text.size != 5 { return none }
  (hours, some(minutes)) = text.cut(':') else return none
  hour = try u8.of(try hours.parse_digits(10))
  minute = try u8.of(try minutes.parse_digits(10))
  if hours.size == 2 and hour < 24 and minute < 60 { Int(hour) * 60 + minute } else { none }
}

data Leg { at: ClockTime, from_zone: Zone, to_zone: Zone }

// Trips that a rider makes together or not at all, such as those to work and back. They all start
// late by the same number of minutes, which is at most `spread_minutes`.
data Outing {
  days: List<Weekday>,
  chance_percent: Percent = 100,
  spread_minutes: Size = 0,
  trips: List<Leg>,
}

data Pattern { name: Name, group: Name, riders: Size, outings: List<Outing> }

// Riders are named after their pattern, so two of one name would merge their riders.
type PatternList = List<Pattern> where has_unique_names(it), "can't have two of the same name"

fn has_unique_names(patterns: [Pattern]) -> Bool {
  Set.of(patterns.map(pattern => pattern.name)).size == patterns.size
}

pub data Plan { month: time.YearMonth, patterns: PatternList }

Plan is Json

pub fn parse(source: [u8]) -> Plan { json.decode_strict<Plan>(source) }

// One leg of an outing on one date. `minute` counts from the start of the lead-in, and `zones` is
// the end of its line, as in "3,1\n", in the first `zones_size` bytes of a word.
data Ride { minute: Size, zones: u64, zones_size: u8 }

// An outing on one date, with its rides as they'd be with no delay.
data Occasion { chance_percent: Percent, spread_minutes: Size, rides: List<Ride> }

// A pattern's occasions, in order of date.
data Schedule { lead_in: List<Occasion>, own: List<Occasion> }

// The lead-in has a generator of its own, so that it doesn't affect what the month's days draw.
data Generators { lead_in: random.Rng, own: random.Rng }

// Returns how many minutes late a rider is for this outing, or none if they don't go.
inline fn Occasion.draw_delay(self, edit rng: random.Rng) -> Size? {
  if rng.below(100) >= @chance_percent { none } else { rng.between(0, @spread_minutes) }
}

// Returns each trip's minutes since the start of the outing's first day. One that's earlier than
// the trip before it is on the next day.
fn Outing.minutes(self) -> List<Size> {
  var minutes = List<Size>(), midnight: Size = 0
  for leg in @trips {
    at = minute_of_day(leg.at) else panic("a ClockTime is valid")
    if minutes.last() is some(last) and midnight + at < last { midnight += minutes_per_day }
    minutes.push(midnight + at)
  }

  minutes
}

fn Schedule.new(pattern: Pattern, month: time.YearMonth, dates: [time.Date]) -> Schedule {
  var schedule = Schedule { lead_in: [], own: [] }
  for day, date in dates {
    weekday = Weekday.all[date.weekday() - 1]
    edit found = if date < month.first_day() { schedule.lead_in } else { schedule.own }
    for outing in pattern.outings {
      if not outing.days.has(weekday) { continue }
      minutes = outing.minutes()
      rides = List.filled_by(minutes.size, at => {
        zones = "{outing.trips[at].from_zone},{outing.trips[at].to_zone}\n"
        Ride {
          minute: day * minutes_per_day + minutes[at],
          zones: zones.bytes.load_le64_padded(),
          zones_size: u8(zones.size),
        }
      })

      Outing { chance_percent, spread_minutes, .. } = outing
      found.push(Occasion { chance_percent, spread_minutes, rides })
    }
  }

  schedule
}

// Calls `go` with each occasion that one rider goes on, and their delay.
inline fn Schedule.draw(self, edit generators: Generators, go: fn(Occasion, Size)) {
  for occasion in @lead_in {
    if occasion.draw_delay(edit generators.lead_in) is some(delay) { go(occasion, delay) }
  }

  for occasion in @own {
    if occasion.draw_delay(edit generators.own) is some(delay) { go(occasion, delay) }
  }
}

// Some riders of one pattern, with the generators as the riders before them left it. So batches can
// be written out on any core, and still have the trips that one pass over the riders would give.
pub type Batch { pattern: Size, first_number: Size, riders: Size, generators: Generators }

// How far through a plan the batches have got.
pub type Progress { pattern: Size = 0, riders: Size = 0, generators: Generators }

// The same plan and seed always give the same trips.
pub fn Progress.new(seed: Int) -> Progress {
  Progress { generators: Generators { lead_in: random.stream(seed, 1), own: random.new(seed) } }
}

// A plan, with all that its riders share worked out.
pub type Timetable {
  plan: Plan,
  schedules: List<Schedule>,  // for each pattern
  days: List<(u64, u16)>,     // each date, as in "2027-03-" and "01"
  clock_times: List<u64>,     // for each minute of a day, as in "T08:30"
}

pub fn Timetable.new(take plan: Plan) -> Timetable {
  dates = plan.month.first_day().monday().through(plan.month.last_day())
  Timetable {
    schedules: plan.patterns.map(pattern => Schedule(pattern, plan.month, dates)),
    days: dates.map(date => ("{date}".bytes.load_le64(0), "{date}".bytes.load_le16(8))),
    clock_times: List.filled_by(minutes_per_day, minute => {
      "T{ridership.clock_time(minute)}".bytes.load_le64_padded()
    }),
    plan,
  }
}

// Returns the next riders, who make about `trips` trips, or none when there are no more.
pub fn Timetable.next_batch(self, edit progress: Progress, trips: Size) -> Batch? {
  while progress.riders == (try @plan.patterns.get(progress.pattern)).riders {
    (progress.pattern, progress.riders) = (progress.pattern + 1, 0)
  }

  left = @plan.patterns[progress.pattern].riders - progress.riders
  var generators = progress.generators, riders: Size = 0, drawn = 0
  while riders < left and (riders == 0 or drawn < trips) {
    riders += 1
    @schedules[progress.pattern].draw(edit generators, (occasion, _) => {
      drawn += occasion.rides.size
    })
  }

  batch = Batch {
    pattern: progress.pattern,
    first_number: progress.riders + 1,
    riders,
    generators: replace(edit progress.generators, generators),
  }

  progress.riders += riders
  batch
}

// Replaces `rides` with one rider's trips in order. One that's past the month's end belongs
// to the next month, and is left out.
fn Timetable.draw_rides(self, pattern: Size, edit generators: Generators, edit rides: List<Ride>) {
  rides.clear()
  @schedules[pattern].draw(edit generators, (occasion, delay) => {
    for ride in occasion.rides {
      minute = ride.minute + delay
      if minute < @days.size * minutes_per_day { rides.push(Ride { ..ride, minute }) }
    }
  })

  if not rides.is_sorted_by(ride => ride.minute) { rides.sort_by(ride => ride.minute) }
}

// The most that a line has after its group: "2027-03-01T08:30,255,255\n".
const max_ending_size = 25

// `start` is how each of the rider's lines starts, as in "ann,adult,".
fn Timetable.write_lines(self, start: [u8], rides: [Ride], edit out: List<u8>) {
  var at = out.size
  out.grow_by(rides.size * (start.size + max_ending_size), 0)
  for ride in rides {
    out[at..at + start.size].copy_from(start)
    edit ending = out[at + start.size..][..max_ending_size]
    (month, day) = @days[ride.minute / minutes_per_day]
    ending.store_le64(0, month)
    ending.store_le64(8, u64(day) | (@clock_times[ride.minute % minutes_per_day] <<% 16))
    ending[16] = ','
    ending.store_le64(17, ride.zones)
    at += start.size + 17 + ride.zones_size
  }

  out.truncate(at)
}

// Returns the batch's trips as lines of CSV.
pub fn Timetable.csv(self, batch: Batch) -> List<u8> {
  pattern = @plan.patterns[batch.pattern]
  var generators = batch.generators, rides = List<Ride>(), out = List<u8>()
  var cells = csv.Writer.for_programs(',', line_ending: :lf)
  for number in batch.first_number..batch.first_number + batch.riders {
    @draw_rides(batch.pattern, edit generators, edit rides)
    cells.write_cell("{pattern.name}-{number}")
    cells.write_cell(pattern.group)
    cells.write_cell("")
    cells.end_row()
    @write_lines(cells.take_text().trim_suffix("\n"), rides, edit out)
  }

  out
}
