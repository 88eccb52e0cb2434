// Invents a month of trips from made-up travel patterns.
import csv
import json { Json }
import random
import time
import ./fares { Zone, minutes_per_day }
import ./names { Name }
import ./policies { Percent }
import ./ridership

type Weekday = mon | tue | wed | thu | fri | sat | sun

type ClockTime = Text where minute_of_day(it) is not none, "must be a time from 00:00 to 23:59"

fn minute_of_day(text: Str) -> Int? {
  if text.size != 5 { return none }
  (hours, some(minutes)) = text.cut(':') else return none
  hour = try u8.of(try hours.parse_digits(10))
  minute = try u8.of(try minutes.parse_digits(10))
  if hours.size == 2 and hour < 24 and minute < 60 { Int(hour) * 60 + minute } else { none }
}

data Leg { at: ClockTime, from_zone: Zone, to_zone: Zone }

// Trips that a rider makes together or not at all, such as those to work and back. They all start
// late by the same number of minutes, which is at most `spread_minutes`.
data Outing {
  days: List<Weekday>,
  chance_percent: Percent = 100,
  spread_minutes: Size = 0,
  trips: List<Leg>,
}

data Pattern { name: Name, group: Name, riders: Size, outings: List<Outing> }

// Riders are named after their pattern, so two of one name would merge their riders.
type PatternList = List<Pattern> where has_unique_names(it), "can't have two of the same name"

fn has_unique_names(patterns: [Pattern]) -> Bool {
  Set.of(patterns.map(pattern => pattern.name)).size == patterns.size
}

pub data Plan { month: time.YearMonth, patterns: PatternList }

Plan is Json

pub fn parse(source: [u8]) -> Plan { json.decode_strict<Plan>(source) }

// `minute` counts from the start of the month.
data Ride { minute: Int, from_zone: Zone, to_zone: Zone }

// Returns one rider's trips in order. One that's delayed past the month's end belongs to the next
// month, and is left out.
fn invent_rides(pattern: Pattern, dates: [time.Date], edit rng: random.Rng) -> List<Ride> {
  var rides = List<Ride>()
  for day, date in dates {
    weekday = Weekday.all[date.weekday() - 1]
    for outing in pattern.outings {
      if not outing.days.has(weekday) or rng.below(100) >= outing.chance_percent { continue }
      start = day * minutes_per_day + rng.between(0, outing.spread_minutes)
      for leg in outing.trips {
        minute = start + (minute_of_day(leg.at) else panic("a ClockTime is valid"))
        if minute >= dates.size * minutes_per_day { continue }
        rides.push(Ride { minute, from_zone: leg.from_zone, to_zone: leg.to_zone })
      }
    }
  }

  rides.sort_by(ride => ride.minute)
  rides
}

// Passes the CSV to `write`, a rider at a time. The same plan and seed always give the same trips.
pub fn invent<E>(plan: Plan, seed: Int, write: fn(Str) fails E) {
  dates = plan.month.first_day().through(plan.month.last_day())
  var rng = random.new(seed), out = csv.Writer.for_programs(',', line_ending: :lf)
  write("{ridership.header}\n")
  for pattern in plan.patterns {
    for number in 1..=pattern.riders {
      name = "{pattern.name}-{number}"
      for ride in invent_rides(pattern, dates, edit rng) {
        out.write_cell(name)
        out.write_cell(pattern.group)
        out.write_cell("{dates[ride.minute / minutes_per_day]}T{ridership.clock_time(ride.minute)}")
        out.write_cell("{ride.from_zone}")
        out.write_cell("{ride.to_zone}")
        out.end_row()
      }

      write(out.take_text())
    }
  }
}
