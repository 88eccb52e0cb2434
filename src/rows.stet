// What one line of a trips file may hold, and what's wrong with one that doesn't.
import csv
import time { YearMonth }
import ./fares { Minute, Trip, Zone, minutes_per_day }
import ./names { Name }

pub const header = "rider,group,time,from_zone,to_zone"

pub table Problem | message: Str {
  bad_header      | "the first line must be rider,group,time,from_zone,to_zone"
  not_utf8        | "the text isn't UTF-8"
  bad_quotes      | "a quote or a line break is out of place"
  bad_cell_count  | "expected five cells: rider,group,time,from_zone,to_zone"
  bad_name        | "a name can't be empty, have a space at either end or have a control character"
  second_group    | "an earlier line puts this rider in another group"
  bad_time        | "expected a real date and time, written like 2027-03-01T08:30"
  second_month    | "this trip and those above it aren't all in one month and its lead-in"
  bad_zone        | "a zone must be a number from 0 to 255"
}

// Some days of one month, which start `days_since_monday` days after the calendar does. `prefix` is
// how their dates start, as in "2027-03-".
pub data Days { prefix: u64, first: u32, count: u32, days_since_monday: u32 }

fn Days.new(first: time.Date, count: Int, days_since_monday: Int) -> Days {
  Days {
    prefix: "{first}".bytes.load_le64(0),
    first: u32(first.day),
    count: u32(count),
    days_since_monday: u32(days_since_monday),
  }
}

// A month and its lead-in, which is the days from the Monday of the 1st's week until the 1st.
pub data Calendar { month: YearMonth, lead_in: Days, own: Days }

pub fn Calendar.new(month: YearMonth) -> Calendar {
  // The year 0 has no days before its first.
  (first, monday) = (month.first_day(), month.first_day().monday())
  Calendar {
    month,
    lead_in: Days(monday, first.day_number() - monday.day_number(), monday.weekday() - 1),
    own: Days(first, month.last_day().day, first.weekday() - 1),
  }
}

pub fn Calendar.month_start(self) -> Minute { u16(@own.days_since_monday * minutes_per_day) }

// Returns how many minutes after this calendar's start another starts.
pub fn Calendar.minutes_until(self, other: Calendar) -> Int {
  days = other.month.first_day().day_number() - @month.first_day().day_number()
  days * minutes_per_day + @month_start() - other.month_start()
}

fn two_digits(text: [u8], at: Size) -> Int? {
  [tens, ones] = text[at..at + 2] else return none
  if tens.is_digit() and ones.is_digit() { Int(tens - '0') * 10 + (ones - '0') } else { none }
}

// Reads 2027-03-01T08:30, or the same with a space for the T.
pub fn Calendar.minute(self, text: [u8]) -> Minute {
  if text.size != 16 or text[10] is not 'T' | ' ' or text[13] != ':' { fail Problem.bad_time }
  day = two_digits(text, 8) else fail Problem.bad_time
  hour = two_digits(text, 11) else fail Problem.bad_time
  minute = two_digits(text, 14) else fail Problem.bad_time
  if hour > 23 or minute > 59 { fail Problem.bad_time }

  days = if text.load_le64(0) == @own.prefix { @own } else { @lead_in }
  if text.load_le64(0) != days.prefix or not 0 <= day - days.first < days.count {
    fail if time.Date.parse(text[..10]) is none { Problem.bad_time } else { Problem.second_month }
  }

  u16((days.days_since_monday + day - days.first) * minutes_per_day + hour * 60 + minute)
}

pub fn parse_zone(text: [u8]) -> Zone {
  number = text.parse_digits(10) else fail Problem.bad_zone
  u8.of(number) else fail Problem.bad_zone
}

pub inline fn check_name(bytes: [u8]) {
  if bytes.is_empty() or bytes.skip(0, visible_ascii) < bytes.size { _ = parse_name(bytes) }
}

const visible_ascii = ascii_set_where(c => c is '!'..='~')

pub fn parse_name(bytes: [u8]) -> Name {
  text = bytes.utf8() else fail Problem.not_utf8
  if not names.is_name(text) { fail Problem.bad_name }
  Text(text)
}

// Returns the line that starts at `at`, without its LF or CR LF, and where the next one starts.
pub fn line_at(text: [u8], at: Size) -> ([u8], Size) {
  require at <= text.size

  (line, some(_)) = text[at..].cut('\n') else return (text[at..], text.size)
  (line.strip_suffix("\r") else line, at + line.size + 1)
}

// The CSV library drops this from the start of any line that it's given, but only a file's first
// line may have it.
const byte_order_mark = "\u{feff}"

// No valid cell has a line break in it, so each line is a whole row.
fn csv_cells(line: [u8]) -> List<Text> {
  text = line.utf8() else fail Problem.not_utf8
  var rows = csv.rows(text, ',') catch _ { fail Problem.bad_quotes }
  if rows.size != 1 { fail Problem.bad_cell_count }
  rows.remove(0)
}

pub fn check_header(line: [u8], line_number: Int) {
  if line_number > 1 and line.starts_with(byte_order_mark) { fail Problem.bad_header }
  cells = csv_cells(line)
  if cells.size != 5 or cells.join(",") != header { fail Problem.bad_header }
}

pub data Cells { rider: [u8], group: [u8], when: [u8], from: [u8], to: [u8] }

pub fn with_cells(line: [u8], use: fn(Cells) fails Problem) {
  if line.has('"') {
    if line.starts_with(byte_order_mark) { fail Problem.bad_name }
    [rider, group, when, from, to] = csv_cells(line) else fail Problem.bad_cell_count
    return use(Cells { rider, group, when, from, to })
  }

  // A line with no quotes has cells that can be read where they are.
  (rider, some(after_rider)) = line.cut(',') else fail Problem.bad_cell_count
  (group, some(after_group)) = after_rider.cut(',') else fail Problem.bad_cell_count
  (when, some(zones)) = after_group.cut(',') else fail Problem.bad_cell_count
  (from, some(to)) = zones.cut(',') else fail Problem.bad_cell_count
  if to.has(',') { fail Problem.bad_cell_count }
  use(Cells { rider, group, when, from, to })
}

pub fn Cells.trip(self, calendar: Calendar) -> Trip {
  Trip { minute: calendar.minute(@when), from_zone: parse_zone(@from), to_zone: parse_zone(@to) }
}
