import time
import ./plain_reader { any_file, outcome, read_plainly }
import ./reader { Reader, TripFile }
import ./samples { salt }

// Reads `lines` lines one at a time, so that their riders are known, and scans the rest. Returns
// none if the scan finds a mistake.
fn scanned(text: [u8], lines: Size) -> TripFile? {
  var month = Reader(salt), at: Size = 0
  for _ in 0..lines {
    (line, next) = rows.line_at(text, at)
    month.add_line(line) catch _ { return none }
    at = next
  }

  calendar = month.calendar else panic("the second line has a trip")
  var scanner = Scanner()
  batch = scanner.scan(text[at..], calendar, month.riders) catch _ { return none }
  reader.log_known(edit month.logs, batch.known)
  if not month.add_strangers(batch) { return none }
  month.finish() catch _ { none }
}

fn plainly(text: [u8]) -> TripFile? {
  if outcome(() => read_plainly(text)) is :read(file) { file } else { none }
}

test "a scan accepts just what the plain reader does, and finds the same trips" (lines: u8) {
  text = any_file()
  known = 2 + lines % 40

  // A scan leaves a later month to the reader.
  month_so_far = plainly(text.lines().first_items(known).join("\n"))?.month.month
  whole = plainly(text)
  expect scanned(text, known) == if whole?.month.month == month_so_far { whole } else { none }
}

test "no change to one byte of a usual line gets past a scan" {
  (first, line) = each(
    ("2027-02-28", "al,a,2027-02-28T23:59,1,2\n"),
    ("2027-02-10", "al,a,2027-02-10 10:00,25,255\r\n"),
    ("2027-04-01", "al,a,2027-03-30T23:59,1,2\n"),
  )

  start = "{rows.header}\nal,a,{first}T08:00,1,1\n{line}"
  for at in start.size..start.size + line.size {
    var text = concat([start, line.repeat(3)])
    for byte in concat(["\n\r\" ,-/0123469:;TUt", [u8(0), 0x80, 0xac, 0xb0, 0xff]]) {
      text[at] = byte
      expect scanned(text, 2) == plainly(text)
    }
  }
}

// These two years have months of every length, which start on every day of the week.
test "a scanned trip keeps its date and its week, and a day that the month lacks is refused" {
  month = time.YearMonth { year: each(2027, 2028), month: each(1..=12) }
  start = "{rows.header}\nal,a,{month}-01T00:00,1,1\n"
  for day in 0..=32 {
    written = "{month}-{day.zero_pad(2)}"

    // A piece's last line is read the plain way, so another follows this one.
    found = scanned("{start}bo,a,{written}T23:59,1,1\nal,a,{month}-01T00:00,1,1\n", 2)
    if time.Date.parse(written) is some(date) {
      ridden = found?.month else panic("{date} was refused")
      trip = ridden.rider(1).trips[0]
      expect ridden.date(trip.day()) == date and ridden.date(trip.week() * 7) == date.monday()
    } else {
      expect found is none
    }
  }
}

test "of the month before, a scan takes just the days from the first week's Monday on" {
  month = time.YearMonth { year: each(2027, 2028), month: each(1..=12) }
  previous = month.plus_months(-1) else panic("that's a month")
  own = "al,a,{month}-01T00:00,1,1\n"
  for day in 0..=32 {
    written = "{previous}-{day.zero_pad(2)}"
    found = scanned("{rows.header}\n{own}al,a,{written}T00:00,1,1\n{own}", 2)
    if time.Date.parse(written) is some(date) and date >= month.first_day().monday() {
      ridden = found?.month else panic("{date} was refused")
      expect ridden.date(ridden.rider(0).trips[0].day()) == date and ridden.trip_count() == 2
    } else {
      expect found is none
    }
  }
}
