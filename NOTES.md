# Notes

## Rules that must always hold
1. A rider's total is, to the cent, what a plain replay of all their trips charges for those in the
   month, with the pass that they hold, price included, or with none. They hold their cheapest pass
   exactly when it saves them something, and at least their `min_pass_saving`. So offering another
   pass never makes anyone pay more.
2. Nobody's total exceeds their monthly cap, pass included. Nobody's trips cost more in a day than
   their daily cap, or more in a week than their weekly cap, lead-in included.
3. A transfer is free only within its window, and a window gives at most `max_transfers`. Every trip
   that qualifies as a transfer is free.
4. Nobody pays more for a trip than its fare, and nobody is paid to ride.
5. A recommended fare never raises any group's average cost beyond the agency's limit.
6. A recommended fare brings in at least today's revenue, and is the lowest of the search's fares
   that does so within the limit. `search` refuses only if none of them would do. With no `--step`,
   they're every fare in whole cents from `--from` to `--to`.
7. No trip is dropped or guessed at: a file with a mistake is refused, and the message says where.
   That goes for a lead-in line too.
8. The trips counted and the lead-in trips reported add up to the trips in the file.
9. No name in the list of riders can run as a formula.

## Other rules
### Reading the files
- The trips file needs its header, with the columns in README.md's order, and at least one trip. Blank
  lines are skipped. Only the first line may start with a byte-order mark.
- Times are local, to the minute, with a T or a space after the date. Clock changes are ignored.
- A rider is in one group. Names are compared exactly, and can't be empty, have a space at either
  end or have a control character. No-break and zero-width spaces count as spaces. `Student` and
  `student` are two groups, with a row each and no warning.
- A trips file whose size or time of modification changes while it's being read is refused. A policy
  or a file of patterns is read again.
- An unknown field in a policy or a pattern is refused. So is null, for a pass's field or the policy's
  `min_pass_saving`, but a group whose `min_pass_saving` is null has the policy's. A pass's `groups`
  may name a group twice.
- A mistake in a group's name or terms, or a group that's given twice, is reported with the group's
  whole name, as in `groups.student.daily_cap`. Control characters are escaped, so the message is one
  line. A file that isn't JSON is reported by the byte where it goes wrong, and not by a group.

### Charging trips
- A rider's trips in the same minute are charged in the file's order. Repeated lines are all trips.
- A transfer is free however far it goes. A trip that a cap made free still opens a window, and a
  window stays open past midnight.

### Reports and warnings
- A rider with only lead-in trips is left out of all but the count of those trips, so `explain`
  doesn't know them. So is a group with only such riders. The rest keep the order of their first
  lines, and a group's first line may be that of a rider who's left out.
- Any lead-in trip, even by a rider who's left out, stops the warning that there are none. One
  group's weekly cap is enough to bring it on.
- A group with no riders gets one warning for each policy that names it, in its terms or its passes.
- Averages are over the riders who made a trip, to the nearest cent, with a half rounded up. A
  percentage rise is shown rounded up, and a fall rounded toward zero.
- A search's limit is checked without rounding, so a group that rides free today can't be charged
  anything.
- If riders tie for a worked example, the one who comes first in the file is chosen.
- A worked example shows the lead-in trips, and then a `Lead-in total`. `Week total` includes them,
  and `Month total` doesn't.
- A trip's note names a cap only if it lowers what the shorter caps would charge, given what the
  rider has really paid so far. So if two caps leave the same amount, the shorter one is named. And
  past the monthly cap, the note is `monthly cap` even if a shorter cap would have made the trip
  free, had the trips before it been paid for.

### Names in the list of riders
- `riders` puts a ' before any name that a spreadsheet would run as a formula, or change as it would
  007, 1E5, 5-17, TRUE or a number of over 11 digits. It also puts one where a formula could start
  after a comma or a semicolon, so `a;-b` is listed as `a;'-b`. This goes for riders, groups, passes
  and policies, whatever else is in the row.
- A sign with only a number's characters after it, as in `a;-7` or `-%`, is no formula.
- A date or time with letters, such as may-12 or 5pm, gets no mark. Nor does a name that starts with
  a letter and has only ASCII letters, digits and hyphens, such as E1001, unless it's TRUE or FALSE
  in any case.

### Inventing trips
- `invent` names riders after their pattern, as in commuter-12, so patterns need different names.
- The same patterns and seed give the same trips, and the lead-in doesn't affect what's drawn for the
  month's own days.
- No outing starts before the lead-in does, and a trip that's past the month's end is left out. If no
  trip is drawn in the month itself, the lead-in trips are still written, so that file is read as the
  month before.
