# Notes

## Open questions
SPEC.md leaves these open. Each has the answer that the program gives today.

- **Is a transfer free if it crosses more zones than the trip that opened its window?** Yes. A short
  hop can therefore open a window for a long ride, or for the ride back.
- **Is a trip at the very end of a window inside it?** No. A 90-minute window that opens at 08:00
  covers 09:29, and not 09:30.
- **Does a discount lower the caps too?** No. A policy can give a group caps of its own, and then the
  lower of the group's cap and everyone's applies.
- **What about the weeks that the month cuts in two?** Each gets the whole weekly cap, since the
  trips outside the month aren't known. That overstates revenue under a weekly cap, by enough to
  change a search's answer. If the example is moved to April 2027, a base fare of 2.25 gains 1.1%,
  but it loses 0.8% once the last days of March count toward the first week's cap. A month that
  starts on a Monday isn't affected. The alternative is to read the days back to that Monday too.
- **Is the agency's limit an amount or a share?** A percentage of the group's average cost today. So
  a group that rides free today can't be charged anything.
- **Which fare is recommended if several would do?** The lowest that brings in at least today's
  revenue. Riders make the same trips at any price.
- **Are names that look alike the same?** No. If some riders are in `student` and others in
  `Student`, or in a name with a hidden character inside it, the others get no discount and there's
  no warning. The alternative is to refuse or warn of such a pair.

## Rules that must always hold
1. Every rider's total is, to the cent, what a plain replay of their trips gives.
2. Nobody pays more in a day than their daily cap, or more in a week than their weekly cap.
3. A transfer is free only within its window, and a window gives at most `max_transfers`. Every trip
   that qualifies as a transfer is free.
4. Nobody pays more for a trip than its fare, and nobody is paid to ride.
5. A recommended fare never raises any group's average cost beyond the agency's limit.
6. A recommended fare brings in at least today's revenue, and is the lowest in the range that does.
   `search` refuses only if no fare in the range would do.
7. No trip is dropped or guessed at: a file with a mistake is refused, and the message says where.

## Other rules
- A trip that a cap made free still opens a window. A window stays open past midnight.
- A rider's trips in the same minute are charged in the file's order. Repeated lines are all trips.
- Times are local, to the minute, with a T or a space after the date. Clock changes are ignored.
- The trips file needs its header, with the columns in that order, and at least one trip. Blank lines
  are skipped. Only the first line may start with a byte-order mark.
- A trips file whose size or time of modification changes while it's being read is refused. A policy
  or a file of patterns is read again.
- A rider is in one group. Names are compared exactly, and can't be empty, have a space at either
  end or have a control character. No-break and zero-width spaces count as spaces.
- An unknown field in a policy or a pattern is refused. Terms for a group with no riders get a
  warning.
- Averages are over the riders who made a trip, to the nearest cent, with a half rounded up. A
  percentage rise is shown rounded up, and a fall rounded toward zero. The limit is checked without
  rounding, and a rise of exactly the limit is allowed.
- If `search` can't recommend a fare, it shows the comparison at the lowest fare that preserves
  revenue, or at the range's last if none does.
- If riders tie for a worked example, the one who comes first in the file is chosen.
- `invent` names riders after their pattern, as in commuter-12, so patterns need different names. It
  leaves out a trip that's past the month's end. The same patterns and seed give the same trips.
- `riders` puts a ' before a name that a spreadsheet would run as a formula, or change as it would
  007, 1E5, 5-17, TRUE or a number of over 11 digits. A date or time with letters, such as may-12 or
  5pm, gets none.
