# Fare Cap Impact Study

Before a transit agency changes its fares, it needs to know who wins and who loses. `farecap` replays
a month of invented riders' trips under the current policy and a proposed one. It shows the revenue
from each group of riders and who would pay more, and works through examples. It also finds the
lowest base fare that preserves revenue without costing any group too much. It assumes that riders
make the same trips at any price.

## A first study
The example has about 10,000 riders, who are adults, riders on a low income, students and seniors.
All but the adults get a discount. It compares two policies.

- [Today](examples/current.json) charges a base fare of 2.00, plus 0.50 for each boundary between
  zones that a trip crosses. It gives one free transfer within 45 minutes.
- [Capped](examples/proposed.json) is the proposal. It makes every transfer free for 90 minutes, and
  caps spending at 6.50 a day and 28.00 a week. Each group with a discount has a lower cap too.

What base fare would the proposal need to bring in as much as today, with no group's average cost
rising by more than 5%? These commands build the program, invent a month of trips and search for that
fare. Run them from the top of the project.

    stet build -o tmp/farecap
    tmp/farecap invent examples/patterns.json > tmp/trips.csv
    tmp/farecap search tmp/trips.csv examples/current.json examples/proposed.json \
      --from 1.50 --to 4.00 --max-rise-percent 5

The search begins its answer like this:

    2027-03: 414,270 trips by 9,944 riders

    Recommended base fare: 2.24
    It's the lowest in the range that preserves revenue with no group's average cost rising by more than 5.00%.

    == From Today to Capped at 2.24 ==

    Revenue
    Group       Riders      Before       After     Change  Percent
    adult        6,944  537,191.00  543,190.08  +5,999.08   +1.12%
    low-income   1,000   43,663.25   45,551.00  +1,887.75   +4.33%
    student      1,200   67,971.00   70,623.84  +2,652.84   +3.91%
    senior         800   30,467.50   21,675.45  -8,792.05  -28.85%
    All riders   9,944  679,292.75  681,040.37  +1,747.62   +0.26%

To see the proposal as it's written, with a base fare of 2.10, and each trip of the riders who'd lose
most and gain most, run this:

    tmp/farecap compare tmp/trips.csv examples/current.json examples/proposed.json

## Commands
| Command | What it does |
|-|-|
| `invent PATTERNS [--seed N]` | It prints a month of made-up trips as CSV, starting on the Monday of the month's first week. |
| `compare TRIPS CURRENT PROPOSED... [--examples N]` | It shows revenue and average cost by group, and then each trip of the N riders who lose most and the N who gain most. N is 1 by default. |
| `search TRIPS CURRENT PROPOSED --from FARE --to FARE [--step AMOUNT] --max-rise-percent P` | It recommends a base fare for the proposal, or says why there's none. No group's average cost may rise by more than P percent of what it is today. |
| `riders TRIPS POLICY...` | It lists each rider's total under each policy as CSV, with their monthly pass if the policy sells any. |
| `explain TRIPS RIDER POLICY...` | It shows what one rider pays for each trip, and why. |
| `verify TRIPS POLICY...` | It checks every total against a plain replay of one rider at a time, and says how long each replay took. |

A search's step is 0.01 by default. With a larger one, the answer says that the fares between steps
weren't tried. Only the base fare changes, so zone fares, caps and passes' prices stay as they are.

The program exits with 1 if `search` can't recommend a fare or `verify` finds a difference, with 2
for a mistake in the input, with 3 if output was lost, and with 141 if its pipe was closed.

## Trips
Trips are CSV, in any order. Zones are numbered from 0 to 255, as rings or along a line, so a trip
from 1 to 3 crosses two boundaries. The month is that of the latest trip.

    rider,group,time,from_zone,to_zone
    ann,adult,2027-03-01T08:30,3,1

`invent` makes such a file from patterns, like [examples/patterns.json](examples/patterns.json). Each
pattern has some riders of one group, and their outings. On each of an outing's `days`, a rider makes
all of its `trips` with a chance of `chance_percent`, and is late for them all by up to
`spread_minutes`. A trip whose `at` is earlier than the one before it moves on a day, and takes the
later trips with it.

### The lead-in
A weekly cap starts on Monday, and most months don't. So the file may also have **lead-in** trips,
from 00:00 on the Monday of the 1st's week until the month begins. Any other mix of dates is refused,
at the first line that can't go with those above it.

Lead-in trips are charged as usual, so they use up that week's cap, open transfer windows and use
transfers. But they count in no total, revenue or monthly cap, and aren't among the month's trips. So
a higher fare can lower a month's total, as the lead-in takes more of the weekly cap.

Without lead-in trips, a month that doesn't start on a Monday gives everyone a whole weekly cap on
the 1st, and **revenue may be overstated,** by enough to change a search's answer. `compare` and
`search` then warn if any policy has a weekly cap.

`compare`, `search` and `verify` begin with how many trips they count. If the file has lead-in trips,
the next line says how many, including those of riders who have no others. The two add up to the
trips in the file. For a sample week from April 26 to May 2, most are in the lead-in:

    2027-05: 11,991 trips by 3,447 riders
    Not counted: 79,417 lead-in trips

**Check these counts.** The program can't tell if a file is cut short, has its trips twice or has
only part of its lead-in.

## Policies
A policy is JSON, like [examples/proposed.json](examples/proposed.json). Only `name` and `base_fare`
are required. Amounts are in whole cents, from 0.00 to 100000.00.

| Field | Meaning |
|-|-|
| `base_fare`, `zone_fare` | A trip's fare is the base fare, plus the zone fare for each boundary that it crosses. |
| `transfer_minutes` | Each trip that isn't a transfer opens a window. A trip that starts less than this many minutes later is a free transfer. |
| `max_transfers` | This is how many free transfers one window gives. There's no limit by default. |
| `daily_cap`, `weekly_cap` | These are the most that a rider pays from midnight to midnight, and from Monday to Sunday. The trip that reaches a cap costs what's left under it. |
| `monthly_cap` | This is the most that a rider pays from 00:00 on the 1st. No total is above it, pass included. |
| `passes` | This lists the monthly passes, which are described below. |
| `min_pass_saving` | This is the least that a pass has to save a rider for them to hold it. It's 0.00 by default. |
| `groups` | Each group may have a `discount_percent`, and a `daily_cap`, `weekly_cap` and `monthly_cap` that apply as well as everyone's. Its `min_pass_saving` replaces the policy's. The base fare and the zone fare are each discounted, and rounded down to a cent. Caps aren't discounted. |

### Passes
A pass needs a `name` and a `price`.

| Field | Meaning |
|-|-|
| `name` | It can't be `No pass`, or repeat within the policy. |
| `price` | It's for the month. No discount applies to it, and it counts toward no daily or weekly cap. |
| `boundaries` | This is how many the pass covers on each trip, from 0 to 255. It covers them all by default. |
| `groups` | This lists those who may buy it, and can't be empty. Everyone may by default. |

A holder's trips in the month have no base fare, and have the zone fare, with any discount, only for
each boundary beyond those covered. Caps apply to that remainder. Windows, transfers and lead-in
trips are just as without a pass.

Under each policy, a rider's cheapest pass is the one that makes their total lowest, price included.
A tie goes to the first listed. Its saving is their total with no pass, after any caps, less their
total with it. They hold it only if it saves something, and at least their `min_pass_saving`.
Otherwise they hold none. In a search, they choose afresh at each fare.

[examples/passes.json](examples/passes.json) is the example's current policy with three passes. If
the caps were to replace those, the first study's fare of 2.24 would cost adults 19% more. This search
recommends 1.75 instead:

    tmp/farecap search tmp/trips.csv examples/passes.json examples/proposed.json \
      --from 1.50 --to 4.00 --max-rise-percent 5

Where either policy has passes, a comparison shows how their holders fare:

    Passes
    Pass before  Pass after  Riders      Before       After      Change  Percent  Pay more
    No pass      No pass      5,178  179,755.95  149,305.20  -30,450.75  -16.94%         0
    All zones    No pass      2,939  293,900.00  329,953.00  +36,053.00  +12.27%     2,616
    Two zones    No pass        739   62,829.00   59,071.00   -3,758.00   -5.98%        58
    School       No pass      1,088   56,026.00   54,523.90   -1,502.10   -2.68%       427

Real riders can't choose with hindsight, so **revenue under a policy with passes may be understated.**
Nor will they pay for a month up front to save a few cents, and `min_pass_saving` lets you try that
assumption. At 10.00, 1,746 of the example's 4,766 holders pay as they go, and revenue is 7,656.40
higher. A group's own replaces the policy's, whether it's higher or lower, and no discount applies
to it. With no passes, it changes nothing. With them, a higher fare can lower a total, as a pass
starts to save enough. `search` allows for that.

Give both policies the same `min_pass_saving` when you compare their passes. Otherwise the change in
that assumption is counted as a change in revenue.

## Speed
Files are read on every core, and 32 riders are replayed at once, one in each vector lane. The lanes
have 16 bits where fares and daily and weekly caps are at most 655.35, and otherwise 32. These times
are for four cores with AVX-512, on a million riders' 41 million trips. Their 1.8 GB file is in the
system's cache, and has each rider's trips together.

| Command | Time |
|-|-|
| `invent`, into a file | 0.4 s |
| `compare`, with ten proposals | 0.25 s |
| `riders`, with two policies | 0.3 s |
| `search`, from 1.00 to 5.00 by the cent | 0.25 s |
| The same search, with a lead-in, three passes or both | up to 1 s |
| The same search, with three passes and a `min_pass_saving` in the proposal | 1 to 4 s |

The trips stay in memory at four bytes each, so a replay of these takes 230 to 280 MB. Reading is
most of a usual run. It's about three times slower if the lines are in order of time, four times from
a pipe, and ten times with quotes on every line. Each pass that a rider may buy takes another replay,
and finding who may buy what takes time in proportion to the groups times the passes.

A search can take minutes if some totals fall just as fast as others rise, which takes a lead-in or a
`min_pass_saving`. Where that holds revenue just short of today's, or a group just over the limit,
each fare has to be tried. For a million riders who were built to do that, a fare takes from 2 to
30 ms.

## What's proved, and what's tested
The proofs start from the trips and policies as they've been read, and stop at the numbers that are
handed to the reports. They hold for every input on which the program gives an answer. The *plain
replay* charges one rider's trips one at a time, and the fast replay charges 32 riders at once.

**These rules are proved about fares.**
- A group's base fare and zone fare are the policy's, less the group's discount, and rounded down to
  a cent. Its caps are the lower of its own and everyone's, and it has none if neither is stated.
- In the month, a holder's fare is the zone fare for each boundary beyond their pass's. A pass changes
  no lead-in fare, cap or rule for transfers.
- Nobody's trips cost more than their daily or weekly cap, lead-in included.
- No trip costs more than its fare or less than nothing. It costs less than its fare only if it's a
  transfer, or if that day's, week's or month's cap was reached. The monthly cap leaves the lead-in
  out.
- A trip is a free transfer exactly when the latest window is still open and has a transfer left.
  Nobody gets more than `max_transfers` in a row.
- With no lead-in trips and no `min_pass_saving`, a higher base fare never lowers anyone's total.
  With either it can, and what's proved about a search still holds.

**These rules are proved about totals.**
- The totals that `riders` lists, `verify` checks, and `compare` and `search` add up are exact. Each
  is, to the cent, what the plain replay charges for the rider's trips in the month, plus the price
  of any pass that they hold. So the rules above hold for those trips. Worked examples, in `explain`
  and `compare`, are only tested.
- A rider holds the cheapest pass that they may buy exactly when it saves them something, and at
  least their `min_pass_saving`, which is their group's if it has one. A tie between passes goes to
  the first listed.
- Nobody pays more than they would with no pass. Someone who pays more than the least that's open to
  them does so by less than their `min_pass_saving`.
- Offering another pass never makes anyone pay more, if the rest of the policy stays the same.
- Nobody's total, pass included, is above everyone's monthly cap or their group's.
- Each rider's trips are charged in order of time.
- In a comparison, each group's riders, revenue before and after, and counts of who pays more and
  less take in each of its riders once, and nobody else. The row for all riders takes in everyone.

**These rules are proved about a search.** Its fares are `--from`, each `--step` above it that's
below `--to`, and `--to` itself. With a step above 0.01, a fare between two of those may do even when
it refuses.
- A recommended fare brings in at least the current revenue, and raises no group's average cost
  beyond the limit. It's the lowest of the search's fares that does both. The limit is only on
  groups, so one rider's cost, or that of a pass's holders, may rise by more.
- It refuses only if none of its fares would do. It then names the lowest that preserves revenue, and
  just the groups that would pay too much there. If none preserves revenue, it names `--to`.
- With the default step, it refuses only if no fare in whole cents from `--from` to `--to` would do.
- The comparison that comes with its answer is for the fare that it names.

**Two things are checked at run time,** and a failure stops the program.
- Riders are kept in cohorts of 4,096, all full but the last, and each is in one of the month's
  groups.
- No rider has 2^32 trips or more, and no sum of totals overflows.

**The rest is only tested.**
- Tests check that the files are read correctly: each line's trip goes to its rider, none is lost,
  and trips in the same minute keep their order. They compare the fast reader with a plain one.
- The proofs take the calendar as given. Tests check each date's day and its week from Monday, and
  which month a file is for and where that starts.
- Tests check that riders with only lead-in trips are left out, that the month's trips and the
  lead-in's are counted correctly, and when a warning is given.
- Tests check which names `riders` marks with a `'` for spreadsheets, and that none can run as a
  formula.
- Tests check the charges, totals, passes and notes in worked examples.
- A comparison's largest rises, its table of passes and its choice of worked examples are compared
  with plain versions. So are the invented trips and the list of riders.
- Tests check that the command line's options are passed on, and that names, amounts, averages and
  percentages are printed correctly, each in the right row and column.
- Nothing proves that a command finishes without a crash, so tests try extreme and damaged inputs.
- Tests check that the built program's vector instructions do what the source says. Its two replays
  are compared on four million trips, and `verify` compares them on yours.

Both replays and the search are also compared with a separate model, on generated months.

## Working on the code
A change has to pass `stet prove --thorough` and then `stet test --thorough --scripts`.

- src/main.stet is the command line. It reads trips through src/trip_files.stet, and prints what
  src/report.stet and src/rider_list.stet lay out.
- src/fares.stet is the plain replay, and its claims are the rules for each trip. src/lanes.stet is
  the fast one. Both are proved to charge what src/ledgers.stet and src/passes.stet say is owed.
- src/impact.stet adds up a comparison, and src/search.stet finds a fare.
- The rules for passes are claims in src/proofs/ridership.stet, and the rest of src/proofs/ has lemmas.
- Each module's tests are beside it. Those in src/end_to_end/ and src/main.tests run whole commands,
  and the scripts in test/ run the built program.
- [NOTES.md](NOTES.md) has the rules that must always hold, and the small ones that this page omits.
