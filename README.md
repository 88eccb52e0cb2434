# Fare Cap Impact Study

`farecap` replays a month of invented riders' trips under a transit agency's current and proposed
fares. It shows the revenue from each group of riders and who would pay more, works through
examples, and finds the lowest base fare that preserves revenue without costing any group too much.

    stet build -o tmp/farecap
    tmp/farecap invent examples/patterns.json > tmp/trips.csv
    tmp/farecap compare tmp/trips.csv examples/current.json examples/proposed.json
    tmp/farecap search tmp/trips.csv examples/current.json examples/proposed.json \
      --from 1.50 --to 4.00 --max-rise-percent 5

The search begins its answer like this:

    2027-03: 414,270 trips by 9,944 riders

    Recommended base fare: 2.24
    It's the lowest in the range that preserves revenue with no group's average cost rising by more than 5.00%.

    == From Today to Capped at 2.24 ==

    Revenue
    Group       Riders      Before       After     Change  Percent
    adult        6,944  537,191.00  543,190.08  +5,999.08   +1.12%
    low-income   1,000   43,663.25   45,551.00  +1,887.75   +4.33%
    student      1,200   67,971.00   70,623.84  +2,652.84   +3.91%
    senior         800   30,467.50   21,675.45  -8,792.05  -28.85%
    All riders   9,944  679,292.75  681,040.37  +1,747.62   +0.26%

[examples/passes.json](examples/passes.json) is the current policy with three monthly passes. If the
caps were to replace those, 2.24 would cost adults 19% more.

    tmp/farecap search tmp/trips.csv examples/passes.json examples/proposed.json \
      --from 1.50 --to 4.00 --max-rise-percent 5

That search recommends 1.75. Where either policy has passes, a comparison shows how their holders fare:

    Passes
    Pass before  Pass after  Riders      Before       After      Change  Percent  Pay more
    No pass      No pass      5,178  179,755.95  149,305.20  -30,450.75  -16.94%         0
    All zones    No pass      2,939  293,900.00  329,953.00  +36,053.00  +12.27%     2,616
    Two zones    No pass        739   62,829.00   59,071.00   -3,758.00   -5.98%        58
    School       No pass      1,088   56,026.00   54,523.90   -1,502.10   -2.68%       427

| Command | What it prints |
|-|-|
| `invent PATTERNS [--seed N]` | A month of trips and its lead-in, as CSV. |
| `compare TRIPS CURRENT PROPOSED... [--examples N]` | Revenue and average cost by group, and then each trip of the N riders who lose most and the N who gain most. N is 1 by default. |
| `search TRIPS CURRENT PROPOSED --from FARE --to FARE [--step AMOUNT] --max-rise-percent P` | A base fare for the proposal, or why there's none. The step is 0.01 by default. With a larger one, the answer says that the fares between steps weren't tried. Zone fares, caps and passes' prices stay as they are, and riders choose their pass afresh at each fare. |
| `riders TRIPS POLICY...` | Each rider's total under each policy, and their pass if it has any, as CSV. |
| `explain TRIPS RIDER POLICY...` | What one rider pays for each trip, and why. |
| `verify TRIPS POLICY...` | Whether every total matches a plain replay, and how long each replay took. |

It exits with 1 if `search` can't recommend a fare or `verify` finds a difference, with 2 for a
mistake in the input, with 3 if output was lost, and with 141 if its pipe was closed.

## Inputs
**Trips** are CSV, in any order. Zones are numbered from 0 to 255, as rings or along a line, so a
trip from 1 to 3 crosses two boundaries.

    rider,group,time,from_zone,to_zone
    ann,adult,2027-03-01T08:30,3,1

The month is that of the latest trip. The file may also have **lead-in** trips, from 00:00 on the
Monday of the 1st's week until the month begins. Any other mix is refused, at the first line that
can't go with those above it. Lead-in trips are charged as usual, so they use up that week's cap,
open windows and use transfers. But they count in no total or revenue, and aren't among the month's
trips. So a higher fare can lower a month's total, as the lead-in takes more of the cap.

Without lead-in trips, a month that doesn't start on a Monday gives everyone a whole weekly cap on
the 1st, and **revenue may be overstated,** by enough to change a search's answer. `compare` and
`search` then warn if any policy has a weekly cap.

`compare`, `search` and `verify` begin with how many trips they count. If the file has lead-in trips,
the next line says how many, including those of riders who have no others. The two add up to the
trips in the file. For a sample week from April 26 to May 2, most are in the lead-in:

    2027-05: 11,991 trips by 3,447 riders
    Not counted: 79,417 lead-in trips

**Check these counts.** The program can't tell if a file is cut short, has its trips twice or has
only part of its lead-in.

**A policy** is JSON, like [examples/proposed.json](examples/proposed.json). Only `name` and
`base_fare` are required. Amounts are in whole cents, from 0.00 to 100000.00.

| Field | Meaning |
|-|-|
| `base_fare`, `zone_fare` | A trip's fare is the base fare, plus the zone fare for each boundary that it crosses. |
| `transfer_minutes` | Each trip that isn't a transfer opens a window. A trip that starts less than this many minutes later is a free transfer. |
| `max_transfers` | How many free transfers one window gives. There's no limit by default. |
| `daily_cap`, `weekly_cap` | The most that a rider pays from midnight to midnight, and from Monday to Sunday. The trip that reaches a cap costs what's left under it. |
| `monthly_cap` | The same, from 00:00 on the 1st. No total is above it, pass included. |
| `passes` | A list of monthly passes. |
| `min_pass_saving` | The least that a pass has to save a rider for them to hold it. It's 0.00 by default. |
| `groups` | For each group, a `discount_percent`, and a `daily_cap`, `weekly_cap` and `monthly_cap` that apply as well as everyone's. Its `min_pass_saving` replaces the policy's. The base fare and the zone fare are each discounted, and rounded down to a cent. |

**A pass** needs a `name` and a `price`.

| Field | Meaning |
|-|-|
| `name` | It can't be `No pass`, or repeat within the policy. |
| `price` | For the month. No discount applies to it, and it counts toward no daily or weekly cap. |
| `boundaries` | How many it covers on each trip, from 0 to 255. It covers them all by default. |
| `groups` | A list of those who may buy it, which can't be empty. Everyone may by default. |

A holder's trips in the month have no base fare, and have the zone fare, with any discount, only for
each boundary beyond those covered. Caps apply to that remainder. Windows, transfers and lead-in
trips are just as without a pass.

Under each policy, a rider's cheapest pass is the one that makes their total lowest, price included.
A tie goes to the first listed. Its saving is their total with no pass, after any caps, less their
total with it. They hold it only if it saves something, and at least their `min_pass_saving`.
Otherwise they hold none.

Real riders can't choose with hindsight, so **revenue under a policy with passes may be understated.**
Nor will they pay for a month up front to save a few cents, and `min_pass_saving` lets you try that
assumption. At 10.00, 1,746 of the example's 4,766 holders pay as they go, and revenue is 7,656.40
higher. A group's own replaces the policy's, whether it's higher or lower, and no discount applies
to it. With no passes, it changes nothing. With them, a higher fare can lower a total, as a pass
starts to save enough. `search` allows for that.

**Patterns** are JSON, like [examples/patterns.json](examples/patterns.json). Each has some riders
of one group, and their outings. On each of an outing's `days`, a rider makes all of its `trips`
with a chance of `chance_percent`, and is late for them all by up to `spread_minutes`. A trip whose
`at` is earlier than the one before it moves on a day, and takes the later trips with it.

## Speed
Files are read on every core, and 32 riders are replayed at once, one in each vector lane. The lanes
have 16 bits where fares and daily and weekly caps are at most 655.35, and otherwise 32. These times
are for four cores with AVX-512, on a million riders' 41 million trips, whose 1.8 GB file is in the
system's cache.

| Command | Each rider's trips together | All lines in order of time |
|-|-|-|
| `invent`, into a file | 0.4 s, 20 MB | |
| `compare`, with ten proposals | 0.25 s, 230 MB | 0.7 s, 250 MB |
| `search`, from 1.00 to 5.00 by the cent | 0.25 s, 230 MB | 0.7 s, 250 MB |
| `riders`, with two policies | 0.3 s, 230 MB | 0.7 s, 250 MB |

Reading is most of a run, and the trips stay in memory at four bytes each. A file with quotes on
every line is about ten times slower to read, and a pipe about four times.

A lead-in adds about 0.15 s and 45 MB, and makes that search take 0.5 to 1 s, even over the widest
range. The exception is where some totals fall just as fast as others rise, leaving revenue level
and just short of today's, or a group just over the limit. Each fare in that stretch is then tried,
at about 2 ms each: 7 s for a million riders built to do that under a weekly cap of 28.00.

Each pass that a rider may buy takes another replay. With three, that search takes under a second,
lead-in or not. The riders built to be slow take 3 s from 1.00 to 5.00, and 23 s over the widest
range. Finding who may buy what takes time in proportion to the groups times the passes.

A `min_pass_saving` in the proposal makes that search take 1 to 4 s with three passes, lead-in or
not, even over the widest range. It can also hold revenue level, if riders take up passes just as
fast as the rest pay more, and then each fare in that stretch is tried. A million riders built to do
that take 11 s where it's level from 1.00 to 5.00, and 75 s where it's level up to 50.00.

## What's proved, and what's tested
The proofs start from the trips and policies as they've been read, and stop at the numbers that are
handed to the reports. They hold for every input on which the program gives an answer. The *plain
replay* charges one rider's trips one at a time, and the fast replay charges 32 riders at once.

**Proved about fares:**
- A group's base fare and zone fare are the policy's, less the group's discount, and rounded down to
  a cent. Its caps are the lower of its own and everyone's, and it has none if neither is stated.
- In the month, a holder's fare is the zone fare for each boundary beyond their pass's. A pass changes
  no lead-in fare, cap or rule for transfers.
- Nobody's trips cost more than their daily or weekly cap, lead-in included.
- No trip costs more than its fare or less than nothing. It costs less than its fare only if it's a
  transfer, or if that day's, week's or month's cap was reached. The monthly cap leaves the lead-in
  out.
- A trip is a free transfer exactly when the latest window is still open and has a transfer left.
  Nobody gets more than `max_transfers` in a row.
- With no lead-in trips and no `min_pass_saving`, a higher base fare never lowers anyone's total.
  With either it can, and what's proved about a search still holds.

**Proved about totals:**
- The totals that `riders` lists, `verify` checks, and `compare` and `search` add up are exact. Each
  is, to the cent, what the plain replay charges for the rider's trips in the month, plus the price
  of any pass that they hold. So the rules above hold for those trips. Worked examples, in `explain`
  and `compare`, are only tested.
- A rider holds the cheapest pass that they may buy exactly when it saves them something, and at
  least their `min_pass_saving`, which is their group's if it has one. A tie between passes goes to
  the first listed.
- Nobody pays more than they would with no pass. Someone who pays more than the least that's open to
  them does so by less than their `min_pass_saving`.
- Offering another pass never makes anyone pay more, if the rest of the policy stays the same.
- Nobody's total, pass included, is above everyone's monthly cap or their group's.
- Each rider's trips are charged in order of time.
- In a comparison, each group's riders, revenue before and after, and counts of who pays more and
  less take in each of its riders once, and nobody else. The row for all riders takes in everyone.

**Proved about a search.** Its fares are `--from`, each `--step` above it that's below `--to`, and
`--to` itself. With a step above 0.01, a fare between two of those may do even when it refuses.
- A recommended fare brings in at least the current revenue, and raises no group's average cost
  beyond the limit. It's the lowest of the search's fares that does both. The limit is only on
  groups, so one rider's cost, or that of a pass's holders, may rise by more.
- It refuses only if none of its fares would do. It then names the lowest that preserves revenue, and
  just the groups that would pay too much there. If none preserves revenue, it names `--to`.
- With the default step, it refuses only if no fare in whole cents from `--from` to `--to` would do.
- The comparison that comes with its answer is for the fare that it names.

The rules for each trip are claims on the plain replay, in src/fares.stet. Both replays are proved
to charge what src/ledgers.stet and src/passes.stet say that a rider owes. The rules for passes are
claims in src/proofs/ridership.stet, and the rest of src/proofs/ has lemmas.

**Checked at run time,** where a failure stops the program:
- Riders are kept in cohorts of 4,096, all full but the last, and each is in one of the month's
  groups.
- No rider has 2^32 trips or more, and no sum of totals overflows.

**Only tested:**
- Reading the files, including that each line's trip goes to its rider, that none is lost, and that
  trips in the same minute keep their order. The fast reader is compared with a plain one.
- Turning a date into its day and its week from Monday, and finding the month and where it starts,
  which the proofs take as given.
- Leaving out those who have only lead-in trips, counting the month's trips and the lead-in's, and
  when to warn.
- Which names `riders` marks with a `'`, and that none can run as a formula.
- The charges, totals, passes and notes in worked examples.
- A comparison's largest rises, its table of passes, and its choice of worked examples. These are
  compared with a plain version too, as are inventing trips and writing the list of riders.
- Passing on the command line's options, and printing: names, amounts, averages and percentages, and
  that each is in the right row and column.
- That a command finishes without a crash.
- That the built program's vector instructions do what the source says. Its two replays are compared
  on four million trips, and `verify` compares them on yours.

Both replays and the search are also compared with a separate model, on generated months.
