# Fare Cap Impact Study

`farecap` replays a month of invented riders' trips under a transit agency's current and proposed
fares. It shows the revenue from each group of riders and who would pay more, works through
examples, and finds the lowest base fare that preserves revenue.

    stet build -o tmp/farecap
    tmp/farecap invent examples/patterns.json > tmp/trips.csv
    tmp/farecap compare tmp/trips.csv examples/current.json examples/proposed.json
    tmp/farecap search tmp/trips.csv examples/current.json examples/proposed.json \
      --from 1.50 --to 4.00 --max-rise-percent 5

The search begins its answer like this:

    2027-03: 414,270 trips by 9,944 riders

    Recommended base fare: 2.25
    It's the lowest in the range that preserves revenue, and no group's average cost rises by more than 5.00%.

    == From Today to Capped at 2.25 ==

    Revenue
    Group       Riders      Before       After     Change  Percent
    adult        6,944  537,191.00  544,440.00  +7,249.00   +1.35%
    low-income   1,000   43,663.25   45,551.00  +1,887.75   +4.33%
    student      1,200   67,971.00   70,920.80  +2,949.80   +4.34%
    senior         800   30,467.50   21,675.45  -8,792.05  -28.85%
    All riders   9,944  679,292.75  682,587.25  +3,294.50   +0.49%

| Command | What it prints |
|-|-|
| `invent PATTERNS [--seed N]` | A month of trips, as CSV. |
| `compare TRIPS CURRENT PROPOSED... [--examples N]` | Revenue and average cost by group, and then each trip of the N riders who lose most and the N who gain most. N is 1 by default. |
| `search TRIPS CURRENT PROPOSED --from FARE --to FARE [--step AMOUNT] --max-rise-percent P` | A base fare for the proposal, or why there's none. The step is 0.05 by default. Zone fares and caps stay as they are. |
| `riders TRIPS POLICY...` | Each rider's total under each policy, as CSV. |
| `explain TRIPS RIDER POLICY...` | What one rider pays for each trip, and why. |
| `verify TRIPS POLICY...` | Whether every total matches a plain replay, and how long each replay took. |

It exits with 1 if `search` can't recommend a fare or `verify` finds a difference, with 2 for a
mistake in the input, and with 3 if output was lost.

## Inputs
**Trips** are CSV, in any order, and all in one calendar month. Zones are numbered from 0 to 255, as
rings or along a line, so a trip from 1 to 3 crosses two boundaries.

    rider,group,time,from_zone,to_zone
    ann,adult,2027-03-01T08:30,3,1

**A policy** is JSON, like [examples/proposed.json](examples/proposed.json). Only `name` and
`base_fare` are required. Amounts are in whole cents, from 0.00 to 100000.00.

| Field | Meaning |
|-|-|
| `base_fare`, `zone_fare` | A trip's fare is the base fare, plus the zone fare for each boundary that it crosses. |
| `transfer_minutes` | Each trip that isn't a transfer opens a window. A trip that starts less than this many minutes later is a free transfer. |
| `max_transfers` | How many free transfers one window gives. There's no limit by default. |
| `daily_cap`, `weekly_cap` | The most that a rider pays from midnight to midnight, and from Monday to Sunday. The trip that reaches a cap costs what's left under it. |
| `groups` | For each group, a `discount_percent`, and a `daily_cap` and `weekly_cap` that apply as well as everyone's. The base fare and the zone fare are each discounted, and rounded down to a cent. |

**Patterns** are JSON, like [examples/patterns.json](examples/patterns.json). Each has some riders
of one group, and their outings. On each of an outing's `days`, a rider makes all of its `trips`
with a chance of `chance_percent`, and is late for them all by up to `spread_minutes`.

## Speed
Sixteen riders are replayed at once, one in each vector lane, on every core. On four cores with
AVX-512, a million riders' 41 million trips take under 20 ms for each policy, where the plain replay
takes over 300 ms on one core. Reading their 1.8 GB file is most of a run, which takes under 3 s and
600 MB. A file that doesn't keep each rider's trips together is about ten times slower to read.

## What's proved, and what's tested
Proved for every input, of calls that return:
- In the plain replay, nobody pays more than their daily or weekly cap, and both everyone's caps and
  the group's own apply.
- In the plain replay, no trip costs more than its fare or less than nothing. It costs less than its
  fare only if it's a transfer inside a window, or if that day's or week's cap was reached.
- Going by the riders' totals that the lanes give, a recommended fare is in the range, brings in at
  least the current revenue, and raises no group's average cost beyond the limit.

Only tested:
- That the lanes give the plain replay's totals, and so keep to the caps and windows too. Both are
  compared with a separate model on generated months, and with each other on four million trips.
  `verify` compares them on yours.
- The fare and discount arithmetic, `max_transfers`, and that every trip that qualifies as a
  transfer gets one.
- That the search finds the lowest acceptable fare whenever there is one.
- Reading the files, inventing trips, and the reports.
