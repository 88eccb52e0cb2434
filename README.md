# Fare Cap Impact Study

`farecap` replays a month of invented riders' trips under a transit agency's current and proposed
fares. It shows the revenue from each group of riders and who would pay more, works through
examples, and finds the lowest base fare that preserves revenue.

    stet build -o tmp/farecap
    tmp/farecap invent examples/patterns.json > tmp/trips.csv
    tmp/farecap compare tmp/trips.csv examples/current.json examples/proposed.json
    tmp/farecap search tmp/trips.csv examples/current.json examples/proposed.json \
      --from 1.50 --to 4.00 --max-rise-percent 5

The search begins its answer like this:

    2027-03: 414,270 trips by 9,944 riders

    Recommended base fare: 2.25
    It's the lowest in the range that preserves revenue, and no group's average cost rises by more than 5.00%.

    == From Today to Capped at 2.25 ==

    Revenue
    Group       Riders      Before       After     Change  Percent
    adult        6,944  537,191.00  544,440.00  +7,249.00   +1.35%
    low-income   1,000   43,663.25   45,551.00  +1,887.75   +4.33%
    student      1,200   67,971.00   70,920.80  +2,949.80   +4.34%
    senior         800   30,467.50   21,675.45  -8,792.05  -28.85%
    All riders   9,944  679,292.75  682,587.25  +3,294.50   +0.49%

| Command | What it prints |
|-|-|
| `invent PATTERNS [--seed N]` | A month of trips, as CSV. |
| `compare TRIPS CURRENT PROPOSED... [--examples N]` | Revenue and average cost by group, and then each trip of the N riders who lose most and the N who gain most. N is 1 by default. |
| `search TRIPS CURRENT PROPOSED --from FARE --to FARE [--step AMOUNT] --max-rise-percent P` | A base fare for the proposal, or why there's none. The step is 0.05 by default. Zone fares and caps stay as they are. |
| `riders TRIPS POLICY...` | Each rider's total under each policy, as CSV. |
| `explain TRIPS RIDER POLICY...` | What one rider pays for each trip, and why. |
| `verify TRIPS POLICY...` | Whether every total matches a plain replay, and how long each replay took. |

It exits with 1 if `search` can't recommend a fare or `verify` finds a difference, with 2 for a
mistake in the input, and with 3 if output was lost.

## Inputs
**Trips** are CSV, in any order, and all in one calendar month. Zones are numbered from 0 to 255, as
rings or along a line, so a trip from 1 to 3 crosses two boundaries.

    rider,group,time,from_zone,to_zone
    ann,adult,2027-03-01T08:30,3,1

**A policy** is JSON, like [examples/proposed.json](examples/proposed.json). Only `name` and
`base_fare` are required. Amounts are in whole cents, from 0.00 to 100000.00.

| Field | Meaning |
|-|-|
| `base_fare`, `zone_fare` | A trip's fare is the base fare, plus the zone fare for each boundary that it crosses. |
| `transfer_minutes` | Each trip that isn't a transfer opens a window. A trip that starts less than this many minutes later is a free transfer. |
| `max_transfers` | How many free transfers one window gives. There's no limit by default. |
| `daily_cap`, `weekly_cap` | The most that a rider pays from midnight to midnight, and from Monday to Sunday. The trip that reaches a cap costs what's left under it. |
| `groups` | For each group, a `discount_percent`, and a `daily_cap` and `weekly_cap` that apply as well as everyone's. The base fare and the zone fare are each discounted, and rounded down to a cent. |

**Patterns** are JSON, like [examples/patterns.json](examples/patterns.json). Each has some riders
of one group, and their outings. On each of an outing's `days`, a rider makes all of its `trips`
with a chance of `chance_percent`, and is late for them all by up to `spread_minutes`.

## Speed
Files are read on every core, and 32 riders are replayed at once, one in each vector lane. The lanes
have 16 bits where fares and caps are at most 655.35, and otherwise 32. These times are for four
cores with AVX-512, on a million riders' 41 million trips, whose 1.8 GB file is in the system's cache.

| Command | Each rider's trips together | All lines in order of time |
|-|-|-|
| `invent`, into a file | 0.4 s, 20 MB | |
| `compare`, with ten proposals | 0.25 s, 230 MB | 0.7 s, 250 MB |
| `search`, from 1.00 to 5.00 by the cent | 0.25 s, 230 MB | 0.7 s, 250 MB |
| `riders`, with two policies | 0.3 s, 230 MB | 0.7 s, 250 MB |

Reading is most of a run, and the trips stay in memory at four bytes each. A file with quotes on
every line is about ten times slower to read, and a pipe about four times.

## What's proved, and what's tested
Proved for every input, of calls that return:
- In the plain replay, nobody pays more than their daily or weekly cap, and both everyone's caps and
  the group's own apply.
- In the plain replay, no trip costs more than its fare or less than nothing. It costs less than its
  fare only if it's a transfer inside a window, or if that day's or week's cap was reached.
- A recommended fare is in the range. Going by the comparison that `search` shows with it, it brings
  in at least the current revenue, and raises no group's average cost beyond the limit.

Only tested:
- That the lanes give the plain replay's totals, and so keep to the caps and windows too. Both are
  compared with a separate model on generated months, and with each other on four million trips.
  `verify` compares them on yours.
- That a comparison's figures add up the riders' totals, and that those of `search` are for the fare
  that it names.
- The fare and discount arithmetic, `max_transfers`, and that every trip that qualifies as a
  transfer gets one.
- That the search finds the lowest acceptable fare whenever there is one.
- Reading the files, inventing trips, and the reports. The fast ways to read trips, invent them,
  compare policies and list riders are each compared with a plain way on generated inputs.
