# Reviews

## 2027-01-08, at dcc3af1
**No bug was found.**

### What was tried, on the built program
- About 2,400 generated months, against a model written for this review. It checked `riders`,
  `compare`, `explain` and `search`, down to each table cell and each trip's note. The months had
  lead-ins, passes, minimum savings, all three caps, ties, windows' edges, leap years, amounts up to
  the limit, quoted and long names, and up to 9,000 riders (35 for `search`).
- 6,000 lines with a byte or two changed, and odd names, dates, policies, options and patterns.
- Five million trips by rider, by time, reversed and shuffled, from a file and a pipe. A mistake on
  line 5,000,001. A link, a stalled pipe, a full disk, and a file cut or replaced while being read.
- A million of the example's riders with a lead-in and a minimum saving, over the widest range. A
  search took 3 to 10 s with three passes, and up to 13 s with thirty. A million groups took 8 s and
  4.5 GB, and one rider with three million trips took 4 s.
- The figures in README.md's examples, which match.

### Gaps that could hurt a user, for the owner to decide
Each follows a rule in README.md or NOTES.md, or can't be told from good input. None gives a warning.
"The search" is the first one in README.md, which recommends 2.25.

1. **One lead-in trip stops the warning.** Invent the example for 2027-05, and the search by the cent
   recommends 2.32. Keep just one of the lead-in's lines, and it recommends 2.26, which loses
   5,529.34 on the whole file. Should the report say how many lead-in trips there are?
2. **A refusal is only about the steps,** and doesn't say so. With a flat 2.02 as both policies,
   `--from 1 --to 3 --max-rise-percent 1` says "No base fare can be recommended. Preserving revenue
   takes 2.05". With `--step 0.01` it recommends 2.02. Should the answer name its step?
3. **A file that was cut short, or has its trips twice, is read as a whole month.** On the example's
   first 400,000 lines the search recommends 2.20, which loses revenue on the whole file. A last line
   cut from `1,12` to `1,1` is charged as that. With every trip twice, the search refuses.
4. **A group that's spelled two ways loses its terms under one.** Write `Student` for half of the
   pupils, and they pay full fare and the search refuses. The only sign is that group's own row.
5. **A minimum saving in the proposal alone counts as new revenue.** Search from passes.json to the
   same with a `min_pass_saving` of 10.00, and 1.92 is said to preserve the revenue of 2.00, though
   only the assumption changed. Should it warn when both have passes and their minimums differ?
6. **Level revenue can take minutes,** on riders built for it. Half have a lead-in trip and then one
   that reaches the weekly cap, half have one trip, and revenue is a cent short at every fare. With
   three passes and a minimum saving, a search by the cent up to the cap took 74 s for a million
   riders and a cap of 28.00. For 10,000 and a cap of 20000.00, it was stopped after 400 s.
7. **Smaller ones.** Trips at 01:50 and 03:10 on the night that clocks go forward are 20 minutes
   apart, but miss a window of 45. `riders` lists `may-12` bare, which a spreadsheet may make a date.
   If `invent` draws only lead-in trips for 2027-04, its file is reported as 2027-03.

## 2027-01-08, a second review, at 85821b0
**One small bug was found, in a name.** No amount was wrong.

### The bug: `riders` changes a name such as `E1001`
Run `riders` on these trips, with the policy `{"name": "Flat", "base_fare": 2}`.

    rider,group,time,from_zone,to_zone
    D1001,adult,2027-03-01T08:00,1,1
    E1001,adult,2027-03-01T08:00,1,1

It should list both names as they are. NOTES.md gives a ' to a name that a spreadsheet would run or
change, and `E1001` is no formula, number or date. The program lists:

    D1001,adult,1,2.00
    "'E1001","adult","1","2.00"

So matching the list to the trips by name loses that rider, and `explain` doesn't know `'E1001`. The
same happens to a pass named `E0`, and to every rider invented from a pattern named `E`, as in `E-1`.

### What was tried, on the built program
- `invent`, on 1,500 generated files of patterns against a model, with its trips read back by
  `verify`. Its chances, delays and seeds by counting, and the years 0 and 9999.
- 1,240 trips files of up to 197 MB against a model, from a pipe and from a file on one to four cores.
  They mixed quotes, line endings, runs of blank lines, long names and six orders of lines, with the
  month starting late in the file. Seven kinds of mistake, put where the reader cuts a file into
  pieces, each got the right line and message.
- About 2,500 searches between generated policies, by the cent over the widest range, on 100,000 of
  the example's riders. The slowest took 1.4 s, so none met the level revenue of gap 6.
- A million riders at 2,000 employers with a pass each. A search took 8 s, `verify` 18 s, a thousand
  proposals 12 s, and `--examples 50000` 11 s.
- Escaped and repeated JSON keys, the largest options, wide characters, and names that look like
  options, formulas or numbers. The program's output as its input, and closed or slow outputs.

### More gaps for the owner to decide
8. **README.md's search with passes refuses for half of all seeds tried.** It recommends 1.75 for 20
   of the seeds from 1 to 40, and says "No base fare can be recommended" for the rest, such as 4. By
   the cent, every seed gets 1.75 or 1.76. So gap 2 is common on the project's own example.
9. **A `--to` that's between two steps isn't tried.** The search from 1.50 to 2.24 says "Even 2.20,
   the highest in the range, brings in less", though 2.24 would do. Should it try `--to` as well?
10. **A sample week that spans the 1st loses its earlier days to the lead-in.** Invent the example for
    2027-05, and keep April 26 to May 2. Only 11,991 of its 91,408 trips count, so the proposal loses
    31.77% and the search refuses, with no warning. For April 19 to 25, it loses 3.93% and the search
    recommends 2.30. Should the report give the dates that it counted?
11. **Smaller ones.** A group's cap that's above everyone's does nothing, with no warning. `riders`
    lists `a;-b` as `a;'-b`, though NOTES.md speaks only of a ' before a name. Its list has no
    byte-order mark, which the CSV library's page says that Excel needs to show `aîné`. A group may be
    named `All riders`, like the row of totals.
