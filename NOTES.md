# Notes

## Rules that must always hold
1. Sorting never loses or duplicates a grain.
2. The grid finds exactly the touching pairs that checking every pair would, each once, even when
   different cells share a hash bucket.
3. The same seed gives the same report, on any number of cores. Any trial that `find` counts or names
   ends the same way under `pour`.
4. Every pour ends as drained or jammed. It's drained only when no sand is left above the neck. With
   sand there, it's jammed once none has got through for one whole wait and every grain above the neck
   is at rest, or once none has got through for ten waits, and never sooner. A wait is
   15 √(grain width / gravity), and a grain is at rest when it's slower than
   0.01 √(grain width × gravity). The width in both is the average grain's, at any spread.
5. Sand stays inside the glass, and never gains energy from nowhere.
6. A step allocates nothing, and its time grows in line with the number of grains.
7. Under a cap of about 1 GB on address space (`ulimit -v 1000000`), on up to 4 cores, a pour of up
   to a million grains, and a sweep or a `find` of up to 10,000 grains a pour and a million widths,
   give the same report as with no cap, and exit with 0. No option is needed. Memory doesn't grow with
   the number of steps.
8. `find` calls a neck safe only if it, and every wider one in the range, drained n pours before any
   jam but a false start. n is the least whole number with (1 − risk/100)^n ≤ 0.05, exactly, and a
   false start is a jam with fewer than `--start` grains through.
9. When the spread is below 10 and `find` names a safe neck, its report ends with "Nearly equal grains
   can jam at a wider neck, so trust only the widths that passed." No other report has that line.
10. Every grain's width is within the spread that was asked for: from 1 − s/100 to 1 + s/100 of the
    average, at a `--spread` of s.
11. At every spread below 15, a seed's trials differ in where their first grain lies, and not only in
    the grains' sizes. It's laid at a random place over the neck.

## Other rules that a user would notice
Options:
- Widths, friction, `--risk` and `--grain-mm` have at most two decimal places. A neck is above 0 and
  at most 1,000,000, and a pour has 1 to 1,000,000,000 grains, if memory allows. The upper limits come
  from 32-bit indexes.
- `--risk` is above 0 and below 100, `--start` is at least 0 and below `--grains`, and `--grain-mm` is
  above 0 and at most 1000.
- A sweep or a `find` includes `--to` only if a whole number of `--by` steps reaches it.
- The exit code is 0 whether or not anything jams, and 2 for a wrong option.

Pours:
- A grain is above the neck while its center is. Flow means a new low in the number of such grains,
  so one that rattles in the neck doesn't count twice.
- A grain's speed is that of its center, so one that only spins is at rest.
- A seed's trial has the same sequence of grain sizes at every width.
- Grains are stiffer in a taller glass, so a step of a larger pour covers less time. The spread changes
  neither the glass nor the time that a step covers.
- A pour's time is what all its steps cover, with gravity at 9.81 m/s², so a jam's includes its wait.
- A pour that reaches `--steps` first has no verdict.
- Once a width has passed or failed, its later trials count for nothing in `find`.

Reports:
- A report's first line gives the spread just after the grains, unless it's 15.
- Times are rounded only when printed, to the nearest thousandth. A neck's millimeters are rounded up
  to a hundredth.
- Counts are printed with commas. Trial numbers, seeds, widths, millimeters and times have none.
- "Sand through" is rounded down, and shows as `<1%` if it's more than none.
- `--timing` goes to standard error, so that the report is the same on every run.

Memory:
- A cap on address space, or strict overcommit, counts what's reserved and not what's used. Under a
  1 GB cap on 4 cores, a sweep or a `find` of 10,000 grains reserves 190 to 430 MB. With no cap, the
  runtime reserves about 700 MB more for itself.
- A report is kept until it's printed, at about 65 bytes a width for a sweep and 250 for a `find`.
- A run that doesn't fit stops with "Memory" and exit code 102, and gives no report.
