# Notes

## Rules that must always hold
1. Sorting never loses or duplicates a grain.
2. The grid finds exactly the touching pairs that checking every pair would, each once, even when
   different cells share a hash bucket.
3. The same seed gives the same report, on any number of cores.
4. A pour is called jammed only when its flow has stopped with sand still above the neck, and
   drained only when none is left there. Every pour ends as one or the other.
5. Sand stays inside the glass, and never gains energy from nowhere.
6. A step allocates nothing, and its time grows in line with the number of grains.
7. Under a cap of about 1 GB on address space (`ulimit -v 1000000`), on up to 4 cores, a pour of up
   to a million grains, and a sweep or a `find` of up to 10,000 grains a pour and a million widths,
   give the same report as with no cap, and exit with 0. No option is needed. Memory doesn't grow with
   the number of steps.
8. A jam waits for rest. A pour with sand above the neck is jammed once none has got through for one
   whole wait and every grain above the neck is at rest, or once none has got through for ten waits.
   So sand that's still moving there isn't called jammed before ten waits. A wait is
   15 √(grain width / gravity), and a grain is at rest when it's slower than
   0.01 √(grain width × gravity). The width in both is the average grain's, at any spread.
9. `find` calls a neck safe only if it, and every wider one in the range, drained n pours before any
   jam but a false start. n is the least whole number with (1 − risk/100)^n ≤ 0.05, exactly, and a
   false start is a jam with fewer than `--start` grains through.
10. Any trial that `find` counts or names ends the same way under `pour`.
11. Every grain's width is within the spread that was asked for: from 1 − s/100 to 1 + s/100 of the
    average, at a `--spread` of s.
12. With a spread of 15, given or not, every report is the same as before there was a `--spread`, and
    as fast.
13. At every spread below 15, a seed's trials differ in where their first grain lies, and not only in
    the grains' sizes. It's laid at a random place over the neck.
14. At a spread of 0, and from 15 to 40, every report is the same as before rule 13 covered spreads 1
    to 14, and as fast. The only exception is rule 15's line.
15. When the spread is below 10 and `find` names a safe neck, its report ends with "Nearly equal grains
    can jam at a wider neck, so trust only the widths that passed." No other report has that line.

## Other rules that a user would notice
- A grain is above the neck while its center is. Flow means a new low in the number of such grains,
  so one that rattles in the neck doesn't count twice.
- A grain's speed is that of its center, so one that only spins is at rest.
- Widths, friction, `--risk` and `--grain-mm` have at most two decimal places. A neck is above 0 and
  at most 1,000,000, and a pour has 1 to 1,000,000,000 grains, if memory allows. The upper limits come
  from 32-bit indexes.
- `--risk` is above 0 and below 100, `--start` is at least 0 and below `--grains`, and `--grain-mm` is
  above 0 and at most 1000.
- `--spread` is a whole number from 0 to 40, and 15 by default. Widths are drawn evenly within it. A
  report's first line gives it just after the grains, unless it's 15.
- A sweep or a `find` includes `--to` only if a whole number of `--by` steps reaches it.
- `find` counts a width's trials in order, until n have drained, one jams and isn't a false start, or
  n have been false starts. Only the first of those passes. Later trials count for nothing, and aren't
  waited for. The search ends at the first width that fails, even if a narrower one would pass.
- A pour's time is what all its steps cover, with gravity at 9.81 m/s², so a jam's includes its wait.
  `find` gives the times of the n drained pours alone. `--grain-mm` changes no pour.
- Times are rounded only when printed, to the nearest thousandth. A neck's millimeters are rounded up
  to a hundredth.
- Counts are printed with commas. Trial numbers, seeds, widths, millimeters and times have none.
- A seed's trial has the same sequence of grain sizes at every width.
- "Sand through" is rounded down, and shows as `<1%` if it's more than none.
- Grains are stiffer in a taller glass, so a step of a larger pour covers less time. The spread changes
  neither the glass nor the time that a step covers.
- A pour that reaches `--steps` first has no verdict.
- A cap on address space, or strict overcommit, counts what's reserved and not what's used. Under a
  1 GB cap on 4 cores, a pour of 10,000 grains reserves about 170 MB, one of 100,000 about 270 MB and
  one of a million 710 to 770 MB. They use 6, 29 and 75 MB at a narrow neck. A sweep or a `find` of
  10,000 grains reserves 190 to 430 MB. With no cap, the runtime reserves about 700 MB more for itself.
- A report is kept until it's printed, at about 65 bytes a width for a sweep and 250 for a `find`. One
  of more than a million widths needn't fit under the cap.
- A run that doesn't fit stops with "Memory" and exit code 102, and gives no report.
- `--timing` goes to standard error, so that the report is the same on every run.
- The exit code is 0 whether or not anything jams, and 2 for a wrong option.
