# Notes

## Open questions
- Should a jam wait for the sand to come to rest? SPEC.md says only that flow stops, and leaves the
  threshold to the builder. It does wait, since with no friction an arch that's still shifting can
  give way. Going by the pause alone is simpler, and wrong for about 1 in 300 frictionless jams.

## Rules that must always hold
1. Sorting never loses or duplicates a grain.
2. The grid finds exactly the touching pairs that checking every pair would, each once, even when
   different cells share a hash bucket.
3. The same seed gives the same report, on any number of cores.
4. A pour is called jammed only when its flow has stopped with sand still above the neck, and
   drained only when none is left there. Every pour ends as one or the other.
5. Sand stays inside the glass, and never gains energy from nowhere.
6. A step allocates nothing, and its time grows in line with the number of grains.

## Other rules that a user would notice
- A grain is above the neck while its center is. Flow means a new low in the number of such grains,
  so one that rattles in the neck doesn't count twice.
- Widths and friction have at most two decimal places. A neck is above 0 and at most 1,000,000, and a
  pour has 1 to 1,000,000,000 grains, if memory allows. The upper limits come from 32-bit indexes.
- A sweep includes `--to` only if a whole number of `--by` steps reaches it.
- A seed's trial has the same sequence of grain sizes at every width.
- "Sand through" is rounded down, and shows as `<1%` if it's more than none.
- Grains are stiffer in a taller glass, so a step of a larger pour covers less time.
- A pour that reaches `--steps` first has no verdict.
- A pour reserves far more address space than the memory that it uses, so it may fail under
  `ulimit -v` or strict overcommit. On 4 cores that's about 0.5 GB for a small pour, 2 GB for 10,000
  grains, and 8 GB for 100,000 (which use 15 MB) or a million (75 MB). A sweep reserves about that
  for each pour that's running.
- `--timing` goes to standard error, so that the report is the same on every run.
- The exit code is 0 whether or not anything jams, and 2 for a wrong option.
