# Reviews

## 2027-01-07, at 9ea7b97, after `--spread`
No bug found.

### For the owner to decide
1. **A neck that's a little wider than the "safe" one can jam half the time.** The proof's "every wider
   one" covers only the `--by` steps up to `--to`, and with nearly equal grains the risk rises and falls
   with the width. `find --spread 1 --friction 1 --by 1` says "The narrowest safe neck is 5.00". But
   `sweep --spread 1 --friction 1 --from 5 --to 6.5 --by 0.1 --trials 200` jams 9 pours of 200 at 5.00,
   49 at 5.10 and 102 at 5.40. With the default `--by`, `find` says 6.00, and 6.50 jams 19. No rule is
   broken, but a maker will read the answer as "this or wider", and its millimeters are rounded up.
   At the default friction, or from a spread of 10 up, the rises that I saw were 5 points or less.
   Should the report warn of this?
2. **Spread 0 and spread 1 give quite different answers,** which bears on NOTES.md's open question.
   `sweep --from 3.5 --to 3.5 --trials 200` lets 51% of the sand through at `--spread 0`, with 125 jams,
   and 2% at `--spread 1`, with 198. Only at 0 is the first grain laid at random, so a student may be
   comparing two ways to lay a bed, and not two sands. The trials at 0 do differ: at necks of 4 to 6,
   299 trials gave 299 different reports.
3. **With no friction, a few grains can squeeze through a neck that's up to 4% narrower than they are.**
   `find --spread 0 --friction 0 --grains 1 --from 0.9 --to 1.02 --by 0.01` calls 0.98 safe for a grain
   that's 1 wide. Contacts are springs, so this may be fine. No such pour of 20 or 200 grains drained.

### What I tried
- The 22 given cases, 14 odd values of `--spread`, and the limits of the other options.
- 62,000 random pours of 1 to 50,000 grains, at all spreads and necks of 0.01 to 1,000,000. Most were
  stopped after a few steps. None panicked or hung, and none jammed at a neck over 10.
- 1,035 random pours at `--spread 15` against the build from before the ticket. Every report matched.
  I didn't compare their speed.
- checks/physics.stet's checks on 30,000 pours of 3 to 200 grains, at spreads of 0, 1, 8, 27 and 40.
  Sizes were within the spread and the same at another neck, beds didn't overlap, and the counts of
  pairs were right. None of 12,000 jams gave way in over six more waits, nor did 104 of 3,000 grains.
- The check on energy did trip, in about 1 of those pours in 500. All but two had no friction, where it
  allows no rise between samples. I followed six step by step, and each lost energy overall. The two
  with friction were above their starting energy, past the check's slack, for one step and by at most
  0.14%. I take that for the time step's error within a collision.
- Under a real 1 GB cap: a million grains at spreads 0, 1 and 40 and five necks, sweeps and a `find`
  of 10,000 grains over up to 200 widths, and a `find` of a million widths of 1 grain. All fit.
- A `find` and a pour of 17,000 grains on 1, 2 and 4 cores, at spreads 0 and 40. The reports matched.

## 2027-01-07, at c1cfde7, a second look
No bug found. The three points above are still open.

### For the owner to decide
4. **At a very wide neck, sand bounces back up through it, and the pour's time includes that.** So a
   wider neck can be reported as slower. `find --grains 2000 --from 50 --to 100 --by 50 --risk 20` gives
   a mean of 0.142 s at 50 and 0.229 s at 100. `pour --grains 2000 --neck 100` has 3 grains above the
   neck at `--steps 3500` (0.101 s) and 64 at `--steps 5000`, and drains at 0.219 s. No rule is broken.
   I saw it from 1,000 grains up, at necks of about 50 or more, and not with the default 200 grains.
   The bounce also counts as a pause in the flow, which grows with the pour: up to 2.4 waits at 8,000
   grains, and 2.9 at 64,000. At that rate, a pour of several million might reach ten waits and be
   called jammed at a neck thousands wide. That would take many hours to run, and I haven't seen it.
   Should a grain count as through once it has first passed the neck?

### What I tried
The last review stopped most of its pours after a few steps, so I mostly ran them to the end.
- 1,210 random pours of 500 to 60,000 grains through wide necks, and four of a million. All drained.
  Three steps each of 40 and 100 million grains cost 25 and 12 ns a grain.
- 372 pours against the plain bed and step, for 700 to 3,000 steps. 45 were large enough to be in
  parts. The counts of pairs matched at every step, and the grains to the last bit at every twentieth.
- 2,758 random `find`s and 936 sweeps of up to 40 grains, with `STET_CORES` from 2 to 16, against
  reports worked out by a script from single runs of `pour`. Verdicts, counts, times and millimeters
  all matched.
- 9,705 jams of 2 to 600 grains, many with little or no friction, and 20 of 10,000 grains, each run on
  for 15 more waits. None gave way. Two of the four large ones with no friction were still trembling
  at ten waits. Rule 8 allows that, but src/flow.stet's comment expects rest in about three.
- Speed at spread 15 against the build from before the ticket. In 40 paired runs each of four commands
  on one core, the median times were within 1%. Ten on all cores, with nine runs each, were from
  3% faster to 10% slower, which is within this machine's noise.
- Under a real 1 GB cap: 300 pours of 100,000 to a million grains on 1 to 4 cores, a sweep of a million
  widths, a sweep and a `find` of 10,000 grains over necks of 5,000 to 1,000,000, and a `find` at risk
  0.01 over 61 widths. All fit, in at most 770 MB. I couldn't try more than 4 cores.
- Four reports under valgrind, which hides AVX-512. They matched the usual ones.
- About 30 odd command lines, the extreme seeds and frictions, and a full or closed standard output.
