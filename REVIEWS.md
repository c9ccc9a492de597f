# Reviews

## 2027-01-07, at 9ea7b97, after `--spread`
No bug found.

### For the owner to decide
1. **A neck that's a little wider than the "safe" one can jam half the time.** The proof's "every wider
   one" covers only the `--by` steps up to `--to`, and with nearly equal grains the risk rises and falls
   with the width. `find --spread 1 --friction 1 --by 1` says "The narrowest safe neck is 5.00". But
   `sweep --spread 1 --friction 1 --from 5 --to 6.5 --by 0.1 --trials 200` jams 9 pours of 200 at 5.00,
   49 at 5.10 and 102 at 5.40. With the default `--by`, `find` says 6.00, and 6.50 jams 19. No rule is
   broken, but a maker will read the answer as "this or wider", and its millimeters are rounded up.
   At the default friction, or from a spread of 10 up, the rises that I saw were 5 points or less.
   Should the report warn of this?
2. **Spread 0 and spread 1 give quite different answers,** which bears on NOTES.md's open question.
   `sweep --from 3.5 --to 3.5 --trials 200` lets 51% of the sand through at `--spread 0`, with 125 jams,
   and 2% at `--spread 1`, with 198. Only at 0 is the first grain laid at random, so a student may be
   comparing two ways to lay a bed, and not two sands. The trials at 0 do differ: at necks of 4 to 6,
   299 trials gave 299 different reports.
3. **With no friction, a few grains can squeeze through a neck that's up to 4% narrower than they are.**
   `find --spread 0 --friction 0 --grains 1 --from 0.9 --to 1.02 --by 0.01` calls 0.98 safe for a grain
   that's 1 wide. Contacts are springs, so this may be fine. No such pour of 20 or 200 grains drained.

### What I tried
- The 22 given cases, 14 odd values of `--spread`, and the limits of the other options.
- 62,000 random pours of 1 to 50,000 grains, at all spreads and necks of 0.01 to 1,000,000. Most were
  stopped after a few steps. None panicked or hung, and none jammed at a neck over 10.
- 1,035 random pours at `--spread 15` against the build from before the ticket. Every report matched.
  I didn't compare their speed.
- checks/physics.stet's checks on 30,000 pours of 3 to 200 grains, at spreads of 0, 1, 8, 27 and 40.
  Sizes were within the spread and the same at another neck, beds didn't overlap, and the counts of
  pairs were right. None of 12,000 jams gave way in over six more waits, nor did 104 of 3,000 grains.
- The check on energy did trip, in about 1 of those pours in 500. All but two had no friction, where it
  allows no rise between samples. I followed six step by step, and each lost energy overall. The two
  with friction were above their starting energy, past the check's slack, for one step and by at most
  0.14%. I take that for the time step's error within a collision.
- Under a real 1 GB cap: a million grains at spreads 0, 1 and 40 and five necks, sweeps and a `find`
  of 10,000 grains over up to 200 widths, and a `find` of a million widths of 1 grain. All fit.
- A `find` and a pour of 17,000 grains on 1, 2 and 4 cores, at spreads 0 and 40. The reports matched.
