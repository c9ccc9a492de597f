# Hourglass Jam Finder

How narrow can an hourglass's neck get before the sand stops? This command is for a maker who has to
choose a neck, or a student who wants to see why sand jams. It pours round grains through a simulated
two-dimensional glass, and reports which neck widths jam. Widths are measured in average grains, so a
neck of 4 is four grains wide.

## Running it
Build the program from the top of the project:

    stet build -o tmp/hourglass

It has three commands, which are `sweep`, `find` and `pour`. Put `--help` after one to list its options.

### See which necks jam
`sweep` runs several pours at each of a range of widths, on all cores:

    $ tmp/hourglass sweep --from 3 --to 5
    200 grains, friction 0.50, seed 1, 10 pours at each width

      neck  sand through     jammed
      3.00            8%      10/10  ####################
      3.50           28%       8/10  ################
      4.00           90%       1/10  ##
      4.50          100%       0/10
      5.00          100%       0/10

    The widest neck that jammed was 4.00. From 4.50 up, every pour drained.

Jamming is a matter of chance, so more `--trials` or more `--grains` will turn up jams at somewhat
wider necks.

### Find a safe neck
`find` looks for the narrowest neck that you can trust, and says how long its sand runs:

    $ tmp/hourglass find --to 5
    200 grains, friction 0.50, seed 1, risk 5.00%, 59 pours to pass
    Neck 5.00 passed: 0.247 to 0.305 s, mean 0.282, 0 false starts
    Neck 4.50 passed: 0.299 to 0.370 s, mean 0.333, 0 false starts
    Neck 4.00 failed: trial 8 jammed with 2 grains through
    The narrowest safe neck is 4.50, or 4.50 mm.

It goes from the widest neck down, on all cores, and ends at the first that fails. The times are the
shortest, longest and mean of the pours that drained.

**"Safe" means that, with 95% confidence, a pour of this many grains that isn't a false start jams
with less than the given risk. It promises nothing about more sand, and a neck is safe only for the
spread of sizes that was tried. Nor does it mean "this or wider": nearly equal grains can jam at a
wider neck, so trust only the widths that passed.** When `--spread` is below 10 and `find` names a safe
neck, the report's last line warns of that.

- `--risk` is the percent chance of a jam that you can accept. It sets how many pours have to drain
  for a width to pass: 59 at the default of 5, and 299 at 1.
- `--start` makes a jam with fewer than that many grains through a false start, which you'd clear with
  a tap. By default no jam is. A width fails at its first other jam, or once it has had as many false
  starts as it needs pours to pass.
- `--grain-mm` is an average grain's width in millimeters, and is 1 by default. It scales the times
  and the neck's millimeters, and changes no pour.

### Run one pour
`pour` runs a single pour, which can be any trial of a sweep or a `find`. Given `--grain-mm`, it also
reports its time:

    $ tmp/hourglass pour --neck 4 --trial 8 --grain-mm 2
    200 grains, friction 0.50, seed 1, neck 4.00, trial 8
    Jammed after 4,857 steps
    Grains above the neck: 198
    Grains through: 2
    Touching pairs: 319
    Time: 0.227 s

### Choose the sand
All three commands take `--grains`, `--spread`, `--friction` and `--seed`.

`--spread` is how far a grain's width may be from the average, as a whole percent from 0 to 40. It's 15
by default, and at 0 the grains are equal. Necks, `--grain-mm` and times still go by the average grain.
Sand that's sieved to 0.3 to 0.7 mm is within 40% of 0.5 mm:

    $ tmp/hourglass find --to 7 --spread 40 --grain-mm 0.5
    200 grains, spread 40%, friction 0.50, seed 1, risk 5.00%, 59 pours to pass
    Neck 7.00 passed: 0.110 to 0.147 s, mean 0.123, 0 false starts
    Neck 6.50 passed: 0.122 to 0.151 s, mean 0.135, 0 false starts
    Neck 6.00 passed: 0.140 to 0.175 s, mean 0.154, 0 false starts
    Neck 5.50 failed: trial 25 jammed with 5 grains through
    The narrowest safe neck is 6.00, or 3.00 mm.

## The model
- **Grains** are discs that move and spin. Their widths are drawn evenly from within the spread, so by
  default from 0.85 to 1.15. They start as a random packed bed. Nearly equal grains pack almost as a
  crystal, so at any spread below 15, each trial's first grain is laid at a random place over the neck.
  At a spread of 0, that's all that differs from one trial to the next.
- **The glass** is two triangular bulbs, sized to hold the sand, whose sides slope at 60 degrees.
- **A contact,** with a grain or with the glass, is a damped spring that pushes, and a second spring
  that resists sliding up to Coulomb's limit. Average grains rebound at about half speed. Since
  contacts are springs, with little or no friction a few grains can squeeze through a neck that's up to
  about 5% narrower than they are.
- **A jam** is sand above the neck, with none getting through for 15 times √(grain width / gravity).
  That's 0.15 seconds for grains of 1 mm. The sand there also has to be at rest, with each grain slower
  than 0.01 √(grain width × gravity), or 1 mm a second. If it keeps shifting, it gets ten such waits.
- **A pour drains** when no sand is above the neck. Sand that splashes back up through a very wide neck
  is above it again. A pour's time includes that, so a wider neck can be reported as slower.

## What's proved, and what's only tested
`stet prove --thorough` checks the proofs, and `stet test --thorough --scripts` runs the tests.

### Proved
These hold for every input, unless a run stops for lack of memory or at one of the checks below.
- **Sorting never loses or duplicates a grain.** Every sort puts each grain, unchanged, with the others
  in its cell's bucket. A pour keeps the same number of grains, of the same sizes, from start to end.
- **Every grain's width is within the pour's spread,** when it's laid and after every step.
- **The grid offers each touching pair to the search for contacts exactly once,** at any spread, even
  when cells share a bucket. The search's slow path, which takes one pair at a time, finds just those.
- **The verdict follows the jam rule,** given the number of steps in a wait. The count of grains above
  the neck is right after every step, and a pour is drained exactly when that's zero. Otherwise it's
  jammed exactly when the count has had no new low for one wait and the sand above the neck is at rest,
  or for ten waits.
- **A pour can't go on forever.** It takes at most about ten waits for each grain, and ends as jammed or
  drained. With `--steps` it may stop sooner, and never takes more steps than that.
- **A step allocates nothing and ends,** below 8,192 grains. From there up the sand is divided into
  parts, and that's proved of each part's work.
- **A sweep leaves out no width or trial.** Every `--by` step from `--from` up to `--to` has a row, which
  adds up each of its trials once. The widest neck that jammed is picked correctly from those rows.
- **`find` calls a neck safe only if** it, and every wider `--by` step up to `--to`, drained the required
  number of pours before any jam but a false start. That says nothing of other widths: with nearly
  equal grains, a slightly wider neck can jam far more often. Trials are counted in order, whichever
  ends first. The answer is the narrowest neck that passed, with its millimeters rounded up.

### Only tested
The forces, and how they move the grains, are only tested. So is the code around the proved rules, which
passes on your options, runs the right pour for each trial, reads how that ended, and prints the report.

The sand:
- Widths are drawn evenly from all of the spread.
- Below a spread of 15, a seed's trials lay their first grains all over the neck.
- One more percent of spread changes the share of pours that jam by no more than 15 points.
  test/spreads.sh tries that at every spread, with 40 grains at two necks.
- The whole search for contacts finds exactly the pairs that checking every pair does, each once. Nearly
  all pairs go through its vector code, and not through the slow path that's proved.
- The bed and the steps match slow models to the last bit, with the sand whole or in parts.
- Steps agree with a model that has no grid, and with the textbook on falling, skidding and rolling.
- A jam's wait is as long as the model above says.
- Sand stays in the glass and gains no energy, but for a brief error within a collision. An arch that's
  called a jam is at rest and stays up. checks/physics.stet tries that on 41 pours of 200 to 9,000
  grains, each at spreads of 0, 15 and 40. It looks at every hundredth step, and also counts the
  touching pairs without the grid.

The reports:
- The same seed gives the same report, on one core or several. The tests also pin many whole reports,
  for pours of up to a million grains.
- The number of pours to pass is exactly the least that's enough. That's tried at all 9,999 risks.
- `find` gives the right times, and doesn't stop too soon.
- A trial that `find` counts or names ends the same way under `pour`, and `find` doesn't wait for the
  other pours of a width that has failed.
- `find` warns of wider necks exactly when the spread is below 10 and it names a safe neck.

Speed and memory:
- The loops that share a large pour's parts among the cores allocate nothing, and end.
- Step time grows in line with the number of grains, and each grain is tested against only a few
  others, in beds from a heap to a single row.
- A large pour, a sweep or a `find` uses about the memory that's given below. The address space that it
  reserves would fit under the 1 GB cap (test/memory.sh), even with a million widths (test/widths.sh).
  No test sets the cap itself, since the runtime's own share depends on the machine. The runs under a
  real cap were made by hand.

### Checked as it runs
The program checks that the sand fits in its bulb, that no grain strays far from the glass, that the sort
has a place for every grain, and that there's room for every contact. At every sort, it also checks that
the library's sort has put the grains that changed bucket in order, and the proof of sorting rests on
that. A failure of any of these would be a bug, and stops the program.

## Speed and memory
`--timing` says what a pour's steps cost. This takes 48 steps of a million grains:

    $ tmp/hourglass pour --neck 5 --grains 1000000 --steps 48 --timing

On a 4-core Xeon with AVX-512, the default sweep of 90 pours takes about 0.7 seconds, and the default
`find` about 2. The million grains above take about 0.8, of which a third goes on laying the sand.
From a million grains to 16 million, a step costs 10 to 15 ns a grain, and memory is about 75 bytes a
grain. A neck so wide that the sand lies in a shallow bed can take two or three times that time, and
twice the memory. Equal grains take about three times as long to lay, and a little more memory.

A pour of up to a million grains, or a sweep or a `find` of up to 10,000 a pour, runs on 4 cores under
a 1 GB cap on address space (`ulimit -v 1000000`). Under that cap:

| Run | Memory used | Address space |
|-|-:|-:|
| `pour --neck 5 --grains 10000` | 6 MB | 172 MB |
| `pour --neck 5 --grains 100000` | 29 MB | 272 MB |
| `pour --neck 5 --grains 1000000` | 75 MB | 707 MB |
| `pour --neck 1000000 --grains 1000000` | 120 MB | 761 MB |
| `sweep --from 2 --to 2 --grains 10000 --trials 4` | 17 MB | 187 MB |
| `find --from 2 --to 2 --grains 10000` | 17 MB | 188 MB |

A sweep or a `find` runs one pour on each core. Its later pours reuse the memory of earlier ones,
which has to be cleared, so each of those can use about 1 KB a grain, or 5 KB at the very widest
necks. Each width in the report takes memory too. Up to a million widths fit under the cap, and more
may not.

## Finding your way in the code
src/main.stet reads the command line, whose shared options are in src/setup.stet and src/neck.stet.
src/sweep.stet and src/find.stet decide which pours to run, and src/report.stet words the answer. A pour
(src/pour.stet) lays its bed (src/bed.stet), and then steps its sand (src/sand.stet) until there's a
verdict (src/flow.stet). A step works like this:
- **The grid** (src/grid.stet) counting-sorts the grains by the hash of their cells, at every step.
  Few grains change cells, so the rest are moved in long runs, or not at all (src/runs.stet).
- **The search for contacts** (src/pair_search.stet) tests 16 grains at a time against the cells
  around them. It's in F32 with a margin, so it also finds a few pairs that nearly touch.
- **The forces** (src/forces.stet, src/walls.stet) are worked out for 16 contacts at a time, with the
  exact test of touching. Static friction carries over from the last step (src/shear_log.stet).
- **A pour of 8,192 grains or more** is divided into up to 16 parts (src/part.stet), which share the
  cores. Each grain's forces are added up in the same order however it's divided.

src/order.stet says where a sort has to put each grain, and src/proofs/ has most of the reasons why
it does. The tests have two slow models of a step. src/exact_sand.tests follows the grid's order, and so
matches to the last bit, while src/all_pairs_sand.tests has no grid, and checks the physics. NOTES.md
lists the rules that any change has to keep.
