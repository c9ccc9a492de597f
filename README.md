# Hourglass Jam Finder

How narrow can an hourglass's neck get before the sand stops? This command pours round grains through
a two-dimensional glass, and reports which neck widths jam. Widths are measured in average grains.

    stet build -o tmp/hourglass

`sweep` runs several pours at each of a range of widths, on all cores:

    $ tmp/hourglass sweep --from 3 --to 5
    200 grains, friction 0.50, seed 1, 10 pours at each width

      neck  sand through     jammed
      3.00            8%      10/10  ####################
      3.50           28%       8/10  ################
      4.00           90%       1/10  ##
      4.50          100%       0/10
      5.00          100%       0/10

    The widest neck that jammed was 4.00. From 4.50 up, every pour drained.

Jamming is a matter of chance, so more `--trials` or more `--grains` will turn up jams at somewhat
wider necks. `pour` runs a single pour, which can be any trial of a sweep, or a very large one:

    $ tmp/hourglass pour --neck 3.5 --trial 2
    $ tmp/hourglass pour --neck 5 --grains 1000000 --steps 48 --timing

Both take `--grains`, `--friction` and `--seed`, and `--help` after either lists the rest.

On a 4-core Xeon with AVX-512, the default sweep of 90 pours takes about 0.7 seconds. The million
grains above take about 0.8, of which a third goes on laying the sand. From a million grains to 16
million, a step costs 10 to 15 ns a grain, and memory is about 75 bytes a grain.

## The model
- **Grains** are discs from 0.85 to 1.15 wide, which move and spin. They start as a random packed bed.
- **The glass** is two triangular bulbs, sized to hold the sand, whose sides slope at 60 degrees.
- **A contact,** with a grain or with the glass, is a damped spring that pushes, and a second spring
  that resists sliding up to Coulomb's limit. Grains rebound at about half speed.
- **A jam** is sand above the neck, with none getting through for 15 times √(grain width / gravity).
  That's 0.15 seconds for grains of 1 mm.

## A step
- **The grid** (src/grid.stet) counting-sorts the grains by the hash of their cells, at every step.
  Few grains change cells, so the rest are moved in long runs, or not at all (src/runs.stet).
- **The search** (src/search.stet) tests 16 grains at a time against the cells around them. It's in
  F32 with a margin, so it also finds a few pairs that nearly touch.
- **The forces** (src/forces.stet, src/walls.stet) are worked out for 16 contacts at a time, with the
  exact test of touching. Static friction carries over from the last step (src/shear_log.stet).
- **A pour of 8,192 grains or more** is divided into up to 16 parts (src/part.stet), which share the
  cores. Each grain's forces are added up in the same order however it's divided.

## What's proved, and what's tested
Proved, of calls that return:
- Sorting never loses or duplicates a grain. The first sort and each later one, whole or in parts,
  put every grain at a place of its own, unchanged, among the grains of the bucket that its center
  hashes to. A step moves the grains without changing their number or sizes. Laying the bed is only
  tested.
- The count of grains above the neck is right after every step.
- A pour that isn't divided into parts allocates nothing in its steps, and doesn't step forever.
  In one that is, the work on each part allocates nothing and ends. The code that shares out the parts
  and gathers their results is only tested.
- A pour without `--steps` can only end as jammed or drained, unless a check below stops it.
- A pour is called drained exactly when its count of grains above the neck is zero. 
- The jam rule says jammed only when that count is above zero, and has gone the whole wait without a
  new low. The wait's length, and that a pour follows the rule, are only tested.
- A sweep has a row for each width, which adds up each of its trials once. The search behind its last
  line finds the last row with a jam. Printing them is only tested.
- Grains that touch are in the same cell or neighboring ones, in spite of rounding, and the nine
  cells around any cell are in nine different buckets.

Only tested:
- The grid finds exactly the pairs that checking every pair does, each once, including when cells
  share a bucket.
- The same seed gives the same report, on one core or several.
- The bed and the steps match plain versions to the last bit, with the sand whole or in parts, and
  eight pours give the reports that they gave before the program was tuned.
- Steps agree with checking every pair, and with the textbook on falling, skidding and rolling.
- Sand stays in the glass and never has more energy than it began with, and an arch that's called a
  jam stays up. That's tried on pours of up to 9,000 grains (checks/physics.stet).
- The memory that a large pour or a sweep uses and reserves (test/memory.sh).
- Step time grows in line with the number of grains.

Checked at run time, where a failure would be a bug and stops the program: the sand fits in its bulb,
no grain strays far from the glass, the library's sort has put the grains that changed bucket in order
(the proof of sorting rests on this check), and there's room for every contact.
