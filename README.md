# Hourglass Jam Finder

How narrow can an hourglass's neck get before the sand stops? This command pours round grains through
a two-dimensional glass, and reports which neck widths jam. Widths are measured in average grains.

    stet build -o tmp/hourglass

`sweep` runs several pours at each of a range of widths, on all cores:

    $ tmp/hourglass sweep --from 3 --to 5
    200 grains, friction 0.50, seed 1, 10 pours at each width

      neck  sand through     jammed
      3.00            8%      10/10  ####################
      3.50           28%       8/10  ################
      4.00           90%       1/10  ##
      4.50          100%       0/10
      5.00          100%       0/10

    The widest neck that jammed was 4.00. From 4.50 up, every pour drained.

Jamming is a matter of chance, so more `--trials` or more `--grains` will turn up jams at somewhat
wider necks. `pour` runs a single pour, which can be any trial of a sweep, or a very large one:

    $ tmp/hourglass pour --neck 3.5 --trial 2
    $ tmp/hourglass pour --neck 5 --grains 1000000 --steps 48 --timing

Both take `--grains`, `--friction` and `--seed`, and `--help` after either lists the rest.

On a 4-core Xeon, the default sweep of 90 pours takes about 2 seconds. The million grains above take
about 4, of which 1.5 go on laying the sand. A step runs on one core, and costs about 60 ns a grain
from ten thousand grains to 16 million. Memory is about 200 bytes a grain.

## The model
- **Grains** are discs from 0.85 to 1.15 wide, which move and spin. They start as a random packed bed.
- **The glass** is two triangular bulbs, sized to hold the sand, whose sides slope at 60 degrees.
- **A contact,** with a grain or with the glass, is a damped spring that pushes, and a second spring
  that resists sliding up to Coulomb's limit. Grains rebound at about half speed.
- **A jam** is sand above the neck, with none getting through for 15 times √(grain width / gravity).
  That's 0.15 seconds for grains of 1 mm.
- **The grid** (src/grid.stet) hashes each grain's cell and counting-sorts the grains at every step.
  Each grain is then tested against two short runs of memory, eight grains at a time.

## What's proved, and what's tested
Proved:
- A step allocates nothing.
- No pour runs forever, and one without `--steps` ends as jammed or drained, unless a check below stops it.
- A pour is called drained exactly when its count of grains above the neck is zero. The counting is
  only tested.
- The jam rule says jammed only when that count is above zero, and has gone the whole wait without a
  new low. The wait's length, and that a pour follows the rule, are only tested.
- The search behind a sweep's last line finds the last row with a jam. Adding up the rows and printing
  them are only tested.

Only tested:
- Sorting never loses or duplicates a grain.
- The grid finds exactly the pairs that checking every pair does, each once, including when cells
  share a bucket.
- The same seed gives the same report, on one core or several.
- Steps agree with a plain version, and with the textbook on falling, skidding and rolling.
- Sand stays in the glass and never has more energy than it began with, and an arch that's called a
  jam stays up.
- Step time grows in line with the number of grains.

Checked at run time, where a failure would be a bug and stops the program: the sand fits in its bulb,
positions stay finite, and there's room for every contact.
