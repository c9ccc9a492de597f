// One pour: a glass is filled, its neck is opened, and the sand runs until it jams or drains.
import random
import ./bed
import ./flow { FlowWatch, Verdict, most_waits, verdict_on }
import ./glass { Glass }
import ./grains { Grains }
import ./hundredths { to_float }
import ./motion { above_neck }
import ./neck { Neck }
import ./sand { Sand, step_keeps_spread }
import ./setup { Setup }

// The flow has stopped once no grain has got through for this long. In that time a grain could fall
// over 100 times its width. Pauses from which the flow recovers seldom last half as long.
const jam_time: F64 = 15.0

// A grain that's slower than this is at rest. On an arch that gives way after a longer pause, some
// grain has been seen to keep moving at over twice this speed.
const rest_speed: F32 = 0.01

pub type Pour {
  pub readonly sand: Sand,
  watch: FlowWatch,
  pub readonly verdict: Verdict = :flowing,
  pub readonly above: Size,
  pub readonly steps: Int = 0,
}
  claim (@verdict == :drained) == (@above == 0)
  claim @sand.is_ready()
  // Every grain's width is within the spread, and the grid's cells are sized for the same one.
  claim @sand.grains.are_in_spread(@sand.spread())
  // The watch has seen every step's count, and the verdict is the jam rule's.
  claim @watch.counts.size == @steps + 1 and @watch.counts.last() == @above
  claim @watch.patience > 0
    and @verdict == verdict_on(@watch.counts, @watch.patience, is_still_above_neck(@sand.grains))
  // No pour, however large, takes more steps than the longest wait for each grain and one more.
  claim @steps + (if @verdict == :flowing { @watch.steps_left() + 1 } else { 0 })
    <= (@sand.grains.size + 1) * (most_waits * @watch.patience + 1)
  // From the first step on, the count is of the grains that are there.
  claim @steps == 0 or @above == above_neck(@sand.grains.centers[..@sand.grains.size])

// Each trial of a seed has its own bed.
pub fn Pour.new(setup: Setup, neck: Neck, trial: Int) -> Pour {
  claim result.sand.grains.size == setup.grains and result.sand.spread() == setup.spread
  claim result.steps == 0 and result.above == setup.grains

  glass = Glass.new(to_float(neck), setup.grains)
  var rng = random.stream(setup.seed, trial)
  pile = bed.lay(glass, setup.grains, setup.spread, edit rng)
  sand = Sand.new(glass, pile.laid(), setup.spread, F32(to_float(setup.friction)))
  patience = (jam_time / F64(sand.scene.material.time_step)).ceil().to_int(1, 1 << 40)
    else panic("a time step is a small positive number")
  Pour { sand, watch: FlowWatch.new(setup.grains, patience), above: setup.grains }
}

// Runs until there's a verdict, or until the pour has taken `max_steps`.
pub fn Pour.run(edit self, max_steps: Int? = none) {
  claim @is_over(max_steps, old @steps)
  claim @sand.grains.size == old @sand.grains.size
  claim @sand.spread() == (old self).sand.spread()

  if @sand.is_in_parts() {
    @run_by(max_steps, (edit sand) => sand.step_in_parts())
  } else {
    @run_whole(max_steps)
  }
}

// True if a run that began at step `first` has a verdict or is at its limit, and didn't step past
// that.
spec fn Pour.is_over(self, max_steps: Int?, first: Int) -> Bool {
  limit = max_steps else return @verdict != :flowing
  @steps <= max(first, limit) and (@verdict != :flowing or @steps >= limit)
}

// This is apart because the first two claims can't be proved through a parallel loop. A step in
// parts has them on each of its loops' passes, and on all the work between its loops.
fn Pour.run_whole(edit self, max_steps: Int?) {
  claim never allocates
  claim terminates
  claim @is_over(max_steps, old @steps) and @sand.grains.size == old @sand.grains.size
  claim @sand.spread() == (old self).sand.spread()

  @run_by(max_steps, (edit sand) => sand.step_whole())
}

inline fn Pour.run_by(edit self, max_steps: Int?, step: fn(edit Sand)) {
  while @verdict == :flowing {
    decreases if @verdict == :flowing { @watch.steps_left() + 1 } else { 0 }

    if max_steps is some(limit) and @steps >= limit { break }
    spec before = @sand.grains
    step(edit @sand)
    proof step_keeps_spread(@sand, before, @sand.spread())
    @steps += 1
    @above = @sand.above
    @verdict = @watch.observe(@above, () => is_at_rest(@sand.grains))
  }
}

// The speed is the jam rule's own and not `rest_speed`, so that a slip in that can't change both.
spec fn is_still_above_neck(grains: Grains) -> Bool {
  limit: F32 = 0.01
  grains.is_filled_out() and every i in 0..grains.size {
    (vx, vy) = (grains.motions[i].vx, grains.motions[i].vy)
    if grains.centers[i].y > 0.0 { vx * vx + vy * vy < limit * limit } else { true }
  }
}

fn is_at_rest(grains: Grains) -> Bool {
  claim if grains.is_filled_out() { result == is_still_above_neck(grains) }

  for i in 0..grains.size {
    grain = grains.get(i)
    is_slow = grain.vx * grain.vx + grain.vy * grain.vy < rest_speed * rest_speed
    if grain.y > 0.0 and not is_slow { return false }
  }

  true
}

// The number of grains that aren't above the neck.
pub fn Pour.through(self) -> Int { @sand.grains.size - @above }

pub fn Pour.touching_pairs(self) -> Size { @sand.touching_pairs }

// The time that all its steps cover, in the sand's own units.
pub fn Pour.time(self) -> F64 { F64(@steps) * F64(@sand.scene.material.time_step) }
