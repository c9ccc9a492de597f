import random
import sim
import ./all_pairs_sand { AllPairsSand }
import ./exact_sand { ExactSand }
import ./grain { Grain }
import ./sample_beds { laid, laid_by }

const roomy = Glass { half_neck: 5.0, bulb_height: 20.0 }

fn Sand.step(edit self) {
  if @is_in_parts() { @step_in_parts() } else { @step_whole() }
}

fn Sand.run_for(edit self, time: F32) {
  for _ in 0..(time / @scene.material.time_step).round().to_int_clamped() { @step() }
}

fn after(time: F32, grains: [Grain], friction: F32, glass: Glass = roomy) -> List<Grain> {
  var sand = Sand.new(glass, grains, 15, friction)
  sand.run_for(time)
  sand.grains.list().sorted_by(grain => grain.x)
}

test "a lone grain falls freely" {
  grain = after(2.0, [Grain { x: 0.0, y: 1.0, radius: 0.45 }], 0.5)[0]
  expect grain.x == 0.0 and grain.y.is_near(-1.0, 0.01) and grain.vy.is_near(-2.0, 0.01)
}

test "two grains rebound at about half the speed" {
  grains = [
    Grain { x: -0.6, y: 0.0, radius: 0.5, vx: 1.0 },
    Grain { x: 0.6, y: 0.0, radius: 0.5, vx: -1.0 },
  ]
  [left, right] = after(0.5, grains, 0.5) else panic("there are two")
  expect 0.4 < right.vx < 0.6 and left.vx == -right.vx
}

test "a glancing collision keeps the momentum, and sets both grains spinning" {
  grains = [
    Grain { x: -0.6, y: 0.5, radius: 0.43, vx: 2.0 },
    Grain { x: 0.6, y: 0.0, radius: 0.57 },
  ]
  [a, b] = after(0.4, grains, 0.5) else panic("there are two")
  expect (a.mass() * a.vx + b.mass() * b.vx).is_near(grains[0].mass() * 2.0, 1e-4)
  expect b.vx > 0.5 and a.spin < -0.1 and b.spin < -0.1
}

test "the largest grains rebound from each other" {
  grains = [
    Grain { x: -0.01, y: 5.0, radius: 0.699, vx: 1.0 },
    Grain { x: 1.39, y: 5.0, radius: 0.699, vx: -1.0 },
  ]
  var sand = Sand.new(roomy, grains, 40, 0.5)
  sand.run_for(0.1)
  expect sand.grains.list().all(grain => 0.4 < grain.vx * F32(grain.x.sign()) < 0.7)
}

// These are the textbook results for a uniform disc.
test "a grain that skids along the bottom ends up rolling at two thirds of its speed" {
  grain = after(3.0, [Grain { x: 0.0, y: -19.5, radius: 0.5, vx: 1.5 }], 0.5)[0]
  expect grain.vx.is_near(1.0, 0.001) and grain.spin.is_near(-2.0, 0.002)
}

test "a grain on a side rolls down at two thirds of the rate at which it would slide" {
  (friction, share): (F32, F32) = each((0.0, 1.0), (1.0, 2.0 / 3.0))
  x = each(-10.0, 10.0)
  grain = after(2.0, [Grain { x, y: roomy.resting_height(x, 0.5), radius: 0.5 }], friction)[0]
  expect grain.vx.hypot(grain.vy).is_near(2.0 * share * F32(0.75).sqrt(), 0.01)
}

// Only static friction can hold this up. With none remembered between steps, it would creep apart.
test "a pyramid of three stands still with friction, and collapses without" {
  // It's moved across a cell, so that its grains are sorted in different orders.
  x = each(0.0, 0.4, 0.8)
  pyramid = [
    Grain { x: x - 0.505, y: -19.5, radius: 0.5 },
    Grain { x, y: -19.5 + F64(1.0 - 0.505 * 0.505).sqrt(), radius: 0.5 },
    Grain { x: x + 0.505, y: -19.5, radius: 0.5 },
  ]
  top = after(10.0, pyramid, 0.5)[1]
  expect top.y.is_near(pyramid[1].y, 0.002) and top.vy.abs() < 1e-5
  expect after(10.0, pyramid, 0.0)[1].y.is_near(-19.5, 0.01)
}

// Falling freely changes nothing between two grains, but carries them through other buckets.
test "a collision ends the same way however the sort reorders its grains" {
  for speed in 1..40 {
    spins = [F32(0), F32(-speed)].map(vy => {
      grains = [
        Grain { x: 0.04, y: 0.1, radius: 0.5, vx: 1.0, vy, spin: 0.5 },
        Grain { x: 1.04, y: 0.05, radius: 0.5, vy },
      ]
      after(0.1, grains, 0.5)[1].spin
    })

    expect spins[0] < -0.1 and spins[1].is_near(spins[0], 1e-3)
  }
}

// Leaves out what the springs hold, which is never negative, and is next to nothing at the start.
fn Sand.energy(self) -> F64 {
  var total = 0.0
  for grain in @grains.list() {
    rim_speed = grain.spin * grain.radius
    motion = (grain.vx * grain.vx + grain.vy * grain.vy) / 2.0 + rim_speed * rim_speed / 4.0
    total += F64(grain.mass()) * (F64(motion) + grain.y)
  }

  total
}

test "a pour keeps its grains, stays inside the glass and gains no energy" {
  set_time_limit(120s)
  (neck, friction): (F64, F32) = each((0.5, 0.5), (2.5, 0.0), (4.0, 0.5), (12.0, 2.0))
  (glass, spread) = (Glass.new(neck, 30), each(0, 15, 40))
  var sand = Sand.new(glass, laid(glass, 30, spread, 1), spread, friction)
  radii = sand.grains.list().map(grain => grain.radius).sorted()
  preloaded = 30.0 * 0.01
  most_energy = sand.energy() + preloaded

  for _ in 0..100 {
    sand.run_for(0.15)
    expect sand.grains.list().map(grain => grain.radius).sorted() == radii
    expect sand.energy() <= most_energy
    expect sand.grains.list()
      .all(grain => grain.x.abs() < glass.half_width(grain.y) and grain.y.abs() < glass.bulb_height)
  }
}

// The two round differently, and sand is chaotic, so they can only be compared for a short time.
test "steps agree with the model that checks all pairs, over several batches of pairs" {
  glass = Glass.new(4.0, 120)
  var rng = random.new(each(1..4))
  grains = laid_by(glass, 120, 15, edit rng)
    .map(grain => Grain { ..grain, vx: F32(rng.normal()), spin: F32(rng.normal()) })

  var sand = Sand.new(glass, grains, 15, 0.5), model = AllPairsSand { grains }
  for step in 0..40 {
    sand.step()
    model.step(glass, sand.scene.material)
    if step == 0 { expect sand.touching_pairs > 192 }
  }

  expected = model.grains.sorted_by(grain => grain.radius)
  for i, grain in sand.grains.list().sorted_by(grain => grain.radius) {
    expect grain.x.is_near(expected[i].x, 1e-5) and grain.y.is_near(expected[i].y, 1e-5)
    expect grain.vx.is_near(expected[i].vx, 1e-3) and grain.vy.is_near(expected[i].vy, 1e-3)
    expect grain.spin.is_near(expected[i].spin, 1e-3)
  }
}

fn expect_exact(
  glass: Glass,
  grains: [Grain],
  spread: Spread,
  friction: F32,
  steps: Int,
  parts: Size = 1,
) {
  var sand = Sand.in_parts(glass, grains, spread, friction, parts)
  var exact = ExactSand.new(glass, grains, spread, friction)
  for _ in 0..steps {
    sand.step()
    exact.step()
    expect sand.grains.list() == exact.grains() and sand.touching_pairs == exact.touching_pairs
    expect sand.above == exact.grains().count(grain => grain.y > 0.0)
  }
}

test "a real pour matches the exact model to the last bit" {
  set_time_limit(120s)
  (neck, count, steps) = each((6.0, 24, 1200), (2.5, 200, 100), (0.5, 1, 100), (1e6, 40, 300))
  (glass, spread) = (Glass.new(neck, count), each(0, 15, 40))
  expect_exact(glass, laid(glass, count, spread, 1), spread, 0.5, steps)
}

// A bed whose grains are thrown about, so that many change their cells and contacts at each step.
fn shaken(glass: Glass, count: Size, spread: Spread, seed: Int, speed: F32) -> List<Grain> {
  var rng = random.new(seed)
  laid_by(glass, count, spread, edit rng).map(grain => Grain {
    ..grain,
    vx: speed * F32(rng.normal()),
    vy: speed * F32(rng.normal()),
    spin: F32(rng.normal()),
  })
}

test "a shaken bed matches the exact model" (
  seed: Int,
  count: u8,
  neck: u8,
  speed: u8,
  friction: u8,
  spread: Spread,
) {
  set_time_limit(120s)
  glass = Glass.new(0.5 + F64(neck) / 8.0, count)
  grains = shaken(glass, count, spread, seed, F32(speed) / 16.0)
  expect_exact(glass, grains, spread, F32(friction) / 100.0, 12)
}

test "a shaken bed in parts matches the exact model" (
  seed: Int,
  count: u8,
  neck: u8,
  parts: u8,
  spread: Spread,
) {
  set_time_limit(120s)
  glass = Glass.new(0.5 + F64(neck), count)
  expect_exact(glass, shaken(glass, count, spread, seed, 12.0), spread, 0.5, 12, 2 + parts % 15)
}

test "a bed whose parts have several tiles matches the exact model" {
  set_time_limit(120s)
  (neck, parts) = each((5.0, 1), (5.0, 3), (200.0, 1), (200.0, 16), (300.0, 2), (1e6, 2))
  (glass, spread) = (Glass.new(neck, 2100), each(15, 40))
  expect_exact(glass, shaken(glass, 2100, spread, 1, 6.0), spread, 0.5, 20, parts)
}

test "a step allocates nothing, whole or in parts" {
  glass = Glass.new(4.0, 150)
  var sand = Sand.in_parts(glass, shaken(glass, 150, 15, 1, 12.0), 15, 0.5, each(1, 4))
  for _ in 0..10 { expect sim.bytes_allocated(() => sand.step()) == 0 }
}

test "a step allocates nothing in sand that's large enough to be put in parts" {
  set_time_limit(120s)
  glass = Glass.new(40.0, 2 * min_part_size)
  var sand = Sand.new(glass, shaken(glass, 2 * min_part_size, 15, 1, 12.0), 15, 0.5)
  expect sand.is_in_parts()
  for _ in 0..6 { expect sim.bytes_allocated(() => sand.step()) == 0 }
}

// The work of a search, which unlike its time is the same on every machine.
fn Sand.pairs_to_test(self) -> Int {
  var pairs = 0
  for i, bucket in @grains.buckets[..@grains.size] {
    near = @scene.grid.neighbors(bucket)
    pairs += near.own_end - (i + 1) + (near.above_end - near.above_start)
  }

  pairs
}

// A grain looks in four and a half buckets. By default each may have three full cells, of 1.4
// grains each, or in a bed that's less than nine grains deep, ten grains. A wider cell has more
// grains, and gets ten from a shallower bed.
fn most_tests_per_grain(glass: Glass, count: Size, spread: Spread) -> F64 {
  wider = F64(100 + spread) / 115.0
  if F64(count) * wider < 9.0 * 2.0 * glass.half_neck { 45.0 } else { 19.0 * wider * wider }
}

test "a grain is tested against only a few others, whatever the bed's size and shape" {
  set_time_limit(120s)
  (count, spread) = (each(1000, 8192, 30_000), each(0, 15, 40))

  // This goes from a heap to a single row.
  glass = Glass.new(F64(count).pow(F64(each(6..=17)) / 16.0), count)
  sand = Sand.new(glass, laid(glass, count, spread, 1), spread, 0.5)
  expect F64(sand.pairs_to_test()) <= most_tests_per_grain(glass, count, spread) * F64(count)
}
