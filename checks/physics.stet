// Checks rules 2, 4, 5 and 10 of NOTES.md on pours that are too large for a plain test, in which
// grains fall far and fast, and press hard on each other.
import parallel
import /src/glass { Glass }
import /src/grain { Grain, Spread }
import /src/neck { Neck }
import /src/pour { Pour }
import /src/setup { Friction, GrainCount, Setup }

data Case {
  grains: GrainCount,
  neck: Neck,
  friction: Friction,
  trial: Int = 1,
  spread: Spread = 15,
}

// At each spread, grains fall at least this fast somewhere, and this many of the pours jam.
const least_top_speed: F32 = 25.0
const least_jams = 20

// No two grains touch from farther apart than this, at any spread.
const farthest = 1.45

fn cases() -> List<Case> {
  var all: List<Case> = [
    Case { grains: 9000, neck: 60, friction: 0.5 },  // These five are in parts.
    Case { grains: 9000, neck: 500, friction: 0.5 },
    Case { grains: 9000, neck: 1500, friction: 0.5 },
    Case { grains: 9000, neck: 60, friction: 0 },
    Case { grains: 9000, neck: 2.5, friction: 0.5 },
    Case { grains: 1000, neck: 12, friction: 0 },
    Case { grains: 1000, neck: 100, friction: 100 },
    Case { grains: 1000, neck: 4, friction: 2 },
    Case { grains: 1000, neck: 1.5, friction: 0 },
  ]

  necks: List<Neck> = [1.1, 2, 3, 3.5]
  frictions: List<Friction> = [0, 0.1, 0.5, 100]
  for neck in necks {
    for friction in frictions {
      for trial in 1..=2 { all.push(Case { grains: 200, neck, friction, trial }) }
    }
  }

  all
}

// How far a grain's center is inside the nearest side, and inside the nearest end.
fn depths(glass: Glass, x: F64, y: F64) -> (F64, F64) {
  (outward, up) = (x.abs() - glass.half_neck, y.abs())
  (cos, sin) = (0.5, F64(0.75).sqrt())
  is_at_lip = outward * cos + up * sin < 0.0
  (if is_at_lip { outward.hypot(up) } else { up * cos - outward * sin }, glass.bulb_height - up)
}

// The energy of motion and of height, and that of the springs that push. It leaves out the sideways
// springs, which start empty, and stay so if there's no friction.
fn energy(glass: Glass, grains: [Grain]) -> F64 {
  stiffness = 250.0 * glass.bulb_height
  by_height = grains.sorted_by(grain => grain.y)
  var total = 0.0
  for i, a in by_height {
    (radius, rim) = (F64(a.radius), a.spin * a.radius)
    motion = (a.vx * a.vx + a.vy * a.vy) / 2.0 + rim * rim / 4.0
    total += 4.0 * radius * radius * (F64(motion) + a.y)

    (side, end) = depths(glass, a.x, a.y)
    var squeeze = max(radius - side, 0.0).powi(2) + max(radius - end, 0.0).powi(2)
    for b in by_height[i + 1..] {
      if b.y - a.y > farthest { break }
      if (b.x - a.x).abs() > farthest { continue }
      squeeze += max(radius + F64(b.radius) - (b.x - a.x).hypot(b.y - a.y), 0.0).powi(2)
    }

    total += stiffness * squeeze / 2.0
  }

  total
}

// This uses no grid.
fn touching_pairs(grains: [Grain]) -> Int {
  by_x = grains.sorted_by(grain => grain.x)
  var count = 0
  for i, a in by_x {
    for b in by_x[i + 1..] {
      (dx, dy, reach) = (b.x - a.x, b.y - a.y, F64(a.radius) + F64(b.radius))
      if dx > farthest { break }
      count += Int(dx * dx + dy * dy < reach * reach)
    }
  }

  count
}

fn speed(grain: Grain) -> F32 { grain.vx.hypot(grain.vy) }

data Outcome { top_speed: F32, is_jammed: Bool }

fn check(case: Case) -> Outcome {
  setup = Setup { grains: case.grains, spread: case.spread, friction: case.friction, seed: 1 }
  var pour = Pour.new(setup, case.neck, case.trial)
  glass = pour.sand.scene.glass
  start = pour.sand.grains.list()
  radii = start.map(grain => grain.radius).sorted()
  is_in_spread = radii.all(radius => (200.0 * F64(radius) - 100.0).abs() <= F64(case.spread))
  must(is_in_spread, case, "every grain is within the spread")

  // This is the energy to lift each grain by a thousandth of its width.
  slack = 0.001 * F64(case.grains)
  var most_energy = energy(glass, start), top_speed = F32(0)
  while pour.verdict == :flowing {
    // A step counts the pairs that touch before it moves them.
    touching = touching_pairs(pour.sand.grains.list())
    pour.run(pour.steps + 1)
    must(pour.touching_pairs() == touching, case, "the grid finds as many pairs as touch")

    pour.run(pour.steps + 99)
    grains = pour.sand.grains.list()
    must(grains.map(grain => grain.radius).sorted() == radii, case, "every grain is kept")
    must(pour.above == grains.count(grain => grain.y > 0.0), case, "the count above is right")
    for grain in grains {
      (side, end) = depths(glass, grain.x, grain.y)
      must(min(side, end) > F64(grain.radius) / 2.0, case, "no grain sinks far into the glass")
      top_speed = max(top_speed, speed(grain))
    }

    now = energy(glass, grains)
    must(now <= most_energy + slack, case, "the sand gains no energy")
    if case.friction == 0 { most_energy = min(most_energy, now) }
  }

  if pour.verdict == :jammed { check_jam(case, pour) }
  Outcome { top_speed, is_jammed: pour.verdict == :jammed }
}

// The sand has to be at rest when a jam is called. For twice the usual wait after that, it has to
// stay up, though it may tremble a little.
fn check_jam(case: Case, pour: Pour) {
  var sand = copy pour.sand
  must(is_slower(sand.grains.list(), 0.01), case, "sand that's still shifting isn't called jammed")
  for _ in 0..(30.0 / sand.scene.material.time_step).to_int_clamped() {
    if sand.is_in_parts() { sand.step_in_parts() } else { sand.step_whole() }
    must(sand.above >= pour.above, case, "a jam stays up")
  }

  must(is_slower(sand.grains.list(), 0.02), case, "jammed sand stays at rest")
}

// Only the grains above the neck count.
fn is_slower(grains: [Grain], limit: F32) -> Bool {
  grains.all(grain => grain.y <= 0.0 or speed(grain) < limit)
}

fn must(holds: Bool, case: Case, rule: Str) {
  if not holds { panic("{case} breaks the rule that {rule}") }
}

// Returns false if the pours were too gentle to show much.
fn check_all(spread: Spread) -> Bool {
  outcomes = parallel.map(cases(), case => check(Case { ..case, spread }))
  top_speed = outcomes.map(outcome => outcome.top_speed).max() else 0.0
  jams = outcomes.count(outcome => outcome.is_jammed)
  Console.print(
    "spread {spread}%: {outcomes.size} pours, {jams} jams, and a top speed of {top_speed.to_fixed(1)}"
  )
  top_speed >= least_top_speed and jams >= least_jams
}

fn main() -> u8 { u8(not (check_all(15) and check_all(0) and check_all(40))) }
