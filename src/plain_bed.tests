// The plain version of laying the bed, which the real one has to match to the last bit.
import random
import ./glass { Glass }
import ./grain { Grain, Spread, max_radius, min_radius }

// Grains are pressed together by this much, which is about what the sand's weight will do.
const preload: F64 = 0.001

// Hollows are sought at this spacing, and then narrowed down by halving it this many times.
const scan_step: F64 = 0.25
const halvings = 9

// Each pass across the bulb fills the hollows up to a level that's this much above the last.
const level_step: F64 = 0.5

// This is less than any grain's width, so each grain in a column is above those laid before it.
const column_width: F64 = 0.5

data Disc { x: F64, y: F64, radius: F64 }

// Where a grain that's lowered at some x first meets something, and which way it would then roll.
data Landing { x: F64, y: F64, rolls_right: Bool }

type Bed { glass: Glass, spread: Spread, columns: List<List<Disc>> }

pub fn plain_lay(glass: Glass, count: Size, spread: Spread, edit rng: random.Rng) -> List<Grain> {
  var bed = Bed.new(glass, spread), grains = List<Grain>(), level = 0.0
  var radius = random_radius(spread, edit rng)
  if spread < 15 and count > 0 {
    first = bed.landing((2.0 * rng.float() - 1.0) * glass.half_neck, radius)
    bed.add(Disc { x: first.x, y: first.y, radius })
    grains.push(Grain { x: first.x, y: first.y, radius: F32(radius) })
    radius = random_radius(spread, edit rng)
  }

  while grains.size < count {
    level += level_step
    if level > glass.bulb_height - F64(max_radius(spread)) { panic("a bulb has room for its sand") }

    right_edge = glass.half_width(level)
    var left = bed.landing(-right_edge, radius)
    while grains.size < count and left.x < right_edge {
      right = bed.landing(left.x + scan_step, radius)
      if bed.hollow_between(left, right, radius, level) is some(hollow) {
        bed.add(Disc { x: hollow.x, y: hollow.y, radius })
        grains.push(Grain { x: hollow.x, y: hollow.y, radius: F32(radius) })
        radius = random_radius(spread, edit rng)
        left = bed.landing(hollow.x + scan_step, radius)
      } else {
        left = right
      }
    }
  }

  grains
}

fn random_radius(spread: Spread, edit rng: random.Rng) -> F64 {
  (smallest, largest) = (min_radius(spread), max_radius(spread))
  F64(smallest + F32(rng.float()) * (largest - smallest))
}

fn Bed.new(glass: Glass, spread: Spread) -> Bed {
  var bed = Bed { glass, spread, columns: [] }
  bed.columns.grow_to(2 * bed.column_of(0.0) + 2, [])
  bed
}

// The columns go far enough beyond the glass for all that a grain at its edge could reach.
fn Bed.column_of(self, x: F64) -> Int {
  left_edge = -@glass.half_width(@glass.bulb_height) - 2.0
  ((x - left_edge) / column_width).to_int() else panic("the glass has a finite width")
}

fn Bed.add(edit self, disc: Disc) { @columns[@column_of(disc.x)].push(disc) }

// The bottom of the hollow between two landings, if there's one and it's no higher than `level`.
fn Bed.hollow_between(self, left: Landing, right: Landing, radius: F64, level: F64) -> Landing? {
  if not left.rolls_right or right.rolls_right or min(left.y, right.y) > level { return none }

  var low = left, high = right
  for _ in 0..halvings {
    middle = @landing((low.x + high.x) / 2.0, radius)
    if middle.rolls_right { low = middle } else { high = middle }
  }

  bottom = if low.y < high.y { low } else { high }
  if bottom.y <= level { bottom } else { none }
}

fn Bed.landing(self, x: F64, radius: F64) -> Landing {
  pressed = radius - preload

  // On the plug a grain rolls left, so that the first row is packed.
  var landing = Landing { x, y: pressed, rolls_right: false }
  on_side = @glass.resting_height(x, pressed)
  if on_side > landing.y { landing = Landing { x, y: on_side, rolls_right: x < 0.0 } }

  farthest = pressed + F64(max_radius(@spread))
  for column in @columns[@column_of(x - farthest)..@column_of(x + farthest) + 1] {
    for disc in reverse column {
      if disc.y + farthest <= landing.y { break }
      (dx, reach) = (x - disc.x, pressed + disc.radius)
      if dx.abs() >= reach { continue }
      y = disc.y + (reach * reach - dx * dx).sqrt()
      if y > landing.y { landing = Landing { x, y, rolls_right: dx > 0.0 } }
    }
  }

  landing
}
