// The sand in a glass, and the step that moves it on.
import ./contact { Material }
import ./glass { Glass, Touch, Wall }
import ./grain { Grain }
import ./grid { Grid, Pair, spare_pairs }
import ./shear_log { ShearLog }

const gravity: F32 = 1.0

// Discs in a plane have fewer than three contacts for each disc, unless they're badly squashed.
const max_pairs_per_grain = 4

const batch_size = 64

// The sum of the forces on a grain. `rub` acts at its rim, and so turns it.
data Load { x: F32 = 0.0, y: F32 = 0.0, rub: F32 = 0.0 }

// One step's contacts. In `on_walls`, a pair's `second` is a Wall.
type Shears { between_grains: ShearLog, on_walls: ShearLog }

pub type Sand {
  // Their order changes at each step.
  pub readonly grains: List<Grain>,
  pub readonly glass: Glass,
  pub readonly material: Material,
  pub readonly touching_pairs: Size = 0,
  // The last step's contacts, by index into `grains`.
  last: Shears,
  // The rest is scratch space for a step, by index into the grid's grains.
  next: Shears,
  grid: Grid,
  pairs: List<Pair>,
  loads: List<Load>,
}

fn Shears.new(count: Size) -> Shears {
  Shears {
    between_grains: ShearLog.new(count, max_pairs_per_grain * count),
    on_walls: ShearLog.new(count, Wall.all.size * count),
  }
}

pub fn Sand.new(glass: Glass, take grains: List<Grain>, friction: F32) -> Sand {
  count = grains.size
  Sand {
    grains,
    glass,
    material: Material.new(glass.bulb_height, friction),
    last: Shears.new(count),
    next: Shears.new(count),
    grid: Grid.new(count),
    pairs: List.filled(max_pairs_per_grain * count + spare_pairs, Pair { first: 0, second: 0 }),
    loads: List.filled(count, Load {}),
  }
}

// The number of grains whose centers are above the neck.
pub fn Sand.count_above(self) -> Size { @grains.count(grain => grain.y > 0.0) }

pub fn Sand.step(edit self) {
  claim never allocates

  @grid.sort(@grains)
  @loads.fill(Load {})
  @press_on_each_other()
  @press_on_walls()
  @move_grains()
  swap(edit @last, edit @next)
}

// Takes the pairs a batch at a time, so that the middle loop, which has the arithmetic, is
// vectorized.
simd fn Sand.press_on_each_other(edit self) {
  @touching_pairs = @grid.find_pairs(edit @pairs)
  @next.between_grains.clear()

  // Lanes that a short batch doesn't fill are worked out too, and ignored.
  var dx = zeros(), dy = zeros(), reach = zeros(), vx = zeros(), vy = zeros(), rims = zeros()
  var shears = zeros(), fx = zeros(), fy = zeros(), rubs = zeros()
  material = @material
  for start in 0..@touching_pairs by batch_size {
    batch = @pairs[start..min(start + batch_size, @touching_pairs)]
    for k, pair in batch {
      (a, b) = (@grid.grains[pair.first], @grid.grains[pair.second])
      (dx[k], dy[k], reach[k]) = (F32(b.x - a.x), F32(b.y - a.y), a.radius + b.radius)
      (vx[k], vy[k], rims[k]) = (b.vx - a.vx, b.vy - a.vy, a.rim_speed() + b.rim_speed())
      shears[k] = @last.shear_between(@grid.origins[pair.first], @grid.origins[pair.second])
    }

    for k in 0..batch_size {
      distance = (dx[k] * dx[k] + dy[k] * dy[k]).sqrt()
      touch = Touch { nx: dx[k] / distance, ny: dy[k] / distance, overlap: reach[k] - distance }
      (load, shear) = press(material, touch, vx[k], vy[k], rims[k], shears[k])
      (fx[k], fy[k], rubs[k], shears[k]) = (load.x, load.y, load.rub, shear)
    }

    for k, pair in batch {
      @loads[pair.first].add(Load { x: fx[k], y: fy[k], rub: rubs[k] })
      @loads[pair.second].add(Load { x: -fx[k], y: -fy[k], rub: rubs[k] })
      @next.between_grains.add(pair, shears[k])
    }
  }
}

inline fn zeros() -> [F32; batch_size] { [0.0; batch_size] }

// The two may have been the other way round. A shear is the same seen from either side.
inline fn Shears.shear_between(self, a: u32, b: u32) -> F32 {
  @between_grains.find(Pair { first: a, second: b })
    else @between_grains.find(Pair { first: b, second: a })
    else 0.0
}

fn Sand.press_on_walls(edit self) {
  @next.on_walls.clear()
  for i, grain in @grid.grains {
    @glass.each_touch(grain, (wall, touch) => {
      second = u32(Int(wall))
      shear = @last.on_walls.find(Pair { first: @grid.origins[i], second }) else 0.0
      (load, next_shear) = press(@material, touch, -grain.vx, -grain.vy, grain.rim_speed(), shear)
      @loads[i].add(load)
      @next.on_walls.add(Pair { first: u32(i), second }, next_shear)
    })
  }
}

// This is the semi-implicit Euler method, which moves a grain at its new velocity.
fn Sand.move_grains(edit self) {
  dt = @material.time_step
  for i, grain in @grid.grains {
    load = @loads[i]
    kick = dt / grain.mass()
    vx = grain.vx + kick * load.x
    vy = grain.vy + kick * load.y - dt * gravity
    @grains[i] = Grain {
      x: grain.x + F64(dt * vx),
      y: grain.y + F64(dt * vy),
      radius: grain.radius,
      vx,
      vy,
      spin: grain.spin + 2.0 * kick * load.rub / grain.radius,
    }
  }
}

// Returns the load on a grain from one contact, and the contact's new shear. (vx, vy) is the other
// body's velocity less the grain's, and `rims` is the sum of their rim speeds. Sliding is measured
// along (-ny, nx), which is counterclockwise around the grain.
inline fn press(
  material: Material,
  touch: Touch,
  vx: F32,
  vy: F32,
  rims: F32,
  shear: F32,
) -> (Load, F32) {
  (nx, ny) = (touch.nx, touch.ny)
  force = material.force(touch.overlap, -(vx * nx + vy * ny), vy * nx - vx * ny - rims, shear)
  x = -(force.push * nx + force.rub * ny)
  y = force.rub * nx - force.push * ny
  (Load { x, y, rub: force.rub }, force.shear)
}

fn Load.add(edit self, other: Load) {
  @x += other.x
  @y += other.y
  @rub += other.rub
}
