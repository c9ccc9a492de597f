// The sand in a glass, and the step that moves it on.
import ./contact { Force, Material }
import ./glass { Glass, Touch, Wall }
import ./grain { Grain }
import ./grid { Grid, Pair }
import ./shear_log { ShearLog }

const gravity: F32 = 1.0

// Discs in a plane have fewer than three contacts for each disc, unless they're badly squashed.
const max_pairs_per_grain = 4

// The sum of the forces on a grain. `rub` acts at its rim, and so turns it.
data Load { x: F32 = 0.0, y: F32 = 0.0, rub: F32 = 0.0 }

// One step's contacts. In `on_walls`, a pair's `second` is a Wall.
type Shears { between_grains: ShearLog, on_walls: ShearLog }

pub type Sand {
  // Their order changes at each step.
  pub readonly grains: List<Grain>,
  pub readonly glass: Glass,
  pub readonly material: Material,
  pub readonly touching_pairs: Size = 0,
  // The last step's contacts, by index into `grains`.
  last: Shears,
  // The rest is scratch space for a step, by index into the grid's grains.
  next: Shears,
  grid: Grid,
  pairs: List<Pair>,
  loads: List<Load>,
}

fn Shears.new(count: Size) -> Shears {
  Shears {
    between_grains: ShearLog.new(count, max_pairs_per_grain * count),
    on_walls: ShearLog.new(count, Wall.all.size * count),
  }
}

pub fn Sand.new(glass: Glass, take grains: List<Grain>, friction: F32) -> Sand {
  count = grains.size
  Sand {
    grains,
    glass,
    material: Material.new(glass.bulb_height, friction),
    last: Shears.new(count),
    next: Shears.new(count),
    grid: Grid.new(count),
    pairs: List.filled(max_pairs_per_grain * count + 1, Pair { first: 0, second: 0 }),
    loads: List.filled(count, Load {}),
  }
}

// The number of grains whose centers are above the neck.
pub fn Sand.count_above(self) -> Size { @grains.count(grain => grain.y > 0.0) }

pub fn Sand.step(edit self) {
  claim never allocates

  @grid.sort(@grains)
  @loads.fill(Load {})
  @press_on_each_other()
  @press_on_walls()
  @move_grains()
  swap(edit @last, edit @next)
}

fn Sand.press_on_each_other(edit self) {
  @touching_pairs = @grid.find_pairs(edit @pairs)
  @next.between_grains.clear()
  for pair in @pairs[..@touching_pairs] {
    (a, b) = (@grid.grains[pair.first], @grid.grains[pair.second])

    // The two may have been the other way round. A shear is the same seen from either side.
    (was_a, was_b) = (@grid.origins[pair.first], @grid.origins[pair.second])
    shear = @last.between_grains.find(Pair { first: was_a, second: was_b })
      else @last.between_grains.find(Pair { first: was_b, second: was_a })
      else 0.0

    touch = touch_between(a, b)
    force = force_between(@material, touch, a, b, shear)
    @loads[pair.first].add(force, touch.nx, touch.ny)
    @loads[pair.second].add(force, -touch.nx, -touch.ny)
    @next.between_grains.add(pair, force.shear)
  }
}

fn Sand.press_on_walls(edit self) {
  still = Grain { x: 0.0, y: 0.0, radius: 0.0 }
  @next.on_walls.clear()
  for i, grain in @grid.grains {
    @glass.each_touch(grain, (wall, touch) => {
      second = u32(Int(wall))
      shear = @last.on_walls.find(Pair { first: @grid.origins[i], second }) else 0.0
      force = force_between(@material, touch, grain, still, shear)
      @loads[i].add(force, touch.nx, touch.ny)
      @next.on_walls.add(Pair { first: u32(i), second }, force.shear)
    })
  }
}

// This is the semi-implicit Euler method, which moves a grain at its new velocity.
fn Sand.move_grains(edit self) {
  dt = @material.time_step
  for i, grain in @grid.grains {
    load = @loads[i]
    kick = dt / grain.mass()
    vx = grain.vx + kick * load.x
    vy = grain.vy + kick * load.y - dt * gravity
    @grains[i] = Grain {
      x: grain.x + F64(dt * vx),
      y: grain.y + F64(dt * vy),
      radius: grain.radius,
      vx,
      vy,
      spin: grain.spin + 2.0 * kick * load.rub / grain.radius,
    }
  }
}

fn touch_between(a: Grain, b: Grain) -> Touch {
  (dx, dy) = (F32(b.x - a.x), F32(b.y - a.y))
  distance = (dx * dx + dy * dy).sqrt()
  Touch { nx: dx / distance, ny: dy / distance, overlap: a.radius + b.radius - distance }
}

// The force on `a`. Sliding is measured along (-ny, nx), which is counterclockwise around `a`.
fn force_between(material: Material, touch: Touch, a: Grain, b: Grain, shear: F32) -> Force {
  (vx, vy) = (b.vx - a.vx, b.vy - a.vy)
  closing = -(vx * touch.nx + vy * touch.ny)
  sliding = vy * touch.nx - vx * touch.ny - a.spin * a.radius - b.spin * b.radius
  material.force(touch.overlap, closing, sliding, shear)
}

// (nx, ny) points from this grain toward what it touches.
fn Load.add(edit self, force: Force, nx: F32, ny: F32) {
  @x -= force.push * nx + force.rub * ny
  @y -= force.push * ny - force.rub * nx
  @rub += force.rub
}
