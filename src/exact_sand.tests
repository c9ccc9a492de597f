// A slow model of the step, which the real one has to match to the last bit. It checks that the
// vector code and the division into parts change no answer.
//
// Sand is chaotic, so the order in which a grain's forces are added up decides how a pour ends.
// That order is spelled out here, and it follows the grid's. For a model that has no grid, see
// all_pairs_sand.tests. This shares only the contact model and the glass with the real step.
import ./contact { Material }
import ./glass { Glass, Touch }
import ./grain { Grain, Spread, max_radius }
import ./plain_glass { each_touch }

data Load { x: F32 = 0.0, y: F32 = 0.0, rub: F32 = 0.0 }

// A grain keeps its name when it's sorted.
data Named { name: Int, grain: Grain, load: Load = Load {} }

pub type ExactSand {
  glass: Glass,
  material: Material,
  cells_per_unit: F64,
  bucket_count: Int,
  stride: Int,
  named: List<Named>,
  // By the two names, lower first. A wall has a negative name.
  shears: Map<(Int, Int), F32> = Map(),
  pub readonly touching_pairs: Int = 0,
}

pub fn ExactSand.new(glass: Glass, grains: [Grain], spread: Spread, friction: F32) -> ExactSand {
  cells_per_unit = 1.0 / (2.001 * F64(max_radius(spread)))
  var bucket_count = 16
  while bucket_count < grains.size { bucket_count *= 2 }
  xs = grains.map(grain => grain.x)
  columns = (((xs.max() else 0.0) - (xs.min() else 0.0)) * cells_per_unit).to_int_clamped()
  is_shallow = 2 * bucket_count.isqrt() < columns and 10 * columns <= grains.size
  ExactSand {
    glass,
    material: Material.new(glass.bulb_height, friction),
    cells_per_unit,
    bucket_count,
    stride: (if is_shallow { columns } else { bucket_count.isqrt() }) | 1,
    named: List.filled_by(grains.size, name => Named { name, grain: grains[name] }),
  }
}

pub fn ExactSand.grains(self) -> List<Grain> { @named.map(named => named.grain) }

fn ExactSand.bucket_of(self, grain: Grain) -> Int {
  column = (grain.x * @cells_per_unit).floor().to_int_clamped()
  row = (grain.y * @cells_per_unit).floor().to_int_clamped()
  (column + row * @stride).floor_mod(@bucket_count)
}

pub fn ExactSand.step(edit self) {
  var named = @named.sorted_by(one => @bucket_of(one.grain)), shears = Map<(Int, Int), F32>()
  buckets = named.map(one => @bucket_of(one.grain))

  // Each pair is taken in the turn of the grain whose bucket is behind the other's.
  for i in 0..named.size {
    for offset in 1..named.size {
      j = (i + offset) % named.size
      ahead = buckets[j] - buckets[i] + if j < i { @bucket_count } else { 0 }
      if ahead > @stride + 1 { break }

      (a, b) = (named[i].grain, named[j].grain)
      (dx, dy, reach) = (b.x - a.x, b.y - a.y, F64(a.radius) + F64(b.radius))
      if dx * dx + dy * dy >= reach * reach { continue }

      distance = (F32(dx) * F32(dx) + F32(dy) * F32(dy)).sqrt()
      overlap = a.radius + b.radius - distance
      touch = Touch { nx: F32(dx) / distance, ny: F32(dy) / distance, overlap }
      load = @press(a, b, touch, named[i].name, named[j].name, edit shears)
      named[i].load.add(load)
      named[j].load.add(Load { x: -load.x, y: -load.y, rub: load.rub })
    }
  }

  @touching_pairs = shears.size
  fixed = Grain { x: 0.0, y: 0.0, radius: 0.0 }
  for edit one in named {
    (grain, name) = (one.grain, one.name)
    each_touch(@glass, grain, (wall, touch) => {
      one.load.add(@press(grain, fixed, touch, name, -1 - Int(wall), edit shears))
    })

    one = Named { name, grain: moved(grain, one.load, @material.time_step) }
  }

  @named = named
  @shears = shears
}

fn ExactSand.press(
  self,
  a: Grain,
  b: Grain,
  touch: Touch,
  a_name: Int,
  b_name: Int,
  edit shears: Map<(Int, Int), F32>,
) -> Load {
  (nx, ny, vx, vy) = (touch.nx, touch.ny, b.vx - a.vx, b.vy - a.vy)
  sliding = vy * nx - vx * ny - (a.spin * a.radius + b.spin * b.radius)
  key = (min(a_name, b_name), max(a_name, b_name))
  force = @material.force(touch.overlap, -(vx * nx + vy * ny), sliding, @shears.get(key) else 0.0)
  shears[key] = force.shear
  Load {
    x: -(force.push * nx + force.rub * ny),
    y: force.rub * nx - force.push * ny,
    rub: force.rub,
  }
}

fn Load.add(edit self, other: Load) {
  self = Load { x: @x + other.x, y: @y + other.y, rub: @rub + other.rub }
}

fn moved(grain: Grain, load: Load, dt: F32) -> Grain {
  kick = dt / (4.0 * grain.radius * grain.radius)
  (vx, vy) = (grain.vx + kick * load.x, grain.vy + kick * load.y - dt)
  spin = grain.spin + 2.0 * kick * load.rub / grain.radius
  Grain { x: grain.x + F64(dt * vx), y: grain.y + F64(dt * vy), radius: grain.radius, vx, vy, spin }
}
