// The sand in a glass, and the step that moves it on.
import ./contact { Material }
import ./glass { Glass, Touch, Wall }
import ./grain { Grain }
import ./grains { Grains, average_radius }
import ./motion { Load, move_grains }
import ./grid { Grid, Pair, spare_pairs }
import ./shear_log { ShearLog }

// Discs in a plane have fewer than three contacts for each disc, unless they're badly squashed.
const max_pairs_per_grain = 4

const batch_size = 64

// One step's contacts. In `on_walls`, a pair's `second` is a Wall.
type Shears { between_grains: ShearLog, on_walls: ShearLog }

pub type Sand {
  // Their order changes at each step.
  pub readonly grains: Grains,
  pub readonly glass: Glass,
  pub readonly material: Material,
  pub readonly touching_pairs: Size = 0,
  // The number of grains whose centers are above the neck.
  pub readonly above: Size,
  // For each grain, the bucket of the cell that it's in.
  buckets: List<u32>,
  // The last step's contacts, by index into `grains`.
  last: Shears,
  // The rest is scratch space for a step, by index into `sorted`.
  sorted: Grains,
  next: Shears,
  grid: Grid,
  pairs: List<Pair>,
  loads: List<Load>,
}

fn Shears.new(count: Size) -> Shears {
  Shears {
    between_grains: ShearLog.new(count, max_pairs_per_grain * count),
    on_walls: ShearLog.new(count, Wall.all.size * count),
  }
}

pub fn Sand.new(glass: Glass, laid: [Grain], friction: F32) -> Sand {
  count = laid.size
  grid = Grid.new(count)
  var grains = Grains.new(count), buckets = List.filled(grains.spins.size, u32(0))
  for i, grain in laid {
    grains.set(i, grain)
    buckets[i] = grid.hash.bucket_at(grain.x, grain.y)
  }

  Sand {
    loads: List.filled(buckets.size, [F32(0); 4]),
    grains,
    above: laid.count(grain => grain.y > 0.0),
    buckets,
    sorted: Grains.new(count),
    glass,
    material: Material.new(glass.bulb_height, friction),
    last: Shears.new(count),
    next: Shears.new(count),
    grid,
    pairs: List.filled(max_pairs_per_grain * count + spare_pairs, Pair { first: 0, second: 0 }),
  }
}

pub fn Sand.step(edit self) {
  claim never allocates

  @grid.sort(@grains, @buckets, edit @sorted)
  @loads.fill([0.0; 4])
  @press_on_each_other()
  @press_on_walls()
  swap(edit @grains, edit @sorted)
  @above = move_grains(
    edit @grains.centers,
    edit @grains.motions,
    edit @grains.spins,
    edit @buckets,
    @loads,
    @grains.size,
    @material.time_step,
    @grid.hash,
  )
  swap(edit @last, edit @next)
}

// Takes the pairs a batch at a time, so that the middle loop, which has the arithmetic, is
// vectorized.
simd fn Sand.press_on_each_other(edit self) {
  @touching_pairs = @grid.find_pairs(edit @pairs)
  @next.between_grains.clear()

  // Lanes that a short batch doesn't fill are worked out too, and ignored.
  var dx = zeros(), dy = zeros(), reach = zeros(), vx = zeros(), vy = zeros(), rims = zeros()
  var shears = zeros(), fx = zeros(), fy = zeros(), rubs = zeros()
  material = @material
  for start in 0..@touching_pairs by batch_size {
    batch = @pairs[start..min(start + batch_size, @touching_pairs)]
    for k, pair in batch {
      (from, to) = (@sorted.centers[pair.first], @sorted.centers[pair.second])
      (a, b) = (@sorted.motions[pair.first], @sorted.motions[pair.second])
      (dx[k], dy[k]) = (F32(to[0] - from[0]), F32(to[1] - from[1]))
      (vx[k], vy[k], rims[k]) = (b[0] - a[0], b[1] - a[1], a[2] + b[2])
      reach[k] = a[3] + b[3] + 2.0 * average_radius
      shears[k] = @last.shear_between(@grid.origins[pair.first], @grid.origins[pair.second])
    }

    for k in 0..batch_size {
      distance = (dx[k] * dx[k] + dy[k] * dy[k]).sqrt()
      touch = Touch { nx: dx[k] / distance, ny: dy[k] / distance, overlap: reach[k] - distance }
      (load, shear) = press(material, touch, vx[k], vy[k], rims[k], shears[k])
      (fx[k], fy[k], rubs[k], shears[k]) = (load[0], load[1], load[2], shear)
    }

    for k, pair in batch {
      add(edit @loads[pair.first], [fx[k], fy[k], rubs[k], 0.0])
      add(edit @loads[pair.second], [-fx[k], -fy[k], rubs[k], 0.0])
      @next.between_grains.add(pair, shears[k])
    }
  }
}

inline fn zeros() -> [F32; batch_size] { [0.0; batch_size] }

// The two may have been the other way round. A shear is the same seen from either side.
inline fn Shears.shear_between(self, a: u32, b: u32) -> F32 {
  @between_grains.find(Pair { first: a, second: b })
    else @between_grains.find(Pair { first: b, second: a })
    else 0.0
}

fn Sand.press_on_walls(edit self) {
  @next.on_walls.clear()
  for i in 0..@sorted.size {
    grain = @sorted.get(i)
    @glass.each_touch(grain, (wall, touch) => {
      second = u32(Int(wall))
      shear = @last.on_walls.find(Pair { first: @grid.origins[i], second }) else 0.0
      (load, next_shear) = press(@material, touch, -grain.vx, -grain.vy, grain.rim_speed(), shear)
      add(edit @loads[i], load)
      @next.on_walls.add(Pair { first: u32(i), second }, next_shear)
    })
  }
}

// Returns the load on a grain from one contact, and the contact's new shear. (vx, vy) is the other
// body's velocity less the grain's, and `rims` is the sum of their rim speeds. Sliding is measured
// along (-ny, nx), which is counterclockwise around the grain.
inline fn press(
  material: Material,
  touch: Touch,
  vx: F32,
  vy: F32,
  rims: F32,
  shear: F32,
) -> (Load, F32) {
  (nx, ny) = (touch.nx, touch.ny)
  force = material.force(touch.overlap, -(vx * nx + vy * ny), vy * nx - vx * ny - rims, shear)
  x = -(force.push * nx + force.rub * ny)
  y = force.rub * nx - force.push * ny
  ([x, y, force.rub, 0.0], force.shear)
}

inline fn add(edit load: Load, other: Load) {
  for k in 0..4 { load[k] += other[k] }
}
