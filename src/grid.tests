import random
import ./cell_hash { cells_per_unit }
import ./grain { Grain, max_radius, min_radius }

// A grain on a fine lattice around the origin. The lattice is several times wider than a small
// grid's patch of buckets, so different cells often share one.
data Spot { column: i8, row: i8, is_large: Bool }

fn Spot.grain(self) -> Grain {
  radius = if @is_large { max_radius } else { min_radius }
  Grain { x: F64(@column) / 16.0, y: F64(@row) / 16.0, radius }
}

// Scatters grains of every size over a rectangle that's centered on the origin.
fn scatter(seed: Int, count: Size, width: F64, height: F64) -> List<Grain> {
  var rng = random.new(seed)
  List.filled_by(count, _ => Grain {
    x: (rng.float() - 0.5) * width,
    y: (rng.float() - 0.5) * height,
    radius: min_radius + F32(rng.float()) * (max_radius - min_radius),
    vx: F32(rng.normal()),
    vy: F32(rng.normal()),
    spin: F32(rng.normal()),
  })
}

fn bucket_of(hash: CellHash, grain: Grain) -> u32 { hash.bucket_at(grain.x, grain.y) }

fn Grid.sorted(edit self, grains: [Grain]) -> List<Grain> {
  var unsorted = Grains.new(grains.size), sorted = Grains.new(grains.size)
  for i, grain in grains { unsorted.set(i, grain) }
  @sort(unsorted, grains.map(grain => bucket_of(@hash, grain)), edit sorted)
  sorted.list()
}

fn expect_sorts(take grid: Grid, grains: [Grain]) {
  sorted = grid.sorted(grains)

  // Each grain is there once, and is unchanged.
  expect grid.origins.sorted() == List.filled_by(grains.size, i => u32(i))
  expect sorted == grid.origins.map(origin => grains[origin])

  // The buckets' runs cover all of the grains, and each holds only its own.
  expect grid.starts.is_sorted()
  expect grid.starts[0] == 0 and grid.starts[grid.hash.bucket_count] == grains.size
  for i, grain in sorted {
    bucket = bucket_of(grid.hash, grain)
    expect grid.starts[bucket] <= i < grid.starts[bucket + 1]
  }
}

test "sorting keeps every grain once, with each bucket's together" (spots: List<Spot>) {
  grains = spots.map(spot => spot.grain())
  expect_sorts(Grid.new(grains.size), grains)
}

test "a grid that's used again keeps nothing from the last sort" (seed: Int, count: u8) {
  var grid = Grid.new(count)
  _ = grid.sorted(scatter(seed, count, 3.0, 3.0))
  grains = scatter(seed, count, 60.0, 20.0)
  expect_sorts(grid, grains)
}

test "grains that share a cell stay in order" {
  grains = List.filled_by(40, i => Grain { x: 0.5, y: 0.5, radius: 0.5, spin: F32(i) })
  var grid = Grid.new(40)
  expect grid.sorted(grains) == grains
}

// The plain version. It calls nothing of the grid's or the grain's.
fn check_every_pair(grains: [Grain]) -> List<(Int, Int)> {
  var touching = List<(Int, Int)>()
  for i, a in grains {
    for j in i + 1..grains.size {
      b = grains[j]
      distance_squared = (a.x - b.x) * (a.x - b.x) + (a.y - b.y) * (a.y - b.y)
      radii = F64(a.radius) + F64(b.radius)
      if distance_squared < radii * radii { touching.push((i, j)) }
    }
  }

  touching
}

// The grid's pairs, as indexes into `grains`, in the plain version's order. Repeats are kept.
fn ask_grid(grains: [Grain]) -> List<(Int, Int)> {
  var grid = Grid.new(grains.size)
  _ = grid.sorted(grains)
  var pairs = List.filled(grains.size * grains.size + spare_pairs, Pair { first: 0, second: 0 })
  pairs.truncate(grid.find_pairs(edit pairs))
  expect pairs.map(pair => pair.first).is_sorted()

  pairs
    .map(pair => {
      (a, b) = (Int(grid.origins[pair.first]), Int(grid.origins[pair.second]))
      (min(a, b), max(a, b))
    })
    .sorted()
}

test "the grid finds the pairs that checking every pair does" (spots: List<Spot>) {
  grains = spots.map(spot => spot.grain())
  expect ask_grid(grains) == check_every_pair(grains)
}

table Cloud | width: F64 | height: F64 {
  crushed   | 1.5        | 1.5
  dense     | 12.0       | 12.0
  sparse    | 50.0       | 50.0
  row       | 200.0      | 1.5
  column    | 1.5        | 200.0
}

test "it does so in clouds of every shape" (seed: Int, count: u8, cloud: Cloud) {
  grains = scatter(seed, count, cloud.width, cloud.height)
  expect ask_grid(grains) == check_every_pair(grains)
}

// Moving the clump through a whole patch puts it in every bucket, including those that wrap around.
test "it does so wherever a clump is, when another shares its buckets" {
  hash = CellHash.new(each(16, 32, 64))
  cell_width = 1.0 / cells_per_unit
  clump = scatter(1, hash.bucket_count / 2, 3.0, 3.0)
  for shift in 0..hash.bucket_count {
    near = clump.map(grain => Grain { ..grain, x: grain.x + F64(shift) * cell_width })
    far = near.map(grain => Grain { ..grain, y: grain.y - F64(hash.bucket_count) * cell_width })
    expect near.map(grain => bucket_of(hash, grain)) == far.map(grain => bucket_of(hash, grain))
    expect ask_grid(near + far) == check_every_pair(near + far)
  }
}

test "the largest grains are found when they barely touch, across any edge of a cell" {
  edge = F64(each(-1_000_000, -1, 0, 1, 1_000_000)) / cells_per_unit
  at = edge + each(-1e-9, 0.0, 1e-9)
  (right, up) = each((1.0, 0.0), (-1.0, 0.0), (0.0, 1.0), (0.0, -1.0), (0.6, 0.8), (-0.6, 0.8))
  gap = each(-1e-8, 1e-8)
  distance = 2.0 * F64(max_radius) + gap
  grains = [
    Grain { x: at, y: at, radius: max_radius },
    Grain { x: at + right * distance, y: at + up * distance, radius: max_radius },
  ]
  expect ask_grid(grains).size == Int(gap < 0.0)
}
