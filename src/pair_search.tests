import ./cell_hash { CellHash }
import ./clouds { Spot, bucket_of, scatter }
import ./contact { Material }
import ./contacts { Upcoming }
import ./forces { Gathered, Load, press_pairs }
import ./grain { Grain, Spread, max_radius }

// The plain version. It calls nothing of the grid's or the grain's.
fn check_every_pair(grains: [Grain]) -> List<(Int, Int)> {
  var touching = List<(Int, Int)>()
  for i, a in grains {
    for j in i + 1..grains.size {
      b = grains[j]
      distance_squared = (a.x - b.x) * (a.x - b.x) + (a.y - b.y) * (a.y - b.y)
      radii = F64(a.radius) + F64(b.radius)
      if distance_squared < radii * radii { touching.push((i, j)) }
    }
  }

  touching
}

// The pairs that the search finds and the forces take as touching, as indexes into `grains`, in the
// plain version's order. Repeats are kept.
fn ask_grid(grains: [Grain], spread: Spread) -> List<(Int, Int)> {
  // Each grain's index is kept in its spin.
  numbered = List.filled_by(grains.size, i => Grain { ..grains[i], spin: F32(i) })
  (grid, sorted) = Grid.new(numbered, spread)
  var search = PairSearch.new()
  var found = Contacts.new(grains.size * grains.size + slots * lanes)
  for from in 0..grains.size by tile_size {
    search.find_pairs(grid, sorted.view(), from, min(from + tile_size, grains.size), edit found)
  }

  expect found.firsts[..found.count].is_sorted()

  var touching = List<(Int, Int)>()
  for k in 0..found.count {
    (i, j) = (found.firsts[k], found.seconds[k])
    if sorted.get(i).touches(sorted.get(j)) {
      (a, b) = (sorted.spins[i].to_int_clamped(), sorted.spins[j].to_int_clamped())
      touching.push((min(a, b), max(a, b)))
    }
  }

  var gathered = Gathered.new(), forces = List.filled(found.count + lanes, Load {})
  nothing = Contacts.new(0)
  material = Material.new(20.0, 0.5)
  expect press_pairs(sorted.view(), material, edit found, edit gathered, edit forces, Upcoming {
    list: nothing,
    from: 0,
  }) == touching.size

  touching.sorted()
}

test "the grid finds the pairs that checking every pair does" (spots: List<Spot>, spread: Spread) {
  grains = spots.map(spot => spot.grain(spread))
  expect ask_grid(grains, spread) == check_every_pair(grains)
}

table Cloud | width: F64 | height: F64 {
  crushed   | 1.5        | 1.5
  dense     | 12.0       | 12.0
  sparse    | 50.0       | 50.0
  row       | 200.0      | 1.5
  column    | 1.5        | 200.0
}

test "the grid finds just the touching pairs in clouds of every shape" (
  seed: Int,
  count: u8,
  cloud: Cloud,
  spread: Spread,
) {
  grains = scatter(seed, count, cloud.width, cloud.height, spread)
  expect ask_grid(grains, spread) == check_every_pair(grains)
}

// Moving the clump through a whole patch puts it in every bucket, including those that wrap around.
test "the grid finds just the touching pairs wherever two clumps share their buckets" {
  spread = each(0, 15, 40)
  hash = CellHash.new(each(16, 32, 64), sand_width: 3.0, spread: spread)
  cell_width = 1.0 / hash.cells_per_unit
  clump = scatter(1, hash.bucket_count / 2, 3.0, 3.0, spread)
  for shift in 0..hash.bucket_count {
    near = clump.map(grain => Grain { ..grain, x: grain.x + F64(shift) * cell_width })
    far = near.map(grain => Grain { ..grain, y: grain.y - F64(hash.bucket_count) * cell_width })
    expect near.map(grain => bucket_of(hash, grain)) == far.map(grain => bucket_of(hash, grain))
    expect ask_grid(near + far, spread) == check_every_pair(near + far)
  }
}

test "the largest grains are found when they barely touch, across any edge of a cell" {
  spread = each(0, 15, 16, 40)
  radius = max_radius(spread)
  edge = F64(each(-1_000_000, -1, 0, 1, 1_000_000)) / CellHash.new(2, 0.0, spread).cells_per_unit
  at = edge + each(-1e-9, 0.0, 1e-9)
  (right, up) = each((1.0, 0.0), (-1.0, 0.0), (0.0, 1.0), (0.0, -1.0), (0.6, 0.8), (-0.6, 0.8))
  gap = each(-1e-8, 1e-8)
  distance = 2.0 * F64(radius) + gap
  grains = [
    Grain { x: at, y: at, radius },
    Grain { x: at + right * distance, y: at + up * distance, radius },
  ]
  expect ask_grid(grains, spread).size == Int(gap < 0.0)
}

test "the grid finds just the touching pairs over several tiles, near the origin or far from it" {
  set_time_limit(120s)
  (width, height) = each((32.0, 32.0), (900.0, 1.5), (1.5, 900.0), (11.0, 11.0), (150.0, 150.0))
  (far, spread) = (each(0.0, 5e5), each(15, 40))
  grains = scatter(1, 1100, width, height, spread).map(grain => Grain { ..grain, x: grain.x + far })
  expect ask_grid(grains, spread) == check_every_pair(grains)
}

test "the grid finds just the touching pairs when a tile has too many neighbors to trace" {
  set_time_limit(120s)
  spread = 15
  lone = scatter(1, tile_size, 2.0, 0.5, spread)
    .map(grain => Grain { ..grain, x: grain.x + 9.0, y: 0.8 })
  crowd = scatter(2, max_outlines, 3.0, 0.5, spread)
    .map(grain => Grain { ..grain, x: grain.x + 9.0, y: grain.y + 1.9 })
  expect ask_grid(lone + crowd, spread) == check_every_pair(lone + crowd)
}
