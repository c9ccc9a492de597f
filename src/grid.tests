import ./clouds { Spot, bucket_of, scatter, sort_into }
import ./grain { Grain }

fn expect_sorts(take grid: Grid, grains: [Grain]) {
  sorted = sort_into(edit grid, grains).list()

  // Each grain is there once, and is unchanged.
  expect grid.origins.sorted() == List.filled_by(grains.size, i => u32(i))
  expect sorted == grid.origins.map(origin => grains[origin])

  // The buckets' runs cover all of the grains, and each holds only its own.
  expect grid.starts[..grid.hash.bucket_count + 1].is_sorted()
  expect grid.starts[0] == 0 and grid.starts[grid.hash.bucket_count] == grains.size
  for i, grain in sorted {
    bucket = bucket_of(grid.hash, grain)
    expect grid.starts[bucket] <= i < grid.starts[bucket + 1]
  }
}

test "sorting keeps every grain once, with each bucket's together" (spots: List<Spot>) {
  grains = spots.map(spot => spot.grain())
  expect_sorts(Grid.new(grains.size), grains)
}

test "a grid that's used again keeps nothing from the last sort" (seed: Int, count: u8) {
  var grid = Grid.new(count)
  _ = sort_into(edit grid, scatter(seed, count, 3.0, 3.0))
  grains = scatter(seed, count, 60.0, 20.0)
  expect_sorts(grid, grains)
}

test "grains that share a cell stay in order" {
  grains = List.filled_by(40, i => Grain { x: 0.5, y: 0.5, radius: 0.5, spin: F32(i) })
  var grid = Grid.new(40)
  expect sort_into(edit grid, grains).list() == grains
}
