import random
import ./clouds { Spot, bucket_of, scatter }
import ./grain { Grain }
import ./grains { Center }
import ./runs { Inbox }

fn expect_sorted(grid: Grid, grains: Grains, unsorted: [Grain]) {
  // Each grain is there once, is unchanged, and keeps its turn among those that share its bucket.
  expected = unsorted.sorted_by(grain => bucket_of(grid.hash, grain))
  expect grains.list() == expected

  // The buckets' runs cover all of the grains, and each holds only its own.
  lap = Int(grid.hash.bucket_count)
  expect grid.starts[..lap + 1].is_sorted()
  expect grid.starts[0] == 0 and grid.starts[lap] == unsorted.size
  for i, grain in expected {
    bucket = bucket_of(grid.hash, grain)
    expect grains.buckets[i] == bucket and grid.starts[bucket] <= i < grid.starts[bucket + 1]
    expect grains.motions[i].rim == grain.rim_speed()
  }

  for bucket in 0..grid.hash.stride + 2 {
    expect grid.starts[lap + bucket] == unsorted.size + grid.starts[bucket]
  }
}

test "sorting keeps every grain once, with each bucket's together" (
  spots: List<Spot>,
  spread: Spread,
) {
  unsorted = spots.map(spot => spot.grain(spread))
  (grid, grains) = Grid.new(unsorted, spread)
  expect_sorted(grid, grains, unsorted)
}

// Changes the grains to `moved`, and sorts them again in ranges of `range_size`.
fn sort_again(edit grid: Grid, edit grains: Grains, moved: [Grain], range_size: Size) {
  var movers = List<Mover>()
  for i, grain in moved {
    (was, bucket) = (grains.buckets[i], bucket_of(grid.hash, grain))
    if bucket != was {
      movers.push(Mover { index: u32(i), bucket, is_rising: bucket > was })
    }

    (grains.centers[i], grains.buckets[i]) = (Center { x: grain.x, y: grain.y }, bucket)
  }

  buckets = grains.buckets[..moved.size]
  if range_size >= moved.size {
    grid.sort(buckets, movers)
  } else {
    grid.sort_in_bands(buckets, movers)
  }

  var inboxes = List<(Int, Inbox)>()
  for first in 0..moved.size by range_size {
    var inbox = Inbox.new(first, min(first + range_size, moved.size))
    inbox.collect(grid.runs, grains)
    inboxes.push((first, inbox))
  }

  spec before = grains
  for (at, inbox) in inboxes {
    inbox.deliver(
      grid.runs,
      proof_only(before),
      edit grains.centers[at..],
      edit grains.motions[at..],
      edit grains.spins[at..],
      edit grains.buckets[at..],
    )
  }
}

test "sorting again keeps every grain once, however many have moved and however far" (
  seed: Int,
  count: u8,
  range_size: u8,
  spread: Spread,
) {
  (share, distance) = each((0.0, 0.0), (0.03, 1.2), (0.3, 1.2), (0.03, 60.0), (1.0, 60.0))
  var rng = random.new(seed)
  var (grid, grains) = Grid.new(scatter(seed, count, each(3.0, 20.0), 12.0, spread), spread)
  for _ in 0..2 {
    moved = grains.list().map(grain => {
      way = if rng.float() < share { distance } else { 0.0 }
      Grain { ..grain, x: grain.x + way * rng.normal(), y: grain.y + way * rng.normal() }
    })

    sort_again(edit grid, edit grains, moved, Int(range_size) + 1)
    expect_sorted(grid, grains, moved)
  }
}

test "grains that share a cell stay in order" {
  grains = List.filled_by(40, i => Grain { x: 0.5, y: 0.5, radius: 0.5, spin: F32(i) })
  expect Grid.new(grains, 0).1.list() == grains
}
