// A spatial hash grid that's rebuilt by counting sort.
import ./cell_hash { CellHash }
import ./grains { Grains, lanes }

pub type Grid {
  pub readonly hash: CellHash,
  // For each of the sorted grains, its index in the list that was sorted.
  pub readonly origins: List<u32>,
  // For each of them, its bucket. This is filled out to whole blocks.
  pub readonly buckets: List<u32>,
  // Bucket b holds the grains in starts[b]..starts[b + 1]. This runs on into a second lap, as if
  // the grains were there twice, for as far as a cell's neighbors do. Two blocks of padding follow.
  pub readonly starts: List<u32>,
}

// Allocates all that's needed to sort this many grains.
pub fn Grid.new(grain_count: Size) -> Grid {
  hash = CellHash.new(grain_count)
  Grid {
    hash,
    origins: List.filled(grain_count, u32(0)),
    buckets: List.filled(grain_count.round_up(lanes), u32(0)),
    starts: List.filled(hash.bucket_count + hash.stride + 2 + 2 * lanes, u32(0)),
  }
}

// Sorts grains by the buckets that are given for them. Those that share a bucket stay in the same
// order.
pub fn Grid.sort(edit self, unsorted: Grains, buckets: [u32], edit sorted: Grains) {
  require unsorted.size == @origins.size
  claim never allocates

  @starts.fill(0)
  for bucket in buckets[..unsorted.size] { @starts[bucket] += 1 }

  // Each entry becomes the end of its bucket. Filling the bucket backward moves it to the start.
  var total: u32 = 0
  for edit entry in @starts[..@hash.bucket_count] {
    total += entry
    entry = total
  }

  for i in reverse 0..unsorted.size {
    at = @starts[buckets[i]] - 1
    @starts[buckets[i]] = at
    sorted.set(at, unsorted.get(i))
    @origins[at] = u32(i)
    @buckets[at] = buckets[i]
  }

  for bucket in 0..@hash.stride + 2 {
    @starts[@hash.bucket_count + bucket] = total + @starts[bucket]
  }
}

// The grains that grain i is tested against are two runs: from i + 1 up to `own_end`, and from
// `above_start` up to `above_end`. Any of these may be in the second lap.
pub data Neighbors { own_end: u32, above_start: u32, above_end: u32 }

// A grain looks at only half of its neighbors: the rest of its own bucket, the next bucket, and the
// three in the row above. The other half look at it. Grains that are only there because their cell
// shares a bucket are too far away to touch.
pub inline fn Grid.neighbors(self, i: Size) -> Neighbors {
  bucket = Int(@buckets[i])
  above = bucket + @hash.stride
  Neighbors {
    own_end: @starts[bucket + 2],
    above_start: @starts[above - 1],
    above_end: @starts[above + 2],
  }
}
