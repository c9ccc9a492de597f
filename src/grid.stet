// A spatial hash grid that's rebuilt by counting sort.
//
// The plane is divided into square cells, and the cell at (column, row) hashes to bucket
// (column + row * stride) mod the number of buckets. So neighbors in a row have consecutive
// buckets, and their grains are one run in memory. Cells that are far apart may share a bucket.
import ./grain { Grain, max_radius }

// A cell is a little wider than the largest grain, so that even with rounding, grains that touch
// are in the same cell or in neighboring ones.
const cells_per_unit: F64 = 1.0 / (2.001 * F64(max_radius))

// With fewer, two of a cell's neighbors could share a bucket, and a pair would be found twice.
const min_buckets = 16

// Two indexes into a grid's grains.
pub data Pair { first: u32, second: u32 }

pub type Grid {
  // The grains, in order of bucket.
  pub readonly grains: List<Grain>,
  // For each of them, its index in the list that was sorted.
  pub readonly origins: List<u32>,
  // Bucket b holds grains[starts[b]..starts[b + 1]].
  starts: List<u32>,
  // Scratch space, for the bucket of each grain that's being sorted.
  buckets: List<u32>,
  hash: CellHash,
}

type CellHash { bucket_count: Size, stride: Size } where bucket_count.is_power_of_two()

// The buckets tile the plane with a patch that's nearly square, so the grains of a heap seldom
// share one unless they share a cell. The stride is odd so that a falling column doesn't either.
fn CellHash.new(grain_count: Size) -> CellHash {
  var bucket_count = min_buckets
  while bucket_count < grain_count { bucket_count *= 2 }
  CellHash { bucket_count, stride: bucket_count.isqrt() | 1 }
}

fn CellHash.bucket_of(self, grain: Grain) -> u32 {
  u32((cell_of(grain.x) + cell_of(grain.y) * @stride) & (@bucket_count - 1))
}

fn cell_of(coordinate: F64) -> Int {
  (coordinate * cells_per_unit).floor().to_int(-(1 << 31), 1 << 31)
    else panic("a grain is never far from the glass")
}

// Allocates all that's needed to sort this many grains.
pub fn Grid.new(grain_count: Size) -> Grid {
  hash = CellHash.new(grain_count)
  Grid {
    grains: List.filled(grain_count, Grain { x: 0.0, y: 0.0, radius: 0.0 }),
    origins: List.filled(grain_count, u32(0)),
    starts: List.filled(hash.bucket_count + 1, u32(0)),
    buckets: List.filled(grain_count, u32(0)),
    hash,
  }
}

// Replaces the grid's grains with these. Those that share a bucket stay in the same order.
pub fn Grid.sort(edit self, unsorted: [Grain]) {
  require unsorted.size == @grains.size
  claim never allocates

  @starts.fill(0)
  for i, grain in unsorted {
    bucket = @hash.bucket_of(grain)
    @buckets[i] = bucket
    @starts[bucket] += 1
  }

  // Each entry becomes the end of its bucket. Filling the bucket backward moves it to the start.
  var total: u32 = 0
  for edit entry in @starts {
    total += entry
    entry = total
  }

  for i in reverse 0..unsorted.size {
    edit start = @starts[@buckets[i]]
    start -= 1
    @grains[start] = unsorted[i]
    @origins[start] = u32(i)
  }
}

// Writes each pair of touching grains once, in order of `first`, and returns how many there are.
// `pairs` has to have room for one more than that.
//
// A grain looks at only half of its neighbors: the rest of its own bucket, the next bucket, and the
// three in the row above. The other half look at it. Grains that are only there because their cell
// shares a bucket are too far away to touch.
pub fn Grid.find_pairs(self, edit pairs: [Pair]) -> Size {
  claim never allocates

  var count: Size = 0
  for i, grain in @grains {
    bucket = Int(@hash.bucket_of(grain))
    above = (bucket + @hash.stride - 1) & (@hash.bucket_count - 1)
    count = @add_pairs(i, i + 1, bucket + 2, edit pairs, count)
    count = @add_pairs(i, @starts[above], above + 3, edit pairs, count)
  }

  count
}

// Tests grain i against the grains from index `from` up to the start of `end_bucket`, which may be
// past the last bucket, and then wraps around. Returns the new count.
inline fn Grid.add_pairs(
  self,
  i: Size,
  from: Size,
  end_bucket: Size,
  edit pairs: [Pair],
  count: Size,
) -> Size {
  if end_bucket <= @hash.bucket_count {
    return @add_run(i, from, @starts[end_bucket], edit pairs, count)
  }

  so_far = @add_run(i, from, @grains.size, edit pairs, count)
  @add_run(i, 0, @starts[end_bucket - @hash.bucket_count], edit pairs, so_far)
}

inline fn Grid.add_run(
  self,
  i: Size,
  from: Size,
  to: Size,
  edit pairs: [Pair],
  count: Size,
) -> Size {
  grain = @grains[i]
  var next = count
  for j in from..to {
    // Writing every pair, and keeping only some, saves a branch that's hard to predict.
    pairs[next] = Pair { first: u32(i), second: u32(j) }
    next += Int(grain.touches(@grains[j]))
  }

  next
}
