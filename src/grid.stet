// A spatial hash grid that's rebuilt by counting sort.
//
// The plane is divided into square cells, and the cell at (column, row) hashes to bucket
// (column + row * stride) mod the number of buckets. So neighbors in a row have consecutive
// buckets, and their grains are one run in memory. Cells that are far apart may share a bucket.
import ./grain { Grain, is_within, max_radius }

// A cell is a little wider than the largest grain, so that even with rounding, grains that touch
// are in the same cell or in neighboring ones.
const cells_per_unit: F64 = 1.0 / (2.001 * F64(max_radius))

// With fewer, two of a cell's neighbors could share a bucket, and a pair would be found twice.
const min_buckets = 16

// A grain is tested against this many at once. The three cells of a row seldom hold more.
const block = 8

// This many pairs are written for each grain, whether or not it has that many.
pub const spare_pairs = 4

// Two indexes into a grid's grains.
pub data Pair { first: u32, second: u32 }

pub type Grid {
  // The grains, in order of bucket.
  pub readonly grains: List<Grain>,
  // For each of them, its index in the list that was sorted.
  pub readonly origins: List<u32>,
  // For each of them, its bucket.
  buckets: List<u32>,
  outlines: Outlines,
  // Bucket b holds grains[starts[b]..starts[b + 1]].
  starts: List<u32>,
  // Scratch space, for the bucket of each grain that's being sorted.
  unsorted_buckets: List<u32>,
  hash: CellHash,
}

// The grains' positions and radii again, laid out for vectors, with a block of padding at the end.
type Outlines { xs: List<F64>, ys: List<F64>, radii: List<F64> }
  where ys.size == xs.size and radii.size == xs.size

type CellHash { bucket_count: Size, stride: Size } where bucket_count.is_power_of_two()

// The buckets tile the plane with a patch that's nearly square, so the grains of a heap seldom
// share one unless they share a cell. The stride is odd so that a falling column doesn't either.
fn CellHash.new(grain_count: Size) -> CellHash {
  var bucket_count = min_buckets
  while bucket_count < grain_count { bucket_count *= 2 }
  CellHash { bucket_count, stride: bucket_count.isqrt() | 1 }
}

fn CellHash.bucket_of(self, grain: Grain) -> u32 {
  u32((cell_of(grain.x) + cell_of(grain.y) * @stride) & (@bucket_count - 1))
}

fn cell_of(coordinate: F64) -> Int {
  (coordinate * cells_per_unit).floor().to_int(-(1 << 31), 1 << 31)
    else panic("a grain is never far from the glass")
}

// Allocates all that's needed to sort this many grains.
pub fn Grid.new(grain_count: Size) -> Grid {
  hash = CellHash.new(grain_count)
  padded = List.filled(grain_count + block, 0.0)
  Grid {
    grains: List.filled(grain_count, Grain { x: 0.0, y: 0.0, radius: 0.0 }),
    origins: List.filled(grain_count, u32(0)),
    buckets: List.filled(grain_count, u32(0)),
    outlines: Outlines { xs: padded, ys: padded, radii: padded },
    starts: List.filled(hash.bucket_count + 1, u32(0)),
    unsorted_buckets: List.filled(grain_count, u32(0)),
    hash,
  }
}

// Replaces the grid's grains with these. Those that share a bucket stay in the same order.
pub fn Grid.sort(edit self, unsorted: [Grain]) {
  require unsorted.size == @grains.size
  claim never allocates

  @starts.fill(0)
  for i, grain in unsorted {
    bucket = @hash.bucket_of(grain)
    @unsorted_buckets[i] = bucket
    @starts[bucket] += 1
  }

  // Each entry becomes the end of its bucket. Filling the bucket backward moves it to the start.
  var total: u32 = 0
  for edit entry in @starts {
    total += entry
    entry = total
  }

  for i in reverse 0..unsorted.size {
    (grain, bucket) = (unsorted[i], @unsorted_buckets[i])
    at = @starts[bucket] - 1
    @starts[bucket] = at
    @grains[at] = grain
    @origins[at] = u32(i)
    @buckets[at] = bucket
    @outlines.xs[at] = grain.x
    @outlines.ys[at] = grain.y
    @outlines.radii[at] = F64(grain.radius)
  }
}

// Writes each pair of touching grains once, in order of `first`, and returns how many there are.
// `pairs` has to have room for `spare_pairs` more than that.
//
// A grain looks at only half of its neighbors: the rest of its own bucket, the next bucket, and the
// three in the row above. The other half look at it. Grains that are only there because their cell
// shares a bucket are too far away to touch.
pub simd fn Grid.find_pairs(self, edit pairs: [Pair]) -> Size {
  claim never allocates

  var count: Size = 0
  for i, bucket in @buckets {
    above = (Int(bucket) + @hash.stride - 1) & (@hash.bucket_count - 1)
    count = @add_usual_neighbors(i, bucket, above, edit pairs, count)
      else @add_any_neighbors(i, bucket, above, edit pairs, count)
  }

  count
}

// Adds grain i's pairs with no branch that's hard to predict, and returns the new count. Returns
// none, and adds nothing, if its buckets wrap around or are crowded.
inline fn Grid.add_usual_neighbors(
  self,
  i: Size,
  bucket: Size,
  above: Size,
  edit pairs: [Pair],
  count: Size,
) -> Size? {
  if max(bucket + 2, above + 3) > @hash.bucket_count { return none }
  (own_from, above_from) = (i + 1, Int(@starts[above]))
  own_size = Int(@starts[bucket + 2]) - own_from
  above_size = Int(@starts[above + 3]) - above_from
  if not ((0 <= own_size <= block) & (0 <= above_size <= block)) { return none }

  own_hits = @outlines.touching(i, own_from) & ((u32(1) << own_size) - 1)
  above_hits = @outlines.touching(i, above_from) & ((u32(1) << above_size) - 1)
  var hits = own_hits | (above_hits << block)
  found = hits.count_ones()
  if found > spare_pairs { return none }

  // Once the hits run out this writes nonsense, which the count leaves out.
  edit slots = pairs[count..count + spare_pairs]
  for k in 0..spare_pairs {
    lane = hits.trailing_zeros()
    second = lane + if lane < block { own_from } else { above_from - block }
    slots[k] = Pair { first: u32(i), second: u32.wrap(second) }
    hits &= hits -% 1
  }

  count + found
}

// Bit k of the result is set if grain i touches grain from + k.
inline fn Outlines.touching(self, i: Size, from: Size) -> u32 {
  (x, y, radius) = (@xs[i], @ys[i], @radii[i])
  to = from + block
  (xs, ys, radii) = (@xs[from..to], @ys[from..to], @radii[from..to])
  var hits: u64 = 0
  for k in 0..block {
    hits |= if is_within(xs[k] - x, ys[k] - y, radii[k] + radius) { u64(1) << k } else { 0 }
  }

  u32(hits)
}

fn Grid.add_any_neighbors(
  self,
  i: Size,
  bucket: Size,
  above: Size,
  edit pairs: [Pair],
  count: Size,
) -> Size {
  so_far = @add_pairs(i, i + 1, bucket + 2, edit pairs, count)
  @add_pairs(i, @starts[above], above + 3, edit pairs, so_far)
}

// Tests grain i against the grains from index `from` up to the start of `end_bucket`, which may be
// past the last bucket, and then wraps around. Returns the new count.
inline fn Grid.add_pairs(
  self,
  i: Size,
  from: Size,
  end_bucket: Size,
  edit pairs: [Pair],
  count: Size,
) -> Size {
  if end_bucket <= @hash.bucket_count {
    return @add_run(i, from, @starts[end_bucket], edit pairs, count)
  }

  so_far = @add_run(i, from, @grains.size, edit pairs, count)
  @add_run(i, 0, @starts[end_bucket - @hash.bucket_count], edit pairs, so_far)
}

inline fn Grid.add_run(
  self,
  i: Size,
  from: Size,
  to: Size,
  edit pairs: [Pair],
  count: Size,
) -> Size {
  grain = @grains[i]
  var next = count
  for j in from..to {
    // Writing every pair, and keeping only some, saves a branch that's hard to predict.
    pairs[next] = Pair { first: u32(i), second: u32(j) }
    next += Int(grain.touches(@grains[j]))
  }

  next
}
