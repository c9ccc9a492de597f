// A spatial hash grid that's rebuilt by counting sort.
import ./cell_hash { CellHash }
import ./grain { is_within }
import ./grains { Grains }

// A grain is tested against this many at once. The three cells of a row seldom hold more.
const block = 8

// This many pairs are written for each grain, whether or not it has that many.
pub const spare_pairs = 4

// Two indexes into a grid's grains.
pub data Pair { first: u32, second: u32 }

pub type Grid {
  // For each of the sorted grains, its index in the list that was sorted.
  pub readonly origins: List<u32>,
  // For each of them, its bucket.
  buckets: List<u32>,
  outlines: Outlines,
  // Bucket b holds grains[starts[b]..starts[b + 1]].
  starts: List<u32>,
  pub readonly hash: CellHash,
}

// The grains' positions and radii again, laid out for vectors, with a block of padding at the end.
type Outlines { xs: List<F64>, ys: List<F64>, radii: List<F64> }
  where ys.size == xs.size and radii.size == xs.size

// Allocates all that's needed to sort this many grains.
pub fn Grid.new(grain_count: Size) -> Grid {
  hash = CellHash.new(grain_count)
  padded = List.filled(grain_count + block, 0.0)
  Grid {
    origins: List.filled(grain_count, u32(0)),
    buckets: List.filled(grain_count, u32(0)),
    outlines: Outlines { xs: padded, ys: padded, radii: padded },
    starts: List.filled(hash.bucket_count + 1, u32(0)),
    hash,
  }
}

// Sorts grains by the buckets that are given for them. Those that share a bucket stay in the same
// order.
pub fn Grid.sort(edit self, unsorted: Grains, buckets: [u32], edit sorted: Grains) {
  require unsorted.size == @buckets.size
  claim never allocates

  @starts.fill(0)
  for bucket in buckets[..unsorted.size] { @starts[bucket] += 1 }

  // Each entry becomes the end of its bucket. Filling the bucket backward moves it to the start.
  var total: u32 = 0
  for edit entry in @starts {
    total += entry
    entry = total
  }

  for i in reverse 0..unsorted.size {
    (grain, bucket) = (unsorted.get(i), buckets[i])
    at = @starts[bucket] - 1
    @starts[bucket] = at
    sorted.set(at, grain)
    @origins[at] = u32(i)
    @buckets[at] = bucket
    @outlines.xs[at] = grain.x
    @outlines.ys[at] = grain.y
    @outlines.radii[at] = F64(grain.radius)
  }
}

// Writes each pair of touching grains once, in order of `first`, and returns how many there are.
// `pairs` has to have room for `spare_pairs` more than that.
//
// A grain looks at only half of its neighbors: the rest of its own bucket, the next bucket, and the
// three in the row above. The other half look at it. Grains that are only there because their cell
// shares a bucket are too far away to touch.
pub simd fn Grid.find_pairs(self, edit pairs: [Pair]) -> Size {
  claim never allocates

  var count: Size = 0
  for i, bucket in @buckets {
    above = (Int(bucket) + @hash.stride - 1) & (@hash.bucket_count - 1)
    count = @add_usual_neighbors(i, bucket, above, edit pairs, count)
      else @add_any_neighbors(i, bucket, above, edit pairs, count)
  }

  count
}

// Adds grain i's pairs with no branch that's hard to predict, and returns the new count. Returns
// none, and adds nothing, if its buckets wrap around or are crowded.
inline fn Grid.add_usual_neighbors(
  self,
  i: Size,
  bucket: Size,
  above: Size,
  edit pairs: [Pair],
  count: Size,
) -> Size? {
  if max(bucket + 2, above + 3) > @hash.bucket_count { return none }
  (own_from, above_from) = (i + 1, Int(@starts[above]))
  own_size = Int(@starts[bucket + 2]) - own_from
  above_size = Int(@starts[above + 3]) - above_from
  if not ((0 <= own_size <= block) & (0 <= above_size <= block)) { return none }

  own_hits = @outlines.touching(i, own_from) & ((u32(1) << own_size) - 1)
  above_hits = @outlines.touching(i, above_from) & ((u32(1) << above_size) - 1)
  var hits = own_hits | (above_hits << block)
  found = hits.count_ones()
  if found > spare_pairs { return none }

  // Once the hits run out this writes nonsense, which the count leaves out.
  edit slots = pairs[count..count + spare_pairs]
  for k in 0..spare_pairs {
    lane = hits.trailing_zeros()
    second = lane + if lane < block { own_from } else { above_from - block }
    slots[k] = Pair { first: u32(i), second: u32.wrap(second) }
    hits &= hits -% 1
  }

  count + found
}

// Bit k of the result is set if grain i touches grain from + k.
inline fn Outlines.touching(self, i: Size, from: Size) -> u32 {
  (x, y, radius) = (@xs[i], @ys[i], @radii[i])
  to = from + block
  (xs, ys, radii) = (@xs[from..to], @ys[from..to], @radii[from..to])
  var hits: u64 = 0
  for k in 0..block {
    hits |= if is_within(xs[k] - x, ys[k] - y, radii[k] + radius) { u64(1) << k } else { 0 }
  }

  u32(hits)
}

fn Grid.add_any_neighbors(
  self,
  i: Size,
  bucket: Size,
  above: Size,
  edit pairs: [Pair],
  count: Size,
) -> Size {
  so_far = @add_pairs(i, i + 1, bucket + 2, edit pairs, count)
  @add_pairs(i, @starts[above], above + 3, edit pairs, so_far)
}

// Tests grain i against the grains from index `from` up to the start of `end_bucket`, which may be
// past the last bucket, and then wraps around. Returns the new count.
inline fn Grid.add_pairs(
  self,
  i: Size,
  from: Size,
  end_bucket: Size,
  edit pairs: [Pair],
  count: Size,
) -> Size {
  if end_bucket <= @hash.bucket_count {
    return @add_run(i, from, @starts[end_bucket], edit pairs, count)
  }

  so_far = @add_run(i, from, @buckets.size, edit pairs, count)
  @add_run(i, 0, @starts[end_bucket - @hash.bucket_count], edit pairs, so_far)
}

inline fn Grid.add_run(
  self,
  i: Size,
  from: Size,
  to: Size,
  edit pairs: [Pair],
  count: Size,
) -> Size {
  (xs, ys, radii) = (@outlines.xs[..], @outlines.ys[..], @outlines.radii[..])
  var next = count
  for j in from..to {
    // Writing every pair, and keeping only some, saves a branch that's hard to predict.
    pairs[next] = Pair { first: u32(i), second: u32(j) }
    next += Int(is_within(xs[j] - xs[i], ys[j] - ys[i], radii[i] + radii[j]))
  }

  next
}
