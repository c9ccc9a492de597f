// A spatial hash grid that's rebuilt by counting sort.
//
// Each sort counts the grains in every bucket afresh, and adds up the counts to find where the
// buckets start. Few grains change bucket in one step, so the rest then go to their new places in
// long runs, and a run that's in place already isn't copied.
import parallel
import sorted
import ./cell_hash { CellHash, is_in_range }
import ./grain { AsGrain }
import ./grains { Grains, lanes, prefer_avx512, unrolled }
import ./runs { Runs }
import ./spare { spare_list }

// A grain that has changed its bucket. It's rising if the new one is the higher.
pub data Mover { index: u32 = 0, bucket: u32 = 0, is_rising: Bool = false }

// Movers in order of index.
pub data Movers { list: List<Mover>, count: Size = 0 }

pub fn Movers.new(capacity: Size) -> Movers {
  Movers { list: spare_list(capacity, Mover {}, item_bytes: 9) }
}

pub fn Movers.add(edit self, mover: Mover) {
  @list[@count] = mover
  @count += 1
}

pub fn Movers.add_all(edit self, more: Movers) {
  @list[@count..@count + more.count].copy_from(more.all())
  @count += more.count
}

pub fn Movers.all(self) -> [Mover] { @list[..@count] }

// Several cores count this many bands of buckets. Each band is of whole blocks.
const max_bands = 16

pub type Grid {
  pub readonly hash: CellHash,
  // Bucket b holds the grains in starts[b]..starts[b + 1]. This runs on into a second lap, as if
  // the grains were there twice, for as far as a cell's neighbors do. Two blocks of padding follow.
  pub readonly starts: List<u32>,
  // This goes up with each sort that changes `starts`.
  pub readonly version: Int = 0,
  // How the last sort reordered the grains.
  pub readonly runs: Runs,
  // Scratch space: the movers' numbers in order of their new buckets, and each one's new index.
  arrivals: List<u32>,
  places: List<u32>,
}

// Sorts grains that are in any order, and allocates all that's needed to sort them again. Those
// that share a bucket stay in the same order, now and in later sorts.
pub fn Grid.new<T: AsGrain>(unsorted: [T]) -> (Grid, Grains) {
  hash = CellHash.new(unsorted.size)
  var starts = List.filled(hash.bucket_count + hash.stride + 2 + 2 * lanes, u32(0))
  for item in unsorted {
    grain = item.grain()
    if not is_in_range(grain.x, grain.y) { panic("a grain is never far from the glass") }
    starts[hash.bucket_at(grain.x, grain.y) + 1] += 1
  }

  // Each bucket is filled from the entry after its own, which so becomes the next one's start.
  add_up(edit starts[1..hash.bucket_count + 1], 0)
  var origins = List.filled(unsorted.size.round_up(lanes), u32(0))
  for i, item in unsorted {
    grain = item.grain()
    edit next = starts[hash.bucket_at(grain.x, grain.y) + 1]
    origins[next] = u32(i)
    next += 1
  }

  grains = Grains.gather(unsorted, origins, hash)
  var grid = Grid {
    hash,
    starts,
    runs: Runs.new(grains.size),
    arrivals: spare_list(grains.size, u32(0), item_bytes: 4),
    places: spare_list(grains.size, u32(0), item_bytes: 4),
  }

  grid.start_second_lap(grains.size)
  (grid, grains)
}

// Works out where each grain belongs, and leaves that in `runs`. `buckets` has each one's bucket,
// and is in order but for the movers.
pub fn Grid.sort(edit self, buckets: [u32], movers: [Mover]) {
  claim never allocates

  @order_arrivals(movers)
  edit starts = @starts[..@hash.bucket_count]
  count(buckets, 0, edit starts)
  add_up(edit starts, 0)
  @place(movers, buckets.size)
}

// The same, on all cores.
pub fn Grid.sort_in_bands(edit self, buckets: [u32], movers: [Mover]) {
  @order_arrivals(movers)
  width = max(Int(@hash.bucket_count) / max_bands, lanes)
  bands = @hash.bucket_count / width
  var bounds = [0; max_bands + 1]
  for band in 0..=bands { bounds[band] = @starts[band * width] }

  arrivals = @arrivals[..movers.size]
  edit starts = @starts[..@hash.bucket_count]
  parallel.each_index(bands, band => {
    (from, to) = (bounds[band], bounds[band + 1])
    count_band(buckets, movers, arrivals, band * width, from, to, edit starts.chunk(band, width))
  })

  @place(movers, buckets.size)
}

fn Grid.order_arrivals(edit self, movers: [Mover]) {
  edit arrivals = @arrivals[..movers.size]
  for number, edit arrival in arrivals { arrival = u32(number) }
  sorted.sort_unstable(edit arrivals, (a, b) => (movers[a].bucket, a) < (movers[b].bucket, b))
}

// Works out the starts of the buckets from `lowest` on. They held the grains in from..to after the
// last sort, and `arrivals` has to include any others that are in them now.
fn count_band(
  buckets: [u32],
  movers: [Mover],
  arrivals: [u32],
  lowest: Size,
  from: Size,
  to: Size,
  edit starts: [u32],
) {
  claim never allocates
  claim terminates

  count(buckets[from..to], lowest, edit starts)
  arrived_below = arrivals.partition_point(number => movers[number].bucket < lowest)
  for number in arrivals[arrived_below..] {
    mover = movers[number]
    if mover.bucket - lowest >= starts.size { break }
    if not (from <= mover.index < to) { starts[mover.bucket - lowest] += 1 }
  }

  left_below = movers.partition_point(mover => mover.index < from)
  add_up(edit starts, u32(from - left_below + arrived_below))
}

// Counts the grains in each of the buckets from `lowest` on.
simd fn count(buckets: [u32], lowest: Size, edit counts: [u32]) {
  prefer_avx512()
  for at in 0..counts.size by lanes { counts[at..at + lanes].copy_from([u32(0); lanes]) }

  // There are fewer than 2^32 grains, so no count wraps.
  unrolled(buckets.size, lowest, (k, first) => {
    if 0 <= buckets[k] - first < counts.size { counts[buckets[k] - first] +%= 1 }
  })
}

// Replaces each count with `total` plus all the counts before it.
simd fn add_up(edit counts: [u32], total: u32) {
  require counts.size % lanes == 0

  // There are fewer than 2^32 grains, so no sum wraps.
  var before = [total; lanes]
  for at in 0..counts.size by lanes {
    edit block = counts[at..at + lanes]
    var sums = [u32(0); lanes]
    for k in 0..lanes { sums[k] = block[k] }
    sums = plus_earlier<8>(plus_earlier<4>(plus_earlier<2>(plus_earlier<1>(sums))))
    for k in 0..lanes { block[k] = before[k] +% sums[k] -% block[k] }
    for k in 0..lanes { before[k] +%= sums[lanes - 1] }
  }
}

inline fn plus_earlier<distance>(row: [u32; lanes]) -> [u32; lanes] {
  var sums = [u32(0); lanes]
  for k in 0..lanes {
    sums[k] = row[k] +% if k >= distance { row[k - distance] } else { 0 }
  }

  sums
}

fn Grid.start_second_lap(edit self, grain_count: Size) {
  (lap, size) = (Int(@hash.bucket_count), @hash.stride + 2)
  add_to_each(@starts[..lap], u32(grain_count), edit @starts[lap..][..size])
}

simd fn add_to_each(from: [u32], amount: u32, edit to: [u32]) {
  require to.size <= from.size

  for k, edit sum in to { sum = from[k] + amount }
}

// In each bucket, the movers that rose into it come first, then the grains that stayed, and then
// the movers that fell into it. So the movers' places follow from the starts, and the others fill
// the rest.
fn Grid.place(edit self, movers: [Mover], grain_count: Size) {
  @version += Int(movers.size > 0)
  @start_second_lap(grain_count)
  arrivals = @arrivals[..movers.size]
  var first: Size = 0
  while first < arrivals.size {
    bucket = movers[arrivals[first]].bucket
    var end = first + 1
    while end < arrivals.size and movers[arrivals[end]].bucket == bucket { end += 1 }
    for k in first..end {
      @places[arrivals[k]] = if movers[arrivals[k]].is_rising {
        u32(@starts[bucket] + (k - first))
      } else {
        u32(@starts[bucket + 1] - (end - k))
      }
    }

    first = end
  }

  @runs.clear()
  var from: Size = 0, to: Size = 0, left: Size = 0, arrived: Size = 0
  while from < grain_count {
    decreases (grain_count - from, max(movers.size - arrived, 0))

    next_leaving = if left < movers.size { Int(movers[left].index) } else { grain_count }
    next_taken = if arrived < movers.size { Int(@places[arrivals[arrived]]) } else { grain_count }
    if from == next_leaving {
      @runs.add(1, @places[left], is_mover: true)
      (from, left) = (from + 1, left + 1)
    } else if arrived < movers.size and to == next_taken {
      (to, arrived) = (to + 1, arrived + 1)
    } else {
      size = min(next_leaving - from, next_taken - to)
      if size <= 0 {
        panic("the movers are in order, and leave a place for every grain")
      }

      @runs.add(size, to, is_mover: false)
      (from, to) = (from + size, to + size)
    }
  }
}

// A grain is tested against two runs of others: from the one after it up to `own_end`, and from
// `above_start` up to `above_end`. Any of these may be in the second lap.
pub data Neighbors { own_end: u32, above_start: u32, above_end: u32 }

// A grain looks at only half of its neighbors: the rest of its own bucket, the next bucket, and the
// three in the row above. The other half look at it. Grains that are only there because their cell
// shares a bucket are too far away to touch.
pub inline fn Grid.neighbors(self, bucket: Size) -> Neighbors {
  above = bucket + @hash.stride
  Neighbors {
    own_end: @starts[bucket + 2],
    above_start: @starts[above - 1],
    above_end: @starts[above + 2],
  }
}
