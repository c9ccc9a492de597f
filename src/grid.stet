// A spatial hash grid that's rebuilt by counting sort.
//
// Each sort counts the grains in every bucket afresh, and adds up the counts to find where the
// buckets start. Few grains change bucket in one step, so the rest then go to their new places in
// long runs, and a run that's in place already isn't copied.
part proofs/sort

import parallel
import sorted
import ./cell_hash { CellHash, is_in_range }
import ./grain { AsGrain, Spread, is_within }
import ./grains { Grains, all_in_spread }
import ./order { below, place_of, count_in }
import ./runs { Runs, is_new_order }
import ./spare { spare_list }
import ./vector_code { lanes, prefer_avx512, unrolled }

// A grain that has changed its bucket. It's rising if the new one is the higher.
pub data Mover { index: u32 = 0, bucket: u32 = 0, is_rising: Bool = false }

// The sum of its fields' sizes, for src/spare.stet.
const mover_bytes = 4 + 4 + 1

// Movers in order of index.
pub data Movers { list: List<Mover>, count: Size = 0 }

pub spec fn Movers.listed(self) -> [Mover] { @list[..min(@count, @list.size)] }

pub fn Movers.new(capacity: Size) -> Movers {
  Movers { list: spare_list(capacity, Mover {}, mover_bytes) }
}

pub fn Movers.add(edit self, mover: Mover) {
  claim @listed() == (old self).listed() + [mover]

  @list[@count] = mover
  @count += 1
}

pub fn Movers.add_all(edit self, more: Movers) {
  claim @listed() == (old self).listed() + more.listed()

  @list[@count..@count + more.count].copy_from(more.all())
  @count += more.count
}

pub fn Movers.all(self) -> [Mover] { @list[..@count] }

// Several cores count this many bands of buckets. Each band is of whole blocks.
const max_bands = 16

pub type Grid {
  pub readonly hash: CellHash,
  // Bucket b holds the grains in starts[b]..starts[b + 1]. This runs on into a second lap, as if
  // the grains were there twice, for as far as a cell's neighbors do. Two blocks of padding follow.
  pub readonly starts: List<u32>,
  // This goes up with each sort that changes `starts`.
  pub readonly version: Int = 0,
  // How the last sort reordered the grains.
  pub readonly runs: Runs,
  // Scratch space: the movers' numbers in order of their new buckets, and each one's new index.
  arrivals: List<u32>,
  places: List<u32>,
}

pub spec fn Grid.start(self, bucket: Int) -> Int { @starts.get(bucket) else 0 }

// True if the buckets divide up `total` grains, and then start on them again.
pub spec fn Grid.spans(self, total: Int) -> Bool {
  lap = Int(@hash.bucket_count)
  total < 1 << 32
    and @starts.size >= lap + @hash.stride + 2
    and @start(0) == 0
    and (every low in 0..lap + 1 {
      every high in low..lap + 1 { @start(low) <= @start(high) }
    })
    and every bucket in lap..lap + @hash.stride + 2 {
      @start(bucket) == total + @start(bucket - lap)
    }
}

pub spec fn Grid.is_sound(self) -> Bool { @spans(@start(@hash.bucket_count)) }

// True if the grid has this index among this bucket's.
pub spec fn Grid.is_home(self, index: Int, bucket: Int) -> Bool {
  0 <= bucket < @hash.bucket_count and @start(bucket) <= index < @start(bucket + 1)
}

// True if the grains are in order: each is among those of the bucket that its center hashes to.
pub spec fn Grid.holds(self, grains: Grains) -> Bool {
  @spans(grains.size)
    and grains.is_hashed(@hash)
    and every i in 0..grains.size { @is_home(i, grains.buckets[i]) }
}

pub spec fn is_listed(movers: [Mover], index: Int) -> Bool {
  movers.any(mover => mover.index == index)
}

pub spec fn is_by_index(movers: [Mover]) -> Bool {
  every k in 0..movers.size {
    every later in k + 1..movers.size { movers[k].index < movers[later].index }
  }
}

// True if these are just the grains in from..to that aren't at home, in order. `buckets` starts at
// grain `first`.
pub spec fn Grid.has_movers(self, movers: [Mover], buckets: [u32], first: Int, to: Int) -> Bool {
  first <= to <= first + buckets.size
    and is_by_index(movers)
    and (every k in 0..movers.size {
      first <= movers[k].index < to
        and buckets[movers[k].index - first] == movers[k].bucket
        and @is_away(movers[k])
    })
    and every i in first..to { @is_home(i, buckets[i - first]) or is_listed(movers, i) }
}

// The movers of two stretches, one after the other, are those of both.
pub proof fn movers_join(
  grid: Grid,
  all: [Mover],
  split: Int,
  buckets: [u32],
  was: [u32],
  later: [u32],
  first: Int,
  middle: Int,
  to: Int,
) {
  require 0 <= split <= all.size,
    grid.has_movers(all[..split], was, first, middle),
    grid.has_movers(all[split..], later, middle, to)
  require to - first <= buckets.size
  require every i in first..middle { buckets[i - first] == was[i - first] }
  require every i in middle..to { buckets[i - first] == later[i - middle] }
  claim grid.has_movers(all, buckets, first, to)
}

spec fn Grid.is_away(self, mover: Mover) -> Bool {
  mover.bucket < @hash.bucket_count
    and if mover.is_rising {
      mover.index < @start(mover.bucket)
    } else {
      mover.index >= @start(Int(mover.bucket) + 1)
    }
}

// True if the grid is ready for these grains to be put in their places, and `runs` takes them
// there.
pub spec fn Grid.has_sorted(self, buckets: [u32]) -> Bool {
  @spans(buckets.size)
    and @runs.places.size == buckets.size
    and is_new_order(@runs.places, @runs.are_movers)
    and every i in 0..buckets.size {
      @runs.places[i] == place_of(buckets, i) and @is_home(@runs.places[i], buckets[i])
    }
}

// Sorts grains that are in any order, and allocates all that's needed to sort them again. Those
// that share a bucket stay in the same order, now and in later sorts. No grain may be larger than
// the spread allows.
pub fn Grid.new<T: AsGrain>(unsorted: [T], spread: Spread) -> (Grid, Grains) {
  spec buckets = buckets_of(unsorted, result.0.hash)

  // Each grain is there, unchanged, at a place of its own.
  claim result.1.size == unsorted.size and result.1.is_filled_out()
  claim every i in 0..unsorted.size { result.1.has_at(place_of(buckets, i), unsorted[i].grain()) }
  claim result.0.holds(result.1) and result.0.hash.spread == spread
  claim if all_in_spread(unsorted, spread) { result.1.are_in_spread(spread) }

  hash = CellHash.new(unsorted.size, width_of(unsorted), spread)
  var starts = List.filled(hash.bucket_count + hash.stride + 2 + 2 * lanes, u32(0))
  origins = find_origins(unsorted, hash, edit starts[..hash.bucket_count + 1])
  grains = Grains.gather(unsorted, origins, hash)
  var grid = Grid {
    hash,
    starts,
    runs: Runs.new(grains.size),
    arrivals: spare_list(grains.size, u32(0), item_bytes: 4),
    places: spare_list(grains.size, u32(0), item_bytes: 4),
  }

  spec hashed = buckets_of(unsorted, hash)
  grid.start_second_lap(proof_only(hashed), grains.size)
  prove every i in 0..unsorted.size { grains.has_at(place_of(hashed, i), unsorted[i].grain()) } by {
    order.place_is_in_bucket(hashed, i)
  }

  prove every place in 0..grains.size {
    hash.gives(grains.centers[place], grains.buckets[place])
      and grid.is_home(place, grains.buckets[place])
  } by {
    order.place_is_filled(hashed, place)
    order.place_is_in_bucket(hashed, order.origin_of(hashed, place))
  }

  (grid, grains)
}

// From the leftmost center to the rightmost.
fn width_of<T: AsGrain>(items: [T]) -> F64 {
  if items.is_empty() { return 0.0 }
  var left = items[0].grain().x, right = left
  for item in items {
    x = item.grain().x
    if x < left { left = x }
    if x > right { right = x }
  }

  right - left
}

// Returns the item that belongs at each place, and sets the buckets' starts.
fn find_origins<T: AsGrain>(unsorted: [T], hash: CellHash, edit starts: [u32]) -> List<u32> {
  require starts.size == Int(hash.bucket_count) + 1
  proved require unsorted.size < 1 << 32 and every k in 0..starts.size { starts[k] == 0 }
  spec buckets = buckets_of(unsorted, hash)
  claim result.size == unsorted.size.round_up(lanes)
  claim every i in 0..unsorted.size {
    result.get(place_of(buckets, i)) is some(origin) and origin == i
  }

  claim every i in 0..unsorted.size { is_in_range(unsorted[i].grain().x, unsorted[i].grain().y) }
  claim every bucket in 0..starts.size { starts[bucket] == below(buckets, bucket) }

  // Each bucket is filled from the entry after its own, which so becomes the next one's start.
  edit nexts = starts[1..]
  for i, item in unsorted {
    // Each entry counts its bucket's grains so far.
    invariant every bucket in 0..nexts.size { nexts[bucket] == count_in(buckets[..i], bucket) }

    // All of those are near enough to be hashed.
    invariant every j in 0..i { is_in_range(unsorted[j].grain().x, unsorted[j].grain().y) }

    grain = item.grain()
    if not is_in_range(grain.x, grain.y) { panic("a grain is never far from the glass") }
    nexts[hash.bucket_at(grain.x, grain.y)] += 1
  }

  proof tallies_add_up(buckets, nexts, 0)
  add_up(edit nexts, 0)
  proof order.places_differ(buckets)
  var origins = List.filled(unsorted.size.round_up(lanes), u32(0))
  for i, item in unsorted {
    invariant every bucket in 0..nexts.size {
      nexts[bucket] == below(buckets, bucket) + count_in(buckets[..i], bucket)
    }

    invariant every j in 0..i { origins[place_of(buckets, j)] == j }

    grain = item.grain()
    edit next = nexts[hash.bucket_at(grain.x, grain.y)]
    prove next == place_of(buckets, i)
    origins[next] = u32(i)
    next += 1
  }

  prove below(buckets, 0) == 0 and starts[0] == 0

  origins
}

// Works out where each grain belongs, and leaves that in `runs`. `buckets` has each one's bucket,
// and is in order but for the movers.
pub fn Grid.sort(edit self, buckets: [u32], movers: [Mover]) {
  proved require @spans(buckets.size) and @has_movers(movers, buckets, 0, buckets.size)
  claim @has_sorted(buckets) and @hash == old @hash
  claim never allocates

  order_arrivals(movers, edit @arrivals[..movers.size])
  edit starts = @starts[..@hash.bucket_count]
  count(buckets, 0, edit starts)
  proof tallies_add_up(buckets, starts, 0)
  add_up(edit starts, 0)
  @place(buckets, movers)
}

// The same, on all cores.
pub fn Grid.sort_in_bands(edit self, buckets: [u32], movers: [Mover]) {
  proved require @spans(buckets.size) and @has_movers(movers, buckets, 0, buckets.size)
  claim @has_sorted(buckets) and @hash == old @hash

  proof movers_fit(self, buckets, movers)
  order_arrivals(movers, edit @arrivals[..movers.size])
  width = max(Int(@hash.bucket_count) / max_bands, lanes)
  bands = @hash.bucket_count / width
  var bounds = [0; max_bands + 1]
  for band in 0..bands + 1 {
    invariant every k in 0..band { bounds[k] == @start(k * width) }

    bounds[band] = @starts[band * width]
  }

  prove bands * width == @hash.bucket_count
  prove every band in 0..bands {
    is_band(buckets, movers, band * width, band * width + width, bounds[band], bounds[band + 1])
  } by {
    band_holds_its_stayers(old self, buckets, movers, band * width, band * width + width)
  }

  arrivals = @arrivals[..movers.size]
  edit starts = @starts[..@hash.bucket_count]
  parallel.each_index(bands, band => {
    invariant every bucket in 0..band * width { starts[bucket] == below(buckets, bucket) }

    (from, to) = (bounds[band], bounds[band + 1])
    count_band(buckets, movers, arrivals, band * width, from, to, edit starts.chunk(band, width))
  })

  @place(buckets, movers)
}

fn order_arrivals(movers: [Mover], edit arrivals: [u32]) {
  require arrivals.size == movers.size
  claim are_arrivals(arrivals, movers)
  claim never allocates
  claim terminates

  for number, edit arrival in arrivals { arrival = u32(number) }
  sorted.sort_unstable(edit arrivals, (a, b) => arrives_before(movers, a, b))

  // The library doesn't claim that it sorts, so the proof rests on this check.
  for k, number in arrivals {
    invariant k <= arrivals.size and are_in_arrival_order(arrivals[..k], movers)

    if number >= movers.size or (k > 0 and not arrives_before(movers, arrivals[k - 1], number)) {
      panic("the movers have been sorted")
    }
  }
}

inline fn arrives_before(movers: [Mover], a: u32, b: u32) -> Bool {
  (movers[a].bucket, a) < (movers[b].bucket, b)
}

// Works out the starts of the buckets from `lowest` on. They held the grains in from..to after the
// last sort, and `arrivals` has to include any others that are in them now.
fn count_band(
  buckets: [u32],
  movers: [Mover],
  arrivals: [u32],
  lowest: Size,
  from: Size,
  to: Size,
  edit starts: [u32],
) {
  proved require are_movers(movers, buckets) and are_arrivals(arrivals, movers)
  proved require is_band(buckets, movers, lowest, lowest + starts.size, from, to)
  claim every k in 0..starts.size { starts[k] == below(buckets, lowest + k) }
  claim never allocates
  claim terminates

  count(buckets[from..to], lowest, edit starts)
  arrived_below = arrivals.partition_point(number => movers[number].bucket < lowest)
  var next = arrived_below
  while next < arrivals.size {
    invariant every k in 0..starts.size {
      starts[k]
        == count_in(buckets[from..to], lowest + k)
          + came_into(arrivals[..next], movers, lowest + k, from, to)
    }

    mover = movers[arrivals[next]]
    if mover.bucket - lowest >= starts.size { break }
    if not (from <= mover.index < to) { starts[mover.bucket - lowest] += 1 }
    next += 1
  }

  prove every k in 0..starts.size { starts[k] == count_in(buckets, lowest + k) } by {
    band_tally(buckets, movers, arrivals, lowest, lowest + starts.size, from, to, next, lowest + k)
  }

  left_below = movers.partition_point(mover => mover.index < from)
  proof band_start(
    buckets,
    movers,
    arrivals,
    lowest,
    lowest + starts.size,
    from,
    to,
    left_below,
    arrived_below,
  )
  proof tallies_add_up(buckets, starts, lowest)
  add_up(edit starts, u32(from - left_below + arrived_below))
}

// Counts the grains in each of the buckets from `lowest` on.
simd fn count(buckets: [u32], lowest: Size, edit counts: [u32]) {
  proved require buckets.size < 1 << 32
  claim every k in 0..counts.size { counts[k] == count_in(buckets, lowest + k) }

  prefer_avx512()
  for at in 0..counts.size by lanes { counts[at..at + lanes].copy_from([u32(0); lanes]) }

  // There are fewer than 2^32 grains, so no count wraps.
  spec var done = 0
  unrolled(buckets.size, lowest, (k, first) => {
    invariant done == k and first == lowest
    invariant every c in 0..counts.size { counts[c] == count_in(buckets[..done], lowest + c) }

    if 0 <= buckets[k] - first < counts.size { counts[buckets[k] - first] +%= 1 }
    spec done += 1
  })
}

// Replaces each count with `total` plus all the counts before it.
simd fn add_up(edit counts: [u32], total: u32) {
  require counts.size % lanes == 0
  proved require total + counts.sum() < 1 << 32
  claim every k in 0..counts.size { counts[k] == total + (old counts)[..k].sum() }

  // There are fewer than 2^32 grains, so no sum wraps.
  var before = [total; lanes]
  for at in 0..counts.size by lanes {
    invariant every k in 0..lanes { before[k] == total + (old counts)[..at].sum() }
    invariant every k in at..counts.size { counts[k] == (old counts)[k] }

    proof block_sums(old counts, at)
    add_up_block(edit counts[at..at + lanes], edit before)
  }
}

inline fn add_up_block(edit block: [u32], edit before: [u32; lanes]) {
  require block.size == lanes
  proved require every k in 0..lanes { before[k] + block.sum() < 1 << 32 }
  claim every k in 0..lanes { block[k] == (old before)[k] + (old block)[..k].sum() }
  claim every k in 0..lanes { before[k] == (old before)[k] + (old block).sum() }

  var sums = [u32(0); lanes]
  for k in 0..lanes { sums[k] = block[k] }
  sums = plus_earlier<8>(
    plus_earlier<4>(
      plus_earlier<2>(plus_earlier<1>(sums, proof_only(block)), proof_only(block)),
      proof_only(block),
    ),
    proof_only(block),
  )
  for k in 0..lanes { block[k] = before[k] +% sums[k] -% block[k] }
  for k in 0..lanes { before[k] +%= sums[lanes - 1] }
}

inline fn plus_earlier<distance>(row: [u32; lanes], counts: ProofOnly<List<u32>>) -> [u32; lanes] {
  proved require counts.size == lanes and counts.sum() < 1 << 32
  proved require every k in 0..lanes { row[k] == counts[max(k + 1 - distance, 0)..k + 1].sum() }
  claim every k in 0..lanes {
    result[k] == counts[max(k + 1 - 2 * distance, 0)..k + 1].sum()
  }

  var sums = [u32(0); lanes]
  for k in 0..lanes {
    sums[k] = row[k] +% if k >= distance { row[k - distance] } else { 0 }
  }

  sums
}

fn Grid.start_second_lap(edit self, buckets: ProofOnly<List<u32>>, grain_count: Size) {
  proved require grain_count == buckets.size and @has_counted(buckets)
  claim @spans(buckets.size) and @has_counted(buckets)
  claim @start(@hash.bucket_count) == below(buckets, @hash.bucket_count)

  (lap, size) = (Int(@hash.bucket_count), @hash.stride + 2)
  add_to_each(@starts[..lap], u32(grain_count), edit @starts[lap..][..size])
}

simd fn add_to_each(from: [u32], amount: u32, edit to: [u32]) {
  require to.size <= from.size
  claim every k in 0..to.size { to[k] == Int(from[k]) + amount }

  for k, edit sum in to { sum = from[k] + amount }
}

fn Grid.place(edit self, buckets: [u32], movers: [Mover]) {
  proved require @has_counted(buckets) and are_movers(movers, buckets)
  proved require movers.size <= @arrivals.size and are_arrivals(@arrivals[..movers.size], movers)
  claim @has_sorted(buckets) and @hash == old @hash
  claim never allocates
  claim terminates

  @version += Int(movers.size > 0)
  @start_second_lap(proof_only(buckets), buckets.size)
  (starts, arrivals) = (@starts[..@hash.bucket_count + 1], @arrivals[..movers.size])
  place_movers(proof_only(buckets), starts, movers, arrivals, edit @places)
  make_runs(buckets, movers, arrivals, @places, edit @runs)
  proof order.places_differ(buckets)
  prove every i in 0..buckets.size { @is_home(place_of(buckets, i), buckets[i]) } by {
    order.place_is_in_bucket(buckets, i)
  }

  proof stayers_keep_order(buckets, movers)
}

// In each bucket, the movers that rose into it come first, then the grains that stayed, and then
// the movers that fell into it. So the movers' places follow from the starts.
fn place_movers(
  buckets: ProofOnly<List<u32>>,
  starts: [u32],
  movers: [Mover],
  arrivals: [u32],
  edit places: [u32],
) {
  proved require are_movers(movers, buckets) and are_arrivals(arrivals, movers)
  proved require every bucket in 0..starts.size { starts[bucket] == below(buckets, bucket) }
  claim are_placed(arrivals, arrivals.size, movers, buckets, places)

  var first: Size = 0
  while first < arrivals.size {
    invariant first == 0
      or first == arrivals.size
      or movers[arrivals[first - 1]].bucket < movers[arrivals[first]].bucket

    bucket = movers[arrivals[first]].bucket
    var end = first + 1
    while end < arrivals.size and movers[arrivals[end]].bucket == bucket {
      invariant first < end <= arrivals.size and movers[arrivals[end - 1]].bucket == bucket

      end += 1
    }

    for k in first..end {
      // The movers that arrive before this one have their places.
      invariant are_placed(arrivals, k, movers, buckets, places)

      proof mover_place(buckets, movers, arrivals, first, k, end, movers[arrivals[k]])
      places[arrivals[k]] = if movers[arrivals[k]].is_rising {
        u32(starts[bucket] + (k - first))
      } else {
        u32(starts[bucket + 1] - (end - k))
      }
    }

    first = end
  }
}

// The grains that stayed fill the places that the movers leave.
fn make_runs(buckets: [u32], movers: [Mover], arrivals: [u32], places: [u32], edit runs: Runs) {
  proved require are_movers(movers, buckets) and are_arrivals(arrivals, movers)
  proved require are_placed(arrivals, arrivals.size, movers, buckets, places)
  claim follows(runs, buckets, movers, buckets.size)

  proof places_rise(buckets, movers, arrivals, places)
  runs.clear()
  grain_count = buckets.size
  var from: Size = 0, to: Size = 0, left: Size = 0, arrived: Size = 0
  while from < grain_count {
    // The runs so far are right.
    invariant follows(runs, buckets, movers, from)

    // The next grain that stayed takes the next place that's free.
    invariant is_level(buckets, movers, from, to)
    invariant every k in 0..movers.size { (k < left) == (movers[k].index < from) }
    invariant every k in 0..movers.size { (k < arrived) == (places[arrivals[k]] < to) }
    decreases (grain_count - from, max(movers.size - arrived, 0))

    next_leaving = if left < movers.size { Int(movers[left].index) } else { grain_count }
    next_taken = if arrived < movers.size { Int(places[arrivals[arrived]]) } else { grain_count }
    if from == next_leaving {
      runs.add(1, places[left], is_mover: true)
      (from, left) = (from + 1, left + 1)
    } else if arrived < movers.size and to == next_taken {
      proof skip_taken(buckets, movers, from, to, arrivals[arrived])
      (to, arrived) = (to + 1, arrived + 1)
    } else {
      size = min(next_leaving - from, next_taken - to)
      if size <= 0 {
        panic("the movers are in order, and leave a place for every grain")
      }

      prove every k in 0..movers.size { not (to <= places[k] < to + size) }
      proof run_of_stayers(buckets, movers, from, to, size)
      runs.add(size, to, is_mover: false)
      (from, to) = (from + size, to + size)
    }
  }
}

// A grain is tested against two runs of others: from the one after it up to `own_end`, and from
// `above_start` up to `above_end`. Any of these may be in the second lap.
pub data Neighbors { own_end: u32, above_start: u32, above_end: u32 }

// A grain looks at only half of its neighbors: the rest of its own bucket, the next bucket, and the
// three in the row above. The other half look at it. Grains that are only there because their cell
// shares a bucket are too far away to touch.
pub inline fn Grid.neighbors(self, bucket: Size) -> Neighbors {
  claim result.own_end == @start(bucket + 2)
  claim result.above_start == @start(bucket + @hash.stride - 1)
  claim result.above_end == @start(bucket + @hash.stride + 2)

  above = bucket + @hash.stride
  Neighbors {
    own_end: @starts[bucket + 2],
    above_start: @starts[above - 1],
    above_end: @starts[above + 2],
  }
}

// How many times grain j is among those that grain i is tested against. There are `total` grains.
pub spec fn Grid.times_tested(self, i: Int, bucket: Int, j: Int, total: Int) -> Int {
  above = bucket + @hash.stride
  times_in(j, i + 1, @start(bucket + 2), total)
    + times_in(j, @start(above - 1), @start(above + 2), total)
}

// How many times grain j is in from..to, which may run into the second lap.
pub spec fn times_in(j: Int, from: Int, to: Int, total: Int) -> Int {
  Int(from <= j < to) + Int(from <= j + total < to)
}

// Two grains that touch are tested against each other exactly once, whichever cells share their
// buckets, and no grain is tested against itself.
pub proof fn touching_pair_is_tested_once(grid: Grid, grains: Grains, i: Int, j: Int, reach: F64) {
  require grid.holds(grains),
    0 <= i < grains.size,
    0 <= j < grains.size,
    0.0 <= reach <= cell_hash.max_reach(grid.hash.spread)
  require is_within(
    grains.centers[j].x - grains.centers[i].x,
    grains.centers[j].y - grains.centers[i].y,
    reach,
  )
  claim grid.times_tested(i, grains.buckets[i], j, grains.size)
      + grid.times_tested(j, grains.buckets[j], i, grains.size)
    == Int(i != j)

  cell_hash.touching_buckets_are_neighbors(grid.hash, grains.centers[i], grains.centers[j], reach)
}
