// Seeks contacts in neighboring cells, for a block of grains at once.
//
// Grains that are sorted next to each other have their neighbors about equally far ahead in the
// list. So a block is tested against the block that's one grain ahead, then two ahead, and so on
// through the few offsets at which any of its grains has a neighbor.
import masks
import ./contacts { Contacts }
import ./grain { is_within }
import ./grains { View, average_radius }
import ./grid { Grid, times_in }
import ./vector_code { Floats, lanes, prefer_avx512, zeros }

// The most grains that one search covers. All that's worked on for a tile stays in the nearest
// cache.
pub const tile_size = 256

// A lane notes up to `slots` hits, each as the number of the offset at which it was made.
const slots = 4
const slot_bits = 6
const max_offsets = (1 << slot_bits) - 1

const max_outlines = 4 * tile_size

// An outline is wider than its grain by more than rounding to F32 can take away.
const margin: F32 = 2e-6
const margin_per_distance: F32 = F32.epsilon()

// A pair is first noted as one number, which has its first grain's place in the tile in the low
// `place_bits`, and above them how far ahead its second is.
const place_bits = 8
const max_gap = (1 << (32 - place_bits)) - max_offsets - 1

type Indexes = [u32; lanes]

// The offsets at which a block has neighbors are numbered from 1 to `last`. Up to `own`, that's the
// offset itself. The rest are for the row above, and are `gap` farther on.
data Offsets { own: Int = 0, gap: Int = 0, last: Int = 0 }

fn Offsets.fit(self) -> Bool { @last <= max_offsets and @gap <= max_gap }

// A tile's grains and their neighbors, in F32.
pub data Outlines {
  xs: [F32; max_outlines] = [0.0; max_outlines],
  ys: [F32; max_outlines] = [0.0; max_outlines],
  radii: [F32; max_outlines] = [0.0; max_outlines],
  // The offsets' numbers, which are quicker to load from here than to convert, or to read from a
  // const.
  numbers: [F32; max_offsets + 1] = counting_up(),
}

fn counting_up() -> [F32; max_offsets + 1] {
  var numbers = [F32(0); max_offsets + 1]
  for number in 0..=max_offsets { numbers[number] = F32(number) }
  numbers
}

data Block {
  offsets: Offsets = Offsets {},
  // Where each grain's neighbors end, as an offset.
  ends: Indexes = [0; lanes],
  hits: Indexes = [0; lanes],
}

// Scratch space for a search.
pub type PairSearch {
  // After a search, these start with its tile.
  pub readonly outlines: Outlines = Outlines {},
  blocks: [Block; tile_size / lanes] = [Block {}; tile_size / lanes],
  // The tile and the version of the grid that the blocks' offsets are for.
  measured: (Size, Size, Int) = (0, 0, 0),
  notes: [u32; slots * tile_size + lanes] = [0; slots * tile_size + lanes],
}

pub fn PairSearch.new() -> PairSearch { PairSearch {} }

// Adds the pairs whose first grain is in the tile from..to, in order of that grain and then of how
// far ahead the second is. Every pair that touches is there once. So are a few that nearly touch,
// which the forces leave out.
pub fn PairSearch.find_pairs(
  edit self,
  grid: Grid,
  grains: View,
  from: Size,
  to: Size,
  edit found: Contacts,
) {
  require from % lanes == 0, from < to <= from + tile_size
  claim never allocates

  left_out = @outlines.trace_tile(grid, grains, from, to) else {
    @outlines.trace(grains, from, to, 0)
    add_pairs_singly(grid, grains, from, to, edit found)
    return
  }

  edit blocks = @blocks[..(to - from).ceil_div(lanes)]
  if @measured != (from, to, grid.version) { measure(grid, grains, from, to, edit blocks) }
  @measured = (from, to, grid.version)
  test_blocks(@outlines, left_out, edit blocks, grid, grains, to)

  var next: Size = 0
  while next < blocks.size {
    (stop, noted) = note_pairs(blocks, next, edit @notes)
    add_noted(@notes, noted, u32(from), u32(grains.total), edit found)
    first = from + stop * lanes
    add_pairs_singly(grid, grains, first, min(first + lanes, to), edit found)
    next = stop + 1
  }
}

// Traces the tile from the start of the outlines, and then its neighbors in the row above. Returns
// how many grains between the two were left out, or none if there's no room.
fn Outlines.trace_tile(edit self, grid: Grid, grains: View, from: Size, to: Size) -> Int? {
  // A lane may be tested against grains up to a block away from its own neighbors.
  last = grid.neighbors(grains.bucket(to - 1))
  (own_end, end) = (Int(last.own_end) + lanes, Int(last.above_end))
  above_start = Int(grid.neighbors(grains.bucket(from)).above_start) - lanes
  lap = if above_start >= grains.total { grains.total } else { 0 }
  start = above_start - ((above_start - lap) & (lanes - 1))
  left_out = max(start - own_end, 0)
  if end - from - left_out + 2 * lanes > max_outlines { return none }

  if left_out == 0 {
    @trace(grains, from, end, 0)
  } else {
    @trace(grains, from, own_end, 0)
    @trace(grains, start, end, own_end - from)
  }

  edit beyond = @xs[end - from - left_out..][..lanes]
  for k in 0..lanes { beyond[k] = F32.infinity() }
  left_out
}

// Traces the grains from..to, which may run into the second lap, to the outlines from `at` on.
simd fn Outlines.trace(edit self, grains: View, from: Int, to: Int, at: Int) {
  require to <= 2 * grains.total

  var next = from
  while next < to {
    decreases to - next

    lap = if next >= grains.total { grains.total } else { 0 }
    index = next - lap - grains.first
    (centers, motions) =
      (grains.centers[index..index + lanes], grains.motions[index..index + lanes])
    var x = zeros(), y = zeros(), radius = zeros()
    for k in 0..lanes { (x[k], y[k]) = (F32(centers[k].x), F32(centers[k].y)) }
    for k in 0..lanes {
      widened = motions[k].excess + (average_radius + margin)
      radius[k] = (x[k].abs() + y[k].abs()).mul_add(margin_per_distance, widened)
    }

    place = at + next - from
    edit xs = @xs[place..place + lanes]
    edit ys = @ys[place..place + lanes]
    edit radii = @radii[place..place + lanes]
    for k in 0..lanes { (xs[k], ys[k], radii[k]) = (x[k], y[k], radius[k]) }
    next = min(next + lanes, lap + grains.total)
  }
}

// Works out the offsets of each block of the tile from..to.
simd fn measure(grid: Grid, grains: View, from: Size, to: Size, edit blocks: [Block]) {
  prefer_avx512()
  var own_ends = [u32(0); lanes], starts = [u32(0); lanes], ends = [u32(0); lanes]
  for number, edit block in blocks {
    first = from + number * lanes
    count = min(lanes, to - first)
    buckets = grains.buckets[first - grains.first..][..lanes]
    lowest = buckets[0]
    if buckets[count - 1] - lowest < 2 * lanes {
      var steps = [u32(0); lanes]
      for k in 0..lanes { steps[k] = buckets[k] -% lowest }
      above = Int(lowest) + grid.hash.stride
      own_ends = look_up(grid.starts, Int(lowest) + 2, steps)
      starts = look_up(grid.starts, above - 1, steps)
      ends = look_up(grid.starts, above + 2, steps)
    } else {
      (own_ends, starts, ends) = scattered_neighbors(grid, buckets[..count])
    }

    // Only a dummy's offsets can wrap.
    var own_end: u32 = 0, start = u32.max_value(), end: u32 = 0
    for k in 0..lanes {
      i = u32.wrap(first) +% u32(k)
      is_real = u32(k) < u32.wrap(count)
      has_above = is_real & (starts[k] < ends[k])
      own_end = max(own_end, if is_real { own_ends[k] -% i } else { 0 })
      start = min(start, if has_above { starts[k] -% i } else { u32.max_value() })
      end = max(end, if has_above { ends[k] -% i } else { 0 })
      block.ends[k] = if is_real { ends[k] -% i } else { 0 }
    }

    gap = if end > own_end { max(Int(start) - own_end, 0) } else { 0 }
    block.offsets = Offsets { own: Int(own_end) - 1, gap, last: Int(max(end, own_end)) - 1 - gap }
  }
}

// Reads starts[from + step] for each step, with one shuffle. Dummies' steps can be anything.
inline fn look_up(starts: [u32], from: Int, steps: Indexes) -> Indexes {
  window = starts[from..from + 2 * lanes]
  var table = [u32(0); 2 * lanes], found = [u32(0); lanes]
  for k in 0..2 * lanes { table[k] = window[k] }
  for k in 0..lanes { found[k] = table[Int(steps[k] & (2 * lanes - 1))] }
  found
}

fn scattered_neighbors(grid: Grid, buckets: [u32]) -> (Indexes, Indexes, Indexes) {
  var own_ends = [u32(0); lanes], starts = [u32(0); lanes], ends = [u32(0); lanes]
  for k, bucket in buckets {
    near = grid.neighbors(bucket)
    (own_ends[k], starts[k], ends[k]) = (near.own_end, near.above_start, near.above_end)
  }

  (own_ends, starts, ends)
}

// Finds each block's hits. A lane's nearest one ends up in its lowest slot.
//
// Meanwhile it has the processor fetch what the next tile will need. Asking for all of that at once
// would stall it.
simd fn test_blocks(
  outlines: Outlines,
  left_out: Int,
  edit blocks: [Block],
  grid: Grid,
  grains: View,
  next_tile: Size,
) {
  bucket = grains.bucket(next_tile - 1)
  (new_bucket, new_grain) =
    (bucket + grid.hash.stride, grid.neighbors(bucket).above_end - grains.first)
  for number, edit block in blocks {
    if new_grain < grains.centers.size {
      for line in 0..4 {
        grains.centers.prefetch(new_grain + number * lanes + 4 * line)
        grains.motions.prefetch(new_grain + number * lanes + 4 * line)
      }

      grains.buckets.prefetch(next_tile - grains.first + (number + 1) * lanes)
      grid.starts.prefetch(new_bucket + (number + 2) * lanes)
    }

    if not block.offsets.fit() { continue }
    Offsets { own, gap, last } = block.offsets
    at = number * lanes
    (xs, ys) = (outlines.xs[at..at + lanes], outlines.ys[at..at + lanes])
    radii = outlines.radii[at..at + lanes]
    var x = zeros(), y = zeros(), radius = zeros(), hits = zeros()
    for k in 0..lanes { (x[k], y[k], radius[k]) = (xs[k], ys[k], radii[k]) }
    outlines.test(x, y, radius, at + gap - left_out, own, last, edit hits)
    outlines.test(x, y, radius, at, 0, own, edit hits)
    for k in 0..lanes {
      block.hits[k] = if block.ends[k] == 0 { 0 } else { u32(hits[k].to_int_clamped(0, 1 << 30)) }
    }
  }
}

// Tests a block against the one at origin + number, for each number from `high` down to just above
// `low`. The slots are the digits of a float, since shifting one in is then a single instruction.
inline fn Outlines.test(
  self,
  x: Floats,
  y: Floats,
  radius: Floats,
  origin: Int,
  low: Int,
  high: Int,
  edit hits: Floats,
) {
  if high <= low { return }
  if not (0 <= low
      and high <= max_offsets
      and -low <= origin + 1
      and origin < max_outlines - lanes - high) {
    panic("a block's neighbors have been traced")
  }

  for number in reverse low + 1..high + 1 {
    (at, digit) = (origin + number, @numbers[number])
    for k in 0..lanes {
      (dx, dy, reach) = (x[k] - @xs[at + k], y[k] - @ys[at + k], radius[k] + @radii[at + k])
      is_hit = dx.mul_add(dx, dy * dy) < reach * reach
      hits[k] = if is_hit { hits[k].mul_add(F32(1 << slot_bits), digit) } else { hits[k] }
    }
  }
}

// The number of slots that hold a hit, up to `slots`.
inline fn slots_in(hits: u32) -> u32 {
  var count: u32 = 0
  for slot in 0..slots {
    count = if hits >= u32(1) << (slot * slot_bits) { u32(slot + 1) } else { count }
  }

  count
}

data Notes { a: u32 = 0, b: u32 = 0, c: u32 = 0, d: u32 = 0 }

// Notes the pairs of the blocks from `first` on, with no branch that's hard to predict. Stops at
// one that has too many offsets or hits, or has a hit beyond its grain's neighbors, as it can where
// there are few buckets. Returns where it stopped, and the number of notes.
simd fn note_pairs(blocks: [Block], first: Size, edit notes: [u32]) -> (Size, Size) {
  var noted: Size = 0, rows = [Notes {}; lanes], counts = [u32(0); lanes]
  for number in first..blocks.size {
    block = blocks[number]
    if not block.offsets.fit() { return (number, noted) }

    (own, gap) = (u32.wrap(block.offsets.own), u32.wrap(block.offsets.gap))
    var in_slot = [[u32(0); lanes]; slots], farthest = [u32(0); lanes]
    for k in 0..lanes { counts[k] = slots_in(block.hits[k]) }
    for slot in 0..slots {
      for k in 0..lanes {
        hit = (block.hits[k] >> (slot * slot_bits)) & max_offsets
        offset = if hit > own { hit +% gap } else { hit }
        farthest[k] = max(farthest[k], offset)
        in_slot[slot][k] = (offset <<% place_bits) | (u32.wrap(number * lanes) +% u32(k))
      }
    }

    unusual = masks.bitmask_x16(
      k => (block.hits[k] >> (slots * slot_bits) != 0)
        | ((farthest[k] >= block.ends[k]) & (block.hits[k] != 0))
    )
    if unusual != 0 { return (number, noted) }

    for k in 0..lanes {
      rows[k] = Notes { a: in_slot[0][k], b: in_slot[1][k], c: in_slot[2][k], d: in_slot[3][k] }
    }

    // Every slot is written, and the next grain's overwrite those that were empty.
    edit room = notes[noted..noted + slots * lanes]
    var at: Size = 0
    for k in 0..lanes {
      row = rows[k]
      (room[at], room[at + 1], room[at + 2], room[at + 3]) = (row.a, row.b, row.c, row.d)
      at += counts[k]
    }

    noted += at
  }

  (blocks.size, noted)
}

// Adds the first `count` of a tile's notes to `found`.
simd fn add_noted(notes: [u32], count: Size, tile_start: u32, total: u32, edit found: Contacts) {
  for at in 0..count by lanes {
    block = notes[at..at + lanes]
    var firsts = [u32(0); lanes], seconds = [u32(0); lanes]
    for k in 0..lanes {
      firsts[k] = tile_start +% (block[k] & (tile_size - 1))
      second = firsts[k] +% (block[k] >> place_bits)
      seconds[k] = if second >= total { second - total } else { second }
    }

    to = found.count + at
    found.firsts[to..to + lanes].copy_from(firsts)
    found.seconds[to..to + lanes].copy_from(seconds)
  }

  found.count += count
}

// Takes one pair at a time, for grains that the vector code can't.
fn add_pairs_singly(grid: Grid, grains: View, from: Size, to: Size, edit found: Contacts) {
  // A pair is added as many times as the grid has it tested if it touches, and otherwise never.
  claim every i in 0..grains.total {
    every j in 0..grains.total {
      found.times_listed(i, j)
        == (old found).times_listed(i, j)
          + if from <= i < to { times_due(grid, grains, i, j) } else { 0 }
    }
  }

  for i in from..to {
    near = grid.neighbors(grains.bucket(i))
    add_run(grains, i, i + 1, near.own_end, edit found)
    add_run(grains, i, near.above_start, near.above_end, edit found)
  }
}

spec fn times_due(grid: Grid, grains: View, i: Int, j: Int) -> Int {
  bucket = grains.buckets.get(i - grains.first) else 0
  if are_touching(grains, i, j) { grid.times_tested(i, bucket, j, grains.total) } else { 0 }
}

spec fn are_touching(grains: View, i: Int, j: Int) -> Bool {
  (a, b) = (i - grains.first, j - grains.first)
  0 <= a < grains.centers.size
    and 0 <= b < grains.centers.size
    and is_within(
      grains.centers[b].x - grains.centers[a].x,
      grains.centers[b].y - grains.centers[a].y,
      F64(grains.motions[a].excess + grains.motions[b].excess) + F64(2.0 * average_radius),
    )
}

inline fn add_run(grains: View, i: Size, from: Size, to: Size, edit found: Contacts) {
  claim every first in 0..grains.total {
    every second in 0..grains.total {
      added = if first == i and are_touching(grains, i, second) {
        times_in(second, from, to, grains.total)
      } else {
        0
      }

      found.times_listed(first, second) == (old found).times_listed(first, second) + added
    }
  }

  (a, excess) = (grains.centers[i - grains.first], grains.motions[i - grains.first].excess)
  for next in from..to {
    j = if next >= grains.total { next - grains.total } else { next }
    b = grains.centers[j - grains.first]
    reach = F64(excess + grains.motions[j - grains.first].excess) + F64(2.0 * average_radius)
    if is_within(b.x - a.x, b.y - a.y, reach) { found.add(u32(i), u32(j)) }
  }
}
