// Moves grains under their loads, and hashes their new cells.
import masks
import ./cell_hash { is_in_range }
import ./forces { Load }
import ./grains { Center, Motion, average_radius }
import ./grid { Grid, Mover, Movers, movers_join }
import ./vector_code { first_lanes, lanes, zeros }

const gravity: F32 = 1.0

// True if the first `count` grains of the slices, which start at grain `first`, have had their
// move: they've been hashed again and counted, and are the sizes that they were. If they were at
// home in the grid, `movers` has those that no longer are.
pub spec fn have_moved(
  grid: Grid,
  first: Int,
  count: Int,
  centers: [Center],
  motions: [Motion],
  before: [Motion],
  buckets: [u32],
  movers: [Mover],
  above: Int,
  were_home: Bool,
) -> Bool {
  0 <= count <= centers.size
    and count <= motions.size
    and count <= before.size
    and count <= buckets.size
    and (every k in 0..count { grid.hash.gives(centers[k], buckets[k]) })
    and (every k in 0..count { identical(motions[k].excess, before[k].excess) })
    and (not were_home or grid.has_movers(movers, buckets, first, first + count))
    and above == above_neck(centers[..count])
}

// The number of grains whose centers are above the neck.
pub spec fn above_neck(centers: [Center]) -> Int { centers.count(center => center.y > 0.0) }

// True if the grains in from..to are in their buckets' places. The slice starts at grain `first`.
pub spec fn are_home(grid: Grid, buckets: [u32], first: Int, from: Int, to: Int) -> Bool {
  first <= from
    and to - first <= buckets.size
    and every i in from..to { grid.is_home(i, buckets[i - first]) }
}

// Moves `count` grains from index `first` on, and returns how many of them are then above the neck.
// The slices start at that grain, and are of whole blocks.
//
// This is the semi-implicit Euler method, which moves a grain at its new velocity.
pub simd fn move_grains(
  edit centers: [Center],
  edit motions: [Motion],
  edit spins: [F32],
  edit buckets: [u32],
  loads: [Load],
  first: Size,
  count: Size,
  dt: F32,
  grid: Grid,
  edit movers: Movers,
) -> Size {
  require motions.size == centers.size, spins.size == centers.size
  require buckets.size == centers.size, loads.size == centers.size
  proved require grid.is_sound() and count <= centers.size
  spec were_home = are_home(grid, old buckets, first, first, first + count)
  spec earlier = (old movers).listed()
  claim earlier.size <= movers.listed().size and movers.listed()[..earlier.size] == earlier
  claim have_moved(
    grid,
    first,
    count,
    centers,
    motions,
    old motions,
    buckets,
    movers.listed()[earlier.size..],
    result,
    were_home,
  )
  claim never allocates

  var above: Size = 0
  for number in 0..count.ceil_div(lanes) {
    spec done = min(number * lanes, count)

    invariant have_moved(
      grid,
      first,
      done,
      centers,
      motions,
      old motions,
      buckets,
      movers.listed()[earlier.size..],
      above,
      were_home,
    )
    invariant every k in number * lanes..buckets.size {
      buckets[k] == (old buckets)[k] and identical(motions[k], (old motions)[k])
    }

    at = number * lanes
    spec was = buckets
    spec were = centers
    spec noted = movers.listed()
    edit center = centers[at..at + lanes]
    (x, y) = move_block(
      edit center,
      edit motions[at..at + lanes],
      edit spins[at..at + lanes],
      loads[at..at + lanes],
      dt,
    )
    above += count_above(y, count - at, proof_only(center))
    rehash(grid, x, y, center, first + at, count - at, edit buckets[at..at + lanes], edit movers)
    spec end = min(at + lanes, count)
    prove above_neck(centers[..end])
      == above_neck(were[..at]) + above_neck(centers[at..at + lanes][..end - at])

    // The earlier blocks' movers and this one's are together all the movers so far.
    proof if were_home {
      movers_join(
        grid,
        movers.listed()[earlier.size..],
        noted.size - earlier.size,
        buckets,
        was,
        buckets[at..at + lanes],
        first,
        first + at,
        first + end,
      )
    }
  }

  above
}

// Returns the new centers again, as vectors.
inline fn move_block(
  edit center: [Center],
  edit motion: [Motion],
  edit spin: [F32],
  load: [Load],
  dt: F32,
) -> ([F64; lanes], [F64; lanes]) {
  require center.size == lanes, motion.size == lanes, spin.size == lanes, load.size == lanes
  claim every k in 0..lanes {
    identical(center[k], Center { x: result.0[k], y: result.1[k] })
  }

  claim every k in 0..lanes { identical(motion[k].excess, (old motion)[k].excess) }

  var fx = zeros(), fy = zeros(), rub = zeros()
  var vx = zeros(), vy = zeros(), rim = zeros(), excess = zeros(), turn = zeros()
  for k in 0..lanes { (fx[k], fy[k], rub[k]) = (load[k].x, load[k].y, load[k].rub) }

  for k in 0..lanes {
    (vx[k], vy[k], excess[k]) = (motion[k].vx, motion[k].vy, motion[k].excess)
  }

  for k in 0..lanes {
    radius = average_radius + excess[k]
    kick = dt / (4.0 * radius * radius)
    vx[k] += kick * fx[k]
    vy[k] = vy[k] + kick * fy[k] - dt * gravity
    turn[k] = spin[k] + 2.0 * kick * rub[k] / radius
    rim[k] = turn[k] * radius
  }

  for k in 0..lanes { spin[k] = turn[k] }
  for k in 0..lanes {
    motion[k] = Motion { vx: vx[k], vy: vy[k], rim: rim[k], excess: excess[k] }
  }

  var x = [0.0; lanes], y = [0.0; lanes]
  for k in 0..lanes {
    (x[k], y[k]) = (center[k].x + F64(dt * vx[k]), center[k].y + F64(dt * vy[k]))
  }

  for k in 0..lanes { center[k] = Center { x: x[k], y: y[k] } }
  (x, y)
}

// Of a block, only the first `count` are real.
inline fn count_above(y: [F64; lanes], count: Size, center: ProofOnly<List<Center>>) -> Size {
  proved require center.size == lanes and every k in 0..lanes { identical(center[k].y, y[k]) }
  claim result == above_neck(center[..min(count, lanes)])

  mask = first_lanes(count) & masks.bitmask_x16(k => y[k] > 0.0)
  prove every k in 0..lanes { is_set(mask, k) == (k < count and center[k].y > 0.0) }
  prove mask.count_ones() == set_below(mask, lanes)
  prove every k in 0..lanes + 1 { set_below(mask, k) == above_neck(center[..min(count, k)]) }
  mask.count_ones()
}

spec fn is_set(mask: u64, k: Int) -> Bool { 0 <= k < 64 and (mask >> k) & 1 == 1 }

spec fn set_below(mask: u64, k: Int) -> Int {
  if k <= 0 { 0 } else { set_below(mask, k - 1) + Int(is_set(mask, k - 1)) }
}

// Hashes a block's grains, from index `first` on, and notes those that have changed bucket.
inline fn rehash(
  grid: Grid,
  x: [F64; lanes],
  y: [F64; lanes],
  center: [Center],
  first: Size,
  count: Size,
  edit bucket: [u32],
  edit movers: Movers,
) {
  require center.size == lanes, bucket.size == lanes
  spec size = min(count, lanes)
  proved require grid.is_sound()
  spec were_home = are_home(grid, old bucket, first, first, first + size)
  proved require every k in 0..lanes { identical(center[k], Center { x: x[k], y: y[k] }) }
  spec earlier = (old movers).listed()
  claim earlier.size <= movers.listed().size and movers.listed()[..earlier.size] == earlier
  claim every k in 0..size { grid.hash.gives(center[k], bucket[k]) }
  claim if were_home {
    grid.has_movers(movers.listed()[earlier.size..], bucket, first, first + size)
  }

  hash = grid.hash
  var hashed = [u32(0); lanes]
  for k in 0..lanes { hashed[k] = hash.bucket_at(x[k], y[k]) }

  real = first_lanes(count)
  in_range = masks.bitmask_x16(k => is_in_range(x[k], y[k]))
  if real & ~u32(in_range) != 0 { panic("a grain is never far from the glass") }

  var changed = u64(real & masks.bitmask_x16(k => hashed[k] != bucket[k]))
  spec var next = 0
  while changed != 0 {
    invariant every k in 0..64 {
      is_set(changed, k) == (next <= k < size and hashed[k] != (old bucket)[k])
    }

    invariant every k in 0..size {
      bucket[k] == if k < next { hashed[k] } else { (old bucket)[k] }
    }

    k = masks.first_set_bit(changed)
    prove is_set(changed, k) and every n in next..k { not is_set(changed, n) }
    now = hash.bucket_at(center[k].x, center[k].y)
    mover = Mover { index: u32(first + k), bucket: now, is_rising: now > bucket[k] }
    proof if were_home {
      one_more_mover(grid, movers.listed()[earlier.size..], bucket, first, next, k, mover)
    }

    movers.add(mover)
    bucket[k] = now
    changed = masks.clear_first_set_bit(changed)
    spec next = k + 1
  }
}

proof fn one_more_mover(
  grid: Grid,
  movers: [Mover],
  buckets: [u32],
  first: Int,
  next: Int,
  k: Int,
  mover: Mover,
) {
  require grid.is_sound(), grid.has_movers(movers, buckets, first, first + next), next <= k
  require are_home(grid, buckets, first, first + next, first + k + 1)
  require mover.index == first + k,
    mover.bucket != buckets[k],
    mover.bucket < grid.hash.bucket_count,
    mover.is_rising == (mover.bucket > buckets[k])
  claim grid.has_movers(
    movers + [mover],
    buckets.with_item_at(k, mover.bucket),
    first,
    first + k + 1,
  )
}
