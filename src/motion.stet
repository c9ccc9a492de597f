// Moves grains under their loads, and hashes their new cells.
import masks
import ./cell_hash { CellHash, is_in_range }
import ./forces { Load }
import ./grid { Mover, Movers }
import ./grains { Center, Motion, average_radius, first_lanes, lanes, zeros }

const gravity: F32 = 1.0

// Moves `count` grains from index `first` on, and returns how many of them are then above the neck.
// The slices start at that grain, and are of whole blocks.
//
// This is the semi-implicit Euler method, which moves a grain at its new velocity.
pub simd fn move_grains(
  edit centers: [Center],
  edit motions: [Motion],
  edit spins: [F32],
  edit buckets: [u32],
  loads: [Load],
  first: Size,
  count: Size,
  dt: F32,
  hash: CellHash,
  edit movers: Movers,
) -> Size {
  require motions.size == centers.size, spins.size == centers.size
  require buckets.size == centers.size, loads.size == centers.size
  claim never allocates

  var above: Size = 0
  for at in 0..count by lanes {
    edit center = centers[at..at + lanes]
    edit motion = motions[at..at + lanes]
    edit spin = spins[at..at + lanes]
    edit bucket = buckets[at..at + lanes]
    load = loads[at..at + lanes]

    var fx = zeros(), fy = zeros(), rub = zeros()
    var vx = zeros(), vy = zeros(), rim = zeros(), excess = zeros(), turn = zeros()
    for k in 0..lanes { (fx[k], fy[k], rub[k]) = (load[k].x, load[k].y, load[k].rub) }

    for k in 0..lanes {
      (vx[k], vy[k], excess[k]) = (motion[k].vx, motion[k].vy, motion[k].excess)
    }

    for k in 0..lanes {
      radius = average_radius + excess[k]
      kick = dt / (4.0 * radius * radius)
      vx[k] += kick * fx[k]
      vy[k] = vy[k] + kick * fy[k] - dt * gravity
      turn[k] = spin[k] + 2.0 * kick * rub[k] / radius
      rim[k] = turn[k] * radius
    }

    for k in 0..lanes { spin[k] = turn[k] }
    for k in 0..lanes {
      motion[k] = Motion { vx: vx[k], vy: vy[k], rim: rim[k], excess: excess[k] }
    }

    var x = [0.0; lanes], y = [0.0; lanes]
    for k in 0..lanes {
      (x[k], y[k]) = (center[k].x + F64(dt * vx[k]), center[k].y + F64(dt * vy[k]))
    }

    for k in 0..lanes { center[k] = Center { x: x[k], y: y[k] } }
    var hashed = [u32(0); lanes]
    for k in 0..lanes { hashed[k] = hash.bucket_at(x[k], y[k]) }

    real = first_lanes(count - at)
    in_range = masks.bitmask_x16(k => is_in_range(x[k], y[k]))
    if real & ~u32(in_range) != 0 { panic("a grain is never far from the glass") }
    above += (real & masks.bitmask_x16(k => y[k] > 0.0)).count_ones()

    var changed = u64(real & masks.bitmask_x16(k => hashed[k] != bucket[k]))
    while changed != 0 {
      k = masks.first_set_bit(changed)
      now = hash.bucket_at(center[k].x, center[k].y)
      movers.add(Mover { index: u32(first + at + k), bucket: now, is_rising: now > bucket[k] })
      bucket[k] = now
      changed = masks.clear_first_set_bit(changed)
    }
  }

  above
}
