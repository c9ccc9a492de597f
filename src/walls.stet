// Finds where grains press on the glass, and works out those forces for a block of contacts at
// once.
import masks
import ./contact { Material }
import ./contacts { Contacts, first_wall }
import ./forces { Load, far_apart, press }
import ./glass { Glass, Touch, Wall, slope_nx, slope_ny }
import ./grains { Center, Motion, View, average_radius }
import ./pair_search { Outlines, tile_size }
import ./vector_code { first_lanes, lanes, prefer_avx512, zeros }

const left_wall = first_wall + u32(Int(Wall.left))
const right_wall = first_wall + u32(Int(Wall.right))
const end_wall = first_wall + u32(Int(Wall.end))

// A bit for each grain of a block that may touch a side, and for each that may touch an end.
data Marks { sides: u16 = 0, ends: u16 = 0 }

// Scratch space, for some grains' contacts with the walls. Like the search's pairs, these include a
// few that only nearly touch.
pub type WallBatch {
  pub contacts: Contacts,
  // For each block of the part, which starts at grain `first`.
  first: Size,
  marks: List<Marks>,
  // For each contact: its grain, the way toward the wall, and their overlap.
  centers: List<Center>,
  motions: List<Motion>,
  nxs: List<F32>,
  nys: List<F32>,
  overlaps: List<F32>,
}
  where motions.size == centers.size
    and nxs.size == centers.size
    and nys.size == centers.size
    and overlaps.size == centers.size

pub fn WallBatch.new(first: Size, end: Size) -> WallBatch {
  capacity = Wall.all.size * min(end - first, tile_size)
  numbers = List.filled(capacity + lanes, F32(0))
  WallBatch {
    contacts: Contacts.new(capacity),
    first,
    marks: List.filled((end - first).ceil_div(lanes), Marks {}),
    centers: List.filled(numbers.size, Center {}),
    motions: List.filled(numbers.size, Motion {}),
    nxs: numbers,
    nys: numbers,
    overlaps: numbers,
  }
}

// Notes which of the grains in from..to are near a wall, while the search has their outlines.
pub simd fn WallBatch.mark(edit self, glass: Glass, outlines: Outlines, from: Size, to: Size) {
  require from < to <= from + tile_size
  claim never allocates

  rough = glass.rough()
  edit marks = @marks[(from - @first) / lanes..][..(to - from).ceil_div(lanes)]
  for block, edit mark in marks {
    (at, end) = (block * lanes, (block + 1) * lanes)
    (xs, ys, radii) = (outlines.xs[at..end], outlines.ys[at..end], outlines.radii[at..end])
    mark.sides = masks.bitmask_x16(k => rough.is_near_side(xs[k], ys[k], radii[k]))
    mark.ends = masks.bitmask_x16(k => rough.is_near_end(ys[k], radii[k]))
  }
}

// Finds the contacts of up to a tile of grains that have been marked.
pub fn WallBatch.find(edit self, glass: Glass, grains: View, from: Size, to: Size) {
  claim never allocates

  @contacts.count = 0
  for first in from..to by 64 {
    // Taking four blocks at once saves branches that are hard to predict.
    var sides: u64 = 0, ends: u64 = 0
    for block, mark in @marks[(first - @first) / lanes..].first_items(4) {
      sides |= u64(mark.sides) << (block * lanes)
      ends |= u64(mark.ends) << (block * lanes)
    }

    var near = (sides | ends) & (u64.max_value() >> max(64 - (to - first), 0))
    while near != 0 {
      k = masks.first_set_bit(near)
      (grain, i) = (u32(first + k), first + k - grains.first)
      (center, motion) = (grains.centers[i], grains.motions[i])
      if (sides >> k) & 1 != 0 {
        // A grain can only touch both sides if it's over the middle.
        if center.x.abs() < F64(average_radius + motion.excess) {
          @add(grain, left_wall, center, motion)
          @add(grain, right_wall, center, motion)
        } else {
          @add(grain, left_wall + u32(center.x > 0.0), center, motion)
        }
      }

      if (ends >> k) & 1 != 0 { @add(grain, end_wall, center, motion) }
      near = masks.clear_first_set_bit(near)
    }
  }

  @measure(glass)
}

inline fn WallBatch.add(edit self, grain: u32, wall: u32, center: Center, motion: Motion) {
  (@centers[@contacts.count], @motions[@contacts.count]) = (center, motion)
  @contacts.add(grain, wall)
}

// Works out how each grain presses on its wall.
simd fn WallBatch.measure(edit self, glass: Glass) {
  prefer_avx512()
  for at in 0..@contacts.count by lanes {
    (centers, motions) = (@centers[at..at + lanes], @motions[at..at + lanes])
    walls = @contacts.seconds[at..at + lanes]
    var x = [0.0; lanes], y = [0.0; lanes], radius = [0.0; lanes], side = [0.0; lanes]
    for k in 0..lanes { (x[k], y[k]) = (centers[k].x, centers[k].y) }
    for k in 0..lanes { radius[k] = F64(average_radius + motions[k].excess) }
    for k in 0..lanes {
      side[k] = if walls[k] == left_wall { -1.0 } else { 1.0 }
    }

    var nx = zeros(), ny = zeros(), overlap = zeros()
    for k in 0..lanes {
      is_end = walls[k] == end_wall
      on_side = radius[k] - glass.clearance(x[k], y[k], side[k])
      depth = if is_end { glass.end_overlap(y[k], radius[k]) } else { on_side }
      upward: F32 = if is_end { 1.0 } else { slope_ny }
      nx[k] = if is_end { 0.0 } else if walls[k] == left_wall { -slope_nx } else { slope_nx }
      ny[k] = if y[k] < 0.0 { -upward } else { upward }
      overlap[k] = if depth > 0.0 { F32(depth) } else { far_apart }
    }

    @nxs[at..at + lanes].copy_from(nx)
    @nys[at..at + lanes].copy_from(ny)
    @overlaps[at..at + lanes].copy_from(overlap)

    near_sides = masks.bitmask_x16(k => (walls[k] != end_wall) & (overlap[k] > far_apart))
    beside = masks.bitmask_x16(k => glass.is_beside_slope(x[k], y[k], side[k]))
    var on_lips = u64(first_lanes(@contacts.count - at) & near_sides & ~beside)
    while on_lips != 0 {
      k = masks.first_set_bit(on_lips)
      touch = glass.lip_touch(
        centers[k].x,
        centers[k].y,
        F64(average_radius + motions[k].excess),
        if walls[k] == left_wall { -1.0 } else { 1.0 },
      ) else Touch { nx: 0.0, ny: 0.0, overlap: far_apart }
      (@nxs[at + k], @nys[at + k], @overlaps[at + k]) = (touch.nx, touch.ny, touch.overlap)
      on_lips = masks.clear_first_set_bit(on_lips)
    }
  }
}

// Brings the shears up to date, and adds the forces to the loads. loads[0] is for grain `first`.
pub simd fn WallBatch.press(edit self, material: Material, first: Size, edit loads: [Load]) {
  claim never allocates

  var forces = [Load {}; lanes]
  for at in 0..@contacts.count by lanes {
    (nx, ny, overlap) = (@nxs[at..at + lanes], @nys[at..at + lanes], @overlaps[at..at + lanes])
    motions = @motions[at..at + lanes]
    edit shears = @contacts.shears[at..at + lanes]
    var vx = zeros(), vy = zeros(), rim = zeros()
    for k in 0..lanes {
      (vx[k], vy[k], rim[k]) = (motions[k].vx, motions[k].vy, motions[k].rim)
    }

    var fx = zeros(), fy = zeros(), rubs = zeros()
    for k in 0..lanes {
      touch = Touch { nx: nx[k], ny: ny[k], overlap: overlap[k] }
      (load, shear) = press(material, touch, -vx[k], -vy[k], rim[k], shears[k])
      (fx[k], fy[k], rubs[k], shears[k]) = (load.x, load.y, load.rub, shear)
    }

    for k in 0..lanes {
      forces[k] = Load { x: fx[k], y: fy[k], rub: rubs[k], spare: rubs[k] }
    }

    for k, grain in @contacts.firsts[at..min(at + lanes, @contacts.count)] {
      loads[grain - first].add(forces[k])
    }
  }
}
