// Finds where grains press on the glass, and works out those forces for a block of contacts at
// once.
import masks
import ./contact { Material }
import ./contacts { Contacts, first_wall }
import ./forces { Load, press }
import ./glass { Glass, Touch, Wall }
import ./grain { Grain, max_radius }
import ./grains { Motion, View, average_radius, first_lanes, lanes, zeros }

data Pressing { nx: F32 = 0.0, ny: F32 = 0.0, overlap: F32 = 0.0, spare: F32 = 0.0 }

// Scratch space, for some grains' contacts with the walls.
pub type WallBatch { pub contacts: Contacts, pressings: List<Pressing>, motions: List<Motion> }

pub fn WallBatch.new(grain_count: Size) -> WallBatch {
  capacity = Wall.all.size * grain_count
  WallBatch {
    contacts: Contacts.new(capacity),
    pressings: List.filled(capacity + lanes, Pressing {}),
    motions: List.filled(capacity + lanes, Motion {}),
  }
}

// Finds the contacts of the grains in from..to.
pub simd fn WallBatch.find(edit self, glass: Glass, grains: View, from: Size, to: Size) {
  claim never allocates

  @contacts.count = 0
  for first in from..to by lanes {
    centers = grains.centers[first - grains.first..][..lanes]
    motions = grains.motions[first - grains.first..][..lanes]
    var x = [0.0; lanes], y = [0.0; lanes]
    for k in 0..lanes { (x[k], y[k]) = (centers[k].x, centers[k].y) }
    is_near = masks.bitmask_x16(k => glass.is_near_wall(x[k], y[k], F64(max_radius)))

    var near = u64(first_lanes(to - first) & is_near)
    while near != 0 {
      k = masks.first_set_bit(near)
      grain = Grain { x: centers[k].x, y: centers[k].y, radius: average_radius + motions[k].excess }
      glass.each_touch(grain, (wall, touch) => {
        @pressings[@contacts.count] = Pressing {
          nx: touch.nx,
          ny: touch.ny,
          overlap: touch.overlap,
        }

        @motions[@contacts.count] = motions[k]
        @contacts.add(u32(first + k), first_wall + u32(Int(wall)))
      })

      near = masks.clear_first_set_bit(near)
    }
  }
}

// Brings the shears up to date, and adds the forces to the loads. loads[0] is for grain `first`.
pub simd fn WallBatch.press(edit self, material: Material, first: Size, edit loads: [Load]) {
  claim never allocates

  var forces = [Load {}; lanes]
  for at in 0..@contacts.count by lanes {
    (pressings, motions) = (@pressings[at..at + lanes], @motions[at..at + lanes])
    edit shears = @contacts.shears[at..at + lanes]
    var nx = zeros(), ny = zeros(), overlap = zeros(), vx = zeros(), vy = zeros(), rim = zeros()
    for k in 0..lanes {
      (nx[k], ny[k], overlap[k]) = (pressings[k].nx, pressings[k].ny, pressings[k].overlap)
    }

    for k in 0..lanes {
      (vx[k], vy[k], rim[k]) = (motions[k].vx, motions[k].vy, motions[k].rim)
    }

    var fx = zeros(), fy = zeros(), rubs = zeros()
    for k in 0..lanes {
      touch = Touch { nx: nx[k], ny: ny[k], overlap: overlap[k] }
      (load, shear) = press(material, touch, -vx[k], -vy[k], rim[k], shears[k])
      (fx[k], fy[k], rubs[k], shears[k]) = (load.x, load.y, load.rub, shear)
    }

    for k in 0..lanes {
      forces[k] = Load { x: fx[k], y: fy[k], rub: rubs[k], spare: rubs[k] }
    }

    for k, grain in @contacts.firsts[at..min(at + lanes, @contacts.count)] {
      loads[grain - first].add(forces[k])
    }
  }
}
