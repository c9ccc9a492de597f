// Works out the forces between grains, for a block of pairs at once.
import masks
import ./contact { Material }
import ./contacts { Contacts, Upcoming }
import ./glass { Touch }
import ./grain { is_within }
import ./grains { Center, Motion, View, average_radius }
import ./vector_code { first_lanes, lanes, unrolled, zeros }

// The force on a grain from one contact, or from several. `rub` acts at its rim, and so turns it.
// `spare` only fills out a vector, and may hold anything.
pub data Load { x: F32 = 0.0, y: F32 = 0.0, rub: F32 = 0.0, spare: F32 = 0.0 }

// The sum of its fields' sizes, for src/spare.stet.
pub const load_bytes = 4 + 4 + 4 + 4

pub inline fn Load.add(edit self, other: Load) {
  self = Load {
    x: @x + other.x,
    y: @y + other.y,
    rub: @rub + other.rub,
    spare: @spare + other.spare,
  }
}

// Adds what a contact does to its second grain, given what it does to its first. Multiplying by 1
// or -1 rounds nothing, and makes this one instruction.
pub inline fn Load.add_reaction(edit self, other: Load) {
  self = Load {
    x: other.x.mul_add(-1.0, @x),
    y: other.y.mul_add(-1.0, @y),
    rub: other.rub.mul_add(1.0, @rub),
    spare: other.spare.mul_add(1.0, @spare),
  }
}

// The second body's velocity less the first's, with the sums of their rim speeds and excesses.
inline fn relative(a: Motion, b: Motion) -> Motion {
  Motion {
    vx: a.vx.mul_add(-1.0, b.vx),
    vy: a.vy.mul_add(-1.0, b.vy),
    rim: a.rim.mul_add(1.0, b.rim),
    excess: a.excess.mul_add(1.0, b.excess),
  }
}

// This is more than rounding to F32 can change an overlap by.
const overlap_doubt: F32 = 1e-6

// With this as its overlap, a contact has no force and no shear, however fast it's closing.
pub const far_apart: F32 = -F32.infinity()

const batch_size = 16 * lanes

// Scratch space, for how each pair's second grain lies and moves as seen from its first.
pub type Gathered {
  ways: [Center; batch_size] = [Center {}; batch_size],
  motions: [Motion; batch_size] = [Motion {}; batch_size],
}

pub fn Gathered.new() -> Gathered { Gathered {} }

// Sets each pair's force on its first grain, and brings its shear up to date. Both are zero if the
// grains don't touch. Returns the number of pairs that do. `upcoming` is fetched meanwhile.
pub fn press_pairs(
  grains: View,
  material: Material,
  edit pairs: Contacts,
  edit gathered: Gathered,
  edit forces: [Load],
  upcoming: Upcoming,
) -> Size {
  claim never allocates

  var touching: Size = 0
  for start in 0..pairs.count by batch_size {
    count = min(batch_size, pairs.count - start)
    (end, padded) = (start + count, count.round_up(lanes))
    edit ways = gathered.ways[..padded]
    edit motions = gathered.motions[..padded]
    gather(
      grains,
      pairs.firsts[start..end],
      pairs.seconds[start..end],
      edit ways[..count],
      edit motions[..count],
    )
    touching += press_blocks(
      material,
      ways,
      motions,
      count,
      edit pairs.shears[start..][..padded],
      edit forces[start..][..padded],
      Upcoming { ..upcoming, from: upcoming.from + start },
    )
  }

  touching
}

// This is a function of its own because it's only compiled well as one.
simd fn gather(
  grains: View,
  firsts: [u32],
  seconds: [u32],
  edit ways: [Center],
  edit motions: [Motion],
) {
  require seconds.size == firsts.size, ways.size == firsts.size, motions.size == firsts.size

  unrolled(firsts.size, grains.first, (k, first) => {
    (i, j) = (firsts[k] - first, seconds[k] - first)
    (a, b) = (grains.centers[i], grains.centers[j])
    ways[k] = Center { x: b.x - a.x, y: b.y - a.y }
    motions[k] = relative(grains.motions[i], grains.motions[j])
  })
}

// Lanes beyond `count` are worked out too, and ignored.
simd fn press_blocks(
  material: Material,
  ways: [Center],
  motions: [Motion],
  count: Size,
  edit shears: [F32],
  edit forces: [Load],
  upcoming: Upcoming,
) -> Size {
  require motions.size == ways.size, shears.size == ways.size, forces.size == ways.size

  var touching: Size = 0
  for block in 0..ways.size / lanes {
    (at, end) = (block * lanes, (block + 1) * lanes)
    upcoming.prefetch(at)
    touches = press_block(
      material,
      ways[at..end],
      motions[at..end],
      edit shears[at..end],
      edit forces[at..end],
    )
    touching += (first_lanes(count - at) & touches).count_ones()
  }

  touching
}

// Returns a bit for each pair that touches.
inline fn press_block(
  material: Material,
  ways: [Center],
  motions: [Motion],
  edit shears: [F32],
  edit forces: [Load],
) -> u32 {
  require ways.size == lanes, motions.size == lanes, shears.size == lanes, forces.size == lanes

  var dx = [0.0; lanes]
  var dy = [0.0; lanes]
  var vx = zeros()
  var vy = zeros()
  var rims = zeros()
  var excess = zeros()
  for k in 0..lanes { (dx[k], dy[k]) = (ways[k].x, ways[k].y) }
  for k in 0..lanes {
    (vx[k], vy[k], rims[k], excess[k]) =
      (motions[k].vx, motions[k].vy, motions[k].rim, motions[k].excess)
  }

  var x = zeros(), y = zeros(), distance = zeros(), overlap = zeros()
  for k in 0..lanes {
    (x[k], y[k]) = (F32(dx[k]), F32(dy[k]))
    distance[k] = (x[k] * x[k] + y[k] * y[k]).sqrt()
    overlap[k] = excess[k] + 2.0 * average_radius - distance[k]
  }

  // Whether grains touch is decided in F64, but that's seldom too close to call in F32.
  var touches = masks.bitmask_x16(k => overlap[k] > 0.0)
  if masks.bitmask_x16(k => overlap[k].abs() < overlap_doubt) != 0 {
    touches =
      masks.bitmask_x16(k => is_within(dx[k], dy[k], F64(excess[k]) + F64(2.0 * average_radius)))
  }

  var fx = zeros(), fy = zeros(), rubs = zeros()
  for k in 0..lanes {
    touch = Touch {
      nx: x[k] / distance[k],
      ny: y[k] / distance[k],
      overlap: if (touches >> k) & 1 != 0 { overlap[k] } else { far_apart },
    }

    (load, shear) = press(material, touch, vx[k], vy[k], rims[k], shears[k])
    (fx[k], fy[k], rubs[k], shears[k]) = (load.x, load.y, load.rub, shear)
  }

  for k in 0..lanes {
    forces[k] = Load { x: fx[k], y: fy[k], rub: rubs[k], spare: rubs[k] }
  }

  touches
}

// Adds each pair's force to the loads of its two grains. loads[0] is for grain `first`.
pub simd fn add_forces(pairs: Contacts, forces: [Load], first: Size, edit loads: [Load]) {
  claim never allocates

  (firsts, seconds) = (pairs.firsts[..pairs.count], pairs.seconds[..pairs.count])
  for k, force in forces[..pairs.count] {
    loads[firsts[k] - first].add(force)
    loads[seconds[k] - first].add_reaction(force)
  }
}

// The same, for only those of the grains that have a load here.
pub simd fn add_some_forces(pairs: Contacts, forces: [Load], first: Size, edit loads: [Load]) {
  claim never allocates

  (firsts, seconds) = (pairs.firsts[..pairs.count], pairs.seconds[..pairs.count])
  for k, force in forces[..pairs.count] {
    (i, j) = (firsts[k] - first, seconds[k] - first)
    if 0 <= i < loads.size { loads[i].add(force) }
    if 0 <= j < loads.size { loads[j].add_reaction(force) }
  }
}

// Returns the load on a grain from one contact, and the contact's new shear. (vx, vy) is the other
// body's velocity less the grain's, and `rims` is the sum of their rim speeds. Sliding is measured
// along (-ny, nx), which is counterclockwise around the grain.
pub inline fn press(
  material: Material,
  touch: Touch,
  vx: F32,
  vy: F32,
  rims: F32,
  shear: F32,
) -> (Load, F32) {
  (nx, ny) = (touch.nx, touch.ny)
  force = material.force(touch.overlap, -(vx * nx + vy * ny), vy * nx - vx * ny - rims, shear)
  x = -(force.push * nx + force.rub * ny)
  y = force.rub * nx - force.push * ny
  (Load { x, y, rub: force.rub }, force.shear)
}
