// Many grains, laid out for vector code.
import ./grain { Grain }

// Vector code works on a block of this many grains or contacts at once.
pub const lanes = 16

pub type Row = [F32; lanes]

pub data Center { x: F64 = 0.0, y: F64 = 0.0 }

// All that a contact needs besides the centers. `rim` is the speed of the grain's rim, and `excess`
// is its radius less the average. Unlike two radii, two of those add up with no rounding.
pub data Motion { vx: F32 = 0.0, vy: F32 = 0.0, rim: F32 = 0.0, excess: F32 = 0.0 }

pub const average_radius: F32 = 0.5

// `buckets` has the bucket of the cell that each grain is in. The lists are filled out to whole
// blocks with dummies, which touch nothing.
pub data Grains {
  size: Size,
  centers: List<Center>,
  motions: List<Motion>,
  spins: List<F32>,
  buckets: List<u32>,
}

pub fn Grains.new(size: Size) -> Grains {
  padded = size.round_up(lanes)
  Grains {
    size,
    centers: List.filled(padded, Center {}),
    motions: List.filled(padded, Motion {}),
    spins: List.filled(padded, F32(0)),
    buckets: List.filled(padded, u32(0)),
  }
}

pub fn Grains.get(self, i: Size) -> Grain {
  (Center { x, y }, Motion { vx, vy, excess, .. }) = (@centers[i], @motions[i])
  Grain { x, y, radius: average_radius + excess, vx, vy, spin: @spins[i] }
}

pub fn Grains.set(edit self, i: Size, grain: Grain, bucket: u32) {
  @centers[i] = Center { x: grain.x, y: grain.y }
  @motions[i] = Motion {
    vx: grain.vx,
    vy: grain.vy,
    rim: grain.rim_speed(),
    excess: grain.radius - average_radius,
  }

  @spins[i] = grain.spin
  @buckets[i] = bucket
}

pub fn Grains.list(self) -> List<Grain> { List.filled_by(@size, i => @get(i)) }

// Borrows the grains from index `first` on. `total` is the number of grains in the glass.
pub data View { first: Size, total: Size, centers: [Center], motions: [Motion], buckets: [u32] }
  where motions.size == centers.size and buckets.size == centers.size

pub fn Grains.view(self) -> View {
  View { first: 0, total: @size, centers: @centers, motions: @motions, buckets: @buckets }
}

pub inline fn zeros() -> Row { [0.0; lanes] }

// A bit for each of a block's first `count` lanes.
pub inline fn first_lanes(count: Size) -> u32 { (u32(1) << min(count, lanes)) - 1 }

pub inline fn View.bucket(self, i: Size) -> u32 { @buckets[i - @first] }

// A `simd fn` that calls this gets a version for AVX-512. Left to itself, the compiler passes over
// one that has some scalar loops too.
pub inline fn prefer_avx512() -> ignorable Bool {
  claim result == true
  claim never panics
  claim terminates

  has_avx512() or true
}

// Calls visit(k, first) for each k in 0..count, four to a pass. A small pour, in which `first` is
// always 0, gets a copy of the loop that doesn't subtract it.
pub inline fn unrolled(count: Size, first: Size, visit: fn(Size, Size)) {
  if first == 0 {
    for pass in 0..count / 4 {
      visit(4 * pass, 0)
      visit(4 * pass + 1, 0)
      visit(4 * pass + 2, 0)
      visit(4 * pass + 3, 0)
    }
  } else {
    for pass in 0..count / 4 {
      visit(4 * pass, first)
      visit(4 * pass + 1, first)
      visit(4 * pass + 2, first)
      visit(4 * pass + 3, first)
    }
  }

  for k in count / 4 * 4..count { visit(k, first) }
}
