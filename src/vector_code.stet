// What all the vector code shares.

// Vector code works on a block of this many grains or contacts at once.
pub const lanes = 16

// A number for each lane of a block.
pub type Floats = [F32; lanes]

pub inline fn zeros() -> Floats { [0.0; lanes] }

// A bit for each of a block's first `count` lanes.
pub inline fn first_lanes(count: Size) -> u32 { (u32(1) << min(count, lanes)) - 1 }

// A `simd fn` that calls this gets a version for AVX-512. Left to itself, the compiler passes over
// one that has some scalar loops too.
pub inline fn prefer_avx512() -> ignorable Bool {
  claim result == true
  claim never panics
  claim terminates

  has_avx512() or true
}

// Calls visit(k, first) for each k in 0..count, four to a pass. A small pour, in which `first` is
// always 0, gets a copy of the loop that doesn't subtract it.
pub inline fn unrolled(count: Size, first: Size, visit: fn(Int, Int)) {
  if first == 0 {
    for pass in 0..count / 4 {
      visit(4 * pass, 0)
      visit(4 * pass + 1, 0)
      visit(4 * pass + 2, 0)
      visit(4 * pass + 3, 0)
    }
  } else {
    for pass in 0..count / 4 {
      visit(4 * pass, first)
      visit(4 * pass + 1, first)
      visit(4 * pass + 2, first)
      visit(4 * pass + 3, first)
    }
  }

  for k in count / 4 * 4..count { visit(k, first) }
}
