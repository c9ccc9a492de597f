// A grain is a disc. Everything is measured in the sand's own units, in which the average grain is
// 1 wide and weighs 1, and gravity is 1.

// The percent by which a grain's width may differ from the average.
pub type Spread = Int where 0 <= it <= 40

// Sizes vary by default, because equal discs lock into a crystal.
pub const default_spread: Spread = 15

pub fn min_radius(spread: Spread) -> F32 { 0.5 - max_excess(spread) }

pub fn max_radius(spread: Spread) -> F32 {
  claim 0.5 <= result <= 0.7

  0.5 + max_excess(spread)
}

// This is rounded down to a number that both radii can hold exactly, so that rounding puts neither
// outside the spread.
fn max_excess(spread: Spread) -> F32 { F32((spread << 24) / 200) / F32(1 << 24) }

// The position is in F64 because, high in a large glass, one step's movement is too small to change
// an F32.
pub data Grain {
  x: F64,
  y: F64,
  radius: F32,
  vx: F32 = 0.0,
  vy: F32 = 0.0,
  spin: F32 = 0.0,  // in radians per unit of time, counterclockwise
}

// True if the grains overlap, by however little.
pub fn Grain.touches(self, other: Grain) -> Bool {
  is_within(other.x - @x, other.y - @y, F64(@radius) + F64(other.radius))
}

pub inline fn is_within(dx: F64, dy: F64, reach: F64) -> Bool { dx * dx + dy * dy < reach * reach }

// In proportion to the grain's area.
pub fn Grain.mass(self) -> F32 { 4.0 * @radius * @radius }

pub fn Grain.rim_speed(self) -> F32 { @spin * @radius }

// A grain, or something smaller that stands for one.
pub trait AsGrain { grain(self) -> Grain }

pub Grain is AsGrain {
  fn grain(self) -> Grain { self }
}
