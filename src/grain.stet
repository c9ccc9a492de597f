// A grain is a disc. Everything is measured in the sand's own units, in which the average grain is
// 1 wide and weighs 1, and gravity is 1.

// Sizes vary, because equal discs would lock into a crystal.
pub const min_radius: F32 = 0.425
pub const max_radius: F32 = 0.575

// The position is in F64 because, high in a large glass, one step's movement is too small to change
// an F32.
pub data Grain {
  x: F64,
  y: F64,
  radius: F32,
  vx: F32 = 0.0,
  vy: F32 = 0.0,
  spin: F32 = 0.0,  // in radians per unit of time, counterclockwise
}

// True if the grains overlap, by however little.
pub fn Grain.touches(self, other: Grain) -> Bool {
  is_within(other.x - @x, other.y - @y, F64(@radius) + F64(other.radius))
}

pub inline fn is_within(dx: F64, dy: F64, reach: F64) -> Bool { dx * dx + dy * dy < reach * reach }

// In proportion to the grain's area.
pub fn Grain.mass(self) -> F32 { 4.0 * @radius * @radius }

pub fn Grain.rim_speed(self) -> F32 { @spin * @radius }

// A grain, or something smaller that stands for one.
pub trait AsGrain { grain(self) -> Grain }

pub Grain is AsGrain {
  fn grain(self) -> Grain { self }
}
