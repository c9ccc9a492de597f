// The glass is two triangular bulbs that meet at the neck, which is centered on the origin. Its
// sides rise at 60 degrees from the neck's two lips, and each bulb is closed by a flat end.

const slope_cos: F64 = 0.5
const slope_sin: F64 = F64(0.75).sqrt()

// A bulb has this much area for each grain, which is about 1.7 times what packed sand takes. It's
// then made taller by `headroom`, which matters for a few grains.
const area_per_grain: F64 = 1.6
const headroom: F64 = 3.0

pub data Glass { half_neck: F64, bulb_height: F64 }

// A side runs through both bulbs. `end` is the top or the bottom, whichever is nearer.
pub type Wall = left | right | end

// Where a grain presses on something. (nx, ny) is the unit vector from the grain toward it.
pub data Touch { nx: F32, ny: F32, overlap: F32 }

pub fn Glass.new(neck: F64, grain_count: Size) -> Glass {
  // A bulb of height h has the area (neck + flare * h) * h.
  flare = slope_cos / slope_sin
  area = area_per_grain * F64(grain_count)
  height = ((neck * neck + 4.0 * flare * area).sqrt() - neck) / (2.0 * flare)
  Glass { half_neck: neck / 2.0, bulb_height: height + headroom }
}

// The distance from the middle to either side, at this height.
pub fn Glass.half_width(self, y: F64) -> F64 { @half_neck + y.abs() * (slope_cos / slope_sin) }

// The height at which a disc that's lowered at x meets the slope of the upper bulb. Over the neck,
// the slopes are taken to go on down.
pub fn Glass.resting_height(self, x: F64, radius: F64) -> F64 {
  ((x.abs() - @half_neck) * slope_sin + radius) / slope_cos
}

// How far a point is from the line of one side, where `side` is -1 for the left and 1 for the
// right. No part of that side is nearer. The point is mirrored into the upper right, and measured
// from the lip.
pub inline fn Glass.clearance(self, x: F64, y: F64, side: F64) -> F64 {
  y.abs() * slope_cos - (side * x - @half_neck) * slope_sin
}

// If this is false, the nearest part of the side is the lip itself.
pub inline fn Glass.is_beside_slope(self, x: F64, y: F64, side: F64) -> Bool {
  (side * x - @half_neck) * slope_cos + y.abs() * slope_sin >= 0.0
}

// How far a grain reaches past the nearer end.
pub inline fn Glass.end_overlap(self, y: F64, radius: F64) -> F64 {
  y.abs() + radius - @bulb_height
}

// The glass in F32, drawn in by more than rounding can make up, to rule grains out quickly.
pub type RoughGlass { neck_clearance: F32, bulb_height: F32 }

pub inline fn Glass.rough(self) -> RoughGlass {
  slack = 8.0 * F64(F32.epsilon()) * (@half_neck + @bulb_height)
  RoughGlass {
    neck_clearance: F32(@half_neck * slope_sin - slack),
    bulb_height: F32(@bulb_height - slack),
  }
}

pub inline fn RoughGlass.is_near_side(self, x: F32, y: F32, radius: F32) -> Bool {
  x.abs().mul_add(F32(-slope_sin), y.abs().mul_add(F32(slope_cos), @neck_clearance)) < radius
}

pub inline fn RoughGlass.is_near_end(self, y: F32, radius: F32) -> Bool {
  y.abs() + radius > @bulb_height
}

// The unit vector toward the right side's slope in the upper bulb.
pub const slope_nx = F32(slope_sin)
pub const slope_ny = F32(-slope_cos)

pub fn Glass.lip_touch(self, x: F64, y: F64, radius: F64, side: F64) -> Touch? {
  outward = side * x - @half_neck
  distance = (outward * outward + y * y).sqrt()
  if distance >= radius { return none }
  Touch {
    nx: F32(-side * outward / distance),
    ny: F32(-y / distance),
    overlap: F32(radius - distance),
  }
}
