// The glass is two triangular bulbs that meet at the neck, which is centered on the origin. Its
// sides rise at 60 degrees from the neck's two lips, and each bulb is closed by a flat end.
import ./grain { Grain }

const slope_cos: F64 = 0.5
const slope_sin: F64 = F64(0.75).sqrt()

// A bulb has this much area for each grain, which is about 1.7 times what packed sand takes. It's
// then made taller by `headroom`, which matters for a few grains.
const area_per_grain: F64 = 1.6
const headroom: F64 = 3.0

pub data Glass { half_neck: F64, bulb_height: F64 }

// A side runs through both bulbs. `end` is the top or the bottom, whichever is nearer.
pub type Wall = left | right | end

// Where a grain presses on something. (nx, ny) is the unit vector from the grain toward it.
pub data Touch { nx: F32, ny: F32, overlap: F32 }

pub fn Glass.new(neck: F64, grain_count: Size) -> Glass {
  // A bulb of height h has the area (neck + flare * h) * h.
  flare = slope_cos / slope_sin
  area = area_per_grain * F64(grain_count)
  height = ((neck * neck + 4.0 * flare * area).sqrt() - neck) / (2.0 * flare)
  Glass { half_neck: neck / 2.0, bulb_height: height + headroom }
}

// The distance from the middle to either side, at this height.
pub fn Glass.half_width(self, y: F64) -> F64 { @half_neck + y.abs() * (slope_cos / slope_sin) }

// The height at which a disc that's lowered at x meets the slope of the upper bulb. Over the neck,
// the slopes are taken to go on down.
pub fn Glass.resting_height(self, x: F64, radius: F64) -> F64 {
  ((x.abs() - @half_neck) * slope_sin + radius) / slope_cos
}

// True of every place where a grain of up to this radius would touch a wall, and of few others.
pub inline fn Glass.is_near_wall(self, x: F64, y: F64, radius: F64) -> Bool {
  clearance = y.abs() * slope_cos - (x.abs() - @half_neck) * slope_sin
  (clearance < radius) | (y.abs() + radius > @bulb_height)
}

// Calls `visit` for each wall that the grain overlaps.
pub inline fn Glass.each_touch(self, grain: Grain, visit: fn(Wall, Touch)) {
  if @side_touch(grain, -1.0) is some(touch) { visit(:left, touch) }
  if @side_touch(grain, 1.0) is some(touch) { visit(:right, touch) }

  overlap = grain.y.abs() + F64(grain.radius) - @bulb_height
  if overlap > 0.0 {
    visit(:end, Touch { nx: 0.0, ny: F32(grain.y.sign()), overlap: F32(overlap) })
  }
}

// `side` is -1 for the left and 1 for the right.
inline fn Glass.side_touch(self, grain: Grain, side: F64) -> Touch? {
  // Mirror the grain into the upper right, and measure from the lip.
  (outward, up) = (side * grain.x - @half_neck, grain.y.abs())
  radius = F64(grain.radius)
  clearance = up * slope_cos - outward * slope_sin
  if clearance >= radius { return none }

  is_beside_slope = outward * slope_cos + up * slope_sin >= 0.0
  if is_beside_slope {
    return Touch {
      nx: F32(side * slope_sin),
      ny: F32(-slope_cos.copysign(grain.y)),
      overlap: F32(radius - clearance),
    }
  }

  // The nearest part of this side is the lip itself.
  distance = (outward * outward + up * up).sqrt()
  if distance >= radius { return none }
  Touch {
    nx: F32(-side * outward / distance),
    ny: F32(-grain.y / distance),
    overlap: F32(radius - distance),
  }
}
