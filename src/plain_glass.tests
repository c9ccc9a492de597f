// The plain version of where a grain presses on the glass.
import ./glass { Glass, Touch, Wall }
import ./grain { Grain }

const slope_cos: F64 = 0.5
const slope_sin: F64 = F64(0.75).sqrt()

// Calls `visit` for each wall that the grain overlaps.
pub fn each_touch(glass: Glass, grain: Grain, visit: fn(Wall, Touch)) {
  if side_touch(glass, grain, -1.0) is some(touch) { visit(:left, touch) }
  if side_touch(glass, grain, 1.0) is some(touch) { visit(:right, touch) }

  overlap = grain.y.abs() + F64(grain.radius) - glass.bulb_height
  if overlap > 0.0 {
    visit(:end, Touch { nx: 0.0, ny: F32(grain.y.sign()), overlap: F32(overlap) })
  }
}

// `side` is -1 for the left and 1 for the right.
fn side_touch(glass: Glass, grain: Grain, side: F64) -> Touch? {
  // Mirror the grain into the upper right, and measure from the lip.
  (outward, up) = (side * grain.x - glass.half_neck, grain.y.abs())
  radius = F64(grain.radius)
  clearance = up * slope_cos - outward * slope_sin
  if clearance >= radius { return none }

  is_beside_slope = outward * slope_cos + up * slope_sin >= 0.0
  if is_beside_slope {
    return Touch {
      nx: F32(side * slope_sin),
      ny: F32(-slope_cos.copysign(grain.y)),
      overlap: F32(radius - clearance),
    }
  }

  // The nearest part of this side is the lip itself.
  distance = (outward * outward + up * up).sqrt()
  if distance >= radius { return none }
  Touch {
    nx: F32(-side * outward / distance),
    ny: F32(-grain.y / distance),
    overlap: F32(radius - distance),
  }
}
