// How two bodies push and rub where they touch: Cundall and Strack's model.
//
// A damped spring pushes them apart. A second spring resists their sliding, until its force reaches
// Coulomb's limit and the contact slips. That spring is what lets an arch stand still.

// The stiffness grows with the height of the glass, so that the sand's weight squashes grains by
// the same fraction of a percent in a pour of any size.
const stiffness_per_height: F64 = 250.0

// In units of 1 / sqrt(stiffness), a collision lasts about 2.2, and so takes about 9 steps.
const relative_time_step: F64 = 0.25

// In units of sqrt(stiffness). Two grains rebound at about half the speed at which they met.
const relative_damping: F64 = 0.35

// A disc's rim gives way to a sideways push as if it had a third of the mass. With a third of the
// stiffness and the damping, both springs ring at the same rate.
const shear_ratio: F32 = 1.0 / 3.0

pub type Material { stiffness: F32, damping: F32, friction: F32, pub readonly time_step: F32 }

pub data Force {
  push: F32,   // apart, along the line between the bodies
  rub: F32,    // across that line, in the direction of the other body's sliding
  shear: F32,  // what the sideways spring holds, which the next step starts from
}

pub fn Material.new(glass_height: F64, friction: F32) -> Material {
  stiffness = stiffness_per_height * glass_height
  Material {
    stiffness: F32(stiffness),
    damping: F32(relative_damping * stiffness.sqrt()),
    friction,
    time_step: F32(relative_time_step / stiffness.sqrt()),
  }
}

// `closing` is the speed at which the bodies approach, and `sliding` is the speed of the other's
// surface past this one's. `shear` is from the last step, or 0 for a new contact.
pub inline fn Material.force(self, overlap: F32, closing: F32, sliding: F32, shear: F32) -> Force {
  spring = @stiffness * overlap + @damping * closing
  push = if spring > 0.0 { spring } else { 0.0 }  // Dry sand never pulls.
  limit = @friction * push
  stretched = within(shear + shear_ratio * @stiffness * @time_step * sliding, limit)
  Force { push, rub: within(stretched + shear_ratio * @damping * sliding, limit), shear: stretched }
}

// Each `if` is one instruction, where `min` and `max` take several to allow for NaN.
inline fn within(force: F32, limit: F32) -> F32 {
  capped = if force < limit { force } else { limit }
  if capped > -limit { capped } else { -limit }
}
