// Turns the sand's own units, in which a grain's width and gravity are both 1, into real ones.
import ./hundredths { Hundredths, to_float }
import ./neck { Neck }

// In millimeters per second squared.
const gravity: F64 = 9810.0

// An average grain's width in millimeters.
pub type GrainMm = Hundredths where 0 < it <= 1000, "must be above 0, and at most 1000"

pub fn seconds(time: F64, grain_mm: GrainMm) -> F64 { time * (to_float(grain_mm) / gravity).sqrt() }

// Rounds up, since a neck that's made any narrower isn't the one that was tried.
pub fn millimeters(neck: Neck, grain_mm: GrainMm) -> Hundredths {
  // In ten-thousandths of a millimeter.
  claim 0 <= result.units * 100 - neck.units * grain_mm.units < 100

  Hundredths.units((neck.units * grain_mm.units).ceil_div(100))
}
