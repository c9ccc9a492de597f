// Many grains, laid out for vector code.
import ./grain { Grain }

// Vector code works on a block of this many grains or contacts at once.
pub const lanes = 16

pub type Row = [F32; lanes]

pub type Center = [F64; 2]

// All that a contact needs besides the centers: vx, vy, the rim's speed, and the radius less the
// average. Unlike the radii themselves, any two of those last add up with no rounding.
pub type Motion = [F32; 4]

pub const average_radius: F32 = 0.5

// The lists are filled out to whole blocks with dummies, which touch nothing.
pub data Grains { size: Size, centers: List<Center>, motions: List<Motion>, spins: List<F32> }

pub fn Grains.new(size: Size) -> Grains {
  padded = size.round_up(lanes)
  Grains {
    size,
    centers: List.filled(padded, [0.0; 2]),
    motions: List.filled(padded, [F32(0); 4]),
    spins: List.filled(padded, F32(0)),
  }
}

pub fn Grains.get(self, i: Size) -> Grain {
  ([x, y], [vx, vy, _, excess]) = (@centers[i], @motions[i])
  Grain { x, y, radius: average_radius + excess, vx, vy, spin: @spins[i] }
}

pub fn Grains.set(edit self, i: Size, grain: Grain) {
  @centers[i] = [grain.x, grain.y]
  @motions[i] = [grain.vx, grain.vy, grain.rim_speed(), grain.radius - average_radius]
  @spins[i] = grain.spin
}

pub fn Grains.list(self) -> List<Grain> { List.filled_by(@size, i => @get(i)) }

pub inline fn zeros() -> Row { [0.0; lanes] }

// A bit for each of a block's first `count` lanes.
pub inline fn first_lanes(count: Size) -> u32 { (u32(1) << min(count, lanes)) - 1 }
