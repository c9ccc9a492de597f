// Grains for the tests of the grid and the search.
import random
import ./cell_hash { CellHash }
import ./grain { Grain, Spread, max_radius, min_radius }

// A grain on a fine lattice around the origin. The lattice is several times wider than a small
// grid's patch of buckets, so different cells often share one.
pub data Spot { column: i8, row: i8, is_large: Bool }

pub fn Spot.grain(self, spread: Spread) -> Grain {
  radius = if @is_large { max_radius(spread) } else { min_radius(spread) }
  Grain { x: F64(@column) / 16.0, y: F64(@row) / 16.0, radius }
}

// Scatters grains of every size over a rectangle that's centered on the origin.
pub fn scatter(seed: Int, count: Size, width: F64, height: F64, spread: Spread) -> List<Grain> {
  var rng = random.new(seed)
  (smallest, largest) = (min_radius(spread), max_radius(spread))
  List.filled_by(count, _ => Grain {
    x: (rng.float() - 0.5) * width,
    y: (rng.float() - 0.5) * height,
    radius: smallest + F32(rng.float()) * (largest - smallest),
    vx: F32(rng.normal()),
    vy: F32(rng.normal()),
    spin: F32(rng.normal()),
  })
}

pub fn bucket_of(hash: CellHash, grain: Grain) -> u32 { hash.bucket_at(grain.x, grain.y) }
