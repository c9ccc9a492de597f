// Lays the sand in the upper bulb, with the neck plugged.
//
// Each grain is lowered into a hollow of the surface so far. That makes a random packing in which
// grains already lean on each other, so no time is spent simulating the filling.
import random
import ./glass { Glass }
import ./grain { Spread, max_radius, min_radius }
import ./grains { average_radius, is_in_spread }
import ./hollow { look_ahead, places_in_view, scan, scan_step }
import ./pile { Pile }
import ./vector_code { prefer_avx512 }

// Each pass across the bulb fills the hollows up to a level that's this much above the last.
const level_step: F64 = 0.5

// From this spread up, it's left to the sizes to make one bed differ from another.
const least_varied_spread: Spread = 15

pub fn lay(glass: Glass, count: Size, spread: Spread, edit rng: random.Rng) -> Pile {
  claim result.discs.size == count + 1 and has_sizes_in(result, spread)

  var pile = Pile.new(glass, count, spread), level = 0.0, radius = random_radius(spread, edit rng)

  // Grains that are more alike would be laid much the same way in every trial, so the first of them
  // is put at a random place over the neck.
  if spread < least_varied_spread and count > 0 {
    x = (2.0 * rng.float() - 1.0) * glass.half_neck
    pile.add(x, pile.landing(x, radius).y, radius)
    radius = random_radius(spread, edit rng)
  }

  while pile.laid().size < count {
    level += level_step
    if level > glass.bulb_height - F64(max_radius(spread)) { panic("a bulb has room for its sand") }

    radius = fill_to(level, count, spread, radius, edit pile, edit rng)
  }

  pile
}

pub spec fn has_sizes_in(pile: Pile, spread: Spread) -> Bool {
  every i in 1..pile.discs.size { is_in_spread(pile.discs[i].radius - average_radius, spread) }
}

// Makes one pass, and returns the radius of the grain that's next.
simd fn fill_to(
  level: F64,
  count: Size,
  spread: Spread,
  first_radius: F32,
  edit pile: Pile,
  edit rng: random.Rng,
) -> F32 {
  proved require is_in_spread(first_radius - average_radius, spread) and has_sizes_in(pile, spread)
  claim is_in_spread(result - average_radius, spread) and has_sizes_in(pile, spread)
  claim if old pile.discs.size <= count + 1 { pile.discs.size <= count + 1 }

  prefer_avx512()
  (right_edge, places) = (pile.glass.half_width(level), places_in_view(pile))
  var x = -right_edge, radius = first_radius
  while pile.laid().size < count and x < right_edge {
    spot = match look_ahead(pile, places, x, radius, level) {
      :found(spot) => spot
      :blocked(steps) => {
        x += F64(steps) * scan_step
        continue
      }
      :unsure(steps) => {
        x += F64(steps) * scan_step
        scan(pile, edit x, right_edge, radius, level) else continue
      }
    }

    pile.add(spot.x, spot.y, radius)
    x = spot.x + scan_step
    radius = random_radius(spread, edit rng)
  }

  radius
}

fn random_radius(spread: Spread, edit rng: random.Rng) -> F32 {
  radius_at(F32(rng.float()), spread)
}

// The radius that's this share of the way from the smallest to the largest.
fn radius_at(share: F32, spread: Spread) -> F32 {
  require 0.0 <= share <= 1.0
  claim is_in_spread(result - average_radius, spread) by { cases spread }

  (smallest, largest) = (min_radius(spread), max_radius(spread))
  smallest + share * (largest - smallest)
}
