// Beds of grains for the tests of the bed and the sand.
import random
import ./bed
import ./glass { Glass }
import ./grain { Grain, Spread }

pub fn laid(glass: Glass, count: Size, spread: Spread, seed: Int) -> List<Grain> {
  var rng = random.new(seed)
  laid_by(glass, count, spread, edit rng)
}

// The same, for a caller that goes on to draw more numbers.
pub fn laid_by(glass: Glass, count: Size, spread: Spread, edit rng: random.Rng) -> List<Grain> {
  bed.lay(glass, count, spread, edit rng).laid().map(disc => disc.grain())
}
