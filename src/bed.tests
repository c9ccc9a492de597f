import ./grain { AsGrain, Grain }
import ./pile { preload }
import ./plain_bed { plain_lay }
import ./plain_glass { each_touch }

table Neck | width: F64 {
  pinhole  | 0.01
  narrow   | 1.0
  ordinary | 3.0
  wide     | 40.0
}

fn laid(glass: Glass, count: Size, seed: Int) -> List<Grain> {
  var rng = random.new(seed)
  lay(glass, count, edit rng).laid().map(disc => disc.grain())
}

test "every grain is laid in the upper bulb, clear of the others" (
  seed: Int,
  count: u8,
  neck: Neck,
) {
  glass = Glass.new(neck.width, count)
  grains = laid(glass, count, seed)
  expect grains.size == count

  most_overlap = preload + 1e-6
  for i, grain in grains {
    expect min_radius(default_spread) <= grain.radius <= max_radius(default_spread)
    expect grain.y >= F64(grain.radius) - most_overlap
    each_touch(glass, grain, (_, touch) => { expect F64(touch.overlap) <= most_overlap })
    expect grains[..i].all(
      other => (grain.x - other.x).hypot(grain.y - other.y)
        >= F64(grain.radius + other.radius) - most_overlap
    )
  }
}

test "the bed is packed, so most grains rest on two others" {
  grains = laid(Glass.new(3.0, 600), 600, 1)
  var contacts = 0
  for i, grain in grains { contacts += grains[..i].count(other => grain.touches(other)) }
  expect contacts > 600 * 3 / 2
}

test "each seed lays its own bed" {
  glass = Glass.new(3.0, 20)
  expect laid(glass, 20, 1) == laid(glass, 20, 1)
  expect laid(glass, 20, 1) != laid(glass, 20, 2)
}

fn expect_plain(neck: F64, count: Size, seed: Int) {
  glass = Glass.new(neck, count)
  var rng = random.new(seed)
  expect laid(glass, count, seed) == plain_lay(glass, count, edit rng)
}

test "the bed matches the plain version to the last bit" (seed: Int, count: u8, hundredths: u16) {
  set_time_limit(120s)
  expect_plain(F64(hundredths % 4000 + 1) / 100.0, 2 * Int(count), seed)
}

test "so does a large one" {
  set_time_limit(120s)
  (neck, count) = each((5.0, 30_000), (1000.0, 5000), (1e6, 1000))
  expect_plain(neck, count, 1)
}
