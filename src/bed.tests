import ./pile { preload }
import ./plain_bed { plain_lay }
import ./plain_glass { each_touch }
import ./sample_beds { laid }

table Neck | width: F64 {
  pinhole  | 0.01
  narrow   | 1.0
  ordinary | 3.0
  wide     | 40.0
}

test "every grain is laid in the upper bulb, clear of the others" (
  seed: Int,
  count: u8,
  neck: Neck,
  spread: Spread,
) {
  glass = Glass.new(neck.width, count)
  grains = laid(glass, count, spread, seed)
  expect grains.size == count

  most_overlap = preload + 1e-6
  for i, grain in grains {
    expect F64(100 - spread) <= 200.0 * F64(grain.radius) <= F64(100 + spread)
    expect grain.y >= F64(grain.radius) - most_overlap
    each_touch(glass, grain, (_, touch) => { expect F64(touch.overlap) <= most_overlap })
    expect grains[..i].all(
      other => (grain.x - other.x).hypot(grain.y - other.y)
        >= F64(grain.radius + other.radius) - most_overlap
    )
  }
}

test "the bed is packed, so most grains rest on two others" {
  grains = laid(Glass.new(3.0, 600), 600, each(0, 1, 15, 40), 1)
  var contacts = 0
  for i, grain in grains { contacts += grains[..i].count(other => grain.touches(other)) }
  expect contacts > 600 * 3 / 2
}

test "each seed lays its own bed, even of equal grains" {
  (glass, spread) = (Glass.new(3.0, 20), each(0, 15))
  expect laid(glass, 20, spread, 1) == laid(glass, 20, spread, 1)
  expect laid(glass, 20, spread, 1) != laid(glass, 20, spread, 2)
}

type SmallSpread = Spread where it < 15

test "below a spread of 15, a seed's trials lay their first grains all over the neck" (
  seed: Int,
  neck: Neck,
  spread: SmallSpread,
) {
  count = each(1, 3)
  glass = Glass.new(neck.width, count)
  var quarters = [0; 4]
  for trial in 1..=200 {
    var rng = random.stream(seed, trial)
    x = lay(glass, count, spread, edit rng).laid()[0].x
    expect x.abs() <= glass.half_neck
    quarters[(4.0 * (x / neck.width + 0.5)).floor().to_int_clamped(0, 3)] += 1
  }

  // A quarter's fair share is 50, and chance leaves it under 15 about once in 30 billion.
  expect quarters.all(trials => trials >= 15)
}

test "widths are drawn evenly from the whole spread" {
  spread = each(1, 15, 40)
  var tenths = [0; 10]
  for grain in laid(Glass.new(3.0, 2000), 2000, spread, 1) {
    share = (200.0 * F64(grain.radius) - F64(100 - spread)) / F64(2 * spread)
    tenths[(10.0 * share).floor().to_int_clamped()] += 1
  }

  // That's within three standard deviations of 200.
  expect tenths.all(count => 160 <= count <= 240)
}

test "each grain's width is drawn afresh" (seed: Int, neck: Neck, spread: Spread) {
  glass = Glass.new(neck.width, 4)
  var repeats = [0; 3]
  for trial in 1..=5 {
    var rng = random.stream(seed, trial)
    radii = lay(glass, 4, spread, edit rng).laid().map(disc => disc.radius)
    for i in 0..3 { repeats[i] += Int(radii[i] == radii[i + 1]) }
  }

  expect repeats.all(trials => (trials == 5) == (spread == 0))
}

test "a seed has the same sequence of sizes at every neck" (seed: Int, neck: Neck, spread: Spread) {
  expect laid(Glass.new(neck.width, 40), 40, spread, seed).map(grain => grain.radius)
    == laid(Glass.new(5.0, 40), 40, spread, seed).map(grain => grain.radius)
}

fn expect_plain(neck: F64, count: Size, spread: Spread, seed: Int) {
  glass = Glass.new(neck, count)
  var rng = random.new(seed)
  expect laid(glass, count, spread, seed) == plain_lay(glass, count, spread, edit rng)
}

test "the bed matches the plain version to the last bit" (
  seed: Int,
  count: u8,
  hundredths: u16,
  spread: Spread,
) {
  set_time_limit(120s)
  expect_plain(F64(hundredths % 4000 + 1) / 100.0, 2 * Int(count), spread, seed)
}

test "a large bed matches the plain version to the last bit" {
  set_time_limit(120s)
  (neck, count) = each((5.0, 30_000), (1000.0, 5000), (1e6, 1000))
  expect_plain(neck, count, each(0, 1, 15, 40), 1)
}
