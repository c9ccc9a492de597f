test "the smallest and largest grains are just within the spread" {
  spread = each(0..=40)

  // A radius has 24 bits, so these products are exact.
  expect 0.0 <= 200.0 * F64(min_radius(spread)) - F64(100 - spread) < 2e-5
  expect 0.0 <= F64(100 + spread) - 200.0 * F64(max_radius(spread)) < 2e-5
}

test "by default grains are from 0.85 to 1.15 wide, to the last bit" {
  expect min_radius(default_spread) == 0.425 and max_radius(default_spread) == 0.575
}
