test "a grain falls 4.905 meters in a second, whatever its size" {
  grain_mm: GrainMm = each(0.01, 1, 12.5, 1000)
  widths_fallen = 4905.0 / to_float(grain_mm)
  expect seconds((2.0 * widths_fallen).sqrt(), grain_mm).is_near(1.0, 1e-12)
}

test millimeters {
  4.5, 1          => 4.5
  3.75, 0.35      => 1.32
  1.1, 1.1        => 1.21
  0.01, 0.01      => 0.01
  1_000_000, 1000 => 1_000_000_000
}
