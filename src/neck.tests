fn necks(from: Neck, to: Neck, step: Neck) -> List<Neck> {
  NeckRange { from, to, by: step }.widths()
}

test necks {
  2, 3, 0.5     => [2, 2.5, 3]
  2, 2.9, 0.5   => [2, 2.5]
  0.1, 0.3, 0.1 => [0.1, 0.2, 0.3]
  4, 4, 9       => [4]
}
