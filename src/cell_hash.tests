test "a cell's bucket is its column plus its row times the stride" (
  column: i32,
  row: i32,
  grain_count: u32,
  width: u16,
  spread: Spread,
) {
  hash = CellHash.new(grain_count % 1_000_000_001, F64(width), spread)
  bucket = hash.bucket_at(
    (F64(column) + 0.5) / hash.cells_per_unit,
    (F64(row) + 0.5) / hash.cells_per_unit,
  )
  expect bucket == (Int(column) + Int(row) * hash.stride).floor_mod(hash.bucket_count)
}

test "a point that's lost or far away is out of range" {
  far = each(F64.nan(), F64.infinity(), -3e9)
  expect not is_in_range(far, 0.0) and not is_in_range(0.0, far) and is_in_range(1e6, -1e6)
}
