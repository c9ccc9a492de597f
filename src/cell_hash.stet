// The plane is divided into square cells, and the cell at (column, row) hashes to bucket
// (column + row * stride) mod the number of buckets. So neighbors in a row have consecutive
// buckets, and their grains are one run in memory. Cells that are far apart may share a bucket.
import ./grain { max_radius }

// A cell is a little wider than the largest grain, so that even with rounding, grains that touch
// are in the same cell or in neighboring ones.
pub const cells_per_unit: F64 = 1.0 / (2.001 * F64(max_radius))

// With fewer, two of a cell's neighbors could share a bucket, and a pair would be found twice.
const min_buckets = 16

// Within this distance of the origin, the hash's arithmetic is exact.
const max_distance: F64 = F64(1 << 31) / cells_per_unit

// Adding this to a whole number leaves that number in the low bits of the sum.
const to_low_bits: F64 = F64(3 << 51)

pub data CellHash { bucket_count: u32, stride: u32 } where bucket_count.is_power_of_two()

// The buckets tile the plane with a patch that's nearly square, so the grains of a heap seldom
// share one unless they share a cell. The stride is odd so that a falling column doesn't either.
pub fn CellHash.new(grain_count: Size) -> CellHash {
  var bucket_count = min_buckets
  while bucket_count < grain_count { bucket_count *= 2 }
  CellHash { bucket_count: u32(bucket_count), stride: u32(bucket_count.isqrt() | 1) }
}

pub inline fn is_in_range(x: F64, y: F64) -> Bool {
  x.mul_add(x, y * y) < max_distance * max_distance
}

// The point has to be in range.
pub inline fn CellHash.bucket_at(self, x: F64, y: F64) -> u32 {
  (column, row) = ((x * cells_per_unit).floor(), (y * cells_per_unit).floor())
  u32.wrap(row.mul_add(F64(@stride), column + to_low_bits).bits()) & (@bucket_count - 1)
}
