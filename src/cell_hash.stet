// The plane is divided into square cells, and the cell at (column, row) hashes to bucket
// (column + row * stride) mod the number of buckets. So neighbors in a row have consecutive
// buckets, and their grains are one run in memory. Cells that are far apart may share a bucket.
import ./grain { Spread, is_within, max_radius }
import ./grains { Center, average_radius, is_in_spread }

// A cell is a little wider than the largest grain, so that even with rounding, grains that touch
// are in the same cell or in neighboring ones.
fn cells_per_unit(spread: Spread) -> F64 { 1.0 / (2.001 * F64(max_radius(spread))) }

// With fewer, two of a cell's neighbors could share a bucket, and a pair would be found twice.
const min_buckets = 16

// A bed with fewer grains than this in each column of cells is quickest with a square patch. Its
// buckets aren't too crowded for vector code, and a wide patch would put all of it in the borders
// between parts.
const thin_bed = 10

// Within this distance of either axis, a cell's column and row fit in 32 bits, since no cell is
// less than 1 wide.
const max_distance = F64((1 << 31) - 2)

// No two grains touch from farther apart than this, even once their radii have been rounded.
pub spec fn max_reach(spread: Spread) -> F64 { 2.0 * F64(max_radius(spread)) + 1e-6 }

// That's so of any two grains of the spread, whose radii are the average plus these.
pub proof fn reach_is_covered(a: F32, b: F32, spread: Spread) {
  require is_in_spread(a, spread), is_in_spread(b, spread)
  claim 0.0 <= F64(a + b) + F64(2.0 * average_radius) <= max_reach(spread)
}

pub type CellHash {
  pub readonly bucket_count: u32,
  pub readonly stride: u32,
  // The cells are sized for grains of this spread.
  pub readonly spread: Spread,
  pub readonly cells_per_unit: F64,
} where bucket_count.is_power_of_two()
  // The three rows of a cell's neighbors don't overlap, even where the buckets wrap around.
  claim @stride >= 5 and 2 * (@stride + 1) < @bucket_count
  claim identical(@cells_per_unit, cells_per_unit(@spread))

// The buckets tile the plane with a patch that's a stride wide. If that's nearly square, the grains
// of a heap seldom share a bucket unless they share a cell. But a shallow bed would fill only a few
// of the patch's rows, many times over, so there the patch is as wide as the sand.
//
// The stride is odd so that a falling column doesn't share buckets either.
pub fn CellHash.new(grain_count: Size, sand_width: F64, spread: Spread) -> CellHash {
  claim result.bucket_count >= grain_count and result.spread == spread

  var bucket_count = min_buckets
  while bucket_count < grain_count { bucket_count *= 2 }
  root = bucket_count.isqrt()
  prove root >= 4 and 4 * root <= bucket_count
  columns = (sand_width * cells_per_unit(spread)).to_int_clamped()
  patch_width = if 2 * root < columns <= grain_count / thin_bed { columns } else { root }
  CellHash {
    bucket_count: u32(bucket_count),
    stride: u32(patch_width | 1),
    spread,
    cells_per_unit: cells_per_unit(spread),
  }
}

pub inline fn is_in_range(x: F64, y: F64) -> Bool {
  (x.abs() < max_distance) & (y.abs() < max_distance)
}

// The column of an x, or the row of a y.
inline fn CellHash.cell_of(self, position: F64) -> i32 {
  i32((position * @cells_per_unit).floor().to_int_clamped(-(1 << 31), (1 << 31) - 1))
}

// The point has to be in range.
pub inline fn CellHash.bucket_at(self, x: F64, y: F64) -> u32 {
  claim result < @bucket_count and result == @bucket_of_cell(@cell_of(x), @cell_of(y))

  @bucket_in(@cell_of(x), @cell_of(y))
}

// True if the center is in range, and hashes to this bucket.
pub spec fn CellHash.gives(self, center: Center, bucket: u32) -> Bool {
  opaque

  claim if result { bucket < @bucket_count }

  is_in_range(center.x, center.y) and bucket == @bucket_at(center.x, center.y)
}

inline fn CellHash.bucket_in(self, column: i32, row: i32) -> u32 {
  claim result == @bucket_of_cell(column, row)

  sum = u32.wrap(column) +% u32.wrap(row) *% @stride
  spec exact = Int(column) + Int(row) * @stride

  proof low_bits(exact, sum, @bucket_count)
  sum & (@bucket_count - 1)
}

proof fn low_bits(number: Int, wrapped: u32, count: u32) {
  require count.is_power_of_two(), wrapped == number.floor_mod(1 << 32)
  claim wrapped & (count - 1) == number.floor_mod(count)
}

spec fn CellHash.bucket_of_cell(self, column: Int, row: Int) -> Int {
  (column + row * @stride).floor_mod(@bucket_count)
}

// Positions that are within reach are in the same column or row, or in neighboring ones.
proof fn cells_in_reach(hash: CellHash, a: F64, b: F64) {
  require a.abs() < max_distance,
    b.abs() < max_distance,
    (b - a).abs() <= max_reach(hash.spread) + 1e-6
  claim -1 <= Int(hash.cell_of(b)) - hash.cell_of(a) <= 1

  prove 0.7 <= hash.cells_per_unit <= 0.9996
  prove (max_reach(hash.spread) + 1e-6) * hash.cells_per_unit <= 0.9996
  prove (b * hash.cells_per_unit - a * hash.cells_per_unit).abs() <= 0.9999
}

proof fn within_along_each_axis(dx: F64, dy: F64, reach: F64, most: F64) {
  require dx.abs() <= 1e10, dy.abs() <= 1e10, 0.0 <= reach <= most, 1.0 <= most <= 1.5
  require is_within(dx, dy, reach)
  claim dx.abs() <= most + 1e-6 and dy.abs() <= most + 1e-6

  // Neither square is more than their sum.
  root_is_within(dx.abs(), most)
  root_is_within(dy.abs(), most)
}

proof fn root_is_within(a: F64, most: F64) {
  require 0.0 <= a <= 2.0, 1.0 <= most <= 1.5, a * a <= most * most + 1e-9
  claim a <= most + 1e-6
}

// Grains that touch are in the same cell or in neighboring ones.
pub proof fn touching_cells_are_neighbors(hash: CellHash, a: Center, b: Center, reach: F64) {
  require is_in_range(a.x, a.y), is_in_range(b.x, b.y), 0.0 <= reach <= max_reach(hash.spread)
  require is_within(b.x - a.x, b.y - a.y, reach)
  claim -1 <= Int(hash.cell_of(b.x)) - hash.cell_of(a.x) <= 1
  claim -1 <= Int(hash.cell_of(b.y)) - hash.cell_of(a.y) <= 1

  within_along_each_axis(b.x - a.x, b.y - a.y, reach, max_reach(hash.spread))
  cells_in_reach(hash, a.x, b.x)
  cells_in_reach(hash, a.y, b.y)
}

// The nine cells around any cell are in nine different buckets, since no two of them are more than
// two columns and two rows apart.
pub proof fn neighbors_have_own_buckets(
  hash: CellHash,
  column: Int,
  row: Int,
  right: Int,
  up: Int,
) {
  require -2 <= right <= 2, -2 <= up <= 2, right != 0 or up != 0
  claim hash.bucket_of_cell(column + right, row + up) != hash.bucket_of_cell(column, row)
}

// True if bucket `other` has the cell to the right of one in `own`, or one of the three above it.
pub spec fn CellHash.is_ahead(self, own: Int, other: Int) -> Bool {
  distance = if other < own { other + @bucket_count - own } else { other - own }
  distance == 1 or @stride - 1 <= distance <= @stride + 1
}

// Grains that touch share a bucket, or else the bucket of just one is ahead of the other's.
pub proof fn touching_buckets_are_neighbors(hash: CellHash, a: Center, b: Center, reach: F64) {
  require is_in_range(a.x, a.y), is_in_range(b.x, b.y), 0.0 <= reach <= max_reach(hash.spread)
  require is_within(b.x - a.x, b.y - a.y, reach)

  spec own = hash.bucket_at(a.x, a.y)
  spec other = hash.bucket_at(b.x, b.y)
  claim own == other or hash.is_ahead(own, other) != hash.is_ahead(other, own)

  touching_cells_are_neighbors(hash, a, b, reach)
}
