// The grains that have been laid so far, by column, and where another would land on them.
import ./glass { Glass }
import ./grain { AsGrain, Grain, Spread, max_radius, min_radius }
import ./spare { passing_list }
import ./vector_code { lanes }

// Grains are pressed together by this much, which is about what the sand's weight will do.
pub const preload: F64 = 0.001

// This is a round number that's under the narrowest grain at the default spread, which is 0.85. It
// changes only the speed, and not the bed. With narrower columns a look ahead sees fewer places
// (src/hollow.stet), which is a little slower, and wider ones measure no faster.
const widest_column: F64 = 0.75

// A column is narrower than any grain, so each grain in it is above those laid before it. The
// hundredth that's taken off more than covers `preload` and rounding.
fn column_width(spread: Spread) -> F64 { min(2.0 * F64(min_radius(spread)) - 0.01, widest_column) }

// `below` is the index of the next disc down its column.
pub data Disc { x: F64, y: F64, radius: F32, below: u32 }

// The sum of its fields' sizes, for src/spare.stet.
const disc_bytes = 8 + 8 + 4 + 4

pub Disc is AsGrain {
  fn grain(self) -> Grain { Grain { x: @x, y: @y, radius: @radius } }
}

// Disc 0 lies under every column, too deep for anything to land on.
const bedrock = Disc { x: 0.0, y: -10.0, radius: 0.0, below: 0 }

// Where a grain that's lowered at some x first meets something, and which way it would then roll.
pub data Landing { x: F64, y: F64, rolls_right: Bool }

// The top two discs of each column, in turn, with their shapes again in F32. Each x is measured
// from its own column's left edge.
pub data Surface { indexes: List<u32>, xs: List<F32>, ys: List<F32>, radii: List<F32> }
  where xs.size == indexes.size and ys.size == indexes.size and radii.size == indexes.size

pub type Pile {
  pub readonly glass: Glass,
  pub readonly max_radius: F32,
  pub readonly column_width: F64,
  columns_per_unit: F64,
  pub readonly discs: List<Disc>,
  // Where column 0 starts.
  left_edge: F64,
  pub readonly surface: Surface,
  // The height of each column's third disc.
  pub readonly third_ys: List<F32>,
}

// The columns go far enough beyond the glass for all that a grain at its edge could reach, and then
// for a block more.
pub fn Pile.new(glass: Glass, capacity: Size, spread: Spread) -> Pile {
  columns_per_unit = 1.0 / column_width(spread)
  left_edge = -glass.half_width(glass.bulb_height) - 2.0
  count = 2 * column_at(-left_edge, columns_per_unit) + 2 + lanes
  nothing = List.filled(2 * count, F32(0))
  var discs = passing_list<Disc>(capacity + 1, disc_bytes)
  discs.push(bedrock)
  Pile {
    glass,
    max_radius: max_radius(spread),
    column_width: column_width(spread),
    columns_per_unit,
    discs,
    left_edge,
    surface: Surface {
      indexes: List.filled(2 * count, u32(0)),
      xs: nothing,
      ys: List.filled(2 * count, F32(bedrock.y)),
      radii: nothing,
    },
    third_ys: List.filled(count, F32(bedrock.y)),
  }
}

pub fn Pile.laid(self) -> [Disc] { @discs[1..] }

inline fn column_at(distance: F64, columns_per_unit: F64) -> Int {
  (distance * columns_per_unit).to_int(0, 1 << 40) else panic("the glass has a finite width")
}

pub inline fn Pile.column_of(self, x: F64) -> Int { column_at(x - @left_edge, @columns_per_unit) }

pub inline fn Pile.start_of(self, column: Int) -> F64 { @left_edge + F64(column) * @column_width }

pub inline fn Pile.add(edit self, x: F64, y: F64, radius: F32) {
  column = @column_of(x)
  (index, offset) = (u32(@discs.size), F32(x - @start_of(column)))
  edit surface = @surface
  (top, next) = (2 * column, 2 * column + 1)
  @third_ys[column] = surface.ys[next]
  surface.set(next, surface.indexes[top], surface.xs[top], surface.ys[top], surface.radii[top])
  surface.set(top, index, offset, F32(y), radius)
  @discs.push(Disc { x, y, radius, below: surface.indexes[next] })
}

inline fn Surface.set(edit self, at: Int, index: u32, x: F32, y: F32, radius: F32) {
  (@indexes[at], @xs[at], @ys[at], @radii[at]) = (index, x, y, radius)
}

// The height at which a grain that's lowered at x meets this disc. `reach` is their radii together,
// and has to be more than the distance to x.
pub inline fn Disc.height_at(self, x: F64, reach: F64) -> F64 {
  dx = x - @x
  @y + (reach * reach - dx * dx).sqrt()
}

pub fn Pile.landing(self, x: F64, radius: F32) -> Landing {
  pressed = F64(radius) - preload

  // On the plug a grain rolls left, so that the first row is packed.
  var landing = Landing { x, y: pressed, rolls_right: false }
  on_side = @glass.resting_height(x, pressed)
  if on_side > landing.y { landing = Landing { x, y: on_side, rolls_right: x < 0.0 } }

  farthest = pressed + F64(@max_radius)
  (first, last) = (@column_of(x - farthest), @column_of(x + farthest))

  // The grain can't miss the top of its own column, which saves looking deep into the others.
  lowest = @discs[@surface.indexes[2 * @column_of(x)]].y
  for column in first..=last {
    var disc = @discs[@surface.indexes[2 * column]]
    while disc.y + farthest > max(landing.y, lowest) {
      reach = pressed + F64(disc.radius)
      if (x - disc.x).abs() < reach {
        y = disc.height_at(x, reach)
        if y > landing.y { landing = Landing { x, y, rolls_right: x > disc.x } }
      }

      disc = @discs[disc.below]
    }
  }

  landing
}
