// Finds the next hollow in the pile's surface.
//
// The rule is in `scan`: lower the grain at every `scan_step`, until it rolls right at one place
// and left at the next, and then narrow that gap down by halving it. `look_ahead` gets the same
// answer far sooner. It scans in F32, against a block of discs at once, and works out where the
// halving would end. Wherever rounding or a third disc might change the answer, it leaves that to
// the rule.
import masks
import ./pile { Disc, Landing, Pile, preload }
import ./vector_code { Floats, lanes, zeros }

pub const scan_step: F64 = 0.25
const halvings = 9

// Halving ends between two places that are this far apart.
const fine_step: F64 = scan_step / F64(1 << halvings)

pub data Spot { x: F64, y: F64 }

// Scans from x for a hollow that's no higher than `level`. It gives up at `edge`, or once it has
// come to a place where the grain would land above the level, and leaves x there.
pub fn scan(pile: Pile, edit x: F64, edge: F64, radius: F32, level: F64) -> Spot? {
  if x >= edge { return none }
  var left = pile.landing(x, radius)
  loop {
    right = pile.landing(x + scan_step, radius)
    if hollow_between(pile, left, right, radius, level) is some(spot) { return spot }
    (left, x) = (right, right.x)
    if x >= edge or right.y > level { return none }
  }
}

// The bottom of the hollow between two landings, if there's one and it's no higher than `level`.
fn hollow_between(pile: Pile, left: Landing, right: Landing, radius: F32, level: F64) -> Spot? {
  if not left.rolls_right or right.rolls_right or min(left.y, right.y) > level { return none }

  var low = left, high = right
  for _ in 0..halvings {
    middle = pile.landing((low.x + high.x) / 2.0, radius)
    if middle.rolls_right { low = middle } else { high = middle }
  }

  bottom = if low.y < high.y { low } else { high }
  if bottom.y <= level { Spot { x: bottom.x, y: bottom.y } } else { none }
}

// In the last two cases, the scan can skip this many steps.
pub type Outlook = found(Spot) | blocked(Int) | unsure(Int)

// A look sees the top two discs of half a block of columns, which are all that can be reached from
// this many of the scan's places. That's 12 by default, and 6 at the widest spread.
pub fn places_in_view(pile: Pile) -> Int {
  span = F64(lanes / 2 - 1) * pile.column_width - 4.0 * F64(pile.max_radius)
  1 + ((span / scan_step).floor().to_int(1, 30) else panic("a look sees past its first place"))
}

// F32 gets distances along x right to well within this. So where a grain is this far inside a
// disc's reach, it gets the grain's height right to within `height_doubt`, but for the disc's own
// height.
const x_doubt: F32 = 1e-4
const height_doubt: F32 = 4e-4

// The discs, as circles that the grain's center can't enter. They're measured from where the scan
// starts and from the level. `doubt` is more than rounding has moved any of them.
data Circles { xs: Floats, ys: Floats, reaches: Floats, doubt: F32 }

// What the rule would find, scanning from x. `places` is how many are in view.
pub inline fn look_ahead(pile: Pile, places: Int, x: F64, radius: F32, level: F64) -> Outlook {
  pressed = F64(radius) - preload
  column = pile.column_of(x - 2.0 * F64(pile.max_radius))
  start = F32(pile.start_of(column) - x)
  circles = Circles.new(pile, column, start, F32(level), F32(pressed))

  // A grain has to fit under the level at one end of its gap, so skip the places where it can't.
  free = (~circles.covered_places()).trailing_zeros()
  if free >= places { return :blocked(free - 1) }
  skipped = max(free - 1, 0)
  var gap = circles.first_gap(skipped, places)
    else return if skipped > 0 { :blocked(skipped) } else { :unsure(0) }
  (from, to) = (F32(skipped) * F32(scan_step), gap.right.x)

  // Halve the gap until only the discs at its two ends matter, as they usually do from the start.
  indexes = pile.surface.indexes[2 * column..2 * column + lanes]
  for _ in 0..halvings {
    (a, b) = (pile.discs[indexes[gap.left.lane]], pile.discs[indexes[gap.right.lane]])
    if rest_between(a, b, pressed, x + F64(gap.left.x), x + F64(gap.right.x)) is some(spot) {
      y = F32(spot.y - level)
      if circles.is_clear_gap(gap, F32(spot.x - x), y) {
        // What the look left out has to be below all that it relied on.
        lowest = level + F64(lower(gap.lowest, y) - height_doubt - 2.0 * circles.doubt)
        is_sure = spot.y <= level
          and pressed < lowest
          and pile.glass.resting_height(x.abs() + F64(to), pressed) < lowest
          and is_above_the_rest(pile, column, from - start, to - start, F32(lowest), F32(pressed))
        return if is_sure { :found(spot) } else { :unsure(skipped) }
      }
    }

    middle = circles.touchdown((gap.left.x + gap.right.x) / 2.0) else break
    if middle.rolls_right { gap.left = middle } else { gap.right = middle }
    gap.lowest = lower(gap.lowest, middle.y)
  }

  :unsure(skipped)
}

inline fn Circles.new(pile: Pile, column: Int, start: F32, level: F32, pressed: F32) -> Circles {
  (surface, from, to) = (pile.surface, 2 * column, 2 * column + lanes)
  (xs, ys, radii) = (surface.xs[from..to], surface.ys[from..to], surface.radii[from..to])
  var circles = Circles {
    xs: zeros(),
    ys: zeros(),
    reaches: zeros(),
    doubt: 1e-5 + level * F32.epsilon(),
  }

  for k in 0..lanes {
    circles.xs[k] = xs[k] + (F32(k / 2) * F32(pile.column_width) + start)
    circles.ys[k] = ys[k] - level
    circles.reaches[k] = radii[k] + pressed
  }

  circles
}

// A bit for each of the scan's places at which the grain would surely land above the level.
inline fn Circles.covered_places(self) -> u32 {
  var covered: u32 = 0
  for k in 0..lanes {
    reach = @reaches[k] - @doubt
    half = positive(reach * reach - @ys[k] * @ys[k]).sqrt()
    from = ((@xs[k] - half) * F32(1.0 / scan_step) + 1.0).to_int_clamped(0, 31)
    end = ((@xs[k] + half) * F32(1.0 / scan_step) + 1.0).to_int_clamped(0, 31)
    covered |= (u32(1) << end) -% (u32(1) << from)
  }

  covered
}

// The grain rolls right off one circle, and left off another. `lowest` is the lowest that it has
// landed in the scan.
data Gap { left: Touchdown, right: Touchdown, lowest: F32 }

// The first gap in from..places, if the grain surely fits under the level at one end of it.
inline fn Circles.first_gap(self, from: Int, places: Int) -> Gap? {
  var last = Touchdown { x: 0.0, y: 0.0, lane: 0, rolls_right: false }, lowest: F32 = 0.0
  for place in from..places {
    next = try @touchdown(F32(place) * F32(scan_step))
    lowest = lower(lowest, next.y)
    if last.rolls_right & (not next.rolls_right) {
      if lower(last.y, next.y) >= -height_doubt - @doubt { return none }
      return Gap { left: last, right: next, lowest }
    }

    last = next
  }

  none
}

// A landing that's this far below the level is left to the rule.
const deepest: F32 = 4.0
const height_unit: F32 = 1.0 / F32(1 << 20)

data Touchdown { x: F32, y: F32, lane: Int, rolls_right: Bool }

// The circle that the grain lands on at x, if there's no doubt of that or of the way that it rolls.
inline fn Circles.touchdown(self, x: F32) -> Touchdown? {
  // Heights are compared as whole numbers of `height_unit`, which is one instruction.
  var heights = [i32(0); lanes], top: i32 = 0
  for k in 0..lanes {
    dx = x - @xs[k]
    square = @reaches[k] * @reaches[k] - dx * dx
    height = (@ys[k] + deepest + positive(square).sqrt()) * (1.0 / height_unit)
    heights[k] = if square > 0.0 { i32(height.to_int_clamped(0, 1 << 30)) } else { 0 }
  }

  for k in 0..lanes { top = max(top, heights[k]) }
  floor = Int(top) - (2.0 * (height_doubt + @doubt) / height_unit).to_int_clamped(0, 1 << 30)
  highest = masks.bitmask_x16(k => heights[k] >= i32.wrap(floor))
  in_doubt = masks.bitmask_x16(k => {
    distance = (x - @xs[k]).abs()
    (distance < x_doubt) | ((distance - @reaches[k]).abs() < x_doubt)
  })

  if in_doubt != 0 or highest.count_ones() != 1 { return none }
  on_left = masks.bitmask_x16(k => @xs[k] < x)
  Touchdown {
    x,
    lane: highest.trailing_zeros(),
    y: F32(top) * height_unit - deepest,
    rolls_right: on_left & highest != 0,
  }
}

// Each of these is one instruction, where `min` and `max` take several to allow for NaN.
inline fn lower(a: F32, b: F32) -> F32 {
  if a < b { a } else { b }
}

inline fn positive(number: F32) -> F32 {
  if number > 0.0 { number } else { 0.0 }
}

// True if a point is within `reach` of a center, or is under a point that is.
inline fn is_under(dx: F32, dy: F32, reach: F32) -> Bool {
  dx.mul_add(dx, positive(dy) * positive(dy)) < reach * reach
}

// True if no other circle can turn the halving aside from a spot at (x, y). One can't if it's under
// that, give or take a fine step, and so is its top if that's within the gap.
inline fn Circles.is_clear_gap(self, gap: Gap, x: F32, y: F32) -> Bool {
  near = masks.bitmask_x16(k => {
    is_within = (gap.left.x < @xs[k]) & (@xs[k] < gap.right.x)
    is_under(
      if is_within { 0.0 } else { x - @xs[k] },
      y - @ys[k],
      @reaches[k] + (@doubt + F32(fine_step)),
    )
  })

  u32(near) & ~((u32(1) << gap.left.lane) | (u32(1) << gap.right.lane)) == 0
}

// True if no disc that's third in its column, or lower, can hold the grain as high as y in
// from..to, which are measured from the start of `column`.
inline fn is_above_the_rest(
  pile: Pile,
  column: Int,
  from: F32,
  to: F32,
  y: F32,
  pressed: F32,
) -> Bool {
  ys = pile.third_ys[column..column + lanes]
  (middle, half) = ((from + to) / 2.0, (to - from + F32(pile.column_width)) / 2.0)
  near = masks.bitmask_x16(k => {
    gap = ((F32(k) + 0.5) * F32(pile.column_width) - middle).abs() - half
    is_under(positive(gap), y - ys[k], pressed + (pile.max_radius + x_doubt))
  })

  near == 0
}

// Where halving would end if there were only these two discs, as the spot that it
// picks. Its places are whole fine steps from `left`, with no rounding.
inline fn rest_between(a: Disc, b: Disc, pressed: F64, left: F64, right: F64) -> Spot? {
  (a_reach, b_reach) = (pressed + F64(a.radius), pressed + F64(b.radius))

  // This is where the circles cross, unless that's under the side of one.
  (dx, dy) = (b.x - a.x, b.y - a.y)
  inverse = 1.0 / dx.mul_add(dx, dy * dy)
  along = (0.5 * (a_reach * a_reach - b_reach * b_reach)).mul_add(inverse, 0.5)
  across = (a_reach * a_reach * inverse - along * along).sqrt()
  rise = along * dy + across * dx
  crossing = if rise < 0.0 {
    a_reach
  } else if rise < dy {
    dx - b_reach
  } else {
    along * dx - across * dy
  }

  low = left + ((a.x - left + crossing) * (1.0 / fine_step)).floor() * fine_step
  high = low + fine_step
  (low_y, high_y) = (a.height_at(low, a_reach), b.height_at(high, b_reach))
  is_sure = left <= low
    and high <= right
    and low - a.x < a_reach
    and b.x - high < b_reach
    and is_clear(b, b_reach, low, low_y)
    and is_clear(a, a_reach, high, high_y)
  if not is_sure { return none }
  if low_y < high_y { Spot { x: low, y: low_y } } else { Spot { x: high, y: high_y } }
}

// True if a grain at (x, y) is surely clear of this disc, and not under it.
inline fn is_clear(disc: Disc, reach: F64, x: F64, y: F64) -> Bool {
  (dx, dy) = (x - disc.x, if y > disc.y { y - disc.y } else { 0.0 })
  dx.mul_add(dx, dy * dy) > reach * reach + 1e-9
}
