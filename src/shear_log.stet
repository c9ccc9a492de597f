// Remembers the shear of each contact from one step to the next.
//
// Contacts are listed in the same order at each step, and few come or go. So the last step's list
// is read alongside the new one, a block at a time, and the new one is written over it.
import masks
import sorted
import ./contacts { Contacts, Upcoming, first_wall }
import ./runs { Run, Runs }
import ./spare { spare_list }
import ./vector_code { first_lanes, lanes, prefer_avx512 }

data Stray { bodies: u64 = 0, shear: F32 = 0.0 }

// The sum of its fields' sizes, for src/spare.stet.
const stray_bytes = 8 + 4

// The contacts that a sort has taken out of their turn.
pub type Strays { list: List<Stray>, count: Size = 0 }

pub fn Strays.new(capacity: Size) -> Strays {
  Strays { list: spare_list(capacity, Stray {}, stray_bytes) }
}

pub fn Strays.clear(edit self) { @count = 0 }

// The two may be the other way round next time. A shear is the same seen from either side.
inline fn bodies_of(first: u32, second: u32) -> u64 {
  (u64(min(first, second)) << 32) | max(first, second)
}

fn Strays.add(edit self, first: u32, second: u32, shear: F32) {
  @list[@count] = Stray { bodies: bodies_of(first, second), shear }
  @count += 1
}

pub fn Strays.add_all(edit self, more: Strays) {
  @list[@count..@count + more.count].copy_from(more.list[..more.count])
  @count += more.count
}

// Call this after the last is added, and before a log looks any up.
pub fn Strays.sort(edit self) {
  sorted.sort_unstable(edit @list[..@count], (a, b) => a.bodies < b.bodies)
}

// A contact that isn't here is a new one, which has no shear.
inline fn Strays.shear_of(self, first: u32, second: u32) -> F32 {
  (all, bodies) = (@list[..@count], bodies_of(first, second))
  at = all.partition_point(stray => stray.bodies < bodies)
  if at < all.size and all[at].bodies == bodies { all[at].shear } else { 0.0 }
}

// Contacts are in order of this, which goes by the first grain and then by how far ahead the second
// is. One that's behind is in the second lap, so it's meant to wrap.
inline fn turn_of(first: u32, second: u32) -> u64 { (u64(first) << 32) | (second -% first) }

// Between steps, the contacts are those in start..end of the list. During one, the new contacts are
// in start..written, and the old ones that haven't been read are in next..end.
pub type ShearLog {
  list: Contacts,
  start: Size = 0,
  written: Size = 0,
  next: Size = 0,
  end: Size = 0,
  // No contact's second grain is farther ahead of its first than this.
  longest: u32 = 0,
}

// Each step writes the list a little lower, so that it can grow with no need to move the rest.
// After this many steps it's lifted back up.
const steps_per_lift = 16

// A short list is quicker to move when it has to be.
fn slack_for(count: Size) -> Size {
  if count < 1024 { 0 } else { 2 * lanes + count / 256 }
}

// While a step is half done, the list has some new contacts on top of the old, so `capacity` has to
// allow for those.
pub fn ShearLog.new(capacity: Size) -> ShearLog {
  ShearLog { list: Contacts.new(capacity + (steps_per_lift + 1) * slack_for(capacity) + lanes) }
}

// Follows the grains to where a sort has put them. A contact becomes a stray if either grain has
// changed its bucket, or if its first has left first..end.
pub simd fn ShearLog.renumber(edit self, runs: Runs, first: u32, end: u32, edit strays: Strays) {
  claim never allocates

  prefer_avx512()
  longest = Int(@longest)
  var at = @start
  while at < @end {
    count = min(lanes, @end - at)
    nearby = runs.between(@list.firsts[at], @list.firsts[at + count - 1] + longest)
    if nearby is [run] and run.shift == 0 and not run.is_mover {
      at += count
      at += @list.firsts[at..@end].partition_point(grain => grain + longest < run.end)
      continue
    }

    edit firsts = @list.firsts[at..at + lanes]
    edit seconds = @list.seconds[at..at + lanes]
    moved = if nearby.size <= max_nearby_runs {
      shift_block(nearby, count, edit firsts, edit seconds)
    } else {
      shift_singly(runs, edit firsts[..count], edit seconds[..count])
    }

    outside = masks.bitmask_x16(k => (firsts[k] < first) | (firsts[k] >= end))
    var leaving = u64(first_lanes(count) & (moved | outside))
    while leaving != 0 {
      @make_stray(at + masks.first_set_bit(leaving), edit strays)
      leaving = masks.clear_first_set_bit(leaving)
    }

    at += count
  }
}

// With more runs than this to go through, it's quicker to look up each grain's.
const max_nearby_runs = 40

// Renumbers the first `count` of a block's contacts, whose grains are all in these runs. Returns a
// bit for each that has a mover.
inline fn shift_block(runs: [Run], count: Size, edit firsts: [u32], edit seconds: [u32]) -> u32 {
  require firsts.size == lanes, seconds.size == lanes

  // Each is a shift, doubled, plus 1 for a mover.
  var a = [i32(0); lanes], b = [i32(0); lanes]
  for run in runs {
    (from, code) = (run.from, 2 * run.shift + i32(run.is_mover))
    for k in 0..lanes {
      a[k] = if firsts[k] >= from { code } else { a[k] }
      b[k] = if seconds[k] >= from { code } else { b[k] }
    }
  }

  for k in 0..lanes {
    is_real = u32(k) < u32.wrap(count)
    a[k] = if is_real { a[k] } else { 0 }
    b[k] = if is_real & (seconds[k] < first_wall) { b[k] } else { 0 }
    firsts[k] +%= u32.wrap(a[k] >> 1)
    seconds[k] +%= u32.wrap(b[k] >> 1)
  }

  masks.bitmask_x16(k => (a[k] | b[k]) & 1 != 0)
}

fn shift_singly(runs: Runs, edit firsts: [u32], edit seconds: [u32]) -> u32 {
  var moved: u32 = 0
  for k in 0..firsts.size {
    own = runs.holding(firsts[k])
    other = if seconds[k] >= first_wall { Run {} } else { runs.holding(seconds[k]) }
    (firsts[k], seconds[k]) = (u32(Int(firsts[k]) + own.shift), u32(Int(seconds[k]) + other.shift))
    moved |= u32(own.is_mover | other.is_mover) << k
  }

  moved
}

fn ShearLog.make_stray(edit self, at: Size, edit strays: Strays) {
  if @list.shears[at] != 0.0 {
    strays.add(@list.firsts[at], @list.seconds[at], @list.shears[at])
  }

  // The gap is filled with a grain's contact with itself, which is in order and matches nothing.
  filler = if at == @start { 0 } else { @list.firsts[at - 1] }
  (@list.firsts[at], @list.seconds[at]) = (filler, filler)
}

pub fn ShearLog.begin_step(edit self) {
  slack = slack_for(@end - @start)
  @next = @start
  if @start < slack { @lift(steps_per_lift * slack) }
  @start = if slack == 0 { 0 } else { @next - slack }
  (@written, @longest) = (@start, 0)
}

// Sets the shears of the step's next contacts.
pub fn ShearLog.recall(edit self, strays: Strays, edit batch: Contacts) {
  claim never allocates

  @next = match_up(@list, @next, @end, strays, edit batch)
}

pub fn ShearLog.upcoming(self) -> Upcoming { Upcoming { list: @list, from: @next + 2 * lanes } }

// Sets the shears of contacts whose first grains are from `first` on, ahead of their turn.
pub fn ShearLog.look_ahead(self, first: Size, strays: Strays, edit batch: Contacts) {
  claim never allocates

  skipped = @list.firsts[@start..@end].partition_point(grain => grain < first)
  _ = match_up(@list, @start + skipped, @end, strays, edit batch)
}

// Keeps those, as the last of the step.
pub fn ShearLog.record_last(edit self, batch: Contacts, total: u32) {
  @next = @end
  @record(batch, total)
}

// Sets each shear from the same contact in last[from..end], or else from the strays. Returns how
// far it read.
simd fn match_up(
  last: Contacts,
  from: Size,
  end: Size,
  strays: Strays,
  edit batch: Contacts,
) -> Size {
  require from <= end

  var k: Size = 0, at = from
  while k < batch.count {
    invariant at <= end
    decreases batch.count - k + end - at

    (firsts, seconds) = (batch.firsts[k..k + lanes], batch.seconds[k..k + lanes])
    (last_firsts, last_seconds) = (last.firsts[at..at + lanes], last.seconds[at..at + lanes])
    differ = masks.bitmask_x16(
      lane => (firsts[lane] != last_firsts[lane]) | (seconds[lane] != last_seconds[lane])
    )

    // Those from the first that differs on will be set again.
    batch.shears[k..k + lanes].copy_from(last.shears[at..at + lanes])
    left = min(batch.count - k, end - at)
    if differ == 0 and left >= lanes {
      (k, at) = (k + lanes, at + lanes)
      continue
    }

    same = min(masks.first_set_bit(differ), left)
    (k, at) = (k + same, at + same)
    if k == batch.count { break }

    (first, second) = (batch.firsts[k], batch.seconds[k])
    if at < end and turn_of(last.firsts[at], last.seconds[at]) < turn_of(first, second) {
      at += 1
    } else {
      batch.shears[k] = strays.shear_of(first, second)
      k += 1
    }
  }

  at
}

// Keeps the contacts that were recalled last, with their new shears. `total` is the number of
// grains.
pub simd fn ShearLog.record(edit self, batch: Contacts, total: u32) {
  claim never allocates

  room_end = @written + batch.count + lanes
  if @next < @end and @next < room_end { @lift(room_end - @next + slack_for(@end - @next)) }

  var longest = [u32(0); lanes]
  for at in 0..batch.count by lanes {
    (firsts, seconds) = (batch.firsts[at..at + lanes], batch.seconds[at..at + lanes])
    left = u32.wrap(batch.count - at)
    for k in 0..lanes {
      ahead = (seconds[k] -% firsts[k]) +% if seconds[k] < firsts[k] { total } else { 0 }
      longest[k] = if (u32(k) < left) & (seconds[k] < first_wall) {
        max(longest[k], ahead)
      } else {
        longest[k]
      }
    }

    to = @written + at
    @list.firsts[to..to + lanes].copy_from(firsts)
    @list.seconds[to..to + lanes].copy_from(seconds)
    @list.shears[to..to + lanes].copy_from(batch.shears[at..at + lanes])
  }

  var most = @longest
  for k in 0..lanes { most = max(most, longest[k]) }
  (@written, @longest) = (@written + batch.count, most)
}

// Forgets the old contacts.
pub fn ShearLog.end_step(edit self) { @end = @written }

// Moves the old contacts that haven't been read higher up the list.
fn ShearLog.lift(edit self, by_count: Size) {
  (from, to, count) = (@next, @next + by_count, @end - @next)
  @list.firsts.copy_items(from, to, count)
  @list.seconds.copy_items(from, to, count)
  @list.shears.copy_items(from, to, count)
  (@next, @end) = (to, to + count)
}
