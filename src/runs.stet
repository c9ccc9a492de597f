// A new order for the grains, as runs that each move in one piece.
import ./grains { Center, Grains, Motion }
import ./spare { spare_list }

// The grains in from..end go to the indexes that are `shift` higher. A mover is a run by itself,
// and the other runs keep their order.
pub data Run { from: u32 = 0, end: u32 = 0, shift: i32 = 0, is_mover: Bool = false }

// The sum of its fields' sizes, for src/spare.stet.
const run_bytes = 4 + 4 + 4 + 1

// The runs are in order of `from`, and each starts where the last ends.
pub type Runs {
  list: List<Run>,
  count: Size = 0,
  // The number of the run that holds every `sample_gap`th grain.
  samples: List<u32>,
  // For proofs, what the runs say of each grain: its new index, and whether it's a mover.
  pub readonly places: ProofOnly<List<Int>> = proof_only([]),
  pub readonly are_movers: ProofOnly<List<Bool>> = proof_only([]),
}
  claim @count <= @list.size and @are_movers.size == @places.size
  claim describes(@list[..@count], @places, @are_movers)

spec fn start_of(runs: [Run], number: Int) -> Int {
  if 0 < number <= runs.size { runs[number - 1].end } else { 0 }
}

spec fn describes(runs: [Run], places: [Int], are_movers: [Bool]) -> Bool {
  are_movers.size == places.size
    and start_of(runs, runs.size) == places.size
    and (every r in 0..runs.size {
      runs[r].from == start_of(runs, r) and runs[r].from < runs[r].end <= places.size
    })
    and (every r in 0..runs.size {
      every later in r + 1..runs.size { runs[r].end <= runs[later].from }
    })
    and every r in 0..runs.size { covers(runs[r], places, are_movers) }
}

spec fn covers(run: Run, places: [Int], are_movers: [Bool]) -> Bool {
  run.end <= places.size and run.end <= are_movers.size and every i in Int(run.from)..Int(run.end) {
    places[i] == i + run.shift and are_movers[i] == run.is_mover
  }
}

spec fn are_distinct(places: [Int]) -> Bool {
  every i in 0..places.size {
    every j in 0..places.size { i == j or places[i] != places[j] }
  }
}

pub spec fn Runs.reorders(self, grains: Grains) -> Bool {
  grains.is_filled_out() and @places.size == grains.size and is_new_order(@places, @are_movers)
}

// Every grain has a place of its own, and those that aren't movers keep their order.
pub spec fn is_new_order(places: [Int], are_movers: [Bool]) -> Bool {
  are_movers.size == places.size
    and (every i in 0..places.size { 0 <= places[i] < places.size })
    and every i in 0..places.size {
      every j in i + 1..places.size {
        places[i] != places[j] and (are_movers[i] or are_movers[j] or places[i] < places[j])
      }
    }
}

const sample_gap = 64

pub fn Runs.new(grain_count: Size) -> Runs {
  Runs {
    list: spare_list(grain_count, Run {}, run_bytes),
    samples: List.filled(grain_count.ceil_div(sample_gap), u32(0)),
  }
}

pub fn Runs.all(self) -> [Run] { @list[..@count] }

pub fn Runs.clear(edit self) {
  claim @places.is_empty()

  (@count, @places, @are_movers) = (0, proof_only([]), proof_only([]))
}

// Sends the next `size` grains to the indexes from `to` on.
pub fn Runs.add(edit self, size: Size, to: Size, is_mover: Bool) {
  proved require size > 0
  claim @places == old @places + range_list(to, to + size)
  claim @are_movers == old @are_movers + range_list(0, size).map(_ => is_mover)

  from = if @count == 0 { 0 } else { Int(@list[@count - 1].end) }
  @list[@count] = Run { from: u32(from), end: u32(from + size), shift: i32(to - from), is_mover }
  @samples[from.ceil_div(sample_gap)..(from + size).ceil_div(sample_gap)].fill(u32(@count))
  @count += 1
  @places = proof_only(@places + range_list(to, to + size))
  @are_movers = proof_only(@are_movers + range_list(0, size).map(_ => is_mover))
}

// The run that holds the grain that was at this index.
pub inline fn Runs.holding(self, index: u32) -> Run { @list[@number_of(index)] }

// The runs that hold the grains in first..=last, or all of them if that goes into the second lap.
pub inline fn Runs.between(self, first: Size, last: Size) -> [Run] {
  if last >= @list[@count - 1].end {
    @all()
  } else {
    @list[@number_of(first)..@number_of(last) + 1]
  }
}

inline fn Runs.number_of(self, index: Size) -> Size {
  var number: Size = @samples[index / sample_gap]
  while @list[number].end <= index { number += 1 }
  number
}

data Incomer {
  center: Center = Center {},
  motion: Motion = Motion {},
  spin: F32 = 0.0,
  bucket: u32 = 0,
  index: u32 = 0,
}

// The sum of its fields' sizes, for src/spare.stet.
const incomer_bytes = 16 + 16 + 4 + 4 + 4

// Reorders the grains in first..end in place. It holds those that can't just slide to their new
// indexes, which are the movers and any that come from outside that range.
pub type Inbox {
  pub readonly first: Size,
  pub readonly end: Size,
  list: List<Incomer>,
  count: Size = 0,
}

// True if it holds just those, as they are in `grains`.
pub spec fn Inbox.is_ready(self, runs: Runs, grains: Grains) -> Bool {
  @has_collected(runs.places, runs.are_movers, grains, runs.places.size)
}

spec fn Inbox.has_collected(
  self,
  places: [Int],
  are_movers: [Bool],
  grains: Grains,
  size: Int,
) -> Bool {
  @are_genuine(places, grains)
    and size <= places.size
    and size <= are_movers.size
    and every i in 0..size {
      not (@first <= places[i] < @end)
        or (@first <= i < @end and not are_movers[i])
        or @has(places[i])
    }
}

spec fn Inbox.has(self, place: Int) -> Bool {
  @count <= @list.size and any k in 0..@count { @list[k].index == place }
}

spec fn Inbox.are_genuine(self, places: [Int], grains: Grains) -> Bool {
  @count <= @list.size
    and grains.is_filled_out()
    and places.size == grains.size
    and every k in 0..@count {
      every i in 0..places.size {
        places[i] != @list[k].index
          or grains.is_same(i, @list[k].center, @list[k].motion, @list[k].spin, @list[k].bucket)
      }
    }
}

pub fn Inbox.new(first: Size, end: Size) -> Inbox {
  Inbox { first, end, list: spare_list(end - first, Incomer {}, incomer_bytes) }
}

pub fn Inbox.collect(edit self, runs: Runs, grains: Grains) {
  proved require runs.reorders(grains)
  claim @is_ready(runs, grains) and @first == old @first and @end == old @end
  claim never allocates

  @count = 0
  all = runs.all()
  for number, run in all {
    invariant @has_collected(runs.places, runs.are_movers, grains, start_of(all, number))

    (from, end) = (max(run.from, @first - run.shift), min(run.end, @end - run.shift))
    if from >= end { continue }
    if run.is_mover {
      @take_in(runs.places, grains, from, end, run.shift)
    } else {
      @take_in(runs.places, grains, from, min(end, @first), run.shift)
      @take_in(runs.places, grains, max(from, @end), end, run.shift)
    }
  }
}

fn Inbox.take_in(
  edit self,
  places: ProofOnly<List<Int>>,
  grains: Grains,
  from: Int,
  end: Int,
  shift: Int,
) {
  proved require @are_genuine(places, grains) and are_distinct(places)
  proved require every i in from..end { 0 <= i < places.size and places[i] == i + shift }
  claim @are_genuine(places, grains) and @first == old @first and @end == old @end
  claim every place in 0..places.size {
    @has(place) or not (from + shift <= place < end + shift or (old self).has(place))
  }

  for i in from..end {
    @list[@count] = Incomer {
      center: grains.centers[i],
      motion: grains.motions[i],
      spin: grains.spins[i],
      bucket: grains.buckets[i],
      index: u32(i + shift),
    }

    @count += 1
  }
}

// Puts the range's grains in their new order. The slices start at its first grain.
pub fn Inbox.deliver(
  self,
  runs: Runs,
  before: ProofOnly<Grains>,
  edit centers: [Center],
  edit motions: [Motion],
  edit spins: [F32],
  edit buckets: [u32],
) {
  proved require runs.reorders(before) and @is_ready(runs, before) and @first <= @end <= before.size
  proved require @end - @first
    <= min(min(centers.size, motions.size), min(spins.size, buckets.size))

  // This is a condition of the claim, since a parallel loop's pass can't prove it beforehand.
  spec were_there = before.has_from(@first, @end, old centers, old motions, old spins, old buckets)

  // Each grain that belongs in the range is at its place, unchanged.
  claim every i in 0..before.size {
    at = runs.places[i] - @first
    not (were_there and 0 <= at < @end - @first)
      or before.is_same(i, centers[at], motions[at], spins[at], buckets[at])
  }

  claim never allocates
  claim terminates

  all = runs.all()
  (low, high) =
    (all.partition_point(run => run.end <= @first), all.partition_point(run => run.from < @end))
  @slide(runs, low, high, edit centers)
  @slide(runs, low, high, edit motions)
  @slide(runs, low, high, edit spins)
  @slide(runs, low, high, edit buckets)

  for k in 0..@count {
    invariant every i in 0..before.size {
      at = runs.places[i] - @first
      is_there = (@first <= i < @end and not runs.are_movers[i])
        or any n in 0..k { @list[n].index == runs.places[i] }
      not (were_there and 0 <= at < @end - @first and is_there)
        or before.is_same(i, centers[at], motions[at], spins[at], buckets[at])
    }

    incomer = @list[k]
    i = incomer.index - @first
    (centers[i], motions[i]) = (incomer.center, incomer.motion)
    (spins[i], buckets[i]) = (incomer.spin, incomer.bucket)
  }
}

// Moves the runs that stay within the range, in an order in which none lands on one that has yet to
// move. Those in low..high are the ones that start or end in it.
inline fn Inbox.slide<T: Plain>(self, runs: Runs, low: Int, high: Int, edit items: [T]) {
  proved require is_new_order(runs.places, runs.are_movers)
    and @first <= @end <= runs.places.size
    and @end - @first <= items.size
  proved require 0 <= low <= runs.count and 0 <= high <= runs.count
  proved require start_of(runs.all(), low) <= @first and start_of(runs.all(), high) >= @end
  claim has_slid(items, old items, runs.places, runs.are_movers, @first, @end, @end, @first)

  all = runs.all()
  for number in low..high {
    invariant has_slid(
      items,
      old items,
      runs.places,
      runs.are_movers,
      @first,
      @end,
      start_of(all, number),
      @end,
    )

    run = all[number]
    from = max(run.from, @first - run.shift)
    size = min(run.end, @end) - from
    if run.shift < 0 and not run.is_mover and size > 0 {
      spec was = items
      items.copy_items(from - @first, from + run.shift - @first, size)
      proof slide_down(
        items,
        was,
        old items,
        runs.places,
        runs.are_movers,
        @first,
        @end,
        run,
        from,
        size,
      )
    }
  }

  for number in reverse low..high {
    invariant has_slid(
      items,
      old items,
      runs.places,
      runs.are_movers,
      @first,
      @end,
      @end,
      start_of(all, number),
    )

    run = all[number]
    from = max(run.from, @first)
    size = min(run.end, @end - run.shift) - from
    if run.shift > 0 and not run.is_mover and size > 0 {
      spec was = items
      items.copy_items(from - @first, from + run.shift - @first, size)
      proof slide_up(
        items,
        was,
        old items,
        runs.places,
        runs.are_movers,
        @first,
        @end,
        run,
        from,
        size,
      )
    }
  }
}

// Of the grains that slide within first..end, those that go down have moved if they were before
// `down`, and those that go up if they were from `up` on. The rest are where they were.
spec fn has_slid<T: Exact>(
  items: [T],
  before: [T],
  places: [Int],
  are_movers: [Bool],
  first: Int,
  end: Int,
  down: Int,
  up: Int,
) -> Bool {
  0 <= first
    and end <= places.size
    and end <= are_movers.size
    and end - first <= items.size
    and items.size == before.size
    and every i in first..end {
      has_moved = if places[i] < i { i < down } else { i >= up }
      are_movers[i]
        or not (first <= places[i] < end)
        or identical(items[(if has_moved { places[i] } else { i }) - first], before[i - first])
    }
}

spec fn is_copied<T: Exact>(items: [T], was: [T], from: Int, shift: Int, size: Int) -> Bool {
  items.size == was.size and 0 <= from and from + size <= was.size and every k in 0..items.size {
    identical(items[k], was[if from <= k - shift < from + size { k - shift } else { k }])
  }
}

proof fn slide_down<T: Exact>(
  items: [T],
  was: [T],
  before: [T],
  places: [Int],
  are_movers: [Bool],
  first: Int,
  end: Int,
  run: Run,
  from: Int,
  size: Int,
) {
  require is_new_order(places, are_movers),
    covers(run, places, are_movers),
    run.shift < 0,
    not run.is_mover
  require from == max(Int(run.from), first - run.shift),
    size == min(Int(run.end), end) - from,
    size > 0
  require has_slid(was, before, places, are_movers, first, end, run.from, end),
    is_copied(items, was, from - first, run.shift, size)
  claim has_slid(items, before, places, are_movers, first, end, run.end, end)
}

proof fn slide_up<T: Exact>(
  items: [T],
  was: [T],
  before: [T],
  places: [Int],
  are_movers: [Bool],
  first: Int,
  end: Int,
  run: Run,
  from: Int,
  size: Int,
) {
  require is_new_order(places, are_movers),
    covers(run, places, are_movers),
    run.shift > 0,
    not run.is_mover
  require from == max(Int(run.from), first),
    size == min(Int(run.end), end - run.shift) - from,
    size > 0
  require has_slid(was, before, places, are_movers, first, end, end, run.end),
    is_copied(items, was, from - first, run.shift, size)
  claim has_slid(items, before, places, are_movers, first, end, end, run.from)
}
