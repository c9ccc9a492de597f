// A new order for the grains, as runs that each move in one piece.
import ./grains { Center, Grains, Motion }
import ./spare { spare_list }

// The grains in from..end go to the indexes that are `shift` higher. A mover is a run by itself,
// and the other runs keep their order.
pub data Run { from: u32 = 0, end: u32 = 0, shift: i32 = 0, is_mover: Bool = false }

// The runs are in order of `from`, and each starts where the last ends.
pub type Runs {
  list: List<Run>,
  count: Size = 0,
  // The number of the run that holds every `sample_gap`th grain.
  samples: List<u32>,
  // For proofs, what the runs say of each grain: its new index, and whether it's a mover.
  pub readonly places: ProofOnly<List<Int>> = proof_only([]),
  pub readonly are_movers: ProofOnly<List<Bool>> = proof_only([]),
}
  claim @count <= @list.size and @are_movers.size == @places.size
  claim describes(@list[..@count], @places, @are_movers)

spec fn start_of(runs: [Run], number: Int) -> Int {
  if 0 < number <= runs.size { runs[number - 1].end } else { 0 }
}

spec fn describes(runs: [Run], places: [Int], are_movers: [Bool]) -> Bool {
  are_movers.size == places.size
    and start_of(runs, runs.size) == places.size
    and (every r in 0..runs.size {
      runs[r].from == start_of(runs, r) and runs[r].from < runs[r].end <= places.size
    })
    and (every r in 0..runs.size {
      every later in r + 1..runs.size { runs[r].end <= runs[later].from }
    })
    and every r in 0..runs.size { covers(runs[r], places, are_movers) }
}

spec fn covers(run: Run, places: [Int], are_movers: [Bool]) -> Bool {
  run.end <= places.size and run.end <= are_movers.size and every i in Int(run.from)..Int(run.end) {
    places[i] == i + run.shift and are_movers[i] == run.is_mover
  }
}

// Every grain has a place of its own, and those that aren't movers keep their order.
pub spec fn is_new_order(places: [Int], are_movers: [Bool]) -> Bool {
  are_movers.size == places.size
    and (every i in 0..places.size { 0 <= places[i] < places.size })
    and every i in 0..places.size {
      every j in i + 1..places.size {
        places[i] != places[j] and (are_movers[i] or are_movers[j] or places[i] < places[j])
      }
    }
}

const sample_gap = 64

pub fn Runs.new(grain_count: Size) -> Runs {
  Runs {
    list: spare_list(grain_count, Run {}, item_bytes: 13),
    samples: List.filled(grain_count.ceil_div(sample_gap), u32(0)),
  }
}

pub fn Runs.all(self) -> [Run] { @list[..@count] }

pub fn Runs.clear(edit self) {
  claim @places.is_empty()

  (@count, @places, @are_movers) = (0, proof_only([]), proof_only([]))
}

// Sends the next `size` grains to the indexes from `to` on.
pub fn Runs.add(edit self, size: Size, to: Size, is_mover: Bool) {
  proved require size > 0
  claim @places == old @places + range_list(to, to + size)
  claim @are_movers == old @are_movers + range_list(0, size).map(_ => is_mover)

  from = if @count == 0 { 0 } else { Int(@list[@count - 1].end) }
  @list[@count] = Run { from: u32(from), end: u32(from + size), shift: i32(to - from), is_mover }
  @samples[from.ceil_div(sample_gap)..(from + size).ceil_div(sample_gap)].fill(u32(@count))
  @count += 1
  @places = proof_only(@places + range_list(to, to + size))
  @are_movers = proof_only(@are_movers + range_list(0, size).map(_ => is_mover))
}

// The run that holds the grain that was at this index.
pub inline fn Runs.holding(self, index: u32) -> Run { @list[@number_of(index)] }

// The runs that hold the grains in first..=last, or all of them if that goes into the second lap.
pub inline fn Runs.between(self, first: Size, last: Size) -> [Run] {
  if last >= @list[@count - 1].end {
    @all()
  } else {
    @list[@number_of(first)..@number_of(last) + 1]
  }
}

inline fn Runs.number_of(self, index: Size) -> Size {
  var number: Size = @samples[index / sample_gap]
  while @list[number].end <= index { number += 1 }
  number
}

data Incomer {
  center: Center = Center {},
  motion: Motion = Motion {},
  spin: F32 = 0.0,
  bucket: u32 = 0,
  index: u32 = 0,
}

// Reorders the grains in first..end in place. It holds those that can't just slide to their new
// indexes, which are the movers and any that come from outside that range.
pub type Inbox { first: Size, end: Size, list: List<Incomer>, count: Size = 0 }

pub fn Inbox.new(first: Size, end: Size) -> Inbox {
  Inbox { first, end, list: spare_list(end - first, Incomer {}, item_bytes: 44) }
}

pub fn Inbox.collect(edit self, runs: Runs, grains: Grains) {
  claim never allocates

  @count = 0
  for run in runs.all() {
    (from, end) = (max(run.from, @first - run.shift), min(run.end, @end - run.shift))
    if from >= end { continue }
    if run.is_mover {
      @take_in(grains, from, end, run.shift)
    } else {
      @take_in(grains, from, min(end, @first), run.shift)
      @take_in(grains, max(from, @end), end, run.shift)
    }
  }
}

fn Inbox.take_in(edit self, grains: Grains, from: Int, end: Int, shift: Int) {
  for i in from..end {
    @list[@count] = Incomer {
      center: grains.centers[i],
      motion: grains.motions[i],
      spin: grains.spins[i],
      bucket: grains.buckets[i],
      index: u32(i + shift),
    }

    @count += 1
  }
}

// Puts the range's grains in their new order. The slices start at its first grain.
pub fn Inbox.deliver(
  self,
  runs: Runs,
  edit centers: [Center],
  edit motions: [Motion],
  edit spins: [F32],
  edit buckets: [u32],
) {
  claim never allocates
  claim terminates

  @each_slide(runs, (from, to, size) => {
    centers.copy_items(from, to, size)
    motions.copy_items(from, to, size)
    spins.copy_items(from, to, size)
    buckets.copy_items(from, to, size)
  })

  for incomer in @list[..@count] {
    i = incomer.index - @first
    (centers[i], motions[i]) = (incomer.center, incomer.motion)
    (spins[i], buckets[i]) = (incomer.spin, incomer.bucket)
  }
}

// Visits the runs that move within the range, in an order in which none lands on a later one.
inline fn Inbox.each_slide(self, runs: Runs, slide: fn(Int, Int, Int)) {
  all = runs.all()
  here =
    all[all.partition_point(run => run.end <= @first)..all.partition_point(run => run.from < @end)]
  for run in here {
    from = max(run.from, @first - run.shift)
    size = min(run.end, @end) - from
    if run.shift < 0 and not run.is_mover and size > 0 {
      slide(from - @first, from + run.shift - @first, size)
    }
  }

  for run in reverse here {
    from = max(run.from, @first)
    size = min(run.end, @end - run.shift) - from
    if run.shift > 0 and not run.is_mover and size > 0 {
      slide(from - @first, from + run.shift - @first, size)
    }
  }
}
