// A new order for the grains, as runs that each move in one piece.
import ./grains { Center, Grains, Motion }
import ./spare { spare_list }

// The grains in from..end go to the indexes that are `shift` higher. A mover is a run by itself,
// and the other runs keep their order.
pub data Run { from: u32 = 0, end: u32 = 0, shift: i32 = 0, is_mover: Bool = false }

// The runs are in order of `from`, and each starts where the last ends.
pub type Runs {
  list: List<Run>,
  count: Size = 0,
  // The number of the run that holds every `sample_gap`th grain.
  samples: List<u32>,
}

const sample_gap = 64

pub fn Runs.new(grain_count: Size) -> Runs {
  Runs {
    list: spare_list(grain_count, Run {}, item_bytes: 13),
    samples: List.filled(grain_count.ceil_div(sample_gap), u32(0)),
  }
}

pub fn Runs.all(self) -> [Run] { @list[..@count] }

pub fn Runs.clear(edit self) { @count = 0 }

// Sends the next `size` grains to the indexes from `to` on.
pub fn Runs.add(edit self, size: Size, to: Size, is_mover: Bool) {
  from = if @count == 0 { 0 } else { Int(@list[@count - 1].end) }
  @list[@count] = Run { from: u32(from), end: u32(from + size), shift: i32(to - from), is_mover }
  @samples[from.ceil_div(sample_gap)..(from + size).ceil_div(sample_gap)].fill(u32(@count))
  @count += 1
}

// The run that holds the grain that was at this index.
pub inline fn Runs.holding(self, index: u32) -> Run { @list[@number_of(index)] }

// The runs that hold the grains in first..=last, or all of them if that goes into the second lap.
pub inline fn Runs.between(self, first: Size, last: Size) -> [Run] {
  if last >= @list[@count - 1].end {
    @all()
  } else {
    @list[@number_of(first)..@number_of(last) + 1]
  }
}

inline fn Runs.number_of(self, index: Size) -> Size {
  var number: Size = @samples[index / sample_gap]
  while @list[number].end <= index { number += 1 }
  number
}

data Incomer {
  center: Center = Center {},
  motion: Motion = Motion {},
  spin: F32 = 0.0,
  bucket: u32 = 0,
  index: u32 = 0,
}

// Reorders the grains in first..end in place. It holds those that can't just slide to their new
// indexes, which are the movers and any that come from outside that range.
pub type Inbox { first: Size, end: Size, list: List<Incomer>, count: Size = 0 }

pub fn Inbox.new(first: Size, end: Size) -> Inbox {
  Inbox { first, end, list: spare_list(end - first, Incomer {}, item_bytes: 44) }
}

pub fn Inbox.collect(edit self, runs: Runs, grains: Grains) {
  claim never allocates

  @count = 0
  for run in runs.all() {
    (from, end) = (max(run.from, @first - run.shift), min(run.end, @end - run.shift))
    if from >= end { continue }
    if run.is_mover {
      @take_in(grains, from, end, run.shift)
    } else {
      @take_in(grains, from, min(end, @first), run.shift)
      @take_in(grains, max(from, @end), end, run.shift)
    }
  }
}

fn Inbox.take_in(edit self, grains: Grains, from: Int, end: Int, shift: Int) {
  for i in from..end {
    @list[@count] = Incomer {
      center: grains.centers[i],
      motion: grains.motions[i],
      spin: grains.spins[i],
      bucket: grains.buckets[i],
      index: u32(i + shift),
    }

    @count += 1
  }
}

// Puts the range's grains in their new order. The slices start at its first grain.
pub fn Inbox.deliver(
  self,
  runs: Runs,
  edit centers: [Center],
  edit motions: [Motion],
  edit spins: [F32],
  edit buckets: [u32],
) {
  claim never allocates
  claim terminates

  @each_slide(runs, (from, to, size) => {
    centers.copy_items(from, to, size)
    motions.copy_items(from, to, size)
    spins.copy_items(from, to, size)
    buckets.copy_items(from, to, size)
  })

  for incomer in @list[..@count] {
    i = incomer.index - @first
    (centers[i], motions[i]) = (incomer.center, incomer.motion)
    (spins[i], buckets[i]) = (incomer.spin, incomer.bucket)
  }
}

// Visits the runs that move within the range, in an order in which none lands on a later one.
inline fn Inbox.each_slide(self, runs: Runs, slide: fn(Int, Int, Int)) {
  all = runs.all()
  here =
    all[all.partition_point(run => run.end <= @first)..all.partition_point(run => run.from < @end)]
  for run in here {
    from = max(run.from, @first - run.shift)
    size = min(run.end, @end) - from
    if run.shift < 0 and not run.is_mover and size > 0 {
      slide(from - @first, from + run.shift - @first, size)
    }
  }

  for run in reverse here {
    from = max(run.from, @first)
    size = min(run.end, @end - run.shift) - from
    if run.shift > 0 and not run.is_mover and size > 0 {
      slide(from - @first, from + run.shift - @first, size)
    }
  }
}
