// Why the grid's sort puts each grain where src/order.stet says. None of this is built.
part of grid

// What the sort needs to know of the movers, once it has written over the old starts.
spec fn are_movers(movers: [Mover], buckets: [u32]) -> Bool {
  buckets.size < 1 << 32
    and is_by_index(movers)
    and (every k in 0..movers.size {
      movers[k].index < buckets.size and buckets[movers[k].index] == movers[k].bucket
    })
    and stayers_are_sorted(movers, buckets)
    and movers_are_outside(movers, buckets)
}

spec fn stayers_are_sorted(movers: [Mover], buckets: [u32]) -> Bool {
  every i in 0..buckets.size {
    every j in i..buckets.size {
      is_listed(movers, i) or is_listed(movers, j) or buckets[i] <= buckets[j]
    }
  }
}

// A mover is before all that stayed in its new bucket if it's rising, and otherwise after them.
spec fn movers_are_outside(movers: [Mover], buckets: [u32]) -> Bool {
  every k in 0..movers.size {
    every i in 0..buckets.size {
      is_listed(movers, i)
        or buckets[i] != movers[k].bucket
        or movers[k].is_rising == (movers[k].index < i)
    }
  }
}

proof fn movers_fit(grid: Grid, buckets: [u32], movers: [Mover]) {
  require grid.spans(buckets.size), grid.has_movers(movers, buckets, 0, buckets.size)
  claim are_movers(movers, buckets)
  claim every i in 0..buckets.size { buckets[i] < grid.hash.bucket_count }
}

// The movers' numbers, each once, by bucket and then by number.
spec fn are_arrivals(arrivals: [u32], movers: [Mover]) -> Bool {
  arrivals.size == movers.size and are_in_arrival_order(arrivals, movers)
}

spec fn are_in_arrival_order(arrivals: [u32], movers: [Mover]) -> Bool {
  (every k in 0..arrivals.size { arrivals[k] < movers.size }) and every k in 0..arrivals.size {
    every later in k + 1..arrivals.size {
      movers[arrivals[k]].bucket < movers[arrivals[later]].bucket
        or (movers[arrivals[k]].bucket == movers[arrivals[later]].bucket
          and arrivals[k] < arrivals[later])
    }
  }
}

spec fn Grid.has_counted(self, buckets: [u32]) -> Bool {
  (every i in 0..buckets.size { buckets[i] < @hash.bucket_count })
    and every bucket in 0..Int(@hash.bucket_count) { @start(bucket) == below(buckets, bucket) }
}

// Counting the grains that pass a test, where only movers do, is counting the movers that pass.
proof fn count_movers(buckets: [u32], movers: [Mover], from: Int, to: Int, test: fn(u32) -> Bool) {
  require are_movers(movers, buckets), 0 <= from <= to <= buckets.size
  require every i in from..to { is_listed(movers, i) or not test(buckets[i]) }
  claim buckets[from..to].count(test)
    == movers.count(mover => from <= mover.index < to and test(mover.bucket))
  decreases to - from

  if from < to { count_movers(buckets, movers, from, to - 1, test) }
}

spec fn mover_at(movers: [Mover], number: Int) -> Mover { movers.get(number) else Mover {} }

proof fn every_mover_arrives(arrivals: [u32], movers: [Mover]) {
  require are_arrivals(arrivals, movers)
  claim every number in 0..movers.size {
    any arrival in arrivals { arrival == number }
  }

  pigeonhole_in_range(arrivals, arrival => Int(arrival), 0, movers.size)
}

// Counting the first `size` movers is counting their arrivals.
proof fn count_arrivals(arrivals: [u32], movers: [Mover], size: Int, test: fn(Mover) -> Bool) {
  require are_arrivals(arrivals, movers), 0 <= size <= movers.size
  claim movers[..size].count(test)
    == arrivals.count(number => number < size and test(mover_at(movers, number)))
  decreases size

  if size > 0 {
    count_arrivals(arrivals, movers, size - 1, test)
    every_mover_arrives(arrivals, movers)
  }
}

// The movers that pass a test, if they arrive one after another.
proof fn count_stretch(
  arrivals: [u32],
  movers: [Mover],
  from: Int,
  to: Int,
  test: fn(Mover) -> Bool,
) {
  require are_arrivals(arrivals, movers), 0 <= from <= to <= movers.size
  require every k in 0..arrivals.size { test(movers[arrivals[k]]) == (from <= k < to) }
  claim movers.count(test) == to - from

  count_arrivals(arrivals, movers, movers.size, test)
  count_between(
    arrivals,
    from,
    to,
    number => number < movers.size and test(mover_at(movers, number)),
  )
}

proof fn count_between<T: Exact>(items: [T], from: Int, to: Int, test: fn(T) -> Bool) {
  require 0 <= from <= to <= items.size,
    every k in 0..items.size { test(items[k]) == (from <= k < to) }
  claim items.count(test) == to - from
}

// Arrival k is among those in first..end, which are all that go to its bucket.
proof fn mover_place(
  buckets: [u32],
  movers: [Mover],
  arrivals: [u32],
  first: Int,
  k: Int,
  end: Int,
  mover: Mover,
) {
  require are_movers(movers, buckets),
    are_arrivals(arrivals, movers),
    0 <= first <= k < end <= arrivals.size

  require mover == movers[arrivals[k]]

  spec bucket = mover.bucket

  require movers[arrivals[first]].bucket == bucket
  require first == 0 or movers[arrivals[first - 1]].bucket < bucket
  require movers[arrivals[end - 1]].bucket == bucket
  require end == arrivals.size or movers[arrivals[end]].bucket != bucket

  claim place_of(buckets, mover.index)
    == if mover.is_rising {
      below(buckets, bucket) + (k - first)
    } else {
      below(buckets, Int(bucket) + 1) - (end - k)
    }

  order.place_is_in_bucket(buckets, mover.index)
  if mover.is_rising {
    count_movers(buckets, movers, 0, mover.index, other => other == bucket)
    count_stretch(
      arrivals,
      movers,
      first,
      k,
      other => 0 <= other.index < mover.index and other.bucket == bucket,
    )
  } else {
    count_movers(buckets, movers, mover.index, buckets.size, other => other == bucket)
    count_stretch(
      arrivals,
      movers,
      k,
      end,
      other => mover.index <= other.index < buckets.size and other.bucket == bucket,
    )
  }
}

// True if the first `size` arrivals have their places.
spec fn are_placed(
  arrivals: [u32],
  size: Int,
  movers: [Mover],
  buckets: [u32],
  places: [u32],
) -> Bool {
  size <= arrivals.size and every k in 0..size {
    arrivals[k] < places.size
      and places[arrivals[k]] == place_of(buckets, mover_at(movers, arrivals[k]).index)
  }
}

proof fn places_rise(buckets: [u32], movers: [Mover], arrivals: [u32], places: [u32]) {
  require are_movers(movers, buckets), are_arrivals(arrivals, movers)
  require are_placed(arrivals, arrivals.size, movers, buckets, places)
  claim every k in 0..movers.size {
    any arrival in arrivals { arrival == k }
  }

  claim every k in 0..movers.size {
    k < places.size and places[k] == place_of(buckets, movers[k].index)
  }

  claim every k in 0..movers.size {
    every later in k + 1..movers.size { places[arrivals[k]] < places[arrivals[later]] }
  }

  claim is_level(buckets, movers, 0, 0)

  every_mover_arrives(arrivals, movers)
  prove every k in 0..movers.size {
    every later in k + 1..movers.size { places[arrivals[k]] < places[arrivals[later]] }
  } by {
    order.places_keep_order(buckets, movers[arrivals[k]].index, movers[arrivals[later]].index)
  }
}

proof fn stayers_keep_order(buckets: [u32], movers: [Mover]) {
  require are_movers(movers, buckets)
  claim every i in 0..buckets.size {
    every j in i + 1..buckets.size {
      is_listed(movers, i) or is_listed(movers, j) or place_of(buckets, i) < place_of(buckets, j)
    }
  } by {
    order.places_keep_order(buckets, i, j)
  }
}

// True if the runs so far take the first `size` grains to their places.
spec fn follows(runs: Runs, buckets: [u32], movers: [Mover], size: Int) -> Bool {
  runs.places.size == size and runs.are_movers.size == size and every i in 0..size {
    runs.places[i] == place_of(buckets, i) and runs.are_movers[i] == is_listed(movers, i)
  }
}

// True if the grains that stayed and are before `from` are just those that go before `to`.
spec fn is_level(buckets: [u32], movers: [Mover], from: Int, to: Int) -> Bool {
  every i in 0..buckets.size {
    is_listed(movers, i) or (i < from) == (place_of(buckets, i) < to)
  }
}

proof fn skip_taken(buckets: [u32], movers: [Mover], from: Int, to: Int, number: Int) {
  require are_movers(movers, buckets), is_level(buckets, movers, from, to)
  require 0 <= number < movers.size, place_of(buckets, movers[number].index) == to
  claim is_level(buckets, movers, from, to + 1)

  order.places_differ(buckets)
}

// Where no mover leaves or arrives, the grains go to the next places in turn.
proof fn run_of_stayers(buckets: [u32], movers: [Mover], from: Int, to: Int, size: Int) {
  require are_movers(movers, buckets), is_level(buckets, movers, from, to)
  require 0 <= from <= from + size <= buckets.size, 0 <= to
  require every k in 0..movers.size { not (from <= movers[k].index < from + size) }
  require every k in 0..movers.size { not (to <= place_of(buckets, movers[k].index) < to + size) }
  claim every i in from..from + size { place_of(buckets, i) == to + i - from }
  claim is_level(buckets, movers, from + size, to + size)
  decreases size

  if size > 0 {
    run_of_stayers(buckets, movers, from, to, size - 1)
    next_stayer(buckets, movers, from + size - 1, to + size - 1)
  }
}

proof fn next_stayer(buckets: [u32], movers: [Mover], from: Int, to: Int) {
  require are_movers(movers, buckets), is_level(buckets, movers, from, to)
  require 0 <= from < buckets.size, 0 <= to, not is_listed(movers, from)
  require every k in 0..movers.size { place_of(buckets, movers[k].index) != to }
  claim place_of(buckets, from) == to and is_level(buckets, movers, from + 1, to + 1)

  order.place_is_in_bucket(buckets, from)
  order.place_is_filled(buckets, to)
  stayers_keep_order(buckets, movers)
}

// Adding up the buckets' counts gives their starts.
proof fn tallies_add_up(buckets: [u32], counts: [u32], lowest: Int) {
  require every k in 0..counts.size { counts[k] == count_in(buckets, lowest + k) }
  claim every k in 0..counts.size + 1 {
    below(buckets, lowest) + counts[..k].sum() == below(buckets, lowest + k)
  }

  claim below(buckets, lowest) + counts.sum() <= buckets.size
}

proof fn block_sums(counts: [u32], at: Int) {
  require 0 <= at <= counts.size
  claim counts[..at].sum() <= counts.sum()
  claim if at + lanes <= counts.size { counts[..at + lanes].sum() <= counts.sum() }
  claim if at + lanes <= counts.size {
    every k in at..at + lanes + 1 {
      counts[..k].sum() == counts[..at].sum() + counts[at..at + lanes][..k - at].sum()
    }
  }
}

// True if the grains that stayed in the buckets lowest..end are just those in from..to.
spec fn is_band(
  buckets: [u32],
  movers: [Mover],
  lowest: Int,
  end: Int,
  from: Int,
  to: Int,
) -> Bool {
  0 <= from <= to <= buckets.size and every i in 0..buckets.size {
    is_listed(movers, i) or ((i < from) == (buckets[i] < lowest) and (i < to) == (buckets[i] < end))
  }
}

proof fn band_holds_its_stayers(
  grid: Grid,
  buckets: [u32],
  movers: [Mover],
  lowest: Int,
  end: Int,
) {
  require grid.spans(buckets.size), grid.has_movers(movers, buckets, 0, buckets.size)
  require 0 <= lowest <= end <= grid.hash.bucket_count
  claim is_band(buckets, movers, lowest, end, grid.start(lowest), grid.start(end))
}

// How many of these arrivals came into a bucket from outside from..to.
spec fn came_into(arrivals: [u32], movers: [Mover], bucket: Int, from: Int, to: Int) -> Int {
  arrivals.count(
    number => mover_at(movers, number).bucket == bucket
      and not (from <= mover_at(movers, number).index < to)
  )
}

proof fn band_tally(
  buckets: [u32],
  movers: [Mover],
  arrivals: [u32],
  lowest: Int,
  end: Int,
  from: Int,
  to: Int,
  seen: Int,
  bucket: Int,
) {
  require are_movers(movers, buckets),
    are_arrivals(arrivals, movers),
    is_band(buckets, movers, lowest, end, from, to)
  require lowest <= bucket < end, 0 <= seen <= arrivals.size
  require seen == arrivals.size or movers[arrivals[seen]].bucket >= end
  claim count_in(buckets, bucket)
    == count_in(buckets[from..to], bucket) + came_into(arrivals[..seen], movers, bucket, from, to)

  count_movers(buckets, movers, 0, from, other => other == bucket)
  count_movers(buckets, movers, to, buckets.size, other => other == bucket)
  count_arrivals(
    arrivals,
    movers,
    movers.size,
    mover => mover.bucket == bucket and not (from <= mover.index < to),
  )
  prove came_into(arrivals[seen..], movers, bucket, from, to) == 0
  prove came_into(arrivals, movers, bucket, from, to)
    == came_into(arrivals[..seen], movers, bucket, from, to)
  prove came_into(arrivals, movers, bucket, from, to)
    == movers.count(mover => mover.bucket == bucket and not (from <= mover.index < to))
  prove count_in(buckets, bucket)
    == count_in(buckets[0..from], bucket)
      + count_in(buckets[from..to], bucket)
      + count_in(buckets[to..buckets.size], bucket)
}

proof fn band_start(
  buckets: [u32],
  movers: [Mover],
  arrivals: [u32],
  lowest: Int,
  end: Int,
  from: Int,
  to: Int,
  left: Int,
  arrived: Int,
) {
  require are_movers(movers, buckets),
    are_arrivals(arrivals, movers),
    is_band(buckets, movers, lowest, end, from, to)
  require 0 <= left <= movers.size,
    every k in 0..movers.size { (movers[k].index < from) == (k < left) }
  require 0 <= arrived <= movers.size,
    every k in 0..movers.size { (movers[arrivals[k]].bucket < lowest) == (k < arrived) }
  claim below(buckets, lowest) == from - left + arrived

  count_movers(buckets, movers, 0, from, other => other >= lowest)
  count_movers(buckets, movers, from, buckets.size, other => other < lowest)
  count_stretch(arrivals, movers, 0, arrived, mover => mover.bucket < lowest)
  count_between(movers, 0, left, mover => mover.index < from)
  prove below(buckets[0..from], lowest) + buckets[0..from].count(other => other >= lowest) == from
}

// Each item's bucket.
spec fn buckets_of<T: AsGrain>(items: [T], hash: CellHash) -> [u32] {
  claim result.size == items.size

  items.map(item => hash.bucket_at(item.grain().x, item.grain().y))
}
