// What sorting grains by bucket has to do. This is only for claims, and none of it is built.
//
// `buckets` has each grain's bucket, in the order that the grains are in before the sort.

// The number of grains in lower buckets than this one, which is where its own will start.
pub spec fn below(buckets: [u32], bucket: Int) -> Int {
  claim 0 <= result <= buckets.size

  buckets.count(other => other < bucket)
}

pub spec fn count_in(buckets: [u32], bucket: Int) -> Int {
  claim 0 <= result <= buckets.size

  buckets.count(other => other == bucket)
}

// Where grain i belongs: after those in lower buckets, and after the earlier ones in its own.
pub spec fn place_of(buckets: [u32], i: Int) -> Int {
  opaque

  if 0 <= i < buckets.size {
    below(buckets, buckets[i]) + count_in(buckets[..i], buckets[i])
  } else {
    i
  }
}

pub proof fn below_next(buckets: [u32], bucket: Int) {
  claim below(buckets, bucket + 1) == below(buckets, bucket) + count_in(buckets, bucket)
}

pub proof fn below_rises(buckets: [u32], low: Int, high: Int) {
  require low <= high
  claim below(buckets, low) <= below(buckets, high)
}

// A grain's place is among its own bucket's.
pub proof fn place_is_in_bucket(buckets: [u32], i: Int) {
  require 0 <= i < buckets.size
  claim 0 <= below(buckets, buckets[i]) <= place_of(buckets, i)
  claim place_of(buckets, i) < below(buckets, Int(buckets[i]) + 1) <= buckets.size
  claim place_of(buckets, i)
    == below(buckets, Int(buckets[i]) + 1) - count_in(buckets[i..], buckets[i])
}

// Places go by bucket, and then by the order that the grains were in.
pub proof fn places_keep_order(buckets: [u32], i: Int, j: Int) {
  require 0 <= i < buckets.size, 0 <= j < buckets.size
  claim if buckets[i] < buckets[j] or (buckets[i] == buckets[j] and i < j) {
    place_of(buckets, i) < place_of(buckets, j)
  }

  place_is_in_bucket(buckets, i)

  // A lower bucket ends before a higher one starts.
  if buckets[i] < buckets[j] { below_rises(buckets, Int(buckets[i]) + 1, buckets[j]) }
  if buckets[i] == buckets[j] and i < j {
    prove count_in(buckets[..j], buckets[i])
      == count_in(buckets[..i], buckets[i]) + count_in(buckets[i..j], buckets[i])
  }
}

// No grain is lost: each has a place, and no two have the same one.
pub proof fn places_differ(buckets: [u32]) {
  claim every i in 0..buckets.size { 0 <= place_of(buckets, i) < buckets.size }
  claim every i in 0..buckets.size {
    every j in 0..buckets.size { i == j or place_of(buckets, i) != place_of(buckets, j) }
  }

  prove every i in 0..buckets.size { 0 <= place_of(buckets, i) < buckets.size }

  prove every i in 0..buckets.size {
    every j in 0..buckets.size { i == j or place_of(buckets, i) != place_of(buckets, j) }
  } by {
    places_keep_order(buckets, i, j)
    places_keep_order(buckets, j, i)
  }
}

// The grain that belongs at a place.
pub spec fn origin_of(buckets: [u32], place: Int) -> Int {
  opaque

  range_list(0, buckets.size).find_where(i => place_of(buckets, i) == place) else place
}

// No grain is made up or left over: every place is some grain's.
pub proof fn place_is_filled(buckets: [u32], place: Int) {
  require 0 <= place < buckets.size
  claim 0 <= origin_of(buckets, place) < buckets.size
  claim place_of(buckets, origin_of(buckets, place)) == place

  places_differ(buckets)
  pigeonhole_in_range(range_list(0, buckets.size), i => place_of(buckets, i), 0, buckets.size)
}

// Grains that are in order already stay where they are.
pub proof fn sorted_stays(buckets: [u32], i: Int) {
  require 0 <= i < buckets.size
  require every j in 0..buckets.size {
    if j <= i { buckets[j] <= buckets[i] } else { buckets[j] >= buckets[i] }
  }

  claim place_of(buckets, i) == i
}
