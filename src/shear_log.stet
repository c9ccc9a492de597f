// Remembers the shear of each contact from one step to the next.

// Two indexes into the sorted grains.
pub data Pair { first: u32, second: u32 }

data Entry { pair: Pair, shear: F32 }

pub type ShearLog {
  entries: List<Entry>,
  count: Size = 0,
  // For each grain, where its last entry ends. These aren't cleared, since `find` checks the entry.
  ends: List<u32>,
}

pub fn ShearLog.new(grain_count: Size, capacity: Size) -> ShearLog {
  ShearLog {
    entries: List.filled(capacity, Entry { pair: Pair { first: 0, second: 0 }, shear: 0.0 }),
    ends: List.filled(grain_count, u32(0)),
  }
}

pub fn ShearLog.clear(edit self) { @count = 0 }

// Pairs have to be added in order of `first`.
pub fn ShearLog.add(edit self, pair: Pair, shear: F32) {
  @entries[@count] = Entry { pair, shear }
  @count += 1
  @ends[pair.first] = u32(@count)
}

pub fn ShearLog.find(self, pair: Pair) -> F32? {
  end = Int(@ends[pair.first])
  if end > @count { return none }

  for entry in reverse @entries[..end] {
    if entry.pair.first != pair.first { break }
    if entry.pair.second == pair.second { return entry.shear }
  }

  none
}
