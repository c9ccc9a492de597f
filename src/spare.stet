// Lists that ask for more memory than they use, so as to take up less. Pages that are never written
// cost nothing. The limits are in items, each of which has to be at least 4 bytes.

// The runtime leaves a list of zeros unwritten only if it's over a megabyte.
const unwritten_size = (1 << 18) + 1

// It gives a list back to the system at once only if it's over 32 megabytes.
const returned_bytes = 1 << 25

// A list that's shorter than this isn't worth a call to the system.
const small_size = 1 << 12

// Returns `size` copies of `zero`, for a list that has room for the worst case and is seldom much
// used.
pub fn spare_list<T: Plain>(size: Size, zero: T) -> List<T> {
  claim result.size == size

  var list = List.filled(if size < small_size { size } else { max(size, unwritten_size) }, zero)
  list.truncate(size)
  list
}

// Returns an empty list with room for `size` items, whose memory won't be held once it's dropped.
pub fn passing_list<T>(size: Size, item_bytes: Size) -> List<T> {
  require item_bytes > 0

  var list = List<T>()
  list.reserve_exact(
    if size < unwritten_size { size } else { max(size, returned_bytes / item_bytes + 1) }
  )
  list
}
