// Lists that ask for more memory than they use, so as to take up less.
//
// The runtime gets a block of over 32 MB straight from the system, and gives it back when it's
// dropped. Only the pages of it that are written take up memory. A smaller block may be kept for
// use again, and be written all through to clear it.
const mapped_bytes = 1 << 25

// A list that's smaller than this isn't worth a call to the system.
const small_bytes = 1 << 16

fn room_for(size: Size, item_bytes: Size) -> Size {
  require item_bytes > 0
  claim result >= size

  if size < small_bytes / item_bytes { size } else { max(size, mapped_bytes / item_bytes + 1) }
}

// Returns `size` copies of `zero`, for a list that has room for the worst case and is seldom much
// used.
pub fn spare_list<T: Plain>(size: Size, zero: T, item_bytes: Size) -> List<T> {
  require item_bytes > 0

  var list = List.filled(room_for(size, item_bytes), zero)
  list.truncate(size)
  list
}

// Returns an empty list with room for `size` items, whose memory won't be held once it's dropped.
pub fn passing_list<T>(size: Size, item_bytes: Size) -> List<T> {
  require item_bytes > 0

  var list = List<T>()
  list.reserve_exact(if size * item_bytes < 1 << 22 { size } else { room_for(size, item_bytes) })
  list
}
