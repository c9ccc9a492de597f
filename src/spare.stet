// Lists that have room for the worst case, and are seldom much used.

// The runtime leaves a list of zeros untouched if it's at least this large, and writes all of a
// smaller one.
const untouched_bytes = 1 << 20

// Below this, writing a list costs less than mapping it.
const cheap_bytes = 1 << 16

// Returns `size` copies of `zero`, which take up memory only once they're written.
pub fn spare_list<T: Plain>(size: Size, zero: T, item_bytes: Size) -> List<T> {
  claim result.size == size

  is_cheap = size * item_bytes < cheap_bytes
  var list =
    List.filled(if is_cheap { size } else { max(size, untouched_bytes / item_bytes + 1) }, zero)
  list.truncate(size)
  list
}
