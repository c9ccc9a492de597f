// Lists that ask for more memory than they use, so as to take up less.
//
// All that's asked for counts against a cap on address space, so a list that a pour has many of may
// be padded only a little.
//
// Callers give `item_bytes`, which is the sum of the sizes of an item's fields: 8 for an F64 or a
// u64, 4 for an F32, a u32 or an i32, and 1 for a Bool. Alignment can only make an item larger than
// that, so a padded list is sure to pass the size that it's aiming for.
//
// When you add or remove a field, change the sum that's beside its type. A wrong sum changes no
// answer, but it costs memory, which test/memory.sh measures. If it's too low, a list has to be
// longer to be padded, and then reserves more than it needs. If it's too high, the padding can fall
// short, and the whole list is written.

// The runtime gets a new block of over 1 MB straight from the system, and only the pages of it that
// are written take up memory. A smaller block, or one that's used again, is written all through to
// clear it.
const unwritten_bytes = 1 << 20

// Padding makes a list at most this many times as large. More would save memory in a single pour,
// but cost more in a sweep, whose later pours get blocks that are used again.
const most_padding = 4

// A block of over 32 MB is never kept for use again, but given back when it's dropped.
const returned_bytes = 1 << 25

// A passing list may be padded further than a spare one, since a pour has only one. This still
// leaves alone any under 4 MB, which costs little to hold, so small pours don't reserve 32 MB each.
const most_passing_padding = 8

// The room for a list that's padded to over `to_bytes`, if it has at least `from_bytes`.
fn room_for(size: Size, item_bytes: Size, from_bytes: Size, to_bytes: Size) -> Size {
  require item_bytes > 0
  claim result >= size

  if size < from_bytes / item_bytes { size } else { max(size, to_bytes / item_bytes + 1) }
}

// Returns `size` copies of `zero`, for a list that has room for the worst case and is seldom much
// used. A large pour has over 200 of these.
pub fn spare_list<T: Plain>(size: Size, zero: T, item_bytes: Size) -> List<T> {
  require item_bytes > 0

  room = room_for(size, item_bytes, unwritten_bytes / most_padding, unwritten_bytes)
  var list = List.filled(room, zero)
  list.truncate(size)
  list
}

// Returns an empty list with room for `size` items, whose memory won't be held once it's dropped.
pub fn passing_list<T>(size: Size, item_bytes: Size) -> List<T> {
  require item_bytes > 0

  room = room_for(size, item_bytes, returned_bytes / most_passing_padding, returned_bytes)
  var list = List<T>()
  list.reserve_exact(room)
  list
}
