// A list of contacts, laid out for vector code.
import ./spare { spare_list }
import ./vector_code { lanes }

// A contact's second body is a wall if its number is this plus the wall's.
pub const first_wall: u32 = 1 << 31

// Contact k is between the grains firsts[k] and seconds[k], and shears[k] is what its sideways
// spring holds. Vector code may read and write up to a block past `count`.
pub data Contacts { firsts: List<u32>, seconds: List<u32>, shears: List<F32>, count: Size = 0 }
  where seconds.size == firsts.size and shears.size == firsts.size

pub fn Contacts.new(capacity: Size) -> Contacts {
  Contacts {
    firsts: spare_list(capacity + lanes, u32(0), item_bytes: 4),
    seconds: spare_list(capacity + lanes, u32(0), item_bytes: 4),
    shears: spare_list(capacity + lanes, F32(0), item_bytes: 4),
  }
}

pub spec fn Contacts.times_listed(self, first: Int, second: Int) -> Int {
  range_list(0, min(@count, @firsts.size)).count(
    k => @firsts.get(k) is some(a) and a == first and @seconds.get(k) is some(b) and b == second
  )
}

pub inline fn Contacts.add(edit self, first: u32, second: u32) {
  claim every a: Int {
    every b: Int {
      @times_listed(a, b) == (old self).times_listed(a, b) + Int(a == first and b == second)
    }
  }

  (@firsts[@count], @seconds[@count]) = (first, second)
  @count += 1
}

// Contacts that will soon be read, and are probably not in the cache.
pub data Upcoming { list: read Contacts, from: Size }

// Has the processor start to fetch one block of them.
pub inline fn Upcoming.prefetch(self, at: Size) {
  @list.firsts.prefetch(@from + at)
  @list.seconds.prefetch(@from + at)
  @list.shears.prefetch(@from + at)
}
