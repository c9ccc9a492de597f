// Many grains, laid out for vector code.
import parallel
import ./cell_hash { CellHash }
import ./grain { AsGrain, Grain, Spread }
import ./vector_code { lanes }

pub data Center { x: F64 = 0.0, y: F64 = 0.0 }

// All that a contact needs besides the centers. `rim` is the speed of the grain's rim, and `excess`
// is its radius less the average. Unlike two radii, two of those add up with no rounding.
pub data Motion { vx: F32 = 0.0, vy: F32 = 0.0, rim: F32 = 0.0, excess: F32 = 0.0 }

pub const average_radius: F32 = 0.5

// `buckets` has the bucket of the cell that each grain is in. The lists are filled out to whole
// blocks with dummies, which touch nothing.
pub data Grains {
  size: Size,
  centers: List<Center>,
  motions: List<Motion>,
  spins: List<F32>,
  buckets: List<u32>,
}

pub spec fn Grains.is_filled_out(self) -> Bool {
  size = @size.round_up(lanes)
  @centers.size == size and @motions.size == size and @spins.size == size and @buckets.size == size
}

pub spec fn Grains.is_hashed(self, hash: CellHash) -> Bool {
  @is_filled_out() and every i in 0..@size { hash.gives(@centers[i], @buckets[i]) }
}

pub spec fn Grains.are_in_spread(self, spread: Spread) -> Bool {
  opaque

  @is_filled_out() and every i in 0..@size { is_in_spread(@motions[i].excess, spread) }
}

// True if a grain with this excess is from 1 - spread / 100 to 1 + spread / 100 wide. The product
// is exact, since an F32 has only 24 bits.
pub spec fn is_in_spread(excess: F32, spread: Spread) -> Bool {
  opaque

  F64(100 - spread) <= 200.0 * F64(average_radius + excess) <= F64(100 + spread)
}

// The same, of grains that have yet to be stored.
pub spec fn all_in_spread<T: AsGrain>(items: [T], spread: Spread) -> Bool {
  every item in items { is_in_spread(item.grain().radius - average_radius, spread) }
}

// True if these are grain i's, to the last bit.
pub spec fn Grains.is_same(
  self,
  i: Int,
  center: Center,
  motion: Motion,
  spin: F32,
  bucket: u32,
) -> Bool {
  @is_filled_out()
    and 0 <= i < @size
    and identical(center, @centers[i])
    and identical(motion, @motions[i])
    and identical(spin, @spins[i])
    and bucket == @buckets[i]
}

// True if the slices start with the grains in first..end.
pub spec fn Grains.has_from(
  self,
  first: Int,
  end: Int,
  centers: [Center],
  motions: [Motion],
  spins: [F32],
  buckets: [u32],
) -> Bool {
  size = end - first
  size <= centers.size
    and size <= motions.size
    and size <= spins.size
    and size <= buckets.size
    and every k in 0..size {
      @is_same(first + k, centers[k], motions[k], spins[k], buckets[k])
    }
}

pub spec fn Grains.has_at(self, i: Int, grain: Grain) -> Bool {
  @is_filled_out() and 0 <= i < @size and is_stored(grain, @centers[i], @motions[i], @spins[i])
}

spec fn is_stored(grain: Grain, center: Center, motion: Motion, spin: F32) -> Bool {
  identical(center, Center { x: grain.x, y: grain.y })
    and identical(motion, motion_of(grain))
    and identical(spin, grain.spin)
}

// The cores fill the lists in chunks of this many grains.
const chunk_size = 1 << 15

// Grain i is unsorted[origins[i]]. `origins` is of whole blocks, and its memory is used again.
pub fn Grains.gather<T: AsGrain>(unsorted: [T], take origins: List<u32>, hash: CellHash) -> Grains {
  proved require origins.size == unsorted.size.round_up(lanes)
  claim result.size == unsorted.size and result.is_filled_out()
  claim every i in 0..unsorted.size {
    unsorted.get(origins[i]) is some(item)
      and result.has_at(i, item.grain())
      and result.buckets[i] == hash.bucket_at(item.grain().x, item.grain().y)
  }

  var centers = List.filled(origins.size, Center {}), motions = List.filled(origins.size, Motion {})
  var spins = List.filled(origins.size, F32(0)), buckets = origins
  parallel.each_index(unsorted.size.ceil_div(chunk_size), chunk => {
    invariant every i in chunk * chunk_size..buckets.size { buckets[i] == (old origins)[i] }

    edit some_centers = centers.chunk_up_to(chunk, chunk_size)
    edit some_motions = motions.chunk_up_to(chunk, chunk_size)
    edit some_spins = spins.chunk_up_to(chunk, chunk_size)
    edit some_buckets = buckets.chunk_up_to(chunk, chunk_size)
    for i in 0..min(chunk_size, unsorted.size - chunk * chunk_size) {
      invariant every k in 0..i {
        is_gathered(
          unsorted,
          (old origins)[chunk * chunk_size + k],
          hash,
          some_centers[k],
          some_motions[k],
          some_spins[k],
          some_buckets[k],
        )
      }

      grain = unsorted[some_buckets[i]].grain()
      (some_centers[i], some_motions[i]) = (Center { x: grain.x, y: grain.y }, motion_of(grain))
      (some_spins[i], some_buckets[i]) = (grain.spin, hash.bucket_at(grain.x, grain.y))
    }
  })

  Grains { size: unsorted.size, centers, motions, spins, buckets }
}

spec fn is_gathered<T: AsGrain>(
  unsorted: [T],
  origin: Int,
  hash: CellHash,
  center: Center,
  motion: Motion,
  spin: F32,
  bucket: u32,
) -> Bool {
  unsorted.get(origin) is some(item)
    and is_stored(item.grain(), center, motion, spin)
    and bucket == hash.bucket_at(center.x, center.y)
}

pub fn motion_of(grain: Grain) -> Motion {
  Motion {
    vx: grain.vx,
    vy: grain.vy,
    rim: grain.rim_speed(),
    excess: grain.radius - average_radius,
  }
}

pub fn Grains.get(self, i: Size) -> Grain {
  (Center { x, y }, Motion { vx, vy, excess, .. }) = (@centers[i], @motions[i])
  Grain { x, y, radius: average_radius + excess, vx, vy, spin: @spins[i] }
}

pub fn Grains.list(self) -> List<Grain> { List.filled_by(@size, i => @get(i)) }

// Borrows the grains from index `first` on. `total` is the number of grains in the glass.
pub data View { first: Size, total: Size, centers: [Center], motions: [Motion], buckets: [u32] }
  where motions.size == centers.size and buckets.size == centers.size

pub fn Grains.view(self) -> View {
  View { first: 0, total: @size, centers: @centers, motions: @motions, buckets: @buckets }
}

pub inline fn View.bucket(self, i: Size) -> u32 { @buckets[i - @first] }
