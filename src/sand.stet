// The sand in a glass, and the step that moves it on.
import ./contact { Material }
import ./contacts { Contacts }
import ./forces { Gathered, Load, add_forces, press, press_pairs }
import ./glass { Glass, Wall }
import ./grain { Grain }
import ./grains { Grains, lanes }
import ./grid { Grid }
import ./motion { move_grains }
import ./search { Search, tile_size }
import ./shear_log { Pair, ShearLog }

// Discs in a plane have fewer than three contacts for each disc, unless they're badly squashed.
const max_pairs_per_grain = 4

// One grain can have more than its share.
const max_pairs_per_tile = 8 * tile_size

// One step's contacts. In `on_walls`, a pair's `second` is a Wall.
type Shears { between_grains: ShearLog, on_walls: ShearLog }

pub type Sand {
  // Their order changes at each step.
  pub readonly grains: Grains,
  pub readonly glass: Glass,
  pub readonly material: Material,
  pub readonly touching_pairs: Size = 0,
  // The number of grains whose centers are above the neck.
  pub readonly above: Size,
  // For each grain, the bucket of the cell that it's in.
  buckets: List<u32>,
  // The last step's contacts, by index into `grains`.
  last: Shears,
  // The rest is scratch space for a step, by index into `sorted`.
  sorted: Grains,
  next: Shears,
  grid: Grid,
  search: Search,
  pairs: Contacts,
  gathered: Gathered,
  forces: List<Load>,
  loads: List<Load>,
}

fn Shears.new(count: Size) -> Shears {
  Shears {
    between_grains: ShearLog.new(count, max_pairs_per_grain * count),
    on_walls: ShearLog.new(count, Wall.all.size * count),
  }
}

pub fn Sand.new(glass: Glass, laid: [Grain], friction: F32) -> Sand {
  count = laid.size
  grid = Grid.new(count)
  var grains = Grains.new(count), buckets = List.filled(grains.spins.size, u32(0))
  for i, grain in laid {
    grains.set(i, grain)
    buckets[i] = grid.hash.bucket_at(grain.x, grain.y)
  }

  Sand {
    loads: List.filled(buckets.size, Load {}),
    grains,
    above: laid.count(grain => grain.y > 0.0),
    buckets,
    sorted: Grains.new(count),
    glass,
    material: Material.new(glass.bulb_height, friction),
    last: Shears.new(count),
    next: Shears.new(count),
    grid,
    search: Search.new(),
    pairs: Contacts.new(max_pairs_per_tile),
    gathered: Gathered.new(),
    forces: List.filled(max_pairs_per_tile + lanes, Load {}),
  }
}

pub fn Sand.step(edit self) {
  claim never allocates

  @grid.sort(@grains, @buckets, edit @sorted)
  @loads.fill(Load {})
  @press_on_each_other()
  @press_on_walls()
  swap(edit @grains, edit @sorted)
  @above = move_grains(
    edit @grains.centers,
    edit @grains.motions,
    edit @grains.spins,
    edit @buckets,
    @loads,
    @grains.size,
    @material.time_step,
    @grid.hash,
  )
  swap(edit @last, edit @next)
}

fn Sand.press_on_each_other(edit self) {
  @next.between_grains.clear()
  @touching_pairs = 0
  grains = @sorted.view()
  for from in 0..grains.total by tile_size {
    @pairs.count = 0
    @search.find_pairs(@grid, grains, from, min(from + tile_size, grains.total), edit @pairs)
    for k in 0..@pairs.count {
      @pairs.shears[k] =
        @last.shear_between(@grid.origins[@pairs.firsts[k]], @grid.origins[@pairs.seconds[k]])
    }

    @touching_pairs += press_pairs(grains, @material, edit @pairs, edit @gathered, edit @forces)
    add_forces(@pairs, @forces, 0, edit @loads)
    for k in 0..@pairs.count {
      @next.between_grains.add(
        Pair { first: @pairs.firsts[k], second: @pairs.seconds[k] },
        @pairs.shears[k],
      )
    }
  }
}

// The two may have been the other way round. A shear is the same seen from either side.
inline fn Shears.shear_between(self, a: u32, b: u32) -> F32 {
  @between_grains.find(Pair { first: a, second: b })
    else @between_grains.find(Pair { first: b, second: a })
    else 0.0
}

fn Sand.press_on_walls(edit self) {
  @next.on_walls.clear()
  for i in 0..@sorted.size {
    grain = @sorted.get(i)
    @glass.each_touch(grain, (wall, touch) => {
      second = u32(Int(wall))
      shear = @last.on_walls.find(Pair { first: @grid.origins[i], second }) else 0.0
      (load, next_shear) = press(@material, touch, -grain.vx, -grain.vy, grain.rim_speed(), shear)
      @loads[i].add(load)
      @next.on_walls.add(Pair { first: u32(i), second }, next_shear)
    })
  }
}
