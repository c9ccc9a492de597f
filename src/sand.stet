// The sand in a glass, and the step that moves it on.
import ./contact { Material }
import ./contacts { Contacts }
import ./forces { Gathered, Load, add_forces, press, press_pairs }
import ./glass { Glass, Wall }
import ./grain { Grain }
import ./grains { Grains, lanes }
import ./grid { Grid, Movers }
import ./runs { Inbox }
import ./motion { move_grains }
import ./search { Search, tile_size }
import ./shear_log { Pair, ShearLog }

// Discs in a plane have fewer than three contacts for each disc, unless they're badly squashed.
const max_pairs_per_grain = 4

// One grain can have more than its share.
const max_pairs_per_tile = 8 * tile_size

// One step's contacts. In `on_walls`, a pair's `second` is a Wall.
type Shears { between_grains: ShearLog, on_walls: ShearLog }

pub type Sand {
  // Their order changes at each step.
  pub readonly grains: Grains,
  pub readonly glass: Glass,
  pub readonly material: Material,
  pub readonly touching_pairs: Size = 0,
  // The number of grains whose centers are above the neck.
  pub readonly above: Size,
  // The grains that changed bucket in the last step.
  movers: Movers,
  // The last step's contacts, by index into `grains`.
  last: Shears,
  // The rest is scratch space for a step.
  inbox: Inbox,
  // For each grain, its index before the sort.
  origins: List<u32>,
  next: Shears,
  grid: Grid,
  search: Search,
  pairs: Contacts,
  gathered: Gathered,
  forces: List<Load>,
  loads: List<Load>,
}

fn Shears.new(count: Size) -> Shears {
  Shears {
    between_grains: ShearLog.new(count, max_pairs_per_grain * count),
    on_walls: ShearLog.new(count, Wall.all.size * count),
  }
}

pub fn Sand.new(glass: Glass, laid: [Grain], friction: F32) -> Sand {
  count = laid.size
  (grid, grains) = Grid.new(laid)
  Sand {
    loads: List.filled(grains.buckets.size, Load {}),
    grains,
    above: laid.count(grain => grain.y > 0.0),
    movers: Movers.new(count),
    inbox: Inbox.new(0, count),
    origins: List.filled(count, u32(0)),
    glass,
    material: Material.new(glass.bulb_height, friction),
    last: Shears.new(count),
    next: Shears.new(count),
    grid,
    search: Search.new(),
    pairs: Contacts.new(max_pairs_per_tile),
    gathered: Gathered.new(),
    forces: List.filled(max_pairs_per_tile + lanes, Load {}),
  }
}

pub fn Sand.step(edit self) {
  claim never allocates

  @sort()
  @loads.fill(Load {})
  @press_on_each_other()
  @press_on_walls()
  @movers.count = 0
  @above = move_grains(
    edit @grains.centers,
    edit @grains.motions,
    edit @grains.spins,
    edit @grains.buckets,
    @loads,
    0,
    @grains.size,
    @material.time_step,
    @grid.hash,
    edit @movers,
  )
  swap(edit @last, edit @next)
}

fn Sand.sort(edit self) {
  @grid.sort(@grains.buckets[..@grains.size], @movers.list[..@movers.count])
  @inbox.collect(@grid.runs, @grains)
  @inbox.deliver(
    @grid.runs,
    edit @grains.centers,
    edit @grains.motions,
    edit @grains.spins,
    edit @grains.buckets,
  )
  for run in @grid.runs.all() {
    for i in run.from..run.end { @origins[Int(i) + run.shift] = i }
  }
}

fn Sand.press_on_each_other(edit self) {
  @next.between_grains.clear()
  @touching_pairs = 0
  grains = @grains.view()
  for from in 0..grains.total by tile_size {
    @pairs.count = 0
    @search.find_pairs(@grid, grains, from, min(from + tile_size, grains.total), edit @pairs)
    for k in 0..@pairs.count {
      @pairs.shears[k] =
        @last.shear_between(@origins[@pairs.firsts[k]], @origins[@pairs.seconds[k]])
    }

    @touching_pairs += press_pairs(grains, @material, edit @pairs, edit @gathered, edit @forces)
    add_forces(@pairs, @forces, 0, edit @loads)
    for k in 0..@pairs.count {
      @next.between_grains.add(
        Pair { first: @pairs.firsts[k], second: @pairs.seconds[k] },
        @pairs.shears[k],
      )
    }
  }
}

// The two may have been the other way round. A shear is the same seen from either side.
inline fn Shears.shear_between(self, a: u32, b: u32) -> F32 {
  @between_grains.find(Pair { first: a, second: b })
    else @between_grains.find(Pair { first: b, second: a })
    else 0.0
}

fn Sand.press_on_walls(edit self) {
  @next.on_walls.clear()
  for i in 0..@grains.size {
    grain = @grains.get(i)
    @glass.each_touch(grain, (wall, touch) => {
      second = u32(Int(wall))
      shear = @last.on_walls.find(Pair { first: @origins[i], second }) else 0.0
      (load, next_shear) = press(@material, touch, -grain.vx, -grain.vy, grain.rim_speed(), shear)
      @loads[i].add(load)
      @next.on_walls.add(Pair { first: u32(i), second }, next_shear)
    })
  }
}
