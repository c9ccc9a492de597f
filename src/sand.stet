// The sand in a glass, and the step that moves it on.
import ./contact { Material }
import ./contacts { Contacts }
import ./forces { Gathered, Load, add_forces, press_pairs }
import ./glass { Glass, Wall }
import ./grain { Grain }
import ./grains { Grains, lanes }
import ./grid { Grid, Movers }
import ./runs { Inbox }
import ./motion { move_grains }
import ./search { Search, tile_size }
import ./shear_log { ShearLog, Strays }
import ./walls { WallBatch }

// Discs in a plane have fewer than three contacts for each disc, unless they're badly squashed.
const max_pairs_per_grain = 4

// One grain can have more than its share.
const max_pairs_per_tile = 8 * tile_size

pub type Sand {
  // Their order changes at each step.
  pub readonly grains: Grains,
  pub readonly glass: Glass,
  pub readonly material: Material,
  pub readonly touching_pairs: Size = 0,
  // The number of grains whose centers are above the neck.
  pub readonly above: Size,
  // The grains that changed bucket in the last step.
  movers: Movers,
  pair_log: ShearLog,
  wall_log: ShearLog,
  // The rest is scratch space for a step.
  inbox: Inbox,
  strays: Strays,
  walls: WallBatch,
  grid: Grid,
  search: Search,
  pairs: Contacts,
  gathered: Gathered,
  forces: List<Load>,
  loads: List<Load>,
}

pub fn Sand.new(glass: Glass, laid: [Grain], friction: F32) -> Sand {
  count = laid.size
  (grid, grains) = Grid.new(laid)
  Sand {
    loads: List.filled(grains.buckets.size, Load {}),
    grains,
    above: laid.count(grain => grain.y > 0.0),
    movers: Movers.new(count),
    inbox: Inbox.new(0, count),
    glass,
    material: Material.new(glass.bulb_height, friction),
    pair_log: ShearLog.new(max_pairs_per_grain * count + max_pairs_per_tile),
    wall_log: ShearLog.new(Wall.all.size * (count + tile_size)),
    strays: Strays.new((max_pairs_per_grain + Wall.all.size) * count),
    walls: WallBatch.new(tile_size),
    grid,
    search: Search.new(),
    pairs: Contacts.new(max_pairs_per_tile),
    gathered: Gathered.new(),
    forces: List.filled(max_pairs_per_tile + lanes, Load {}),
  }
}

pub fn Sand.step(edit self) {
  claim never allocates

  @sort()
  @loads.fill(Load {})
  @press_on_each_other()
  @press_on_walls()
  @movers.count = 0
  @above = move_grains(
    edit @grains.centers,
    edit @grains.motions,
    edit @grains.spins,
    edit @grains.buckets,
    @loads,
    0,
    @grains.size,
    @material.time_step,
    @grid.hash,
    edit @movers,
  )
}

fn Sand.sort(edit self) {
  @grid.sort(@grains.buckets[..@grains.size], @movers.list[..@movers.count])
  @inbox.collect(@grid.runs, @grains)
  @inbox.deliver(
    @grid.runs,
    edit @grains.centers,
    edit @grains.motions,
    edit @grains.spins,
    edit @grains.buckets,
  )

  @strays.clear()
  @pair_log.renumber(@grid.runs, 0, @grains.size, edit @strays)
  @wall_log.renumber(@grid.runs, 0, @grains.size, edit @strays)
  @strays.sort()
}

fn Sand.press_on_each_other(edit self) {
  @pair_log.begin_step()
  @touching_pairs = 0
  grains = @grains.view()
  for from in 0..grains.total by tile_size {
    @pairs.count = 0
    @search.find_pairs(@grid, grains, from, min(from + tile_size, grains.total), edit @pairs)
    @pair_log.recall(@strays, edit @pairs)
    @touching_pairs += press_pairs(grains, @material, edit @pairs, edit @gathered, edit @forces)
    add_forces(@pairs, @forces, 0, edit @loads)
    @pair_log.record(@pairs, u32(grains.total))
  }

  @pair_log.end_step()
}

fn Sand.press_on_walls(edit self) {
  @wall_log.begin_step()
  grains = @grains.view()
  for from in 0..grains.total by tile_size {
    @walls.find(@glass, grains, from, min(from + tile_size, grains.total))
    @wall_log.recall(@strays, edit @walls.contacts)
    @walls.press(@material, 0, edit @loads)
    @wall_log.record(@walls.contacts, u32(grains.total))
  }

  @wall_log.end_step()
}
