// A stretch of the sorted grains, which one core steps in a single pass through memory.
//
// A part can't see the others while it moves its grains. So the forces on its last row, whose
// neighbors are in other parts, are worked out beforehand. Every grain's forces are still added up
// in the order of the pairs, so the answers don't depend on how the grains are divided.
import ./contact { Material }
import ./contacts { Contacts }
import ./forces { Gathered, Load, add_forces, add_some_forces, press_pairs }
import ./glass { Glass, Wall }
import ./grains { Center, Grains, Motion, View, lanes }
import ./grid { Grid, Movers }
import ./motion { move_grains }
import ./runs { Inbox, Runs }
import ./search { Search, tile_size }
import ./shear_log { ShearLog, Strays }
import ./spare { spare_list }
import ./walls { WallBatch }

// Discs in a plane have fewer than three contacts for each disc, unless they're badly squashed. A
// few of them can have more than their share.
fn max_pairs(grain_count: Size) -> Size { 4 * (grain_count + min(grain_count, tile_size) + lanes) }

pub fn max_contacts(grain_count: Size) -> Size {
  max_pairs(grain_count) + Wall.all.size * grain_count
}

// What a step reads, besides the grains.
pub data Scene {
  glass: Glass,
  material: Material,
  grid: read Grid,
  strays: read Strays,
  total: Size,
}

// Some pairs, and each one's force on its first grain.
data Batch { pairs: Contacts, forces: List<Load> }

fn Batch.new(grain_count: Size) -> Batch {
  Batch {
    pairs: Contacts.new(max_pairs(grain_count)),
    forces: spare_list(max_pairs(grain_count) + lanes, Load {}, item_bytes: 16),
  }
}

// The grains of a part from index `first` on, which may have neighbors beyond it. All of those are
// before `reach`, which may be in the second lap.
pub type Border { first: Size = 0, reach: Size = 0, batch: Batch, touching: Size = 0 }

pub fn Border.new(grain_count: Size) -> Border { Border { batch: Batch.new(grain_count) } }

// The loads of the grains in first..end. It slides along a part, and so stays in the cache.
type Window { loads: List<Load>, first: Size = 0, end: Size = 0 }

// Extends the window with zeros, to a whole block.
simd fn Window.cover(edit self, end: Size) {
  if end <= @end { return }
  new_end = end.round_up(lanes)
  edit fresh = @loads[@end - @first..new_end - @first]
  for block in 0..fresh.size / lanes {
    for k in 0..lanes { fresh[block * lanes + k] = Load {} }
  }

  @end = new_end
}

// The loads before `first` are no longer needed.
fn Window.slide(edit self, first: Size) {
  if first - @first < @end - first { return }
  @loads.copy_items(first - @first, 0, @end - first)
  @first = first
}

pub type Part {
  first: Size,
  end: Size,
  pair_log: ShearLog,
  wall_log: ShearLog,
  // After a step, its grains that have changed bucket, and those that are above the neck.
  pub readonly movers: Movers,
  pub readonly above: Size = 0,
  // The touching pairs whose first grain is in this part.
  pub readonly touching: Size = 0,
  // The rest is scratch space.
  pub readonly inbox: Inbox,
  search: Search,
  batch: Batch,
  gathered: Gathered,
  walls: WallBatch,
  window: Window,
}

// The part has the grains in first..end.
pub fn Part.new(first: Size, end: Size) -> Part {
  require first % lanes == 0, first <= end

  size = end - first
  tile = min(size, tile_size)
  Part {
    first,
    end,
    pair_log: ShearLog.new(max_pairs(size)),
    wall_log: ShearLog.new(Wall.all.size * (size + tile)),
    movers: Movers.new(size),
    inbox: Inbox.new(first, end),
    search: Search.new(),
    batch: Batch.new(tile),
    gathered: Gathered.new(),
    walls: WallBatch.new(first, end),
    window: Window { loads: spare_list(size.round_up(lanes), Load {}, item_bytes: 16) },
  }
}

// Gets ready for a new order. Its inbox then has to be delivered.
pub fn Part.follow(edit self, runs: Runs, grains: Grains, edit strays: Strays) {
  claim never allocates
  claim terminates

  @inbox.collect(runs, grains)
  @pair_log.renumber(runs, u32(@first), u32(@end), edit strays)
  @wall_log.renumber(runs, u32(@first), u32(@end), edit strays)
}

pub fn Part.press_border(edit self, scene: Scene, grains: View, edit border: Border) {
  claim never allocates
  claim terminates

  buckets = grains.buckets[@first..@end]
  inside = buckets.partition_point(bucket => scene.grid.neighbors(bucket).above_end <= @end)
  border.first = if inside == buckets.size { @end } else { @first + inside / lanes * lanes }
  border.reach = scene.grid.neighbors(grains.bucket(@end - 1)).above_end

  edit batch = border.batch
  batch.pairs.count = 0
  for from in border.first..@end by tile_size {
    to = min(from + tile_size, @end)
    @search.find_pairs(scene.grid, grains, from, to, edit batch.pairs)
    @walls.mark(scene.glass, @search.outlines, from, to)
  }

  @pair_log.look_ahead(border.first, scene.strays, edit batch.pairs)
  border.touching = press_pairs(
    grains,
    scene.material,
    edit batch.pairs,
    edit @gathered,
    edit batch.forces,
    @pair_log.upcoming(),
  )
}

// Adds up the forces on the part's grains, and moves them. The slices hold just those grains.
// `borders` has every part's, and this one's is number `own`. A part that has all the grains needs
// none.
pub fn Part.step(
  edit self,
  scene: Scene,
  borders: [Border],
  own: Size,
  edit centers: [Center],
  edit motions: [Motion],
  edit spins: [F32],
  edit buckets: [u32],
) {
  claim never allocates
  claim terminates

  @begin_step()
  for border in borders[..own] { @add_border(border, border.reach) }

  // Pairs that reach into the second lap come last, so grains that they reach can't move until
  // then.
  inside_end = if borders.is_empty() { @end } else { borders[own].first }
  lapped_end = if borders.is_empty() or borders[own].reach > scene.total + @first {
    @end
  } else {
    min(borders[borders.size - 1].reach - scene.total, @end)
  }

  var from = @first, moved = @first
  while from < @end {
    to = if from < inside_end { min(from + tile_size, inside_end) } else { @end }
    if from < inside_end {
      @press_tile(
        scene,
        View { first: @first, total: scene.total, centers, motions, buckets },
        from,
        to,
      )
    } else {
      @add_border(borders[own], @end)
      @pair_log.record_last(borders[own].batch.pairs, u32(scene.total))
      @touching += borders[own].touching
    }

    from = to
    if to < lapped_end { continue }
    if moved == @first and not borders.is_empty() {
      for border in borders[own + 1..] { @add_border(border, border.reach - scene.total) }
    }

    @move(scene, moved, to, edit centers, edit motions, edit spins, edit buckets)
    moved = to
  }

  @pair_log.end_step()
  @wall_log.end_step()
}

fn Part.begin_step(edit self) {
  @pair_log.begin_step()
  @wall_log.begin_step()
  (@window.first, @window.end) = (@first, @first)
  (@movers.count, @above, @touching) = (0, 0, 0)
}

// Adds a border's forces on this part's grains, all of which are before `reach`.
fn Part.add_border(edit self, border: Border, reach: Int) {
  if reach <= @first { return }
  @window.cover(min(reach, @end))
  edit loads = @window.loads[..min(@window.end, @end) - @window.first]
  add_some_forces(border.batch.pairs, border.batch.forces, @window.first, edit loads)
}

fn Part.press_tile(edit self, scene: Scene, grains: View, from: Size, to: Size) {
  edit pairs = @batch.pairs
  pairs.count = 0
  @search.find_pairs(scene.grid, grains, from, to, edit pairs)
  reach = Int(scene.grid.neighbors(grains.bucket(to - 1)).above_end)
  @walls.mark(scene.glass, @search.outlines, from, to)
  @pair_log.recall(scene.strays, edit pairs)
  @touching += press_pairs(
    grains,
    scene.material,
    edit pairs,
    edit @gathered,
    edit @batch.forces,
    @pair_log.upcoming(),
  )
  @pair_log.record(pairs, u32(scene.total))
  @window.cover(min(reach, @end))
  add_forces(pairs, @batch.forces, @window.first, edit @window.loads)
}

// Adds the walls' forces on the grains in from..to, which have had all their others, and moves
// them.
fn Part.move(
  edit self,
  scene: Scene,
  from: Size,
  to: Size,
  edit centers: [Center],
  edit motions: [Motion],
  edit spins: [F32],
  edit buckets: [u32],
) {
  for start in from..to by tile_size {
    grains = View { first: @first, total: scene.total, centers, motions, buckets }
    @walls.find(scene.glass, grains, start, min(start + tile_size, to))
    if @walls.contacts.count == 0 { continue }
    @wall_log.recall(scene.strays, edit @walls.contacts)
    @walls.press(scene.material, @window.first, edit @window.loads)
    @wall_log.record(@walls.contacts, u32(scene.total))
  }

  (at, size) = (from - @first, (to - from).round_up(lanes))
  @above += move_grains(
    edit centers[at..at + size],
    edit motions[at..at + size],
    edit spins[at..at + size],
    edit buckets[at..at + size],
    @window.loads[from - @window.first..][..size],
    from,
    to - from,
    scene.material.time_step,
    scene.grid.hash,
    edit @movers,
  )
  if to < @end { @window.slide(to) }
}
