// A stretch of the sorted grains, which one core steps in a single pass through memory.
//
// A part can't see the others while it moves its grains. So the forces on its last row, whose
// neighbors are in other parts, are worked out beforehand. Every grain's forces are still added up
// in the order of the pairs, so the answers don't depend on how the grains are divided.
import ./contact { Material }
import ./contacts { Contacts }
import ./forces { Gathered, Load, add_forces, add_some_forces, load_bytes, press_pairs }
import ./glass { Glass, Wall }
import ./grains { Center, Grains, Motion, View }
import ./grid { Grid, Movers, movers_join }
import ./motion { above_neck, are_home, have_moved, move_grains }
import ./pair_search { PairSearch, tile_size }
import ./runs { Inbox, Runs }
import ./shear_log { ShearLog, Strays }
import ./spare { spare_list }
import ./vector_code { lanes }
import ./walls { WallBatch }

// Discs in a plane have fewer than three contacts for each disc, unless they're badly squashed. A
// few of them can have more than their share.
fn max_pairs(grain_count: Size) -> Size { 4 * (grain_count + min(grain_count, tile_size) + lanes) }

pub fn max_contacts(grain_count: Size) -> Size {
  max_pairs(grain_count) + Wall.all.size * grain_count
}

// What all the parts read during a step, besides the grains. `total` is the number of those. Each
// step's sort brings `grid` and `strays` up to date first.
pub data Scene { glass: Glass, material: Material, grid: Grid, strays: Strays, total: Size }

// Some pairs, and each one's force on its first grain.
data Batch { pairs: Contacts, forces: List<Load> }

fn Batch.new(grain_count: Size) -> Batch {
  Batch {
    pairs: Contacts.new(max_pairs(grain_count)),
    forces: spare_list(max_pairs(grain_count) + lanes, Load {}, load_bytes),
  }
}

// The grains of a part from index `first` on, which may have neighbors beyond it. All of those are
// before `reach`, which may be in the second lap.
pub type Border { first: Size = 0, reach: Size = 0, batch: Batch, touching: Size = 0 }

pub fn Border.new(grain_count: Size) -> Border { Border { batch: Batch.new(grain_count) } }

// True if the border starts at one of the part's blocks, or at its end.
pub spec fn Border.fits(self, part_end: Int) -> Bool {
  @first == part_end or (@first < part_end and @first % lanes == 0)
}

// The loads of the grains in first..end. It slides along a part, and so stays in the cache.
type Window { loads: List<Load>, first: Size = 0, end: Size = 0 }

// Extends the window with zeros, to a whole block.
simd fn Window.cover(edit self, end: Size) {
  if end <= @end { return }
  new_end = end.round_up(lanes)
  edit fresh = @loads[@end - @first..new_end - @first]
  for block in 0..fresh.size / lanes {
    for k in 0..lanes { fresh[block * lanes + k] = Load {} }
  }

  @end = new_end
}

// The loads before `first` are no longer needed.
fn Window.slide(edit self, first: Size) {
  if first - @first < @end - first { return }
  @loads.copy_items(first - @first, 0, @end - first)
  @first = first
}

pub type Part {
  pub readonly first: Size,
  pub readonly end: Size,
  pair_log: ShearLog,
  wall_log: ShearLog,
  // After a step, its grains that have changed bucket, and those that are above the neck.
  pub readonly movers: Movers,
  pub readonly above: Size = 0,
  // The touching pairs whose first grain is in this part.
  pub readonly touching: Size = 0,
  // The rest is scratch space.
  pub readonly inbox: Inbox,
  search: PairSearch,
  batch: Batch,
  gathered: Gathered,
  walls: WallBatch,
  window: Window,
}
  claim @first % lanes == 0 and @first <= @end and @inbox.first == @first and @inbox.end == @end
  claim every method { @first == (old self).first and @end == (old self).end }

// The part has the grains in first..end.
pub fn Part.new(first: Size, end: Size) -> Part {
  require first % lanes == 0, first <= end
  claim result.first == first and result.end == end and result.movers.count == 0

  size = end - first
  tile = min(size, tile_size)
  Part {
    first,
    end,
    pair_log: ShearLog.new(max_pairs(size)),
    wall_log: ShearLog.new(Wall.all.size * (size + tile)),
    movers: Movers.new(size),
    inbox: Inbox.new(first, end),
    search: PairSearch.new(),
    batch: Batch.new(tile),
    gathered: Gathered.new(),
    walls: WallBatch.new(first, end),
    window: Window { loads: spare_list(size.round_up(lanes), Load {}, load_bytes) },
  }
}

// Gets ready for a new order. Its inbox then has to be delivered.
pub fn Part.follow(edit self, runs: Runs, grains: Grains, edit strays: Strays) {
  proved require runs.reorders(grains)
  claim @inbox.is_ready(runs, grains)
  claim never allocates
  claim terminates

  @inbox.collect(runs, grains)
  @pair_log.renumber(runs, u32(@first), u32(@end), edit strays)
  @wall_log.renumber(runs, u32(@first), u32(@end), edit strays)
}

pub fn Part.press_border(edit self, scene: Scene, grains: View, edit border: Border) {
  claim border.fits(@end)
  claim never allocates
  claim terminates

  buckets = grains.buckets[@first..@end]
  inside = buckets.partition_point(bucket => scene.grid.neighbors(bucket).above_end <= @end)
  border.first = if inside == buckets.size { @end } else { @first + inside / lanes * lanes }
  border.reach = scene.grid.neighbors(grains.bucket(@end - 1)).above_end

  edit batch = border.batch
  batch.pairs.count = 0
  for from in border.first..@end by tile_size {
    to = min(from + tile_size, @end)
    @search.find_pairs(scene.grid, grains, from, to, edit batch.pairs)
    @walls.mark(scene.glass, @search.outlines, from, to)
  }

  @pair_log.look_ahead(border.first, scene.strays, edit batch.pairs)
  border.touching = press_pairs(
    grains,
    scene.material,
    edit batch.pairs,
    edit @gathered,
    edit batch.forces,
    @pair_log.upcoming(),
  )
}

// Adds up the forces on the grains, and moves them, for a part that has all of the sand.
pub fn Part.step_whole(
  edit self,
  scene: Scene,
  edit centers: [Center],
  edit motions: [Motion],
  edit spins: [F32],
  edit buckets: [u32],
) {
  proved require scene.grid.is_sound()
  proved require @end - @first <= min(centers.size, min(motions.size, buckets.size))
  spec were_home = are_home(scene.grid, old buckets, old @first, old @first, old @end)

  // Every grain is moved once.
  claim @has_moved(scene.grid, @end, centers, motions, old motions, buckets, were_home)
  claim never allocates
  claim terminates

  // The last pairs may reach round to the first grains, so all are pressed before any grain moves.
  @begin_step()
  grains = View { first: @first, total: scene.total, centers, motions, buckets }
  for from in @first..@end by tile_size {
    @press_tile(scene, grains, from, min(from + tile_size, @end))
  }

  @move(
    scene,
    @first,
    @end,
    proof_only(old motions),
    proof_only(were_home),
    edit centers,
    edit motions,
    edit spins,
    edit buckets,
  )
  @end_step()
}

// The same, for one of several parts. The slices hold just its grains. `borders` has every part's,
// and this one's is number `own`.
pub fn Part.step_among(
  edit self,
  scene: Scene,
  borders: [Border],
  own: Size,
  edit centers: [Center],
  edit motions: [Motion],
  edit spins: [F32],
  edit buckets: [u32],
) {
  proved require scene.grid.is_sound()
  proved require @end - @first <= min(centers.size, min(motions.size, buckets.size))
  proved require own < borders.size and borders[own].fits(@end)

  // This is a condition of the claim, since a parallel loop's pass can't prove it beforehand.
  spec were_home = are_home(scene.grid, old buckets, old @first, old @first, old @end)

  // Every grain is moved once.
  claim @has_moved(scene.grid, @end, centers, motions, old motions, buckets, were_home)
  claim never allocates
  claim terminates

  // Each stretch of grains moves as soon as it has all its forces, while it's still in the cache.
  @begin_step()
  var from = @first
  while from < @end {
    invariant @first == old @first and @end == old @end and @first <= from and @is_stop(from)

    grains = View { first: @first, total: scene.total, centers, motions, buckets }
    to = if from == @first {
      @press_first_stretch(scene, grains, borders, own)
    } else {
      @press_next(scene, grains, borders[own], from)
    }

    @move(
      scene,
      from,
      to,
      proof_only(old motions),
      proof_only(were_home),
      edit centers,
      edit motions,
      edit spins,
      edit buckets,
    )
    from = to
  }

  @end_step()
}

// True if its grains before `to` have had their move, and `movers` and `above` are theirs.
pub spec fn Part.has_moved(
  self,
  grid: Grid,
  to: Int,
  centers: [Center],
  motions: [Motion],
  before: [Motion],
  buckets: [u32],
  were_home: Bool,
) -> Bool {
  have_moved(
    grid,
    @first,
    to - @first,
    centers,
    motions,
    before,
    buckets,
    @movers.listed(),
    @above,
    were_home,
  )
}

// True if the grains in from..end have yet to move.
spec fn are_waiting(
  grid: Grid,
  first: Int,
  from: Int,
  end: Int,
  motions: [Motion],
  before: [Motion],
  buckets: [u32],
  were_home: Bool,
) -> Bool {
  (not were_home or are_home(grid, buckets, first, from, end))
    and end - first <= motions.size
    and before.size == motions.size
    and every k in from - first..end - first { identical(motions[k].excess, before[k].excess) }
}

fn Part.begin_step(edit self) {
  @pair_log.begin_step()
  @wall_log.begin_step()
  (@window.first, @window.end) = (@first, @first)
  (@movers.count, @above, @touching) = (0, 0, 0)
}

fn Part.end_step(edit self) {
  @pair_log.end_step()
  @wall_log.end_step()
}

// True if a stretch of its grains can end here, which is at a whole block or at its own end.
spec fn Part.is_stop(self, at: Int) -> Bool { at == @end or (at < @end and at % lanes == 0) }

// Adds the other parts' forces, and its own as far as it has to before any grain can move. Returns
// where that is. The order is that of the pairs: earlier parts', its own, and then later parts'.
fn Part.press_first_stretch(
  edit self,
  scene: Scene,
  grains: View,
  borders: [Border],
  own: Size,
) -> Size {
  proved require @first < @end and own < borders.size and borders[own].fits(@end)
  claim @first < result and @is_stop(result)

  for border in borders[..own] { add_border(border, border.reach, @first, @end, edit @window) }

  lapped_end = @lapped_end(borders, own, scene.total)
  var to = @press_next(scene, grains, borders[own], @first)
  while to < lapped_end { to = @press_next(scene, grains, borders[own], to) }

  for border in borders[own + 1..] {
    add_border(border, border.reach - scene.total, @first, @end, edit @window)
  }

  to
}

// Pairs that reach into the second lap come last, so the grains that they reach can't move until
// then. This is where those grains end. If its own border reaches them, the whole part has to wait.
fn Part.lapped_end(self, borders: [Border], own: Size, total: Size) -> Int {
  claim result <= @end

  if borders[own].reach - total > @first { return @end }
  min(borders[borders.size - 1].reach - total, @end)
}

// Adds the forces of the tile that starts at `from`, or of its own border once it has come to that.
// Returns where they end.
fn Part.press_next(edit self, scene: Scene, grains: View, border: Border, from: Size) -> Size {
  proved require from < @end and from % lanes == 0 and border.fits(@end)
  claim from < result and @is_stop(result)

  if from < border.first {
    to = min(from + tile_size, border.first)
    @press_tile(scene, grains, from, to)
    return to
  }

  add_border(border, @end, @first, @end, edit @window)
  @pair_log.record_last(border.batch.pairs, u32(scene.total))
  @touching += border.touching
  @end
}

// Adds a border's forces on the grains in first..end, all of which are before `reach`.
fn add_border(border: Border, reach: Int, first: Size, end: Size, edit window: Window) {
  if reach <= first { return }
  window.cover(min(reach, end))
  edit loads = window.loads[..min(window.end, end) - window.first]
  add_some_forces(border.batch.pairs, border.batch.forces, window.first, edit loads)
}

fn Part.press_tile(edit self, scene: Scene, grains: View, from: Size, to: Size) {
  edit pairs = @batch.pairs
  pairs.count = 0
  @search.find_pairs(scene.grid, grains, from, to, edit pairs)
  reach = Int(scene.grid.neighbors(grains.bucket(to - 1)).above_end)
  @walls.mark(scene.glass, @search.outlines, from, to)
  @pair_log.recall(scene.strays, edit pairs)
  @touching += press_pairs(
    grains,
    scene.material,
    edit pairs,
    edit @gathered,
    edit @batch.forces,
    @pair_log.upcoming(),
  )
  @pair_log.record(pairs, u32(scene.total))
  @window.cover(min(reach, @end))
  add_forces(pairs, @batch.forces, @window.first, edit @window.loads)
}

// Adds the walls' forces on the grains in from..to, which have had all their others, and moves
// them.
fn Part.move(
  edit self,
  scene: Scene,
  from: Size,
  to: Size,
  before: ProofOnly<List<Motion>>,
  were_home: ProofOnly<Bool>,
  edit centers: [Center],
  edit motions: [Motion],
  edit spins: [F32],
  edit buckets: [u32],
) {
  proved require from <= to <= @end and from % lanes == 0 and (to == @end or to % lanes == 0)
  proved require scene.grid.is_sound()
    and @has_moved(scene.grid, from, centers, motions, before, buckets, were_home)
  proved require are_waiting(scene.grid, @first, from, @end, motions, before, buckets, were_home)
  claim @has_moved(scene.grid, to, centers, motions, before, buckets, were_home)
  claim are_waiting(scene.grid, @first, to, @end, motions, before, buckets, were_home)

  for start in from..to by tile_size {
    grains = View { first: @first, total: scene.total, centers, motions, buckets }
    @walls.find(scene.glass, grains, start, min(start + tile_size, to))
    if @walls.contacts.count == 0 { continue }
    @wall_log.recall(scene.strays, edit @walls.contacts)
    @walls.press(scene.material, @window.first, edit @window.loads)
    @wall_log.record(@walls.contacts, u32(scene.total))
  }

  (at, size) = (from - @first, (to - from).round_up(lanes))
  @above += move_grains(
    edit centers[at..at + size],
    edit motions[at..at + size],
    edit spins[at..at + size],
    edit buckets[at..at + size],
    @window.loads[from - @window.first..][..size],
    from,
    to - from,
    scene.material.time_step,
    scene.grid,
    edit @movers,
  )
  prove above_neck(centers[..to - @first])
    == above_neck((old centers)[..at]) + above_neck(centers[at..at + size][..to - from])

  proof if were_home {
    movers_join(
      scene.grid,
      @movers.listed(),
      (old self).movers.listed().size,
      buckets,
      old buckets,
      buckets[at..at + size],
      @first,
      from,
      to,
    )
  }

  if to < @end { @window.slide(to) }
}
