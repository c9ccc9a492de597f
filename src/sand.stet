// The sand in a glass, and the step that moves it on.
import parallel
import ./contact { Material }
import ./glass { Glass }
import ./grain { AsGrain, Spread }
import ./grains { Center, Grains, Motion, all_in_spread, is_in_spread }
import ./grid { Grid, Movers }
import ./motion { above_neck }
import ./order { place_of }
import ./part { Border, Part, Scene, max_contacts }
import ./runs { Runs }
import ./shear_log { Strays }
import ./vector_code { lanes }

// More parts would share the cores out more evenly, but each has its border and its scratch space.
const max_parts = 16
const min_part_size = 4096

pub type Sand {
  // Their order changes at each step.
  pub readonly grains: Grains,
  pub readonly scene: Scene,
  // What the last step counted: the pairs that touch, and the grains centered above the neck.
  pub readonly touching_pairs: Size = 0,
  pub readonly above: Size = 0,
  part_size: Size,
  parts: List<Part>,
  // The rest is scratch space for a step. It's empty if there's only one part.
  movers: Movers,
  borders: List<Border>,
  strays_by_part: List<Strays>,
}

// True between steps: each grain has been hashed, and is at home in the grid or is a part's mover.
pub spec fn Sand.is_ready(self) -> Bool {
  @grains.is_hashed(@scene.grid.hash)
    and @scene.grid.spans(@grains.size)
    and @scene.total == @grains.size
    and divide(@parts, @part_size, @grains.size)
    and every k in 0..@parts.size { knows_movers(@parts[k], @scene.grid, @grains.buckets) }
}

// The spread that the grid's cells are sized for.
pub spec fn Sand.spread(self) -> Spread { @scene.grid.hash.spread }

spec fn knows_movers(part: Part, grid: Grid, buckets: [u32]) -> Bool {
  part.first <= buckets.size
    and grid.has_movers(part.movers.listed(), buckets[part.first..], part.first, part.end)
}

// True if each grain is in just one of the parts.
spec fn divide(parts: [Part], size: Int, total: Int) -> Bool {
  parts.size > 0
    and size > 0
    and size % lanes == 0
    and total <= parts.size * size
    and every k in 0..parts.size {
      parts[k].first == k * size and parts[k].end == min(k * size + size, total)
    }
}

// True if each of the grains that were there is at a place of its own, unchanged.
spec fn is_sorting(grains: Grains, before: Grains) -> Bool {
  grains.size == before.size
    and grains.is_filled_out()
    and before.is_filled_out()
    and every i in 0..before.size {
      at = place_of(before.buckets[..before.size], i)
      0 <= at < grains.size
        and before.is_same(
          i,
          grains.centers[at],
          grains.motions[at],
          grains.spins[at],
          grains.buckets[at],
        )
    }
}

// True if the sand has the grains that it had, each at a place of its own and the size that it was,
// and has counted those above the neck.
pub spec fn Sand.has_stepped_from(self, before: Grains) -> Bool {
  @grains.size == before.size
    and @grains.is_filled_out()
    and before.is_filled_out()
    and @above == above_neck(@grains.centers[..@grains.size])
    and every i in 0..before.size {
      at = place_of(before.buckets[..before.size], i)
      0 <= at < before.size and identical(@grains.motions[at].excess, before.motions[i].excess)
    }
}

pub proof fn step_keeps_spread(sand: Sand, before: Grains, spread: Spread) {
  require sand.has_stepped_from(before), before.are_in_spread(spread)
  claim sand.grains.are_in_spread(spread)

  prove every at in 0..before.size { is_in_spread(sand.grains.motions[at].excess, spread) } by {
    order.place_is_filled(before.buckets[..before.size], at)
  }
}

proof fn sorting_is_held(grid: Grid, grains: Grains, before: Grains) {
  require is_sorting(grains, before),
    before.is_hashed(grid.hash),
    grid.has_sorted(before.buckets[..before.size])
  claim grid.holds(grains)

  spec buckets = before.buckets[..before.size]
  prove every at in 0..grains.size {
    grid.hash.gives(grains.centers[at], grains.buckets[at]) and grid.is_home(at, grains.buckets[at])
  } by {
    order.place_is_filled(buckets, at)
  }
}

proof fn no_movers_is_sorting(grid: Grid, grains: Grains) {
  require grid.holds(grains)
  claim is_sorting(grains, grains)

  spec buckets = grains.buckets[..grains.size]
  prove every i in 0..grains.size { place_of(buckets, i) == i } by {
    order.sorted_stays(buckets, i)
  }
}

pub fn Sand.new<T: AsGrain>(glass: Glass, laid: [T], spread: Spread, friction: F32) -> Sand {
  claim result.is_ready() and result.grains.size == laid.size and result.spread() == spread
  claim if all_in_spread(laid, spread) { result.grains.are_in_spread(spread) }

  // It takes two parts of `min_part_size` to divide the sand, which is 8,192 grains. README.md
  // gives that number, so the claim has its own, and fails if the constant is lowered.
  claim if laid.size < 8192 { not result.is_in_parts() }

  Sand.in_parts(glass, laid, spread, friction, (laid.size / min_part_size).clamp(1, max_parts))
}

fn Sand.in_parts<T: AsGrain>(
  glass: Glass,
  laid: [T],
  spread: Spread,
  friction: F32,
  most_parts: Size,
) -> Sand {
  claim result.is_ready() and result.grains.size == laid.size and result.spread() == spread
  claim if all_in_spread(laid, spread) { result.grains.are_in_spread(spread) }

  claim if most_parts == 1 { not result.is_in_parts() }

  count = laid.size
  part_size = max(count.ceil_div(most_parts).round_up(lanes), lanes)
  part_count = max(count.ceil_div(part_size), 1)
  shared_parts = if part_count == 1 { 0 } else { part_count }
  (grid, grains) = Grid.new(laid, spread)
  Sand {
    grains,
    scene: Scene {
      glass,
      material: Material.new(glass.bulb_height, friction),
      grid,
      strays: Strays.new(max_contacts(count)),
      total: count,
    },
    part_size,
    parts: List.filled_by(
      part_count,
      k => Part.new(k * part_size, min((k + 1) * part_size, count)),
    ),
    movers: Movers.new(if part_count == 1 { 0 } else { count }),
    borders: List.filled_by(shared_parts, _ => Border.new(part_size)),
    strays_by_part: List.filled_by(shared_parts, _ => Strays.new(max_contacts(part_size))),
  }
}

pub fn Sand.is_in_parts(self) -> Bool { @parts.size > 1 }

// A step, for sand that isn't in parts.
pub fn Sand.step_whole(edit self) {
  require not @is_in_parts()
  proved require @is_ready()
  claim @is_ready() and @has_stepped_from(old @grains) and not @is_in_parts()
  claim @spread() == (old self).spread()
  claim never allocates

  edit part = @parts[0]
  edit grains = @grains
  sort_whole(edit @scene.grid, edit grains, edit part, edit @scene.strays)
  part.step_whole(
    @scene,
    edit grains.centers,
    edit grains.motions,
    edit grains.spins,
    edit grains.buckets,
  )
  (@above, @touching_pairs) = (part.above, part.touching)
}

fn sort_whole(edit grid: Grid, edit grains: Grains, edit part: Part, edit strays: Strays) {
  proved require grains.is_hashed(grid.hash) and grid.spans(grains.size)
  proved require part.first == 0
    and part.end == grains.size
    and knows_movers(part, grid, grains.buckets)
  claim is_sorting(grains, old grains) and grid.holds(grains)
  claim part.first == 0 and part.end == grains.size and grid.hash == old grid.hash

  proof if part.movers.count == 0 { no_movers_is_sorting(grid, grains) }
  grid.sort(grains.buckets[..grains.size], part.movers.all())
  strays.clear()
  if part.movers.count > 0 {
    part.follow(grid.runs, grains, edit strays)
    strays.sort()
    part.inbox.deliver(
      grid.runs,
      proof_only(grains),
      edit grains.centers,
      edit grains.motions,
      edit grains.spins,
      edit grains.buckets,
    )
  }

  proof sorting_is_held(grid, grains, old grains)
}

// The same step on all cores, for sand that is.
pub fn Sand.step_in_parts(edit self) {
  require @is_in_parts()
  proved require @is_ready()
  claim @is_ready() and @has_stepped_from(old @grains) and @is_in_parts()
  claim @spread() == (old self).spread()

  @sort_in_parts()
  press_borders(@scene, @grains, @part_size, edit @parts, edit @borders)
  edit grains = @grains
  step_parts(
    @scene,
    @borders,
    @part_size,
    edit @parts,
    edit grains.centers,
    edit grains.motions,
    edit grains.spins,
    edit grains.buckets,
  )
  proof aboves_add_up(@parts, @part_size, grains.size, grains.centers, @parts.size)
  @above = @parts.sum(part => part.above)
  @touching_pairs = @parts.sum(part => part.touching)
}

fn press_borders(
  scene: Scene,
  grains: Grains,
  size: Size,
  edit parts: [Part],
  edit borders: [Border],
) {
  require borders.size == parts.size
  proved require divide(parts, size, grains.size)
  claim divide(parts, size, grains.size)
    and every k in 0..parts.size { borders[k].fits(parts[k].end) }

  view = grains.view()
  parallel.each_index(parts.size, k => { parts[k].press_border(scene, view, edit borders[k]) })
}

fn step_parts(
  scene: Scene,
  borders: [Border],
  size: Size,
  edit parts: [Part],
  edit centers: [Center],
  edit motions: [Motion],
  edit spins: [F32],
  edit buckets: [u32],
) {
  spec total = scene.total
  proved require divide(parts, size, total) and scene.grid.spans(total)
  proved require centers.size >= total
    and motions.size == centers.size
    and buckets.size == centers.size
  proved require every i in 0..total { scene.grid.is_home(i, buckets[i]) }
  proved require borders.size == parts.size
    and every k in 0..parts.size { borders[k].fits(parts[k].end) }
  claim divide(parts, size, total)
  claim every i in 0..total {
    scene.grid.hash.gives(centers[i], buckets[i])
      and identical(motions[i].excess, (old motions)[i].excess)
  }

  claim every k in 0..parts.size { is_up_to_date(parts[k], scene.grid, centers, buckets) }

  parallel.each_index(parts.size, k => {
    invariant divide(parts, size, total)
    invariant every i in k * size..total { scene.grid.is_home(i, buckets[i]) }
    invariant every i in 0..total { identical(motions[i].excess, (old motions)[i].excess) }
    invariant every i in 0..min(k * size, total) { scene.grid.hash.gives(centers[i], buckets[i]) }
    invariant every done in 0..k {
      parts[done].end <= k * size and is_up_to_date(parts[done], scene.grid, centers, buckets)
    }

    parts[k].step_among(
      scene,
      borders,
      k,
      edit centers.chunk_up_to(k, size),
      edit motions.chunk_up_to(k, size),
      edit spins.chunk_up_to(k, size),
      edit buckets.chunk_up_to(k, size),
    )
  })
}

spec fn is_up_to_date(part: Part, grid: Grid, centers: [Center], buckets: [u32]) -> Bool {
  opaque

  part.end <= centers.size
    and knows_movers(part, grid, buckets)
    and part.above == above_neck(centers[part.first..part.end])
}

proof fn aboves_add_up(parts: [Part], size: Int, total: Int, centers: [Center], count: Int) {
  require divide(parts, size, total), total <= centers.size, 0 < count <= parts.size
  require every k in 0..parts.size {
    parts[k].above == above_neck(centers[parts[k].first..parts[k].end])
  }

  claim parts[..count].sum(part => part.above) == above_neck(centers[..parts[count - 1].end])
  decreases count

  if count > 1 { aboves_add_up(parts, size, total, centers, count - 1) }
}

fn Sand.sort_in_parts(edit self) {
  proved require @is_ready()
  claim is_sorting(@grains, old @grains)
    and @scene.grid.holds(@grains)
    and @scene.grid.hash == old @scene.grid.hash
  claim divide(@parts, @part_size, @grains.size) and @parts.size == old @parts.size

  gather_movers(@parts, @part_size, @scene.grid, @grains, edit @movers)
  @scene.grid.sort_in_bands(@grains.buckets[..@grains.size], @movers.all())
  follow_runs(@scene.grid.runs, @grains, @part_size, edit @parts, edit @strays_by_part)
  gather_strays(@strays_by_part, edit @scene.strays)

  edit grains = @grains
  deliver(
    @scene.grid.runs,
    proof_only(grains),
    @parts,
    @part_size,
    edit grains.centers,
    edit grains.motions,
    edit grains.spins,
    edit grains.buckets,
  )
  proof sorting_is_held(@scene.grid, grains, old @grains)
}

fn gather_movers(parts: [Part], size: Size, grid: Grid, grains: Grains, edit movers: Movers) {
  proved require divide(parts, size, grains.size) and grains.is_filled_out()
  proved require every k in 0..parts.size { knows_movers(parts[k], grid, grains.buckets) }
  claim grid.has_movers(movers.listed(), grains.buckets[..grains.size], 0, grains.size)
  claim never allocates
  claim terminates

  movers.count = 0
  spec buckets = grains.buckets[..grains.size]
  for k, part in parts {
    invariant grid.has_movers(movers.listed(), buckets, 0, min(k * size, grains.size))

    movers.add_all(part.movers)
  }
}

fn gather_strays(by_part: [Strays], edit strays: Strays) {
  claim never allocates
  claim terminates

  strays.clear()
  for some_strays in by_part { strays.add_all(some_strays) }
  strays.sort()
}

fn follow_runs(runs: Runs, grains: Grains, size: Size, edit parts: [Part], edit strays: [Strays]) {
  proved require divide(parts, size, grains.size) and runs.reorders(grains)
  claim divide(parts, size, grains.size)
    and every k in 0..parts.size { parts[k].inbox.is_ready(runs, grains) }

  parallel.each_index(parts.size, k => {
    strays[k].clear()
    parts[k].follow(runs, grains, edit strays[k])
  })
}

fn deliver(
  runs: Runs,
  before: ProofOnly<Grains>,
  parts: [Part],
  size: Size,
  edit centers: [Center],
  edit motions: [Motion],
  edit spins: [F32],
  edit buckets: [u32],
) {
  proved require divide(parts, size, before.size) and runs.reorders(before)
  proved require every k in 0..parts.size { parts[k].inbox.is_ready(runs, before) }
  proved require before.has_from(0, before.size, centers, motions, spins, buckets)
  claim every i in 0..before.size {
    at = runs.places[i]
    before.is_same(i, centers[at], motions[at], spins[at], buckets[at])
  }

  parallel.each_index(parts.size, k => {
    invariant every i in k * size..before.size {
      before.is_same(i, centers[i], motions[i], spins[i], buckets[i])
    }

    invariant every i in 0..before.size {
      at = runs.places[i]
      at >= k * size or before.is_same(i, centers[at], motions[at], spins[at], buckets[at])
    }

    parts[k].inbox.deliver(
      runs,
      before,
      edit centers.chunk_up_to(k, size),
      edit motions.chunk_up_to(k, size),
      edit spins.chunk_up_to(k, size),
      edit buckets.chunk_up_to(k, size),
    )
  })
}
