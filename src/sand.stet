// The sand in a glass, and the step that moves it on.
import parallel
import ./contact { Material }
import ./glass { Glass }
import ./grain { AsGrain }
import ./grains { Grains, lanes }
import ./grid { Grid, Movers }
import ./part { Border, Part, Scene, max_contacts }
import ./shear_log { Strays }

// More parts would share the cores out more evenly, but each has its border and its scratch space.
const max_parts = 16
const min_part_size = 4096

pub type Sand {
  // Their order changes at each step.
  pub readonly grains: Grains,
  pub readonly glass: Glass,
  pub readonly material: Material,
  // What the last step counted: the pairs that touch, and the grains centered above the neck.
  pub readonly touching_pairs: Size = 0,
  pub readonly above: Size = 0,
  grid: Grid,
  part_size: Size,
  parts: List<Part>,
  // The rest is scratch space for a step. All but `strays` is empty if there's only one part.
  strays: Strays,
  movers: Movers,
  borders: List<Border>,
  strays_by_part: List<Strays>,
}

pub fn Sand.new<T: AsGrain>(glass: Glass, laid: [T], friction: F32) -> Sand {
  Sand.in_parts(glass, laid, friction, (laid.size / min_part_size).clamp(1, max_parts))
}

fn Sand.in_parts<T: AsGrain>(glass: Glass, laid: [T], friction: F32, most_parts: Size) -> Sand {
  count = laid.size
  part_size = max(count.ceil_div(most_parts).round_up(lanes), lanes)
  part_count = max(count.ceil_div(part_size), 1)
  shared_parts = if part_count == 1 { 0 } else { part_count }
  (grid, grains) = Grid.new(laid)
  Sand {
    grains,
    glass,
    material: Material.new(glass.bulb_height, friction),
    grid,
    part_size,
    parts: List.filled_by(
      part_count,
      k => Part.new(k * part_size, min((k + 1) * part_size, count)),
    ),
    strays: Strays.new(max_contacts(count)),
    movers: Movers.new(if part_count == 1 { 0 } else { count }),
    borders: List.filled_by(shared_parts, _ => Border.new(part_size)),
    strays_by_part: List.filled_by(shared_parts, _ => Strays.new(max_contacts(part_size))),
  }
}

pub fn Sand.is_in_parts(self) -> Bool { @parts.size > 1 }

// A step, for sand that isn't in parts.
pub fn Sand.step_whole(edit self) {
  require not @is_in_parts()
  claim never allocates

  edit part = @parts[0]
  edit grains = @grains
  @grid.sort(grains.buckets[..grains.size], part.movers.all())
  @strays.clear()
  if part.movers.count > 0 {
    part.follow(@grid.runs, grains, edit @strays)
    @strays.sort()
    part.inbox.deliver(
      @grid.runs,
      edit grains.centers,
      edit grains.motions,
      edit grains.spins,
      edit grains.buckets,
    )
  }

  scene = Scene {
    glass: @glass,
    material: @material,
    grid: @grid,
    strays: @strays,
    total: grains.size,
  }

  part.step(
    scene,
    [],
    0,
    edit grains.centers,
    edit grains.motions,
    edit grains.spins,
    edit grains.buckets,
  )
  (@above, @touching_pairs) = (part.above, part.touching)
}

// The same step on all cores, for sand that is.
pub fn Sand.step_in_parts(edit self) {
  require @is_in_parts()

  @sort_in_parts()
  scene = Scene {
    glass: @glass,
    material: @material,
    grid: @grid,
    strays: @strays,
    total: @grains.size,
  }

  edit parts = @parts[..]
  edit borders = @borders[..]
  grains = @grains.view()
  parallel.each_index(parts.size, k => parts[k].press_border(scene, grains, edit borders[k]))

  size = @part_size
  edit centers = @grains.centers[..]
  edit motions = @grains.motions[..]
  edit spins = @grains.spins[..]
  edit buckets = @grains.buckets[..]
  parallel.each_index(
    parts.size,
    k => parts[k].step(
      scene,
      borders,
      k,
      edit centers.chunk_up_to(k, size),
      edit motions.chunk_up_to(k, size),
      edit spins.chunk_up_to(k, size),
      edit buckets.chunk_up_to(k, size),
    ),
  )

  @above = parts.sum(part => part.above)
  @touching_pairs = parts.sum(part => part.touching)
}

fn Sand.sort_in_parts(edit self) {
  @movers.count = 0
  for part in @parts { @movers.add_all(part.movers) }
  @grid.sort_in_bands(@grains.buckets[..@grains.size], @movers.all())

  runs = @grid.runs
  edit parts = @parts[..]
  edit strays = @strays_by_part[..]
  parallel.each_index(parts.size, k => {
    strays[k].clear()
    parts[k].follow(runs, @grains, edit strays[k])
  })

  @strays.clear()
  for some_strays in strays { @strays.add_all(some_strays) }
  @strays.sort()

  size = @part_size
  edit centers = @grains.centers[..]
  edit motions = @grains.motions[..]
  edit spins = @grains.spins[..]
  edit buckets = @grains.buckets[..]
  parallel.each_index(
    parts.size,
    k => parts[k].inbox.deliver(
      runs,
      edit centers.chunk_up_to(k, size),
      edit motions.chunk_up_to(k, size),
      edit spins.chunk_up_to(k, size),
      edit buckets.chunk_up_to(k, size),
    ),
  )
}
