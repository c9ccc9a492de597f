// A slow model of the step that has no grid, to check that the physics is right.
//
// Grains stay in order, and each is checked against every other. This rounds differently from the
// real step, so the two only agree closely, and for a short time. For a model that matches to the
// last bit, but has to follow the grid's order to do so, see exact_sand.tests.
import ./contact { Material }
import ./glass { Glass, Touch }
import ./grain { Grain }
import ./plain_glass { each_touch }

// Shears are kept by the two grains' indexes. A wall has a negative one.
pub data AllPairsSand { grains: List<Grain>, shears: Map<(Int, Int), F32> = Map() }

pub fn AllPairsSand.step(edit self, glass: Glass, material: Material) {
  var moved = List<Grain>(), shears = Map<(Int, Int), F32>()
  dt = material.time_step
  for i, a in @grains {
    var contacts = List<(Int, Touch, Grain)>()
    fixed = Grain { x: 0.0, y: 0.0, radius: 0.0 }
    each_touch(glass, a, (wall, touch) => contacts.push((-1 - Int(wall), touch, fixed)))
    for j, b in @grains {
      if j == i or not a.touches(b) { continue }
      distance = (b.x - a.x).hypot(b.y - a.y)
      (nx, ny) = (F32((b.x - a.x) / distance), F32((b.y - a.y) / distance))
      contacts.push((j, Touch { nx, ny, overlap: a.radius + b.radius - F32(distance) }, b))
    }

    var grain = Grain { ..a, vy: a.vy - dt }
    for (j, touch, b) in contacts {
      (tx, ty) = (-touch.ny, touch.nx)
      closing = (a.vx - b.vx) * touch.nx + (a.vy - b.vy) * touch.ny
      own_surface = a.vx * tx + a.vy * ty + a.spin * a.radius
      other_surface = b.vx * tx + b.vy * ty - b.spin * b.radius
      shear = @shears.get((i, j)) else 0.0
      force = material.force(touch.overlap, closing, other_surface - own_surface, shear)
      shears[(i, j)] = force.shear
      grain.vx += dt * (force.rub * tx - force.push * touch.nx) / a.mass()
      grain.vy += dt * (force.rub * ty - force.push * touch.ny) / a.mass()
      grain.spin += dt * force.rub * a.radius / (a.mass() * a.radius * a.radius / 2.0)
    }

    moved.push(Grain { ..grain, x: a.x + F64(dt * grain.vx), y: a.y + F64(dt * grain.vy) })
  }

  @grains = moved
  @shears = shears
}
