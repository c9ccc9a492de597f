import ./grain { Grain }
import ./plain_glass { each_touch }

fn touches(glass: Glass, grain: Grain) -> List<(Wall, Touch)> {
  var found = List<(Wall, Touch)>()
  each_touch(glass, grain, (wall, touch) => found.push((wall, touch)))
  found
}

fn walls_touched(neck: F64, x: F64, y: F64) -> List<Wall> {
  glass = Glass { half_neck: neck / 2.0, bulb_height: 10.0 }
  touches(glass, Grain { x, y, radius: 0.5 }).map(((wall, _)) => wall)
}

test walls_touched {
  3.0, 0.0, 0.0   => []
  3.0, 1.1, 0.0   => [:right]
  3.0, -1.1, 0.0  => [:left]
  1.01, 0.0, 0.0  => []
  0.99, 0.0, 0.0  => [:left, :right]
  3.0, 0.0, -9.6  => [:end]
  3.0, -6.8, -9.6 => [:left, :end]
}

// The way from a grain's center to the nearest of many points along one side.
fn way_to_side(glass: Glass, grain: Grain, side: F64) -> (F64, F64) {
  ways = List.filled_by(4001, i => {
    y = F64(i - 2000) / 1000.0
    (side * (glass.half_neck + y.abs() / F64(3.0).sqrt()) - grain.x, y - grain.y)
  })

  ways.min_by(((dx, dy)) => dx * dx + dy * dy) else panic("there are points")
}

test "a grain near the neck presses toward the nearest point of each side" (column: i8, row: i8) {
  glass = Glass { half_neck: 0.6, bulb_height: 10.0 }
  y = F64(row) / 128.0
  grain = Grain { x: F64(column) / 128.0 * (glass.half_width(y) - 0.2), y, radius: 0.5 }
  (wall, side) = each((Wall.left, -1.0), (Wall.right, 1.0))
  (dx, dy) = way_to_side(glass, grain, side)
  distance = dx.hypot(dy)

  if touches(glass, grain).first_where(((touched, _)) => touched == wall) is some((_, touch)) {
    expect touch.overlap.is_near(F32(0.5 - distance), 1e-5)
    expect touch.nx.is_near(F32(dx / distance), 0.01) and touch.ny.is_near(F32(dy / distance), 0.01)
  } else {
    expect distance >= 0.5
  }
}

test "a bulb has room for its sand" {
  (neck, count) = (each(0.5, 3.0, 500.0), each(1, 200, 1_000_000))
  glass = Glass.new(neck, count)
  area = (glass.half_neck + glass.half_width(glass.bulb_height)) * glass.bulb_height
  expect area > 1.6 * F64(count)
}
