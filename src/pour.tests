import sim
import ./grain { Spread }
import ./setup { Friction, GrainCount }

fn finished(grains: GrainCount, neck: Neck, friction: Friction = 0.5, trial: Int = 1) -> Pour {
  var pour = Pour.new(Setup { grains, friction, seed: 1 }, neck, trial)
  pour.run()
  pour
}

test "no grain gets through a neck that's narrower than the smallest" {
  grains = each(1, 2, 20)
  pour = finished(grains, each(0.01, 0.75), each(0, 0.5))
  expect pour.verdict == :jammed and pour.above == grains
}

test "a wide neck drains" {
  pour = finished(each(1, 2, 40), each(8, 500), each(0, 0.5, 100))
  expect pour.verdict == :drained and pour.sand.grains.list().all(grain => grain.y <= 0.0)
}

test "an arch jams a neck that any one grain would fit through, and it stays up" {
  set_time_limit(120s)
  var pour = finished(30, 2, trial: each(1..4))
  expect pour.verdict == :jammed

  for _ in 0..2 * pour.steps { pour.sand.step_whole() }
  expect pour.sand.above == pour.above
  expect pour.sand.grains.list().all(grain => grain.y < 0.0 or grain.vx.hypot(grain.vy) < 0.02)
}

test "a pour that's paused goes on to the same end" {
  var pour = Pour.new(Setup { grains: 20, friction: 0.5, seed: 1 }, 5, 1)
  pour.run(100)
  expect pour.steps == 100 and pour.verdict == :flowing

  pour.run()
  expect pour.sand.grains.list() == finished(20, 5).sand.grains.list()
}

test "a jam is declared after 15 units of time with no flow" {
  pour = finished(3, 0.5)
  expect (F64(pour.steps) * F64(pour.sand.scene.material.time_step)).is_near(15.0, 0.01)
}

// In each of these, the flow pauses for over 15 units of time while the sand shifts.
test "an arch that's about to give way isn't called a jam" {
  set_time_limit(120s)
  (grains, trial) = each((80, 975), (200, 271))
  var pour = Pour.new(Setup { grains, friction: 0, seed: 1 }, 1.9, trial)
  pour.run(6100)
  paused_at = pour.above
  pour.run(9000)
  expect pour.above < paused_at
}

fn top_speed_above_neck(pour: Pour) -> F32 {
  above = pour.sand.grains.list().filter(grain => grain.y > 0.0)
  above.map(grain => grain.vx.hypot(grain.vy)).max() else panic("there's sand above the neck")
}

// No grain can get through, and with no friction the sand goes on shifting after the first wait.
test "a jam is called at the first step at which every grain is slower than 0.01" {
  set_time_limit(120s)
  var pour = Pour.new(Setup { grains: 200, friction: 0, seed: 1 }, 0.5, 1)
  pour.run(7718)
  expect pour.verdict == :flowing and top_speed_above_neck(pour) >= 0.01

  pour.run()
  expect pour.verdict == :jammed and pour.steps == 7719 and top_speed_above_neck(pour) < 0.01
}

// A cap on address space counts all that's asked for, whether or not it's used. This allows 720 MB
// for a million grains, and 127 MB for each pour of a sweep of 10,000. Steps ask for nothing more.
fn expect_modest_request(grains: GrainCount, neck: Neck, spread: Spread) {
  bytes = sim.bytes_allocated(() => {
    expect Pour.new(Setup { grains, spread, friction: 0.5, seed: 1 }, neck, 1).above == grains
  })

  expect bytes <= 120_000_000 + 600 * grains
}

test "a pour of any size asks for memory in line with its grains" (
  grains: u16,
  neck: u16,
  spread: Spread,
) {
  set_time_limit(120s)
  expect_modest_request(1 + Int(grains), Neck(1 + Int(neck)), spread)
}
