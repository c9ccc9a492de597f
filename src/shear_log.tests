import random

// Grains are named by where they were at first. `order` has the name of the grain at each index.
type Model { order: List<u32>, shears: Map<(u32, u32), F32> = Map() }

fn Model.key(self, first: u32, second: u32) -> (u32, u32) {
  (a, b) = (@order[first], if second >= first_wall { second } else { @order[second] })
  (min(a, b), max(a, b))
}

// Moves one grain anywhere, and shifts those between.
fn Model.reorder(edit self, edit rng: random.Rng) -> Runs {
  count = @order.size
  (from, to) = (rng.below(count), rng.below(count))
  @order.insert(to, @order.remove(from))
  pieces = if from <= to {
    [(from, 0, false), (1, to, true), (to - from, from, false), (count - to - 1, to + 1, false)]
  } else {
    [(to, 0, false), (from - to, to + 1, false), (1, to, true), (count - from - 1, from + 1, false)]
  }

  var runs = Runs.new(count)
  for (size, place, is_mover) in pieces {
    if size > 0 { runs.add(size, place, is_mover) }
  }

  runs
}

test "a log recalls just the shears that it recorded in the last step" (seed: Int, is_wall: Bool) {
  set_time_limit(120s)
  (count, batch_grains) = each((8, 8), (40, 7), (400, 64))
  var rng = random.new(seed), model = Model { order: List.filled_by(count, i => u32(i)) }
  var log = ShearLog.new(6 * count), strays = Strays.new(3 * count), batch = Contacts.new(3 * count)
  var next_shear: F32 = 0.0
  for share in [0.95, 1.0, 0.9, 0.1, 0.0, 0.5, 1.0] {
    strays.clear()
    log.renumber(model.reorder(edit rng), 0, u32(count), edit strays)
    strays.sort()

    var recorded = Map<(u32, u32), F32>()
    log.begin_step()
    for from in 0..count by batch_grains {
      batch.count = 0
      for i in from..min(from + batch_grains, count) {
        for k in 0..3 {
          second = if is_wall { first_wall + u32(k) } else { u32((i + k + 1) % count) }
          if rng.float() < share { batch.add(u32(i), second) }
        }
      }

      log.recall(strays, edit batch)
      for k in 0..batch.count {
        key = model.key(batch.firsts[k], batch.seconds[k])
        expect batch.shears[k] == (model.shears.get(key) else 0.0)
        next_shear += 1.0
        (batch.shears[k], recorded[key]) = (next_shear, next_shear)
      }

      log.record(batch, u32(count))
    }

    log.end_step()
    model.shears = recorded
  }
}
