type Index = u32 where it < 4

test "a log finds just what was added since it was cleared" (steps: List<List<(Index, Index)>>) {
  var log = ShearLog.new(4, 16), next_shear: F32 = 0.0
  for step in steps {
    var model = Map<(u32, u32), F32>()
    log.clear()
    for (first, second) in Set.of(step).keys().sorted_by(pair => pair.0) {
      next_shear += 1.0
      log.add(Pair { first, second }, next_shear)
      model[(first, second)] = next_shear
    }

    for i in 0..16 {
      (first, second) = (u32(i / 4), u32(i % 4))
      expect log.find(Pair { first, second }) == model.get((first, second))
    }
  }
}
