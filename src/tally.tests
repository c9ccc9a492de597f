import big { Nat }

test pours_to_pass {
  0.01  => 29_956
  5     => 59
  10    => 29
  50    => 5
  94.99 => 2
  95    => 1
  99.99 => 1
}

// Whether (1 - risk / 100)^pours <= 1 / 20, in whole numbers.
fn is_enough(pours: Size, risk: Risk) -> Bool {
  drains = Nat.from_u64(u64(10_000 - risk.units)).pow(pours)
  drains.mul(Nat.from_u64(20)).compare(Nat.from_u64(10_000).pow(pours)) <= 0
}

test "the number of pours is exactly the least that's enough, at every risk" {
  set_time_limit(120s)
  for hundredths in 1..10_000 {
    risk = Risk(Risk.units(hundredths))
    pours = pours_to_pass(risk)
    expect is_enough(pours, risk) and not is_enough(pours - 1, risk)
  }
}

// It takes 3 pours to pass, and a jam with fewer than 10 grains through is a false start.
fn tally_of(endings: [Ending]) -> Tally {
  var tally = Tally.new(4, Rule { pours_to_pass: 3, start: 10 })
  for ending in endings { tally.count(ending) }
  tally
}

test "a width passes once enough pours have drained, and only those are timed" {
  var tally = tally_of([:drained(2.0), :jammed(9), :drained(7.0), :jammed(0)])
  expect tally.outcome == :undecided

  tally.count(:drained(3.0))
  expect tally.outcome == :passed and tally.false_starts == 2
  expect (tally.times.shortest, tally.times.longest, tally.mean_time()) == (2.0, 7.0, 4.0)
}

test "one jam fails a width, if it isn't a false start" {
  tally = tally_of([:drained(1.0), :jammed(9), :drained(1.0), :jammed(10)])
  expect tally.outcome == :jammed(10) and tally.trials == 4
}

test "as many false starts as it takes pours to pass fail a width" {
  tally = tally_of([:jammed(0), :drained(1.0), :jammed(9), :drained(1.0), :jammed(3)])
  expect tally.outcome == :too_many_false_starts and tally.false_starts == 3
}
