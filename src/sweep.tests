// The row for one width, from pours that are run one after another.
fn row_alone(setup: Setup, neck: Neck, trials: Int) -> Row {
  var row = Row { neck }
  for trial in 1..=trials {
    var pour = Pour.new(setup, neck, trial)
    pour.run()
    if pour.above > 0 { row.jams += 1 }
    row.grains_through += setup.grains - pour.above
  }

  row
}

test "a sweep adds up the same pours that run alone" {
  setup = Setup { grains: 8, friction: 0.5, seed: 3 }
  widths: List<Neck> = [0.5, 1.9, 6]
  expected = widths.map(neck => row_alone(setup, neck, 5))
  expect run(setup, widths, 5) == expected
  expect expected[0].jams == 5 and 0 < expected[1].jams < 5 and expected[2].jams == 0
}

test "a sweep adds up the pours that run alone when each share of the work has several" {
  set_time_limit(120s)
  (setup, trials) = (Setup { grains: 8, friction: 0.5, seed: 3 }, 2 * parts + 7)
  expected = row_alone(setup, 1.9, trials)
  expect run(setup, [1.9], trials) == [expected]

  // With more jams than shares, some share had two. Some pours drained too.
  expect parts < expected.jams < trials
}
