test necks {
  2, 3, 0.5     => [2, 2.5, 3]
  2, 2.9, 0.5   => [2, 2.5]
  0.1, 0.3, 0.1 => [0.1, 0.2, 0.3]
  4, 4, 9       => [4]
}

test "a sweep adds up the same pours that run alone" {
  setup = Setup { grains: 8, friction: 0.5, seed: 3 }
  widths: List<Neck> = [0.5, 1.9, 6]
  expected = widths.map(neck => {
    var row = Row { neck }
    for trial in 1..=5 {
      var pour = Pour.new(setup, neck, trial)
      pour.run()
      if pour.above > 0 { row.jams += 1 }
      row.grains_through += 8 - pour.above
    }

    row
  })

  expect run(setup, widths, 5) == expected
  expect expected[0].jams == 5 and 0 < expected[1].jams < 5 and expected[2].jams == 0
}
