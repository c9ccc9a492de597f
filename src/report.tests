fn conclusion_of(jams: [Int]) -> Text {
  conclusion(List.filled_by(jams.size, i => Row {
    neck: Neck(Neck.units(100 * (i + 1))),
    jams: jams[i],
  }))
}

test conclusion_of {
  [0, 0]       => "No pour jammed."
  [3, 1]       => "Even the widest neck jammed. Try a larger --to."
  [3, 0, 1, 0] => "The widest neck that jammed was 3.00. From 4.00 up, every pour drained."
}

test "a share is only 0% or 100% if it's exactly that" {
  expect percent(0, 5000) == "0%" and percent(1, 5000) == "<1%"
  expect percent(4999, 5000) == "99%" and percent(5000, 5000) == "100%"
}

test "a sweep's columns line up, however long its numbers are" {
  (widest, trials): (Neck, Int) = (each(6, 1000, 1_000_000), each(1, 10_000, 1_000_000_000))
  rows = [Row { neck: 0.5, jams: trials }, Row { neck: widest, grains_through: trials }]
  text = of_sweep(Setup { grains: 1, friction: 0.5, seed: 1 }, trials, rows)
  [_, _, heading, jammed, drained, ..] = text.lines() else panic("there are two rows")
  for row in [jammed, drained] {
    expect row.cut('%').0.size + "%".size == heading.trim_suffix("jammed").trim_end().size
    expect row.cut('#').0.trim_end().size == heading.size
  }
}
