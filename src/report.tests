fn conclusion_of(jams: [Int]) -> Text {
  conclusion(List.filled_by(jams.size, i => Row {
    neck: Neck(Neck.units(100 * (i + 1))),
    jams: jams[i],
  }))
}

test conclusion_of {
  [0, 0]       => "No pour jammed."
  [3, 1]       => "Even the widest neck jammed. Try a larger --to."
  [3, 0, 1, 0] => "The widest neck that jammed was 3.00. From 4.00 up, every pour drained."
}

test "a share is only 0% or 100% if it's exactly that" {
  expect percent(0, 5000) == "0%" and percent(1, 5000) == "<1%"
  expect percent(4999, 5000) == "99%" and percent(5000, 5000) == "100%"
}
