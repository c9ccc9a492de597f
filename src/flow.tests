// Starts with 5 grains, and waits 3 steps for flow. The sand shifts for the first `shifting` steps.
fn verdicts(counts: [Size], shifting: Size) -> Text {
  var watch = FlowWatch.new(5, 3), letters = ""
  for step, above in counts {
    letters.add(watch.observe(above, () => step >= shifting).name[..1])
  }

  letters
}

test verdicts {
  [5, 5, 5], 0             => "ffj"
  [4, 2, 0], 0             => "ffd"
  [5, 5, 0], 0             => "ffd"
  [5, 5, 4, 4, 4, 4], 0    => "fffffj"
  [4, 5, 4, 5], 0          => "fffj"  // A grain rattles in the neck.
  [5, 5, 5, 5, 5], 4       => "ffffj"
  [5, 5, 5, 4, 4, 4, 4], 3 => "ffffffj"
}

test "sand that never comes to rest is called jammed after ten waits" {
  expect verdicts(List.filled(30, Size(5)), 30) == "f".repeat(29) + "j"
}
