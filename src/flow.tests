// Starts with 5 grains, and waits 3 steps for flow.
fn verdicts(counts: [Size]) -> Text {
  var watch = FlowWatch.new(5, 3), letters = ""
  for above in counts { letters.add(watch.observe(above).name[..1]) }
  letters
}

test verdicts {
  [5, 5, 5]          => "ffj"
  [4, 2, 0]          => "ffd"
  [5, 5, 0]          => "ffd"
  [5, 5, 4, 4, 4, 4] => "fffffj"
  [4, 5, 4, 5]       => "fffj"  // A grain rattles in the neck.
}
