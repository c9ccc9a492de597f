import ./tally { Ending, Rule }

fn conclusion_of(jams: [Int]) -> Text {
  conclusion(List.filled_by(jams.size, i => Row {
    neck: Neck(Neck.units(100 * (i + 1))),
    jams: jams[i],
  }))
}

test conclusion_of {
  [0, 0]       => "No pour jammed."
  [3, 1]       => "Even the widest neck jammed. Try a larger --to."
  [3, 0, 1, 0] => "The widest neck that jammed was 3.00. From 4.00 up, every pour drained."
}

test "a share is only 0% or 100% if it's exactly that" {
  expect percent(0, 5000) == "0%" and percent(1, 5000) == "<1%"
  expect percent(4999, 5000) == "99%" and percent(5000, 5000) == "100%"
}

test "a sweep's columns line up, however long its numbers are" {
  (widest, trials): (Neck, Int) = (each(6, 1000, 1_000_000), each(1, 10_000, 1_000_000_000))
  rows = [Row { neck: 0.5, jams: trials }, Row { neck: widest, grains_through: trials }]
  text = of_sweep(Setup { grains: 1, friction: 0.5, seed: 1 }, trials, rows)
  [_, _, heading, jammed, drained, ..] = text.lines() else panic("there are two rows")
  for row in [jammed, drained] {
    expect row.cut('%').0.size + "%".size == heading.trim_suffix("jammed").trim_end().size
    expect row.cut('#').0.trim_end().size == heading.size
  }
}

// What's said of a width whose first trials end one way, and whose last may end another.
fn finding_after(rule: Rule, trials: Int, ending: Ending, last: Ending) -> Text {
  var tally = Tally.new(4, rule)
  for _ in 1..trials { tally.count(ending) }
  tally.count(last)
  finding(tally, 1)
}

test "a search's counts have commas and singulars, and a trial's number is as pour takes it" {
  (few, many) = (Rule { pours_to_pass: 1, start: 1 }, Rule { pours_to_pass: 2000, start: 1 })
  expect finding_after(few, 1, :jammed(0), :jammed(0)) == "failed: 1 false start"
  expect finding_after(few, 1, :jammed(0), :jammed(1))
    == "failed: trial 1 jammed with 1 grain through"
  expect finding_after(many, 2000, :jammed(0), :jammed(0)) == "failed: 2,000 false starts"
  expect finding_after(many, 1234, :drained(1.0), :jammed(5678))
    == "failed: trial 1234 jammed with 5,678 grains through"
}
