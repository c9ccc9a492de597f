// Looks for the narrowest neck that's safe, by trying widths from the widest down.
import ./pour { Neck, Pour, Setup }
import ./tally { Ending, Rule, Tally }

// Takes the widths in rising order. Returns a tally for each that was tried, widest first.
pub fn run(setup: Setup, widths: [Neck], rule: Rule) -> List<Tally> {
  var tallies = List<Tally>()
  for neck in reverse widths {
    var tally = Tally.new(neck, rule)
    while tally.outcome == :undecided { tally.count(ending_of(setup, neck, tally.trials + 1)) }

    tallies.push(tally)
    if tally.outcome != :passed { break }
  }

  tallies
}

fn ending_of(setup: Setup, neck: Neck, trial: Int) -> Ending {
  var pour = Pour.new(setup, neck, trial)
  pour.run()
  if pour.verdict == :drained { :drained(pour.time()) } else { :jammed(setup.grains - pour.above) }
}

// The last width before the first that didn't pass.
pub fn narrowest_safe(tallies: [Tally]) -> Neck? {
  safe = tallies.find_where(tally => tally.outcome != :passed) else tallies.size
  if safe == 0 { none } else { tallies[safe - 1].neck }
}
