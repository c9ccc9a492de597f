// Runs the pours that a search needs.
import ./find { Search, Trial }
import ./pour { Pour, Setup }
import ./tally { Ending }

// Returns the search once it's over.
pub fn run(setup: Setup, take search: Search) -> Search {
  while search.upcoming(1).first() is some(trial) { search.record(trial, ending_of(setup, trial)) }

  search
}

fn ending_of(setup: Setup, trial: Trial) -> Ending {
  var pour = Pour.new(setup, trial.neck, trial.number)
  pour.run()
  if pour.verdict == :drained { :drained(pour.time()) } else { :jammed(setup.grains - pour.above) }
}
