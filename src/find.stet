// The search for the narrowest safe neck, which tries widths from the widest down.
//
// Trials may end in any order, but each is counted only when its turn comes. So the answer doesn't
// depend on how many run at once.
import ./pour { Neck }
import ./tally { Ending, Rule, Tally }

pub data Trial { neck: Neck, number: Int }

pub type Search {
  // In rising order.
  widths: List<Neck>,
  pub readonly rule: Rule,
  // The wider widths, which all passed, and then the one that the search is at.
  pub readonly passed: List<Tally> = [],
  pub readonly current: Tally,
  // Trials that ended before their turn.
  early: Map<Trial, Ending> = Map(),
}

pub fn Search.new(take widths: List<Neck>, rule: Rule) -> Search {
  require widths.size > 0

  current = Tally.new(widths[widths.size - 1], rule)
  Search { widths, rule, current }
}

pub fn Search.record(edit self, trial: Trial, ending: Ending) {
  @early[trial] = ending
  while @current.outcome == :undecided {
    in_turn = @early.swap_remove(next_trial(@current)) else return
    @current.count(in_turn)
    if @current.outcome == :passed and @width_after(@passed.size + 1) is some(neck) {
      @passed.push(replace(edit @current, Tally.new(neck, @rule)))
    }
  }
}

// The next trials that the search will need if each one drains, up to `most` of them. That leaves
// out those that have ended, and all that come after a failure that's already known. There are none
// once the search is over.
pub fn Search.upcoming(self, most: Int) -> List<Trial> {
  var trials = List<Trial>(), forecast = @current, widths_passed = @passed.size
  while trials.size < most and forecast.outcome == :undecided {
    trial = next_trial(forecast)
    if not @early.has(trial) { trials.push(trial) }
    forecast.count(@early.get(trial) else :drained(0.0))
    if forecast.outcome == :passed {
      widths_passed += 1
      if @width_after(widths_passed) is some(neck) { forecast = Tally.new(neck, @rule) }
    }
  }

  trials
}

pub fn Search.narrowest_safe(self) -> Neck? {
  if @current.outcome == :passed { @current.neck } else { @passed.last()?.neck }
}

fn Search.width_after(self, widths_passed: Size) -> Neck? {
  @widths.get(@widths.size - 1 - widths_passed)
}

fn next_trial(tally: Tally) -> Trial { Trial { neck: tally.neck, number: tally.trials + 1 } }
