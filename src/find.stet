// The search for the narrowest safe neck, which tries widths from the widest down.
//
// Trials may end in any order, but each is counted only when its turn comes. So the answer doesn't
// depend on how many run at once.
import ./neck { Neck }
import ./tally { Ending, Rule, Tally }

pub data Trial { neck: Neck, number: Int }

pub type NeckSearch {
  widths: List<Neck>,
  pub readonly rule: Rule,
  // The wider widths, which all passed, and then the one that the search is at.
  pub readonly passed: List<Tally> = [],
  pub readonly current: Tally,
  // Trials that ended before their turn.
  early: Map<Trial, Ending> = Map(),
  // All that `record` has been told.
  recorded: ProofOnly<List<(Trial, Ending)>> = proof_only([]),
}
  // The widths are taken from the widest down, and none is skipped.
  claim is_rising(@widths) and @passed.size < @widths.size
  claim every k, tally in @passed {
    tally.neck == @widths[@widths.size - 1 - k] and tally.rule == @rule and tally.outcome == :passed
  }
  claim @current.neck == @widths[@widths.size - 1 - @passed.size] and @current.rule == @rule
  // Only the narrowest width can pass and end the search.
  claim @current.outcome != :passed or @passed.size == @widths.size - 1
  // Each ending is counted for its own width and trial, in whatever order they arrive.
  claim every trial, ending in @early { was_recorded(@recorded, trial.neck, trial.number, ending) }
  claim every tally in @passed { counts_its_own(tally, @recorded) }
  claim counts_its_own(@current, @recorded)

spec fn is_rising(widths: [Neck]) -> Bool {
  every i in 0..widths.size {
    every j in 0..i { widths[j] < widths[i] }
  }
}

spec fn was_recorded(recorded: [(Trial, Ending)], neck: Neck, number: Int, ending: Ending) -> Bool {
  any entry in recorded {
    entry.0.neck == neck and entry.0.number == number and identical(entry.1, ending)
  }
}

spec fn counts_its_own(tally: Tally, recorded: [(Trial, Ending)]) -> Bool {
  every k, ending in tally.endings { was_recorded(recorded, tally.neck, k + 1, ending) }
}

pub fn NeckSearch.new(take widths: List<Neck>, rule: Rule) -> NeckSearch {
  proved require widths.size > 0 and is_rising(widths)
  claim result.widths == old widths and result.rule == rule and result.recorded.is_empty()

  current = Tally.new(widths[widths.size - 1], rule)
  NeckSearch { widths, rule, current }
}

pub fn NeckSearch.record(edit self, trial: Trial, ending: Ending) {
  claim identical(@recorded, old @recorded + [(trial, ending)])
  claim @widths == old @widths and @rule == old @rule

  @recorded = proof_only(@recorded + [(trial, ending)])
  @early[trial] = ending
  while @current.outcome == :undecided {
    in_turn = @early.swap_remove(next_trial(@current)) else return
    @current.count(in_turn)
    if @current.outcome == :passed and width_after(@widths, @passed.size + 1) is some(neck) {
      @passed.push(replace(edit @current, Tally.new(neck, @rule)))
    }
  }
}

// The next trials that the search will need if each one drains, up to `most` of them. That leaves
// out those that have ended, and all that come after a failure that's already known. There are none
// once the search is over.
pub fn NeckSearch.upcoming(self, most: Int) -> List<Trial> {
  var trials = List<Trial>(), forecast = @current, widths_passed = @passed.size
  while trials.size < most and forecast.outcome == :undecided {
    trial = next_trial(forecast)
    if not @early.has(trial) { trials.push(trial) }
    forecast.count(@early.get(trial) else :drained(0.0))
    if forecast.outcome == :passed {
      widths_passed += 1
      if width_after(@widths, widths_passed) is some(neck) { forecast = Tally.new(neck, @rule) }
    }
  }

  trials
}

pub fn NeckSearch.narrowest_safe(self) -> Neck? {
  // No neck is called safe unless it and every wider one has earned that.
  claim if result is some(safe) {
    @widths.has(safe) and every neck in @widths {
      if neck >= safe {
        any tally in @passed + [@current] { tally.neck == neck and @is_clean(tally) }
      }
    }
  }

  // And no narrower one has.
  claim every tally in @passed + [@current] {
    if @is_clean(tally) { result is some(safe) and safe <= tally.neck }
  }

  if @current.outcome == :passed { @current.neck } else { @passed.last()?.neck }
}

// True if enough of its trials drained, and none jammed but a false start.
spec fn NeckSearch.is_clean(self, tally: Tally) -> Bool {
  tally.endings.count(ending => ending is :drained(_)) >= @rule.pours_to_pass
    and every ending in tally.endings {
      if ending is :jammed(through) { through < @rule.start }
    }
}

fn width_after(widths: [Neck], widths_passed: Size) -> Neck? {
  widths.get(widths.size - 1 - widths_passed)
}

fn next_trial(tally: Tally) -> Trial { Trial { neck: tally.neck, number: tally.trials + 1 } }
