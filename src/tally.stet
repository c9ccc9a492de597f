// Decides whether one width is safe, from how its trials end.
import ./hundredths { Hundredths }
import ./neck { Neck }

// A width that's as risky as the user can accept passes with no more than this chance.
const max_false_pass: F64 = 0.05

// The percent chance of a jam that the user can accept.
pub type Risk = Hundredths where 0 < it < 100, "must be above 0 and below 100"

// A jam with fewer than `start` grains through is a false start.
pub data Rule { pours_to_pass: Int, start: Int } where pours_to_pass >= 1

// A time is in the sand's own units.
pub type Ending = drained(time: F64) | jammed(through: Int)

pub type Outcome =
  | undecided
  | passed
  | jammed(through: Int)  // in the last trial that was counted
  | too_many_false_starts

// Of the pours that drained.
pub data Times { shortest: F64 = F64.infinity(), longest: F64 = 0.0, total: F64 = 0.0 }

// What the trials at one width have come to so far.
pub type Tally {
  pub readonly neck: Neck,
  pub readonly rule: Rule,
  pub readonly outcome: Outcome = :undecided,
  pub readonly trials: Int = 0,
  pub readonly drained: Int = 0,
  pub readonly false_starts: Int = 0,
  pub readonly times: Times = Times {},
  // How each counted trial ended, in order.
  pub readonly endings: ProofOnly<List<Ending>> = proof_only([]),
}
  claim @trials == @endings.size
  claim @drained == @endings.count(ending => ending is :drained(_))
  claim @false_starts == @endings.count(ending => is_false_start(ending, @rule))
  // Counting stops at the first of the three things that decide a width.
  claim @drained <= @rule.pours_to_pass and @false_starts <= @rule.pours_to_pass
  claim (@outcome == :passed) == (@drained == @rule.pours_to_pass)
  claim (@outcome == :too_many_false_starts) == (@false_starts == @rule.pours_to_pass)
  claim every k, ending in @endings {
    is_real_jam(ending, @rule) == (@outcome is :jammed(_) and k == @trials - 1)
  }
  claim if @outcome is :jammed(through) {
    @endings.last() is some(:jammed(last)) and last == through
  }

spec fn is_false_start(ending: Ending, rule: Rule) -> Bool {
  ending is :jammed(through) and through < rule.start
}

spec fn is_real_jam(ending: Ending, rule: Rule) -> Bool {
  ending is :jammed(through) and through >= rule.start
}

// The least n with (1 - risk / 100)^n <= 0.05. Rounding never changes it, as a test of every risk
// shows.
pub fn pours_to_pass(risk: Risk) -> Int {
  drain_chance = F64(10_000 - risk.units) / 10_000.0
  var pours = 1, pass_chance = drain_chance
  while pass_chance > max_false_pass {
    pours += 1
    pass_chance *= drain_chance
  }

  pours
}

pub fn Tally.new(neck: Neck, rule: Rule) -> Tally {
  claim result.neck == neck and result.rule == rule and result.trials == 0

  Tally { neck, rule }
}

// Counts the next trial.
pub fn Tally.count(edit self, ending: Ending) {
  require @outcome == :undecided
  claim identical(@endings, old @endings + [ending])
  claim @neck == old @neck and @rule == old @rule

  @trials += 1
  @endings = proof_only(@endings + [ending])
  match ending {
    :drained(time) => {
      @drained += 1
      @times.add(time)
      if @drained == @rule.pours_to_pass { @outcome = :passed }
    }
    :jammed(through) if through < @rule.start => {
      @false_starts += 1
      if @false_starts == @rule.pours_to_pass { @outcome = :too_many_false_starts }
    }
    :jammed(through) => @outcome = :jammed(through)
  }
}

pub fn Tally.mean_time(self) -> F64 { @times.total / F64(@drained) }

fn Times.add(edit self, time: F64) {
  @shortest = min(@shortest, time)
  @longest = max(@longest, time)
  @total += time
}
