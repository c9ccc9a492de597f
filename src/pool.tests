import random
import ./neck { Neck }
import ./tally { Outcome, Rule, Tally, Times }

const eight_grains = Setup { grains: 8, friction: 0.5, seed: 3 }

// In a test, `run` takes one turn at a time. So this stands in for the cores, and ends their turns
// in a random order.
fn run_shuffled(take search: NeckSearch, at_once: Int, seed: Int) -> NeckSearch {
  var pool = Pool { search, at_once }, out = List<Job>(), rng = random.new(seed)
  loop {
    while out.size < at_once and pool.next_job(eight_grains) is some(job) {
      expect not out.any(other => other.trial == job.trial)
      out.push(job)
    }

    expect out.size + pool.paused.size <= at_once
    if out.is_empty() { return pool.search }

    // Several turns may end before the next begins.
    for _ in 0..=rng.below(out.size) {
      pool.take_back(out.remove(rng.below(out.size)).after_turn())
    }
  }
}

// The tally for one width, from whole pours that are run one after another.
fn tally_alone(neck: Neck, rule: Rule) -> Tally {
  var tally = Tally.new(neck, rule)
  while tally.outcome == :undecided {
    var pour = Pour.new(eight_grains, neck, tally.trials + 1)
    pour.run()
    tally.count(if pour.above == 0 { :drained(pour.time()) } else { :jammed(8 - pour.above) })
  }

  tally
}

fn summary(tally: Tally) -> (Outcome, Int, Int, Int, Times) {
  (tally.outcome, tally.trials, tally.drained, tally.false_starts, tally.times)
}

test "pours that take turns count the same as pours that run alone" {
  set_time_limit(120s)
  rule = Rule { pours_to_pass: 4, start: each(0, 7) }
  search = run_shuffled(NeckSearch.new([0.5, 1.9, 2.4, 6], rule), each(1, 2, 4, 16), each(1, 2))
  expect search.passed.size > 0 and search.current.outcome != :undecided
  for tally in search.passed + [search.current] {
    expect summary(tally) == summary(tally_alone(tally.neck, rule))
  }
}

test "a pour that's under way is dropped once its width has failed" {
  var pool = Pool {
    search: NeckSearch.new([1.9], Rule { pours_to_pass: 59, start: 0 }),
    at_once: 2,
  }

  first = pool.next_job(eight_grains) else panic("trial 1 is wanted")
  second = pool.next_job(eight_grains) else panic("trial 2 is wanted")
  pool.take_back(second.after_turn())
  expect pool.paused.size == 1

  pool.search.record(first.trial, :jammed(0))
  expect pool.next_job(eight_grains) is none
  expect pool.paused.is_empty()
}
