// Runs the pours that a search needs, on all cores. Each takes a few steps at a turn, so that one
// that's no longer needed can be dropped partway.
import parallel
import ./find { NeckSearch, Trial }
import ./pour { Pour }
import ./setup { Setup }
import ./tally { Ending }

// That's about a millisecond for 200 grains, and a small share of a jam's wait at any size.
const steps_per_turn = 256

type Pool {
  search: NeckSearch,
  at_once: Int,
  // The trials that are taking a turn, and the jobs that are between turns.
  busy: Set<Trial> = Set(),
  paused: List<Job> = [],
}

// The sand is laid in the first turn, so that the cores share that work too.
type Job { setup: Setup, trial: Trial, pour: Pour? = none }

// Returns the search once it's over. No more than `at_once` pours are in memory at a time.
pub fn run(setup: Setup, take search: NeckSearch, at_once: Int) -> NeckSearch {
  require at_once >= 1

  pool = parallel.work_through(
    Pool { search, at_once },
    at_once: at_once,
    next: pool => pool.next_job(setup),
    run: job => job.after_turn(),
    finish: (pool, job) => pool.take_back(job),
  )

  pool.search
}

fn Pool.next_job(edit self, setup: Setup) -> Job? {
  wanted = @search.upcoming(@at_once)
  @paused.retain(job => wanted.has(job.trial))
  job = @paused.pop() else Job { setup, trial: try wanted.first_where(each => not @busy.has(each)) }
  _ = @busy.add(job.trial)
  job
}

fn Pool.take_back(edit self, take job: Job) {
  _ = @busy.swap_remove(job.trial)
  if job.ending() is some(ending) { @search.record(job.trial, ending) } else { @paused.push(job) }
}

fn Job.after_turn(take self) -> Job {
  if @pour is none { @pour = Pour.new(@setup, @trial.neck, @trial.number) }
  if edit @pour is some(pour) { pour.run(pour.steps + steps_per_turn) }
  self
}

fn Job.ending(self) -> Ending? {
  pour = try @pour
  match pour.verdict {
    :flowing => none
    :drained => :drained(pour.time())
    :jammed => :jammed(pour.through())
  }
}
