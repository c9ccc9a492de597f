// Decides whether a pour has jammed, from the number of grains above the neck after each step and
// from whether they're at rest.

pub type Verdict = flowing | jammed | drained

// Sand that's still shifting may yet bring its arch down, so it's given this many waits. The limit
// is there so that every pour ends. Some do reach it: with no friction, 10,000 grains can still be
// trembling by then.
pub const most_waits = 10

// Only a new low counts as flow, so a grain that rattles in the neck can't keep a pour going.
pub type FlowWatch {
  pub readonly patience: Size,
  fewest_above: Size,
  quiet_steps: Int = 0,
  // For proofs, the count at the start and after each step.
  pub readonly counts: ProofOnly<List<Int>>,
}
  claim @patience > 0
  claim 0 <= @quiet_steps <= most_waits * @patience and @quiet_steps < @counts.size
  claim every count in @counts { count >= @fewest_above }
  // The low was first reached just before the quiet steps, unless there were more than it counts.
  claim @counts[..@counts.size - @quiet_steps].has(@fewest_above)
  claim @quiet_steps == most_waits * @patience
    or not @counts[..@counts.size - @quiet_steps - 1].has(@fewest_above)

// True if none of the last `steps` steps made a new low.
pub spec fn has_stopped(counts: [Int], steps: Int) -> Bool {
  0 <= steps < counts.size and any k in 0..counts.size - steps {
    every count in counts { count >= counts[k] }
  }
}

// The jam rule. It has its own number of waits, so that a slip in `most_waits` can't change both.
pub spec fn verdict_on(counts: [Int], patience: Int, is_at_rest: Bool) -> Verdict {
  if counts.last() == 0 {
    :drained
  } else if has_stopped(counts, if is_at_rest { patience } else { 10 * patience }) {
    :jammed
  } else {
    :flowing
  }
}

// `patience` is the number of steps with no flow that makes a jam of sand that's at rest.
pub fn FlowWatch.new(above: Size, patience: Size) -> FlowWatch {
  proved require patience > 0

  FlowWatch { patience, fewest_above: above, counts: proof_only([above]) }
}

// An upper bound on the steps before a verdict.
pub spec fn FlowWatch.steps_left(self) -> Int {
  @fewest_above * (most_waits * @patience + 1) + most_waits * @patience - @quiet_steps
}

// `is_at_rest` is only called once the flow has stopped, since it may look at every grain.
pub fn FlowWatch.observe(edit self, above: Size, is_at_rest: fn() -> Bool) -> Verdict {
  claim @counts == old @counts + [above]
  claim result == verdict_on(@counts, @patience, is_at_rest())
  claim @fewest_above == min(above, old @fewest_above) and @patience == old @patience

  // These don't rest on `verdict_on`, so they'd catch a slip in it. Only a glass with no sand above
  // the neck has drained. Sand that has just got through isn't called jammed, and has the full wait
  // ahead of it again.
  claim (result == :drained) == (above == 0)
  claim if above < old @fewest_above { result != :jammed and @quiet_steps == 0 }

  // No pour goes on forever.
  claim if result == :flowing { 0 <= @steps_left() < (old self).steps_left() }

  @counts = proof_only(@counts + [above])
  if above < @fewest_above {
    @fewest_above = above
    @quiet_steps = 0
    return if above == 0 { :drained } else { :flowing }
  }

  longest_wait = most_waits * @patience
  if @quiet_steps < longest_wait { @quiet_steps += 1 }
  if above == 0 { return :drained }
  if @quiet_steps < @patience { return :flowing }
  if @quiet_steps == longest_wait or is_at_rest() { :jammed } else { :flowing }
}
