// Decides whether a pour has jammed, from the number of grains above the neck after each step.

pub type Verdict = flowing | jammed | drained

// Only a new low counts as flow, so a grain that rattles in the neck can't keep a pour going.
pub type FlowWatch {
  pub readonly patience: Size,
  fewest_above: Size,
  quiet_steps: Size = 0,
  // For proofs, the count at the start and after each step.
  pub readonly counts: ProofOnly<List<Int>>,
}
  claim @quiet_steps <= @patience and @quiet_steps < @counts.size
  claim every count in @counts { count >= @fewest_above }
  // The low was first reached just before the quiet steps, unless there were more than it counts.
  claim @counts[..@counts.size - @quiet_steps].has(@fewest_above)
  claim @quiet_steps == @patience
    or not @counts[..@counts.size - @quiet_steps - 1].has(@fewest_above)

// The jam rule, from the counts alone: none of the last `patience` steps made a new low.
pub spec fn has_stopped(counts: [Int], patience: Int) -> Bool {
  0 <= patience < counts.size and any k in 0..counts.size - patience {
    every count in counts { count >= counts[k] }
  }
}

pub spec fn verdict_on(counts: [Int], patience: Int) -> Verdict {
  if counts.last() == 0 {
    :drained
  } else if has_stopped(counts, patience) {
    :jammed
  } else {
    :flowing
  }
}

// `patience` is the number of steps with no flow that makes a jam.
pub fn FlowWatch.new(above: Size, patience: Size) -> FlowWatch {
  FlowWatch { patience, fewest_above: above, counts: proof_only([above]) }
}

// An upper bound on the steps before a verdict.
pub spec fn FlowWatch.steps_left(self) -> Int {
  @fewest_above * (@patience + 1) + @patience - @quiet_steps
}

pub fn FlowWatch.observe(edit self, above: Size) -> Verdict {
  claim @counts == old @counts + [above]
  claim if @patience > 0 { result == verdict_on(@counts, @patience) }
  claim (result == :drained) == (above == 0)
  claim (result == :jammed)
    == (above > 0 and above >= old @fewest_above and old @quiet_steps + 1 >= @patience)

  // Sand that has just got through isn't called jammed, and has the full wait ahead of it again.
  claim if above < old @fewest_above { result != :jammed and @quiet_steps == 0 }
  claim @quiet_steps <= old @quiet_steps + 1
  claim @fewest_above == min(above, old @fewest_above) and @patience == old @patience

  // No pour goes on forever.
  claim if result == :flowing { 0 <= @steps_left() < (old self).steps_left() }

  @counts = proof_only(@counts + [above])
  if above < @fewest_above {
    @fewest_above = above
    @quiet_steps = 0
    return if above == 0 { :drained } else { :flowing }
  }

  if @quiet_steps < @patience { @quiet_steps += 1 }
  if above == 0 { :drained } else if @quiet_steps == @patience { :jammed } else { :flowing }
}
