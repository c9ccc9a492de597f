// Decides whether a pour has jammed, from the number of grains above the neck after each step.

pub type Verdict = flowing | jammed | drained

// Only a new low counts as flow, so a grain that rattles in the neck can't keep a pour going.
pub type FlowWatch { patience: Size, fewest_above: Size, quiet_steps: Size = 0 }
  claim @quiet_steps <= @patience

// `patience` is the number of steps with no flow that makes a jam.
pub fn FlowWatch.new(above: Size, patience: Size) -> FlowWatch {
  FlowWatch { patience, fewest_above: above }
}

// An upper bound on the steps before a verdict.
pub spec fn FlowWatch.steps_left(self) -> Int {
  @fewest_above * (@patience + 1) + @patience - @quiet_steps
}

pub fn FlowWatch.observe(edit self, above: Size) -> Verdict {
  claim (result == :drained) == (above == 0)
  claim (result == :jammed)
    == (above > 0 and above >= old @fewest_above and old @quiet_steps + 1 >= @patience)

  // Sand that has just got through isn't called jammed, and has the full wait ahead of it again.
  claim if above < old @fewest_above { result != :jammed and @quiet_steps == 0 }
  claim @quiet_steps <= old @quiet_steps + 1
  claim @fewest_above == min(above, old @fewest_above) and @patience == old @patience

  // No pour goes on forever.
  claim if result == :flowing { 0 <= @steps_left() < (old self).steps_left() }

  if above < @fewest_above {
    @fewest_above = above
    @quiet_steps = 0
    return if above == 0 { :drained } else { :flowing }
  }

  if @quiet_steps < @patience { @quiet_steps += 1 }
  if above == 0 { :drained } else if @quiet_steps == @patience { :jammed } else { :flowing }
}
