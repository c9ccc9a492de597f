// The text of the reports. Nothing here depends on the clock or the machine.
import ./pour { Neck, Pour, Setup }

pub fn of_pour(setup: Setup, neck: Neck, trial: Int, pour: Pour) -> Text {
  outcome = match pour.verdict {
    :flowing => "Stopped, with no verdict,"
    :jammed => "Jammed"
    :drained => "Drained"
  }

  """
    {describe(setup)}, neck {neck}, trial {trial}
    {outcome} after {counted(pour.steps, "step")}
    Grains above the neck: {pour.above.with_commas()}
    Grains through: {(setup.grains - pour.above).with_commas()}
    Touching pairs: {pour.touching_pairs().with_commas()}
    """
}

fn describe(setup: Setup) -> Text {
  "{counted(setup.grains, "grain")}, friction {setup.friction}, seed {setup.seed}"
}

fn counted(count: Int, noun: Str) -> Text {
  "{count.with_commas()} {noun}{if count == 1 { "" } else { "s" }}"
}
