// The sand that a command pours. Every command takes these options, and the comment beside each is
// its line in --help.
import cli
import ./grain { Spread, default_spread }
import ./hundredths { Hundredths }

// With more grains, their contacts couldn't be numbered in 32 bits.
pub type GrainCount = Int where 1 <= it <= 1_000_000_000

pub type Friction = Hundredths where it >= 0, "can't be negative"

// With a neck and a trial's number, this decides all that happens in a pour.
pub data Setup {
  grains: GrainCount = 200,         // how many grains to pour
  spread: Spread = default_spread,  // the percent that a grain may be from the average width
  friction: Friction = 0.5,         // the coefficient of friction
  seed: Int = 1,                    // chooses the grains' sizes and places
}

Setup is cli.Cli
