import cli
import io
import ./pour { Friction, GrainCount, Neck, Pour, Setup }
import ./report

const default_grains = 200
const default_friction: Friction = 0.5
const default_seed = 1

type Positive = Int where it >= 1, "must be at least 1"

// Pours round grains through an hourglass, to find which necks jam. A neck's width is measured in
// average grains.
type Command =
  | pour(PourOptions)  // run one pour

data PourOptions {
  neck: Neck,                             // the neck's width
  grains: GrainCount = default_grains,    // how many grains to pour
  friction: Friction = default_friction,  // the coefficient of friction
  seed: Int = default_seed,               // chooses the grains' sizes and places
  trial: Positive = 1,                    // which of the seed's pours to run
  steps: Positive?,                       // stop after this many steps
  timing: Bool,                           // print the time per step on standard error
}

Command is cli.Cli

fn run_pour(options: PourOptions) {
  setup = Setup { grains: options.grains, friction: options.friction, seed: options.seed }
  var pour = Pour.new(setup, options.neck, options.trial)
  start = Clock.monotonic()
  pour.run(options.steps)
  elapsed = Clock.monotonic() - start

  Console.print(report.of_pour(setup, options.neck, options.trial, pour))
  if options.timing {
    step_ns = elapsed.float_seconds() * 1e9 / F64(pour.steps)
    io.print_error(
      "{(step_ns / 1e6).to_fixed(3)} ms per step, {(step_ns / F64(setup.grains)).to_fixed(0)} ns per grain"
    )
  }
}

fn main() -> u8 {
  command = cli.read<Command>("hourglass") catch e { return cli.report(e) }
  match command {
    :pour(options) => run_pour(options)
  }

  0
}
