import cli
import io
import ./pour { Friction, GrainCount, Neck, Pour, Setup }
import ./report
import ./scale { GrainMm }
import ./sweep

const default_grains = 200
const default_friction: Friction = 0.5
const default_seed = 1

type Positive = Int where it >= 1, "must be at least 1"

// Pours round grains through an hourglass, to find which necks jam. A neck's width is measured in
// average grains.
type Command =
  | sweep(SweepOptions)  // run several pours at each of a range of widths
  | pour(PourOptions)    // run one pour

data SweepOptions {
  from: Neck = 2,                         // the narrowest neck
  to: Neck = 6,                           // the widest neck
  by: Neck = 0.5,                         // the gap between widths
  trials: Positive = 10,                  // how many pours to run at each width
  grains: GrainCount = default_grains,    // how many grains to pour
  friction: Friction = default_friction,  // the coefficient of friction
  seed: Int = default_seed,               // chooses the grains' sizes and places
} where from <= to, "--from is above --to"

data PourOptions {
  neck: Neck,  // the neck's width
  grains: GrainCount = default_grains,  // how many grains to pour
  friction: Friction = default_friction,  // the coefficient of friction
  seed: Int = default_seed,  // chooses the grains' sizes and places
  trial: Positive = 1,  // which of the seed's pours to run
  steps: Positive?,  // stop after this many steps
  grain_mm: GrainMm?,  // an average grain's width in millimeters, to report the time
  timing: Bool,  // print the time per step on standard error
}

Command is cli.Cli

fn run_sweep(options: SweepOptions) {
  setup = Setup { grains: options.grains, friction: options.friction, seed: options.seed }
  rows = sweep.run(setup, sweep.necks(options.from, options.to, options.by), options.trials)
  Console.print(report.of_sweep(setup, options.trials, rows))
}

fn run_pour(options: PourOptions) {
  setup = Setup { grains: options.grains, friction: options.friction, seed: options.seed }
  var pour = Pour.new(setup, options.neck, options.trial)
  start = Clock.monotonic()
  pour.run(options.steps)
  elapsed = Clock.monotonic() - start

  Console.print(report.of_pour(setup, options.neck, options.trial, pour))
  if options.grain_mm is some(grain_mm) { Console.print(report.of_time(pour, grain_mm)) }
  if options.timing {
    step_ns = elapsed.float_seconds() * 1e9 / F64(pour.steps)
    io.print_error(
      "{(step_ns / 1e6).to_fixed(3)} ms per step, {(step_ns / F64(setup.grains)).to_fixed(0)} ns per grain"
    )
  }
}

fn main() -> u8 {
  command = cli.read<Command>("hourglass") catch e { return cli.report(e) }
  match command {
    :sweep(options) => run_sweep(options)
    :pour(options) => run_pour(options)
  }

  0
}
