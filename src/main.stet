import cli
import cores
import io
import ./find { NeckSearch }
import ./neck { Neck, NeckRange }
import ./pool
import ./pour { Pour }
import ./report
import ./scale { GrainMm }
import ./setup { Setup }
import ./sweep
import ./tally { Risk, Rule }

type Positive = Int where it >= 1, "must be at least 1"
type Count = Int where it >= 0, "can't be negative"

// Pours round grains through an hourglass, to find which necks jam. A neck's width is measured in
// average grains.
type Command =
  | sweep(SweepOptions)  // run several pours at each of a range of widths
  | find(FindOptions)    // find the narrowest safe neck, in millimeters and seconds
  | pour(PourOptions)    // run one pour

data SweepOptions {
  necks: NeckRange,
  trials: Positive = 10,  // how many pours to run at each width
  setup: Setup,
} where necks.from <= necks.to, "--from is above --to"

data FindOptions {
  necks: NeckRange,
  setup: Setup,
  risk: Risk = 5,         // the percent chance of a jam that you can accept
  start: Count = 0,       // a jam with fewer grains through is a false start
  grain_mm: GrainMm = 1,  // an average grain's width in millimeters
}
  where necks.from <= necks.to, "--from is above --to",
    start < setup.grains, "--start must be below --grains"

data PourOptions {
  neck: Neck,  // the neck's width
  setup: Setup,
  trial: Positive = 1,  // which of the seed's pours to run
  steps: Positive?,     // stop after this many steps
  grain_mm: GrainMm?,   // an average grain's width in millimeters, to report the time
  timing: Bool,         // print the time per step on standard error
}

Command is cli.Cli

fn run_sweep(options: SweepOptions) {
  setup = options.setup
  rows = sweep.run(setup, options.necks.widths(), options.trials)
  Console.print(report.of_sweep(setup, options.trials, rows))
}

fn run_find(options: FindOptions) {
  setup = options.setup
  rule = Rule { pours_to_pass: tally.pours_to_pass(options.risk), start: options.start }
  widths = options.necks.widths()
  search = pool.run(setup, NeckSearch.new(widths, rule), at_once: cores.count())
  Console.print(report.of_find(setup, options.risk, options.grain_mm, search))
}

fn run_pour(options: PourOptions) {
  setup = options.setup
  var pour = Pour.new(setup, options.neck, options.trial)
  start = Clock.monotonic()
  pour.run(options.steps)
  elapsed = Clock.monotonic() - start

  Console.print(report.of_pour(setup, options.neck, options.trial, pour))
  if options.grain_mm is some(grain_mm) { Console.print(report.of_time(pour, grain_mm)) }
  if options.timing {
    step_ns = elapsed.float_seconds() * 1e9 / F64(pour.steps)
    io.print_error(
      "{(step_ns / 1e6).to_fixed(3)} ms per step, {(step_ns / F64(setup.grains)).to_fixed(0)} ns per grain"
    )
  }
}

fn main() -> u8 {
  command = cli.read<Command>("hourglass") catch e { return cli.report(e) }
  match command {
    :sweep(options) => run_sweep(options)
    :find(options) => run_find(options)
    :pour(options) => run_pour(options)
  }

  0
}
