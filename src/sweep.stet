// Runs several pours at each of a range of neck widths, on all cores.
import parallel
import ./neck { Neck }
import ./pour { Pour }
import ./setup { Setup }

// The trials of one width are shared among the cores in this many parts.
const parts = 32

// What the pours at one width came to.
pub data Row { neck: Neck, jams: Int = 0, grains_through: Int = 0 }

// Trials are numbered from 1. Each is the same pour as it would be alone.
pub fn run(setup: Setup, widths: [Neck], trials: Int) -> List<Row> {
  require trials >= 0

  // Each width has its row, which counts every trial once.
  claim result.size == widths.size
  claim every k in 0..widths.size { result[k].is_total(setup, widths[k], 0, trials) }

  parallel.map(widths, neck => run_width(setup, neck, trials))
}

// True if the row adds up the trials after the first `done`, up to and including `last`.
spec fn Row.is_total(self, setup: Setup, neck: Neck, done: Int, last: Int) -> Bool {
  @neck == neck
    and @jams == range_list(done, last).sum(index => trial_row(setup, neck, index)?.jams else 0)
    and @grains_through
      == range_list(done, last).sum(index => trial_row(setup, neck, index)?.grains_through else 0)
}

fn run_width(setup: Setup, neck: Neck, trials: Int) -> Row {
  require trials >= 0
  claim result.is_total(setup, neck, 0, trials)

  shares = parallel.filled_by(
    parts,
    part => run_share(setup, neck, share_start(trials, part), share_start(trials, part + 1)),
  )

  var row = Row { neck }
  for part, share in shares {
    invariant row.is_total(setup, neck, 0, share_start(trials, part))

    row.add(share)
  }

  row
}

fn share_start(trials: Int, part: Int) -> Int {
  require trials >= 0, 0 <= part <= parts

  trials / parts * part + min(part, trials % parts)
}

fn run_share(setup: Setup, neck: Neck, done: Int, last: Int) -> Row {
  require 0 <= done <= last
  claim result.is_total(setup, neck, done, last)

  var row = Row { neck }
  for index in done..last {
    invariant row.is_total(setup, neck, done, index)

    row.add(trial_row(setup, neck, index) else panic("a pour that returns has a row"))
  }

  row
}

// What trial number index + 1 comes to. This is never none. It's optional so that a claim can add
// up its calls, which a proof takes as none if they panic.
fn trial_row(setup: Setup, neck: Neck, index: Int) -> Row? {
  var pour = Pour.new(setup, neck, index + 1)
  pour.run()
  Row { neck, jams: Int(pour.verdict == :jammed), grains_through: pour.through() }
}

fn Row.add(edit self, other: Row) {
  @jams += other.jams
  @grains_through += other.grains_through
}

// The index of the first row from which on nothing jammed. That's the size if the last row did.
pub fn first_clear(rows: [Row]) -> Size {
  claim result <= rows.size
  claim every row in rows[result..] { row.jams == 0 }
  claim result == 0 or rows[result - 1].jams != 0

  if rows.find_last_where(row => row.jams != 0) is some(last) { last + 1 } else { 0 }
}
