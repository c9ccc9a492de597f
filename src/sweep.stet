// Runs several pours at each of a range of neck widths, on all cores.
import parallel
import ./pour { Hundredths, Neck, Pour, Setup }

// The trials of one width are shared among the cores in this many parts.
const parts = 32

// What the pours at one width came to.
pub data Row { neck: Neck, jams: Int = 0, grains_through: Int = 0 }

// The widths from `from` up to `to`, which is included if a whole number of steps reaches it.
pub fn necks(from: Neck, to: Neck, step: Neck) -> List<Neck> {
  require from <= to

  List.filled_by((to - from).units / step.units + 1, i => Neck(from + step * i))
}

// Trials are numbered from 1. Each is the same pour as it would be alone.
pub fn run(setup: Setup, widths: [Neck], trials: Int) -> List<Row> {
  parallel.map(
    widths,
    neck => parallel.fold(
      trials,
      parts,
      Row { neck },
      (edit row, index) => {
        var pour = Pour.new(setup, neck, index + 1)
        pour.run()
        row.jams += Int(pour.verdict == :jammed)
        row.grains_through += setup.grains - pour.above
      },
      (edit row, take part) => {
        row.jams += part.jams
        row.grains_through += part.grains_through
      },
    ),
  )
}

// The index of the first row from which on nothing jammed. That's the size if the last row did.
pub fn first_clear(rows: [Row]) -> Size {
  claim result <= rows.size
  claim every row in rows[result..] { row.jams == 0 }
  claim result == 0 or rows[result - 1].jams != 0

  if rows.find_last_where(row => row.jams != 0) is some(last) { last + 1 } else { 0 }
}
