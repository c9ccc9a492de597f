// A neck's width, and the range of them that `sweep` and `find` try.
import cli
import ./hundredths { Hundredths }

// In average grain widths. The upper limit keeps every cell's coordinates well within 32 bits.
pub type Neck = Hundredths where 0 < it <= 1_000_000, "must be above 0, and at most 1000000"

// These are options, and the comment beside each is its line in --help. Each command checks for
// itself that `from` isn't above `to`, so that a mistake in any single option is reported first.
pub data NeckRange {
  from: Neck = 2,  // the narrowest neck
  to: Neck = 6,    // the widest neck
  by: Neck = 0.5,  // the gap between widths
}

NeckRange is cli.Cli

// The widths from `from` up to `to`, which is included if a whole number of steps reaches it.
pub fn NeckRange.widths(self) -> List<Neck> {
  require @from <= @to
  claim result.size > 0
    and every k in 0..result.size { result[k].units == @from.units + k * @by.units }
  claim 0 <= @to.units - result[result.size - 1].units < @by.units

  List.filled_by((@to - @from).units / @by.units + 1, i => Neck(@from + @by * i))
}
