// The text of the reports. Nothing here depends on the clock or the machine.
import ./find { NeckSearch }
import ./grain { Spread, default_spread }
import ./neck { Neck }
import ./pour { Pour }
import ./scale { GrainMm }
import ./setup { Setup }
import ./sweep { Row }
import ./tally { Risk, Tally }

const bar_width = 20

// Below this spread, the risk of a jam can rise and fall steeply as the neck widens.
const least_steady_spread: Spread = 10

pub fn of_pour(setup: Setup, neck: Neck, trial: Int, pour: Pour) -> Text {
  outcome = match pour.verdict {
    :flowing => "Stopped, with no verdict,"
    :jammed => "Jammed"
    :drained => "Drained"
  }

  """
    {describe(setup)}, neck {neck}, trial {trial}
    {outcome} after {counted(pour.steps, "step")}
    Grains above the neck: {pour.above.with_commas()}
    Grains through: {pour.through().with_commas()}
    Touching pairs: {pour.touching_pairs().with_commas()}
    """
}

pub fn of_time(pour: Pour, grain_mm: GrainMm) -> Text { "Time: {seconds(pour.time(), grain_mm)} s" }

pub fn of_sweep(setup: Setup, trials: Int, rows: [Row]) -> Text {
  var text = "{describe(setup)}, {counted(trials, "pour")} at each width\n\n"
  layout = Layout.fitting(trials, rows)
  text.add("{layout.line("neck", "sand through", "jammed")}\n")
  for row in rows {
    through = percent(row.grains_through, setup.grains * trials)
    text.add(layout.line("{row.neck}", through, jam_count(row, trials)))
    if row.jams > 0 {
      text.add("  {"#".repeat((bar_width * row.jams).ceil_div(trials))}")
    }

    text.add("\n")
  }

  "{text}\n{conclusion(rows)}"
}

fn jam_count(row: Row, trials: Int) -> Text { "{row.jams}/{trials}" }

// The widths of a sweep's columns.
data Layout { neck: Size = 6, through: Size = 12, jammed: Size = 9 }

fn Layout.fitting(trials: Int, rows: [Row]) -> Layout {
  var layout = Layout {}
  for row in rows {
    layout.neck = max(layout.neck, "{row.neck}".size)
    layout.jammed = max(layout.jammed, jam_count(row, trials).size)
  }

  layout
}

fn Layout.line(self, neck: Str, through: Str, jammed: Str) -> Text {
  "{neck.pad_start(@neck)}  {through.pad_start(@through)}  {jammed.pad_start(@jammed)}"
}

// Rounds down, so that 100% means all of it.
fn percent(part: Int, whole: Int) -> Text {
  share = 100 * part / whole
  if share == 0 and part > 0 { "<1%" } else { "{share}%" }
}

fn conclusion(rows: [Row]) -> Text {
  clear = sweep.first_clear(rows)
  if clear == 0 { return "No pour jammed." }
  if clear == rows.size { return "Even the widest neck jammed. Try a larger --to." }
  "The widest neck that jammed was {rows[clear - 1].neck}. "
    + "From {rows[clear].neck} up, every pour drained."
}

pub fn of_find(setup: Setup, risk: Risk, grain_mm: GrainMm, search: NeckSearch) -> Text {
  pours = counted(search.rule.pours_to_pass, "pour")
  var text = "{describe(setup)}, risk {risk}%, {pours} to pass\n"
  for tally in search.passed + [search.current] {
    text.add("Neck {tally.neck} {finding(tally, grain_mm)}\n")
  }

  text.add(advice(search, grain_mm))
  if setup.spread < least_steady_spread and search.narrowest_safe() is not none {
    text.add("\nNearly equal grains can jam at a wider neck, so trust only the widths that passed.")
  }

  text
}

fn finding(tally: Tally, grain_mm: GrainMm) -> Text {
  false_starts = counted(tally.false_starts, "false start")
  match tally.outcome {
    :passed => {
      shortest = seconds(tally.times.shortest, grain_mm)
      longest = seconds(tally.times.longest, grain_mm)
      mean = seconds(tally.mean_time(), grain_mm)
      "passed: {shortest} to {longest} s, mean {mean}, {false_starts}"
    }
    :jammed(through) =>
      "failed: trial {tally.trials} jammed with {counted(through, "grain")} through"
    :too_many_false_starts => "failed: {false_starts}"
    :undecided => panic("a search decides each width that it tries")
  }
}

fn advice(search: NeckSearch, grain_mm: GrainMm) -> Text {
  neck = search.narrowest_safe() else return "No neck is safe. Try a larger --to."
  answer = "The narrowest safe neck is {neck}, or {scale.millimeters(neck, grain_mm)} mm."
  if search.current.outcome == :passed { "{answer} Try a smaller --from." } else { answer }
}

fn describe(setup: Setup) -> Text {
  spread = if setup.spread == default_spread { "" } else { ", spread {setup.spread}%" }
  "{counted(setup.grains, "grain")}{spread}, friction {setup.friction}, seed {setup.seed}"
}

fn seconds(time: F64, grain_mm: GrainMm) -> Text { scale.seconds(time, grain_mm).to_fixed(3) }

fn counted(count: Int, noun: Str) -> Text {
  "{count.with_commas()} {noun}{if count == 1 { "" } else { "s" }}"
}
