// These tests run the real main on a simulated machine.
import server/scenarios { CommandResult, run_command }

fn with_tool(scene: fn()) { scenarios.run(main, autostart: false, scene) }

fn printed(lines: [Str]) -> CommandResult { CommandResult { stdout: lines.join("\n") + "\n" } }

fn refused(message: Str) -> CommandResult {
  CommandResult { exit_code: 2, stderr: "hourglass: {message} (see --help)\n" }
}

// `pour`

test "a pour says how it ended" with scenarios {
  with_tool(() => {
    expect run_command("pour --neck 5 --grains 12") == printed([
      "12 grains, friction 0.50, seed 1, neck 5.00, trial 1",
      "Drained after 510 steps",
      "Grains above the neck: 0",
      "Grains through: 12",
      "Touching pairs: 0",
    ])

    expect run_command("pour --neck 0.5 --grains 1").stdout.contains("\nJammed after ")
    expect run_command("pour --neck 5 --grains 12 --steps 1").stdout
      .contains("\nStopped, with no verdict, after 1 step\nGrains above the neck: 12\n")
  })
}

test "a pour says how long it took, given the size of its grains" with scenarios {
  set_time_limit(120s)
  with_tool(() => {
    expect run_command("pour --neck 4 --trial 8 --grain-mm 2") == printed([
      "200 grains, friction 0.50, seed 1, neck 4.00, trial 8",
      "Jammed after 4,857 steps",
      "Grains above the neck: 198",
      "Grains through: 2",
      "Touching pairs: 319",
      "Time: 0.227 s",
    ])
  })
}

test "a pour's time is one more line, whatever the outcome" with scenarios {
  (options, time) = each(
    ("--neck 5 --grains 12", "1.062"),
    ("--neck 0.5 --grains 1", "4.791"),
    ("--neck 5 --grains 12 --steps 1", "0.002"),
  )
  with_tool(() => {
    expect run_command("pour {options} --grain-mm 1000").stdout
      == run_command("pour {options}").stdout + "Time: {time} s\n"
  })
}

test "timing a pour leaves its report as it was" with scenarios {
  set_time_limit(120s)
  options = each("--neck 5 --grains 3", "--neck 4.5 --trial 2 --spread 14")
  with_tool(() => {
    timed = run_command("pour {options} --timing")
    expect timed.stdout == run_command("pour {options}").stdout
    expect timed.stderr.ends_with(" ns per grain\n")
  })
}

test "a pour needs a neck" with scenarios {
  with_tool(() => {
    expect run_command("pour --grains 10") == refused("--neck is needed")
  })
}

test "a pour's numbers have to be in range" with scenarios {
  with_tool(() => {
    expect run_command("pour --neck 0") == refused("--neck: must be above 0, and at most 1000000")
    expect run_command("pour --neck 3 --grains 0") == refused("--grains must be 1 to 1000000000")
    expect run_command("pour --neck 3 --friction -1") == refused("--friction: can't be negative")
    expect run_command("pour --neck 3 --steps 0") == refused("--steps: must be at least 1")
    for size in ["0", "1000.01"] {
      expect run_command("pour --neck 3 --grain-mm {size}")
        == refused("--grain-mm: must be above 0, and at most 1000")
    }
  })
}

// `sweep`

test "a sweep reports which widths jam" with scenarios {
  with_tool(() => {
    expect run_command("sweep --from 0.5 --to 6 --by 5.5 --trials 2 --grains 4 --seed -7")
      == printed([
        "4 grains, friction 0.50, seed -7, 2 pours at each width",
        "",
        "  neck  sand through     jammed",
        "  0.50            0%        2/2  ####################",
        "  6.00          100%        0/2",
        "",
        "The widest neck that jammed was 0.50. From 6.00 up, every pour drained.",
      ])
  })
}

test "a sweep stops short of a --to that no step reaches, and its columns fit" with scenarios {
  with_tool(() => {
    expect run_command("sweep --from 999999 --to 1000000 --by 0.6 --grains 3 --trials 2")
      == printed([
        "3 grains, friction 0.50, seed 1, 2 pours at each width",
        "",
        "     neck  sand through     jammed",
        "999999.00          100%        0/2",
        "999999.60          100%        0/2",
        "",
        "No pour jammed.",
      ])
  })
}

test "a sweep shows no grain that's narrower or wider than the spread allows" with scenarios {
  set_time_limit(120s)
  with_tool(() => {
    expect run_command("sweep --from 0.9 --to 1.1 --by 0.2 --grains 1 --trials 40 --spread 0")
      == printed([
        "1 grain, spread 0%, friction 0.50, seed 1, 40 pours at each width",
        "",
        "  neck  sand through     jammed",
        "  0.90            0%      40/40  ####################",
        "  1.10          100%       0/40",
        "",
        "The widest neck that jammed was 0.90. From 1.10 up, every pour drained.",
      ])

    expect run_command(
      "sweep --from 0.86 --to 1.08 --by 0.22 --grains 1 --trials 40 --seed 7 --spread 5"
    )
      == printed([
        "1 grain, spread 5%, friction 0.50, seed 7, 40 pours at each width",
        "",
        "  neck  sand through     jammed",
        "  0.86            0%      40/40  ####################",
        "  1.08          100%       0/40",
        "",
        "The widest neck that jammed was 0.86. From 1.08 up, every pour drained.",
      ])
  })
}

test "a sweep needs at least one width and one trial" with scenarios {
  with_tool(() => {
    expect run_command("sweep --from 3 --to 2") == refused("--from is above --to")
    expect run_command("sweep --by 0") == refused("--by: must be above 0, and at most 1000000")
    expect run_command("sweep --trials 0") == refused("--trials: must be at least 1")
  })
}

// `find`

test "find ends at the first width that fails" with scenarios {
  set_time_limit(120s)
  with_tool(() => {
    expect run_command("find --from 5 --grains 60 --seed 5 --risk 10") == printed([
      "60 grains, friction 0.50, seed 5, risk 10.00%, 29 pours to pass",
      "Neck 6.00 passed: 0.072 to 0.106 s, mean 0.084, 0 false starts",
      "Neck 5.50 failed: trial 2 jammed with 4 grains through",
      "The narrowest safe neck is 6.00, or 6.00 mm.",
    ])
  })
}

test "find doesn't run the rest of a failed width's pours" with scenarios {
  set_time_limit(120s)
  with_tool(() => {
    expect run_command("find --from 0.5 --to 2.5 --risk 0.01") == printed([
      "200 grains, friction 0.50, seed 1, risk 0.01%, 29,956 pours to pass",
      "Neck 2.50 failed: trial 1 jammed with 0 grains through",
      "No neck is safe. Try a larger --to.",
    ])
  })
}

test "find can fail a width by false starts alone" with scenarios {
  set_time_limit(120s)
  with_tool(() => {
    expect run_command("find --from 0.5 --to 0.5 --risk 50 --start 1") == printed([
      "200 grains, friction 0.50, seed 1, risk 50.00%, 5 pours to pass",
      "Neck 0.50 failed: 5 false starts",
      "No neck is safe. Try a larger --to.",
    ])
  })
}

test "find fails a neck that jams equal grains for nearly equal ones too" with scenarios {
  set_time_limit(120s)
  spread = each(0, 1)
  with_tool(() => {
    expect run_command("find --from 4 --to 4 --risk 10 --spread {spread}").stdout
      .ends_with("\nNo neck is safe. Try a larger --to.\n")
  })
}

// One grain jams a neck of 0.5, and falls through the others.
test "only find warns, once and last, of a safe neck at a spread below 10" with scenarios {
  set_time_limit(120s)
  warning = "Nearly equal grains can jam at a wider neck, so trust only the widths that passed."
  (command, names_safe_neck) = each(
    ("find --from 2 --to 3.5 --by 1.5 --risk 95", true),
    ("find --from 0.5 --to 2 --by 1.5 --risk 95", true),
    ("find --from 0.5 --to 3.5 --by 1.5 --risk 95", true),
    ("find --from 0.5 --to 0.5 --risk 95", false),
    ("sweep --from 0.5 --to 2 --by 1.5 --trials 1", false),
    ("pour --neck 2", false),
  )
  with_tool(() => {
    for spread in 0..=40 {
      report = run_command("{command} --grains 1 --spread {spread}").stdout
      is_due = names_safe_neck and spread < 10
      expect report.contains("\nThe narrowest safe neck is ") == names_safe_neck
      expect report.count(warning) == Int(is_due) and report.ends_with("\n{warning}\n") == is_due
    }
  })
}

test "find's numbers have to be in range" with scenarios {
  with_tool(() => {
    for risk in ["0", "100", "-1"] {
      expect run_command("find --risk {risk}") == refused("--risk: must be above 0 and below 100")
    }

    expect run_command("find --start -1") == refused("--start: can't be negative")
    expect run_command("find --grains 50 --start 50") == refused("--start must be below --grains")
    expect run_command("find --from 3 --to 2") == refused("--from is above --to")
    for option in [
      "--risk 5.001", "--grain-mm 0.005", "--grain-mm 0", "--start 1.5", "--trials 3",
    ] {
      result = run_command("find {option}")
      expect result.exit_code == 2 and result.stdout == ""
      expect result.stderr.contains(option.cut(' ').0)
    }
  })
}

// The options that the commands share

test "a report doesn't mention a spread of 15, even if it's given" with scenarios {
  set_time_limit(120s)
  with_tool(() => {
    expect run_command("pour --neck 4 --trial 8 --spread 15 --grain-mm 0.5") == printed([
      "200 grains, friction 0.50, seed 1, neck 4.00, trial 8",
      "Jammed after 4,857 steps",
      "Grains above the neck: 198",
      "Grains through: 2",
      "Touching pairs: 319",
      "Time: 0.114 s",
    ])
  })
}

test "a report gives any spread but 15 just after the grains" with scenarios {
  set_time_limit(120s)
  with_tool(() => {
    expect run_command("pour --neck 5 --grains 1 --steps 1 --spread 0") == printed([
      "1 grain, spread 0%, friction 0.50, seed 1, neck 5.00, trial 1",
      "Stopped, with no verdict, after 1 step",
      "Grains above the neck: 1",
      "Grains through: 0",
      "Touching pairs: 0",
    ])

    expect run_command("find --from 0.5 --to 0.5 --grains 30 --risk 50 --start 1 --spread 10")
      == printed([
        "30 grains, spread 10%, friction 0.50, seed 1, risk 50.00%, 5 pours to pass",
        "Neck 0.50 failed: 5 false starts",
        "No neck is safe. Try a larger --to.",
      ])
  })
}

test "a spread has to be a whole number from 0 to 40" with scenarios {
  command = each("sweep", "find", "pour --neck 3")
  with_tool(() => {
    for spread in ["41", "-1"] {
      expect run_command("{command} --spread {spread}") == refused("--spread must be 0 to 40")
    }

    for spread in ["10.5", "10%", "wide", "99999999999999999999", ""] {
      result = run_command("{command} --spread={spread}")
      expect result.exit_code == 2 and result.stdout == "" and result.stderr.contains("--spread")
    }

    expect run_command("{command} --help").stdout.contains("--spread")
  })
}

test "friction has at most two decimal places" with scenarios {
  command = each("sweep", "find", "pour --neck 3")
  with_tool(() => {
    result = run_command("{command} --friction 0.125")
    expect result.exit_code == 2 and result.stdout == "" and result.stderr.contains("--friction")
  })
}

test "each command's help lists its options in order" with scenarios {
  with_tool(() => {
    expect run_command("sweep --help") == printed([
      "usage: hourglass sweep [options]",
      "run several pours at each of a range of widths",
      "  --from N      the narrowest neck (2.00 by default)",
      "  --to N        the widest neck (6.00 by default)",
      "  --by N        the gap between widths (0.50 by default)",
      "  --trials N    how many pours to run at each width (10 by default)",
      "  --grains N    how many grains to pour (1 to 1000000000) (200 by default)",
      "  --spread N    the percent that a grain may be from the average width (0 to 40) (15 by default)",
      "  --friction N  the coefficient of friction (0.50 by default)",
      "  --seed N      chooses the grains' sizes and places (1 by default)",
      "  -h, --help",
    ])

    expect run_command("find --help") == printed([
      "usage: hourglass find [options]",
      "find the narrowest safe neck, in millimeters and seconds",
      "  --from N      the narrowest neck (2.00 by default)",
      "  --to N        the widest neck (6.00 by default)",
      "  --by N        the gap between widths (0.50 by default)",
      "  --grains N    how many grains to pour (1 to 1000000000) (200 by default)",
      "  --spread N    the percent that a grain may be from the average width (0 to 40) (15 by default)",
      "  --friction N  the coefficient of friction (0.50 by default)",
      "  --seed N      chooses the grains' sizes and places (1 by default)",
      "  --risk N      the percent chance of a jam that you can accept (5.00 by default)",
      "  --start N     a jam with fewer grains through is a false start (0 by default)",
      "  --grain-mm N  an average grain's width in millimeters (1.00 by default)",
      "  -h, --help",
    ])

    expect run_command("pour --help") == printed([
      "usage: hourglass pour [options]",
      "run one pour",
      "  --neck N      the neck's width (required)",
      "  --grains N    how many grains to pour (1 to 1000000000) (200 by default)",
      "  --spread N    the percent that a grain may be from the average width (0 to 40) (15 by default)",
      "  --friction N  the coefficient of friction (0.50 by default)",
      "  --seed N      chooses the grains' sizes and places (1 by default)",
      "  --trial N     which of the seed's pours to run (1 by default)",
      "  --steps N     stop after this many steps",
      "  --grain-mm N  an average grain's width in millimeters, to report the time",
      "  --timing      print the time per step on standard error",
      "  -h, --help",
    ])
  })
}
