import ./tally { Outcome }

// It takes 3 pours to pass, and a jam with fewer than 10 grains through is a false start.
fn small_search() -> NeckSearch {
  NeckSearch.new([4, 5, 6], Rule { pours_to_pass: 3, start: 10 })
}

fn NeckSearch.next_up(self, most: Int) -> Text {
  @upcoming(most).map(trial => "{trial.neck}/{trial.number}").join(" ")
}

test "trials are wanted as far as a pass, and then at the next width" {
  var search = small_search()
  expect search.next_up(4) == "6.00/1 6.00/2 6.00/3 5.00/1"
  expect search.upcoming(100).size == 9

  search.record(Trial { neck: 6, number: 2 }, :jammed(9))
  expect search.next_up(4) == "6.00/1 6.00/3 6.00/4 5.00/1"
}

test "nothing after a jam is wanted, though the trials before it still are" {
  var search = small_search()
  search.record(Trial { neck: 6, number: 2 }, :jammed(20))
  expect search.next_up(4) == "6.00/1" and search.current.outcome == :undecided

  search.record(Trial { neck: 6, number: 1 }, :jammed(30))
  expect search.next_up(4) == "" and search.current.outcome == :jammed(30)
  expect search.current.trials == 1
}

test "a width that would pass isn't safe if a wider one fails" {
  var search = small_search()
  for number in 1..=3 {
    search.record(Trial { neck: 4, number }, :drained(1.0))
    search.record(Trial { neck: 6, number }, :drained(1.0))
  }

  search.record(Trial { neck: 5, number: 1 }, :jammed(10))
  expect search.narrowest_safe() == 6 and search.next_up(4) == ""
}

// Made-up pours, of which most drain. Jams have 0 to 3 grains through.
fn scripted(script: [u8; 32], trial: Trial) -> Ending {
  draw = Int(script[(trial.neck.units / 100 * 8 + trial.number) % 32])
  if draw % 4 == 1 { :jammed(draw / 4 % 4) } else { :drained(F64(draw)) }
}

data Finding { neck: Neck, outcome: Outcome, trials: Int, total_time: F64 }

// A slow model of the search, which runs one trial after another.
fn plain_search(widths: [Neck], rule: Rule, script: [u8; 32]) -> List<Finding> {
  var findings = List<Finding>()
  for neck in reverse widths {
    var times = List<F64>(), jams = List<Int>(), outcome: Outcome = :undecided
    while outcome == :undecided {
      match scripted(script, Trial { neck, number: times.size + jams.size + 1 }) {
        :drained(time) => times.push(time)
        :jammed(through) => jams.push(through)
      }

      if times.size == rule.pours_to_pass {
        outcome = :passed
      } else if jams.first_where(through => through >= rule.start) is some(through) {
        outcome = :jammed(through)
      } else if jams.size == rule.pours_to_pass {
        outcome = :too_many_false_starts
      }
    }

    findings.push(Finding {
      neck,
      outcome,
      trials: times.size + jams.size,
      total_time: times.sum(),
    })

    if outcome != :passed { break }
  }

  findings
}

type Few = Int where 1 <= it <= 5

test "trials that end in any order give the plain search's answer" (
  script: [u8; 32],
  picks: [u8; 16],
  pours_to_pass: Few,
  start: Few,
  at_once: Few,
) {
  widths: List<Neck> = [1, 2, 3, 4]
  rule = Rule { pours_to_pass, start: start - 1 }
  var search = NeckSearch.new(widths, rule), ended = List<Trial>()
  loop {
    wanted = search.upcoming(at_once)
    if wanted.is_empty() { break }
    trial = wanted[Int(picks[ended.size % 16]) % wanted.size]
    expect not ended.has(trial)
    ended.push(trial)
    search.record(trial, scripted(script, trial))
  }

  expected = plain_search(widths, rule, script)
  found = (search.passed + [search.current]).map(tally => Finding {
    neck: tally.neck,
    outcome: tally.outcome,
    trials: tally.trials,
    total_time: tally.times.total,
  })

  expect found == expected
  expect search.narrowest_safe() == expected.last_where(each => each.outcome == :passed)?.neck
}
