#!/bin/sh
# Runs `find` through the built program, $PROGRAM.
set -eu

. "$(dirname "$0")/reporting"

check_report find --to 5 << 'END'
200 grains, friction 0.50, seed 1, risk 5.00%, 59 pours to pass
Neck 5.00 passed: 0.247 to 0.305 s, mean 0.282, 0 false starts
Neck 4.50 passed: 0.299 to 0.370 s, mean 0.333, 0 false starts
Neck 4.00 failed: trial 8 jammed with 2 grains through
The narrowest safe neck is 4.50, or 4.50 mm.
END

check_report find --from 3 --to 4.25 --by 0.25 --grains 80 --risk 10 --start 30 --grain-mm 0.35 << 'END'
80 grains, friction 0.50, seed 1, risk 10.00%, 29 pours to pass
Neck 4.25 passed: 0.090 to 0.120 s, mean 0.099, 1 false start
Neck 4.00 passed: 0.096 to 0.126 s, mean 0.110, 5 false starts
Neck 3.75 passed: 0.100 to 0.165 s, mean 0.124, 23 false starts
Neck 3.50 failed: trial 23 jammed with 30 grains through
The narrowest safe neck is 3.75, or 1.32 mm.
END

check_report find --from 7.25 --to 9 --by 1 --grains 1000 --friction 0.3 --risk 95 --grain-mm 12.5 << 'END'
1,000 grains, friction 0.30, seed 1, risk 95.00%, 1 pour to pass
Neck 8.25 passed: 1.537 to 1.537 s, mean 1.537, 0 false starts
Neck 7.25 passed: 1.915 to 1.915 s, mean 1.915, 0 false starts
The narrowest safe neck is 7.25, or 90.63 mm. Try a smaller --from.
END

check_report find --from 3 --to 5 --risk 20 --spread 15 << 'END'
200 grains, friction 0.50, seed 1, risk 20.00%, 14 pours to pass
Neck 5.00 passed: 0.253 to 0.298 s, mean 0.280, 0 false starts
Neck 4.50 passed: 0.299 to 0.358 s, mean 0.331, 0 false starts
Neck 4.00 failed: trial 8 jammed with 2 grains through
The narrowest safe neck is 4.50, or 4.50 mm.
END

# A neck of 5.60 jams 27 of these pours in 200, though 5.20 and 6.00 pass. So there's a warning.
check_report find --spread 0 --friction 1 --from 4.4 --to 6 --by 0.8 --risk 10 << 'END'
200 grains, spread 0%, friction 1.00, seed 1, risk 10.00%, 29 pours to pass
Neck 6.00 passed: 0.209 to 0.247 s, mean 0.230, 0 false starts
Neck 5.20 passed: 0.256 to 0.317 s, mean 0.291, 0 false starts
Neck 4.40 passed: 0.342 to 0.451 s, mean 0.377, 0 false starts
The narrowest safe neck is 4.40, or 4.40 mm. Try a smaller --from.
Nearly equal grains can jam at a wider neck, so trust only the widths that passed.
END

check_report find --spread 0 --friction 1 --from 4 --to 6 --by 1 --risk 20 << 'END'
200 grains, spread 0%, friction 1.00, seed 1, risk 20.00%, 14 pours to pass
Neck 6.00 passed: 0.209 to 0.247 s, mean 0.232, 0 false starts
Neck 5.00 failed: trial 11 jammed with 7 grains through
The narrowest safe neck is 6.00, or 6.00 mm.
Nearly equal grains can jam at a wider neck, so trust only the widths that passed.
END

check_report find --from 3 --to 5 --grains 60 --risk 25 --start 10 --spread 5 --grain-mm 0.33 << 'END'
60 grains, spread 5%, friction 0.50, seed 1, risk 25.00%, 11 pours to pass
Neck 5.00 passed: 0.053 to 0.067 s, mean 0.059, 0 false starts
Neck 4.50 passed: 0.064 to 0.078 s, mean 0.069, 0 false starts
Neck 4.00 passed: 0.071 to 0.088 s, mean 0.078, 0 false starts
Neck 3.50 passed: 0.090 to 0.138 s, mean 0.104, 7 false starts
Neck 3.00 failed: 11 false starts
The narrowest safe neck is 3.50, or 1.16 mm.
Nearly equal grains can jam at a wider neck, so trust only the widths that passed.
END

# These are on either side of where the warning stops, and of where the way of laying changes.
check_report find --from 10000 --to 10000 --grains 1 --risk 50 --grain-mm 0.25 --spread 9 << 'END'
1 grain, spread 9%, friction 0.50, seed 1, risk 50.00%, 5 pours to pass
Neck 10000.00 passed: 0.005 to 0.005 s, mean 0.005, 0 false starts
The narrowest safe neck is 10000.00, or 2500.00 mm. Try a smaller --from.
Nearly equal grains can jam at a wider neck, so trust only the widths that passed.
END

check_report find --from 10000 --to 10000 --grains 1 --risk 50 --grain-mm 0.25 --spread 10 << 'END'
1 grain, spread 10%, friction 0.50, seed 1, risk 50.00%, 5 pours to pass
Neck 10000.00 passed: 0.005 to 0.005 s, mean 0.005, 0 false starts
The narrowest safe neck is 10000.00, or 2500.00 mm. Try a smaller --from.
END

check_report find --from 10000 --to 10000 --grains 1 --risk 50 --grain-mm 0.25 --spread 14 << 'END'
1 grain, spread 14%, friction 0.50, seed 1, risk 50.00%, 5 pours to pass
Neck 10000.00 passed: 0.005 to 0.005 s, mean 0.005, 0 false starts
The narrowest safe neck is 10000.00, or 2500.00 mm. Try a smaller --from.
END

check_report find --from 10000 --to 10000 --grains 1 --risk 50 --grain-mm 0.25 --spread 15 << 'END'
1 grain, friction 0.50, seed 1, risk 50.00%, 5 pours to pass
Neck 10000.00 passed: 0.006 to 0.007 s, mean 0.007, 0 false starts
The narrowest safe neck is 10000.00, or 2500.00 mm. Try a smaller --from.
END

check_report find --from 0.5 --to 0.5 --grains 30 --spread 9 << 'END'
30 grains, spread 9%, friction 0.50, seed 1, risk 5.00%, 59 pours to pass
Neck 0.50 failed: trial 1 jammed with 0 grains through
No neck is safe. Try a larger --to.
END

# The report is the same on any number of cores.
sand="--grains 80 --seed 2 --grain-mm 1000"
small="find --from 3 --to 4 --by 0.25 --risk 30 --start 15 $sand"
"$PROGRAM" $small > all_cores
cat all_cores
for cores in 1 2 3; do STET_CORES=$cores "$PROGRAM" $small | diff all_cores -; done

# Each width's line is what its trials come to under `pour`. The mean is left out, since the times
# that `pour` prints are rounded.
line_from_pours() {
  for trial in $(seq 17); do "$PROGRAM" pour --neck "$1" --trial "$trial" $sand; done | awk -v neck="$1" '
    function finish(finding) { print "Neck " neck " " finding; exit }
    function counted(count, noun) { return count + 0 " " noun (count == 1 ? "" : "s") }
    /^(Jammed|Drained)/ { trial++; jammed = $1 == "Jammed" }
    /^Grains through:/ { through = $3 }
    /^Time:/ && jammed {
      if (through >= 15) finish("failed: trial " trial " jammed with " through " grains through")
      if (++false_starts == 9) finish("failed: 9 false starts")
    }
    /^Time:/ && !jammed {
      if (!drained++ || $2 < shortest) shortest = $2
      if ($2 > longest) longest = $2
      if (drained == 9) finish("passed: " shortest " to " longest " s, " counted(false_starts, "false start"))
    }'
}

grep -q 'passed: .* [1-9] false starts$' all_cores
grep -q 'failed: trial' all_cores
for neck in $(awk '/^Neck/ { print $2 }' all_cores); do line_from_pours "$neck"; done > from_pours
sed -n '/^Neck/ { s/ mean [0-9.]*,//; p; }' all_cores | diff from_pours -

# A width that has failed isn't waited for. Trial 1 jams within seconds, and each of the next three
# would run for minutes.
export STET_CORES=4
check_report find --from 4.75 --to 4.75 --grains 10000 --seed 6 << 'END'
10,000 grains, friction 0.50, seed 6, risk 5.00%, 59 pours to pass
Neck 4.75 failed: trial 1 jammed with 4 grains through
No neck is safe. Try a larger --to.
END
