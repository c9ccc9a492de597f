#!/bin/sh
# Runs the default sweep through the built program, $PROGRAM.
set -eu

. "$(dirname "$0")/reporting"

timeout 120 "$PROGRAM" sweep > report
cat report

# Narrow necks always jam, and wide ones never do.
grep -Eq '^ +2\.00 .* 10/10 ' report
grep -Eq '^ +6\.00 +100% +0/10$' report
grep -Eq '^The widest neck that jammed was (3\.50|4\.00|4\.50)\.' report

# The seed decides the report, and the number of cores doesn't.
small="sweep --grains 60 --from 2.5 --to 3.5 --trials 8"
"$PROGRAM" $small > all_cores
STET_CORES=1 "$PROGRAM" $small > one_core
diff all_cores one_core
"$PROGRAM" $small --seed 2 > other_seed
test "$(sed 1d all_cores)" != "$(sed 1d other_seed)"

# With more trials than shares of the work, a row is still the sum of the pours that run alone.
for trial in $(seq 70); do "$PROGRAM" pour --neck 3 --trial "$trial"; done > pours
jams=$(grep -c '^Jammed' pours)
through=$(awk '/^Grains through:/ { sum += $3 } END { print int(100 * sum / (70 * 200)) }' pours)
"$PROGRAM" sweep --from 3 --to 3 --trials 70 | grep -E "^ +3\.00 +$through% +$jams/70 "

# Friction is what lets an arch span a wide neck.
"$PROGRAM" sweep --from 3 --to 3 --trials 4 --friction 0 | grep -q '^No pour jammed'

check_report sweep --from 0.5 --to 12.5 --by 12 --spread 10 << 'END'
200 grains, spread 10%, friction 0.50, seed 1, 10 pours at each width

  neck  sand through     jammed
  0.50            0%      10/10  ####################
 12.50          100%       0/10

The widest neck that jammed was 0.50. From 12.50 up, every pour drained.
END

# A wider neck can jam though a narrower one didn't.
check_report sweep --from 3 --to 5 --trials 3 --grains 60 --friction 0.8 --seed -10 << 'END'
60 grains, friction 0.80, seed -10, 3 pours at each width

  neck  sand through     jammed
  3.00            7%        3/3  ####################
  3.50           35%        2/3  ##############
  4.00          100%        0/3
  4.50           68%        1/3  #######
  5.00          100%        0/3

The widest neck that jammed was 4.50. From 5.00 up, every pour drained.
END

# Trials of equal grains aren't one pour over and over, so at some width only some of them jam.
"$PROGRAM" sweep --from 3.5 --to 3.5 --trials 40 --spread 0 | grep -E ' ([1-9]|[1-3][0-9])/40 '
