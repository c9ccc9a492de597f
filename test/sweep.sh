#!/bin/sh
# Runs the default sweep through the built program, $PROGRAM.
set -eu

timeout 120 "$PROGRAM" sweep > report
cat report

# Narrow necks always jam, and wide ones never do.
grep -Eq '^ +2\.00 .* 10/10 ' report
grep -Eq '^ +6\.00 +100% +0/10$' report
grep -Eq '^The widest neck that jammed was (3\.50|4\.00|4\.50)\.' report

# The seed decides the report, and the number of cores doesn't.
small="sweep --grains 60 --from 2.5 --to 3.5 --trials 8"
"$PROGRAM" $small > all_cores
STET_CORES=1 "$PROGRAM" $small > one_core
diff all_cores one_core
"$PROGRAM" $small --seed 2 > other_seed
test "$(sed 1d all_cores)" != "$(sed 1d other_seed)"

# Friction is what lets an arch span a wide neck.
"$PROGRAM" sweep --from 3 --to 3 --trials 4 --friction 0 | grep -q '^No pour jammed'
