#!/bin/sh
# Checks that a report of a million widths would fit under the 1 GB cap, in the built program,
# $PROGRAM. Like memory.sh, it needs the optimized build.
set -eu

. "$(dirname "$0")/measuring"

# These are the pours that take the most room.
fits_under_cap find --from 1000000 --to 1000000 --grains 10000 --risk 50 --spread 40
pours=$((reserved - runtime))

# A million widths of such pours would take days. So these have one grain, and their report has to fit
# on top of that memory. A sweep's report is smaller.
measure find --from 2 --to 10001.99 --by 0.01 --grains 1 --risk 95
test "$(grep -c '^Neck .* passed' report)" -eq 1000000
test $((pours + reserved - runtime)) -le 750
