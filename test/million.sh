#!/bin/sh
# Steps a million grains through the built program, $PROGRAM. The limits on time are several times
# what's needed, since the machine may be busy.
set -eu

# Prints the nanoseconds per grain in a step, and leaves the report in the file `report`. It uses one
# core, since a larger pour can use more of them, which would hide a step that grew too fast.
step_cost() {
  STET_CORES=1 timeout 120 "$PROGRAM" pour --neck "$1" --grains "$2" --steps "$3" \
    --spread "${4:-15}" --timing > report 2> timing
  sed -E 's/.* ([0-9]+) ns per grain$/\1/' timing
}

small=$(step_cost 5 10000 1000)
large=$(step_cost 5 1000000 48)
echo "ns per grain: $small for 10,000 grains, and $large for a million"
cat report
grep -q 'after 48 steps$' report

# All cores give the same report as one.
timeout 120 "$PROGRAM" pour --neck 5 --grains 1000000 --steps 48 | cmp - report

# The steps had real work to do, with nearly two contacts for each grain.
test "$(sed -n 's/^Touching pairs: //p' report | tr -d ,)" -gt 1800000

# If a step took time n^1.5, each grain would cost ten times as much.
test "$large" -lt $((6 * small))

# The widest neck spreads the sand in one long row, which the hash has to cope with too.
flat=$(step_cost 1000000 1000000 12)
echo "ns per grain: $flat for a million in a row"
test "$flat" -lt $((6 * small))

# It also has to cope with a bed that is far wider than it is deep, but still has dozens of rows.
shallow=$(step_cost 30000 1000000 24)
echo "ns per grain: $shallow for a million in a shallow bed"
test "$shallow" -lt $((6 * small))

# Nor does the spread of sizes change the cost much.
for spread in 0 40; do
  cost=$(step_cost 5 1000000 24 $spread)
  echo "ns per grain: $cost for a million at a spread of $spread"
  test "$cost" -lt $((6 * small))
done
