#!/bin/sh
# Checks that sands of nearly the same spread jam about as often, in the built program, $PROGRAM.
set -eu

# Takes a sweep's options, and prints the number of jams at each of its widths.
jams() {
  timeout 300 "$PROGRAM" sweep "$@" > report
  sed -nE 's|.* ([0-9]+)/[0-9]+.*|\1|p' report | paste -sd ' '
}

is_within() { test $(($2 - $3)) -le "$1" && test $(($3 - $2)) -le "$1"; }

equal=$(jams --from 3.5 --to 3.5 --trials 1000 --spread 0)
test "$equal" -eq 640
for spread in 1 5; do
  set -- $(jams --from 3.5 --to 4 --trials 1000 --spread $spread)
  echo "spread $spread: $1 jams at 3.50, where equal grains have $equal, and $2 at 4.00"
  is_within 150 "$1" "$equal"
  test "$2" -ge 100
done

# Nowhere does one more percent of spread move the share of jams by over 15 points. Small pours are
# enough, since it's the bottom of the bed that makes the first arch.
small_pours() { jams --from 2.5 --to 3.5 --by 1 --grains 40 --trials 400 --spread "$1"; }

last=$(small_pours 0)
for spread in $(seq 40); do
  now=$(small_pours "$spread")
  echo "spread $spread: jams at 2.50 and 3.50 go from $last to $now"
  set -- $last $now
  is_within 60 "$1" "$3"
  is_within 60 "$2" "$4"
  last=$now
done
