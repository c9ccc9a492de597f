#!/bin/sh
# Checks the memory that the built program, $PROGRAM, takes. It's only this small because spare lists
# are left unwritten, which leans on a threshold in the runtime (src/spare.stet).
# It needs the optimized build that `stet test --thorough --scripts` makes. The quick build of a plain
# `--scripts` uses far more memory, and fails here.
set -eu

. "$(dirname "$0")/measuring"

# This takes enough steps to be measured, as does the next.
fits_under_cap pour --neck 5 --grains 10000 --steps 2000

# If the spare lists weren't padded, this would use 48 MB.
fits_under_cap pour --neck 5 --grains 100000 --steps 400
test "$used" -le 35

# README.md says about 75 bytes a grain. If the spare lists were written, this would use over 500 MB.
fits_under_cap pour --neck 5 --grains 1000000 --steps 60
test "$used" -le 90

fits_under_cap sweep --from 2 --to 2 --grains 10000 --trials 4

# A sweep drops its lists and makes them again, and the runtime then clears them.
fits_under_cap sweep --from 100000 --to 100000 --grains 20000 --trials 12
test "$used" -le 100

# Ten times the steps take no more memory, beyond a few more pages of the spare lists.
measure pour --neck 60 --grains 10000 --steps 1000
short=$used
measure pour --neck 60 --grains 10000 --steps 10000
test "$used" -le $((short + 2))

# A pour of any size up to a million fits, from a heap to a single row.
for grains in 3000 8191 30000 65536 150000 300000 600000 1000000; do
  for neck in 0.01 3000 1000000; do
    fits_under_cap pour --neck $neck --grains $grains --steps $((5000000 / grains))
  done
done

# A sweep holds only a few pours at a time, however many widths and trials it has.
fits_under_cap sweep --from 10000 --to 1000000 --by 110000 --grains 10000 --trials 2
fits_under_cap sweep --from 10000 --to 10002 --grains 10000 --trials 40

# So does `find`, whose pours move from core to core, and may be dropped partway.
fits_under_cap find --from 2 --to 2 --grains 10000
fits_under_cap find --from 10000 --to 1000000 --by 110000 --grains 10000 --risk 80
fits_under_cap find --from 10000 --to 10002 --grains 10000 --risk 10
test "$used" -le 100

# The widest spread lays its bed in narrower columns, which takes the most room at the widest neck.
fits_under_cap pour --neck 1000000 --grains 1000000 --steps 5 --spread 40
