#!/bin/sh
# Checks that the built program, $PROGRAM, gives the reports that it gave before it was tuned. Sand is
# chaotic, so a change in how any force is rounded shows up here.
set -eu

# Takes the steps, the grains above the neck and the touching pairs, and then the options.
check() {
  expected=$1
  shift
  timeout 120 "$PROGRAM" "$@" > report
  found=$(sed -nE 's/.* after (.*) steps$/\1/p; s/^(Grains above the neck|Touching pairs): //p' report | paste -sd ' ')
  echo "$*: $found"
  test "$found" = "$expected"
}

check '4,920 198 341' pour --neck 3.5 --trial 2
check '4,864 197 338' pour --neck 4 --trial 7 --friction 1.25 --seed -3
check '2,867 17 23' pour --neck 0.9 --grains 17 --friction 0
check '178 0 74' pour --neck 1000000 --grains 300
check '29,672 0 1,837' pour --neck 9 --grains 1500
check '2,500 39,282 51,011' pour --neck 150 --grains 40000 --steps 2500
check '300 79,980 1,718' pour --neck 20000 --grains 100000 --steps 300
check '60 1,000,000 1,936,964' pour --neck 5 --grains 1000000 --steps 60

# Takes the options, and reads the whole report that's expected.
check_report() {
  echo "$*"
  timeout 120 "$PROGRAM" "$@" > report < /dev/null
  diff - report
}

check_report pour --neck 5 --grains 10000 --steps 5 << 'END'
10,000 grains, friction 0.50, seed 1, neck 5.00, trial 1
Stopped, with no verdict, after 5 steps
Grains above the neck: 10,000
Grains through: 0
Touching pairs: 19,483
END

check_report pour --neck 5 --grains 100000 --steps 5 << 'END'
100,000 grains, friction 0.50, seed 1, neck 5.00, trial 1
Stopped, with no verdict, after 5 steps
Grains above the neck: 100,000
Grains through: 0
Touching pairs: 196,666
END

check_report pour --neck 5 --grains 1000000 --steps 48 << 'END'
1,000,000 grains, friction 0.50, seed 1, neck 5.00, trial 1
Stopped, with no verdict, after 48 steps
Grains above the neck: 1,000,000
Grains through: 0
Touching pairs: 1,939,793
END

check_report sweep --from 2 --to 2 --grains 10000 --trials 4 << 'END'
10,000 grains, friction 0.50, seed 1, 4 pours at each width

  neck  sand through     jammed
  2.00           <1%        4/4  ####################

Even the widest neck jammed. Try a larger --to.
END

# This sand is still shifting after its first wait, so the step depends on the speed that counts as
# rest.
check_report pour --neck 0.5 --friction 0 << 'END'
200 grains, friction 0.00, seed 1, neck 0.50, trial 1
Jammed after 7,719 steps
Grains above the neck: 200
Grains through: 0
Touching pairs: 370
END

# The last grains splash back up through the neck, and aren't a jam while they're in flight.
check_report pour --neck 200 --grains 9000 --trial 2 << 'END'
9,000 grains, friction 0.50, seed 1, neck 200.00, trial 2
Drained after 17,671 steps
Grains above the neck: 0
Grains through: 9,000
Touching pairs: 13,566
END

# Spreads of 0, and from 15 up, give the reports that they gave before 1 to 14 had a random first place.
check_report pour --neck 4 --trial 3 --spread 16 << 'END'
200 grains, spread 16%, friction 0.50, seed 1, neck 4.00, trial 3
Drained after 14,206 steps
Grains above the neck: 0
Grains through: 200
Touching pairs: 191
END

check '12,350 0 207' pour --neck 4 --trial 3 --spread 0
check '12,191 0 184' pour --neck 4 --trial 3 --spread 40
