#!/bin/sh
# Checks that the built program, $PROGRAM, gives exactly these reports. Sand is chaotic, so a change in
# how any force is rounded shows up here.
set -eu

. "$(dirname "$0")/reporting"

check_report pour --neck 3.5 --trial 2 << 'END'
200 grains, friction 0.50, seed 1, neck 3.50, trial 2
Jammed after 4,920 steps
Grains above the neck: 198
Grains through: 2
Touching pairs: 341
END

check_report pour --neck 4 --trial 7 --friction 1.25 --seed -3 << 'END'
200 grains, friction 1.25, seed -3, neck 4.00, trial 7
Jammed after 4,864 steps
Grains above the neck: 197
Grains through: 3
Touching pairs: 338
END

check_report pour --neck 0.9 --grains 17 --friction 0 << 'END'
17 grains, friction 0.00, seed 1, neck 0.90, trial 1
Jammed after 2,867 steps
Grains above the neck: 17
Grains through: 0
Touching pairs: 23
END

check_report pour --neck 1000000 --grains 300 << 'END'
300 grains, friction 0.50, seed 1, neck 1000000.00, trial 1
Drained after 178 steps
Grains above the neck: 0
Grains through: 300
Touching pairs: 74
END

check_report pour --neck 9 --grains 1500 << 'END'
1,500 grains, friction 0.50, seed 1, neck 9.00, trial 1
Drained after 29,672 steps
Grains above the neck: 0
Grains through: 1,500
Touching pairs: 1,837
END

check_report pour --neck 150 --grains 40000 --steps 2500 << 'END'
40,000 grains, friction 0.50, seed 1, neck 150.00, trial 1
Stopped, with no verdict, after 2,500 steps
Grains above the neck: 39,282
Grains through: 718
Touching pairs: 51,011
END

check_report pour --neck 20000 --grains 100000 --steps 300 << 'END'
100,000 grains, friction 0.50, seed 1, neck 20000.00, trial 1
Stopped, with no verdict, after 300 steps
Grains above the neck: 79,980
Grains through: 20,020
Touching pairs: 1,718
END

check_report pour --neck 5 --grains 1000000 --steps 60 << 'END'
1,000,000 grains, friction 0.50, seed 1, neck 5.00, trial 1
Stopped, with no verdict, after 60 steps
Grains above the neck: 1,000,000
Grains through: 0
Touching pairs: 1,936,964
END

check_report pour --neck 5 --grains 10000 --steps 5 << 'END'
10,000 grains, friction 0.50, seed 1, neck 5.00, trial 1
Stopped, with no verdict, after 5 steps
Grains above the neck: 10,000
Grains through: 0
Touching pairs: 19,483
END

check_report pour --neck 5 --grains 100000 --steps 5 << 'END'
100,000 grains, friction 0.50, seed 1, neck 5.00, trial 1
Stopped, with no verdict, after 5 steps
Grains above the neck: 100,000
Grains through: 0
Touching pairs: 196,666
END

check_report pour --neck 5 --grains 1000000 --steps 48 << 'END'
1,000,000 grains, friction 0.50, seed 1, neck 5.00, trial 1
Stopped, with no verdict, after 48 steps
Grains above the neck: 1,000,000
Grains through: 0
Touching pairs: 1,939,793
END

check_report sweep --from 2 --to 2 --grains 10000 --trials 4 << 'END'
10,000 grains, friction 0.50, seed 1, 4 pours at each width

  neck  sand through     jammed
  2.00           <1%        4/4  ####################

Even the widest neck jammed. Try a larger --to.
END

# This sand is still shifting after its first wait, so the step depends on the speed that counts as
# rest.
check_report pour --neck 0.5 --friction 0 << 'END'
200 grains, friction 0.00, seed 1, neck 0.50, trial 1
Jammed after 7,719 steps
Grains above the neck: 200
Grains through: 0
Touching pairs: 370
END

# The last grains splash back up through the neck, and aren't a jam while they're in flight.
check_report pour --neck 200 --grains 9000 --trial 2 << 'END'
9,000 grains, friction 0.50, seed 1, neck 200.00, trial 2
Drained after 17,671 steps
Grains above the neck: 0
Grains through: 9,000
Touching pairs: 13,566
END

# The spread decides the grains' sizes, and below 15 also how the first grain is laid.
check_report pour --neck 4 --trial 3 --spread 16 << 'END'
200 grains, spread 16%, friction 0.50, seed 1, neck 4.00, trial 3
Drained after 14,206 steps
Grains above the neck: 0
Grains through: 200
Touching pairs: 191
END

check_report pour --neck 4 --trial 3 --spread 0 << 'END'
200 grains, spread 0%, friction 0.50, seed 1, neck 4.00, trial 3
Drained after 12,350 steps
Grains above the neck: 0
Grains through: 200
Touching pairs: 207
END

check_report pour --neck 4 --trial 3 --spread 40 << 'END'
200 grains, spread 40%, friction 0.50, seed 1, neck 4.00, trial 3
Drained after 12,191 steps
Grains above the neck: 0
Grains through: 200
Touching pairs: 184
END

check_report pour --neck 4.5 --trial 2 --spread 14 << 'END'
200 grains, spread 14%, friction 0.50, seed 1, neck 4.50, trial 2
Drained after 9,437 steps
Grains above the neck: 0
Grains through: 200
Touching pairs: 173
END

check_report pour --neck 80 --grains 20000 --spread 40 --steps 1500 --grain-mm 0.5 << 'END'
20,000 grains, spread 40%, friction 0.50, seed 1, neck 80.00, trial 1
Stopped, with no verdict, after 1,500 steps
Grains above the neck: 19,808
Grains through: 192
Touching pairs: 26,404
Time: 0.013 s
END
