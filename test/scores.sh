#!/bin/sh
# Scores five volunteers against the sheet that the built program prints for 2,000 birds.
set -eu

"$PROGRAM" --birds 2000 --difficulty expert > answers.txt
printf 'name,end\nDee,2201\nEli,1800\nFay,0\nGus,2001\nHal,2200\n' > counts.csv
"$PROGRAM" --counts counts.csv --answers answers.txt > scores
diff scores - << 'END'
Roost counting practice: scores
--birds 2000 --chimney school --difficulty expert --seed 1

True count: 2,000 swifts in 2:39

Group of 5: median 2001, 1 over (0.1%). Within 10%: 3.
  0:00-2:39  median of 5: 2001, true 2000: 1 over

1. Gus: counted 2001, 1 over (0.1%)
  0:00-2:39  counted 2001, true 2000: 1 over
  Worst: 0:00-2:39, with 900 false dives and 600 passes behind. See 0:36, 0:47, 1:50, 1:52, 2:17.

2. Eli: counted 1800, 200 under (10.0%)
  0:00-2:39  counted 1800, true 2000: 200 under
  Worst: 0:00-2:39, with 900 false dives and 600 passes behind. See 0:36, 0:47, 1:50, 1:52, 2:17.

2. Hal: counted 2200, 200 over (10.0%)
  0:00-2:39  counted 2200, true 2000: 200 over
  Worst: 0:00-2:39, with 900 false dives and 600 passes behind. See 0:36, 0:47, 1:50, 1:52, 2:17.

4. Dee: counted 2201, 201 over (10.1%)
  0:00-2:39  counted 2201, true 2000: 201 over
  Worst: 0:00-2:39, with 900 false dives and 600 passes behind. See 0:36, 0:47, 1:50, 1:52, 2:17.

5. Fay: counted 0, 2000 under (100.0%)
  0:00-2:39  counted 0, true 2000: 2000 under
  Worst: 0:00-2:39, with 900 false dives and 600 passes behind. See 0:36, 0:47, 1:50, 1:52, 2:17.
END
