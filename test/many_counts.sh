#!/bin/sh
# Scores a made-up sheet of two hours against the most columns that the counts can have, and then
# against 100,000 volunteers. Everyone has to be listed once, with errors that add up.
set -eu

awk 'BEGIN {
  print "Roost counting practice: answer sheet"
  print "--birds 7200 --chimney mill --difficulty easy --seed 1\n"
  print "True count: 7,200 swifts in 120:00"
  print "Busiest second: 1 in (limit 3). Not counted: 7,200 false dives and 0 passes behind.\n"
  print "Most confusing moments\n"
  print "Second by second. Inside and In air are as of the second\047s end."
  print "  Time  Entries  False dives  Passes   Inside   In air"
  for (s = 0; s < 7200; s++) printf "%d:%02d 1 1 0 %d %d #\n", s / 60, s % 60, s + 1, 7199 - s
}' > answers.txt

check() {
  awk -v volunteers="$1" -v columns="$2" 'BEGIN {
    printf "name"
    for (c = 1; c <= columns; c++) printf ",%d:%02d", c / 60, c % 60
    print ",end"
    for (v = 0; v < volunteers; v++) {
      printf "v%d", v
      for (c = 1; c <= columns; c++) printf ",%s", (c + v) % 7 ? int(c * (v % 10) / 4) : ""
      print "," 99999 - v % 80000
    }
  }' > counts.csv

  "$PROGRAM" --counts counts.csv --answers answers.txt > scores
  awk -v volunteers="$1" '
    function finish() { if (listed && (counted != total || truth != 7200)) wrong = 1 }
    /^[0-9]+\. / { finish(); listed += 1; if (seen[$2]++) wrong = 1; total = $4 + 0; counted = truth = 0 }
    $2 == "counted" { counted += $3; truth += $5 }
    END { finish(); exit wrong || listed != volunteers }
  ' scores
}

check 100 5999
check 100000 2
