#!/bin/sh
# Runs the built program, $PROGRAM, on a large flock, and checks every row of its answer sheet.
set -eu

"$PROGRAM" --birds 3000 --chimney mill --difficulty expert > sheet
grep -q '^True count: 3,000 swifts' sheet
awk '
  $1 ~ /^[0-9]+:[0-9][0-9]$/ {
    total += $2
    if ($2 > 25 || $5 != total || $5 + $6 != 3000) { print "wrong row: " $0; wrong = 1 }
  }
  END { exit wrong || total != 3000 }
' sheet
