#!/bin/sh
# Saves a clip of the largest flock, and checks that it's whole. That takes minutes and nearly 1 GB
# of disk, so run it by hand: PROGRAM=tmp/main slow/largest_flock.sh
set -eu

clip=$(mktemp -d)
trap 'rm -r "$clip"' EXIT

"$PROGRAM" --birds 10000 --difficulty expert --size tiny --out "$clip"
grep -q '^True count: 10,000 swifts' "$clip/answers.txt"
grep -q '>True count: 10,000 swifts' "$clip/answers.svg"
awk -v frames="$(ls "$clip/frames" | wc -l)" '
  $1 ~ /^[0-9]+:[0-9][0-9]$/ {
    seconds += 1
    total += $2
    if ($2 > 25 || $5 != total || $5 + $6 != 10000) { print "wrong row: " $0; wrong = 1 }
  }
  END { exit wrong || total != 10000 || frames != 25 * seconds }
' "$clip/answers.txt"
