#!/bin/sh
# Prints sheets at the shortest and the longest lengths. Each has to last exactly that long, keep to
# the entry limit, get the whole flock in during its last five seconds, and end with an empty one.
set -eu

# Takes the flock size, the difficulty, its entry limit and the length in seconds.
check() {
  length=$(printf '%d:%02d' $(($4 / 60)) $(($4 % 60)))
  "$PROGRAM" --birds "$1" --difficulty "$2" --length "$length" > sheet
  awk -v birds="$1" -v limit="$3" -v frames=$((25 * $4)) -f "$(dirname "$0")/check_sheet.awk" sheet ||
    { echo "the sheet is wrong for $1 birds at $2 in $length"; exit 1; }
}

check 3000 expert 25 127
check 600 easy 3 207
check 1 easy 3 5999
check 100 expert 25 5999
