#!/bin/sh
# Saves a clip of the largest flock, and checks that it's whole. That takes minutes and nearly 1 GB
# of disk, so run it by hand: PROGRAM=tmp/main slow/largest_flock.sh
set -eu

clip=$(mktemp -d)
trap 'rm -r "$clip"' EXIT

"$PROGRAM" --birds 10000 --difficulty expert --size tiny --out "$clip"
grep -q '^True count: 10,000 swifts' "$clip/answers.txt"
grep -q '>True count: 10,000 swifts' "$clip/answers.svg"
awk -v birds=10000 -v limit=25 -v frames="$(ls "$clip/frames" | wc -l)" \
  -f "$(dirname "$0")/../test/check_sheet.awk" "$clip/answers.txt"
