#!/bin/sh
# Runs the built program, $PROGRAM, on a large flock, and checks every row of its answer sheet.
set -eu

"$PROGRAM" --birds 3000 --chimney mill --difficulty expert > sheet
grep -q '^True count: 3,000 swifts' sheet
awk -v birds=3000 -v limit=25 -f "$(dirname "$0")/check_sheet.awk" sheet
