#!/bin/sh
# --size has to give frames of the size in README.md, and change nothing else. The two largest sizes
# would take gigabytes, so src/camera.tests draws a frame of each.
set -eu

"$PROGRAM" --birds 3 --difficulty expert --size tiny --out tiny > /dev/null

# Takes the width, the height, and the options that should give them.
check_size() {
  header=$(printf 'P6\n%d %d\n255' "$1" "$2")
  bytes=$((${#header} + 1 + 3 * $1 * $2))
  shift 2
  "$PROGRAM" --birds 3 --difficulty expert "$@" --out clip > /dev/null
  frame=clip/frames/000000.ppm
  if [ "$(head -n 3 $frame)" != "$header" ] || [ "$(wc -c < $frame)" -ne $bytes ]; then
    echo "the frames are the wrong size for: $*"
    exit 1
  fi

  [ "$(ls clip/frames)" = "$(ls tiny/frames)" ]
  cmp clip/answers.txt tiny/answers.txt
  cmp clip/answers.svg tiny/answers.svg
  rm -r clip
}

check_size 160 90 --size tiny
check_size 640 360
check_size 960 540 --size medium
