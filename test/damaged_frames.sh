#!/bin/sh
# Removes or changes a frame of a long clip while the rest are being saved. The run has to exit with
# 1, name the frame and leave no answers. The very last frame can't be caught reliably from outside,
# so src/command/damage.tests removes that one.
set -eu

last=clip/frames/004224.ppm

empty() { : > "$1"; }

# This keeps the frame's size, so it waits for the disk's clock to move on.
overwrite() { sleep 0.05; cat clip/frames/000000.ppm > "$1"; }

for case in rm:000100.ppm rm:002500.ppm empty:000050.ppm overwrite:000009.ppm; do
  damage=${case%:*}
  name=${case#*:}

  # On a busy machine the run may get to its last frame first, which shows nothing. Try again then.
  for try in 1 2 3; do
    rm -rf clip message
    "$PROGRAM" --birds 600 --size tiny --out clip > /dev/null 2> message &
    until [ -e clip/frames/$name ] || [ -s message ] || [ -e clip/answers.txt ]; do sleep 0.01; done
    $damage clip/frames/$name
    if [ -e $last ]; then was_in_time=no; else was_in_time=yes; fi
    code=0
    wait $! || code=$?
    if [ $was_in_time = yes ]; then break; fi
  done

  if [ $code -ne 1 ] || ! grep -q $name message || [ "$(ls clip)" != frames ]; then
    echo "after $damage $name, try $try exited with $code and left:" $(ls clip)
    cat message
    exit 1
  fi
done
