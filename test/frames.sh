#!/bin/sh
# Checks the answer sheet against the saved pixels. In a clip of one bird, the sky has to empty for
# good in the very second that the sheet gives for the entry. The same options, run again, have to
# give the same files.
set -eu

# The header, and the rows of a tiny frame that are above the clock.
sky_bytes=$((14 + 160 * 80 * 3))

for seed in 1 2 3 4 5 6 7 8 9 10; do
  for chimney in house school mill; do
    "$PROGRAM" --birds 1 --chimney $chimney --seed $seed --size tiny --out clip > /dev/null
    frame=$(($(ls clip/frames | wc -l) - 1))
    empty=$(printf 'clip/frames/%06d.ppm' $frame)
    while cmp -s -n $sky_bytes "$empty" "$(printf 'clip/frames/%06d.ppm' $((frame - 1)))"; do
      frame=$((frame - 1))
    done

    seen=$(printf '0:%02d' $((frame / 25)))
    answer=$(awk '$1 ~ /^[0-9]+:[0-9][0-9]$/ && $2 > 0 { print $1 }' clip/answers.txt)
    if [ "$seen" != "$answer" ]; then
      echo "$chimney, seed $seed: the bird vanishes at $seen, but the sheet says $answer"
      exit 1
    fi

    rm -r clip
  done
done

"$PROGRAM" --birds 300 --difficulty expert --size tiny --out first > /dev/null
"$PROGRAM" --birds 300 --difficulty expert --size tiny --out second > /dev/null
diff -r first second
