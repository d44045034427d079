# Checks every row of an answer sheet, for the scripts here and in slow/. It takes the variables
# `birds` and `limit`, which is the entry limit, and `frames` if the clip's length is known.
function wrong(why) { print FILENAME ": " why; is_wrong = 1 }

$1 ~ /^[0-9]+:[0-9][0-9]$/ {
  total += $2
  if ($2 > limit) wrong("over the entry limit: " $0)
  if ($5 != total || $5 + $6 != birds) wrong("Inside and In air don't add up: " $0)
  if (seconds < 5 && $2 + $3 + $4 > 0) wrong("a dive while the flock gathers: " $0)
  if ($2 > 0) last_entry = seconds
  seconds += 1
}

END {
  if (total != birds) wrong(total " birds went in, and not " birds)
  if (last_entry < seconds - 5) wrong("the last bird went in before the last five seconds")
  if (last_entry == seconds - 1) wrong("the final second isn't empty")
  if (frames != "" && frames != 25 * seconds) wrong(seconds " seconds, for " frames " frames")
  exit is_wrong
}
