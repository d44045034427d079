# Notes

## Rules that must always hold
1. No bird is lost or made up: birds in the air plus birds inside always equal the flock size.
2. A false dive or a pass behind the chimney never counts as an entry.
3. In any second, no more birds go in than the difficulty allows. A second is any 25 frames in a row,
   and not only one on the clock.
4. The answer sheet tells the truth about the frames: a bird is counted in the second in which it
   goes down the chimney, and a bird that only seemed to go in comes back into view.
5. The same options always give the same clip.
6. An answer sheet is never left beside frames that are from another clip, or that have one missing,
   emptied, overwritten or replaced, whichever one it is. README.md gives the limit of that check.
7. These are refused before anything is flown or saved: a flock of more than 10,000, a `--length` that's
   too short for the flock under rule 3, and a `--length` whose frames need more than the disk's free
   space, if that can be learned.
8. A clip that's made with `--length` lasts exactly that long. Its whole flock goes in, and at most two
   birds do so during any frame.
9. Every volunteer is listed exactly once, and nothing in their score but the rank depends on anyone
   else.
10. A volunteer's stretches cover each second exactly once. Their true counts add up to the flock size,
    with no false dive or pass among them, and their errors add up to the total's error.
11. Nobody is scored against a sheet that's cut short or doesn't add up.
12. Scoring flies nothing and saves nothing. If it fails, it prints no scores.
13. No volunteer's name is printed with a control character in it, other than a tab: U+0000 to U+001F,
    or U+007F to U+009F. Its row is refused, and the message leaves the name out.

## Other rules

### The clip
- The rates of false dives and passes are for the whole clip, and are rounded up. So every clip has both,
  though a burst may have none.
- Without `--length`, the last bird may fly alone for as long as its false dives and passes take. With it,
  those near the end come sooner, or entries later, so that their birds are back in time to go in.
- With `--length`, a burst that's pressed past the entry limit runs on into the next lull, and a clip
  that's too short for lulls is still made. In a full one, each second's entries come within 15 frames.
- Part of the funnel is outside the picture, and more of a large one. Those birds are still in the air.
- `--size` changes nothing but the pixels.

### The answers
- A bird counts in the first frame in which its body is below the rim. A false dive or a pass is
  listed in the second in which it reaches the rim.
- A moment is one second on the clock. It scores 4 for each pass, 3 for each false dive, 1 for each
  entry, and 1 more for each bunched entry. The five highest are listed, and a tie goes to the earlier.
  A second with no pass, false dive or bunched entry is never listed, so a very small flock may have fewer.
- The chart in answers.svg stacks the false dives and passes on the entries. It says what the bars, the
  true entries under them and each minute's dashed line stand for. However busy the clip is, no text is
  cut off, or overlaps a bar, a moment's badge or other text.

### Saving
- Saving a clip doesn't print its count, in case volunteers are watching.
- The free space is looked at once, after the folder is found to be empty. A refusal gives it rounded
  down to a tenth of a GB, and leaves the folder there, empty, even if it was new. Only the frames' bytes
  are counted, so a clip that barely fits can still fill the disk.
- A run follows its folder if that's renamed. If it fails or is stopped, it leaves the frames that it had
  saved.
- A frame counts as changed if its modification time is, even with the same pixels. So does a file
  that's named as a frame past the clip's last. Other files in `frames` are passed over.

### Scoring
- A clip option is refused beside `--counts` and `--answers` even if it's given its default value.
- The sheet is read before the counts, so if both are bad, it's the sheet that's named.
- A sheet's totals are its `--birds`, any `--length`, and its true count, length, busiest second, false
  dives and passes. Each has to agree with the table, and so do the birds that reached the rim and went
  in at each confusing moment. The entry limit, the `#` bars and the choice of moments are taken as they are.
- A sheet is UTF-8, and still serves with CRLF, a byte-order mark, other spacing, or no line break at its
  end. So does one whose `--birds` or `--length` is outside the option's range.
- 99:59 is the latest time in the counts. In a longer clip, the last stretch runs on to the end.
- In the counts, spaces are dropped around a cell's text and around its quotes, in the heading too. A tab,
  a no-break space or any other of Unicode's is a space, and a line break isn't. Those in the middle of a
  name stay as typed.
- A reading may have leading zeros. Names that differ only in letter case are different volunteers.
- A name with a line break is refused for that, even if it has another control character too.
- Line numbers are the file's own, counting empty rows. A bad row that spans lines is given by its first.
- The false dives and passes in a "Worst" line have thousands commas, as in the sheet's totals.
- A percentage is rounded to the nearest tenth, with halves up, so a total that's off by less than 0.05%
  shows "(0.0%)".
