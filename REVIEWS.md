# Reviews

## 2027-01-08, at 4e74445

No bug found.

### Tried
- **Lengths:** 1,760 runs at every difficulty and chimney, with flocks of 1 to 40, flocks at and just past
  what a length holds, and lengths from 0:20 to 99:59 or none. Each sheet had the right length, count,
  limit and feints, and its last bird in the last five seconds, and scoring accepted it. Each refusal gave
  the right shortest length. The sheet for 10,000 at expert in 99:59 took 7m19s, with other runs beside it.
- **Frames:** the birds dive as fast with `--length` as without. In the fullest 0:20 clip the final second
  is empty, and answers.svg is legible in a browser. Four clips without `--length` are byte for byte
  those of the build before that option, on one core as on four.
- **Scoring:** 500 random sessions matched a model written from the ticket. Also odd names, quotes, line
  ends and encodings, swapped files, a sheet that's doubled, cut short or edited, pipes, links and a full
  standard output.
- **Saving:** a link, a nested folder, a second run into the same folder, and a run that's stopped, loses
  a frame or has its folder renamed.

### For the owner to decide
1. **Should a clip that's nearly full have its birds go in by volleys?** With
   `--birds 1325 --difficulty expert --length 1:00`, 11 birds go in during the very same frame, once in
   every second. That's 583 of the flock. With `--birds 795 --difficulty hard`, it's 6 at a time. At 95% of
   those flocks, or without `--length`, I saw at most 4. The sheet is right and the limit holds, but the
   volley is drawn as one dark bar that nobody could count: see frame 281 of `--birds 325 --chimney house
   --difficulty expert --seed -999999999999999999 --length 0:20`. A trainer can get there by taking the
   length that a refusal offers. The open question in NOTES.md says that these birds go in "steadily",
   which is only so from second to second.
2. **Should a frame that's overwritten during a run be noticed?** Only the frames' names are checked.
   While `--birds 600 --length 2:00 --size tiny --out clip` ran, I emptied frame 50. In another run I copied
   another clip's frames 0 to 9 over its own. Both exited with 0 and saved the answers, though rule 6 in
   NOTES.md says that a sheet is never left beside another clip's frames. It takes another program
   writing in the folder, since a second run of this one is refused.

## 2027-01-08, at d396e60

One small bug, which refuses a file and gives no wrong answer. This review looked where the one above
didn't.

### Bug
1. **A no-break space beside a quoted cell is refused.**
   - **Input:** `printf 'name,end\n"Ann"\302\240,204\n' > counts.csv`, scored against the sheet for
     `--birds 200 --difficulty hard`.
   - **Right answer:** "1. Ann: counted 204, 4 over (2.0%)". NOTES.md says that a tab or a no-break space
     around a cell's text is a space, and a space or a tab in that place gives this score. So does a
     no-break space inside the quotes, or around a cell that has none.
   - **What it did:** it exited with 1, and said "line 2: there's text after a cell's closing quote". With
     the no-break space before the opening quote, it said "line 2: an unquoted cell contains a quote". I'd
     only expect this in a file that was typed or pasted together, and not in one from a spreadsheet.

### Tried
- **Routes:** 189,270 dives, in 10,521 flights of 1 to 10,000 birds. Each entry ended in the flue, no false
  dive sank below the rim, and each pass was hidden behind the stack and came back into the picture.
- **Pixels:** in 66 one-bird clips, over all five sizes, the bird vanished when the sheet says. I also
  looked at frames of 10,000 birds at expert and at easy.
- **The longest clips, saved at `tiny`:** 3 birds in 99:59, and 10,000 at easy, which last 121:54. Both
  could be scored. In the second, the clock in the pixels was right at both ends of every second.
- **Moments:** on 450 sheets, their choice, order, ties and bunched entries matched a model written from
  NOTES.md.
- **answers.svg:** I measured the text of 453 of them in Chromium, with a font of Arial's widths. None was
  cut off, or overlapped a bar, a badge or other text.
- **The command:** seeds at the ends of 64 bits, repeated and misspelled options, and 32 odd paths for
  `--out`, such as ones with a line break, `..` or bytes that aren't UTF-8. Runs that hit a limit on open
  files or on a file's size exited with 1 and left no answers.
- **The counts:** a byte-order mark in odd places, other separators, names that look like a heading, a
  quote left open above 500,000 rows, and a name of 20 MB.

### For the owner to decide
The two questions above are still open.

3. **Should a slip in `--length` be able to fill the disk?** The flock's limit was set to stop that, but
   now a small flock can do it. `--birds 3 --length 99:59 --size tiny --out clip` saved 149,975 frames
   with no word of their size. At the default size they'd take 104 GB, and `60:00` typed for sixty seconds
   would take 62 GB. README.md does give the size of a minute.
4. **Should control characters in a volunteer's name be refused?** They're printed as they are. The row
   from `printf '\033[2JAnn,3\n'` puts a terminal's code for clearing the screen among the scores. That
   matters only if volunteers fill in the file themselves.
