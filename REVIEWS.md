# Reviews

## 2027-01-08, at 4e74445

No bug found.

### Tried
- **Lengths:** 1,760 runs at every difficulty and chimney, with flocks of 1 to 40, flocks at and just past
  what a length holds, and lengths from 0:20 to 99:59 or none. Each sheet had the right length, count,
  limit and feints, and its last bird in the last five seconds, and scoring accepted it. Each refusal gave
  the right shortest length. The sheet for 10,000 at expert in 99:59 took 7m19s, with other runs beside it.
- **Frames:** the birds dive as fast with `--length` as without. In the fullest 0:20 clip the final second
  is empty, and answers.svg is legible in a browser. Four clips without `--length` are byte for byte
  those of the build before that option, on one core as on four.
- **Scoring:** 500 random sessions matched a model written from the ticket. Also odd names, quotes, line
  ends and encodings, swapped files, a sheet that's doubled, cut short or edited, pipes, links and a full
  standard output.
- **Saving:** a link, a nested folder, a second run into the same folder, and a run that's stopped, loses
  a frame or has its folder renamed.

### For the owner to decide
1. **Should a clip that's nearly full have its birds go in by volleys?** With
   `--birds 1325 --difficulty expert --length 1:00`, 11 birds go in during the very same frame, once in
   every second. That's 583 of the flock. With `--birds 795 --difficulty hard`, it's 6 at a time. At 95% of
   those flocks, or without `--length`, I saw at most 4. The sheet is right and the limit holds, but the
   volley is drawn as one dark bar that nobody could count: see frame 281 of `--birds 325 --chimney house
   --difficulty expert --seed -999999999999999999 --length 0:20`. A trainer can get there by taking the
   length that a refusal offers. The open question in NOTES.md says that these birds go in "steadily",
   which is only so from second to second.
2. **Should a frame that's overwritten during a run be noticed?** Only the frames' names are checked.
   While `--birds 600 --length 2:00 --size tiny --out clip` ran, I emptied frame 50. In another run I copied
   another clip's frames 0 to 9 over its own. Both exited with 0 and saved the answers, though rule 6 in
   NOTES.md says that a sheet is never left beside another clip's frames. It takes another program
   writing in the folder, since a second run of this one is refused.
