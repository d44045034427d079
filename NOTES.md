# Notes

## Open questions about the spec
- **What is "a chimney"?** The spec doesn't say how a trainer gives one. It's a choice among three,
  which differ in how wide the mouth is, and so in how long a passing bird stays hidden.
- **What is "any second"?** It's read strictly, as any 25 frames in a row, and not only as the
  seconds on the clock.
- **Does the whole flock go in?** Yes. A clip runs until the last bird is inside, so the true count
  is the flock size, and the trainer should keep that from the volunteers.

## Rules that must always hold
1. No bird is lost or made up: birds in the air plus birds inside always equal the flock size.
2. A false dive or a pass behind the chimney never counts as an entry.
3. In any second, no more birds go in than the difficulty allows.
4. The answer sheet tells the truth about the frames: a bird is counted in the second in which it
   goes down the chimney, and a bird that only seemed to go in comes back into view.
5. The same options always give the same clip.
6. An answer sheet is never left beside frames that are incomplete or from another clip.
