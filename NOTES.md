# Notes

## Open questions about the spec
- **What is "a chimney"?** The spec doesn't say how a trainer gives one. It's a choice among three,
  which differ in how wide the mouth is, and so in how long a passing bird stays hidden.
- **What is "any second"?** It's read strictly, as any 25 frames in a row, and not only as the
  seconds on the clock.
- **Does the whole flock go in?** Yes. A clip runs until the last bird is inside, so the true count
  is the flock size, and the trainer should keep that from the volunteers.
- **Is there a largest flock?** The spec gives none, so none is refused. Time grows with the square
  of the flock, and billions of birds run out of memory. A limit would turn a slip of the finger into
  a plain message. If flocks over 10,000 are wanted, the printed sheet could be made much faster by
  not flying the circling birds, though it would then no longer come from the same code as the clip.
- **May the last bird fly alone for long?** It may: it makes whatever feints are left, one at a time.
  That can take eight seconds or so, most often at `expert`. Moving them earlier would end a clip
  sooner, but would also teach volunteers that the last dives are always real.

## Rules that must always hold
1. No bird is lost or made up: birds in the air plus birds inside always equal the flock size.
2. A false dive or a pass behind the chimney never counts as an entry.
3. In any second, no more birds go in than the difficulty allows.
4. The answer sheet tells the truth about the frames: a bird is counted in the second in which it
   goes down the chimney, and a bird that only seemed to go in comes back into view.
5. The same options always give the same clip.
6. An answer sheet is never left beside frames that are incomplete or from another clip.

## Other rules
- A bird counts in the first frame in which its body is below the rim. A false dive or a pass is
  listed in the second in which it reaches the rim.
- The flock has five seconds to gather before the first dive. A clip ends on a whole second, after
  at least one of empty sky.
- A clip's false dives and passes are README.md's rates for the whole flock, each rounded up. So
  every clip has both, though a small burst may have neither.
- A moment is one second on the clock. It scores 4 for each pass, 3 for each false dive, 1 for each
  entry, and 1 more for each bunched entry, which is one within a frame of another. A tie goes to the
  earlier second. A second with no pass, false dive or bunched entry is never listed, so a very
  small flock may have fewer than five moments.
- Part of the funnel is outside the picture, and more of a large one. Those birds are still in the air.
- `--size` changes nothing but the pixels.
- Saving a clip doesn't print its count, in case volunteers are watching.
- A run that fails or is stopped leaves the frames that it had saved. The folder has to be emptied
  before it's used again.
- A run follows its folder if that's renamed. If a frame that it saved is moved or removed, it fails
  and saves no answers. It looks for that once, just before it saves them.
