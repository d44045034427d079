// Fits a script to a clip of a given length. Its bursts and lulls are drawn out or pressed
// together, and then moves are shifted as they have to be for the Roost to allow each one on time.
import random { Rng }
import ./difficulty { Difficulty }
import ./length { Length }
import ./roost { FlockSize, Move }
import ./script { Cue, gathering_seconds }
import ./timing { approach_frames, frames_per_second, recovery_frames }

const first_start = gathering_seconds * frames_per_second

// A feint keeps a bird out of the funnel for this long.
const feint_frames = approach_frames + recovery_frames

// The script is written in finer steps than frames. Otherwise, moves that shared a frame would
// still set off together, however far it was drawn out.
const ticks_per_second = 1000

// A move, and the frame in which a bird sets off on it.
data Start { frame: Int, move: Move }

// Returns the seconds that a flock needs, if it goes in at the entry limit as soon as it has
// gathered. The last of them is empty sky.
pub fn shortest(flock_size: FlockSize, difficulty: Difficulty) -> Int {
  (earliest_entry(flock_size - 1, difficulty) + approach_frames) / frames_per_second + 2
}

// The first frame in which a bird could set off to go in, after this many others.
fn earliest_entry(earlier: Int, difficulty: Difficulty) -> Int {
  first_start + earlier / difficulty.entry_limit * frames_per_second
}

// The last frame in which a bird can set off to go in, and leave the final second empty.
fn last_start(length: Length) -> Int { length.frames() - frames_per_second - 1 - approach_frames }

// Returns the flock's script, timed to fill the length.
pub fn write(
  flock_size: FlockSize,
  difficulty: Difficulty,
  length: Length,
  edit rng: Rng,
) -> List<Cue> {
  require length.seconds >= shortest(flock_size, difficulty)

  // The script ends a little early, since its last entry may have to wait for a feint to be over.
  cues = script.write(flock_size, difficulty, edit rng, ticks_per_second)
  wanted = scaled(cues, last_start(length) - feint_frames)
  feints = wanted.filter(start => start.move is not :entry)
  entries = wanted.filter(start => start.move is :entry)
  starts = allowed(feints + entries, flock_size, difficulty, length)
  in_order(starts)
}

// Spreads a script evenly, from the end of the gathering to the frame `end`.
fn scaled(cues: [Cue], end: Int) -> List<Start> {
  span = cues[1..].sum(cue => cue.wait)
  var starts = List<Start>(), ticks = 0
  for index, cue in cues {
    if index > 0 { ticks += cue.wait }
    starts.push(Start { frame: first_start + (end - first_start) * ticks / span, move: cue.move })
  }

  starts
}

// Returns each move as near as it can be to when it's wanted. `turns` has the feints and then the
// entries. The birds take those in rotation, so a bird's next turn is a flock's size further on,
// and its last is an entry. That only makes sure of a free bird. The Flight chooses which one goes.
fn allowed(
  turns: [Start],
  flock_size: FlockSize,
  difficulty: Difficulty,
  length: Length,
) -> List<Start> {
  feints = turns.size - flock_size
  limit = difficulty.entry_limit
  latest = deadlines(feints, flock_size, difficulty, length)
  var starts = List<Start>()
  for turn, wanted in turns {
    var frame = min(wanted.frame, latest[turn])

    // If every bird makes a feint, no entry can open the clip, so a feint does.
    if turn == 0 and feints >= flock_size { frame = first_start }
    if turn >= flock_size {
      frame = max(frame, starts[turn - flock_size].frame + feint_frames)
    }

    if turn >= feints + limit {
      frame = max(frame, starts[turn - limit].frame + frames_per_second)
    }

    starts.push(Start { frame, move: wanted.move })
  }

  starts
}

// Returns a frame for each turn that still leaves time for all that has to follow it.
fn deadlines(
  feints: Int,
  flock_size: FlockSize,
  difficulty: Difficulty,
  length: Length,
) -> List<Int> {
  var latest = List.filled(feints + flock_size, 0)
  for turn in reverse 0..latest.size {
    latest[turn] = if turn >= feints {
      latest_entry(turn - feints, flock_size, difficulty, length)
    } else {
      latest[turn + flock_size] - feint_frames
    }
  }

  latest
}

// The last birds go in evenly, at the entry limit. Only if there's no time for that do several set
// off together.
fn latest_entry(
  earlier: Int,
  flock_size: FlockSize,
  difficulty: Difficulty,
  length: Length,
) -> Int {
  later = flock_size - 1 - earlier
  evenly = last_start(length) - later * frames_per_second / difficulty.entry_limit
  max(evenly, earliest_entry(earlier, difficulty))
}

fn in_order(starts: [Start]) -> List<Cue> {
  var cues = List<Cue>(), previous = 0
  for start in starts.sorted_by(each => each.frame) {
    cues.push(Cue { wait: start.frame - previous, move: start.move })
    previous = start.frame
  }

  cues
}
