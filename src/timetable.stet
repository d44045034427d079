// Fits a script to a clip of a given length. Its bursts and lulls are drawn out or pressed
// together, and then moves are shifted as they have to be for the Roost to allow each one on time.
import random { Rng }
import ./difficulty { Difficulty }
import ./length { Length }
import ./roost { FlockSize, Move }
import ./script { Cue, Step, gathering_seconds, has_rate, moves_in }
import ./timing { approach_frames, frames_per_second, recovery_frames }

const first_start = gathering_seconds * frames_per_second

// A clip ends with this much empty sky.
const empty_seconds = 1

// A volley is the birds that go in during one frame. Any more would be drawn as one bar that nobody
// could count.
pub const largest_volley = 2

// A feint keeps a bird out of the funnel for this long.
const feint_frames = approach_frames + recovery_frames

// A move, and the frame in which a bird sets off on it.
data Start { frame: Int, move: Move }

// Returns the seconds that a flock needs, if it goes in at the entry limit as soon as it has
// gathered. The last of them is empty sky.
pub fn shortest(flock_size: FlockSize, difficulty: Difficulty) -> Int {
  claim result == flock_size.ceil_div(difficulty.entry_limit) + 7

  last_at_rim = earliest_entry(flock_size - 1, difficulty) + approach_frames
  seconds_with_birds = last_at_rim / frames_per_second + 1  // Seconds are numbered from 0.
  seconds_with_birds + empty_seconds
}

// The first frame in which a bird could set off to go in, after this many others.
fn earliest_entry(earlier: Int, difficulty: Difficulty) -> Int {
  (seconds, in_same_second) = (earlier / difficulty.entry_limit, earlier % difficulty.entry_limit)
  first_start + seconds * frames_per_second + in_same_second / largest_volley
}

// The last frame in which a bird can set off to go in, and leave the final second empty.
fn last_start(length: Length) -> Int {
  last_at_rim = length.frames() - empty_seconds * frames_per_second - 1
  last_at_rim - approach_frames
}

// Returns the flock's script, timed to fill the length.
pub fn write(
  flock_size: FlockSize,
  difficulty: Difficulty,
  length: Length,
  edit rng: Rng,
) -> List<Cue> {
  require length.seconds >= shortest(flock_size, difficulty)

  // The birds make the same moves as in a clip of any other length.
  claim result.count(cue => cue.move is :entry) == flock_size
  claim has_rate(result.count(cue => cue.move is :false_dive), difficulty.false_dives, flock_size)
  claim has_rate(result.count(cue => cue.move is :pass_behind), difficulty.passes, flock_size)

  steps = script.draft(flock_size, difficulty, edit rng)

  // The script ends a little early, since its last entry may have to wait for a feint to be over.
  wanted = scaled(steps, last_start(length) - feint_frames)
  turns = with_opening_move(feints_first(wanted), flock_size)
  in_order(shifted_to_fit(turns, flock_size, difficulty, length))
}

// Spreads a script evenly, from the end of the gathering to the frame `end`. This goes by
// milliseconds, or moves that shared a frame would set off together however far it was drawn out.
fn scaled(steps: [Step], end: Int) -> List<Start> {
  proved require end >= first_start
  claim every move: Move {
    result.count(start => start.move == move) == moves_in(steps, move)
  }

  claim every start in result { start.frame >= first_start }

  span_ms = steps[1..].sum(step => step.wait_ms())
  var starts = List<Start>(), elapsed_ms = 0
  for index, step in steps {
    if index > 0 { elapsed_ms += step.wait_ms() }
    frame = first_start + (end - first_start) * elapsed_ms / span_ms
    starts.push(Start { frame, move: step.move })
  }

  starts
}

spec fn ends_with_entries(starts: [Start], entries: Int) -> Bool {
  every at, start in starts { (start.move is :entry) == (at >= starts.size - entries) }
}

// Lists the moves as turns, with the feints and then the entries. The birds take those in rotation,
// so a bird's next turn is a flock's size further on, and its last is an entry. That only makes
// sure of a free bird. The Flight chooses which one goes.
fn feints_first(starts: [Start]) -> List<Start> {
  claim ends_with_entries(result, starts.count(start => start.move == :entry))
  claim every start in result { starts.has(start) }
  claim every move: Move {
    result.count(start => start.move == move) == starts.count(start => start.move == move)
  }

  claim result.size
    == starts.count(start => start.move == :entry)
      + starts.count(start => start.move == :false_dive)
      + starts.count(start => start.move == :pass_behind)

  starts.filter(start => start.move is not :entry) + starts.filter(start => start.move is :entry)
}

// Makes sure that some move sets off as soon as the flock has gathered. The script's first move
// does, but if every bird has a feint to make, all the entries have to wait. So a feint opens then.
fn with_opening_move(take turns: List<Start>, flock_size: FlockSize) -> List<Start> {
  proved require ends_with_entries(turns, flock_size)
  proved require every turn in turns { turn.frame >= first_start }
  claim result.size == (old turns).size and ends_with_entries(result, flock_size)
  claim every turn in result { turn.frame >= first_start }
  claim every move: Move {
    result.count(start => start.move == move) == (old turns).count(start => start.move == move)
  }

  feints = turns.size - flock_size
  if feints >= flock_size { turns[0].frame = first_start }
  turns
}

// Whether there are no more feints than a script for this flock has.
spec fn are_few(feints: Int, flock_size: Int, difficulty: Difficulty) -> Bool {
  0 <= 100 * feints < (difficulty.false_dives + difficulty.passes) * flock_size + 200
}

// Whether each turn is far enough from those before it, given that the first `feints` are feints:
// - A bird is back from a feint before its next turn.
// - An entry is at least a second after the one that's an entry limit before it.
// - No three entries share a frame.
spec fn are_spaced(
  turns: [Start],
  feints: Size,
  flock_size: FlockSize,
  difficulty: Difficulty,
) -> Bool {
  limit = difficulty.entry_limit
  (every at in flock_size..turns.size {
    turns[at].frame >= turns[at - flock_size].frame + approach_frames + recovery_frames
  })
    and (every at in feints + limit..turns.size { turns[at].frame >= turns[at - limit].frame + 25 })
    and (every at in feints + 2..turns.size { turns[at].frame > turns[at - 2].frame })
}

// Returns each turn as near to when it's wanted as its deadline and the turns before it allow.
fn shifted_to_fit(
  turns: [Start],
  flock_size: FlockSize,
  difficulty: Difficulty,
  length: Length,
) -> List<Start> {
  proved require length.seconds >= shortest(flock_size, difficulty)
  proved require ends_with_entries(turns, flock_size)
  proved require are_few(turns.size - flock_size, flock_size, difficulty)
  proved require every wanted in turns { wanted.frame >= first_start }
  claim result.size == turns.size and ends_with_entries(result, flock_size)
  claim every move: Move {
    result.count(start => start.move == move) == turns.count(start => start.move == move)
  }

  // No move cuts into the five seconds of gathering, or reaches the rim in the final second.
  claim every start in result {
    5 * 25 <= start.frame and start.frame + approach_frames < 25 * (length.seconds - 1)
  }

  claim are_spaced(result, result.size - flock_size, flock_size, difficulty)

  feints = turns.size - flock_size
  var starts = List<Start>()
  for turn, wanted in turns {
    invariant starts.size == turn
    invariant every at, start in starts { start.move == turns[at].move }
    invariant are_spaced(starts, feints, flock_size, difficulty)
    invariant every at, start in starts {
      first_start <= start.frame <= deadline(turns.size - 1 - at, flock_size, difficulty, length)
        and start.frame <= last_start(length)
    }

    later = turns.size - 1 - turn
    proof deadlines_can_be_met(later, feints, flock_size, difficulty, length)
    in_time = min(wanted.frame, deadline(later, flock_size, difficulty, length))
    frame = max(in_time, soonest_after(starts, feints, flock_size, difficulty))
    starts.push(Start { frame, move: wanted.move })
  }

  starts
}

// Returns the first frame for the turn that follows these. Its bird has to be back from any feint,
// and an entry has to keep to the limits for a second and for a frame.
fn soonest_after(
  earlier: [Start],
  feints: Size,
  flock_size: FlockSize,
  difficulty: Difficulty,
) -> Int {
  (turn, limit) = (earlier.size, difficulty.entry_limit)
  var frame = first_start
  if turn >= flock_size {
    frame = max(frame, earlier[turn - flock_size].frame + feint_frames)
  }

  if turn >= feints + limit {
    frame = max(frame, earlier[turn - limit].frame + frames_per_second)
  }

  if turn >= feints + largest_volley {
    frame = max(frame, earlier[turn - largest_volley].frame + 1)
  }

  frame
}

// Returns a frame for a turn that still leaves time for the `later` turns after it. By these
// deadlines, the last birds go in evenly at the entry limit, and two set off together only if
// there's no time for that.
fn deadline(later: Size, flock_size: FlockSize, difficulty: Difficulty, length: Length) -> Int {
  (own_turns, later_birds) = (later / flock_size, later % flock_size)
  evenly = last_start(length) - later_birds * frames_per_second / difficulty.entry_limit
  entry = max(evenly, earliest_entry(flock_size - 1 - later_birds, difficulty))
  entry - own_turns * feint_frames
}

// Every deadline is within the clip, and none is too soon after one that it has to wait for.
proof fn deadlines_can_be_met(
  later: Size,
  feints: Size,
  flock_size: FlockSize,
  difficulty: Difficulty,
  length: Length,
) {
  require length.seconds >= shortest(flock_size, difficulty)
  require are_few(feints, flock_size, difficulty) and later < feints + flock_size

  spec due = deadline(later, flock_size, difficulty, length)
  spec limit = difficulty.entry_limit
  claim first_start <= due <= last_start(length)
  claim if later < feints {
    deadline(later + flock_size, flock_size, difficulty, length) + feint_frames <= due
  }

  claim if later + limit < flock_size {
    deadline(later + limit, flock_size, difficulty, length) + frames_per_second <= due
  }

  claim if later + largest_volley < flock_size {
    deadline(later + largest_volley, flock_size, difficulty, length) < due
  }
}

fn in_order(starts: [Start]) -> List<Cue> {
  claim every move: Move {
    result.count(cue => cue.move == move) == starts.count(start => start.move == move)
  }

  var cues = List<Cue>(), previous = 0
  sorted = starts.sorted_by(each => each.frame)
  for index, start in sorted {
    invariant every move: Move {
      cues.count(cue => cue.move == move) == sorted[..index].count(each => each.move == move)
    }

    cues.push(Cue { wait_frames: start.frame - previous, move: start.move })
    previous = start.frame
  }

  cues
}
