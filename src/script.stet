// The order and the pace in which birds head for the chimney: bursts, with lulls between them.
import math { pi }
import random { Rng }
import ./difficulty { Difficulty }
import ./roost { FlockSize, Move }
import ./timing { frames_per_second }

// The flock has this long to form its funnel before the first burst.
pub const gathering_seconds = 5

// One bird's move in the script. The wait since the move before it runs between these two times,
// which are in seconds from the end of the previous burst.
pub data Step { move: Move, wait_start: F64, wait_end: F64 }

fn Step.wait_frames(self) -> Size { @wait_in(frames_per_second) }

pub fn Step.wait_ms(self) -> Size { @wait_in(1000) }

// It's the two times that are rounded, so that the errors don't add up along a burst.
fn Step.wait_in(self, units_per_second: Int) -> Size {
  start = (@wait_start * F64(units_per_second)).to_int() else panic("a burst lasts only seconds")
  end = (@wait_end * F64(units_per_second)).to_int() else panic("a burst lasts only seconds")
  end - start
}

// A move as a flight plays it, this many frames after the move before it.
pub data Cue { wait_frames: Size, move: Move }

// Whether there are this many feints for each 100 birds, or less than one feint more.
pub spec fn has_rate(feints: Int, per_hundred: Int, birds: Int) -> Bool {
  0 <= 100 * feints - per_hundred * birds < 100
}

// Returns the cues for a clip that lasts as long as the flock takes.
pub fn write(flock_size: FlockSize, difficulty: Difficulty, edit rng: Rng) -> List<Cue> {
  // Every bird gets its turn to go in.
  claim result.count(cue => cue.move is :entry) == flock_size

  // A clip has as many feints as its difficulty promises, however it's split into bursts.
  claim has_rate(result.count(cue => cue.move is :false_dive), difficulty.false_dives, flock_size)
  claim has_rate(result.count(cue => cue.move is :pass_behind), difficulty.passes, flock_size)

  steps = draft(flock_size, difficulty, edit rng)
  steps.map(step => Cue { wait_frames: step.wait_frames(), move: step.move })
}

// Returns the script before its times are rounded to frames.
pub fn draft(flock_size: FlockSize, difficulty: Difficulty, edit rng: Rng) -> List<Step> {
  claim moves_in(result, :entry) == flock_size
  claim has_rate(moves_in(result, :false_dive), difficulty.false_dives, flock_size)
  claim has_rate(moves_in(result, :pass_behind), difficulty.passes, flock_size)

  var steps = List<Step>(), left: Int = flock_size
  while left > 0 {
    invariant moves_in(steps, :entry) + left == flock_size
    invariant has_rate(moves_in(steps, :false_dive), difficulty.false_dives, flock_size - left)
    invariant has_rate(moves_in(steps, :pass_behind), difficulty.passes, flock_size - left)

    lull = if steps.is_empty() {
      F64(gathering_seconds)
    } else {
      difficulty.lull * (0.6 + rng.float())
    }

    entries = min(left, burst_size(flock_size, difficulty, edit rng))
    moves = burst_moves(flock_size - left, entries, difficulty, edit rng)
    steps.append(paced(moves, lull, difficulty, edit rng))
    left -= entries
  }

  steps
}

pub spec fn moves_in(steps: [Step], move: Move) -> Int { steps.count(step => step.move == move) }

// A small flock gets smaller bursts, so that it too goes in by several.
fn burst_size(flock_size: FlockSize, difficulty: Difficulty, edit rng: Rng) -> Int {
  claim result >= 1

  typical = min(difficulty.burst, flock_size.ceil_div(3))
  rng.between(typical.ceil_div(2), typical + typical / 2)
}

// How many feints of one kind go with a burst that follows `earlier` entries. It's the running
// total that's rounded up, since rounding each small burst would add far too many.
fn feints_due(per_hundred: Size, earlier: Size, entries: Size) -> Size {
  ((earlier + entries) * per_hundred).ceil_div(100) - (earlier * per_hundred).ceil_div(100)
}

// A burst ends with an entry, so a bird is left to make each feint.
fn burst_moves(earlier: Size, entries: Int, difficulty: Difficulty, edit rng: Rng) -> List<Move> {
  require entries >= 1
  claim result.count(move => move is :entry) == entries
  claim result.count(move => move is :false_dive)
    == feints_due(difficulty.false_dives, earlier, entries)
  claim result.count(move => move is :pass_behind)
    == feints_due(difficulty.passes, earlier, entries)

  false_dives = feints_due(difficulty.false_dives, earlier, entries)
  passes = feints_due(difficulty.passes, earlier, entries)
  var moves = List.filled(entries - 1, Move.entry)
  moves.grow_by(false_dives, :false_dive)
  prove moves.count(move => move is :false_dive) == false_dives
  prove moves.count(move => move is :pass_behind) == 0
  moves.grow_by(passes, :pass_behind)
  prove moves.count(move => move is :false_dive) == false_dives
  prove moves.count(move => move is :pass_behind) == passes
  rng.shuffle(edit moves)
  prove moves.count(move => move is :false_dive) == false_dives
  prove moves.count(move => move is :pass_behind) == passes
  moves.push(:entry)
  moves
}

// Spaces out a burst's moves, so that it swells to about the entry limit and then dies away. This
// only sets the pace. It's the Roost that enforces the limit.
fn paced(moves: [Move], lull: F64, difficulty: Difficulty, edit rng: Rng) -> List<Step> {
  claim every kind: Move { moves_in(result, kind) == moves.count(move => move == kind) }

  moves_per_entry = 1.0 + F64(difficulty.false_dives + difficulty.passes) / 100.0
  peak_rate = F64(difficulty.entry_limit) * moves_per_entry * (0.75 + 0.45 * rng.float())
  var steps = List<Step>(), previous = 0.0, seconds = lull
  for index, move in moves {
    steps.push(Step { move, wait_start: previous, wait_end: seconds })
    previous = seconds
    swell = (pi * (F64(index) + 0.5) / F64(moves.size)).sin()
    seconds += (0.3 + 1.4 * rng.float()) / (peak_rate * (0.3 + 0.7 * swell))
  }

  steps
}
