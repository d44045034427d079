// The order and the pace in which birds head for the chimney: bursts, with lulls between them.
import math { pi }
import random { Rng }
import ./difficulty { Difficulty }
import ./roost { FlockSize, Move }
import ./timing { frames_per_second }

// The flock has this long to form its funnel before the first burst.
pub const gathering_seconds = 5

// One bird's move, to begin `wait` ticks after the move before it. In a flight, a tick is a frame.
pub data Cue { wait: Size, move: Move }

// Whether the script has this many such moves for each 100 birds, or less than one move more.
pub spec fn has_rate(cues: [Cue], move: Move, per_hundred: Int, birds: Int) -> Bool {
  0 <= 100 * cues.count(cue => cue.move == move) - per_hundred * birds < 100
}

pub fn write(
  flock_size: FlockSize,
  difficulty: Difficulty,
  edit rng: Rng,
  ticks_per_second: Int = frames_per_second,
) -> List<Cue> {
  // Every bird gets its turn to go in.
  claim result.count(cue => cue.move is :entry) == flock_size

  // A clip has as many feints as its difficulty promises, however it's split into bursts.
  claim has_rate(result, :false_dive, difficulty.false_dives, flock_size)
  claim has_rate(result, :pass_behind, difficulty.passes, flock_size)

  var cues = List<Cue>(), left: Int = flock_size
  while left > 0 {
    invariant cues.count(cue => cue.move is :entry) + left == flock_size
    invariant has_rate(cues, :false_dive, difficulty.false_dives, flock_size - left)
    invariant has_rate(cues, :pass_behind, difficulty.passes, flock_size - left)

    lull = if cues.is_empty() {
      F64(gathering_seconds)
    } else {
      difficulty.lull * (0.6 + rng.float())
    }

    entries = min(left, burst_size(flock_size, difficulty, edit rng))
    moves = burst_moves(flock_size - left, entries, difficulty, edit rng)
    cues.append(paced(moves, lull, difficulty, edit rng, ticks_per_second))
    left -= entries
  }

  cues
}

// A small flock gets smaller bursts, so that it too goes in by several.
fn burst_size(flock_size: FlockSize, difficulty: Difficulty, edit rng: Rng) -> Int {
  claim result >= 1

  typical = min(difficulty.burst, flock_size.ceil_div(3))
  rng.between(typical.ceil_div(2), typical + typical / 2)
}

// How many feints of one kind go with a burst that follows `earlier` entries. It's the running
// total that's rounded up, since rounding each small burst would add far too many.
fn feints_due(per_hundred: Size, earlier: Size, entries: Size) -> Size {
  ((earlier + entries) * per_hundred).ceil_div(100) - (earlier * per_hundred).ceil_div(100)
}

// A burst ends with an entry, so a bird is left to make each feint.
fn burst_moves(earlier: Size, entries: Int, difficulty: Difficulty, edit rng: Rng) -> List<Move> {
  require entries >= 1
  claim result.count(move => move is :entry) == entries
  claim result.count(move => move is :false_dive)
    == feints_due(difficulty.false_dives, earlier, entries)
  claim result.count(move => move is :pass_behind)
    == feints_due(difficulty.passes, earlier, entries)

  false_dives = feints_due(difficulty.false_dives, earlier, entries)
  passes = feints_due(difficulty.passes, earlier, entries)
  var moves = List.filled(entries - 1, Move.entry)
  moves.grow_by(false_dives, :false_dive)
  prove moves.count(move => move is :false_dive) == false_dives
  prove moves.count(move => move is :pass_behind) == 0
  moves.grow_by(passes, :pass_behind)
  prove moves.count(move => move is :false_dive) == false_dives
  prove moves.count(move => move is :pass_behind) == passes
  rng.shuffle(edit moves)
  prove moves.count(move => move is :false_dive) == false_dives
  prove moves.count(move => move is :pass_behind) == passes
  moves.push(:entry)
  moves
}

// Spaces out a burst's moves, so that it swells to about the entry limit and then dies away. This
// only sets the pace. It's the Roost that enforces the limit.
fn paced(
  moves: [Move],
  lull: F64,
  difficulty: Difficulty,
  edit rng: Rng,
  ticks_per_second: Int,
) -> List<Cue> {
  claim every kind: Move {
    result.count(cue => cue.move == kind) == moves.count(move => move == kind)
  }

  moves_per_entry = 1.0 + F64(difficulty.false_dives + difficulty.passes) / 100.0
  peak_rate = F64(difficulty.entry_limit) * moves_per_entry * (0.75 + 0.45 * rng.float())
  var cues = List<Cue>(), seconds = lull, previous_tick = 0
  for index, move in moves {
    tick = (seconds * F64(ticks_per_second)).to_int() else panic("a burst lasts only seconds")
    cues.push(Cue { wait: tick - previous_tick, move })
    previous_tick = tick
    swell = (pi * (F64(index) + 0.5) / F64(moves.size)).sin()
    seconds += (0.3 + 1.4 * rng.float()) / (peak_rate * (0.3 + 0.7 * swell))
  }

  cues
}
