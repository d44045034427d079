fn timetable_for(
  flock_size: FlockSize,
  difficulty: Difficulty,
  seconds: Int,
  seed: Int,
) -> List<Cue> {
  var rng = random.new(seed)
  write(flock_size, difficulty, Length { seconds }, edit rng)
}

fn usual_script(flock_size: FlockSize, difficulty: Difficulty, seed: Int) -> List<Cue> {
  var rng = random.new(seed)
  script.write(flock_size, difficulty, edit rng)
}

// Returns the frame in which each move of this kind sets off.
fn frames_of(cues: [Cue], move: Move) -> List<Int> {
  var frames = List<Int>(), frame = 0
  for cue in cues {
    frame += cue.wait_frames
    if cue.move == move { frames.push(frame) }
  }

  frames
}

// Plays a timetable with no move held up, and checks it against README.md and the Roost's rules.
fn expect_playable(flock_size: FlockSize, difficulty: Difficulty, seconds: Int, seed: Int) {
  cues = timetable_for(flock_size, difficulty, seconds, seed)
  usual = usual_script(flock_size, difficulty, seed)
  for move in Move.all {
    expect frames_of(cues, move).size == frames_of(usual, move).size
  }

  expect cues[0].wait_frames == 125 and cues.all(cue => cue.wait_frames >= 0)

  var frame = 0, at_rim = List<Int>(), returns = List<Int>()
  for cue in cues {
    frame += cue.wait_frames
    returns.retain(back => back > frame)
    expect at_rim.size + returns.size < flock_size  // A bird is free.
    if cue.move is :entry { at_rim.push(frame + 35) } else { returns.push(frame + 63) }
  }

  limit = difficulty.entry_limit
  for index in limit..at_rim.size { expect at_rim[index] - at_rim[index - limit] >= 25 }
  for index in 2..at_rim.size { expect at_rim[index] > at_rim[index - 2] }  // At most two a frame.
  expect at_rim.size == flock_size and seconds - 5 <= at_rim[flock_size - 1] / 25 < seconds - 1
}

test "every flock that fits in the shortest clip can be played on time" {
  set_time_limit(120s)
  (difficulty, seed) = (each(Difficulty.all), each(0..10))
  for flock_size in 1..=13 * difficulty.entry_limit {
    expect_playable(flock_size, difficulty, 20, seed)
  }
}

test "any flock can be played on time, from its shortest length to the longest" (
  flock_size: FlockSize,
  difficulty: Difficulty,
  seed: Int,
  spare: u8,
) {
  set_time_limit(120s)
  least = max(shortest(flock_size, difficulty), 20)
  for seconds in [least, least + spare, 5999] {
    expect_playable(flock_size, difficulty, seconds, seed)
  }
}

test "a flock needs a second for each entry limit's worth of birds, and seven more" {
  (flock_size, difficulty, seconds) = each(
    (159, Difficulty.easy, 60),
    (160, :easy, 61),
    (10_000, :easy, 3341),
    (424, :medium, 60),
    (796, :hard, 61),
    (325, :expert, 20),
    (10_000, :expert, 407),
  )
  expect shortest(flock_size, difficulty) == seconds
}

// Returns how far through the entries' time each one comes, from 0 to 1.
fn progress(cues: [Cue]) -> List<F64> {
  frames = frames_of(cues, :entry)
  frames.map(frame => F64(frame - 125) / F64(frames[frames.size - 1] - 125))
}

test "the bursts and the lulls keep their places, whether they're drawn out or pressed together" (
  difficulty: Difficulty,
  seed: Int,
) {
  usual = usual_script(1000, difficulty, seed)
  seconds = usual.sum(cue => cue.wait_frames) / 25 * each(90, 150, 700) / 100 + 5
  expected = progress(usual)
  for index, part in progress(timetable_for(1000, difficulty, seconds, seed)) {
    expect (part - expected[index]).abs() < 0.05
  }
}

test "a clip that's pressed together still has lulls" (seed: Int) {
  entries = frames_of(timetable_for(1000, :hard, 110, seed), :entry)
  gaps = List.filled_by(entries.size - 1, index => entries[index + 1] - entries[index])
  expect gaps.count(gap => gap >= 15) >= 5
}

// An entry that waits for one feint may happen to set off with another, so each kind is taken
// alone.
test "birds don't set off together in a clip that's drawn far out" (seed: Int, move: Move) {
  frames = frames_of(timetable_for(300, :expert, 1200, each(seed, 4611122928636166216)), move)
  expect Set.of(frames).size == frames.size
}
