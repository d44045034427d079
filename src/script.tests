fn script_for(flock_size: FlockSize, difficulty: Difficulty, seed: Int) -> List<Cue> {
  var rng = random.new(seed)
  write(flock_size, difficulty, edit rng)
}

test "even one bird makes both feints, and its entry comes last" (
  difficulty: Difficulty,
  seed: Int,
) {
  cues = script_for(each(1, 2, 7, 300), difficulty, seed)
  expect cues.any(cue => cue.move is :false_dive) and cues.any(cue => cue.move is :pass_behind)
  expect cues.last()?.move == :entry
  expect cues.all(cue => cue.wait_frames >= 0)
}

test "birds go in by several bursts" (difficulty: Difficulty, seed: Int) {
  lulls = script_for(each(20, 500), difficulty, seed)[1..].count(cue => cue.wait_frames >= 20)
  expect lulls >= 1
}

test "a harder script is quicker, and has more feints" (seed: Int) {
  scripts = Difficulty.all.map(difficulty => script_for(1000, difficulty, seed))
  for index in 1..scripts.size {
    expect scripts[index].sum(cue => cue.wait_frames)
      < scripts[index - 1].sum(cue => cue.wait_frames)
    expect scripts[index].size > scripts[index - 1].size
  }
}

test "a burst has README.md's rates of false dives and passes, rounded up" {
  (difficulty, false_dives, passes) =
    each((Difficulty.easy, 10, 6), (:medium, 20, 12), (:hard, 32, 20), (:expert, 45, 30))
  (entries, extra) = each((100, 0), (101, 1))
  var rng = random.new(1)
  moves = burst_moves(0, entries, difficulty, edit rng)
  expect moves.count(move => move is :false_dive) == false_dives + extra
  expect moves.count(move => move is :pass_behind) == passes + extra

  // The feints are mixed in among the entries, and pacing keeps them all.
  expect moves[..entries / 2].any(move => move is not :entry)
  expect paced(moves, 2, difficulty, edit rng).map(step => step.move) == moves
}

test "the flock has five seconds to gather" (difficulty: Difficulty, seed: Int) {
  expect script_for(each(1, 300), difficulty, seed)[0].wait_frames == 125
}
