fn script_for(flock_size: FlockSize, difficulty: Difficulty, seed: Int) -> List<Cue> {
  var rng = random.new(seed)
  write(flock_size, difficulty, edit rng)
}

test "even one bird makes both feints, and its entry comes last" (
  difficulty: Difficulty,
  seed: Int,
) {
  cues = script_for(each(1, 2, 7, 300), difficulty, seed)
  expect cues.any(cue => cue.move is :false_dive) and cues.any(cue => cue.move is :pass_behind)
  expect cues.last()?.move == :entry
  expect cues.all(cue => cue.wait >= 0)
}

test "birds go in by several bursts" (difficulty: Difficulty, seed: Int) {
  lulls = script_for(each(20, 500), difficulty, seed)[1..].count(cue => cue.wait >= 20)
  expect lulls >= 1
}

test "a harder script is quicker, and has more feints" (seed: Int) {
  scripts = Difficulty.all.map(difficulty => script_for(1000, difficulty, seed))
  for index in 1..scripts.size {
    expect scripts[index].sum(cue => cue.wait) < scripts[index - 1].sum(cue => cue.wait)
    expect scripts[index].size > scripts[index - 1].size
  }
}
