fn Roost.wait(edit self, frames: Int) {
  for _ in 0..frames { @advance() }
}

test "an entry counts when the bird reaches the chimney, and not before" {
  var roost = Roost(2, :easy)
  expect roost.release(1, :entry)
  roost.wait(approach_frames - 1)
  expect (roost.in_air(), roost.inside()) == (2, 0)
  roost.advance()
  expect roost.birds == [:circling, :inside(approach_frames)]
}

test "a feint ends back in the funnel, and is never counted" {
  var roost = Roost(1, :easy)
  expect roost.release(0, each(Move.false_dive, Move.pass_behind))
  for _ in 0..approach_frames + recovery_frames {
    expect roost.birds[0] is :feinting(_)
    roost.advance()
  }

  expect roost.birds == [:circling]
}

test "a full second holds back entries for exactly a second, even across a tick of the clock" {
  (difficulty, limit) = each((Difficulty.easy, 3), (:medium, 8), (:hard, 15), (:expert, 25))
  var roost = Roost(30, difficulty)
  roost.wait(each(0, 14, 24))
  for id in 0..limit { expect roost.release(id, :entry) }
  expect roost.release(29, :false_dive)
  for _ in 0..25 {
    expect not roost.release(limit, :entry)
    roost.advance()
  }

  expect roost.release(limit, :entry)
}

test "a full frame holds back entries until the next, and feints don't fill it" {
  var roost = Roost(5, :expert, volley_limit: 2)
  expect roost.release(0, :false_dive) and roost.release(1, :entry) and roost.release(2, :entry)
  expect not roost.release(3, :entry) and roost.release(4, :pass_behind)
  roost.advance()
  expect roost.release(3, :entry)
}
