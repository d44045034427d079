import ./chimney { project }
import ./flocking { lowest_circling }

// Returns each frame's position for a bird that starts anywhere that a circling bird could be.
fn path(move: Move, chimney: Chimney, seed: Int) -> List<Vec3> {
  var rng = random.new(seed)
  var bird = Bird.arriving(400, edit rng)
  if rng.chance(0.5) { bird.position.y = lowest_circling }
  bird.velocity.y = F32(rng.between(-11, 11))
  route = Route(move, 0, bird, 100, chimney, edit rng)
  positions = List.filled_by(route.last_frame() - 99, index => route.position(100 + index))
  expect positions[0] == bird.position
  positions
}

test "an entry stays above the rim until its last frame, when it's in the flue" (
  chimney: Chimney,
  seed: Int,
) {
  positions = path(:entry, chimney, seed)
  expect positions.size == approach_frames + 1
  expect positions[..approach_frames].all(position => position.y > 0)

  last = positions[approach_frames]
  expect chimney.covers(project(last)) and last.xz().length() < chimney.mouth_radius()
}

test "a false dive skims the rim without going below it, and climbs away" (
  chimney: Chimney,
  seed: Int,
) {
  positions = path(:false_dive, chimney, seed)
  expect positions.size == approach_frames + recovery_frames + 1
  expect positions.all(position => position.y > 0)
  expect positions[approach_frames].y < 0.15
  expect positions[positions.size - 1].y >= lowest_circling
}

test "a pass vanishes as an entry would, but stays behind the stack and comes back" (
  chimney: Chimney,
  seed: Int,
) {
  positions = path(:pass_behind, chimney, seed)
  expect positions.size == approach_frames + recovery_frames + 1
  expect positions.find_where(position => chimney.covers(project(position))) == approach_frames
  expect positions.count(position => chimney.covers(project(position))) >= 3
  expect positions.all(position => position.y > 0 or position.z > chimney.width / 2)
  expect positions[positions.size - 1].y >= lowest_circling
}
