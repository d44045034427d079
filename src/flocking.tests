fn flock_after(frames: Int, size: Size) -> List<Bird> {
  var rng = random.new(7)
  var birds = List.filled_by(size, _ => Bird.arriving(size, edit rng))
  for frame in 0..frames { birds = fly(birds, frame) }
  birds
}

fn turns_with_funnel(bird: Bird) -> Bool { bird.position.xz().cross(bird.velocity.xz()) > 0 }

fn mean_radius(birds: [Bird]) -> F32 {
  var total: F32 = 0
  for bird in birds { total += bird.position.xz().length() }
  total / F32(birds.size)
}

test "a loose flock gathers into a funnel that turns one way, and is wider at the top" {
  expect flock_after(0, 150).count(turns_with_funnel) < 100

  birds = flock_after(6 * frames_per_second, 150).sorted_by(bird => bird.position.y)
  expect birds.count(turns_with_funnel) >= 145
  expect mean_radius(birds.last_items(40)) > 1.5 * mean_radius(birds.first_items(40))
  expect birds[0].position.y >= lowest_circling
}

// Returns how a bird that's flying to the right reacts to one other.
fn reaction(offset: Vec3, velocity: Vec3) -> Vec3 {
  bird = Bird {
    position: Vec3.zero(),
    velocity: vec3(6, 0, 0),
    acceleration: Vec3.zero(),
    quirk: 0,
  }

  other = Bird { ..bird, position: offset, velocity }
  follow_neighbors(bird, [bird, other], Neighbors([bird.position, other.position], 1.4), 1)
}

test "a bird avoids a close neighbor, joins a farther one, and turns with either" {
  expect reaction(vec3(0, 0.3, 0), vec3(6, 0, 0)).y < 0
  expect reaction(vec3(0, 1.2, 0), vec3(6, 0, 0)).y > 0
  expect reaction(vec3(0, each(0.3, 1.2), 0), vec3(6, 0, 2)).z > 0
  expect reaction(vec3(0, 2, 0), vec3(6, 0, 2)) == Vec3.zero()
}

test "a neighbor changes a bird's flight, and a bird that's out of sight doesn't" {
  bird = Bird {
    position: vec3(3, 3, 0),
    velocity: vec3(0, 0, 6),
    acceleration: Vec3.zero(),
    quirk: 0,
  }

  gaps: List<F32> = [0.3, -0.3, 2, -2]
  heights =
    gaps.map(gap => fly([bird, Bird { ..bird, position: vec3(3, 3 + gap, 0) }], 200)[0].position.y)
  expect heights[0] < heights[2] < heights[1]
  expect heights[2] == heights[3]
}
