// How a circling bird steers: it follows its neighbors, and is drawn into a funnel over the
// chimney.
//
// Distances are in meters from the center of the chimney's mouth, with x to the right, y up, and z
// away from the viewer.
import math { tau }
import parallel
import random { Rng }
import shading { Vec3, direction, noise, smoothstep, vec2, vec3 }
import ./neighbors { Neighbors }
import ./timing { frames_per_second }

pub const frame_seconds: F32 = 1 / F32(frames_per_second)

// A circling bird stays this far above the rim, so that only a dive can take it out of sight.
pub const lowest_circling: F32 = 0.5

const slowest_speed: F32 = 3.5
const fastest_speed: F32 = 11

pub data Bird {
  position: Vec3,
  velocity: Vec3,
  acceleration: Vec3,
  quirk: F32,  // Differs from bird to bird, so that each wanders and flaps in its own way.
}

// The shape that the flock is drawn toward. It shrinks as birds go in.
data Funnel {
  height: F32,
  pull: F32,  // From 0 to 1. It grows at the start of a clip, as the flock gathers.
  seconds: F32,
}

// Returns a bird somewhere in the loose flock that a clip begins with.
pub fn Bird.arriving(flock_size: Size, edit rng: Rng) -> Bird {
  height = funnel_height(flock_size)
  place = direction(F32(tau * rng.float())) * (radius_at(height) * 1.3 * F32(rng.float().sqrt()))
  heading = direction(F32(tau * rng.float())) * 6
  Bird {
    position: vec3(place.x, 1.5 + height * F32(rng.float()), place.y),
    velocity: vec3(heading.x, 0, heading.y),
    acceleration: Vec3.zero(),
    quirk: F32(rng.float()) * 1000,
  }
}

// Returns the circling birds as they are one frame later.
pub fn fly(birds: [Bird], frame: Int) -> List<Bird> {
  claim result.size == birds.size

  // A circling bird never sinks to the rim, where it would look like an entry.
  claim every bird in result { not (bird.position.y < 0.5) }

  seconds = F32(frame) * frame_seconds
  pull = 0.15 + 0.85 * smoothstep(0, 4, seconds)
  funnel = Funnel { height: funnel_height(birds.size), pull, seconds }

  // In a dense flock, a bird can't see as far.
  sight = 1.4 / crowding(birds.size).pow(1.0 / 3.0)
  neighbors = Neighbors(birds.map(bird => bird.position), sight)

  // A large flock packs closer, or it would press itself flat against the bottom of the funnel.
  wariness = 1 / crowding(birds.size).powi(2)
  parallel.map(birds, bird => {
    bird.accelerated(follow_neighbors(bird, birds, neighbors, wariness) + funnel.attract(bird))
  })
}

// How many times taller the funnel is than for a few hundred birds.
fn crowding(birds: Size) -> F32 { max(F32(birds) / 400, 1).pow(1.0 / 3.0) }

fn funnel_height(birds: Size) -> F32 {
  (3 + 2.4 * smoothstep(0, 150, F32(birds))) * crowding(birds)
}

fn radius_at(height: F32) -> F32 { 1.2 + 14 * height / (height + 9) }

// The three rules of a flock: keep your distance, match your neighbors' course, and stay with them.
fn follow_neighbors(bird: Bird, birds: [Bird], neighbors: Neighbors, wariness: F32) -> Vec3 {
  var count = 0, apart = Vec3.zero(), course = Vec3.zero(), together = Vec3.zero()
  neighbors.each_near(bird.position, index => {
    offset = birds[index].position - bird.position
    squared = offset.length_squared()
    if squared > 0 {  // Otherwise it's the bird itself.
      count += 1
      apart -= offset / (squared * squared + 0.02)
      course += birds[index].velocity - bird.velocity
      together += offset
    }
  })

  if count == 0 { return Vec3.zero() }

  apart * (1.1 * wariness) + (course * 2.5 + together * 5) / F32(count)
}

fn Funnel.attract(self, bird: Bird) -> Vec3 {
  // Each bird drifts slowly between layers, and between the inside and the outside of the wall.
  layer = smoothstep(0.05, 0.85, noise(vec2(bird.quirk, @seconds * 0.12)))
  lane = 0.65 + 0.6 * noise(vec2(bird.quirk, 50 + @seconds * 0.5))
  bob = noise(vec2(bird.quirk, 90 + @seconds * 1.3)) - 0.5
  height = 1.3 + layer * @height
  radius = radius_at(height - 1) * lane

  // The top sways in the wind, and the rings tilt, as they seem to from the ground.
  axis = vec2((@seconds * 0.31).sin(), (@seconds * 0.23).cos()) * (0.2 * min(height, 8))
  offset = bird.position.xz() - axis
  tilt = offset.dot(vec2(0.14 * (@seconds * 0.4).sin(), -0.13))

  outward = offset.normalize() else vec2(1, 0)
  speed = min(4.2 + 0.7 * radius, 9.5)
  level = outward.perpendicular() * speed + outward * (1.3 * (radius - offset.length()))
  wanted = vec3(level.x, 1.6 * (height + tilt + 1.5 * bob - bird.position.y), level.y)
  turn = outward * (-speed * speed / max(offset.length(), radius))
  dodge = 40 * smoothstep(lowest_circling + 0.6, lowest_circling, bird.position.y)
  ((wanted - bird.velocity) * 2.4 + vec3(turn.x, 0, turn.y)) * @pull + vec3(0, dodge, 0)
}

fn Bird.accelerated(self, acceleration: Vec3) -> Bird {
  pushed = @velocity + acceleration * frame_seconds
  heading = pushed.normalize() else vec3(1, 0, 0)
  velocity = heading * pushed.length().clamp(slowest_speed, fastest_speed)
  var position = @position + velocity * frame_seconds
  position.y = max(position.y, lowest_circling)
  Bird { position, velocity, acceleration, quirk: @quirk }
}
