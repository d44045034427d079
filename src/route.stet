// The path of a bird that has left the funnel. All three moves come down to the rim in the same
// way, and only differ in what happens there.
import random { Rng }
import shading { Vec2, Vec3, direction, vec2, vec3 }
import ./chimney { Chimney }
import ./flocking { Bird, frame_seconds }
import ./roost { Move }
import ./timing { approach_frames, recovery_frames }

// A bird stalls above the rim, and then drops for this long.
const drop_frames = 6

// A bird that starts down faster than this would sink below the rim on its way there.
const steepest_start: F32 = -3

data Waypoint { frame: Int, position: Vec3, velocity: Vec3 }

pub type Route {
  pub readonly bird_id: Size,
  pub readonly move: Move,
  pub readonly at_rim: Int,  // The frame in which the bird goes in, or seems to.
  waypoints: List<Waypoint>,
}
  // The path lasts for just as long as the Roost keeps the bird on it.
  claim @waypoints.size >= 2
    and @waypoints[@waypoints.size - 1].frame == ends_at(@move, @at_rim)
    and every point in @waypoints {
      @at_rim - approach_frames <= point.frame <= ends_at(@move, @at_rim)
    }

spec fn ends_at(move: Move, at_rim: Int) -> Int {
  if move is :entry { at_rim } else { at_rim + recovery_frames }
}

// Plans a move for a bird that leaves the funnel at frame `start`.
pub fn Route.new(
  move: Move,
  bird_id: Size,
  bird: Bird,
  start: Int,
  chimney: Chimney,
  edit rng: Rng,
) -> Route {
  claim result.bird_id == bird_id
    and result.move == move
    and result.at_rim == start + approach_frames

  at_rim = start + approach_frames
  end = at_rim + recovery_frames

  // The bird keeps turning with the funnel as it spirals in.
  inward = (-bird.position.xz()).normalize() else vec2(1, 0)
  heading = inward.rotate(direction(0.5 + 0.6 * F32(rng.float())))
  scatter = vec2(F32(rng.float()) - 0.5, F32(rng.float()) - 0.5) * chimney.mouth_radius()
  aim = if move is :pass_behind { vec2(scatter.x, chimney.width / 2 + 0.6) } else { scatter }

  start_velocity = Vec3 { ..bird.velocity, y: max(bird.velocity.y, steepest_start) }
  var waypoints: List<Waypoint> = [
    Waypoint { frame: start, position: bird.position, velocity: start_velocity },
    waypoint(at_rim - drop_frames, aim - heading * 0.45, 0.8, heading * 3, -3.2),
  ]

  match move {
    :entry => waypoints.push(waypoint(at_rim, aim, -0.14, heading * 0.4, -4))
    :false_dive => {
      away = heading.rotate(direction(0.7))
      waypoints.push(waypoint(at_rim, aim + heading * 0.25, 0.1, heading * 3.5, 0))
      waypoints.push(waypoint(end, aim + (heading + away) * 2.2, 2, away * 5.5, 1.5))
    }
    :pass_behind => {
      side = vec2(if heading.x < 0 { -1 } else { 1 }, 0)
      clear = vec2(side.x * (chimney.width / 2 + 0.3), aim.y + 0.2)
      hidden_frames = 5 + (chimney.width * 2.5).to_int_clamped(0, 10)
      waypoints.push(waypoint(at_rim, aim, -0.14, heading * 0.4, -4))
      waypoints.push(waypoint(at_rim + hidden_frames, clear, -0.75, side * 4.5, 0))
      waypoints.push(waypoint(end, clear + side * 3.2, 1.2, side * 5, 3))
    }
  }

  Route { bird_id, move, at_rim, waypoints }
}

fn waypoint(frame: Int, place: Vec2, height: F32, level_velocity: Vec2, climb: F32) -> Waypoint {
  position = vec3(place.x, height, place.y)
  Waypoint { frame, position, velocity: vec3(level_velocity.x, climb, level_velocity.y) }
}

pub fn Route.last_frame(self) -> Int { @waypoints[@waypoints.size - 1].frame }

// Whether the route is what moves its bird in this frame.
pub spec fn Route.is_flown_in(self, frame: Int) -> Bool {
  @at_rim - approach_frames < frame <= ends_at(@move, @at_rim)
}

// Returns the position at a frame between the route's start and its last frame. The path between
// two waypoints is a cubic Hermite curve, so neither position nor velocity jumps.
pub fn Route.position(self, frame: Int) -> Vec3 {
  require @at_rim - approach_frames <= frame <= @last_frame()
  claim never panics

  next = @waypoints[1..].find_where(point => point.frame >= frame) else panic("the route is over")
  from = @waypoints[next]
  to = @waypoints[next + 1]
  t = F32(frame - from.frame) / F32(to.frame - from.frame)
  seconds = F32(to.frame - from.frame) * frame_seconds
  bend = (from.velocity * (1 - t) - to.velocity * t) * (seconds * t * (1 - t))
  from.position.mix(to.position, t * t * (3 - 2 * t)) + bend
}

// Returns a bird that's on this route as it is at `frame`, given how it was a frame earlier.
pub fn Route.carry(self, bird: Bird, frame: Int) -> Bird {
  claim identical(result.position, @position(frame))

  position = @position(frame)
  velocity = (position - bird.position) / frame_seconds
  Bird { ..bird, position, velocity, acceleration: (velocity - bird.velocity) / frame_seconds }
}
