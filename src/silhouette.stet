// A swift's outline as the viewer sees it: a cigar of a body, and two sickles for wings.
import math { tau }
import shading { Vec2, Vec3, noise, smoothstep, vec2, vec3 }
import ./chimney { magnification, project }
import ./flocking { Bird, frame_seconds }

const gravity: F32 = 9.8
const wingbeats_per_second: F32 = 7.3

// A line with round ends, whose radius tapers from one to the other.
pub data Stroke { from: Vec2, to: Vec2, from_radius: F32, to_radius: F32 }

// Returns how far a point is outside the stroke. Inside it, that's negative.
pub fn Stroke.distance(self, point: Vec2) -> F32 {
  line = @to - @from
  squared = line.length_squared()
  along = if squared > 0 { shading.saturate((point - @from).dot(line) / squared) } else { 0 }
  (point - @from - line * along).length() - shading.mix(@from_radius, @to_radius, along)
}

// Returns the strokes that make up a bird in this frame, in meters from the mouth of the chimney.
pub fn strokes(bird: Bird, frame: Int) -> [Stroke; 5] {
  // A bird banks into its turns.
  forward = bird.velocity.normalize() else vec3(1, 0, 0)
  lift = vec3(bird.acceleration.x, gravity, bird.acceleration.z)
  right = lift.cross(forward).normalize() else vec3(0, 0, 1)
  up = forward.cross(right)

  raised = wing_angle(bird, frame)
  right_wing = right * raised.cos() + up * raised.sin()
  left_wing = up * raised.sin() - right * raised.cos()
  shoulder = bird.position + forward * 0.025
  wrist = bird.position + forward * 0.035
  tip = bird.position - forward * 0.075
  [
    seen(bird.position + forward * 0.06, bird.position - forward * 0.1, 0.027, 0.011),
    seen(shoulder, wrist + right_wing * 0.085, 0.024, 0.021),
    seen(shoulder, wrist + left_wing * 0.085, 0.024, 0.021),
    seen(wrist + right_wing * 0.085, tip + right_wing * 0.21, 0.021, 0.003),
    seen(wrist + left_wing * 0.085, tip + left_wing * 0.21, 0.021, 0.003),
  ]
}

// A swift flickers and glides by turns, and holds its wings up in a V as it drops into the chimney.
fn wing_angle(bird: Bird, frame: Int) -> F32 {
  seconds = F32(frame) * frame_seconds
  effort = smoothstep(0.3, 0.5, noise(vec2(bird.quirk, 200 + seconds * 1.2)))
  beat = (F32(tau) * (seconds * wingbeats_per_second + bird.quirk)).sin()
  dropping = smoothstep(1.3, 0.6, bird.position.y) * smoothstep(-1, -3, bird.velocity.y)
  shading.mix(0.6 * effort * beat - 0.1, 0.6 + 0.25 * beat, dropping)
}

fn seen(from: Vec3, to: Vec3, from_radius: F32, to_radius: F32) -> Stroke {
  Stroke {
    from: project(from),
    to: project(to),
    from_radius: from_radius * magnification(from),
    to_radius: to_radius * magnification(to),
  }
}
