// The chimney, and how the viewer sees what's around it. The viewer is level with the rim, as if on
// a slope across the street, so a bird that drops below the rim is out of sight at once.
import shading { Vec2, Vec3 }

// `width` is the outside of the stack, in meters, both across and from front to back.
pub table Chimney | width: F32 {
  house           | 0.9
  school          | 1.6
  mill            | 2.4
}

const wall_thickness: F32 = 0.12
const viewer_distance: F32 = 34

// How far the opening reaches from its center.
pub fn Chimney.mouth_radius(self) -> F32 { @width / 2 - wall_thickness }

// How many times larger something looks at this position than it would at the chimney.
pub fn magnification(position: Vec3) -> F32 { viewer_distance / (viewer_distance + position.z) }

// Returns where a position seems to be, in meters to the right of the mouth's center and above it.
pub fn project(position: Vec3) -> Vec2 { position.xy() * magnification(position) }

// Returns whether the stack covers this point of the view.
pub fn Chimney.covers(self, point: Vec2) -> Bool { point.y < 0 and point.x.abs() < @width / 2 }
