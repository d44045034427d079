// Finds the points near a place without looking at all of them, by sorting them into cubes.
import shading { Vec3 }

type Cube = (Int, Int, Int)

pub type Neighbors { points: List<Vec3>, radius: F32, cubes: Map<Cube, List<Int>> }

pub fn Neighbors.new(take points: List<Vec3>, radius: F32) -> Neighbors {
  require radius > 0

  var cubes = Map<Cube, List<Int>>()
  for index, point in points {
    cubes.get_or_insert(cube_at(point, 2 * radius), []).push(index)
  }

  Neighbors { points, radius, cubes }
}

fn cube_at(point: Vec3, side: F32) -> Cube {
  (whole(point.x / side), whole(point.y / side), whole(point.z / side))
}

fn whole(x: F32) -> Int { x.floor().to_int() else panic("a bird's position is finite") }

// Calls `visit` with the index of each point that's within the radius of `center`.
pub fn Neighbors.each_near(self, center: Vec3, visit: fn(Int)) {
  reach = Vec3 { x: @radius, y: @radius, z: @radius }
  low = cube_at(center - reach, 2 * @radius)
  high = cube_at(center + reach, 2 * @radius)
  for x in low.0..=high.0 {
    for y in low.1..=high.1 {
      for z in low.2..=high.2 {
        indexes = @cubes.get((x, y, z)) else continue
        for index in indexes {
          if (@points[index] - center).length_squared() < @radius * @radius { visit(index) }
        }
      }
    }
  }
}
