import random
import shading { vec3 }

test "finds the same points as a search of them all" (seed: Int) {
  var rng = random.new(seed)
  radius: F32 = each(0.5, 1.4)
  points = List.filled_by(60, _ => vec3(F32(rng.normal()), F32(rng.normal()), F32(rng.normal())))
  neighbors = Neighbors(points, radius)
  for center in points {
    var found = List<Int>(), expected = List<Int>()
    neighbors.each_near(center, index => found.push(index))
    for index, point in points {
      if (point - center).length_squared() < radius * radius { expected.push(index) }
    }

    expect found.sorted() == expected
  }
}
