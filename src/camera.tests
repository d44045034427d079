import shading { Vec3, vec3 }

fn camera_at(chimney: Chimney, resolution: Resolution) -> Camera {
  Camera(Setup { flock_size: 1, chimney, difficulty: :expert, seed: 1 }, resolution)
}

// Returns how many pixels a bird at this position changes.
fn Camera.pixels_of(self, position: Vec3) -> Int {
  bird = Bird { position, velocity: vec3(6, 0, 0), acceleration: vec3(0, 0, 10), quirk: 0 }
  empty = @draw(Shot { frame: 0, birds: [] })
  drawn = @draw(Shot { frame: 0, birds: [bird] })
  var changed = 0
  for y in 0..drawn.resolution.height {
    for x in 0..drawn.resolution.width {
      if drawn.at(x, y) != empty.at(x, y) { changed += 1 }
    }
  }

  changed
}

test "a bird shows against the sky, and not through the stack" {
  camera = camera_at(each(Chimney.all), :small)
  expect camera.pixels_of(vec3(0, 2, 0)) > 20
  expect camera.pixels_of(vec3(0, 2, -8)) > camera.pixels_of(vec3(0, 2, 8))
  expect 0 < camera.pixels_of(vec3(0, 0, 0)) < camera.pixels_of(vec3(0, 2, 0))
  expect camera.pixels_of(vec3(0, -0.4, 2)) == 0
  expect camera.pixels_of(vec3(2, -0.4, 2)) > 20
}

test "a bird at the picture's edge is cut off" {
  camera = camera_at(:school, :tiny)
  expect camera.pixels_of(each(vec3(9, 2, 0), vec3(-9, 2, 0), vec3(0, 7.7, 0))) > 0
  expect camera.pixels_of(each(vec3(30, 2, 0), vec3(-30, 2, 0), vec3(0, 50, 0))) == 0
}

test "the clock shows the second that the answer sheet uses" {
  image = camera_at(:school, :tiny).draw(Shot { frame: 25 * 72 + each(0, 24), birds: [] })
  rows = List.filled_by(5, y => {
    List.filled_by(15, x => if image.at(3 + x, 82 + y) == clock_color { "#" } else { "." }).join("")
  })

  expect rows.join("\n") == """
    .#.......#..###
    ##...#..##....#
    .#.......#..###
    .#...#...#..#..
    ###.....###.###
    """
}
