import random { Rng }
import shading { Vec3, vec3 }
import ./difficulty { Difficulty }

fn camera_at(chimney: Chimney, resolution: Resolution) -> Camera {
  Camera(Setup { flock_size: 1, chimney, difficulty: :expert, seed: 1 }, resolution)
}

// A bird that's flying level, to the right, and banking.
fn level_bird(position: Vec3) -> Bird {
  Bird { position, velocity: vec3(6, 0, 0), acceleration: vec3(0, 0, 10), quirk: 0 }
}

// Returns how many pixels a bird at this position changes.
fn Camera.pixels_of(self, position: Vec3) -> Int {
  empty = @draw(Shot { frame: 0, birds: [] })
  drawn = @draw(Shot { frame: 0, birds: [level_bird(position)] })
  var changed = 0
  for y in 0..drawn.resolution.height {
    for x in 0..drawn.resolution.width {
      if drawn.at(x, y) != empty.at(x, y) { changed += 1 }
    }
  }

  changed
}

test "a bird shows against the sky, and not through the stack" {
  camera = camera_at(each(Chimney.all), :small)
  expect camera.pixels_of(vec3(0, 2, 0)) > 20
  expect camera.pixels_of(vec3(0, 2, -8)) > camera.pixels_of(vec3(0, 2, 8))
  expect 0 < camera.pixels_of(vec3(0, 0, 0)) < camera.pixels_of(vec3(0, 2, 0))
  expect camera.pixels_of(vec3(0, -0.4, 2)) == 0
  expect camera.pixels_of(vec3(2, -0.4, 2)) > 20
}

test "a bird at the picture's edge is cut off" {
  camera = camera_at(:school, :tiny)
  expect camera.pixels_of(each(vec3(9, 2, 0), vec3(-9, 2, 0), vec3(0, 7.7, 0))) > 0
  expect camera.pixels_of(each(vec3(30, 2, 0), vec3(-30, 2, 0), vec3(0, 50, 0))) == 0
}

// Returns the clock's five rows in a tiny picture, with a # for each pixel that's lit.
fn clock_dots(image: Picture, width: Size) -> Text {
  rows = List.filled_by(5, y => {
    List.filled_by(width, x => if image.at(3 + x, 82 + y) == clock_color { "#" } else { "." })
  })

  rows.map(row => row.join("")).join("\n")
}

test "the clock shows the second that the answer sheet uses" {
  image = camera_at(:school, :tiny).draw(Shot { frame: 25 * 72 + each(0, 24), birds: [] })
  expect clock_dots(image, width: 15) == """
    .#.......#..###
    ##...#..##....#
    .#.......#..###
    .#...#...#..#..
    ###.....###.###
    """
}

// Birds in every attitude: around the rim, over each other, and across the picture's edges.
fn scattered_birds(seed: Int) -> List<Bird> {
  var rng = random.new(seed)
  List.filled_by(12, index => {
    center = [vec3(0, 0, 0), vec3(0, 3, 0), vec3(-9, 3, 0), vec3(9, 7.7, 0)][index % 4]
    position = center + any_vector(edit rng) * 0.4
    velocity = any_vector(edit rng) * 5
    Bird { position, velocity, acceleration: any_vector(edit rng) * 9, quirk: F32(index) }
  })
}

fn any_vector(edit rng: Rng) -> Vec3 {
  vec3(F32(rng.normal()), F32(rng.normal()), F32(rng.normal()))
}

// A slow model of Camera.draw, which tries every bird at every pixel.
fn Camera.draw_plainly(self, shot: Shot) -> Picture {
  var image = @draw(Shot { frame: shot.frame, birds: [] })
  resolution = image.resolution
  for bird in shot.birds {
    strokes = silhouette.strokes(bird, shot.frame)
    for y in 0..resolution.height {
      for x in 0..resolution.width {
        point = resolution.to_scene(vec2(F32(x) + 0.5, F32(y) + 0.5))
        if point.y < 0 and point.x.abs() < @chimney.width / 2 { continue }
        var distance = F32.infinity()
        for stroke in strokes { distance = min(distance, stroke.distance(point)) }
        opacity = 0.5 - distance * resolution.pixels_per_meter()
        if opacity > 0 { image.paint(x, y, bird_color, min(opacity, 1)) }
      }
    }
  }

  image
}

test "every bird of a shot is drawn, and drawn whole" (chimney: Chimney, seed: Int) {
  set_time_limit(120s)
  camera = camera_at(chimney, :tiny)
  shot = Shot { frame: seed.floor_mod(1000), birds: scattered_birds(seed) }
  expect camera.draw(shot) == camera.draw_plainly(shot)
}

test "the scene has the chimney and the light of its clip" {
  // A tiny picture has 160 pixels for 18 meters.
  (chimney, pixels) = each((Chimney.house, 8), (:school, 14), (:mill, 22))
  difficulty = each(Difficulty.all)
  image = Camera(Setup { flock_size: 1, chimney, difficulty, seed: 1 }, :tiny).backdrop
  expect image == scenery.backdrop(chimney, difficulty, :tiny)

  // The rim lies between rows 68 and 69.
  reds = List.filled_by(160, x => (Int(image.at(x, 68)[0]), Int(image.at(x, 69)[0])))
  expect reds.count(((above, below)) => 4 * below < 3 * above) == pixels
}

test "every size shows a bird at the same place in the scene" {
  set_time_limit(120s)
  (resolution, width) =
    each((Resolution.tiny, 160), (:small, 640), (:medium, 960), (:large, 1280), (:full, 1920))
  height = width * 9 / 16
  camera = Camera { chimney: :school, backdrop: Picture.shaded(resolution, _ => shading.white) }
  image = camera.draw(Shot { frame: 0, birds: [level_bird(vec3(4.5, 2.1, 0))] })
  expect image.ppm().starts_with("P6\n{width} {height}\n255\n")

  // The bird is a quarter of the scene's width right of the chimney, and as far above the bottom.
  expect image.at(3 * width / 4, height - width / 4)[0] < 200
  expect image.at(width / 4, height - width / 4) == [255, 255, 255]
}

test "the clock has every digit" {
  var image = Picture.shaded(:tiny, _ => shading.black)
  draw_clock(edit image, "0123456789")
  expect clock_dots(image, width: 39) == """
    ###..#..###.###.#.#.###.###.###.###.###
    #.#.##....#...#.#.#.#...#.....#.#.#.#.#
    #.#..#..###.###.###.###.###...#.###.###
    #.#..#..#.....#...#...#.#.#...#.#.#...#
    ###.###.###.###...#.###.###...#.###.###
    """
}

test "a bird stands out against the darkest sky" {
  camera = camera_at(:school, :small)
  for height in 1..=7 {
    position = vec3(0, F32(height), 0)
    y = camera.backdrop.resolution.to_pixel(position.xy()).y.to_int_clamped(0, 359)
    body = camera.draw(Shot { frame: 0, birds: [level_bird(position)] }).at(320, y)
    expect 2 * body.sum(level => Int(level)) < camera.backdrop.at(320, y).sum(level => Int(level))
  }
}
