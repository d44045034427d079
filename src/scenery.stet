// What stands still in a clip: the evening sky, the trees, the roof and the chimney.
import shading { Rgb, Vec2, exp, fract, noise, smoothstep, srgb, vec2 }
import ./chimney { Chimney }
import ./difficulty { Difficulty }
import ./picture { Picture, Resolution }

data Sky { horizon: u32, middle: u32, top: u32, cloud: u32 }

// A harder clip is set later in the evening, when the birds stand out less.
table sky_for(difficulty: Difficulty) -> Sky {
  :easy   => Sky { horizon: 0xffe2a8, middle: 0xd5dde6, top: 0x8fb4e0, cloud: 0xfff0dc }
  :medium => Sky { horizon: 0xffc07a, middle: 0xc4b4c4, top: 0x6c8cc4, cloud: 0xffc4a8 }
  :hard   => Sky { horizon: 0xf8985c, middle: 0x9c84a8, top: 0x4a5c9c, cloud: 0xd88c94 }
  :expert => Sky { horizon: 0xc86c50, middle: 0x665c8c, top: 0x303c70, cloud: 0x54486c }
}

pub fn backdrop(chimney: Chimney, difficulty: Difficulty, resolution: Resolution) -> Picture {
  sky = sky_for(difficulty)
  ambient = srgb(sky.middle).mix(srgb(sky.horizon), 0.4)
  Picture.shaded(resolution, point => {
    if building(chimney, point) is some(surface) { return surface * ambient }
    if point.y < tree_line(point.x, 0) { return srgb(0x28302c) * ambient }
    if point.y < tree_line(point.x, 1) { return srgb(0x686478) * ambient }
    sky.light_at(point)
  })
}

fn Sky.light_at(self, point: Vec2) -> Rgb {
  clear = srgb(@horizon)
    .mix(srgb(@middle), 1 - exp(-max(point.y + 1.8, 0) * 0.42 * (1 + 0.035 * point.x)))
    .mix(srgb(@top), smoothstep(0.5, 8.5, point.y))
  streaks = vec2(point.x * 0.17 + 9, point.y * 0.8 + point.x * 0.05 + 20)
  density = 0.58 * noise(streaks) + 0.28 * noise(streaks * 2.3) + 0.14 * noise(streaks * 5.1)
  clear.mix(srgb(@cloud), 0.5 * smoothstep(0.5, 0.8, density))
}

// The height of a row of trees. They stay below any bird, so that only the stack can hide one.
fn tree_line(x: F32, row: F32) -> F32 {
  crowns = 0.7 * noise(vec2(x * 0.7 + 30, row * 7)) + 0.2 * noise(vec2(x * 3 + 30, row * 7))
  leaves = 0.08 * noise(vec2(x * 11 + 200, row * 7))
  -2.5 + 0.3 * row + crowns + leaves
}

// Returns the color of the chimney or its roof, if one of them is at this point.
fn building(chimney: Chimney, point: Vec2) -> Rgb? {
  if point.y < roof_line(chimney, point.x) { return roof(chimney, point) }
  if not chimney.covers(point) { return none }

  across = point.x / chimney.width + 0.5
  sunlight = if chimney is :mill {
    0.35 + 1.1 * (1 - across) * smoothstep(-0.1, 0.15, across)  // The mill's stack is round.
  } else if across < 0.18 {
    1.25
  } else {
    0.7
  }

  masonry(chimney, point) * sunlight
}

fn roof_line(chimney: Chimney, x: F32) -> F32 {
  match chimney {
    :house => -1.35 - 0.6 * max((x - 1.2).abs() - 2.6, 0)
    :school => if x.abs() < 2.4 { -1.7 } else if x.abs() < 6.5 { -1.9 } else { -3 }
    :mill => if x > -5.4 { -2.3 + 0.55 * fract(x / 1.8) } else { -3 }
  }
}

fn roof(chimney: Chimney, point: Vec2) -> Rgb {
  depth = roof_line(chimney, point.x) - point.y
  is_edge = depth < 0.06 or (chimney is :house and fract(point.y * 6) < 0.2)
  srgb(if is_edge { 0x504850 } else { 0x3a343c })
}

fn masonry(chimney: Chimney, point: Vec2) -> Rgb {
  if point.y > -0.16 { return srgb(0x6c6460) }                                   // The capstone.
  if point.y > -0.22 { return srgb(0x302828) }                                   // Its shadow.
  if chimney is :mill and fract(point.y * 1.3) < 0.08 { return srgb(0x302c30) }  // An iron band.

  course = (point.y * 9).floor()
  along = point.x * 4 + course * 0.5
  if fract(point.y * 9) < 0.2 or fract(along) < 0.09 { return srgb(0x584844) }

  soot = 0.55 + 0.45 * smoothstep(0, -1, point.y)
  srgb(0x8c4c3c) * ((0.7 + 0.6 * noise(vec2(along.floor() + 40, course + 40))) * soot)
}

test "the sky is clear around the rim, and darker at each difficulty" {
  chimney = each(Chimney.all)
  var brightest = 3 * 255
  for difficulty in Difficulty.all {
    scene = backdrop(chimney, difficulty, :tiny)
    sky = scene.at(80, 67)
    brightness = sky.sum(level => Int(level))
    expect 2 * scene.at(80, 72).sum(level => Int(level)) < brightness < brightest
    brightest = brightness
  }

  for step in -90..=90 {
    x = F32(step) / 10
    expect max(roof_line(chimney, x), max(tree_line(x, 0), tree_line(x, 1))) < -1.2
  }
}
