// Draws a clip's frames: the backdrop, the birds that are in the air, and a clock.
import shading { vec2 }
import ./chimney { Chimney }
import ./flight { Setup }
import ./flocking { Bird }
import ./picture { Color, Picture, Resolution }
import ./scenery
import ./silhouette { Stroke }
import ./timing { clock, frames_per_second }

const bird_color: Color = [22, 18, 24]
const clock_color: Color = [236, 230, 220]

// The digits and then a colon, each as five rows of three dots.
const glyphs = [
  0b111_101_101_101_111,
  0b010_110_010_010_111,
  0b111_001_111_100_111,
  0b111_001_111_001_111,
  0b101_101_111_001_001,
  0b111_100_111_001_111,
  0b111_100_111_101_111,
  0b111_001_001_001_001,
  0b111_101_111_101_111,
  0b111_101_111_001_111,
  0b000_010_000_010_000,
]

// All that changes from one frame to the next. It doesn't say which birds will really go in, so the
// picture can't give that away.
pub data Shot { frame: Int, birds: List<Bird> }

pub type Camera { chimney: Chimney, backdrop: Picture }

pub fn Camera.new(setup: Setup, resolution: Resolution) -> Camera {
  backdrop = scenery.backdrop(setup.chimney, setup.difficulty, resolution)
  Camera { chimney: setup.chimney, backdrop }
}

pub fn Camera.draw(self, shot: Shot) -> Picture {
  claim draw_bird.calls.size == shot.birds.size

  var image = copy @backdrop
  for bird in shot.birds {
    draw_bird(edit image, silhouette.strokes(bird, shot.frame), @chimney)
  }

  draw_clock(edit image, clock(shot.frame / frames_per_second))
  image
}

// No bird flies below the rim in front of the stack, so the stack covers any that it overlaps.
fn draw_bird(edit image: Picture, strokes: [Stroke; 5], chimney: Chimney) {
  resolution = image.resolution
  scale = resolution.pixels_per_meter()
  var low = resolution.to_pixel(strokes[0].from), high = low
  for stroke in strokes {
    margin = vec2(1, 1) * (max(stroke.from_radius, stroke.to_radius) * scale + 1)
    for end in [stroke.from, stroke.to] {
      low = low.min(resolution.to_pixel(end) - margin)
      high = high.max(resolution.to_pixel(end) + margin)
    }
  }

  (width, height) = (resolution.width, resolution.height)
  for y in low.y.to_int_clamped(0, height)..high.y.to_int_clamped(0, height) {
    for x in low.x.to_int_clamped(0, width)..high.x.to_int_clamped(0, width) {
      point = resolution.to_scene(vec2(F32(x) + 0.5, F32(y) + 0.5))
      var distance = F32.infinity()
      for stroke in strokes { distance = min(distance, stroke.distance(point)) }
      coverage = shading.saturate(0.5 - distance * scale)
      if coverage > 0 and not chimney.covers(point) { image.paint(x, y, bird_color, coverage) }
    }
  }
}

fn draw_clock(edit image: Picture, time: Str) {
  dot = image.resolution.width.ceil_div(300)
  top = image.resolution.height - 8 * dot
  for place, character in time.bytes {
    glyph = glyphs[Int(character) - Int('0')]  // In ASCII, the colon comes right after 9.
    for y in 0..5 * dot {
      for x in 0..3 * dot {
        if ((glyph >> (14 - 3 * (y / dot) - x / dot)) & 1) == 1 {
          image.paint((3 + 4 * place) * dot + x, top + y, clock_color, 1)
        }
      }
    }
  }
}
