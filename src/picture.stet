// A picture of the scene, and where each point of the scene falls in it.
import shading { Rgb, Vec2, vec2 }

pub table Resolution | width: Size | height: Size {
  tiny               | 160         | 90
  small              | 640         | 360
  medium             | 960         | 540
  large              | 1280        | 720
  full               | 1920        | 1080
}

// Every resolution shows the same scene: this many meters across, at the chimney's distance.
const scene_width: F32 = 18

// How far the rim is above the bottom of the picture, in meters.
const rim_height: F32 = 2.4

pub fn Resolution.pixels_per_meter(self) -> F32 { F32(@width) / scene_width }

// The rim lies exactly between two rows of pixels, so that a bird disappears cleanly behind it.
fn Resolution.rim(self) -> Vec2 {
  vec2(F32(@width) / 2, (F32(@height) - rim_height * @pixels_per_meter()).round())
}

// Converts meters right of and above the mouth to pixels right of and below the top left corner.
pub fn Resolution.to_pixel(self, point: Vec2) -> Vec2 {
  @rim() + vec2(point.x, -point.y) * @pixels_per_meter()
}

pub fn Resolution.to_scene(self, pixel: Vec2) -> Vec2 {
  offset = (pixel - @rim()) / @pixels_per_meter()
  vec2(offset.x, -offset.y)
}

// Red, green and blue, in sRGB.
pub type Color = [u8; 3]

pub type Picture { pub readonly resolution: Resolution, pixels: List<Color> }

// Makes a picture from the light at each point of the scene, taking four samples for each pixel.
pub fn Picture.shaded(resolution: Resolution, light_at: fn(Vec2) -> Rgb) -> Picture {
  var pixels = List<Color>()
  for y in 0..resolution.height {
    for x in 0..resolution.width {
      var light = shading.black
      for sample in [
        vec2(0.375, 0.125),
        vec2(0.875, 0.375),
        vec2(0.625, 0.875),
        vec2(0.125, 0.625),
      ] {
        light += light_at(resolution.to_scene(vec2(F32(x), F32(y)) + sample)) / 4
      }

      encoded = light.to_srgb() * 255
      pixels.push([byte(encoded.r), byte(encoded.g), byte(encoded.b)])
    }
  }

  Picture { resolution, pixels }
}

fn byte(level: F32) -> u8 { u8((level + 0.5).to_int_clamped(0, 255)) }

pub fn Picture.at(self, x: Int, y: Int) -> Color { @pixels[y * @resolution.width + x] }

// Paints over a pixel, with an opacity from 0 to 1.
pub fn Picture.paint(edit self, x: Int, y: Int, color: Color, opacity: F32) {
  require 0 <= x < @resolution.width and 0 <= y < @resolution.height

  edit pixel = @pixels[y * @resolution.width + x]
  for channel in 0..3 {
    pixel[channel] = byte(shading.mix(F32(pixel[channel]), F32(color[channel]), opacity))
  }
}

fn Resolution.ppm_header(self) -> Text { "P6\n{@width} {@height}\n255\n" }

// The bytes in the PPM file of any picture at this resolution.
pub fn Resolution.ppm_size(self) -> Int { @ppm_header().size + 3 * @width * @height }

// Returns the picture as a binary PPM file.
pub fn Picture.ppm(self) -> List<u8> {
  var file = concat([@resolution.ppm_header()])
  file.reserve(3 * @pixels.size)
  for pixel in @pixels { file.extend(pixel) }
  file
}

test "a PPM file has its header, and then each pixel from the top left" {
  var picture =
    Picture.shaded(:tiny, point => if point.y > 0 { shading.white } else { shading.black })
  picture.paint(1, 0, [10, 20, 30], 1)
  picture.paint(159, 89, [10, 20, 30], 0.5)
  pixels = picture.ppm()
  body = pixels.strip_prefix("P6\n160 90\n255\n") else panic("the header is wrong")
  expect body.size == 160 * 90 * 3 and pixels.size == Resolution.tiny.ppm_size()
  expect body.first_items(6) == [255, 255, 255, 10, 20, 30]
  expect body.last_items(6) == [0, 0, 0, 5, 10, 15]
}
