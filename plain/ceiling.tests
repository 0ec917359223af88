import random
import shading { Rgb }
import ../tests/scenes { Pixel, Scene, any_ceiling, any_pixel, channels, gray, is_close }

fn held(pixel: Pixel, ceiling: Ceiling) -> Light {
  held_at(Scene(1, 1, (_, _) => pixel).frame(), 0, ceiling)
}

test "a pixel over the ceiling keeps its hue, and its variance shrinks by the square" {
  color = Rgb { r: 8.0, g: 4.0, b: 2.0 }
  found = held(Pixel { color, variance: 1.0 }, F64(luminance(color)) / 4.0)
  expect found == Light { color: color / 4.0, variance: 0.0625 }
}

test "slightly negative numbers are dimmed as what they count as" {
  found = held(Pixel { color: Rgb { r: 10.0, g: 10.0, b: -1.0 }, variance: -0.001 }, 2.0)
  expect is_close(found.color, Rgb { r: 2.1556, g: 2.1556, b: 0.0 }, 1e-4)
  expect found.variance.is_near(0.001 * 0.21556 * 0.21556, 1e-8)
}

test "a gray that's just at the ceiling isn't over it, however its luminance rounds" {
  for level in 1..=100 {
    color = gray(F32(level))
    expect held(Pixel { color }, F64(level)) == Light { color, variance: 0.01 }
  }
}

test "the brightest pixel is dimmed to a tiny ceiling, and not past it" {
  expect (held(Pixel { color: gray(1e12) }, 1e-35).color.g / 1e-35).is_near(1.0, 1e-6)
}

test "no pixel is brightened, or left over the ceiling by more than rounding" (seed: u32) {
  var rng = random.new(seed)
  (scene, ceiling) = (Scene(32, 1, (_, _) => any_pixel(edit rng)), any_ceiling(edit rng))
  frame = scene.frame()
  for pixel in 0..32 {
    if not frame.is_valid(pixel) { continue }

    found = held_at(frame, pixel, ceiling)
    expect channels(frame.color_at(pixel) - found.color).all(lost => lost >= 0.0)
    expect 0.0 <= found.variance <= frame.variance[pixel].abs()
    expect F64(luminance(found.color)) <= ceiling * 1.000001 + 1e-44
  }
}
