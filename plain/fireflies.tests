import shading { Rgb }
import ../tests/scenes { Pixel, Scene, gray, is_close }
import ./lighting { separate }

const firefly = Pixel { color: Rgb { r: 80.0, g: 40.0, b: 20.0 }, variance: 2000.0 }

// Returns what becomes of `pixels[at]`, in a picture that's three pixels square.
fn after_taming(pixels: [Pixel; 9], at: Int) -> Light {
  scene = Scene(3, 3, (x, y) => pixels[3 * y + x])
  var lighting = separate(scene.frame()), spare = Lighting(9)
  _ = tame(edit lighting, edit spare, Guides(scene.frame()))
  lighting.at(at)
}

test "a firefly is dimmed wherever it is, and keeps its hue" {
  at = each(0..9)
  var pixels = [Pixel {}; 9]
  pixels[at] = firefly
  light = after_taming(pixels, at)
  share = 4.0 / luminance(firefly.color)
  expect is_close(light.color, firefly.color * share, 1e-4)
  expect light.variance.is_near(firefly.variance * share * share, 1e-3)
}

test "a highlight that the renderer is sure of is hardly dimmed" {
  var pixels = [Pixel {}; 9]
  pixels[4] = Pixel { color: gray(50.0), variance: 0.01 }
  expect is_close(after_taming(pixels, 4).color, gray(49.7), 1e-3)
}

test "a bright pixel with a bright neighbor isn't isolated" {
  var pixels = [Pixel {}; 9]
  pixels[4] = firefly
  pixels[each(0, 1, 2, 3, 5, 6, 7, 8)] = firefly
  expect after_taming(pixels, 4).color == firefly.color
}

test "another object or an invalid pixel doesn't vouch for a firefly" {
  var pixels = [Pixel {}; 9]
  pixels[4] = firefly
  pixels[5] = each(Pixel { ..firefly, object: 1 }, Pixel { ..firefly, depth: F32.nan() })
  expect luminance(after_taming(pixels, 4).color).is_near(4.0, 1e-4)
}

test "an object that's one pixel in size is left alone" {
  var pixels = [Pixel {}; 9]
  pixels[4] = Pixel { ..firefly, object: 1 }
  expect after_taming(pixels, 4).color == firefly.color
}
