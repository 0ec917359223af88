import ./tests/scenes { Pixel, Scene, gray, invalid_pixels }

fn is_valid(pixel: Pixel) -> Bool { Scene(1, 1, (_, _) => pixel).frame().is_valid(0) }

test "a bad value in any buffer makes its pixel invalid" {
  for pixel in invalid_pixels() { expect not is_valid(pixel) }
}

test "black, the sun and a sky with no surface are valid" {
  expect is_valid(Pixel { color: gray(0.0), albedo: gray(0.0), variance: 0.0 })
  expect is_valid(Pixel { color: gray(1.6e9), variance: 1e18 })
  expect is_valid(Pixel { depth: each(0.0, F32.infinity()), normal: Vec3.zero() })
}

test "any channel of a color or an albedo may be below zero by an eighth of the largest, and no more" {
  (low, high, largest) = (each(0..3), each(0..3), F32(each(1e-20, 1.0, 1e12)))
  if low == high { return }

  var channels = [largest / 2.0; 3]
  is_further = each(false, true)
  channels[high] = largest
  channels[low] = if is_further { (-largest / 8.0).nextafter(-1e30) } else { -largest / 8.0 }
  color = rgb_at(channels, 0)
  expect is_valid(each(Pixel { color }, Pixel { albedo: color })) == not is_further
}

test "a negative variance goes by the luminance with no negative channel" {
  color = Rgb { r: 0.0, g: -1.0, b: 8.0 }
  expect is_valid(Pixel { color, variance: -3.3e-5 })
  expect not is_valid(Pixel { color, variance: -3.4e-5 })
  expect not is_valid(Pixel { color: gray(0.0), variance: -1e-44 })
}
