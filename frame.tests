import ./scenes { Pixel, Scene, gray, invalid_pixels }

fn is_valid(pixel: Pixel) -> Bool { Scene(1, 1, (_, _) => pixel).frame().is_valid(0) }

test "a bad value in any buffer makes its pixel invalid" {
  for pixel in invalid_pixels() { expect not is_valid(pixel) }
}

test "black, the sun and a sky with no surface are valid" {
  expect is_valid(Pixel { color: gray(0.0), albedo: gray(0.0), variance: 0.0 })
  expect is_valid(Pixel { color: gray(1.6e9), variance: 1e18 })
  expect is_valid(Pixel { depth: each(0.0, F32.infinity()), normal: Vec3.zero() })
}
