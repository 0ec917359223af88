import ../tests/scenes { Pixel, Scene, gray, invalid_pixels, is_close }

fn separated(pixel: Pixel) -> Light { separate(Scene(1, 1, (_, _) => pixel).frame()).at(0) }

test "a dark and a pale surface in the same light have the same lighting" {
  albedo = Rgb { r: each(0.1, 0.9), g: 0.5, b: each(0.02, 1.0) }
  noise = 0.1 * luminance(albedo * 2.0)
  light = separated(Pixel { color: albedo * 2.0, albedo, variance: noise * noise })
  expect is_close(light.color, gray(2.0), 1e-5)
  expect light.variance.is_near(0.04, 1e-6)
}

test "putting the texture back gives the pixel again, even on a black surface" {
  pixel = Pixel {
    color: Rgb { r: each(0.0, 0.3), g: each(0.0, 7.0), b: 0.0 },
    albedo: Rgb { r: each(0.0, 0.8), g: each(0.0, 1e-5, 2.0), b: 0.5 },
  }

  light = separated(pixel)
  expect is_close(light.color_on(pixel.albedo), pixel.color, 1e-5)
  expect light.deviation_on(pixel.albedo).powi(2).is_near(pixel.variance, 1e-7)
}

test "nothing of an invalid pixel gets into the lighting" {
  for pixel in invalid_pixels() {
    expect separated(pixel) == Light { color: black, variance: 0.0 }
  }
}

test "filling reaches every pixel" {
  var lighting = Lighting(each(0, 1, 4096, 8193))
  lighting.fill(pixel => Light { color: gray(F32(pixel)), variance: 1.0 })
  for pixel in 0..lighting.size() {
    expect lighting.at(pixel) == Light { color: gray(F32(pixel)), variance: 1.0 }
  }
}
