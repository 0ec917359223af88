import shading { Rgb }
import ../tests/scenes { Pixel, Scene, gray, invalid_pixels }

fn can_share(a: Pixel, b: Pixel) -> Bool {
  scene = Scene(2, 1, (x, _) => if x == 0 { a } else { b })
  guides = Guides(scene.frame())
  guides.at(0).can_share(guides.at(1))
}

// Compares the middle of a picture that's 9 pixels square with a pixel near its corner.
fn mismatch(pixel_at: fn(Int, Int) -> Pixel) -> F32 {
  scene = Scene(9, 9, pixel_at)
  guides = Guides(scene.frame())
  guides.at(4 * 9 + 4).mismatch(guides.at(7 * 9 + 8), 4.0, 3.0)
}

test "light passes within an object, and not between two" (a: u32, b: u32) {
  expect can_share(Pixel { object: a }, Pixel { object: a, albedo: gray(0.1) })
  expect can_share(Pixel { object: a }, Pixel { object: b }) == (a == b)
}

test "an invalid pixel shares with nobody" {
  for bad in invalid_pixels() {
    expect not can_share(Pixel {}, bad) and not can_share(bad, Pixel {}) and not can_share(bad, bad)
  }
}

test "a surface that reflects none of a channel only shares with others like it" {
  red = Pixel { albedo: Rgb { r: 0.8, g: 0.0, b: 0.0 } }
  expect can_share(red, Pixel { albedo: Rgb { r: 0.3, g: 0.0, b: 0.0 } })
  expect not can_share(red, Pixel { albedo: each(gray(0.0), gray(0.8)) })
}

test "a steep floor agrees with itself, in any unit of length" {
  unit: F32 = each(1e-3, 1.0, 1e6)
  expect mismatch((x, y) => Pixel { depth: unit / F32(20 - x + 3 * y) }) < 0.001
}

test "a step in depth doesn't agree, even right beside it" {
  edge = each(4, 5, 7)
  expect mismatch((x, _) => Pixel { depth: if x <= edge { 4.0 } else { 4.2 } }) > 1.0
}

test "a thin rail doesn't agree with the wall behind it" {
  expect mismatch((x, _) => Pixel { depth: if x == 4 { 4.0 } else { 4.2 } }) > 1.0
}

test "a gentle curve agrees, and a crease doesn't" {
  degrees: F32 = each(5.0, 30.0, 90.0, 180.0)
  turned = Vec3 { x: degrees.to_radians().sin(), y: 0.0, z: degrees.to_radians().cos() }
  found = mismatch((x, _) => if x < 6 { Pixel {} } else { Pixel { normal: turned } })
  expect if degrees == 5.0 { found < 0.05 } else { found > 1.0 }
}

test "the sky agrees with itself, and with no surface" {
  sky = Pixel { depth: each(0.0, F32.infinity()), normal: Vec3.zero() }
  expect mismatch((_, _) => sky) == 0.0
  expect mismatch((x, _) => if x < 6 { sky } else { Pixel {} }) > 1.0
}
