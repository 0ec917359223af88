// Light never crosses between objects.

import random
import ../frame { rgb_at }
import ./answers { answer, bits_at }
import ./scenes { Pixel, Scene, any_other_object, any_pixel, any_scene, gray }

test "nothing about other objects changes an object's pixels" (seed: u32) {
  var rng = random.new(seed)
  scene = any_scene(edit rng)
  changed = Scene(scene.width, scene.height, (x, y) => {
    pixel = scene.pixel(y * scene.width + x)
    if pixel.object == 0 { return pixel }
    Pixel { ..any_pixel(edit rng), object: any_other_object(edit rng) }
  })

  (before, after) = (answer(scene).picture, answer(changed).picture)
  for pixel, object in scene.object {
    if object == 0 { expect bits_at(before, pixel) == bits_at(after, pixel) }
  }
}

// Cleans a flat wall on which only the numbers tell a black object from a lit one.
fn expect_kept_apart(width: Size, height: Size, dark: u32, lit: u32, is_lit: fn(Int, Int) -> Bool) {
  scene = Scene(width, height, (x, y) => {
    if is_lit(x, y) {
      Pixel { object: lit, variance: 1.0 }
    } else {
      Pixel { color: gray(0.0), object: dark, variance: 1.0 }
    }
  })

  output = answer(scene).picture
  for pixel, object in scene.object {
    expect (rgb_at(output, pixel) == gray(0.0)) == (object == dark)
  }
}

test "slats of two objects don't blend, anywhere across a wide frame" {
  set_time_limit(120s)
  first = each(0, 1000, 2000, 4050)
  expect_kept_apart(4096, 4, 1, 2, (x, _) => x >= first and x % 2 == 1)
}

test "two objects don't blend, whichever one bit their numbers differ in" {
  (dark, bit, slat_width) = (u32(each(0, 0xffff_ffff)), each(0..32), each(1, 20))
  expect_kept_apart(40, 1, dark, dark ^ (u32(1) << bit), (x, _) => x / slat_width % 2 == 1)
}
