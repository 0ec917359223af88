// What smoothing removes, and what it leaves: exact pixels, textures, edges and shadows.

import math { tau }
import random
import shading { Rgb }
import vectors { Vec3 }
import ../denoise { Settings }
import ../frame { rgb_at }
import ../plain/lighting { luminance }
import ./answers { Answer, answer, bits_at, has_color, layered_answer }
import ./scenes { Pixel, Scene, any_scene, channels, grainy, gray, is_close, square }

test "a pixel with zero variance is kept, and every other comes out as a real color" (seed: u32) {
  var rng = random.new(seed)
  scene = any_scene(edit rng)
  output = answer(scene).picture
  for pixel, variance in scene.variance {
    if variance == 0.0 {
      expect bits_at(output, pixel) == bits_at(scene.color, pixel)
    } else {
      expect channels(rgb_at(output, pixel)).all(channel => channel.is_finite() and channel >= 0.0)
    }
  }
}

// Adds grain to a picture, and expects cleaning to bring every pixel back to within `tolerance`.
fn expect_restored(grain: F32, tolerance: F32, pixel_at: fn(Int, Int) -> Pixel) {
  truth = Scene(32, 24, pixel_at)
  output = answer(grainy(truth, grain, 1)).picture
  for pixel in 0..truth.object.size {
    expect is_close(rgb_at(output, pixel), rgb_at(truth.color, pixel), tolerance)
  }
}

test "a fine texture survives while its grain goes" {
  dark = each(gray(0.2), gray(0.0), Rgb { r: 0.7, g: 0.0, b: 0.1 })
  expect_restored(0.4, 0.03, (x, y) => {
    albedo = if (x + y) % 2 == 0 { gray(0.9) } else { dark }
    Pixel { color: albedo * 0.5, albedo }
  })
}

test "an edge that's fainter than the grain stays sharp if any guide shows it" {
  beyond = each(
    Pixel { object: 1 },
    Pixel { depth: 4.2 },
    Pixel { normal: Vec3 { x: 1.0, y: 0.0, z: 0.0 } },
  )
  expect_restored(0.4, 0.04, (x, _) => if x < 16 {
    Pixel {}
  } else {
    Pixel { ..beyond, color: gray(0.65) }
  })
}

// The model borrows these limits from the code, so no proof would notice a change to one.
test "two pixels blend up to each limit in NOTES.md, and no further" {
  share: F32 = each(0.95, 1.05)
  (own, turn) = (Pixel { variance: 0.5 }, (29.0 * share).to_radians())
  brighter = Pixel { ..own, color: gray(0.6) }
  other = each(
    Pixel { ..brighter, depth: own.depth * (1.0 + 0.02 * share) },
    Pixel { ..brighter, normal: Vec3 { x: turn.sin(), y: 0.0, z: turn.cos() } },
    Pixel { ..own, color: own.color + gray(6.0 * share) },
  )

  // Each is two pixels wide, so that neither is a firefly.
  scene = Scene(4, 1, (x, _) => if x < 2 { own } else { other })
  alone = Scene(4, 1, (x, _) => if x < 2 { own } else { Pixel { ..other, object: 1 } })
  once = Settings { passes: 1 }
  expect (answer(scene, once).picture[3] > answer(alone, once).picture[3]) == (share < 1.0)
}

test "smoothing doesn't shift an even gradient" {
  scene = Scene(5, 5, (x, y) => Pixel { color: gray(F32(1 + x + 2 * y)), variance: 100.0 })
  output = answer(scene, Settings { passes: 1 }).picture
  expect is_close(rgb_at(output, 12), rgb_at(scene.color, 12), 1e-4)
}

test "a steep floor is smoothed" {
  expect_restored(0.4, 0.06, (_, y) => Pixel { depth: 100.0 / F32(y + 20) })
}

test "an edge between two equally bright colors of light is blurred, and isn't listed" {
  (red, green) = (Rgb { r: 1.0, g: 0.0, b: 0.0 }, Rgb { r: 0.0, g: 0.2973, b: 0.0 })
  scene = Scene(16, 16, (x, _) => Pixel { color: if x < 8 { red } else { green }, variance: 1e-4 })
  Answer { picture, tiles } = answer(scene)
  expect has_color(picture, 0, Rgb { r: 0.7508, g: 0.0741, b: 0.0 })
  expect has_color(picture, 8 * 16 + 7, Rgb { r: 0.3365, g: 0.1973, b: 0.0 })
  expect tiles.is_empty()
}

test "a shadow that's stronger than the grain stays sharp, though no guide shows it" {
  expect_restored(0.1, 0.02, (_, y) => Pixel { color: gray(if y < 12 { 1.0 } else { 0.2 }) })
}

const sunlit = Pixel { color: gray(20.0) }

// The edge runs through column 16, where 4 of 8 samples are lit.
fn across_edge(column: Int, beyond: Pixel) -> Pixel {
  if column < 16 { return Pixel { color: gray(0.05), variance: 1e-6 } }
  if column == 16 { Pixel { color: gray(10.025), variance: 14.2 } } else { beyond }
}

type Turn = upright | mirrored | transposed

fn Turn.column(self, x: Int, y: Int) -> Int {
  match self {
    :upright => x
    :mirrored => 63 - x
    :transposed => y
  }
}

test "a shadow stays dark beside an edge of sunlight that runs through its neighbors" {
  set_time_limit(120s)
  (turn, ceiling) = (each(Turn.all), each(F64.infinity(), 4.0))
  scene = square((x, y) => across_edge(turn.column(x, y), sunlit))
  for i, value in answer(scene, Settings { ceiling }).picture {
    if turn.column(i / 3 % 64, i / 3 / 64) < 16 { expect value.is_near(0.05, 0.005) }
  }
}

test "a wall stays dark beside a window" {
  sky = Pixel { ..sunlit, depth: 0.0, normal: Vec3.zero(), object: 1, variance: 0.0 }
  for i, value in answer(square((x, _) => across_edge(x, sky))).picture {
    if i / 3 % 64 < 16 { expect value.is_near(0.05, 0.005) }
    if i / 3 % 64 > 16 { expect value == 20.0 }
  }
}

test "a shadow stays dark in a layer" {
  scenes = [Scene(32, 8, (_, _) => Pixel {}), Scene(32, 8, (x, _) => across_edge(x, sunlit))]
  for i, value in layered_answer(scenes, wants_layers: false).picture {
    if i / 3 % 32 < 16 { expect value.is_near(0.55, 0.005) }
  }
}

// The model borrows these limits from the code, so no proof would notice a change to one.
test "a pixel takes light up to NOTES.md's limit if it's sure of its own, and beyond if it isn't" {
  (deviations, ratio): (F32, F32) = (each(7.9, 8.1, F32.infinity()), each(12.5, 13.5))
  dark = Pixel { color: gray(1.0), variance: (1.0 / deviations).powi(2) }
  bright = Pixel { color: gray(ratio), variance: 1000.0 }

  // One with zero variance keeps its color, but is doubted if smoothing would have changed it.
  scene = Scene(4, 1, (x, _) => if x < 2 { dark } else { bright })
  settings = Settings { passes: 1, tile_size: 1, target_noise: 0.3 }
  Answer { picture, tiles } = answer(scene, settings)
  if dark.variance == 0.0 {
    expect tiles.any(tile => tile.x == 1)
  } else {
    expect (picture[3] > 1.00001) == (deviations < 8.0 or ratio < 13.0)
  }
}

// Renders a textured wall with a few samples a pixel, each of which is up to 10% off. The light is
// `shadow` on one side of a straight or round edge, and from 10 to 10,000 times that on the other.
fn any_edge(shadow: F32, edit rng: random.Rng) -> Scene {
  (count, lit) = (2 + rng.below(31), shadow * F32(F64(10).pow(1.0 + 3.0 * rng.float())))
  (angle, radius) = (tau * rng.float(), [4.0, 9.0, 1000.0][rng.below(3)])
  (center_x, center_y) = (8.0 + radius * angle.cos(), 8.0 + radius * angle.sin())
  is_lit_inside = rng.below(2) == 0
  Scene(16, 16, (x, y) => {
    samples = List.filled_by(count, _ => {
      (dx, dy) = (F64(x) + rng.float() - center_x, F64(y) + rng.float() - center_y)
      is_lit = (dx * dx + dy * dy < radius * radius) == is_lit_inside
      (if is_lit { lit } else { shadow }) * F32(0.9 + 0.2 * rng.float())
    })

    mean = samples.sum() / F32(count)
    spread = samples.sum(sample => (sample - mean).powi(2)) / F32(count * (count - 1))
    albedo = Rgb { r: F32(0.1 + 0.8 * rng.float()), g: 0.5, b: F32(0.1 + 0.8 * rng.float()) }
    Pixel { color: albedo * mean, albedo, variance: spread * luminance(albedo).powi(2) }
  })
}

test "no edge of light makes a shadow that the renderer is sure of glow" (seed: u32) {
  set_time_limit(120s)
  var rng = random.new(seed)
  shadow = F32(F64(10).pow(6.0 * rng.float() - 4.0))
  scene = any_edge(shadow, edit rng)
  picture = answer(scene, Settings { passes: 1 + rng.below(5) }).picture
  for pixel in 0..scene.object.size {
    truth = shadow * luminance(rgb_at(scene.albedo, pixel))
    if luminance(rgb_at(scene.color, pixel)) < 1.1 * truth {
      expect luminance(rgb_at(picture, pixel)) < 3.0 * truth
    }
  }
}
