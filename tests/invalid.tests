// Invalid pixels, how they're filled in, and the slightly negative numbers that are still valid.

import random
import shading { Rgb }
import vectors { Vec3 }
import ../denoise { Settings }
import ../frame { rgb_at }
import ../tiles { Tile }
import ./answers { answer, bits_at }
import ./scenes {
  Pixel, Scene, any_mosaic, any_pixel, any_scene, channels, gray, invalid_pixels, is_close,
  with_slight_negatives,
}

test "an invalid pixel with no neighbors comes out black" {
  for pixel in invalid_pixels() {
    expect answer(Scene(1, 1, (_, _) => pixel)).picture == channels(gray(0.0))
  }
}

test "nothing about an invalid pixel changes another pixel" (seed: u32) {
  var rng = random.new(seed)
  scene = any_scene(edit rng)
  changed = Scene(scene.width, scene.height, (x, y) => {
    at = y * scene.width + x
    if scene.frame().is_valid(at) { return scene.pixel(at) }
    Pixel { ..any_pixel(edit rng), variance: F32.nan() }
  })

  (before, after) = (answer(scene).picture, answer(changed).picture)
  for pixel in 0..scene.object.size {
    if scene.frame().is_valid(pixel) { expect bits_at(before, pixel) == bits_at(after, pixel) }
  }
}

test "an invalid pixel is filled in from its own object, and its neighbors don't notice" {
  for bad in invalid_pixels() {
    scene = Scene(3, 3, (x, y) => {
      if x == 2 {
        Pixel { color: gray(3.0), object: 1 }
      } else if x == 1 and y == 1 {
        bad
      } else {
        Pixel {}
      }
    })

    output = answer(scene).picture
    for pixel in 0..9 {
      expect is_close(rgb_at(output, pixel), gray(if pixel % 3 == 2 { 3.0 } else { 0.5 }), 1e-5)
    }
  }
}

test "a pixel that's filled in keeps its own texture" {
  pixels = [
    Pixel {},
    Pixel { color: gray(F32.nan()), albedo: Rgb { r: 0.8, g: 0.4, b: 0.2 } },
    Pixel { color: gray(0.0), albedo: gray(0.0) },
  ]

  output = answer(Scene(3, 1, (x, _) => pixels[x])).picture
  expect is_close(rgb_at(output, 1), Rgb { r: 0.4, g: 0.2, b: 0.1 }, 1e-3)
}

test "a pixel that's filled in takes no light from across an edge" {
  wall = Pixel { color: gray(0.4), albedo: gray(0.8) }
  bright = Pixel { ..wall, color: gray(20.0) }
  beyond = each(
    Pixel { ..bright, albedo: gray(0.0) },
    Pixel { ..bright, depth: 40.0 },
    Pixel { ..bright, normal: Vec3 { x: 1.0, y: 0.0, z: 0.0 } },
  )

  (own, other) = each((wall, beyond), (beyond, wall))
  pixels = [other, Pixel { ..own, color: gray(F32.nan()) }, own]
  expect is_close(rgb_at(answer(Scene(3, 1, (x, _) => pixels[x])).picture, 1), own.color, 1e-3)
}

test "a pale pixel that's filled in from glossy black ones doesn't become a firefly" {
  pixels = [
    Pixel { color: gray(0.2), albedo: gray(0.0) },
    Pixel { color: gray(F32.nan()), albedo: gray(0.8) },
  ]

  expect is_close(rgb_at(answer(Scene(2, 1, (x, _) => pixels[x])).picture, 1), gray(0.2), 1e-3)
}

test "a pixel that has lost one guide is filled in by the others" {
  own = Pixel { color: gray(0.1), albedo: gray(0.2) }
  lost = each(
    Pixel { albedo: gray(0.8), depth: each(F32.nan(), -1.0) },
    Pixel {
      albedo: gray(0.8),
      normal: Vec3 { x: each(F32.nan(), F32.infinity()), y: 0.0, z: 0.0 },
    },
    Pixel { albedo: gray(each(F32.nan(), -1.0)) },
  )

  beyond = Pixel { color: gray(20.0), depth: 40.0, normal: Vec3 { x: 1.0, y: 0.0, z: 0.0 } }
  pixels = [beyond, lost, own]
  expected = gray(if lost.albedo.r == 0.8 { 0.4 } else { 0.1 })
  expect is_close(rgb_at(answer(Scene(3, 1, (x, _) => pixels[x])).picture, 1), expected, 1e-3)
}

test "a colored speck that's filled in from a white wall keeps its color" {
  albedo = each(gray(0.0), Rgb { r: 0.8, g: 0.0, b: 0.0 })
  pixels = [Pixel {}, Pixel { color: gray(F32.nan()), albedo }]
  expect is_close(rgb_at(answer(Scene(2, 1, (x, _) => pixels[x])).picture, 1), albedo * 0.5, 1e-3)
}

// Returns the valid pixels in the 3 by 3 around one.
fn valid_around(scene: Scene, pixel: Int) -> List<Int> {
  List.filled_by(scene.object.size, other => other).filter(other => {
    (other % scene.width - pixel % scene.width).abs() <= 1
      and (other / scene.width - pixel / scene.width).abs() <= 1
      and scene.frame().is_valid(other)
  })
}

test "surfaces that the guides tell apart keep their own light, even where it's lost" (seed: u32) {
  var rng = random.new(seed)
  (truth, surfaces) = any_mosaic(edit rng)
  var scene = copy truth
  for pixel in 0..surfaces.size {
    if rng.below(4) == 0 { scene.color[3 * pixel + rng.below(3)] = F32.nan() }
  }

  output = answer(scene).picture
  for pixel, surface in surfaces {
    (found, around) = (rgb_at(output, pixel), valid_around(scene, pixel))
    if around.any(other => surfaces[other] == surface) {
      expect is_close(found, rgb_at(truth.color, pixel), 1e-3)
    } else {
      // Its color can't be known, but a guess mustn't be brighter than all that touch it.
      var brightest = gray(0.0)
      for other in around { brightest = brightest.max(rgb_at(truth.color, other)) }
      expect is_close(found.max(brightest), brightest, 1e-3)
    }
  }
}

// Cleans a square in which every pixel is the same, and expects each to come out as `color`.
fn tiles_of_wall(side: Size, pixel: Pixel, color: Rgb, settings: Settings) -> List<Tile> {
  found = answer(Scene(side, side, (_, _) => pixel), settings)
  for at in 0..side * side { expect is_close(rgb_at(found.picture, at), color, 1e-4) }
  found.tiles
}

test "a wall whose blue is slightly negative keeps its color" {
  pixel = Pixel {
    color: Rgb { r: 0.6, g: 0.2, b: -0.002 },
    albedo: Rgb { r: 0.8, g: 0.3, b: each(0.05, -0.002) },
  }

  expect tiles_of_wall(64, pixel, Rgb { r: 0.6, g: 0.2, b: 0.0 }, Settings {}).is_empty()
}

test "a wall whose variance was rounded to below zero keeps its color" {
  expect tiles_of_wall(64, Pixel { variance: -1e-9 }, gray(0.5), Settings {}).is_empty()
}

test "a channel may be below zero by an eighth of the largest, and no more" {
  pixel = Pixel { color: Rgb { r: 1.0, g: 0.5, b: -0.125 }, variance: 0.0001 }
  expect tiles_of_wall(1, pixel, Rgb { r: 1.0, g: 0.5, b: 0.0 }, Settings {}).is_empty()

  color = each(Rgb { r: 1.0, g: 0.5, b: -0.13 }, gray(-0.001))
  found = tiles_of_wall(1, Pixel { ..pixel, color }, gray(0.0), Settings {})
  expect found.map(tile => tile.invalid_pixels) == [1]
}

test "a pixel with zero variance keeps a slightly negative channel, and isn't listed" {
  pixel = Pixel { color: Rgb { r: 1.0, g: 0.5, b: -0.125 }, variance: each(0.0, -0.0) }
  scene = Scene(1, 1, (_, _) => pixel)
  expect answer(scene).picture == [1.0, 0.5, -0.125]
  expect answer(scene).tiles.is_empty()
}

test "a variance may be below zero by a ten-thousandth of the squared luminance, and no more" {
  settings = Settings { target_noise: 0.0 }
  slight = tiles_of_wall(1, Pixel { variance: -0.00002 }, gray(0.5), settings)
  expect slight.map(tile => tile.invalid_pixels) == [0]
  expect (slight[0].noise - 0.00877).abs() <= 0.00001

  expect tiles_of_wall(1, Pixel { variance: -0.00003 }, gray(0.0), settings)
    == [Tile { x: 0, y: 0, width: 1, height: 1, noise: 1.0, invalid_pixels: 1 }]
}

test "any frame is cleaned just as if its slightly negative numbers weren't negative" (seed: u32) {
  var rng = random.new(seed)
  (width, height) = (1 + rng.below(24), 1 + rng.below(6))
  pairs = List.filled_by(width * height, _ => with_slight_negatives(any_pixel(edit rng), edit rng))
  scene = Scene(width, height, (x, y) => pairs[y * width + x].0)
  low = Scene(width, height, (x, y) => pairs[y * width + x].1)

  (expected, found) = (answer(scene).picture, answer(low).picture)
  for pixel, variance in low.variance {
    expect bits_at(found, pixel)
      == bits_at(if variance == 0.0 { low.color } else { expected }, pixel)
  }

  settings = Settings { tile_size: 1, target_noise: 0.0 }
  expect answer(low, settings).tiles == answer(scene, settings).tiles
}
