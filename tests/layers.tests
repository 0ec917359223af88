// Pictures that are made of several layers.

import random
import shading { Rgb }
import vectors { Vec3 }
import ../denoise { Settings, clean_layers }
import ../frame { rgb_at }
import ../layers { LayerBuffer, Misfit }
import ../tiles { LayeredTile }
import ./answers {
  Answer, LayeredAnswer, answer, bits, blank, corners, has_color, has_noise, layered_answer,
  unwritten,
}
import ./scenes {
  Pixel, Scene, any_layers, any_pixel, any_scene, frames_of, gray, invalid_pixels, is_close, middle,
  small_wall, spotted, square, wall,
}

fn is_gray(picture: [F32], x: Int, y: Int, level: F32) -> Bool {
  is_close(rgb_at(picture, 64 * y + x), gray(level), 1e-4)
}

const no_light = Pixel {
  color: gray(0.0),
  albedo: gray(0.0),
  depth: 0.0,
  normal: Vec3.zero(),
  variance: 0.0,
}

test "a polished floor keeps its squares and its reflection, which one frame can't" {
  floor = square((x, y) => {
    albedo = gray(if (x / 8 + y / 8) % 2 == 0 { 0.8 } else { 0.04 })
    Pixel { color: albedo * 0.5, albedo }
  })

  reflection = square((_, y) => {
    color = gray(if y % 4 == 0 { 0.2 } else { 0.05 })
    Pixel { color, albedo: color }
  })

  found = layered_answer([floor, reflection])
  expect is_gray(found.picture, 0, 0, 0.6) and is_gray(found.picture, 0, 1, 0.45)
  expect is_gray(found.picture, 8, 0, 0.22) and is_gray(found.picture, 8, 1, 0.07)
  expect found.tiles.is_empty()

  both = square((x, y) => {
    (own, seen) = (floor.pixel(64 * y + x), reflection.pixel(64 * y + x))
    Pixel { color: own.color + seen.color, albedo: own.albedo + gray(0.2), variance: 0.02 }
  })

  blurred = answer(both).picture
  for (pixel, level) in [(0, 0.48), (64, 0.47), (8, 0.12), (72, 0.11)] {
    expect is_close(rgb_at(blurred, pixel), gray(F32(level)), 0.005)
  }
}

// Each half's object numbers are layer 0's and then layer 1's.
fn halves(left: (u32, u32), right: (u32, u32)) -> List<F32> {
  surface = square((x, _) => {
    Pixel { color: gray(0.0), object: if x < 32 { left.0 } else { right.0 }, variance: 0.0 }
  })

  seen = square((x, _) => if x < 32 {
    Pixel { color: gray(1.0), object: left.1, variance: 1.0 }
  } else {
    Pixel { color: gray(2.0), object: right.1, variance: 1.0 }
  })

  layered_answer([surface, seen]).picture
}

test "pixels only blend if their numbers match both in their own layer and in layer 0" {
  set_time_limit(120s)
  (left, right): ((u32, u32), (u32, u32)) =
    each(((0, 7), (1, 7)), ((0, 7), (0, 8)), ((1, 2), (2, 1)), ((0, 65536), (1, 0)))
  for i, value in halves(left, right) {
    expect value.is_near(if i / 3 % 64 < 32 { 1.0 } else { 2.0 }, 1e-4)
  }
}

expect is_gray(halves((0, 7), (0, 7)), 31, 32, 1.2831)

test "layer 0's object numbers count even where it's invalid" {
  (right_object, left, right): (u32, F32, F32) = each((1, 1.0, 2.0), (0, 1.3899, 1.6101))
  surface = Scene(16, 16, (x, _) => {
    Pixel { color: gray(0.0), depth: -1.0, object: if x < 8 { 0 } else { right_object } }
  })

  seen = Scene(16, 16, (x, _) => Pixel { color: gray(F32(1 + x / 8)), variance: 1.0 })
  found = layered_answer([surface, seen])
  expect has_color(found.picture, middle - 1, gray(left))
  expect has_color(found.picture, middle, gray(right))
  expect found.tiles.map(listed => (listed.tile.invalid_pixels, listed.layer)) == [(256, 0)]
}

test "the cleaned layers come back, and one that's all zeros changes nothing" {
  ramp = square((x, _) => Pixel { color: gray(F32(x) / 64.0), variance: 0.0 })
  found = layered_answer([ramp, wall(Pixel { color: gray(0.25) })])
  expect found.layer(0) == ramp.color
  expect found.layer(1).all(value => value.is_near(0.25, 1e-4))
  for i, value in found.picture { expect value == found.layer(0)[i] + found.layer(1)[i] }
  expect found.tiles.is_empty()

  more = layered_answer([ramp, wall(Pixel { color: gray(0.25) }), wall(no_light)])
  expect more
    == LayeredAnswer { ..found, cleaned: found.cleaned + List.filled(ramp.color.size, F32(0)) }
}

fn sum_of(levels: [F32]) -> List<F32> {
  layered_answer(levels.map(level => Scene(1, 1, (_, _) => Pixel {
    color: gray(level),
    variance: 0.0,
  }))).picture
}

test "layers are added in order, as 32-bit floats" {
  expect sum_of([16777216.0, 1.0, 1.0]) == List.filled(3, F32(16777216.0))
  expect sum_of([1.0, 1.0, 16777216.0]) == List.filled(3, F32(16777218.0))
}

const all_corners: List<(Size, Size)> = [(0, 0), (32, 0), (0, 32), (32, 32)]

fn LayeredAnswer.all_tiles_have(self, noise: F64, layer: Size, invalid_pixels: Size = 0) -> Bool {
  @tiles.all(found => {
    has_noise(found.tile, noise)
      and found.layer == layer
      and found.tile.invalid_pixels == invalid_pixels
  })
}

fn LayeredAnswer.is_between(self, low: F32, high: F32) -> Bool {
  @picture.all(value => low <= value <= high)
}

test "a faint layer's noise is measured against the whole pixel's brightness" {
  floor = wall(Pixel { color: gray(0.89), variance: 0.0009 })
  reflection = wall(Pixel { color: gray(0.1), variance: 0.0016 })
  settings = Settings { passes: 0, target_noise: 0.04 }
  found = layered_answer([floor, reflection], settings)
  expect found.is_between(0.9899, 0.9901)
  expect found.corners() == all_corners and found.all_tiles_have(0.05, 1)

  higher = Settings { ..settings, target_noise: 0.06 }
  expect layered_answer([floor, reflection], higher).tiles.is_empty()
  alone = layered_answer([reflection], higher)
  expect alone.corners() == all_corners and alone.all_tiles_have(0.3636, 0)
}

test "a tie between layers goes to the lowest number" {
  (first, second): (F32, F32) = each((0.495, 0.495), (0.29, 0.7), (0.7, 0.29))
  settings = Settings { passes: 0, target_noise: 0.04 }
  walls = [first, second].map(level => wall(Pixel { color: gray(level), variance: 0.0016 }))
  found = layered_answer(walls, settings)
  expect found.corners() == all_corners and found.all_tiles_have(0.0566, 0)

  later = layered_answer([wall(no_light), walls[0], walls[1]], settings)
  expect later.corners() == all_corners and later.all_tiles_have(0.0566, 1)
}

fn with_nan(level: F32, at: (Int, Int)) -> Scene {
  square((x, y) => Pixel {
    color: gray(if (x, y) == at { F32.nan() } else { level }),
    variance: 1e-6,
  })
}

test "a pixel that's invalid in any layer is filled in there, and counts once" {
  (first, noise, layer, invalid_pixels): (Scene, F64, Size, Size) = each(
    (wall(Pixel { variance: 1e-6 }), 0.0313, 1, 1),
    (with_nan(0.5, (5, 5)), 0.0442, 0, 1),
    // Each layer is alone in one pixel, and there the darker one's grain counts for more.
    (with_nan(0.5, (6, 5)), 0.0442, 1, 2),
  )

  found = layered_answer([first, with_nan(0.25, (5, 5))])
  expect found.is_between(0.7499, 0.7501)
  expect found.corners() == [(0, 0)] and found.all_tiles_have(noise, layer, invalid_pixels)
}

test "a pixel may be doubtful in one layer and exact in another" {
  speckled = square((x, y) => Pixel { color: gray(F32((x + y) % 2)), variance: F32((x + y) % 2) })
  found = layered_answer([wall(Pixel { color: gray(1.0), variance: 0.0 }), speckled])
  for pixel, variance in speckled.variance {
    if variance == 0.0 { expect rgb_at(found.picture, pixel) == gray(1.0) }
  }

  expect found.corners().sorted() == all_corners.sorted() and found.all_tiles_have(0.2253, 1)
}

test "a belied pixel's error is measured against the whole pixel's brightness" {
  settings = Settings { tile_size: 1, target_noise: 0.1 }
  exact = Pixel { color: gray(1.0), variance: 0.0 }
  specked = small_wall(Pixel { variance: 0.09 }, Pixel { color: gray(0.2), variance: 1e-8 })
  found = layered_answer([small_wall(exact, exact), specked], settings)
  expect has_color(found.picture, middle, gray(1.4987))
  expect found.corners() == [(8, 8)] and found.all_tiles_have(0.198, 1)

  alone = answer(specked, settings)
  expect has_color(alone.picture, middle, gray(0.4987))
  expect corners(alone.tiles) == [(8, 8)] and has_noise(alone.tiles[0], 0.5872)
}

test "a firefly is tamed by its own layer, and its light is measured against the whole pixel's" {
  reflection = spotted(
    Pixel { color: gray(0.1), variance: 0.0001 },
    Pixel { color: gray(100.0), variance: 10_000.0 },
  )

  found = layered_answer([wall(Pixel { color: gray(1.0), variance: 0.0 }), reflection])
  expect found.is_between(1.099, 1.101)
  expect found.corners() == [(0, 0)] and found.all_tiles_have(0.0872, 1)
}

// The noise of one grainy pixel, with another layer over it.
fn noise_under(other: Pixel) -> F64 {
  scenes = [Pixel {}, other].map(pixel => Scene(1, 1, (_, _) => pixel))
  layered_answer(scenes, Settings { passes: 0, target_noise: 0.0 }).tiles[0].tile.noise
}

test "an invalid layer hides no noise, even if it keeps its color" {
  other = Pixel { color: gray(each(9.0, F32.nan())), depth: -1.0, variance: 0.0 }
  expect noise_under(other).is_near((1.0 + (0.1 / 0.51).powi(2)).sqrt(), 1e-6)
}

test "a slightly negative channel that's kept doesn't darken the pixel for another layer" {
  other = Pixel { color: Rgb { r: 0.0, g: -5.0, b: 40.0 }, variance: 0.0 }
  expect noise_under(other).is_near(0.1 / (0.51 + 0.0722 * 40.0), 1e-6)
}

test "one layer alone gives a frame's picture and tiles, bit for bit" (seed: u32) {
  var rng = random.new(seed)
  scene = any_scene(edit rng)
  dark_level = [0.01, 1e-30, 1e155, F64.infinity()][rng.below(4)]
  settings = Settings { tile_size: 1 + rng.below(8), target_noise: 0.0, dark_level }

  Answer { picture, tiles } = answer(scene, settings)
  found = layered_answer([scene], settings)
  expect bits(found.picture) == bits(picture) and bits(found.cleaned) == bits(picture)
  expect found.tiles == tiles.map(tile => LayeredTile { tile, layer: 0 })
}

test "the cleaned layers add up to the picture, and asking for them changes nothing" (seed: u32) {
  set_time_limit(120s)
  var rng = random.new(seed)
  scenes = any_layers(edit rng)
  settings = Settings { passes: 2, tile_size: 8, target_noise: 0.0 }
  found = layered_answer(scenes, settings)

  var sum = copy found.layer(0)
  for layer in 1..scenes.size {
    for i, value in found.layer(layer) { sum[i] += value }
  }

  alone = layered_answer(scenes, settings, wants_layers: false)
  expect alone.tiles == found.tiles
  expect bits(alone.picture) == bits(found.picture) and bits(alone.picture) == bits(sum)
}

test "in any layer, a pixel only depends on the valid ones of its own object" (seed: u32) {
  set_time_limit(120s)
  var rng = random.new(seed)
  scenes = any_layers(edit rng)
  (first, layer) = (scenes[0], rng.below(scenes.size))
  (own, chosen) = (scenes[layer], rng.below(first.object.size))
  is_kept = List.filled_by(own.object.size, at => {
    own.object[at] == own.object[chosen]
      and first.object[at] == first.object[chosen]
      and own.frame().is_valid(at)
  })

  // Layer 0 keeps its numbers and nothing else, and any layers between them are gone.
  surface = Scene(own.width, own.height, (x, y) => {
    Pixel { ..any_pixel(edit rng), object: first.object[y * own.width + x] }
  })

  changed = Scene(own.width, own.height, (x, y) => {
    (at, other) = (y * own.width + x, any_pixel(edit rng))
    if is_kept[at] { return own.pixel(at) }
    if own.frame().is_valid(at) { return Pixel { ..other, object: own.object[at] } }
    Pixel { ..other, object: own.object[at], depth: -1.0 }
  })

  settings = Settings { passes: 2 }
  (before, after) = (layered_answer(scenes, settings), layered_answer([surface, changed], settings))
  for i, value in before.layer(layer) {
    if is_kept[i / 3] { expect value.bits() == after.layer(1)[i].bits() }
    if own.variance[i / 3] == 0.0 { expect value.bits() == own.color[i].bits() }
  }
}

fn expect_refused(scenes: [Scene], output_size: Size, cleaned_size: Size, expected: Misfit) {
  var output = blank(output_size), cleaned = blank(cleaned_size)
  expect clean_layers(frames_of(scenes), edit output, edit cleaned, Settings {}) fails problem
    and problem == expected
  expect (output + cleaned).all(value => value == unwritten)
}

test "layers that don't fit together are refused, and nothing is written" {
  (good, size) = (wall(Pixel {}), 3 * 64 * 64)
  short = Scene { ..good, variance: good.variance[1..] }
  expect_refused([], size, size, :no_layers)
  expect_refused([good, Scene(32, 128, (_, _) => Pixel {})], size, 2 * size, :other_size(1))
  expect_refused([good, good, short], size, 3 * size, :wrong_buffer(LayerBuffer {
    layer: 2,
    buffer: :variance,
  }))

  expect_refused([good, good], size - 1, 2 * size, :wrong_output)
  expect_refused([good, good], size, each(size, 2 * size + 1), :wrong_cleaned)
}

test "layers with no pixels are accepted, if they have the same width and height" {
  empty = Scene(0, 0, (_, _) => Pixel {})
  expect layered_answer([empty, empty]) == LayeredAnswer { picture: [], cleaned: [], tiles: [] }
  expect_refused([empty, Scene { ..empty, height: 5 }], 0, 0, :other_size(1))
}

expect "{Misfit.wrong_buffer(LayerBuffer { layer: 2, buffer: :depth })}"
  == "layer 2's depth buffer doesn't match the width and height"
