import random
import shading { Rgb }
import vectors { Vec3 }
import ./frame { Buffer, rgb_at }
import ./plain/lighting { luminance }
import ./tests/answers {
  Answer, LayeredAnswer, answer, bits_at, blank, corners, plain_answer, plain_layered_answer,
  unwritten,
}
import ./tests/scenes {
  Pixel, Scene, any_facade, any_layers, any_mosaic, any_pixel, any_room, any_scene, channels,
  frames_of, grainy, gray, invalid_pixels, is_close, sampled, square, with_slight_negatives,
}

expect default_settings() == Settings {
  passes: 5,
  tile_size: 32,
  target_noise: 0.05,
  dark_level: 0.01,
  ceiling: F64.infinity(),
}

test "a buffer of the wrong size is named, and the output is left alone" {
  var scene = Scene(3, 2, (_, _) => Pixel {}), output = blank(18)
  buffer = each(Buffer.all)
  match buffer {
    :color => scene.color.truncate(17)
    :albedo => scene.albedo.push(1.0)
    :depth => scene.depth.clear()
    :normal => scene.normal.truncate(6)
    :object => scene.object.push(0)
    :variance => scene.variance.grow_to(18, 0.0)
    :output => output.truncate(15)
  }

  expect clean(scene.frame(), edit output, Settings {}) fails WrongSize { buffer }
  expect output.all(value => value == unwritten)
}

test "a width and height whose product overflows are refused" {
  scene = Scene { ..Scene(0, 0, (_, _) => Pixel {}), width: 1 << 32, height: 1 << 32 }
  expect answer(scene) fails WrongSize { buffer: :color }
}

test "a frame with no pixels is accepted, however long its other side" {
  (width, height) = each((0, 0), (0, 1 << 50), (1 << 50, 0))
  expect answer(Scene(width, height, (_, _) => Pixel {})).picture.is_empty()
}

test "an invalid pixel with no neighbors comes out black" {
  for pixel in invalid_pixels() {
    expect answer(Scene(1, 1, (_, _) => pixel)).picture == channels(gray(0.0))
  }
}

test "nothing about an invalid pixel changes another pixel" (seed: u32) {
  var rng = random.new(seed)
  scene = any_scene(edit rng)
  changed = Scene(scene.width, scene.height, (x, y) => {
    at = y * scene.width + x
    if scene.frame().is_valid(at) { return scene.pixel(at) }
    Pixel { ..any_pixel(edit rng), variance: F32.nan() }
  })

  (before, after) = (answer(scene).picture, answer(changed).picture)
  for pixel in 0..scene.object.size {
    if scene.frame().is_valid(pixel) { expect bits_at(before, pixel) == bits_at(after, pixel) }
  }
}

test "an invalid pixel is filled in from its own object, and its neighbors don't notice" {
  for bad in invalid_pixels() {
    scene = Scene(3, 3, (x, y) => {
      if x == 2 {
        Pixel { color: gray(3.0), object: 1 }
      } else if x == 1 and y == 1 {
        bad
      } else {
        Pixel {}
      }
    })

    output = answer(scene).picture
    for pixel in 0..9 {
      expect is_close(rgb_at(output, pixel), gray(if pixel % 3 == 2 { 3.0 } else { 0.5 }), 1e-5)
    }
  }
}

test "a pixel that's filled in keeps its own texture" {
  pixels = [
    Pixel {},
    Pixel { color: gray(F32.nan()), albedo: Rgb { r: 0.8, g: 0.4, b: 0.2 } },
    Pixel { color: gray(0.0), albedo: gray(0.0) },
  ]

  output = answer(Scene(3, 1, (x, _) => pixels[x])).picture
  expect is_close(rgb_at(output, 1), Rgb { r: 0.4, g: 0.2, b: 0.1 }, 1e-3)
}

test "a pixel that's filled in takes no light from across an edge" {
  wall = Pixel { color: gray(0.4), albedo: gray(0.8) }
  bright = Pixel { ..wall, color: gray(20.0) }
  beyond = each(
    Pixel { ..bright, albedo: gray(0.0) },
    Pixel { ..bright, depth: 40.0 },
    Pixel { ..bright, normal: Vec3 { x: 1.0, y: 0.0, z: 0.0 } },
  )

  (own, other) = each((wall, beyond), (beyond, wall))
  pixels = [other, Pixel { ..own, color: gray(F32.nan()) }, own]
  expect is_close(rgb_at(answer(Scene(3, 1, (x, _) => pixels[x])).picture, 1), own.color, 1e-3)
}

test "a pale pixel that's filled in from glossy black ones doesn't become a firefly" {
  pixels = [
    Pixel { color: gray(0.2), albedo: gray(0.0) },
    Pixel { color: gray(F32.nan()), albedo: gray(0.8) },
  ]

  expect is_close(rgb_at(answer(Scene(2, 1, (x, _) => pixels[x])).picture, 1), gray(0.2), 1e-3)
}

test "a pixel that has lost one guide is filled in by the others" {
  own = Pixel { color: gray(0.1), albedo: gray(0.2) }
  lost = each(
    Pixel { albedo: gray(0.8), depth: each(F32.nan(), -1.0) },
    Pixel {
      albedo: gray(0.8),
      normal: Vec3 { x: each(F32.nan(), F32.infinity()), y: 0.0, z: 0.0 },
    },
    Pixel { albedo: gray(each(F32.nan(), -1.0)) },
  )

  beyond = Pixel { color: gray(20.0), depth: 40.0, normal: Vec3 { x: 1.0, y: 0.0, z: 0.0 } }
  pixels = [beyond, lost, own]
  expected = gray(if lost.albedo.r == 0.8 { 0.4 } else { 0.1 })
  expect is_close(rgb_at(answer(Scene(3, 1, (x, _) => pixels[x])).picture, 1), expected, 1e-3)
}

test "a colored speck that's filled in from a white wall keeps its color" {
  albedo = each(gray(0.0), Rgb { r: 0.8, g: 0.0, b: 0.0 })
  pixels = [Pixel {}, Pixel { color: gray(F32.nan()), albedo }]
  expect is_close(rgb_at(answer(Scene(2, 1, (x, _) => pixels[x])).picture, 1), albedo * 0.5, 1e-3)
}

// Returns the valid pixels in the 3 by 3 around one.
fn valid_around(scene: Scene, pixel: Int) -> List<Int> {
  List.filled_by(scene.object.size, other => other).filter(other => {
    (other % scene.width - pixel % scene.width).abs() <= 1
      and (other / scene.width - pixel / scene.width).abs() <= 1
      and scene.frame().is_valid(other)
  })
}

test "surfaces that the guides tell apart keep their own light, even where it's lost" (seed: u32) {
  var rng = random.new(seed)
  (truth, surfaces) = any_mosaic(edit rng)
  var scene = copy truth
  for pixel in 0..surfaces.size {
    if rng.below(4) == 0 { scene.color[3 * pixel + rng.below(3)] = F32.nan() }
  }

  output = answer(scene).picture
  for pixel, surface in surfaces {
    (found, around) = (rgb_at(output, pixel), valid_around(scene, pixel))
    if around.any(other => surfaces[other] == surface) {
      expect is_close(found, rgb_at(truth.color, pixel), 1e-3)
    } else {
      // Its color can't be known, but a guess mustn't be brighter than all that touch it.
      var brightest = gray(0.0)
      for other in around { brightest = brightest.max(rgb_at(truth.color, other)) }
      expect is_close(found.max(brightest), brightest, 1e-3)
    }
  }
}

test "tiles are listed by the noise that's left, and not the noise that came in" {
  // The first tile is a flat wall. The second has less noise, but no two of its pixels may blend.
  scene = Scene(24, 8, (x, y) => match x / 8 {
    0 => Pixel { variance: 0.04 }
    1 => Pixel { variance: 0.01, object: u32(8 * x + y) }
    else => Pixel { variance: 0.0, object: 1 }
  })

  found = answer(scene, Settings { tile_size: 8, target_noise: 0.0 }).tiles
  expect found.map(tile => tile.x) == [8, 0]
  expect found[0].noise.is_near(0.1 / 0.51, 1e-6)
  expect answer(scene, Settings { tile_size: 8, target_noise: 0.15 }).tiles.map(tile => tile.x)
    == [8]
}

// The share of a flat wall's grain that's really left. A pixel becomes a weighted sum of
// independent ones, so that's the root of the squared weights' sum, which is the same sum along
// just one row.
fn grain_left(passes: Int) -> F64 {
  var weights: List<F64> = [1.0]
  for pass in 0..passes {
    var wider = List.filled(weights.size + (4 << pass), 0.0)
    for at, weight in weights {
      for tap, share in [1.0, 4.0, 6.0, 4.0, 1.0] {
        wider[at + (tap << pass)] += weight * share / 16.0
      }
    }

    weights = wider
  }

  weights.sum(weight => weight * weight)
}

test "a wide flat wall's noise is near what the passes really leave" {
  set_time_limit(120s)
  passes: wavelet.Passes = each(0..=5)
  found = answer(Scene(160, 160, (_, _) => Pixel {}), Settings { passes, target_noise: 0.0 }).tiles
  middle = found.first_where(tile => tile.x == 64 and tile.y == 64) else panic("it isn't listed")
  real = 0.1 / 0.51 * grain_left(passes)
  expect 0.88 < middle.noise / real < 1.12
  if passes == 5 {
    expect 0.0026 < middle.noise < 0.0033 and (real - 0.00294).abs() < 0.00001
  }
}

test "the same grain counts for more in a dim tile, unless it's too dark to see" {
  pixels = [
    Pixel { color: gray(5.0) },
    Pixel { color: gray(0.2) },
    Pixel { color: gray(1e-5), variance: 1e-10 },
  ]
  found = answer(Scene(3, 1, (x, _) => pixels[x]), Settings {
    passes: 0,
    tile_size: 1,
    target_noise: 0.01,
  }).tiles

  expect found.map(tile => tile.x) == [1, 0]
}

test "a noisy picture's tiles cover each pixel once" (width: u8, height: u8, size: u8) {
  scene = Scene(width % 20, height % 20, (_, _) => Pixel {})
  var covered = List.filled(scene.object.size, 0)
  for tile in answer(scene, Settings { passes: 0, tile_size: 1 + size % 24 }).tiles {
    expect tile.x + tile.width <= scene.width
    for y in tile.y..tile.y + tile.height {
      for x in tile.x..tile.x + tile.width { covered[y * scene.width + x] += 1 }
    }
  }

  expect covered.all(count => count == 1)
}

test "a tile with an invalid pixel is listed, whatever the target" {
  bad = Pixel { color: gray(F32.nan()), variance: each(0.0, 0.01) }
  scene = Scene(6, 6, (x, y) => if x == 5 and y == 4 { bad } else { Pixel { variance: 0.0 } })
  expect answer(scene, Settings { tile_size: 4, target_noise: F64.infinity() }).tiles
    == [Tile { x: 4, y: 4, width: 2, height: 2, noise: 0.5, invalid_pixels: 1 }]
}

test "a wall that's speckled with zero variances asks for samples, and keeps its specks" {
  scene = square((x, y) => {
    level = F32((x + y) % 2)
    Pixel { color: gray(level), variance: level }
  })

  Answer { picture, tiles } = answer(scene)
  expect tiles.size == 4
  expect tiles.all(tile => (tile.noise - 0.693).abs() <= 0.002 and tile.invalid_pixels == 0)
  for pixel, variance in scene.variance {
    if variance == 0.0 { expect rgb_at(picture, pixel) == gray(0.0) }
  }

  expect is_close(rgb_at(picture, 32 * 64 + 33), gray(0.52814), 1e-4)
}

test "the edge of a full shadow is only listed while its lit side is grainy" {
  variance: F32 = each(0.0001, 0.09)
  scene = square((x, _) => if x < 32 {
    Pixel { color: gray(0.0), variance: 0.0 }
  } else {
    Pixel { color: gray(1.0), variance }
  })

  found = answer(scene).tiles
  expect if variance == 0.09 {
    corners(found).sorted() == [(0, 0), (0, 32)]
  } else {
    found.is_empty()
  }

  expect found.all(tile => (tile.noise - 0.160).abs() <= 0.002)
}

test "another object's grain casts no doubt on exact pixels" {
  scene = square((x, y) => if x < 32 {
    Pixel { color: gray(F32(y) / 64.0), variance: 0.0 }
  } else {
    Pixel { color: gray(1.0), object: 1, variance: 1.0 }
  })

  expect corners(answer(scene, Settings { target_noise: 0.0 }).tiles).sorted()
    == [(32, 0), (32, 32)]
}

test "a pixel is only doubted beside a valid, noisy one of its object, even in another strip" {
  (x, dx, dy) = (each(15, 16), each(-2, -1, 0, 1), each(-1, 0, 1))
  if dx == 0 and dy == 0 { return }

  noisy = Pixel { color: gray(1.0), variance: 1.0 }
  other = each(noisy, Pixel { ..noisy, object: 1 }, Pixel { ..noisy, depth: -1.0 })
  scene = Scene(32, 3, (column, row) => {
    if column == x + dx and row == 1 + dy { other } else { Pixel { variance: 0.0 } }
  })

  settings = Settings { passes: 2, tile_size: 1, target_noise: 0.0 }
  is_listed = answer(scene, settings).tiles.any(tile => tile.x == x and tile.y == 1)
  expect is_listed == (other == noisy and dx != -2)
  expect_plain_answers(scene, settings, Division { strips: 2, batch_rows: 1 })
}

test "doubt doesn't wrap from the end of a row to the start of the next" {
  (width, is_first) = (each(16, 21), each(false, true))
  scene = Scene(width, 3, (x, y) => {
    is_noisy = x == (if is_first { 0 } else { width - 1 })
    Pixel { color: gray(F32(y * y)), variance: if is_noisy { 100.0 } else { 0.0 } }
  })

  found = answer(scene, Settings { tile_size: 1, target_noise: 0.0 }).tiles
  expect found.size == 6
  expect found.all(tile => if is_first { tile.x < 2 } else { tile.x >= width - 2 })
}

// The model borrows this limit from the code, so no proof would notice a change to it.
test "a pixel that's smoothed by over 20 of its standard deviations has that much error" {
  deviations: F32 = each(19.0, 21.0, 3000.0)
  speck = Pixel { color: gray(0.2), variance: (0.3 / deviations).powi(2) }
  scene = Scene(17, 17, (x, y) => if x == 8 and y == 8 { speck } else { Pixel { variance: 0.09 } })
  expect is_close(rgb_at(answer(scene).picture, 8 * 17 + 8), gray(0.5), 0.01)

  found = answer(scene, Settings { tile_size: 1, target_noise: 0.1 }).tiles
  expect corners(found).sorted() == if deviations > 20.0 { [(8, 8)] } else { [] }
  expect found.all(tile => tile.noise.is_near(0.3 / 0.51, 0.01))
}

test "a wall that few samples leave far from the truth is never called finished" (seed: u32) {
  set_time_limit(120s)
  var rng = random.new(seed)
  albedo = Rgb { r: F32(0.1 + 0.8 * rng.float()), g: F32(0.1 + 0.8 * rng.float()), b: 0.5 }
  wall = Pixel { color: albedo * F32(0.2 + 20.0 * rng.float()), albedo }
  truth = Scene(20, 20, (_, _) => wall)
  var scene = sampled(truth, 2 + rng.below(7), 0.1 + 0.8 * rng.float(), edit rng)
  least: F32 = each(0.0, 1e-8)
  for edit variance in scene.variance { variance = max(variance, least) }

  settings = Settings {}
  Answer { picture, tiles } = answer(scene, settings)
  var squares = 0.0
  for pixel in 0..scene.object.size {
    error = F64(luminance(rgb_at(picture, pixel) - wall.color))
    squares += (error / (F64(luminance(wall.color)) + settings.dark_level)).powi(2)
  }

  real = (squares / F64(scene.object.size)).sqrt()
  if real > 2.0 * settings.target_noise {
    expect tiles.size == 1
    expect tiles[0].noise > 0.5 * real
  }
}

test "any frame's tiles have real noise, in order" (seed: u32, passes: wavelet.Passes) {
  var rng = random.new(seed)
  scene = any_scene(edit rng)
  (tile_size, dark_level) = each((3, 0.01), (1, 1e-30), (1 << 56, F64.infinity()))
  found = answer(scene, Settings { passes, tile_size, target_noise: 0.0, dark_level }).tiles
  expect found.all(tile => tile.noise.is_finite())
  expect found.map(tile => -tile.noise).is_sorted()
  expect found.sum(tile => tile.invalid_pixels)
    == List
      .filled_by(scene.object.size, pixel => scene.frame().is_valid(pixel))
      .count(is_valid => not is_valid)
}

test "the largest variance beside the largest albedo doesn't overflow a tile's noise" {
  pixels = [Pixel { variance: 1e24 }, Pixel { albedo: gray(1e12) }]
  found = answer(Scene(2, 1, (x, _) => pixels[x])).tiles
  expect found.size == 1 and found[0].noise.is_finite()
}

// Cleans a square in which every pixel is the same, and expects each to come out as `color`.
fn tiles_of_wall(side: Size, pixel: Pixel, color: Rgb, settings: Settings) -> List<Tile> {
  found = answer(Scene(side, side, (_, _) => pixel), settings)
  for at in 0..side * side { expect is_close(rgb_at(found.picture, at), color, 1e-4) }
  found.tiles
}

test "a wall whose blue is slightly negative keeps its color" {
  pixel = Pixel {
    color: Rgb { r: 0.6, g: 0.2, b: -0.002 },
    albedo: Rgb { r: 0.8, g: 0.3, b: each(0.05, -0.002) },
  }

  expect tiles_of_wall(64, pixel, Rgb { r: 0.6, g: 0.2, b: 0.0 }, Settings {}).is_empty()
}

test "a wall whose variance was rounded to below zero keeps its color" {
  expect tiles_of_wall(64, Pixel { variance: -1e-9 }, gray(0.5), Settings {}).is_empty()
}

test "a channel may be below zero by an eighth of the largest, and no more" {
  pixel = Pixel { color: Rgb { r: 1.0, g: 0.5, b: -0.125 }, variance: 0.0001 }
  expect tiles_of_wall(1, pixel, Rgb { r: 1.0, g: 0.5, b: 0.0 }, Settings {}).is_empty()

  color = each(Rgb { r: 1.0, g: 0.5, b: -0.13 }, gray(-0.001))
  found = tiles_of_wall(1, Pixel { ..pixel, color }, gray(0.0), Settings {})
  expect found.map(tile => tile.invalid_pixels) == [1]
}

test "a pixel with zero variance keeps a slightly negative channel, and isn't listed" {
  pixel = Pixel { color: Rgb { r: 1.0, g: 0.5, b: -0.125 }, variance: each(0.0, -0.0) }
  scene = Scene(1, 1, (_, _) => pixel)
  expect answer(scene).picture == [1.0, 0.5, -0.125]
  expect answer(scene).tiles.is_empty()
}

test "a variance may be below zero by a ten-thousandth of the squared luminance, and no more" {
  settings = Settings { target_noise: 0.0 }
  slight = tiles_of_wall(1, Pixel { variance: -0.00002 }, gray(0.5), settings)
  expect slight.map(tile => tile.invalid_pixels) == [0]
  expect (slight[0].noise - 0.00877).abs() <= 0.00001

  expect tiles_of_wall(1, Pixel { variance: -0.00003 }, gray(0.0), settings)
    == [Tile { x: 0, y: 0, width: 1, height: 1, noise: 1.0, invalid_pixels: 1 }]
}

test "any frame is cleaned just as if its slightly negative numbers weren't negative" (seed: u32) {
  var rng = random.new(seed)
  (width, height) = (1 + rng.below(24), 1 + rng.below(6))
  pairs = List.filled_by(width * height, _ => with_slight_negatives(any_pixel(edit rng), edit rng))
  scene = Scene(width, height, (x, y) => pairs[y * width + x].0)
  low = Scene(width, height, (x, y) => pairs[y * width + x].1)

  (expected, found) = (answer(scene).picture, answer(low).picture)
  for pixel, variance in low.variance {
    expect bits_at(found, pixel)
      == bits_at(if variance == 0.0 { low.color } else { expected }, pixel)
  }

  settings = Settings { tile_size: 1, target_noise: 0.0 }
  expect answer(low, settings).tiles == answer(scene, settings).tiles
}

fn expect_plain_answers(scene: Scene, settings: Settings, division: Division) {
  found = Answer.of(scene, (edit picture) => {
    clean_divided(scene.frame(), edit picture, settings, division)
  })

  found.expect_same_bits(plain_answer(scene, settings))
}

test "any division of any frame gives the plain version's answers, bit for bit" (seed: u32) {
  set_time_limit(120s)
  var rng = random.new(seed)
  scene = if rng.below(4) == 0 { any_scene(edit rng) } else { any_room(edit rng) }
  settings = Settings {
    passes: if rng.below(8) == 0 { rng.below(17) } else { rng.below(6) },
    tile_size: if rng.below(8) == 0 { 1 << 56 } else { 1 + rng.below(20) },
    target_noise: 0.0,
  }

  division = Division { strips: 1 + rng.below(5), batch_rows: 1 + rng.below(12) }
  expect_plain_answers(scene, settings, division)
}

test "any division of any layers gives the plain version's answers, bit for bit" (seed: u32) {
  set_time_limit(120s)
  var rng = random.new(seed)
  scenes = any_layers(edit rng)
  settings = Settings { passes: rng.below(5), tile_size: 1 + rng.below(12), target_noise: 0.0 }
  division = Division { strips: 1 + rng.below(5), batch_rows: 1 + rng.below(12) }

  wants_layers = rng.below(2) == 1
  found = LayeredAnswer.of(scenes, wants_layers, (edit picture, edit cleaned) => {
    clean_layers_divided(frames_of(scenes), edit picture, edit cleaned, settings, division)
  })

  found.expect_same_bits(plain_layered_answer(scenes, settings, wants_layers))
}

test "a strip that's thousands of pixels wide gives the plain version's answers" (seed: u32) {
  set_time_limit(120s)
  var rng = random.new(seed)
  scene = any_facade(edit rng)
  settings = Settings { passes: 1 + rng.below(3), target_noise: 0.0 }
  expect_plain_answers(scene, settings, Division { strips: 1 + rng.below(2), batch_rows: 8 })
}

test "the furthest light crosses exact pixels and a strip's edge, to fill in an invalid pixel" {
  (is_upright, way, invalid_at) = (each(false, true), each(-1, 1), each(79, 80))
  (distance, variance) = (each(63, 64), F32(each(0.0, 1e-30)))
  (width, height) = if is_upright { (1, 160) } else { (160, 1) }

  // Only a light this faint passes between exact pixels. It's two wide, so that it isn't a firefly.
  scene = Scene(width, height, (x, y) => {
    away = (x + y - invalid_at) * way
    if away == 0 { return Pixel { depth: -1.0 } }
    if distance <= away <= distance + 1 { return Pixel { color: gray(1e-16), variance } }
    Pixel { color: gray(0.0), variance: 0.0 }
  })

  expect (answer(scene).picture[3 * invalid_at] > 0.0) == (distance == 63)
  expect_plain_answers(scene, Settings { tile_size: 16 }, Division { strips: 2, batch_rows: 8 })
}

test "a curve, or a patch of tiny objects, blends with the flat face around it as it should" {
  (first, is_curved) = (each(48, 56, 64), each(false, true))
  truth = Scene(128, 2, (x, _) => {
    if not (first <= x < first + 12) {
      return Pixel { object: u32(x >= first and (not is_curved)) }
    }

    if is_curved {
      Pixel { normal: Vec3 { x: 0.2, y: 0.0, z: 1.0 } }
    } else {
      Pixel { object: u32(x) }
    }
  })

  for passes in 1..=5 {
    expect_plain_answers(
      grainy(truth, 0.4, 1),
      Settings { passes },
      Division { strips: 1, batch_rows: 8 },
    )
  }
}

test "a firefly beside a negative zero is dimmed to a plain zero" {
  pixels = [Pixel { color: gray(-0.0) }, Pixel { color: gray(1.0), variance: 1.0 }]
  scene = Scene(2, 1, (x, _) => pixels[x])
  expect_plain_answers(scene, Settings { passes: 0 }, Division { strips: 1, batch_rows: 1 })
}
