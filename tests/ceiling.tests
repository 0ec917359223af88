// What the ceiling does to whole calls.

import random
import shading { Rgb }
import ../denoise { Settings }
import ../frame { rgb_at }
import ../plain/ceiling { held_at }
import ../plain/lighting { luminance }
import ./answers {
  Answer, answer, corners, has_color, has_noise, layered_answer, plain_layered_answer,
}
import ./scenes {
  Pixel, Scene, any_ceiling, any_layers, any_scene, firefly, frames_of, gray, middle, small_wall,
  spot, spotted, square, wall,
}

fn is_all(picture: [F32], color: Rgb) -> Bool {
  picture.chunks(3).all(found => has_color(found, 0, color))
}

test "two fireflies that touch leave a blotch, unless there's a ceiling" {
  scene = spotted(Pixel {}, firefly, 2)
  blotched = answer(scene)
  expect has_color(blotched.picture, spot, gray(1.0695)) and blotched.tiles.size == 4

  found = answer(scene, Settings { ceiling: 4.0 })
  expect has_color(found.picture, spot, gray(0.5039)) and found.tiles.is_empty()
  expect found.picture.all(value => 0.5 <= value <= 0.507)
}

test "a dimmed pixel keeps its hue, and its noise is dimmed with it" {
  scene = wall(Pixel { color: Rgb { r: 8.0, g: 4.0, b: 2.0 }, variance: 1.0 })
  found = answer(scene, Settings { passes: 0, ceiling: 2.0 })
  expect is_all(found.picture, Rgb { r: 3.3999, g: 1.7, b: 0.85 })
  expect found.tiles.size == 4 and found.tiles.all(tile => has_noise(tile, 0.2114))
}

test "the ceiling goes by the color's luminance, with no negative channel" {
  blue = Rgb { r: 0.0, g: 0.0, b: 20.0 }
  (pixel, expected) = each(
    (Pixel { color: blue }, blue),
    (Pixel { color: gray(1.0), albedo: gray(0.1) }, gray(1.0)),
    (Pixel { color: Rgb { r: 10.0, g: 10.0, b: -1.0 } }, Rgb { r: 2.1556, g: 2.1556, b: 0.0 }),
  )

  found = answer(wall(pixel), Settings { ceiling: 2.0 })
  expect is_all(found.picture, expected) and found.tiles.is_empty()
}

test "a ceiling that's too low darkens the picture, and lists no tile" {
  scene = wall(Pixel { color: gray(10.0) })
  found = answer(scene, Settings { ceiling: 4.0 })
  expect is_all(found.picture, gray(4.0)) and found.tiles.is_empty()
  expect scene.color.all(value => value == 10.0)
}

test "only the light that a firefly loses below the ceiling counts as noise" {
  scene = spotted(Pixel { color: gray(0.1), variance: 1e-6 }, firefly)
  high = answer(scene, Settings { passes: 0, ceiling: 80.0 })
  expect has_color(high.picture, spot, gray(0.8))
  expect corners(high.tiles) == [(0, 0)] and has_noise(high.tiles[0], 0.1008)

  low = answer(scene, Settings { passes: 0, ceiling: 4.0 })
  expect has_color(low.picture, spot, gray(0.8)) and low.tiles.is_empty()
}

test "a pixel that's too bright to be valid isn't saved by the ceiling" {
  pixel = Pixel { variance: 1e-6 }
  scene = spotted(pixel, Pixel { ..pixel, color: gray(each(1e13, F32.infinity())) })
  found = answer(scene, Settings { ceiling: 4.0 })
  expect is_all(found.picture, gray(0.5)) and corners(found.tiles) == [(0, 0)]
  expect has_noise(found.tiles[0], 0.0313) and found.tiles[0].invalid_pixels == 1
}

test "each layer is held to the ceiling by itself, and their sum isn't" {
  scenes = [
    wall(Pixel { color: gray(3.0), variance: 0.09 }),
    wall(Pixel { color: gray(1.5), variance: 0.0625 }),
  ]

  found = layered_answer(scenes, Settings { passes: 0, ceiling: 2.0 })
  expect is_all(found.layer(0), gray(2.0))
  expect is_all(found.layer(1), gray(1.5))
  expect is_all(found.picture, gray(3.5)) and found.tiles.size == 4
  expect found.tiles.all(listed => has_noise(listed.tile, 0.0912) and listed.layer == 1)
}

test "a ceiling that's too high for an F32 is as good as none" {
  scene = spotted(Pixel {}, firefly, 2)
  answer(scene, Settings { ceiling: 1e300 }).expect_same_bits(answer(scene))
}

test "an exact lamp keeps its color, and gives its neighbors only its dimmed light" {
  settings = Settings { ceiling: 4.0, target_noise: 0.0 }
  grain = Pixel { variance: 10_000.0 }
  found = answer(spotted(grain, Pixel { color: gray(512.0), variance: 0.0 }, 2), settings)
  dim = answer(spotted(grain, Pixel { color: gray(4.0), variance: 0.0 }, 2), settings)
  for i, value in found.picture {
    expect value == if spot <= i / 3 < spot + 2 { 512.0 } else { dim.picture[i] }
  }

  expect found.tiles == dim.tiles
}

test "a doubtful pixel doesn't ask for samples just because it's kept over the ceiling" {
  scene = square((x, y) => Pixel { color: gray(10.0), variance: 0.01 * F32((x + y) % 2) })
  found = answer(scene, Settings { ceiling: 4.0 })
  expect rgb_at(found.picture, spot) == gray(10.0) and found.tiles.is_empty()
}

test "a pixel that's kept over the ceiling hides as much of another layer's noise as it does" {
  scenes = [Pixel {}, Pixel { color: gray(9.0), variance: 0.0 }].map(pixel => wall(pixel))
  found = layered_answer(scenes, Settings { passes: 0, target_noise: 0.0, ceiling: 2.0 })
  expect is_all(found.picture, gray(9.5)) and found.tiles[0].tile.noise.is_near(0.1 / 9.51, 1e-6)
}

test "a pixel whose dimmed variance rounds to zero isn't taken for an exact one" {
  found = answer(wall(Pixel { color: gray(1e12), variance: 1e-30 }), Settings { ceiling: 4.0 })
  expect is_all(found.picture, gray(4.0))
}

test "an invalid pixel is filled in with its neighbors' dimmed light, even if they're exact" {
  lamp = Pixel { color: gray(10.0), variance: each(0.0, 0.01) }
  found = answer(spotted(lamp, Pixel { color: gray(F32.nan()) }), Settings { ceiling: 4.0 })
  expect has_color(found.picture, spot, gray(4.0))
}

test "a pixel is belied by its dimmed variance, and not the one that it came with" {
  settings = Settings { tile_size: 1, target_noise: 0.3 }
  (grain, odd) = (Pixel { variance: 1.0 }, Pixel { color: gray(10.0), variance: 0.04 })
  found = answer(small_wall(grain, odd), Settings { ..settings, ceiling: 1.0 })
  expect has_color(found.picture, middle, gray(0.5022))
  expect corners(found.tiles) == [(8, 8)] and has_noise(found.tiles[0], 0.9719)

  dim = answer(small_wall(grain, Pixel { ..odd, color: gray(1.0) }), settings)
  expect has_color(dim.picture, middle, gray(0.5022)) and dim.tiles.is_empty()
}

test "a pale pixel that's filled in from a dark wall may come out over the ceiling" {
  scene = small_wall(
    Pixel { color: gray(1.0), albedo: gray(0.1) },
    Pixel { color: gray(F32.nan()), albedo: gray(0.8) },
  )

  Answer { picture, tiles } = answer(scene, Settings { ceiling: 2.0 })
  expect has_color(picture, middle, gray(8.0)) and has_color(picture, middle - 1, gray(1.0))
  expect tiles.size == 1 and tiles[0].invalid_pixels == 1 and has_noise(tiles[0], 0.0627)
}

// Its few passes and small tiles keep it quick, and list every tile that has any noise.
fn any_settings(edit rng: random.Rng) -> Settings {
  Settings {
    passes: rng.below(4),
    tile_size: 1 + rng.below(8),
    target_noise: 0.0,
    ceiling: any_ceiling(edit rng),
  }
}

test "any ceiling gives the plain version's answers, bit for bit" (seed: u32) {
  set_time_limit(120s)
  var rng = random.new(seed)
  (scenes, settings) = (any_layers(edit rng), any_settings(edit rng))
  layered_answer(scenes, settings).expect_same_bits(plain_layered_answer(scenes, settings))
}

test "a ceiling gives the picture of a frame that was dimmed beforehand" (seed: u32) {
  var rng = random.new(seed)
  (scene, settings) = (any_scene(edit rng), any_settings(edit rng))
  dimmed = Scene(scene.width, scene.height, (x, y) => {
    at = y * scene.width + x
    if not scene.frame().is_valid(at) { return scene.pixel(at) }

    held = held_at(scene.frame(), at, settings.ceiling)
    Pixel { ..scene.pixel(at), color: held.color, variance: held.variance }
  })

  found = answer(scene, settings).picture
  expected = answer(dimmed, Settings { ..settings, ceiling: F64.infinity() }).picture
  for i, value in found {
    if scene.variance[i / 3] == 0.0 {
      expect value.bits() == scene.color[i].bits()
    } else if dimmed.variance[i / 3] != 0.0 {
      expect value.bits() == expected[i].bits()
    } else {
      expect value.is_finite() and value >= 0.0
    }
  }
}

test "a ceiling never changes which pixels are invalid" (seed: u32) {
  var rng = random.new(seed)
  scene = any_scene(edit rng)
  settings = Settings { ..any_settings(edit rng), tile_size: 1, target_noise: F64.infinity() }
  expect answer(scene, settings).tiles.map(tile => tile.y * scene.width + tile.x)
    == List.filled_by(scene.object.size, at => at).filter(at => not scene.frame().is_valid(at))
}

test "a ceiling that's just at the brightest valid pixel changes nothing" (seed: u32) {
  set_time_limit(120s)
  var rng = random.new(seed), ceiling = 1e-300
  scenes = any_layers(edit rng)
  for frame in frames_of(scenes) {
    for pixel in 0..frame.object.size {
      if frame.is_valid(pixel) {
        ceiling = max(ceiling, F64(luminance(frame.color_at(pixel))))
      }
    }
  }

  settings = Settings { passes: 1, tile_size: 4, target_noise: 0.0 }
  found = layered_answer(scenes, Settings { ..settings, ceiling })
  found.expect_same_bits(layered_answer(scenes, settings))
}
