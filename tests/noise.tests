// How much noise is found in a tile, and which tiles are listed.

import random
import shading { Rgb }
import ../denoise { Settings }
import ../frame { rgb_at }
import ../plain/lighting { luminance }
import ../plain/wavelet
import ../tiles { Tile }
import ./answers { Answer, answer, corners }
import ./scenes { Pixel, Scene, any_scene, gray, invalid_pixels, is_close, sampled, square }

test "tiles are listed by the noise that's left, and not the noise that came in" {
  // The first tile is a flat wall. The second has less noise, but no two of its pixels may blend.
  scene = Scene(24, 8, (x, y) => match x / 8 {
    0 => Pixel { variance: 0.04 }
    1 => Pixel { variance: 0.01, object: u32(8 * x + y) }
    else => Pixel { variance: 0.0, object: 1 }
  })

  found = answer(scene, Settings { tile_size: 8, target_noise: 0.0 }).tiles
  expect found.map(tile => tile.x) == [8, 0]
  expect found[0].noise.is_near(0.1 / 0.51, 1e-6)
  expect answer(scene, Settings { tile_size: 8, target_noise: 0.15 }).tiles.map(tile => tile.x)
    == [8]
}

// The share of a flat wall's grain that's really left. A pixel becomes a weighted sum of
// independent ones, so that's the root of the squared weights' sum, which is the same sum along
// just one row.
fn grain_left(passes: Int) -> F64 {
  var weights: List<F64> = [1.0]
  for pass in 0..passes {
    var wider = List.filled(weights.size + (4 << pass), 0.0)
    for at, weight in weights {
      for tap, share in [1.0, 4.0, 6.0, 4.0, 1.0] {
        wider[at + (tap << pass)] += weight * share / 16.0
      }
    }

    weights = wider
  }

  weights.sum(weight => weight * weight)
}

test "a wide flat wall's noise is near what the passes really leave" {
  set_time_limit(120s)
  passes: wavelet.Passes = each(0..=5)
  found = answer(Scene(160, 160, (_, _) => Pixel {}), Settings { passes, target_noise: 0.0 }).tiles
  middle = found.first_where(tile => tile.x == 64 and tile.y == 64) else panic("it isn't listed")
  real = 0.1 / 0.51 * grain_left(passes)
  expect 0.88 < middle.noise / real < 1.12
  if passes == 5 {
    expect 0.0026 < middle.noise < 0.0033 and (real - 0.00294).abs() < 0.00001
  }
}

test "the same grain counts for more in a dim tile, unless it's too dark to see" {
  pixels = [
    Pixel { color: gray(5.0) },
    Pixel { color: gray(0.2) },
    Pixel { color: gray(1e-5), variance: 1e-10 },
  ]
  found = answer(Scene(3, 1, (x, _) => pixels[x]), Settings {
    passes: 0,
    tile_size: 1,
    target_noise: 0.01,
  }).tiles

  expect found.map(tile => tile.x) == [1, 0]
}

test "a noisy picture's tiles cover each pixel once" (width: u8, height: u8, size: u8) {
  scene = Scene(width % 20, height % 20, (_, _) => Pixel {})
  var covered = List.filled(scene.object.size, 0)
  for tile in answer(scene, Settings { passes: 0, tile_size: 1 + size % 24 }).tiles {
    expect tile.x + tile.width <= scene.width
    for y in tile.y..tile.y + tile.height {
      for x in tile.x..tile.x + tile.width { covered[y * scene.width + x] += 1 }
    }
  }

  expect covered.all(count => count == 1)
}

test "a tile with an invalid pixel is listed, whatever the target" {
  bad = Pixel { color: gray(F32.nan()), variance: each(0.0, 0.01) }
  scene = Scene(6, 6, (x, y) => if x == 5 and y == 4 { bad } else { Pixel { variance: 0.0 } })
  expect answer(scene, Settings { tile_size: 4, target_noise: F64.infinity() }).tiles
    == [Tile { x: 4, y: 4, width: 2, height: 2, noise: 0.5, invalid_pixels: 1 }]
}

test "a wall that's speckled with zero variances asks for samples, and keeps its specks" {
  scene = square((x, y) => {
    level = F32((x + y) % 2)
    Pixel { color: gray(level), variance: level }
  })

  Answer { picture, tiles } = answer(scene)
  expect tiles.size == 4
  expect tiles.all(tile => (tile.noise - 0.693).abs() <= 0.002 and tile.invalid_pixels == 0)
  for pixel, variance in scene.variance {
    if variance == 0.0 { expect rgb_at(picture, pixel) == gray(0.0) }
  }

  expect is_close(rgb_at(picture, 32 * 64 + 33), gray(0.52814), 1e-4)
}

test "the edge of a full shadow is only listed while its lit side is grainy" {
  variance: F32 = each(0.0001, 0.09)
  scene = square((x, _) => if x < 32 {
    Pixel { color: gray(0.0), variance: 0.0 }
  } else {
    Pixel { color: gray(1.0), variance }
  })

  found = answer(scene).tiles
  expect if variance == 0.09 {
    corners(found).sorted() == [(0, 0), (0, 32)]
  } else {
    found.is_empty()
  }

  expect found.all(tile => (tile.noise - 0.160).abs() <= 0.002)
}

test "another object's grain casts no doubt on exact pixels" {
  scene = square((x, y) => if x < 32 {
    Pixel { color: gray(F32(y) / 64.0), variance: 0.0 }
  } else {
    Pixel { color: gray(1.0), object: 1, variance: 1.0 }
  })

  expect corners(answer(scene, Settings { target_noise: 0.0 }).tiles).sorted()
    == [(32, 0), (32, 32)]
}

test "doubt doesn't wrap from the end of a row to the start of the next" {
  (width, is_first) = (each(16, 21), each(false, true))
  scene = Scene(width, 3, (x, y) => {
    is_noisy = x == (if is_first { 0 } else { width - 1 })
    Pixel { color: gray(F32(y * y)), variance: if is_noisy { 100.0 } else { 0.0 } }
  })

  found = answer(scene, Settings { tile_size: 1, target_noise: 0.0 }).tiles
  expect found.size == 6
  expect found.all(tile => if is_first { tile.x < 2 } else { tile.x >= width - 2 })
}

// The model borrows this limit from the code, so no proof would notice a change to it.
test "a pixel that's smoothed by over 20 of its standard deviations has that much error" {
  deviations: F32 = each(19.0, 21.0, 3000.0)
  speck = Pixel { color: gray(0.2), variance: (0.3 / deviations).powi(2) }
  scene = Scene(17, 17, (x, y) => if x == 8 and y == 8 { speck } else { Pixel { variance: 0.09 } })
  expect is_close(rgb_at(answer(scene).picture, 8 * 17 + 8), gray(0.5), 0.01)

  found = answer(scene, Settings { tile_size: 1, target_noise: 0.1 }).tiles
  expect corners(found).sorted() == if deviations > 20.0 { [(8, 8)] } else { [] }
  expect found.all(tile => tile.noise.is_near(0.3 / 0.51, 0.01))
}

test "a wall that few samples leave far from the truth is never called finished" (seed: u32) {
  set_time_limit(120s)
  var rng = random.new(seed)
  albedo = Rgb { r: F32(0.1 + 0.8 * rng.float()), g: F32(0.1 + 0.8 * rng.float()), b: 0.5 }
  wall = Pixel { color: albedo * F32(0.2 + 20.0 * rng.float()), albedo }
  truth = Scene(20, 20, (_, _) => wall)
  var scene = sampled(truth, 2 + rng.below(7), 0.1 + 0.8 * rng.float(), edit rng)
  least: F32 = each(0.0, 1e-8)
  for edit variance in scene.variance { variance = max(variance, least) }

  settings = Settings {}
  Answer { picture, tiles } = answer(scene, settings)
  var squares = 0.0
  for pixel in 0..scene.object.size {
    error = F64(luminance(rgb_at(picture, pixel) - wall.color))
    squares += (error / (F64(luminance(wall.color)) + settings.dark_level)).powi(2)
  }

  real = (squares / F64(scene.object.size)).sqrt()
  if real > 2.0 * settings.target_noise {
    expect tiles.size == 1
    expect tiles[0].noise > 0.5 * real
  }
}

test "any frame's tiles have real noise, in order" (seed: u32, passes: wavelet.Passes) {
  var rng = random.new(seed)
  scene = any_scene(edit rng)
  (tile_size, dark_level) = each((3, 0.01), (1, 1e-30), (1 << 56, F64.infinity()))
  found = answer(scene, Settings { passes, tile_size, target_noise: 0.0, dark_level }).tiles
  expect found.all(tile => tile.noise.is_finite())
  expect found.map(tile => -tile.noise).is_sorted()
  expect found.sum(tile => tile.invalid_pixels)
    == List
      .filled_by(scene.object.size, pixel => scene.frame().is_valid(pixel))
      .count(is_valid => not is_valid)
}

test "the largest variance beside the largest albedo doesn't overflow a tile's noise" {
  pixels = [Pixel { variance: 1e24 }, Pixel { albedo: gray(1e12) }]
  found = answer(Scene(2, 1, (x, _) => pixels[x])).tiles
  expect found.size == 1 and found[0].noise.is_finite()
}
