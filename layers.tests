import vectors { Vec3 }
import ./denoise { Settings, clean, clean_layers }
import ./frame { rgb_at }
import ./scenes { Pixel, Scene, gray, is_close }

data Answer { picture: List<F32>, cleaned: List<F32> }

fn answer(scenes: [Scene], settings: Settings = Settings {}) -> Answer {
  var picture = List.filled(scenes[0].color.size, F32(-7))
  var cleaned = List.filled(scenes.size * picture.size, F32(-7))
  clean_layers(scenes.map(scene => scene.frame()), edit picture, edit cleaned, settings)
  Answer { picture, cleaned }
}

fn Answer.layer(self, number: Int) -> [F32] { @cleaned.chunk(number, @picture.size) }

fn square(pixel_at: fn(Int, Int) -> Pixel) -> Scene { Scene(64, 64, pixel_at) }

fn wall(level: F32, variance: F32) -> Scene {
  square((_, _) => Pixel { color: gray(level), variance })
}

fn is_gray(picture: [F32], x: Int, y: Int, level: F32) -> Bool {
  is_close(rgb_at(picture, 64 * y + x), gray(level), 1e-4)
}

const no_light = Pixel {
  color: gray(0.0),
  albedo: gray(0.0),
  depth: 0.0,
  normal: Vec3.zero(),
  variance: 0.0,
}

test "a polished floor keeps its squares and its reflection, which one frame can't" {
  floor = square((x, y) => {
    albedo = gray(if (x / 8 + y / 8) % 2 == 0 { 0.8 } else { 0.04 })
    Pixel { color: albedo * 0.5, albedo }
  })

  reflection = square((_, y) => {
    color = gray(if y % 4 == 0 { 0.2 } else { 0.05 })
    Pixel { color, albedo: color }
  })

  found = answer([floor, reflection])
  expect is_gray(found.picture, 0, 0, 0.6) and is_gray(found.picture, 0, 1, 0.45)
  expect is_gray(found.picture, 8, 0, 0.22) and is_gray(found.picture, 8, 1, 0.07)

  both = square((x, y) => {
    (own, seen) = (floor.pixel(64 * y + x), reflection.pixel(64 * y + x))
    Pixel { color: own.color + seen.color, albedo: own.albedo + gray(0.2), variance: 0.02 }
  })

  var blurred = List.filled(both.color.size, F32(-7))
  _ = clean(both.frame(), edit blurred, Settings {})
  for (pixel, level) in [(0, 0.48), (64, 0.47), (8, 0.12), (72, 0.11)] {
    expect is_close(rgb_at(blurred, pixel), gray(F32(level)), 0.005)
  }
}

// Each half's object numbers are layer 0's and then layer 1's.
fn halves(left: (u32, u32), right: (u32, u32)) -> List<F32> {
  surface = square((x, _) => {
    Pixel { color: gray(0.0), object: if x < 32 { left.0 } else { right.0 }, variance: 0.0 }
  })

  seen = square((x, _) => if x < 32 {
    Pixel { color: gray(1.0), object: left.1, variance: 1.0 }
  } else {
    Pixel { color: gray(2.0), object: right.1, variance: 1.0 }
  })

  answer([surface, seen]).picture
}

test "pixels only blend if their numbers match both in their own layer and in layer 0" {
  set_time_limit(120s)
  (left, right): ((u32, u32), (u32, u32)) =
    each(((0, 7), (1, 7)), ((0, 7), (0, 8)), ((1, 2), (2, 1)), ((0, 65536), (1, 0)))
  for i, value in halves(left, right) {
    expect value.is_near(if i / 3 % 64 < 32 { 1.0 } else { 2.0 }, 1e-4)
  }
}

expect is_gray(halves((0, 7), (0, 7)), 31, 32, 1.2831)

test "the cleaned layers come back, and one that's all zeros changes nothing" {
  ramp = square((x, _) => Pixel { color: gray(F32(x) / 64.0), variance: 0.0 })
  found = answer([ramp, wall(0.25, 0.01)])
  expect found.layer(0) == ramp.color
  expect found.layer(1).all(value => value.is_near(0.25, 1e-4))
  for i, value in found.picture { expect value == found.layer(0)[i] + found.layer(1)[i] }

  more = answer([ramp, wall(0.25, 0.01), square((_, _) => no_light)])
  expect more == Answer { ..found, cleaned: found.cleaned + List.filled(ramp.color.size, F32(0)) }
}

fn sum_of(levels: [F32]) -> List<F32> {
  answer(levels.map(level => Scene(1, 1, (_, _) => Pixel {
    color: gray(level),
    variance: 0.0,
  }))).picture
}

test "layers are added in order, as 32-bit floats" {
  expect sum_of([16777216.0, 1.0, 1.0]) == List.filled(3, F32(16777216.0))
  expect sum_of([1.0, 1.0, 16777216.0]) == List.filled(3, F32(16777218.0))
}

fn expect_refused(scenes: [Scene], output_size: Size, cleaned_size: Size, expected: Misfit) {
  var output = List.filled(output_size, F32(-7)), cleaned = List.filled(cleaned_size, F32(-7))
  frames = scenes.map(scene => scene.frame())
  expect clean_layers(frames, edit output, edit cleaned, Settings {}) fails problem
    and problem == expected
  expect (output + cleaned).all(value => value == -7.0)
}

test "layers that don't fit together are refused, and nothing is written" {
  (good, size) = (wall(0.5, 0.01), 3 * 64 * 64)
  short = Scene { ..good, variance: good.variance[1..] }
  expect_refused([], size, size, :no_layers)
  expect_refused([good, Scene(32, 128, (_, _) => Pixel {})], size, 2 * size, :other_size(1))
  expect_refused([good, good, short], size, 3 * size, :wrong_buffer(LayerBuffer {
    layer: 2,
    buffer: :variance,
  }))

  expect_refused([good, good], size - 1, 2 * size, :wrong_output)
  expect_refused([good, good], size, each(size, 2 * size + 1), :wrong_cleaned)
}

test "layers with no pixels are accepted, if they have the same width and height" {
  empty = Scene(0, 0, (_, _) => Pixel {})
  expect answer([empty, empty]) == Answer { picture: [], cleaned: [] }
  expect_refused([empty, Scene { ..empty, height: 5 }], 0, 0, :other_size(1))
}

expect "{Misfit.wrong_buffer(LayerBuffer { layer: 2, buffer: :depth })}"
  == "layer 2's depth buffer doesn't match the width and height"
