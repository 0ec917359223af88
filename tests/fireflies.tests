// Fireflies, on plain walls and on texels that are nearly black in some channels, and the pixels
// that only look like one.

import random
import shading { Rgb }
import ../denoise { Settings }
import ../frame { rgb_at }
import ../plain/lighting { luminance }
import ./answers { Answer, answer, corners, has_color, has_noise, layered_answer }
import ./scenes { Pixel, Scene, firefly, gray, middle, small_wall, spot, spotted, wall }

test "a firefly leaves no blotch, and doesn't blur the shadow that it's in" {
  truth =
    Scene(32, 24, (x, _) => Pixel { color: gray(if x < 16 { 1.0 } else { 0.1 }), variance: 1e-4 })
  scene = Scene(32, 24, (x, y) => {
    if x == 19 and y == 12 {
      Pixel { color: gray(1000.0), variance: 1e6 }
    } else {
      truth.pixel(32 * y + x)
    }
  })

  for i, channel in answer(scene).picture { expect channel.is_near(truth.color[i], 0.03) }
}

test "a dark room that only a lucky sample has lit asks for more" {
  scene = Scene(8, 8, (x, y) => {
    if x == 3 and y == 3 {
      Pixel { color: gray(2.0), variance: 4.0 }
    } else {
      Pixel { color: gray(0.0), variance: 0.0 }
    }
  })

  expect answer(scene).tiles.size == 1
}

test "a wall that's sure of its light refuses that of two fireflies that touch, unlike a grainy one" {
  (variance, own, beside, noise): (F32, F32, F32, F64) =
    each((0.0001, 1.9217, 0.5, 0.143), (0.01, 5.0436, 5.2568, 0.8859))
  Answer { picture, tiles } = answer(small_wall(Pixel { variance }, firefly, 2))
  expect has_color(picture, middle, gray(own)) and has_color(picture, middle - 1, gray(beside))
  expect tiles.size == 1 and has_noise(tiles[0], noise)
}

test "a firefly that shares no channel with its wall isn't dimmed, but lists a small tile" {
  (red, green) = (Rgb { r: 0.6, g: 0.0, b: 0.0 }, Rgb { r: 0.0, g: 0.6, b: 0.0 })
  around = Pixel { color: red * 0.5, albedo: red, variance: 0.0001 }
  odd = Pixel { color: Rgb { ..green, g: 300.0 }, albedo: green, variance: 46_000.0 }
  Answer { picture, tiles } = answer(small_wall(around, odd))
  expect has_color(picture, middle, odd.color) and has_color(picture, middle - 1, around.color)
  expect tiles.size == 1 and has_noise(tiles[0], 0.0629)
}

fn orange(blue: F32, light: F32, variance: F32) -> Pixel {
  albedo = Rgb { r: 0.6, g: 0.3, b: blue }
  Pixel { color: albedo * light, albedo, variance }
}

test "a firefly is dimmed and listed, though only it or only its wall is nearly black in blue" {
  (wall_blue, own_blue): (F32, F32) = each((0.002, 0.0009), (0.0009, 0.002))
  scene = spotted(orange(wall_blue, 0.5, 0.0001), orange(own_blue, 500.0, 29_000.0))
  Answer { picture, tiles } = answer(scene)
  expect 0.15 <= luminance(rgb_at(picture, spot)) <= 1.4
  expect corners(tiles) == [(0, 0)]
}

test "such a firefly is dimmed and listed in a layer" {
  scenes = [
    wall(Pixel { color: gray(0.0), variance: 0.0 }),
    spotted(orange(0.002, 0.5, 0.0001), orange(0.0009, 500.0, 29_000.0)),
  ]

  found = layered_answer(scenes, wants_layers: false)
  expect 0.15 <= luminance(rgb_at(found.picture, spot)) <= 1.4
  expect found.corners() == [(0, 0)] and found.tiles[0].layer == 1
}

test "a pale pixel among black ones isn't a firefly" {
  scene = spotted(
    Pixel { color: gray(0.0), albedo: gray(0.0), variance: 1e-8 },
    Pixel { color: gray(0.4), albedo: gray(0.8), variance: 0.04 },
  )

  expect has_color(answer(scene).picture, spot, gray(0.4))
}

// `dark` has a bit for each channel that gets the albedo `low`. The others may be just over 0.001.
fn any_albedo(dark: Int, low: F32, edit rng: random.Rng) -> Rgb {
  levels = [1, 2, 4].map(bit => {
    if (dark & bit) != 0 { low } else { F32(0.001 * F64(900).pow(rng.float())) }
  })

  rgb_at(levels, 0)
}

// Cleans an evenly lit wall, one of whose pixels has the dark channels `own` and gets `boost` times
// the light. The others have either of `others`. Returns how many times too bright that pixel is.
fn boost_left(own: Int, others: [Int; 2], boost: F32, edit rng: random.Rng) -> F32 {
  light = rgb_at(List.filled_by(3, _ => F32(0.01 + 10.0 * rng.float())), 0)
  (width, height) = (2 + rng.below(20), 1 + rng.below(4))
  (at, low) = (rng.below(width * height), F32(0.00099 * F64(rng.below(2)) * rng.float()))
  scene = Scene(width, height, (x, y) => {
    is_odd = y * width + x == at
    albedo = any_albedo(if is_odd { own } else { others[rng.below(2)] }, low, edit rng)
    color = albedo * light * (if is_odd { boost } else { 1.0 })
    Pixel { color, albedo, variance: (luminance(color) * (if is_odd { 1.0 } else { 0.1 })).powi(2) }
  })

  picture = answer(scene, Settings { passes: 0 }).picture
  luminance(rgb_at(picture, at)) / (luminance(rgb_at(scene.color, at)) / boost)
}

test "a lone firefly is dimmed, so long as it and its wall both reflect some channel" (seed: u32) {
  var rng = random.new(seed)
  may_be_dark = 7 ^ (1 << rng.below(3))
  own = rng.below(8) & may_be_dark
  others = [rng.below(8) & may_be_dark, rng.below(8) & may_be_dark]
  expect boost_left(own, others, F32(F64(10).pow(1.0 + 4.0 * rng.float())), edit rng) <= 8.01
}

test "no difference in dark channels makes a firefly of a pixel in its wall's light" (seed: u32) {
  var rng = random.new(seed)
  own = rng.below(7)
  others = [own ^ (1 + rng.below(7)), own ^ (1 + rng.below(7))]
  boost = F32(1.0 + 6.9 * rng.float())
  expect boost_left(own, others, boost, edit rng).is_near(boost, 0.001)
}
