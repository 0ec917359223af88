// Fireflies on texels that are nearly black in some channels, and the pixels that only look like
// one.

import shading { Rgb }
import ./denoise { Settings, clean, clean_layers }
import ./frame { rgb_at }
import ./plain/lighting { luminance }
import ./scenes { Pixel, Scene, gray, is_close }

// The pixel at (16, 16).
const spot = 16 * 64 + 16

fn spotted(wall: Pixel, odd: Pixel) -> Scene {
  Scene(64, 64, (x, y) => if 64 * y + x == spot { odd } else { wall })
}

fn orange(blue: F32, light: F32, variance: F32) -> Pixel {
  albedo = Rgb { r: 0.6, g: 0.3, b: blue }
  Pixel { color: albedo * light, albedo, variance }
}

test "a firefly is dimmed and listed, though only it or only its wall is nearly black in blue" {
  (wall_blue, own_blue): (F32, F32) = each((0.002, 0.0009), (0.0009, 0.002))
  scene = spotted(orange(wall_blue, 0.5, 0.0001), orange(own_blue, 500.0, 29_000.0))
  var picture = List.filled(scene.color.size, F32(-7))
  tiles = clean(scene.frame(), edit picture, Settings {})
  expect 0.15 <= luminance(rgb_at(picture, spot)) <= 1.4
  expect tiles.map(tile => (tile.x, tile.y)) == [(0, 0)]
}

test "such a firefly is dimmed and listed in a layer" {
  scenes = [
    Scene(64, 64, (_, _) => Pixel { color: gray(0.0), variance: 0.0 }),
    spotted(orange(0.002, 0.5, 0.0001), orange(0.0009, 500.0, 29_000.0)),
  ]

  var picture = List.filled(scenes[0].color.size, F32(-7)), unwanted = List<F32>()
  tiles = clean_layers(scenes.map(scene => scene.frame()), edit picture, edit unwanted, Settings {})
  expect 0.15 <= luminance(rgb_at(picture, spot)) <= 1.4
  expect tiles.map(found => (found.tile.x, found.tile.y, found.layer)) == [(0, 0, 1)]
}

test "a pale pixel among black ones isn't a firefly" {
  scene = spotted(
    Pixel { color: gray(0.0), albedo: gray(0.0), variance: 1e-8 },
    Pixel { color: gray(0.4), albedo: gray(0.8), variance: 0.04 },
  )

  var picture = List.filled(scene.color.size, F32(-7))
  _ = clean(scene.frame(), edit picture, Settings {})
  expect is_close(rgb_at(picture, spot), gray(0.4), 0.0005)
}
