import ../tests/scenes { Pixel, Scene, grainy, gray }
import ./lighting { separate }

fn smoothed(scene: Scene, passes: Passes) -> Lighting {
  var lighting = separate(scene.frame()), spare = Lighting(scene.object.size)
  smooth(edit lighting, edit spare, Guides(scene.frame()), passes)
  lighting
}

test "each pass reaches twice as far as the one before" {
  (passes, reach) = each((0, 0), (1, 2), (2, 6), (3, 14), (5, 62))
  (width, height) = each((141, 1), (1, 141))
  scene = Scene(width, height, (x, y) => Pixel {
    color: gray(if x + y == 70 { 1.0 } else { 0.0 }),
    variance: 1e6,
  })

  lighting = smoothed(scene, passes)
  for pixel in 0..141 {
    expect (lighting.at(pixel).color.g > 0.0) == ((pixel - 70).abs() <= reach)
  }
}

test "light doesn't wrap from the end of a row to the start of the next" {
  scene =
    Scene(20, 6, (x, _) => Pixel { color: gray(if x == 19 { 1.0 } else { 0.0 }), variance: 1e6 })
  lighting = smoothed(scene, 3)
  for y in 0..6 { expect lighting.at(20 * y).color == black }
}

test "the variance that's left is close to the real error" {
  passes: Passes = each(1, 2, 3)
  lighting = smoothed(grainy(Scene(64, 64, (_, _) => Pixel {}), 0.4, 1), passes)
  var real: F32 = 0.0, estimated: F32 = 0.0
  for pixel in 0..lighting.size() {
    real += (lighting.at(pixel).color.g - 0.5).powi(2)
    estimated += lighting.at(pixel).variance
  }

  expect 0.6 < estimated / real < 1.5
}
