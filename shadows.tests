// What cleaning does to a shadow beside an edge of bright light.

import vectors { Vec3 }
import ./denoise { Settings, clean, clean_layers }
import ./scenes { Pixel, Scene, gray }

fn cleaned(scene: Scene, settings: Settings = Settings {}) -> List<F32> {
  var picture = List.filled(scene.color.size, F32(-7))
  _ = clean(scene.frame(), edit picture, settings)
  picture
}

const sunlit = Pixel { color: gray(20.0) }

// The edge runs through column 16, where 4 of 8 samples are lit.
fn across_edge(column: Int, beyond: Pixel) -> Pixel {
  if column < 16 { return Pixel { color: gray(0.05), variance: 1e-6 } }
  if column == 16 { Pixel { color: gray(10.025), variance: 14.2 } } else { beyond }
}

type Turn = upright | mirrored | transposed

fn Turn.column(self, x: Int, y: Int) -> Int {
  match self {
    :upright => x
    :mirrored => 63 - x
    :transposed => y
  }
}

test "a shadow stays dark beside an edge of sunlight that runs through its neighbors" {
  set_time_limit(120s)
  (turn, ceiling) = (each(Turn.all), each(F64.infinity(), 4.0))
  scene = Scene(64, 64, (x, y) => across_edge(turn.column(x, y), sunlit))
  for i, value in cleaned(scene, Settings { ceiling }) {
    if turn.column(i / 3 % 64, i / 3 / 64) < 16 { expect value.is_near(0.05, 0.005) }
  }
}

test "a wall stays dark beside a window" {
  sky = Pixel { ..sunlit, depth: 0.0, normal: Vec3.zero(), object: 1, variance: 0.0 }
  for i, value in cleaned(Scene(64, 64, (x, _) => across_edge(x, sky))) {
    if i / 3 % 64 < 16 { expect value.is_near(0.05, 0.005) }
    if i / 3 % 64 > 16 { expect value == 20.0 }
  }
}

test "a shadow stays dark in a layer" {
  scenes = [Scene(32, 8, (_, _) => Pixel {}), Scene(32, 8, (x, _) => across_edge(x, sunlit))]
  var picture = List.filled(scenes[0].color.size, F32(-7)), unwanted = List<F32>()
  _ = clean_layers(scenes.map(scene => scene.frame()), edit picture, edit unwanted, Settings {})
  for i, value in picture {
    if i / 3 % 32 < 16 { expect value.is_near(0.55, 0.005) }
  }
}
