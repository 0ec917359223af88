// Calls the library, or its plain version, and gathers all that comes back.

import shading { Rgb }
import ../denoise { Settings, clean, clean_layers }
import ../frame { rgb_at }
import ../plain/pipeline as plain
import ../tiles { LayeredTile, Tile }
import ./scenes { Scene, frames_of, is_close }

// Every output starts as this, so that a value which isn't written stands out.
pub const unwritten: F32 = -7.0

pub fn blank(size: Size) -> List<F32> { List.filled(size, unwritten) }

pub data Answer { picture: List<F32>, tiles: List<Tile> }

// Gives `call` a blank picture to write.
pub fn Answer.of<E>(scene: Scene, call: fn(edit [F32]) -> List<Tile> fails E) -> Answer fails E {
  var picture = blank(scene.color.size)
  tiles = call(edit picture)
  Answer { picture, tiles }
}

pub fn answer(scene: Scene, settings: Settings = Settings {}) -> Answer {
  Answer.of(scene, (edit picture) => clean(scene.frame(), edit picture, settings))
}

pub fn plain_answer(scene: Scene, settings: Settings) -> Answer {
  Answer.of(scene, (edit picture) => plain.clean(scene.frame(), edit picture, settings))
}

pub fn Answer.expect_same_bits(self, expected: Answer) {
  expect @tiles == expected.tiles
  expect bits(@picture) == bits(expected.picture)
}

pub data LayeredAnswer { picture: List<F32>, cleaned: List<F32>, tiles: List<LayeredTile> }

// Gives `call` a blank picture, and a buffer for the cleaned layers that's empty unless they're
// wanted.
pub fn LayeredAnswer.of<E>(
  scenes: [Scene],
  wants_layers: Bool,
  call: fn(edit [F32], edit [F32]) -> List<LayeredTile> fails E,
) -> LayeredAnswer fails E {
  var picture = blank(scenes[0].color.size)
  var cleaned = blank(if wants_layers { scenes.size * picture.size } else { 0 })
  tiles = call(edit picture, edit cleaned)
  LayeredAnswer { picture, cleaned, tiles }
}

pub fn layered_answer(
  scenes: [Scene],
  settings: Settings = Settings {},
  wants_layers: Bool = true,
) -> LayeredAnswer {
  LayeredAnswer.of(scenes, wants_layers, (edit picture, edit cleaned) => {
    clean_layers(frames_of(scenes), edit picture, edit cleaned, settings)
  })
}

pub fn plain_layered_answer(
  scenes: [Scene],
  settings: Settings,
  wants_layers: Bool = true,
) -> LayeredAnswer {
  LayeredAnswer.of(scenes, wants_layers, (edit picture, edit cleaned) => {
    plain.clean_layers(frames_of(scenes), edit picture, edit cleaned, settings)
  })
}

pub fn LayeredAnswer.layer(self, number: Int) -> [F32] { @cleaned.chunk(number, @picture.size) }

pub fn LayeredAnswer.corners(self) -> List<(Size, Size)> {
  corners(@tiles.map(found => found.tile))
}

pub fn LayeredAnswer.expect_same_bits(self, expected: LayeredAnswer) {
  expect @tiles == expected.tiles
  expect bits(@picture) == bits(expected.picture) and bits(@cleaned) == bits(expected.cleaned)
}

// The tiles' top left corners, in the order that they're listed.
pub fn corners(tiles: [Tile]) -> List<(Size, Size)> { tiles.map(tile => (tile.x, tile.y)) }

pub fn has_noise(tile: Tile, noise: F64) -> Bool { (tile.noise - noise).abs() <= 0.0005 }

pub fn has_color(picture: [F32], pixel: Int, color: Rgb) -> Bool {
  is_close(rgb_at(picture, pixel), color, 0.0005)
}

pub fn bits(values: [F32]) -> List<u32> { values.map(value => value.bits()) }
pub fn bits_at(picture: [F32], pixel: Int) -> List<u32> { bits(picture.chunk(pixel, 3)) }
