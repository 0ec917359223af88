// Estimates the noise that's left in each tile.

import parallel
import ../frame { Frame }
import ../tiles { DarkLevel, LayeredTile, Tile, TileSize }
import ./ceiling { Ceiling, held_at }
import ./guides { Guides }
import ./lighting { Lighting, luminance }

// What the cleaning left behind. `kept` is the share of each pixel that survived firefly taming.
pub data Cleaned {
  frame: Frame,
  ceiling: Ceiling,
  guides: Guides,
  lighting: Lighting,
  kept: List<F32>,
}

// Returns every tile of the picture, row by row.
pub fn Cleaned.tiles(self, size: TileSize, dark_level: DarkLevel) -> List<Tile> {
  columns = @frame.width.ceil_div(size)
  parallel.filled_by(columns * @frame.height.ceil_div(size), index => {
    @tile_at(index % columns * size, index / columns * size, size, dark_level, _ => 0.0)
  })
}

// The luminance that a cleaned layer adds to a pixel's brightness, which is none if it's invalid.
fn Cleaned.brightness(self, pixel: Int) -> F64 {
  if not @frame.is_valid(pixel) { return 0.0 }
  if @frame.variance[pixel] == 0.0 { return luminance(@frame.color_at(pixel)) }
  luminance(@lighting.at(pixel).color_on(@frame.albedo_at(pixel)))
}

// Returns every tile of the picture that these layers add up to, row by row.
pub fn layered_tiles(
  layers: [Cleaned],
  size: TileSize,
  dark_level: DarkLevel,
) -> List<LayeredTile> {
  whole = parallel.filled_by(layers[0].guides.size(), pixel => {
    layers.sum(layer => layer.brightness(pixel))
  })

  columns = layers[0].frame.width.ceil_div(size)
  parallel.filled_by(columns * layers[0].frame.height.ceil_div(size), index => {
    (x, y) = (index % columns * size, index / columns * size)
    parts = layers.map(layer => {
      layer.tile_at(x, y, size, dark_level, pixel => whole[pixel] - layer.brightness(pixel))
    })

    combined(layers, parts)
  })
}

// `parts` has one tile as each layer measures it.
fn combined(layers: [Cleaned], parts: [Tile]) -> LayeredTile {
  var tile = Tile { ..parts[0], invalid_pixels: 0 }
  tile.noise = parts.sum(part => part.noise * part.noise).sqrt()
  for row in tile.y..tile.y + tile.height {
    start = row * layers[0].frame.width + tile.x
    for pixel in start..start + tile.width {
      if layers.any(layer => not layer.frame.is_valid(pixel)) { tile.invalid_pixels += 1 }
    }
  }

  var layer: Size = 0
  for number, part in parts {
    if part.noise > parts[layer].noise { layer = number }
  }

  LayeredTile { tile, layer }
}

// A pixel's variance is *belied* if smoothing moves it by more than this many standard deviations,
// as when its samples only agreed by chance. The variance that's left then says too little, so its
// error is taken to be how far it moved. With fewer, many more of a room's tiles are listed.
pub const belying_deviations: F32 = 20.0

// `elsewhere` gives a pixel's brightness in the other layers.
fn Cleaned.tile_at(
  self,
  x: Size,
  y: Size,
  size: TileSize,
  dark_level: DarkLevel,
  elsewhere: fn(Int) -> F64,
) -> Tile {
  (width, height) = (min(size, @frame.width - x), min(size, @frame.height - y))
  var variance = 0.0, removed = 0.0, invalid_pixels: Size = 0
  for row in y..y + height {
    start = row * @frame.width + x
    for pixel in start..start + width {
      if not @frame.is_valid(pixel) {
        // Its color is a guess, which may be wrong by all of its brightness.
        variance += 1.0
        invalid_pixels += 1
        continue
      }

      (light, albedo) = (@lighting.at(pixel), @frame.albedo_at(pixel))
      smoothed = luminance(light.color_on(albedo))

      // The light that the ceiling removes isn't noise.
      held = held_at(@frame, pixel, @ceiling)
      own = luminance(held.color)
      gap = (own - smoothed).abs()
      scale = 1.0 / (F64(smoothed) + elsewhere(pixel) + dark_level)
      if @frame.variance[pixel] != 0.0 {
        left = light.deviation_on(albedo)
        is_belied = gap > belying_deviations * held.variance.sqrt() and gap > left
        variance += (F64(if is_belied { gap } else { left }) * scale).powi(2)
        removed += F64(own * (1.0 - @kept[pixel])) * scale
      } else if @touches_noise(pixel) {
        // It's doubtful: it keeps its color, but its samples may only have agreed by chance.
        variance += (F64(gap) * scale).powi(2)
      }
    }
  }

  // A firefly's light may be real, and then each of the tile's pixels lacks its part of it.
  count = F64(width * height)
  Tile {
    x,
    y,
    width,
    height,
    noise: (variance / count + (removed / count).powi(2)).sqrt(),
    invalid_pixels,
  }
}

// Whether a pixel touches a valid one of its own object whose variance isn't zero.
fn Cleaned.touches_noise(self, pixel: Int) -> Bool {
  var is_found = false
  @guides.each_neighbor(pixel, neighbor => {
    is_noisy = @frame.is_valid(neighbor) and @frame.variance[neighbor] != 0.0
    if is_noisy and @frame.object[neighbor] == @frame.object[pixel] { is_found = true }
  })

  is_found
}
