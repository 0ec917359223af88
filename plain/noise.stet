// Estimates the noise that's left in each tile.

import parallel
import ../frame { Frame }
import ../tiles { DarkLevel, Tile, TileSize }
import ./lighting { Lighting, luminance }

// What the cleaning left behind. `kept` is the share of each pixel that survived firefly taming.
pub data Cleaned { frame: Frame, lighting: read Lighting, kept: [F32] }

// Returns every tile of the picture, row by row.
pub fn Cleaned.tiles(self, size: TileSize, dark_level: DarkLevel) -> List<Tile> {
  columns = @frame.width.ceil_div(size)
  parallel.filled_by(columns * @frame.height.ceil_div(size), index => {
    @tile_at(index % columns * size, index / columns * size, size, dark_level)
  })
}

fn Cleaned.tile_at(self, x: Size, y: Size, size: TileSize, dark_level: DarkLevel) -> Tile {
  (width, height) = (min(size, @frame.width - x), min(size, @frame.height - y))
  var variance = 0.0, removed = 0.0, invalid_pixels: Size = 0
  for row in y..y + height {
    start = row * @frame.width + x
    for pixel in start..start + width {
      if not @frame.is_valid(pixel) {
        // Its color is a guess, which may be wrong by all of its brightness.
        variance += 1.0
        invalid_pixels += 1
      } else if @frame.variance[pixel] != 0.0 {
        (light, albedo) = (@lighting.at(pixel), @frame.albedo_at(pixel))
        scale = 1.0 / (F64(luminance(light.color_on(albedo))) + dark_level)
        variance += (F64(light.deviation_on(albedo)) * scale).powi(2)
        removed += F64(luminance(@frame.color_at(pixel)) * (1.0 - @kept[pixel])) * scale
      }
    }
  }

  // A firefly's light may be real, and then each of the tile's pixels lacks its part of it.
  count = F64(width * height)
  Tile {
    x,
    y,
    width,
    height,
    noise: (variance / count + (removed / count).powi(2)).sqrt(),
    invalid_pixels,
  }
}
