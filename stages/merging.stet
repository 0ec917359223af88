// Makes one list of tiles out of those that were measured in each layer.

import parallel
import ../denoise { Settings }
import ../frame { Frame }
import ../tiles { LayeredTile, Tile, worst_first }

// Returns the tiles that need more samples, given all of each layer's, row by row.
pub fn list_tiles(
  layers: [Frame],
  measured: [List<Tile>],
  settings: Settings,
) -> List<LayeredTile> {
  merged = parallel.filled_by(measured[0].size, index => merge(layers, measured, index))
  across = layers[0].width.ceil_div(settings.tile_size)
  worst_first(merged, settings.target_noise).map(tile => {
    index = tile.y / settings.tile_size * across + tile.x / settings.tile_size
    LayeredTile { tile, layer: noisiest(measured, index) }
  })
}

fn merge(layers: [Frame], measured: [List<Tile>], index: Int) -> Tile {
  first = measured[0][index]
  if layers.size == 1 { return first }

  var squares = 0.0
  for tiles in measured { squares += tiles[index].noise * tiles[index].noise }

  // The layers' counts can't be added, since a pixel may be in several. Few tiles need a new one.
  has_invalid = measured.any(tiles => tiles[index].invalid_pixels > 0)
  invalid_pixels = if has_invalid { count_invalid(layers, first) } else { 0 }
  Tile { ..first, noise: squares.sqrt(), invalid_pixels }
}

fn count_invalid(layers: [Frame], tile: Tile) -> Size {
  var count: Size = 0
  for y in tile.y..tile.y + tile.height {
    for x in tile.x..tile.x + tile.width {
      if layers.any(layer => not layer.is_valid(y * layer.width + x)) { count += 1 }
    }
  }

  count
}

// A tie goes to the lowest number.
fn noisiest(measured: [List<Tile>], index: Int) -> Size {
  var found: Size = 0
  for layer, tiles in measured {
    if tiles[index].noise > measured[found][index].noise { found = layer }
  }

  found
}
