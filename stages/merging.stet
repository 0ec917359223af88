// Makes one list of tiles out of those that were measured in each layer.

part proofs/merging

import parallel
import ../denoise { Settings }
import ../frame { Frame }
import ../layers { are_whole }
import ../model/layers as model { Layered, tiles_of }
import ../model/noise { invalid_in_row, invalid_in_rows, is_valid_in_all }
import ../model/pixels { input_at }
import ../tiles { LayeredTile, Tile, worst_first }

// Whether these are all of each layer's tiles, row by row.
pub spec fn are_measured(measured: [List<Tile>], call: Layered) -> Bool {
  are_whole(call.layers)
    and measured.size == call.layers.size
    and every layer, tiles in measured { call.job(layer).are_all_tiles(tiles) }
}

// Returns the tiles that need more samples, noisiest first.
pub fn list_tiles(
  layers: [Frame],
  measured: [List<Tile>],
  settings: Settings,
) -> List<LayeredTile> {
  spec call = Layered { layers, settings }

  proved require are_measured(measured, call)

  claim call.merged().is_listing(tiles_of(result))
  claim every found in result { call.names_noisiest(found) }

  merged = merge_all(layers, measured, proof_only(call))
  listed = worst_first(merged, settings.target_noise)
  proof noise.listing_is_right(call.merged(), merged, listed)

  (size, across) = (settings.tile_size, layers[0].width.ceil_div(settings.tile_size))
  var named = List<LayeredTile>()
  for i, tile in listed {
    invariant identical(tiles_of(named), listed[..i])

    index = tile.y / size * across + tile.x / size
    found = LayeredTile { tile, layer: noisiest(measured, index) }
    proof noisiest_is_named(call, measured, found, index)
    named.push(found)
  }

  named
}

fn merge_all(layers: [Frame], measured: [List<Tile>], call: ProofOnly<Layered>) -> List<Tile> {
  proved require are_measured(measured, call), identical(layers, call.layers)

  claim call.merged().are_all_tiles(result)

  parallel.filled_by(measured[0].size, index => merge(layers, measured, index, call))
}

fn merge(layers: [Frame], measured: [List<Tile>], index: Int, call: ProofOnly<Layered>) -> Tile {
  spec across = call.merged().tiles_in(call.width())

  proved require are_measured(measured, call), identical(layers, call.layers)
  proved require 0 <= index < measured[0].size

  claim call.merged().is_tile(result, 0, index % across, index / across)

  proof tile_is_in_layer(call, measured, 0, index)
  first = measured[0][index]
  if layers.size == 1 { return first }

  var squares = 0.0, has_invalid = false
  for layer, tiles in measured {
    invariant identical(squares, call.merged().squared_noises(layer, first.x, first.y))
    invariant has_invalid or every done in 0..layer { is_all_valid(layers[done], first) }

    proof tile_is_in_layer(call, measured, layer, index)
    squares += tiles[index].noise * tiles[index].noise
    has_invalid = has_invalid or tiles[index].invalid_pixels > 0
  }

  // The layers' counts can't be added, since a pixel may be in several. Few tiles need a new one.
  invalid_pixels = if has_invalid { count_invalid(layers, first) } else { 0 }
  Tile { ..first, noise: squares.sqrt(), invalid_pixels }
}

fn count_invalid(layers: [Frame], tile: Tile) -> Size {
  spec right = tile.x + tile.width

  proved require are_whole(layers)
  proved require right <= layers[0].width, tile.y + tile.height <= layers[0].height

  claim result == invalid_in_rows(layers, tile.x, right, tile.y, tile.y + tile.height)

  var count: Size = 0
  for y in tile.y..tile.y + tile.height {
    for x in tile.x..tile.x + tile.width {
      invariant count
        == invalid_in_rows(layers, tile.x, right, tile.y, y) + invalid_in_row(layers, tile.x, x, y)

      if is_invalid(layers, x, y) { count += 1 }
    }
  }

  count
}

// Whether a pixel is invalid in any layer.
fn is_invalid(layers: [Frame], x: Int, y: Int) -> Bool {
  proved require are_whole(layers), 0 <= x < layers[0].width, 0 <= y < layers[0].height

  claim result == not is_valid_in_all(layers, x, y)

  for layer in layers {
    if not is_valid(layer, x, y) { return true }
  }

  false
}

fn is_valid(layer: Frame, x: Int, y: Int) -> Bool {
  proved require layer.is_whole(), 0 <= x < layer.width, 0 <= y < layer.height

  claim result == input_at(layer, x, y).is_valid()

  proof pixels.input_is_in_buffers(layer, x, y)
  layer.is_valid(y * layer.width + x)
}

// A tie goes to the lowest number.
fn noisiest(measured: [List<Tile>], index: Int) -> Size {
  proved require measured.size > 0

  claim is_noisiest(measured, index, result, measured.size)

  var found: Size = 0
  for layer, tiles in measured {
    if tiles[index].noise > measured[found][index].noise { found = layer }
  }

  found
}
