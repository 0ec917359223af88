// Why the tiles that have one index are the same rectangle in every layer.

part of merging

spec fn is_all_valid(layer: Frame, tile: Tile) -> Bool {
  every y in tile.y..tile.y + tile.height {
    every x in tile.x..tile.x + tile.width { input_at(layer, x, y).is_valid() }
  }
}

proof fn tile_is_in_layer(call: Layered, measured: [List<Tile>], layer: Int, index: Int) {
  spec across = call.merged().tiles_in(call.width())
  spec size = call.settings.tile_size
  spec tile = measured[layer][index]

  require are_measured(measured, call), 0 <= layer < measured.size, 0 <= index < measured[0].size

  claim across > 0 and index < measured[layer].size and call.job(layer).is_measured(tile)
  claim tile.x == index % across * size and tile.y == index / across * size
  claim tile.width == min(size, call.width() - tile.x)
  claim tile.height == min(size, call.height() - tile.y)
  claim identical(tile.noise, call.job(layer).measure_frame(tile.x, tile.y).noise)
  claim tile.invalid_pixels > 0 or is_all_valid(call.layers[layer], tile)

  prove call.job(layer).is_tile(tile, 0, index % across, index / across)
}

spec fn noise_at(measured: [List<Tile>], layer: Int, index: Int) -> F64 {
  tiles = measured.get(layer) else return 0.0
  if tiles.get(index) is some(tile) { tile.noise } else { 0.0 }
}

// Whether `found` is the first of the noisiest, among the first `count` layers.
spec fn is_noisiest(measured: [List<Tile>], index: Int, found: Int, count: Int) -> Bool {
  0 <= found < max(count, 1) and every other in 0..count {
    (own, noise) = (noise_at(measured, found, index), noise_at(measured, other, index))
    if other < found { noise < own } else { noise <= own }
  }
}

proof fn noisiest_is_named(call: Layered, measured: [List<Tile>], found: LayeredTile, index: Int) {
  spec across = call.merged().tiles_in(call.width())
  spec size = call.settings.tile_size
  spec tile = found.tile

  require are_measured(measured, call), is_noisiest(measured, index, found.layer, measured.size)
  require tile.x % size == 0, tile.y % size == 0, tile.x < call.width(), tile.y < call.height()
  require index == tile.y / size * across + tile.x / size

  claim call.names_noisiest(found)

  index_splits(tile.y / size, tile.x / size, across)
  prove 0 <= index < measured[0].size
  prove every layer in 0..measured.size {
    identical(noise_at(measured, layer, index), call.job(layer).measure(tile.x, tile.y).noise)
  } by {
    tile_is_in_layer(call, measured, layer, index)
  }
}
