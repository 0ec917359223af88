// The rectangles that a picture is divided into, and which of them need more samples.

pub type TileSize = Size where it > 0
pub type Noise = F64 where it >= 0.0
pub type DarkLevel = F64 where it >= 1e-30

// A rectangle of pixels. One at the right or bottom edge may be smaller than the others.
pub data Tile {
  x: Size,
  y: Size,
  width: Size,
  height: Size,
  // The error that's estimated to be left in a typical pixel, as a share of its brightness.
  noise: Noise,
  invalid_pixels: Size,
}

// A tile of a picture that's made of layers, and the number of the one that's noisiest there.
pub data LayeredTile { tile: Tile, layer: Size }

pub spec fn are_distinct(tiles: [Tile]) -> Bool {
  every j in 0..tiles.size {
    every i in 0..j { tiles[i].x != tiles[j].x or tiles[i].y != tiles[j].y }
  }
}

// Whether `listed` has each tile that needs more samples, and no others.
pub spec fn is_selection(listed: [Tile], tiles: [Tile], target_noise: Noise) -> Bool {
  (every tile in listed {
    tile.is_needed(target_noise) and any other in tiles { identical(other, tile) }
  })
    and every tile in tiles {
      not tile.is_needed(target_noise) or any other in listed { identical(other, tile) }
    }
}

pub spec fn Tile.is_needed(self, target_noise: Noise) -> Bool {
  @noise > target_noise or @invalid_pixels > 0
}

// Returns the tiles that need more samples, noisiest first. Ties stay in the order that they had.
pub fn worst_first(tiles: [Tile], target_noise: Noise) -> List<Tile> {
  claim is_permutation(
    result,
    tiles.filter(tile => tile.noise > target_noise or tile.invalid_pixels > 0),
  )
  claim if are_distinct(tiles) { are_distinct(result) }
  claim is_selection(result, tiles, target_noise)
  claim every i in 1..result.size { result[i - 1].noise >= result[i].noise }

  var listed = tiles.filter(tile => tile.noise > target_noise or tile.invalid_pixels > 0)
  listed.sort_with((a, b) => a.noise > b.noise)
  listed
}
