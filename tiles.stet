// The rectangles that a picture is divided into, and which of them need more samples.

pub type TileSize = Size where it > 0
pub type Noise = F64 where it >= 0.0
pub type DarkLevel = F64 where it >= 1e-30

// A rectangle of pixels. One at the right or bottom edge may be smaller than the others.
pub data Tile {
  x: Size,
  y: Size,
  width: Size,
  height: Size,
  // The error that's estimated to be left in a typical pixel, as a share of its brightness.
  noise: Noise,
  invalid_pixels: Size,
}

// Returns the tiles that need more samples, noisiest first. Ties stay in the order that they had.
pub fn worst_first(tiles: [Tile], target_noise: Noise) -> List<Tile> {
  claim is_permutation(
    result,
    tiles.filter(tile => tile.noise > target_noise or tile.invalid_pixels > 0),
  )
  claim every i in 1..result.size { result[i - 1].noise >= result[i].noise }

  var listed = tiles.filter(tile => tile.noise > target_noise or tile.invalid_pixels > 0)
  listed.sort_with((a, b) => a.noise > b.noise)
  listed
}
