fn tile(x: Size, noise: Noise, invalid_pixels: Size = 0) -> Tile {
  Tile { x, y: 0, width: 1, height: 1, noise, invalid_pixels }
}

test "tiles over the target are listed, noisiest first, and ties keep their order" {
  tiles = [tile(0, 0.2), tile(1, 0.1), tile(2, 0.5), tile(3, 0.2), tile(4, 0.0), tile(5, 0.05, 1)]
  expect worst_first(tiles, 0.1).map(listed => listed.x) == [2, 0, 3, 5]
  expect worst_first([], 0.1).is_empty()
}
