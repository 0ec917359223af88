// Adds up the noise that's left in each tile, as its rows are painted.

import ../tiles { Tile, TileSize }
import ./painting { NoiseRow }

type Sums { squared_errors: F64 = 0.0, removed: F64 = 0.0, invalid_pixels: Size = 0 }

// The sums go column by column, so that a thread can have a column of tiles to itself.
pub type Tally { width: Size, height: Size, tile_size: TileSize, sums: List<Sums> }

pub fn Tally.new(width: Size, height: Size, tile_size: TileSize) -> Tally {
  count = width.ceil_div(tile_size) * height.ceil_div(tile_size)
  Tally { width, height, tile_size, sums: List.filled(count, Sums {}) }
}

// Adds rows that begin at `top`, and span the whole tiles from the column `left` up to `right`.
// Each tile's rows have to come in order, since a sum of floats depends on that.
pub fn Tally.add(edit self, rows: [NoiseRow], top: Size, left: Size, right: Size) {
  size = @tile_size
  tiles_down = @height.ceil_div(size)
  edit sums = @sums[left / size * tiles_down..right.ceil_div(size) * tiles_down]
  sums.parallel_chunks(tiles_down, (start, edit column) => {
    from = start / tiles_down * size
    to = min(from + size, right - left)
    for i, row in rows { column[(top + i) / size].add(row, from, to) }
  })
}

inline fn Sums.add(edit self, row: NoiseRow, from: Size, to: Size) {
  var total = @squared_errors
  for squared_error in row.squared_errors[from..to] { total += squared_error }
  @squared_errors = total

  for flaw in row.flaws[row.flaws.partition_point(flaw => flaw.x < from)..] {
    if flaw.x >= to { break }

    match flaw.kind {
      :invalid => @invalid_pixels += 1
      :tamed(removed) => @removed += removed
    }
  }
}

// Returns every tile of the picture, row by row.
pub fn Tally.tiles(self) -> List<Tile> {
  (tiles_across, tiles_down) = (@width.ceil_div(@tile_size), @height.ceil_div(@tile_size))
  List.filled_by(@sums.size, index => {
    (column, row) = (index % tiles_across, index / tiles_across)
    (x, y, sums) = (column * @tile_size, row * @tile_size, @sums[column * tiles_down + row])
    (width, height) = (min(@tile_size, @width - x), min(@tile_size, @height - y))
    count = F64(width * height)
    noise = (sums.squared_errors / count + (sums.removed / count).powi(2)).sqrt()
    Tile { x, y, width, height, noise, invalid_pixels: sums.invalid_pixels }
  })
}
