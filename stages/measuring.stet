// Adds up the noise that's left in a strip's tiles, as its rows are painted.

import ../tiles { Tile, TileSize }
import ./painting { PaintedRow }

type Sums { squared_errors: F64 = 0.0, removed: F64 = 0.0, invalid_pixels: Size = 0 }

pub type Tally {
  left: Size,
  width: Size,
  height: Size,
  tile_size: TileSize,
  // One for each tile that the next row passes through.
  sums: List<Sums>,
  // The tiles that are finished, row by row.
  pub readonly tiles: List<Tile> = [],
}

pub fn Tally.new(left: Size, width: Size, height: Size, tile_size: TileSize) -> Tally {
  Tally { left, width, height, tile_size, sums: List.filled(width.ceil_div(tile_size), Sums {}) }
}

// Rows have to come in order, since a sum of floats depends on that.
pub fn Tally.add(edit self, y: Size, row: PaintedRow) {
  for column, edit sums in @sums {
    x = column * @tile_size
    var total = sums.squared_errors
    for squared in row.squared_errors[x..min(x + @tile_size, @width)] { total += squared }
    sums.squared_errors = total
  }

  for flaw in row.flaws {
    edit sums = @sums[flaw.x / @tile_size]
    match flaw.kind {
      :invalid => sums.invalid_pixels += 1
      :tamed(removed) => sums.removed += removed
    }
  }

  if (y + 1) % @tile_size == 0 or y + 1 == @height { @finish_tiles(y - y % @tile_size, y + 1) }
}

fn Tally.finish_tiles(edit self, top: Size, bottom: Size) {
  for column, sums in @sums {
    x = column * @tile_size
    (width, height) = (min(@tile_size, @width - x), bottom - top)
    count = F64(width * height)
    noise = (sums.squared_errors / count + (sums.removed / count).powi(2)).sqrt()
    @tiles.push(Tile {
      x: @left + x,
      y: top,
      width,
      height,
      noise,
      invalid_pixels: sums.invalid_pixels,
    })
  }

  @sums.fill(Sums {})
}

// Returns every tile of the picture, row by row, given its strips from left to right.
pub fn all_tiles(tallies: [Tally], rows: Size) -> List<Tile> {
  var tiles = List<Tile>()
  tiles.reserve(tallies.sum(tally => tally.tiles.size))
  for row in 0..rows {
    for tally in tallies { tiles.extend(tally.tiles.chunk(row, tally.sums.size)) }
  }

  tiles
}
