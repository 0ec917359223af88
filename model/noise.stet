// How much noise each tile should be found to have.

import ../denoise { Settings }
import ../frame { Frame }
import ../plain/lighting { luminance }
import ../tiles { Tile }
import ./picture { detail, light }
import ./pixels { input_at }

// One call's arguments.
pub spec data Job { frame: Frame, settings: Settings }

// One over a pixel's brightness, once it's been cleaned.
spec fn Job.scale(self, x: Int, y: Int) -> F64 {
  color = light(@frame, @settings.passes, x, y).color_on(input_at(@frame, x, y).albedo)
  1.0 / (F64(luminance(color)) + @settings.dark_level)
}

pub spec fn Job.squared_error(self, x: Int, y: Int) -> F64 {
  opaque
  own = input_at(@frame, x, y)
  if not own.is_valid() { return 1.0 }
  if own.variance == 0.0 { return 0.0 }

  error = F64(light(@frame, @settings.passes, x, y).deviation_on(own.albedo)) * @scale(x, y)
  error * error
}

// The light that was taken from a pixel, if it's a firefly.
pub spec fn Job.removed(self, x: Int, y: Int) -> F64? {
  opaque
  (own, kept) = (input_at(@frame, x, y), detail(@frame, x, y).kept)
  if not own.is_valid() or own.variance == 0.0 or kept == 1.0 { return none }
  F64(luminance(own.color) * (1.0 - kept)) * @scale(x, y)
}

pub spec data Totals { squared_errors: F64 = 0.0, removed: F64 = 0.0, invalid_pixels: Int = 0 }

// Adds the row `y`, from the column `left` up to `right`.
pub spec fn Job.with_row(self, start: Totals, left: Int, right: Int, y: Int) -> Totals {
  decreases max(right - left, 0)
  claim result.invalid_pixels >= start.invalid_pixels
  claim (result.invalid_pixels == start.invalid_pixels)
    == every x in left..right { input_at(@frame, x, y).is_valid() }

  if right <= left { return start }

  (earlier, last) = (@with_row(start, left, right - 1, y), right - 1)
  Totals {
    squared_errors: earlier.squared_errors + @squared_error(last, y),
    removed: if @removed(last, y) is some(more) { earlier.removed + more } else { earlier.removed },
    invalid_pixels: earlier.invalid_pixels + Int(not input_at(@frame, last, y).is_valid()),
  }
}

pub spec fn Job.totals(self, left: Int, right: Int, top: Int, bottom: Int) -> Totals {
  decreases max(bottom - top, 0)
  claim result.invalid_pixels >= 0
  claim result.invalid_pixels > 0 or every y in top..bottom {
    every x in left..right { input_at(@frame, x, y).is_valid() }
  }

  if bottom <= top { return Totals {} }
  @with_row(@totals(left, right, top, bottom - 1), left, right, bottom - 1)
}

// A Tile, with no limits on its numbers.
pub spec data Measure { width: Int, height: Int, noise: F64, invalid_pixels: Int }

// The tile whose top left pixel is here.
pub spec fn Job.measure(self, x: Int, y: Int) -> Measure {
  opaque
  (width, height) =
    (min(@settings.tile_size, @frame.width - x), min(@settings.tile_size, @frame.height - y))
  (totals, count) = (@totals(x, x + width, y, y + height), as_float(width * height))
  noise = (totals.squared_errors / count + (totals.removed / count).powi(2)).sqrt()
  Measure { width, height, noise, invalid_pixels: totals.invalid_pixels }
}

spec fn as_float(count: Int) -> F64 {
  if 0 <= count <= Int.max_value() { F64(count) } else { 0.0 }
}

pub spec fn Job.is_measured(self, tile: Tile) -> Bool {
  found = Measure {
    width: tile.width,
    height: tile.height,
    noise: tile.noise,
    invalid_pixels: tile.invalid_pixels,
  }

  tile.x < @frame.width and tile.y < @frame.height and identical(found, @measure(tile.x, tile.y))
}

// Whether these are measured tiles in rows of `across`, which begin at the column `left`.
pub spec fn Job.is_grid(self, tiles: [Tile], left: Int, across: Int) -> Bool {
  across > 0 and every i, tile in tiles { @is_tile(tile, left, i % across, i / across) }
}

pub spec fn Job.is_tile(self, tile: Tile, left: Int, column: Int, row: Int) -> Bool {
  opaque
  tile.x == left + column * @settings.tile_size
    and tile.y == row * @settings.tile_size
    and @is_measured(tile)
}

// How many tiles it takes to cover this many pixels.
pub spec fn Job.tiles_in(self, pixels: Int) -> Int {
  opaque

  claim if pixels >= 0 {
    result >= 0 and (result - 1) * @settings.tile_size < pixels <= result * @settings.tile_size
  }

  (pixels + @settings.tile_size - 1) / @settings.tile_size
}

pub spec fn Job.are_all_tiles(self, tiles: [Tile]) -> Bool {
  across = @tiles_in(@frame.width)
  @is_grid(tiles, 0, across) and tiles.size == @tiles_in(@frame.height) * across
}
