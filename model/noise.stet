// How much noise each tile should be found to have.

import ../denoise { Settings }
import ../frame { Frame }
import ../plain/lighting { luminance }
import ../plain/noise as plain_noise { belying_deviations }
import ../tiles { Tile, are_distinct, is_selection }
import ./picture { color, detail, light }
import ./pixels { counted, input_at }

// A frame whose noise is to be measured, and all of the layers that it's one of. If it's merged,
// its tiles stand for all of those together.
pub spec data Job { frame: Frame, settings: Settings, layers: [Frame], is_merged: Bool = false }

// The luminance that smoothing gives a pixel, or would give it if its variance weren't zero.
pub spec fn smoothed(frame: Frame, settings: Settings, x: Int, y: Int) -> F32 {
  luminance(
    light(frame, settings.ceiling, settings.passes, x, y).color_on(input_at(frame, x, y).albedo)
  )
}

// What a cleaned layer adds to a pixel's brightness.
pub spec fn brightness(frame: Frame, settings: Settings, x: Int, y: Int) -> F32 {
  opaque
  if input_at(frame, x, y).is_valid() {
    luminance(counted(color(frame, settings, x, y)))
  } else {
    0.0
  }
}

// A pixel's brightness in the first `count` layers together.
pub spec fn whole(layers: [Frame], count: Int, settings: Settings, x: Int, y: Int) -> F64 {
  if count <= 0 or count > layers.size { return 0.0 }
  whole(layers, count - 1, settings, x, y) + F64(brightness(layers[count - 1], settings, x, y))
}

// Its brightness in the other layers. Taking its own from the whole rounds the same way wherever
// this layer comes in the list, so two that are the same will tie.
spec fn Job.elsewhere(self, x: Int, y: Int) -> F64 {
  if @layers.size == 1 { return 0.0 }

  whole(@layers, @layers.size, @settings, x, y) - F64(brightness(@frame, @settings, x, y))
}

pub spec fn Job.scale(self, x: Int, y: Int) -> F64 {
  opaque
  1.0 / (F64(smoothed(@frame, @settings, x, y)) + @elsewhere(x, y) + @settings.dark_level)
}

// Whether a pixel with zero variance touches a valid one of its own object that has some.
pub spec fn is_doubtful(frame: Frame, x: Int, y: Int) -> Bool {
  own = input_at(frame, x, y)
  own.is_valid() and own.variance == 0.0 and any i in 0..9 {
    other = input_at(frame, x + i % 3 - 1, y + i / 3 - 1)
    other.is_valid() and other.object == own.object and other.variance != 0.0
  }
}

// How far a valid pixel's luminance is thought to be from the truth, leaving aside the light that
// the ceiling removes.
pub spec fn deviation(frame: Frame, settings: Settings, x: Int, y: Int) -> F32 {
  opaque
  own = input_at(frame, x, y)
  if not own.is_valid() { return 0.0 }

  held = own.held(settings.ceiling)
  gap = (luminance(held.color) - smoothed(frame, settings, x, y)).abs()
  if own.variance == 0.0 {
    return if is_doubtful(frame, x, y) { gap } else { 0.0 }
  }

  left = light(frame, settings.ceiling, settings.passes, x, y).deviation_on(own.albedo)
  if gap > belying_deviations * held.variance.sqrt() and gap > left { gap } else { left }
}

pub spec fn Job.squared_error(self, x: Int, y: Int) -> F64 {
  opaque
  if not input_at(@frame, x, y).is_valid() { return 1.0 }

  found = F64(deviation(@frame, @settings, x, y))
  error = found * @scale(x, y)
  if found == 0.0 { 0.0 } else { error * error }
}

// The luminance that was taken from a pixel after the ceiling, if it's a firefly.
pub spec fn removed(frame: Frame, settings: Settings, x: Int, y: Int) -> F32? {
  opaque
  (own, kept) = (input_at(frame, x, y), detail(frame, settings.ceiling, x, y).kept)
  if not own.is_valid() or own.variance == 0.0 or kept == 1.0 { return none }
  luminance(own.held(settings.ceiling).color) * (1.0 - kept)
}

pub spec data Totals { squared_errors: F64 = 0.0, removed: F64 = 0.0, invalid_pixels: Int = 0 }

// Adds the row `y`, from the column `left` up to `right`.
pub spec fn Job.with_row(self, start: Totals, left: Int, right: Int, y: Int) -> Totals {
  decreases max(right - left, 0)
  claim result.invalid_pixels >= start.invalid_pixels
  claim (result.invalid_pixels == start.invalid_pixels)
    == every x in left..right { input_at(@frame, x, y).is_valid() }

  if right <= left { return start }

  (earlier, last) = (@with_row(start, left, right - 1, y), right - 1)
  Totals {
    squared_errors: earlier.squared_errors + @squared_error(last, y),
    removed: if removed(@frame, @settings, last, y) is some(more) {
      earlier.removed + F64(more) * @scale(last, y)
    } else {
      earlier.removed
    },
    invalid_pixels: earlier.invalid_pixels + Int(not input_at(@frame, last, y).is_valid()),
  }
}

pub spec fn Job.totals(self, left: Int, right: Int, top: Int, bottom: Int) -> Totals {
  decreases max(bottom - top, 0)
  claim result.invalid_pixels >= 0
  claim result.invalid_pixels > 0 or every y in top..bottom {
    every x in left..right { input_at(@frame, x, y).is_valid() }
  }

  if bottom <= top { return Totals {} }
  @with_row(@totals(left, right, top, bottom - 1), left, right, bottom - 1)
}

// A Tile, with no limits on its numbers.
pub spec data Measure { width: Int, height: Int, noise: F64, invalid_pixels: Int }

// The tile whose top left pixel is here.
pub spec fn Job.measure(self, x: Int, y: Int) -> Measure {
  opaque
  own = @measure_frame(x, y)
  if not @is_merged { return own }

  Measure {
    ..own,
    noise: @squared_noises(@layers.size, x, y).sqrt(),
    invalid_pixels: invalid_in_rows(@layers, x, x + own.width, y, y + own.height),
  }
}

// The sum of that tile's squared noises in the first `count` layers.
pub spec fn Job.squared_noises(self, count: Int, x: Int, y: Int) -> F64 {
  if count <= 0 or count > @layers.size { return 0.0 }

  noise = Job { frame: @layers[count - 1], settings: @settings, layers: @layers }.measure_frame(
    x, y,
  ).noise
  @squared_noises(count - 1, x, y) + noise * noise
}

pub spec fn is_valid_in_all(layers: [Frame], x: Int, y: Int) -> Bool {
  opaque
  every layer in layers { input_at(layer, x, y).is_valid() }
}

// How many pixels are invalid in any layer.
pub spec fn invalid_in_row(layers: [Frame], left: Int, right: Int, y: Int) -> Int {
  decreases max(right - left, 0)
  claim result >= 0 and (result == 0) == every x in left..right { is_valid_in_all(layers, x, y) }

  if right <= left { return 0 }
  invalid_in_row(layers, left, right - 1, y) + Int(not is_valid_in_all(layers, right - 1, y))
}

pub spec fn invalid_in_rows(layers: [Frame], left: Int, right: Int, top: Int, bottom: Int) -> Int {
  decreases max(bottom - top, 0)
  claim result >= 0
    and (result == 0) == every y in top..bottom {
      every x in left..right { is_valid_in_all(layers, x, y) }
    }

  if bottom <= top { return 0 }
  invalid_in_rows(layers, left, right, top, bottom - 1)
    + invalid_in_row(layers, left, right, bottom - 1)
}

pub spec fn Job.measure_frame(self, x: Int, y: Int) -> Measure {
  opaque
  (width, height) =
    (min(@settings.tile_size, @frame.width - x), min(@settings.tile_size, @frame.height - y))
  (totals, count) = (@totals(x, x + width, y, y + height), as_float(width * height))
  noise = (totals.squared_errors / count + (totals.removed / count).powi(2)).sqrt()
  Measure { width, height, noise, invalid_pixels: totals.invalid_pixels }
}

spec fn as_float(count: Int) -> F64 {
  if 0 <= count <= Int.max_value() { F64(count) } else { 0.0 }
}

pub spec fn Job.is_measured(self, tile: Tile) -> Bool {
  found = Measure {
    width: tile.width,
    height: tile.height,
    noise: tile.noise,
    invalid_pixels: tile.invalid_pixels,
  }

  tile.x < @frame.width and tile.y < @frame.height and identical(found, @measure(tile.x, tile.y))
}

// Whether these are measured tiles in rows of `across`, which begin at the column `left`.
pub spec fn Job.is_grid(self, tiles: [Tile], left: Int, across: Int) -> Bool {
  across > 0 and every i, tile in tiles { @is_tile(tile, left, i % across, i / across) }
}

pub spec fn Job.is_tile(self, tile: Tile, left: Int, column: Int, row: Int) -> Bool {
  opaque
  tile.x == left + column * @settings.tile_size
    and tile.y == row * @settings.tile_size
    and @is_measured(tile)
}

// How many tiles it takes to cover this many pixels.
pub spec fn Job.tiles_in(self, pixels: Int) -> Int {
  opaque

  claim if pixels >= 0 {
    result >= 0 and (result - 1) * @settings.tile_size < pixels <= result * @settings.tile_size
  }

  (pixels + @settings.tile_size - 1) / @settings.tile_size
}

pub spec fn Job.are_all_tiles(self, tiles: [Tile]) -> Bool {
  across = @tiles_in(@frame.width)
  @is_grid(tiles, 0, across) and tiles.size == @tiles_in(@frame.height) * across
}

// Whether each of these is one of the picture's tiles, is measured rightly, and needs samples.
pub spec fn Job.are_all_needed(self, listed: [Tile]) -> Bool {
  size = @settings.tile_size
  every tile in listed {
    tile.x % size == 0
      and tile.y % size == 0
      and @is_measured(tile)
      and tile.is_needed(@settings.target_noise)
  }
}

pub spec fn Job.has_all_needed(self, listed: [Tile]) -> Bool {
  every row in 0..@tiles_in(@frame.height) {
    every column in 0..@tiles_in(@frame.width) { @is_listed_if_needed(listed, column, row) }
  }
}

pub spec fn Job.is_listed_if_needed(self, listed: [Tile], column: Int, row: Int) -> Bool {
  opaque
  (x, y) = (column * @settings.tile_size, row * @settings.tile_size)
  is_needed = @measure(x, y).noise > @settings.target_noise or @measure(x, y).invalid_pixels > 0
  not is_needed or any tile in listed { tile.x == x and tile.y == y }
}

pub spec fn Job.is_listing(self, listed: [Tile]) -> Bool {
  are_distinct(listed)
    and @are_all_needed(listed)
    and @has_all_needed(listed)
    and every i in 1..listed.size { listed[i - 1].noise >= listed[i].noise }
}

pub proof fn listing_is_right(job: Job, all: [Tile], listed: [Tile]) {
  require job.are_all_tiles(all), is_selection(listed, all, job.settings.target_noise)
  claim are_distinct(all) and job.are_all_needed(listed) and job.has_all_needed(listed)

  (across, size) = (job.tiles_in(job.frame.width), job.settings.tile_size)

  prove every row in 0..job.tiles_in(job.frame.height) {
    every column in 0..across { job.is_listed_if_needed(listed, column, row) }
  } by {
    prove job.is_tile(all[row * across + column], 0, column, row)
  }
}

spec fn Job.is_valid(self, x: Int, y: Int) -> Bool {
  if @is_merged { is_valid_in_all(@layers, x, y) } else { input_at(@frame, x, y).is_valid() }
}

pub spec fn Job.has_every_invalid_pixel(self, listed: [Tile]) -> Bool {
  every y in 0..@frame.height {
    every x in 0..@frame.width { @is_valid(x, y) or is_covered(listed, x, y) }
  }
}

spec fn is_covered(listed: [Tile], x: Int, y: Int) -> Bool {
  any tile in listed {
    tile.x <= x < tile.x + tile.width and tile.y <= y < tile.y + tile.height
  }
}

pub proof fn invalid_pixels_are_listed(job: Job, listed: [Tile]) {
  require job.are_all_needed(listed), job.has_all_needed(listed)
  claim job.has_every_invalid_pixel(listed)

  prove every y in 0..job.frame.height {
    every x in 0..job.frame.width { job.is_valid(x, y) or is_covered(listed, x, y) }
  } by {
    size = job.settings.tile_size
    (left, top) = (x / size * size, y / size * size)
    own = job.measure_frame(left, top)
    prove left <= x < left + own.width and top <= y < top + own.height
    prove job.is_listed_if_needed(listed, x / size, y / size)
  }
}
