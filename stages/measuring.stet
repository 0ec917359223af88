// Adds up the noise that's left in a strip's tiles, as its rows are painted.

part proofs/measuring

import ../model/noise { Job, Totals }
import ../tiles { Tile, TileSize }
import ./estimating { Flaw, after_flaws, are_flaws, flaw_at, is_flawless }
import ./weighing { Weights }

type Sums { squared_errors: F64 = 0.0, removed: F64 = 0.0, invalid_pixels: Size = 0 }

// The columns of tiles that a strip has.
pub data Columns { left: Size, width: Size, height: Size, tile_size: TileSize, job: ProofOnly<Job> }

pub type Tally {
  pub readonly columns: Columns,
  // One for each tile that the next row passes through.
  sums: List<Sums>,
  // The tiles that are finished, row by row.
  tiles: List<Tile> = [],
}

// Whether just this many rows have been added, and they were the model's.
pub spec fn Tally.has_rows(self, rows: Int) -> Bool {
  opaque
  (size, job) = (@columns.tile_size, @columns.job)
  finished = if rows == @columns.height { job.tiles_in(rows) } else { rows / size }
  @columns.is_sound()
    and @sums.size == @columns.count()
    and @columns.has_tiles(@tiles, finished)
    and (rows == @columns.height or @columns.has_sums(@sums, finished * size, rows))
}

pub fn Tally.new(columns: Columns) -> Tally {
  claim identical(result.columns, columns)
  claim if columns.is_sound() { result.has_rows(0) }

  Tally { columns, sums: List.filled(columns.width.ceil_div(columns.tile_size), Sums {}) }
}

// Rows have to come in order, since a sum of floats depends on that.
pub fn Tally.add(edit self, y: Size, weights: Weights, flaws: [Flaw]) {
  proved require @has_rows(y), y < @columns.height
  proved require weights.are_right(@columns.job, @columns.left, @columns.width, y)
  proved require are_flaws(
    flaws, @columns.job.frame, @columns.job.settings, @columns.left, @columns.width, y,
  )

  claim @has_rows(y + 1)

  (size, finished) = (@columns.tile_size, y / @columns.tile_size)
  @columns.add_errors(weights, edit @sums, proof_only(y))
  @columns.add_flaws(flaws, weights, edit @sums, proof_only(y), proof_only(old @sums))

  if y + 1 - finished * size == size or y + 1 == @columns.height {
    @columns.finish_tiles(@sums, finished, y + 1, edit @tiles)
    @sums.fill(Sums {})
  }
}

fn Columns.add_errors(self, weights: Weights, edit sums: [Sums], y: ProofOnly<Size>) {
  proved require weights.are_right(@job, @left, @width, y)

  claim every column, now in sums { @has_errors((old sums)[column], now, column, y) }

  for column in 0..sums.size {
    x = column * @tile_size
    var total = sums[column].squared_errors
    for i, squared in weights.squared_errors[x..min(x + @tile_size, @width)] {
      invariant identical(
        total,
        @job.with_row(sums[column].totals(), @left + x, @left + x + i, y).squared_errors,
      )

      total += squared
    }

    sums[column].squared_errors = total
  }
}

// `before` is what the sums were before this row.
fn Columns.add_flaws(
  self,
  flaws: [Flaw],
  weights: Weights,
  edit sums: [Sums],
  y: ProofOnly<Size>,
  before: ProofOnly<List<Sums>>,
) {
  proved require are_flaws(flaws, @job.frame, @job.settings, @left, @width, y),
    before.size == sums.size
  proved require weights.are_right(@job, @left, @width, y)
  proved require every column, now in sums { @has_errors(before[column], now, column, y) }

  claim every column, now in sums {
    identical(now.totals(), @up_to(before[column], column, @width, y))
  }

  for i, flaw in flaws {
    invariant every column, now in sums {
      same_flaws(now.totals(), @up_to(before[column], column, after_flaws(flaws, i), y))
    }

    sums[flaw.x / @tile_size] = sums[flaw.x / @tile_size].with_flaw(flaw, weights.scales[flaw.x])
    prove every column, now in sums {
      same_flaws(now.totals(), @up_to(before[column], column, flaw.x + 1, y))
    } by {
      passing_no_flaws(self, before[column], column, after_flaws(flaws, i), flaw.x, y)
      passing_a_flaw(self, before[column], column, flaw, y)
    }
  }

  prove every column, now in sums {
    same_flaws(now.totals(), @up_to(before[column], column, @width, y))
  } by {
    passing_no_flaws(self, before[column], column, after_flaws(flaws, flaws.size), @width, y)
  }
}

inline fn Sums.with_flaw(self, flaw: Flaw, scale: F64) -> Sums {
  match flaw.kind {
    :invalid => Sums { ..self, invalid_pixels: @invalid_pixels + 1 }
    :tamed(removed) => Sums { ..self, removed: @removed + F64(removed) * scale }
  }
}

fn Columns.finish_tiles(self, sums: [Sums], row: Size, bottom: Size, edit tiles: List<Tile>) {
  proved require @is_sound(), sums.size == @count(), @has_tiles(tiles, row)
  proved require row * @tile_size < bottom, bottom == min((row + 1) * @tile_size, @height)
  proved require @has_sums(sums, row * @tile_size, bottom)

  claim @has_tiles(tiles, row + 1)

  for column, total in sums {
    invariant tiles.size == row * sums.size + column and @job.is_grid(tiles, @left, sums.size)

    (x, top) = (column * @tile_size, row * @tile_size)
    (width, height) = (min(@tile_size, @width - x), bottom - top)
    count = F64(width * height)
    noise = (total.squared_errors / count + (total.removed / count).powi(2)).sqrt()
    tile = Tile { x: @left + x, y: top, width, height, noise, invalid_pixels: total.invalid_pixels }
    prove x < @width and width == min(@tile_size, @job.frame.width - @left - x)
    prove @job.is_tile(tile, @left, column, row)
    tiles.push(tile)
  }
}

// Whether this layer's tallies are finished, and cover the picture from left to right.
pub spec fn are_complete(strips: [List<Tally>], layer: Int, job: Job) -> Bool {
  strips.size > 0 and edge(strips, layer, job, 0) == 0 and every i, tallies in strips {
    tallies.get(layer) is some(tally)
      and identical(tally.columns.job, job)
      and tally.has_rows(job.frame.height)
      and tally.columns.left + tally.columns.width == edge(strips, layer, job, i + 1)
  }
}

// Returns every tile of one layer, row by row, given each strip's tallies from left to right.
pub fn all_tiles(
  strips: [List<Tally>],
  layer: Size,
  rows: Size,
  job: ProofOnly<Job>,
) -> List<Tile> {
  spec across = job.tiles_in(job.frame.width)

  proved require are_complete(strips, layer, job), rows == job.tiles_in(job.frame.height)

  claim job.are_all_tiles(result)

  var tiles = List<Tile>()
  tiles.reserve(strips.sum(tallies => tallies[layer].tiles.size))
  for row in 0..rows {
    invariant tiles.size == row * across and job.is_grid(tiles, 0, across)

    for i, tallies in strips {
      invariant tiles.size == row * across + job.tiles_in(edge(strips, layer, job, i))
        and job.is_grid(tiles, 0, across)

      tallies[layer].copy_row(row, edit tiles)
    }
  }

  tiles
}

fn Tally.copy_row(self, row: Size, edit all: List<Tile>) {
  spec job = @columns.job
  spec across = job.tiles_in(job.frame.width)
  spec first = job.tiles_in(@columns.left)

  proved require @has_rows(job.frame.height),
    job.is_grid(all, 0, across),
    all.size == row * across + first

  claim job.is_grid(all, 0, across)
  claim all.size == row * across + job.tiles_in(@columns.left + @columns.width)

  proof tiles_add_up(@columns)
  for column in 0..@sums.size {
    tile = @tiles[row * @sums.size + column]

    prove job.is_tile(tile, @columns.left, column, row)
    prove job.is_tile(tile, 0, first + column, row)
    all.push(tile)
  }
}
