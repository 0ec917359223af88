// Why a strip's sums are the model's, though it adds a row's errors and its flaws separately.

part of measuring

spec fn Sums.totals(self) -> Totals {
  Totals { squared_errors: @squared_errors, removed: @removed, invalid_pixels: @invalid_pixels }
}

spec fn Columns.count(self) -> Int { @job.tiles_in(@width) }

// Whether no tile is shared with another strip.
pub spec fn Columns.is_sound(self) -> Bool {
  not @job.is_merged
    and @tile_size == @job.settings.tile_size
    and @height == @job.frame.height
    and 0 < @width <= @job.frame.width - @left
    and @left == @job.tiles_in(@left) * @tile_size
    and (@left + @width == @job.frame.width or @width == @count() * @tile_size)
}

pub proof fn whole_tiles_are_sound(columns: Columns) {
  spec right = columns.left + columns.width
  spec size = columns.tile_size

  require size == columns.job.settings.tile_size, columns.height == columns.job.frame.height
  require not columns.job.is_merged
  require columns.left < right <= columns.job.frame.width, columns.left % size == 0
  require right == columns.job.frame.width or right % size == 0

  claim columns.is_sound()

  prove if right % size == 0 { columns.count() == right / size - columns.left / size }
}

proof fn tiles_add_up(columns: Columns) {
  spec job = columns.job

  require columns.is_sound()

  claim job.tiles_in(columns.left) + columns.count() == job.tiles_in(columns.left + columns.width)
  claim job.tiles_in(columns.left + columns.width) <= job.tiles_in(job.frame.width)
}

spec fn edge(strips: [List<Tally>], layer: Int, job: Job, i: Int) -> Int {
  tallies = strips.get(i) else return job.frame.width
  if tallies.get(layer) is some(tally) { tally.columns.left } else { job.frame.width }
}

spec fn Columns.has_tiles(self, tiles: [Tile], rows: Int) -> Bool {
  tiles.size == rows * @count() and @job.is_grid(tiles, @left, @count())
}

spec fn Columns.has_sums(self, sums: [Sums], top: Int, bottom: Int) -> Bool {
  every column, found in sums {
    x = column * @tile_size
    identical(
      found.totals(),
      @job.totals(@left + x, @left + min(x + @tile_size, @width), top, bottom),
    )
  }
}

// A tile's totals once the row `y` has been added as far as the strip's column `end`.
spec fn Columns.up_to(self, before: Sums, column: Int, end: Int, y: Int) -> Totals {
  x = column * @tile_size
  @job.with_row(before.totals(), @left + x, @left + min(x + @tile_size, end), y)
}

spec fn same_flaws(a: Totals, b: Totals) -> Bool {
  identical(a.removed, b.removed) and a.invalid_pixels == b.invalid_pixels
}

spec fn Columns.has_errors(self, before: Sums, now: Sums, column: Int, y: Int) -> Bool {
  same_flaws(now.totals(), before.totals())
    and identical(now.squared_errors, @up_to(before, column, @width, y).squared_errors)
}

proof fn passing_no_flaws(columns: Columns, before: Sums, column: Int, from: Int, to: Int, y: Int) {
  require from <= to,
    is_flawless(columns.job.frame, columns.job.settings, columns.left + from, columns.left + to, y)
  decreases to - from
  claim same_flaws(columns.up_to(before, column, from, y), columns.up_to(before, column, to, y))

  if from < to { passing_no_flaws(columns, before, column, from, to - 1, y) }
}

proof fn passing_a_flaw(columns: Columns, before: Sums, column: Int, flaw: Flaw, y: Int) {
  spec was = columns.up_to(before, column, flaw.x, y)
  spec now = columns.up_to(before, column, flaw.x + 1, y)

  require identical(
    some(flaw.kind),
    flaw_at(columns.job.frame, columns.job.settings, columns.left + flaw.x, y),
  )

  claim if column != flaw.x / columns.tile_size {
    same_flaws(now, was)
  } else if flaw.kind is :tamed(removed) {
    more = F64(removed) * columns.job.scale(columns.left + flaw.x, y)
    same_flaws(now, Totals { ..was, removed: was.removed + more })
  } else {
    same_flaws(now, Totals { ..was, invalid_pixels: was.invalid_pixels + 1 })
  }
}
