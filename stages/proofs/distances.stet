// Why no pixel whose light can reach a noisy one is skipped.

part of distances

spec fn has_object(objects: Objects, object: u32) -> Bool {
  opaque
  ((objects >> (object & 31)) & 1) == 1
}

spec fn cells_in(pixels: Int) -> Int { (pixels + cell_size - 1) / cell_size }
spec fn Area.across(self) -> Int { cells_in(@right - @left) }
spec fn Area.down(self) -> Int { cells_in(@frame.height) }

spec fn Area.pixel_is_within(self, objects: Objects, pixel: Int, only_noisy: Bool) -> Bool {
  opaque
  object = @frame.object.get(pixel) else return true
  (only_noisy and (@frame.variance.get(pixel) else 0.0) == 0.0) or has_object(objects, object)
}

spec fn Area.row_is_within(self, objects: Objects, x: Int, row: Int, only_noisy: Bool) -> Bool {
  (start, left) = (row * @frame.width, @left + x * cell_size)
  every pixel in start + left..start + min(left + cell_size, @right) {
    @pixel_is_within(objects, pixel, only_noisy)
  }
}

// Whether `objects` has the object of each of a cell's pixels, or of each noisy one.
spec fn Area.is_within(self, objects: Objects, x: Int, y: Int, only_noisy: Bool) -> Bool {
  opaque
  every row in y * cell_size..min((y + 1) * cell_size, @frame.height) {
    @row_is_within(objects, x, row, only_noisy)
  }
}

// Whether a cell may have a pixel of this object, or a noisy one.
spec fn Area.has(self, object: u32, x: Int, y: Int, only_noisy: Bool) -> Bool {
  every objects: Objects {
    if @is_within(objects, x, y, only_noisy) { has_object(objects, object) }
  }
}

// Whether the second cell may have a noisy pixel of one of the first's objects.
spec fn Area.shares(self, x: Int, y: Int, column: Int, row: Int) -> Bool {
  opaque
  any object: u32 {
    @has(object, x, y, false) and @has(object, column, row, true)
  }
}

proof fn sharing_needs_a_bit(
  area: Area,
  ours: Objects,
  x: Int,
  y: Int,
  theirs: Objects,
  column: Int,
  row: Int,
) {
  require area.is_within(ours, x, y, false), area.is_within(theirs, column, row, true)
  claim if area.shares(x, y, column, row) { (ours & theirs) != 0 }
}

// Whether `distance` is right for the cells that come before this column and row.
spec fn Area.is_searched(
  self,
  distance: Int,
  x: Int,
  y: Int,
  end_column: Int,
  end_row: Int,
) -> Bool {
  every row in 0..@down() {
    every column in 0..@across() {
      is_done = row < end_row or (row == end_row and column < end_column)
      if is_done and @shares(x, y, column, row) {
        distance <= max(max(column - x, x - column), max(row - y, y - row))
      }
    }
  }
}

spec fn Area.is_at_least(self, distance: Int, x: Int, y: Int) -> Bool {
  opaque
  @is_searched(distance, x, y, 0, @down())
}

pub spec fn Distances.is_for(self, frame: Frame, left: Size, right: Size) -> Bool {
  opaque
  area = Area { frame, left, right }
  @across == area.across() and @across > 0 and every cell, distance in @cells {
    area.is_at_least(distance, cell % @across, cell / @across)
  }
}

pub spec fn Distances.is_needed(self, x: Int, y: Int, reach: Int) -> Bool {
  0 <= x < @across * cell_size
    and (@cells.get(y / cell_size * @across + x / cell_size) else 0) <= cells_in(reach)
}

pub proof fn nothing_near_is_skipped(
  distances: Distances,
  frame: Frame,
  left: Size,
  right: Size,
  x: Int,
  y: Int,
  reach: Int,
) {
  require frame.is_whole(), distances.is_for(frame, left, right)
  require left <= x < right <= frame.width, 0 <= y < frame.height
  claim if is_near_noise(frame, left, right, x, y, reach) {
    distances.is_needed(x - left, y, reach)
  }

  area = Area { frame, left, right }
  cell_has_pixel(area, x, y)
  index_splits(y / cell_size, (x - left) / cell_size, distances.across)
  prove every row in max(y - reach, 0)..min(y + reach + 1, frame.height) {
    every column in max(x - reach, left)..min(x + reach + 1, right) {
      if is_noise_of(frame, input_at(frame, x, y).object, column, row) {
        distances.is_needed(x - left, y, reach)
      }
    }
  } by {
    cell_has_pixel(area, column, row)
    prove area.shares(
      (x - left) / cell_size,
      y / cell_size,
      (column - left) / cell_size,
      row / cell_size,
    )
  }
}

proof fn cell_has_pixel(area: Area, x: Int, y: Int) {
  spec pixel = input_at(area.frame, x, y)

  require area.frame.is_whole(),
    area.left <= x < area.right <= area.frame.width,
    0 <= y < area.frame.height

  claim area.has(pixel.object, (x - area.left) / cell_size, y / cell_size, false)
  claim if pixel.variance != 0.0 {
    area.has(pixel.object, (x - area.left) / cell_size, y / cell_size, true)
  }

  at = y * area.frame.width + x
  prove every objects: Objects {
    every only_noisy: Bool {
      if area.is_within(objects, (x - area.left) / cell_size, y / cell_size, only_noisy) {
        area.pixel_is_within(objects, at, only_noisy)
      }
    }
  }
}
