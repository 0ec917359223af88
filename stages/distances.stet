// Finds the parts of a strip that needn't be smoothed, such as the sky.
//
// A pixel with zero variance keeps its color, so its smoothed light only matters if that can reach
// a
// *noisy* pixel, which is any other, of the same object. This is worked out for square cells.

import ../frame { Frame }
import ./runs { run_size }

const cell_size = run_size

// The search goes just far enough for five passes. With more, the early ones smooth everything.
const max_search = 4

// For each cell, row by row, it's at least this many cells to a noisy pixel of any of its objects.
pub type Distances { across: Size, cells: List<u8> }

// The frame's columns from `left` up to `right`.
type Area { frame: Frame, left: Size, right: Size }

pub fn Distances.new(frame: Frame, left: Size, right: Size) -> Distances {
  area = Area { frame, left, right }
  (across, down) = ((right - left).ceil_div(cell_size), frame.height.ceil_div(cell_size))

  // Most cells are noisy from their first pixel on, so their other pixels are only read if they
  // have to be.
  is_noisy = List.filled_by(across * down, cell => area.is_noisy(cell % across, cell / across))
  var noisy_objects = List<Objects?>.filled(is_noisy.size, none)
  var cells = List.filled(is_noisy.size, u8(0))
  for cell, edit distance in cells {
    if is_noisy[cell] { continue }

    (x, y) = (cell % across, cell / across)
    objects = area.objects(x, y, only_noisy: false)
    distance = max_search + 1
    for row in max(y - max_search, 0)..min(y + max_search + 1, down) {
      for column in max(x - max_search, 0)..min(x + max_search + 1, across) {
        other = row * across + column
        if not is_noisy[other] { continue }

        theirs = noisy_objects[other] else area.objects(column, row, only_noisy: true)
        noisy_objects[other] = theirs
        if (objects & theirs) != 0 {
          distance = min(distance, u8(max((column - x).abs(), (row - y).abs())))
        }
      }
    }
  }

  Distances { across, cells }
}

// Visits each stretch of the row `y` that may be within `reach` pixels of a noisy pixel of its own
// object. Columns count from the area's left, and the last stretch may end past its right.
pub inline fn Distances.each_needed(self, y: Size, reach: Size, visit: fn(Size, Size)) {
  limit = reach.ceil_div(cell_size)
  cells = @cells.chunk(y / cell_size, @across)
  var done = 0
  while cells[done..].find_where(distance => distance <= limit) is some(skipped) {
    start = done + skipped
    done = start + (cells[start..].find_where(distance => distance > limit) else @across - start)
    visit(start * cell_size, done * cell_size)
  }
}

// A bit for each object, by its number's last five bits. Objects that share one only cost time.
type Objects = u32

fn Area.is_noisy(self, x: Size, y: Size) -> Bool {
  for row in y * cell_size..min((y + 1) * cell_size, @frame.height) {
    (start, end) = @pixels(x, row)
    if has_noise(@frame.variance[start..end]) { return true }
  }

  false
}

simd fn has_noise(variances: [F32]) -> Bool {
  var count: u32 = 0
  for variance in variances { count |= u32(variance != 0.0) }
  count != 0
}

fn Area.objects(self, x: Size, y: Size, only_noisy: Bool) -> Objects {
  var objects: Objects = 0
  for row in y * cell_size..min((y + 1) * cell_size, @frame.height) {
    (start, end) = @pixels(x, row)
    variances = @frame.variance[start..end]
    for i, object in @frame.object[start..end] {
      bit = u32(1) << (object & 31)
      objects |= if (variances[i] != 0.0) | (not only_noisy) { bit } else { 0 }
    }
  }

  objects
}

// The pixels that the cells in the column `x` have in one row.
inline fn Area.pixels(self, x: Size, row: Size) -> (Size, Size) {
  (start, left) = (row * @frame.width, @left + x * cell_size)
  (start + left, start + min(left + cell_size, @right))
}
