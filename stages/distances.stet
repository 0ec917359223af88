// Finds the parts of a strip that needn't be smoothed, such as the sky.
//
// A pixel with zero variance keeps its color, so its smoothed light only matters if that can reach
// a *noisy* pixel, which is any other, of the same object, or one that touches it. This is worked
// out for square cells.

part proofs/distances

import ../frame { Frame }
import ../model/pixels { input_at }
import ./runs { run_size }

const cell_size = run_size

// The search goes just far enough for five passes. With more, the early ones smooth everything.
const max_search = 4

// For each cell, row by row, it's at least this many cells to a noisy pixel of any of its objects.
pub type Distances { pub readonly across: Size, cells: List<u8> }

// The frame's columns from `left` up to `right`.
type Area { frame: Frame, left: Size, right: Size }

pub fn Distances.new(frame: Frame, left: Size, right: Size) -> Distances {
  proved require left < right

  claim result.is_for(frame, left, right)

  area = Area { frame, left, right }
  (across, down) = ((right - left).ceil_div(cell_size), frame.height.ceil_div(cell_size))

  // Most cells are noisy from their first pixel on, so their other pixels are only read if they
  // have to be.
  is_noisy = List.filled_by(across * down, cell => area.is_noisy(cell % across, cell / across))
  var search = Search {
    area,
    across,
    down,
    is_noisy,
    noisy_objects: List.filled(across * down, none),
  }

  var cells = List.filled(across * down, u8(0))
  for cell in 0..cells.size {
    if not search.is_noisy[cell] { cells[cell] = search.distance(cell % across, cell / across) }
  }

  Distances { across, cells }
}

// What's known so far about each cell.
type Search {
  area: Area,
  across: Size,
  down: Size,
  is_noisy: List<Bool>,
  noisy_objects: List<Objects?>,
}
  claim @across == @area.across() and @across > 0 and @down == @area.down()
  claim every cell, is_noisy in @is_noisy {
    is_noisy or @area.is_within(0, cell % @across, cell / @across, true)
  }
  claim every cell, found in @noisy_objects {
    if found is some(objects) {
      @area.is_within(objects, cell % @across, cell / @across, true)
    }
  }

fn Search.distance(edit self, x: Size, y: Size) -> u8 {
  claim @area.is_at_least(result, x, y)

  objects = @area.objects(x, y, only_noisy: false)
  var distance: u8 = max_search + 1
  for row in max(y - max_search, 0)..min(y + max_search + 1, @down) {
    for column in max(x - max_search, 0)..min(x + max_search + 1, @across) {
      invariant distance <= max_search + 1 and @area.is_searched(distance, x, y, column, row)

      theirs = @noisy_objects_at(column, row)
      proof sharing_needs_a_bit(@area, objects, x, y, theirs, column, row)
      if (objects & theirs) != 0 {
        distance = min(distance, u8(max((column - x).abs(), (row - y).abs())))
      }
    }
  }

  distance
}

inline fn Search.noisy_objects_at(edit self, x: Size, y: Size) -> Objects {
  proved require x < @across

  claim @area.is_within(result, x, y, true)

  cell = y * @across + x
  if not @is_noisy[cell] { return 0 }

  objects = @noisy_objects[cell] else @area.objects(x, y, only_noisy: true)
  @noisy_objects[cell] = objects
  objects
}

// Whether a noisy pixel of the same object is within `reach`, in the columns from `left` to
// `right`.
pub spec fn is_near_noise(frame: Frame, left: Int, right: Int, x: Int, y: Int, reach: Int) -> Bool {
  opaque
  any row in max(y - reach, 0)..min(y + reach + 1, frame.height) {
    any column in max(x - reach, left)..min(x + reach + 1, right) {
      is_noise_of(frame, input_at(frame, x, y).object, column, row)
    }
  }
}

pub spec fn is_noise_of(frame: Frame, object: u32, x: Int, y: Int) -> Bool {
  opaque
  input_at(frame, x, y).variance != 0.0 and input_at(frame, x, y).object == object
}

// Returns the next stretch of the row `y`, from the column `from` on, that may be within `reach`
// pixels of a noisy pixel of its own object. Columns count from the area's left, and the last
// stretch may end past its right.
pub fn Distances.next_needed(self, y: Size, reach: Size, from: Size) -> (Size, Size)? {
  claim every x in from..(if result is some((start, _)) { start } else { @across * cell_size }) {
    not @is_needed(x, y, reach)
  }

  (limit, done) = (reach.ceil_div(cell_size), from / cell_size)
  cells = @cells.chunk(y / cell_size, @across)
  start = done + try cells[done..].find_where(distance => distance <= limit)
  end = start + (cells[start..].find_where(distance => distance > limit) else @across - start)
  (start * cell_size, end * cell_size)
}

// A bit for each object, by its number's last five bits. Objects that share one only cost time.
type Objects = u32

fn Area.is_noisy(self, x: Size, y: Size) -> Bool {
  claim result or @is_within(0, x, y, true)

  for row in y * cell_size..min((y + 1) * cell_size, @frame.height) {
    (start, end) = @pixels(x, row)
    if has_noise(@frame.variance[start..end]) { return true }
  }

  false
}

simd fn has_noise(variances: [F32]) -> Bool {
  claim result or every variance in variances { variance == 0.0 }

  var count: u32 = 0
  for variance in variances { count |= u32(variance != 0.0) }

  count != 0
}

fn Area.objects(self, x: Size, y: Size, only_noisy: Bool) -> Objects {
  claim @is_within(result, x, y, only_noisy)

  var objects: Objects = 0
  for row in y * cell_size..min((y + 1) * cell_size, @frame.height) {
    (start, end) = @pixels(x, row)
    variances = @frame.variance[start..end]
    for i, object in @frame.object[start..end] {
      invariant every done in y * cell_size..row { @row_is_within(objects, x, done, only_noisy) }
      invariant every pixel in start..start + i { @pixel_is_within(objects, pixel, only_noisy) }

      objects = with_object(objects, object, (variances[i] != 0.0) | (not only_noisy))
    }
  }

  objects
}

inline fn with_object(objects: Objects, object: u32, is_added: Bool) -> Objects {
  claim every other: u32 {
    if has_object(objects, other) { has_object(result, other) }
  }

  claim if is_added { has_object(result, object) }

  bit = u32(1) << (object & 31)
  objects | (if is_added { bit } else { 0 })
}

// The pixels that the cells in the column `x` have in one row.
inline fn Area.pixels(self, x: Size, row: Size) -> (Size, Size) {
  (start, left) = (row * @frame.width, @left + x * cell_size)
  (start + left, start + min(left + cell_size, @right))
}
