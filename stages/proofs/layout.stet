// Why no pixel is lost or misplaced while the blocks are moved.

part of layout

// The float `x` of a block's row `y`.
spec fn Layout.in_block(self, output: [F32], band: Int, strip: Int, y: Int, x: Int) -> F32? {
  opaque
  cell(output, @row_floats(), band * @block_height + y, 3 * (@edges.get(strip) else 0) + x)
}

// Whether the block `to` has what the block `from` had. Each is given by its band and its strip.
spec fn Layout.has_moved(self, was: [F32], now: [F32], from: (Int, Int), to: (Int, Int)) -> Bool {
  every y in 0..@block_height {
    every x in 0..3 * @block_width {
      identical(@in_block(now, to.0, to.1, y, x), @in_block(was, from.0, from.1, y, x))
    }
  }
}

// Whether the blocks have been flipped, up to the pair `first` and `second`.
spec fn Layout.is_flipped(self, was: [F32], now: [F32], first: Int, second: Int) -> Bool {
  every band in 0..@edges.size - 1 {
    every strip in 0..@edges.size - 1 {
      (low, high) = (min(band, strip), max(band, strip))
      if high < second or (high == second and low < first) {
        @has_moved(was, now, (strip, band), (band, strip))
      } else {
        @has_moved(was, now, (band, strip), (band, strip))
      }
    }
  }
}

// Whether just that pair of blocks has been swapped.
spec fn Layout.is_swapped(self, was: [F32], now: [F32], first: Int, second: Int) -> Bool {
  every band in 0..@edges.size - 1 {
    every strip in 0..@edges.size - 1 {
      if min(band, strip) == first and max(band, strip) == second {
        @has_moved(was, now, (strip, band), (band, strip))
      } else {
        @has_moved(was, now, (band, strip), (band, strip))
      }
    }
  }
}

// Whether the only change is that a block's first `rows` rows have been taken from `other`.
spec fn Layout.has_taken(
  self,
  was: [F32],
  now: [F32],
  left: Int,
  other: [F32],
  other_left: Int,
  rows: Int,
) -> Bool {
  every i, value in now {
    is_taken = i < rows * @row_floats() and left <= i % @row_floats() < left + 3 * @block_width
    identical(some(value), if is_taken { other.get(i - left + other_left) } else { was.get(i) })
  }
}

proof fn only_two_blocks_move(layout: Layout, was: [F32], now: [F32], first: Int, second: Int) {
  spec upper = first * (layout.block_height * layout.row_floats())
  spec lower = second * (layout.block_height * layout.row_floats())

  require 0 <= first < second < layout.edges.size - 1,
    0 <= upper <= lower <= was.size,
    now.size == was.size
  require layout.has_taken(
    was[upper..lower],
    now[upper..lower],
    3 * layout.edges[second],
    was[lower..],
    3 * layout.edges[first],
    layout.block_height,
  )
  require layout.has_taken(
    was[lower..],
    now[lower..],
    3 * layout.edges[first],
    was[upper..lower],
    3 * layout.edges[second],
    layout.block_height,
  )
  require identical(now[..upper], was[..upper]),
    lower + layout.block_height * layout.row_floats() <= was.size

  claim layout.is_swapped(was, now, first, second)

  prove every band in 0..layout.edges.size - 1 {
    every strip in 0..layout.edges.size - 1 {
      every y in 0..layout.block_height {
        every x in 0..3 * layout.block_width {
          identical(
            layout.in_block(now, band, strip, y, x),
            if min(band, strip) == first and max(band, strip) == second {
              layout.in_block(was, strip, band, y, x)
            } else {
              layout.in_block(was, band, strip, y, x)
            },
          )
        }
      }
    }
  } by {
    (height, size, column) = (layout.block_height, layout.row_floats(), 3 * layout.edges[strip] + x)
    index_splits(y, column, size)
    at = (band * height + y) * size + column
    if band == first {
      prove upper + height * size <= lower
    } else if band == second {} else if band < first {
      prove at < upper
    } else if band < second {
      prove upper + height * size <= at < lower
    } else {
      prove lower + height * size <= at
    }
  }
}

proof fn flipping_takes_blocks_home(
  layout: Layout,
  was: [F32],
  now: [F32],
  overflow: [F32],
  strip: Int,
  y: Int,
  x: Int,
) {
  require 0 <= strip < layout.edges.size - 1, 0 <= x, layout.is_in_block(y, x)
  require was.size == layout.height * layout.row_floats()
  require layout.is_flipped(was, now, 0, layout.edges.size - 1)
  claim identical(
    cell(now, layout.row_floats(), y, 3 * layout.edges[strip] + x),
    layout.stored(layout.band(was, strip), overflow, layout.strip_floats(strip), y, x),
  )

  (band, row) = (y / layout.block_height, y % layout.block_height)
  prove 0 <= band < layout.edges.size - 1
  prove (strip + 1) * layout.block_height <= layout.height
  prove identical(
    layout.in_block(now, band, strip, row, x),
    layout.in_block(was, strip, band, row, x),
  )
  prove identical(
    layout.in_block(was, strip, band, row, x),
    cell(layout.band(was, strip), layout.row_floats(), row, 3 * layout.edges[band] + x),
  )
}

// Whether the row `y` has kept its blocks, and has every strip's overflow between them.
spec fn Layout.has_overflows(self, overflows: [List<F32>], was: [F32], now: [F32], y: Int) -> Bool {
  require overflows.size == @edges.size - 1

  every strip, overflow in overflows {
    every x in 0..@strip_floats(strip) {
      identical(
        cell(now, @row_floats(), y, 3 * @edges[strip] + x),
        if @is_in_block(y, x) {
          cell(was, @row_floats(), y, 3 * @edges[strip] + x)
        } else {
          overflow.get(@overflow_index(@strip_floats(strip), y, x))
        },
      )
    }
  }
}

// The same for one strip, where `was` and `now` are just that row.
spec fn Layout.has_overflow(
  self,
  overflow: [F32],
  was: [F32],
  now: [F32],
  strip: Int,
  y: Int,
) -> Bool {
  require 0 <= strip < @edges.size - 1

  every i in 3 * @edges[strip]..3 * @edges[strip + 1] {
    x = i - 3 * @edges[strip]
    identical(
      now.get(i),
      if @is_in_block(y, x) {
        was.get(i)
      } else {
        overflow.get(@overflow_index(@strip_floats(strip), y, x))
      },
    )
  }
}

proof fn overflow_has_the_rest(layout: Layout, size: Int, y: Int, x: Int) {
  require 0 <= y < layout.height, 0 <= x < size, size >= 3 * layout.block_width
  require not layout.is_in_block(y, x)
  claim 0 <= layout.overflow_index(size, y, x) < layout.overflow_size(size, layout.height)
}

// Where a row's block begins in its strip's band.
spec fn Layout.block_index(self, y: Int) -> Int {
  require 0 <= y < @square_height()

  y % @block_height * @row_floats() + 3 * @edges[y / @block_height]
}

// The float `x` of another row isn't stored where any of the row `y` is.
proof fn rows_are_apart(layout: Layout, size: Int, y: Int, other: Int, x: Int) {
  require y >= 0, other >= 0, 0 <= x < size, size >= 3 * layout.block_width

  claim if other != y and layout.is_in_block(other, x) and y < layout.square_height() {
    not 0 <= layout.block_index(other) + x - layout.block_index(y) < 3 * layout.block_width
  }

  claim if other != y and not layout.is_in_block(other, x) {
    at = layout.overflow_index(size, other, x)
    at < layout.overflow_size(size, y) or at >= layout.overflow_size(size, y + 1)
  }
}
