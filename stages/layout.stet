// Divides the picture into upright strips, and lets a thread for each write to the one output.
//
// A thread may only edit one unbroken part of a list. So each strip borrows a *band* of the
// output's rows, and the strips and bands divide the picture into a square of blocks. A strip puts
// its blocks side by side in its band. When all have finished, the square is flipped about its
// diagonal, which takes each block to its place. What doesn't fit the square is kept in a list
// until then.

part proofs/layout

import parallel

pub type Layout {
  // The column where each strip begins, and then the picture's width.
  pub readonly edges: List<Size>,
  pub readonly height: Size,
  // The size of a block, in pixels.
  pub readonly block_width: Size,
  block_height: Size,
}
  claim @edges.size >= 2 and @edges[0] == 0 and @block_width > 0
  claim (@edges.size - 1) * @block_height <= @height
  // The strips are in order, and a block fits in each.
  claim every j in 0..@edges.size {
    every i in 0..j { @edges[i] + @block_width <= @edges[j] }
  }

// Makes about `count` strips, each with at least one whole or partial column of tiles.
pub fn Layout.new(width: Size, height: Size, tile_size: Size, count: Size) -> Layout {
  require width > 0, tile_size > 0, count > 0

  claim result.edges[result.strips()] == width and result.height == height
  claim every edge in result.edges { edge == width or edge % tile_size == 0 }

  tiles = width.ceil_div(tile_size)
  strips = min(count, tiles)
  edges: List<Size> = List.filled_by(strips + 1, strip => {
    min(Int(i128(strip) * tiles / strips) * tile_size, width)
  })

  // There are no more strips than columns of tiles, so none is empty.
  prove every j in 0..strips + 1 {
    every i in 0..j { edges[i] < edges[j] }
  }

  var block_width = width
  for strip in 0..strips {
    block_width = min(block_width, edges[strip + 1] - edges[strip])
  }

  Layout { edges, height, block_width, block_height: height / strips }
}

// The same strips, in an output with another number of rows.
pub fn Layout.with_height(self, height: Size) -> Layout {
  Layout { ..self, height, block_height: height / @strips() }
}

pub fn Layout.strips(self) -> Size { @edges.size - 1 }
pub fn Layout.left(self, strip: Int) -> Size { @edges[strip] }
pub fn Layout.right(self, strip: Int) -> Size { @edges[strip + 1] }

// These two count floats, of which a pixel has three.
fn Layout.row_size(self) -> Size { 3 * @edges[@strips()] }
pub fn Layout.band_size(self) -> Size { @block_height * @row_size() }

// These are for claims, where a size can't overflow.
pub spec fn Layout.row_floats(self) -> Int { 3 * @edges[@edges.size - 1] }
spec fn Layout.square_height(self) -> Int { (@edges.size - 1) * @block_height }

pub spec fn Layout.strip_floats(self, strip: Int) -> Int {
  require 0 <= strip < @edges.size - 1

  3 * (@edges[strip + 1] - @edges[strip])
}

// The float `x` of the row `y`, or none if `values` doesn't have it.
pub spec fn cell(values: [F32], row_size: Int, y: Int, x: Int) -> F32? {
  opaque
  values.get(y * row_size + x)
}

// How much of a strip's first `rows` rows goes in its overflow, if each has `size` floats.
pub spec fn Layout.overflow_size(self, size: Int, rows: Int) -> Int {
  rows * size - min(rows, @square_height()) * 3 * @block_width
}

spec fn Layout.is_in_block(self, y: Int, x: Int) -> Bool {
  0 <= y < @square_height() and x < 3 * @block_width
}

spec fn Layout.overflow_index(self, size: Int, y: Int, x: Int) -> Int {
  @overflow_size(size, y + 1) - size + x
}

// Finds the float `x` of the row `y` that a strip has put.
pub spec fn Layout.stored(self, band: [F32], overflow: [F32], size: Int, y: Int, x: Int) -> F32? {
  opaque
  if @is_in_block(y, x) {
    cell(band, @row_floats(), y % @block_height, 3 * @edges[y / @block_height] + x)
  } else {
    overflow.get(@overflow_index(size, y, x))
  }
}

pub spec fn Layout.is_overflow(self, overflow: [F32], strip: Int) -> Bool {
  0 <= strip < @edges.size - 1 and overflow.size == @overflow_size(@strip_floats(strip), @height)
}

// Returns room for all that a strip can't put in its band.
pub fn Layout.new_overflow(self, strip: Int) -> List<F32> {
  proved require 0 <= strip < @edges.size - 1

  claim @is_overflow(result, strip)

  List.filled(@overflow_start(3 * (@right(strip) - @left(strip)), @height), 0.0)
}

// Where the row `y` begins in the overflow of a strip whose rows have `size` floats.
fn Layout.overflow_start(self, size: Size, y: Size) -> Int {
  claim result == @overflow_size(size, y)

  y * size - min(y, @strips() * @block_height) * 3 * @block_width
}

// Stores a strip's row `y`. Its rows may come in any order.
pub fn Layout.put(self, y: Size, colors: [F32], edit band: [F32], edit overflow: [F32]) {
  proved require y < @height, colors.size >= 3 * @block_width
  proved require overflow.size == @overflow_size(colors.size, @height)

  claim every x in 0..colors.size {
    identical(@stored(band, overflow, colors.size, y, x), some(colors[x]))
  }

  claim every other in 0..@height {
    every x in 0..colors.size {
      other == y
        or identical(
          @stored(band, overflow, colors.size, other, x),
          @stored(old band, old overflow, colors.size, other, x),
        )
    }
  } by {
    rows_are_apart(self, colors.size, y, other, x)
  }

  size = if y < @strips() * @block_height { 3 * @block_width } else { 0 }
  if size > 0 {
    at = y % @block_height * @row_size() + 3 * @left(y / @block_height)
    band[at..at + size].copy_from(colors[..size])
  }

  start = @overflow_start(colors.size, y)
  overflow[start..start + colors.size - size].copy_from(colors[size..])
}

// Which of the first `count` strips has the column `x`.
pub spec fn Layout.strip_of(self, x: Int, count: Int) -> Int {
  require 0 < count < @edges.size, 0 <= x < @edges[count]
  claim 0 <= result < count and @edges[result] <= x < @edges[result + 1]

  if x >= @edges[count - 1] { count - 1 } else { @strip_of(x, count - 1) }
}

// The band that a strip borrows.
pub spec fn Layout.band(self, output: [F32], strip: Int) -> [F32] {
  size = @block_height * @row_floats()
  if 0 <= strip and (strip + 1) * size <= output.size {
    output[strip * size..(strip + 1) * size]
  } else {
    []
  }
}

pub spec fn Layout.is_unscrambled(
  self,
  overflows: [List<F32>],
  scrambled: [F32],
  output: [F32],
) -> Bool {
  require overflows.size == @edges.size - 1

  every strip in 0..@edges.size - 1 {
    every y in 0..@height {
      every x in 0..@strip_floats(strip) {
        identical(
          cell(output, @row_floats(), y, 3 * @edges[strip] + x),
          @stored(@band(scrambled, strip), overflows[strip], @strip_floats(strip), y, x),
        )
      }
    }
  }
}

// Moves what the strips have put to where it belongs.
pub fn Layout.unscramble(self, overflows: [List<F32>], edit output: [F32]) {
  proved require @is_full(overflows), output.size == @height * @row_floats()

  claim @is_unscrambled(overflows, old output, output)

  @flip(edit output)
  spec flipped = output
  if overflows.any(overflow => not overflow.is_empty()) { @add_overflows(overflows, edit output) }

  prove every strip in 0..@strips() {
    every y in 0..@height {
      every x in 0..@strip_floats(strip) {
        identical(
          cell(output, @row_floats(), y, 3 * @edges[strip] + x),
          @stored(@band(old output, strip), overflows[strip], @strip_floats(strip), y, x),
        )
      }
    }
  } by {
    if @is_in_block(y, x) {
      flipping_takes_blocks_home(self, old output, flipped, overflows[strip], strip, y, x)
    } else {
      overflow_has_the_rest(self, @strip_floats(strip), y, x)
    }
  }
}

// Whether each strip has put all of its rows.
pub spec fn Layout.is_full(self, overflows: [List<F32>]) -> Bool {
  overflows.size == @edges.size - 1
    and every strip, overflow in overflows { @is_overflow(overflow, strip) }
}

fn Layout.flip(self, edit output: [F32]) {
  proved require output.size == @height * @row_floats()

  claim @is_flipped(old output, output, 0, @strips())

  if @block_height == 0 { return }

  for second in 1..@strips() {
    invariant @is_flipped(old output, output, 0, second)

    for first in 0..second {
      invariant @is_flipped(old output, output, first, second)

      @swap_blocks(first, second, edit output)
    }
  }
}

fn Layout.add_overflows(self, overflows: [List<F32>], edit output: [F32]) {
  proved require overflows.size == @strips(), output.size == @height * @row_floats()

  claim every y in 0..@height { @has_overflows(overflows, old output, output, y) }

  output.parallel_chunks(@row_size(), (start, edit row) => {
    invariant every y in 0..start / @row_floats() {
      @has_overflows(overflows, old output, output, y)
    }

    invariant every i in start..output.size { identical(output[i], (old output)[i]) }

    @add_overflows_to_row(overflows, start / @row_size(), edit row)
  })
}

fn Layout.add_overflows_to_row(self, overflows: [List<F32>], y: Size, edit row: [F32]) {
  proved require overflows.size == @strips(), row.size == @row_floats()

  claim every strip, overflow in overflows { @has_overflow(overflow, old row, row, strip, y) }

  square_height = @strips() * @block_height
  for strip, overflow in overflows {
    invariant every i in 3 * @edges[strip]..row.size { identical(row[i], (old row)[i]) }

    edit colors = row[3 * @left(strip)..3 * @right(strip)]
    in_block = if y < square_height { 3 * @block_width } else { 0 }
    at = @overflow_start(colors.size, y)
    size = colors.size - in_block
    colors[in_block..].copy_from(overflow[at..at + size])
  }
}

fn Layout.swap_blocks(self, first: Size, second: Size, edit output: [F32]) {
  proved require first < second < @strips(), output.size == @height * @row_floats()

  claim @is_swapped(old output, output, first, second)

  output[first * @band_size()..].edit_split((second - first) * @band_size(), (upper, lower) => {
    @swap_between(edit upper, 3 * @left(second), edit lower, 3 * @left(first))
  })

  proof only_two_blocks_move(self, old output, output, first, second)
}

// Swaps a block in the first rows of `a` with one in those of `b`.
fn Layout.swap_between(self, edit a: [F32], a_left: Int, edit b: [F32], b_left: Int) {
  claim @has_taken(old a, a, a_left, old b, b_left, @block_height)
  claim @has_taken(old b, b, b_left, old a, a_left, @block_height)

  (row_size, size) = (@row_size(), 3 * @block_width)
  parallel.each_index(@block_height, y => {
    invariant @has_taken(old a, a, a_left, old b, b_left, y)
    invariant @has_taken(old b, b, b_left, old a, a_left, y)

    swap_items(
      edit a.chunk(y, row_size)[a_left..][..size],
      edit b.chunk(y, row_size)[b_left..][..size],
    )
  })
}

simd fn swap_items(edit a: [F32], edit b: [F32]) {
  require a.size == b.size

  claim identical(a, old b) and identical(b, old a)

  for i in 0..a.size { (a[i], b[i]) = (b[i], a[i]) }
}
