// Divides the picture into upright strips, and lets a thread for each write to the one output.
//
// A thread may only edit one unbroken part of a list. So each strip borrows a *band* of the
// output's rows, and the strips and bands divide the picture into a square of blocks. A strip puts
// its blocks side by side in its band. When all have finished, the square is flipped about its
// diagonal, which takes each block to its place. What doesn't fit the square is kept in a list
// until then.

import parallel

pub type Layout {
  // The column where each strip begins, and then the picture's width.
  edges: List<Size>,
  // The size of a block, in pixels.
  block_width: Size,
  block_height: Size,
}

// Makes about `count` strips, each with at least one whole or partial column of tiles.
pub fn Layout.new(width: Size, height: Size, tile_size: Size, count: Size) -> Layout {
  require width > 0, tile_size > 0, count > 0

  tiles = width.ceil_div(tile_size)
  strips = min(count, tiles)
  edges: List<Size> = List.filled_by(strips + 1, strip => {
    min(Int(i128(strip) * tiles / strips) * tile_size, width)
  })

  var block_width = width
  for strip in 0..strips {
    block_width = min(block_width, edges[strip + 1] - edges[strip])
  }

  Layout { edges, block_width, block_height: height / strips }
}

pub fn Layout.strips(self) -> Size { @edges.size - 1 }
pub fn Layout.left(self, strip: Int) -> Size { @edges[strip] }
pub fn Layout.right(self, strip: Int) -> Size { @edges[strip + 1] }

// These two count floats, of which a pixel has three.
fn Layout.row_size(self) -> Size { 3 * @edges[@strips()] }
pub fn Layout.band_size(self) -> Size { @block_height * @row_size() }

// Stores a strip's row `y`. Its rows have to come in order.
pub fn Layout.put(self, y: Size, colors: [F32], edit band: [F32], edit overflow: List<F32>) {
  if y >= @strips() * @block_height { return overflow.extend(colors) }

  (at, size) = (y % @block_height * @row_size() + 3 * @left(y / @block_height), 3 * @block_width)
  band[at..at + size].copy_from(colors[..size])
  overflow.extend(colors[size..])
}

// Moves what the strips have put to where it belongs.
pub fn Layout.unscramble(self, overflows: [List<F32>], edit output: [F32]) {
  if @block_height > 0 {
    for second in 1..@strips() {
      for first in 0..second { @swap_blocks(first, second, edit output) }
    }
  }

  if overflows.all(overflow => overflow.is_empty()) { return }

  square_height = @strips() * @block_height
  output.parallel_chunks(@row_size(), (start, edit row) => {
    y = start / @row_size()
    for strip, overflow in overflows {
      edit colors = row[3 * @left(strip)..3 * @right(strip)]
      in_block = if y < square_height { 3 * @block_width } else { 0 }
      at = y * colors.size - min(y, square_height) * 3 * @block_width
      size = colors.size - in_block
      colors[in_block..].copy_from(overflow[at..at + size])
    }
  })
}

fn Layout.swap_blocks(self, first: Size, second: Size, edit output: [F32]) {
  (row_size, size) = (@row_size(), 3 * @block_width)
  output[first * @band_size()..].edit_split((second - first) * @band_size(), (upper, lower) => {
    parallel.each_index(@block_height, y => {
      swap_items(
        edit upper.chunk(y, row_size)[3 * @left(second)..][..size],
        edit lower.chunk(y, row_size)[3 * @left(first)..][..size],
      )
    })
  })
}

simd fn swap_items(edit a: [F32], edit b: [F32]) {
  require a.size == b.size

  for i in 0..a.size { (a[i], b[i]) = (b[i], a[i]) }
}
