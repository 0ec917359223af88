import random

test "every pixel that a strip puts ends up in its place, in whatever order" (
  seed: u32,
  across: u8,
  down: u8,
  tile: u8,
  count: u8,
) {
  (width, height, tile_size) = (1 + across % 40, 1 + down % 12, 1 + tile % 9)
  layout = Layout(width, height, tile_size, 1 + count % 6)
  expected = List.filled_by(3 * width * height, i => F32(i))

  var output = List.filled(expected.size, F32(-1))
  var overflows = List.filled_by(layout.strips(), strip => layout.new_overflow(strip))
  var rng = random.new(seed), rows = List.filled_by(height, y => y)
  for strip in 0..layout.strips() {
    expect layout.left(strip) % tile_size == 0 and layout.left(strip) < layout.right(strip)
    rng.shuffle(edit rows)
    for y in rows {
      colors = expected.chunk(y, 3 * width)[3 * layout.left(strip)..3 * layout.right(strip)]
      layout.put(y, colors, edit output.chunk(strip, layout.band_size()), edit overflows[strip])
    }
  }

  layout.unscramble(overflows, edit output)
  expect output == expected
}
