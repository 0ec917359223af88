test "every pixel that a strip puts ends up in its place" (
  across: u8,
  down: u8,
  tile: u8,
  count: u8,
) {
  (width, height, tile_size) = (1 + across % 40, 1 + down % 12, 1 + tile % 9)
  layout = Layout(width, height, tile_size, 1 + count % 6)
  expected = List.filled_by(3 * width * height, i => F32(i))

  var output = List.filled(expected.size, F32(-1))
  var overflows = List.filled(layout.strips(), List<F32>())
  for strip in 0..layout.strips() {
    expect layout.left(strip) % tile_size == 0 and layout.left(strip) < layout.right(strip)
    for y in 0..height {
      colors = expected.chunk(y, 3 * width)[3 * layout.left(strip)..3 * layout.right(strip)]
      layout.put(y, colors, edit output.chunk(strip, layout.band_size()), edit overflows[strip])
    }
  }

  layout.unscramble(overflows, edit output)
  expect output == expected
}
