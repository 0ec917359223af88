// Why the rows that the strips put make up the model's picture, layers and tiles.

part of plan

spec fn Plan.call(self) -> Layered { Layered { layers: @layers, settings: @settings } }

// How many of the cleaned layers are written out.
spec fn Plan.written_layers(self) -> Int {
  if @layer_layout.height == 0 { 0 } else { @layers.size }
}

spec fn Plan.is_sound(self) -> Bool {
  are_whole(@layers)
    and @layout.row_floats() == 3 * @call().width()
    and @layout.height == @call().height()
    and @layer_layout.height == @written_layers() * @layout.height
    and identical(@layer_layout.edges, @layout.edges)
    and every edge in @layout.edges { edge == @call().width() or edge % @settings.tile_size == 0 }
}

spec fn Plan.span(self, strip: Int, y: Int) -> Span {
  require 0 <= strip < @layout.edges.size - 1

  left = @layout.edges[strip]
  Span { call: @call(), left, width: @layout.edges[strip + 1] - left, y }
}

spec fn Plan.is_line(self, line: Line, strip: Int, y: Int) -> Bool {
  require 0 <= strip < @layout.edges.size - 1

  line.is_right(@span(strip, y))
}

// Whether these are one strip of each layer.
spec fn Plan.are_strips(self, strips: [Strip], i: Int) -> Bool {
  require 0 <= i < @layout.edges.size - 1

  strips.size == @layers.size and every layer, strip in strips {
    identical(strip.frame, @layers[layer])
      and identical(strip.settings, @settings)
      and strip.left == @layout.edges[i]
      and strip.right == @layout.edges[i + 1]
  }
}

// Whether a strip has put this many of an image's rows.
spec fn has_put(
  call: Layered,
  image: Image,
  layout: Layout,
  band: [F32],
  overflow: [F32],
  strip: Int,
  rows: Int,
) -> Bool {
  opaque

  require 0 <= strip < layout.edges.size - 1

  size = layout.strip_floats(strip)
  every y in 0..rows {
    every x in 0..size {
      identical(
        layout.stored(band, overflow, size, image.top + y, x),
        some(call.sum(image.first, image.last, 3 * layout.edges[strip] + x, y)),
      )
    }
  }
}

spec fn Plan.has_picture(self, band: [F32], overflow: [F32], strip: Int, rows: Int) -> Bool {
  @layout.is_overflow(overflow, strip)
    and has_put(@call(), @call().picture(), @layout, band, overflow, strip, rows)
}

spec fn Plan.has_layer(
  self,
  layer: Int,
  band: [F32],
  overflow: [F32],
  strip: Int,
  rows: Int,
) -> Bool {
  @layer_layout.is_overflow(overflow, strip)
    and has_put(@call(), @call().cleaned(layer), @layer_layout, band, overflow, strip, rows)
}

spec fn Plan.has_layers(self, band: [F32], overflow: [F32], strip: Int, rows: Int) -> Bool {
  @layer_layout.is_overflow(overflow, strip)
    and every layer in 0..@written_layers() { @has_layer(layer, band, overflow, strip, rows) }
}

proof fn strips_make_the_image(
  call: Layered,
  image: Image,
  layout: Layout,
  overflows: [List<F32>],
  scrambled: [F32],
  output: [F32],
) {
  require layout.row_floats() == 3 * call.width(), overflows.size == layout.edges.size - 1
  require 0 <= image.top <= layout.height - call.height()
  require every strip, overflow in overflows {
    has_put(call, image, layout, layout.band(scrambled, strip), overflow, strip, call.height())
  }

  require layout.is_unscrambled(overflows, scrambled, output)

  claim call.has_image(image, output)

  prove every y in 0..call.height() {
    every at in 0..3 * call.width() { call.has_value(image, output, at, y) }
  } by {
    strip = layout.strip_of(at / 3, layout.edges.size - 1)
    (band, x) = (layout.band(scrambled, strip), at - 3 * layout.edges[strip])
    found = layout.stored(band, overflows[strip], layout.strip_floats(strip), image.top + y, x)
    prove identical(found, some(call.sum(image.first, image.last, at, y)))
  }
}

// Whether this many rows have been added to a layer's tally for one strip.
spec fn Plan.is_tally(self, tally: Tally, layer: Int, strip: Int, rows: Int) -> Bool {
  0 <= layer < @layers.size
    and 0 <= strip < @layout.edges.size - 1
    and identical(tally.columns.job, @call().job(layer))
    and tally.has_rows(rows)
    and tally.columns.left == @layout.edges[strip]
    and tally.columns.width == @layout.edges[strip + 1] - @layout.edges[strip]
}

spec fn Plan.are_tallies(self, tallies: [Tally], strip: Int, rows: Int) -> Bool {
  tallies.size == @layers.size
    and every layer, tally in tallies { @is_tally(tally, layer, strip, rows) }
}
