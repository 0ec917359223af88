// What the rows that a strip keeps have to do with the frame.

part of strip

// The facts about a strip that never change.
spec data Area {
  frame: Frame,
  passes: Passes,
  left: Size,
  right: Size,
  read_left: Size,
  read_right: Size,
  stride: Stride,
}

spec fn Strip.area(self) -> Area {
  Area {
    frame: @frame,
    passes: @settings.passes,
    left: @left,
    right: @right,
    read_left: @read_left,
    read_right: @read_right,
    stride: @stride,
  }
}

spec fn Area.is_sound(self) -> Bool {
  @frame.is_whole()
    and @read_left <= @left < @right <= @read_right <= @frame.width
    and @stride == (@read_right - @read_left + run_size - 1) / run_size * run_size + 2 * run_size
}

spec fn Area.column(self, place: Int) -> Int { @read_left + place - run_size }
spec fn Area.is_read(self, place: Int) -> Bool { @read_left <= @column(place) < @read_right }

spec fn is_blank(outside: Outside, stride: Stride) -> Bool {
  outside.guides.fits(stride)
    and outside.lights.fits(stride)
    and every label in outside.guides.labels { label == 0 }
}

spec fn Area.is_guide_row(self, y: Int, row: GuideRow) -> Bool {
  opaque

  claim if result { row.fits(@stride) and row.is_real() }

  row.fits(@stride) and every place in 0..@stride {
    identical(
      row.guide(place),
      if @is_read(place) { guide_at(@frame, @column(place), y) } else { none },
    )
  }
}

spec fn Area.has_guides(self, known: [Guide], window: Window<GuideRow>) -> Bool {
  every i, row in window.rows.items() {
    @is_guide_row(window.start + i, row) and is_numbered(known, row, @stride)
  }
}

spec fn Area.is_untamed_row(self, y: Int, row: LightRow) -> Bool {
  opaque
  row.fits(@stride) and every place in 0..@stride {
    if @is_read(place) {
      identical(row.light(place), input_at(@frame, @column(place), y).light())
    }
  }
}

spec fn Area.has_untamed(self, window: Window<LightRow>) -> Bool {
  every i, row in window.rows.items() { @is_untamed_row(window.start + i, row) }
}
