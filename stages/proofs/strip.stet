// What the rows that a strip keeps have to do with the frame.

part of strip

// The facts about a strip that never change.
spec data Area {
  frame: Frame,
  ceiling: F64,
  passes: Passes,
  left: Size,
  right: Size,
  read_left: Size,
  read_right: Size,
  stride: Stride,
}

spec fn Strip.area(self) -> Area {
  Area {
    frame: @frame,
    ceiling: @settings.ceiling,
    passes: @settings.passes,
    left: @left,
    right: @right,
    read_left: @read_left,
    read_right: @read_right,
    stride: @stride,
  }
}

spec fn Area.is_sound(self) -> Bool {
  @frame.is_whole()
    and @read_left <= @left < @right <= @read_right <= @frame.width
    and @read_left == max(@left - reach_of(@passes) - 2, 0)
    and @read_right == min(@right + reach_of(@passes) + 2, @frame.width)
    and @stride == (@read_right - @read_left + run_size - 1) / run_size * run_size + 2 * run_size
}

spec fn Area.column(self, place: Int) -> Int { @read_left + place - run_size }
spec fn Area.is_read(self, place: Int) -> Bool { @read_left <= @column(place) < @read_right }

spec fn is_blank(outside: Outside, stride: Stride) -> Bool {
  outside.guides.fits(stride)
    and outside.lights.fits(stride)
    and every label in outside.guides.labels { label == 0 }
}

spec fn Area.is_guide_row(self, y: Int, row: GuideRow) -> Bool {
  opaque

  claim if result { row.fits(@stride) and row.is_real() }

  row.fits(@stride) and every place in 0..@stride {
    identical(
      row.guide(place),
      if @is_read(place) { guide_at(@frame, @column(place), y) } else { none },
    )
  }
}

spec fn Area.has_guides(self, known: [Guide], window: Window<GuideRow>) -> Bool {
  every i, row in window.rows.items() {
    @is_guide_row(window.start + i, row) and is_numbered(known, row, @stride)
  }
}

spec fn Area.is_untamed_row(self, y: Int, row: LightRow) -> Bool {
  opaque
  row.fits(@stride) and every place in 0..@stride {
    if @is_read(place) {
      identical(row.light(place), input_at(@frame, @column(place), y).light(@ceiling))
    }
  }
}

spec fn Area.has_untamed(self, window: Window<LightRow>) -> Bool {
  every i, row in window.rows.items() { @is_untamed_row(window.start + i, row) }
}

spec fn reach_of(passes: Int) -> Int {
  opaque

  claim result >= 0

  if 0 < passes <= 16 { (2 << passes) - 2 } else { 0 }
}

proof fn reach_grows(pass: Int, passes: Int) {
  require 0 <= pass < passes <= 16
  claim reach_of(pass + 1) == reach_of(pass) + 2 * step_of(pass)
}

// Whether a pixel's light after this many passes can still reach one that's painted, and a noisy
// one. The noisy one may be in a margin, since it makes those that touch it doubtful.
spec fn Area.matters(self, passes: Int, x: Int, y: Int) -> Bool {
  distance = reach_of(@passes) - reach_of(passes) + 1
  input_at(@frame, x, y).is_valid()
    and @left - distance <= x < @right + distance
    and is_near_noise(@frame, @read_left, @read_right, x, y, distance)
}

spec fn Area.is_light(self, passes: Int, y: Int, place: Int, light: Light) -> Bool {
  not @matters(passes, @column(place), y)
    or is_light(@frame, @ceiling, passes, @column(place), y, light)
}

spec fn Area.is_light_row(self, passes: Int, y: Int, row: LightRow) -> Bool {
  opaque
  row.fits(@stride) and every place in 0..@stride { @is_light(passes, y, place, row.light(place)) }
}

spec fn Area.has_lights(self, passes: Int, window: Window<LightRow>) -> Bool {
  every i, row in window.rows.items() { @is_light_row(passes, window.start + i, row) }
}

// The outermost column of each margin lacks a neighbor, so its details may be wrong.
spec fn Area.needs_detail(self, x: Int, y: Int) -> Bool {
  input_at(@frame, x, y).is_valid()
    and @left - reach_of(@passes) - 1 <= x <= @right + reach_of(@passes)
}

spec fn Area.is_detail(self, y: Int, place: Int, detail: Detail) -> Bool {
  not @needs_detail(@column(place), y)
    or identical(detail, picture.detail(@frame, @ceiling, @column(place), y))
}

spec fn Area.is_detail_row(self, y: Int, row: DetailRow) -> Bool {
  opaque
  row.fits(@stride) and every place in 0..@stride { @is_detail(y, place, row.detail(place)) }
}

spec fn Area.has_details(self, window: Window<DetailRow>) -> Bool {
  every i, row in window.rows.items() { @is_detail_row(window.start + i, row) }
}

spec fn Area.is_untamed(self, y: Int, source: Source) -> Bool {
  @is_guide_row(y, source.guides)
    and (y < 0 or y >= @frame.height or @is_untamed_row(y, source.lights))
}

spec fn Area.is_tamed(self, y: Int, place: Int, detail: Detail, light: Light) -> Bool {
  @is_detail(y, place, detail) and @is_light(0, y, place, light)
}

// Within the margins, a row only lacks the pixels that the frame lacks.
proof fn guide_is_in_row(area: Area, y: Int, row: GuideRow, place: Int) {
  spec x = area.column(place)

  require area.is_sound(), area.is_guide_row(y, row)
  require area.left - reach_of(area.passes) - 2 <= x < area.right + reach_of(area.passes) + 2

  claim identical(row.guide(place), guide_at(area.frame, x, y))
  claim if input_at(area.frame, x, y).is_valid() { area.is_read(place) }
}

proof fn taming_gives_the_model(
  area: Area,
  y: Int,
  above: Source,
  row: Source,
  below: Source,
  place: Int,
  detail: Detail,
  light: Light,
) {
  require area.is_sound(),
    area.is_untamed(y - 1, above),
    area.is_untamed(y, row),
    area.is_untamed(y + 1, below)
  require if area.is_read(place) { is_tamed(above, row, below, place, detail, light) }
  claim area.is_tamed(y, place, detail, light)

  x = area.column(place)

  if not area.needs_detail(x, y) { return }

  guide_is_in_row(area, y, row.guides, place)
  guide_is_in_row(area, y, row.guides, place - 1)
  guide_is_in_row(area, y, row.guides, place + 1)
  guide_is_in_row(area, y - 1, above.guides, place)
  guide_is_in_row(area, y + 1, below.guides, place)
  (found, expected) =
    (taming.neighbors(above, row, below, place), picture.neighbors(area.frame, area.ceiling, x, y))
  prove every i in 0..9 { identical(found[i], expected[i]) } by {
    source = if i < 3 { above } else if i < 6 { row } else { below }
    prove area.is_untamed(y + (i / 3 - 1), source)
    guide_is_in_row(area, y + (i / 3 - 1), source.guides, place + i % 3 - 1)
  }
}

spec fn Area.is_source(self, passes: Int, y: Int, source: Source) -> Bool {
  @is_guide_row(y, source.guides) and @is_light_row(passes, y, source.lights)
}

spec fn Area.are_taps(self, pass: Int, y: Int, taps: Taps) -> Bool {
  taps.stride == @stride
    and taps.step == step_of(pass)
    and @is_detail_row(y, taps.details)
    and every row in 0..5 {
      @is_source(pass, y + (row - 2) * taps.step, taps.sources[row])
    }
}

proof fn tap_is_in_rows(
  area: Area,
  pass: Int,
  y: Int,
  taps: Taps,
  place: Int,
  row: Int,
  column: Int,
) {
  spec dx = (column - 2) * taps.step
  spec dy = (row - 2) * taps.step
  spec x = area.column(place)
  spec other = input_at(area.frame, x + dx, y + dy)

  require area.is_sound(),
    0 <= pass < area.passes,
    area.are_taps(pass, y, taps),
    area.matters(pass + 1, x, y)
  require 0 <= row < 5, 0 <= column < 5

  claim identical(taps.sources[row].guides.guide(place + dx), other.guide())
  claim if other.object == input_at(area.frame, x, y).object {
    is_light(
      area.frame,
      area.ceiling,
      pass,
      x + dx,
      y + dy,
      taps.sources[row].lights.light(place + dx),
    )
  }

  prove -2 * taps.step <= dx <= 2 * taps.step and -2 * taps.step <= dy <= 2 * taps.step
  reach_grows(pass, area.passes)
  guide_is_in_row(area, y + dy, taps.sources[row].guides, place + dx)
  prove if other.is_valid() {
    area.is_light(pass, y + dy, place + dx, taps.sources[row].lights.light(place + dx))
  }
}

proof fn smoothing_gives_the_model(
  area: Area,
  pass: Int,
  y: Int,
  taps: Taps,
  place: Int,
  light: Light,
) {
  spec x = area.column(place)

  require area.is_sound(),
    0 <= pass < area.passes,
    area.are_taps(pass, y, taps),
    area.matters(pass + 1, x, y)
  require taps.is_smoothed(place, light)

  claim is_light(area.frame, area.ceiling, pass + 1, x, y, light)

  tap_is_in_rows(area, pass, y, taps, place, 2, 2)
  (found, expected) = (taps.taps(place), picture.taps(area.frame, area.ceiling, pass, x, y))
  prove every i in 0..25 { identical(found[i], expected[i]) } by {
    tap_is_in_rows(area, pass, y, taps, place, i / 5, i % 5)
  }
}

proof fn surroundings_have_light(area: Area, around: Surroundings, source: Source, dy: Int) {
  spec width = area.right - area.left

  require area.is_sound(), area.is_source(area.passes, around.y + dy, source)
  require identical(around.frame, area.frame), around.settings.passes == area.passes
  require identical(around.settings.ceiling, area.ceiling)
  require around.left == area.left,
    area.column(around.first) == area.left,
    around.stride == area.stride

  claim around.has_light(source, dy, width)

  prove every place in around.first - 1..around.first + width + 1 {
    identical(source.guides.guide(place), guide_at(area.frame, area.column(place), around.y + dy))
  }
}

spec fn Strip.is_painted(self, y: Int, row: PaintedRow) -> Bool {
  row.is_right(@frame, @settings, @left, @right - @left, y)
}
