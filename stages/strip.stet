// Takes an upright strip of the picture through every stage, from the top down.
//
// Each stage does a batch of rows at a time, and stays just far enough behind the one before it. So
// only a couple of hundred rows are alive at once, and they're still cached when they're next read.
//
// Strips share nothing, so a core seldom has to wait for another. The loops over a batch are
// parallel too, but only a core that has no strip of its own joins them.

part proofs/strip

import parallel
import ../denoise { Settings }
import ../frame { Frame }
import ../model/noise { Job }
import ../model/picture { guide_at, is_light, step_of }
import ../model/pixels { Guide, input, input_at }
import ../model/steps { Detail, sample }
import ../plain/lighting { Light }
import ../plain/wavelet { Passes }
import ../tiles { Tile }
import ./distances { Distances, is_near_noise, nothing_near_is_skipped }
import ./faces { Faces, is_extended, is_numbered, stays_numbered }
import ./layout { Layout, cell }
import ./measuring { Columns, Tally, all_tiles }
import ./painting { PaintedRow, Painter }
import ./reading { line_of, read_row }
import ./rows { DetailRow, GuideRow, LightRow, Source, Stride, stride_for }
import ./runs { run_size }
import ./smoothing { Taps }
import ./taming { is_tamed, tame_row }
import ./weighing { Weights }
import ./window { Window, reuse }

// How the work is divided, which doesn't change any answer.
pub data Division { strips: Size, batch_rows: Size } where strips > 0, batch_rows > 0

// Strips come in fours, which suits most processors, and a limit on their width bounds the memory
// that a core needs. But each also has to smooth its margins, so it's kept wider than those are.
pub fn Division.new(width: Size, settings: Settings) -> Division {
  most = min(width / (2 * margin(settings.passes)), width.ceil_div(settings.tile_size))
  strips = max(min(width.ceil_div(1024).round_up(4), most), 1)

  // Cores that have to share a strip need batches that are worth sharing.
  Division { strips, batch_rows: if strips >= 4 { 8 } else { max(8192 / (width + run_size), 32) } }
}

// Cleans a frame that has some pixels, and returns all of its tiles, row by row.
pub fn clean_strips(
  frame: Frame,
  edit output: [F32],
  settings: Settings,
  division: Division,
) -> List<Tile> {
  proved require frame.is_whole(), output.size == frame.color.size

  claim picture.is_cleaned(frame, settings.passes, output)
  claim Job { frame, settings }.are_all_tiles(result)

  spec job = Job { frame, settings }
  layout = Layout(frame.width, frame.height, settings.tile_size, division.strips)
  var overflows = List.filled(layout.strips(), List<F32>())
  var tallies = List<Tally>()
  for i in 0..layout.strips() { tallies.push(Tally(columns_of(frame, settings, layout, i))) }

  put_strips(frame, settings, division, layout, edit output, edit overflows, edit tallies)
  spec scrambled = output
  layout.unscramble(overflows, edit output)
  proof strips_make_the_picture(job, layout, overflows, scrambled, output)
  all_tiles(tallies, frame.height.ceil_div(settings.tile_size), proof_only(job))
}

fn put_strips(
  frame: Frame,
  settings: Settings,
  division: Division,
  layout: Layout,
  edit output: [F32],
  edit overflows: [List<F32>],
  edit tallies: [Tally],
) {
  spec job = Job { frame, settings }

  proved require is_layout(job, layout), overflows.size == layout.strips()
  proved require tallies.size == layout.strips()

  claim every strip, tally in tallies { is_tally(job, layout, tally, strip) }

  claim every strip, overflow in overflows {
    has_put_strip(job, layout, layout.band(output, strip), overflow, strip)
  }

  band_size = layout.band_size()
  parallel.each_index(layout.strips(), i => {
    invariant every done in 0..i { is_tally(job, layout, tallies[done], done) }
    invariant every done in 0..i {
      has_put_strip(job, layout, layout.band(output, done), overflows[done], done)
    }

    spec earlier = output
    put_strip(
      frame,
      settings,
      division,
      layout,
      i,
      edit output.chunk(i, band_size),
      edit overflows[i],
      edit tallies[i],
    )
    prove every done in 0..i {
      identical(layout.band(output, done), layout.band(earlier, done))
    } by {
      prove (done + 1) * band_size <= i * band_size
    }
  })
}

fn put_strip(
  frame: Frame,
  settings: Settings,
  division: Division,
  layout: Layout,
  i: Int,
  edit band: [F32],
  edit overflow: List<F32>,
  edit tally: Tally,
) {
  spec job = Job { frame, settings }

  proved require is_layout(job, layout), 0 <= i < layout.strips()

  claim has_put_strip(job, layout, band, overflow, i) and is_tally(job, layout, tally, i)

  overflow = layout.new_overflow(i)
  tally = Tally(columns_of(frame, settings, layout, i))
  proof measuring.whole_tiles_are_sound(tally.columns)
  var strip = Strip(frame, settings, division.batch_rows, layout.left(i), layout.right(i))
  strip.clean(layout, edit band, edit overflow, edit tally)
}

fn columns_of(frame: Frame, settings: Settings, layout: Layout, strip: Int) -> Columns {
  (left, width) = (layout.left(strip), layout.right(strip) - layout.left(strip))
  Columns {
    left,
    width,
    height: frame.height,
    tile_size: settings.tile_size,
    job: proof_only(Job { frame, settings }),
  }
}

// How far light can travel in this many passes.
fn reach(passes: Int) -> Size {
  claim if 0 <= passes <= 16 { result == reach_of(passes) }

  (2 << passes) - 2
}

// How far a pixel can be from those that it depends on. Taming a firefly and filling in an invalid
// pixel each look one pixel further than the passes.
fn margin(passes: Passes) -> Size { reach(passes) + 2 }

type Strip {
  frame: Frame,
  settings: Settings,
  batch_rows: Size,
  // The columns that are painted.
  left: Size,
  right: Size,
  // The columns that are read, which include a margin on each side.
  read_left: Size,
  read_right: Size,
  stride: Stride,
  distances: Distances,
  faces: Faces = Faces(),
  guides: Window<GuideRow> = Window(),
  details: Window<DetailRow> = Window(),
  untamed: Window<LightRow> = Window(),
  // The light after each number of passes, from 0 up.
  lights: List<Window<LightRow>>,
  painted: Size = 0,
  spare_guides: List<GuideRow> = [],
  spare_details: List<DetailRow> = [],
  spare_lights: List<LightRow> = [],
  outside: Outside,
}
  claim @area().is_sound() and is_blank(@outside, @stride)
  // Each row that's kept agrees with the model.
  claim @area().has_guides(@faces.known, @guides)
  claim @area().has_untamed(@untamed)
  claim @area().has_details(@details)
  claim every passes, window in @lights { @area().has_lights(passes, window) }
  claim @distances.is_for(@frame, @read_left, @read_right)
  // Rows that are made together are added together.
  claim @lights.size > 0
    and @lights[0].start + @lights[0].rows.size == @details.start + @details.rows.size
  claim @untamed.start + @untamed.rows.size == @guides.start + @guides.rows.size

// What's read in place of a row that's above or below the picture.
type Outside { guides: GuideRow = GuideRow(), lights: LightRow = LightRow() }

fn Strip.new(frame: Frame, settings: Settings, batch_rows: Size, left: Size, right: Size) -> Strip {
  proved require frame.is_whole(), left < right <= frame.width

  read_left = max(left - margin(settings.passes), 0)
  read_right = min(right + margin(settings.passes), frame.width)
  stride = stride_for(read_right - read_left)

  var outside = Outside {}
  outside.guides.prepare(stride)
  outside.lights.prepare(stride)
  lights = List.filled(settings.passes + 1, Window<LightRow>())
  distances = Distances(frame, read_left, read_right)
  Strip {
    frame,
    settings,
    batch_rows,
    left,
    right,
    read_left,
    read_right,
    stride,
    distances,
    lights,
    outside,
  }
}

// Puts each row where the layout says, and adds it to the tally.
fn Strip.clean(
  edit self,
  layout: Layout,
  edit band: [F32],
  edit overflow: [F32],
  edit tally: Tally,
) {
  spec size = 3 * (old @right - old @left)

  proved require @painted == 0, @right - @left >= layout.block_width, layout.height == @frame.height
  proved require overflow.size == layout.overflow_size(3 * (@right - @left), layout.height)
  proved require tally.has_rows(0), identical(tally.columns.job, @job())
  proved require tally.columns.left == @left, tally.columns.width == @right - @left

  claim tally.has_rows(@frame.height) and identical(tally.columns, old tally.columns)
  claim has_put((old self).job(), layout, band, overflow, old @left, size, old @frame.height)

  var rows = List.filled(min(@batch_rows, @frame.height), PaintedRow {}), weights = Weights {}
  while @painted < @frame.height {
    invariant tally.has_rows(@painted) and @painted <= @frame.height

    @read()
    @tame()
    for pass in 0..@settings.passes { @smooth(pass) }

    top = @painted
    @paint(edit rows)
    for y in top..@painted {
      proof row_has_values(rows[y - top], @job(), @left, @right - @left, y)
      layout.put(y, rows[y - top].colors[..3 * (@right - @left)], edit band, edit overflow)
      weights.weigh(rows[y - top], @settings.dark_level)
      tally.add(y, weights, rows[y - top].flaws)
    }
  }
}

// The size of a stage's next batch, if it has done `done` rows, and each needs the `below` rows
// that follow it in `input`.
fn Strip.batch_size(self, done: Size, input: Window<LightRow>, below: Size) -> Size {
  claim result == 0 or done + result <= @frame.height

  ready = if input.end() >= @frame.height { @frame.height } else { input.end() - below }
  (ready - done).clamp(0, @batch_rows)
}

fn Strip.source(self, lights: Window<LightRow>, y: Int) -> Source {
  claim @area().is_guide_row(y, result.guides) and is_numbered(@faces.known, result.guides, @stride)
  claim if 0 <= y < @frame.height {
    identical(some(result.lights), lights.rows.items().get(y - lights.start))
  } else {
    result.lights.fits(@stride)
  }

  if 0 <= y < @frame.height {
    Source { guides: @guides.at(y), lights: lights.at(y) }
  } else {
    Source { guides: @outside.guides, lights: @outside.lights }
  }
}

fn Strip.read(edit self) {
  top = @guides.end()
  count = min(@frame.height - top, @batch_rows)
  var guides = reuse(edit @spare_guides, count, GuideRow())
  var lights = reuse(edit @spare_lights, count, LightRow())
  spec area = @area()
  parallel.each_index(count, i => {
    invariant every done in 0..i { area.is_guide_row(top + done, guides[done]) }
    invariant every done in 0..i { area.is_untamed_row(top + done, lights[done]) }

    @read_row(top + i, edit guides[i], edit lights[i])
  })

  for i in 0..count { @faces.number(@stride, edit guides[i]) }

  @guides.append(guides)
  @untamed.append(lights)
}

fn Strip.read_row(self, y: Size, edit guides: GuideRow, edit lights: LightRow) {
  proved require y < @frame.height

  claim @area().is_guide_row(y, guides) and @area().is_untamed_row(y, lights)

  line = line_of(@frame, @read_left, y, @read_right - @read_left)
  read_row(line, @stride, edit guides, edit lights)
}

fn Strip.tame(edit self) {
  top = @details.end()
  count = @batch_size(top, @untamed, 1)
  var details = reuse(edit @spare_details, count, DetailRow {})
  var lights = reuse(edit @spare_lights, count, LightRow())
  spec area = @area()
  parallel.each_index(count, i => {
    invariant every done in 0..i { area.is_detail_row(top + done, details[done]) }
    invariant every done in 0..i { area.is_light_row(0, top + done, lights[done]) }

    @tame_row(top + i, edit details[i], edit lights[i])
  })

  @details.append(details)
  @lights[0].append(lights)
  @untamed.drop_above(top + count - 1, edit @spare_lights)
}

fn Strip.tame_row(self, y: Size, edit details: DetailRow, edit lights: LightRow) {
  claim @area().is_detail_row(y, details) and @area().is_light_row(0, y, lights)

  details.prepare(@stride)
  lights.prepare(@stride)
  (above, row, below) = (@source(@untamed, y - 1), @source(@untamed, y), @source(@untamed, y + 1))
  tame_row(above, row, below, @stride, edit details, edit lights)

  prove @area().is_untamed(y - 1, above)
    and @area().is_untamed(y, row)
    and @area().is_untamed(y + 1, below)
  prove every place in 0..@stride {
    @area().is_tamed(y, place, details.detail(place), lights.light(place))
  } by {
    taming_gives_the_model(
      @area(),
      y,
      above,
      row,
      below,
      place,
      details.detail(place),
      lights.light(place),
    )
  }
}

fn Strip.smooth(edit self, pass: Int) {
  proved require 0 <= pass < @settings.passes

  step = 1 << pass
  top = @lights[pass + 1].end()
  count = @batch_size(top, @lights[pass], 2 * step)
  order = sharing_order(count, step)
  var rows = reuse(edit @spare_lights, count, LightRow())
  spec area = @area()
  parallel.each_index(count, i => {
    invariant every done in 0..i {
      done < order.size and area.is_light_row(pass + 1, top + order[done], rows[done])
    }

    @smooth_row(pass, top + order[i], edit rows[i])
  })

  var sorted = List.filled(count, LightRow())
  for i, offset in order {
    invariant every done in 0..i {
      order[done] < count and area.is_light_row(pass + 1, top + order[done], sorted[order[done]])
    }

    swap(edit sorted[offset], edit rows[i])
  }

  prove every offset, row in sorted { area.is_light_row(pass + 1, top + offset, row) } by {
    prove order.has(offset)
  }

  @lights[pass + 1].append(sorted)
  drop_to = if top + count == @frame.height { @frame.height } else { top + count - 2 * step }
  @lights[pass].drop_above(drop_to, edit @spare_lights)
}

fn Strip.taps(self, pass: Int, y: Size) -> Taps {
  proved require 0 <= pass < @settings.passes

  claim result.is_sound() and @area().are_taps(pass, y, result)

  (step, input) = (1 << pass, @lights[pass])
  prove step == step_of(pass)
  sources = [
    @source(input, y - 2 * step),
    @source(input, y - step),
    @source(input, y),
    @source(input, y + step),
    @source(input, y + 2 * step),
  ]

  Taps { sources, details: @details.at(y), stride: @stride, step, known_faces: @faces.known }
}

// Only the pixels whose light can still reach a painted one that's noisy, or touches noise, are
// smoothed. The others keep whatever light the row had, which does no harm, as it's always finite.
fn Strip.smooth_row(self, pass: Int, y: Size, edit row: LightRow) {
  proved require 0 <= pass < @settings.passes

  claim @area().is_light_row(pass + 1, y, row)

  needed = reach(@settings.passes) - reach(pass + 1) + 1
  start = max(@left - needed, @read_left) - @read_left
  end = min(@right + needed, @read_right) - @read_left

  row.prepare(@stride)
  taps = @taps(pass, y)
  var done: Size = 0
  while @distances.next_needed(y, needed, done) is some((from, to)) {
    invariant row.fits(@stride)
    invariant every place in start + run_size..min(done, end) + run_size {
      if @distances.is_needed(place - run_size, y, needed) {
        taps.is_smoothed(place, row.light(place))
      }
    }

    taps.smooth(max(from, start) + run_size, min(to, end) + run_size, edit row)
    done = to
  }

  prove every place in 0..@stride { @area().is_light(pass + 1, y, place, row.light(place)) } by {
    x = @area().column(place)
    if @area().matters(pass + 1, x, y) {
      reach_grows(pass, @settings.passes)
      nothing_near_is_skipped(@distances, @frame, @read_left, @read_right, x, y, needed)
      smoothing_gives_the_model(@area(), pass, y, taps, place, row.light(place))
    }
  }
}

// Orders a batch so that rows which are `step` apart come together. They read four of the same five
// rows, and a core is given rows that come together.
fn sharing_order(count: Size, step: Size) -> List<Size> {
  claim every offset in 0..count { step == 0 or result.has(offset) }

  var order = List<Size>()
  for first in 0..min(step, count) {
    for i in 0..(count - first).ceil_div(step) {
      invariant every earlier in 0..count {
        if earlier % step < first or (earlier % step == first and earlier / step < i) {
          order.has(earlier)
        }
      }

      order.push(first + i * step)
    }
  }

  order
}

// Paints the next batch into the first of `rows`.
fn Strip.paint(edit self, edit rows: [PaintedRow]) {
  claim old @painted <= @painted <= max(old @painted, @frame.height)
  claim every i in 0..@painted - old @painted {
    i < rows.size and @is_painted(old @painted + i, rows[i])
  }

  (top, passes) = (@painted, @settings.passes)
  count = @batch_size(top, @lights[passes], 1)
  parallel.each_index(count, i => {
    invariant every done in 0..i { done < rows.size and @is_painted(top + done, rows[done]) }

    @paint_row(top + i, edit rows[i])
  })

  @painted += count
  @lights[passes].drop_above(@painted - 1, edit @spare_lights)
  @details.drop_above(@painted, edit @spare_details)
  @guides.drop_above(@painted - (1 << passes), edit @spare_guides)
}

fn Strip.paint_row(self, y: Size, edit painted: PaintedRow) {
  proved require y < @frame.height

  claim @is_painted(y, painted)

  lights = @lights[@settings.passes]
  painter = Painter {
    frame: @frame,
    y,
    left: @left,
    first: run_size + @left - @read_left,
    stride: @stride,
    above: @source(lights, y - 1),
    row: @source(lights, y),
    below: @source(lights, y + 1),
    details: @details.at(y),
    passes: proof_only(@settings.passes),
  }

  proof {
    painter_has_light(@area(), painter, painter.above, -1)
    painter_has_light(@area(), painter, painter.row, 0)
    painter_has_light(@area(), painter, painter.below, 1)
    prove @area().is_detail_row(y, painter.details)
  }

  painter.paint(@right - @left, edit painted)
}
