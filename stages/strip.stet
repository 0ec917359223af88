// Takes an upright strip of one layer through every stage, from the top down. Its rows are read,
// tamed, smoothed by each pass in turn, and then painted.
//
// Each stage does a batch of rows at a time, and stays just far enough behind the one before it. So
// only a couple of hundred rows are alive at once, and they're still cached when they're next read.
// The loops over a batch are parallel, but only a core that has no strip of its own joins them.

part proofs/strip

import parallel
import ../denoise { Settings }
import ../frame { Frame }
import ../model/picture { guide_at, is_light, step_of }
import ../model/pixels { Guide, input, input_at }
import ../model/steps { Detail, sample }
import ../plain/lighting { Light }
import ../plain/wavelet { Passes }
import ./distances { Distances, is_near_noise, nothing_near_is_skipped }
import ./faces { Faces, is_extended, is_numbered, stays_numbered }
import ./painting { PaintedRow }
import ./reading { line_of, read_row }
import ./rows { DetailRow, GuideRow, LightRow, Source, Stride, stride_for }
import ./runs { run_size }
import ./smoothing { Taps }
import ./surroundings { Surroundings }
import ./taming { is_tamed, tame_row }
import ./window { Window, reuse }

// How far light can travel in this many passes.
fn reach(passes: Int) -> Size {
  claim if 0 <= passes <= 16 { result == reach_of(passes) }

  (2 << passes) - 2
}

// How far a pixel can be from those that it depends on. Taming a firefly and filling in an invalid
// pixel each look one pixel further than the passes.
pub fn margin(passes: Passes) -> Size { reach(passes) + 2 }

pub type Strip {
  pub readonly frame: Frame,
  pub readonly settings: Settings,
  batch_rows: Size,
  // The columns that are painted.
  pub readonly left: Size,
  pub readonly right: Size,
  // The columns that are read, which include a margin on each side.
  read_left: Size,
  read_right: Size,
  stride: Stride,
  distances: Distances,
  faces: Faces = Faces(),
  guides: Window<GuideRow> = Window(),
  details: Window<DetailRow> = Window(),
  untamed: Window<LightRow> = Window(),
  // The light after each number of passes, from 0 up.
  lights: List<Window<LightRow>>,
  spare_guides: List<GuideRow> = [],
  spare_details: List<DetailRow> = [],
  spare_lights: List<LightRow> = [],
  outside: Outside,
}
  claim @area().is_sound() and is_blank(@outside, @stride)
  // Each row that's kept agrees with the model.
  claim @area().has_guides(@faces.known, @guides)
  claim @area().has_untamed(@untamed)
  claim @area().has_details(@details)
  claim every passes, window in @lights { @area().has_lights(passes, window) }
  claim @distances.is_for(@frame, @read_left, @read_right)
  // Rows that are made together are added together.
  claim @lights.size > 0
    and @lights[0].start + @lights[0].rows.size == @details.start + @details.rows.size
  claim @untamed.start + @untamed.rows.size == @guides.start + @guides.rows.size

// What's read in place of a row that's above or below the picture.
type Outside { guides: GuideRow = GuideRow(), lights: LightRow = LightRow() }

pub fn Strip.new(
  frame: Frame,
  settings: Settings,
  batch_rows: Size,
  left: Size,
  right: Size,
) -> Strip {
  proved require frame.is_whole(), left < right <= frame.width

  read_left = max(left - margin(settings.passes), 0)
  read_right = min(right + margin(settings.passes), frame.width)
  stride = stride_for(read_right - read_left)

  var outside = Outside {}
  outside.guides.prepare(stride)
  outside.lights.prepare(stride)
  lights = List.filled(settings.passes + 1, Window<LightRow>())
  distances = Distances(frame, read_left, read_right)
  Strip {
    frame,
    settings,
    batch_rows,
    left,
    right,
    read_left,
    read_right,
    stride,
    distances,
    lights,
    outside,
  }
}

// Does a batch of each stage that comes before painting.
pub fn Strip.advance(edit self) {
  claim identical(@area(), (old self).area())

  @read()
  @tame()
  for pass in 0..@settings.passes { @smooth(pass) }
}

// How many rows can be painted next, from the row `top` on.
pub fn Strip.ready_rows(self, top: Size) -> Size { @batch_size(top, @lights[@settings.passes], 1) }

// The size of a stage's next batch, if it has done `done` rows, and each needs the `below` rows
// that follow it in `input`.
fn Strip.batch_size(self, done: Size, input: Window<LightRow>, below: Size) -> Size {
  claim result == 0 or done + result <= @frame.height

  ready = if input.end() >= @frame.height { @frame.height } else { input.end() - below }
  (ready - done).clamp(0, @batch_rows)
}

fn Strip.source(self, lights: Window<LightRow>, y: Int) -> Source {
  claim @area().is_guide_row(y, result.guides) and is_numbered(@faces.known, result.guides, @stride)
  claim if 0 <= y < @frame.height {
    identical(some(result.lights), lights.rows.items().get(y - lights.start))
  } else {
    result.lights.fits(@stride)
  }

  if 0 <= y < @frame.height {
    Source { guides: @guides.at(y), lights: lights.at(y) }
  } else {
    Source { guides: @outside.guides, lights: @outside.lights }
  }
}

fn Strip.read(edit self) {
  top = @guides.end()
  count = min(@frame.height - top, @batch_rows)
  var guides = reuse(edit @spare_guides, count, GuideRow())
  var lights = reuse(edit @spare_lights, count, LightRow())
  spec area = @area()
  parallel.each_index(count, i => {
    invariant every done in 0..i { area.is_guide_row(top + done, guides[done]) }
    invariant every done in 0..i { area.is_untamed_row(top + done, lights[done]) }

    @read_row(top + i, edit guides[i], edit lights[i])
  })

  for i in 0..count { @faces.number(@stride, edit guides[i]) }

  @guides.append(guides)
  @untamed.append(lights)
}

fn Strip.read_row(self, y: Size, edit guides: GuideRow, edit lights: LightRow) {
  proved require y < @frame.height

  claim @area().is_guide_row(y, guides) and @area().is_untamed_row(y, lights)

  line = line_of(@frame, @read_left, y, @read_right - @read_left)
  read_row(line, @settings.ceiling, @stride, edit guides, edit lights)
}

fn Strip.tame(edit self) {
  top = @details.end()
  count = @batch_size(top, @untamed, 1)
  var details = reuse(edit @spare_details, count, DetailRow())
  var lights = reuse(edit @spare_lights, count, LightRow())
  spec area = @area()
  parallel.each_index(count, i => {
    invariant every done in 0..i { area.is_detail_row(top + done, details[done]) }
    invariant every done in 0..i { area.is_light_row(0, top + done, lights[done]) }

    @tame_row(top + i, edit details[i], edit lights[i])
  })

  @details.append(details)
  @lights[0].append(lights)
  @untamed.drop_above(top + count - 1, edit @spare_lights)
}

fn Strip.tame_row(self, y: Size, edit details: DetailRow, edit lights: LightRow) {
  claim @area().is_detail_row(y, details) and @area().is_light_row(0, y, lights)

  details.prepare(@stride)
  lights.prepare(@stride)
  (above, row, below) = (@source(@untamed, y - 1), @source(@untamed, y), @source(@untamed, y + 1))
  tame_row(above, row, below, @stride, edit details, edit lights)

  prove @area().is_untamed(y - 1, above)
    and @area().is_untamed(y, row)
    and @area().is_untamed(y + 1, below)
  prove every place in 0..@stride {
    @area().is_tamed(y, place, details.detail(place), lights.light(place))
  } by {
    taming_gives_the_model(
      @area(),
      y,
      above,
      row,
      below,
      place,
      details.detail(place),
      lights.light(place),
    )
  }
}

fn Strip.smooth(edit self, pass: Int) {
  proved require 0 <= pass < @settings.passes

  step = 1 << pass
  top = @lights[pass + 1].end()
  count = @batch_size(top, @lights[pass], 2 * step)
  order = sharing_order(count, step)
  var rows = reuse(edit @spare_lights, count, LightRow())
  spec area = @area()
  parallel.each_index(count, i => {
    invariant every done in 0..i {
      done < order.size and area.is_light_row(pass + 1, top + order[done], rows[done])
    }

    @smooth_row(pass, top + order[i], edit rows[i])
  })

  var sorted = List.filled(count, LightRow())
  for i, offset in order {
    invariant every done in 0..i {
      order[done] < count and area.is_light_row(pass + 1, top + order[done], sorted[order[done]])
    }

    swap(edit sorted[offset], edit rows[i])
  }

  prove every offset, row in sorted { area.is_light_row(pass + 1, top + offset, row) } by {
    prove order.has(offset)
  }

  @lights[pass + 1].append(sorted)
  drop_to = if top + count == @frame.height { @frame.height } else { top + count - 2 * step }
  @lights[pass].drop_above(drop_to, edit @spare_lights)
}

fn Strip.taps(self, pass: Int, y: Size) -> Taps {
  proved require 0 <= pass < @settings.passes

  claim result.is_sound() and @area().are_taps(pass, y, result)

  (step, input) = (1 << pass, @lights[pass])
  prove step == step_of(pass)
  sources = [
    @source(input, y - 2 * step),
    @source(input, y - step),
    @source(input, y),
    @source(input, y + step),
    @source(input, y + 2 * step),
  ]

  Taps { sources, details: @details.at(y), stride: @stride, step, known_faces: @faces.known }
}

// Only the pixels whose light can still reach a painted one that's noisy, or touches noise, are
// smoothed. The others keep whatever light the row had, which does no harm, as it's always finite.
fn Strip.smooth_row(self, pass: Int, y: Size, edit row: LightRow) {
  proved require 0 <= pass < @settings.passes

  claim @area().is_light_row(pass + 1, y, row)

  needed = reach(@settings.passes) - reach(pass + 1) + 1
  start = max(@left - needed, @read_left) - @read_left
  end = min(@right + needed, @read_right) - @read_left

  row.prepare(@stride)
  taps = @taps(pass, y)
  var done: Size = 0
  while @distances.next_needed(y, needed, done) is some((from, to)) {
    invariant row.fits(@stride)
    invariant every place in start + run_size..min(done, end) + run_size {
      if @distances.is_needed(place - run_size, y, needed) {
        taps.is_smoothed(place, row.light(place))
      }
    }

    taps.smooth(max(from, start) + run_size, min(to, end) + run_size, edit row)
    done = to
  }

  prove every place in 0..@stride { @area().is_light(pass + 1, y, place, row.light(place)) } by {
    x = @area().column(place)
    if @area().matters(pass + 1, x, y) {
      reach_grows(pass, @settings.passes)
      nothing_near_is_skipped(@distances, @frame, @read_left, @read_right, x, y, needed)
      smoothing_gives_the_model(@area(), pass, y, taps, place, row.light(place))
    }
  }
}

// Orders a batch so that rows which are `step` apart come together. They read four of the same five
// rows, and a core is given rows that come together.
fn sharing_order(count: Size, step: Size) -> List<Size> {
  claim every offset in 0..count { step == 0 or result.has(offset) }

  var order = List<Size>()
  for first in 0..min(step, count) {
    for i in 0..(count - first).ceil_div(step) {
      invariant every earlier in 0..count {
        if earlier % step < first or (earlier % step == first and earlier / step < i) {
          order.has(earlier)
        }
      }

      order.push(first + i * step)
    }
  }

  order
}

// Drops the rows that aren't needed once those above `painted` have been painted.
pub fn Strip.drop_above(edit self, painted: Size) {
  claim identical(@area(), (old self).area())

  passes = @settings.passes
  @lights[passes].drop_above(painted - 1, edit @spare_lights)
  @details.drop_above(painted, edit @spare_details)
  @guides.drop_above(painted - (1 << passes), edit @spare_guides)
}

pub fn Strip.paint_row(self, y: Size, edit painted: PaintedRow) {
  proved require y < @frame.height

  claim @is_painted(y, painted)

  lights = @lights[@settings.passes]
  around = Surroundings {
    frame: @frame,
    y,
    left: @left,
    first: run_size + @left - @read_left,
    stride: @stride,
    above: @source(lights, y - 1),
    row: @source(lights, y),
    below: @source(lights, y + 1),
    details: @details.at(y),
    settings: @settings,
  }

  proof {
    surroundings_have_light(@area(), around, around.above, -1)
    surroundings_have_light(@area(), around, around.row, 0)
    surroundings_have_light(@area(), around, around.below, 1)
    prove @area().is_detail_row(y, around.details)
  }

  painting.paint(around, @right - @left, edit painted)
}
