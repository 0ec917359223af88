// Takes an upright strip of the picture through every stage, from the top down.
//
// Each stage does a batch of rows at a time, on all cores, and stays just far enough behind the one
// before it. So only a couple of hundred rows are alive at once, and they're still cached when the
// next stage reads them.

import parallel
import ../denoise { Settings }
import ../frame { Frame }
import ./measuring { Tally }
import ./painting { NoiseRow, Painter }
import ./reading { read_row }
import ./rows { DetailRow, GuideRow, LightRow, Source, Stride, stride_for }
import ./runs { run_size }
import ./smoothing { Taps }
import ./taming { tame_row }
import ./window { Window, reuse }

// How the work is divided, which doesn't change any answer.
pub data Division { strip_width: Size = 2048, batch_rows: Size = 32 }
  where strip_width > 0, batch_rows > 0

// Cleans a frame that has some pixels, and adds up its tiles' noise.
pub fn clean_strips(
  frame: Frame,
  edit output: [F32],
  edit tally: Tally,
  settings: Settings,
  division: Division,
) {
  // A strip also has to read its margins, so it's kept several times as wide as they are.
  count = frame.width.ceil_div(max(division.strip_width, 4 * reach(settings.passes)))
  width = frame.width.ceil_div(count).round_up(settings.tile_size)
  for left in 0..frame.width by width {
    var strip = Strip(frame, settings, division.batch_rows, left, min(left + width, frame.width))
    while strip.painted < frame.height {
      strip.read()
      strip.tame()
      for pass in 0..settings.passes { strip.smooth(pass) }
      strip.paint(edit output, edit tally)
    }
  }
}

// How far light can travel in this many passes.
fn reach(passes: Int) -> Size { (2 << passes) - 2 }

type Strip {
  frame: Frame,
  settings: Settings,
  batch_rows: Size,
  // The columns that are painted.
  left: Size,
  right: Size,
  // The columns that are read, which include a margin on each side.
  read_left: Size,
  read_right: Size,
  stride: Stride,
  guides: Window<GuideRow> = Window(),
  details: Window<DetailRow> = Window(),
  untamed: Window<LightRow> = Window(),
  // The light after each number of passes, from 0 up.
  lights: List<Window<LightRow>>,
  noise: List<NoiseRow> = [],
  painted: Size = 0,
  spare_guides: List<GuideRow> = [],
  spare_details: List<DetailRow> = [],
  spare_lights: List<LightRow> = [],
  outside: Outside,
}

// What's read in place of a row that's above or below the picture.
type Outside { guides: GuideRow = GuideRow {}, lights: LightRow = LightRow {} }

fn Strip.new(frame: Frame, settings: Settings, batch_rows: Size, left: Size, right: Size) -> Strip {
  // Taming a firefly and filling in an invalid pixel each look one pixel further.
  margin = reach(settings.passes) + 2
  (read_left, read_right) = (max(left - margin, 0), min(right + margin, frame.width))
  stride = stride_for(read_right - read_left)

  var outside = Outside {}
  outside.guides.prepare(stride)
  outside.lights.prepare(stride)
  lights = List.filled(settings.passes + 1, Window<LightRow>())
  Strip { frame, settings, batch_rows, left, right, read_left, read_right, stride, lights, outside }
}

// The size of a stage's next batch, if it has done `done` rows, and each needs the `below` rows
// that follow it in `input`.
fn Strip.batch_size(self, done: Size, input: Window<LightRow>, below: Size) -> Size {
  ready = if input.end() == @frame.height { @frame.height } else { input.end() - below }
  (ready - done).clamp(0, @batch_rows)
}

fn Strip.source(self, lights: Window<LightRow>, y: Int) -> Source {
  if 0 <= y < @frame.height {
    Source { guides: @guides.at(y), lights: lights.at(y) }
  } else {
    Source { guides: @outside.guides, lights: @outside.lights }
  }
}

fn Strip.read(edit self) {
  top = @guides.end()
  count = min(@frame.height - top, @batch_rows)
  var guides = reuse(edit @spare_guides, count, GuideRow {})
  var lights = reuse(edit @spare_lights, count, LightRow {})
  parallel.each_index(count, i => {
    line = @frame.part((top + i) * @frame.width + @read_left, @read_right - @read_left)
    read_row(line, @stride, edit guides[i], edit lights[i])
  })

  @guides.append(guides)
  @untamed.append(lights)
}

fn Strip.tame(edit self) {
  top = @details.end()
  count = @batch_size(top, @untamed, 1)
  var details = reuse(edit @spare_details, count, DetailRow {})
  var lights = reuse(edit @spare_lights, count, LightRow {})
  parallel.each_index(count, i => {
    y = top + i
    details[i].prepare(@stride)
    lights[i].prepare(@stride)
    (above, row, below) = (@source(@untamed, y - 1), @source(@untamed, y), @source(@untamed, y + 1))
    tame_row(above, row, below, @stride, edit details[i], edit lights[i])
  })

  @details.append(details)
  @lights[0].append(lights)
  @untamed.drop_above(top + count - 1, edit @spare_lights)
}

fn Strip.smooth(edit self, pass: Int) {
  step = 1 << pass
  top = @lights[pass + 1].end()
  count = @batch_size(top, @lights[pass], 2 * step)

  // Only as much of the margins is smoothed as the later passes can reach.
  margin = reach(@settings.passes) - reach(pass + 1) + 1
  start = max(@left - margin - @read_left, 0) / run_size * run_size + run_size
  end = min(@right + margin, @read_right) - @read_left + run_size

  order = sharing_order(count, step)
  var rows = reuse(edit @spare_lights, count, LightRow {})
  parallel.each_index(count, i => {
    (y, input) = (top + order[i], @lights[pass])
    sources = [
      @source(input, y - 2 * step),
      @source(input, y - step),
      @source(input, y),
      @source(input, y + step),
      @source(input, y + 2 * step),
    ]

    rows[i].prepare(@stride)
    taps = Taps { sources, details: @details.at(y), stride: @stride, step }
    taps.smooth(start, end, edit rows[i])
  })

  var sorted = List.filled(count, LightRow {})
  for i, offset in order { swap(edit sorted[offset], edit rows[i]) }
  @lights[pass + 1].append(sorted)
  drop_to = if top + count == @frame.height { @frame.height } else { top + count - 2 * step }
  @lights[pass].drop_above(drop_to, edit @spare_lights)
}

// Orders a batch so that rows which are `step` apart come together. They read four of the same five
// rows, and a core is given rows that come together.
fn sharing_order(count: Size, step: Size) -> List<Size> {
  var order = List<Size>()
  for first in 0..min(step, count) {
    for offset in first..count by step { order.push(offset) }
  }

  order
}

fn Strip.paint(edit self, edit output: [F32], edit tally: Tally) {
  (top, passes, row_size) = (@painted, @settings.passes, 3 * @frame.width)
  count = @batch_size(top, @lights[passes], 1)
  var noise = replace(edit @noise, [])
  noise.grow_to(count, NoiseRow {})
  edit batch = output[top * row_size..(top + count) * row_size]
  parallel.each_index(count, i => {
    (y, lights) = (top + i, @lights[passes])
    Painter {
      frame: @frame,
      y,
      left: @left,
      first: run_size + @left - @read_left,
      stride: @stride,
      above: @source(lights, y - 1),
      row: @source(lights, y),
      below: @source(lights, y + 1),
      details: @details.at(y),
      dark_level: @settings.dark_level,
    }.paint(edit batch.chunk(i, row_size)[3 * @left..3 * @right], edit noise[i])
  })

  tally.add(noise[..count], top, @left, @right)
  @noise = noise
  @painted += count

  @lights[passes].drop_above(@painted - 1, edit @spare_lights)
  @details.drop_above(@painted, edit @spare_details)
  @guides.drop_above(@painted - max(1 << passes, 1), edit @spare_guides)
}
