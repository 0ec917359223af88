// Takes an upright strip of the picture through every stage, from the top down.
//
// Each stage does a batch of rows at a time, and stays just far enough behind the one before it. So
// only a couple of hundred rows are alive at once, and they're still cached when they're next read.
//
// Strips share nothing, so a core seldom has to wait for another. The loops over a batch are
// parallel too, but only a core that has no strip of its own joins them.
//
// If there are several layers, one core takes the same strip of each, a batch at a time. So a row's
// layers are added up and measured together, and none has to be stored whole.

part proofs/strip

import parallel
import ../denoise { Settings }
import ../frame { Frame }
import ../layers { are_whole, fit }
import ../model/layers as model { Image, Layered, Span }
import ../model/picture { guide_at, is_light, step_of }
import ../model/pixels { Guide, input, input_at }
import ../model/steps { Detail, sample }
import ../plain/lighting { Light }
import ../plain/wavelet { Passes }
import ../tiles { Tile }
import ./distances { Distances, is_near_noise, nothing_near_is_skipped }
import ./faces { Faces, is_extended, is_numbered, stays_numbered }
import ./layout { Layout, cell }
import ./measuring { Columns, Tally, all_tiles }
import ./mixing { Line }
import ./painting { PaintedRow }
import ./reading { line_of, read_row }
import ./rows { DetailRow, GuideRow, LightRow, Source, Stride, stride_for }
import ./runs { run_size }
import ./smoothing { Taps }
import ./surroundings { Surroundings }
import ./taming { is_tamed, tame_row }
import ./window { Window, reuse }

// How the work is divided, which doesn't change any answer.
pub data Division { strips: Size, batch_rows: Size } where strips > 0, batch_rows > 0

// Strips come in fours, which suits most processors, and a limit on their width bounds the memory
// that a core needs. But each also has to smooth its margins, so it's kept wider than those are.
pub fn Division.new(width: Size, settings: Settings) -> Division {
  most = min(width / (2 * margin(settings.passes)), width.ceil_div(settings.tile_size))
  strips = max(min(width.ceil_div(1024).round_up(4), most), 1)

  // Cores that have to share a strip need batches that are worth sharing.
  Division { strips, batch_rows: if strips >= 4 { 8 } else { max(8192 / (width + run_size), 32) } }
}

// Cleans layers that have some pixels, and returns all of each one's tiles, row by row. `cleaned`
// is either empty, or gets the cleaned layers.
pub fn clean_strips(
  layers: [Frame],
  edit output: [F32],
  edit cleaned: [F32],
  settings: Settings,
  division: Division,
) -> List<List<Tile>> {
  spec call = Layered { layers, settings }

  proved require fit(layers, output.size, cleaned.size)

  claim call.are_outputs(output, cleaned)
  claim result.size == layers.size
  claim every layer, tiles in result { call.job(layer).are_all_tiles(tiles) }

  (width, height) = (layers[0].width, layers[0].height)
  layout = Layout(width, height, settings.tile_size, division.strips)
  layer_layout = layout.with_height(if cleaned.is_empty() { 0 } else { layers.size * height })
  plan = Plan { layers, settings, batch_rows: division.batch_rows, layout, layer_layout }

  var overflows = List.filled(layout.strips(), List<F32>())
  var layer_overflows = List.filled(layout.strips(), List<F32>())
  var tallies = List.filled(layout.strips(), List<Tally>())
  plan.put_strips(edit output, edit overflows, edit cleaned, edit layer_overflows, edit tallies)
  spec scrambled = output
  spec scrambled_layers = cleaned
  layout.unscramble(overflows, edit output)
  layer_layout.unscramble(layer_overflows, edit cleaned)
  proof strips_make_the_image(call, call.picture(), layout, overflows, scrambled, output)
  prove every layer in 0..plan.kept() { call.has_image(call.cleaned(layer), cleaned) } by {
    image = call.cleaned(layer)
    strips_make_the_image(call, image, layer_layout, layer_overflows, scrambled_layers, cleaned)
  }

  var measured = List<List<Tile>>()
  for layer in 0..layers.size {
    rows = height.ceil_div(settings.tile_size)
    measured.push(all_tiles(tallies, layer, rows, proof_only(call.job(layer))))
  }

  measured
}

// What all of a call's strips go by.
type Plan {
  layers: [Frame],
  settings: Settings,
  batch_rows: Size,
  layout: Layout,
  // The cleaned layers are laid out as one tall picture, which has no rows if they aren't wanted.
  layer_layout: Layout,
}

fn Plan.put_strips(
  self,
  edit output: [F32],
  edit overflows: [List<F32>],
  edit cleaned: [F32],
  edit layer_overflows: [List<F32>],
  edit tallies: [List<Tally>],
) {
  proved require @is_sound(), overflows.size == @layout.strips()
  proved require layer_overflows.size == @layout.strips(), tallies.size == @layout.strips()

  claim every strip, found in tallies { @are_tallies(found, strip, @layout.height) }
  claim every strip, overflow in overflows {
    @has_picture(@layout.band(output, strip), overflow, strip, @layout.height)
  }

  claim every strip, overflow in layer_overflows {
    @has_layers(@layer_layout.band(cleaned, strip), overflow, strip, @layout.height)
  }

  (band_size, layer_band_size) = (@layout.band_size(), @layer_layout.band_size())
  parallel.each_index(@layout.strips(), i => {
    invariant every done in 0..i { @are_tallies(tallies[done], done, @layout.height) }
    invariant every done in 0..i {
      @has_picture(@layout.band(output, done), overflows[done], done, @layout.height)
    }

    invariant every done in 0..i {
      @has_layers(@layer_layout.band(cleaned, done), layer_overflows[done], done, @layout.height)
    }

    spec earlier = output
    spec earlier_layers = cleaned
    overflows[i] = @layout.new_overflow(i)
    layer_overflows[i] = @layer_layout.new_overflow(i)
    tallies[i] = @put_strip(
      i,
      edit output.chunk(i, band_size),
      edit overflows[i],
      edit cleaned.chunk(i, layer_band_size),
      edit layer_overflows[i],
    )
    prove every done in 0..i {
      identical(@layout.band(output, done), @layout.band(earlier, done))
    } by {
      prove (done + 1) * band_size <= i * band_size
    }

    prove every done in 0..i {
      identical(@layer_layout.band(cleaned, done), @layer_layout.band(earlier_layers, done))
    } by {
      prove (done + 1) * layer_band_size <= i * layer_band_size
    }
  })
}

// Puts each row where the layouts say, and returns each layer's tally.
fn Plan.put_strip(
  self,
  i: Int,
  edit band: [F32],
  edit overflow: [F32],
  edit layer_band: [F32],
  edit layer_overflow: [F32],
) -> List<Tally> {
  proved require @is_sound(), 0 <= i < @layout.strips()
  proved require @layout.is_overflow(overflow, i), @layer_layout.is_overflow(layer_overflow, i)

  claim @has_picture(band, overflow, i, @layout.height)
  claim @has_layers(layer_band, layer_overflow, i, @layout.height)
  claim @are_tallies(result, i, @layout.height)

  (left, right) = (@layout.left(i), @layout.right(i))
  var strips = @layers.map(frame => Strip(frame, @settings, @batch_rows, left, right))
  var lines = List.filled(min(@batch_rows, @layout.height), Line {})
  var tallies = @new_tallies(i), top: Size = 0
  while top < @layout.height {
    invariant top <= @layout.height and @are_strips(strips, i) and @are_tallies(tallies, i, top)
    invariant @has_picture(band, overflow, i, top)
      and @has_layers(layer_band, layer_overflow, i, top)

    bottom = @paint(edit strips, top, edit lines, proof_only(i))
    for y in top..bottom {
      invariant @has_picture(band, overflow, i, y) and @has_layers(layer_band, layer_overflow, i, y)
      invariant @are_tallies(tallies, i, y)

      @put_picture(i, y, lines[y - top], edit band, edit overflow)
      @put_layers(i, y, lines[y - top], edit layer_band, edit layer_overflow)
      @add_to_tallies(y, lines[y - top], edit tallies, proof_only(i))
    }

    top = bottom
  }

  tallies
}

fn Plan.put_picture(self, i: Int, y: Size, line: Line, edit band: [F32], edit overflow: [F32]) {
  proved require @is_sound(), 0 <= i < @layout.strips(), y < @layout.height, @is_line(line, i, y)
  proved require @has_picture(band, overflow, i, y)

  claim @has_picture(band, overflow, i, y + 1)

  size = 3 * (@layout.right(i) - @layout.left(i))
  @layout.put(y, line.colors()[..size], edit band, edit overflow)
}

fn Plan.put_layers(self, i: Int, y: Size, line: Line, edit band: [F32], edit overflow: [F32]) {
  proved require @is_sound(), 0 <= i < @layout.strips(), y < @layout.height, @is_line(line, i, y)
  proved require @has_layers(band, overflow, i, y)

  claim @has_layers(band, overflow, i, y + 1)

  if @layer_layout.height == 0 { return }

  size = 3 * (@layout.right(i) - @layout.left(i))
  for layer, row in line.rows {
    invariant every other in 0..@layers.size {
      @has_layer(other, band, overflow, i, if other < layer { y + 1 } else { y })
    }

    @layer_layout.put(layer * @layout.height + y, row.colors[..size], edit band, edit overflow)
  }
}

fn Plan.add_to_tallies(self, y: Size, line: Line, edit tallies: [Tally], i: ProofOnly<Int>) {
  proved require @is_sound(), 0 <= i < @layout.strips(), y < @layout.height, @is_line(line, i, y)
  proved require @are_tallies(tallies, i, y)

  claim @are_tallies(tallies, i, y + 1)

  for layer, row in line.rows {
    invariant every other, tally in tallies {
      @is_tally(tally, other, i, if other < layer { y + 1 } else { y })
    }

    tallies[layer].add(y, line.weights[layer], row.flaws)
  }
}

fn Plan.new_tallies(self, i: Int) -> List<Tally> {
  proved require @is_sound(), 0 <= i < @layout.strips()

  claim @are_tallies(result, i, 0)

  var tallies = List<Tally>()
  for layer in 0..@layers.size {
    columns = Columns {
      left: @layout.left(i),
      width: @layout.right(i) - @layout.left(i),
      height: @layout.height,
      tile_size: @settings.tile_size,
      job: proof_only(@call().job(layer)),
    }

    proof measuring.whole_tiles_are_sound(columns)
    tallies.push(Tally(columns))
  }

  tallies
}

// Takes each layer's strip on by a batch. Paints the rows that are then ready, from `top` on, into
// the first of `lines`, and returns the row after them.
fn Plan.paint(
  self,
  edit strips: [Strip],
  top: Size,
  edit lines: [Line],
  i: ProofOnly<Int>,
) -> Size {
  proved require @is_sound(),
    0 <= i < @layout.strips(),
    @are_strips(strips, i),
    top < @layout.height

  claim @are_strips(strips, i) and top <= result <= @layout.height
  claim every y in top..result { y - top < lines.size and @is_line(lines[y - top], i, y) }

  for edit strip in strips { strip.advance() }

  // The strips are the same size, so they keep in step.
  count = strips[0].batch_size(top, strips[0].lights[@settings.passes], 1)
  @paint_lines(strips, top, count, edit lines, i)
  for edit strip in strips { strip.drop_above(top + count) }
  top + count
}

// This is apart from `paint`, since the prover gets stuck on a parallel loop that reads strips
// which its own function edits.
fn Plan.paint_lines(
  self,
  strips: [Strip],
  top: Size,
  count: Size,
  edit lines: [Line],
  i: ProofOnly<Int>,
) {
  proved require @is_sound(), 0 <= i < @layout.strips(), @are_strips(strips, i)
  proved require top + count <= @layout.height

  claim every row in 0..count { row < lines.size and @is_line(lines[row], i, top + row) }

  parallel.each_index(count, row => @paint_line(strips, top + row, edit lines[row], i))
}

fn Plan.paint_line(self, strips: [Strip], y: Size, edit line: Line, i: ProofOnly<Int>) {
  proved require @is_sound(), 0 <= i < @layout.strips(), @are_strips(strips, i), y < @layout.height

  claim @is_line(line, i, y)

  line.prepare(strips.size)
  for layer, strip in strips { strip.paint_row(y, edit line.rows[layer]) }
  line.mix(@settings.dark_level, proof_only(@span(i, y)))
}

// How far light can travel in this many passes.
fn reach(passes: Int) -> Size {
  claim if 0 <= passes <= 16 { result == reach_of(passes) }

  (2 << passes) - 2
}

// How far a pixel can be from those that it depends on. Taming a firefly and filling in an invalid
// pixel each look one pixel further than the passes.
fn margin(passes: Passes) -> Size { reach(passes) + 2 }

type Strip {
  frame: Frame,
  settings: Settings,
  batch_rows: Size,
  // The columns that are painted.
  left: Size,
  right: Size,
  // The columns that are read, which include a margin on each side.
  read_left: Size,
  read_right: Size,
  stride: Stride,
  distances: Distances,
  faces: Faces = Faces(),
  guides: Window<GuideRow> = Window(),
  details: Window<DetailRow> = Window(),
  untamed: Window<LightRow> = Window(),
  // The light after each number of passes, from 0 up.
  lights: List<Window<LightRow>>,
  spare_guides: List<GuideRow> = [],
  spare_details: List<DetailRow> = [],
  spare_lights: List<LightRow> = [],
  outside: Outside,
}
  claim @area().is_sound() and is_blank(@outside, @stride)
  // Each row that's kept agrees with the model.
  claim @area().has_guides(@faces.known, @guides)
  claim @area().has_untamed(@untamed)
  claim @area().has_details(@details)
  claim every passes, window in @lights { @area().has_lights(passes, window) }
  claim @distances.is_for(@frame, @read_left, @read_right)
  // Rows that are made together are added together.
  claim @lights.size > 0
    and @lights[0].start + @lights[0].rows.size == @details.start + @details.rows.size
  claim @untamed.start + @untamed.rows.size == @guides.start + @guides.rows.size

// What's read in place of a row that's above or below the picture.
type Outside { guides: GuideRow = GuideRow(), lights: LightRow = LightRow() }

fn Strip.new(frame: Frame, settings: Settings, batch_rows: Size, left: Size, right: Size) -> Strip {
  proved require frame.is_whole(), left < right <= frame.width

  read_left = max(left - margin(settings.passes), 0)
  read_right = min(right + margin(settings.passes), frame.width)
  stride = stride_for(read_right - read_left)

  var outside = Outside {}
  outside.guides.prepare(stride)
  outside.lights.prepare(stride)
  lights = List.filled(settings.passes + 1, Window<LightRow>())
  distances = Distances(frame, read_left, read_right)
  Strip {
    frame,
    settings,
    batch_rows,
    left,
    right,
    read_left,
    read_right,
    stride,
    distances,
    lights,
    outside,
  }
}

// Does a batch of each stage that comes before painting.
fn Strip.advance(edit self) {
  claim identical(@area(), (old self).area())

  @read()
  @tame()
  for pass in 0..@settings.passes { @smooth(pass) }
}

// The size of a stage's next batch, if it has done `done` rows, and each needs the `below` rows
// that follow it in `input`.
fn Strip.batch_size(self, done: Size, input: Window<LightRow>, below: Size) -> Size {
  claim result == 0 or done + result <= @frame.height

  ready = if input.end() >= @frame.height { @frame.height } else { input.end() - below }
  (ready - done).clamp(0, @batch_rows)
}

fn Strip.source(self, lights: Window<LightRow>, y: Int) -> Source {
  claim @area().is_guide_row(y, result.guides) and is_numbered(@faces.known, result.guides, @stride)
  claim if 0 <= y < @frame.height {
    identical(some(result.lights), lights.rows.items().get(y - lights.start))
  } else {
    result.lights.fits(@stride)
  }

  if 0 <= y < @frame.height {
    Source { guides: @guides.at(y), lights: lights.at(y) }
  } else {
    Source { guides: @outside.guides, lights: @outside.lights }
  }
}

fn Strip.read(edit self) {
  top = @guides.end()
  count = min(@frame.height - top, @batch_rows)
  var guides = reuse(edit @spare_guides, count, GuideRow())
  var lights = reuse(edit @spare_lights, count, LightRow())
  spec area = @area()
  parallel.each_index(count, i => {
    invariant every done in 0..i { area.is_guide_row(top + done, guides[done]) }
    invariant every done in 0..i { area.is_untamed_row(top + done, lights[done]) }

    @read_row(top + i, edit guides[i], edit lights[i])
  })

  for i in 0..count { @faces.number(@stride, edit guides[i]) }

  @guides.append(guides)
  @untamed.append(lights)
}

fn Strip.read_row(self, y: Size, edit guides: GuideRow, edit lights: LightRow) {
  proved require y < @frame.height

  claim @area().is_guide_row(y, guides) and @area().is_untamed_row(y, lights)

  line = line_of(@frame, @read_left, y, @read_right - @read_left)
  read_row(line, @settings.ceiling, @stride, edit guides, edit lights)
}

fn Strip.tame(edit self) {
  top = @details.end()
  count = @batch_size(top, @untamed, 1)
  var details = reuse(edit @spare_details, count, DetailRow {})
  var lights = reuse(edit @spare_lights, count, LightRow())
  spec area = @area()
  parallel.each_index(count, i => {
    invariant every done in 0..i { area.is_detail_row(top + done, details[done]) }
    invariant every done in 0..i { area.is_light_row(0, top + done, lights[done]) }

    @tame_row(top + i, edit details[i], edit lights[i])
  })

  @details.append(details)
  @lights[0].append(lights)
  @untamed.drop_above(top + count - 1, edit @spare_lights)
}

fn Strip.tame_row(self, y: Size, edit details: DetailRow, edit lights: LightRow) {
  claim @area().is_detail_row(y, details) and @area().is_light_row(0, y, lights)

  details.prepare(@stride)
  lights.prepare(@stride)
  (above, row, below) = (@source(@untamed, y - 1), @source(@untamed, y), @source(@untamed, y + 1))
  tame_row(above, row, below, @stride, edit details, edit lights)

  prove @area().is_untamed(y - 1, above)
    and @area().is_untamed(y, row)
    and @area().is_untamed(y + 1, below)
  prove every place in 0..@stride {
    @area().is_tamed(y, place, details.detail(place), lights.light(place))
  } by {
    taming_gives_the_model(
      @area(),
      y,
      above,
      row,
      below,
      place,
      details.detail(place),
      lights.light(place),
    )
  }
}

fn Strip.smooth(edit self, pass: Int) {
  proved require 0 <= pass < @settings.passes

  step = 1 << pass
  top = @lights[pass + 1].end()
  count = @batch_size(top, @lights[pass], 2 * step)
  order = sharing_order(count, step)
  var rows = reuse(edit @spare_lights, count, LightRow())
  spec area = @area()
  parallel.each_index(count, i => {
    invariant every done in 0..i {
      done < order.size and area.is_light_row(pass + 1, top + order[done], rows[done])
    }

    @smooth_row(pass, top + order[i], edit rows[i])
  })

  var sorted = List.filled(count, LightRow())
  for i, offset in order {
    invariant every done in 0..i {
      order[done] < count and area.is_light_row(pass + 1, top + order[done], sorted[order[done]])
    }

    swap(edit sorted[offset], edit rows[i])
  }

  prove every offset, row in sorted { area.is_light_row(pass + 1, top + offset, row) } by {
    prove order.has(offset)
  }

  @lights[pass + 1].append(sorted)
  drop_to = if top + count == @frame.height { @frame.height } else { top + count - 2 * step }
  @lights[pass].drop_above(drop_to, edit @spare_lights)
}

fn Strip.taps(self, pass: Int, y: Size) -> Taps {
  proved require 0 <= pass < @settings.passes

  claim result.is_sound() and @area().are_taps(pass, y, result)

  (step, input) = (1 << pass, @lights[pass])
  prove step == step_of(pass)
  sources = [
    @source(input, y - 2 * step),
    @source(input, y - step),
    @source(input, y),
    @source(input, y + step),
    @source(input, y + 2 * step),
  ]

  Taps { sources, details: @details.at(y), stride: @stride, step, known_faces: @faces.known }
}

// Only the pixels whose light can still reach a painted one that's noisy, or touches noise, are
// smoothed. The others keep whatever light the row had, which does no harm, as it's always finite.
fn Strip.smooth_row(self, pass: Int, y: Size, edit row: LightRow) {
  proved require 0 <= pass < @settings.passes

  claim @area().is_light_row(pass + 1, y, row)

  needed = reach(@settings.passes) - reach(pass + 1) + 1
  start = max(@left - needed, @read_left) - @read_left
  end = min(@right + needed, @read_right) - @read_left

  row.prepare(@stride)
  taps = @taps(pass, y)
  var done: Size = 0
  while @distances.next_needed(y, needed, done) is some((from, to)) {
    invariant row.fits(@stride)
    invariant every place in start + run_size..min(done, end) + run_size {
      if @distances.is_needed(place - run_size, y, needed) {
        taps.is_smoothed(place, row.light(place))
      }
    }

    taps.smooth(max(from, start) + run_size, min(to, end) + run_size, edit row)
    done = to
  }

  prove every place in 0..@stride { @area().is_light(pass + 1, y, place, row.light(place)) } by {
    x = @area().column(place)
    if @area().matters(pass + 1, x, y) {
      reach_grows(pass, @settings.passes)
      nothing_near_is_skipped(@distances, @frame, @read_left, @read_right, x, y, needed)
      smoothing_gives_the_model(@area(), pass, y, taps, place, row.light(place))
    }
  }
}

// Orders a batch so that rows which are `step` apart come together. They read four of the same five
// rows, and a core is given rows that come together.
fn sharing_order(count: Size, step: Size) -> List<Size> {
  claim every offset in 0..count { step == 0 or result.has(offset) }

  var order = List<Size>()
  for first in 0..min(step, count) {
    for i in 0..(count - first).ceil_div(step) {
      invariant every earlier in 0..count {
        if earlier % step < first or (earlier % step == first and earlier / step < i) {
          order.has(earlier)
        }
      }

      order.push(first + i * step)
    }
  }

  order
}

// Drops the rows that aren't needed once those above `painted` have been painted.
fn Strip.drop_above(edit self, painted: Size) {
  claim identical(@area(), (old self).area())

  passes = @settings.passes
  @lights[passes].drop_above(painted - 1, edit @spare_lights)
  @details.drop_above(painted, edit @spare_details)
  @guides.drop_above(painted - (1 << passes), edit @spare_guides)
}

fn Strip.paint_row(self, y: Size, edit painted: PaintedRow) {
  proved require y < @frame.height

  claim @is_painted(y, painted)

  lights = @lights[@settings.passes]
  around = Surroundings {
    frame: @frame,
    y,
    left: @left,
    first: run_size + @left - @read_left,
    stride: @stride,
    above: @source(lights, y - 1),
    row: @source(lights, y),
    below: @source(lights, y + 1),
    details: @details.at(y),
    settings: @settings,
  }

  proof {
    surroundings_have_light(@area(), around, around.above, -1)
    surroundings_have_light(@area(), around, around.row, 0)
    surroundings_have_light(@area(), around, around.below, 1)
    prove @area().is_detail_row(y, around.details)
  }

  painting.paint(around, @right - @left, edit painted)
}
