// Shares out a call among the cores, and gathers its outputs. The library's work starts here.
//
// The picture is divided into upright strips, and strip.stet takes each through the stages. Strips
// share nothing, so a core seldom has to wait for another.
//
// If there are several layers, one core takes the same strip of each, a batch of rows at a time. So
// a row's layers are added up and measured together, and none has to be stored whole.

part proofs/plan

import parallel
import ../denoise { Settings }
import ../frame { Frame }
import ../layers { are_whole, fit }
import ../model/layers as model { Image, Layered, Span }
import ../tiles { Tile }
import ./layout { Layout }
import ./measuring { Columns, Tally, all_tiles }
import ./mixing { Line }
import ./runs { run_size }
import ./strip { Strip, margin }

// How the work is divided, which doesn't change any answer.
pub data Division { strips: Size, batch_rows: Size } where strips > 0, batch_rows > 0

// Strips come in fours, which suits most processors, and a limit on their width bounds the memory
// that a core needs. But each also has to smooth its margins, so it's kept wider than those are.
pub fn Division.new(width: Size, settings: Settings) -> Division {
  most = min(width / (2 * margin(settings.passes)), width.ceil_div(settings.tile_size))
  strips = max(min(width.ceil_div(1024).round_up(4), most), 1)

  // Cores that have to share a strip need batches that are worth sharing.
  Division { strips, batch_rows: if strips >= 4 { 8 } else { max(8192 / (width + run_size), 32) } }
}

// Cleans layers that have some pixels, and returns all of each one's tiles, row by row. `cleaned`
// is either empty, or gets the cleaned layers.
pub fn clean_strips(
  layers: [Frame],
  edit output: [F32],
  edit cleaned: [F32],
  settings: Settings,
  division: Division,
) -> List<List<Tile>> {
  spec call = Layered { layers, settings }

  proved require fit(layers, output.size, cleaned.size)

  claim call.are_outputs(output, cleaned)
  claim result.size == layers.size
  claim every layer, tiles in result { call.job(layer).are_all_tiles(tiles) }

  (width, height) = (layers[0].width, layers[0].height)
  layout = Layout(width, height, settings.tile_size, division.strips)
  layer_layout = layout.with_height(if cleaned.is_empty() { 0 } else { layers.size * height })
  plan = Plan { layers, settings, batch_rows: division.batch_rows, layout, layer_layout }

  var overflows = List.filled(layout.strips(), List<F32>())
  var layer_overflows = List.filled(layout.strips(), List<F32>())
  var tallies = List.filled(layout.strips(), List<Tally>())
  plan.put_strips(edit output, edit overflows, edit cleaned, edit layer_overflows, edit tallies)
  spec scrambled = output
  spec scrambled_layers = cleaned
  layout.unscramble(overflows, edit output)
  layer_layout.unscramble(layer_overflows, edit cleaned)
  proof strips_make_the_image(call, call.picture(), layout, overflows, scrambled, output)
  prove every layer in 0..plan.written_layers() {
    call.has_image(call.cleaned(layer), cleaned)
  } by {
    image = call.cleaned(layer)
    strips_make_the_image(call, image, layer_layout, layer_overflows, scrambled_layers, cleaned)
  }

  var measured = List<List<Tile>>()
  for layer in 0..layers.size {
    rows = height.ceil_div(settings.tile_size)
    measured.push(all_tiles(tallies, layer, rows, proof_only(call.job(layer))))
  }

  measured
}

// What all of a call's strips go by.
type Plan {
  layers: [Frame],
  settings: Settings,
  batch_rows: Size,
  layout: Layout,
  // The cleaned layers are laid out as one tall picture, which has no rows if they aren't wanted.
  layer_layout: Layout,
}

fn Plan.put_strips(
  self,
  edit output: [F32],
  edit overflows: [List<F32>],
  edit cleaned: [F32],
  edit layer_overflows: [List<F32>],
  edit tallies: [List<Tally>],
) {
  proved require @is_sound(), overflows.size == @layout.strips()
  proved require layer_overflows.size == @layout.strips(), tallies.size == @layout.strips()

  claim every strip, found in tallies { @are_tallies(found, strip, @layout.height) }
  claim every strip, overflow in overflows {
    @has_picture(@layout.band(output, strip), overflow, strip, @layout.height)
  }

  claim every strip, overflow in layer_overflows {
    @has_layers(@layer_layout.band(cleaned, strip), overflow, strip, @layout.height)
  }

  (band_size, layer_band_size) = (@layout.band_size(), @layer_layout.band_size())
  parallel.each_index(@layout.strips(), i => {
    invariant every done in 0..i { @are_tallies(tallies[done], done, @layout.height) }
    invariant every done in 0..i {
      @has_picture(@layout.band(output, done), overflows[done], done, @layout.height)
    }

    invariant every done in 0..i {
      @has_layers(@layer_layout.band(cleaned, done), layer_overflows[done], done, @layout.height)
    }

    spec earlier = output
    spec earlier_layers = cleaned
    overflows[i] = @layout.new_overflow(i)
    layer_overflows[i] = @layer_layout.new_overflow(i)
    tallies[i] = @put_strip(
      i,
      edit output.chunk(i, band_size),
      edit overflows[i],
      edit cleaned.chunk(i, layer_band_size),
      edit layer_overflows[i],
    )
    prove every done in 0..i {
      identical(@layout.band(output, done), @layout.band(earlier, done))
    } by {
      prove (done + 1) * band_size <= i * band_size
    }

    prove every done in 0..i {
      identical(@layer_layout.band(cleaned, done), @layer_layout.band(earlier_layers, done))
    } by {
      prove (done + 1) * layer_band_size <= i * layer_band_size
    }
  })
}

// Puts each row where the layouts say, and returns each layer's tally.
fn Plan.put_strip(
  self,
  i: Int,
  edit band: [F32],
  edit overflow: [F32],
  edit layer_band: [F32],
  edit layer_overflow: [F32],
) -> List<Tally> {
  proved require @is_sound(), 0 <= i < @layout.strips()
  proved require @layout.is_overflow(overflow, i), @layer_layout.is_overflow(layer_overflow, i)

  claim @has_picture(band, overflow, i, @layout.height)
  claim @has_layers(layer_band, layer_overflow, i, @layout.height)
  claim @are_tallies(result, i, @layout.height)

  (left, right) = (@layout.left(i), @layout.right(i))
  var strips = @layers.map(frame => Strip(frame, @settings, @batch_rows, left, right))
  var lines = List.filled(min(@batch_rows, @layout.height), Line {})
  var tallies = @new_tallies(i), top: Size = 0
  while top < @layout.height {
    invariant top <= @layout.height and @are_strips(strips, i) and @are_tallies(tallies, i, top)
    invariant @has_picture(band, overflow, i, top)
      and @has_layers(layer_band, layer_overflow, i, top)

    bottom = @paint(edit strips, top, edit lines, proof_only(i))
    for y in top..bottom {
      invariant @has_picture(band, overflow, i, y) and @has_layers(layer_band, layer_overflow, i, y)
      invariant @are_tallies(tallies, i, y)

      @put_picture(i, y, lines[y - top], edit band, edit overflow)
      @put_layers(i, y, lines[y - top], edit layer_band, edit layer_overflow)
      @add_to_tallies(y, lines[y - top], edit tallies, proof_only(i))
    }

    top = bottom
  }

  tallies
}

fn Plan.put_picture(self, i: Int, y: Size, line: Line, edit band: [F32], edit overflow: [F32]) {
  proved require @is_sound(), 0 <= i < @layout.strips(), y < @layout.height, @is_line(line, i, y)
  proved require @has_picture(band, overflow, i, y)

  claim @has_picture(band, overflow, i, y + 1)

  size = 3 * (@layout.right(i) - @layout.left(i))
  @layout.put(y, line.colors()[..size], edit band, edit overflow)
}

fn Plan.put_layers(self, i: Int, y: Size, line: Line, edit band: [F32], edit overflow: [F32]) {
  proved require @is_sound(), 0 <= i < @layout.strips(), y < @layout.height, @is_line(line, i, y)
  proved require @has_layers(band, overflow, i, y)

  claim @has_layers(band, overflow, i, y + 1)

  if @layer_layout.height == 0 { return }

  size = 3 * (@layout.right(i) - @layout.left(i))
  for layer, row in line.rows {
    invariant every other in 0..@layers.size {
      @has_layer(other, band, overflow, i, if other < layer { y + 1 } else { y })
    }

    @layer_layout.put(layer * @layout.height + y, row.colors[..size], edit band, edit overflow)
  }
}

fn Plan.add_to_tallies(self, y: Size, line: Line, edit tallies: [Tally], i: ProofOnly<Int>) {
  proved require @is_sound(), 0 <= i < @layout.strips(), y < @layout.height, @is_line(line, i, y)
  proved require @are_tallies(tallies, i, y)

  claim @are_tallies(tallies, i, y + 1)

  for layer, row in line.rows {
    invariant every other, tally in tallies {
      @is_tally(tally, other, i, if other < layer { y + 1 } else { y })
    }

    tallies[layer].add(y, line.weights[layer], row.flaws)
  }
}

fn Plan.new_tallies(self, i: Int) -> List<Tally> {
  proved require @is_sound(), 0 <= i < @layout.strips()

  claim @are_tallies(result, i, 0)

  var tallies = List<Tally>()
  for layer in 0..@layers.size {
    columns = Columns {
      left: @layout.left(i),
      width: @layout.right(i) - @layout.left(i),
      height: @layout.height,
      tile_size: @settings.tile_size,
      job: proof_only(@call().job(layer)),
    }

    proof measuring.whole_tiles_are_sound(columns)
    tallies.push(Tally(columns))
  }

  tallies
}

// Takes each layer's strip on by a batch. Paints the rows that are then ready, from `top` on, into
// the first of `lines`, and returns the row after them.
fn Plan.paint(
  self,
  edit strips: [Strip],
  top: Size,
  edit lines: [Line],
  i: ProofOnly<Int>,
) -> Size {
  proved require @is_sound(),
    0 <= i < @layout.strips(),
    @are_strips(strips, i),
    top < @layout.height

  claim @are_strips(strips, i) and top <= result <= @layout.height
  claim every y in top..result { y - top < lines.size and @is_line(lines[y - top], i, y) }

  for edit strip in strips { strip.advance() }

  // The strips are the same size, so they keep in step.
  count = strips[0].ready_rows(top)
  @paint_lines(strips, top, count, edit lines, i)
  for edit strip in strips { strip.drop_above(top + count) }
  top + count
}

// This is apart from `paint`, since the prover gets stuck on a parallel loop that reads strips
// which its own function edits.
fn Plan.paint_lines(
  self,
  strips: [Strip],
  top: Size,
  count: Size,
  edit lines: [Line],
  i: ProofOnly<Int>,
) {
  proved require @is_sound(), 0 <= i < @layout.strips(), @are_strips(strips, i)
  proved require top + count <= @layout.height

  claim every row in 0..count { row < lines.size and @is_line(lines[row], i, top + row) }

  parallel.each_index(count, row => @paint_line(strips, top + row, edit lines[row], i))
}

fn Plan.paint_line(self, strips: [Strip], y: Size, edit line: Line, i: ProofOnly<Int>) {
  proved require @is_sound(), 0 <= i < @layout.strips(), @are_strips(strips, i), y < @layout.height

  claim @is_line(line, i, y)

  line.prepare(strips.size)
  for layer, strip in strips { strip.paint_row(y, edit line.rows[layer]) }
  line.mix(@settings.dark_level, proof_only(@span(i, y)))
}
