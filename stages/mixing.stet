// Puts the layers' painted rows together into a row of the picture.

import ../model/layers { Span }
import ../tiles { DarkLevel }
import ./painting { PaintedRow }
import ./weighing { Weights, are_painted, whole_brightness }

// One row of a strip, in every layer.
pub data Line {
  rows: List<PaintedRow> = [],
  weights: List<Weights> = [],
  // The sum of the rows' colors, if there are several.
  sum: List<F32> = [],
}

pub fn Line.prepare(edit self, layers: Size) {
  if @rows.size != layers { @rows = List.filled(layers, PaintedRow {}) }
  if @weights.size != layers { @weights = List.filled(layers, Weights {}) }
}

// The picture's colors. Like a row's, they go on to the end of a run.
pub fn Line.colors(self) -> [F32] {
  if @rows.size == 1 { @rows[0].colors } else { @sum }
}

// Whether all of this agrees with the model.
pub spec fn Line.is_right(self, span: Span) -> Bool {
  opaque
  are_painted(@rows, span)
    and are_weighed(@weights, span)
    and has_sum(if @rows.size == 1 { @rows[0].colors } else { @sum }, span, 0, @rows.size - 1)
    and every layer, row in @rows { has_sum(row.colors, span, layer, layer) }
}

pub spec fn are_weighed(weights: [Weights], span: Span) -> Bool {
  weights.size == span.call.layers.size and every layer, found in weights {
    found.are_right(span.call.job(layer), span.left, span.width, span.y)
  }
}

// Whether these are the sum of the cleaned layers from `first` to `last`.
pub spec fn has_sum(colors: [F32], span: Span, first: Int, last: Int) -> Bool {
  opaque
  every x in 0..min(3 * span.width, colors.size) {
    identical(colors[x], span.call.sum(first, last, 3 * span.left + x, span.y))
  }
}

// Works out the weights and the sum, once the rows have been painted.
pub fn Line.mix(edit self, dark_level: DarkLevel, span: ProofOnly<Span>) {
  proved require are_painted(@rows, span), @weights.size == @rows.size, @rows.size > 0
  proved require identical(dark_level, span.call.settings.dark_level), span.left >= 0

  claim @is_right(span)

  weigh_all(@rows, dark_level, edit @weights, span)
  if @rows.size > 1 { add_up(@rows, edit @sum, span) }
}

fn weigh_all(
  rows: [PaintedRow],
  dark_level: DarkLevel,
  edit weights: [Weights],
  span: ProofOnly<Span>,
) {
  proved require are_painted(rows, span), weights.size == rows.size, rows.size > 0
  proved require identical(dark_level, span.call.settings.dark_level)

  claim are_weighed(weights, span)

  whole = if rows.size == 1 { [] } else { whole_brightness(rows, span) }
  for layer, row in rows {
    weights[layer].weigh(row, whole, dark_level, span, proof_only(layer))
  }
}

// This starts from the first layer, since adding it to zero would change a negative zero.
fn add_up(rows: [PaintedRow], edit sum: List<F32>, span: ProofOnly<Span>) {
  proved require rows.size == span.call.layers.size
  proved require every layer, row in rows { has_sum(row.colors, span, layer, layer) }

  claim has_sum(sum, span, 0, rows.size - 1)

  sum.clear()
  sum.extend(rows[0].colors)
  for layer in 1..rows.size {
    // The layers are added in the model's order, so the sum rounds as the model's does.
    invariant has_sum(sum, span, 0, layer - 1)

    add(rows[layer].colors, edit sum)
  }
}

simd fn add(colors: [F32], edit sum: [F32]) {
  require colors.size == sum.size

  claim every i, value in sum { identical(value, (old sum)[i] + colors[i]) }

  for i in 0..sum.size { sum[i] += colors[i] }
}
