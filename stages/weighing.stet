// Turns a row's errors into shares of its pixels' brightness, in all of the layers together.

import cpu/simd512
import ../model/layers { Span }
import ../model/noise { Job, removed }
import ../tiles { DarkLevel }
import ./estimating { Error, Errors, error_at }
import ./painting { PaintedRow }
import ./rows { invalid }
import ./runs { run_size }

// Both lists go on to the end of a run.
pub data Weights {
  // One over the brightness that each pixel is measured against.
  scales: List<F64> = [],
  squared_errors: List<F64> = [],
}

// Whether these are the model's for the row `y`, for `width` pixels from the column `left`.
pub spec fn Weights.are_right(self, job: Job, left: Int, width: Int, y: Int) -> Bool {
  opaque
  every x in 0..width {
    identical(@squared_errors.get(x), some(job.squared_error(left + x, y)))
      and (removed(job.frame, job.settings, left + x, y) is none
        or identical(@scales.get(x), some(job.scale(left + x, y))))
  }
}

// Whether these are the model's rows, one for each layer.
pub spec fn are_painted(rows: [PaintedRow], span: Span) -> Bool {
  rows.size == span.call.layers.size and every layer, row in rows {
    row.is_right(span.call.layers[layer], span.call.settings, span.left, span.width, span.y)
  }
}

// Whether this is each pixel's brightness in the first `count` layers together.
pub spec fn is_whole_brightness(whole: [F64], span: Span, count: Int) -> Bool {
  opaque
  (layers, settings) = (span.call.layers, span.call.settings)
  every x in 0..span.width {
    identical(whole.get(x), some(noise.whole(layers, count, settings, span.left + x, span.y)))
  }
}

pub fn whole_brightness(rows: [PaintedRow], span: ProofOnly<Span>) -> List<F64> {
  proved require are_painted(rows, span)

  claim is_whole_brightness(result, span, rows.size)

  var whole = List.filled(run_size * rows[0].errors.size, 0.0)
  for layer, row in rows {
    invariant is_whole_brightness(whole, span, layer)

    add_brightness(row.errors, edit whole)
  }

  whole
}

simd fn add_brightness(errors: [Errors], edit whole: [F64]) {
  require whole.size == run_size * errors.size

  claim every x, value in whole {
    error_at(errors, x) is some(found) and identical(value, (old whole)[x] + F64(found.brightness))
  }

  simd512.enable()
  for run, found in errors {
    for lane in 0..run_size {
      whole[run * run_size + lane] += F64(found.brightness.lanes[lane])
    }
  }
}

// `whole` is empty if there are no other layers.
pub fn Weights.weigh(
  edit self,
  row: PaintedRow,
  whole: [F64],
  dark_level: DarkLevel,
  span: ProofOnly<Span>,
  layer: ProofOnly<Int>,
) {
  spec call = span.call

  proved require 0 <= layer < call.layers.size, identical(dark_level, call.settings.dark_level)
  proved require row.is_right(call.layers[layer], call.settings, span.left, span.width, span.y)
  proved require if call.layers.size == 1 {
    whole.is_empty()
  } else {
    is_whole_brightness(whole, span, call.layers.size)
  }

  claim @are_right(call.job(layer), span.left, span.width, span.y)

  @scales.grow_to(run_size * row.errors.size, 0.0)
  @squared_errors.grow_to(run_size * row.errors.size, 0.0)
  weigh_runs(row.errors, whole, dark_level, edit @scales, edit @squared_errors)
}

simd fn weigh_runs(
  errors: [Errors],
  whole: [F64],
  dark_level: F64,
  edit scales: [F64],
  edit squared_errors: [F64],
) {
  require scales.size >= run_size * errors.size, squared_errors.size >= run_size * errors.size
  require whole.is_empty() or whole.size == run_size * errors.size

  claim every x in 0..run_size * errors.size {
    is_weighed(error_at(errors, x), whole.get(x), dark_level, scales[x], squared_errors[x])
  }

  simd512.enable()
  for run, found in errors {
    for lane in 0..run_size {
      (x, deviation) = (run * run_size + lane, F64(found.deviation.lanes[lane]))
      elsewhere = if whole.is_empty() { 0.0 } else { whole[x] - F64(found.brightness.lanes[lane]) }
      scale = 1.0 / (F64(found.smoothed.lanes[lane]) + elsewhere + dark_level)
      error = deviation * scale
      squared = if deviation == 0.0 { 0.0 } else { error * error }
      scales[x] = scale
      squared_errors[x] = if found.kind[lane] == invalid { 1.0 } else { squared }
    }
  }
}

// What `weigh_runs` works out in each lane.
spec fn is_weighed(error: Error?, whole: F64?, dark_level: F64, scale: F64, squared: F64) -> Bool {
  found = error else return false
  elsewhere = if whole is some(all) { all - F64(found.brightness) } else { 0.0 }
  deviation = F64(found.deviation)
  expected = if deviation == 0.0 { 0.0 } else { (deviation * scale) * (deviation * scale) }
  identical(scale, 1.0 / (F64(found.smoothed) + elsewhere + dark_level))
    and identical(squared, if found.is_valid { expected } else { 1.0 })
}
