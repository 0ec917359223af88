// Turns a row's errors into shares of its pixels' brightness.

import cpu/simd512
import ../model/noise { Job, removed }
import ../tiles { DarkLevel }
import ./painting { Errors, PaintedRow, error_at }
import ./rows { invalid }
import ./runs { run_size }

// Both lists go on to the end of a run.
pub data Weights {
  // One over the brightness that each pixel is measured against.
  scales: List<F64> = [],
  squared_errors: List<F64> = [],
}

// Whether these are the model's for the row `y`, for `width` pixels from the column `left`.
pub spec fn Weights.are_right(self, job: Job, left: Int, width: Int, y: Int) -> Bool {
  opaque
  every x in 0..width {
    identical(@squared_errors.get(x), some(job.squared_error(left + x, y)))
      and (removed(job.frame, left + x, y) is none
        or identical(@scales.get(x), some(job.scale(left + x, y))))
  }
}

pub fn Weights.weigh(edit self, row: PaintedRow, dark_level: DarkLevel) {
  @scales.grow_to(run_size * row.errors.size, 0.0)
  @squared_errors.grow_to(run_size * row.errors.size, 0.0)
  weigh_runs(row.errors, dark_level, edit @scales, edit @squared_errors)
}

simd fn weigh_runs(
  errors: [Errors],
  dark_level: F64,
  edit scales: [F64],
  edit squared_errors: [F64],
) {
  require scales.size >= run_size * errors.size, squared_errors.size >= run_size * errors.size

  simd512.enable()
  for run, found in errors {
    for lane in 0..run_size {
      (x, deviation) = (run * run_size + lane, F64(found.deviation.lanes[lane]))
      scale = 1.0 / (F64(found.smoothed.lanes[lane]) + dark_level)
      error = deviation * scale
      squared = if deviation == 0.0 { 0.0 } else { error * error }
      scales[x] = scale
      squared_errors[x] = if found.kind[lane] == invalid { 1.0 } else { squared }
    }
  }
}
