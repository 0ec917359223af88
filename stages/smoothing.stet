// One row of one wavelet pass. Nearly all of the library's time goes here.
//
// Every sum and product is done in the plain version's order, so that it rounds the same way.

import masks
import cpu/simd512
import ../plain/guides { max_depth_error, max_normal_distance }
import ../plain/wavelet { Step, kernel, max_deviations, shared_noise }
import ./rows { DetailRow, LightRow, Lights, Source, Stride }
import ./runs { Colors, Floats, load_labels, run_size }

// What a row is smoothed from: the five rows that are `step` apart, with itself in the middle.
pub data Taps { sources: [Source; 5], details: read DetailRow, stride: Stride, step: Step }

inline fn Taps.fits(self) -> Bool {
  @sources[0].fits(@stride)
    and @sources[1].fits(@stride)
    and @sources[2].fits(@stride)
    and @sources[3].fits(@stride)
    and @sources[4].fits(@stride)
    and @details.fits(@stride)
}

// Smooths whole runs, from the place `start` until `end` has been reached.
pub fn Taps.smooth(self, start: Size, end: Size, edit smoothed: LightRow) {
  var done = start
  @each_flat_stretch((left, right) => {
    from = start + max(left + 2 * @step - start, 0).round_up(run_size)
    to = min(from + (right - 2 * @step - from) / run_size * run_size, end)
    if from < to {
      @smooth_any(done, from, edit smoothed)
      @smooth_flat(from, to, edit smoothed)
      done = to
    }
  })

  @smooth_any(done, end, edit smoothed)
}

// Visits the places of each stretch in which every face of the five rows has a number. Those at the
// ends go on as far as a tap can reach.
inline fn Taps.each_flat_stretch(self, visit: fn(Int, Int)) {
  var left = -2 * @step
  for word in 0..@sources[2].guides.curved_runs.size {
    var curved: u64 = 0
    for source in @sources { curved |= source.guides.curved_runs[word] }
    while curved != 0 {
      place = (64 * word + masks.first_set_bit(curved)) * run_size
      if left < place { visit(left, place) }
      left = place + run_size
      curved = masks.clear_first_set_bit(curved)
    }
  }

  visit(left, @stride + 2 * @step)
}

simd fn Taps.smooth_any(self, start: Size, end: Size, edit smoothed: LightRow) {
  require @fits(), smoothed.fits(@stride), end <= @stride - run_size

  simd512.enable()
  for place in start..end by run_size { smoothed.set(@stride, place, @smooth_run(place, false)) }
}

// This is for runs whose taps are all on numbered faces.
simd fn Taps.smooth_flat(self, start: Size, end: Size, edit smoothed: LightRow) {
  require @fits(), smoothed.fits(@stride), end <= @stride - run_size

  simd512.enable()
  for place in start..end by run_size { smoothed.set(@stride, place, @smooth_run(place, true)) }
}

// Every agreement is found before any is used. One loop that did both would have such a long chain
// of dependent instructions that the processor would idle for a third of the time.
inline fn Taps.smooth_run(self, place: Int, is_flat: Bool) -> Lights {
  var agreements = [[[F32(0); run_size]; 5]; 5]
  for row in 0..5 {
    for column in 0..5 {
      @prefetch(row, column, place + 4 * run_size, is_flat)
      if row != 2 or column != 2 {
        agreements[row][column] = @agreement(place, row, column, is_flat).lanes
      }
    }
  }

  var blend = Blend.of(@sources[2].lights.at(@stride, place))
  for row in 0..5 {
    for column in 0..5 {
      if row != 2 or column != 2 {
        agreement = Floats { lanes: agreements[row][column] }
        weight = kernel[row] * kernel[column] * (agreement * agreement)
        blend.add(@sources[row].lights.at(@stride, @place_of(place, column)), weight)
      }
    }
  }

  blend.mean(@step)
}

// A run reads dozens of planes, which is more than the processor can follow by itself. The requests
// are spread among the taps, so that they don't queue up. Of the guides, a flat run only reads the
// nearness and the faces.
inline fn Taps.prefetch(self, row: Int, plane: Int, place: Int, is_flat: Bool) {
  at = plane * @stride + place
  @sources[row].lights.planes.prefetch(at)
  if plane < (if is_flat { 1 } else { 4 }) { @sources[row].guides.planes.prefetch(at) }
  if (if is_flat { plane == 2 } else { plane < 2 }) { @sources[row].guides.labels.prefetch(at) }
  if row == 2 and plane < 2 { @details.planes.prefetch(at) }
}

// A tap that's further outside the row than its zeros reach reads those instead.
inline fn Taps.place_of(self, center: Int, column: Int) -> Int {
  (center + (column - 2) * @step).clamp(0, @stride - run_size)
}

// Returns the square of how well a tap agrees with the run in the middle, from 0 to 1.
inline fn Taps.agreement(self, place: Int, row: Int, column: Int, is_flat: Bool) -> Floats {
  (own, details) = (@sources[2].guides.at(@stride, place), @details.at(@stride, place))
  own_light = @sources[2].lights.at(@stride, place)
  other = @sources[row].guides.at(@stride, @place_of(place, column))
  other_light = @sources[row].lights.at(@stride, @place_of(place, column))

  allowed = (own_light.variance + other_light.variance) * (max_deviations * max_deviations) + 1e-30
  per_allowed = allowed.inverse()

  var off_plane = other.nearness - own.nearness
  if column != 2 {
    off_plane -= details.slope_x * (F32(column - 2) * F32(@step))
  }

  if row != 2 { off_plane -= details.slope_y * (F32(row - 2) * F32(@step)) }
  var mismatch =
    off_plane.map(error => error.abs()) * (own.nearness * max_depth_error + 1e-30).inverse()

  if not is_flat {
    turn_x = other.normal_x - own.normal_x
    turn_y = other.normal_y - own.normal_y
    turn_z = other.normal_z - own.normal_z
    turn = turn_x * turn_x + turn_y * turn_y + turn_z * turn_z
    mismatch += turn * (1.0 / (max_normal_distance * max_normal_distance))
  }

  contrast = other_light.luminance - own_light.luminance
  agreement = (1.0 - mismatch - contrast * contrast * per_allowed).at_least(0.0)
  if not is_flat {
    return (agreement * agreement).only(lane => own.can_share(other, lane))
  }

  own_face = load_labels(@sources[2].guides.faces(@stride), place)
  other_face = load_labels(@sources[row].guides.faces(@stride), @place_of(place, column))
  (agreement * agreement).only(lane => own_face[lane] == other_face[lane])
}

// Sums of light, by weight.
type Blend { weight: Floats, color: Colors, independent_variance: Floats, shared_variance: Floats }

inline fn Blend.of(own: Lights) -> Blend {
  zero = Floats.all(0.0)
  var blend = Blend {
    weight: zero,
    color: Colors { red: zero, green: zero, blue: zero },
    independent_variance: zero,
    shared_variance: zero,
  }

  blend.add(own, Floats.all(kernel[2] * kernel[2]))
  blend
}

inline fn Blend.add(edit self, lights: Lights, weight: Floats) {
  @weight += weight
  @color += lights.color.scaled(weight)
  variance = lights.variance * weight
  @independent_variance += variance * weight
  @shared_variance += variance
}

inline fn Blend.mean(self, step: Step) -> Lights {
  shared: F32 = if step == 1 { 0.0 } else { shared_noise }
  scale = @weight.inverse()
  variance = (1.0 - shared) * @independent_variance * scale + shared * @shared_variance
  Lights(@color.scaled(scale), variance * scale)
}
