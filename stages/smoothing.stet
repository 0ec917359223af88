// One row of one wavelet pass. Nearly all of the library's time goes here.
//
// Every sum and product is done in the plain version's order, so that it rounds the same way.

part proofs/smoothing

import masks
import vectors { Vec3 }
import cpu/simd512
import ../model/pixels { Guide, can_share, is_real }
import ../model/steps { Detail, sample }
import ../plain/guides { Surface, max_depth_error, max_normal_distance }
import ../plain/lighting { Light, luminance }
import ../plain/wavelet { Sample, Step, blending_deviations, kernel, shared_noise }
import ./faces { are_apart, is_far, is_numbered, is_on_face }
import ./rows { DetailRow, Details, Surfaces, LightRow, Lights, Source, Stride, is_curved }
import ./runs { Colors, Floats, load_labels, run_size }

// What a row is smoothed from: the five rows that are `step` apart, with itself in the middle.
pub data Taps {
  sources: [Source; 5],
  details: read DetailRow,
  stride: Stride,
  step: Step,
  known_faces: ProofOnly<List<Guide>>,
}

inline fn Taps.fits(self) -> Bool {
  @sources[0].fits(@stride)
    and @sources[1].fits(@stride)
    and @sources[2].fits(@stride)
    and @sources[3].fits(@stride)
    and @sources[4].fits(@stride)
    and @details.fits(@stride)
}

// Whether the rows have been read and numbered.
pub spec fn Taps.is_sound(self) -> Bool {
  are_apart(@known_faces) and every row in 0..5 {
    @sources[row].guides.is_real() and is_numbered(@known_faces, @sources[row].guides, @stride)
  }
}

// Whether this is what the model makes of a pixel and its taps, if it's valid.
pub spec fn Taps.is_smoothed(self, place: Int, light: Light) -> Bool {
  opaque
  own = @own(place) else return true
  identical(light, steps.smoothed(own, @taps(place), @step))
}

pub spec fn Taps.own(self, place: Int) -> Sample? {
  opaque
  guide = @sources[2].guides.guide(place) else return none
  detail = @details.detail(place)
  if not (detail.slope_x.is_finite() and detail.slope_y.is_finite()) { return none }
  sample(guide, @sources[2].lights.light(place), detail)
}

pub spec fn Taps.taps(self, place: Int) -> [Sample?] {
  range_list(0, 25).map(i => @tap(place, i / 5, i % 5))
}

// This is none for an invalid pixel, or one on another object.
pub spec fn Taps.tap(self, place: Int, row: Int, column: Int) -> Sample? {
  opaque

  require 0 <= row < 5

  (source, at) = (@sources[row], place + (column - 2) * @step)
  other = source.guides.guide(at) else return none
  if not can_share(@sources[2].guides.guide(place), other) { return none }
  sample(other, source.lights.light(at), Detail {})
}

// Whether the places from `start` to `end` are now smoothed, as well as those that already were.
pub spec fn Taps.has_smoothed(self, start: Int, end: Int, was: LightRow, now: LightRow) -> Bool {
  every place in 0..@stride {
    if start <= place < end or @is_smoothed(place, was.light(place)) {
      @is_smoothed(place, now.light(place))
    }
  }
}

// Smooths whole runs, from the place `start` until `end` has been reached.
pub fn Taps.smooth(self, start: Size, end: Size, edit smoothed: LightRow) {
  require @fits(), smoothed.fits(@stride)
  proved require @is_sound()

  claim @has_smoothed(start, end, old smoothed, smoothed)

  // A stretch in which every face of the five rows has a number is smoothed the quick way. Those at
  // the ends go on as far as a tap can reach.
  var done = start, left = -2 * @step
  for word in 0..@sources[2].guides.curved_runs.size {
    invariant @has_smoothed(start, done, old smoothed, smoothed)
    invariant @is_flat(left, 64 * word * run_size) and left <= 64 * word * run_size

    var curved = @curved_runs(word)
    while curved != 0 {
      invariant every bit in 0..64 {
        has_bit(curved, bit)
          == (@has_curve(64 * word + bit) and (64 * word + bit + 1) * run_size > left)
      }

      place = (64 * word + masks.first_set_bit(curved)) * run_size
      if left < place { @smooth_through(left, place, edit done, end, edit smoothed) }
      left = place + run_size
      curved = masks.clear_first_set_bit(curved)
    }
  }

  @smooth_through(left, @stride + 2 * @step, edit done, end, edit smoothed)
  @smooth_any(done, end, edit smoothed)
}

// Goes on from `done` through the runs whose taps are all in a flat stretch, if there are any.
inline fn Taps.smooth_through(
  self,
  left: Int,
  right: Int,
  edit done: Size,
  end: Size,
  edit smoothed: LightRow,
) {
  proved require @is_sound(), @is_flat(left, right)

  claim @has_smoothed(old done, done, old smoothed, smoothed)

  from = done + max(left + 2 * @step - done, 0).round_up(run_size)
  to = min(from + (right - 2 * @step - from) / run_size * run_size, end)
  if from < to {
    @smooth_any(done, from, edit smoothed)
    @smooth_flat(from, to, edit smoothed)
    done = to
  }
}

inline fn Taps.curved_runs(self, word: Size) -> u64 {
  claim every bit in 0..64 { has_bit(result, bit) == @has_curve(64 * word + bit) }

  var curved: u64 = 0
  for row in 0..5 { curved |= @sources[row].guides.curved_runs[word] }
  curved
}

simd fn Taps.smooth_any(self, start: Size, end: Size, edit smoothed: LightRow) {
  require @fits(), smoothed.fits(@stride), end <= @stride - run_size

  proved require @is_sound()

  claim @has_smoothed(start, end, old smoothed, smoothed)

  simd512.enable()
  @smooth_runs(start, end, false, edit smoothed)
}

// This is for runs whose taps are all on numbered faces.
simd fn Taps.smooth_flat(self, start: Size, end: Size, edit smoothed: LightRow) {
  require @fits(), smoothed.fits(@stride), end <= @stride - run_size

  proved require @is_sound(), @runs_read_flat(start, end)

  claim @has_smoothed(start, end, old smoothed, smoothed)

  simd512.enable()
  @smooth_runs(start, end, true, edit smoothed)
}

inline fn Taps.smooth_runs(self, start: Size, end: Size, is_flat: Bool, edit smoothed: LightRow) {
  proved require @fits(), @is_sound(), smoothed.fits(@stride), end <= @stride - run_size
  proved require if is_flat { @runs_read_flat(start, end) }

  claim @has_smoothed(start, end, old smoothed, smoothed)

  var place = Int(start)
  while place < end {
    invariant place >= start and (place - start) % run_size == 0

    smoothed.set(@stride, place, @smooth_run(place, is_flat))
    place += run_size
  }
}

// Every agreement is found before any is used. One loop that did both would have such a long chain
// of dependent instructions that the processor would idle for a third of the time.
inline fn Taps.smooth_run(self, place: Int, is_flat: Bool) -> Lights {
  proved require @can_smooth(place, is_flat)

  claim result.is_sound()
  claim every lane in 0..run_size { @is_smoothed(place + lane, result.lane(lane)) }

  var agreements = [[[F32(0); run_size]; 5]; 5]
  for row in 0..5 {
    invariant @has_agreements(place, agreements, 5 * row)

    for column in 0..5 {
      @prefetch(row, column, place + 4 * run_size, is_flat)
      if row != 2 or column != 2 {
        agreements[row][column] = @agreement(place, row, column, is_flat).lanes
      }
    }
  }

  var blend = Blend.of(@sources[2].lights.at(@stride, place))
  prove every lane in 0..run_size { @is_blend(place + lane, blend.lane(lane), 0) } by {
    starting_a_blend(self, place + lane)
  }

  for row in 0..5 {
    invariant @has_blended(place, blend, 5 * row)

    for column in 0..5 {
      invariant @has_blended(place, blend, 5 * row + column)

      if row != 2 or column != 2 {
        @add_tap(place, row, column, Floats { lanes: agreements[row][column] }, edit blend)
      }
    }
  }

  prove every lane in 0..run_size {
    @is_smoothed(place + lane, pixels.screened(blend.lane(lane).mean(@step)))
  } by {
    ending_a_blend(self, place + lane, blend.lane(lane))
  }

  blend.mean(@step)
}

inline fn Taps.add_tap(
  self,
  place: Int,
  row: Int,
  column: Int,
  agreement: Floats,
  edit blend: Blend,
) {
  proved require @fits(), 0 <= place <= @stride - run_size, is_tap(row, column)
  proved require @is_agreement(place, row, column, agreement.lanes)
  proved require @has_blended(place, blend, 5 * row + column)

  claim @has_blended(place, blend, 5 * row + column + 1)

  lights = @sources[row].lights.at(@stride, @place_of(place, column))
  blend.add(lights, kernel[row] * kernel[column] * (agreement * agreement))

  prove every lane in 0..run_size {
    @is_blend(place + lane, blend.lane(lane), 5 * row + column + 1)
  } by {
    adding_a_tap(self, place + lane, row, column, (old blend).lane(lane), lights.lane(lane))
  }
}

// A run reads dozens of planes, which is more than the processor can follow by itself. The requests
// are spread among the taps, so that they don't queue up. Each of a row's five taps asks for the
// plane that has its column's number, so a list's sixth plane would be left out.
inline fn Taps.prefetch(self, row: Int, column: Int, place: Int, is_flat: Bool) {
  @sources[row].lights.prefetch(@stride, column, place)
  @sources[row].guides.prefetch(@stride, column, place, is_flat)
  if row == 2 { @details.prefetch(@stride, column, place) }
}

// A tap that's further outside the row than its zeros reach reads those instead.
inline fn Taps.place_of(self, center: Int, column: Int) -> Int {
  (center + (column - 2) * @step).clamp(0, @stride - run_size)
}

// Returns the square of how well a tap agrees with the run in the middle, from 0 to 1.
inline fn Taps.agreement(self, place: Int, row: Int, column: Int, is_flat: Bool) -> Floats {
  proved require @can_smooth(place, is_flat), is_tap(row, column)

  // So it's zero for an invalid pixel, or one on another object.
  claim @is_agreement(place, row, column, result.lanes)

  at = @place_of(place, column)
  (own, other) = (@sources[2].guides.at(@stride, place), @sources[row].guides.at(@stride, at))
  own_light = @sources[2].lights.at(@stride, place)
  other_light = @sources[row].lights.at(@stride, at)
  details = @details.at(@stride, place)
  alike = likeness(own, own_light, details, other, other_light, row, column, @step, is_flat)
  agreement = if is_flat {
    own_face = load_labels(@sources[2].guides.faces(@stride), place)
    other_face = load_labels(@sources[row].guides.faces(@stride), at)
    (alike * alike).only(lane => own_face[lane] == other_face[lane])
  } else {
    (alike * alike).only(lane => own.can_share(other, lane))
  }

  prove every lane in 0..run_size {
    @is_trust(place + lane, row, column, agreement.lanes[lane])
  } by {
    masking_gives_trust(
      self,
      place,
      lane,
      row,
      column,
      is_flat,
      alike.lanes[lane],
      agreement.lanes[lane],
    )
  }

  agreement
}

// How alike a tap's surface and light are, whatever its object is.
inline fn likeness(
  own: Surfaces,
  own_light: Lights,
  details: Details,
  other: Surfaces,
  other_light: Lights,
  row: Int,
  column: Int,
  step: Step,
  is_flat: Bool,
) -> Floats {
  proved require own_light.is_sound(), other_light.is_sound(), is_tap(row, column)

  claim every lane in 0..run_size {
    if own.lane(lane) is some(a) and other.lane(lane) is some(b) {
      center = sample(a, own_light.lane(lane), details.lane(lane))
      tap = sample(b, other_light.lane(lane), Detail {})
      identical(result.lanes[lane], likeness_of(center, tap, row, column, step, is_flat))
    }
  }

  (most, variance) = (details.tolerance * details.tolerance, other_light.variance)
  theirs = most.or_else(variance, lane => most.lanes[lane] < variance.lanes[lane])
  allowed = (own_light.variance + theirs) * (blending_deviations * blending_deviations) + 1e-30
  per_allowed = allowed.inverse()

  var off_plane = other.nearness - own.nearness
  if column != 2 { off_plane -= details.slope_x * (F32(column - 2) * F32(step)) }

  if row != 2 { off_plane -= details.slope_y * (F32(row - 2) * F32(step)) }
  var mismatch =
    off_plane.map(error => error.abs()) * (own.nearness * max_depth_error + 1e-30).inverse()

  if not is_flat {
    turn_x = other.normal_x - own.normal_x
    turn_y = other.normal_y - own.normal_y
    turn_z = other.normal_z - own.normal_z
    turn = turn_x * turn_x + turn_y * turn_y + turn_z * turn_z
    mismatch += turn * (1.0 / (max_normal_distance * max_normal_distance))
  }

  contrast = other_light.luminance - own_light.luminance
  (1.0 - mismatch - contrast * contrast * per_allowed).at_least(0.0)
}

// Sums of light, by weight.
type Blend { weight: Floats, color: Colors, independent_variance: Floats, shared_variance: Floats }

inline fn Blend.of(own: Lights) -> Blend {
  claim every lane in 0..run_size {
    identical(result.lane(lane), wavelet.Blend.of(own.lane(lane)))
  }

  zero = Floats.all(0.0)
  var blend = Blend {
    weight: zero,
    color: Colors { red: zero, green: zero, blue: zero },
    independent_variance: zero,
    shared_variance: zero,
  }

  blend.add(own, Floats.all(kernel[2] * kernel[2]))
  blend
}

inline fn Blend.add(edit self, lights: Lights, weight: Floats) {
  claim every lane in 0..run_size {
    identical(@lane(lane), (old self).lane(lane).with_light(lights.lane(lane), weight.lanes[lane]))
  }

  @weight += weight
  @color += lights.color.scaled(weight)
  variance = lights.variance * weight
  @independent_variance += variance * weight
  @shared_variance += variance
}

inline fn Blend.mean(self, step: Step) -> Lights {
  claim result.is_sound()
  claim every lane in 0..run_size {
    identical(result.lane(lane), pixels.screened(@lane(lane).mean(step)))
  }

  shared: F32 = if step == 1 { 0.0 } else { shared_noise }
  scale = @weight.inverse()
  variance = (1.0 - shared) * @independent_variance * scale + shared * @shared_variance
  Lights(@color.scaled(scale), variance * scale)
}
