// Estimates the error that's left in each smoothed pixel, and the light that a firefly has lost.

part proofs/estimating

import masks
import shading { Rgb }
import ../denoise { Settings }
import ../frame { Frame }
import ../model/noise
import ../model/picture
import ../model/pixels { Input, input, input_at }
import ../plain/ceiling { held_at }
import ../plain/lighting as plain_lighting { Light, luminance }
import ../plain/noise as plain_noise { belying_deviations }
import ./reading { Held, counted, floored, reflected_share }
import ./rows { Lights, invalid }
import ./runs { Colors, Floats, Labels, labels_of, run_size }
import ./surroundings { Surroundings, neighbor_is_in_rows }

// What's left of a run's noise. The floats are luminances, and an invalid pixel only has the last.
pub data Errors {
  kind: Labels = [invalid; run_size],
  // How far a pixel is thought to be from the truth.
  deviation: Floats = Floats.all(0.0),
  // What smoothing gives it. An exact pixel may not have been smoothed, unless it's doubtful.
  smoothed: Floats = Floats.all(0.0),
  // What it adds to the picture's brightness.
  brightness: Floats = Floats.all(0.0),
}

// Estimates the run that's at `x` in `line`, and at `place` in its row. It has these colors in the
// picture.
pub inline fn estimate(
  around: Surroundings,
  line: Frame,
  x: Int,
  place: Int,
  painted: Colors,
) -> Errors {
  proved require line.is_one_row(), 0 <= x <= line.width - run_size
  proved require around.fits(), 0 < place < around.stride - run_size

  claim every lane in 0..run_size {
    expected = expected_error(around, input(line, x + lane), place + lane, painted.lane(lane))
    identical(result.lane(lane), expected)
  }

  lights = around.row.lights.at(around.stride, place)
  kind = around.row.guides.at(around.stride, place).kind
  (texture, variance) = (floored(Colors.load(line.albedo, x)), Floats.load(line.variance, x))

  prove every lane in 0..run_size {
    (kind[lane] == invalid) == (around.row.guides.guide(place + lane) is none)
  }

  smoothed = (lights.color * texture).luminance()
  held = Held.load(line, x, around.settings.ceiling)
  gaps = (held.color.luminance() - smoothed).map(value => value.abs())
  grain = grain_left(lights, texture)
  explained = belying_deviations * held.variance.map(value => value.sqrt())
  doubtful = doubtful_lanes(around, variance, place)
  deviation = Floats.of(lane => {
    deviation_of(
      is_exact: variance.lanes[lane] == 0.0,
      is_doubtful: doubtful[lane] != 0,
      is_belied: gaps.lanes[lane] > explained.lanes[lane],
      gap: gaps.lanes[lane],
      grain: grain.lanes[lane],
    )
  })

  brightness = counted(painted).luminance().only(lane => kind[lane] != invalid)
  Errors { kind, deviation, smoothed, brightness }
}

// Which error a valid pixel gets. Its *gap* is how far smoothing moves its luminance, leaving aside
// what the ceiling removes.
inline fn deviation_of(
  is_exact: Bool,
  is_doubtful: Bool,
  is_belied: Bool,
  gap: F32,
  grain: F32,
) -> F32 {
  if is_exact {
    // It keeps its color. But if it touches noise, its samples may only have agreed by chance.
    if is_doubtful { gap } else { 0.0 }
  } else {
    // If its variance can't explain how far it moved, the grain that's left may say too little.
    if is_belied & (gap > grain) { gap } else { grain }
  }
}

// The standard deviation that smoothing leaves in the luminance of the colors.
inline fn grain_left(lights: Lights, texture: Colors) -> Floats {
  claim every lane in 0..run_size {
    identical(result.lanes[lane], grain_of(lights.lane(lane), texture.lane(lane)))
  }

  lights.variance.map(value => value.sqrt()) * reflected_share(lights.color, texture)
}

// Returns 1 for each valid pixel with zero variance that touches a noisy, valid one of its object.
inline fn doubtful_lanes(around: Surroundings, variance: Floats, place: Int) -> Labels {
  proved require around.fits(), 0 < place < around.stride - run_size

  claim every lane in 0..run_size {
    (result[lane] != 0) == is_doubtful(around, variance.lanes[lane], place + lane)
  }

  if not variance.has_zero() or is_all_exact(around, place) { return labels_of(_ => 0) }

  own = around.row.guides.at(around.stride, place)
  var touches = labels_of(_ => 0)
  for i in 0..9 {
    invariant every lane in 0..run_size {
      if own.kind[lane] != invalid {
        (touches[lane] != 0) == touches_noise(around, place + lane, i)
      }
    }

    (dy, at) = (i / 3 - 1, place + i % 3 - 1)
    (other, variances) =
      (around.source(dy).guides.at(around.stride, at), variances_at(around, at, dy))
    touches = labels_of(lane => {
      is_noise = (other.kind[lane] != invalid)
        & (other.object[lane] == own.object[lane])
        & (variances.lanes[lane] != 0.0)
      if is_noise { 1 } else { touches[lane] }
    })
  }

  labels_of(lane => {
    if (own.kind[lane] != invalid) & (variance.lanes[lane] == 0.0) { touches[lane] } else { 0 }
  })
}

// Whether a run and all that touch it have zero variance, as in the sky.
inline fn is_all_exact(around: Surroundings, place: Int) -> Bool {
  claim if result {
    every dy in -1..2 {
      every at in place - 1..place + run_size + 1 { variance_at(around, at, dy) == 0.0 }
    }
  }

  for dy in -1..2 {
    (left, right) = (variances_at(around, place - 1, dy), variances_at(around, place + 1, dy))
    noisy = masks.bitmask_x16(lane => (left.lanes[lane] != 0.0) | (right.lanes[lane] != 0.0))
    if noisy != 0 { return false }
  }

  true
}

// Loads a run of the frame's variances, from `dy` rows down. A lane that's outside the frame may
// get any number, since its guide is invalid.
inline fn variances_at(around: Surroundings, place: Int, dy: Int) -> Floats {
  claim every lane in 0..run_size {
    identical(result.lanes[lane], variance_at(around, place + lane, dy))
  }

  pixel = (around.y + dy) * around.frame.width + around.left + place - around.first
  if 0 <= pixel <= around.frame.variance.size - run_size {
    return Floats.load(around.frame.variance, pixel)
  }

  Floats.of(lane => around.frame.variance.get(pixel + lane) else 0.0)
}

// Few pixels are invalid or have been tamed, so those are listed, with the luminance that was
// taken.
pub data Flaw { x: Size, kind: FlawKind }
pub type FlawKind = invalid | tamed(F32)

// Returns a bit for each pixel of a run that has a flaw.
pub inline fn flawed_lanes(around: Surroundings, line: Frame, x: Int, place: Int) -> u16 {
  proved require line.is_one_row(), 0 <= x <= line.width - run_size
  proved require around.fits(), 0 < place < around.stride - run_size

  claim every lane in 0..run_size {
    has_bit(result, lane) == has_flaw(around, input(line, x + lane), place + lane)
  }

  kind = around.row.guides.at(around.stride, place).kind
  (kept, variance) = (around.details.at(around.stride, place).kept, Floats.load(line.variance, x))
  masks.bitmask_x16(lane => {
    (kind[lane] == invalid) | ((kept.lanes[lane] != 1.0) & (variance.lanes[lane] != 0.0))
  })
}

// Describes a pixel that has a flaw.
pub fn measure_flaw(around: Surroundings, x: Size, width: ProofOnly<Size>) -> Flaw {
  spec expected = flaw_at(around.frame, around.settings, around.left + x, around.y)

  proved require around.is_sound(width), x < width, expected is not none

  claim result.x == x and identical(some(result.kind), expected)

  place = around.first + x
  if around.row.guides.kind_at(around.stride, place) == invalid {
    return Flaw { x, kind: :invalid }
  }

  held = held_at(around.frame, around.pixel(x), around.settings.ceiling)
  removed = luminance(held.color) * (1.0 - around.details.kept_at(around.stride, place))
  Flaw { x, kind: :tamed(removed) }
}
