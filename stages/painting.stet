// Turns a row of smoothed lighting back into a picture, and says how much noise each pixel has
// left.

part proofs/painting

import masks
import shading { Rgb }
import cpu/simd512
import ../denoise { Settings }
import ../frame { Frame }
import ../model/noise
import ../model/picture
import ../model/pixels { Input, input, input_at }
import ../plain/ceiling { held_at }
import ../plain/lighting as plain_lighting { Light, luminance }
import ../plain/noise as plain_noise { belying_deviations }
import ./filling { patched }
import ./reading { Held, LastRun, counted, floored, line_of, reflected_share }
import ./rows { Lights, invalid }
import ./runs { Colors, Floats, Labels, labels_of, run_size }
import ./surroundings { Surroundings, neighbor_is_in_rows }

// A row's colors, and what it adds to its tiles' noise. The first two lists go on to the end of a
// run.
pub data PaintedRow { colors: List<F32> = [], errors: List<Errors> = [], flaws: List<Flaw> = [] }

// What's left of a run's noise. The floats are luminances, and an invalid pixel only has the last.
pub data Errors {
  kind: Labels = [invalid; run_size],
  // How far a pixel is thought to be from the truth.
  deviation: Floats = Floats.all(0.0),
  // What smoothing gives it. An exact pixel may not have been smoothed, unless it's doubtful.
  smoothed: Floats = Floats.all(0.0),
  // What it adds to the picture's brightness.
  brightness: Floats = Floats.all(0.0),
}

// Few pixels are invalid or have been tamed, so those are listed, with the luminance that was
// taken.
pub data Flaw { x: Size, kind: FlawKind }
pub type FlawKind = invalid | tamed(F32)

// Whether this is the model's row `y`, for `width` pixels from the column `left`.
pub spec fn PaintedRow.is_right(
  self,
  frame: Frame,
  settings: Settings,
  left: Int,
  width: Int,
  y: Int,
) -> Bool {
  opaque
  are_flaws(@flaws, frame, settings, left, width, y) and every x in 0..width {
    identical(rgb(@colors, x), picture.color(frame, settings, left + x, y))
      and is_error(error_at(@errors, x), frame, settings, left + x, y)
  }
}

pub fn paint(around: Surroundings, width: Size, edit painted: PaintedRow) {
  proved require around.is_sound(width)

  claim painted.is_right(around.frame, around.settings, around.left, width, around.y)

  flawed = paint_valid(around, width, edit painted.colors, edit painted.errors)
  spec drafted = painted.colors
  prove every x in 0..width {
    is_draft(around, x, stroke(drafted, painted.errors, flawed, x))
  } by {
    stroke_is_draft(around, width, x)
  }

  painted.flaws.clear()
  var done: Size = 0
  while next_flawed(flawed, done) is some(x) and x < width {
    invariant done <= width
      and are_flaws(painted.flaws, around.frame, around.settings, around.left, done, around.y)
    invariant every at in 0..width {
      identical(
        rgb(painted.colors, at),
        if at < done { final_color(around, at) } else { rgb(drafted, at) },
      )
    }

    painted.flaws.push(mend(around, x, edit painted.colors, proof_only(width)))
    done = x + 1
  }
}

// Returns the first pixel from `from` on whose bit is set.
inline fn next_flawed(flawed: [u16], from: Size) -> Size? {
  claim if result is some(x) { x >= from and is_flawed(flawed, x) }
  claim every x in from..(if result is some(found) { Int(found) } else { run_size * flawed.size }) {
    not is_flawed(flawed, x)
  }

  var x = Int(from)
  while x < run_size * flawed.size {
    mask = u64(flawed[x / run_size])
    if ((mask >> (x % run_size)) & 1) == 1 { return x }
    x += if mask == 0 { run_size - x % run_size } else { 1 }
  }

  none
}

// Paints every pixel as if it were valid, and returns a bit for each that `mend` has to see.
fn paint_valid(
  around: Surroundings,
  width: Size,
  edit colors: List<F32>,
  edit errors: List<Errors>,
) -> List<u16> {
  proved require around.y < around.frame.height, around.left + width <= around.frame.width

  claim run_size * result.size >= width
  claim every x in 0..width {
    identical(
      stroke(colors, errors, result, x),
      expected_stroke(around, input_at(around.frame, around.left + x, around.y), around.first + x),
    )
  }

  line = line_of(around.frame, around.left, around.y, width)
  var flawed = List.filled(width.ceil_div(run_size), u16(0))
  colors.grow_to(3 * flawed.size * run_size, 0.0)
  errors.grow_to(flawed.size, Errors {})
  paint_runs(around, line, 0, edit colors, edit errors, edit flawed)

  if width % run_size != 0 {
    paint_runs(
      around,
      LastRun(line).frame(),
      width / run_size,
      edit colors,
      edit errors,
      edit flawed,
    )
  }

  flawed
}

// Paints each whole run of `line`, which comes after `skipped` runs of the row.
simd fn paint_runs(
  around: Surroundings,
  line: Frame,
  skipped: Size,
  edit output: [F32],
  edit errors: [Errors],
  edit flawed: [u16],
) {
  spec from = skipped * run_size

  require line.is_one_row(), around.fits()
  require 0 < around.first, around.first + skipped * run_size + line.width < around.stride
  require output.size >= 3 * (skipped * run_size + line.width)
  require errors.size >= skipped + line.width / run_size
  require flawed.size >= skipped + line.width / run_size

  claim every x in 0..from + line.width / run_size * run_size {
    identical(
      stroke(output, errors, flawed, x),
      if x < from {
        stroke(old output, old errors, old flawed, x)
      } else {
        expected_stroke(around, input(line, x - from), around.first + x)
      },
    )
  }

  simd512.enable()
  for run in 0..line.width / run_size {
    painted = paint_run(around, line, run * run_size, around.first + (skipped + run) * run_size)
    painted.store(skipped + run, edit output, edit errors, edit flawed)
  }
}

type PaintedRun { color: Colors, errors: Errors, flawed: u16 }

inline fn PaintedRun.store(
  self,
  run: Int,
  edit output: [F32],
  edit errors: [Errors],
  edit flawed: [u16],
) {
  claim every x in 0..(run + 1) * run_size {
    identical(
      stroke(output, errors, flawed, x),
      if x < run * run_size {
        stroke(old output, old errors, old flawed, x)
      } else {
        @lane(x - run * run_size)
      },
    )
  }

  @color.store(edit output, run * run_size)
  errors[run] = @errors
  flawed[run] = @flawed
}

inline fn paint_run(around: Surroundings, line: Frame, x: Int, place: Int) -> PaintedRun {
  proved require line.is_one_row(), 0 <= x <= line.width - run_size
  proved require around.fits(), 0 < place < around.stride - run_size

  claim every lane in 0..run_size {
    identical(result.lane(lane), expected_stroke(around, input(line, x + lane), place + lane))
  }

  (lights, kind) =
    (around.row.lights.at(around.stride, place), around.row.guides.at(around.stride, place).kind)
  (variance, kept) = (Floats.load(line.variance, x), around.details.at(around.stride, place).kept)
  texture = floored(Colors.load(line.albedo, x))
  prove every lane in 0..run_size {
    own = input(line, x + lane)
    identical(texture.lane(lane), texture_of(own.albedo))
      and identical(variance.lanes[lane], own.variance)
  }

  prove every lane in 0..run_size {
    (kind[lane] == invalid) == (around.row.guides.guide(place + lane) is none)
  }

  smoothed = lights.color * texture
  color = with_exact_pixels(smoothed, line, x)
  held = Held.load(line, x, around.settings.ceiling)
  gaps = (held.color.luminance() - smoothed.luminance()).map(value => value.abs())
  deviations = with_belied(deviations_of(lights, texture), gaps, held.variance)
  PaintedRun {
    color,
    errors: Errors {
      kind,
      deviation: with_doubts(around, deviations, gaps, variance, place),
      smoothed: smoothed.luminance(),
      brightness: counted(color).luminance().only(lane => kind[lane] != invalid),
    },
    flawed: flawed_lanes(kind, kept, variance),
  }
}

// These are copied, since dividing by the albedo and multiplying again would round them.
inline fn with_exact_pixels(color: Colors, line: Frame, x: Int) -> Colors {
  proved require line.is_one_row(), 0 <= x <= line.width - run_size

  claim every lane in 0..run_size {
    own = input(line, x + lane)
    identical(result.lane(lane), if own.variance == 0.0 { own.color } else { color.lane(lane) })
  }

  variance = Floats.load(line.variance, x)
  if not has_zero(variance) { return color }

  original = Colors.load(line.color, x)
  Colors {
    red: original.red.or_else(color.red, lane => variance.lanes[lane] == 0.0),
    green: original.green.or_else(color.green, lane => variance.lanes[lane] == 0.0),
    blue: original.blue.or_else(color.blue, lane => variance.lanes[lane] == 0.0),
  }
}

inline fn deviations_of(lights: Lights, texture: Colors) -> Floats {
  claim every lane in 0..run_size {
    identical(result.lanes[lane], deviation_of(lights.lane(lane), texture.lane(lane)))
  }

  lights.variance.map(value => value.sqrt()) * reflected_share(lights.color, texture)
}

// A *gap* is how far smoothing moves a pixel's luminance, leaving aside what the ceiling removes.
// It's the error of a pixel whose variance it belies.
inline fn with_belied(deviations: Floats, gaps: Floats, variance: Floats) -> Floats {
  claim every lane in 0..run_size {
    identical(
      result.lanes[lane],
      noisy_error(deviations.lanes[lane], gaps.lanes[lane], variance.lanes[lane]),
    )
  }

  explained = belying_deviations * variance.map(value => value.sqrt())
  gaps.or_else(deviations, lane => {
    (gaps.lanes[lane] > explained.lanes[lane]) & (gaps.lanes[lane] > deviations.lanes[lane])
  })
}

// A pixel with zero variance keeps its color, so its error is its gap if it's doubtful, or else 0.
inline fn with_doubts(
  around: Surroundings,
  deviations: Floats,
  gaps: Floats,
  variance: Floats,
  place: Int,
) -> Floats {
  proved require around.fits(), 0 < place < around.stride - run_size

  claim every lane in 0..run_size {
    identical(
      result.lanes[lane],
      if is_doubtful(around, variance.lanes[lane], place + lane) {
        gaps.lanes[lane]
      } else if variance.lanes[lane] == 0.0 {
        0.0
      } else {
        deviations.lanes[lane]
      },
    )
  }

  noisy = deviations.only(lane => variance.lanes[lane] != 0.0)
  if not has_zero(variance) or is_all_exact(around, place) { return noisy }

  doubtful = doubtful_lanes(around, variance, place)
  gaps.or_else(noisy, lane => doubtful[lane] != 0)
}

// Whether a run and all that touch it have zero variance, as in the sky.
inline fn is_all_exact(around: Surroundings, place: Int) -> Bool {
  claim if result {
    every dy in -1..2 {
      every at in place - 1..place + run_size + 1 { variance_at(around, at, dy) == 0.0 }
    }
  }

  for dy in -1..2 {
    (left, right) = (variances_at(around, place - 1, dy), variances_at(around, place + 1, dy))
    noisy = masks.bitmask_x16(lane => (left.lanes[lane] != 0.0) | (right.lanes[lane] != 0.0))
    if noisy != 0 { return false }
  }

  true
}

// Returns 1 for each valid pixel with zero variance that touches a noisy, valid one of its object.
inline fn doubtful_lanes(around: Surroundings, variance: Floats, place: Int) -> Labels {
  proved require around.fits(), 0 < place < around.stride - run_size

  claim every lane in 0..run_size {
    (result[lane] != 0) == is_doubtful(around, variance.lanes[lane], place + lane)
  }

  own = around.row.guides.at(around.stride, place)
  var touches = labels_of(_ => 0)
  for i in 0..9 {
    invariant every lane in 0..run_size {
      if own.kind[lane] != invalid {
        (touches[lane] != 0) == touches_noise(around, place + lane, i)
      }
    }

    (dy, at) = (i / 3 - 1, place + i % 3 - 1)
    (other, variances) =
      (around.source(dy).guides.at(around.stride, at), variances_at(around, at, dy))
    touches = labels_of(lane => {
      is_noise = (other.kind[lane] != invalid)
        & (other.object[lane] == own.object[lane])
        & (variances.lanes[lane] != 0.0)
      if is_noise { 1 } else { touches[lane] }
    })
  }

  labels_of(lane => {
    if (own.kind[lane] != invalid) & (variance.lanes[lane] == 0.0) { touches[lane] } else { 0 }
  })
}

// Loads a run of the frame's variances, from `dy` rows down. A lane that's outside the frame may
// get any number, since its guide is invalid.
inline fn variances_at(around: Surroundings, place: Int, dy: Int) -> Floats {
  claim every lane in 0..run_size {
    identical(result.lanes[lane], variance_at(around, place + lane, dy))
  }

  pixel = (around.y + dy) * around.frame.width + around.left + place - around.first
  if 0 <= pixel <= around.frame.variance.size - run_size {
    return Floats.load(around.frame.variance, pixel)
  }

  Floats.of(lane => around.frame.variance.get(pixel + lane) else 0.0)
}

inline fn has_zero(values: Floats) -> Bool {
  claim result or every lane in 0..run_size { values.lanes[lane] != 0.0 }

  masks.bitmask_x16(lane => values.lanes[lane] == 0.0) != 0
}

inline fn flawed_lanes(kind: Labels, kept: Floats, variance: Floats) -> u16 {
  claim every lane in 0..run_size {
    has_bit(result, lane)
      == (kind[lane] == invalid or (kept.lanes[lane] != 1.0 and variance.lanes[lane] != 0.0))
  }

  masks.bitmask_x16(lane => {
    (kind[lane] == invalid) | ((kept.lanes[lane] != 1.0) & (variance.lanes[lane] != 0.0))
  })
}

// Fills in an invalid pixel, or measures the light that was taken from a firefly.
fn mend(around: Surroundings, x: Size, edit colors: [F32], width: ProofOnly<Size>) -> Flaw {
  proved require around.is_sound(width), x < width, is_draft_color(around, x, rgb(colors, x))
  proved require flaw_at(around.frame, around.settings, around.left + x, around.y) is not none

  claim result.x == x
    and identical(
      some(result.kind),
      flaw_at(around.frame, around.settings, around.left + x, around.y),
    )
  claim every at in 0..width {
    identical(rgb(colors, at), if at == x { final_color(around, x) } else { rgb(old colors, at) })
  }

  pixel = around.y * around.frame.width + around.left + x
  if around.row.guides.kind_at(around.stride, around.first + x) != invalid {
    held = held_at(around.frame, pixel, around.settings.ceiling)
    removed =
      luminance(held.color) * (1.0 - around.details.kept_at(around.stride, around.first + x))
    return Flaw { x, kind: :tamed(removed) }
  }

  if around.frame.variance[pixel] != 0.0 {
    color = patched(around, x, width)
    (colors[3 * x], colors[3 * x + 1], colors[3 * x + 2]) = (color.r, color.g, color.b)
  }

  Flaw { x, kind: :invalid }
}
