// Turns a row of smoothed lighting back into a picture. Each run's errors are estimated as it's
// painted, while its numbers are at hand, and then the few invalid pixels are filled in.

part proofs/painting

import shading { Rgb }
import cpu/simd512
import ../denoise { Settings }
import ../frame { Frame }
import ../model/picture
import ../model/pixels { Input, input, input_at }
import ./estimating {
  Error, Errors, Flaw, are_flaws, error_at, estimate, expected_error, flaw_at, flawed_lanes,
  has_flaw, is_error, measure_flaw, texture_of,
}
import ./filling { patched }
import ./reading { LastRun, floored, line_of }
import ./runs { Colors, Floats, run_size }
import ./surroundings { Surroundings, neighbor_is_in_rows }

// A row's colors, and what it adds to its tiles' noise. The first two lists go on to the end of a
// run.
pub data PaintedRow { colors: List<F32> = [], errors: List<Errors> = [], flaws: List<Flaw> = [] }

// Whether this is the model's row `y`, for `width` pixels from the column `left`.
pub spec fn PaintedRow.is_right(
  self,
  frame: Frame,
  settings: Settings,
  left: Int,
  width: Int,
  y: Int,
) -> Bool {
  opaque
  are_flaws(@flaws, frame, settings, left, width, y) and every x in 0..width {
    identical(rgb(@colors, x), picture.color(frame, settings, left + x, y))
      and is_error(error_at(@errors, x), frame, settings, left + x, y)
  }
}

pub fn paint(around: Surroundings, width: Size, edit painted: PaintedRow) {
  proved require around.is_sound(width)

  claim painted.is_right(around.frame, around.settings, around.left, width, around.y)

  flawed = paint_valid(around, width, edit painted.colors, edit painted.errors)
  spec drafted = painted.colors
  prove every x in 0..width {
    is_draft(around, x, stroke(drafted, painted.errors, flawed, x))
  } by {
    stroke_is_draft(around, width, x)
  }

  painted.flaws.clear()
  var done: Size = 0
  while next_flawed(flawed, done) is some(x) and x < width {
    invariant done <= width
      and are_flaws(painted.flaws, around.frame, around.settings, around.left, done, around.y)
    invariant every at in 0..width {
      identical(
        rgb(painted.colors, at),
        if at < done { final_color(around, at) } else { rgb(drafted, at) },
      )
    }

    flaw = measure_flaw(around, x, proof_only(width))
    if flaw.kind is :invalid {
      paint_invalid(around, x, edit painted.colors, proof_only(width))
    }

    painted.flaws.push(flaw)
    done = x + 1
  }
}

// Returns the first pixel from `from` on whose bit is set.
inline fn next_flawed(flawed: [u16], from: Size) -> Size? {
  claim if result is some(x) { x >= from and is_flawed(flawed, x) }
  claim every x in from..(if result is some(found) { Int(found) } else { run_size * flawed.size }) {
    not is_flawed(flawed, x)
  }

  var x = Int(from)
  while x < run_size * flawed.size {
    mask = u64(flawed[x / run_size])
    if ((mask >> (x % run_size)) & 1) == 1 { return x }
    x += if mask == 0 { run_size - x % run_size } else { 1 }
  }

  none
}

// Paints every pixel as if it were valid, and returns a bit for each that has a flaw.
fn paint_valid(
  around: Surroundings,
  width: Size,
  edit colors: List<F32>,
  edit errors: List<Errors>,
) -> List<u16> {
  proved require around.y < around.frame.height, around.left + width <= around.frame.width

  claim run_size * result.size >= width
  claim every x in 0..width {
    identical(
      stroke(colors, errors, result, x),
      expected_stroke(around, input_at(around.frame, around.left + x, around.y), around.first + x),
    )
  }

  line = line_of(around.frame, around.left, around.y, width)
  var flawed = List.filled(width.ceil_div(run_size), u16(0))
  colors.grow_to(3 * flawed.size * run_size, 0.0)
  errors.grow_to(flawed.size, Errors {})
  paint_runs(around, line, 0, edit colors, edit errors, edit flawed)

  if width % run_size != 0 {
    paint_runs(
      around,
      LastRun(line).frame(),
      width / run_size,
      edit colors,
      edit errors,
      edit flawed,
    )
  }

  flawed
}

// Paints each whole run of `line`, which comes after `skipped` runs of the row.
simd fn paint_runs(
  around: Surroundings,
  line: Frame,
  skipped: Size,
  edit output: [F32],
  edit errors: [Errors],
  edit flawed: [u16],
) {
  spec from = skipped * run_size

  require line.is_one_row(), around.fits()
  require 0 < around.first, around.first + skipped * run_size + line.width < around.stride
  require output.size >= 3 * (skipped * run_size + line.width)
  require errors.size >= skipped + line.width / run_size
  require flawed.size >= skipped + line.width / run_size

  claim every x in 0..from + line.width / run_size * run_size {
    identical(
      stroke(output, errors, flawed, x),
      if x < from {
        stroke(old output, old errors, old flawed, x)
      } else {
        expected_stroke(around, input(line, x - from), around.first + x)
      },
    )
  }

  simd512.enable()
  for run in 0..line.width / run_size {
    painted = paint_run(around, line, run * run_size, around.first + (skipped + run) * run_size)
    painted.store(skipped + run, edit output, edit errors, edit flawed)
  }
}

type PaintedRun { color: Colors, errors: Errors, flawed: u16 }

inline fn PaintedRun.store(
  self,
  run: Int,
  edit output: [F32],
  edit errors: [Errors],
  edit flawed: [u16],
) {
  claim every x in 0..(run + 1) * run_size {
    identical(
      stroke(output, errors, flawed, x),
      if x < run * run_size {
        stroke(old output, old errors, old flawed, x)
      } else {
        @lane(x - run * run_size)
      },
    )
  }

  @color.store(edit output, run * run_size)
  errors[run] = @errors
  flawed[run] = @flawed
}

inline fn paint_run(around: Surroundings, line: Frame, x: Int, place: Int) -> PaintedRun {
  proved require line.is_one_row(), 0 <= x <= line.width - run_size
  proved require around.fits(), 0 < place < around.stride - run_size

  claim every lane in 0..run_size {
    identical(result.lane(lane), expected_stroke(around, input(line, x + lane), place + lane))
  }

  texture = floored(Colors.load(line.albedo, x))
  prove every lane in 0..run_size {
    identical(texture.lane(lane), texture_of(input(line, x + lane).albedo))
  }

  color = with_exact_pixels(around.row.lights.at(around.stride, place).color * texture, line, x)
  PaintedRun {
    color,
    errors: estimate(around, line, x, place, color),
    flawed: flawed_lanes(around, line, x, place),
  }
}

// These are copied, since dividing by the albedo and multiplying again would round them.
inline fn with_exact_pixels(color: Colors, line: Frame, x: Int) -> Colors {
  proved require line.is_one_row(), 0 <= x <= line.width - run_size

  claim every lane in 0..run_size {
    own = input(line, x + lane)
    identical(result.lane(lane), if own.variance == 0.0 { own.color } else { color.lane(lane) })
  }

  variance = Floats.load(line.variance, x)
  if not variance.has_zero() { return color }

  original = Colors.load(line.color, x)
  Colors {
    red: original.red.or_else(color.red, lane => variance.lanes[lane] == 0.0),
    green: original.green.or_else(color.green, lane => variance.lanes[lane] == 0.0),
    blue: original.blue.or_else(color.blue, lane => variance.lanes[lane] == 0.0),
  }
}

// An invalid pixel is filled in, unless its variance is zero, and so it has kept its color.
fn paint_invalid(around: Surroundings, x: Size, edit colors: [F32], width: ProofOnly<Size>) {
  proved require around.is_sound(width), x < width, is_draft_color(around, x, rgb(colors, x))
  proved require not input_at(around.frame, around.left + x, around.y).is_valid()

  claim every at in 0..width {
    identical(rgb(colors, at), if at == x { final_color(around, x) } else { rgb(old colors, at) })
  }

  if around.frame.variance[around.pixel(x)] != 0.0 {
    color = patched(around, x, width)
    (colors[3 * x], colors[3 * x + 1], colors[3 * x + 2]) = (color.r, color.g, color.b)
  }
}
