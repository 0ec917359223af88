// Turns a row of smoothed lighting back into a picture, and says how much noise each pixel has
// left.

import masks
import shading { Rgb }
import cpu/simd512
import ../frame { Frame, is_valid_color }
import ../plain/lighting as plain_lighting { black, luminance }
import ../tiles { DarkLevel }
import ./reading { LastRun, floored, reflected_share }
import ./rows { DetailRow, Source, Stride, invalid }
import ./runs { Colors, Floats, run_size }

// A row's colors, and what it adds to its tiles' noise. Errors are shares of a pixel's brightness.
// The first two lists go on to the end of a run.
pub data PaintedRow {
  colors: List<F32> = [],
  squared_errors: List<F64> = [],
  flaws: List<Flaw> = [],
}

// Few pixels are invalid or have been tamed, so those are listed.
pub data Flaw { x: Size, kind: FlawKind }
pub type FlawKind = invalid | tamed(F64)

// The part of the row `y` that begins at the column `left`, which is at the place `first`.
pub data Painter {
  frame: Frame,
  y: Size,
  left: Size,
  first: Size,
  stride: Stride,
  above: Source,
  row: Source,
  below: Source,
  details: read DetailRow,
  dark_level: DarkLevel,
}

pub fn Painter.paint(self, width: Size, edit painted: PaintedRow) {
  line = @frame.part(@y * @frame.width + @left, width)
  var flawed = List.filled(width.ceil_div(run_size), u16(0))
  painted.colors.grow_to(3 * flawed.size * run_size, 0.0)
  painted.squared_errors.grow_to(flawed.size * run_size, 0.0)
  @paint_runs(line, @first, edit painted.colors, edit painted.squared_errors, edit flawed)

  done = width - width % run_size
  if done < width {
    @paint_runs(
      LastRun(line).frame(),
      @first + done,
      edit painted.colors[3 * done..],
      edit painted.squared_errors[done..],
      edit flawed[done / run_size..],
    )
  }

  painted.flaws.clear()
  for run, mask in flawed {
    var rest = u64(mask)
    while rest != 0 {
      x = run * run_size + masks.first_set_bit(rest)
      if x < width {
        painted.flaws.push(@mend(x, edit painted.colors[3 * x..3 * x + 3]))
      }

      rest = masks.clear_first_set_bit(rest)
    }
  }
}

// Paints each whole run of `line`, and sets a bit in `flawed` for each pixel that `mend` has to
// see.
simd fn Painter.paint_runs(
  self,
  line: Frame,
  first: Size,
  edit output: [F32],
  edit squared_errors: [F64],
  edit flawed: [u16],
) {
  require line.is_one_row(), @row.fits(@stride), @details.fits(@stride)
  require first + line.width <= @stride, output.size >= 3 * line.width
  require squared_errors.size >= line.width, flawed.size >= line.width / run_size

  simd512.enable()
  for run in 0..line.width / run_size {
    x = run * run_size
    (lights, kind) = (@row.lights.at(@stride, first + x), @row.guides.at(@stride, first + x).kind)
    (variance, kept) = (Floats.load(line.variance, x), @details.at(@stride, first + x).kept)
    texture = floored(Colors.load(line.albedo, x))
    color = lights.color * texture
    color.store(edit output, x)

    // These are copied, since dividing by the albedo and multiplying again would round them.
    if masks.bitmask_x16(lane => variance.lanes[lane] == 0.0) != 0 {
      original = Colors.load(line.color, x)
      Colors {
        red: original.red.or_else(color.red, lane => variance.lanes[lane] == 0.0),
        green: original.green.or_else(color.green, lane => variance.lanes[lane] == 0.0),
        blue: original.blue.or_else(color.blue, lane => variance.lanes[lane] == 0.0),
      }.store(edit output, x)
    }

    brightness = color.luminance()
    deviation = lights.variance.map(value => value.sqrt()) * reflected_share(lights.color, texture)
    for lane in 0..run_size {
      error = F64(deviation.lanes[lane]) * (1.0 / (F64(brightness.lanes[lane]) + @dark_level))
      squared = if variance.lanes[lane] == 0.0 { 0.0 } else { error * error }
      squared_errors[x + lane] = if kind[lane] == invalid { 1.0 } else { squared }
    }

    flawed[run] = masks.bitmask_x16(lane => {
      (kind[lane] == invalid) | ((kept.lanes[lane] != 1.0) & (variance.lanes[lane] != 0.0))
    })
  }
}

// Fills in an invalid pixel, or measures the light that was taken from a firefly.
fn Painter.mend(self, x: Size, edit output: [F32]) -> Flaw {
  pixel = @y * @frame.width + @left + x
  if @row.guides.kind_at(@stride, @first + x) != invalid {
    brightness = luminance(Rgb { r: output[0], g: output[1], b: output[2] })
    removed = luminance(@frame.color_at(pixel)) * (1.0 - @details.kept_at(@stride, @first + x))
    return Flaw { x, kind: :tamed(F64(removed) * (1.0 / (F64(brightness) + @dark_level))) }
  }

  if @frame.variance[pixel] != 0.0 {
    color = @patched(pixel, @first + x)
    output.copy_from([color.r, color.g, color.b])
  }

  Flaw { x, kind: :invalid }
}

// Blends the valid pixels of its object that touch an invalid one, or else returns black.
fn Painter.patched(self, pixel: Size, place: Size) -> Rgb {
  var colors = black, albedos = black, count: F32 = 0.0
  for dy in -1..=1 {
    source = if dy < 0 { @above } else if dy == 0 { @row } else { @below }
    for dx in -1..=1 {
      neighbor = pixel + dy * @frame.width + dx
      is_valid = source.guides.kind_at(@stride, place + dx) != invalid
      if is_valid and @frame.object[neighbor] == @frame.object[pixel] {
        texture = plain_lighting.floored(@frame.albedo_at(neighbor))
        colors += source.lights.color_at(@stride, place + dx) * texture
        albedos += texture
        count += 1.0
      }
    }
  }

  if count == 0.0 { return black }

  albedo = @frame.albedo_at(pixel)
  if is_valid_color(albedo) {
    colors / albedos * plain_lighting.floored(albedo)
  } else {
    colors / count
  }
}
