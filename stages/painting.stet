// Turns a row of smoothed lighting back into a picture, and says how much noise each pixel has
// left.

part proofs/painting

import masks
import shading { Rgb }
import cpu/simd512
import ../denoise { Settings }
import ../frame { Frame, is_valid_color }
import ../model/noise
import ../model/picture { guide_at }
import ../model/pixels { Input, input, input_at }
import ../model/steps
import ../plain/ceiling { held_at }
import ../plain/guides { dark_channels, max_depth_error, max_normal_distance, nearness_of }
import ../plain/lighting as plain_lighting { Light, black, luminance }
import ../plain/noise as plain_noise { belying_deviations }
import ./distances { is_near_noise, is_noise_of }
import ./reading { Held, LastRun, counted, floored, line_of, reflected_share }
import ./rows { DetailRow, Lights, Source, Stride, invalid }
import ./runs { Colors, Floats, Labels, labels_of, run_size }

// A row's colors, and what it adds to its tiles' noise. The first two lists go on to the end of a
// run.
pub data PaintedRow { colors: List<F32> = [], errors: List<Errors> = [], flaws: List<Flaw> = [] }

// What's left of a run's noise. The floats are luminances, and an invalid pixel only has the last.
pub data Errors {
  kind: Labels = [invalid; run_size],
  // How far a pixel is thought to be from the truth.
  deviation: Floats = Floats.all(0.0),
  // What smoothing gives it. An exact pixel may not have been smoothed, unless it's doubtful.
  smoothed: Floats = Floats.all(0.0),
  // What it adds to the picture's brightness.
  brightness: Floats = Floats.all(0.0),
}

// Few pixels are invalid or have been tamed, so those are listed, with the luminance that was
// taken.
pub data Flaw { x: Size, kind: FlawKind }
pub type FlawKind = invalid | tamed(F32)

// The part of the row `y` that begins at the column `left`, which is at the place `first`.
pub data Painter {
  frame: Frame,
  y: Size,
  left: Size,
  first: Size,
  stride: Stride,
  above: Source,
  row: Source,
  below: Source,
  details: read DetailRow,
  settings: Settings,
}

inline fn Painter.fits(self) -> Bool {
  @above.fits(@stride) and @row.fits(@stride) and @below.fits(@stride) and @details.fits(@stride)
}

// Whether the rows agree with the model, as far as painting this many pixels needs.
pub spec fn Painter.is_sound(self, width: Int) -> Bool {
  @frame.is_whole()
    and @y < @frame.height
    and @left + width <= @frame.width
    and run_size <= @first <= @stride - run_size - width
    and @has_light(@above, -1, width)
    and @has_light(@row, 0, width)
    and @has_light(@below, 1, width)
    and @details.fits(@stride)
    and every x in 0..width {
      if input_at(@frame, @left + x, @y).is_valid() {
        identical(
          @details.detail(@first + x),
          picture.detail(@frame, @settings.ceiling, @left + x, @y),
        )
      }
    }
}

// Noise counts from one column further on each side, since that can make a pixel doubtful.
pub spec fn Painter.has_light(self, source: Source, dy: Int, width: Int) -> Bool {
  (left, right) = (max(@left - 1, 0), min(@left + width + 1, @frame.width))
  source.fits(@stride) and every place in @first - 1..@first + width + 1 {
    (x, y) = (@left + place - @first, @y + dy)
    identical(source.guides.guide(place), guide_at(@frame, x, y))
      and (not is_near_noise(@frame, left, right, x, y, 1)
        or picture.is_light(
          @frame,
          @settings.ceiling,
          @settings.passes,
          x,
          y,
          source.lights.light(place),
        ))
  }
}

// Whether this is the model's row `y`, for `width` pixels from the column `left`.
pub spec fn PaintedRow.is_right(
  self,
  frame: Frame,
  settings: Settings,
  left: Int,
  width: Int,
  y: Int,
) -> Bool {
  opaque
  are_flaws(@flaws, frame, settings, left, width, y) and every x in 0..width {
    identical(rgb(@colors, x), picture.color(frame, settings, left + x, y))
      and is_error(error_at(@errors, x), frame, settings, left + x, y)
  }
}

pub fn Painter.paint(self, width: Size, edit painted: PaintedRow) {
  proved require @is_sound(width)

  claim painted.is_right(@frame, @settings, @left, width, @y)

  flawed = @paint_valid(width, edit painted.colors, edit painted.errors)
  spec drafted = painted.colors
  prove every x in 0..width { @is_draft(x, stroke(drafted, painted.errors, flawed, x)) } by {
    stroke_is_draft(self, width, x)
  }

  painted.flaws.clear()
  var done: Size = 0
  while next_flawed(flawed, done) is some(x) and x < width {
    invariant done <= width and are_flaws(painted.flaws, @frame, @settings, @left, done, @y)
    invariant every at in 0..width {
      identical(rgb(painted.colors, at), if at < done { @color(at) } else { rgb(drafted, at) })
    }

    painted.flaws.push(@mend(x, edit painted.colors, proof_only(width)))
    done = x + 1
  }
}

// Returns the first pixel from `from` on whose bit is set.
inline fn next_flawed(flawed: [u16], from: Size) -> Size? {
  claim if result is some(x) { x >= from and is_flawed(flawed, x) }
  claim every x in from..(if result is some(found) { Int(found) } else { run_size * flawed.size }) {
    not is_flawed(flawed, x)
  }

  var x = Int(from)
  while x < run_size * flawed.size {
    mask = u64(flawed[x / run_size])
    if ((mask >> (x % run_size)) & 1) == 1 { return x }
    x += if mask == 0 { run_size - x % run_size } else { 1 }
  }

  none
}

// Paints every pixel as if it were valid, and returns a bit for each that `mend` has to see.
fn Painter.paint_valid(
  self,
  width: Size,
  edit colors: List<F32>,
  edit errors: List<Errors>,
) -> List<u16> {
  proved require @y < @frame.height, @left + width <= @frame.width

  claim run_size * result.size >= width
  claim every x in 0..width {
    identical(
      stroke(colors, errors, result, x),
      @stroke(input_at(@frame, @left + x, @y), @first + x),
    )
  }

  line = line_of(@frame, @left, @y, width)
  var flawed = List.filled(width.ceil_div(run_size), u16(0))
  colors.grow_to(3 * flawed.size * run_size, 0.0)
  errors.grow_to(flawed.size, Errors {})
  @paint_runs(line, 0, edit colors, edit errors, edit flawed)

  if width % run_size != 0 {
    @paint_runs(LastRun(line).frame(), width / run_size, edit colors, edit errors, edit flawed)
  }

  flawed
}

// Paints each whole run of `line`, which comes after `skipped` runs of the row.
simd fn Painter.paint_runs(
  self,
  line: Frame,
  skipped: Size,
  edit output: [F32],
  edit errors: [Errors],
  edit flawed: [u16],
) {
  spec from = skipped * run_size

  require line.is_one_row(), @fits()
  require 0 < @first, @first + skipped * run_size + line.width < @stride
  require output.size >= 3 * (skipped * run_size + line.width)
  require errors.size >= skipped + line.width / run_size
  require flawed.size >= skipped + line.width / run_size

  claim every x in 0..from + line.width / run_size * run_size {
    identical(
      stroke(output, errors, flawed, x),
      if x < from {
        stroke(old output, old errors, old flawed, x)
      } else {
        @stroke(input(line, x - from), @first + x)
      },
    )
  }

  simd512.enable()
  for run in 0..line.width / run_size {
    painted = @paint_run(line, run * run_size, @first + (skipped + run) * run_size)
    painted.store(skipped + run, edit output, edit errors, edit flawed)
  }
}

type PaintedRun { color: Colors, errors: Errors, flawed: u16 }

inline fn PaintedRun.store(
  self,
  run: Int,
  edit output: [F32],
  edit errors: [Errors],
  edit flawed: [u16],
) {
  claim every x in 0..(run + 1) * run_size {
    identical(
      stroke(output, errors, flawed, x),
      if x < run * run_size {
        stroke(old output, old errors, old flawed, x)
      } else {
        @lane(x - run * run_size)
      },
    )
  }

  @color.store(edit output, run * run_size)
  errors[run] = @errors
  flawed[run] = @flawed
}

inline fn Painter.paint_run(self, line: Frame, x: Int, place: Int) -> PaintedRun {
  proved require line.is_one_row(), 0 <= x <= line.width - run_size
  proved require @fits(), 0 < place < @stride - run_size

  claim every lane in 0..run_size {
    identical(result.lane(lane), @stroke(input(line, x + lane), place + lane))
  }

  (lights, kind) = (@row.lights.at(@stride, place), @row.guides.at(@stride, place).kind)
  (variance, kept) = (Floats.load(line.variance, x), @details.at(@stride, place).kept)
  texture = floored(Colors.load(line.albedo, x))
  prove every lane in 0..run_size {
    own = input(line, x + lane)
    identical(texture.lane(lane), texture_of(own.albedo))
      and identical(variance.lanes[lane], own.variance)
  }

  prove every lane in 0..run_size {
    (kind[lane] == invalid) == (@row.guides.guide(place + lane) is none)
  }

  smoothed = lights.color * texture
  color = with_exact_pixels(smoothed, line, x)
  held = Held.load(line, x, @settings.ceiling)
  gaps = (held.color.luminance() - smoothed.luminance()).map(value => value.abs())
  deviations = with_belied(deviations_of(lights, texture), gaps, held.variance)
  PaintedRun {
    color,
    errors: Errors {
      kind,
      deviation: @with_doubts(deviations, gaps, variance, place),
      smoothed: smoothed.luminance(),
      brightness: counted(color).luminance().only(lane => kind[lane] != invalid),
    },
    flawed: flawed_lanes(kind, kept, variance),
  }
}

// These are copied, since dividing by the albedo and multiplying again would round them.
inline fn with_exact_pixels(color: Colors, line: Frame, x: Int) -> Colors {
  proved require line.is_one_row(), 0 <= x <= line.width - run_size

  claim every lane in 0..run_size {
    own = input(line, x + lane)
    identical(result.lane(lane), if own.variance == 0.0 { own.color } else { color.lane(lane) })
  }

  variance = Floats.load(line.variance, x)
  if not has_zero(variance) { return color }

  original = Colors.load(line.color, x)
  Colors {
    red: original.red.or_else(color.red, lane => variance.lanes[lane] == 0.0),
    green: original.green.or_else(color.green, lane => variance.lanes[lane] == 0.0),
    blue: original.blue.or_else(color.blue, lane => variance.lanes[lane] == 0.0),
  }
}

inline fn deviations_of(lights: Lights, texture: Colors) -> Floats {
  claim every lane in 0..run_size {
    identical(result.lanes[lane], deviation_of(lights.lane(lane), texture.lane(lane)))
  }

  lights.variance.map(value => value.sqrt()) * reflected_share(lights.color, texture)
}

// A *gap* is how far smoothing moves a pixel's luminance, leaving aside what the ceiling removes.
// It's the error of a pixel whose variance it belies.
inline fn with_belied(deviations: Floats, gaps: Floats, variance: Floats) -> Floats {
  claim every lane in 0..run_size {
    identical(
      result.lanes[lane],
      noisy_error(deviations.lanes[lane], gaps.lanes[lane], variance.lanes[lane]),
    )
  }

  explained = belying_deviations * variance.map(value => value.sqrt())
  gaps.or_else(deviations, lane => {
    (gaps.lanes[lane] > explained.lanes[lane]) & (gaps.lanes[lane] > deviations.lanes[lane])
  })
}

// A pixel with zero variance keeps its color, so its error is its gap if it's doubtful, or else 0.
inline fn Painter.with_doubts(
  self,
  deviations: Floats,
  gaps: Floats,
  variance: Floats,
  place: Int,
) -> Floats {
  proved require @fits(), 0 < place < @stride - run_size

  claim every lane in 0..run_size {
    identical(
      result.lanes[lane],
      if @is_doubtful(variance.lanes[lane], place + lane) {
        gaps.lanes[lane]
      } else if variance.lanes[lane] == 0.0 {
        0.0
      } else {
        deviations.lanes[lane]
      },
    )
  }

  noisy = deviations.only(lane => variance.lanes[lane] != 0.0)
  if not has_zero(variance) or @is_all_exact(place) { return noisy }

  doubtful = @doubtful_lanes(variance, place)
  gaps.or_else(noisy, lane => doubtful[lane] != 0)
}

// Whether a run and all that touch it have zero variance, as in the sky.
inline fn Painter.is_all_exact(self, place: Int) -> Bool {
  claim if result {
    every dy in -1..2 {
      every at in place - 1..place + run_size + 1 { @variance(at, dy) == 0.0 }
    }
  }

  for dy in -1..2 {
    (left, right) = (@variances(place - 1, dy), @variances(place + 1, dy))
    noisy = masks.bitmask_x16(lane => (left.lanes[lane] != 0.0) | (right.lanes[lane] != 0.0))
    if noisy != 0 { return false }
  }

  true
}

// Returns 1 for each valid pixel with zero variance that touches a noisy, valid one of its object.
inline fn Painter.doubtful_lanes(self, variance: Floats, place: Int) -> Labels {
  proved require @fits(), 0 < place < @stride - run_size

  claim every lane in 0..run_size {
    (result[lane] != 0) == @is_doubtful(variance.lanes[lane], place + lane)
  }

  own = @row.guides.at(@stride, place)
  var touches = labels_of(_ => 0)
  for i in 0..9 {
    invariant every lane in 0..run_size {
      if own.kind[lane] != invalid { (touches[lane] != 0) == @touches_noise(place + lane, i) }
    }

    (dy, at) = (i / 3 - 1, place + i % 3 - 1)
    (other, variances) = (@source(dy).guides.at(@stride, at), @variances(at, dy))
    touches = labels_of(lane => {
      is_noise = (other.kind[lane] != invalid)
        & (other.object[lane] == own.object[lane])
        & (variances.lanes[lane] != 0.0)
      if is_noise { 1 } else { touches[lane] }
    })
  }

  labels_of(lane => {
    if (own.kind[lane] != invalid) & (variance.lanes[lane] == 0.0) { touches[lane] } else { 0 }
  })
}

// Loads a run of the frame's variances, from `dy` rows down. A lane that's outside the frame may
// get any number, since its guide is invalid.
inline fn Painter.variances(self, place: Int, dy: Int) -> Floats {
  claim every lane in 0..run_size { identical(result.lanes[lane], @variance(place + lane, dy)) }

  pixel = (@y + dy) * @frame.width + @left + place - @first
  if 0 <= pixel <= @frame.variance.size - run_size { return Floats.load(@frame.variance, pixel) }
  Floats.of(lane => @frame.variance.get(pixel + lane) else 0.0)
}

inline fn has_zero(values: Floats) -> Bool {
  claim result or every lane in 0..run_size { values.lanes[lane] != 0.0 }

  masks.bitmask_x16(lane => values.lanes[lane] == 0.0) != 0
}

inline fn flawed_lanes(kind: Labels, kept: Floats, variance: Floats) -> u16 {
  claim every lane in 0..run_size {
    has_bit(result, lane)
      == (kind[lane] == invalid or (kept.lanes[lane] != 1.0 and variance.lanes[lane] != 0.0))
  }

  masks.bitmask_x16(lane => {
    (kind[lane] == invalid) | ((kept.lanes[lane] != 1.0) & (variance.lanes[lane] != 0.0))
  })
}

// Fills in an invalid pixel, or measures the light that was taken from a firefly.
fn Painter.mend(self, x: Size, edit colors: [F32], width: ProofOnly<Size>) -> Flaw {
  proved require @is_sound(width), x < width, @is_draft_color(x, rgb(colors, x))
  proved require flaw_at(@frame, @settings, @left + x, @y) is not none

  claim result.x == x and identical(some(result.kind), flaw_at(@frame, @settings, @left + x, @y))
  claim every at in 0..width {
    identical(rgb(colors, at), if at == x { @color(x) } else { rgb(old colors, at) })
  }

  pixel = @y * @frame.width + @left + x
  if @row.guides.kind_at(@stride, @first + x) != invalid {
    held = held_at(@frame, pixel, @settings.ceiling)
    removed = luminance(held.color) * (1.0 - @details.kept_at(@stride, @first + x))
    return Flaw { x, kind: :tamed(removed) }
  }

  if @frame.variance[pixel] != 0.0 {
    color = @patched(x, width)
    (colors[3 * x], colors[3 * x + 1], colors[3 * x + 2]) = (color.r, color.g, color.b)
  }

  Flaw { x, kind: :invalid }
}

// Blends the valid pixels of its object that touch an invalid one, or else returns black. Those on
// another surface only count if there are none on its own, and then its texture can't brighten
// them.
fn Painter.patched(self, x: Size, width: ProofOnly<Size>) -> Rgb {
  spec own = input_at(@frame, @left + x, @y)
  spec donors = picture.donors(@frame, @settings, @left + x, @y)

  proved require @is_sound(width), x < width, own.variance != 0.0

  claim identical(result, steps.patched(own.albedo, donors))

  var total = @donations(x, true, width)
  has_alike = total.count > 0.0
  if not has_alike { total = @donations(x, false, width) }
  if total.count == 0.0 { return black }

  proof pixels.input_is_in_buffers(@frame, @left + x, @y)
  (albedo, mean) = (@frame.albedo_at(@y * @frame.width + @left + x), total.colors / total.count)
  if not is_valid_color(albedo) { return mean }

  textured = total.colors / total.albedos * plain_lighting.floored(albedo)
  if has_alike { textured } else { textured.min(mean) }
}

// Sums over the pixels that fill in an invalid one.
type Donations { colors: Rgb = black, albedos: Rgb = black, count: F32 = 0.0 }

fn Painter.donations(self, x: Size, only_alike: Bool, width: ProofOnly<Size>) -> Donations {
  spec own = input_at(@frame, @left + x, @y)
  spec donors = picture.donors(@frame, @settings, @left + x, @y)

  proved require @is_sound(width), x < width, own.variance != 0.0

  claim identical(result.modeled(), steps.donations(donors, only_alike, 9))

  pixel = @y * @frame.width + @left + x
  var total = Donations {}
  for i in 0..9 {
    invariant identical(total.modeled(), steps.donations(donors, only_alike, i))

    (dx, dy) = (i % 3 - 1, i / 3 - 1)
    (source, place, neighbor) = (@source(dy), @first + x + dx, pixel + dy * @frame.width + dx)
    proof donor_is_in_rows(self, width, x, dx, dy)
    prove identical(donors[i], picture.donor(@frame, @settings, own, @left + x + dx, @y + dy))
    is_valid = source.guides.kind_at(@stride, place) != invalid
    is_donor = is_valid and @frame.object[neighbor] == @frame.object[pixel]
    if is_donor and (not only_alike or is_alike(@frame, pixel, neighbor)) {
      texture = plain_lighting.floored(@frame.albedo_at(neighbor))
      total.colors += source.lights.color_at(@stride, place) * texture
      total.albedos += texture
      total.count += 1.0
    }
  }

  total
}

// Whether a neighbor is on an invalid pixel's surface, by those of its guides that are usable.
fn is_alike(frame: Frame, pixel: Int, neighbor: Int) -> Bool {
  claim if frame.is_whole() {
    result == steps.is_alike(input(frame, pixel), input(frame, neighbor))
  }

  (albedo, depth, normal) = (frame.albedo_at(pixel), frame.depth[pixel], frame.normal_at(pixel))
  if is_valid_color(albedo) and dark_channels(albedo) != dark_channels(frame.albedo_at(neighbor)) {
    return false
  }

  step = (nearness_of(frame.depth[neighbor]) - nearness_of(depth)).abs()
  if depth >= 0.0 and step > nearness_of(depth) * max_depth_error { return false }

  turn = (frame.normal_at(neighbor) - normal).length_squared()
  not (normal.is_finite() and turn >= max_normal_distance * max_normal_distance)
}

inline fn Painter.source(self, dy: Int) -> Source {
  if dy < 0 { @above } else if dy == 0 { @row } else { @below }
}
