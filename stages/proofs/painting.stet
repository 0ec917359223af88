// Why painting a row in runs, and then mending a few pixels, gives the model's row.

part of painting

spec fn Painter.color(self, x: Int) -> Rgb { picture.color(@frame, @settings, @left + x, @y) }

pub spec fn rgb(colors: [F32], x: Int) -> Rgb {
  Rgb {
    r: colors.get(3 * x) else 0.0,
    g: colors.get(3 * x + 1) else 0.0,
    b: colors.get(3 * x + 2) else 0.0,
  }
}

spec fn is_flawed(flawed: [u16], x: Int) -> Bool {
  x >= 0 and has_bit(flawed.get(x / run_size) else 0, x % run_size)
}

pub spec fn flaw_at(frame: Frame, settings: Settings, x: Int, y: Int) -> FlawKind? {
  if not input_at(frame, x, y).is_valid() { return :invalid }
  removed = noise.removed(frame, settings, x, y) else return none
  :tamed(removed)
}

// The column that follows the first `count` flaws.
pub spec fn after_flaws(flaws: [Flaw], count: Int) -> Int {
  if flaws.get(count - 1) is some(flaw) { flaw.x + 1 } else { 0 }
}

pub spec fn is_flawless(frame: Frame, settings: Settings, left: Int, right: Int, y: Int) -> Bool {
  every x in left..right { flaw_at(frame, settings, x, y) is none }
}

// Whether these are just the flaws of `width` pixels, in order.
pub spec fn are_flaws(
  flaws: [Flaw],
  frame: Frame,
  settings: Settings,
  left: Int,
  width: Int,
  y: Int,
) -> Bool {
  end = after_flaws(flaws, flaws.size)
  is_flawless(frame, settings, left + end, left + width, y) and every i, flaw in flaws {
    after_flaws(flaws, i) <= flaw.x < width
      and is_flawless(frame, settings, left + after_flaws(flaws, i), left + flaw.x, y)
      and identical(some(flaw.kind), flaw_at(frame, settings, left + flaw.x, y))
  }
}

// One lane of an Errors.
pub spec data Error { is_valid: Bool, deviation: F32, smoothed: F32, brightness: F32 }

pub spec fn Errors.lane(self, lane: Int) -> Error {
  require 0 <= lane < run_size

  Error {
    is_valid: @kind[lane] != invalid,
    deviation: @deviation.lanes[lane],
    smoothed: @smoothed.lanes[lane],
    brightness: @brightness.lanes[lane],
  }
}

pub spec fn error_at(errors: [Errors], x: Int) -> Error? {
  if 0 <= x < run_size * errors.size { errors[x / run_size].lane(x % run_size) } else { none }
}

// Whether this is what the model says of a pixel.
pub spec fn is_error(error: Error?, frame: Frame, settings: Settings, x: Int, y: Int) -> Bool {
  opaque
  found = error else return false
  own = input_at(frame, x, y)
  if not identical(found.brightness, noise.brightness(frame, settings, x, y)) { return false }
  if not own.is_valid() { return not found.is_valid }

  is_exact = own.variance == 0.0 and not noise.is_doubtful(frame, x, y)
  found.is_valid
    and identical(found.deviation, noise.deviation(frame, settings, x, y))
    and (is_exact or identical(found.smoothed, noise.smoothed(frame, settings, x, y)))
}

// What a run leaves for one pixel.
spec data Stroke { color: Rgb, error: Error?, is_flawed: Bool }

spec fn stroke(colors: [F32], errors: [Errors], flawed: [u16], x: Int) -> Stroke {
  Stroke { color: rgb(colors, x), error: error_at(errors, x), is_flawed: is_flawed(flawed, x) }
}

spec fn PaintedRun.lane(self, lane: Int) -> Stroke {
  require 0 <= lane < run_size

  Stroke { color: @color.lane(lane), error: @errors.lane(lane), is_flawed: has_bit(@flawed, lane) }
}

spec fn texture_of(albedo: Rgb) -> Rgb {
  floor = plain_lighting.min_albedo
  albedo.map(channel => if channel > floor { channel } else { floor })
}

spec fn deviation_of(light: Light, texture: Rgb) -> F32 {
  light.variance.sqrt() * plain_lighting.reflected_share(light.color, texture)
}

spec fn gap_of(own: Rgb, smoothed: Rgb) -> F32 { (luminance(own) - luminance(smoothed)).abs() }

spec fn noisy_error(deviation: F32, gap: F32, variance: F32) -> F32 {
  if gap > belying_deviations * variance.sqrt() and gap > deviation { gap } else { deviation }
}

spec fn Painter.variance(self, place: Int, dy: Int) -> F32 {
  @frame.variance.get((@y + dy) * @frame.width + @left + place - @first) else 0.0
}

// Whether this one of the 3 by 3 around a place is noisy, valid and on its object.
spec fn Painter.is_noise(self, place: Int, i: Int) -> Bool {
  (dy, at) = (i / 3 - 1, place + i % 3 - 1)
  source = if dy < 0 { @above } else if dy == 0 { @row } else { @below }
  @row.guides.guide(place) is some(own)
    and source.guides.guide(at) is some(other)
    and other.object == own.object
    and @variance(at, dy) != 0.0
}

// Whether any of the first `count` is.
spec fn Painter.touches_noise(self, place: Int, count: Int) -> Bool {
  any i in 0..count { @is_noise(place, i) }
}

spec fn Painter.is_doubtful(self, variance: F32, place: Int) -> Bool {
  variance == 0.0 and @touches_noise(place, 9)
}

spec fn Painter.stroke(self, own: Input, place: Int) -> Stroke {
  (light, is_invalid) = (@row.lights.light(place), @row.guides.guide(place) is none)
  color = light.color * texture_of(own.albedo)
  held = own.held(@settings.ceiling)
  deviation: F32 = if @is_doubtful(own.variance, place) {
    gap_of(held.color, color)
  } else if own.variance == 0.0 {
    0.0
  } else {
    left = deviation_of(light, texture_of(own.albedo))
    noisy_error(left, gap_of(held.color, color), held.variance)
  }

  painted = if own.variance == 0.0 { own.color } else { color }
  brightness: F32 = if is_invalid { 0.0 } else { luminance(pixels.counted(painted)) }
  Stroke {
    color: painted,
    error: Error { is_valid: not is_invalid, deviation, smoothed: luminance(color), brightness },
    is_flawed: is_invalid or (@details.detail(place).kept != 1.0 and own.variance != 0.0),
  }
}

// Whether this is the pixel's color, unless it has yet to be filled in.
spec fn Painter.is_draft_color(self, x: Int, color: Rgb) -> Bool {
  own = input_at(@frame, @left + x, @y)
  identical(color, @color(x)) or (own.variance != 0.0 and not own.is_valid())
}

spec fn Painter.is_draft(self, x: Int, found: Stroke) -> Bool {
  @is_draft_color(x, found.color)
    and is_error(found.error, @frame, @settings, @left + x, @y)
    and found.is_flawed == (flaw_at(@frame, @settings, @left + x, @y) is not none)
}

proof fn stroke_is_draft(painter: Painter, width: Int, x: Int) {
  spec own = input_at(painter.frame, painter.left + x, painter.y)

  require painter.is_sound(width), 0 <= x < width

  claim painter.is_draft(x, painter.stroke(own, painter.first + x))

  if own.variance != 0.0 { donor_is_in_rows(painter, width, x, 0, 0) }
}

spec fn Donations.modeled(self) -> steps.Donations {
  steps.Donations { colors: @colors, albedos: @albedos, count: @count }
}

// The rows have the model's light for each pixel of its object that touches a noisy one.
proof fn donor_is_in_rows(painter: Painter, width: Int, x: Int, dx: Int, dy: Int) {
  spec frame = painter.frame
  spec column = painter.left + x
  spec own = input_at(frame, column, painter.y)
  spec other = input_at(frame, column + dx, painter.y + dy)
  spec place = painter.first + x + dx

  require painter.is_sound(width), 0 <= x < width, -1 <= dx <= 1, -1 <= dy <= 1, own.variance != 0.0

  claim painter.source(dy).fits(painter.stride)
    and identical(painter.source(dy).guides.guide(place), other.guide())
  claim if other.is_valid() {
    other.is_at(frame, painter.y * frame.width + column + dy * frame.width + dx)
  }

  claim if other.object == own.object {
    picture.is_light(
      frame,
      painter.settings.ceiling,
      painter.settings.passes,
      column + dx,
      painter.y + dy,
      painter.source(dy).lights.light(place),
    )
  }

  prove if other.object == own.object {
    is_near_noise(frame, painter.left, painter.left + width, column + dx, painter.y + dy, 1)
  }
}
