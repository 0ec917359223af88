// Why painting a row in runs, and then mending a few pixels, gives the model's row.

part of painting

spec fn final_color(around: Surroundings, x: Int) -> Rgb {
  picture.color(around.frame, around.settings, around.left + x, around.y)
}

pub spec fn rgb(colors: [F32], x: Int) -> Rgb {
  Rgb {
    r: colors.get(3 * x) else 0.0,
    g: colors.get(3 * x + 1) else 0.0,
    b: colors.get(3 * x + 2) else 0.0,
  }
}

spec fn is_flawed(flawed: [u16], x: Int) -> Bool {
  x >= 0 and has_bit(flawed.get(x / run_size) else 0, x % run_size)
}

pub spec fn flaw_at(frame: Frame, settings: Settings, x: Int, y: Int) -> FlawKind? {
  if not input_at(frame, x, y).is_valid() { return :invalid }
  removed = noise.removed(frame, settings, x, y) else return none
  :tamed(removed)
}

// The column that follows the first `count` flaws.
pub spec fn after_flaws(flaws: [Flaw], count: Int) -> Int {
  if flaws.get(count - 1) is some(flaw) { flaw.x + 1 } else { 0 }
}

pub spec fn is_flawless(frame: Frame, settings: Settings, left: Int, right: Int, y: Int) -> Bool {
  every x in left..right { flaw_at(frame, settings, x, y) is none }
}

// Whether these are just the flaws of `width` pixels, in order.
pub spec fn are_flaws(
  flaws: [Flaw],
  frame: Frame,
  settings: Settings,
  left: Int,
  width: Int,
  y: Int,
) -> Bool {
  end = after_flaws(flaws, flaws.size)
  is_flawless(frame, settings, left + end, left + width, y) and every i, flaw in flaws {
    after_flaws(flaws, i) <= flaw.x < width
      and is_flawless(frame, settings, left + after_flaws(flaws, i), left + flaw.x, y)
      and identical(some(flaw.kind), flaw_at(frame, settings, left + flaw.x, y))
  }
}

// One lane of an Errors.
pub spec data Error { is_valid: Bool, deviation: F32, smoothed: F32, brightness: F32 }

pub spec fn Errors.lane(self, lane: Int) -> Error {
  require 0 <= lane < run_size

  Error {
    is_valid: @kind[lane] != invalid,
    deviation: @deviation.lanes[lane],
    smoothed: @smoothed.lanes[lane],
    brightness: @brightness.lanes[lane],
  }
}

pub spec fn error_at(errors: [Errors], x: Int) -> Error? {
  if 0 <= x < run_size * errors.size { errors[x / run_size].lane(x % run_size) } else { none }
}

// Whether this is what the model says of a pixel.
pub spec fn is_error(error: Error?, frame: Frame, settings: Settings, x: Int, y: Int) -> Bool {
  opaque
  found = error else return false
  own = input_at(frame, x, y)
  if not identical(found.brightness, noise.brightness(frame, settings, x, y)) { return false }
  if not own.is_valid() { return not found.is_valid }

  is_exact = own.variance == 0.0 and not noise.is_doubtful(frame, x, y)
  found.is_valid
    and identical(found.deviation, noise.deviation(frame, settings, x, y))
    and (is_exact or identical(found.smoothed, noise.smoothed(frame, settings, x, y)))
}

// What a run leaves for one pixel.
spec data Stroke { color: Rgb, error: Error?, is_flawed: Bool }

spec fn stroke(colors: [F32], errors: [Errors], flawed: [u16], x: Int) -> Stroke {
  Stroke { color: rgb(colors, x), error: error_at(errors, x), is_flawed: is_flawed(flawed, x) }
}

spec fn PaintedRun.lane(self, lane: Int) -> Stroke {
  require 0 <= lane < run_size

  Stroke { color: @color.lane(lane), error: @errors.lane(lane), is_flawed: has_bit(@flawed, lane) }
}

spec fn texture_of(albedo: Rgb) -> Rgb {
  floor = plain_lighting.min_albedo
  albedo.map(channel => if channel > floor { channel } else { floor })
}

spec fn deviation_of(light: Light, texture: Rgb) -> F32 {
  light.variance.sqrt() * plain_lighting.reflected_share(light.color, texture)
}

spec fn gap_of(own: Rgb, smoothed: Rgb) -> F32 { (luminance(own) - luminance(smoothed)).abs() }

spec fn noisy_error(deviation: F32, gap: F32, variance: F32) -> F32 {
  if gap > belying_deviations * variance.sqrt() and gap > deviation { gap } else { deviation }
}

spec fn variance_at(around: Surroundings, place: Int, dy: Int) -> F32 {
  around.frame.variance.get(
    (around.y + dy) * around.frame.width + around.left + place - around.first
  ) else 0.0
}

// Whether this one of the 3 by 3 around a place is noisy, valid and on its object.
spec fn is_noise(around: Surroundings, place: Int, i: Int) -> Bool {
  (dy, at) = (i / 3 - 1, place + i % 3 - 1)
  source = if dy < 0 { around.above } else if dy == 0 { around.row } else { around.below }
  around.row.guides.guide(place) is some(own)
    and source.guides.guide(at) is some(other)
    and other.object == own.object
    and variance_at(around, at, dy) != 0.0
}

// Whether any of the first `count` is.
spec fn touches_noise(around: Surroundings, place: Int, count: Int) -> Bool {
  any i in 0..count { is_noise(around, place, i) }
}

spec fn is_doubtful(around: Surroundings, variance: F32, place: Int) -> Bool {
  variance == 0.0 and touches_noise(around, place, 9)
}

spec fn expected_stroke(around: Surroundings, own: Input, place: Int) -> Stroke {
  (light, is_invalid) = (around.row.lights.light(place), around.row.guides.guide(place) is none)
  color = light.color * texture_of(own.albedo)
  held = own.held(around.settings.ceiling)
  deviation: F32 = if is_doubtful(around, own.variance, place) {
    gap_of(held.color, color)
  } else if own.variance == 0.0 {
    0.0
  } else {
    left = deviation_of(light, texture_of(own.albedo))
    noisy_error(left, gap_of(held.color, color), held.variance)
  }

  painted = if own.variance == 0.0 { own.color } else { color }
  brightness: F32 = if is_invalid { 0.0 } else { luminance(pixels.counted(painted)) }
  Stroke {
    color: painted,
    error: Error { is_valid: not is_invalid, deviation, smoothed: luminance(color), brightness },
    is_flawed: is_invalid or (around.details.detail(place).kept != 1.0 and own.variance != 0.0),
  }
}

// Whether this is the pixel's color, unless it has yet to be filled in.
spec fn is_draft_color(around: Surroundings, x: Int, color: Rgb) -> Bool {
  own = input_at(around.frame, around.left + x, around.y)
  identical(color, final_color(around, x)) or (own.variance != 0.0 and not own.is_valid())
}

spec fn is_draft(around: Surroundings, x: Int, found: Stroke) -> Bool {
  is_draft_color(around, x, found.color)
    and is_error(found.error, around.frame, around.settings, around.left + x, around.y)
    and found.is_flawed
      == (flaw_at(around.frame, around.settings, around.left + x, around.y) is not none)
}

proof fn stroke_is_draft(around: Surroundings, width: Int, x: Int) {
  spec own = input_at(around.frame, around.left + x, around.y)

  require around.is_sound(width), 0 <= x < width

  claim is_draft(around, x, expected_stroke(around, own, around.first + x))

  if own.variance != 0.0 { neighbor_is_in_rows(around, width, x, 0, 0) }
}
