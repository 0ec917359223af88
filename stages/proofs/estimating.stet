// What a row's errors and flaws are, in its own terms and in the model's.

part of estimating

// One lane of an Errors.
pub spec data Error { is_valid: Bool, deviation: F32, smoothed: F32, brightness: F32 }

pub spec fn Errors.lane(self, lane: Int) -> Error {
  require 0 <= lane < run_size

  Error {
    is_valid: @kind[lane] != invalid,
    deviation: @deviation.lanes[lane],
    smoothed: @smoothed.lanes[lane],
    brightness: @brightness.lanes[lane],
  }
}

pub spec fn error_at(errors: [Errors], x: Int) -> Error? {
  if 0 <= x < run_size * errors.size { errors[x / run_size].lane(x % run_size) } else { none }
}

// Whether this is what the model says of a pixel.
pub spec fn is_error(error: Error?, frame: Frame, settings: Settings, x: Int, y: Int) -> Bool {
  opaque
  found = error else return false
  own = input_at(frame, x, y)
  if not identical(found.brightness, noise.brightness(frame, settings, x, y)) { return false }
  if not own.is_valid() { return not found.is_valid }

  is_exact = own.variance == 0.0 and not noise.is_doubtful(frame, x, y)
  found.is_valid
    and identical(found.deviation, noise.deviation(frame, settings, x, y))
    and (is_exact or identical(found.smoothed, noise.smoothed(frame, settings, x, y)))
}

pub spec fn texture_of(albedo: Rgb) -> Rgb {
  floor = plain_lighting.min_albedo
  albedo.map(channel => if channel > floor { channel } else { floor })
}

spec fn grain_of(light: Light, texture: Rgb) -> F32 {
  light.variance.sqrt() * plain_lighting.reflected_share(light.color, texture)
}

spec fn gap_of(own: Rgb, smoothed: Rgb) -> F32 { (luminance(own) - luminance(smoothed)).abs() }

spec fn noisy_error(deviation: F32, gap: F32, variance: F32) -> F32 {
  if gap > belying_deviations * variance.sqrt() and gap > deviation { gap } else { deviation }
}

spec fn variance_at(around: Surroundings, place: Int, dy: Int) -> F32 {
  around.frame.variance.get(
    (around.y + dy) * around.frame.width + around.left + place - around.first
  ) else 0.0
}

// Whether this one of the 3 by 3 around a place is noisy, valid and on its object.
spec fn is_noise(around: Surroundings, place: Int, i: Int) -> Bool {
  (dy, at) = (i / 3 - 1, place + i % 3 - 1)
  source = if dy < 0 { around.above } else if dy == 0 { around.row } else { around.below }
  around.row.guides.guide(place) is some(own)
    and source.guides.guide(at) is some(other)
    and other.object == own.object
    and variance_at(around, at, dy) != 0.0
}

// Whether any of the first `count` is.
spec fn touches_noise(around: Surroundings, place: Int, count: Int) -> Bool {
  any i in 0..count { is_noise(around, place, i) }
}

pub spec fn is_doubtful(around: Surroundings, variance: F32, place: Int) -> Bool {
  variance == 0.0 and touches_noise(around, place, 9)
}

// What `estimate` works out in each lane.
pub spec fn expected_error(around: Surroundings, own: Input, place: Int, painted: Rgb) -> Error {
  (light, is_invalid) = (around.row.lights.light(place), around.row.guides.guide(place) is none)
  color = light.color * texture_of(own.albedo)
  held = own.held(around.settings.ceiling)
  deviation: F32 = if is_doubtful(around, own.variance, place) {
    gap_of(held.color, color)
  } else if own.variance == 0.0 {
    0.0
  } else {
    noisy_error(grain_of(light, texture_of(own.albedo)), gap_of(held.color, color), held.variance)
  }

  brightness: F32 = if is_invalid { 0.0 } else { luminance(pixels.counted(painted)) }
  Error { is_valid: not is_invalid, deviation, smoothed: luminance(color), brightness }
}

pub proof fn doubt_is_the_models(around: Surroundings, width: Int, x: Int) {
  spec own = input_at(around.frame, around.left + x, around.y)

  require around.is_sound(width), 0 <= x < width

  claim is_doubtful(around, own.variance, around.first + x)
    == noise.is_doubtful(around.frame, around.left + x, around.y)
}

// What `flawed_lanes` works out in each lane.
pub spec fn has_flaw(around: Surroundings, own: Input, place: Int) -> Bool {
  around.row.guides.guide(place) is none
    or (around.details.detail(place).kept != 1.0 and own.variance != 0.0)
}

pub spec fn flaw_at(frame: Frame, settings: Settings, x: Int, y: Int) -> FlawKind? {
  if not input_at(frame, x, y).is_valid() { return :invalid }
  removed = noise.removed(frame, settings, x, y) else return none
  :tamed(removed)
}

// The column that follows the first `count` flaws.
pub spec fn after_flaws(flaws: [Flaw], count: Int) -> Int {
  if flaws.get(count - 1) is some(flaw) { flaw.x + 1 } else { 0 }
}

pub spec fn is_flawless(frame: Frame, settings: Settings, left: Int, right: Int, y: Int) -> Bool {
  every x in left..right { flaw_at(frame, settings, x, y) is none }
}

// Whether these are just the flaws of `width` pixels, in order.
pub spec fn are_flaws(
  flaws: [Flaw],
  frame: Frame,
  settings: Settings,
  left: Int,
  width: Int,
  y: Int,
) -> Bool {
  end = after_flaws(flaws, flaws.size)
  is_flawless(frame, settings, left + end, left + width, y) and every i, flaw in flaws {
    after_flaws(flaws, i) <= flaw.x < width
      and is_flawless(frame, settings, left + after_flaws(flaws, i), left + flaw.x, y)
      and identical(some(flaw.kind), flaw_at(frame, settings, left + flaw.x, y))
  }
}
