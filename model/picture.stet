// What each pixel of the cleaned picture should be. There are no strips, rows or shortcuts here.

import shading { Rgb }
import ../denoise { Settings }
import ../frame { Frame }
import ../plain/lighting { Light }
import ../plain/wavelet { Sample, Step }
import ./pixels { Guide, Input, can_share, input_at }
import ./steps { Detail, Donor, sample }

pub spec fn guide_at(frame: Frame, x: Int, y: Int) -> Guide? { input_at(frame, x, y).guide() }

// How bright the 3 by 3 around a pixel are beside it, for those that may vouch for it.
pub spec fn neighbors(frame: Frame, ceiling: F64, x: Int, y: Int) -> [F32?] {
  range_list(0, 9).map(i => neighbor(frame, ceiling, x, y, i % 3 - 1, i / 3 - 1))
}

pub spec fn neighbor(frame: Frame, ceiling: F64, x: Int, y: Int, dx: Int, dy: Int) -> F32? {
  if dx == 0 and dy == 0 { return none }

  (own, other) = (input_at(frame, x, y), input_at(frame, x + dx, y + dy))
  steps.compared(own.guide(), own.light(ceiling).color, other.guide(), other.light(ceiling).color)
}

pub spec fn detail(frame: Frame, ceiling: F64, x: Int, y: Int) -> Detail {
  opaque

  claim result.slope_x.is_finite() and result.slope_y.is_finite()

  own = guide_at(frame, x, y) else return Detail {}
  raw = input_at(frame, x, y).light(ceiling)
  kept = steps.share_to_keep(raw, steps.brightest(neighbors(frame, ceiling, x, y), 9))
  Detail {
    slope_x: steps.slope(guide_at(frame, x - 1, y), own, guide_at(frame, x + 1, y)),
    slope_y: steps.slope(guide_at(frame, x, y - 1), own, guide_at(frame, x, y + 1)),
    tolerance: steps.tolerance(steps.tamed(raw, kept)),
    kept,
  }
}

pub spec fn step_of(pass: Int) -> Step {
  opaque
  if 0 <= pass < 16 { 1 << pass } else { 1 }
}

// A pixel's light after its firefly is tamed, and it's been smoothed this many times.
pub spec fn light(frame: Frame, ceiling: F64, passes: Int, x: Int, y: Int) -> Light {
  opaque

  decreases (max(passes, 0), 0)

  (raw, found) = (input_at(frame, x, y).light(ceiling), detail(frame, ceiling, x, y))
  own = guide_at(frame, x, y) else return raw
  if passes <= 0 { return steps.tamed(raw, found.kept) }

  pass = passes - 1
  steps.smoothed(
    sample(own, light(frame, ceiling, pass, x, y), found),
    taps(frame, ceiling, pass, x, y),
    step_of(pass),
  )
}

// Whether a pixel has this light after that many passes. An invalid one's is never used.
pub spec fn is_light(
  frame: Frame,
  ceiling: F64,
  passes: Int,
  x: Int,
  y: Int,
  found: Light,
) -> Bool {
  not input_at(frame, x, y).is_valid() or identical(found, light(frame, ceiling, passes, x, y))
}

pub spec fn taps(frame: Frame, ceiling: F64, pass: Int, x: Int, y: Int) -> [Sample?] {
  decreases (max(pass, 0), 2)

  range_list(0, 25).map(i => {
    tap(
      frame,
      ceiling,
      pass,
      guide_at(frame, x, y),
      x + (i % 5 - 2) * step_of(pass),
      y + (i / 5 - 2) * step_of(pass),
    )
  })
}

pub spec fn tap(frame: Frame, ceiling: F64, pass: Int, own: Guide?, x: Int, y: Int) -> Sample? {
  decreases (max(pass, 0), 1)

  other = guide_at(frame, x, y) else return none
  if can_share(own, other) {
    sample(other, light(frame, ceiling, pass, x, y), Detail {})
  } else {
    none
  }
}

// The 3 by 3 around an invalid pixel, for those that may fill it in.
pub spec fn donors(frame: Frame, settings: Settings, x: Int, y: Int) -> [Donor?] {
  own = input_at(frame, x, y)
  range_list(0, 9).map(i => donor(frame, settings, own, x + i % 3 - 1, y + i / 3 - 1))
}

pub spec fn donor(frame: Frame, settings: Settings, own: Input, x: Int, y: Int) -> Donor? {
  other = input_at(frame, x, y)
  if not other.is_valid() or other.object != own.object { return none }
  Donor {
    light: light(frame, settings.ceiling, settings.passes, x, y).color,
    albedo: other.albedo,
    is_alike: steps.is_alike(own, other),
  }
}

pub spec fn color(frame: Frame, settings: Settings, x: Int, y: Int) -> Rgb {
  opaque
  own = input_at(frame, x, y)
  if own.variance == 0.0 { return own.color }
  if not own.is_valid() {
    return steps.patched(own.albedo, donors(frame, settings, x, y))
  }

  light(frame, settings.ceiling, settings.passes, x, y).color_on(own.albedo)
}

// The float `at` of the picture's row `y`, which has three for each pixel.
pub spec fn value(frame: Frame, settings: Settings, at: Int, y: Int) -> F32 {
  opaque
  rgb = color(frame, settings, at / 3, y)
  if at % 3 == 0 { rgb.r } else if at % 3 == 1 { rgb.g } else { rgb.b }
}

pub spec fn is_cleaned(frame: Frame, settings: Settings, output: [F32]) -> Bool {
  frame.is_whole() and output.size == frame.color.size and every y in 0..frame.height {
    every at in 0..3 * frame.width { has_value(frame, settings, output, at, y) }
  }
}

pub spec fn has_value(frame: Frame, settings: Settings, output: [F32], at: Int, y: Int) -> Bool {
  opaque
  identical(output.get(y * (3 * frame.width) + at), some(value(frame, settings, at, y)))
}

pub proof fn exact_pixels_are_kept(frame: Frame, settings: Settings, output: [F32], i: Int) {
  require is_cleaned(frame, settings, output), 0 <= i < output.size
  claim if frame.variance[i / 3] == 0.0 { identical(output[i], frame.color[i]) }

  (y, at) = (i / (3 * frame.width), i % (3 * frame.width))
  prove has_value(frame, settings, output, at, y)
}
