// Why the ceiling only acts through the pixels that are held to it.

import ../denoise { Settings }
import ../frame { Frame }
import ../plain/ceiling { no_ceiling }
import ./isolation { same_color }
import ./picture { color, detail, donors, light, neighbors, step_of, taps }
import ./pixels { Input, input_at }

// The same settings, but with no ceiling.
pub spec fn lifted(settings: Settings) -> Settings { Settings { ..settings, ceiling: no_ceiling } }

// A frame, and the ceiling that it's cleaned with.
pub spec data Capped { frame: Frame, ceiling: F64 }

// Whether two frames only differ in light that their ceilings remove.
pub spec fn agree_when_held(a: Capped, b: Capped) -> Bool {
  a.frame.width == b.frame.width
    and a.frame.height == b.frame.height
    and every y in 0..a.frame.height {
      every x in 0..a.frame.width { agree_at(a, b, x, y) }
    }
}

spec fn agree_at(a: Capped, b: Capped, x: Int, y: Int) -> Bool {
  (p, q) = (input_at(a.frame, x, y), input_at(b.frame, x, y))
  p.is_valid() == q.is_valid()
    and identical(q, Input { ..p, color: q.color, variance: q.variance })
    and (not p.is_valid() or identical(p.held(a.ceiling), q.held(b.ceiling)))
}

// This also covers a pixel that's outside the frames.
proof fn pixels_agree(a: Capped, b: Capped, x: Int, y: Int) {
  spec p = input_at(a.frame, x, y)
  spec q = input_at(b.frame, x, y)

  require agree_when_held(a, b)

  claim agree_at(a, b, x, y)
  claim identical(p.guide(), q.guide()) and identical(p.light(a.ceiling), q.light(b.ceiling))
}

pub proof fn details_agree(a: Capped, b: Capped, x: Int, y: Int) {
  require agree_when_held(a, b)
  claim identical(detail(a.frame, a.ceiling, x, y), detail(b.frame, b.ceiling, x, y))

  pixels_agree(a, b, x, y)
  pixels_agree(a, b, x - 1, y)
  pixels_agree(a, b, x + 1, y)
  pixels_agree(a, b, x, y - 1)
  pixels_agree(a, b, x, y + 1)
  (ours, theirs) = (neighbors(a.frame, a.ceiling, x, y), neighbors(b.frame, b.ceiling, x, y))
  prove every i in 0..9 { identical(ours[i], theirs[i]) } by {
    pixels_agree(a, b, x + i % 3 - 1, y + i / 3 - 1)
  }
}

pub proof fn lights_agree(a: Capped, b: Capped, passes: Int, x: Int, y: Int) {
  require agree_when_held(a, b)
  decreases max(passes, 0)
  claim identical(light(a.frame, a.ceiling, passes, x, y), light(b.frame, b.ceiling, passes, x, y))

  pixels_agree(a, b, x, y)
  details_agree(a, b, x, y)
  if passes <= 0 { return }

  (pass, step) = (passes - 1, step_of(passes - 1))
  lights_agree(a, b, pass, x, y)
  (ours, theirs) = (taps(a.frame, a.ceiling, pass, x, y), taps(b.frame, b.ceiling, pass, x, y))
  prove every i in 0..25 { identical(ours[i], theirs[i]) } by {
    pixels_agree(a, b, x + (i % 5 - 2) * step, y + (i / 5 - 2) * step)
    lights_agree(a, b, pass, x + (i % 5 - 2) * step, y + (i / 5 - 2) * step)
  }
}

// Whether a pixel is smoothed in both frames, or else has the same color to keep in both.
pub spec fn is_comparable(a: Frame, b: Frame, x: Int, y: Int) -> Bool {
  (p, q) = (input_at(a, x, y), input_at(b, x, y))
  identical(p, q) or (p.variance != 0.0 and q.variance != 0.0)
}

pub proof fn colors_agree(a: Frame, b: Frame, ours: Settings, theirs: Settings, x: Int, y: Int) {
  spec first = Capped { frame: a, ceiling: ours.ceiling }
  spec second = Capped { frame: b, ceiling: theirs.ceiling }

  require agree_when_held(first, second), ours.passes == theirs.passes, is_comparable(a, b, x, y)

  claim identical(color(a, ours, x, y), color(b, theirs, x, y))

  pixels_agree(first, second, x, y)
  lights_agree(first, second, ours.passes, x, y)
  prove every i in 0..9 {
    identical(donors(a, ours, x, y)[i], donors(b, theirs, x, y)[i])
  } by {
    pixels_agree(first, second, x + i % 3 - 1, y + i / 3 - 1)
    lights_agree(first, second, ours.passes, x + i % 3 - 1, y + i / 3 - 1)
  }

  prove identical(donors(a, ours, x, y), donors(b, theirs, x, y))
}

pub proof fn outputs_agree(
  a: Frame,
  b: Frame,
  ours: Settings,
  theirs: Settings,
  first: [F32],
  second: [F32],
  x: Int,
  y: Int,
) {
  require agree_when_held(
    Capped { frame: a, ceiling: ours.ceiling },
    Capped { frame: b, ceiling: theirs.ceiling },
  )
  require picture.is_cleaned(a, ours, first), picture.is_cleaned(b, theirs, second)
  require ours.passes == theirs.passes,
    0 <= x < a.width,
    0 <= y < a.height,
    is_comparable(a, b, x, y)
  claim same_color(first, second, y * a.width + x)

  colors_agree(a, b, ours, theirs, x, y)
}
