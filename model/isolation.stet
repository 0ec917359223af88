// Why a pixel's color only depends on itself, and on the valid pixels of its own object.

import ../frame { Frame }
import ./picture { color, detail, donors, guide_at, light, neighbors, step_of, taps }
import ./pixels { input_at }

// Whether an object has just the same valid pixels in both frames.
pub spec fn agree_on(object: u32, a: Frame, b: Frame) -> Bool {
  a.width == b.width and a.height == b.height and every y in 0..a.height {
    every x in 0..a.width { agree_at(object, a, b, x, y) }
  }
}

pub spec fn agree_at(object: u32, a: Frame, b: Frame, x: Int, y: Int) -> Bool {
  (p, q) = (input_at(a, x, y), input_at(b, x, y))
  identical(p, q)
    or not ((p.is_valid() and p.object == object) or (q.is_valid() and q.object == object))
}

pub spec fn same_color(first: [F32], second: [F32], pixel: Int) -> Bool {
  every i in 3 * pixel..3 * pixel + 3 {
    0 <= i < min(first.size, second.size) and identical(first[i], second[i])
  }
}

pub proof fn outputs_agree(
  a: Frame,
  b: Frame,
  passes: Int,
  first: [F32],
  second: [F32],
  x: Int,
  y: Int,
) {
  require picture.is_cleaned(a, passes, first), picture.is_cleaned(b, passes, second)
  require 0 <= x < a.width, 0 <= y < a.height
  require identical(input_at(a, x, y), input_at(b, x, y)), agree_on(input_at(a, x, y).object, a, b)
  claim same_color(first, second, y * a.width + x)

  colors_agree(a, b, passes, x, y)
}

proof fn colors_agree(a: Frame, b: Frame, passes: Int, x: Int, y: Int) {
  require identical(input_at(a, x, y), input_at(b, x, y)), agree_on(input_at(a, x, y).object, a, b)
  claim identical(color(a, passes, x, y), color(b, passes, x, y))

  prove every i in 0..9 {
    identical(donors(a, passes, x, y)[i], donors(b, passes, x, y)[i])
  } by {
    lights_agree(input_at(a, x, y).object, a, b, passes, x + i % 3 - 1, y + i / 3 - 1)
  }

  prove identical(donors(a, passes, x, y), donors(b, passes, x, y))
}

proof fn lights_agree(object: u32, a: Frame, b: Frame, passes: Int, x: Int, y: Int) {
  require agree_on(object, a, b)
  decreases max(passes, 0)
  claim agree_at(object, a, b, x, y)
  claim if input_at(a, x, y).is_valid() and input_at(a, x, y).object == object {
    identical(light(a, passes, x, y), light(b, passes, x, y))
  }

  if not input_at(a, x, y).is_valid() or input_at(a, x, y).object != object { return }

  details_agree(a, b, x, y)
  if passes > 0 {
    (pass, step) = (passes - 1, step_of(passes - 1))
    lights_agree(object, a, b, pass, x, y)
    prove every i in 0..25 { identical(taps(a, pass, x, y)[i], taps(b, pass, x, y)[i]) } by {
      lights_agree(object, a, b, pass, x + (i % 5 - 2) * step, y + (i / 5 - 2) * step)
    }

    prove identical(taps(a, pass, x, y), taps(b, pass, x, y))
  }
}

// This covers the slopes and the firefly step.
proof fn details_agree(a: Frame, b: Frame, x: Int, y: Int) {
  require input_at(a, x, y).is_valid(), agree_on(input_at(a, x, y).object, a, b)
  claim identical(detail(a, x, y), detail(b, x, y))

  object = input_at(a, x, y).object
  prove identical(input_at(a, x, y), input_at(b, x, y))
  prove agree_at(object, a, b, x - 1, y) and agree_at(object, a, b, x + 1, y)
  prove agree_at(object, a, b, x, y - 1) and agree_at(object, a, b, x, y + 1)
  prove identical(neighbors(a, x, y), neighbors(b, x, y))
}
