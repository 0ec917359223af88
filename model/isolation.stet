// Why a pixel's color only depends on itself, and on the valid pixels of its own object.

import ../denoise { Settings }
import ../frame { Frame }
import ../plain/guides { Surface }
import ../plain/wavelet { Sample, Step }
import ./layers { is_numbering }
import ./picture { color, detail, donors, guide_at, light, neighbors, step_of, taps }
import ./pixels { Guide, Input, input_at }
import ./steps

// The number that one object has in the first frame, and in the second. They may differ in layers,
// whose objects are numbered afresh for each call.
pub spec data Names { first: u32, second: u32 }

pub spec fn named(object: u32) -> Names { Names { first: object, second: object } }

// Whether an object has just the same valid pixels in both frames.
pub spec fn agree_on(object: Names, a: Frame, b: Frame) -> Bool {
  a.width == b.width and a.height == b.height and every y in 0..a.height {
    every x in 0..a.width { agree_at(object, a, b, x, y) }
  }
}

pub spec fn agree_at(object: Names, a: Frame, b: Frame, x: Int, y: Int) -> Bool {
  (p, q) = (input_at(a, x, y), input_at(b, x, y))
  is_same(object, p, q)
    or not ((p.is_valid() and p.object == object.first)
      or (q.is_valid() and q.object == object.second))
}

// Whether two pixels are on this object, and are the same in every other way.
pub spec fn is_same(object: Names, p: Input, q: Input) -> Bool {
  p.object == object.first and identical(q, Input { ..p, object: object.second })
}

pub spec fn same_color(first: [F32], second: [F32], pixel: Int) -> Bool {
  every i in 3 * pixel..3 * pixel + 3 {
    0 <= i < min(first.size, second.size) and identical(first[i], second[i])
  }
}

// A layer, and the object numbers of its call's layer 0.
pub spec data Layer { frame: Frame, first: [u32] }

spec fn Layer.first_at(self, x: Int, y: Int) -> u32? { @first.get(y * @frame.width + x) }

// Whether a pixel is valid, and on the same object as the one at `x` and `y`.
spec fn Layer.is_kin(self, column: Int, row: Int, x: Int, y: Int) -> Bool {
  input_at(@frame, column, row).is_valid()
    and input_at(@frame, column, row).object == input_at(@frame, x, y).object
    and @first_at(column, row) == @first_at(x, y)
}

spec fn have_same_pixel(a: Layer, b: Layer, x: Int, y: Int) -> Bool {
  identical(input_at(a.frame, x, y), input_at(b.frame, x, y))
    and a.first_at(x, y) == b.first_at(x, y)
}

// Whether two layers agree on a pixel, and on the valid pixels of its object.
pub spec fn agree_around(a: Layer, b: Layer, x: Int, y: Int) -> Bool {
  a.frame.width == b.frame.width
    and a.frame.height == b.frame.height
    and have_same_pixel(a, b, x, y)
    and every row in 0..a.frame.height {
      every column in 0..a.frame.width {
        have_same_pixel(a, b, column, row)
          or not (a.is_kin(column, row, x, y) or b.is_kin(column, row, x, y))
      }
    }
}

// Whether `numbered` is this layer, with one number for each of its objects.
pub spec fn Layer.is_numbered(self, numbered: Frame) -> Bool {
  numbered.is_whole()
    and identical(numbered, Frame { ..@frame, object: numbered.object })
    and is_numbering(numbered.object, @first, @frame.object)
}

pub proof fn layers_agree(
  a: Layer,
  b: Layer,
  numbered_a: Frame,
  numbered_b: Frame,
  settings: Settings,
  first: [F32],
  second: [F32],
  x: Int,
  y: Int,
) {
  require a.is_numbered(numbered_a), b.is_numbered(numbered_b)
  require picture.is_cleaned(numbered_a, settings, first),
    picture.is_cleaned(numbered_b, settings, second)
  require 0 <= x < a.frame.width, 0 <= y < a.frame.height, agree_around(a, b, x, y)
  claim same_color(first, second, y * a.frame.width + x)

  object = Names {
    first: input_at(numbered_a, x, y).object,
    second: input_at(numbered_b, x, y).object,
  }

  prove every row in 0..a.frame.height {
    every column in 0..a.frame.width { agree_at(object, numbered_a, numbered_b, column, row) }
  } by {
    only_numbers_change(a, numbered_a, column, row, x, y)
    only_numbers_change(b, numbered_b, column, row, x, y)
  }

  outputs_agree(object, numbered_a, numbered_b, settings, first, second, x, y)
}

proof fn only_numbers_change(layer: Layer, numbered: Frame, column: Int, row: Int, x: Int, y: Int) {
  spec was = input_at(layer.frame, column, row)
  spec now = input_at(numbered, column, row)

  require layer.is_numbered(numbered)
  require 0 <= x < numbered.width, 0 <= y < numbered.height
  require 0 <= column < numbered.width, 0 <= row < numbered.height

  claim identical(now, Input { ..was, object: now.object }) and now.is_valid() == was.is_valid()
  claim (now.object == input_at(numbered, x, y).object)
    == (was.object == input_at(layer.frame, x, y).object
      and layer.first_at(column, row) == layer.first_at(x, y))

  pixels.input_is_in_buffers(numbered, column, row)
  pixels.input_is_in_buffers(layer.frame, column, row)
}

pub proof fn outputs_agree(
  object: Names,
  a: Frame,
  b: Frame,
  settings: Settings,
  first: [F32],
  second: [F32],
  x: Int,
  y: Int,
) {
  require picture.is_cleaned(a, settings, first), picture.is_cleaned(b, settings, second)
  require 0 <= x < a.width, 0 <= y < a.height
  require is_same(object, input_at(a, x, y), input_at(b, x, y)), agree_on(object, a, b)
  claim same_color(first, second, y * a.width + x)

  colors_agree(object, a, b, settings, x, y)
}

// Nothing about one pixel depends on its object's number.
proof fn only_the_name_differs(object: Names, ceiling: F64, p: Input, q: Input) {
  require is_same(object, p, q)
  claim p.is_valid() == q.is_valid() and identical(p.light(ceiling), q.light(ceiling))
  claim if p.guide() is some(guide) {
    identical(q.guide(), some(Guide { ..guide, object: object.second }))
  }
}

// The same, for a pixel that may be on any object, or outside the frames.
proof fn pixels_agree(object: Names, a: Frame, b: Frame, ceiling: F64, x: Int, y: Int) {
  spec p = input_at(a, x, y)
  spec q = input_at(b, x, y)

  require agree_on(object, a, b)

  claim agree_at(object, a, b, x, y)
  claim (p.is_valid() and p.object == object.first) == (q.is_valid() and q.object == object.second)
  claim if p.guide() is some(guide) and p.object == object.first {
    identical(q.guide(), some(Guide { ..guide, object: object.second }))
      and identical(p.light(ceiling), q.light(ceiling))
  }

  if is_same(object, p, q) { only_the_name_differs(object, ceiling, p, q) }
}

proof fn colors_agree(object: Names, a: Frame, b: Frame, settings: Settings, x: Int, y: Int) {
  require is_same(object, input_at(a, x, y), input_at(b, x, y)), agree_on(object, a, b)
  claim identical(color(a, settings, x, y), color(b, settings, x, y))

  lights_agree(object, a, b, settings.ceiling, settings.passes, x, y)
  prove every i in 0..9 {
    identical(donors(a, settings, x, y)[i], donors(b, settings, x, y)[i])
  } by {
    pixels_agree(object, a, b, settings.ceiling, x + i % 3 - 1, y + i / 3 - 1)
    lights_agree(object, a, b, settings.ceiling, settings.passes, x + i % 3 - 1, y + i / 3 - 1)
  }
}

proof fn lights_agree(
  object: Names,
  a: Frame,
  b: Frame,
  ceiling: F64,
  passes: Int,
  x: Int,
  y: Int,
) {
  require agree_on(object, a, b)
  decreases max(passes, 0)
  claim if input_at(a, x, y).is_valid() and input_at(a, x, y).object == object.first {
    identical(light(a, ceiling, passes, x, y), light(b, ceiling, passes, x, y))
  }

  if not input_at(a, x, y).is_valid() or input_at(a, x, y).object != object.first { return }

  pixels_agree(object, a, b, ceiling, x, y)
  details_agree(object, a, b, ceiling, x, y)
  if passes > 0 and guide_at(a, x, y) is some(guide) {
    (pass, step) = (passes - 1, step_of(passes - 1))
    lights_agree(object, a, b, ceiling, pass, x, y)
    (ours, theirs) = (taps(a, ceiling, pass, x, y), taps(b, ceiling, pass, x, y))
    prove every i in 0..25 { is_same_tap(object, ours[i], theirs[i]) } by {
      pixels_agree(object, a, b, ceiling, x + (i % 5 - 2) * step, y + (i / 5 - 2) * step)
      lights_agree(object, a, b, ceiling, pass, x + (i % 5 - 2) * step, y + (i / 5 - 2) * step)
    }

    own = steps.sample(guide, light(a, ceiling, pass, x, y), detail(a, ceiling, x, y))
    blends_agree(object, own, ours, theirs, step, 25)
  }
}

spec fn renamed(sample: Sample, object: u32) -> Sample {
  Sample { ..sample, surface: Surface { ..sample.surface, object } }
}

spec fn is_same_tap(object: Names, ours: Sample?, theirs: Sample?) -> Bool {
  tap = ours else return theirs is none
  tap.surface.object == object.first and identical(theirs, some(renamed(tap, object.second)))
}

proof fn blends_agree(
  object: Names,
  own: Sample,
  ours: [Sample?],
  theirs: [Sample?],
  step: Step,
  count: Int,
) {
  require own.surface.object == object.first, ours.size == 25, theirs.size == 25, 0 <= count <= 25
  require every i in 0..25 { is_same_tap(object, ours[i], theirs[i]) }
  decreases count
  claim identical(
    steps.blend(own, ours, step, count),
    steps.blend(renamed(own, object.second), theirs, step, count),
  )

  if count == 0 { return }

  blends_agree(object, own, ours, theirs, step, count - 1)
  (row, column) = ((count - 1) / 5, (count - 1) % 5)
  prove identical(
    steps.trust(own, ours[count - 1], row, column, step),
    steps.trust(renamed(own, object.second), theirs[count - 1], row, column, step),
  )
}

// This covers the slopes and the firefly step.
proof fn details_agree(object: Names, a: Frame, b: Frame, ceiling: F64, x: Int, y: Int) {
  require input_at(a, x, y).is_valid(),
    input_at(a, x, y).object == object.first,
    agree_on(object, a, b)
  claim identical(detail(a, ceiling, x, y), detail(b, ceiling, x, y))

  pixels_agree(object, a, b, ceiling, x, y)
  pixels_agree(object, a, b, ceiling, x - 1, y)
  pixels_agree(object, a, b, ceiling, x + 1, y)
  pixels_agree(object, a, b, ceiling, x, y - 1)
  pixels_agree(object, a, b, ceiling, x, y + 1)
  prove every i in 0..9 {
    identical(neighbors(a, ceiling, x, y)[i], neighbors(b, ceiling, x, y)[i])
  } by {
    pixels_agree(object, a, b, ceiling, x + i % 3 - 1, y + i / 3 - 1)
  }

  prove identical(neighbors(a, ceiling, x, y), neighbors(b, ceiling, x, y))
}
