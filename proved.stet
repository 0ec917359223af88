// Rules that compare two calls of `clean`. Nothing calls this, and it isn't built.

import ./denoise { Settings, clean }
import ./frame { Frame, WrongSize }
import ./model/isolation { agree_on, outputs_agree, same_color }
import ./model/pixels { input_at }

// Light never crosses between objects, and an invalid sample never spreads: a pixel comes out the
// same from any two frames that agree on it, and on the valid pixels of its object.
pub fn clean_both(a: Frame, b: Frame, settings: Settings, edit first: [F32], edit second: [F32])
    fails WrongSize {
  claim if succeeds {
    every y in 0..a.height {
      every x in 0..a.width {
        if identical(input_at(a, x, y), input_at(b, x, y))
            and agree_on(input_at(a, x, y).object, a, b) {
          same_color(first, second, y * a.width + x)
        }
      }
    }
  } by {
    outputs_agree(a, b, settings.passes, first, second, x, y)
  }

  _ = clean(a, edit first, settings)
  _ = clean(b, edit second, settings)
}
