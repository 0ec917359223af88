// How much noise each tile should be found to have.

import ../denoise { Settings }
import ../frame { Frame }
import ../plain/lighting { luminance }
import ./picture { detail, light }
import ./pixels { input_at }

// One call's arguments.
pub spec data Job { frame: Frame, settings: Settings }

// One over a pixel's brightness, once it's been cleaned.
spec fn Job.scale(self, x: Int, y: Int) -> F64 {
  color = light(@frame, @settings.passes, x, y).color_on(input_at(@frame, x, y).albedo)
  1.0 / (F64(luminance(color)) + @settings.dark_level)
}

pub spec fn Job.squared_error(self, x: Int, y: Int) -> F64 {
  opaque
  own = input_at(@frame, x, y)
  if not own.is_valid() { return 1.0 }
  if own.variance == 0.0 { return 0.0 }

  error = F64(light(@frame, @settings.passes, x, y).deviation_on(own.albedo)) * @scale(x, y)
  error * error
}

// The light that was taken from a pixel, if it's a firefly.
pub spec fn Job.removed(self, x: Int, y: Int) -> F64? {
  opaque
  (own, kept) = (input_at(@frame, x, y), detail(@frame, x, y).kept)
  if not own.is_valid() or own.variance == 0.0 or kept == 1.0 { return none }
  F64(luminance(own.color) * (1.0 - kept)) * @scale(x, y)
}
