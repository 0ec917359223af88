// Dims each pixel that's brighter than the caller allows, before anything else looks at its light.

import ../frame { Frame }
import ../model/pixels { input }
import ./lighting { Light, luminance }

// A luminance.
pub type Ceiling = F64 where it > 0.0
pub const no_ceiling: Ceiling = F64.infinity()

// A valid pixel's color and variance as they count, once they've been held to the ceiling.
pub inline fn held_at(frame: Frame, pixel: Int, ceiling: Ceiling) -> Light {
  claim if frame.is_whole() { identical(result, input(frame, pixel).held(ceiling)) }

  (color, variance) = (frame.color_at(pixel), frame.variance[pixel].abs())

  // The channels are tested too, since the luminance of a gray that's at the ceiling may round up.
  brightness = F64(luminance(color))
  has_high_channel = F64(color.r) > ceiling or F64(color.g) > ceiling or F64(color.b) > ceiling
  if not (brightness > ceiling and has_high_channel) { return Light { color, variance } }

  // This may be too small for an F32.
  share = ceiling / brightness
  Light {
    color: color.map(channel => F32(F64(channel) * share)),
    variance: F32(F64(variance) * share * share),
  }
}
