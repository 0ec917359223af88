// Turns the smoothed lighting back into a picture.

import shading { Rgb }
import ../frame { Frame }
import ./lighting { Lighting, band_size, black }

// Writes every pixel's red, green and blue to `output`.
pub fn write(frame: Frame, lighting: Lighting, edit output: [F32]) {
  output.parallel_chunks(3 * band_size, (start, edit band) => {
    for i in 0..band.size / 3 {
      color = color_at(frame, lighting, start / 3 + i)
      (band[3 * i], band[3 * i + 1], band[3 * i + 2]) = (color.r, color.g, color.b)
    }
  })
}

inline fn color_at(frame: Frame, lighting: Lighting, pixel: Int) -> Rgb {
  // This is copied, since dividing by the albedo and multiplying again would round it.
  if frame.variance[pixel] == 0.0 { return frame.color_at(pixel) }
  if not frame.is_valid(pixel) { return black }
  lighting.at(pixel).reflected_by(frame.albedo_at(pixel)).color
}
