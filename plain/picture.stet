// Turns the smoothed lighting back into a picture.

import shading { Rgb }
import ../frame { Frame, is_valid_color }
import ./guides { Guides }
import ./lighting { Lighting, black, floored }

// The number of pixels that a thread works on at a time.
const band_size = 4096

// Writes every pixel's red, green and blue to `output`.
pub fn write(frame: Frame, guides: Guides, lighting: Lighting, edit output: [F32]) {
  proved require frame.is_whole() and output.size == frame.color.size

  claim every i, channel in frame.color {
    if frame.variance[i / 3] == 0.0 { identical(output[i], channel) }
  }

  output.parallel_chunks(3 * band_size, (start, edit band) => {
    for i in 0..band.size / 3 {
      color = color_at(frame, guides, lighting, start / 3 + i)
      (band[3 * i], band[3 * i + 1], band[3 * i + 2]) = (color.r, color.g, color.b)
    }
  })
}

inline fn color_at(frame: Frame, guides: Guides, lighting: Lighting, pixel: Int) -> Rgb {
  // This is copied, since dividing by the albedo and multiplying again would round it.
  if frame.variance[pixel] == 0.0 { return frame.color_at(pixel) }
  if not frame.is_valid(pixel) { return patched(frame, guides, lighting, pixel) }
  lighting.at(pixel).color_on(frame.albedo_at(pixel))
}

// Fills in an invalid pixel from the valid ones of its object that touch it, or else with black.
fn patched(frame: Frame, guides: Guides, lighting: Lighting, pixel: Int) -> Rgb {
  var colors = black, albedos = black, count: F32 = 0.0
  guides.each_neighbor(pixel, neighbor => {
    if frame.object[neighbor] == frame.object[pixel] and frame.is_valid(neighbor) {
      colors += lighting.at(neighbor).color_on(frame.albedo_at(neighbor))
      albedos += floored(frame.albedo_at(neighbor))
      count += 1.0
    }
  })

  if count == 0.0 { return black }

  // Dividing the totals lets a pale neighbor say more about the light than a dark one.
  albedo = frame.albedo_at(pixel)
  if is_valid_color(albedo) { colors / albedos * floored(albedo) } else { colors / count }
}
