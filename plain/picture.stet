// Turns the smoothed lighting back into a picture.

import shading { Rgb }
import ../frame { Frame, is_valid_color, rgb_at }
import ./guides { Guides, dark_channels, max_depth_error, max_normal_distance, nearness_of }
import ./lighting { Lighting, black, floored }

// The number of pixels that a thread works on at a time.
const band_size = 4096

// Writes every pixel's red, green and blue to `output`.
pub fn write(frame: Frame, guides: Guides, lighting: Lighting, edit output: [F32]) {
  proved require frame.is_whole() and output.size == frame.color.size

  claim every i, channel in frame.color {
    if frame.variance[i / 3] == 0.0 { identical(output[i], channel) }
  }

  output.parallel_chunks(3 * band_size, (start, edit band) => {
    for i in 0..band.size / 3 {
      color = color_at(frame, guides, lighting, start / 3 + i)
      (band[3 * i], band[3 * i + 1], band[3 * i + 2]) = (color.r, color.g, color.b)
    }
  })
}

inline fn color_at(frame: Frame, guides: Guides, lighting: Lighting, pixel: Int) -> Rgb {
  // This is copied, since dividing by the albedo and multiplying again would round it.
  if frame.variance[pixel] == 0.0 { return rgb_at(frame.color, pixel) }
  if not frame.is_valid(pixel) { return patched(frame, guides, lighting, pixel) }
  lighting.at(pixel).color_on(frame.albedo_at(pixel))
}

// Fills in an invalid pixel from the valid ones of its object that touch it, or else with black.
// Those on another surface only count if there are none on its own.
fn patched(frame: Frame, guides: Guides, lighting: Lighting, pixel: Int) -> Rgb {
  var donors = List<Int>()
  guides.each_neighbor(pixel, neighbor => {
    if frame.object[neighbor] == frame.object[pixel] and frame.is_valid(neighbor) {
      donors.push(neighbor)
    }
  })

  if donors.is_empty() { return black }

  has_alike = donors.any(donor => is_alike(frame, pixel, donor))
  if has_alike { donors.retain(donor => is_alike(frame, pixel, donor)) }

  var colors = black, albedos = black
  for donor in donors {
    colors += lighting.at(donor).color_on(frame.albedo_at(donor))
    albedos += floored(frame.albedo_at(donor))
  }

  (albedo, mean) = (frame.albedo_at(pixel), colors / F32(donors.size))
  if not is_valid_color(albedo) { return mean }

  // Dividing the totals lets a pale neighbor say more about the light than a dark one.
  textured = colors / albedos * floored(albedo)

  // A glossy black surface seems to be in dazzling light, which would make a firefly of a pale one.
  if has_alike { textured } else { textured.min(mean) }
}

// Whether a neighbor is on an invalid pixel's surface, by those of its guides that are usable.
fn is_alike(frame: Frame, pixel: Int, neighbor: Int) -> Bool {
  (albedo, normal) = (frame.albedo_at(pixel), frame.normal_at(pixel))
  nearness = nearness_of(frame.depth[pixel])
  step = (nearness_of(frame.depth[neighbor]) - nearness).abs()
  turn = (frame.normal_at(neighbor) - normal).length_squared()

  is_other_kind =
    is_valid_color(albedo) and dark_channels(albedo) != dark_channels(frame.albedo_at(neighbor))
  is_step = frame.depth[pixel] >= 0.0 and step > nearness * max_depth_error
  is_crease = normal.is_finite() and turn >= max_normal_distance * max_normal_distance
  not (is_other_kind or is_step or is_crease)
}
