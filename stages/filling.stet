// Fills in an invalid pixel from the smoothed ones that touch it.

import shading { Rgb }
import ../frame { Frame, is_valid_color }
import ../model/picture
import ../model/pixels { input, input_at }
import ../model/steps
import ../plain/guides { dark_channels, max_depth_error, max_normal_distance, nearness_of }
import ../plain/lighting { black, floored }
import ./rows { invalid }
import ./surroundings { Surroundings, neighbor_is_in_rows }

// Blends the valid pixels of its object that touch an invalid one, or else returns black. Those on
// another surface only count if there are none on its own, and then its texture can't brighten
// them.
pub fn patched(around: Surroundings, x: Size, width: ProofOnly<Size>) -> Rgb {
  spec own = input_at(around.frame, around.left + x, around.y)
  spec donors = picture.donors(around.frame, around.settings, around.left + x, around.y)

  proved require around.is_sound(width), x < width, own.variance != 0.0

  claim identical(result, steps.patched(own.albedo, donors))

  var total = donations(around, x, true, width)
  has_alike = total.count > 0.0
  if not has_alike { total = donations(around, x, false, width) }
  if total.count == 0.0 { return black }

  proof pixels.input_is_in_buffers(around.frame, around.left + x, around.y)
  (albedo, mean) = (around.frame.albedo_at(around.pixel(x)), total.colors / total.count)
  if not is_valid_color(albedo) { return mean }

  textured = total.colors / total.albedos * floored(albedo)
  if has_alike { textured } else { textured.min(mean) }
}

// Sums over the pixels that fill in an invalid one.
type Donations { colors: Rgb = black, albedos: Rgb = black, count: F32 = 0.0 }

spec fn Donations.modeled(self) -> steps.Donations {
  steps.Donations { colors: @colors, albedos: @albedos, count: @count }
}

fn donations(around: Surroundings, x: Size, only_alike: Bool, width: ProofOnly<Size>) -> Donations {
  spec own = input_at(around.frame, around.left + x, around.y)
  spec donors = picture.donors(around.frame, around.settings, around.left + x, around.y)

  proved require around.is_sound(width), x < width, own.variance != 0.0

  claim identical(result.modeled(), steps.donations(donors, only_alike, 9))

  pixel = around.pixel(x)
  var total = Donations {}
  for i in 0..9 {
    invariant identical(total.modeled(), steps.donations(donors, only_alike, i))

    (dx, dy) = (i % 3 - 1, i / 3 - 1)
    (source, place, neighbor) =
      (around.source(dy), around.first + x + dx, pixel + dy * around.frame.width + dx)
    proof neighbor_is_in_rows(around, width, x, dx, dy)
    prove identical(
      donors[i],
      picture.donor(around.frame, around.settings, own, around.left + x + dx, around.y + dy),
    )
    is_valid = source.guides.kind_at(around.stride, place) != invalid
    is_donor = is_valid and around.frame.object[neighbor] == around.frame.object[pixel]
    if is_donor and (not only_alike or is_alike(around.frame, pixel, neighbor)) {
      texture = floored(around.frame.albedo_at(neighbor))
      total.colors += source.lights.color_at(around.stride, place) * texture
      total.albedos += texture
      total.count += 1.0
    }
  }

  total
}

// Whether a neighbor is on an invalid pixel's surface, by those of its guides that are usable.
fn is_alike(frame: Frame, pixel: Int, neighbor: Int) -> Bool {
  claim if frame.is_whole() {
    result == steps.is_alike(input(frame, pixel), input(frame, neighbor))
  }

  (albedo, depth, normal) = (frame.albedo_at(pixel), frame.depth[pixel], frame.normal_at(pixel))
  if is_valid_color(albedo) and dark_channels(albedo) != dark_channels(frame.albedo_at(neighbor)) {
    return false
  }

  step = (nearness_of(frame.depth[neighbor]) - nearness_of(depth)).abs()
  if depth >= 0.0 and step > nearness_of(depth) * max_depth_error { return false }

  turn = (frame.normal_at(neighbor) - normal).length_squared()
  not (normal.is_finite() and turn >= max_normal_distance * max_normal_distance)
}
