// What each step makes of a pixel's neighbors. One that mustn't count is passed as none, so nothing
// here can depend on it.

import shading { Rgb }
import ../plain/fireflies { max_ratio, taming_deviations }
import ../plain/guides { DarkChannels, Surface, max_depth_error, max_normal_distance, nearness_of }
import ../plain/lighting { Light, black, floored, luminance, min_albedo }
import ../plain/wavelet { Blend, Sample, Step, kernel, sure_deviations, sure_tolerance }
import ./pixels { Guide, Input, dark_blue, dark_green, dark_red, is_usable, screened }

// The gentler of the slopes on either side, if both are on the pixel's object and slope one way.
pub spec fn slope(first: Guide?, middle: Guide, last: Guide?) -> F32 {
  opaque

  claim if middle.is_real() and every side in [first, last] {
    if side is some(guide) { guide.is_real() }
  } {
    result.is_finite()
  }

  start = first else return 0.0
  end = last else return 0.0
  if start.object != middle.object or end.object != middle.object { return 0.0 }

  (before, after) = (middle.nearness - start.nearness, end.nearness - middle.nearness)
  if (before > 0.0) != (after > 0.0) { return 0.0 }
  if before.abs() < after.abs() { before } else { after }
}

// How bright a neighbor is beside a pixel's own luminance, or none if it says nothing about that.
// If their dark channels differ, they're compared in those that are dark in neither.
pub spec fn compared(own: Guide?, ours: Rgb, other: Guide?, theirs: Rgb) -> F32? {
  opaque
  a = own else return none
  b = other else return none
  if a.object != b.object { return none }
  if a.kind == b.kind { return luminance(theirs) }

  shown = luminance_without(ours, a.kind | b.kind)
  if not shown > 0.0 { return none }
  luminance(ours) * (luminance_without(theirs, a.kind | b.kind) / shown)
}

pub spec fn luminance_without(color: Rgb, kind: u32) -> F32 {
  luminance(Rgb {
    r: if (kind & dark_red) == 0 { color.r } else { 0.0 },
    g: if (kind & dark_green) == 0 { color.g } else { 0.0 },
    b: if (kind & dark_blue) == 0 { color.b } else { 0.0 },
  })
}

// The greatest of the first `count` luminances, or -1 if there are none.
pub spec fn brightest(neighbors: [F32?], count: Int) -> F32 {
  claim result >= -1.0

  if count <= 0 or count > neighbors.size { return -1.0 }

  earlier = brightest(neighbors, count - 1)
  if neighbors[count - 1] is some(next) and next > earlier { next } else { earlier }
}

// How much of its light a pixel keeps, given its brightest neighbor. Only a firefly loses any.
pub spec fn share_to_keep(light: Light, neighbor: F32) -> F32 {
  opaque
  brightness = luminance(light.color)
  by_neighbor = max_ratio * (if neighbor > 0.0 { neighbor } else { 0.0 })
  by_noise = brightness - taming_deviations * light.variance.sqrt()
  limit = if by_noise > by_neighbor { by_noise } else { by_neighbor }
  if neighbor != -1.0 and brightness > limit { limit / brightness } else { 1.0 }
}

pub spec fn tamed(light: Light, share: F32) -> Light {
  opaque
  screened(Light { color: light.color * share, variance: light.variance * share * share })
}

// The most that a neighbor's standard deviation counts for, given a pixel's tamed light.
pub spec fn tolerance(light: Light) -> F32 {
  opaque
  brightness = luminance(light.color)
  if light.variance > 0.0 and brightness > sure_deviations * light.variance.sqrt() {
    sure_tolerance * brightness
  } else {
    F32.infinity()
  }
}

// What's found about a pixel before the passes.
pub spec data Detail {
  slope_x: F32 = 0.0,
  slope_y: F32 = 0.0,
  tolerance: F32 = F32.infinity(),
  kept: F32 = 1.0,
}

// A pixel as plain/wavelet.stet sees it. Only the one that's being smoothed needs its detail.
pub spec fn sample(guide: Guide, light: Light, detail: Detail) -> Sample {
  surface = Surface {
    object: guide.object,
    is_valid: true,
    dark: DarkChannels {
      red: (guide.kind & dark_red) != 0,
      green: (guide.kind & dark_green) != 0,
      blue: (guide.kind & dark_blue) != 0,
    },
    normal: guide.normal,
    nearness: guide.nearness,
    slope_x: detail.slope_x,
    slope_y: detail.slope_y,
  }

  Sample { surface, light, tolerance: detail.tolerance }
}

// How much of its light the tap in this row and column of the kernel gives.
pub spec fn trust(own: Sample, tap: Sample?, row: Int, column: Int, step: Step) -> F32 {
  opaque

  require 0 <= row < 5, 0 <= column < 5

  other = tap else return 0.0
  own.trust(other, F32(column - 2) * F32(step), F32(row - 2) * F32(step))
}

// The sums of a pixel's own light and the first `count` of its 5 by 5 taps.
pub spec fn blend(own: Sample, taps: [Sample?], step: Step, count: Int) -> Blend {
  opaque
  if count <= 0 or count > min(taps.size, 25) { return Blend.of(own.light) }

  (earlier, row, column) = (blend(own, taps, step, count - 1), (count - 1) / 5, (count - 1) % 5)
  if row == 2 and column == 2 { return earlier }

  tap = taps[count - 1] else return earlier
  earlier.with_light(tap.light, kernel[row] * kernel[column] * trust(own, tap, row, column, step))
}

pub spec fn smoothed(own: Sample, taps: [Sample?], step: Step) -> Light {
  opaque
  screened(blend(own, taps, step, 25).mean(step))
}

// Whether a neighbor is on an invalid pixel's surface, by those of its guides that are usable.
pub spec fn is_alike(own: Input, other: Input) -> Bool {
  opaque
  (a, b, nearness) = (own.albedo, other.albedo, nearness_of(own.depth))
  is_same_kind = (a.r < min_albedo) == (b.r < min_albedo)
    and (a.g < min_albedo) == (b.g < min_albedo)
    and (a.b < min_albedo) == (b.b < min_albedo)
  is_step = (nearness_of(other.depth) - nearness).abs() > nearness * max_depth_error
  is_crease =
    (other.normal - own.normal).length_squared() >= max_normal_distance * max_normal_distance

  (is_same_kind or not is_usable(a))
    and not (is_step and own.depth >= 0.0)
    and not (is_crease and own.normal.is_finite())
}

// A pixel that helps to fill in an invalid one.
pub spec data Donor { light: Rgb, albedo: Rgb, is_alike: Bool }
pub spec data Donations { colors: Rgb = black, albedos: Rgb = black, count: F32 = 0.0 }

pub spec fn donations(donors: [Donor?], only_alike: Bool, count: Int) -> Donations {
  if count <= 0 or count > donors.size { return Donations {} }

  earlier = donations(donors, only_alike, count - 1)
  donor = donors[count - 1] else return earlier
  if only_alike and not donor.is_alike { return earlier }

  Donations {
    colors: earlier.colors + donor.light * floored(donor.albedo),
    albedos: earlier.albedos + floored(donor.albedo),
    count: earlier.count + 1.0,
  }
}

// The color of an invalid pixel that has this albedo, given the 3 by 3 around it.
pub spec fn patched(albedo: Rgb, donors: [Donor?]) -> Rgb {
  opaque
  has_alike = donations(donors, true, 9).count > 0.0
  total = donations(donors, has_alike, 9)
  if total.count == 0.0 { return black }

  mean = total.colors / total.count
  if not is_usable(albedo) { return mean }

  textured = total.colors / total.albedos * floored(albedo)
  if has_alike { textured } else { textured.min(mean) }
}
