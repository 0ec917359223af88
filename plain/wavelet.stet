// Smooths the lighting with an edge-avoiding "a trous" wavelet filter. Each pass blends 5 by 5
// pixels, and each spaces them twice as far apart as the one before.

import parallel
import shading { Rgb }
import ./guides { Guides, Surface }
import ./lighting { Light, Lighting, black, luminance }

// The last pass spaces its pixels up to 32,768 apart, which is wider than any render.
pub type Passes = Int where 0 <= it <= 16
const max_step = 1 << 15
pub type Step = Int where 1 <= it <= max_step

// `spare` is working space of the same size.
pub fn smooth(edit lighting: Lighting, edit spare: Lighting, guides: Guides, passes: Passes) {
  tolerances = parallel.filled_by(lighting.size(), pixel => tolerance_of(lighting.at(pixel)))
  for pass in 0..passes {
    spare.fill(pixel => smooth_pixel(lighting, guides, pixel, tolerances[pixel], 1 << pass))
    swap(edit lighting, edit spare)
  }
}

// The cubic B-spline.
pub const kernel: [F32; 5] = [0.0625, 0.25, 0.375, 0.25, 0.0625]

fn smooth_pixel(
  lighting: Lighting,
  guides: Guides,
  pixel: Int,
  tolerance: F32,
  step: Step,
) -> Light {
  (x, y) = (pixel % guides.width, pixel / guides.width)
  center = Sample { ..sample_at(lighting, guides, pixel), tolerance }
  var blend = Blend.of(center.light)
  for row in 0..5 {
    for column in 0..5 {
      (dx, dy) = ((column - 2) * step, (row - 2) * step)
      if dx == 0 and dy == 0 { continue }
      if not (0 <= x + dx < guides.width and 0 <= y + dy < guides.height) { continue }

      other = sample_at(lighting, guides, pixel + dy * guides.width + dx)
      weight = kernel[row] * kernel[column] * center.trust(other, F32(dx), F32(dy))
      blend = blend.with_light(other.light, weight)
    }
  }

  blend.mean(step)
}

// Only the pixel that's being smoothed needs its tolerance.
pub data Sample { surface: Surface, light: Light, tolerance: F32 = F32.infinity() }

inline fn sample_at(lighting: Lighting, guides: Guides, pixel: Int) -> Sample {
  Sample { surface: guides.at(pixel), light: lighting.at(pixel) }
}

// A neighbor gives nothing once its luminance is this many standard deviations from a pixel's. A
// difference that noise can't explain is a real one, such as the edge of a shadow. Both pixels'
// noise counts, since a dim pixel that only went by its own would refuse its bright neighbors, and
// the whole picture would darken.
pub const blending_deviations: F32 = 6.0

// A pixel is *sure* of its light if that's more than this many standard deviations above black.
pub const sure_deviations: F32 = 8.0

// A sure pixel takes a neighbor's standard deviation to be at most this many times its own light.
// With less, a room would lose too much of the light that comes in rare samples.
pub const sure_tolerance: F32 = 2.0

// The most that a neighbor's standard deviation counts for, given a pixel's light before any pass.
// One that an edge of sunlight runs through is so noisy that it would seem to agree with the shadow
// beside it. A pixel that isn't sure may just have missed that light, so it has no limit. Nor has
// one with zero variance, which is smoothed to find out whether it did.
pub inline fn tolerance_of(light: Light) -> F32 {
  brightness = luminance(light.color)
  is_sure = light.variance > 0.0 and brightness > sure_deviations * light.variance.sqrt()
  if is_sure { sure_tolerance * brightness } else { F32.infinity() }
}

// Returns how much of `other`'s light this pixel takes, from 0 to 1.
pub inline fn Sample.trust(self, other: Sample, dx: F32, dy: F32) -> F32 {
  claim if other.surface.object != @surface.object or not other.surface.is_valid { result == 0.0 }

  // A neighbor on the same surface and in the same light is trusted in full.
  spec is_alike = @surface.can_share(other.surface)
    and @surface.mismatch(other.surface, dx, dy) == 0.0
    and luminance(other.light.color) - luminance(@light.color) == 0.0

  claim if is_alike and 0.0 <= @light.variance <= 1e30 and 0.0 <= other.light.variance <= 1e30 {
    result == 1.0
  }

  contrast = luminance(other.light.color) - luminance(@light.color)
  most = @tolerance * @tolerance
  theirs = if most < other.light.variance { most } else { other.light.variance }
  allowed = (@light.variance + theirs) * (blending_deviations * blending_deviations) + 1e-30
  agreement = 1.0 - @surface.mismatch(other.surface, dx, dy) - contrast * contrast * (1.0 / allowed)

  // A NaN from an overflow fails this test too.
  is_trusted = @surface.can_share(other.surface) & (agreement > 0.0)
  if is_trusted { (agreement * agreement) * (agreement * agreement) } else { 0.0 }
}

// Sums of light, by weight.
pub data Blend { weight: F32, color: Rgb, independent_variance: F32, shared_variance: F32 }

// Starts with a pixel's own light, which is always trusted.
pub inline fn Blend.of(light: Light) -> Blend {
  empty = Blend { weight: 0.0, color: black, independent_variance: 0.0, shared_variance: 0.0 }
  empty.with_light(light, kernel[2] * kernel[2])
}

pub inline fn Blend.with_light(self, light: Light, weight: F32) -> Blend {
  Blend {
    weight: @weight + weight,
    color: @color + light.color * weight,
    independent_variance: @independent_variance + light.variance * weight * weight,
    shared_variance: @shared_variance + light.variance * weight,
  }
}

// After the first pass, neighbors have some of the same noise, which blending can't remove. If that
// were ignored, five passes would claim a tenth of the noise that's really left. With this share, a
// pass over a flat wall leaves 0.24 of the variance, as the kernels' convolution does.
pub const shared_noise: F32 = 0.18

pub inline fn Blend.mean(self, step: Step) -> Light {
  shared: F32 = if step == 1 { 0.0 } else { shared_noise }
  scale = 1.0 / @weight
  variance = (1.0 - shared) * @independent_variance * scale + shared * @shared_variance
  Light { color: @color * scale, variance: variance * scale }
}
