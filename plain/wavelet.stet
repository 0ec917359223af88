// Smooths the lighting with an edge-avoiding "a trous" wavelet filter. Each pass blends 5 by 5
// pixels, and each spaces them twice as far apart as the one before.

import shading { Rgb }
import ./guides { Guides, Surface, invalid }
import ./lighting { Light, Lighting, Run, black, luminance, run_size }

// The last pass spaces its pixels up to 32,768 apart, which is wider than any render.
pub type Passes = Int where 0 <= it <= 16
pub const max_step = 1 << 15
pub type Step = Int where 1 <= it <= max_step

// `spare` is working space of the same size.
pub fn smooth(edit lighting: Lighting, edit spare: Lighting, guides: Guides, passes: Passes) {
  for pass in 0..passes {
    spare.fill_runs(start => smooth_run(lighting, guides, start, 1 << pass))
    swap(edit lighting, edit spare)
  }
}

// The cubic B-spline.
pub const kernel: [F32; 5] = [0.0625, 0.25, 0.375, 0.25, 0.0625]

// The plain version of a pass, which `smooth_run` has to match bit for bit.
fn smooth_pixel(lighting: Lighting, guides: Guides, pixel: Int, step: Step) -> Light {
  (x, y) = (pixel % guides.width, pixel / guides.width)
  center = sample_at(lighting, guides, pixel)
  var blend = Blend.of(center.light)
  for row in 0..5 {
    for column in 0..5 {
      (dx, dy) = ((column - 2) * step, (row - 2) * step)
      if dx == 0 and dy == 0 { continue }
      if not (0 <= x + dx < guides.width and 0 <= y + dy < guides.height) { continue }

      other = sample_at(lighting, guides, pixel + dy * guides.width + dx)
      weight = kernel[row] * kernel[column] * center.trust(other, F32(dx), F32(dy))
      blend = blend.with_light(other.light, weight)
    }
  }

  blend.mean(step)
}

// Smooths a run of pixels side by side. A run may span rows, and a lane whose neighbor would be
// past the side of the picture reads the next row instead, and gives that no weight.
simd fn smooth_run(lighting: Lighting, guides: Guides, start: Size, step: Step) -> Run {
  require lighting.size() == guides.size()

  size = lighting.size()
  if start + run_size > size { return plain_run(lighting, guides, start, step) }

  room = Room(start, guides.width)
  var blends = Blends {}
  for lane in 0..run_size { blends.set(lane, Blend.of(lighting.at(start + lane))) }

  for row in 0..5 {
    for column in 0..5 {
      (dx, dy) = ((column - 2) * step, (row - 2) * step)
      from = start + dy * guides.width + dx
      if (dx == 0 and dy == 0) or from + run_size <= 0 or from >= size { continue }

      // Only a few runs have neighbors that straddle the picture's first or last pixel.
      if from < 0 or from + run_size > size { return plain_run(lighting, guides, start, step) }

      for lane in 0..run_size {
        other = sample_at(lighting, guides, from + lane)
        trust = sample_at(lighting, guides, start + lane).trust(other, F32(dx), F32(dy))
        weight = if room.allows(lane, i32(dx)) { kernel[row] * kernel[column] * trust } else { 0.0 }
        blends.set(lane, blends.at(lane).with_light(other.light, weight))
      }
    }
  }

  var run = Run {}
  for lane in 0..run_size { run.set(lane, blends.at(lane).mean(step)) }
  run
}

fn plain_run(lighting: Lighting, guides: Guides, start: Size, step: Step) -> Run {
  Run.of(start, lighting.size(), pixel => smooth_pixel(lighting, guides, pixel, step))
}

// How many pixels each lane of a run has to its left and right, as far as any pass can reach.
type Room { left: [i32; run_size], right: [i32; run_size] }

inline fn Room.new(start: Size, width: Size) -> Room {
  var room = Room { left: [0; run_size], right: [0; run_size] }, x = start % width
  for lane in 0..run_size {
    room.left[lane] = i32(min(x, 2 * max_step))
    room.right[lane] = i32(min(width - 1 - x, 2 * max_step))
    x = if x + 1 == width { 0 } else { x + 1 }
  }

  room
}

inline fn Room.allows(self, lane: Int, dx: i32) -> Bool {
  (-dx <= @left[lane]) & (dx <= @right[lane])
}

type Sample { surface: Surface, light: Light }

inline fn sample_at(lighting: Lighting, guides: Guides, pixel: Int) -> Sample {
  Sample { surface: guides.at(pixel), light: lighting.at(pixel) }
}

// A neighbor gives nothing once its luminance is this many standard deviations from a pixel's. A
// difference that noise can't explain is a real one, such as the edge of a shadow. Both pixels'
// noise counts, since a dim pixel that only went by its own would refuse its bright neighbors, and
// the whole picture would darken.
pub const max_deviations: F32 = 6.0

// Returns how much of `other`'s light this pixel takes, from 0 to 1.
inline fn Sample.trust(self, other: Sample, dx: F32, dy: F32) -> F32 {
  claim if other.surface.object != @surface.object or other.surface.kind == invalid {
    result == 0.0
  }

  // A neighbor on the same surface and in the same light is trusted in full.
  spec is_alike = @surface.can_share(other.surface)
    and @surface.mismatch(other.surface, dx, dy) == 0.0
    and luminance(other.light.color) - luminance(@light.color) == 0.0

  claim if is_alike and 0.0 <= @light.variance <= 1e30 and 0.0 <= other.light.variance <= 1e30 {
    result == 1.0
  }

  contrast = luminance(other.light.color) - luminance(@light.color)
  allowed = (@light.variance + other.light.variance) * (max_deviations * max_deviations) + 1e-30
  agreement = 1.0 - @surface.mismatch(other.surface, dx, dy) - contrast * contrast * (1.0 / allowed)

  // A NaN from an overflow fails this test too.
  is_trusted = @surface.can_share(other.surface) & (agreement > 0.0)
  if is_trusted { (agreement * agreement) * (agreement * agreement) } else { 0.0 }
}

// Sums of light, by weight.
type Blend { weight: F32, color: Rgb, independent_variance: F32, shared_variance: F32 }

// Starts with a pixel's own light, which is always trusted.
inline fn Blend.of(light: Light) -> Blend {
  empty = Blend { weight: 0.0, color: black, independent_variance: 0.0, shared_variance: 0.0 }
  empty.with_light(light, kernel[2] * kernel[2])
}

inline fn Blend.with_light(self, light: Light, weight: F32) -> Blend {
  Blend {
    weight: @weight + weight,
    color: @color + light.color * weight,
    independent_variance: @independent_variance + light.variance * weight * weight,
    shared_variance: @shared_variance + light.variance * weight,
  }
}

// After the first pass, neighbors have some of the same noise, which blending can't remove. If that
// were ignored, five passes would claim a tenth of the noise that's really left. With this share, a
// pass over a flat wall leaves 0.24 of the variance, as the kernels' convolution does.
pub const shared_noise: F32 = 0.18

inline fn Blend.mean(self, step: Step) -> Light {
  shared: F32 = if step == 1 { 0.0 } else { shared_noise }
  scale = 1.0 / @weight
  variance = (1.0 - shared) * @independent_variance * scale + shared * @shared_variance
  Light { color: @color * scale, variance: variance * scale }
}

// A Blend for each lane of a run.
type Blends {
  weight: [F32; run_size] = [0.0; run_size],
  red: [F32; run_size] = [0.0; run_size],
  green: [F32; run_size] = [0.0; run_size],
  blue: [F32; run_size] = [0.0; run_size],
  independent_variance: [F32; run_size] = [0.0; run_size],
  shared_variance: [F32; run_size] = [0.0; run_size],
}

inline fn Blends.at(self, lane: Int) -> Blend {
  Blend {
    weight: @weight[lane],
    color: Rgb { r: @red[lane], g: @green[lane], b: @blue[lane] },
    independent_variance: @independent_variance[lane],
    shared_variance: @shared_variance[lane],
  }
}

inline fn Blends.set(edit self, lane: Int, blend: Blend) {
  @weight[lane] = blend.weight
  @red[lane] = blend.color.r
  @green[lane] = blend.color.g
  @blue[lane] = blend.color.b
  @independent_variance[lane] = blend.independent_variance
  @shared_variance[lane] = blend.shared_variance
}
