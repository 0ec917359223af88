// What one pixel of a frame stands for. Like the rest of model/, this is only for proofs.

import shading { Rgb }
import vectors { Vec3 }
import ../frame { Frame }
import ../plain/guides { nearness_of }
import ../plain/lighting { Light, black, floored, luminance, min_albedo, reflected_share }

// What the renderer passed for a pixel.
pub spec data Input {
  color: Rgb = black,
  albedo: Rgb = black,
  depth: F32 = 0.0,
  normal: Vec3<F32> = Vec3 { x: 0.0, y: 0.0, z: 0.0 },
  object: u32 = 0,
  variance: F32,
}

// What's outside a frame counts as invalid.
pub spec fn outside() -> Input { Input { variance: -1.0 } }

pub spec fn input(frame: Frame, pixel: Int) -> Input {
  triples = min(frame.color.size, min(frame.albedo.size, frame.normal.size))
  singles = min(frame.depth.size, min(frame.object.size, frame.variance.size))
  if pixel < 0 or pixel >= singles or 3 * pixel + 2 >= triples { return outside() }

  at = 3 * pixel
  Input {
    color: Rgb { r: frame.color[at], g: frame.color[at + 1], b: frame.color[at + 2] },
    albedo: Rgb { r: frame.albedo[at], g: frame.albedo[at + 1], b: frame.albedo[at + 2] },
    depth: frame.depth[pixel],
    normal: Vec3 { x: frame.normal[at], y: frame.normal[at + 1], z: frame.normal[at + 2] },
    object: frame.object[pixel],
    variance: frame.variance[pixel],
  }
}

pub spec fn input_at(frame: Frame, x: Int, y: Int) -> Input {
  opaque

  claim if result.is_valid() { 0 <= x < frame.width and 0 <= y < frame.height }

  if 0 <= x < frame.width and 0 <= y < frame.height {
    input(frame, y * frame.width + x)
  } else {
    outside()
  }
}

// Whether the buffers have this input at that index.
pub spec fn Input.is_at(self, frame: Frame, pixel: Int) -> Bool {
  0 <= pixel < frame.object.size and identical(self, input(frame, pixel))
}

pub proof fn input_is_in_buffers(frame: Frame, x: Int, y: Int) {
  require frame.is_whole(), 0 <= x < frame.width, 0 <= y < frame.height
  claim input_at(frame, x, y).is_at(frame, y * frame.width + x)
}

// Whether `line` has the pixels of the row `y`, from the column `left` on.
pub spec fn is_part(line: Frame, frame: Frame, left: Int, y: Int) -> Bool {
  line.is_one_row()
    and every x in 0..line.width { identical(input(line, x), input_at(frame, left + x, y)) }
}

// The limits are those in NOTES.md, and don't come from the code.
pub spec fn Input.is_valid(self) -> Bool {
  opaque
  brightness = luminance(counted(@color))
  is_usable(@color)
    and is_usable(@albedo)
    and (0.0 <= @variance <= 1e24
      or is_slightly_below(@variance, 10_000.0, brightness * brightness))
    and @depth >= 0.0
    and @normal.x.is_finite()
    and @normal.y.is_finite()
    and @normal.z.is_finite()
}

pub spec fn is_usable(color: Rgb) -> Bool {
  largest = max(color.r, max(color.g, color.b))
  (0.0 <= color.r <= 1e12 or is_slightly_below(color.r, 8.0, largest))
    and (0.0 <= color.g <= 1e12 or is_slightly_below(color.g, 8.0, largest))
    and (0.0 <= color.b <= 1e12 or is_slightly_below(color.b, 8.0, largest))
}

// Whether a value is below 0, by no more than one part in `parts` of `whole`.
spec fn is_slightly_below(value: F32, parts: F32, whole: F32) -> Bool {
  value < 0.0 and value * -parts <= whole
}

// What a usable color counts as. An albedo needs none of this, since it's always floored.
pub spec fn counted(color: Rgb) -> Rgb {
  color.map(channel => if channel < 0.0 { 0.0 } else { channel })
}

// The bits of a kind. stages/rows.stet has its own, and the proofs fail unless they're the same.
const valid: u32 = 8
pub const dark_red: u32 = 1
pub const dark_green: u32 = 2
pub const dark_blue: u32 = 4

// What guides the smoothing of a valid pixel.
pub data Guide {
  object: u32,
  // `valid`, plus a bit for each channel whose albedo is too dark to tell anything about the light.
  kind: u32,
  nearness: F32,
  normal: Vec3<F32>,
}

pub spec fn Input.guide(self) -> Guide? {
  opaque

  claim (result is not none) == @is_valid()
  claim if result is some(guide) { guide.object == @object and guide.is_real() }

  if not @is_valid() { return none }

  dark = dark_red * u32(@albedo.r < min_albedo)
    + dark_green * u32(@albedo.g < min_albedo)
    + dark_blue * u32(@albedo.b < min_albedo)
  Guide { object: @object, kind: valid + dark, nearness: nearness_of(@depth), normal: @normal }
}

pub spec fn Guide.is_real(self) -> Bool {
  0.0 <= @nearness <= 2e30
    and @normal.x.is_finite()
    and @normal.y.is_finite()
    and @normal.z.is_finite()
}

// Whether any light may pass between two pixels.
pub spec fn can_share(a: Guide?, b: Guide?) -> Bool {
  a is some(own) and b is some(other) and own.object == other.object and own.kind == other.kind
}

// Whether a valid pixel is over the ceiling. Only rounding can put its luminance over it when none
// of its channels is, and that doesn't count.
pub spec fn Input.is_over(self, ceiling: F64) -> Bool {
  color = counted(@color)
  F64(luminance(color)) > ceiling
    and (F64(color.r) > ceiling or F64(color.g) > ceiling or F64(color.b) > ceiling)
}

// What a valid pixel's color and variance count as, once they've been held to the ceiling.
pub spec fn Input.held(self, ceiling: F64) -> Light {
  opaque
  (color, variance) = (counted(@color), @variance.abs())
  if not @is_over(ceiling) { return Light { color, variance } }

  share = ceiling / F64(luminance(color))
  Light {
    color: color.map(channel => F32(F64(channel) * share)),
    variance: F32(F64(variance) * share * share),
  }
}

// The light that falls on a pixel. An invalid one has none.
pub spec fn Input.light(self, ceiling: F64) -> Light {
  opaque
  if not @is_valid() { return Light { color: black, variance: 0.0 } }

  color = @held(ceiling).color / floored(@albedo)
  share = reflected_share(color, floored(@albedo))
  screened(Light { color, variance: @held(ceiling).variance / share / share })
}

pub spec fn is_amount(value: F32) -> Bool { 0.0 <= value <= F32.max_value() }

// Whether a weight of zero would leave nothing of this light.
pub spec fn is_real(light: Light) -> Bool {
  is_amount(light.color.r)
    and is_amount(light.color.g)
    and is_amount(light.color.b)
    and is_amount(light.variance)
}

// The stages drop any number that has overflowed. plain/ doesn't, so tests would notice one.
pub spec fn screened(light: Light) -> Light {
  claim is_real(result)

  Light {
    color: Rgb { r: amount(light.color.r), g: amount(light.color.g), b: amount(light.color.b) },
    variance: amount(light.variance),
  }
}

spec fn amount(value: F32) -> F32 {
  if is_amount(value) { value } else { 0.0 }
}
