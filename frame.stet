// What the renderer passes in, and which of its pixels can be trusted.

import shading { Rgb }
import vectors { Vec3 }
import ./plain/lighting { luminance }

// The renderer's buffers. Each has its pixels row by row, with no gaps.
pub data Frame {
  width: Size,
  height: Size,
  // Linear red, green and blue for each pixel.
  color: [F32],
  // The surface's own color: red, green and blue for each pixel.
  albedo: [F32],
  // The distance to the surface. It's 0 or infinity where there's none.
  depth: [F32],
  // The way that the surface faces: a unit vector's x, y and z, or zeros where there's no surface.
  normal: [F32],
  // Any number. Light is only shared between pixels that have the same one.
  object: [u32],
  // The variance of each pixel's mean luminance.
  variance: [F32],
}

pub type Buffer = color | albedo | depth | normal | object | variance | output

// A buffer doesn't have the number of values that the frame's width and height call for.
pub data WrongSize { buffer: Buffer }

WrongSize is Shown {
  fn text(self) -> Text {
    "the {@buffer.name} buffer doesn't match the width and height"
  }
}

// Returns the first buffer whose size is wrong, if any.
pub fn Frame.misfit(self, output_size: Size) -> Buffer? {
  claim (result is none) == (@is_whole() and output_size == @color.size)

  pixels = i128(@width) * i128(@height)
  if @color.size != 3 * pixels { return :color }
  if @albedo.size != 3 * pixels { return :albedo }
  if @depth.size != pixels { return :depth }
  if @normal.size != 3 * pixels { return :normal }
  if @object.size != pixels { return :object }
  if @variance.size != pixels { return :variance }
  if output_size != 3 * pixels { :output } else { none }
}

pub spec fn Frame.is_whole(self) -> Bool {
  pixels = @width * @height
  @depth.size == pixels
    and @object.size == pixels
    and @variance.size == pixels
    and @color.size == 3 * pixels
    and @albedo.size == 3 * pixels
    and @normal.size == 3 * pixels
}

pub inline fn Frame.is_one_row(self) -> Bool {
  @depth.size == @width
    and @object.size == @width
    and @variance.size == @width
    and @color.size == 3 * @width
    and @albedo.size == 3 * @width
    and @normal.size == 3 * @width
}

// Returns `width` pixels, from the pixel `start` on, as a frame of one row.
pub fn Frame.part(self, start: Size, width: Size) -> Frame {
  end = start + width
  Frame {
    width,
    height: 1,
    color: @color[3 * start..3 * end],
    albedo: @albedo[3 * start..3 * end],
    depth: @depth[start..end],
    normal: @normal[3 * start..3 * end],
    object: @object[start..end],
    variance: @variance[start..end],
  }
}

// A valid pixel's color as it counts, which is with 0 for a slightly negative channel.
pub inline fn Frame.color_at(self, pixel: Int) -> Rgb {
  rgb_at(@color, pixel).map(channel => if channel < 0.0 { 0.0 } else { channel })
}

// A slightly negative channel is left, since all that's under `min_albedo` is treated alike.
pub inline fn Frame.albedo_at(self, pixel: Int) -> Rgb { rgb_at(@albedo, pixel) }

pub inline fn Frame.normal_at(self, pixel: Int) -> Vec3<F32> {
  Vec3 { x: @normal[3 * pixel], y: @normal[3 * pixel + 1], z: @normal[3 * pixel + 2] }
}

pub inline fn rgb_at(values: [F32], pixel: Int) -> Rgb {
  Rgb { r: values[3 * pixel], g: values[3 * pixel + 1], b: values[3 * pixel + 2] }
}

// The filter squares a color after dividing it by the albedo. Anything much larger than these could
// overflow there, and the infinity would spread.
pub const max_channel: F32 = 1e12
pub const max_variance: F32 = 1e24

// Converting a strong color to RGB can leave a channel below 0, and rounding can do that to a
// variance. They're valid if they'd be no more than the largest channel, or the squared luminance,
// when multiplied by these.
pub const negative_channel_scale: F32 = -8.0
pub const negative_variance_scale: F32 = -10_000.0

// Whether every buffer has a usable value for this pixel. Each test here is false for a NaN.
pub inline fn Frame.is_valid(self, pixel: Int) -> Bool {
  claim if result {
    every i in 3 * pixel..3 * pixel + 3 {
      @color[i].is_finite() and @albedo[i].is_finite() and @normal[i].is_finite()
    }
  }

  claim if result { @variance[pixel].is_finite() and not @depth[pixel].is_nan() }

  // Nothing that a real scene has is refused, from black up to the sun's disk.
  spec is_ordinary = @is_whole()
    and 0 <= pixel < @depth.size
    and every i in 3 * pixel..3 * pixel + 3 {
      0.0 <= @color[i] <= 1e10 and 0.0 <= @albedo[i] <= 1.0 and -1.0 <= @normal[i] <= 1.0
    }

  claim if is_ordinary and 0.0 <= @variance[pixel] <= 1e20 and @depth[pixel] >= 0.0 { result }

  // Nor is a pixel that can be seen, for what rounding may do to its numbers.
  spec is_rounded = @is_whole()
    and 0 <= pixel < @depth.size
    and (any i in 3 * pixel..3 * pixel + 3 { @color[i] >= 0.1 })
    and (any i in 3 * pixel..3 * pixel + 3 { @albedo[i] >= 0.1 })
    and every i in 3 * pixel..3 * pixel + 3 {
      -0.01 <= @color[i] <= 1e10 and -0.01 <= @albedo[i] <= 1.0 and -1.0 <= @normal[i] <= 1.0
    }

  claim if is_rounded and -1e-9 <= @variance[pixel] <= 1e20 and @depth[pixel] >= 0.0 { result }

  (variance, brightness) = (@variance[pixel], luminance(@color_at(pixel)))
  prove if is_rounded { brightness >= 0.005 }
  prove if is_rounded { brightness * brightness >= 2e-5 }
  prove if -1e-9 <= variance { variance * negative_variance_scale <= 2e-5 }
  is_valid_color(rgb_at(@color, pixel))
    and is_valid_color(@albedo_at(pixel))
    and variance <= max_variance
    and (variance >= 0.0 or variance * negative_variance_scale <= brightness * brightness)
    and @depth[pixel] >= 0.0
    and @normal_at(pixel).is_finite()
}

pub inline fn is_valid_color(color: Rgb) -> Bool {
  largest = max(color.r, max(color.g, color.b))
  is_valid_channel(color.r, largest)
    and is_valid_channel(color.g, largest)
    and is_valid_channel(color.b, largest)
}

inline fn is_valid_channel(channel: F32, largest: F32) -> Bool {
  claim if -0.01 <= channel <= 1e10 and largest >= 0.1 { result }

  channel <= max_channel and (channel >= 0.0 or channel * negative_channel_scale <= largest)
}
