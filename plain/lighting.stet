// Separates the light that falls on a surface from the surface's own color. The other stages only
// see the light, so they can't blur a texture.

import parallel
import shading { Rgb }
import ../frame { Frame }
import ./ceiling { Ceiling, held_at, no_ceiling }

// One pixel's light, and the variance of that light's luminance.
pub data Light { color: Rgb, variance: F32 }

pub const black = Rgb { r: 0.0, g: 0.0, b: 0.0 }

pub inline fn luminance(color: Rgb) -> F32 {
  0.2126 * color.r + 0.7152 * color.g + 0.0722 * color.b
}

// Every pixel's light, with a list for each number.
pub type Lighting { red: List<F32>, green: List<F32>, blue: List<F32>, variance: List<F32> }
  where green.size == red.size, blue.size == red.size, variance.size == red.size

pub fn Lighting.new(size: Size) -> Lighting {
  Lighting {
    red: List.filled(size, 0.0),
    green: List.filled(size, 0.0),
    blue: List.filled(size, 0.0),
    variance: List.filled(size, 0.0),
  }
}

pub inline fn Lighting.size(self) -> Size { @red.size }

pub inline fn Lighting.at(self, pixel: Int) -> Light {
  Light {
    color: Rgb { r: @red[pixel], g: @green[pixel], b: @blue[pixel] },
    variance: @variance[pixel],
  }
}

// Sets every pixel's light, on all cores.
pub inline fn Lighting.fill(edit self, light_at: pure fn(Int) -> Light) {
  edit red = @red[..]
  edit green = @green[..]
  edit blue = @blue[..]
  edit variance = @variance[..]
  parallel.each_index(red.size, pixel => {
    light = light_at(pixel)
    (red[pixel], green[pixel], blue[pixel]) = (light.color.r, light.color.g, light.color.b)
    variance[pixel] = light.variance
  })
}

// Returns the frame's lighting. An invalid pixel's values stop here, and it gets black.
pub fn separate(frame: Frame, ceiling: Ceiling = no_ceiling) -> Lighting {
  var lighting = Lighting(frame.variance.size)
  lighting.fill(pixel => light_of(frame, pixel, ceiling))
  lighting
}

inline fn light_of(frame: Frame, pixel: Int, ceiling: Ceiling) -> Light {
  claim if not frame.is_valid(pixel) { result.color == black and result.variance == 0.0 }
  claim if frame.is_valid(pixel) {
    identical(result.color, held_at(frame, pixel, ceiling).color / floored(frame.albedo_at(pixel)))
  }

  if not frame.is_valid(pixel) { return Light { color: black, variance: 0.0 } }

  (held, albedo) = (held_at(frame, pixel, ceiling), floored(frame.albedo_at(pixel)))
  color = held.color / albedo
  share = reflected_share(color, albedo)
  Light { color, variance: held.variance / share / share }
}

// Puts the texture back, and returns the color that the camera would see.
pub inline fn Light.color_on(self, albedo: Rgb) -> Rgb { @color * floored(albedo) }

// The standard deviation of that color's luminance. Its square might not fit in an F32.
pub inline fn Light.deviation_on(self, albedo: Rgb) -> F32 {
  @variance.sqrt() * reflected_share(@color, floored(albedo))
}

// A darker channel than this is divided by this instead.
pub const min_albedo: F32 = 0.001

pub inline fn floored(albedo: Rgb) -> Rgb { albedo.map(channel => max(channel, min_albedo)) }

// How much of a light's luminance a surface reflects. A trace of white keeps it defined in the
// dark.
pub inline fn reflected_share(color: Rgb, albedo: Rgb) -> F32 {
  lit = color.map(channel => channel + 1e-20)
  luminance(lit * albedo) / luminance(lit)
}
