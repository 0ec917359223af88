// Separates the light that falls on a surface from the surface's own color. The other stages only
// see the light, so they can't blur a texture.

import parallel
import shading { Rgb }
import ../frame { Frame }

// One pixel's light, and the variance of that light's luminance.
pub data Light { color: Rgb, variance: F32 }

pub const black = Rgb { r: 0.0, g: 0.0, b: 0.0 }

pub inline fn luminance(color: Rgb) -> F32 {
  0.2126 * color.r + 0.7152 * color.g + 0.0722 * color.b
}

// Every pixel's light. Each number has a list of its own, so that vector code can load a run of
// them.
pub type Lighting { red: List<F32>, green: List<F32>, blue: List<F32>, variance: List<F32> }
  where green.size == red.size, blue.size == red.size, variance.size == red.size

pub fn Lighting.new(size: Size) -> Lighting {
  Lighting {
    red: List.filled(size, 0.0),
    green: List.filled(size, 0.0),
    blue: List.filled(size, 0.0),
    variance: List.filled(size, 0.0),
  }
}

pub inline fn Lighting.size(self) -> Size { @red.size }

pub inline fn Lighting.at(self, pixel: Int) -> Light {
  Light {
    color: Rgb { r: @red[pixel], g: @green[pixel], b: @blue[pixel] },
    variance: @variance[pixel],
  }
}

// The number of pixels that vector code works on at a time.
pub const run_size = 16

// The light of some consecutive pixels, with a vector for each number.
pub data Run {
  red: [F32; run_size] = [0.0; run_size],
  green: [F32; run_size] = [0.0; run_size],
  blue: [F32; run_size] = [0.0; run_size],
  variance: [F32; run_size] = [0.0; run_size],
}

pub inline fn Run.set(edit self, lane: Int, light: Light) {
  @red[lane] = light.color.r
  @green[lane] = light.color.g
  @blue[lane] = light.color.b
  @variance[lane] = light.variance
}

// Returns the run that begins at `start`, which is cut short if a picture of `size` pixels ends.
pub inline fn Run.of(start: Int, size: Size, light_at: fn(Int) -> Light) -> Run {
  var run = Run {}
  for lane in 0..min(run_size, size - start) { run.set(lane, light_at(start + lane)) }
  run
}

// The number of pixels that a thread works on at a time.
pub const band_size = 256 * run_size

// Sets every pixel's light, on all cores.
pub inline fn Lighting.fill(edit self, light_at: pure fn(Int) -> Light) {
  size = @size()
  @fill_runs(start => Run.of(start, size, light_at))
}

pub inline fn Lighting.fill_runs(edit self, run_at: pure fn(Int) -> Run) {
  size = @size()
  edit red = @red[..]
  edit green = @green[..]
  edit blue = @blue[..]
  edit variance = @variance[..]
  parallel.each_index(size.ceil_div(band_size), band => {
    for at in 0..min(band_size, size - band * band_size) by run_size {
      run = run_at(band * band_size + at)
      store(run.red, edit red.chunk_up_to(band, band_size)[at..])
      store(run.green, edit green.chunk_up_to(band, band_size)[at..])
      store(run.blue, edit blue.chunk_up_to(band, band_size)[at..])
      store(run.variance, edit variance.chunk_up_to(band, band_size)[at..])
    }
  })
}

inline fn store(values: [F32; run_size], edit to: [F32]) {
  if to.size >= run_size {
    to[..run_size].copy_from(values)
  } else {
    to.copy_from(values[..to.size])
  }
}

// Returns the frame's lighting. An invalid pixel's values stop here, and it gets black.
pub fn separate(frame: Frame) -> Lighting {
  var lighting = Lighting(frame.variance.size)
  lighting.fill(pixel => light_of(frame, pixel))
  lighting
}

inline fn light_of(frame: Frame, pixel: Int) -> Light {
  claim if not frame.is_valid(pixel) { result.color == black and result.variance == 0.0 }
  claim if frame.is_valid(pixel) {
    identical(result.color, frame.color_at(pixel) / floored(frame.albedo_at(pixel)))
  }

  if not frame.is_valid(pixel) { return Light { color: black, variance: 0.0 } }

  albedo = floored(frame.albedo_at(pixel))
  color = frame.color_at(pixel) / albedo
  share = reflected_share(color, albedo)
  Light { color, variance: frame.variance[pixel] / share / share }
}

// Puts the texture back, and returns the color that the camera would see.
pub inline fn Light.color_on(self, albedo: Rgb) -> Rgb { @color * floored(albedo) }

// The standard deviation of that color's luminance. Its square might not fit in an F32.
pub inline fn Light.deviation_on(self, albedo: Rgb) -> F32 {
  @variance.sqrt() * reflected_share(@color, floored(albedo))
}

// A darker channel than this is divided by this instead.
pub const min_albedo: F32 = 0.001

pub inline fn floored(albedo: Rgb) -> Rgb { albedo.map(channel => max(channel, min_albedo)) }

// How much of a light's luminance a surface reflects. A trace of white keeps it defined in the
// dark.
inline fn reflected_share(color: Rgb, albedo: Rgb) -> F32 {
  lit = color.map(channel => channel + 1e-20)
  luminance(lit * albedo) / luminance(lit)
}
