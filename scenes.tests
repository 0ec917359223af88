// Small renders for the tests to build on.

import shading { Rgb }
import vectors { Vec3 }
import ./frame { Frame }

// The default is a noisy pixel of a white wall that faces the camera.
pub data Pixel {
  color: Rgb = gray(0.5),
  albedo: Rgb = gray(1.0),
  depth: F32 = 4.0,
  normal: Vec3<F32> = Vec3 { x: 0.0, y: 0.0, z: 1.0 },
  object: u32 = 0,
  variance: F32 = 0.01,
}

pub fn gray(level: F32) -> Rgb { Rgb { r: level, g: level, b: level } }

// The buffers that a Frame borrows.
pub data Scene {
  width: Size,
  height: Size,
  color: List<F32>,
  albedo: List<F32>,
  depth: List<F32>,
  normal: List<F32>,
  object: List<u32>,
  variance: List<F32>,
}

pub fn Scene.new(width: Size, height: Size, pixel_at: fn(Int, Int) -> Pixel) -> Scene {
  pixels = List.filled_by(width * height, at => pixel_at(at % width, at / width))
  Scene {
    width,
    height,
    color: pixels.flat_map(pixel => channels(pixel.color)),
    albedo: pixels.flat_map(pixel => channels(pixel.albedo)),
    depth: pixels.map(pixel => pixel.depth),
    normal: pixels.flat_map(pixel => [pixel.normal.x, pixel.normal.y, pixel.normal.z]),
    object: pixels.map(pixel => pixel.object),
    variance: pixels.map(pixel => pixel.variance),
  }
}

pub fn channels(color: Rgb) -> List<F32> { [color.r, color.g, color.b] }

pub fn Scene.frame(self) -> Frame {
  Frame {
    width: @width,
    height: @height,
    color: @color,
    albedo: @albedo,
    depth: @depth,
    normal: @normal,
    object: @object,
    variance: @variance,
  }
}

// One pixel for each way that a sample can be invalid.
pub fn invalid_pixels() -> List<Pixel> {
  var pixels = List<Pixel>()
  for bad in [F32.nan(), F32.infinity(), -F32.infinity(), -1.0, 1e30] {
    pixels.push(Pixel { color: Rgb { ..gray(9.0), r: bad } })
    pixels.push(Pixel { color: Rgb { ..gray(9.0), g: bad } })
    pixels.push(Pixel { color: Rgb { ..gray(9.0), b: bad } })
    pixels.push(Pixel { color: gray(9.0), albedo: gray(bad) })
    pixels.push(Pixel { color: gray(9.0), variance: bad })
  }

  for bad in [F32.nan(), -1.0] { pixels.push(Pixel { color: gray(9.0), depth: bad }) }
  for bad in [F32.nan(), F32.infinity()] {
    pixels.push(Pixel { color: gray(9.0), normal: Vec3 { x: 0.0, y: bad, z: 1.0 } })
  }

  pixels
}

pub fn is_close(a: Rgb, b: Rgb, tolerance: F32) -> Bool {
  channels(a - b).all(difference => difference.abs() <= tolerance)
}
