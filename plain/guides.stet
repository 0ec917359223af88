// Decides which pixels may share light, and how well their surfaces agree.

import parallel
import shading { Rgb }
import vectors { Vec3 }
import ../frame { Frame }
import ./lighting { min_albedo }

// What the guides say about one pixel.
pub data Surface {
  object: u32,
  is_valid: Bool,
  dark: DarkChannels,
  normal: Vec3<F32>,
  // One over the depth, which changes evenly across a flat surface that's seen in perspective.
  nearness: F32,
  // The change in nearness from one pixel to the next.
  slope_x: F32,
  slope_y: F32,
}

// The channels whose albedo is too dark to tell anything about the light. A black tile seems to be
// unlit, and would darken a white one that it was blended with.
pub data DarkChannels { red: Bool, green: Bool, blue: Bool }

// Whether any light may pass between two pixels.
pub inline fn Surface.can_share(self, other: Surface) -> Bool {
  @is_valid & other.is_valid & (@object == other.object) & (@dark == other.dark)
}

// A neighbor gives nothing once it's this share of the depth away from a pixel's plane.
pub const max_depth_error: F32 = 0.02

// The same for the distance between their normals, which is about 29 degrees.
pub const max_normal_distance: F32 = 0.5

// Returns 0 if `other`, which is `dx` and `dy` pixels away, lies in this pixel's plane and faces
// the same way. At 1 or more, they're different surfaces.
pub inline fn Surface.mismatch(self, other: Surface, dx: F32, dy: F32) -> F32 {
  depth_error = (other.nearness - @nearness - @slope_x * dx - @slope_y * dy).abs()
  turn = (other.normal - @normal).length_squared()

  // The tiny term lets two pixels that have no surface agree.
  depth_error * (1.0 / (@nearness * max_depth_error + 1e-30))
    + turn * (1.0 / (max_normal_distance * max_normal_distance))
}

// Every pixel's Surface, with a list for each number.
pub type Guides {
  pub readonly width: Size,
  pub readonly height: Size,
  object: [u32],
  is_valid: List<Bool>,
  dark: List<DarkChannels>,
  normal_x: List<F32>,
  normal_y: List<F32>,
  normal_z: List<F32>,
  nearness: List<F32>,
  slope_x: List<F32>,
  slope_y: List<F32>,
}
  where is_valid.size == object.size,
    dark.size == object.size,
    nearness.size == object.size,
    normal_x.size == object.size,
    normal_y.size == object.size,
    normal_z.size == object.size,
    slope_x.size == object.size,
    slope_y.size == object.size

pub fn Guides.new(frame: Frame) -> Guides {
  proved require frame.is_whole()

  claim result.size() == frame.object.size
  claim every pixel, object in frame.object {
    result.at(pixel).object == object and result.at(pixel).is_valid == frame.is_valid(pixel)
  }

  size = frame.object.size
  is_valid = parallel.filled_by(size, pixel => frame.is_valid(pixel))
  nearness = parallel.filled_by(size, pixel => nearness_of(frame.depth[pixel]))
  depths = Depths { object: frame.object, is_valid, nearness }

  slope_x = parallel.filled_by(size, pixel => {
    if 0 < pixel % frame.width < frame.width - 1 { depths.slope(pixel, 1) } else { 0.0 }
  })

  slope_y = parallel.filled_by(size, pixel => {
    if frame.width <= pixel < size - frame.width { depths.slope(pixel, frame.width) } else { 0.0 }
  })

  Guides {
    width: frame.width,
    height: frame.height,
    object: frame.object,
    is_valid,
    dark: parallel.filled_by(size, pixel => dark_channels(frame.albedo_at(pixel))),
    normal_x: parallel.filled_by(size, pixel => frame.normal_at(pixel).x),
    normal_y: parallel.filled_by(size, pixel => frame.normal_at(pixel).y),
    normal_z: parallel.filled_by(size, pixel => frame.normal_at(pixel).z),
    nearness,
    slope_x,
    slope_y,
  }
}

pub inline fn Guides.size(self) -> Size { @object.size }

pub inline fn Guides.at(self, pixel: Int) -> Surface {
  Surface {
    object: @object[pixel],
    is_valid: @is_valid[pixel],
    dark: @dark[pixel],
    normal: Vec3 { x: @normal_x[pixel], y: @normal_y[pixel], z: @normal_z[pixel] },
    nearness: @nearness[pixel],
    slope_x: @slope_x[pixel],
    slope_y: @slope_y[pixel],
  }
}

// Visits each pixel that touches this one, of which there are up to eight.
pub inline fn Guides.each_neighbor(self, pixel: Int, visit: fn(Int)) {
  (x, y) = (pixel % @width, pixel / @width)
  for row in max(y - 1, 0)..min(y + 2, @height) {
    for column in max(x - 1, 0)..min(x + 2, @width) {
      if row != y or column != x { visit(row * @width + column) }
    }
  }
}

pub inline fn dark_channels(albedo: Rgb) -> DarkChannels {
  DarkChannels {
    red: albedo.r < min_albedo,
    green: albedo.g < min_albedo,
    blue: albedo.b < min_albedo,
  }
}

// A depth that's too small to divide by counts as 0, which means that there's no surface.
pub inline fn nearness_of(depth: F32) -> F32 {
  if depth > 1e-30 { 1.0 / depth } else { 0.0 }
}

type Depths { object: [u32], is_valid: [Bool], nearness: [F32] }

// Returns the gentler of the slopes on either side, so that a step isn't taken for a slope. That
// needs both neighbors, and the depth of another object or an invalid pixel mustn't count.
inline fn Depths.slope(self, pixel: Int, stride: Int) -> F32 {
  if not @continues(pixel, pixel - stride) or not @continues(pixel, pixel + stride) { return 0.0 }

  before = @nearness[pixel] - @nearness[pixel - stride]
  after = @nearness[pixel + stride] - @nearness[pixel]
  if (before > 0.0) != (after > 0.0) {
    0.0
  } else if before.abs() < after.abs() {
    before
  } else {
    after
  }
}

inline fn Depths.continues(self, pixel: Int, neighbor: Int) -> Bool {
  @object[neighbor] == @object[pixel] and @is_valid[neighbor]
}
