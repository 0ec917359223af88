// Reads a row of the frame: finds its invalid pixels, and separates its lighting from its texture.

import cpu/simd512
import ../frame { Frame, max_channel, max_variance }
import ../plain/lighting { min_albedo }
import ./rows { GuideRow, LightRow, Lights, Stride, Surfaces, invalid }
import ./runs { Colors, Floats, labels_of, load_labels, run_size }

// `line` is a frame of one row.
pub fn read_row(line: Frame, stride: Stride, edit guides: GuideRow, edit lights: LightRow) {
  guides.prepare(stride)
  lights.prepare(stride)
  read_runs(line, run_size, stride, edit guides, edit lights)

  if line.width % run_size != 0 {
    read_runs(LastRun(line).frame(), stride - 2 * run_size, stride, edit guides, edit lights)
  }
}

// The pixels that are left after a row's whole runs, made up to a run with invalid ones.
pub type LastRun {
  color: [F32; 3 * run_size],
  albedo: [F32; 3 * run_size],
  depth: [F32; run_size],
  normal: [F32; 3 * run_size],
  object: [u32; run_size],
  variance: [F32; run_size],
}

pub fn LastRun.new(line: Frame) -> LastRun {
  rest = line.part(line.width - line.width % run_size, line.width % run_size)
  LastRun {
    color: padded(rest.color, 0.0),
    albedo: padded(rest.albedo, 0.0),
    depth: padded(rest.depth, 0.0),
    normal: padded(rest.normal, 0.0),
    object: padded(rest.object, 0),
    variance: padded(rest.variance, -1.0),
  }
}

inline fn padded<T: Plain, size>(values: [T], filler: T) -> [T; size] {
  var whole = [filler; size]
  whole[..values.size].copy_from(values)
  whole
}

pub fn LastRun.frame(self) -> Frame {
  Frame {
    width: run_size,
    height: 1,
    color: @color,
    albedo: @albedo,
    depth: @depth,
    normal: @normal,
    object: @object,
    variance: @variance,
  }
}

// Reads each whole run of `line`, and puts the first at the place `first`.
simd fn read_runs(
  line: Frame,
  first: Size,
  stride: Stride,
  edit guides: GuideRow,
  edit lights: LightRow,
) {
  require line.is_one_row(), guides.fits(stride), lights.fits(stride)
  require first + line.width <= stride

  simd512.enable()
  for x in 0..line.width - run_size + 1 by run_size {
    (color, albedo) = (Colors.load(line.color, x), Colors.load(line.albedo, x))
    (depth, variance) = (Floats.load(line.depth, x), Floats.load(line.variance, x))
    normal = Colors.load(line.normal, x)

    kind = labels_of(lane => {
      is_valid = is_valid_color(color, lane)
        & is_valid_color(albedo, lane)
        & is_within(variance, lane, max_variance)
        & (depth.lanes[lane] >= 0.0)
        & is_finite(normal, lane)
      if is_valid { kind_of(albedo, lane) } else { invalid }
    })

    guides.set(stride, first + x, Surfaces {
      object: load_labels(line.object, x),
      kind,
      nearness: depth.inverse().only(lane => depth.lanes[lane] > 1e-30),
      normal_x: normal.red,
      normal_y: normal.green,
      normal_z: normal.blue,
    })

    texture = floored(albedo)
    light = color / texture
    share = reflected_share(light, texture)
    lights.set(
      stride,
      first + x,
      Lights(
        light.map(channel => channel.only(lane => kind[lane] != invalid)),
        (variance / share / share).only(lane => kind[lane] != invalid),
      ),
    )
  }
}

inline fn is_within(values: Floats, lane: Int, limit: F32) -> Bool {
  (0.0 <= values.lanes[lane]) & (values.lanes[lane] <= limit)
}

inline fn is_valid_color(color: Colors, lane: Int) -> Bool {
  is_within(color.red, lane, max_channel)
    & is_within(color.green, lane, max_channel)
    & is_within(color.blue, lane, max_channel)
}

inline fn is_finite(normal: Colors, lane: Int) -> Bool {
  (normal.red.lanes[lane].abs() <= F32.max_value())
    & (normal.green.lanes[lane].abs() <= F32.max_value())
    & (normal.blue.lanes[lane].abs() <= F32.max_value())
}

inline fn kind_of(albedo: Colors, lane: Int) -> u32 {
  8
    | dark_bit(albedo.red, lane, 1)
    | dark_bit(albedo.green, lane, 2)
    | dark_bit(albedo.blue, lane, 4)
}

inline fn dark_bit(channel: Floats, lane: Int, bit: u32) -> u32 {
  if channel.lanes[lane] < min_albedo { bit } else { 0 }
}

pub inline fn floored(albedo: Colors) -> Colors {
  albedo.map(channel => channel.at_least(min_albedo))
}

// How much of a light's luminance a surface reflects.
pub inline fn reflected_share(light: Colors, texture: Colors) -> Floats {
  lit = light + 1e-20
  (lit * texture).luminance() / lit.luminance()
}
