// Reads a row of the frame: finds its invalid pixels, dims those that are over the ceiling, and
// separates its lighting from its texture.

import masks
import cpu/simd512
import ../frame {
  Frame, max_channel, max_variance, negative_channel_scale, negative_variance_scale,
}
import ../model/pixels { input, is_part, is_usable }
import ../plain/lighting { min_albedo }
import ./rows {
  GuideRow, LightRow, Lights, Stride, Surfaces, dark_blue, dark_green, dark_red, invalid, valid,
}
import ./runs { Colors, Floats, Labels, labels_of, load_labels, run_size }

pub fn line_of(frame: Frame, left: Size, y: Size, width: Size) -> Frame {
  claim result.width == width
  claim if left + width <= frame.width and y < frame.height { is_part(result, frame, left, y) }

  frame.part(y * frame.width + left, width)
}

pub fn read_row(
  line: Frame,
  ceiling: F64,
  stride: Stride,
  edit guides: GuideRow,
  edit lights: LightRow,
) {
  proved require line.is_one_row(), stride == line.width.round_up(run_size) + 2 * run_size

  claim guides.fits(stride) and lights.fits(stride) and guides.is_real()

  // So an invalid pixel has no guide and no light, whatever it held.
  claim every place in 0..stride {
    identical(guides.guide(place), input(line, place - run_size).guide())
  }

  claim every place in run_size..run_size + line.width {
    identical(lights.light(place), input(line, place - run_size).light(ceiling))
  }

  guides.prepare(stride)
  lights.prepare(stride)
  read_runs(line, ceiling, run_size, stride, edit guides, edit lights)

  if line.width % run_size != 0 {
    read_runs(
      LastRun(line).frame(),
      ceiling,
      stride - 2 * run_size,
      stride,
      edit guides,
      edit lights,
    )
  }
}

// The pixels that are left after a row's whole runs, made up to a run with invalid ones.
pub type LastRun {
  color: [F32; 3 * run_size],
  albedo: [F32; 3 * run_size],
  depth: [F32; run_size],
  normal: [F32; 3 * run_size],
  object: [u32; run_size],
  variance: [F32; run_size],
}

pub fn LastRun.new(line: Frame) -> LastRun {
  claim if line.is_one_row() {
    every x in 0..run_size {
      identical(input(result.frame(), x), input(line, line.width - line.width % run_size + x))
    }
  }

  rest = line.part(line.width - line.width % run_size, line.width % run_size)
  LastRun {
    color: padded(rest.color, 0.0),
    albedo: padded(rest.albedo, 0.0),
    depth: padded(rest.depth, 0.0),
    normal: padded(rest.normal, 0.0),
    object: padded(rest.object, 0),
    variance: padded(rest.variance, -1.0),
  }
}

inline fn padded<T: Plain, size>(values: [T], filler: T) -> [T; size] {
  var whole = [filler; size]
  whole[..values.size].copy_from(values)
  whole
}

pub fn LastRun.frame(self) -> Frame {
  Frame {
    width: run_size,
    height: 1,
    color: @color,
    albedo: @albedo,
    depth: @depth,
    normal: @normal,
    object: @object,
    variance: @variance,
  }
}

// Reads each whole run of `line`, and puts the first at the place `first`.
simd fn read_runs(
  line: Frame,
  ceiling: F64,
  first: Size,
  stride: Stride,
  edit guides: GuideRow,
  edit lights: LightRow,
) {
  require line.is_one_row(), guides.fits(stride), lights.fits(stride)
  require first + line.width <= stride
  proved require run_size <= first <= stride - run_size - line.width

  claim has_read(
    line,
    ceiling,
    first,
    line.width - line.width % run_size,
    old guides,
    guides,
    old lights,
    lights,
  )

  simd512.enable()
  for run in 0..line.width / run_size {
    invariant has_read(line, ceiling, first, run * run_size, old guides, guides, old lights, lights)

    x = run * run_size
    surfaces = surfaces_of(line, x)
    separated = lights_of(line, x, surfaces.kind, ceiling)
    guides.set(stride, first + x, surfaces)
    lights.set(stride, first + x, separated)
  }
}

// Whether the line's first `count` pixels have been put from the place `first` on, and that's all.
spec fn has_read(
  line: Frame,
  ceiling: F64,
  first: Int,
  count: Int,
  old_guides: GuideRow,
  guides: GuideRow,
  old_lights: LightRow,
  lights: LightRow,
) -> Bool {
  every place in 0..guides.stride() {
    if first <= place < first + count {
      identical(guides.guide(place), input(line, place - first).guide())
        and identical(lights.light(place), input(line, place - first).light(ceiling))
    } else {
      identical(guides.guide(place), old_guides.guide(place))
        and identical(lights.light(place), old_lights.light(place))
    }
  }
}

inline fn surfaces_of(line: Frame, x: Int) -> Surfaces {
  proved require line.is_one_row(), 0 <= x <= line.width - run_size

  claim every lane in 0..run_size { identical(result.lane(lane), input(line, x + lane).guide()) }

  (color, albedo) = (Colors.load(line.color, x), Colors.load(line.albedo, x))
  (depth, variance) = (Floats.load(line.depth, x), Floats.load(line.variance, x))
  (normal, brightness) = (Colors.load(line.normal, x), counted(color).luminance())

  kind = labels_of(lane => {
    is_valid = is_valid_color(color, lane)
      & is_valid_color(albedo, lane)
      & is_valid_variance(variance.lanes[lane], brightness.lanes[lane])
      & (depth.lanes[lane] >= 0.0)
      & is_finite(normal, lane)
    if is_valid { kind_of(albedo, lane) } else { invalid }
  })

  Surfaces {
    object: load_labels(line.object, x),
    kind,
    nearness: depth.inverse().only(lane => depth.lanes[lane] > 1e-30),
    normal_x: normal.red,
    normal_y: normal.green,
    normal_z: normal.blue,
  }
}

inline fn lights_of(line: Frame, x: Int, kind: Labels, ceiling: F64) -> Lights {
  proved require line.is_one_row(), 0 <= x <= line.width - run_size
  proved require every lane in 0..run_size {
    (kind[lane] != invalid) == input(line, x + lane).is_valid()
  }

  claim result.is_sound()
  claim every lane in 0..run_size {
    identical(result.lane(lane), input(line, x + lane).light(ceiling))
  }

  (held, texture) = (Held.load(line, x, ceiling), floored(Colors.load(line.albedo, x)))
  light = held.color / texture
  share = reflected_share(light, texture)
  Lights(
    light.map(channel => channel.only(lane => kind[lane] != invalid)),
    (held.variance / share / share).only(lane => kind[lane] != invalid),
  )
}

// A run's colors and variances, as they count once they've been held to the ceiling.
pub data Held { color: Colors, variance: Floats }

// Loads the run that begins at `x`. An invalid pixel's lane may get any numbers.
pub inline fn Held.load(line: Frame, x: Int, ceiling: F64) -> Held {
  proved require line.is_one_row(), 0 <= x <= line.width - run_size

  claim every lane in 0..run_size {
    expected = input(line, x + lane).held(ceiling)
    identical(result.color.lane(lane), expected.color)
      and identical(result.variance.lanes[lane], expected.variance)
  }

  color = counted(Colors.load(line.color, x))
  variance = Floats.load(line.variance, x).map(value => value.abs())
  brightness = color.luminance()
  if not is_any_over(brightness, ceiling) { return Held { color, variance } }

  // These may be too small for an F32.
  var shares = [0.0; run_size]
  for lane in 0..run_size { shares[lane] = ceiling / F64(brightness.lanes[lane]) }

  over = labels_of(lane => u32(is_over(color, brightness, lane, ceiling)))
  Held {
    color: color.map(channel => {
      Floats
        .of(lane => F32(F64(channel.lanes[lane]) * shares[lane]))
        .or_else(channel, lane => over[lane] != 0)
    }),
    variance: Floats
      .of(lane => F32(F64(variance.lanes[lane]) * shares[lane] * shares[lane]))
      .or_else(variance, lane => over[lane] != 0),
  }
}

inline fn is_any_over(values: Floats, ceiling: F64) -> Bool {
  claim result or every lane in 0..run_size { not (F64(values.lanes[lane]) > ceiling) }

  masks.bitmask_x16(lane => F64(values.lanes[lane]) > ceiling) != 0
}

// The channels are tested too, since the luminance of a gray that's at the ceiling may round up.
inline fn is_over(color: Colors, brightness: Floats, lane: Int, ceiling: F64) -> Bool {
  (F64(brightness.lanes[lane]) > ceiling)
    & ((F64(color.red.lanes[lane]) > ceiling)
      | (F64(color.green.lanes[lane]) > ceiling)
      | (F64(color.blue.lanes[lane]) > ceiling))
}

// Turns negative channels into 0, and leaves a negative zero as it is.
pub inline fn counted(color: Colors) -> Colors {
  color.map(channel => channel.map(value => if value < 0.0 { 0.0 } else { value }))
}

inline fn is_valid_variance(variance: F32, brightness: F32) -> Bool {
  (variance <= max_variance)
    & ((variance >= 0.0) | (variance * negative_variance_scale <= brightness * brightness))
}

inline fn is_valid_color(color: Colors, lane: Int) -> Bool {
  claim if 0 <= lane < run_size { result == is_usable(color.lane(lane)) }

  (red, green, blue) = (color.red.lanes[lane], color.green.lanes[lane], color.blue.lanes[lane])
  larger = if red > green { red } else { green }
  largest = if larger > blue { larger } else { blue }
  is_valid_channel(red, largest)
    & is_valid_channel(green, largest)
    & is_valid_channel(blue, largest)
}

inline fn is_valid_channel(channel: F32, largest: F32) -> Bool {
  (channel <= max_channel) & ((channel >= 0.0) | (channel * negative_channel_scale <= largest))
}

inline fn is_finite(normal: Colors, lane: Int) -> Bool {
  (normal.red.lanes[lane].abs() <= F32.max_value())
    & (normal.green.lanes[lane].abs() <= F32.max_value())
    & (normal.blue.lanes[lane].abs() <= F32.max_value())
}

inline fn kind_of(albedo: Colors, lane: Int) -> u32 {
  valid
    | dark_bit(albedo.red, lane, dark_red)
    | dark_bit(albedo.green, lane, dark_green)
    | dark_bit(albedo.blue, lane, dark_blue)
}

inline fn dark_bit(channel: Floats, lane: Int, bit: u32) -> u32 {
  if channel.lanes[lane] < min_albedo { bit } else { 0 }
}

pub inline fn floored(albedo: Colors) -> Colors {
  albedo.map(channel => channel.at_least(min_albedo))
}

// How much of a light's luminance a surface reflects.
pub inline fn reflected_share(light: Colors, texture: Colors) -> Floats {
  lit = light + 1e-20
  (lit * texture).luminance() / lit.luminance()
}
