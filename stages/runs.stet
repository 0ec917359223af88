// Arithmetic on a *run*, which is 16 pixels side by side. Each is in a lane of its own, and gets
// just the answer that it would get alone.

import masks
import shading { Rgb }

pub const run_size = 16

// A number for each pixel of a run.
pub data Floats { lanes: [F32; run_size] }
pub Floats is vector

pub type Labels = [u32; run_size]

pub inline fn Floats.all(value: F32) -> Floats { Floats { lanes: [value; run_size] } }

pub inline fn Floats.of(value_at: fn(Int) -> F32) -> Floats {
  var lanes = [F32(0); run_size]
  for lane in 0..run_size { lanes[lane] = value_at(lane) }
  Floats { lanes }
}

pub inline fn labels_of(label_at: fn(Int) -> u32) -> Labels {
  var labels = [u32(0); run_size]
  for lane in 0..run_size { labels[lane] = label_at(lane) }
  labels
}

pub inline fn Floats.load(values: [F32], at: Int) -> Floats { Floats.of(lane => values[at + lane]) }
pub inline fn load_labels(labels: [u32], at: Int) -> Labels { labels_of(lane => labels[at + lane]) }

pub inline fn Floats.store(self, edit values: [F32], at: Int) {
  for lane in 0..run_size { values[at + lane] = @lanes[lane] }
}

pub inline fn store_labels(from: Labels, edit labels: [u32], at: Int) {
  for lane in 0..run_size { labels[at + lane] = from[lane] }
}

pub inline fn Floats.times(self, other: Floats) -> Floats {
  Floats.of(lane => @lanes[lane] * other.lanes[lane])
}

pub inline fn Floats.over(self, other: Floats) -> Floats {
  Floats.of(lane => @lanes[lane] / other.lanes[lane])
}

pub inline fn Floats.map(self, f: fn(F32) -> F32) -> Floats { Floats.of(lane => f(@lanes[lane])) }
pub inline fn Floats.inverse(self) -> Floats { @map(value => 1.0 / value) }

// Unlike `max`, this is one instruction, and it turns a NaN into `floor`.
pub inline fn Floats.at_least(self, floor: F32) -> Floats {
  @map(value => if value > floor { value } else { floor })
}

pub inline fn Floats.has_zero(self) -> Bool {
  claim result or every lane in 0..run_size { @lanes[lane] != 0.0 }

  masks.bitmask_x16(lane => @lanes[lane] == 0.0) != 0
}

// Keeps the lanes that pass a test, and makes the others 0.
pub inline fn Floats.only(self, is_kept: fn(Int) -> Bool) -> Floats {
  Floats.of(lane => if is_kept(lane) { @lanes[lane] } else { 0.0 })
}

// Takes the lanes that pass a test from this run, and the rest from the other.
pub inline fn Floats.or_else(self, other: Floats, is_kept: fn(Int) -> Bool) -> Floats {
  Floats.of(lane => if is_kept(lane) { @lanes[lane] } else { other.lanes[lane] })
}

pub data Colors { red: Floats, green: Floats, blue: Floats }
pub Colors is vector

pub spec fn Colors.lane(self, lane: Int) -> Rgb {
  require 0 <= lane < run_size

  Rgb { r: @red.lanes[lane], g: @green.lanes[lane], b: @blue.lanes[lane] }
}

// Loads a run from a buffer that has three numbers for each pixel.
pub inline fn Colors.load(values: [F32], at: Int) -> Colors {
  Colors {
    red: Floats.of(lane => values[3 * at + 3 * lane]),
    green: Floats.of(lane => values[3 * at + 3 * lane + 1]),
    blue: Floats.of(lane => values[3 * at + 3 * lane + 2]),
  }
}

pub inline fn Colors.store(self, edit values: [F32], at: Int) {
  for lane in 0..run_size {
    values[3 * at + 3 * lane] = @red.lanes[lane]
    values[3 * at + 3 * lane + 1] = @green.lanes[lane]
    values[3 * at + 3 * lane + 2] = @blue.lanes[lane]
  }
}

pub inline fn Colors.map(self, f: fn(Floats) -> Floats) -> Colors {
  Colors { red: f(@red), green: f(@green), blue: f(@blue) }
}

pub inline fn Colors.scaled(self, factor: Floats) -> Colors { @map(channel => channel * factor) }

pub inline fn Colors.times(self, other: Colors) -> Colors {
  Colors { red: @red * other.red, green: @green * other.green, blue: @blue * other.blue }
}

pub inline fn Colors.over(self, other: Colors) -> Colors {
  Colors { red: @red / other.red, green: @green / other.green, blue: @blue / other.blue }
}

pub inline fn Colors.luminance(self) -> Floats { 0.2126 * @red + 0.7152 * @green + 0.0722 * @blue }
