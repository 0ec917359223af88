// What the last stages work from: part of a row that has been through every pass, and the rows that
// touch it.

import ../denoise { Settings }
import ../frame { Frame }
import ../model/picture { guide_at }
import ../model/pixels { input_at }
import ./distances { is_near_noise }
import ./rows { DetailRow, Source, Stride }
import ./runs { run_size }

// The part of the row `y` that begins at the column `left`, which is at the place `first`.
pub data Surroundings {
  frame: Frame,
  y: Size,
  left: Size,
  first: Size,
  stride: Stride,
  above: Source,
  row: Source,
  below: Source,
  details: read DetailRow,
  settings: Settings,
}

pub inline fn Surroundings.fits(self) -> Bool {
  @above.fits(@stride) and @row.fits(@stride) and @below.fits(@stride) and @details.fits(@stride)
}

pub inline fn Surroundings.source(self, dy: Int) -> Source {
  if dy < 0 { @above } else if dy == 0 { @row } else { @below }
}

// The index in the frame's buffers of the part's pixel `x`.
pub inline fn Surroundings.pixel(self, x: Int) -> Int { @y * @frame.width + @left + x }

// Whether the rows agree with the model, as far as painting this many pixels needs.
pub spec fn Surroundings.is_sound(self, width: Int) -> Bool {
  @frame.is_whole()
    and @y < @frame.height
    and @left + width <= @frame.width
    and run_size <= @first <= @stride - run_size - width
    and @has_light(@above, -1, width)
    and @has_light(@row, 0, width)
    and @has_light(@below, 1, width)
    and @details.fits(@stride)
    and every x in 0..width {
      if input_at(@frame, @left + x, @y).is_valid() {
        identical(
          @details.detail(@first + x),
          picture.detail(@frame, @settings.ceiling, @left + x, @y),
        )
      }
    }
}

// Noise counts from one column further on each side, since that can make a pixel doubtful.
pub spec fn Surroundings.has_light(self, source: Source, dy: Int, width: Int) -> Bool {
  (left, right) = (max(@left - 1, 0), min(@left + width + 1, @frame.width))
  source.fits(@stride) and every place in @first - 1..@first + width + 1 {
    (x, y) = (@left + place - @first, @y + dy)
    identical(source.guides.guide(place), guide_at(@frame, x, y))
      and (not is_near_noise(@frame, left, right, x, y, 1)
        or picture.is_light(
          @frame,
          @settings.ceiling,
          @settings.passes,
          x,
          y,
          source.lights.light(place),
        ))
  }
}

// The rows have the model's light for each pixel of its object that touches a noisy one.
pub proof fn neighbor_is_in_rows(around: Surroundings, width: Int, x: Int, dx: Int, dy: Int) {
  spec frame = around.frame
  spec column = around.left + x
  spec own = input_at(frame, column, around.y)
  spec other = input_at(frame, column + dx, around.y + dy)
  spec place = around.first + x + dx

  require around.is_sound(width), 0 <= x < width, -1 <= dx <= 1, -1 <= dy <= 1, own.variance != 0.0

  claim around.source(dy).fits(around.stride)
    and identical(around.source(dy).guides.guide(place), other.guide())
  claim if other.is_valid() {
    other.is_at(frame, around.y * frame.width + column + dy * frame.width + dx)
  }

  claim if other.object == own.object {
    picture.is_light(
      frame,
      around.settings.ceiling,
      around.settings.passes,
      column + dx,
      around.y + dy,
      around.source(dy).lights.light(place),
    )
  }

  prove if other.object == own.object {
    is_near_noise(frame, around.left, around.left + width, column + dx, around.y + dy, 1)
  }
}
