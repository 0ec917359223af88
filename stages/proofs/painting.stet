// Why painting a row in runs, and then filling in a few pixels, gives the model's row.

part of painting

spec fn final_color(around: Surroundings, x: Int) -> Rgb {
  picture.color(around.frame, around.settings, around.left + x, around.y)
}

pub spec fn rgb(colors: [F32], x: Int) -> Rgb {
  Rgb {
    r: colors.get(3 * x) else 0.0,
    g: colors.get(3 * x + 1) else 0.0,
    b: colors.get(3 * x + 2) else 0.0,
  }
}

spec fn is_flawed(flawed: [u16], x: Int) -> Bool {
  x >= 0 and has_bit(flawed.get(x / run_size) else 0, x % run_size)
}

// What a run leaves for one pixel.
spec data Stroke { color: Rgb, error: Error?, is_flawed: Bool }

spec fn stroke(colors: [F32], errors: [Errors], flawed: [u16], x: Int) -> Stroke {
  Stroke { color: rgb(colors, x), error: error_at(errors, x), is_flawed: is_flawed(flawed, x) }
}

spec fn PaintedRun.lane(self, lane: Int) -> Stroke {
  require 0 <= lane < run_size

  Stroke { color: @color.lane(lane), error: @errors.lane(lane), is_flawed: has_bit(@flawed, lane) }
}

spec fn expected_stroke(around: Surroundings, own: Input, place: Int) -> Stroke {
  smoothed = around.row.lights.light(place).color * texture_of(own.albedo)
  color = if own.variance == 0.0 { own.color } else { smoothed }
  Stroke {
    color,
    error: expected_error(around, own, place, color),
    is_flawed: has_flaw(around, own, place),
  }
}

// Whether this is the pixel's color, unless it has yet to be filled in.
spec fn is_draft_color(around: Surroundings, x: Int, color: Rgb) -> Bool {
  own = input_at(around.frame, around.left + x, around.y)
  identical(color, final_color(around, x)) or (own.variance != 0.0 and not own.is_valid())
}

spec fn is_draft(around: Surroundings, x: Int, found: Stroke) -> Bool {
  is_draft_color(around, x, found.color)
    and is_error(found.error, around.frame, around.settings, around.left + x, around.y)
    and found.is_flawed
      == (flaw_at(around.frame, around.settings, around.left + x, around.y) is not none)
}

proof fn stroke_is_draft(around: Surroundings, width: Int, x: Int) {
  spec own = input_at(around.frame, around.left + x, around.y)

  require around.is_sound(width), 0 <= x < width

  claim is_draft(around, x, expected_stroke(around, own, around.first + x))

  if own.variance != 0.0 { neighbor_is_in_rows(around, width, x, 0, 0) }
  estimating.doubt_is_the_models(around, width, x)
}
