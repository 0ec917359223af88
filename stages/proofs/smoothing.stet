// Why each lane of a run gets the model's answer, whether or not it goes by the faces' numbers.

part of smoothing

spec fn is_tap(row: Int, column: Int) -> Bool {
  0 <= row < 5 and 0 <= column < 5 and (row != 2 or column != 2)
}

spec fn Taps.has_curve(self, run: Int) -> Bool {
  opaque
  any row in 0..5 { is_curved(@sources[row].guides.curved_runs, run) }
}

spec fn Taps.is_flat(self, left: Int, right: Int) -> Bool {
  every place in max(left, 0)..min(right, @stride) { not @has_curve(place / run_size) }
}

// Whether the taps of these places are all on numbered faces.
spec fn Taps.reads_flat(self, start: Int, end: Int) -> Bool {
  @is_flat(start - 2 * @step, end + 2 * @step)
}

// The same for whole runs, from `start` until `end` has been reached.
spec fn Taps.runs_read_flat(self, start: Int, end: Int) -> Bool {
  @reads_flat(start, start + (end - start + run_size - 1) / run_size * run_size)
}

spec fn Taps.can_smooth(self, place: Int, is_flat: Bool) -> Bool {
  @fits()
    and @is_sound()
    and 0 <= place <= @stride - run_size
    and (not is_flat or @reads_flat(place, place + run_size))
}

// What `likeness` works out in each lane.
spec fn likeness_of(
  own: Sample,
  other: Sample,
  row: Int,
  column: Int,
  step: Step,
  is_flat: Bool,
) -> F32 {
  opaque

  require 0 <= row < 5, 0 <= column < 5

  depth = depth_error(own.surface, other.surface, row, column, step)
  mismatch = if is_flat { depth } else { depth + turn(own.surface.normal, other.surface.normal) }
  value = 1.0 - mismatch - contrast(own, other.light)
  if value > 0.0 { value } else { 0.0 }
}

spec fn depth_error(own: Surface, other: Surface, row: Int, column: Int, step: Step) -> F32 {
  require 0 <= row < 5, 0 <= column < 5

  rise = other.nearness - own.nearness
  across = if column != 2 { rise - own.slope_x * (F32(column - 2) * F32(step)) } else { rise }
  off_plane = if row != 2 { across - own.slope_y * (F32(row - 2) * F32(step)) } else { across }
  off_plane.abs() * (1.0 / (own.nearness * max_depth_error + 1e-30))
}

spec fn turn(own: Vec3<F32>, other: Vec3<F32>) -> F32 {
  (x, y, z) = (other.x - own.x, other.y - own.y, other.z - own.z)
  (x * x + y * y + z * z) * (1.0 / (max_normal_distance * max_normal_distance))
}

spec fn contrast(own: Sample, other: Light) -> F32 {
  most = own.tolerance * own.tolerance
  theirs = if most < other.variance { most } else { other.variance }
  allowed = (own.light.variance + theirs) * (blending_deviations * blending_deviations) + 1e-30
  difference = luminance(other.color) - luminance(own.light.color)
  difference * difference * (1.0 / allowed)
}

proof fn no_distance_needs_no_slope(rise: F32, slope: F32, distance: F32, other: F32) {
  require slope.is_finite(), distance == 0.0
  claim identical((rise - slope * distance - other).abs(), (rise - other).abs())
  claim identical((rise - other - slope * distance).abs(), (rise - other).abs())
}

proof fn adding_a_turn(depth: F32, turned: F32, contrasted: F32) {
  claim if turned == 0.0 { identical(1.0 - (depth + turned), 1.0 - depth) }
  claim if turned >= 1.0 and not depth < 0.0 and not contrasted < 0.0 {
    not 1.0 - (depth + turned) - contrasted > 0.0
  }
}

proof fn errors_are_not_negative(own: Sample, other: Sample, row: Int, column: Int, step: Step) {
  require is_tap(row, column), own.surface.nearness >= 0.0
  require own.light.variance >= 0.0, other.light.variance >= 0.0
  claim not depth_error(own.surface, other.surface, row, column, step) < 0.0
  claim not contrast(own, other.light) < 0.0
}

spec fn Taps.is_likeness(
  self,
  place: Int,
  lane: Int,
  row: Int,
  column: Int,
  is_flat: Bool,
  value: F32,
) -> Bool {
  require is_tap(row, column)

  (source, at) = (@sources[row], @loaded(place, column) + lane)
  own = @own(place + lane) else return true
  other = source.guides.guide(at) else return true
  identical(
    value,
    likeness_of(
      own,
      sample(other, source.lights.light(at), Detail {}),
      row,
      column,
      @step,
      is_flat,
    ),
  )
}

// Where a run's tap is loaded from.
spec fn Taps.loaded(self, place: Int, column: Int) -> Int {
  min(max(place + (column - 2) * @step, 0), @stride - run_size)
}

// A tap is only loaded from the wrong place if both that and the right one are outside the row.
proof fn tap_is_loaded(taps: Taps, place: Int, lane: Int, row: Int, column: Int) {
  spec at = place + lane + (column - 2) * taps.step
  spec loaded = taps.loaded(place, column) + lane

  require taps.fits(), 0 <= lane < run_size, is_tap(row, column)

  claim at == loaded
    or (taps.sources[row].guides.guide(at) is none
      and taps.sources[row].guides.guide(loaded) is none)
  claim if taps.tap(place + lane, row, column) is some(tap) {
    identical(tap.light, taps.sources[row].lights.light(loaded))
  }
}

spec fn fourth_power(value: F32) -> F32 { (value * value) * (value * value) }

proof fn likeness_gives_trust(own: Sample, other: Sample, row: Int, column: Int, step: Step) {
  require is_tap(row, column), own.surface.can_share(other.surface)
  require own.surface.slope_x.is_finite(), own.surface.slope_y.is_finite()
  claim identical(
    fourth_power(likeness_of(own, other, row, column, step, false)),
    steps.trust(own, other, row, column, step),
  )

  (a, b) = (own.surface, other.surface)
  (dx, dy) = (F32(column - 2) * F32(step), F32(row - 2) * F32(step))
  if column == 2 {
    no_distance_needs_no_slope(b.nearness - a.nearness, a.slope_x, dx, a.slope_y * dy)
  }

  if row == 2 {
    no_distance_needs_no_slope(b.nearness - a.nearness, a.slope_y, dy, a.slope_x * dx)
  }

  prove identical(fourth_power(0.0), 0.0)
}

// Normals add nothing within a face, and leave no agreement between two numbered ones.
proof fn normals_can_be_skipped(own: Sample, other: Sample, row: Int, column: Int, step: Step) {
  spec normal = own.surface.normal
  spec in_full = likeness_of(own, other, row, column, step, false)

  require is_tap(row, column), own.surface.nearness >= 0.0
  require own.light.variance >= 0.0, other.light.variance >= 0.0
  require normal.x.is_finite(), normal.y.is_finite(), normal.z.is_finite()

  claim if normal == other.surface.normal {
    identical(in_full, likeness_of(own, other, row, column, step, true))
  }

  claim if is_far(normal, other.surface.normal) { identical(in_full, 0.0) }

  errors_are_not_negative(own, other, row, column, step)
  adding_a_turn(
    depth_error(own.surface, other.surface, row, column, step),
    turn(normal, other.surface.normal),
    contrast(own, other.light),
  )
}

proof fn numbers_tell_faces_apart(
  known: [Guide],
  own: Guide,
  own_face: u32,
  other: Guide?,
  other_face: u32,
) {
  require are_apart(known), is_on_face(known, own, own_face), is_on_face(known, other, other_face)
  claim if own_face == other_face {
    can_share(own, other) and other is some(guide) and own.normal == guide.normal
  }

  claim if own_face != other_face and can_share(own, other) and other is some(guide) {
    is_far(own.normal, guide.normal)
  }
}

// Whether this is the square root of the model's trust in a tap.
spec fn Taps.is_trust(self, place: Int, row: Int, column: Int, agreement: F32) -> Bool {
  opaque

  require is_tap(row, column)

  own = @own(place) else return true
  identical(agreement * agreement, steps.trust(own, @tap(place, row, column), row, column, @step))
}

proof fn masking_gives_trust(
  taps: Taps,
  place: Int,
  lane: Int,
  row: Int,
  column: Int,
  is_flat: Bool,
  value: F32,
  masked: F32,
) {
  spec middle = taps.sources[2].guides
  spec guides = taps.sources[row].guides
  spec at = taps.loaded(place, column) + lane
  spec is_kept = if is_flat {
    middle.face(place + lane) == guides.face(at)
  } else {
    can_share(middle.guide(place + lane), guides.guide(at))
  }

  require taps.can_smooth(place, is_flat), 0 <= lane < run_size, is_tap(row, column)
  require taps.is_likeness(place, lane, row, column, is_flat, value)
  require middle.guide(place + lane) is none
    or identical(masked, if is_kept { value * value } else { 0.0 })

  claim taps.is_trust(place + lane, row, column, masked)

  tap_is_loaded(taps, place, lane, row, column)
  if taps.own(place + lane) is some(own) and middle.guide(place + lane) is some(guide) {
    prove guide.is_real() and is_real(own.light)
    if is_flat {
      prove not taps.has_curve((place + lane) / run_size) and not taps.has_curve(at / run_size)
      numbers_tell_faces_apart(
        taps.known_faces,
        guide,
        middle.face(place + lane),
        guides.guide(at),
        guides.face(at),
      )
    }

    if taps.tap(place + lane, row, column) is some(other) {
      prove identical(value, likeness_of(own, other, row, column, taps.step, is_flat))
      likeness_gives_trust(own, other, row, column, taps.step)
      normals_can_be_skipped(own, other, row, column, taps.step)
    } else {
      prove not is_kept
    }
  }
}

spec fn Taps.is_agreement(self, place: Int, row: Int, column: Int, lanes: [F32; run_size]) -> Bool {
  opaque

  require is_tap(row, column)

  every lane in 0..run_size { @is_trust(place + lane, row, column, lanes[lane]) }
}

spec fn Taps.has_agreements(
  self,
  place: Int,
  agreements: [[[F32; run_size]; 5]; 5],
  count: Int,
) -> Bool {
  every row in 0..5 {
    every column in 0..5 {
      if 5 * row + column < count and is_tap(row, column) {
        @is_agreement(place, row, column, agreements[row][column])
      }
    }
  }
}

spec fn Blend.lane(self, lane: Int) -> wavelet.Blend {
  require 0 <= lane < run_size

  wavelet.Blend {
    weight: @weight.lanes[lane],
    color: @color.lane(lane),
    independent_variance: @independent_variance.lanes[lane],
    shared_variance: @shared_variance.lanes[lane],
  }
}

spec fn Taps.is_blend(self, place: Int, blend: wavelet.Blend, count: Int) -> Bool {
  opaque
  own = @own(place) else return true
  identical(blend, steps.blend(own, @taps(place), @step, count)) and has_no_negative_zero(blend)
}

spec fn Taps.has_blended(self, place: Int, blend: Blend, count: Int) -> Bool {
  every lane in 0..run_size { @is_blend(place + lane, blend.lane(lane), count) }
}

// That's the only number which adding a zero can change.
spec fn has_no_negative_zero(blend: wavelet.Blend) -> Bool {
  color = blend.color
  every sum in [
    blend.weight,
    color.r,
    color.g,
    color.b,
    blend.independent_variance,
    blend.shared_variance,
  ] {
    not identical(sum, -0.0)
  }
}

proof fn no_weight_adds_nothing(blend: wavelet.Blend, light: Light, weight: F32) {
  require has_no_negative_zero(blend), is_real(light)
  claim has_no_negative_zero(blend.with_light(light, weight))
  claim if weight == 0.0 { identical(blend.with_light(light, weight), blend) }
}

// The model skips a tap that mustn't count, and a run adds it with no weight.
proof fn adding_a_tap(
  taps: Taps,
  place: Int,
  row: Int,
  column: Int,
  blend: wavelet.Blend,
  light: Light,
) {
  require is_tap(row, column), is_real(light), taps.is_blend(place, blend, 5 * row + column)
  require if taps.tap(place, row, column) is some(tap) { identical(tap.light, light) }
  claim if taps.own(place) is some(own) {
    trust = steps.trust(own, taps.tap(place, row, column), row, column, taps.step)
    taps.is_blend(
      place,
      blend.with_light(light, kernel[row] * kernel[column] * trust),
      5 * row + column + 1,
    )
  }

  if taps.own(place) is some(own) {
    tap = taps.tap(place, row, column)
    prove identical(taps.taps(place)[5 * row + column], tap)
    prove kernel[row] * kernel[column] * 0.0 == 0.0
    no_weight_adds_nothing(
      blend,
      light,
      kernel[row] * kernel[column] * steps.trust(own, tap, row, column, taps.step),
    )
  }
}

proof fn starting_a_blend(taps: Taps, place: Int) {
  spec light = taps.sources[2].lights.light(place)

  require taps.fits(), 0 <= place < taps.stride

  claim taps.is_blend(place, wavelet.Blend.of(light), 0)

  empty = wavelet.Blend {
    weight: 0.0,
    color: lighting.black,
    independent_variance: 0.0,
    shared_variance: 0.0,
  }

  no_weight_adds_nothing(empty, light, kernel[2] * kernel[2])
}

proof fn ending_a_blend(taps: Taps, place: Int, blend: wavelet.Blend) {
  require taps.is_blend(place, blend, 25)
  claim taps.is_smoothed(place, pixels.screened(blend.mean(taps.step)))
}
