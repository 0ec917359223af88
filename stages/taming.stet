// Compares each pixel with those that touch it, to find its surface's slope and to tame fireflies.
// Also finds each pixel's tolerance for its neighbors' noise.

import masks
import cpu/simd512
import ../model/steps { Detail }
import ../plain/fireflies { max_ratio, taming_deviations }
import ../plain/lighting { Light, luminance }
import ../plain/wavelet { sure_deviations, sure_tolerance }
import ./rows {
  DetailRow, Details, LightRow, Lights, Source, Stride, Surfaces, dark_blue, dark_green, dark_red,
  invalid,
}
import ./runs { Colors, Floats, Labels, labels_of, run_size }

pub simd fn tame_row(
  above: Source,
  row: Source,
  below: Source,
  stride: Stride,
  edit details: DetailRow,
  edit tamed: LightRow,
) {
  require above.fits(stride), row.fits(stride), below.fits(stride)
  require details.fits(stride), tamed.fits(stride)

  claim every at in run_size..stride / run_size * run_size - run_size {
    is_tamed(above, row, below, at, details.detail(at), tamed.light(at))
  }

  simd512.enable()
  for run in 1..stride / run_size - 1 {
    (found, lights) = tame_run(above, row, below, stride, run * run_size)
    details.set(stride, run * run_size, found)
    tamed.set(stride, run * run_size, lights)
  }
}

// Whether these are what the model makes of a pixel and its neighbors, if it's valid.
pub spec fn is_tamed(
  above: Source,
  row: Source,
  below: Source,
  place: Int,
  detail: Detail,
  light: Light,
) -> Bool {
  opaque
  own = row.guides.guide(place) else return true
  untamed = row.lights.light(place)
  kept = steps.share_to_keep(untamed, steps.brightest(neighbors(above, row, below, place), 9))
  expected = Detail {
    slope_x: steps.slope(row.guides.guide(place - 1), own, row.guides.guide(place + 1)),
    slope_y: steps.slope(above.guides.guide(place), own, below.guides.guide(place)),
    tolerance: steps.tolerance(steps.tamed(untamed, kept)),
    kept,
  }

  identical(detail, expected) and identical(light, steps.tamed(untamed, kept))
}

pub spec fn neighbors(above: Source, row: Source, below: Source, place: Int) -> [F32?] {
  range_list(0, 9).map(i => {
    source = if i < 3 { above } else if i < 6 { row } else { below }
    if i == 4 { none } else { neighbor(row, place, source, place + i % 3 - 1) }
  })
}

spec fn neighbor(row: Source, place: Int, source: Source, at: Int) -> F32? {
  (ours, theirs) = (row.lights.light(place).color, source.lights.light(at).color)
  steps.compared(row.guides.guide(place), ours, source.guides.guide(at), theirs)
}

inline fn tame_run(
  above: Source,
  row: Source,
  below: Source,
  stride: Stride,
  place: Int,
) -> (Details, Lights) {
  proved require above.fits(stride), row.fits(stride), below.fits(stride)
  proved require run_size <= place <= stride - 2 * run_size

  claim result.1.is_sound()
  claim every lane in 0..run_size {
    is_tamed(above, row, below, place + lane, result.0.lane(lane), result.1.lane(lane))
  }

  (surfaces, lights) = (row.guides.at(stride, place), row.lights.at(stride, place))
  kept = share_to_keep(lights, brightest_neighbor(above, row, below, stride, place))
  tamed = Lights(lights.color.scaled(kept), lights.variance * kept * kept)
  details = Details {
    slope_x: slope(row.guides.at(stride, place - 1), surfaces, row.guides.at(stride, place + 1)),
    slope_y: slope(above.guides.at(stride, place), surfaces, below.guides.at(stride, place)),
    tolerance: tolerance_of(tamed),
    kept,
  }

  (details, tamed)
}

inline fn brightest_neighbor(
  above: Source,
  row: Source,
  below: Source,
  stride: Stride,
  place: Int,
) -> Floats {
  proved require above.fits(stride), row.fits(stride), below.fits(stride)
  proved require run_size <= place <= stride - 2 * run_size

  claim every lane in 0..run_size {
    if row.guides.guide(place + lane) is not none {
      identical(result.lanes[lane], steps.brightest(neighbors(above, row, below, place + lane), 9))
    }
  }

  var brightest = Floats.all(no_neighbor)
  for i in 0..9 {
    invariant every lane in 0..run_size {
      if row.guides.guide(place + lane) is not none {
        identical(
          brightest.lanes[lane],
          steps.brightest(neighbors(above, row, below, place + lane), i),
        )
      }
    }

    source = if i < 3 { above } else if i < 6 { row } else { below }
    if i != 4 {
      compare(edit brightest, row, place, source, place + i % 3 - 1, stride)
    }
  }

  brightest
}

// Raises `brightest` to how bright the run `at` is beside the one at `place`, where they compare.
inline fn compare(
  edit brightest: Floats,
  row: Source,
  place: Int,
  source: Source,
  at: Int,
  stride: Stride,
) {
  proved require row.fits(stride), 0 <= place <= stride - run_size
  proved require source.fits(stride), 0 <= at <= stride - run_size
  proved require every lane in 0..run_size {
    row.guides.guide(place + lane) is none or brightest.lanes[lane] >= no_neighbor
  }

  claim every lane in 0..run_size {
    (was, next) = ((old brightest).lanes[lane], neighbor(row, place + lane, source, at + lane))
    if row.guides.guide(place + lane) is not none {
      identical(
        brightest.lanes[lane],
        if next is some(value) and value > was { value } else { was },
      )
    }
  }

  values = compared(
    row.guides.at(stride, place),
    row.lights.at(stride, place),
    source.guides.at(stride, at),
    source.lights.at(stride, at),
  )
  brightest = values.or_else(brightest, lane => values.lanes[lane] > brightest.lanes[lane])
}

// A neighbor that says nothing about a pixel's light gives `no_neighbor`.
inline fn compared(own: Surfaces, ours: Lights, other: Surfaces, theirs: Lights) -> Floats {
  proved require ours.is_sound(), theirs.is_sound()

  claim every lane in 0..run_size {
    expected = steps.compared(
      own.lane(lane),
      ours.color.lane(lane),
      other.lane(lane),
      theirs.color.lane(lane),
    )
    if own.lane(lane) is not none { identical(result.lanes[lane], expected else no_neighbor) }
  }

  alike = theirs.luminance.or_else(Floats.all(no_neighbor), lane => own.can_share(other, lane))
  if not has_unlike(own, other) { return alike }

  dark = labels_of(lane => own.kind[lane] | other.kind[lane])
  shown = luminance_without(ours.color, dark)
  scaled = ours.luminance * (luminance_without(theirs.color, dark) / shown)
  scaled.or_else(alike, lane => is_unlike(own, other, lane) & (shown.lanes[lane] > 0.0))
}

// Whether a neighbor is valid and on a pixel's object, but has other dark channels.
inline fn is_unlike(own: Surfaces, other: Surfaces, lane: Int) -> Bool {
  continues(own, other, lane) & (other.kind[lane] != own.kind[lane])
}

inline fn has_unlike(own: Surfaces, other: Surfaces) -> Bool {
  claim result or every lane in 0..run_size { not is_unlike(own, other, lane) }

  masks.bitmask_x16(lane => is_unlike(own, other, lane)) != 0
}

// Leaves out the channels that are dark in each lane's kind.
inline fn luminance_without(color: Colors, kind: Labels) -> Floats {
  claim every lane in 0..run_size {
    identical(result.lanes[lane], steps.luminance_without(color.lane(lane), kind[lane]))
  }

  Colors {
    red: color.red.only(lane => (kind[lane] & dark_red) == 0),
    green: color.green.only(lane => (kind[lane] & dark_green) == 0),
    blue: color.blue.only(lane => (kind[lane] & dark_blue) == 0),
  }.luminance()
}

// No luminance is this low.
const no_neighbor: F32 = -1.0

inline fn share_to_keep(lights: Lights, brightest: Floats) -> Floats {
  claim every lane in 0..run_size {
    if identical(lights.luminance.lanes[lane], luminance(lights.color.lane(lane))) {
      identical(result.lanes[lane], steps.share_to_keep(lights.lane(lane), brightest.lanes[lane]))
    }
  }

  brightness = lights.luminance
  by_neighbors = max_ratio * brightest.at_least(0.0)
  by_noise = brightness - taming_deviations * lights.variance.map(variance => variance.sqrt())
  limit = by_noise.or_else(by_neighbors, lane => by_noise.lanes[lane] > by_neighbors.lanes[lane])
  (limit / brightness).or_else(Floats.all(1.0), lane => {
    (brightest.lanes[lane] != no_neighbor) & (brightness.lanes[lane] > limit.lanes[lane])
  })
}

inline fn tolerance_of(lights: Lights) -> Floats {
  proved require lights.is_sound()

  claim every lane in 0..run_size {
    identical(result.lanes[lane], steps.tolerance(lights.lane(lane)))
  }

  least = sure_deviations * lights.variance.map(variance => variance.sqrt())
  (sure_tolerance * lights.luminance).or_else(Floats.all(F32.infinity()), lane => {
    (lights.variance.lanes[lane] > 0.0) & (lights.luminance.lanes[lane] > least.lanes[lane])
  })
}

// Returns the gentler of the slopes on either side, or 0 if they differ in sign or a side is
// missing.
inline fn slope(first: Surfaces, middle: Surfaces, last: Surfaces) -> Floats {
  claim every lane in 0..run_size {
    if middle.lane(lane) is some(own) {
      identical(result.lanes[lane], steps.slope(first.lane(lane), own, last.lane(lane)))
    }
  }

  (before, after) = (middle.nearness - first.nearness, last.nearness - middle.nearness)
  gentler = before.or_else(after, lane => before.lanes[lane].abs() < after.lanes[lane].abs())
  gentler.only(lane => {
    continues(middle, first, lane)
      & continues(middle, last, lane)
      & ((before.lanes[lane] > 0.0) == (after.lanes[lane] > 0.0))
  })
}

inline fn continues(surfaces: Surfaces, other: Surfaces, lane: Int) -> Bool {
  (other.object[lane] == surfaces.object[lane]) & (other.kind[lane] != invalid)
}
