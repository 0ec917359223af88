// Compares each pixel with those that touch it, to find its surface's slope and to tame fireflies.

import cpu/simd512
import ../plain/fireflies { max_deviations, max_ratio }
import ./rows { DetailRow, Details, LightRow, Lights, Source, Stride, Surfaces, invalid }
import ./runs { Floats, run_size }

pub simd fn tame_row(
  above: Source,
  row: Source,
  below: Source,
  stride: Stride,
  edit details: DetailRow,
  edit tamed: LightRow,
) {
  require above.fits(stride), row.fits(stride), below.fits(stride)
  require details.fits(stride), tamed.fits(stride)

  simd512.enable()
  for place in run_size..stride - 2 * run_size + 1 by run_size {
    (surfaces, lights) = (row.guides.at(stride, place), row.lights.at(stride, place))

    var brightest = Floats.all(no_neighbor)
    for_each_neighbor(above, row, below, (source, dx) => {
      other = source.guides.at(stride, place + dx)
      luminance = source.lights.at(stride, place + dx).luminance
      brightest = luminance.or_else(brightest, lane => {
        surfaces.can_share(other, lane) & (luminance.lanes[lane] > brightest.lanes[lane])
      })
    })

    kept = share_to_keep(lights, brightest)
    tamed.set(stride, place, Lights(lights.color.scaled(kept), lights.variance * kept * kept))
    details.set(stride, place, Details {
      slope_x: slope(row.guides.at(stride, place - 1), surfaces, row.guides.at(stride, place + 1)),
      slope_y: slope(above.guides.at(stride, place), surfaces, below.guides.at(stride, place)),
      kept,
    })
  }
}

inline fn for_each_neighbor(above: Source, row: Source, below: Source, visit: fn(Source, Int)) {
  visit(above, -1)
  visit(above, 0)
  visit(above, 1)
  visit(row, -1)
  visit(row, 1)
  visit(below, -1)
  visit(below, 0)
  visit(below, 1)
}

// No luminance is this low.
const no_neighbor: F32 = -1.0

inline fn share_to_keep(lights: Lights, brightest: Floats) -> Floats {
  brightness = lights.luminance
  by_neighbors = max_ratio * brightest.at_least(0.0)
  by_noise = brightness - max_deviations * lights.variance.map(variance => variance.sqrt())
  limit = by_noise.or_else(by_neighbors, lane => by_noise.lanes[lane] > by_neighbors.lanes[lane])
  (limit / brightness).or_else(Floats.all(1.0), lane => {
    (brightest.lanes[lane] != no_neighbor) & (brightness.lanes[lane] > limit.lanes[lane])
  })
}

// Returns the gentler of the slopes on either side, or 0 if they differ in sign or a side is
// missing.
inline fn slope(first: Surfaces, middle: Surfaces, last: Surfaces) -> Floats {
  (before, after) = (middle.nearness - first.nearness, last.nearness - middle.nearness)
  gentler = before.or_else(after, lane => before.lanes[lane].abs() < after.lanes[lane].abs())
  gentler.only(lane => {
    continues(middle, first, lane)
      & continues(middle, last, lane)
      & ((before.lanes[lane] > 0.0) == (after.lanes[lane] > 0.0))
  })
}

inline fn continues(surfaces: Surfaces, other: Surfaces, lane: Int) -> Bool {
  (other.object[lane] == surfaces.object[lane]) & (other.kind[lane] != invalid)
}
