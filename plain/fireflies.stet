// Tames isolated bright samples, which the passes would otherwise smear into blotches.

import parallel
import ./guides { Guides }
import ./lighting { Light, Lighting, luminance }

// Dims the fireflies, and returns the share of each pixel's light that's kept. `spare` is working
// space of the same size.
pub fn tame(edit lighting: Lighting, edit spare: Lighting, guides: Guides) -> List<F32> {
  kept = parallel.filled_by(lighting.size(), pixel => share_to_keep(lighting, guides, pixel))

  // The variance shrinks too, or it would excuse blending across every shadow nearby.
  spare.fill(pixel => {
    (light, share) = (lighting.at(pixel), kept[pixel])
    Light { color: light.color * share, variance: light.variance * share * share }
  })

  swap(edit lighting, edit spare)
  kept
}

// A pixel may be this many times as bright as its brightest neighbor.
pub const max_ratio: F32 = 8.0

// It's dimmed by at most this many standard deviations, so a small highlight that the renderer is
// sure of stays. One lucky sample makes a deviation as large as the pixel itself.
pub const max_deviations: F32 = 3.0

inline fn share_to_keep(lighting: Lighting, guides: Guides, pixel: Int) -> F32 {
  light = lighting.at(pixel)
  brightest = brightest_neighbor(lighting, guides, pixel) else return 1.0
  brightness = luminance(light.color)
  limit = max(max_ratio * brightest, brightness - max_deviations * light.variance.sqrt())
  if brightness > limit { limit / brightness } else { 1.0 }
}

inline fn brightest_neighbor(lighting: Lighting, guides: Guides, pixel: Int) -> F32? {
  var brightest: F32? = none
  guides.each_neighbor(pixel, neighbor => {
    if guides.at(pixel).can_share(guides.at(neighbor)) {
      brightest = max(brightest else 0.0, luminance(lighting.at(neighbor).color))
    }
  })

  brightest
}
