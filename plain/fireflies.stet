// Tames isolated bright samples, which the passes would otherwise smear into blotches.

import parallel
import shading { Rgb }
import ./guides { DarkChannels, Guides }
import ./lighting { Light, Lighting, luminance }

// Dims the fireflies, and returns the share of each pixel's light that's kept. `spare` is working
// space of the same size.
pub fn tame(edit lighting: Lighting, edit spare: Lighting, guides: Guides) -> List<F32> {
  kept = parallel.filled_by(lighting.size(), pixel => share_to_keep(lighting, guides, pixel))

  // The variance shrinks too, or it would excuse blending across every shadow nearby.
  spare.fill(pixel => {
    (light, share) = (lighting.at(pixel), kept[pixel])
    Light { color: light.color * share, variance: light.variance * share * share }
  })

  swap(edit lighting, edit spare)
  kept
}

// A pixel may be this many times as bright as its brightest neighbor.
pub const max_ratio: F32 = 8.0

// It's dimmed by at most this many standard deviations, so a small highlight that the renderer is
// sure of stays. One lucky sample makes a deviation as large as the pixel itself.
pub const taming_deviations: F32 = 3.0

inline fn share_to_keep(lighting: Lighting, guides: Guides, pixel: Int) -> F32 {
  light = lighting.at(pixel)
  brightest = brightest_neighbor(lighting, guides, pixel) else return 1.0
  brightness = luminance(light.color)
  limit = max(max_ratio * brightest, brightness - taming_deviations * light.variance.sqrt())
  if brightness > limit { limit / brightness } else { 1.0 }
}

inline fn brightest_neighbor(lighting: Lighting, guides: Guides, pixel: Int) -> F32? {
  var brightest: F32? = none
  guides.each_neighbor(pixel, neighbor => {
    if compared(lighting, guides, pixel, neighbor) is some(found) {
      brightest = max(brightest else 0.0, found)
    }
  })

  brightest
}

// How bright a neighbor is beside a pixel's own luminance, or none if it says nothing about that.
inline fn compared(lighting: Lighting, guides: Guides, pixel: Int, neighbor: Int) -> F32? {
  (own, other) = (guides.at(pixel), guides.at(neighbor))
  if own.object != other.object or not own.is_valid or not other.is_valid { return none }

  (ours, theirs) = (lighting.at(pixel).color, lighting.at(neighbor).color)
  if own.dark == other.dark { return luminance(theirs) }

  // A channel that's dark in either says nothing of how their light differs, so the rest decide.
  dark = DarkChannels {
    red: own.dark.red or other.dark.red,
    green: own.dark.green or other.dark.green,
    blue: own.dark.blue or other.dark.blue,
  }

  shown = luminance_without(ours, dark)
  if shown > 0.0 { luminance(ours) * (luminance_without(theirs, dark) / shown) } else { none }
}

inline fn luminance_without(color: Rgb, dark: DarkChannels) -> F32 {
  luminance(Rgb {
    r: if dark.red { 0.0 } else { color.r },
    g: if dark.green { 0.0 } else { color.g },
    b: if dark.blue { 0.0 } else { color.b },
  })
}
