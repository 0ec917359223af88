# Notes

## Open questions about the spec
- **What if a pixel has zero variance and an invalid color?** It keeps that color, even a NaN, since
  the spec makes no exception. It gives nothing to its neighbors, and its tile is listed.
- **What is the variance of?** One number for each pixel: the variance of the pixel's mean
  luminance, which falls as samples are added. It isn't the variance of a single sample.
- **Is a negative color invalid?** Yes, since it would take light away from its neighbors. A renderer
  whose pixel filter has negative lobes should clamp its colors first.
- **Is a tile's noise absolute or relative?** It's relative to each pixel's brightness, so that a
  sunlit window doesn't take the samples that a grainy corner needs.

## Rules that must always hold
1. Light is never blended between different object numbers.
2. A pixel with zero variance keeps exactly its original values.
3. An invalid sample never spreads to its neighbors.
4. Every tile that needs more samples is listed, once, and the noisiest come first.
5. Grain is removed, but textures, creases and steps in depth stay sharp.
6. A call that's refused leaves the output as it was.

## Other rules that a user would notice
- A pixel is invalid if its color, albedo, variance or depth is negative or NaN, or its normal isn't
  finite. So is one whose color or albedo is over 1e12, or whose variance is over 1e24, since the
  filter's floats could overflow.
- An invalid pixel is filled in from the valid pixels of its object that touch it, and is black if
  there are none. It counts as 100% noise in its tile.
- It's only filled in from those on its own surface, by whichever of its depth, normal and albedo are
  usable. If there are none, it takes from the others, but is no brighter than their mean.
- A pixel with zero variance still gives light to its neighbors, if it's valid.
- A firefly is a pixel whose lighting is over 8 times that of every neighbor that it may share light
  with. It's dimmed to that, but by no more than 3 standard deviations. The light that's removed
  counts toward its tile's noise, so a room that's lit by rare samples is too dark until it gets more.
- Two pixels don't blend if one is 2% of the depth off the other's plane, their normals are 29 degrees
  apart, or their lighting differs by 6 standard deviations. Less of each adds up.
- A surface whose albedo is under 0.001 in some channels is only smoothed with others that are dark
  in the same ones.
- Tiles with equal noise are listed row by row. Those at the right and bottom edges are cut to fit.
- A call that runs out of memory isn't a refused one, and may leave anything in the output.
- A frame with no pixels is accepted, and has no tiles.
