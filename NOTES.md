# Notes

## Open questions about the spec
- **What if a pixel has zero variance and an invalid color?** It keeps that color, even a NaN, since
  the spec makes no exception. It gives nothing to its neighbors, and its tile is listed.
- **What is the variance of?** One number for each pixel: the variance of the pixel's mean
  luminance, which falls as samples are added. It isn't the variance of a single sample.
- **Is a negative color invalid?** Yes, since it would take light away from its neighbors. A renderer
  whose pixel filter has negative lobes should clamp its colors first.
- **Is a tile's noise absolute or relative?** It's relative to each pixel's brightness, so that a
  sunlit window doesn't take the samples that a grainy corner needs.

## Rules that must always hold
1. Light is never blended between different object numbers.
2. A pixel with zero variance keeps exactly its original values.
3. An invalid sample never spreads to its neighbors.
4. Every tile that needs more samples is listed, once, and the noisiest come first.
5. Grain is removed, but textures, creases and steps in depth stay sharp.
6. A call that's refused leaves the output as it was.
