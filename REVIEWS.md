# Reviews

## 2027-01-09, at c3e16d7
Two bugs were found. Unless a case says otherwise, the settings are the defaults, the frame is 64 by 64,
and each pixel has albedo 1, depth 4, normal (0, 0, 1) and object 0. A single number means gray.

### What was tried
All of it was from C++, against the release that README.md's command builds.
- 3,515 generated calls matched the plain version, and none threw. They had 1 to 5 layers, widths up to
  9,000, odd floats in every buffer, extreme settings, several thread limits, and a caller that flushes
  subnormals or rounds toward zero.
- Time and memory at 4K, with up to 16 passes, tiles of 1 to 2^56, tiny ceilings, and every pixel invalid,
  exact or an object of its own. Also 15360 by 8640, frames 2,000,000 long, 1,000 layers, a call after
  a fork, overlapping outputs, and 6,000 good and refused calls in a row. Nothing hung or leaked.
- Walls whose true color is known, with several kinds of grain, and the demo's room beside a long render.
- The gaps that README.md and NOTES.md name. Only a processor with AVX-512 was tried.

### Bugs
**1. With the least variance that README.md advises, a speckled wall is called finished.**
- Input: each pixel has 2 samples, drawn row by row from one `std::mt19937 r(1)`. A sample is 1 if
  `r() % 5 == 0`, and otherwise 0, so the true color is 0.2. A pixel whose samples differ has color 0.5
  and variance 0.25. One whose samples agree has color 0 or 1, and variance 1e-8, as README.md advises.
- Right answer: all four tiles are listed, each with noise of at least 0.11. Their real errors are 24% to
  33%, as the root mean square of (luminance - 0.2) / 0.21. README.md says that with 2 to 8 samples and
  a chance of 10% to 90%, a tile whose real error is over 10% is listed, with at least half that noise.
- What it did: it lists only (0, 32), with noise 0.060. The other three get 0.044 to 0.046, and keep 27
  specks that are over twice as bright as the wall, and up to 4 times. With 0 in place of 1e-8, it
  lists all four.
- Of the 1,024 tiles of a larger wall like it, 964 were over 10% wrong and not listed. With 3 samples
  that was 414, with 4 it was 156, and with 8 it was 1. README.md also says that the estimate was a fifth
  of the real error with 2 samples, but that doesn't cover the others.

**2. A firefly on a texel that's nearly black in one channel isn't dimmed, and no tile is listed.**
- Input: an orange wall, with albedo (0.6, 0.3, 0.002), color (0.3, 0.15, 0.001) and variance 0.0001.
  (16, 16) has albedo (0.6, 0.3, 0.0009), color (300, 150, 0.45) and variance 29000.
- Right answer: it's dimmed to near the wall's color, and its tile is listed. Its lighting is 1,000 times
  that of all eight neighbors on its own surface, and SPEC.md says that isolated bright samples are tamed.
  NOTES.md's rule doesn't exempt a pixel that has no neighbor with the same dark channels. With a blue
  albedo of 0.002 and a blue of 1, it comes out as (0.301, 0.151, 0.001), and its tile's noise is 0.91.
- What it did: it comes out as (300, 150, 0.45), and nothing is listed, since its tile's noise is 0.031.
- Ordinary textures have such texels, since a blue of 3 in 8-bit sRGB is 0.0009. On a wall of 1024 by 1024
  with 554 fireflies, blues from 4 to 15 left no pixel with a luminance over 2. Blues from 3 to 14 left 372.

### For the owner to decide
These follow the documents or a test, but could hurt a user. No tile was listed for any but the last.
- **Should the ceiling dim exact pixels too?** This is NOTES.md's open question. With a ceiling of 4, a
  sky of color 10 whose variances are 0 and 1e-12 by turns, as rounding might leave them, comes out as
  a checkerboard of 10 and 4.
- **Should one very wrong pixel be enough to list its tile?** A firefly of 500, with variance 250000, on
  an object that's one pixel in size stays at 500. Its tile's noise is 0.031. So does a black speck with
  zero variance stay, on a wall of 0.5 with variance 0.01, and its tile's noise is 0.023.
- **Is the estimate of noise good enough for real rooms?** In the demo's furnished room, at 320 by 180 with
  8 samples, the 8 tiles that weren't listed were 10% to 17% off a render with 1,024. The target is 5%.
  That error includes blurring, outlines, and the long render's own grain.
- **Should a blurred edge between colors of light be reported?** Red (1, 0, 0) beside an equally bright
  green, with variance 0.000001, is still (0.78, 0.07, 0) at 16 pixels from the edge.
- **Should the library guard against gloss that's left out of the albedo?** Take a floor of 8-pixel squares
  with albedos 0.8 and 0.005, colors 0.42 and 0.0225, and variances 0.01 and 0.0004. Its pale squares
  come out at up to 2.27.
- **Should it say when light is missing?** A wall of 10 comes out as 4 under a ceiling of 4, as the ticket
  asks. A frame in which every sample missed, with variance 1e-8, is black and called finished.
- **Should a NaN with zero variance be filled in?** It stays in the picture, though its tile is listed.
  `std::max(0.0f, variance)` turns a NaN variance into just that zero.
