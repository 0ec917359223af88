# Reviews
Each is as it was written. Bugs 1 to 3 and the compiler's warning have since been fixed. The owner has
settled the other questions, which README.md now gives as limits.

## 2027-01-09, at c3e16d7
Two bugs were found. Unless a case says otherwise, the settings are the defaults, the frame is 64 by 64,
and each pixel has albedo 1, depth 4, normal (0, 0, 1) and object 0. A single number means gray.

### What was tried
All of it was from C++, against the release that README.md's command builds.
- 3,515 generated calls matched the plain version, and none threw. They had 1 to 5 layers, widths up to
  9,000, odd floats in every buffer, extreme settings, several thread limits, and a caller that flushes
  subnormals or rounds toward zero.
- Time and memory at 4K, with up to 16 passes, tiles of 1 to 2^56, tiny ceilings, and every pixel invalid,
  exact or an object of its own. Also 15360 by 8640, frames 2,000,000 long, 1,000 layers, a call after
  a fork, overlapping outputs, and 6,000 good and refused calls in a row. Nothing hung or leaked.
- Walls whose true color is known, with several kinds of grain, and the demo's room beside a long render.
- The gaps that README.md and NOTES.md name. Only a processor with AVX-512 was tried.

### Bugs
**1. With the least variance that README.md advises, a speckled wall is called finished.**
- Input: each pixel has 2 samples, drawn row by row from one `std::mt19937 r(1)`. A sample is 1 if
  `r() % 5 == 0`, and otherwise 0, so the true color is 0.2. A pixel whose samples differ has color 0.5
  and variance 0.25. One whose samples agree has color 0 or 1, and variance 1e-8, as README.md advises.
- Right answer: all four tiles are listed, each with noise of at least 0.11. Their real errors are 24% to
  33%, as the root mean square of (luminance - 0.2) / 0.21. README.md says that with 2 to 8 samples and
  a chance of 10% to 90%, a tile whose real error is over 10% is listed, with at least half that noise.
- What it did: it lists only (0, 32), with noise 0.060. The other three get 0.044 to 0.046, and keep 27
  specks that are over twice as bright as the wall, and up to 4 times. With 0 in place of 1e-8, it
  lists all four.
- Of the 1,024 tiles of a larger wall like it, 964 were over 10% wrong and not listed. With 3 samples
  that was 414, with 4 it was 156, and with 8 it was 1. README.md also says that the estimate was a fifth
  of the real error with 2 samples, but that doesn't cover the others.

**2. A firefly on a texel that's nearly black in one channel isn't dimmed, and no tile is listed.**
- Input: an orange wall, with albedo (0.6, 0.3, 0.002), color (0.3, 0.15, 0.001) and variance 0.0001.
  (16, 16) has albedo (0.6, 0.3, 0.0009), color (300, 150, 0.45) and variance 29000.
- Right answer: it's dimmed to near the wall's color, and its tile is listed. Its lighting is 1,000 times
  that of all eight neighbors on its own surface, and SPEC.md says that isolated bright samples are tamed.
  NOTES.md's rule doesn't exempt a pixel that has no neighbor with the same dark channels. With a blue
  albedo of 0.002 and a blue of 1, it comes out as (0.301, 0.151, 0.001), and its tile's noise is 0.91.
- What it did: it comes out as (300, 150, 0.45), and nothing is listed, since its tile's noise is 0.031.
- Ordinary textures have such texels, since a blue of 3 in 8-bit sRGB is 0.0009. On a wall of 1024 by 1024
  with 554 fireflies, blues from 4 to 15 left no pixel with a luminance over 2. Blues from 3 to 14 left 372.

### For the owner to decide
These follow the documents or a test, but could hurt a user. No tile was listed for any but the last.
- **Should the ceiling dim exact pixels too?** This is NOTES.md's open question. With a ceiling of 4, a
  sky of color 10 whose variances are 0 and 1e-12 by turns, as rounding might leave them, comes out as
  a checkerboard of 10 and 4.
- **Should one very wrong pixel be enough to list its tile?** A firefly of 500, with variance 250000, on
  an object that's one pixel in size stays at 500. Its tile's noise is 0.031. So does a black speck with
  zero variance stay, on a wall of 0.5 with variance 0.01, and its tile's noise is 0.023.
- **Is the estimate of noise good enough for real rooms?** In the demo's furnished room, at 320 by 180 with
  8 samples, the 8 tiles that weren't listed were 10% to 17% off a render with 1,024. The target is 5%.
  That error includes blurring, outlines, and the long render's own grain.
- **Should a blurred edge between colors of light be reported?** Red (1, 0, 0) beside an equally bright
  green, with variance 0.000001, is still (0.78, 0.07, 0) at 16 pixels from the edge.
- **Should the library guard against gloss that's left out of the albedo?** Take a floor of 8-pixel squares
  with albedos 0.8 and 0.005, colors 0.42 and 0.0225, and variances 0.01 and 0.0004. Its pale squares
  come out at up to 2.27.
- **Should it say when light is missing?** A wall of 10 comes out as 4 under a ceiling of 4, as the ticket
  asks. A frame in which every sample missed, with variance 1e-8, is black and called finished.
- **Should a NaN with zero variance be filled in?** It stays in the picture, though its tile is listed.
  `std::max(0.0f, variance)` turns a NaN variance into just that zero.

## 2027-01-09, a second review, at e960078
One more bug was found. The code is as it was above, and so are the defaults for a case.

### What was tried
All of it was from C++, against the release that README.md's command builds.
- Edges that cut through pixels, with 4 to 1,024 samples, and the demo's room with 8 to 128 samples.
- Colors scaled from 1e-15 to 1e11 and depths from 1e-20 to 1e28, and a frame that was turned over or
  transposed. Each gave the same answer, apart from rounding. Colored fireflies were tamed.
- The code for older processors, reached under valgrind, which has no AVX-512, and by calling before the
  library had detected the processor. Both gave the usual bits on 2,000 generated calls, whose inputs
  were read-only and lay against unreadable pages. ARM wasn't tried.
- A failed allocation at 1,291 points of a call. Each threw `std::bad_alloc` or gave the right picture,
  and none leaked.
- 24 callers at once, some of them refused, and callers with floating-point traps, frequent signals or
  a 64 KB stack. Also buffers that touch, and a plug-in that's loaded and unloaded 50 times.
- Time at 4K with patterned object numbers in layers, subnormal colors, and the largest depth. Nothing
  was far slower, but the machine was too busy to check README.md's times.

### Bugs
**3. An antialiased edge of bright light makes the shadow beside it glow, and no tile is listed.**
- Input: columns 0 to 15 are in shadow, with color 0.05 and variance 0.000001. Columns 17 to 63 are
  sunlit, with color 20 and variance 0.01. The edge runs through column 16, where 4 of 8 samples are
  sunlit, so it has color 10.025 and variance 14.2.
- Right answer: columns 14 and 15 stay near 0.05, which the renderer knows to within 0.001. Every color
  that went in was already right. SPEC.md says that sharp edges are preserved, and README.md that shadows
  stay. They do stay if column 16 is like the rest of the shadow.
- What it did: column 15 comes out as 1.36, which is 27 times too bright, and column 14 as 0.32. Nothing
  is listed. The two left tiles get noise of 0.011, but their real error is 395%, as the root mean square
  of (luminance - truth) / (truth + 0.01). With a ceiling of 4, column 15 is still 0.58.
- A wall beside a window glows too. Make columns 17 to 63 an exact sky, with object 1 and zeros for depth,
  normal and variance. Column 15 is again 1.36, and the noise is 0.020.
- It also happens on a slanted edge with random samples. With 5 beside 0.05 and 8 samples, cleaning raised
  the error of the edge's 32 tiles from 11% to 37% on average. With 20 and 32 samples, it went from 6% to
  40%. None of those tiles was listed.
- NOTES.md's limit of 6 standard deviations allows this blend, and README.md says that blurring isn't
  counted as noise. It's reported as a bug since most renders have such edges, and cleaning makes them
  several times worse than they came.

### For the owner to decide
- **Should a texture survive where its albedo is under 0.001?** README.md's advice for layers can lead
  there, as albedos of 0.005 and 0.02 do under a gloss of 0.04. Take 4-pixel squares with albedos 0.0002
  and 0.0008, colors 0.02 and 0.08, and variances 0.000036 and 0.000576. They come out as 0.035 and 0.067
  where they meet, and no tile is listed. With ten times the albedo and color, and the same relative
  grain, they're kept.
- **Should rounding make a black pixel invalid?** In a second layer that's otherwise all zeros, one color
  of (-3e-8, 0, 0), as subtracting one render from another might leave, is invalid by NOTES.md's rule.
  So its tile is listed, though the picture there is 0.5.
- **Should a caller be able to keep the library's types in a struct without a warning?** With g++ 12,
  `struct Preview { denoise::Settings settings; std::vector<denoise::Tile> tiles; };` gets "declared with
  greater visibility than the type of its field". Under test/hosts.sh's `-Werror`, it doesn't compile.
