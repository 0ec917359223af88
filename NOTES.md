# Notes

## Rules that must always hold
1. Light is never blended between different object numbers.
2. A pixel with zero variance keeps exactly its original values, even if they're invalid, slightly
   negative or over the ceiling.
3. An invalid sample never spreads to its neighbors.
4. Every tile that needs more samples is listed, once, and the noisiest come first.
5. Grain is removed, but textures, creases and steps in depth stay sharp.
6. A call that's refused leaves every output as it was, even if only its last layer is at fault.
7. No layer's light gets into another. A cleaned layer depends only on its own buffers, layer 0's
   object numbers and the settings, and the cleaned layers add up to exactly the picture.
8. Rules 1 to 3 hold in every layer. There, two pixels are of the same object only if their numbers
   match both in that layer and in layer 0, even where layer 0's pixel is invalid.
9. One layer alone gives the picture and tiles that it gives as a frame, bit for bit.
10. If no valid pixel is over the ceiling, the picture, the cleaned layers and the tiles are those that
    no ceiling gives, bit for bit.
11. A pixel over the ceiling gives its neighbors only its dimmed light.
12. The ceiling never makes an invalid pixel valid, or a valid one invalid.
13. Take a wall whose true luminance is 0.02 or more, and whose 2 to 8 samples a pixel find the light by
    a chance of 10% to 90%. Each whole tile of the default size that's over 10% wrong is listed, with at
    least half that noise, whether samples that agree get a variance of 0 or of 1e-8.
14. A lone firefly on an evenly lit wall is dimmed, even if one channel is dark in its albedo and not the
    wall's, or the other way round. The two need some other channel that's dark in neither.

## Other rules that a user would notice
These are the ones that SPEC.md and README.md don't give. Two pixels *touch* by a side or a corner. A
pixel's *lighting* is its color divided by its albedo, and a channel is *dark* if its albedo is under 0.001.

### Invalid pixels
- A pixel is invalid if its color, albedo or variance is more than slightly negative, its depth is
  negative, any of those is NaN, or its normal isn't finite. So is one whose color or albedo is over
  1e12, or whose variance is over 1e24, since the filter's floats could overflow.
- A channel of a color or an albedo is *slightly negative* if it's below 0 by no more than an eighth of
  the largest channel, and it counts as 0 wherever it's used. A variance is slightly negative if it's
  below 0 by no more than 1/10,000 of the square of the luminance that's then left, and it counts as the
  same amount above 0.
- An invalid pixel is filled in from the valid ones of its object that touch it and are on its own
  surface, by whichever of its depth, normal and albedo are usable. If all that touch it are on other
  surfaces, it takes from those, but is no brighter than their mean. With none at all, it's black.

### Smoothing
- Two pixels don't blend if one is 2% of the depth off the other's plane, their normals are 29 degrees
  apart, or their lighting's luminance differs by 6 standard deviations. Less of each adds up. Nor do
  they blend if they have different dark channels.
- A pixel is *sure* of its light if, before the passes, its lighting is over 8 of its standard deviations
  and those aren't zero. For a sure pixel, a neighbor's standard deviation counts as no more than twice
  that lighting.
- A pixel on an object's outline, or the picture's, is taken to have no slope across that edge. So a
  steep surface keeps more of its grain there.
- A *firefly* is a pixel whose lighting is over 8 times that of every valid one of its object that
  touches it. It's dimmed to that limit, but by no more than 3 standard deviations. Two pixels with
  different dark channels are compared in those that are dark in neither, and the neighbor doesn't count
  if there are none, or the pixel has no light in them. A pixel with no neighbor that counts isn't a firefly.

### Noise and tiles
- A tile's noise is relative to each pixel's smoothed luminance plus `dark_level`, so that a sunlit window
  doesn't take the samples that a grainy corner needs. An invalid pixel counts as 100% noise.
- A pixel is *exact* if its variance, as it came, is 0 or -0.0. A valid one gives light to its neighbors as
  any other does. It counts as no noise, unless it's *doubtful*, which means that it touches a valid pixel of
  its object that isn't exact. Then its error is its *gap*: how far smoothing would move its luminance.
- Any other valid pixel is *belied* if its gap is over 20 of its standard deviations. Its error is then at
  least that gap.
- The light that's taken from a firefly counts toward its tile's noise, so a room that's lit by rare
  samples is too dark until it gets more.
- Tiles with equal noise are listed row by row. Those at the right and bottom edges are cut to fit.
- A frame with no pixels is accepted, and has no tiles.

### With a ceiling
- A valid pixel whose color's luminance is over the ceiling has its channels multiplied by the ceiling
  over that luminance, and its variance by the square of that. One with no channel over the ceiling isn't
  over it, however its luminance rounds.
- Fireflies, smoothing, filling in, gaps and standard deviations all go by the dimmed pixels. But one
  whose dimmed variance rounds to zero isn't exact.

### With layers
- The picture is the cleaned layers added in order, as 32-bit floats. So a NaN that one layer keeps is in
  the picture too. The cleaned layers come back all or none.
- Wherever `dark_level` is added to a luminance, so is the pixel's luminance in each other cleaned layer
  in which it's valid. An exact pixel that's over the ceiling counts in full there.
- An invalid pixel counts as 100% noise in its layer, however bright the others are.
- A tile's noise is the root of the sum of its layers' squared noises.
- Layers of different widths or heights are refused even if they have no pixels. The error names the
  first layer that's at fault.
- A layer after the first can have up to 2^32 - 1 objects, counting each pair of numbers as one. With
  more, which takes a picture of over 4 billion pixels, the call stops before it writes anything.
