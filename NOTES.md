# Notes

## Open questions about the spec
- Is it enough for rule 13 to hold of whole tiles on a wall that can be seen? The noise is an estimate,
  and with 2 samples and a chance near 10% or 90%, it can fall short on a tile that's cut small, or a
  wall that's darker than `dark_level`. README.md has the numbers. Closing that gap would list many
  more tiles of an ordinary room, or doubt exact pixels that touch no noise.

## Rules that must always hold
1. Light is never blended between different object numbers.
2. A pixel with zero variance keeps exactly its original values, even if it's over the ceiling.
3. An invalid sample never spreads to its neighbors.
4. Every tile that needs more samples is listed, once, and the noisiest come first.
5. Grain is removed, but textures, creases and steps in depth stay sharp.
6. A call that's refused leaves every output as it was, even if only its last layer is at fault.
7. No layer's light gets into another. A cleaned layer depends only on its own buffers, layer 0's
   object numbers and the settings, and the cleaned layers add up to exactly the picture.
8. Rules 1 to 3 hold in every layer. There, two pixels are of the same object only if their numbers
   match both in that layer and in layer 0.
9. One layer alone gives the picture and tiles that it gives as a frame, bit for bit.
10. If no valid pixel is over the ceiling, the picture, the cleaned layers and the tiles are those that
    no ceiling gives, bit for bit.
11. A pixel over the ceiling gives its neighbors only its dimmed light.
12. The ceiling never makes an invalid pixel valid, or a valid one invalid.
13. A wall whose 2 to 8 samples find the light by a chance of 10% to 90% has each tile listed that's over
    10% wrong, with at least half that noise, whether samples that agree get a variance of 0 or of 1e-8.
14. A lone firefly on an evenly lit wall is dimmed, even if one channel is dark in its albedo and not the
    wall's, or the other way round. The two need some other channel that's dark in neither.

## Other rules that a user would notice
- The variance is that of the pixel's mean luminance, which falls as samples are added. It isn't the
  variance of a single sample.
- The albedo has to include a surface's gloss. Otherwise a nearly black tile seems brightly lit, and a
  white one glows beside it, with no tile listed. A pale invalid pixel among such dark ones becomes a
  firefly.
- In a color or an albedo, a channel that's below 0 by no more than an eighth of its largest channel
  counts as 0, wherever it's used. A pixel with zero variance still keeps it as it came.
- A variance that's below 0 by no more than 1/10,000 of the square of the pixel's luminance counts as
  the same amount above 0, so that pixel isn't exact. The luminance is taken after the rule above. A
  variance of -0.0 is zero.
- A pixel is invalid if its color, albedo or variance is further below 0 than that, its depth is
  negative, any of those is NaN, or its normal isn't finite. So is one whose color or albedo is over
  1e12, or whose variance is over 1e24, since the filter's floats could overflow.
- An invalid pixel is filled in from the valid pixels of its object that touch it, and is black if
  there are none. It counts as 100% noise in its tile.
- It's only filled in from those on its own surface, by whichever of its depth, normal and albedo are
  usable. If there are none, it takes from the others, but is no brighter than their mean.
- A pixel with zero variance still gives light to its neighbors, if it's valid.
- A pixel with zero variance and an invalid color keeps it, even a NaN. It gives nothing to its
  neighbors, and its tile is listed.
- A tile's noise is relative to each pixel's brightness, so that a sunlit window doesn't take the
  samples that a grainy corner needs.
- A valid pixel with zero variance is *doubtful* if it touches, by a side or a corner, a valid pixel of
  its object whose variance isn't zero. It keeps its color, but counts in its tile's noise as a noisy
  pixel does. Its error is the gap between its luminance and the one that smoothing would have given
  it, as a share of the smoothed one plus `dark_level`. Any other valid one counts as no noise.
- A pixel whose variance isn't zero is *belied* if smoothing moves its luminance by more than 20 of its
  standard deviations. It's still smoothed, but its error is at least that gap, as a doubtful pixel's is.
- A firefly is a pixel whose lighting is over 8 times that of every valid one that touches it and is
  on its object. So two side by side aren't fireflies, and nor is one just across a crease from a bright
  face. Their light is spread as far as the passes reach, which can leave a plain blotch: two of 500
  more than double a grainy wall of 0.5 around them. Sure pixels refuse most of that light, which is lost.
- If the two have different dark channels, they're compared in those that are dark in neither. The
  neighbor doesn't count if there are none, or the pixel has no light in them. A pixel with no neighbor
  that counts isn't a firefly. A channel is *dark* if its albedo is under 0.001.
- A firefly is dimmed to that limit, but by no more than 3 standard deviations. The light that's removed
  counts toward its tile's noise, so a room that's lit by rare samples is too dark until it gets more.
- Two pixels don't blend if one is 2% of the depth off the other's plane, their normals are 29 degrees
  apart, or their lighting's luminance differs by 6 standard deviations. Less of each adds up.
- A pixel is *sure* of its light if, before the passes, its lighting is over 8 of its standard deviations
  and those aren't zero. For a sure pixel, a neighbor's standard deviation counts as no more than twice
  that lighting. So it takes nothing from one that's about 13 times as bright, however noisy.
- An edge between two equally bright colors of light is blurred as far as the passes reach, however
  small the variance, and its tile isn't listed for that.
- A pixel on an object's outline, or the picture's, is taken to have no slope across that edge. So a
  steep surface keeps more of its grain there.
- A surface that's dark in some channels is only smoothed with others that are dark in the same ones.
  So a firefly with none of those near it stays at 8 times its neighbors' light.
- Tiles with equal noise are listed row by row. Those at the right and bottom edges are cut to fit.
- A call that runs out of memory isn't a refused one, and may leave anything in the output.
- A frame with no pixels is accepted, and has no tiles.

### With a ceiling
- A valid pixel whose color's luminance is over the ceiling has its channels multiplied by the ceiling
  over that luminance, and its variance by the square of that. A slightly negative channel counts as 0
  first. The firefly rule, the smoothing and the filling in all work on the dimmed pixels.
- Whether a pixel is valid, and whether its variance is zero, are judged as it came. So one whose
  dimmed variance rounds to zero isn't exact.
- A pixel with no channel over the ceiling isn't over it, however its luminance rounds.
- The light that the ceiling removes isn't noise. So what a firefly loses is measured from its dimmed
  luminance, and so is a doubtful or belied pixel's gap, though a doubtful one keeps its color. A belied
  one's standard deviation is the dimmed one.
- The picture isn't limited afterward. A pale pixel that's smoothed or filled in from darker surfaces
  may come out over the ceiling.

### With layers
- The rules above apply to each layer by itself, so a pixel may be exact, doubtful, invalid or a firefly
  in just one. Layer 0's object number counts even where layer 0's pixel is invalid.
- The picture is the cleaned layers added in order, as 32-bit floats. So a NaN that one layer keeps,
  for its zero variance, is in the picture too.
- Wherever `dark_level` is added to a luminance, so is the pixel's luminance in each other cleaned layer
  in which it's valid. A slightly negative channel that was kept counts as 0 there too, and a pixel that
  was kept over the ceiling counts in full.
- Each layer is held to the ceiling by its own luminance, so the layers may add up to more.
- An invalid pixel counts as 100% noise in its layer, however bright the others are. It counts once among
  its tile's invalid pixels, however many layers it's invalid in.
- A tile's noise is the root of the sum of its layers' squared noises. Its layer is the noisiest one,
  and the lowest of those that tie.
- Gloss that has a layer of its own is left out of layer 0's albedo.
- Asking for the cleaned layers changes neither the picture nor the tiles. They come all or none.
- A call is refused if it has no layers, or their widths or heights differ, even if they have no pixels.
  The error names the first layer that's at fault.
- A layer after the first can have up to 2^32 - 1 objects, counting each pair of numbers as one. With
  more, which takes a picture of over 4 billion pixels, the call stops before it writes anything.
