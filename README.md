# denoise

This library removes the grain from a quick render, and says where more samples are needed. It's written
in Stet, and a C++ renderer calls it with its color, albedo, depth, normal, object and variance buffers.

It separates the lighting from the texture, dims isolated bright samples, and smooths the lighting
in widening wavelet passes, only where the guides agree. Then it puts the texture back. The *guides*
are the buffers that say what surface a pixel shows. Ray tracing stays with the renderer, which adds
samples to the tiles that the library lists, and calls it again.

## Try it
This program is hosts/cpp/example.cpp. A *firefly* is a pixel that one lucky sample has made far too bright.

```cpp
// Cleans a grainy gray wall that has one firefly, and prints the tiles that need more samples.
#include <cstdio>
#include <vector>

#include "denoise.hpp"

int main() {
  const int width = 64, height = 32, pixels = width * height;
  std::vector<float> color, normal, variance;
  const std::vector<float> albedo(3 * pixels, 0.8f), depth(pixels, 4);
  const std::vector<std::uint32_t> object(pixels, 0);
  for (int pixel = 0; pixel < pixels; pixel++) {
    const int x = pixel % width, y = pixel / width;
    const float level = (x + y) % 2 ? 0.6f : 0.4f;
    color.insert(color.end(), {level, level, level});
    normal.insert(normal.end(), {0, 0, 1});
    variance.push_back(0.01f);
  }

  // One lucky sample has made a firefly at (40, 8).
  const int firefly = 8 * width + 40;
  for (int channel = 0; channel < 3; channel++) color[3 * firefly + channel] = 100;
  variance[firefly] = 100 * 100;

  const denoise::Frame frame{width, height, color, albedo, depth, normal, object, variance};
  std::vector<float> picture(color.size());
  const std::vector<denoise::Tile> tiles = denoise::clean(frame, picture);

  std::printf("The first pixel went from %.2f to %.2f.\n", color[0], picture[0]);
  std::printf("The firefly went from %.2f to %.2f.\n", color[3 * firefly], picture[3 * firefly]);
  for (const denoise::Tile &tile : tiles) {
    std::printf("The tile at (%d, %d) needs more samples. Its noise is %.0f%%.\n", int(tile.x),
                int(tile.y), 100 * tile.noise);
  }
}
```

Run these from the project's top, with `stet` and a C++20 compiler. **The first command takes about three
minutes,** since it proves the library's claims and runs its tests before it builds it. For a quick try
that skips both, write `build` in place of `release`.

```sh
stet release --lib c denoise.stet -o dist/c
cc -O2 -c dist/c/denoise_try.c -o dist/c/denoise_try.o
c++ -std=c++20 -O2 -isystem dist/c hosts/cpp/example.cpp \
  dist/c/denoise_try.o dist/c/libdenoise.a -pthread -o dist/example
dist/example
```

The last command prints this. The wall's other tile is finished, so it isn't listed.

```text
The first pixel went from 0.40 to 0.49.
The firefly went from 100.00 to 0.49.
The tile at (32, 0) needs more samples. Its noise is 19%.
```

To see real pictures, build the demo in the same way.

```sh
c++ -std=c++20 -O2 -isystem dist/c hosts/cpp/preview.cpp \
  dist/c/denoise_try.o dist/c/libdenoise.a -pthread -o dist/preview
dist/preview dist
```

The demo traces a room with 8 samples a pixel, and saves it in dist/ as grainy.ppm and clean.ppm.
It then adds samples to the worst tiles, and saves refined.ppm. Last, it gives the room a polished
floor, and saves that cleaned both ways, as polished-frame.ppm and polished-layers.ppm.

## Call it
Include hosts/cpp/denoise.hpp, and link as above. `denoise::clean` writes the cleaned picture, and returns
the tiles that need more samples, with the noisiest first.

Buffers go row by row, with no gaps, and are read in place. The picture can't overlap them.

| Buffer | For each pixel | What it holds |
|-|-|-|
| `color` | 3 floats | Linear RGB |
| `albedo` | 3 floats | The surface's own color plus the share that it reflects as gloss, averaged over the same samples |
| `depth` | 1 float | The distance in any unit, or 0 or infinity for the sky |
| `normal` | 3 floats | A unit vector, or zeros for the sky |
| `object` | 1 `uint32_t` | Any number |
| `variance` | 1 float | The variance of the samples' Rec. 709 luminance, divided by their count |

**Zero variance means that a pixel is exact,** and so it keeps its color. With only a few samples, all of
a pixel's may agree by chance. So pass at least a small variance, such as 1e-8, unless the renderer is
sure, as hosts/cpp/room.hpp does.

A color, albedo or variance may be slightly negative, as rounding or a conversion to RGB leaves it.
One that's past the limits in NOTES.md makes its pixel *invalid*, as a NaN does. An invalid pixel is
filled in from its neighbors, and its tile is listed.

To change a setting, start from `denoise::default_settings()`, and pass it as a third argument.

| Setting | Default | What it does |
|-|-|-|
| `passes` | 5 | From 0 to 16. Five reach 62 pixels each way, and each one more doubles that. |
| `tile_size` | 32 | The side of a tile, in pixels |
| `target_noise` | 0.05 | A tile is listed if its pixels' error is estimated at more than this share of their brightness, or if it has an invalid pixel. |
| `dark_level` | 0.01 | A luminance that looks black, so that unseen noise doesn't ask for samples. Scale it with the exposure. |
| `ceiling` | Infinity | Any luminance above 0. A brighter pixel is dimmed to it before it's cleaned. |

A buffer of the wrong size or a setting that's out of range throws, and nothing is written. A call
keeps no state, and uses every core unless `denoise_limit_threads` caps it. It uses the picture as
working space, so don't show that until the call returns.

### With a ceiling, for fireflies in clumps
A small lamp or a chrome tap can make fireflies that touch, and those leave blotches. A ceiling gives up
that light instead. Each valid pixel whose luminance is over it is dimmed to it, with the same hue, before
anything is smoothed. Each layer is held to it by itself. Your buffers aren't changed.

```cpp
denoise::Settings settings = denoise::default_settings();
settings.ceiling = 4;
denoise::clean(frame, picture, settings);
```

Choose the lowest ceiling that's still above everything whose brightness should show, such as a sunlit
wall, with room for its grain. Start at about 4 times the luminance that your exposure shows as white.
Raise it if bright areas look dull beside a picture with no ceiling, and lower it if blotches remain.
Scale it with the exposure, and leave it off where the light has to be right.

### With layers, for polished floors and glass
One set of guides can't describe both a surface and what's seen in it, so a frame's reflections get
blurred. Pass each part of the light as a *layer* instead, with the six buffers of a frame. Layer 0 is
the surface that the camera sees first. Each other one is more light in the same pixels, with the
guides of what's seen there, and all of its buffers can be zeros where it has no light.

```cpp
const denoise::Frame layers[] = {surfaces, reflections, through_glass};

for (const auto &[tile, layer] : denoise::clean_layers(layers, picture)) {
  add_samples(layer, tile.x, tile.y, tile.width, tile.height);  // `layer` is the noisiest there.
}
```

| Pixel | Layer | `color` and `variance` | `albedo` | `depth`, `normal` and `object` |
|-|-|-|-|-|
| A polished floor | 0 | The floor's matte light | The floor's, without its gloss | The floor's |
| | 1 | The reflected light, times the gloss | What's reflected, times the gloss | What's reflected |
| | 2 | Zeros | Zeros | Zeros |
| A pane | 0 | Zeros, if it's clear | Zeros | The pane's |
| | 1 | The reflected light, times the gloss | What's reflected, times the gloss | What's reflected |
| | 2 | The light that comes through | What's behind, times the pane's tint | What's behind |

A depth there is the whole length of the ray. hosts/cpp/room.hpp renders such a floor.

Each layer is cleaned as a frame is, except that two pixels are of the same object only if their numbers
match both in that layer and in layer 0. The picture is the sum of the cleaned layers. There's one list
of tiles, in which each layer's noise counts against the whole pixel's brightness, so a faint reflection
doesn't ask for samples that nobody would see. NOTES.md has the exact rules.

To rebalance the layers afterward, pass one more buffer, which gets them one after another. That changes
neither the picture nor the tiles.

```cpp
std::vector<float> cleaned(std::size(layers) * picture.size());
denoise::clean_layers(layers, picture, denoise::default_settings(), cleaned);
std::span<float> reflection = std::span(cleaned).subspan(1 * picture.size(), picture.size());
```

Layers may share buffers, but neither output can overlap a layer or the other output. The call also
throws if there are no layers or their sizes differ. It names the layer, and writes nothing.

## Limits
### Edges and textures
- Where no guide shows an edge in the lighting, it's only told from grain by its luminance. So an edge
  between two equally bright colors of light is blurred as far as the passes reach, however small the
  variance, and its tile isn't listed for that.
- A texture whose albedo is under 0.001 is blurred.
- Gloss that's left out of the albedo makes a nearly black texel seem brightly lit. Pale texels then glow
  beside it, with no tile listed, and a pale invalid pixel among such dark ones becomes a firefly.
- A frame's reflections are blurred unless they have a layer. Detail that a layer's guides don't show, such
  as a reflection in what's reflected, may still be smoothed away while its tile looks finished.

### Shadows beside bright edges
A pixel that an edge of light runs through is very noisy, and so is one that found a rare light. The
buffers can't always tell which it is, so there's one rule: **a pixel whose standard deviation is under an
eighth of its light takes nothing from one that's about 13 times as bright.** That has limits both ways.
- A shadow that's black, or grainier than that, still glows beside such an edge. Its tile is only listed
  if it's moved by over 20 of its standard deviations.
- Any shadow still takes light from a noisy pixel that's under 13 times as bright. So it can be up to
  about 3 times too bright where an edge is faint, or only just cuts a pixel.
- The pixels that an edge runs through are still smoothed, and can come out worse than they came.
- Pixels that agree on a dim light, and missed a rare bright one, are taken for a shadow. A wall of 0.05,
  where one sample in five finds 1, comes out 40% too dark with 2 samples, though it's listed. With 8 to
  128 samples, the rule costs the demo's room up to 1% of its light, and adds up to 6% to its error.

### Fireflies
- Fireflies that touch aren't dimmed as isolated ones are, and nor is one that's just across a crease from
  a bright face. Without a ceiling, their light is spread as far as the passes reach, and two of 500 more
  than double a grainy wall of 0.5 around them. Pixels that are sure of their own light refuse most of it,
  and it's lost.
- A firefly on an object that's one pixel in size isn't dimmed. Nor is one that shares no channel with its
  neighbors in which both albedos are 0.001 or more.
- A firefly on a lone texel that's nearly black in other channels than its wall stays 8 times as bright
  as the wall.
- Whether one such pixel lists its tile depends on the tile's size. It adds noise of about one over the
  tile's side, so with the default target it lists a tile of 16 by 16, but not one of the default 32 by 32.
  The firefly on a lone texel does list the larger tile if it came in at over about 350 times its wall.

### Exact and invalid pixels
- A pixel with zero variance keeps even a NaN. If all of its samples happened to be black, it stays as a
  speck, and darkens the picture.
- Such a speck counts toward its tile's noise if it touches a noisy pixel of its own object. With a variance
  of 1e-8 it's smoothed, and how far that moves it counts instead. So a wall is listed until few of its
  pixels' samples agree by chance, even if it already looks clean.
- The buffers can't say which pixels are really exact. So the edge of a full shadow may be listed while its
  lit side is grainy, and an area where every sample missed isn't noticed.
- Any negative channel makes a pixel invalid if it's otherwise black. So if you subtract one render from
  another, raise those channels to 0.

### The ceiling
- **A ceiling that's too low darkens the picture, and no tile is listed for it.** The light that it removes
  isn't counted as noise. With few samples, it can also darken a dim room whose light comes in rare bright
  samples.
- The picture isn't limited afterward. An exact lamp or sky stays over the ceiling, though it gives its
  neighbors only its dimmed light. Layers may add up to more, and so may a pale pixel that's smoothed or
  filled in from darker surfaces.

### The estimate of noise
- **Most blurring isn't counted as noise,** so a tile that isn't listed can be further off than `target_noise`.
- Measured by hand, the estimate was about half the real error with seven passes, and two thirds of it on
  thin rails. Where samples agree by chance and get 1e-8, it can be many times more than the real error.
- A wall that few samples leave over 10% wrong is only sure to be listed, with at least half that noise, in
  whole tiles of the default size, and if its luminance is 0.02 or more. Measured by hand, with 2 samples
  and a chance of 10% or 90% of finding the light, no such tile fell short. Up to 1 in 20 did if they were
  20 pixels square, and so did up to 1 in 150 whole ones on walls of 0.004 or less.

### Memory
- A call that runs out of memory throws `std::bad_alloc`. Unlike one that's refused, it may leave anything
  in the outputs.

## Speed
The times in these tables were measured in January 2027, with the default settings, on four shared Intel
Xeon cores with AVX-512. They're rough, since they varied by a fifth from run to run. The memory and the
other costs were measured earlier, on AMD EPYC cores that took about half as long.

| Frame | Time | Working memory |
|-|-|-|
| 1920 by 1080 | 75 ms | 17 MB |
| 3840 by 2160 | 260 ms | 31 MB |

Memory goes by the width and the number of cores, and hardly by the height. Each further pass doubles
it, up to about 90 bytes a pixel. Each tile takes about 100 bytes, which matters if they're tiny.
Curved or bumpy surfaces take about 40% longer than flat ones. A row costs as much as 16 pixels,
however narrow it is. A ceiling takes no memory, and adds up to about 10% to the time. With only
AVX2, a call takes about two thirds longer.

These are for three layers: a furnished room, its reflection in the floor, and a view that fills the
picture. Asking for the cleaned layers adds hardly anything to them.

| Three layers | Time | As three separate calls | Working memory |
|-|-|-|-|
| 1920 by 1080 | 190 ms | 180 ms | 70 MB |
| 3840 by 2160 | 620 ms | 600 ms | 160 MB |

Each layer takes a frame's working memory, and each after the first takes 4 bytes a pixel more. At 4K,
invalid pixels in most tiles add about 100 ms. A different object in every pixel triples the time, and
takes 600 MB.

To time a furnished room and its layers, run test/demos.sh and then `dist/demos/benchmark 1920 1080`.

## How sure it is
The proofs cover every frame and setting, if the call returns. Their claims are in denoise.stet and
proved.stet. Some compare the library with *the model*, in model/, which says what color each pixel
should get and how noisy each tile is.

**These are proved of `clean`,** which is the function that the C++ header calls:
- Light never crosses between objects, and an invalid sample never spreads. A pixel's color depends
  only on that pixel, its object's valid pixels, the frame's size and the settings.
- A pixel with zero variance keeps its color, even if that's a NaN or is over the ceiling.
- Every pixel gets the model's color, and is invalid just when NOTES.md says.
- A tile is listed just if it has an invalid pixel, or the model's estimate of its noise is over
  `target_noise`. Each is listed once, and the noisiest come first. A valid pixel with zero variance
  only adds to that estimate if it touches a valid, noisy one of its object.
- A wrong-size error comes exactly when a buffer doesn't fit, and leaves the picture alone.

**These are proved of `clean_layers`:**
- No layer's light gets into another. A cleaned layer depends only on its own buffers, layer 0's object
  numbers and the settings.
- In every cleaned layer, light never crosses between objects, an invalid sample never spreads, and a
  pixel with zero variance keeps its color.
- Each cleaned layer has the model's colors. The picture is exactly their sum, in order, whether or
  not they're asked for.
- Tiles are listed as a frame's are, by the noise of all the layers together. A pixel that's invalid in
  any layer counts once. Each tile names its noisiest layer, or the lowest of those that tie.
- One layer alone gives a frame's picture, and the same tiles with the same noise.
- An error about the layers comes exactly when there are none, their sizes differ or a buffer doesn't
  fit, and leaves both outputs alone. Which layer it names is only tested.

**These are proved of the ceiling,** in both calls:
- All of the above holds with any ceiling, and it never changes which pixels are invalid.
- If no valid pixel is over it, the picture, the cleaned layers, the tiles and their noise are the same
  as with no ceiling.
- A pixel over it gives its neighbors only its dimmed light. It's only tested that the dimmed light
  is at the ceiling and has the same hue.

**The proofs don't say that the model is right.** It shares much of its arithmetic with the code,
including luminance, the weights for blending and the limits for fireflies and noise, so a mistake there would
still be proved. Nor do they say that every firefly goes, or that a tile which isn't listed is clean.
"Limits" has cases where each of those fails.

The proofs also treat all NaNs as one value, and assume that a parallel loop gives a plain loop's result.

**These are only tested:**
- Grain and fireflies go, and textures, creases, steps in depth and shadows stay.
- A shadow that the renderer is sure of stays under 3 times its light, beside straight and round edges of
  10 to 10,000 times that. A slanted edge of sunlight with 8 samples is no worse for cleaning.
- A lone firefly is dimmed whichever channels are dark in it or its wall, if both reflect some channel.
  No difference in those makes a firefly of a pixel that's in its wall's light.
- Pixels blend up to the limits in NOTES.md, and an invalid one is filled in from its own surface.
- On a wide flat wall, with up to five passes, the estimated noise is within 12% of what the kernel
  really leaves.
- On a wall of 0.02 or more, whose 2 to 8 samples a pixel find the light by a chance of 10% to 90%, a whole
  tile of the default size whose real error is over 10% is listed, with at least half that noise. That's
  tested with variances of 0 and 1e-8 where samples agree.
- A frame gives the same tiles and picture as one whose slightly negative numbers are replaced by what
  they count as, apart from the pixels that are kept.
- Dimming never brightens a pixel, and leaves it at the ceiling at most, to within rounding.
- The library's picture and tiles match the plain version's bit for bit. That's tried on generated
  frames, and with the built library on path-traced rooms, at 4096 by 2160, and 70,001 pixels long.
  So do its layers, up to 3840 by 2160, apart from which NaN a sum of layers gives. With a ceiling,
  that's tried on generated layers, on rooms, and on a frame of 3840 by 2160.
- A path-traced polished floor is closer to a long render as layers than as a frame.
- A call that's accepted returns, and every pixel with some variance comes out finite. Both are tried
  on generated frames with extreme values.
- A NaN in a pixel with zero variance keeps all of its bits, in a frame's picture or a cleaned layer.
- Tiles with equal noise are listed row by row, for a frame and for layers.
- Threads don't change the picture.
- The C++ header passes on the library's answers and errors, and a caller's structs can hold its types
  with no warning from g++.
- The program at the top of this page prints what's shown.

**These are checked at run time:**
- The settings have to be in range, and nothing may overlap an output. Each index or sum that isn't proved
  safe is checked too. The header turns a failed check into an exception.
- Lighting is tested as it's stored, and a number that has overflowed becomes 0. The proof that light
  never crosses between objects relies on that, since a weight of zero wouldn't cancel an infinity. That
  none ever does overflow is only tested, against the plain version, which has no such check.

## A guide to the code
denoise.stet has the functions that callers use, and frame.stet, layers.stet and tiles.stet have what those
take and return. The method itself is written three times. The three look alike, but have to stay apart,
since they check each other.

- **plain/** is the one to read, and to change first. It starts at plain/pipeline.stet, and each step goes
  over the whole picture. The tests compare the library with it. **The built library also uses some of
  plain/:** its constants, and small functions such as `luminance`, `floored` and `held_at`. A change to
  one of those changes both versions, so comparing them won't notice it.
- **model/** is only for proofs. It says what each pixel and tile should be, and borrows much of its
  arithmetic from plain/.
- **stages/** is what the library runs. It streams upright strips of the picture through vector code, and
  treats a frame as one layer. Its longer proofs are in stages/proofs/.

| In stages/ | What it does |
|-|-|
| plan.stet | It shares out a call among the cores, and gathers the outputs. Start here. |
| strip.stet | It takes one layer's strip through the next three lines, a batch of rows at a time. |
| reading.stet, faces.stet, taming.stet | They separate the lighting, number the flat faces, and tame fireflies. |
| smoothing.stet, distances.stet | They do the wavelet passes, and find the parts that need none. |
| painting.stet, estimating.stet, filling.stet | They put the texture back, estimate each pixel's error, and fill in invalid pixels. |
| mixing.stet, weighing.stet | They add up the layers, and weigh each error against its pixel's brightness. |
| measuring.stet, merging.stet | They add up each tile's noise, and make one list for all the layers. |
| objects.stet, layout.stet | They number each layer's objects, and let the strips write to one output. |
| runs.stet, rows.stet, window.stet, surroundings.stet | They hold the data that the stages pass on. |

The tests of what a call gives are in tests/, with a file each for smoothing, fireflies, noise, invalid
pixels, objects, the ceiling and layers. They build their pictures with tests/scenes.tests, and call the
library through tests/answers.tests. A module's own tests are beside it, so denoise.tests tries the ways
that a call can be refused or divided. The scripts in test/ build and run the C++ programs in hosts/cpp/.

To check a change, run `stet prove --thorough` and then `stet test --thorough --scripts`. NOTES.md has the
rules that a change has to keep.
