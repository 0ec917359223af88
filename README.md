# denoise

Removes the grain from a quick render, and says where more samples are needed. It's a library in
Stet that a C++ renderer calls with its color, albedo, depth, normal, object and variance buffers.

It separates the lighting from the texture, dims isolated bright samples, and smooths the lighting
in widening wavelet passes, only where the guides agree. Then it puts the texture back.

## Try it
This needs a C++20 compiler.

```sh
stet release --lib c denoise.stet -o dist/c
cc -O2 -c dist/c/denoise_try.c -o dist/c/denoise_try.o
c++ -std=c++20 -O2 -isystem dist/c hosts/cpp/preview.cpp \
  dist/c/denoise_try.o dist/c/libdenoise.a -pthread -o dist/preview
dist/preview dist
```

The demo traces a room with 8 samples a pixel, and saves it in dist/ as grainy.ppm and clean.ppm.
It then adds samples to the worst tiles, and saves refined.ppm.

## Call it
Include hosts/cpp/denoise.hpp, and link as above.

```cpp
denoise::Frame frame{width, height, color, albedo, depth, normal, object, variance};
std::vector<float> picture(color.size());

for (const denoise::Tile &tile : denoise::clean(frame, picture)) {
  add_samples(tile.x, tile.y, tile.width, tile.height);  // The noisiest comes first.
}
```

Buffers go row by row, with no gaps, and are read in place. The picture can't overlap them.

| Buffer | For each pixel | What it holds |
|-|-|-|
| `color` | 3 floats | Linear RGB |
| `albedo` | 3 floats | The surface's own color, averaged over the same samples |
| `depth` | 1 float | The distance in any unit, or 0 or infinity for the sky |
| `normal` | 3 floats | A unit vector, or zeros for the sky |
| `object` | 1 `uint32_t` | Any number |
| `variance` | 1 float | The variance of the samples' Rec. 709 luminance, divided by their count |

**Zero variance means that a pixel is exact.** With only a few samples, all of a pixel's may happen
to be black, and it would stay as a speck. Pass a small variance if the renderer isn't sure.

To change a setting, start from `denoise::default_settings()`, and pass it as a third argument.

| Setting | Default | What it does |
|-|-|-|
| `passes` | 5 | From 0 to 16. Five reach 62 pixels each way, and each one more doubles that. |
| `tile_size` | 32 | The side of a tile, in pixels |
| `target_noise` | 0.05 | A tile is listed if its pixels' error is estimated at more than this share of their brightness, or if it has an invalid pixel. |
| `dark_level` | 0.01 | A luminance that looks black, so that unseen noise doesn't ask for samples. Scale it with the exposure. |

A buffer of the wrong size or a setting that's out of range throws, and nothing is written. A call
keeps no state, and uses every core unless `denoise_limit_threads` caps it. It uses the picture as
working space, so don't show that until the call returns.

## Speed
These are for the default settings, on four shared cores with AVX-512. With only AVX2, a call takes
about a third longer.

| Frame | Time | Working memory |
|-|-|-|
| 1920 by 1080 | 65 ms | 17 MB |
| 3840 by 2160 | 240 ms | 30 MB |

Memory goes by the width and the number of cores, and hardly by the height. Each further pass doubles
it, up to about 90 bytes a pixel. Curved or bumpy surfaces take a quarter longer than flat ones. A row
costs as much as 16 pixels, however narrow it is.

To time a furnished room, run test/hosts.sh and then `dist/benchmark 1920 1080`.

The method is written twice. plain/ is the one to read, and to change first. The library runs stages/,
which streams upright strips of the picture through vector code, and starts at stages/strip.stet.

## How sure it is
**Proved,** for calls that return:
- A wrong-size error comes exactly when a buffer doesn't fit, and leaves the picture alone.
- Tiles are listed noisiest first. The list is picked from the measured tiles by the rule for
  `target_noise` above, with none lost or repeated. Measuring them is only tested.

**Proved of the plain version,** and so only tested of the library:
- A pixel with zero variance keeps its color.
- A pixel with a NaN in any buffer, or an infinity in any but its depth, counts as invalid, and the
  lighting that's worked out for it is black. An ordinary pixel counts as valid.
- The smoothing weight is zero for an invalid neighbor, or one on another object. Applying the
  weights is only tested.

**Only tested:**
- The library's picture and tiles match the plain version's bit for bit, however the work is divided.
  That's tried on generated frames, and with the built library on path-traced ones.
- Changing other objects, or an invalid pixel's values, changes no bit of a pixel's result. Every
  pixel with some variance comes out finite. Both are tried on generated frames with extreme values.
- Grain and fireflies go, and textures, creases, steps in depth and shadows stay.
- On a flat wall, the estimated noise is near the real error. It doesn't count any blurring.
- Threads don't change the picture.
- The C++ header, which test/hosts.sh builds and runs with hosts/cpp/tests.cpp.

**Checked at run time:** the settings' ranges, overlap with the picture, and the indexes and sums
that aren't proved safe. The header turns a failed check into an exception.
