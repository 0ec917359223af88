# denoise

Removes the grain from a quick render, and says where more samples are needed. It's a library in
Stet that a C++ renderer calls with its color, albedo, depth, normal, object and variance buffers.

It separates the lighting from the texture, dims isolated bright samples, and smooths the lighting
in widening wavelet passes, only where the guides agree. Then it puts the texture back.

Where no guide shows an edge in the lighting, it's only told from grain by its luminance. So an edge
between two equally bright colors of light is blurred, and its tile isn't listed for that.

## Try it
This needs a C++20 compiler.

```sh
stet release --lib c denoise.stet -o dist/c
cc -O2 -c dist/c/denoise_try.c -o dist/c/denoise_try.o
c++ -std=c++20 -O2 -isystem dist/c hosts/cpp/preview.cpp \
  dist/c/denoise_try.o dist/c/libdenoise.a -pthread -o dist/preview
dist/preview dist
```

The demo traces a room with 8 samples a pixel, and saves it in dist/ as grainy.ppm and clean.ppm.
It then adds samples to the worst tiles, and saves refined.ppm.

## Call it
Include hosts/cpp/denoise.hpp, and link as above.

```cpp
denoise::Frame frame{width, height, color, albedo, depth, normal, object, variance};
std::vector<float> picture(color.size());

for (const denoise::Tile &tile : denoise::clean(frame, picture)) {
  add_samples(tile.x, tile.y, tile.width, tile.height);  // The noisiest comes first.
}
```

Buffers go row by row, with no gaps, and are read in place. The picture can't overlap them.

| Buffer | For each pixel | What it holds |
|-|-|-|
| `color` | 3 floats | Linear RGB |
| `albedo` | 3 floats | The surface's own color plus the share that it reflects as gloss, averaged over the same samples |
| `depth` | 1 float | The distance in any unit, or 0 or infinity for the sky |
| `normal` | 3 floats | A unit vector, or zeros for the sky |
| `object` | 1 `uint32_t` | Any number |
| `variance` | 1 float | The variance of the samples' Rec. 709 luminance, divided by their count |

**Zero variance means that a pixel is exact.** With only a few samples, all of a pixel's may happen
to be black. It stays as a speck, and darkens the picture. So pass at least a small variance, such as
1e-8, unless the renderer is sure, as hosts/cpp/room.hpp does.

Such a speck does count toward its tile's noise, if it touches a noisy pixel of its own object. But
the buffers can't say which pixels are really exact. So the edge of a full shadow may be listed while
its lit side is grainy, and an area where every sample missed isn't noticed.

A color, albedo or variance may be slightly negative, as rounding or a conversion to RGB leaves it.
One that's past the limits in NOTES.md makes its pixel invalid.

To change a setting, start from `denoise::default_settings()`, and pass it as a third argument.

| Setting | Default | What it does |
|-|-|-|
| `passes` | 5 | From 0 to 16. Five reach 62 pixels each way, and each one more doubles that. |
| `tile_size` | 32 | The side of a tile, in pixels |
| `target_noise` | 0.05 | A tile is listed if its pixels' error is estimated at more than this share of their brightness, or if it has an invalid pixel. |
| `dark_level` | 0.01 | A luminance that looks black, so that unseen noise doesn't ask for samples. Scale it with the exposure. |

A buffer of the wrong size or a setting that's out of range throws, and nothing is written. A call
keeps no state, and uses every core unless `denoise_limit_threads` caps it. It uses the picture as
working space, so don't show that until the call returns.

## Speed
These are for the default settings, on four shared AMD EPYC cores with AVX-512. With only AVX2, a call
takes about two thirds longer.

| Frame | Time | Working memory |
|-|-|-|
| 1920 by 1080 | 35 ms | 16 MB |
| 3840 by 2160 | 120 ms | 30 MB |

Memory goes by the width and the number of cores, and hardly by the height. Each further pass doubles
it, up to about 90 bytes a pixel. Each tile takes about 100 bytes, which matters if they're tiny.
Curved or bumpy surfaces take about 40% longer than flat ones. A row costs as much as 16 pixels,
however narrow it is.

To time a furnished room, run test/hosts.sh and then `dist/benchmark 1920 1080`.

The method is written three times. plain/ is the one to read, and to change first. The library runs
stages/, which streams upright strips of the picture through vector code, and starts at
stages/strip.stet. model/ is only for proofs. It says what each pixel and tile should be, and borrows
much of its arithmetic from plain/.

## How sure it is
**Proved** of `clean`, the function that C++ calls, for every frame and setting, if the call returns.
The claims are in denoise.stet and proved.stet.
- Light never crosses between objects, and an invalid sample never spreads. A pixel comes out the
  same from any two frames of one size that agree on it and on its object's valid pixels. That covers
  the firefly step, the slopes, every pass and the filling in.
- A pixel with zero variance keeps its color.
- Every pixel gets the color that model/ gives it. There, a pixel is invalid just when NOTES.md says.
- The listed tiles are just those whose noise, as model/ measures it, is over `target_noise`, or that
  have an invalid pixel. Each is listed once, and the noisiest come first. That noise includes each
  pixel that NOTES.md calls doubtful, and no other valid one with zero variance.
- A wrong-size error comes exactly when a buffer doesn't fit, and leaves the picture alone.

The proofs take all NaNs for one value, and take parallel loops to give a plain loop's result. They
don't say that a call returns, or that the model's picture and estimates of noise are good ones. The
model takes its limits on blending from the code, so a wrong limit would still be proved.

**Only tested:**
- Grain and fireflies go, and textures, creases, steps in depth and shadows stay.
- Pixels blend up to the limits in NOTES.md, and an invalid one is filled in from its own surface.
- On a wide flat wall, with up to five passes, the estimated noise is within 12% of what the kernel
  really leaves. It doesn't count any blurring. By hand, it was about half the real error with seven
  passes, two thirds on thin rails, and a fifth with 2 samples a pixel.
- On a wall whose 2 to 8 samples a pixel find the light by a chance of 10% to 90%, a tile whose real
  error is over 10% is listed, with at least half that noise.
- A frame gives the same tiles and picture as one whose slightly negative numbers are replaced by what
  they count as, apart from the pixels that are kept.
- The library's picture and tiles match the plain version's bit for bit. That's tried on generated
  frames, and with the built library on path-traced rooms, at 4096 by 2160, and 70,001 pixels long.
- A call that's accepted returns, and every pixel with some variance comes out finite. Both are tried
  on generated frames with extreme values.
- A NaN in a pixel with zero variance keeps all of its bits.
- Tiles with equal noise are listed row by row.
- Threads don't change the picture.
- The C++ header, which test/hosts.sh builds and runs with hosts/cpp/tests.cpp.

**Checked at run time:**
- The settings' ranges, overlap with the picture, and the indexes and sums that aren't proved safe.
  The header turns a failed check into an exception.
- Lighting is tested as it's stored, and a number that has overflowed becomes 0. The first proof above
  relies on that, since a weight of zero wouldn't cancel an infinity. That none ever does overflow is
  only tested, against the plain version, which has no such test.
