// Compares the built library with its plain version, bit for bit, on path-traced rooms and large
// frames. Stet's own tests can't, since they run vector code a lane at a time, on one thread.
#include <algorithm>
#include <bit>
#include <cstdio>
#include <cstdlib>
#include <cstring>

#include "furniture.hpp"
#include "patchwork.hpp"
#include "plain.h"

namespace {

plain_Frame plain_frame(const Buffers &buffers) {
  const auto floats = [](const std::vector<float> &values) { return plain_F32Slice{values.data(), values.size()}; };
  return {
      .width = buffers.width,
      .height = buffers.height,
      .color = floats(buffers.color),
      .albedo = floats(buffers.albedo),
      .depth = floats(buffers.depth),
      .normal = floats(buffers.normal),
      .object = {buffers.object.data(), buffers.object.size()},
      .variance = floats(buffers.variance),
  };
}

// The header and the plain version each have their own types, so these go field by field. A
// structured binding names every field, and so stops compiling if one is added.
plain_Settings plain_settings_of(const denoise::Settings &settings) {
  const auto [passes, tile_size, target_noise, dark_level, ceiling] = settings;
  return {.passes = passes, .tile_size = tile_size, .target_noise = target_noise, .dark_level = dark_level, .ceiling = ceiling};
}

bool is_same_tile(const denoise::Tile &tile, const plain_Tile &plain) {
  const auto [x, y, width, height, noise, invalid_pixels] = tile;
  return x == plain.x && y == plain.y && width == plain.width && height == plain.height &&
         std::bit_cast<std::uint64_t>(noise) == std::bit_cast<std::uint64_t>(plain.noise) &&
         invalid_pixels == plain.invalid_pixels;
}

bool is_same_layered_tile(const denoise::LayeredTile &layered, const plain_LayeredTile &plain) {
  const auto [tile, layer] = layered;
  return is_same_tile(tile, plain.tile) && layer == plain.layer;
}

void compare(const Buffers &buffers, const denoise::Settings &settings) {
  std::vector<float> picture(buffers.color.size()), expected(picture.size());
  const std::vector<denoise::Tile> tiles = denoise::clean(buffers.frame(), picture, settings);

  const plain_Frame frame = plain_frame(buffers);
  const plain_Settings plain_settings = plain_settings_of(settings);
  auto plain = plain_clean_plainly(&frame, {expected.data(), expected.size()}, &plain_settings);

  if (plain.kind != plain_TileListOrWrongSize_ok || tiles.empty() ||
      !std::ranges::equal(tiles, std::span(plain.ok.data, plain.ok.size), is_same_tile) ||
      std::memcmp(picture.data(), expected.data(), picture.size() * sizeof picture[0]) != 0) {
    std::printf("%d by %d differs from the plain version, with %d passes, tiles of %d and a ceiling of %g.\n",
                buffers.width, buffers.height, int(settings.passes), int(settings.tile_size), settings.ceiling);
    std::exit(1);
  }
  plain_drop_TileList(&plain.ok);
}

// Which NaN comes of adding two is up to the compiler.
bool is_same_sum(float a, float b) {
  return std::bit_cast<std::uint32_t>(a) == std::bit_cast<std::uint32_t>(b) || (std::isnan(a) && std::isnan(b));
}

void compare_layers(const std::vector<const Buffers *> &layers, const denoise::Settings &settings) {
  std::vector<denoise::Frame> frames;
  std::vector<plain_Frame> plain_frames;
  for (const Buffers *layer : layers) frames.push_back(layer->frame()), plain_frames.push_back(plain_frame(*layer));

  std::vector<float> picture(layers[0]->color.size()), expected(picture.size());
  std::vector<float> cleaned(layers.size() * picture.size()), expected_cleaned(cleaned.size());
  const plain_Settings plain_settings = plain_settings_of(settings);
  auto plain = plain_clean_layers_plainly({plain_frames.data(), plain_frames.size()}, {expected.data(), expected.size()},
                                          {expected_cleaned.data(), expected_cleaned.size()}, &plain_settings);

  for (const std::span<float> wanted : {std::span<float>(), std::span(cleaned)}) {
    std::ranges::fill(picture, -7);
    const std::vector<denoise::LayeredTile> tiles = denoise::clean_layers(frames, picture, settings, wanted);
    if (plain.kind != plain_LayeredTileListOrMisfit_ok || tiles.empty() ||
        !std::ranges::equal(tiles, std::span(plain.ok.data, plain.ok.size), is_same_layered_tile) ||
        std::memcmp(cleaned.data(), expected_cleaned.data(), wanted.size_bytes()) != 0 ||
        !std::ranges::equal(picture, expected, is_same_sum)) {
      std::printf("%zu layers of %d by %d differ from the plain version, with %d passes, tiles of %d and a ceiling of %g.\n",
                  layers.size(), layers[0]->width, layers[0]->height, int(settings.passes), int(settings.tile_size), settings.ceiling);
      std::exit(1);
    }
  }
  plain_drop_LayeredTileList(&plain.ok);
}

// Renders a room, and gives about one pixel in `rarity` an odd value in one of its buffers.
Buffers room_of(int width, int height, int rarity, room::Part part = room::everything) {
  room::Layout layout = room::furnished();
  if (part == room::reflections) layout.gloss = 0.2f;
  room::Renderer renderer(width, height, 1, layout, part);
  renderer.sample(0, 0, width, height, 2);

  Buffers &buffers = renderer.buffers;
  std::minstd_rand random(1 + part);
  const float odd[] = {0.0f, -0.0f, 1e-44f, 1e-20f, 50, 1e12f, 1e24f, 3e38f, -1e-6f, -0.01f, -1, INFINITY, NAN};
  for (auto *values : {&buffers.color, &buffers.albedo, &buffers.depth, &buffers.normal, &buffers.variance}) {
    for (std::size_t i = 0; i < buffers.pixels() / rarity / 5; i++) {
      const std::size_t at = random() % values->size();
      (*values)[at] = odd[random() % std::size(odd)];
    }
  }
  return buffers;
}

}  // namespace

int main() {
  compare(room_of(960, 540, 5000), denoise::default_settings());

  const std::uint32_t objects[] = {0, 1, 0x10000, 0x80000000, 0xffffffff};
  const Buffers awkward = room_of(563, 211, 20), reflection = room_of(563, 211, 20, room::reflections);
  const Buffers view = patchwork(563, 211, objects);
  for (const auto &[passes, tile_size] : {std::pair{0, 1}, {1, 7}, {3, 1000}, {5, 24}, {6, 5}, {16, 32}}) {
    const denoise::Settings settings{.passes = passes, .tile_size = tile_size, .target_noise = 0, .dark_level = 0.01, .ceiling = INFINITY};
    compare(awkward, settings);
    compare_layers({&awkward, &reflection, &view, &awkward}, settings);
  }

  for (const double ceiling : {1e-40, 0.2, 4.0}) {
    const denoise::Settings settings{.passes = 3, .tile_size = 7, .target_noise = 0, .dark_level = 0.01, .ceiling = ceiling};
    compare(awkward, settings);
    compare_layers({&awkward, &reflection, &view}, settings);
  }

  // This dims the fireflies and about a third of the other pixels, some of which are exact.
  denoise::Settings capped = denoise::default_settings();
  capped.ceiling = 0.3;
  compare(patchwork(3840, 2160, objects), capped);

  compare(patchwork(4096, 2160, objects), denoise::default_settings());
  compare(patchwork(70'001, 9, objects), denoise::default_settings());
  compare(patchwork(9, 70'001, objects), denoise::default_settings());

  for (const auto &[width, height] : {std::pair{3840, 2160}, {70'001, 3}, {9, 20'001}}) {
    const Buffers first = patchwork(width, height, objects), second = patchwork(width, height, objects, 2);
    compare_layers({&first, &second}, denoise::default_settings());
  }

  // A tile this large, or this many passes, makes one strip of the whole width.
  const Buffers wide = patchwork(7680, 160, objects);
  compare(wide, {.passes = 5, .tile_size = 8000, .target_noise = 0, .dark_level = 0.01, .ceiling = INFINITY});
  compare(wide, {.passes = 11, .tile_size = 32, .target_noise = 0, .dark_level = 0.01, .ceiling = INFINITY});
  std::puts("The built library matches the plain version.");
}
