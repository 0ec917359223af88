// Compares the built library with its plain version, bit for bit, on path-traced rooms and large
// frames. Stet's own tests can't, since they run vector code a lane at a time, on one thread.
#include <bit>
#include <cstdio>
#include <cstdlib>
#include <cstring>

#include "furniture.hpp"
#include "patchwork.hpp"
#include "plain.h"

namespace {

void compare(const Buffers &buffers, const denoise::Settings &settings) {
  std::vector<float> picture(buffers.color.size()), expected(picture.size());
  const std::vector<denoise::Tile> tiles = denoise::clean(buffers.frame(), picture, settings);

  const auto floats = [](const std::vector<float> &values) { return plain_F32Slice{values.data(), values.size()}; };
  const plain_Frame frame{
      .width = buffers.width,
      .height = buffers.height,
      .color = floats(buffers.color),
      .albedo = floats(buffers.albedo),
      .depth = floats(buffers.depth),
      .normal = floats(buffers.normal),
      .object = {buffers.object.data(), buffers.object.size()},
      .variance = floats(buffers.variance),
  };
  const auto plain_settings = std::bit_cast<plain_Settings>(settings);
  auto plain = plain_clean_plainly(&frame, {expected.data(), expected.size()}, &plain_settings);

  if (plain.kind != plain_TileListOrWrongSize_ok || tiles.empty() || tiles.size() != plain.ok.size ||
      std::memcmp(tiles.data(), plain.ok.data, tiles.size() * sizeof tiles[0]) != 0 ||
      std::memcmp(picture.data(), expected.data(), picture.size() * sizeof picture[0]) != 0) {
    std::printf("%d by %d differs from the plain version, with %d passes and tiles of %d.\n", buffers.width,
                buffers.height, int(settings.passes), int(settings.tile_size));
    std::exit(1);
  }
  plain_drop_TileList(&plain.ok);
}

// Renders a room, and gives about one pixel in `rarity` an odd value in one of its buffers.
Buffers room_of(int width, int height, int rarity) {
  room::Renderer renderer(width, height, 1, room::furnished());
  renderer.sample(0, 0, width, height, 2);

  Buffers &buffers = renderer.buffers;
  std::minstd_rand random(1);
  const float odd[] = {0.0f, -0.0f, 1e-44f, 1e-20f, 50, 1e12f, 1e24f, 3e38f, -1e-6f, -0.01f, -1, INFINITY, NAN};
  for (auto *values : {&buffers.color, &buffers.albedo, &buffers.depth, &buffers.normal, &buffers.variance}) {
    for (std::size_t i = 0; i < buffers.pixels() / rarity / 5; i++) {
      const std::size_t at = random() % values->size();
      (*values)[at] = odd[random() % std::size(odd)];
    }
  }
  return buffers;
}

}  // namespace

int main() {
  compare(room_of(960, 540, 5000), denoise::default_settings());

  const Buffers awkward = room_of(563, 211, 20);
  for (const auto &[passes, tile_size] : {std::pair{0, 1}, {1, 7}, {3, 1000}, {5, 24}, {6, 5}, {16, 32}}) {
    compare(awkward, {.passes = passes, .tile_size = tile_size, .target_noise = 0, .dark_level = 0.01});
  }

  const std::uint32_t objects[] = {0, 1, 0x10000, 0x80000000, 0xffffffff};
  compare(patchwork(4096, 2160, objects), denoise::default_settings());
  compare(patchwork(70'001, 9, objects), denoise::default_settings());
  compare(patchwork(9, 70'001, objects), denoise::default_settings());

  // A tile this large, or this many passes, makes one strip of the whole width.
  const Buffers wide = patchwork(7680, 160, objects);
  compare(wide, {.passes = 5, .tile_size = 8000, .target_noise = 0, .dark_level = 0.01});
  compare(wide, {.passes = 11, .tile_size = 32, .target_noise = 0, .dark_level = 0.01});
  std::puts("The built library matches the plain version.");
}
