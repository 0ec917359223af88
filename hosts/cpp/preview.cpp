// Renders a quick preview of a room, and saves it before and after cleaning. Then it spends more
// samples on the tiles that the library lists, and saves it again. Last, it polishes the floor, and
// cleans that both as a frame and as layers.
#include <cstdio>
#include <fstream>

#include "room.hpp"

namespace {

void save(const std::string &path, const Buffers &size, std::span<const float> color) {
  std::ofstream file(path, std::ios::binary);
  file << "P6\n" << size.width << ' ' << size.height << "\n255\n";
  for (float value : color) file.put(char(std::lround(255 * std::pow(1 - std::exp(-2 * value), 1 / 2.2f))));
  if (!file.flush()) throw std::runtime_error("can't write " + path);
}

void report(const std::vector<denoise::Tile> &tiles) {
  std::printf("%zu tiles need more samples.", tiles.size());
  if (!tiles.empty()) {
    const denoise::Tile &worst = tiles.front();
    std::printf(" The worst is at (%d, %d), with %.1f%% noise.", int(worst.x), int(worst.y), 100 * worst.noise);
  }
  std::puts("");
}

void preview(const std::string &folder) {
  const int width = 640, height = 360;
  room::Renderer renderer(width, height, 1);
  renderer.sample(0, 0, width, height, 8);
  save(folder + "/grainy.ppm", renderer.buffers, renderer.buffers.color);

  std::vector<float> picture(renderer.buffers.color.size());
  std::vector<denoise::Tile> tiles = denoise::clean(renderer.buffers.frame(), picture);
  save(folder + "/clean.ppm", renderer.buffers, picture);
  report(tiles);

  const int rounds = 3;
  const std::size_t tiles_per_round = 24;
  for (int round = 0; round < rounds && !tiles.empty(); round++) {
    tiles.resize(std::min(tiles.size(), tiles_per_round));
    for (const denoise::Tile &tile : tiles) renderer.sample(tile.x, tile.y, tile.width, tile.height, 32);
    tiles = denoise::clean(renderer.buffers.frame(), picture);
    report(tiles);
  }
  save(folder + "/refined.ppm", renderer.buffers, picture);
}

void polished_floor(const std::string &folder) {
  const int width = 640, height = 360;
  const room::Layout layout{.furniture = {}, .gloss = 0.2f};
  const auto render = [&](room::Part part) {
    room::Renderer renderer(width, height, 1 + part, layout, part);
    renderer.sample(0, 0, width, height, 8);
    return renderer.buffers;
  };

  const Buffers whole = render(room::everything);
  std::vector<float> picture(whole.color.size());
  denoise::clean(whole.frame(), picture);
  save(folder + "/polished-frame.ppm", whole, picture);

  const Buffers surfaces = render(room::surfaces), reflections = render(room::reflections);
  const denoise::Frame layers[] = {surfaces.frame(), reflections.frame()};
  const std::vector<denoise::LayeredTile> tiles = denoise::clean_layers(layers, picture);
  save(folder + "/polished-layers.ppm", whole, picture);

  const auto reflected = std::ranges::count(tiles, 1, &denoise::LayeredTile::layer);
  std::printf("With a polished floor, %zu tiles need more samples, %d of them most of all in the reflection.\n",
              tiles.size(), int(reflected));
}

}  // namespace

int main(int count, char **arguments) {
  if (count != 2) {
    std::fputs("usage: preview FOLDER\n", stderr);
    return 2;
  }

  try {
    preview(arguments[1]);
    polished_floor(arguments[1]);
  } catch (const std::exception &exception) {
    std::fprintf(stderr, "preview: %s\n", exception.what());
    return 1;
  }
}
