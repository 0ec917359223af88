// Times the library as a renderer uses it. It renders a furnished room with 4 samples a pixel, and
// cleans it ten times, adding samples to the worst tiles in between. Only the cleaning is timed. Then
// it times some ceilings, and three layers: that room, its reflection in the floor, and a view that
// fills the picture.
#include <chrono>
#include <cstdio>
#include <cstdlib>
#include <thread>

#include "furniture.hpp"

namespace {

void render(room::Renderer &renderer) {
  Buffers &buffers = renderer.buffers;
  const int count = std::max(1u, std::thread::hardware_concurrency());
  std::vector<std::thread> threads;
  for (int first = 0; first < count; first++) {
    threads.emplace_back([&, first] {
      for (int y = first; y < buffers.height; y += count) renderer.sample(0, y, buffers.width, 1, 4);
    });
  }
  for (std::thread &thread : threads) thread.join();
  for (std::size_t pixel = 777; pixel < buffers.pixels(); pixel += 50'021) buffers.color[3 * pixel] = NAN;
}

// FNV-1a, so that two builds' answers can be compared.
template <class Item>
void add_to_hash(std::uint64_t &hash, const std::vector<Item> &items) {
  for (const std::byte byte : std::as_bytes(std::span(items))) hash = (hash ^ std::uint64_t(byte)) * 0x100000001b3;
}

double median_time(auto call) {
  std::vector<double> times;
  for (int round = 0; round < 9; round++) {
    const auto start = std::chrono::steady_clock::now();
    call();
    times.push_back(std::chrono::duration<double, std::milli>(std::chrono::steady_clock::now() - start).count());
  }
  std::ranges::sort(times);
  return times[times.size() / 2];
}

void time_ceilings(const Buffers &buffers) {
  std::vector<float> picture(buffers.color.size());
  const auto time_with = [&](double ceiling) {
    denoise::Settings settings = denoise::default_settings();
    settings.ceiling = ceiling;
    return median_time([&] { denoise::clean(buffers.frame(), picture, settings); });
  };

  const double none = time_with(INFINITY), high = time_with(4), low = time_with(0.001);
  std::printf("It takes %.1f ms with no ceiling, %.1f with one of 4, and %.1f with one of 0.001.\n", none, high, low);
}

void time_layers(const Buffers &surfaces) {
  room::Layout polished = room::furnished();
  polished.gloss = 0.2f;
  room::Renderer reflections(surfaces.width, surfaces.height, 2, polished, room::reflections);
  room::Renderer view(surfaces.width, surfaces.height, 3);
  render(reflections);
  render(view);

  const denoise::Frame layers[] = {surfaces.frame(), reflections.buffers.frame(), view.buffers.frame()};
  std::vector<float> picture(surfaces.color.size()), cleaned(3 * picture.size());
  const double apart = median_time([&] {
    for (const denoise::Frame &layer : layers) denoise::clean(layer, picture);
  });
  const double together = median_time([&] { denoise::clean_layers(layers, picture); });
  const double with_layers = median_time([&] { denoise::clean_layers(layers, picture, denoise::default_settings(), cleaned); });
  std::printf("Three layers take %.1f ms, or %.1f with the cleaned layers. Three calls take %.1f.\n", together, with_layers, apart);
}

}  // namespace

int main(int count, char **arguments) {
  const int width = count == 3 ? std::atoi(arguments[1]) : 0, height = count == 3 ? std::atoi(arguments[2]) : 0;
  if (width <= 0 || height <= 0) {
    std::fputs("usage: benchmark WIDTH HEIGHT\n", stderr);
    return 2;
  }

  room::Renderer renderer(width, height, 1, room::furnished());
  render(renderer);

  std::vector<float> picture(renderer.buffers.color.size());
  std::vector<double> times;
  std::uint64_t hash = 0xcbf29ce484222325;
  for (int round = 0; round < 10; round++) {
    const auto start = std::chrono::steady_clock::now();
    std::vector<denoise::Tile> tiles = denoise::clean(renderer.buffers.frame(), picture);
    times.push_back(std::chrono::duration<double, std::milli>(std::chrono::steady_clock::now() - start).count());

    add_to_hash(hash, picture);
    add_to_hash(hash, tiles);
    tiles.resize(std::min<std::size_t>(tiles.size(), 24));
    for (const denoise::Tile &tile : tiles) renderer.sample(tile.x, tile.y, tile.width, tile.height, 4);
  }

  std::ranges::sort(times);
  std::printf("%d by %d takes %.1f ms a call (%.1f to %.1f). The answers' hash is %016llx.\n", width, height,
              times[times.size() / 2], times.front(), times.back(), static_cast<unsigned long long>(hash));
  time_ceilings(renderer.buffers);
  time_layers(renderer.buffers);
}
