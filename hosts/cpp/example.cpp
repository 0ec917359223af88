// Cleans a grainy gray wall that has one firefly, and prints the tiles that need more samples.
#include <cstdio>
#include <vector>

#include "denoise.hpp"

int main() {
  const int width = 64, height = 32, pixels = width * height;
  std::vector<float> color, normal, variance;
  const std::vector<float> albedo(3 * pixels, 0.8f), depth(pixels, 4);
  const std::vector<std::uint32_t> object(pixels, 0);
  for (int pixel = 0; pixel < pixels; pixel++) {
    const int x = pixel % width, y = pixel / width;
    const float level = (x + y) % 2 ? 0.6f : 0.4f;
    color.insert(color.end(), {level, level, level});
    normal.insert(normal.end(), {0, 0, 1});
    variance.push_back(0.01f);
  }

  // One lucky sample has made a firefly at (40, 8).
  const int firefly = 8 * width + 40;
  for (int channel = 0; channel < 3; channel++) color[3 * firefly + channel] = 100;
  variance[firefly] = 100 * 100;

  const denoise::Frame frame{width, height, color, albedo, depth, normal, object, variance};
  std::vector<float> picture(color.size());
  const std::vector<denoise::Tile> tiles = denoise::clean(frame, picture);

  std::printf("The first pixel went from %.2f to %.2f.\n", color[0], picture[0]);
  std::printf("The firefly went from %.2f to %.2f.\n", color[3 * firefly], picture[3 * firefly]);
  for (const denoise::Tile &tile : tiles) {
    std::printf("The tile at (%d, %d) needs more samples. Its noise is %.0f%%.\n", int(tile.x),
                int(tile.y), 100 * tile.noise);
  }
}
