// A renderer keeps the library's types in structs of its own. That has to compile with no warning.
#include "denoise.hpp"

struct Preview {
  denoise::Settings settings;
  std::vector<denoise::Tile> tiles;
  std::vector<denoise::LayeredTile> layered;
};

// So does every type that the header takes or returns, as a field or as a base.
struct Fields {
  denoise::Frame frame;
  denoise::Tile tile;
  denoise::LayeredTile layered;
  decltype(denoise::LayeredTile::tile) part;
  decltype(denoise::default_settings()) settings;
  decltype(denoise::clean({}, {})) tiles;
  decltype(denoise::clean_layers({}, {})) layered_tiles;
};

struct Bases : denoise::Frame, denoise::Settings, denoise::Tile, denoise::LayeredTile {};

int main() {
  const float gray[] = {0.5f, 0.5f, 0.5f}, normal[] = {0, 0, 1}, depth[] = {4}, variance[] = {1};
  const std::uint32_t object[] = {0};
  const denoise::Frame frame{1, 1, gray, gray, depth, normal, object, variance};

  float picture[3];
  Preview preview{denoise::default_settings(), {}, {}};
  preview.tiles = denoise::clean(frame, picture, preview.settings);
  preview.layered = denoise::clean_layers({&frame, 1}, picture, preview.settings);
  return preview.tiles.size() == 1 && preview.layered.size() == 1 && picture[0] == 0.5f ? 0 : 1;
}
