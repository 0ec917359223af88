// A frame of any size that's quick to make, and has every kind of surface in every part of it.
#pragma once

#include <algorithm>
#include <cmath>
#include <random>

#include "buffers.hpp"

// Covers a wall with panels of the given objects. A panel is flat, curved, exact, or made of slats
// of two objects. Their light is alike enough to blend, and has a few fireflies and invalid pixels.
inline Buffers patchwork(int width, int height, std::span<const std::uint32_t> objects, unsigned seed = 1) {
  enum Kind { flat, curved, exact, slats };
  struct Panel {
    Kind kind;
    std::uint32_t object, other_object;
  };

  std::mt19937 random(seed);
  const int panel_width = 173, panel_height = 151, across = width / panel_width + 1;
  std::vector<Panel> panels(across * (height / panel_height + 1));
  for (Panel &panel : panels) {
    panel = {Kind(random() % 4), objects[random() % objects.size()], objects[random() % objects.size()]};
  }

  Buffers buffers(width, height);
  std::uniform_real_distribution<float> grain(0.1f, 0.4f);
  for (std::size_t pixel = 0; pixel < buffers.pixels(); pixel++) {
    const int x = pixel % width, y = pixel / width, luck = random() % 1000;
    const Panel &panel = panels[y / panel_height * across + x / panel_width];
    std::fill_n(&buffers.color[3 * pixel], 3, luck == 0 ? NAN : luck == 1 ? 50 : grain(random));
    std::fill_n(&buffers.albedo[3 * pixel], 3, 0.5f);
    buffers.depth[pixel] = 4 + 0.001f * (x + y);
    buffers.normal[3 * pixel] = panel.kind == curved ? 0.002f * (x % panel_width) : 0;
    buffers.normal[3 * pixel + 2] = 1;
    buffers.object[pixel] = panel.kind == slats && x % 2 ? panel.other_object : panel.object;
    buffers.variance[pixel] = panel.kind == exact ? 0 : luck == 1 ? 2500 : 0.0075f;
  }
  return buffers;
}
