// Fills the room with a few hundred objects, from tables down to thin rails, for timing.
#pragma once

#include "room.hpp"

namespace room {

inline Layout furnished() {
  Layout layout{.eye = {0.6f, 1.5f, 0.7f}, .turn = 0.42f, .furniture = {}};
  std::uint32_t piece = 100;
  const auto group = [&](Vec low, Vec high) { layout.furniture.push_back({low, high, {}, {}}); };
  const auto box = [&](Vec low, Vec size, Object stuff) {
    layout.furniture.back().boxes.push_back({low, low + size, stuff, piece++});
  };
  const auto sphere = [&](Vec center, float radius, Object stuff) {
    layout.furniture.back().spheres.push_back({center, radius, stuff, piece++});
  };
  const auto table = [&](Vec at, Vec size) {
    box(at + Vec{0, size.y - 0.04f, 0}, {size.x, 0.04f, size.z}, bench);
    for (const float x : {0.0f, size.x - 0.04f}) {
      for (const float z : {0.0f, size.z - 0.04f}) box(at + Vec{x, 0, z}, {0.04f, size.y - 0.04f, 0.04f}, column);
    }
  };

  // Shelves of books.
  for (int shelf = 0; shelf < 5; shelf++) {
    const Vec at{-2.6f, 0.6f + 0.38f * shelf, 6.7f};
    group(at, at + Vec{2.4f, 0.38f, 0.3f});
    box(at, {2.4f, 0.03f, 0.3f}, bench);
    for (int book = 0; book < 30; book++) {
      const float height = 0.18f + 0.02f * ((book * 7 + shelf * 3) % 6);
      box(at + Vec{0.08f * book, 0.03f, 0.02f * (book % 3)}, {0.06f, height, 0.2f}, book % 2 ? ball : bricks);
    }
  }

  // A railing.
  group({-3, 0, 3.6f}, {-1.2f, 0.95f, 3.64f});
  box({-3, 0.91f, 3.6f}, {1.8f, 0.04f, 0.04f}, bench);
  for (int rail = 0; rail < 18; rail++) box({-3 + 0.1f * rail, 0, 3.61f}, {0.012f, 0.91f, 0.012f}, column);

  // Tables with round things on them, and chairs with slatted backs.
  for (const Vec at : {Vec{-2.2f, 0, 4.7f}, Vec{-0.9f, 0, 2.9f}}) {
    group(at, at + Vec{1.1f, 1.1f, 0.7f});
    table(at, {1.1f, 0.75f, 0.7f});
    for (int i = 0; i < 4; i++) sphere(at + Vec{0.15f + 0.26f * i, 0.8f + 0.02f * i, 0.35f}, 0.05f + 0.02f * i, ball);
    for (const Vec side : {Vec{0.1f, 0, -0.45f}, Vec{0.6f, 0, -0.45f}, Vec{0.1f, 0, 0.75f}, Vec{0.6f, 0, 0.75f}}) {
      const Vec chair = at + side, back = chair + Vec{0, 0.45f, side.z < 0 ? 0 : 0.38f};
      group(chair, chair + Vec{0.4f, 0.9f, 0.4f});
      table(chair, {0.4f, 0.45f, 0.4f});
      box(back + Vec{0, 0.4f, 0}, {0.4f, 0.05f, 0.02f}, bench);
      for (int slat = 0; slat < 5; slat++) box(back + Vec{0.095f * slat, 0, 0}, {0.02f, 0.4f, 0.02f}, bench);
    }
  }

  return layout;
}

}  // namespace room
