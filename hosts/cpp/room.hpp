// A small path tracer that stands in for the firm's renderer. It draws a room that's lit by the sun
// and the sky through a window, and by a lamp that rays only find by chance, which makes fireflies.
#pragma once

#include <algorithm>
#include <cmath>
#include <numbers>
#include <random>
#include <vector>

#include "buffers.hpp"

namespace room {

struct Vec {
  float x = 0, y = 0, z = 0;

  Vec operator+(Vec b) const { return {x + b.x, y + b.y, z + b.z}; }
  Vec operator-(Vec b) const { return {x - b.x, y - b.y, z - b.z}; }
  Vec operator*(Vec b) const { return {x * b.x, y * b.y, z * b.z}; }
  Vec operator*(float s) const { return {x * s, y * s, z * s}; }
  float operator[](int axis) const { return axis == 0 ? x : axis == 1 ? y : z; }
  float dot(Vec b) const { return x * b.x + y * b.y + z * b.z; }
  Vec unit() const { return *this * (1 / std::sqrt(dot(*this))); }
  float luminance() const { return dot({0.2126f, 0.7152f, 0.0722f}); }
};

enum Object : std::uint32_t { sky, tiles, plaster, bricks, column, bench, ball, lamp };

// Each piece of furniture has a number of its own, and is made of the same stuff as its `object`.
struct Box { Vec low, high; Object object; std::uint32_t piece = 0; };
struct Sphere { Vec center; float radius; Object object; std::uint32_t piece = 0; };
struct Hit { float distance = INFINITY; Vec normal{}; Object object = sky; std::uint32_t piece = 0; };

// Pieces that a ray only has to be tried against if it passes through their bounds.
struct Group { Vec low, high; std::vector<Box> boxes; std::vector<Sphere> spheres; };

struct Layout {
  Vec eye{0.4f, 1.4f, 0};
  float turn = 0;  // To the left, in radians.
  std::vector<Group> furniture;
  float gloss = 0;  // The share of light that the floor reflects as a mirror does.
};

// What a renderer draws: a whole frame, or one of its two layers.
enum Part { everything, surfaces, reflections };

inline constexpr Box boxes[] = {
    {{-3.2f, -1, -1}, {4, 0, 8}, tiles},
    {{-3.2f, 0, 7}, {4, 4, 8}, bricks},
    {{-3.2f, 3, -1}, {4, 4, 8}, plaster},
    {{-3.2f, 2.7f, 4.6f}, {4, 3, 5}, plaster},  // a beam
    {{3, 0, -1}, {4, 4, 8}, plaster},
    {{-3.2f, 0, -2}, {4, 4, -1}, plaster},
    {{-3.2f, 0, -1}, {-3, 0.8f, 8}, plaster},  // These four surround the window.
    {{-3.2f, 2.5f, -1}, {-3, 4, 8}, plaster},
    {{-3.2f, 0, -1}, {-3, 4, 3}, plaster},
    {{-3.2f, 0, 6}, {-3, 4, 8}, plaster},
    {{-3.15f, 0.8f, 4.45f}, {-3.05f, 2.5f, 4.55f}, column},
    {{1.3f, 0, 4.6f}, {1.7f, 2.7f, 5}, column},
    {{-1.8f, 0, 6.2f}, {0.6f, 0.45f, 6.8f}, bench},
};
inline constexpr Sphere spheres[] = {{{0.2f, 0.45f, 4.6f}, 0.45f, ball}, {{2.3f, 2.2f, 6}, 0.07f, lamp}};
inline constexpr Vec sky_light{2.4f, 3, 4}, sun_light{2.4f, 2.1f, 1.6f}, lamp_light{90, 65, 35};

// Where a ray is inside a box. If it begins there, it has no face to enter by.
struct Crossing { float enter, leave; int face; };

inline Crossing cross(Vec low, Vec high, Vec from, Vec way, float limit) {
  Crossing crossing{0, limit, -1};
  for (int axis = 0; axis < 3; axis++) {
    const float a = (low[axis] - from[axis]) / way[axis], b = (high[axis] - from[axis]) / way[axis];
    if (std::min(a, b) > crossing.enter) crossing.enter = std::min(a, b), crossing.face = axis;
    crossing.leave = std::min(crossing.leave, std::max(a, b));
  }
  return crossing;
}

inline void find_nearer(std::span<const Box> boxes, std::span<const Sphere> spheres, Vec from, Vec way, Hit &hit) {
  for (const Box &box : boxes) {
    const auto [enter, leave, face] = cross(box.low, box.high, from, way, hit.distance);
    if (face < 0 || enter >= leave) continue;
    const Vec along{float(face == 0), float(face == 1), float(face == 2)};
    hit = {enter, along * (way[face] > 0 ? -1 : 1), box.object, box.piece};
  }
  for (const Sphere &sphere : spheres) {
    const Vec to = sphere.center - from;
    const float middle = to.dot(way), reach = middle * middle - to.dot(to) + sphere.radius * sphere.radius;
    if (reach < 0) continue;
    const float distance = middle - std::sqrt(reach);
    if (distance > 0 && distance < hit.distance) hit = {distance, (way * distance - to).unit(), sphere.object, sphere.piece};
  }
}

inline Vec albedo_of(Object object, Vec at) {
  const auto fraction = [](float value) { return value - std::floor(value); };
  switch (object) {
    case tiles: return (fraction(at.x) < 0.5f) == (fraction(at.z) < 0.5f) ? Vec{0.8f, 0.76f, 0.7f} : Vec{0.2f, 0.2f, 0.22f};
    case bricks: {
      const float row = at.y * 6, along = at.x * 2.5f + std::floor(row) / 2;
      return fraction(row) < 0.15f || fraction(along) < 0.06f ? Vec{0.7f, 0.68f, 0.62f} : Vec{0.55f, 0.22f, 0.14f};
    }
    case bench: return Vec{0.55f, 0.36f, 0.18f} * (0.8f + 0.2f * std::sin(90 * (at.y + at.z) + 3 * std::sin(4 * at.x)));
    case ball: return {0.15f, 0.4f, 0.6f};
    case plaster: case column: return {0.8f, 0.8f, 0.78f};
    case sky: case lamp: break;
  }
  return {1, 1, 1};
}

class Renderer {
 public:
  Buffers buffers;

  Renderer(int width, int height, unsigned seed, Layout layout = {}, Part part = everything)
      : buffers(width, height), layout(std::move(layout)), part(part), seed(seed), totals(buffers.pixels()) {}

  // Adds `count` samples to each pixel of a rectangle. A variance takes at least two. Several threads
  // may sample different pixels at once.
  void sample(int left, int top, int width, int height, int count) {
    for (int y = top; y < top + height; y++) {
      std::seed_seq seeds{int(seed), left, y, totals[std::size_t(y) * buffers.width + left].count};
      random.seed(seeds);
      for (int x = left; x < left + width; x++) sample_pixel(x, y, count);
    }
  }

 private:
  struct Total { Vec color, albedo; double luminance = 0, squares = 0; int count = 0; };

  Layout layout;
  Part part;
  unsigned seed;
  std::vector<Total> totals;
  static inline thread_local std::minstd_rand random;

  Hit trace(Vec from, Vec way) const {
    Hit hit;
    find_nearer(boxes, spheres, from, way, hit);
    for (const Group &group : layout.furniture) {
      const Crossing bounds = cross(group.low, group.high, from, way, hit.distance);
      if (bounds.enter < bounds.leave) find_nearer(group.boxes, group.spheres, from, way, hit);
    }
    return hit;
  }

  float uniform() { return std::uniform_real_distribution<float>()(random); }

  Vec any_way() {
    const float z = 2 * uniform() - 1, angle = 2 * std::numbers::pi_v<float> * uniform(), ring = std::sqrt(1 - z * z);
    return {ring * std::cos(angle), ring * std::sin(angle), z};
  }

  Vec way_through(float x, float y) const {
    const Vec way = Vec{(x - buffers.width / 2.0f) / buffers.height - 0.08f, 0.46f - y / buffers.height, 1.05f}.unit();
    const float cos = std::cos(layout.turn), sin = std::sin(layout.turn);
    return {way.x * cos - way.z * sin, way.y, way.x * sin + way.z * cos};
  }

  // Sends one ray toward the sun, and one toward a point of the window.
  Vec daylight(Vec at, Vec normal) {
    const auto facing = [&](Vec way) { return trace(at, way).object == sky ? std::max(0.0f, normal.dot(way)) : 0; };
    const Vec to_sun = (Vec{-1, 0.62f, -0.1f} + any_way() * 0.03f).unit();
    const Vec to_window = Vec{-3.2f, 0.8f + 1.7f * uniform(), 3 + 3 * uniform()} - at;
    const float solid_angle = 1.7f * 3 * std::abs(to_window.unit().x) / to_window.dot(to_window);
    return sun_light * facing(to_sun) + sky_light * (facing(to_window.unit()) * solid_angle / std::numbers::pi_v<float>);
  }

  Vec radiance(Vec from, Vec way, int bounces) {
    const Hit hit = trace(from, way);
    if (hit.object == lamp) return lamp_light;
    if (hit.object == sky) return bounces == 0 ? sky_light : Vec{};  // After a bounce, daylight() has counted it.
    const Vec at = from + way * hit.distance + hit.normal * 1e-3f;
    Vec light = daylight(at, hit.normal);
    if (bounces < 3) light = light + radiance(at, (hit.normal + any_way() * 0.999f).unit(), bounces + 1);
    return light * albedo_of(hit.object, at);
  }

  bool reflects(const Hit &hit) const { return part != surfaces && layout.gloss > 0 && hit.object == tiles; }

  static Vec mirrored(Vec way) { return {way.x, -way.y, way.z}; }
  Vec on_floor(Vec way, const Hit &floor) const { return layout.eye + way * floor.distance + floor.normal * 1e-3f; }

  struct Sample { Vec color, albedo; };

  Sample look(Vec way) {
    const Hit hit = trace(layout.eye, way);
    Sample own;
    if (part != reflections) own = {radiance(layout.eye, way, 0), albedo_of(hit.object, layout.eye + way * hit.distance)};
    if (!reflects(hit)) return own;

    // A layer can have the texture of what's reflected. A frame only has room for the floor's.
    const Vec from = on_floor(way, hit), up = mirrored(way);
    const Hit seen = trace(from, up);
    const Vec texture = part == reflections ? albedo_of(seen.object, from + up * seen.distance) : Vec{1, 1, 1};
    return {own.color + radiance(from, up, 0) * layout.gloss, own.albedo + texture * layout.gloss};
  }

  // A reflection's guides are those of the room that seems to lie under the floor.
  Hit guides(Vec way) const {
    const Hit hit = trace(layout.eye, way);
    if (part != reflections) return hit;
    if (!reflects(hit)) return {.distance = 0};

    const Hit seen = trace(on_floor(way, hit), mirrored(way));
    return {hit.distance + seen.distance, mirrored(seen.normal), seen.object, seen.piece};
  }

  void sample_pixel(int x, int y, int count) {
    const std::size_t pixel = std::size_t(y) * buffers.width + x;
    Total &total = totals[pixel];
    for (int i = 0; i < count; i++) {
      const auto [color, albedo] = look(way_through(x + uniform(), y + uniform()));
      total.color = total.color + color;
      total.albedo = total.albedo + albedo;
      total.luminance += color.luminance();
      total.squares += double(color.luminance()) * color.luminance();
    }
    const int n = total.count += count;

    // Color and albedo are averaged over the pixel. The other guides come from its center.
    const Hit center = guides(way_through(x + 0.5f, y + 0.5f));
    for (int i = 0; i < 3; i++) {
      buffers.color[3 * pixel + i] = total.color[i] / n;
      buffers.albedo[3 * pixel + i] = total.albedo[i] / n;
      buffers.normal[3 * pixel + i] = center.normal[i];
    }
    buffers.depth[pixel] = center.distance;
    buffers.object[pixel] = center.piece ? center.piece : center.object;

    // A lit surface's samples may agree by chance, as when they all miss the light. Only the sky and the
    // lamp can be exact, and a layer where it has no light.
    const double variance = (total.squares - total.luminance * total.luminance / n) / (n - 1) / n;
    const bool can_be_exact = center.object == sky || center.object == lamp;
    buffers.variance[pixel] = std::max(variance, can_be_exact ? 0.0 : 1e-8);
  }
};

}  // namespace room
