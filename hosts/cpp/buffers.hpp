// Owns the buffers that a denoise::Frame points to.
#pragma once

#include <vector>

#include "denoise.hpp"

struct Buffers {
  int width, height;
  std::vector<float> color, albedo, depth, normal;
  std::vector<std::uint32_t> object;
  std::vector<float> variance;

  Buffers(int width, int height)
      : width(width), height(height), color(3 * pixels()), albedo(3 * pixels()), depth(pixels()),
        normal(3 * pixels()), object(pixels()), variance(pixels()) {}

  std::size_t pixels() const { return std::size_t(width) * height; }
  denoise::Frame frame() const { return {width, height, color, albedo, depth, normal, object, variance}; }
};
