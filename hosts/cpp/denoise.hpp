// The library for C++20, with spans and exceptions in place of the C types in denoise.h.
#pragma once

#include <cstdint>
#include <memory>
#include <new>
#include <span>
#include <stdexcept>
#include <string>
#include <vector>

#include "denoise.h"

namespace denoise {

// The renderer's buffers, row by row with no gaps. denoise_Frame says what each one holds.
struct Frame {
  int width = 0;
  int height = 0;
  std::span<const float> color;  // 3 for each pixel
  std::span<const float> albedo;  // 3 for each pixel
  std::span<const float> depth;
  std::span<const float> normal;  // 3 for each pixel
  std::span<const std::uint32_t> object;
  std::span<const float> variance;
};

using Settings = denoise_Settings;
using Tile = denoise_Tile;

inline Settings default_settings() { return denoise_default_settings(); }

namespace detail {

inline const char *name_of(denoise_Buffer buffer) {
  switch (buffer) {
    case denoise_Buffer_color: return "color";
    case denoise_Buffer_albedo: return "albedo";
    case denoise_Buffer_depth: return "depth";
    case denoise_Buffer_normal: return "normal";
    case denoise_Buffer_object: return "object";
    case denoise_Buffer_variance: return "variance";
    case denoise_Buffer_output: return "output";
  }
  return "unknown";
}

}  // namespace detail

// Writes the cleaned picture to `output`, which is laid out like the frame's color, and returns the
// tiles that need more samples, noisiest first. Several threads may call this at once.
//
// Throws std::invalid_argument if a buffer has the wrong size, and std::bad_alloc if memory runs
// out. Throws std::runtime_error if the library stops the call, as it does when a number is out of
// range or `output` overlaps the frame.
inline std::vector<Tile> clean(const Frame &frame, std::span<float> output,
                               const Settings &settings = default_settings()) {
  const denoise_Frame buffers{
      .width = frame.width,
      .height = frame.height,
      .color = {frame.color.data(), frame.color.size()},
      .albedo = {frame.albedo.data(), frame.albedo.size()},
      .depth = {frame.depth.data(), frame.depth.size()},
      .normal = {frame.normal.data(), frame.normal.size()},
      .object = {frame.object.data(), frame.object.size()},
      .variance = {frame.variance.data(), frame.variance.size()},
  };

  // The heap owns all that the call allocates, and is freed however this function ends.
  denoise_Heap heap{};
  const auto release = [](denoise_Heap *used) { denoise_free_heap(used); };
  const std::unique_ptr<denoise_Heap, decltype(release)> owner(&heap, release);

  denoise_TileListOrWrongSize result;
  const denoise_TryStatus status =
      denoise_try_clean(&heap, &buffers, {output.data(), output.size()}, &settings, &result);
  if (status == denoise_OUT_OF_MEMORY) throw std::bad_alloc();
  if (status != denoise_RETURNED) throw std::runtime_error(denoise_stopped());
  if (result.kind == denoise_TileListOrWrongSize_failed) {
    throw std::invalid_argument(std::string("the ") + detail::name_of(result.failed.buffer) +
                                " buffer doesn't match the width and height");
  }

  return {result.ok.data, result.ok.data + result.ok.size};
}

}  // namespace denoise
