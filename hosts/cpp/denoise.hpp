// The library for C++20, with spans and exceptions in place of the C types in denoise.h.
#pragma once

#include <cstdint>
#include <memory>
#include <new>
#include <span>
#include <stdexcept>
#include <string>
#include <vector>

#include "denoise.h"

namespace denoise {

// The renderer's buffers, row by row with no gaps. denoise_Frame says what each one holds.
struct Frame {
  int width = 0;
  int height = 0;
  std::span<const float> color;  // 3 for each pixel
  std::span<const float> albedo;  // 3 for each pixel
  std::span<const float> depth;
  std::span<const float> normal;  // 3 for each pixel
  std::span<const std::uint32_t> object;
  std::span<const float> variance;
};

// These have the fields that denoise.h describes. Its own types have hidden visibility, so a caller's
// struct couldn't hold them without a warning.
struct Settings {
  std::int64_t passes, tile_size;
  double target_noise, dark_level, ceiling;
};

struct Tile {
  std::int64_t x, y, width, height;
  double noise;
  std::int64_t invalid_pixels;
};

struct LayeredTile {
  Tile tile;
  std::int64_t layer;  // The noisiest there
};

// The functions are hidden as the library's are, so that each plug-in calls its own copy of it.
#pragma GCC visibility push(hidden)

inline Settings default_settings() {
  const auto [passes, tile_size, target_noise, dark_level, ceiling] = denoise_default_settings();
  return {passes, tile_size, target_noise, dark_level, ceiling};
}

namespace detail {

inline denoise_Settings settings_of(const Settings &settings) {
  return {
      .passes = settings.passes,
      .tile_size = settings.tile_size,
      .target_noise = settings.target_noise,
      .dark_level = settings.dark_level,
      .ceiling = settings.ceiling,
  };
}

inline Tile tile_of(const denoise_Tile &tile) {
  return {tile.x, tile.y, tile.width, tile.height, tile.noise, tile.invalid_pixels};
}

inline const char *name_of(denoise_Buffer buffer) {
  switch (buffer) {
    case denoise_Buffer_color: return "color";
    case denoise_Buffer_albedo: return "albedo";
    case denoise_Buffer_depth: return "depth";
    case denoise_Buffer_normal: return "normal";
    case denoise_Buffer_object: return "object";
    case denoise_Buffer_variance: return "variance";
    case denoise_Buffer_output: return "output";
  }
  return "unknown";
}

inline std::string wrong_size(denoise_Buffer buffer) {
  return std::string(name_of(buffer)) + " buffer doesn't match the width and height";
}

inline std::string of_layer(std::int64_t layer) { return "layer " + std::to_string(layer) + "'s "; }

inline std::string message_of(const denoise_Misfit &misfit) {
  switch (misfit.kind) {
    case denoise_Misfit_no_layers: return "there are no layers";
    case denoise_Misfit_other_size: return of_layer(misfit.other_size) + "width and height don't match layer 0's";
    case denoise_Misfit_wrong_buffer: return of_layer(misfit.wrong_buffer.layer) + wrong_size(misfit.wrong_buffer.buffer);
    case denoise_Misfit_wrong_output: return "the " + wrong_size(denoise_Buffer_output);
    case denoise_Misfit_wrong_cleaned: return "the cleaned layers' buffer doesn't match the layers";
  }
  return "unknown";
}

inline denoise_Frame buffers_of(const Frame &frame) {
  return {
      .width = frame.width,
      .height = frame.height,
      .color = {frame.color.data(), frame.color.size()},
      .albedo = {frame.albedo.data(), frame.albedo.size()},
      .depth = {frame.depth.data(), frame.depth.size()},
      .normal = {frame.normal.data(), frame.normal.size()},
      .object = {frame.object.data(), frame.object.size()},
      .variance = {frame.variance.data(), frame.variance.size()},
  };
}

// A heap owns all that a call allocates, and this frees it however the caller ends.
inline auto owner_of(denoise_Heap &heap) {
  const auto release = [](denoise_Heap *used) { denoise_free_heap(used); };
  return std::unique_ptr<denoise_Heap, decltype(release)>(&heap, release);
}

inline void throw_if_stopped(denoise_TryStatus status) {
  if (status == denoise_OUT_OF_MEMORY) throw std::bad_alloc();
  if (status != denoise_RETURNED) throw std::runtime_error(denoise_stopped());
}

}  // namespace detail

// Writes the cleaned picture to `output`, which is laid out like the frame's color, and returns the
// tiles that need more samples, noisiest first. Several threads may call this at once.
//
// Throws std::invalid_argument if a buffer has the wrong size, and std::bad_alloc if memory runs
// out. Throws std::runtime_error if the library stops the call, as it does when a number is out of
// range or `output` overlaps the frame.
inline std::vector<Tile> clean(const Frame &frame, std::span<float> output,
                               const Settings &settings = default_settings()) {
  const denoise_Frame buffers = detail::buffers_of(frame);
  const denoise_Settings chosen = detail::settings_of(settings);
  denoise_Heap heap{};
  const auto owner = detail::owner_of(heap);
  denoise_TileListOrWrongSize result;
  detail::throw_if_stopped(denoise_try_clean(&heap, &buffers, {output.data(), output.size()}, &chosen, &result));
  if (result.kind == denoise_TileListOrWrongSize_failed) {
    throw std::invalid_argument("the " + detail::wrong_size(result.failed.buffer));
  }

  std::vector<Tile> tiles;
  tiles.reserve(result.ok.size);
  for (const denoise_Tile &tile : std::span(result.ok.data, result.ok.size)) tiles.push_back(detail::tile_of(tile));
  return tiles;
}

// Cleans each layer by its own guides, writes their sum to `output`, and returns the tiles that need
// more samples, noisiest first. Unless `cleaned` is empty, it gets the cleaned layers, one after
// another, and so is the size of `output` times the number of layers.
//
// It throws as `clean` does, and std::invalid_argument if there are no layers or their sizes differ.
// Layers may share buffers, but neither output can overlap a layer or the other output.
inline std::vector<LayeredTile> clean_layers(std::span<const Frame> layers, std::span<float> output,
                                             const Settings &settings = default_settings(),
                                             std::span<float> cleaned = {}) {
  std::vector<denoise_Frame> frames;
  for (const Frame &layer : layers) {
    // The library would stop the call for this too, but wouldn't say which layer it was.
    if (layer.width < 0 || layer.height < 0) {
      throw std::runtime_error(detail::of_layer(frames.size()) + "width or height is negative");
    }
    frames.push_back(detail::buffers_of(layer));
  }

  const denoise_Settings chosen = detail::settings_of(settings);
  denoise_Heap heap{};
  const auto owner = detail::owner_of(heap);
  denoise_LayeredTileListOrMisfit result;
  detail::throw_if_stopped(denoise_try_clean_layers(&heap, {frames.data(), frames.size()}, {output.data(), output.size()},
                                                    {cleaned.data(), cleaned.size()}, &chosen, &result));
  if (result.kind == denoise_LayeredTileListOrMisfit_failed) throw std::invalid_argument(detail::message_of(result.failed));

  std::vector<LayeredTile> tiles;
  tiles.reserve(result.ok.size);
  for (const auto &[tile, layer] : std::span(result.ok.data, result.ok.size)) tiles.push_back({detail::tile_of(tile), layer});
  return tiles;
}

#pragma GCC visibility pop

}  // namespace denoise
