// Tests what only the built library shows, through the header that a renderer would use.
#include <algorithm>
#include <bit>
#include <chrono>
#include <cmath>
#include <cstdio>
#include <cstdlib>
#include <cstring>
#include <numeric>
#include <random>
#include <thread>

#include "furniture.hpp"
#include "patchwork.hpp"

#define EXPECT(condition)                                               \
  do {                                                                  \
    if (!(condition)) {                                                 \
      std::printf("%s:%d: failed: %s\n", __FILE__, __LINE__, #condition); \
      std::exit(1);                                                     \
    }                                                                   \
  } while (false)

namespace {

// A gray wall that faces the camera. Its true color is 0.25, and its variance is honest.
Buffers grainy_wall(int width, int height) {
  Buffers wall(width, height);
  std::minstd_rand random(1);
  std::uniform_real_distribution<float> grain(-0.15f, 0.15f);
  for (std::size_t pixel = 0; pixel < wall.pixels(); pixel++) {
    std::fill_n(&wall.color[3 * pixel], 3, 0.25f + grain(random));
    std::fill_n(&wall.albedo[3 * pixel], 3, 0.5f);
    wall.depth[pixel] = 4;
    wall.normal[3 * pixel + 2] = 1;
    wall.variance[pixel] = 0.15f * 0.15f / 3;
  }
  return wall;
}

std::vector<float> cleaned(const Buffers &buffers) {
  std::vector<float> output(buffers.color.size());
  denoise::clean(buffers.frame(), output);
  return output;
}

bool same_bits(std::span<const float> a, std::span<const float> b) {
  return a.size() == b.size() && std::memcmp(a.data(), b.data(), a.size_bytes()) == 0;
}

// Returns the message of the exception that `call` throws, or nothing if it returns.
template <class Exception>
std::string thrown(auto call) {
  try {
    call();
  } catch (const Exception &exception) {
    return exception.what();
  }
  return "";
}

void zero_variance_keeps_every_bit() {
  // A negative zero, a subnormal, an infinity, and quiet and signaling NaNs with payloads.
  const std::uint32_t odd[] = {0x80000000, 0x00000001, 0x7f800000, 0xffc12345, 0x7f812345, 0x3eaaaaab};
  Buffers wall = grainy_wall(40, 9);
  const std::size_t first = 100, count = std::size(odd);
  for (std::size_t i = 0; i < count; i++) {
    std::fill_n(&wall.color[3 * (first + i)], 3, std::bit_cast<float>(odd[i]));
    wall.variance[first + i] = i % 2 ? 0.0f : -0.0f;
  }

  const std::vector<float> output = cleaned(wall);
  EXPECT(same_bits({&output[3 * first], 3 * count}, {&wall.color[3 * first], 3 * count}));

  // So does a layer, whether it's the whole picture or one of several.
  const std::vector<denoise::Frame> layers(2, wall.frame());
  std::vector<float> picture(output.size()), both(2 * output.size());
  denoise::clean_layers(std::span(layers).first(1), picture);
  EXPECT(same_bits(picture, output));
  denoise::clean_layers(layers, picture, denoise::default_settings(), both);
  EXPECT(same_bits(std::span(both).first(output.size()), output) && same_bits(std::span(both).last(output.size()), output));
}

void mistakes_throw_and_write_nothing() {
  Buffers wall = grainy_wall(8, 8);
  const std::vector<float> blank(wall.color.size(), -7), color = wall.color;
  std::vector<float> output = blank;

  denoise::Frame short_depth = wall.frame(), negative = wall.frame();
  short_depth.depth = short_depth.depth.first(63);
  negative.width = negative.height = -8;
  EXPECT(thrown<std::invalid_argument>([&] { denoise::clean(short_depth, output); }) ==
         "the depth buffer doesn't match the width and height");
  EXPECT(thrown<std::runtime_error>([&] { denoise::clean(negative, output); }) != "");
  EXPECT(thrown<std::runtime_error>([&] { denoise::clean(wall.frame(), wall.color); }) != "");
  EXPECT(output == blank && wall.color == color);

  denoise::clean(wall.frame(), output);
  EXPECT(output != blank);
}

void mistakes_in_layers_throw_and_write_nothing() {
  Buffers first = grainy_wall(64, 64), second = first;
  const Buffers tall = grainy_wall(32, 128);
  const std::vector<float> color = first.color, blank(3 * color.size(), -7);
  std::vector<float> outputs = blank;
  const std::span<float> picture = std::span(outputs).first(color.size()), both = std::span(outputs).last(2 * color.size());
  const auto call = [](std::vector<denoise::Frame> layers, std::span<float> output, std::span<float> cleaned) {
    return [=] { denoise::clean_layers(layers, output, denoise::default_settings(), cleaned); };
  };

  const denoise::Frame a = first.frame(), b = second.frame();
  denoise::Frame short_variance = b, negative = b, overlapping = b;
  short_variance.variance = b.variance.subspan(1);
  negative.height = -64;
  overlapping.depth = both.last(b.depth.size());

  using Invalid = std::invalid_argument;
  EXPECT(thrown<Invalid>(call({}, picture, both)) == "there are no layers");
  EXPECT(thrown<Invalid>(call({a, tall.frame()}, picture, both)) == "layer 1's width and height don't match layer 0's");
  EXPECT(thrown<Invalid>(call({a, b, short_variance}, picture, {})) ==
         "layer 2's variance buffer doesn't match the width and height");
  EXPECT(thrown<Invalid>(call({a, b}, picture.subspan(1), both)) == "the output buffer doesn't match the width and height");
  EXPECT(thrown<Invalid>(call({a, b}, picture, both.subspan(1))) == "the cleaned layers' buffer doesn't match the layers");
  EXPECT(thrown<std::runtime_error>(call({a, negative}, picture, both)) == "layer 1's width or height is negative");
  EXPECT(thrown<std::runtime_error>(call({a, b}, second.color, both)) != "");
  EXPECT(thrown<std::runtime_error>(call({a, overlapping}, picture, both)) != "");
  EXPECT(thrown<std::runtime_error>(call({a, b}, picture, {&picture.back(), both.size()})) != "");
  EXPECT(outputs == blank && first.color == color && second.color == color);

  call({a, a}, picture, both)();
  EXPECT(std::ranges::count(outputs, -7) == 0);
}

void an_empty_frame_is_accepted() {
  EXPECT(denoise::clean({}, {}).empty());
  EXPECT(denoise::clean_layers(std::vector<denoise::Frame>(2), {}).empty());
}

void a_layered_tile_names_its_noisiest_layer() {
  Buffers quiet = grainy_wall(40, 8), noisy = quiet;
  std::ranges::fill(noisy.variance, 1);
  denoise::Settings settings = denoise::default_settings();
  settings.passes = 0;

  const denoise::Frame layers[] = {quiet.frame(), quiet.frame(), noisy.frame()};
  std::vector<float> picture(quiet.color.size());
  const std::vector<denoise::LayeredTile> tiles = denoise::clean_layers(layers, picture, settings);
  EXPECT(tiles.size() == 2 && tiles[0].tile.width + tiles[1].tile.width == 40);
  EXPECT(tiles[0].layer == 2 && tiles[1].layer == 2 && tiles[0].tile.noise >= tiles[1].tile.noise);
}

void settings_out_of_range_throw_and_write_nothing() {
  const Buffers wall = grainy_wall(8, 8);
  const std::vector<float> blank(wall.color.size(), -7);
  std::vector<float> output = blank, both(2 * blank.size(), -7);
  std::vector<denoise::Settings> bad(11, denoise::default_settings());
  bad[0].passes = -1;
  bad[1].passes = 17;
  bad[2].tile_size = 0;
  bad[3].target_noise = NAN;
  bad[4].dark_level = 0;
  bad[5].dark_level = NAN;
  bad[6].ceiling = 0;
  bad[7].ceiling = -0.0;
  bad[8].ceiling = -1;
  bad[9].ceiling = -INFINITY;
  bad[10].ceiling = NAN;
  for (const denoise::Settings &settings : bad) {
    EXPECT(thrown<std::runtime_error>([&] { denoise::clean(wall.frame(), output, settings); }) != "");
    EXPECT(thrown<std::runtime_error>([&] { denoise::clean_layers(std::vector(2, wall.frame()), output, settings); }) != "");
    EXPECT(thrown<std::runtime_error>([&] { denoise::clean_layers(std::vector(2, wall.frame()), output, settings, both); }) != "");
    EXPECT(output == blank && std::ranges::count(both, -7) == std::ssize(both));
  }
}

void any_ceiling_above_zero_dims_the_picture_and_not_the_buffers() {
  const Buffers before = grainy_wall(40, 8);
  Buffers wall = before;
  std::vector<float> output(wall.color.size());
  denoise::Settings settings = denoise::default_settings();
  EXPECT(settings.ceiling == INFINITY);
  for (const double ceiling : {0.05, 5e-324}) {
    settings.ceiling = ceiling;
    denoise::clean(wall.frame(), output, settings);
    EXPECT(std::ranges::all_of(output, [&](float value) { return std::abs(value - ceiling) < 1e-6; }));
    EXPECT(same_bits(wall.color, before.color) && same_bits(wall.variance, before.variance));
  }

  settings.ceiling = 1e300;
  denoise::clean(wall.frame(), output, settings);
  EXPECT(same_bits(output, cleaned(wall)));
}

// A white wall on which each pixel is the mean of a few calls of `sample(x, y)`, made row by row.
Buffers sampled_wall(int width, int height, int count, double least_variance, auto sample) {
  Buffers wall(width, height);
  std::ranges::fill(wall.albedo, 1);
  std::vector<double> samples(count);
  for (std::size_t pixel = 0; pixel < wall.pixels(); pixel++) {
    for (double &value : samples) value = sample(pixel % width, pixel / width);
    const double mean = std::accumulate(samples.begin(), samples.end(), 0.0) / count;
    double squares = 0;
    for (const double value : samples) squares += std::pow(value - mean, 2);

    std::fill_n(&wall.color[3 * pixel], 3, mean);
    wall.depth[pixel] = 4;
    wall.normal[3 * pixel + 2] = 1;
    wall.variance[pixel] = std::ranges::min(samples) == std::ranges::max(samples) ? least_variance : squares / (count - 1) / count;
  }
  return wall;
}

// How far part of a gray picture is from `truth(x, y)`, in the terms of a tile's noise.
double real_error(std::span<const float> picture, int picture_width, int left, int top, int width, int height, auto truth) {
  double total = 0;
  for (int y = top; y < top + height; y++) {
    for (int x = left; x < left + width; x++) {
      total += std::pow((picture[3 * (y * picture_width + x)] - truth(x, y)) / (truth(x, y) + 0.01), 2);
    }
  }
  return std::sqrt(total / (width * height));
}

void a_slanted_edge_of_light_is_no_worse_for_cleaning() {
  const auto edge = [](double y) { return 10 + 0.15 * y; };
  const auto truth = [&](int x, int y) {
    double shaded = 0;
    for (int i = 0; i < 32; i++) shaded += std::clamp(edge(y + (i + 0.5) / 32) - x, 0.0, 1.0) / 32;
    return 0.05 * shaded + 5 * (1 - shaded);
  };

  for (unsigned seed = 1; seed <= 20; seed++) {
    std::mt19937 random(seed);
    std::uniform_real_distribution<double> within, grain(0.7, 1.3);
    const Buffers wall = sampled_wall(64, 256, 8, 1e-8, [&](int x, int y) {
      const double across = x + within(random), down = y + within(random);
      return (across < edge(down) ? 0.05 : 5) * grain(random);
    });
    EXPECT(real_error(cleaned(wall), 64, 0, 0, 64, 256, truth) <= real_error(wall.color, 64, 0, 0, 64, 256, truth));
  }
}

// Expects each tile that's over 10% wrong to be listed, with at least half that noise.
void expect_wrong_tiles_listed(const Buffers &wall, double truth) {
  std::vector<float> picture(wall.color.size());
  const std::vector<denoise::Tile> tiles = denoise::clean(wall.frame(), picture);
  for (int y = 0; y < wall.height; y += 32) {
    for (int x = 0; x < wall.width; x += 32) {
      const double real = real_error(picture, wall.width, x, y, 32, 32, [&](int, int) { return truth; });
      const auto tile = std::ranges::find_if(tiles, [&](const denoise::Tile &tile) { return tile.x == x && tile.y == y; });
      if (real > 0.1) EXPECT(tile != tiles.end() && tile->noise >= real / 2);
    }
  }
}

void a_speckled_wall_is_not_called_finished() {
  const auto wall_of = [](int samples) {
    std::mt19937 random(1);
    return sampled_wall(64, 64, samples, 1e-8, [&](int, int) { return random() % 5 == 0; });
  };

  expect_wrong_tiles_listed(wall_of(2), 0.2);
  std::vector<float> picture = cleaned(wall_of(2));
  EXPECT(std::accumulate(picture.begin(), picture.end(), 0.0) / picture.size() >= 0.17);
  EXPECT(denoise::clean(wall_of(64).frame(), picture).empty());
}

void no_wall_that_few_samples_leave_wrong_is_called_finished() {
  std::mt19937 random(1);
  for (const double least_variance : {0.0, 1e-8}) {
    for (int samples = 2; samples <= 8; samples++) {
      for (unsigned tenths = 1; tenths <= 9; tenths++) {
        for (const double truth : {0.02, 0.2, 20.0}) {
          const auto sample = [&](int, int) { return random() % 10 < tenths ? truth * 10 / tenths : 0; };
          expect_wrong_tiles_listed(sampled_wall(256, 128, samples, least_variance, sample), truth);
        }
      }
    }
  }
}

// The root mean square difference, after each value is squeezed into 0 to 1 as a screen would.
double difference(std::span<const float> a, std::span<const float> b) {
  double total = 0;
  for (std::size_t i = 0; i < a.size(); i++) total += std::pow(a[i] / (1 + a[i]) - b[i] / (1 + b[i]), 2);
  return std::sqrt(total / a.size());
}

void a_cleaned_preview_is_closer_to_a_long_render() {
  const int width = 128, height = 72;
  room::Renderer quick(width, height, 1), slow(width, height, 2);
  quick.sample(0, 0, width, height, 8);
  slow.sample(0, 0, width, height, 512);

  const double before = difference(quick.buffers.color, slow.buffers.color);
  const double after = difference(cleaned(quick.buffers), slow.buffers.color);
  std::printf("The room's error falls from %.4f to %.4f.\n", before, after);
  EXPECT(after < 0.61 * before);
}

// Only the bottom rows are rendered, which are mostly floor.
void a_polished_floor_is_closer_to_a_long_render_as_layers() {
  const int width = 192, height = 108, top = 84;
  const auto render = [&](room::Part part, int samples) {
    room::Renderer renderer(width, height, samples + part, {.furniture = {}, .gloss = 0.2f}, part);
    renderer.sample(0, top, width, height - top, samples);
    return renderer.buffers;
  };

  const Buffers slow = render(room::everything, 1024);
  const Buffers surfaces = render(room::surfaces, 8), reflections = render(room::reflections, 8);
  std::vector<float> picture(slow.color.size());
  denoise::clean_layers(std::vector{surfaces.frame(), reflections.frame()}, picture);

  const double as_frame = difference(cleaned(render(room::everything, 8)), slow.color);
  const double as_layers = difference(picture, slow.color);
  std::printf("A polished floor's error is %.4f as a frame, and %.4f as layers.\n", as_frame, as_layers);
  EXPECT(as_layers < as_frame);
}

void a_cleaned_preview_has_no_black_specks() {
  room::Renderer renderer(320, 180, 1, room::furnished());
  renderer.sample(0, 0, 320, 180, 4);
  const std::vector<float> picture = cleaned(renderer.buffers);
  for (std::size_t pixel = 0; pixel < renderer.buffers.pixels(); pixel++) {
    if (renderer.buffers.object[pixel] == room::tiles) EXPECT(picture[3 * pixel + 1] > 0);
  }
}

// Whether a pixel touches another object, a sliver of which its samples may have missed.
bool is_on_outline(const Buffers &buffers, int pixel) {
  for (int i = 0; i < 9; i++) {
    if (buffers.object[pixel + (i / 3 - 1) * buffers.width + i % 3 - 1] != buffers.object[pixel]) return true;
  }
  return false;
}

// The library never mends a pixel that's called exact, so more samples mustn't be able to either.
void what_the_renderer_calls_exact_is_exact() {
  const int width = 128, height = 72;
  for (const room::Layout &layout : {room::Layout{}, room::furnished()}) {
    room::Renderer slow(width, height, 1, layout);
    slow.sample(0, 0, width, height, 64);
    for (const int samples : {2, 4, 8}) {
      room::Renderer quick(width, height, samples, layout);
      quick.sample(0, 0, width, height, samples);

      int exact_pixels = 0;
      for (int y = 1; y < height - 1; y++) {
        for (int x = 1; x < width - 1; x++) {
          const int pixel = y * width + x;
          if (quick.buffers.variance[pixel] != 0 || is_on_outline(quick.buffers, pixel)) continue;
          exact_pixels++;
          EXPECT(difference({&quick.buffers.color[3 * pixel], 3}, {&slow.buffers.color[3 * pixel], 3}) < 0.02);
        }
      }
      EXPECT(exact_pixels > 0);  // The sky
    }
  }
}

void an_object_ignores_the_rest_of_the_room() {
  room::Renderer renderer(160, 90, 1);
  renderer.sample(0, 0, 160, 90, 4);
  const std::vector<float> before = cleaned(renderer.buffers);

  for (const float other : {0.0f, 1e9f, NAN}) {
    Buffers changed = renderer.buffers;
    for (std::size_t pixel = 0; pixel < changed.pixels(); pixel++) {
      if (changed.object[pixel] == room::plaster) continue;
      std::fill_n(&changed.color[3 * pixel], 3, other);
      changed.depth[pixel] = changed.variance[pixel] = changed.normal[3 * pixel] = other;
    }

    const std::vector<float> after = cleaned(changed);
    for (std::size_t pixel = 0; pixel < changed.pixels(); pixel++) {
      if (changed.object[pixel] == room::plaster) EXPECT(same_bits({&before[3 * pixel], 3}, {&after[3 * pixel], 3}));
    }
  }
}

// Expects four callers at once, each with many threads, to get the floats that one thread does.
void expect_same_on_any_threads(auto call) {
  denoise_limit_threads(1);
  const std::vector<float> alone = call();
  denoise_limit_threads(64);

  std::vector<std::vector<float>> answers(4);
  std::vector<std::thread> callers;
  for (auto &answer : answers) callers.emplace_back([&] { answer = call(); });
  for (auto &caller : callers) caller.join();
  for (const auto &answer : answers) EXPECT(same_bits(answer, alone));
}

void threads_do_not_change_the_picture() {
  room::Renderer renderer(333, 187, 1);
  renderer.sample(0, 0, 333, 187, 2);
  expect_same_on_any_threads([&] { return cleaned(renderer.buffers); });
}

void threads_do_not_change_the_layers() {
  const std::uint32_t objects[] = {0, 1, 2};
  const Buffers first = patchwork(700, 187, objects), second = patchwork(700, 187, objects, 2);
  expect_same_on_any_threads([&] {
    std::vector<float> all(3 * first.color.size());
    denoise::clean_layers(std::vector{first.frame(), second.frame()}, std::span(all).first(first.color.size()),
                          denoise::default_settings(), std::span(all).subspan(first.color.size()));
    return all;
  });
}

void a_large_frame_is_cleaned(int width, int height) {
  const Buffers wall = grainy_wall(width, height);
  std::vector<float> output(wall.color.size());
  const auto start = std::chrono::steady_clock::now();
  const std::vector<denoise::Tile> tiles = denoise::clean(wall.frame(), output);
  const std::chrono::duration<double, std::milli> time = std::chrono::steady_clock::now() - start;
  std::printf("%d by %d took %.0f ms.\n", width, height, time.count());

  EXPECT(tiles.empty());
  EXPECT(std::ranges::all_of(output, [](float value) { return std::abs(value - 0.25f) < 0.025f; }));
}

// This doesn't rely on the plain version, which could share a mistake.
void a_black_object_stays_black_in_a_large_frame() {
  const std::uint32_t objects[] = {0, 1, 0x10000, 0x80000000, 0xffffffff};
  Buffers buffers = patchwork(4096, 2160, objects);
  for (std::size_t i = 0; i < buffers.color.size(); i++) {
    if (buffers.object[i / 3] == objects[0]) buffers.color[i] *= 0;  // An invalid pixel stays so.
  }

  const std::vector<float> output = cleaned(buffers);
  for (std::size_t i = 0; i < output.size(); i++) {
    if (buffers.variance[i / 3] == 0) {
      EXPECT(same_bits({&output[i], 1}, {&buffers.color[i], 1}));
    } else {
      EXPECT(buffers.object[i / 3] == objects[0] ? output[i] == 0 : std::isfinite(output[i]));
    }
  }
}

}  // namespace

int main() {
  zero_variance_keeps_every_bit();
  mistakes_throw_and_write_nothing();
  mistakes_in_layers_throw_and_write_nothing();
  an_empty_frame_is_accepted();
  a_layered_tile_names_its_noisiest_layer();
  settings_out_of_range_throw_and_write_nothing();
  any_ceiling_above_zero_dims_the_picture_and_not_the_buffers();
  a_slanted_edge_of_light_is_no_worse_for_cleaning();
  a_speckled_wall_is_not_called_finished();
  no_wall_that_few_samples_leave_wrong_is_called_finished();
  a_cleaned_preview_is_closer_to_a_long_render();
  a_polished_floor_is_closer_to_a_long_render_as_layers();
  what_the_renderer_calls_exact_is_exact();
  a_cleaned_preview_has_no_black_specks();
  an_object_ignores_the_rest_of_the_room();
  threads_do_not_change_the_picture();
  threads_do_not_change_the_layers();
  a_large_frame_is_cleaned(1920, 1080);
  a_large_frame_is_cleaned(3840, 2160);
  a_black_object_stays_black_in_a_large_frame();
  std::puts("The C++ tests passed.");
}
