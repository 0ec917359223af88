import random
import ../tests/answers { bits, blank, plain_answer }
import ../tests/scenes { Scene, any_pixel, frames_of }

test "strips that go down together clean each layer as if it were alone" (seed: u32) {
  var rng = random.new(seed)
  (width, height) = (1 + rng.below(24), 1 + rng.below(10))
  scenes =
    List.filled_by(1 + rng.below(3), _ => Scene(width, height, (_, _) => any_pixel(edit rng)))
  settings = Settings { passes: rng.below(3), tile_size: 1 + rng.below(8) }
  division = Division { strips: 1 + rng.below(5), batch_rows: 1 + rng.below(4) }

  size = 3 * width * height
  var output = blank(size), cleaned = blank(scenes.size * size)
  _ = clean_strips(frames_of(scenes), edit output, edit cleaned, settings, division)
  for layer, scene in scenes {
    expect bits(cleaned.chunk(layer, size)) == bits(plain_answer(scene, settings).picture)
  }
}
