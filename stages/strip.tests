import random
import ../plain/pipeline as plain
import ../scenes { Scene, any_pixel }

fn bits(values: [F32]) -> List<u32> { values.map(value => value.bits()) }

test "strips that go down together clean each layer as if it were alone" (seed: u32) {
  var rng = random.new(seed)
  (width, height) = (1 + rng.below(24), 1 + rng.below(10))
  scenes =
    List.filled_by(1 + rng.below(3), _ => Scene(width, height, (_, _) => any_pixel(edit rng)))
  settings = Settings { passes: rng.below(3), tile_size: 1 + rng.below(8) }
  division = Division { strips: 1 + rng.below(5), batch_rows: 1 + rng.below(4) }

  size = 3 * width * height
  var output = List.filled(size, F32(-7)), cleaned = List.filled(scenes.size * size, F32(-7))
  _ = clean_strips(
    scenes.map(scene => scene.frame()),
    edit output,
    edit cleaned,
    settings,
    division,
  )
  for layer, scene in scenes {
    _ = plain.clean(scene.frame(), edit output, settings)
    expect bits(cleaned.chunk(layer, size)) == bits(output)
  }
}
