// The method, written plainly: each stage goes over the whole picture before the next begins. The
// library runs stages/ instead, which has to give the same answers to the last bit. So change this
// first, and then model/, which stages/ is proved against.

import ../denoise { Settings }
import ../frame { Frame, WrongSize }
import ../layers { Misfit, misfit }
import ../tiles { LayeredTile, Tile }
import ./fireflies
import ./guides { Guides }
import ./lighting { Lighting, separate }
import ./noise { Cleaned, layered_tiles }
import ./picture
import ./wavelet

pub fn clean(frame: Frame, edit output: [F32], settings: Settings) -> List<Tile> fails WrongSize {
  claim succeeds == (frame.is_whole() and old output.size == frame.color.size)
  claim if fails { identical(output, old output) }

  // A pixel with zero variance keeps its color.
  claim if succeeds {
    every i, channel in frame.color {
      if frame.variance[i / 3] == 0.0 { identical(output[i], channel) }
    }
  }

  claim if succeeds {
    every i in 1..result.size { result[i - 1].noise >= result[i].noise }
  }

  if frame.misfit(output.size) is some(buffer) { fail WrongSize { buffer } }

  found = clean_frame(frame, edit output, settings)
  tiles.worst_first(found.tiles(settings.tile_size, settings.dark_level), settings.target_noise)
}

fn clean_frame(frame: Frame, edit output: [F32], settings: Settings) -> Cleaned {
  proved require frame.is_whole(), output.size == frame.color.size

  guides = Guides(frame)
  var lighting = separate(frame, settings.ceiling), spare = Lighting(guides.size())
  kept = fireflies.tame(edit lighting, edit spare, guides)
  wavelet.smooth(edit lighting, edit spare, guides, settings.passes)
  picture.write(frame, guides, lighting, edit output)
  Cleaned { frame, ceiling: settings.ceiling, guides, lighting, kept }
}

pub fn clean_layers(
  layers: [Frame],
  edit output: [F32],
  edit cleaned: [F32],
  settings: Settings,
) -> List<LayeredTile> fails Misfit {
  if misfit(layers, output.size, cleaned.size) is some(problem) { fail problem }

  objects = layers.map(layer => objects_of(layer, layers[0]))
  var colors = List.filled(output.size, F32(0)), found = List<Cleaned>()
  for number, layer in layers {
    found.push(clean_frame(Frame { ..layer, object: objects[number] }, edit colors, settings))
    if not cleaned.is_empty() { cleaned.chunk(number, colors.size).copy_from(colors) }

    // The first is copied, since adding it to zero would change a negative zero or a NaN.
    for i, value in colors {
      output[i] = if number == 0 { value } else { output[i] + value }
    }
  }

  layered_tiles(found, settings.tile_size, settings.dark_level)
    .filter(each => each.tile.noise > settings.target_noise or each.tile.invalid_pixels > 0)
    .sorted_by(each => -each.tile.noise)
}

// Gives a number to each pair of object numbers that a pixel has in these two layers.
fn objects_of(layer: Frame, first: Frame) -> List<u32> {
  var numbers = Map<(u32, u32), u32>(), objects = List<u32>()
  for pixel, own in layer.object {
    next = u32(numbers.size)
    objects.push(numbers.get_or_insert((first.object[pixel], own), next))
  }

  objects
}
