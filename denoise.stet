// Removes the grain from a rendered picture, guided by the renderer's other buffers.

import ./frame { Frame, WrongSize }
import ./layers { Misfit, fit, misfit }
import ./model/layers as model { Layered, added, tiles_of }
import ./model/noise { Job }
import ./model/picture
import ./plain/ceiling { Ceiling, no_ceiling }
import ./plain/pipeline as plain
import ./plain/wavelet
import ./stages/merging { list_tiles }
import ./stages/objects { number_objects, with_objects }
import ./stages/plan { Division, clean_strips }
import ./tiles { LayeredTile, Tile }

pub data Settings {
  // The number of smoothing passes. Five reach 62 pixels each way, and each one more doubles that.
  passes: wavelet.Passes = 5,
  // The side of a tile, in pixels.
  tile_size: tiles.TileSize = 32,
  // A tile is listed if it has more noise than this, or an invalid pixel.
  target_noise: tiles.Noise = 0.05,
  // A luminance that looks black. It's added to each pixel's brightness, so that noise which is too
  // dark to see doesn't ask for samples. The default suits a picture whose white is near 1.
  dark_level: tiles.DarkLevel = 0.01,
  // A valid pixel whose luminance is over this is dimmed to it, and that light is lost. One with
  // zero variance still keeps its own color. Infinity means that there's no ceiling.
  ceiling: Ceiling = no_ceiling,
}

// A C struct doesn't get its fields' defaults, so start from these.
export fn default_settings() -> Settings { Settings {} }

// Writes the cleaned picture to `output`, which is laid out like the frame's color and can't
// overlap any of its buffers. Returns the tiles that need more samples, noisiest first.
export fn clean(frame: Frame, edit output: [F32], settings: Settings) -> List<Tile>
    fails WrongSize {
  spec job = Job { frame, settings, layers: [frame] }

  claim succeeds == (frame.is_whole() and old output.size == frame.color.size)
  claim if fails { identical(output, old output) }

  // Every pixel gets the model's color.
  claim if succeeds { picture.is_cleaned(frame, settings, output) }

  // A pixel with zero variance keeps its color.
  claim if succeeds {
    every i, channel in frame.color {
      if frame.variance[i / 3] == 0.0 { identical(output[i], channel) }
    }
  } by {
    picture.exact_pixels_are_kept(frame, settings, output, i)
  }

  claim if succeeds {
    every i in 1..result.size { result[i - 1].noise >= result[i].noise }
  }

  // No tile is listed twice, and they're just those that need samples, by the model's measure.
  claim if succeeds {
    tiles.are_distinct(result) and job.are_all_needed(result) and job.has_all_needed(result)
  }

  // Whatever the target is, every invalid pixel is in a listed tile.
  claim if succeeds { job.has_every_invalid_pixel(result) } by {
    noise.invalid_pixels_are_listed(job, result)
  }

  clean_divided(frame, edit output, settings, Division(frame.width, settings))
}

// The division is a parameter so that tests can try small ones.
fn clean_divided(
  frame: Frame,
  edit output: [F32],
  settings: Settings,
  division: Division,
) -> List<Tile> fails WrongSize {
  spec job = Job { frame, settings, layers: [frame] }

  tested claim same as plain.clean
  claim succeeds == (frame.is_whole() and old output.size == frame.color.size)
  claim if fails {
    identical(output, old output)
  } else {
    picture.is_cleaned(frame, settings, output)
  }

  claim if succeeds { job.is_listing(result) }

  if frame.misfit(output.size) is some(buffer) { fail WrongSize { buffer } }
  if output.is_empty() { return [] }

  var no_layers = List<F32>()
  measured = clean_strips([frame], edit output, edit no_layers, settings, division)
  listed = tiles.worst_first(measured[0], settings.target_noise)
  proof model.one_layer_is_a_frame(frame, settings, output)
  proof noise.listing_is_right(job, measured[0], listed)
  listed
}

// Cleans each layer by its own guides, and writes their sum to `output`. Layer 0 is the surface
// that the camera sees first, and each other one is more light in the same pixels, such as a
// reflection. `cleaned` is either empty, or gets the cleaned layers, one after another. Layers may
// share buffers, but neither output can overlap anything. Returns the tiles that need more
// samples, noisiest first.
export fn clean_layers(
  layers: [Frame],
  edit output: [F32],
  edit cleaned: [F32],
  settings: Settings,
) -> List<LayeredTile> fails Misfit {
  spec call = Layered { layers: with_objects(layers, number_objects(layers)), settings }

  claim succeeds == fit(layers, old output.size, old cleaned.size)
  claim if fails {
    identical(output, old output) and identical(cleaned, old cleaned)
  }

  // Each layer gets the model's colors as a frame would, once each of its objects has one number.
  // The picture is the sum of those, whether or not they're asked for.
  claim if succeeds {
    model.are_numbered(call.layers, layers) and call.are_outputs(output, cleaned)
  }

  // The cleaned layers add up to exactly the picture.
  claim if succeeds {
    every i, value in output {
      if cleaned.size > 0 {
        identical(value, added(cleaned, output.size, layers.size, i))
      }
    }
  } by {
    model.layers_add_up(call, output, cleaned, i)
  }

  // In every layer, a pixel with zero variance keeps its color.
  claim if succeeds {
    every number, layer in layers {
      every i, channel in layer.color {
        if cleaned.size > 0 and layer.variance[i / 3] == 0.0 {
          identical(cleaned.get(number * output.size + i), some(channel))
        }
      }
    }
  } by {
    model.each_layer_is_a_frame(call, cleaned, number)
    picture.exact_pixels_are_kept(
      call.layers[number],
      settings,
      model.part_of(cleaned, output.size, number),
      i,
    )
  }

  // The tiles are listed as a frame's are, by the model's measure of all the layers together.
  claim if succeeds { call.merged().is_listing(tiles_of(result)) }
  claim if succeeds {
    every found in result { call.names_noisiest(found) }
  }

  // Whatever the target is, a pixel that's invalid in any layer is in a listed tile.
  claim if succeeds { call.merged().has_every_invalid_pixel(tiles_of(result)) } by {
    noise.invalid_pixels_are_listed(call.merged(), tiles_of(result))
  }

  width = layers.first()?.width else 0
  clean_layers_divided(layers, edit output, edit cleaned, settings, Division(width, settings))
}

fn clean_layers_divided(
  layers: [Frame],
  edit output: [F32],
  edit cleaned: [F32],
  settings: Settings,
  division: Division,
) -> List<LayeredTile> fails Misfit {
  spec call = Layered { layers: with_objects(layers, number_objects(layers)), settings }

  tested claim same as plain.clean_layers
  claim succeeds == fit(layers, old output.size, old cleaned.size)
  claim if fails {
    identical(output, old output) and identical(cleaned, old cleaned)
  } else {
    model.are_numbered(call.layers, layers) and call.are_outputs(output, cleaned)
  }

  claim if succeeds { call.merged().is_listing(tiles_of(result)) }
  claim if succeeds {
    every found in result { call.names_noisiest(found) }
  }

  if misfit(layers, output.size, cleaned.size) is some(problem) { fail problem }

  objects = number_objects(layers)
  numbered = with_objects(layers, objects)
  if output.is_empty() { return [] }

  measured = clean_strips(numbered, edit output, edit cleaned, settings, division)
  list_tiles(numbered, measured, settings)
}
