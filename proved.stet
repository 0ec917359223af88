// Rules that compare two calls. Nothing calls this, and it isn't built.

import ./denoise { Settings, clean, clean_layers }
import ./frame { Frame, WrongSize }
import ./layers { Misfit }
import ./model/holding { Capped, agree_when_held, is_comparable, lifted }
import ./model/headroom { are_under, is_under, lifted_call }
import ./model/isolation {
  Layer, agree_around, agree_on, layers_agree, named, outputs_agree, same_color,
}
import ./model/layers as model { Layered, part_of, tiles_of }
import ./model/noise { Job }
import ./model/picture
import ./model/pixels { input_at }
import ./plain/ceiling { no_ceiling }
import ./stages/objects { number_objects, with_objects }
import ./tiles { LayeredTile, Tile }

// Light never crosses between objects, and an invalid sample never spreads: a pixel comes out the
// same from any two frames that agree on it, and on the valid pixels of its object.
pub fn clean_both(a: Frame, b: Frame, settings: Settings, edit first: [F32], edit second: [F32])
    fails WrongSize {
  claim if succeeds {
    every y in 0..a.height {
      every x in 0..a.width {
        if identical(input_at(a, x, y), input_at(b, x, y))
            and agree_on(named(input_at(a, x, y).object), a, b) {
          same_color(first, second, y * a.width + x)
        }
      }
    }
  } by {
    outputs_agree(named(input_at(a, x, y).object), a, b, settings, first, second, x, y)
  }

  _ = clean(a, edit first, settings)
  _ = clean(b, edit second, settings)
}

// The same holds in every layer, and no layer's light gets into another: a pixel of a cleaned layer
// comes out the same from any two calls that agree on it, and on the valid pixels of its object.
// Of their other layers, only layer 0's object numbers matter.
pub fn clean_both_layered(
  a: [Frame],
  b: [Frame],
  in_a: Size,
  in_b: Size,
  settings: Settings,
  edit output: [F32],
  edit first: [F32],
  edit second: [F32],
) fails Misfit {
  spec ours = Layer { frame: a[in_a], first: a[0].object }
  spec theirs = Layer { frame: b[in_b], first: b[0].object }

  require in_a < a.size, in_b < b.size, first.size > 0, second.size > 0

  claim if succeeds {
    every y in 0..a[0].height {
      every x in 0..a[0].width {
        if agree_around(ours, theirs, x, y) {
          same_color(
            part_of(first, output.size, in_a),
            part_of(second, output.size, in_b),
            y * a[0].width + x,
          )
        }
      }
    }
  } by {
    call_a = Layered { layers: with_objects(a, number_objects(a)), settings }
    call_b = Layered { layers: with_objects(b, number_objects(b)), settings }
    model.each_layer_is_a_frame(call_a, first, in_a)
    model.each_layer_is_a_frame(call_b, second, in_b)
    layers_agree(
      ours,
      theirs,
      call_a.layers[in_a],
      call_b.layers[in_b],
      settings,
      part_of(first, output.size, in_a),
      part_of(second, output.size, in_b),
      x,
      y,
    )
  }

  _ = clean_layers(a, edit output, edit first, settings)
  _ = clean_layers(b, edit output, edit second, settings)
}

// One layer alone gives a frame's picture, and tiles that meet the claims on a frame's.
pub fn clean_as_one_layer(
  frame: Frame,
  settings: Settings,
  edit as_frame: [F32],
  edit as_layer: [F32],
  edit cleaned: [F32],
) -> List<LayeredTile> fails WrongSize | Misfit {
  claim if succeeds {
    as_frame.size == as_layer.size and every i, value in as_frame { identical(value, as_layer[i]) }
  }

  claim if succeeds {
    Job { frame, settings, layers: [frame] }.is_listing(tiles_of(result))
  }

  _ = clean(frame, edit as_frame, settings)
  listed = clean_layers([frame], edit as_layer, edit cleaned, settings)
  proof model.one_layer_is_a_frame(frame, settings, as_layer)
  prove every i, value in as_frame { identical(value, as_layer[i]) } by {
    (y, at) = (i / (3 * frame.width), i % (3 * frame.width))
    prove picture.has_value(frame, settings, as_frame, at, y)
  }

  listed
}

// A pixel over the ceiling gives its neighbors only its dimmed light: the picture is what no
// ceiling makes of a frame that was `held` to it beforehand, apart from dimmed pixels that have
// zero variance.
pub fn clean_held_first(
  frame: Frame,
  held: Frame,
  settings: Settings,
  edit first: [F32],
  edit second: [F32],
) fails WrongSize {
  spec is_held = agree_when_held(
    Capped { frame, ceiling: settings.ceiling },
    Capped { frame: held, ceiling: no_ceiling },
  )

  claim if succeeds {
    every y in 0..frame.height {
      every x in 0..frame.width {
        if is_held and is_comparable(frame, held, x, y) {
          same_color(first, second, y * frame.width + x)
        }
      }
    }
  } by {
    holding.outputs_agree(frame, held, settings, lifted(settings), first, second, x, y)
  }

  _ = clean(frame, edit first, settings)
  _ = clean(held, edit second, Settings { ..settings, ceiling: no_ceiling })
}

// A ceiling that no valid pixel is over gives the picture that none does, and tiles that meet the
// claims on a call with none.
pub fn clean_under_ceiling(
  frame: Frame,
  settings: Settings,
  edit first: [F32],
  edit second: [F32],
) -> List<Tile> fails WrongSize {
  spec is_unreached = is_under(frame, settings.ceiling)

  claim if succeeds {
    every i, value in first {
      if is_unreached { identical(value, second[i]) }
    }
  } by {
    headroom.picture_is_unchanged(frame, settings, first, second, i)
  }

  claim if succeeds and is_unreached {
    Job { frame, settings: lifted(settings), layers: [frame] }.is_listing(result)
  } by {
    headroom.listing_is_unchanged(Job { frame, settings, layers: [frame] }, result)
  }

  _ = clean(frame, edit second, Settings { ..settings, ceiling: no_ceiling })
  clean(frame, edit first, settings)
}

// The same holds for layers, and for the cleaned layers too.
pub fn clean_layers_under_ceiling(
  layers: [Frame],
  settings: Settings,
  edit first: [F32],
  edit first_layers: [F32],
  edit second: [F32],
  edit second_layers: [F32],
) -> List<LayeredTile> fails Misfit {
  spec call = Layered { layers: with_objects(layers, number_objects(layers)), settings }
  spec is_unreached = are_under(layers, settings.ceiling)

  require first_layers.size == second_layers.size

  claim if succeeds and is_unreached {
    identical(first, second) and identical(first_layers, second_layers)
  } by {
    headroom.numbering_dims_nothing(call.layers, layers, settings.ceiling)
    headroom.outputs_are_unchanged(call, first, first_layers, second, second_layers)
  }

  claim if succeeds and is_unreached {
    lifted_call(call).merged().is_listing(tiles_of(result))
      and every found in result { lifted_call(call).names_noisiest(found) }
  } by {
    headroom.listing_is_unchanged(call.merged(), tiles_of(result))
    prove every found in result { lifted_call(call).names_noisiest(found) } by {
      headroom.noisiest_is_unchanged(call, found)
    }
  }

  _ = clean_layers(layers, edit second, edit second_layers, Settings {
    ..settings,
    ceiling: no_ceiling,
  })

  clean_layers(layers, edit first, edit first_layers, settings)
}
