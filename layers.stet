// Several frames whose light adds up to one picture, such as a floor and what's reflected in it.

import ./frame { Buffer, Frame }

// Why some layers, or the outputs that came with them, don't fit together.
pub type Misfit =
  | no_layers
  // This layer's width or height isn't layer 0's.
  | other_size(Size)
  | wrong_buffer(LayerBuffer)
  // The picture isn't the size of a layer's color.
  | wrong_output
  // The buffer for the cleaned layers is neither empty nor the size of all their colors.
  | wrong_cleaned

// A buffer that doesn't have the number of values that its layer's width and height call for.
pub data LayerBuffer { layer: Size, buffer: Buffer }

Misfit is Shown {
  fn text(self) -> Text {
    match self {
      :no_layers => "there are no layers"
      :other_size(layer) => "layer {layer}'s width and height don't match layer 0's"
      :wrong_buffer(LayerBuffer { layer, buffer }) =>
        "layer {layer}'s {buffer.name} buffer doesn't match the width and height"
      :wrong_output => "the output buffer doesn't match the width and height"
      :wrong_cleaned => "the cleaned layers' buffer doesn't match the layers"
    }
  }
}

// Returns the first thing that's wrong, if any.
pub fn misfit(layers: [Frame], output_size: Size, cleaned_size: Size) -> Misfit? {
  claim (result is none) == fit(layers, output_size, cleaned_size)

  first = layers.first() else return :no_layers
  for number, layer in layers {
    if layer.width != first.width or layer.height != first.height { return :other_size(number) }
    if layer.misfit(layer.color.size) is some(buffer) {
      return :wrong_buffer(LayerBuffer { layer: number, buffer })
    }
  }

  if output_size != first.color.size { return :wrong_output }
  if cleaned_size == 0 or cleaned_size == i128(layers.size) * output_size { return none }
  :wrong_cleaned
}

// Whether there are some layers, and they're whole frames of one width and height.
pub spec fn are_whole(layers: [Frame]) -> Bool {
  layers.size > 0 and every layer in layers {
    layer.is_whole() and layer.width == layers[0].width and layer.height == layers[0].height
  }
}

pub spec fn fit(layers: [Frame], output_size: Int, cleaned_size: Int) -> Bool {
  are_whole(layers)
    and output_size == layers[0].color.size
    and (cleaned_size == 0 or cleaned_size == layers.size * output_size)
}
