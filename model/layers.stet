// What the picture should be when it's made of layers.

import ../denoise { Settings }
import ../frame { Frame }
import ./noise { Job }
import ./picture

// Whether two pixels have the same one of these `objects` just when their numbers match both in
// layer 0, which has the `first`, and in their `own` layer.
pub spec fn is_numbering(objects: [u32], first: [u32], own: [u32]) -> Bool {
  objects.size == own.size and first.size == own.size and every a in 0..own.size {
    every b in 0..own.size {
      (objects[a] == objects[b]) == (first[a] == first[b] and own[a] == own[b])
    }
  }
}

// One call's arguments. Each layer already has a number for each of its objects.
pub spec data Layered { layers: [Frame], settings: Settings }

pub spec fn Layered.job(self, layer: Int) -> Job {
  require 0 <= layer < @layers.size

  Job { frame: @layers[layer], settings: @settings, layers: @layers }
}

// The float `at` of the row `y`, when the cleaned layers from `first` to `last` are added in order.
pub spec fn Layered.sum(self, first: Int, last: Int, at: Int, y: Int) -> F32 {
  decreases max(last - first, 0)

  layer = @layers.get(last) else return 0.0
  value = picture.value(layer, @settings.passes, at, y)
  if last <= first { value } else { @sum(first, last - 1, at, y) + value }
}

// The part of the row `y` that has `width` pixels from the column `left`, in every layer.
pub spec data Span { call: Layered, left: Int, width: Int, y: Int }

// Part of an output: the sum of the layers from `first` to `last`, which begins at its row `top`.
pub spec data Image { first: Int, last: Int, top: Int }

pub spec fn Layered.width(self) -> Int {
  if @layers.get(0) is some(layer) { layer.width } else { 0 }
}

pub spec fn Layered.height(self) -> Int {
  if @layers.get(0) is some(layer) { layer.height } else { 0 }
}

pub spec fn Layered.picture(self) -> Image { Image { first: 0, last: @layers.size - 1, top: 0 } }

pub spec fn Layered.cleaned(self, layer: Int) -> Image {
  Image { first: layer, last: layer, top: layer * @height() }
}

pub spec fn Layered.has_image(self, image: Image, output: [F32]) -> Bool {
  every y in 0..@height() {
    every at in 0..3 * @width() { @has_value(image, output, at, y) }
  }
}

pub spec fn Layered.has_value(self, image: Image, output: [F32], at: Int, y: Int) -> Bool {
  opaque
  identical(
    output.get((image.top + y) * (3 * @width()) + at),
    some(@sum(image.first, image.last, at, y)),
  )
}

// Whether these are the picture and, unless `cleaned` is empty, the cleaned layers.
pub spec fn Layered.are_outputs(self, output: [F32], cleaned: [F32]) -> Bool {
  @has_image(@picture(), output)
    and (cleaned.size == 0
      or every layer in 0..@layers.size { @has_image(@cleaned(layer), cleaned) })
}

pub proof fn one_layer_is_a_frame(frame: Frame, settings: Settings, output: [F32]) {
  spec call = Layered { layers: [frame], settings }

  require frame.is_whole(), output.size == frame.color.size, call.has_image(call.picture(), output)

  claim picture.is_cleaned(frame, settings.passes, output)

  prove every y in 0..frame.height {
    every at in 0..3 * frame.width { picture.has_value(frame, settings.passes, output, at, y) }
  } by {
    prove call.has_value(call.picture(), output, at, y)
  }
}
