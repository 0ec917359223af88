// What the picture should be when it's made of layers.

import ../denoise { Settings }
import ../frame { Frame }
import ../layers { are_whole, fit }
import ../tiles { LayeredTile, Tile }
import ./noise { Job }
import ./picture

// Whether two pixels have the same one of these `objects` just when their numbers match both in
// layer 0, which has the `first`, and in their `own` layer.
pub spec fn is_numbering(objects: [u32], first: [u32], own: [u32]) -> Bool {
  objects.size == own.size and first.size == own.size and every a in 0..own.size {
    every b in 0..own.size {
      (objects[a] == objects[b]) == (first[a] == first[b] and own[a] == own[b])
    }
  }
}

// Whether these are the same layers, but with one number for each of their objects.
pub spec fn are_numbered(numbered: [Frame], layers: [Frame]) -> Bool {
  are_whole(numbered)
    and numbered.size == layers.size
    and identical(numbered[0], layers[0])
    and every i, layer in numbered {
      identical(layer, Frame { ..layers[i], object: layer.object })
        and is_numbering(layer.object, layers[0].object, layers[i].object)
    }
}

// One call's arguments. Each layer already has a number for each of its objects.
pub spec data Layered { layers: [Frame], settings: Settings }

pub spec fn Layered.job(self, layer: Int) -> Job {
  require 0 <= layer < @layers.size

  Job { frame: @layers[layer], settings: @settings, layers: @layers }
}

// How the finished picture's tiles are measured. For one layer, that's just how a frame's are.
pub spec fn Layered.merged(self) -> Job {
  require @layers.size > 0

  Job { ..@job(0), is_merged: @layers.size > 1 }
}

// Whether no layer is noisier in a tile than the one that it names, and no lower one ties with it.
pub spec fn Layered.names_noisiest(self, found: LayeredTile) -> Bool {
  opaque
  found.layer < @layers.size and every other in 0..@layers.size {
    own = @job(found.layer).measure(found.tile.x, found.tile.y).noise
    noise = @job(other).measure(found.tile.x, found.tile.y).noise
    if other < found.layer { noise < own } else { noise <= own }
  }
}

pub spec fn tiles_of(listed: [LayeredTile]) -> [Tile] { listed.map(found => found.tile) }

// The float `at` of the row `y`, when the cleaned layers from `first` to `last` are added in order.
pub spec fn Layered.sum(self, first: Int, last: Int, at: Int, y: Int) -> F32 {
  decreases max(last - first, 0)

  layer = @layers.get(last) else return 0.0
  value = picture.value(layer, @settings, at, y)
  if last <= first { value } else { @sum(first, last - 1, at, y) + value }
}

// The part of the row `y` that has `width` pixels from the column `left`, in every layer.
pub spec data Span { call: Layered, left: Int, width: Int, y: Int }

// Part of an output: the sum of the layers from `first` to `last`, which begins at its row `top`.
pub spec data Image { first: Int, last: Int, top: Int }

pub spec fn Layered.width(self) -> Int {
  if @layers.get(0) is some(layer) { layer.width } else { 0 }
}

pub spec fn Layered.height(self) -> Int {
  if @layers.get(0) is some(layer) { layer.height } else { 0 }
}

pub spec fn Layered.picture(self) -> Image { Image { first: 0, last: @layers.size - 1, top: 0 } }

pub spec fn Layered.cleaned(self, layer: Int) -> Image {
  Image { first: layer, last: layer, top: layer * @height() }
}

pub spec fn Layered.has_image(self, image: Image, output: [F32]) -> Bool {
  every y in 0..@height() {
    every at in 0..3 * @width() { @has_value(image, output, at, y) }
  }
}

pub spec fn Layered.has_value(self, image: Image, output: [F32], at: Int, y: Int) -> Bool {
  opaque
  identical(
    output.get((image.top + y) * (3 * @width()) + at),
    some(@sum(image.first, image.last, at, y)),
  )
}

// Whether these are the picture and, unless `cleaned` is empty, the cleaned layers.
pub spec fn Layered.are_outputs(self, output: [F32], cleaned: [F32]) -> Bool {
  @has_image(@picture(), output)
    and (cleaned.size == 0
      or every layer in 0..@layers.size { @has_image(@cleaned(layer), cleaned) })
}

pub proof fn one_layer_is_a_frame(frame: Frame, settings: Settings, output: [F32]) {
  spec call = Layered { layers: [frame], settings }

  require frame.is_whole(), output.size == frame.color.size, call.has_image(call.picture(), output)

  claim picture.is_cleaned(frame, settings, output)
}

// The part of `cleaned` that has one layer, if each has `size` floats.
pub spec fn part_of(cleaned: [F32], size: Int, layer: Int) -> [F32] {
  if 0 <= layer and 0 <= size and (layer + 1) * size <= cleaned.size {
    cleaned[layer * size..(layer + 1) * size]
  } else {
    []
  }
}

pub proof fn each_layer_is_a_frame(call: Layered, cleaned: [F32], layer: Int) {
  spec part = part_of(cleaned, call.layers[0].color.size, layer)

  require are_whole(call.layers), 0 <= layer < call.layers.size
  require cleaned.size == call.layers.size * call.layers[0].color.size
  require call.has_image(call.cleaned(layer), cleaned)

  claim picture.is_cleaned(call.layers[layer], call.settings, part)

  frame = call.layers[layer]
  prove every y in 0..frame.height {
    every at in 0..3 * frame.width { picture.has_value(frame, call.settings, part, at, y) }
  } by {
    prove call.has_value(call.cleaned(layer), cleaned, at, y)
  }
}

// The float `i` of each of the first `count` cleaned layers, added in order. Each has `size`
// floats.
pub spec fn added(cleaned: [F32], size: Int, count: Int, i: Int) -> F32 {
  decreases max(count, 0)

  value = cleaned.get((count - 1) * size + i) else 0.0
  if count <= 1 { value } else { added(cleaned, size, count - 1, i) + value }
}

pub proof fn layers_add_up(call: Layered, output: [F32], cleaned: [F32], i: Int) {
  require fit(call.layers, output.size, cleaned.size), call.are_outputs(output, cleaned)
  require cleaned.size > 0, 0 <= i < output.size
  claim identical(output[i], added(cleaned, output.size, call.layers.size, i))

  (y, at) = (i / (3 * call.width()), i % (3 * call.width()))
  sum_is_added(call, cleaned, call.layers.size, at, y)
}

proof fn sum_is_added(call: Layered, cleaned: [F32], count: Int, at: Int, y: Int) {
  spec row = 3 * call.width()

  require 0 < count <= call.layers.size, 0 <= at < row, 0 <= y < call.height()
  require every layer in 0..call.layers.size { call.has_image(call.cleaned(layer), cleaned) }
  decreases count

  claim identical(
    call.sum(0, count - 1, at, y),
    added(cleaned, call.height() * row, count, y * row + at),
  )

  prove call.has_value(call.cleaned(count - 1), cleaned, at, y)
  if count > 1 { sum_is_added(call, cleaned, count - 1, at, y) }
}
