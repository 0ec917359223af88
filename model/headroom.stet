// Why a ceiling that no valid pixel is over changes neither the picture nor the tiles.

import ../denoise { Settings }
import ../frame { Frame }
import ../layers { fit }
import ../tiles { LayeredTile, Tile }
import ./holding { Capped, agree_when_held, lifted }
import ./layers as model { Image, Layered, are_numbered }
import ./noise { Job, Totals }
import ./picture
import ./pixels { Input, input_at }

// Whether no valid pixel is over the ceiling.
pub spec fn is_under(frame: Frame, ceiling: F64) -> Bool {
  every y in 0..frame.height {
    every x in 0..frame.width {
      not (input_at(frame, x, y).is_valid() and input_at(frame, x, y).is_over(ceiling))
    }
  }
}

pub spec fn are_under(layers: [Frame], ceiling: F64) -> Bool {
  every layer in layers { is_under(layer, ceiling) }
}

pub proof fn numbering_dims_nothing(numbered: [Frame], given: [Frame], ceiling: F64) {
  require are_numbered(numbered, given), are_under(given, ceiling)
  claim are_under(numbered, ceiling)

  prove every i, layer in numbered { is_under(layer, ceiling) } by {
    prove every y in 0..layer.height {
      every x in 0..layer.width {
        not (input_at(layer, x, y).is_valid() and input_at(layer, x, y).is_over(ceiling))
      }
    } by {
      pixels.input_is_in_buffers(layer, x, y)
      pixels.input_is_in_buffers(given[i], x, y)
    }
  }
}

proof fn pixel_is_unchanged(frame: Frame, settings: Settings, x: Int, y: Int) {
  spec free = lifted(settings)

  require is_under(frame, settings.ceiling)

  claim identical(picture.color(frame, settings, x, y), picture.color(frame, free, x, y))
  claim identical(noise.smoothed(frame, settings, x, y), noise.smoothed(frame, free, x, y))
  claim identical(noise.brightness(frame, settings, x, y), noise.brightness(frame, free, x, y))
  claim identical(noise.deviation(frame, settings, x, y), noise.deviation(frame, free, x, y))
  claim identical(noise.removed(frame, settings, x, y), noise.removed(frame, free, x, y))

  (a, b) = (Capped { frame, ceiling: settings.ceiling }, Capped { frame, ceiling: free.ceiling })
  holding.details_agree(a, b, x, y)
  holding.lights_agree(a, b, settings.passes, x, y)
  holding.colors_agree(frame, frame, settings, free, x, y)
}

pub proof fn picture_is_unchanged(
  frame: Frame,
  settings: Settings,
  first: [F32],
  second: [F32],
  i: Int,
) {
  require is_under(frame, settings.ceiling), 0 <= i < first.size
  require picture.is_cleaned(frame, settings, first),
    picture.is_cleaned(frame, lifted(settings), second)
  claim identical(first[i], second[i])

  (y, at) = (i / (3 * frame.width), i % (3 * frame.width))
  pixel_is_unchanged(frame, settings, at / 3, y)
}

pub spec fn lifted_call(call: Layered) -> Layered {
  Layered { ..call, settings: lifted(call.settings) }
}

proof fn sum_is_unchanged(call: Layered, first: Int, last: Int, at: Int, y: Int) {
  require are_under(call.layers, call.settings.ceiling)
  decreases max(last - first, 0)
  claim identical(call.sum(first, last, at, y), lifted_call(call).sum(first, last, at, y))

  if 0 <= last < call.layers.size {
    pixel_is_unchanged(call.layers[last], call.settings, at / 3, y)
  }

  if last > first { sum_is_unchanged(call, first, last - 1, at, y) }
}

// `i` counts from the image's own first float.
proof fn image_is_unchanged(call: Layered, image: Image, first: [F32], second: [F32], i: Int) {
  spec row = 3 * call.width()

  require are_under(call.layers, call.settings.ceiling), 0 <= i < call.height() * row
  require call.has_image(image, first), lifted_call(call).has_image(image, second)

  claim identical(first.get(image.top * row + i), second.get(image.top * row + i))

  (y, at) = (i / row, i % row)
  sum_is_unchanged(call, image.first, image.last, at, y)
  prove call.has_value(image, first, at, y) and lifted_call(call).has_value(image, second, at, y)
}

pub proof fn outputs_are_unchanged(
  call: Layered,
  first: [F32],
  first_layers: [F32],
  second: [F32],
  second_layers: [F32],
) {
  require are_under(call.layers, call.settings.ceiling)
  require fit(call.layers, first.size, first_layers.size), call.are_outputs(first, first_layers)
  require second.size == first.size, second_layers.size == first_layers.size
  require lifted_call(call).are_outputs(second, second_layers)

  claim every i, value in first { identical(value, second[i]) } by {
    image_is_unchanged(call, call.picture(), first, second, i)
  }

  claim every i, value in first_layers { identical(value, second_layers[i]) } by {
    size = call.height() * (3 * call.width())
    prove size == first.size and size > 0
    (layer, rest) = (i / size, i % size)
    prove lifted_call(call).has_image(lifted_call(call).cleaned(layer), second_layers)
    image_is_unchanged(call, call.cleaned(layer), first_layers, second_layers, rest)
  }
}

pub spec fn lifted_job(job: Job) -> Job { Job { ..job, settings: lifted(job.settings) } }

spec fn is_job_under(job: Job) -> Bool {
  is_under(job.frame, job.settings.ceiling) and are_under(job.layers, job.settings.ceiling)
}

proof fn whole_is_unchanged(all: [Frame], count: Int, settings: Settings, x: Int, y: Int) {
  require are_under(all, settings.ceiling), 0 <= count <= all.size
  decreases count
  claim identical(
    noise.whole(all, count, settings, x, y),
    noise.whole(all, count, lifted(settings), x, y),
  )

  if count == 0 { return }

  whole_is_unchanged(all, count - 1, settings, x, y)
  pixel_is_unchanged(all[count - 1], settings, x, y)
}

proof fn row_is_unchanged(job: Job, start: Totals, left: Int, right: Int, y: Int) {
  require is_job_under(job)
  decreases max(right - left, 0)
  claim identical(
    job.with_row(start, left, right, y),
    lifted_job(job).with_row(start, left, right, y),
  )

  if right <= left { return }

  x = right - 1
  row_is_unchanged(job, start, left, x, y)
  pixel_is_unchanged(job.frame, job.settings, x, y)
  whole_is_unchanged(job.layers, job.layers.size, job.settings, x, y)
  prove identical(job.scale(x, y), lifted_job(job).scale(x, y))
  prove identical(job.squared_error(x, y), lifted_job(job).squared_error(x, y))
}

proof fn totals_are_unchanged(job: Job, left: Int, right: Int, top: Int, bottom: Int) {
  require is_job_under(job)
  decreases max(bottom - top, 0)
  claim identical(
    job.totals(left, right, top, bottom),
    lifted_job(job).totals(left, right, top, bottom),
  )

  if bottom <= top { return }

  totals_are_unchanged(job, left, right, top, bottom - 1)
  row_is_unchanged(job, job.totals(left, right, top, bottom - 1), left, right, bottom - 1)
}

proof fn frame_measure_is_unchanged(job: Job, x: Int, y: Int) {
  require is_job_under(job)
  claim identical(job.measure_frame(x, y), lifted_job(job).measure_frame(x, y))

  own = job.measure_frame(x, y)
  totals_are_unchanged(job, x, x + own.width, y, y + own.height)
}

proof fn squares_are_unchanged(job: Job, count: Int, x: Int, y: Int) {
  require is_job_under(job), 0 <= count <= job.layers.size
  decreases count
  claim identical(job.squared_noises(count, x, y), lifted_job(job).squared_noises(count, x, y))

  if count == 0 { return }

  squares_are_unchanged(job, count - 1, x, y)
  frame_measure_is_unchanged(Job { ..job, frame: job.layers[count - 1], is_merged: false }, x, y)
}

proof fn measure_is_unchanged(job: Job, x: Int, y: Int) {
  require is_job_under(job)
  claim identical(job.measure(x, y), lifted_job(job).measure(x, y))

  frame_measure_is_unchanged(job, x, y)
  squares_are_unchanged(job, job.layers.size, x, y)
}

pub proof fn listing_is_unchanged(job: Job, listed: [Tile]) {
  spec free = lifted_job(job)

  require is_job_under(job), job.is_listing(listed)

  claim free.is_listing(listed)

  prove every tile in listed { free.is_measured(tile) } by {
    measure_is_unchanged(job, tile.x, tile.y)
  }

  (across, down) = (job.tiles_in(job.frame.width), job.tiles_in(job.frame.height))
  prove every row in 0..down {
    every column in 0..across { free.is_listed_if_needed(listed, column, row) }
  } by {
    // A tile that wasn't listed has the same noise too, so it still isn't needed.
    measure_is_unchanged(job, column * job.settings.tile_size, row * job.settings.tile_size)
    prove job.is_listed_if_needed(listed, column, row)
  }
}

pub proof fn noisiest_is_unchanged(call: Layered, found: LayeredTile) {
  require are_under(call.layers, call.settings.ceiling), call.names_noisiest(found)
  claim lifted_call(call).names_noisiest(found)

  (x, y) = (found.tile.x, found.tile.y)
  prove every layer in 0..call.layers.size {
    identical(call.job(layer).measure(x, y), lifted_call(call).job(layer).measure(x, y))
  } by {
    measure_is_unchanged(call.job(layer), x, y)
  }
}
