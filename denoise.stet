// Removes the grain from a rendered picture, guided by the renderer's other buffers.

import shading { Rgb }
import ./frame { Frame, WrongSize }

// Writes the cleaned picture to `output`, which is laid out like the frame's color and can't
// overlap any of its buffers.
export fn clean(frame: Frame, edit output: [F32]) fails WrongSize {
  if frame.misfit(output.size) is some(buffer) { fail WrongSize { buffer } }

  for pixel in 0..frame.variance.size {
    is_kept = frame.variance[pixel] == 0.0 or frame.is_valid(pixel)
    color = if is_kept { frame.color_at(pixel) } else { Rgb { r: 0.0, g: 0.0, b: 0.0 } }
    output[3 * pixel..3 * pixel + 3].copy_from([color.r, color.g, color.b])
  }
}
