// Removes the grain from a rendered picture, guided by the renderer's other buffers.

import ./frame { Frame, WrongSize }
import ./stages/lighting { separate }
import ./stages/picture

// Writes the cleaned picture to `output`, which is laid out like the frame's color and can't
// overlap any of its buffers.
export fn clean(frame: Frame, edit output: [F32]) fails WrongSize {
  if frame.misfit(output.size) is some(buffer) { fail WrongSize { buffer } }

  picture.write(frame, separate(frame), edit output)
}
