// Removes the grain from a rendered picture, guided by the renderer's other buffers.

import ./frame { Frame, WrongSize }
import ./stages/fireflies
import ./stages/guides { Guides }
import ./stages/lighting { Lighting, separate }
import ./stages/picture
import ./stages/wavelet

pub data Settings {
  // The number of smoothing passes. Five reach 62 pixels each way, and each one more doubles that.
  passes: wavelet.Passes = 5,
}

// A C struct doesn't get its fields' defaults, so start from these.
export fn default_settings() -> Settings { Settings {} }

// Writes the cleaned picture to `output`, which is laid out like the frame's color and can't
// overlap any of its buffers.
export fn clean(frame: Frame, edit output: [F32], settings: Settings) fails WrongSize {
  if frame.misfit(output.size) is some(buffer) { fail WrongSize { buffer } }

  guides = Guides(frame)
  var lighting = separate(frame), spare = Lighting(guides.size())
  _ = fireflies.tame(edit lighting, edit spare, guides)
  wavelet.smooth(edit lighting, edit spare, guides, settings.passes)
  picture.write(frame, guides, lighting, edit output)
}
