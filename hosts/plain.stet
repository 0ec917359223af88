// The plain version as a library of its own, so that a test can compare it with the built one.

import ../denoise { Settings }
import ../frame { Frame, WrongSize }
import ../plain/pipeline
import ../tiles { Tile }

export fn clean_plainly(frame: Frame, edit output: [F32], settings: Settings) -> List<Tile>
    fails WrongSize {
  pipeline.clean(frame, edit output, settings)
}
