// The plain version as a library of its own, so that a test can compare it with the built one.

import ../denoise { Settings }
import ../frame { Frame, WrongSize }
import ../layers { Misfit }
import ../plain/pipeline
import ../tiles { LayeredTile, Tile }

export fn clean_plainly(frame: Frame, edit output: [F32], settings: Settings) -> List<Tile>
    fails WrongSize {
  pipeline.clean(frame, edit output, settings)
}

export fn clean_layers_plainly(
  layers: [Frame],
  edit output: [F32],
  edit cleaned: [F32],
  settings: Settings,
) -> List<LayeredTile> fails Misfit {
  pipeline.clean_layers(layers, edit output, edit cleaned, settings)
}
