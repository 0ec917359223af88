import random
import ../plain/guides as plain_guides { Guides }
import ../plain/lighting { separate }
import ../plain/picture as plain_picture
import ../tests/scenes { Scene, any_pixel }
import ./reading { read_row }
import ./rows { DetailRow, Details, GuideRow, LightRow, Source, stride_for }

test "any part of a row is painted as the plain version paints it" (seed: u32, size: u8) {
  var rng = random.new(seed)
  width = 1 + size % 70
  scene = Scene(width, 3, (_, _) => any_pixel(edit rng))
  (frame, stride, left) = (scene.frame(), stride_for(width), rng.below(width))

  var guides = List.filled(3, GuideRow()), lights = List.filled(3, LightRow())
  for y in 0..3 {
    read_row(frame.part(y * width, width), F64.infinity(), stride, edit guides[y], edit lights[y])
  }

  sources = List.filled_by(3, y => Source { guides: guides[y], lights: lights[y] })
  var details = DetailRow()
  details.prepare(stride)
  ones = Floats.all(1.0)
  for place in 0..stride by run_size {
    details.set(stride, place, Details {
      slope_x: ones,
      slope_y: ones,
      tolerance: ones,
      kept: ones,
    })
  }

  around = Surroundings {
    frame,
    y: 1,
    left,
    first: run_size + left,
    stride,
    above: sources[0],
    row: sources[1],
    below: sources[2],
    details,
    settings: Settings { passes: 0 },
  }

  var painted = PaintedRow {}
  paint(around, width - left, edit painted)

  var expected = List.filled(scene.color.size, F32(0))
  plain_picture.write(frame, Guides(frame), separate(frame), edit expected)
  for i, value in painted.colors[..3 * (width - left)] {
    expect value.bits() == expected[3 * (width + left) + i].bits()
  }

  columns = List.filled_by(width - left, x => x)
  expect painted.flaws.map(flaw => flaw.x)
    == columns.filter(x => not frame.is_valid(width + left + x))
}
