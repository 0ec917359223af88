import random
import ../plain/guides as plain_guides { Guides }
import ../plain/lighting { Lighting, separate }
import ../plain/wavelet as plain_wavelet
import ../tests/scenes { Scene, any_pixel }
import ./faces { Faces }
import ./reading { read_row }
import ./rows { GuideRow, stride_for }

test "a row is smoothed as the plain version smooths it" (seed: u32, size: u8) {
  var rng = random.new(seed)
  width = 1 + size % 70
  scene = Scene(width, 5, (_, _) => any_pixel(edit rng))
  stride = stride_for(width)
  plain_surfaces = Guides(scene.frame())

  var guides = List.filled(5, GuideRow()), lights = List.filled(5, LightRow())
  var faces = Faces()
  for y in 0..5 {
    read_row(
      scene.frame().part(y * width, width),
      F64.infinity(),
      stride,
      edit guides[y],
      edit lights[y],
    )
    faces.number(stride, edit guides[y])
  }

  var plain_lighting = separate(scene.frame()), spare = Lighting(5 * width)
  var details = DetailRow(), smoothed = LightRow()
  details.prepare(stride)
  smoothed.prepare(stride)
  for x in 0..width by run_size {
    // The lanes that are past the end of the row repeat its last pixel.
    pixels = List.filled_by(run_size, lane => 2 * width + min(x + lane, width - 1))
    details.set(stride, run_size + x, Details {
      slope_x: Floats.of(lane => plain_surfaces.at(pixels[lane]).slope_x),
      slope_y: Floats.of(lane => plain_surfaces.at(pixels[lane]).slope_y),
      tolerance: Floats.of(lane => plain_wavelet.tolerance_of(plain_lighting.at(pixels[lane]))),
      kept: Floats.all(1.0),
    })
  }

  found = List.filled_by(5, y => Source { guides: guides[y], lights: lights[y] })
  sources = [found[0], found[1], found[2], found[3], found[4]]
  Taps { sources, details, stride, step: 1, known_faces: faces.known }.smooth(
    run_size,
    stride - run_size,
    edit smoothed,
  )

  plain_wavelet.smooth(edit plain_lighting, edit spare, plain_surfaces, 1)
  for x in 0..width {
    (light, expected) = (smoothed.at(stride, run_size + x), plain_lighting.at(2 * width + x))
    expect light.color.red.lanes[0].bits() == expected.color.r.bits()
    expect light.variance.lanes[0].bits() == expected.variance.bits()
  }
}
