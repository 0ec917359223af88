import random
import ../plain/fireflies as plain_fireflies
import ../plain/guides as plain_guides { Guides }
import ../plain/lighting { Lighting, separate }
import ../tests/scenes { Scene, any_pixel }
import ./reading { read_row }
import ./rows { GuideRow, stride_for }

test "slopes and fireflies are found as the plain version finds them" (seed: u32, size: u8) {
  var rng = random.new(seed)
  width = 1 + size % 70
  scene = Scene(width, 3, (_, _) => any_pixel(edit rng))
  stride = stride_for(width)

  var guides = List.filled(3, GuideRow()), lights = List.filled(3, LightRow())
  for y in 0..3 {
    read_row(
      scene.frame().part(y * width, width),
      F64.infinity(),
      stride,
      edit guides[y],
      edit lights[y],
    )
  }

  var details = DetailRow(), tamed = LightRow()
  details.prepare(stride)
  tamed.prepare(stride)
  sources = List.filled_by(3, y => Source { guides: guides[y], lights: lights[y] })
  tame_row(sources[0], sources[1], sources[2], stride, edit details, edit tamed)

  plain_surfaces = Guides(scene.frame())
  var plain_lighting = separate(scene.frame()), spare = Lighting(3 * width)
  kept = plain_fireflies.tame(edit plain_lighting, edit spare, plain_surfaces)
  for x in 0..width {
    found = details.at(stride, run_size + x)
    expect found.kept.lanes[0].bits() == kept[width + x].bits()
    expect found.slope_x.lanes[0] == plain_surfaces.at(width + x).slope_x
    expect found.slope_y.lanes[0] == plain_surfaces.at(width + x).slope_y
    expect tamed.at(stride, run_size + x).variance.lanes[0] == plain_lighting.at(width + x).variance
  }
}
