import random
import ../plain/guides as plain_guides { Guides }
import ../plain/lighting { separate }
import ../tests/scenes { Scene, any_ceiling, any_pixel }
import ./rows { stride_for }

test "a row is read as the plain version reads it, between invalid pixels" (seed: u32, size: u8) {
  var rng = random.new(seed), guides = GuideRow(), lights = LightRow()
  width = 1 + size % 70
  scene = Scene(width, 1, (_, _) => any_pixel(edit rng))
  (stride, ceiling) = (stride_for(width), each(F64.infinity(), any_ceiling(edit rng)))
  read_row(scene.frame(), ceiling, stride, edit guides, edit lights)

  (plain_lighting, plain_surfaces) = (separate(scene.frame(), ceiling), Guides(scene.frame()))
  for place in 0..stride {
    (start, lane, x) = (place / run_size * run_size, place % run_size, place - run_size)
    (light, surface) = (lights.at(stride, start), guides.at(stride, start))
    if 0 <= x < width and scene.frame().is_valid(x) {
      dark = plain_surfaces.at(x).dark
      expect surface.kind[lane]
        == valid
          + dark_red * u32(dark.red)
          + dark_green * u32(dark.green)
          + dark_blue * u32(dark.blue)
      expect surface.nearness.lanes[lane] == plain_surfaces.at(x).nearness
      expect light.color.green.lanes[lane] == plain_lighting.at(x).color.g
      expect light.variance.lanes[lane] == plain_lighting.at(x).variance
    } else {
      expect surface.kind[lane] == invalid
      expect light.luminance.lanes[lane] == 0.0 and light.variance.lanes[lane] == 0.0
    }
  }
}
