import ../tests/scenes { Pixel, Scene, gray }
import ./reading { read_row }
import ./rows { LightRow, stride_for }

// Numbers a row that has a run for each of `pixels`.
fn numbers(edit faces: Faces, pixels: [Pixel]) -> List<u32?> {
  run_numbers(edit faces, Scene(pixels.size * run_size, 1, (x, _) => pixels[x / run_size]))
}

// Returns the number of each run's first pixel, or none if the run is curved.
fn run_numbers(edit faces: Faces, scene: Scene) -> List<u32?> {
  stride = stride_for(scene.width)
  var row = GuideRow(), lights = LightRow()
  read_row(scene.frame(), F64.infinity(), stride, edit row, edit lights)
  faces.number(stride, edit row)
  List.filled_by(scene.width / run_size, i => {
    if ((row.curved_runs[0] >> (i + 1)) & 1) == 1 {
      none
    } else {
      some(row.faces(stride)[(i + 1) * run_size])
    }
  })
}

fn tilted(x: F32) -> Pixel { Pixel { normal: Vec3 { x, y: 0.0, z: 1.0 } } }

test "a face keeps its number from row to row, and one that's nearly the same has none" {
  var faces = Faces()
  (other, dark, bad) = (Pixel { object: 1 }, Pixel { albedo: gray(0.0) }, Pixel { depth: -1.0 })
  expect numbers(edit faces, [Pixel {}, other, dark, bad, Pixel {}]) == [1, 2, 3, 0, 1]
  expect numbers(edit faces, [tilted(0.49), tilted(0.5), other]) == [none, 4, 2]
}

test "there's a limit to the numbered faces of an object, and of a picture" {
  var faces = Faces()
  found = numbers(edit faces, List.filled_by(max_faces_per_object + 1, i => tilted(F32(i))))
  expect found.find(none) == max_faces_per_object

  faces.count = max_faces - 1
  expect numbers(edit faces, [Pixel { object: 1 }, Pixel { object: 2 }, Pixel {}])
    == [max_faces, none, 1]
}

test "a run of many faces isn't numbered, but the face that it ends with is" {
  var faces = Faces()
  scene = Scene(48, 1, (x, _) => Pixel { object: u32(x.clamp(15, 30)) })
  expect run_numbers(edit faces, scene) == [1, none, 2]
}
