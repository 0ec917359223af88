import ./frame { Buffer }
import ./scenes { Pixel, Scene, channels, gray, invalid_pixels }

fn cleaned(scene: Scene) -> List<F32> {
  var output = List.filled(scene.color.size, F32(-7))
  clean(scene.frame(), edit output)
  output
}

test "a buffer of the wrong size is named, and the output is left alone" {
  var scene = Scene(3, 2, (_, _) => Pixel {}), output = List.filled(18, F32(-7))
  buffer = each(Buffer.all)
  match buffer {
    :color => scene.color.truncate(17)
    :albedo => scene.albedo.push(1.0)
    :depth => scene.depth.clear()
    :normal => scene.normal.truncate(6)
    :object => scene.object.push(0)
    :variance => scene.variance.grow_to(18, 0.0)
    :output => output.truncate(15)
  }

  expect clean(scene.frame(), edit output) fails WrongSize { buffer }
  expect output.all(value => value == -7.0)
}

test "a width and height whose product overflows are refused" {
  scene = Scene { ..Scene(0, 0, (_, _) => Pixel {}), width: 1 << 32, height: 1 << 32 }
  expect cleaned(scene) fails WrongSize { buffer: :color }
}

test "a frame with no pixels is accepted, however long its other side" {
  (width, height) = each((0, 0), (0, 1 << 50), (1 << 50, 0))
  expect cleaned(Scene(width, height, (_, _) => Pixel {})).is_empty()
}

test "an invalid pixel with no neighbors comes out black" {
  for pixel in invalid_pixels() {
    expect cleaned(Scene(1, 1, (_, _) => pixel)) == channels(gray(0.0))
  }
}
