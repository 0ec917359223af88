import ../tests/scenes { Pixel, Scene }

fn needed(scene: Scene, y: Size, reach: Size) -> List<(Size, Size)> {
  var stretches = List<(Size, Size)>()
  distances = Distances(scene.frame(), 0, scene.width)
  var done: Size = 0
  while distances.next_needed(y, reach, done) is some((from, to)) {
    stretches.push((from, to))
    done = to
  }

  stretches
}

test "the sky isn't smoothed, even beside a noisy wall" {
  scene = Scene(160, 3, (x, _) => if 20 <= x < 130 {
    Pixel { object: 1, variance: 0.0 }
  } else {
    Pixel {}
  })

  expect needed(scene, 1, 61) == [(0, 32), (128, 160)]
}

test "whatever is within reach of a noisy pixel is smoothed" (x: u8, y: u8, row: u8, reach: u8) {
  (noisy_x, noisy_y) = (Int(x) % 150, Int(y) % 90)
  scene = Scene(150, 90, (column, line) => {
    Pixel { variance: if column == noisy_x and line == noisy_y { F32.nan() } else { 0.0 } }
  })

  stretches = needed(scene, row % 90, reach)
  for column in 0..150 {
    distance = max((column - noisy_x).abs(), (Int(row) % 90 - noisy_y).abs())
    is_smoothed = stretches.any(((from, to)) => from <= column < to)
    if distance <= reach { expect is_smoothed }
    if reach <= 64 and distance >= Int(reach) + 2 * cell_size { expect not is_smoothed }
  }
}
