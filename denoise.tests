// Which calls are refused, and that no way of dividing up a call changes its answers. The tests of
// what those answers should be are in tests/, with a file for each subject.

import random
import vectors { Vec3 }
import ./frame { Buffer }
import ./tests/answers {
  Answer, LayeredAnswer, answer, blank, plain_answer, plain_layered_answer, unwritten,
}
import ./tests/scenes {
  Pixel, Scene, any_facade, any_layers, any_room, any_scene, frames_of, grainy, gray,
}

expect default_settings() == Settings {
  passes: 5,
  tile_size: 32,
  target_noise: 0.05,
  dark_level: 0.01,
  ceiling: F64.infinity(),
}

test "a buffer of the wrong size is named, and the output is left alone" {
  var scene = Scene(3, 2, (_, _) => Pixel {}), output = blank(18)
  buffer = each(Buffer.all)
  match buffer {
    :color => scene.color.truncate(17)
    :albedo => scene.albedo.push(1.0)
    :depth => scene.depth.clear()
    :normal => scene.normal.truncate(6)
    :object => scene.object.push(0)
    :variance => scene.variance.grow_to(18, 0.0)
    :output => output.truncate(15)
  }

  expect clean(scene.frame(), edit output, Settings {}) fails WrongSize { buffer }
  expect output.all(value => value == unwritten)
}

test "a width and height whose product overflows are refused" {
  scene = Scene { ..Scene(0, 0, (_, _) => Pixel {}), width: 1 << 32, height: 1 << 32 }
  expect answer(scene) fails WrongSize { buffer: :color }
}

test "a frame with no pixels is accepted, however long its other side" {
  (width, height) = each((0, 0), (0, 1 << 50), (1 << 50, 0))
  expect answer(Scene(width, height, (_, _) => Pixel {})).picture.is_empty()
}

fn expect_plain_answers(scene: Scene, settings: Settings, division: Division) {
  found = Answer.of(scene, (edit picture) => {
    clean_divided(scene.frame(), edit picture, settings, division)
  })

  found.expect_same_bits(plain_answer(scene, settings))
}

test "any division of any frame gives the plain version's answers, bit for bit" (seed: u32) {
  set_time_limit(120s)
  var rng = random.new(seed)
  scene = if rng.below(4) == 0 { any_scene(edit rng) } else { any_room(edit rng) }
  settings = Settings {
    passes: if rng.below(8) == 0 { rng.below(17) } else { rng.below(6) },
    tile_size: if rng.below(8) == 0 { 1 << 56 } else { 1 + rng.below(20) },
    target_noise: 0.0,
  }

  division = Division { strips: 1 + rng.below(5), batch_rows: 1 + rng.below(12) }
  expect_plain_answers(scene, settings, division)
}

test "any division of any layers gives the plain version's answers, bit for bit" (seed: u32) {
  set_time_limit(120s)
  var rng = random.new(seed)
  scenes = any_layers(edit rng)
  settings = Settings { passes: rng.below(5), tile_size: 1 + rng.below(12), target_noise: 0.0 }
  division = Division { strips: 1 + rng.below(5), batch_rows: 1 + rng.below(12) }

  wants_layers = rng.below(2) == 1
  found = LayeredAnswer.of(scenes, wants_layers, (edit picture, edit cleaned) => {
    clean_layers_divided(frames_of(scenes), edit picture, edit cleaned, settings, division)
  })

  found.expect_same_bits(plain_layered_answer(scenes, settings, wants_layers))
}

test "a strip that's thousands of pixels wide gives the plain version's answers" (seed: u32) {
  set_time_limit(120s)
  var rng = random.new(seed)
  scene = any_facade(edit rng)
  settings = Settings { passes: 1 + rng.below(3), target_noise: 0.0 }
  expect_plain_answers(scene, settings, Division { strips: 1 + rng.below(2), batch_rows: 8 })
}

test "the furthest light crosses exact pixels and a strip's edge, to fill in an invalid pixel" {
  (is_upright, way, invalid_at) = (each(false, true), each(-1, 1), each(79, 80))
  (distance, variance) = (each(63, 64), F32(each(0.0, 1e-30)))
  (width, height) = if is_upright { (1, 160) } else { (160, 1) }

  // Only a light this faint passes between exact pixels. It's two wide, so that it isn't a firefly.
  scene = Scene(width, height, (x, y) => {
    away = (x + y - invalid_at) * way
    if away == 0 { return Pixel { depth: -1.0 } }
    if distance <= away <= distance + 1 { return Pixel { color: gray(1e-16), variance } }
    Pixel { color: gray(0.0), variance: 0.0 }
  })

  expect (answer(scene).picture[3 * invalid_at] > 0.0) == (distance == 63)
  expect_plain_answers(scene, Settings { tile_size: 16 }, Division { strips: 2, batch_rows: 8 })
}

test "a pixel is only doubted beside a valid, noisy one of its object, even in another strip" {
  (x, dx, dy) = (each(15, 16), each(-2, -1, 0, 1), each(-1, 0, 1))
  if dx == 0 and dy == 0 { return }

  noisy = Pixel { color: gray(1.0), variance: 1.0 }
  other = each(noisy, Pixel { ..noisy, object: 1 }, Pixel { ..noisy, depth: -1.0 })
  scene = Scene(32, 3, (column, row) => {
    if column == x + dx and row == 1 + dy { other } else { Pixel { variance: 0.0 } }
  })

  settings = Settings { passes: 2, tile_size: 1, target_noise: 0.0 }
  is_listed = answer(scene, settings).tiles.any(tile => tile.x == x and tile.y == 1)
  expect is_listed == (other == noisy and dx != -2)
  expect_plain_answers(scene, settings, Division { strips: 2, batch_rows: 1 })
}

test "a curve, or a patch of tiny objects, blends with the flat face around it as it should" {
  (first, is_curved) = (each(48, 56, 64), each(false, true))
  truth = Scene(128, 2, (x, _) => {
    if not (first <= x < first + 12) {
      return Pixel { object: u32(x >= first and (not is_curved)) }
    }

    if is_curved {
      Pixel { normal: Vec3 { x: 0.2, y: 0.0, z: 1.0 } }
    } else {
      Pixel { object: u32(x) }
    }
  })

  for passes in 1..=5 {
    expect_plain_answers(
      grainy(truth, 0.4, 1),
      Settings { passes },
      Division { strips: 1, batch_rows: 8 },
    )
  }
}

test "a firefly beside a negative zero is dimmed to a plain zero" {
  pixels = [Pixel { color: gray(-0.0) }, Pixel { color: gray(1.0), variance: 1.0 }]
  scene = Scene(2, 1, (x, _) => pixels[x])
  expect_plain_answers(scene, Settings { passes: 0 }, Division { strips: 1, batch_rows: 1 })
}
