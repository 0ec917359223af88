// Small renders for the tests to build on.

import random
import shading { Rgb }
import vectors { Vec3 }
import ../frame { Frame, rgb_at }
import ../plain/ceiling { Ceiling }
import ../plain/lighting { luminance }

// The default is a noisy pixel of a white wall that faces the camera.
pub data Pixel {
  color: Rgb = gray(0.5),
  albedo: Rgb = gray(1.0),
  depth: F32 = 4.0,
  normal: Vec3<F32> = Vec3 { x: 0.0, y: 0.0, z: 1.0 },
  object: u32 = 0,
  variance: F32 = 0.01,
}

pub fn gray(level: F32) -> Rgb { Rgb { r: level, g: level, b: level } }

// The buffers that a Frame borrows.
pub data Scene {
  width: Size,
  height: Size,
  color: List<F32>,
  albedo: List<F32>,
  depth: List<F32>,
  normal: List<F32>,
  object: List<u32>,
  variance: List<F32>,
}

pub fn Scene.new(width: Size, height: Size, pixel_at: fn(Int, Int) -> Pixel) -> Scene {
  pixels = List.filled_by(width * height, at => pixel_at(at % width, at / width))
  Scene {
    width,
    height,
    color: pixels.flat_map(pixel => channels(pixel.color)),
    albedo: pixels.flat_map(pixel => channels(pixel.albedo)),
    depth: pixels.map(pixel => pixel.depth),
    normal: pixels.flat_map(pixel => [pixel.normal.x, pixel.normal.y, pixel.normal.z]),
    object: pixels.map(pixel => pixel.object),
    variance: pixels.map(pixel => pixel.variance),
  }
}

pub fn channels(color: Rgb) -> List<F32> { [color.r, color.g, color.b] }

pub fn Scene.frame(self) -> Frame {
  Frame {
    width: @width,
    height: @height,
    color: @color,
    albedo: @albedo,
    depth: @depth,
    normal: @normal,
    object: @object,
    variance: @variance,
  }
}

pub fn frames_of(scenes: [Scene]) -> List<Frame> { scenes.map(scene => scene.frame()) }

// A picture that has four tiles of the default size.
pub fn square(pixel_at: fn(Int, Int) -> Pixel) -> Scene { Scene(64, 64, pixel_at) }

pub fn wall(pixel: Pixel) -> Scene { square((_, _) => pixel) }

// The pixel at (16, 16) in a square.
pub const spot = 16 * 64 + 16

// A wall with `count` odd pixels side by side, the first of which is at the spot.
pub fn spotted(pixel: Pixel, odd: Pixel, count: Int = 1) -> Scene {
  square((x, y) => if spot <= 64 * y + x < spot + count { odd } else { pixel })
}

// The pixel at (8, 8) in a small wall.
pub const middle = 8 * 16 + 8

// A spotted wall that's smaller than one tile. Its odd pixels begin in the middle.
pub fn small_wall(pixel: Pixel, odd: Pixel, count: Int = 1) -> Scene {
  Scene(16, 16, (x, y) => if middle <= 16 * y + x < middle + count { odd } else { pixel })
}

pub const firefly = Pixel { color: gray(500.0), variance: 250_000.0 }

// One pixel for each way that a sample can be invalid.
pub fn invalid_pixels() -> List<Pixel> {
  var pixels = List<Pixel>()
  for bad in [F32.nan(), F32.infinity(), -F32.infinity(), -2.0, 1e30] {
    pixels.push(Pixel { color: Rgb { ..gray(9.0), r: bad } })
    pixels.push(Pixel { color: Rgb { ..gray(9.0), g: bad } })
    pixels.push(Pixel { color: Rgb { ..gray(9.0), b: bad } })
    pixels.push(Pixel { color: gray(9.0), albedo: gray(bad) })
    pixels.push(Pixel { color: gray(9.0), variance: bad })
  }

  for bad in [F32.nan(), -1.0] { pixels.push(Pixel { color: gray(9.0), depth: bad }) }
  for bad in [F32.nan(), F32.infinity()] {
    pixels.push(Pixel { color: gray(9.0), normal: Vec3 { x: 0.0, y: bad, z: 1.0 } })
  }

  pixels
}

pub fn is_close(a: Rgb, b: Rgb, tolerance: F32) -> Bool {
  channels(a - b).all(difference => difference.abs() <= tolerance)
}

pub fn Scene.pixel(self, at: Int) -> Pixel {
  Pixel {
    color: rgb_at(@color, at),
    albedo: rgb_at(@albedo, at),
    depth: @depth[at],
    normal: @frame().normal_at(at),
    object: @object[at],
    variance: @variance[at],
  }
}

// Makes each pixel brighter or darker by up to `grain` of itself, and gives it the true variance.
pub fn grainy(truth: Scene, grain: F32, seed: Int) -> Scene {
  var rng = random.new(seed)
  Scene(truth.width, truth.height, (x, y) => {
    pixel = truth.pixel(y * truth.width + x)
    spread = grain * luminance(pixel.color)
    color = pixel.color * (1.0 + grain * F32(2.0 * rng.float() - 1.0))
    Pixel { ..pixel, color, variance: spread * spread / 3.0 }
  })
}

// Renders with a few samples a pixel, each of which finds the light by this chance or else is
// black. The variance is worked out from the samples, so it's zero wherever they happen to agree.
pub fn sampled(truth: Scene, samples: Int, chance: F64, edit rng: random.Rng) -> Scene {
  Scene(truth.width, truth.height, (x, y) => {
    pixel = truth.pixel(y * truth.width + x)
    var hits = 0
    for _ in 0..samples { hits += Int(rng.float() < chance) }

    (lit, share) = (pixel.color / F32(chance), F32(hits) / F32(samples))
    variance = luminance(lit).powi(2) * share * (1.0 - share) / F32(samples - 1)
    Pixel { ..pixel, color: lit * share, variance }
  })
}

// A picture of a few objects, in which most pixels are alike enough to blend.
pub fn any_scene(edit rng: random.Rng) -> Scene {
  Scene(1 + rng.below(24), 1 + rng.below(10), (_, _) => any_pixel(edit rng))
}

// A picture that's large enough for light to cross several runs, and is made of rectangles. Most
// are flat and grainy, some are curved or exact, and a few pixels are odd.
pub fn any_room(edit rng: random.Rng) -> Scene {
  (width, height) = (1 + rng.below(150), 1 + rng.below(40))
  any_room_of(width, height, edit rng)
}

// From one to four layers of the same size, each of which is either kind of picture.
pub fn any_layers(edit rng: random.Rng) -> List<Scene> {
  (width, height) = (1 + rng.below(40), 1 + rng.below(12))
  List.filled_by(1 + rng.below(4), _ => {
    if rng.below(2) == 0 { return any_room_of(width, height, edit rng) }
    Scene(width, height, (_, _) => any_pixel(edit rng))
  })
}

fn any_room_of(width: Size, height: Size, edit rng: random.Rng) -> Scene {
  objects = [0, 32, any_other_object(edit rng)]
  patches = List.filled_by(1 + rng.below(5), _ => Patch {
    left: rng.below(width),
    top: rng.below(height),
    object: objects[rng.below(3)],
    tilt: tilts[rng.below(tilts.size)],
    curve: if rng.below(5) == 0 { 0.01 } else { 0.0 },
    red: if rng.below(5) == 0 { 0.0 } else { 0.6 },
    variance: if rng.below(3) == 0 { 0.0 } else { 0.02 },
  })

  rarity = 1 << (5 + rng.below(8))
  Scene(width, height, (x, y) => {
    if rng.below(rarity) == 0 { return any_pixel(edit rng) }

    patch = patches.last_where(patch => patch.left <= x and patch.top <= y) else patches[0]
    albedo = Rgb { r: patch.red, g: 0.5, b: 0.2 + 0.1 * F32(x % 3) }
    Pixel {
      color: albedo * (if rng.below(100) == 0 { 30.0 } else { 0.8 + 0.4 * F32(rng.float()) }),
      albedo,
      depth: 4.0 + 0.002 * F32(x + 2 * y),
      normal: Vec3 { x: patch.tilt, y: patch.curve * F32(y), z: 1.0 },
      object: patch.object,
      variance: patch.variance,
    }
  })
}

// A low picture that's over 1,024 pixels wide. It's a flat wall with a few stretches of slats or
// curves, which are in other places in each row.
pub fn any_facade(edit rng: random.Rng) -> Scene {
  var remaining = 0, is_curved = false
  truth = Scene(1025 + rng.below(2100), 1 + rng.below(2), (x, _) => {
    if rng.below(200) == 0 { (remaining, is_curved) = (rng.below(60), rng.below(2) == 0) }
    if remaining == 0 { return Pixel {} }

    remaining -= 1
    if is_curved {
      Pixel { normal: Vec3 { x: 0.01 * F32(remaining / 8), y: 0.0, z: 1.0 } }
    } else {
      Pixel { object: u32(x % 2) }
    }
  })

  grainy(truth, 0.4, 1)
}

// One object with no grain, whose pixels are scattered among a few textured surfaces. Each has its
// own light, and differs from the others in depth, direction or which channels are black. Those
// still give off light, as a lamp or a glossy tile does. Also returns each pixel's surface.
pub fn any_mosaic(edit rng: random.Rng) -> (Scene, List<Int>) {
  (width, height) = (1 + rng.below(20), 1 + rng.below(5))
  far = [F32(4.1), 40.0, F32.infinity()][rng.below(3)]
  turn = F32(30 + rng.below(150)).to_radians()
  turned = Vec3 { x: turn.sin(), y: 0.0, z: turn.cos() }

  // None is bright enough beside another to be a firefly.
  lights = List.filled_by(32, _ => F32(1.0 + 6.0 * rng.float()))

  // A surface's number has a bit for each way that it may differ.
  first = rng.below(32)
  choices = [first, first ^ (1 << rng.below(5)), rng.below(32)]
  surfaces = List.filled_by(width * height, _ => choices[rng.below(3)])
  scene = Scene(width, height, (x, y) => {
    surface = surfaces[y * width + x]
    levels = [1, 2, 4].map(bit => {
      if (surface & bit) == 0 { F32(0.1 + 0.8 * rng.float()) } else { F32(0) }
    })

    albedo = rgb_at(levels, 0)
    Pixel {
      color: albedo.map(channel => if channel == 0.0 { 1.0 } else { channel }) * lights[surface],
      albedo,
      depth: if (surface & 8) == 0 { 4.0 } else { far },
      normal: if (surface & 16) == 0 { Pixel {}.normal } else { turned },
      variance: 1e4,
    }
  })

  (scene, surfaces)
}

// Normals that are 0.5 apart just fail to agree.
const tilts: [F32; 5] = [0.0, 0.0, 0.1, 0.49, 0.5]

// It covers everything below and to the right of its corner.
type Patch { left: Int, top: Int, object: u32, tilt: F32, curve: F32, red: F32, variance: F32 }

const odd_values: [F32; 15] = [
  0.0,
  -0.0,
  1e-44,
  1e-20,
  50.0,
  1e12,
  1e24,
  F32.max_value(),
  -1e-44,
  -1e-6,
  -0.05,
  -1.0,
  F32.infinity(),
  -F32.infinity(),
  F32.nan(),
]

pub fn any_pixel(edit rng: random.Rng) -> Pixel {
  Pixel {
    color: Rgb {
      r: any_value(edit rng, 0.0, 1.0),
      g: any_value(edit rng, 0.0, 1.0),
      b: any_value(edit rng, 0.0, 1.0),
    },
    albedo: Rgb { r: any_value(edit rng, 0.2, 0.9), g: any_value(edit rng, 0.2, 0.9), b: 0.5 },
    depth: any_value(edit rng, 4.0, 4.03),
    normal: Vec3 { x: any_value(edit rng, 0.0, 0.2), y: 0.0, z: 1.0 },
    object: match rng.below(9) {
      0 | 1 => u32(1 + rng.below(2)) << 30
      2 => any_other_object(edit rng)
      else => 0
    },
    variance: if rng.below(10) == 0 { 0.0 } else { any_value(edit rng, 0.0, 0.2) },
  }
}

// Returns a pixel that has some zeros and perhaps a tiny variance, and then the same one as
// rounding or a conversion to RGB might leave it, with those slightly below zero.
pub fn with_slight_negatives(pixel: Pixel, edit rng: random.Rng) -> (Pixel, Pixel) {
  (color, low_color) = with_low_channels(pixel.color, edit rng)
  (albedo, low_albedo) = with_low_channels(pixel.albedo, edit rng)
  tiny = any_up_to(F64(luminance(color)).powi(2) / 10_000.0, edit rng)
  (variance, low_variance) = if rng.below(3) == 0 {
    (tiny, -tiny)
  } else {
    (pixel.variance, pixel.variance)
  }

  (
    Pixel { ..pixel, color, albedo, variance },
    Pixel { ..pixel, color: low_color, albedo: low_albedo, variance: low_variance },
  )
}

fn with_low_channels(color: Rgb, edit rng: random.Rng) -> (Rgb, Rgb) {
  var zeroed = channels(color), low = channels(color)
  untouched = rng.below(3)
  for i in 0..3 {
    below = any_up_to(F64(zeroed[untouched]) / 8.0, edit rng)
    if i != untouched and below > 0.0 and rng.below(3) == 0 { (zeroed[i], low[i]) = (0.0, -below) }
  }

  (rgb_at(zeroed, 0), rgb_at(low, 0))
}

fn any_up_to(limit: F64, edit rng: random.Rng) -> F32 {
  value = F32(limit * rng.float())
  if F64(value) <= limit { value } else { 0.0 }
}

// Usually one that dims a few of a scene's pixels, or most of them, and sometimes an odd one.
pub fn any_ceiling(edit rng: random.Rng) -> Ceiling {
  match rng.below(4) {
    0 => odd_ceilings[rng.below(odd_ceilings.size)]
    1 => 1.0 + 20.0 * rng.float()
    else => 0.1 + 0.9 * rng.float()
  }
}

const odd_ceilings: [Ceiling; 8] = [5e-324, 1e-44, 1e-30, 1e-20, 50.0, 1e11, 1e12, 1e300]

// Any number but 0. Half of them have a single bit, since a hash may differ from another in any
// one.
pub fn any_other_object(edit rng: random.Rng) -> u32 {
  if rng.below(2) == 0 { u32(1) << rng.below(32) } else { u32(1 + rng.below(u32.max_value())) }
}

// Usually returns a value between `low` and `high`, and sometimes an odd one.
fn any_value(edit rng: random.Rng, low: F32, high: F32) -> F32 {
  if rng.below(25) == 0 { return odd_values[rng.below(odd_values.size)] }
  low + (high - low) * F32(rng.float())
}
