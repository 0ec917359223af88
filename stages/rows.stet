// What the stages know about one row of pixels.
//
// A row's list has a *plane* for each number, one after another, so that a run is a single load.
// Each plane has a run of zeros before the first pixel and after the last. Zeros stand for an
// invalid pixel, which gives no light, so no stage has to test for the picture's edges.

import shading { Rgb }
import vectors { Vec3 }
import ../model/pixels { Guide, is_real, screened }
import ../model/steps { Detail }
import ../plain/lighting { Light, luminance }
import ./runs { Colors, Floats, Labels, load_labels, run_size, store_labels }

// The size of a plane. A pixel's *place* in it is `run_size` more than its column.
pub type Stride = Int where 3 * run_size <= it <= (1 << 56) + 3 * run_size

pub fn stride_for(width: Size) -> Stride {
  require width > 0

  width.round_up(run_size) + 2 * run_size
}

// A run's light, the variance of its luminance, and that luminance.
pub data Lights { color: Colors, variance: Floats, luminance: Floats }

// A pass gives another object's light a weight of zero, but zero times an infinity is a NaN. The
// limits on a valid pixel should rule one out, and screening makes sure that none is ever stored.
pub inline fn Lights.new(color: Colors, variance: Floats) -> Lights {
  claim result.is_sound()
  claim every lane in 0..run_size {
    identical(
      result.lane(lane),
      screened(Light { color: color.lane(lane), variance: variance.lanes[lane] }),
    )
  }

  real = color.map(channel => screen(channel))
  Lights { color: real, variance: screen(variance), luminance: real.luminance() }
}

inline fn screen(values: Floats) -> Floats {
  values.only(lane => (0.0 <= values.lanes[lane]) & (values.lanes[lane] <= F32.max_value()))
}

pub spec fn Lights.lane(self, lane: Int) -> Light {
  require 0 <= lane < run_size

  Light { color: @color.lane(lane), variance: @variance.lanes[lane] }
}

pub spec fn Lights.is_sound(self) -> Bool {
  every lane in 0..run_size {
    is_real(@lane(lane)) and identical(@luminance.lanes[lane], luminance(@color.lane(lane)))
  }
}

// For claims, which can read any place.
spec fn number(planes: [F32], at: Int) -> F32 { planes.get(at) else 0.0 }

// The planes are in the order that a pass first reads them, which makes their addresses cheaper.
const variance_plane = 0
const luminance_plane = 1
const red_plane = 2
const green_plane = 3
const blue_plane = 4
const light_planes = 5

pub type LightRow { planes: List<F32> = [] }
  claim every place in 0..@planes.size / light_planes {
    is_real(@light(place)) and identical(@luminance(place), luminance(@light(place).color))
  }

pub fn LightRow.new() -> LightRow { LightRow {} }

pub spec fn LightRow.light(self, place: Int) -> Light {
  stride = @planes.size / light_planes
  color = Rgb {
    r: number(@planes, red_plane * stride + place),
    g: number(@planes, green_plane * stride + place),
    b: number(@planes, blue_plane * stride + place),
  }

  Light { color, variance: number(@planes, variance_plane * stride + place) }
}

spec fn LightRow.luminance(self, place: Int) -> F32 {
  number(@planes, luminance_plane * (@planes.size / light_planes) + place)
}

pub inline fn LightRow.fits(self, stride: Stride) -> Bool { @planes.size == light_planes * stride }

pub inline fn LightRow.prepare(edit self, stride: Stride) {
  if not @fits(stride) { @planes = List.filled(light_planes * stride, 0.0) }
}

pub inline fn LightRow.at(self, stride: Stride, place: Int) -> Lights {
  claim if @fits(stride) and 0 <= place <= stride - run_size {
    every lane in 0..run_size {
      identical(result.lane(lane), @light(place + lane))
        and identical(result.luminance.lanes[lane], luminance(@light(place + lane).color))
    }
  }

  Lights {
    variance: Floats.load(@planes, variance_plane * stride + place),
    luminance: Floats.load(@planes, luminance_plane * stride + place),
    color: Colors {
      red: Floats.load(@planes, red_plane * stride + place),
      green: Floats.load(@planes, green_plane * stride + place),
      blue: Floats.load(@planes, blue_plane * stride + place),
    },
  }
}

pub inline fn LightRow.color_at(self, stride: Stride, place: Int) -> Rgb {
  Rgb {
    r: @planes[red_plane * stride + place],
    g: @planes[green_plane * stride + place],
    b: @planes[blue_plane * stride + place],
  }
}

// Asks for the run that a pass will read from one plane.
pub inline fn LightRow.prefetch(self, stride: Stride, plane: Int, place: Int) {
  if plane < light_planes { @planes.prefetch(plane * stride + place) }
}

pub inline fn LightRow.set(edit self, stride: Stride, place: Int, lights: Lights) {
  proved require @fits(stride), 0 <= place <= stride - run_size, lights.is_sound()

  claim every at in 0..stride {
    identical(
      @light(at),
      if place <= at < place + run_size { lights.lane(at - place) } else { (old self).light(at) },
    )
  }

  lights.variance.store(edit @planes, variance_plane * stride + place)
  lights.luminance.store(edit @planes, luminance_plane * stride + place)
  lights.color.red.store(edit @planes, red_plane * stride + place)
  lights.color.green.store(edit @planes, green_plane * stride + place)
  lights.color.blue.store(edit @planes, blue_plane * stride + place)
}

// What the guides say about a run.
pub data Surfaces {
  object: Labels,
  kind: Labels,
  // One over the depth.
  nearness: Floats,
  normal_x: Floats,
  normal_y: Floats,
  normal_z: Floats,
}

// A pixel's *kind* is either `invalid`, or `valid` with a bit for each channel whose albedo is too
// dark to tell anything about the light. `invalid` has to be 0, since that's what pads a row.
pub const invalid: u32 = 0
pub const valid: u32 = 8
pub const dark_red: u32 = 1
pub const dark_green: u32 = 2
pub const dark_blue: u32 = 4

pub spec fn Surfaces.lane(self, lane: Int) -> Guide? {
  require 0 <= lane < run_size

  if @kind[lane] == invalid { return none }

  normal = Vec3 { x: @normal_x.lanes[lane], y: @normal_y.lanes[lane], z: @normal_z.lanes[lane] }
  Guide { object: @object[lane], kind: @kind[lane], nearness: @nearness.lanes[lane], normal }
}

// Whether light may pass between two pixels. That's also true of two invalid ones, which have none.
pub inline fn Surfaces.can_share(self, other: Surfaces, lane: Int) -> Bool {
  (@object[lane] == other.object[lane]) & (@kind[lane] == other.kind[lane])
}

// The planes of a GuideRow's `labels`.
const object_plane = 0
const kind_plane = 1
const face_plane = 2
const label_planes = 3

// Those of its floats.
const nearness_plane = 0
const normal_x_plane = 1
const normal_y_plane = 2
const normal_z_plane = 3
const guide_planes = 4

pub type GuideRow {
  pub readonly labels: List<u32> = [],
  planes: List<F32> = [],
  // A bit for each run of a plane, which is set if it has a pixel whose face has no number.
  pub curved_runs: List<u64> = [],
}
  // The runs at the ends stay invalid, however often the row is reused.
  claim every place in 0..@labels.size / label_planes {
    stride = @labels.size / label_planes
    if place < run_size or place >= stride - run_size {
      @labels[kind_plane * stride + place] == invalid and @labels[face_plane * stride + place] == 0
    }
  }

pub fn GuideRow.new() -> GuideRow { GuideRow {} }

pub spec fn GuideRow.stride(self) -> Int { @labels.size / label_planes }

// This is none for an invalid pixel, and outside the row.
pub spec fn GuideRow.guide(self, place: Int) -> Guide? {
  stride = @stride()
  if place < 0 or place >= stride or @labels[kind_plane * stride + place] == invalid { return none }

  Guide {
    object: @labels[object_plane * stride + place],
    kind: @labels[kind_plane * stride + place],
    nearness: number(@planes, nearness_plane * stride + place),
    normal: Vec3 {
      x: number(@planes, normal_x_plane * stride + place),
      y: number(@planes, normal_y_plane * stride + place),
      z: number(@planes, normal_z_plane * stride + place),
    },
  }
}

pub spec fn GuideRow.is_real(self) -> Bool {
  every place in 0..@stride() {
    if @guide(place) is some(guide) { guide.is_real() }
  }
}

pub inline fn GuideRow.fits(self, stride: Stride) -> Bool {
  @labels.size == label_planes * stride
    and @planes.size == guide_planes * stride
    and 64 * run_size * @curved_runs.size >= stride
}

pub inline fn GuideRow.prepare(edit self, stride: Stride) {
  if @labels.size != label_planes * stride { @labels = List.filled(label_planes * stride, invalid) }
  @planes.grow_to(guide_planes * stride, 0.0)
  @curved_runs.grow_to(stride.ceil_div(64 * run_size), 0)
}

// The faces' numbers, which faces.stet describes.
pub inline fn GuideRow.faces(self, stride: Stride) -> [u32] { @labels[face_plane * stride..] }

pub spec fn GuideRow.face(self, place: Int) -> u32 {
  @labels.get(face_plane * @stride() + place) else 0
}

pub spec fn is_curved(curved_runs: [u64], run: Int) -> Bool {
  opaque
  run >= 0 and has_bit(curved_runs.get(run / 64) else 0, run % 64)
}

pub inline fn GuideRow.set_faces(edit self, stride: Stride, place: Int, numbers: Labels) {
  proved require @fits(stride), run_size <= place <= stride - 2 * run_size

  claim every at in 0..stride { identical(@guide(at), (old self).guide(at)) }
  claim every at in 0..stride {
    @face(at)
      == if place <= at < place + run_size { numbers[at - place] } else { (old self).face(at) }
  }

  store_labels(numbers, edit @labels, face_plane * stride + place)
}

pub inline fn GuideRow.at(self, stride: Stride, place: Int) -> Surfaces {
  claim if @fits(stride) and 0 <= place <= stride - run_size {
    every lane in 0..run_size { identical(result.lane(lane), @guide(place + lane)) }
  }

  Surfaces {
    object: load_labels(@labels, object_plane * stride + place),
    kind: load_labels(@labels, kind_plane * stride + place),
    nearness: Floats.load(@planes, nearness_plane * stride + place),
    normal_x: Floats.load(@planes, normal_x_plane * stride + place),
    normal_y: Floats.load(@planes, normal_y_plane * stride + place),
    normal_z: Floats.load(@planes, normal_z_plane * stride + place),
  }
}

pub inline fn GuideRow.kind_at(self, stride: Stride, place: Int) -> u32 {
  @labels[kind_plane * stride + place]
}

pub inline fn GuideRow.object_at(self, stride: Stride, place: Int) -> u32 {
  @labels[object_plane * stride + place]
}

pub inline fn GuideRow.normal_at(self, stride: Stride, place: Int) -> Vec3<F32> {
  Vec3 {
    x: @planes[normal_x_plane * stride + place],
    y: @planes[normal_y_plane * stride + place],
    z: @planes[normal_z_plane * stride + place],
  }
}

// A pass over flat faces only reads the nearness and the faces, and any other reads all but the
// faces.
pub inline fn GuideRow.prefetch(self, stride: Stride, plane: Int, place: Int, is_flat: Bool) {
  at = plane * stride + place
  if plane < guide_planes and (not is_flat or plane == nearness_plane) { @planes.prefetch(at) }
  if plane < label_planes and is_flat == (plane == face_plane) { @labels.prefetch(at) }
}

pub inline fn GuideRow.set(edit self, stride: Stride, place: Int, surfaces: Surfaces) {
  proved require @fits(stride), run_size <= place <= stride - 2 * run_size

  claim every at in 0..stride {
    identical(
      @guide(at),
      if place <= at < place + run_size { surfaces.lane(at - place) } else { (old self).guide(at) },
    )
  }

  store_labels(surfaces.object, edit @labels, object_plane * stride + place)
  store_labels(surfaces.kind, edit @labels, kind_plane * stride + place)
  surfaces.nearness.store(edit @planes, nearness_plane * stride + place)
  surfaces.normal_x.store(edit @planes, normal_x_plane * stride + place)
  surfaces.normal_y.store(edit @planes, normal_y_plane * stride + place)
  surfaces.normal_z.store(edit @planes, normal_z_plane * stride + place)
}

// What's found about a run before the passes.
pub data Details {
  // The change in nearness from one pixel to the next.
  slope_x: Floats,
  slope_y: Floats,
  // The most that a neighbor's standard deviation counts for.
  tolerance: Floats,
  // The share of the light that survived firefly taming.
  kept: Floats,
}

pub spec fn Details.lane(self, lane: Int) -> Detail {
  require 0 <= lane < run_size

  Detail {
    slope_x: @slope_x.lanes[lane],
    slope_y: @slope_y.lanes[lane],
    tolerance: @tolerance.lanes[lane],
    kept: @kept.lanes[lane],
  }
}

const slope_x_plane = 0
const slope_y_plane = 1
const tolerance_plane = 2
const kept_plane = 3
const detail_planes = 4

pub type DetailRow { planes: List<F32> = [] }

pub fn DetailRow.new() -> DetailRow { DetailRow {} }

pub spec fn DetailRow.detail(self, place: Int) -> Detail {
  stride = @planes.size / detail_planes
  Detail {
    slope_x: number(@planes, slope_x_plane * stride + place),
    slope_y: number(@planes, slope_y_plane * stride + place),
    tolerance: number(@planes, tolerance_plane * stride + place),
    kept: number(@planes, kept_plane * stride + place),
  }
}

pub inline fn DetailRow.fits(self, stride: Stride) -> Bool {
  @planes.size == detail_planes * stride
}

pub inline fn DetailRow.prepare(edit self, stride: Stride) {
  @planes.grow_to(detail_planes * stride, 0.0)
}

pub inline fn DetailRow.at(self, stride: Stride, place: Int) -> Details {
  claim if @fits(stride) and 0 <= place <= stride - run_size {
    every lane in 0..run_size { identical(result.lane(lane), @detail(place + lane)) }
  }

  Details {
    slope_x: Floats.load(@planes, slope_x_plane * stride + place),
    slope_y: Floats.load(@planes, slope_y_plane * stride + place),
    tolerance: Floats.load(@planes, tolerance_plane * stride + place),
    kept: Floats.load(@planes, kept_plane * stride + place),
  }
}

pub inline fn DetailRow.kept_at(self, stride: Stride, place: Int) -> F32 {
  @planes[kept_plane * stride + place]
}

// A pass doesn't read `kept`.
pub inline fn DetailRow.prefetch(self, stride: Stride, plane: Int, place: Int) {
  if plane < detail_planes and plane != kept_plane { @planes.prefetch(plane * stride + place) }
}

pub inline fn DetailRow.set(edit self, stride: Stride, place: Int, details: Details) {
  proved require @fits(stride), 0 <= place <= stride - run_size

  claim every at in 0..stride {
    identical(
      @detail(at),
      if place <= at < place + run_size { details.lane(at - place) } else { (old self).detail(at) },
    )
  }

  details.slope_x.store(edit @planes, slope_x_plane * stride + place)
  details.slope_y.store(edit @planes, slope_y_plane * stride + place)
  details.tolerance.store(edit @planes, tolerance_plane * stride + place)
  details.kept.store(edit @planes, kept_plane * stride + place)
}

// A row that a stage reads.
pub data Source { guides: read GuideRow, lights: read LightRow }

pub inline fn Source.fits(self, stride: Stride) -> Bool {
  @guides.fits(stride) and @lights.fits(stride)
}
