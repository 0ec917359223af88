// Numbers the flat faces that most of a building is made of.
//
// A *face* is all the pixels that have one object, kind and normal. It only gets a number if it's
// turned too far from its object's other numbered faces to share light with them. So between
// numbered pixels, comparing the numbers does the work of comparing all five guides, which saves a
// pass a quarter of its arithmetic and a third of its loads. Going without a number is slower, but
// always right.

import masks
import vectors { Vec3 }
import cpu/simd512
import ../plain/guides { max_normal_distance }
import ./rows { GuideRow, Stride, Surfaces, invalid }
import ./runs { labels_of, run_size, store_labels }

type Face { normal: Vec3<F32>, number: u32 }

pub type Faces { by_object_and_kind: Map<u64, List<Face>> = Map(), count: u32 = 0 }

pub fn Faces.new() -> Faces { Faces {} }

// Invalid pixels have the number 0, and this stands for none.
const curved = u32.max_value()

// Past these, looking faces up would cost more than it saves.
const max_faces = 1 << 14
const max_faces_per_object = 8
const max_faces_per_run = 6

// Fills in a row's `faces` and `curved_runs`.
pub simd fn Faces.number(edit self, stride: Stride, edit row: GuideRow) {
  require row.fits(stride)

  simd512.enable()
  row.curved_runs.fill(0)
  var last: u32? = 0  // The number of the pixel to the left, if it was looked up.
  for run in 1..stride / run_size - 1 {
    place = run * run_size
    (own, left) = (row.at(stride, place), row.at(stride, place - 1))
    var starts = u64(~masks.bitmask_x16(lane => is_same_face(own, left, lane)))
    if starts.count_ones() > max_faces_per_run {
      row.curved_runs[run / 64] |= u64(1) << (run % 64)
      last = none
      continue
    }

    if last is none { starts |= 1 }

    var number = last else 0, numbers = [number; run_size]
    while starts != 0 {
      first = masks.first_set_bit(starts)
      number = @number_at(row, stride, place + first)
      numbers = labels_of(lane => if lane >= first { number } else { numbers[lane] })
      starts = masks.clear_first_set_bit(starts)
    }

    row.set_faces(stride, place, numbers)
    is_curved = masks.bitmask_x16(lane => numbers[lane] == curved) != 0
    row.curved_runs[run / 64] |= u64(is_curved) << (run % 64)
    last = number
  }
}

inline fn is_same_face(a: Surfaces, b: Surfaces, lane: Int) -> Bool {
  a.can_share(b, lane)
    & (a.normal_x.lanes[lane] == b.normal_x.lanes[lane])
    & (a.normal_y.lanes[lane] == b.normal_y.lanes[lane])
    & (a.normal_z.lanes[lane] == b.normal_z.lanes[lane])
}

fn Faces.number_at(edit self, row: GuideRow, stride: Stride, place: Size) -> u32 {
  kind = row.kind_at(stride, place)
  if kind == invalid { return 0 }

  (key, normal) = ((u64(kind) << 32) | row.object_at(place), row.normal_at(stride, place))
  if @by_object_and_kind.get(key) is some(faces) {
    if faces.first_where(face => not is_far(face.normal, normal)) is some(near) {
      return if near.normal == normal { near.number } else { curved }
    }

    if faces.size == max_faces_per_object { return curved }
  }

  if @count == max_faces { return curved }

  @count += 1
  @by_object_and_kind.get_or_insert(key, []).push(Face { normal, number: @count })
  @count
}

// This rounds as a pass does, so it's true only where a pass would find no agreement.
fn is_far(a: Vec3<F32>, b: Vec3<F32>) -> Bool {
  (a - b).length_squared() * (1.0 / (max_normal_distance * max_normal_distance)) >= 1.0
}
