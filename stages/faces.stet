// Numbers the flat faces that most of a building is made of.
//
// A *face* is all the pixels that have one object, kind and normal. It only gets a number if it's
// turned too far from its object's other numbered faces to share light with them. So between
// numbered pixels, comparing the numbers does the work of comparing all five guides, which saves a
// pass a quarter of its arithmetic and a third of its loads. Going without a number is slower, but
// always right.

import masks
import vectors { Vec3 }
import cpu/simd512
import ../model/pixels { Guide, can_share }
import ../plain/guides { max_normal_distance }
import ./rows { GuideRow, Stride, Surfaces, invalid, is_curved }
import ./runs { Labels, labels_of, run_size, store_labels }

type Face { normal: Vec3<F32>, number: u32 }

pub type Faces {
  by_object_and_kind: Map<u64, List<Face>> = Map(),
  count: u32 = 0,
  // The first pixel that was given each number, from 1 up.
  pub readonly known: ProofOnly<List<Guide>> = proof_only([]),
}
  claim @known.size == @count and are_apart(@known)
  // The map has just those faces.
  claim every key, faces in @by_object_and_kind {
    every face in faces {
      @known.get(Int(face.number) - 1) is some(guide)
        and key == key_of(guide)
        and identical(face.normal, guide.normal)
    }
  }
  claim every i, guide in @known {
    @by_object_and_kind.get(key_of(guide)) is some(faces)
      and any face in faces { face.number == i + 1 }
  }

spec fn key_of(guide: Guide) -> u64 { u64(Int(guide.kind) * (1 << 32) + guide.object) }

// Whether no light can pass between any two of these faces.
pub spec fn are_apart(known: [Guide]) -> Bool {
  every i, a in known {
    every j, b in known {
      if i != j and can_share(a, b) { is_far(a.normal, b.normal) }
    }
  }
}

// Whether a pixel is on the face that has this number.
pub spec fn is_on_face(known: [Guide], pixel: Guide?, number: u32) -> Bool {
  guide = pixel else return number == 0
  known.get(Int(number) - 1) is some(face)
    and can_share(face, guide)
    and face.normal == guide.normal
}

// Whether each pixel before the place `end` has its face's number, or is in a run marked as curved.
pub spec fn is_numbered(known: [Guide], row: GuideRow, end: Int) -> Bool {
  opaque
  every place in 0..end {
    is_curved(row.curved_runs, place / run_size)
      or is_on_face(known, row.guide(place), row.face(place))
  }
}

pub spec fn is_extended(earlier: [Guide], known: [Guide]) -> Bool {
  earlier.size <= known.size and every i, face in earlier { identical(face, known[i]) }
}

pub proof fn stays_numbered(earlier: [Guide], known: [Guide], row: GuideRow, end: Int) {
  require is_extended(earlier, known), is_numbered(earlier, row, end)

  about is_extended(earlier, known), is_numbered(earlier, row, end)
  claim is_numbered(known, row, end)
}

pub fn Faces.new() -> Faces { Faces {} }

// Invalid pixels have the number 0, and this stands for none.
const curved = u32.max_value()

// Past these, looking faces up would cost more than it saves.
const max_faces = 1 << 14
const max_faces_per_object = 8
const max_faces_per_run = 6

// Fills in a row's `faces` and `curved_runs`.
pub simd fn Faces.number(edit self, stride: Stride, edit row: GuideRow) {
  require row.fits(stride)
  proved require stride % run_size == 0, row.is_real()

  claim is_numbered(@known, row, stride) and is_extended(old @known, @known)
  claim every place in 0..stride { identical(row.guide(place), (old row).guide(place)) }

  simd512.enable()
  row.curved_runs.fill(0)
  var last: u32? = 0  // The number of the pixel to the left, if it was looked up.
  for run in 1..stride / run_size - 1 {
    invariant is_numbered(@known, row, run * run_size) and is_extended(old @known, @known)

    place = run * run_size
    if @number_run(row, stride, place, last) is some(numbers) {
      row.set_faces(stride, place, numbers)
      mark(edit row.curved_runs, run, has_curved(numbers))
      last = numbers[run_size - 1]
    } else {
      mark(edit row.curved_runs, run, true)
      last = none
    }
  }
}

spec fn Faces.allows(self, pixel: Guide?, number: u32) -> Bool {
  number == curved or is_on_face(@known, pixel, number)
}

inline fn has_curved(numbers: Labels) -> Bool {
  claim result or every lane in 0..run_size { numbers[lane] != curved }

  masks.bitmask_x16(lane => numbers[lane] == curved) != 0
}

inline fn mark(edit curved_runs: [u64], run: Size, is_marked: Bool) {
  claim every other in 0..64 * curved_runs.size {
    is_curved(curved_runs, other)
      == (is_curved(old curved_runs, other) or (is_marked and other == run))
  }

  curved_runs[run / 64] |= u64(is_marked) << (run % 64)
}

// Returns none if the run has too many faces to look up. `last` is the number to its left.
inline fn Faces.number_run(
  edit self,
  row: GuideRow,
  stride: Stride,
  place: Size,
  last: u32?,
) -> Labels? {
  proved require row.fits(stride), row.is_real(), run_size <= place <= stride - run_size
  proved require if last is some(number) { @allows(row.guide(place - 1), number) }

  claim is_extended(old @known, @known)
  claim if result is some(numbers) {
    every lane in 0..run_size { @allows(row.guide(place + lane), numbers[lane]) }
  }

  var starts = face_starts(row, stride, place)
  if starts.count_ones() > max_faces_per_run { return none }
  if last is none { starts |= 1 }

  var numbers = [last else 0; run_size]
  spec var from = -1
  prove every lane in 0..run_size { has_bit(starts, lane) or continues_face(row, place + lane) }
  proof face_goes_on(row, place - 1, place + min(masks.first_set_bit(starts), run_size))
  while starts != 0 {
    invariant is_extended(old @known, @known) and starts < 1 << run_size
    invariant from < masks.first_set_bit(starts)
    invariant every lane in 0..run_size {
      lane <= from or has_bit(starts, lane) or continues_face(row, place + lane)
    }

    invariant every lane in 0..min(masks.first_set_bit(starts), run_size) {
      @allows(row.guide(place + lane), numbers[lane])
    }

    first = masks.first_set_bit(starts)
    number = @number_at(row, stride, place + first)
    numbers = labels_of(lane => if lane >= first { number } else { numbers[lane] })
    starts = masks.clear_first_set_bit(starts)
    spec from = first
    proof face_goes_on(row, place + first, place + min(masks.first_set_bit(starts), run_size))
  }

  numbers
}

// Whether a pixel is on the same face as the one to its left, or they're both invalid.
spec fn continues_face(row: GuideRow, place: Int) -> Bool {
  opaque
  are_alike(row.guide(place - 1), row.guide(place))
}

spec fn are_alike(a: Guide?, b: Guide?) -> Bool {
  if a is some(own) and b is some(other) {
    can_share(a, b) and own.normal == other.normal
  } else {
    a is none and b is none
  }
}

proof fn face_goes_on(row: GuideRow, start: Int, end: Int) {
  require every place in start + 1..end { continues_face(row, place) }
  decreases max(end - start, 0)
  claim every place in start + 1..end { are_alike(row.guide(start), row.guide(place)) }

  if end > start + 1 { face_goes_on(row, start, end - 1) }
}

// Returns a bit for each pixel of a run that may be on another face than the one to its left.
inline fn face_starts(row: GuideRow, stride: Stride, place: Size) -> u64 {
  proved require row.fits(stride), run_size <= place <= stride - run_size

  claim result < 1 << run_size
  claim every lane in 0..run_size { has_bit(result, lane) or continues_face(row, place + lane) }

  (own, left) = (row.at(stride, place), row.at(stride, place - 1))
  u64(masks.bitmask_x16(lane => not is_same_face(own, left, lane)))
}

inline fn is_same_face(a: Surfaces, b: Surfaces, lane: Int) -> Bool {
  a.can_share(b, lane)
    & (a.normal_x.lanes[lane] == b.normal_x.lanes[lane])
    & (a.normal_y.lanes[lane] == b.normal_y.lanes[lane])
    & (a.normal_z.lanes[lane] == b.normal_z.lanes[lane])
}

fn Faces.number_at(edit self, row: GuideRow, stride: Stride, place: Size) -> u32 {
  proved require row.fits(stride), row.is_real(), place < stride

  claim @allows(row.guide(place), result) and is_extended(old @known, @known)

  kind = row.kind_at(stride, place)
  if kind == invalid { return 0 }

  (key, normal) = ((u64(kind) << 32) | row.object_at(stride, place), row.normal_at(stride, place))
  if @by_object_and_kind.get(key) is some(faces) {
    if faces.first_where(face => not is_far(face.normal, normal)) is some(near) {
      return if near.normal == normal { near.number } else { curved }
    }

    if faces.size == max_faces_per_object { return curved }
  }

  if @count == max_faces { return curved }

  @count += 1
  @known = proof_only(@known + [row.guide(place) else never])
  @by_object_and_kind.get_or_insert(key, []).push(Face { normal, number: @count })
  @count
}

// This rounds as a pass does from either side, so it's true only where one would find no agreement.
pub inline fn is_far(a: Vec3<F32>, b: Vec3<F32>) -> Bool {
  scale = 1.0 / (max_normal_distance * max_normal_distance)
  (a - b).length_squared() * scale >= 1.0 and (b - a).length_squared() * scale >= 1.0
}
