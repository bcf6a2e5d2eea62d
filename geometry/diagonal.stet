// A segment rounded to whole numbers, which is how the index keeps it.

part proofs/diagonal

import ./arrow { Arrow }
import ./bounds { Bounds, around, holds_all_between }
import ./measure
import ./number { sign_of }
import ./plane { Point, way }
import ./readings {
  Range, ends_bound_readings, is_beside, lower_reading_is_bounded, readings_differ, reads_at_most,
  reads_like_its_corner, stride,
}
import ./segment { Segment }

// A diagonal of a segment's bounds. Its ends are the segment's own if those are whole, and
// otherwise within 1 of them in x and in y.
pub data Diagonal { bounds: Bounds, is_rising: Bool, is_exact: Bool = false }

pub fn Diagonal.of(edge: Segment) -> Diagonal {
  claim if edge.is_sound() { result.follows(edge) }

  (first, last) = (around(edge.start), around(edge.end))
  is_rising = edge.direction().x.sign() == edge.direction().y.sign()
  is_exact = first.is_point() and last.is_point()
  diagonal = Diagonal { bounds: first.joined(last), is_rising, is_exact }
  proof if edge.is_sound() { rounding_stays_beside(edge, first, last, diagonal) }
  diagonal
}

// The way from its left end to its right one.
pub fn Diagonal.step(self) -> (F64, F64) {
  (width, height) = @bounds.extent()
  rise = F64(u64(height))
  (F64(u64(width)), if @is_rising { rise } else { -rise })
}

pub spec fn Diagonal.follows(self, edge: Segment) -> Bool {
  opaque

  @bounds.holds(edge.start)
    and @bounds.holds(edge.end)
    and @bounds.left <= @bounds.right
    and @bounds.bottom <= @bounds.top
    and (is_beside(edge.start, @left_end(), @play()) and is_beside(edge.end, @right_end(), @play())
      or is_beside(edge.start, @right_end(), @play()) and is_beside(edge.end, @left_end(), @play()))
}

// Whether no box or strip could tell that the two are the distance apart.
pub spec fn Diagonal.seems_near(self, other: Diagonal, distance: Int) -> Bool {
  other.bounds.left <= other.bounds.right
    and other.bounds.bottom <= other.bounds.top
    and @bounds.is_within(other.bounds, max(distance - 1, 0))
    and @comes_within(other, distance)
}
