// Rough outlines of segments in whole numbers, which tell quickly that two are far apart.

part proofs/bounds

import ./arrow { Arrow }
import ./measure
import ./number { Number, sign_of }
import ./plane { Point, way }
import ./segment { Segment }

// A rectangle that includes its border.
pub data Bounds { left: Int, bottom: Int, right: Int, top: Int }

pub spec fn Bounds.holds(self, point: Point) -> Bool {
  (at, scale) = (point.scaled.value(), point.scale.value())
  @left * scale <= at.x <= @right * scale and @bottom * scale <= at.y <= @top * scale
}

pub spec fn Bounds.hugs(self, point: Point) -> Bool {
  @holds(point) and @left <= @right <= @left + 1 and @bottom <= @top <= @bottom + 1
}

pub spec fn Bounds.contains(self, other: Bounds) -> Bool {
  @left <= other.left and other.right <= @right and @bottom <= other.bottom and other.top <= @top
}

pub spec fn Bounds.is_within(self, other: Bounds, gap: Int) -> Bool {
  @left - gap <= other.right
    and other.left <= @right + gap
    and @bottom - gap <= other.top
    and other.bottom <= @top + gap
}

pub fn around(point: Point) -> Bounds {
  claim result.hugs(point)

  (left, right) = floor_and_ceiling(point.scaled.x, point.scale)
  (bottom, top) = floor_and_ceiling(point.scaled.y, point.scale)
  Bounds { left, bottom, right, top }
}

fn floor_and_ceiling(scaled: Number, scale: Number) -> (Int, Int) {
  claim if scale.value() > 0 {
    result.0 * scale.value() <= scaled.value() <= result.1 * scale.value()
  }

  claim result.0 <= result.1 <= result.0 + 1

  if scale is :small(1) and scaled is :small(whole) { return (whole, whole) }
  floor = scaled.floor_div(scale)
  :small(low) = floor else panic("every point lies between the caller's coordinates")
  (low, if floor.times(scale) == scaled { low } else { low + 1 })
}

pub fn Bounds.joined(self, other: Bounds) -> Bounds {
  Bounds {
    left: min(@left, other.left),
    bottom: min(@bottom, other.bottom),
    right: max(@right, other.right),
    top: max(@top, other.top),
  }
}

pub fn Bounds.within(self, other: Bounds) -> Bounds {
  Bounds {
    left: max(@left, other.left),
    bottom: max(@bottom, other.bottom),
    right: min(@right, other.right),
    top: min(@top, other.top),
  }
}

// It stops at the ends of Int's range, since nothing lies beyond them.
pub fn Bounds.grown(self, margin: Int) -> Bounds {
  Bounds {
    left: @left.saturating_sub(margin),
    bottom: @bottom.saturating_sub(margin),
    right: @right.saturating_add(margin),
    top: @top.saturating_add(margin),
  }
}

pub fn Bounds.meets(self, other: Bounds) -> Bool {
  @left <= other.right and other.left <= @right and @bottom <= other.top and other.bottom <= @top
}

pub fn Bounds.extent(self) -> (i128, i128) { (i128(@right) - @left, i128(@top) - @bottom) }

// The gap between two in x, plus the gap in y.
pub fn Bounds.gap_to(self, other: Bounds) -> i128 {
  (width, height) = @within(other).extent()
  max(-width, 0) + max(-height, 0)
}

// Rounding may put this off by one, which only affects how well the index is balanced.
pub fn Bounds.center(self) -> (Int, Int) { (@left / 2 + @right / 2, @bottom / 2 + @top / 2) }

// A diagonal of a segment's bounds, whose ends are within 1 of the segment's in x and in y.
pub data Diagonal { bounds: Bounds, is_rising: Bool }

pub fn Diagonal.of(edge: Segment) -> Diagonal {
  claim if edge.is_sound() { result.follows(edge) }

  (first, last) = (around(edge.start), around(edge.end))
  is_rising = edge.direction().x.sign() == edge.direction().y.sign()
  diagonal = Diagonal { bounds: first.joined(last), is_rising }
  proof if edge.is_sound() { rounding_stays_beside(edge, first, last, diagonal) }
  diagonal
}

// Returns a number that's more than a segment's length, but not by much.
pub fn length_bound(edge: Segment) -> i128 {
  claim result > 0
  claim measure.are_closer_than(edge.start, edge.end, result)

  box = around(edge.start).joined(around(edge.end))
  (width, height) = box.extent()
  proof shorter_than_around(box, edge.start, edge.end, width + height + 1)
  width + height + 1
}

pub spec fn Diagonal.follows(self, edge: Segment) -> Bool {
  opaque

  @bounds.holds(edge.start)
    and @bounds.holds(edge.end)
    and @bounds.left <= @bounds.right
    and @bounds.bottom <= @bounds.top
    and (is_beside(edge.start, @left_end()) and is_beside(edge.end, @right_end())
      or is_beside(edge.start, @right_end()) and is_beside(edge.end, @left_end()))
}

// Whether no box or strip could tell that the two are the distance apart.
pub spec fn Diagonal.seems_near(self, other: Diagonal, distance: Int) -> Bool {
  other.bounds.left <= other.bounds.right
    and other.bounds.bottom <= other.bounds.top
    and @bounds.is_within(other.bounds, max(distance - 1, 0))
    and every gauge: Arrow { @reads_near(other, gauge, distance) }
}

// A slanted strip, in which run * y - rise * x is between low and high. Long slanted segments that
// run side by side have nearly the same bounds, but they're in different strips.
pub type Strip { run: Size, rise: Int, low: i128, high: i128 }

pub spec fn Strip.holds(self, diagonal: Diagonal) -> Bool {
  @low <= -diagonal.highest(@gauge().times(-1)) and diagonal.highest(@gauge()) <= @high
}

// Returns the strip that runs along a diagonal and just holds it.
pub fn Strip.along(diagonal: Diagonal) -> Strip {
  claim result.holds(diagonal)

  // The slope only has to be close, and keeping it short lets the products fit.
  (width, height) = diagonal.bounds.extent()
  shrink = max(width, height) / (1 << 30) + 1
  rise = Int(height / shrink)
  var strip = Strip {
    run: Int(width / shrink),
    rise: if diagonal.is_rising { rise } else { -rise },
    low: 0,
    high: 0,
  }

  (strip.low, strip.high) = strip.range_of(diagonal)
  strip
}

pub fn Strip.take_in(edit self, diagonal: Diagonal) {
  claim @holds(diagonal) and every other: Diagonal { not (old self).holds(other) or @holds(other) }

  (low, high) = @range_of(diagonal)
  (@low, @high) = (min(@low, low), max(@high, high))
}

// This is true if the diagonal's segment is within the distance of a segment that was taken in.
pub fn Strip.may_be_near(self, diagonal: Diagonal, distance: Int) -> Bool {
  claim result == @reaches(diagonal, distance)

  // Each of the two diagonals may be 1 away from its segment.
  slack = (i128(distance) + 2) * (@run + @rise.abs())
  (low, high) = @range_of(diagonal)
  low - slack <= @high and @low <= high + slack
}

// The same for any segment inside the bounds. The diagonal that leans against the strip spans them.
pub fn Strip.may_be_near_bounds(self, bounds: Bounds, distance: Int) -> Bool {
  claim result == @reaches_bounds(bounds, distance)

  @may_be_near(Diagonal { bounds, is_rising: @rise < 0 }, distance)
}

fn Strip.range_of(self, diagonal: Diagonal) -> (i128, i128) {
  claim result.0 == -diagonal.highest(@gauge().times(-1)) and result.1 == diagonal.highest(@gauge())

  Bounds { left, bottom, right, top } = diagonal.bounds
  (left_y, right_y) = if diagonal.is_rising { (bottom, top) } else { (top, bottom) }
  at_left = i128(@run) * left_y - i128(@rise) * left
  at_right = i128(@run) * right_y - i128(@rise) * right
  (min(at_left, at_right), max(at_left, at_right))
}
