// Upright boxes in whole numbers, which tell quickly that two segments are far apart.

part proofs/bounds

import ./arrow { Arrow }
import ./measure
import ./number { Number }
import ./plane { Point, way }
import ./readings { Range, ends_bound_readings, is_short }
import ./segment { Segment }

// A rectangle that includes its border.
pub data Bounds { left: Int, bottom: Int, right: Int, top: Int }

pub spec fn Bounds.holds(self, point: Point) -> Bool {
  (at, scale) = (point.scaled.value(), point.scale.value())
  @left * scale <= at.x <= @right * scale and @bottom * scale <= at.y <= @top * scale
}

pub spec fn Bounds.hugs(self, point: Point) -> Bool {
  @holds(point) and @left <= @right <= @left + 1 and @bottom <= @top <= @bottom + 1
}

pub spec fn Bounds.contains(self, other: Bounds) -> Bool {
  @left <= other.left and other.right <= @right and @bottom <= other.bottom and other.top <= @top
}

pub spec fn Bounds.is_within(self, other: Bounds, gap: Int) -> Bool {
  @left - gap <= other.right
    and other.left <= @right + gap
    and @bottom - gap <= other.top
    and other.bottom <= @top + gap
}

pub fn around(point: Point) -> Bounds {
  claim result.hugs(point)

  (left, right) = floor_and_ceiling(point.scaled.x, point.scale)
  (bottom, top) = floor_and_ceiling(point.scaled.y, point.scale)
  Bounds { left, bottom, right, top }
}

fn floor_and_ceiling(scaled: Number, scale: Number) -> (Int, Int) {
  claim if scale.value() > 0 {
    result.0 * scale.value() <= scaled.value() <= result.1 * scale.value()
  }

  claim result.0 <= result.1 <= result.0 + 1

  if scale is :small(1) and scaled is :small(whole) { return (whole, whole) }
  floor = scaled.floor_div(scale)
  :small(low) = floor else panic("every point lies between the caller's coordinates")
  (low, if floor.times(scale) == scaled { low } else { low + 1 })
}

pub fn Bounds.joined(self, other: Bounds) -> Bounds {
  Bounds {
    left: min(@left, other.left),
    bottom: min(@bottom, other.bottom),
    right: max(@right, other.right),
    top: max(@top, other.top),
  }
}

// If the two don't meet, its sides are the wrong way around, and as far apart as the two are.
pub fn Bounds.intersection(self, other: Bounds) -> Bounds {
  Bounds {
    left: max(@left, other.left),
    bottom: max(@bottom, other.bottom),
    right: min(@right, other.right),
    top: min(@top, other.top),
  }
}

// It stops at the ends of Int's range, since nothing lies beyond them.
pub fn Bounds.grown(self, margin: Int) -> Bounds {
  Bounds {
    left: @left.saturating_sub(margin),
    bottom: @bottom.saturating_sub(margin),
    right: @right.saturating_add(margin),
    top: @top.saturating_add(margin),
  }
}

pub fn Bounds.surrounds(self, other: Bounds) -> Bool {
  @left <= other.left and other.right <= @right and @bottom <= other.bottom and other.top <= @top
}

pub fn Bounds.meets(self, other: Bounds) -> Bool {
  @left <= other.right and other.left <= @right and @bottom <= other.top and other.bottom <= @top
}

pub fn Bounds.is_point(self) -> Bool { @left == @right and @bottom == @top }

pub fn Bounds.extent(self) -> (i128, i128) { (i128(@right) - @left, i128(@top) - @bottom) }

pub fn Bounds.longer_side(self) -> u64 {
  (width, height) = @extent()
  max(u64(width), u64(height))
}

// This is true if two are within the distance. It only looks from corner to corner, since growing
// one of them already tells how near they are from side to side.
pub inline fn Bounds.may_be_near(self, other: Bounds, distance: Int) -> Bool {
  claim if @reaches(other, distance) { result }

  if @left <= other.right and other.left <= @right { return true }
  if @bottom <= other.top and other.bottom <= @top { return true }
  x = Int.of(max(i128(other.left) - @right, i128(@left) - other.right)) else return false
  y = Int.of(max(i128(other.bottom) - @top, i128(@bottom) - other.top)) else return false
  i128(x) * x + i128(y) * y <= i128(distance) * distance
}

// The gap between two in x, plus the gap in y.
pub fn Bounds.gap_to(self, other: Bounds) -> i128 {
  (width, height) = @intersection(other).extent()
  max(-width, 0) + max(-height, 0)
}

// Rounding may put this off by one, which only affects how well the index is balanced.
pub fn Bounds.center(self) -> (Int, Int) { (@left / 2 + @right / 2, @bottom / 2 + @top / 2) }

// Returns a number that's more than a segment's length, but not by much.
pub fn length_bound(edge: Segment) -> i128 {
  claim result > 0
  claim measure.are_closer_than(edge.start, edge.end, result)

  box = around(edge.start).joined(around(edge.end))
  (width, height) = box.extent()
  proof shorter_than_around(box, edge.start, edge.end, width + height + 1)
  width + height + 1
}
