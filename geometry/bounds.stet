// Rough outlines of segments in whole numbers, which tell quickly that two are far apart.

part proofs/bounds

import ./arrow { Arrow }
import ./measure
import ./number { Number, sign_of }
import ./plane { Point, way }
import ./segment { Segment }

// A rectangle that includes its border.
pub data Bounds { left: Int, bottom: Int, right: Int, top: Int }

pub spec fn Bounds.holds(self, point: Point) -> Bool {
  (at, scale) = (point.scaled.value(), point.scale.value())
  @left * scale <= at.x <= @right * scale and @bottom * scale <= at.y <= @top * scale
}

pub spec fn Bounds.hugs(self, point: Point) -> Bool {
  @holds(point) and @left <= @right <= @left + 1 and @bottom <= @top <= @bottom + 1
}

pub spec fn Bounds.contains(self, other: Bounds) -> Bool {
  @left <= other.left and other.right <= @right and @bottom <= other.bottom and other.top <= @top
}

pub spec fn Bounds.is_within(self, other: Bounds, gap: Int) -> Bool {
  @left - gap <= other.right
    and other.left <= @right + gap
    and @bottom - gap <= other.top
    and other.bottom <= @top + gap
}

pub fn around(point: Point) -> Bounds {
  claim result.hugs(point)

  (left, right) = floor_and_ceiling(point.scaled.x, point.scale)
  (bottom, top) = floor_and_ceiling(point.scaled.y, point.scale)
  Bounds { left, bottom, right, top }
}

fn floor_and_ceiling(scaled: Number, scale: Number) -> (Int, Int) {
  claim if scale.value() > 0 {
    result.0 * scale.value() <= scaled.value() <= result.1 * scale.value()
  }

  claim result.0 <= result.1 <= result.0 + 1

  if scale is :small(1) and scaled is :small(whole) { return (whole, whole) }
  floor = scaled.floor_div(scale)
  :small(low) = floor else panic("every point lies between the caller's coordinates")
  (low, if floor.times(scale) == scaled { low } else { low + 1 })
}

pub fn Bounds.joined(self, other: Bounds) -> Bounds {
  Bounds {
    left: min(@left, other.left),
    bottom: min(@bottom, other.bottom),
    right: max(@right, other.right),
    top: max(@top, other.top),
  }
}

// If the two don't meet, its sides are the wrong way around, and as far apart as the two are.
pub fn Bounds.intersection(self, other: Bounds) -> Bounds {
  Bounds {
    left: max(@left, other.left),
    bottom: max(@bottom, other.bottom),
    right: min(@right, other.right),
    top: min(@top, other.top),
  }
}

// It stops at the ends of Int's range, since nothing lies beyond them.
pub fn Bounds.grown(self, margin: Int) -> Bounds {
  Bounds {
    left: @left.saturating_sub(margin),
    bottom: @bottom.saturating_sub(margin),
    right: @right.saturating_add(margin),
    top: @top.saturating_add(margin),
  }
}

pub fn Bounds.surrounds(self, other: Bounds) -> Bool {
  @left <= other.left and other.right <= @right and @bottom <= other.bottom and other.top <= @top
}

pub fn Bounds.meets(self, other: Bounds) -> Bool {
  @left <= other.right and other.left <= @right and @bottom <= other.top and other.bottom <= @top
}

fn Bounds.is_point(self) -> Bool { @left == @right and @bottom == @top }

pub fn Bounds.extent(self) -> (i128, i128) { (i128(@right) - @left, i128(@top) - @bottom) }

pub fn Bounds.longer_side(self) -> u64 {
  (width, height) = @extent()
  max(u64(width), u64(height))
}

// This is true if two are within the distance. It only looks from corner to corner, since growing
// one of them already tells how near they are from side to side.
pub inline fn Bounds.may_be_near(self, other: Bounds, distance: Int) -> Bool {
  claim if @reaches(other, distance) { result }

  if @left <= other.right and other.left <= @right { return true }
  if @bottom <= other.top and other.bottom <= @top { return true }
  x = Int.of(max(i128(other.left) - @right, i128(@left) - other.right)) else return false
  y = Int.of(max(i128(other.bottom) - @top, i128(@bottom) - other.top)) else return false
  i128(x) * x + i128(y) * y <= i128(distance) * distance
}

// The gap between two in x, plus the gap in y.
pub fn Bounds.gap_to(self, other: Bounds) -> i128 {
  (width, height) = @intersection(other).extent()
  max(-width, 0) + max(-height, 0)
}

// Rounding may put this off by one, which only affects how well the index is balanced.
pub fn Bounds.center(self) -> (Int, Int) { (@left / 2 + @right / 2, @bottom / 2 + @top / 2) }

// A diagonal of a segment's bounds. Its ends are the segment's own if those are whole, and
// otherwise within 1 of them in x and in y.
pub data Diagonal { bounds: Bounds, is_rising: Bool, is_exact: Bool = false }

pub fn Diagonal.of(edge: Segment) -> Diagonal {
  claim if edge.is_sound() { result.follows(edge) }

  (first, last) = (around(edge.start), around(edge.end))
  is_rising = edge.direction().x.sign() == edge.direction().y.sign()
  is_exact = first.is_point() and last.is_point()
  diagonal = Diagonal { bounds: first.joined(last), is_rising, is_exact }
  proof if edge.is_sound() { rounding_stays_beside(edge, first, last, diagonal) }
  diagonal
}

// The way from its left end to its right one.
pub fn Diagonal.step(self) -> (F64, F64) {
  (width, height) = @bounds.extent()
  rise = F64(u64(height))
  (F64(u64(width)), if @is_rising { rise } else { -rise })
}

// Returns a number that's more than a segment's length, but not by much.
pub fn length_bound(edge: Segment) -> i128 {
  claim result > 0
  claim measure.are_closer_than(edge.start, edge.end, result)

  box = around(edge.start).joined(around(edge.end))
  (width, height) = box.extent()
  proof shorter_than_around(box, edge.start, edge.end, width + height + 1)
  width + height + 1
}

pub spec fn Diagonal.follows(self, edge: Segment) -> Bool {
  opaque

  @bounds.holds(edge.start)
    and @bounds.holds(edge.end)
    and @bounds.left <= @bounds.right
    and @bounds.bottom <= @bounds.top
    and (is_beside(edge.start, @left_end(), @play()) and is_beside(edge.end, @right_end(), @play())
      or is_beside(edge.start, @right_end(), @play()) and is_beside(edge.end, @left_end(), @play()))
}

// Whether no box or strip could tell that the two are the distance apart.
pub spec fn Diagonal.seems_near(self, other: Diagonal, distance: Int) -> Bool {
  other.bounds.left <= other.bounds.right
    and other.bounds.bottom <= other.bounds.top
    and @bounds.is_within(other.bounds, max(distance - 1, 0))
    and @comes_within(other, distance)
}

// Strips measure in parts this fine, which is about as fine as a float can aim them.
const unit_bits = 52
const unit = 1 << unit_bits

type Component = Int where -unit <= it <= unit

// A vector that's nearly a unit long, and never longer. So it never overstates a distance.
pub type Heading { run: Component, rise: Component }
  where i128(run) * run + i128(rise) * rise <= i128(unit) * unit

// Any heading will do for a step of no length.
pub fn Heading.new(step: (F64, F64)) -> Heading {
  (x, y) = step
  length = (x * x + y * y).sqrt()
  if length == 0.0 { return Heading { run: unit, rise: 0 } }

  // Rounding lengthens it by 2 parts at most.
  scale = F64(unit - 8) / length
  Heading { run: component(x * scale), rise: component(y * scale) }
}

fn component(x: F64) -> Component {
  x.to_int(-unit, unit) else panic("a heading is under a unit long")
}

// How far a diagonal runs along it, and across it.
pub fn Heading.runs_of(self, diagonal: Diagonal) -> (F64, F64) {
  (x, y) = diagonal.step()
  (run, rise) = (F64(@run) / F64(unit), F64(@rise) / F64(unit))
  ((run * x + rise * y).abs(), (run * y - rise * x).abs())
}

// How far to its left a diagonal's middle is. That's halved, to fit an Int.
pub fn Heading.lane_of(self, diagonal: Diagonal) -> Int {
  span = diagonal.span(-@rise, @run)
  Int((span.low + span.high) >> (unit_bits + 2))
}

// The least and the most that some points have as their dot product with a vector.
data Span { low: i128, high: i128 }

fn Span.size(self) -> F64 { F64(@high - @low) / F64(unit) }

fn Span.joined(self, other: Span) -> Span {
  Span { low: min(@low, other.low), high: max(@high, other.high) }
}

fn Span.gap_to(self, other: Span) -> i128 {
  claim result == @range().gap_to(other.range())

  max(max(other.low - @high, @low - other.high), 0)
}

inline fn Diagonal.span(self, x: Component, y: Component) -> Span {
  claim result.range() == @range(Arrow { x, y })

  Bounds { left, bottom, right, top } = @bounds
  (left_y, right_y) = if @is_rising { (bottom, top) } else { (top, bottom) }
  at_left = i128(x) * left + i128(y) * left_y
  at_right = i128(x) * right + i128(y) * right_y
  play = if @is_exact { 0 } else { x.abs() + y.abs() }
  Span { low: min(at_left, at_right) - play, high: max(at_left, at_right) + play }
}

inline fn Bounds.span(self, x: Component, y: Component) -> Span {
  claim result.range() == @range(Arrow { x, y })

  (low_x, high_x) = if x < 0 { (@right, @left) } else { (@left, @right) }
  (low_y, high_y) = if y < 0 { (@top, @bottom) } else { (@bottom, @top) }
  Span { low: i128(x) * low_x + i128(y) * low_y, high: i128(x) * high_x + i128(y) * high_y }
}

// A rectangle at any slant. Long slanted segments that run side by side have nearly the same
// bounds, but they're in different strips. A strip also fits a part of a curve far better than
// bounds do.
pub type Strip { pub readonly heading: Heading, lengthwise: Span, crosswise: Span }

pub spec fn Strip.holds(self, diagonal: Diagonal) -> Bool {
  @lengthwise.range().contains(diagonal.range(@ahead()))
    and @crosswise.range().contains(diagonal.range(@aside()))
}

// Returns the strip with a heading that just holds a diagonal.
pub fn Strip.new(heading: Heading, diagonal: Diagonal) -> Strip {
  claim result.holds(diagonal)

  Heading { run, rise } = heading
  Strip { heading, lengthwise: diagonal.span(run, rise), crosswise: diagonal.span(-rise, run) }
}

pub fn Strip.along(diagonal: Diagonal) -> Strip {
  claim result.holds(diagonal)

  Strip(Heading(diagonal.step()), diagonal)
}

// Its length and its width, which only have to be close.
pub fn Strip.size(self) -> (F64, F64) { (@lengthwise.size(), @crosswise.size()) }

pub fn Strip.take_in(edit self, diagonal: Diagonal) {
  claim @holds(diagonal) and every other: Diagonal { not (old self).holds(other) or @holds(other) }

  Heading { run, rise } = @heading
  @lengthwise = @lengthwise.joined(diagonal.span(run, rise))
  @crosswise = @crosswise.joined(diagonal.span(-rise, run))
}

// This is true if the diagonal's segment is within the distance of a segment that was taken in.
// What's in line with the strip is left to the bounds, which saves most calls half of their work.
pub inline fn Strip.may_be_near(self, diagonal: Diagonal, distance: Int) -> Bool {
  claim if @reaches(diagonal, distance) { result }

  Heading { run, rise } = @heading
  aside = @crosswise.gap_to(diagonal.span(-rise, run))
  aside == 0
    or (distance > 0 and is_in_reach(aside, @lengthwise.gap_to(diagonal.span(run, rise)), distance))
}

// The same for any segment inside the bounds.
pub inline fn Strip.may_be_near_bounds(self, bounds: Bounds, distance: Int) -> Bool {
  claim if @reaches_bounds(bounds, distance) { result }

  Heading { run, rise } = @heading
  aside = @crosswise.gap_to(bounds.span(-rise, run))
  aside == 0
    or (distance > 0 and is_in_reach(aside, @lengthwise.gap_to(bounds.span(run, rise)), distance))
}

// This is true if two gaps at right angles, in parts of a unit, come to at most the distance.
fn is_in_reach(aside: i128, ahead: i128, distance: Int) -> Bool {
  claim if aside >= 0 and ahead >= 0 and is_short(aside, ahead, distance * unit) { result }

  reach = i128(distance) * unit
  if max(aside, ahead) > reach { return false }
  if aside + ahead <= reach { return true }

  // Dividing first lets the squares fit.
  proof if aside >= 0 and ahead >= 0 and is_short(aside, ahead, distance * unit) {
    quotients_are_short(aside, ahead, distance)
  }

  (a, b) = (Int(aside / distance), Int(ahead / distance))
  i128(a) * a + i128(b) * b <= i128(unit) * unit
}
