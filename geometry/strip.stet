// Boxes at any slant, which tell apart segments that upright bounds can't.

part proofs/strip

import ./arrow { Arrow }
import ./bounds { Bounds, box_has_reading }
import ./diagonal { Diagonal }
import ./measure
import ./plane { Point }
import ./readings { Range, gaps_are_short, is_short, left_of, scaled_steps_are_short }

// Strips measure in parts this fine, which is about as fine as a float can aim them.
const unit_bits = 52
const unit = 1 << unit_bits

type Component = Int where -unit <= it <= unit

// A vector that's nearly a unit long, and never longer. So it never overstates a distance.
pub type Heading { run: Component, rise: Component }
  where i128(run) * run + i128(rise) * rise <= i128(unit) * unit

// Any heading will do for a step of no length.
pub fn Heading.new(step: (F64, F64)) -> Heading {
  (x, y) = step
  length = (x * x + y * y).sqrt()
  if length == 0.0 { return Heading { run: unit, rise: 0 } }

  // Rounding lengthens it by 2 parts at most.
  scale = F64(unit - 8) / length
  Heading { run: component(x * scale), rise: component(y * scale) }
}

fn component(x: F64) -> Component {
  x.to_int(-unit, unit) else panic("a heading is under a unit long")
}

// How far a diagonal runs along it, and across it.
pub fn Heading.runs_of(self, diagonal: Diagonal) -> (F64, F64) {
  (x, y) = diagonal.step()
  (run, rise) = (F64(@run) / F64(unit), F64(@rise) / F64(unit))
  ((run * x + rise * y).abs(), (run * y - rise * x).abs())
}

// How far to its left a diagonal's middle is. That's halved, to fit an Int.
pub fn Heading.lane_of(self, diagonal: Diagonal) -> Int {
  span = Span.of(diagonal, -@rise, @run)
  Int((span.low + span.high) >> (unit_bits + 2))
}

// The least and the most that some points have as their dot product with a vector.
data Span { low: i128, high: i128 }

fn Span.size(self) -> F64 { F64(@high - @low) / F64(unit) }

fn Span.joined(self, other: Span) -> Span {
  Span { low: min(@low, other.low), high: max(@high, other.high) }
}

fn Span.gap_to(self, other: Span) -> i128 {
  claim result == @range().gap_to(other.range())

  max(max(other.low - @high, @low - other.high), 0)
}

inline fn Span.of(diagonal: Diagonal, x: Component, y: Component) -> Span {
  claim result.range() == diagonal.range(Arrow { x, y })

  Bounds { left, bottom, right, top } = diagonal.bounds
  (left_y, right_y) = if diagonal.is_rising { (bottom, top) } else { (top, bottom) }
  at_left = i128(x) * left + i128(y) * left_y
  at_right = i128(x) * right + i128(y) * right_y
  play = if diagonal.is_exact { 0 } else { x.abs() + y.abs() }
  Span { low: min(at_left, at_right) - play, high: max(at_left, at_right) + play }
}

inline fn Span.of_bounds(bounds: Bounds, x: Component, y: Component) -> Span {
  claim result.range() == bounds.range(Arrow { x, y })

  Bounds { left, bottom, right, top } = bounds
  (low_x, high_x) = if x < 0 { (right, left) } else { (left, right) }
  (low_y, high_y) = if y < 0 { (top, bottom) } else { (bottom, top) }
  Span { low: i128(x) * low_x + i128(y) * low_y, high: i128(x) * high_x + i128(y) * high_y }
}

// A rectangle at any slant. Long slanted segments that run side by side have nearly the same
// bounds, but they're in different strips. A strip also fits a part of a curve far better than
// bounds do.
pub type Strip { pub readonly heading: Heading, lengthwise: Span, crosswise: Span }

pub spec fn Strip.holds(self, diagonal: Diagonal) -> Bool {
  @lengthwise.range().contains(diagonal.range(@ahead()))
    and @crosswise.range().contains(diagonal.range(@aside()))
}

// Returns the strip with a heading that just holds a diagonal.
pub fn Strip.new(heading: Heading, diagonal: Diagonal) -> Strip {
  claim result.holds(diagonal)

  Heading { run, rise } = heading
  Strip {
    heading,
    lengthwise: Span.of(diagonal, run, rise),
    crosswise: Span.of(diagonal, -rise, run),
  }
}

pub fn Strip.along(diagonal: Diagonal) -> Strip {
  claim result.holds(diagonal)

  Strip(Heading(diagonal.step()), diagonal)
}

// Its length and its width, which only have to be close.
pub fn Strip.size(self) -> (F64, F64) { (@lengthwise.size(), @crosswise.size()) }

pub fn Strip.take_in(edit self, diagonal: Diagonal) {
  claim @holds(diagonal) and every other: Diagonal { not (old self).holds(other) or @holds(other) }

  Heading { run, rise } = @heading
  @lengthwise = @lengthwise.joined(Span.of(diagonal, run, rise))
  @crosswise = @crosswise.joined(Span.of(diagonal, -rise, run))
}

// This is true if the diagonal's segment is within the distance of a segment that was taken in.
// What's in line with the strip is left to the bounds, which saves most calls half of their work.
pub inline fn Strip.may_be_near(self, diagonal: Diagonal, distance: Int) -> Bool {
  claim if @reaches(diagonal, distance) { result }

  Heading { run, rise } = @heading
  aside = @crosswise.gap_to(Span.of(diagonal, -rise, run))
  aside == 0
    or (distance > 0
      and is_in_reach(aside, @lengthwise.gap_to(Span.of(diagonal, run, rise)), distance))
}

// The same for any segment inside the bounds.
pub inline fn Strip.may_be_near_bounds(self, bounds: Bounds, distance: Int) -> Bool {
  claim if @reaches_bounds(bounds, distance) { result }

  Heading { run, rise } = @heading
  aside = @crosswise.gap_to(Span.of_bounds(bounds, -rise, run))
  aside == 0
    or (distance > 0
      and is_in_reach(aside, @lengthwise.gap_to(Span.of_bounds(bounds, run, rise)), distance))
}

// This is true if two gaps at right angles, in parts of a unit, come to at most the distance.
fn is_in_reach(aside: i128, ahead: i128, distance: Int) -> Bool {
  claim if aside >= 0 and ahead >= 0 and is_short(aside, ahead, distance * unit) { result }

  reach = i128(distance) * unit
  if max(aside, ahead) > reach { return false }
  if aside + ahead <= reach { return true }

  // Dividing first lets the squares fit.
  proof if aside >= 0 and ahead >= 0 and is_short(aside, ahead, distance * unit) {
    quotients_are_short(aside, ahead, distance)
  }

  (a, b) = (Int(aside / distance), Int(ahead / distance))
  i128(a) * a + i128(b) * b <= i128(unit) * unit
}
