// Facts about where points lie along a direction, for the proofs of bounds, diagonals and strips.
//
// An arrow serves as a gauge here. It reads a point as its dot product with it, so x, y and a
// point's places along and across a strip are all readings.

import ./arrow { Arrow }
import ./measure
import ./plane { Point, way }
import ./segment { Segment }

pub spec fn reads_at_most(gauge: Arrow, point: Point, most: Int) -> Bool {
  gauge.dot(point.scaled.value()) <= most * point.scale.value()
}

// The most that a step of 1 in each of x and y can change a reading by.
pub spec fn stride(gauge: Arrow) -> Int { max(gauge.x, -gauge.x) + max(gauge.y, -gauge.y) }

// Whether a point is within the play of a corner, in x and in y.
pub spec fn is_beside(point: Point, corner: Arrow, play: Int) -> Bool {
  (at, scale) = (point.scaled.value(), point.scale.value())
  (corner.x - play) * scale <= at.x <= (corner.x + play) * scale
    and (corner.y - play) * scale <= at.y <= (corner.y + play) * scale
}

pub spec fn left_of(gauge: Arrow) -> Arrow { Arrow { x: -gauge.y, y: gauge.x } }

// The readings from low to high.
pub spec data Range { low: Int, high: Int }

pub spec fn Range.has(self, gauge: Arrow, point: Point) -> Bool {
  @low * point.scale.value() <= gauge.dot(point.scaled.value()) <= @high * point.scale.value()
}

pub spec fn Range.contains(self, other: Range) -> Bool { @low <= other.low and other.high <= @high }

pub spec fn Range.gap_to(self, other: Range) -> Int {
  max(max(other.low - @high, @low - other.high), 0)
}

// Whether two steps at right angles come to at most the limit.
pub spec fn is_short(a: Int, b: Int, limit: Int) -> Bool {
  opaque

  limit >= 0 and a * a + b * b <= limit * limit
}

// The way from one point to another crosses the gap between their ranges, both along a gauge and
// across it. So Pythagoras' theorem limits the two gaps.
pub proof fn gaps_are_short(
  gauge: Arrow,
  length: Int,
  a: Point,
  b: Point,
  aside: (Range, Range),
  ahead: (Range, Range),
  distance: Int,
) {
  require length >= 0 and gauge.dot(gauge) <= length * length
  require distance >= 0 and measure.are_near(a, b, distance)
  require aside.0.has(left_of(gauge), a) and aside.1.has(left_of(gauge), b)
  require ahead.0.has(gauge, a) and ahead.1.has(gauge, b)
  claim is_short(aside.0.gap_to(aside.1), ahead.0.gap_to(ahead.1), distance * length)

  spec (step, scale) = (way(a, b), a.scale.value() * b.scale.value())
  gap_is_crossed(left_of(gauge), a, b, aside.0, aside.1)
  gap_is_crossed(gauge, a, b, ahead.0, ahead.1)
  readings_are_short(gauge, length, step, distance * scale)
  scaled_steps_are_short(
    aside.0.gap_to(aside.1),
    ahead.0.gap_to(ahead.1),
    scale,
    left_of(gauge).dot(step),
    gauge.dot(step),
    distance * length,
  )
}

proof fn gap_is_crossed(gauge: Arrow, a: Point, b: Point, of_a: Range, of_b: Range) {
  require of_a.has(gauge, a) and of_b.has(gauge, b)

  spec reading = gauge.dot(way(a, b))
  claim of_a.gap_to(of_b) * (a.scale.value() * b.scale.value()) <= max(reading, -reading)

  gap_is_read(gauge, a, b, of_a.high, of_b.low)
  gap_is_read(gauge.times(-1), a, b, -of_a.low, -of_b.high)
}

proof fn gap_is_read(gauge: Arrow, a: Point, b: Point, high: Int, low: Int) {
  require reads_at_most(gauge, a, high) and reads_at_most(gauge.times(-1), b, -low)
  claim (low - high) * (a.scale.value() * b.scale.value()) <= gauge.dot(way(a, b))
}

proof fn readings_are_short(gauge: Arrow, length: Int, step: Arrow, most: Int) {
  require gauge.dot(gauge) <= length * length and step.dot(step) <= most * most

  spec (aside, ahead) = (left_of(gauge).dot(step), gauge.dot(step))
  claim aside * aside + ahead * ahead <= length * length * (most * most)

  prove aside * aside + ahead * ahead == gauge.dot(gauge) * step.dot(step)
  arrow.has_length(gauge)
  arrow.has_length(step)
}

pub proof fn scaled_steps_are_short(
  a: Int,
  b: Int,
  scale: Int,
  over_a: Int,
  over_b: Int,
  limit: Int,
) {
  require scale > 0 and limit >= 0
  require 0 <= a * scale <= max(over_a, -over_a) and 0 <= b * scale <= max(over_b, -over_b)
  require over_a * over_a + over_b * over_b <= limit * scale * (limit * scale)
  claim is_short(a, b, limit)

  prove a * scale * (a * scale) <= over_a * over_a
  prove b * scale * (b * scale) <= over_b * over_b
}

// What two points read bounds what the way between them does.
pub proof fn readings_differ(gauge: Arrow, a: Point, b: Point, high: Int, low: Int, gap: Int) {
  require reads_at_most(gauge, a, high) and reads_at_most(gauge.times(-1), b, -low)

  spec scale = a.scale.value() * b.scale.value()
  claim if gauge.dot(way(a, b)) <= gap * scale { low - high <= gap }
  claim if gauge.dot(way(a, b)) < gap * scale { low - high < gap }
}

pub proof fn lower_reading_is_bounded(gauge: Arrow, lower: Point, higher: Point, most: Int) {
  claim if gauge.dot(way(lower, higher)) >= 0 and reads_at_most(gauge, higher, most) {
    reads_at_most(gauge, lower, most)
  }
}

pub proof fn ends_bound_readings(edge: Segment, gauge: Arrow, point: Point, most: Int) {
  require edge.is_sound() and edge.spans(point)
  require reads_at_most(gauge, edge.start, most) and reads_at_most(gauge, edge.end, most)
  claim reads_at_most(gauge, point, most)

  plane.runs_along(edge.line, point, edge.start)
  plane.runs_along(edge.line, point, edge.end)
  arrow.parallel_scales(edge.course(), way(point, edge.start), gauge)
  arrow.parallel_scales(edge.course(), way(point, edge.end), gauge)
  prove edge.course().dot(way(point, edge.start)) <= 0 <= edge.course().dot(way(point, edge.end))
  lower_reading_is_bounded(gauge, point, edge.start, most)
}

proof fn short_step_reads_little(gauge: Arrow, step: Arrow, most: Int) {
  require -most <= step.x <= most and -most <= step.y <= most
  claim gauge.dot(step) <= stride(gauge) * most
}

pub proof fn reads_like_its_corner(
  gauge: Arrow,
  point: Point,
  corner: Arrow,
  play: Int,
  most: Int,
) {
  require gauge.dot(corner) + stride(gauge) * play <= most
  claim if is_beside(point, corner, play) { reads_at_most(gauge, point, most) }

  spec (at, scale) = (point.scaled.value(), point.scale.value())
  if is_beside(point, corner, play) {
    short_step_reads_little(
      gauge,
      Arrow { x: at.x - corner.x * scale, y: at.y - corner.y * scale },
      play * scale,
    )
  }
}
