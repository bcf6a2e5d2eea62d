// Why the rough outlines of two segments that are near each other never seem far apart.
//
// An arrow serves as a gauge here. It reads a point as its dot product with it, so x, y and a
// point's places along and across a strip are all readings.

part of bounds

spec fn reads_at_most(gauge: Arrow, point: Point, most: Int) -> Bool {
  gauge.dot(point.scaled.value()) <= most * point.scale.value()
}

// The most that a step of 1 in each of x and y can change a reading by.
spec fn stride(gauge: Arrow) -> Int { max(gauge.x, -gauge.x) + max(gauge.y, -gauge.y) }

// Whether a point is within the play of a corner, in x and in y.
spec fn is_beside(point: Point, corner: Arrow, play: Int) -> Bool {
  (at, scale) = (point.scaled.value(), point.scale.value())
  (corner.x - play) * scale <= at.x <= (corner.x + play) * scale
    and (corner.y - play) * scale <= at.y <= (corner.y + play) * scale
}

spec fn left_of(gauge: Arrow) -> Arrow { Arrow { x: -gauge.y, y: gauge.x } }

spec fn Strip.ahead(self) -> Arrow { Arrow { x: @heading.run, y: @heading.rise } }

spec fn Strip.aside(self) -> Arrow { left_of(@ahead()) }

spec fn Diagonal.play(self) -> Int {
  if @is_exact { 0 } else { 1 }
}

spec fn Diagonal.left_end(self) -> Arrow {
  Arrow { x: @bounds.left, y: if @is_rising { @bounds.bottom } else { @bounds.top } }
}

spec fn Diagonal.right_end(self) -> Arrow {
  Arrow { x: @bounds.right, y: if @is_rising { @bounds.top } else { @bounds.bottom } }
}

// The readings from low to high.
spec data Range { low: Int, high: Int }

spec fn Range.has(self, gauge: Arrow, point: Point) -> Bool {
  @low * point.scale.value() <= gauge.dot(point.scaled.value()) <= @high * point.scale.value()
}

spec fn Range.contains(self, other: Range) -> Bool { @low <= other.low and other.high <= @high }

spec fn Range.gap_to(self, other: Range) -> Int {
  max(max(other.low - @high, @low - other.high), 0)
}

spec fn Span.range(self) -> Range { Range { low: @low, high: @high } }

// What the points of its segment can read.
spec fn Diagonal.range(self, gauge: Arrow) -> Range {
  opaque

  (first, last) = (gauge.dot(@left_end()), gauge.dot(@right_end()))
  slack = if @is_exact { 0 } else { stride(gauge) }
  Range { low: min(first, last) - slack, high: max(first, last) + slack }
}

spec fn Bounds.range(self, gauge: Arrow) -> Range {
  opaque

  (low_x, high_x) = if gauge.x < 0 { (@right, @left) } else { (@left, @right) }
  (low_y, high_y) = if gauge.y < 0 { (@top, @bottom) } else { (@bottom, @top) }
  Range { low: gauge.x * low_x + gauge.y * low_y, high: gauge.x * high_x + gauge.y * high_y }
}

// Whether no box or strip could tell that a point is off its segment.
spec fn Diagonal.may_have(self, point: Point) -> Bool {
  @bounds.holds(point) and every gauge: Arrow { @range(gauge).has(gauge, point) }
}

spec fn Diagonal.comes_within(self, other: Diagonal, distance: Int) -> Bool {
  opaque

  distance >= 0 and any a: Point {
    @may_have(a) and any b: Point { other.may_have(b) and measure.are_near(a, b, distance) }
  }
}

// Whether two steps at right angles come to at most the limit.
spec fn is_short(a: Int, b: Int, limit: Int) -> Bool {
  opaque

  limit >= 0 and a * a + b * b <= limit * limit
}

pub spec fn Bounds.reaches(self, other: Bounds, distance: Int) -> Bool {
  is_short(
    Range { low: @bottom, high: @top }.gap_to(Range { low: other.bottom, high: other.top }),
    Range { low: @left, high: @right }.gap_to(Range { low: other.left, high: other.right }),
    distance,
  )
}

spec fn Strip.reaches_ranges(self, aside: Range, ahead: Range, distance: Int) -> Bool {
  is_short(@crosswise.range().gap_to(aside), @lengthwise.range().gap_to(ahead), distance * unit)
}

pub spec fn Strip.reaches(self, diagonal: Diagonal, distance: Int) -> Bool {
  @reaches_ranges(diagonal.range(@aside()), diagonal.range(@ahead()), distance)
}

pub spec fn Strip.reaches_bounds(self, box: Bounds, distance: Int) -> Bool {
  @reaches_ranges(box.range(@aside()), box.range(@ahead()), distance)
}

spec fn Bounds.is_join_of(self, a: Bounds, b: Bounds) -> Bool {
  @left == min(a.left, b.left)
    and @right == max(a.right, b.right)
    and @bottom == min(a.bottom, b.bottom)
    and @top == max(a.top, b.top)
}

// Of two diagonals that seem near, a strip that holds either one is within reach of the other.
pub proof fn strip_reaches(strip: Strip, held: Diagonal, other: Diagonal, distance: Int) {
  require strip.holds(held)
    and (held.seems_near(other, distance) or other.seems_near(held, distance))
  claim strip.reaches(other, distance)

  prove every a: Point {
    every b: Point {
      if held.may_have(a)
          and other.may_have(b)
          and distance >= 0
          and (measure.are_near(a, b, distance) or measure.are_near(b, a, distance)) {
        strip.reaches(other, distance)
      }
    }
  } by {
    strip_reaches_point(
      strip,
      held,
      a,
      b,
      other.range(strip.aside()),
      other.range(strip.ahead()),
      distance,
    )
  }
}

// So are any bounds around the second, from the first one's bounds and from its strip.
pub proof fn bounds_are_reached(
  strip: Strip,
  held: Diagonal,
  other: Diagonal,
  box: Bounds,
  distance: Int,
) {
  require strip.holds(held) and held.seems_near(other, distance) and box.contains(other.bounds)

  spec own = held.bounds
  claim strip.reaches_bounds(box, distance) and own.reaches(box, distance)

  prove every a: Point {
    every b: Point {
      if held.may_have(a)
          and other.may_have(b)
          and distance >= 0
          and measure.are_near(a, b, distance) {
        strip.reaches_bounds(box, distance) and own.reaches(box, distance)
      }
    }
  } by {
    // The box has the far point, both across the strip and along it.
    box_has_reading(box, strip.aside(), b)
    box_has_reading(box, strip.ahead(), b)
    strip_reaches_point(
      strip,
      held,
      a,
      b,
      box.range(strip.aside()),
      box.range(strip.ahead()),
      distance,
    )
    gaps_are_short(
      Arrow { x: 1, y: 0 },
      1,
      a,
      b,
      (Range { low: own.bottom, high: own.top }, Range { low: box.bottom, high: box.top }),
      (Range { low: own.left, high: own.right }, Range { low: box.left, high: box.right }),
      distance,
    )
  }
}

proof fn box_has_reading(box: Bounds, gauge: Arrow, point: Point) {
  require box.holds(point)
  claim box.range(gauge).has(gauge, point)
}

proof fn strip_reaches_point(
  strip: Strip,
  held: Diagonal,
  a: Point,
  b: Point,
  aside: Range,
  ahead: Range,
  distance: Int,
) {
  require strip.holds(held)
    and held.may_have(a)
    and distance >= 0
    and measure.are_near(a, b, distance)
  require aside.has(strip.aside(), b) and ahead.has(strip.ahead(), b)
  claim strip.reaches_ranges(aside, ahead, distance)

  gaps_are_short(
    strip.ahead(),
    unit,
    a,
    b,
    (strip.crosswise.range(), aside),
    (strip.lengthwise.range(), ahead),
    distance,
  )
}

// The way from one point to another crosses the gap between their ranges, both along a gauge and
// across it. So Pythagoras' theorem limits the two gaps.
proof fn gaps_are_short(
  gauge: Arrow,
  length: Int,
  a: Point,
  b: Point,
  aside: (Range, Range),
  ahead: (Range, Range),
  distance: Int,
) {
  require length >= 0 and gauge.dot(gauge) <= length * length
  require distance >= 0 and measure.are_near(a, b, distance)
  require aside.0.has(left_of(gauge), a) and aside.1.has(left_of(gauge), b)
  require ahead.0.has(gauge, a) and ahead.1.has(gauge, b)
  claim is_short(aside.0.gap_to(aside.1), ahead.0.gap_to(ahead.1), distance * length)

  spec (step, scale) = (way(a, b), a.scale.value() * b.scale.value())
  gap_is_crossed(left_of(gauge), a, b, aside.0, aside.1)
  gap_is_crossed(gauge, a, b, ahead.0, ahead.1)
  readings_are_short(gauge, length, step, distance * scale)
  scaled_steps_are_short(
    aside.0.gap_to(aside.1),
    ahead.0.gap_to(ahead.1),
    scale,
    left_of(gauge).dot(step),
    gauge.dot(step),
    distance * length,
  )
}

proof fn gap_is_crossed(gauge: Arrow, a: Point, b: Point, of_a: Range, of_b: Range) {
  require of_a.has(gauge, a) and of_b.has(gauge, b)

  spec reading = gauge.dot(way(a, b))
  claim of_a.gap_to(of_b) * (a.scale.value() * b.scale.value()) <= max(reading, -reading)

  gap_is_read(gauge, a, b, of_a.high, of_b.low)
  gap_is_read(gauge.times(-1), a, b, -of_a.low, -of_b.high)
}

proof fn gap_is_read(gauge: Arrow, a: Point, b: Point, high: Int, low: Int) {
  require reads_at_most(gauge, a, high) and reads_at_most(gauge.times(-1), b, -low)
  claim (low - high) * (a.scale.value() * b.scale.value()) <= gauge.dot(way(a, b))
}

proof fn readings_are_short(gauge: Arrow, length: Int, step: Arrow, most: Int) {
  require gauge.dot(gauge) <= length * length and step.dot(step) <= most * most

  spec (aside, ahead) = (left_of(gauge).dot(step), gauge.dot(step))
  claim aside * aside + ahead * ahead <= length * length * (most * most)

  prove aside * aside + ahead * ahead == gauge.dot(gauge) * step.dot(step)
  arrow.has_length(gauge)
  arrow.has_length(step)
}

proof fn scaled_steps_are_short(a: Int, b: Int, scale: Int, over_a: Int, over_b: Int, limit: Int) {
  require scale > 0 and limit >= 0
  require 0 <= a * scale <= max(over_a, -over_a) and 0 <= b * scale <= max(over_b, -over_b)
  require over_a * over_a + over_b * over_b <= limit * scale * (limit * scale)
  claim is_short(a, b, limit)

  prove a * scale * (a * scale) <= over_a * over_a
  prove b * scale * (b * scale) <= over_b * over_b
}

// What two points read bounds what the way between them does.
proof fn readings_differ(gauge: Arrow, a: Point, b: Point, high: Int, low: Int, gap: Int) {
  require reads_at_most(gauge, a, high) and reads_at_most(gauge.times(-1), b, -low)

  spec scale = a.scale.value() * b.scale.value()
  claim if gauge.dot(way(a, b)) <= gap * scale { low - high <= gap }
  claim if gauge.dot(way(a, b)) < gap * scale { low - high < gap }
}

proof fn lower_reading_is_bounded(gauge: Arrow, lower: Point, higher: Point, most: Int) {
  claim if gauge.dot(way(lower, higher)) >= 0 and reads_at_most(gauge, higher, most) {
    reads_at_most(gauge, lower, most)
  }
}

// Steps that are within a limit stay so when they and the limit are divided, rounding down.
proof fn quotients_are_short(a: Int, b: Int, divisor: Int) {
  require a >= 0 and b >= 0 and divisor > 0 and is_short(a, b, divisor * unit)
  claim a / divisor * (a / divisor) + b / divisor * (b / divisor) <= unit * unit

  scaled_steps_are_short(a / divisor, b / divisor, divisor, a, b, unit)
}

proof fn ends_bound_readings(edge: Segment, gauge: Arrow, point: Point, most: Int) {
  require edge.is_sound() and edge.spans(point)
  require reads_at_most(gauge, edge.start, most) and reads_at_most(gauge, edge.end, most)
  claim reads_at_most(gauge, point, most)

  plane.runs_along(edge.line, point, edge.start)
  plane.runs_along(edge.line, point, edge.end)
  arrow.parallel_scales(edge.course(), way(point, edge.start), gauge)
  arrow.parallel_scales(edge.course(), way(point, edge.end), gauge)
  prove edge.course().dot(way(point, edge.start)) <= 0 <= edge.course().dot(way(point, edge.end))
  lower_reading_is_bounded(gauge, point, edge.start, most)
}

proof fn short_step_reads_little(gauge: Arrow, step: Arrow, most: Int) {
  require -most <= step.x <= most and -most <= step.y <= most
  claim gauge.dot(step) <= stride(gauge) * most
}

proof fn reads_like_its_corner(gauge: Arrow, point: Point, corner: Arrow, play: Int, most: Int) {
  require gauge.dot(corner) + stride(gauge) * play <= most
  claim if is_beside(point, corner, play) { reads_at_most(gauge, point, most) }

  spec (at, scale) = (point.scaled.value(), point.scale.value())
  if is_beside(point, corner, play) {
    short_step_reads_little(
      gauge,
      Arrow { x: at.x - corner.x * scale, y: at.y - corner.y * scale },
      play * scale,
    )
  }
}

proof fn reads_like_its_diagonal(diagonal: Diagonal, edge: Segment, gauge: Arrow, point: Point) {
  require diagonal.follows(edge) and edge.is_sound() and edge.spans(point)

  spec (most, play) = (diagonal.range(gauge).high, diagonal.play())
  claim reads_at_most(gauge, point, most)

  // Either end of the edge may be beside either end of the diagonal.
  reads_like_its_corner(gauge, edge.start, diagonal.left_end(), play, most)
  reads_like_its_corner(gauge, edge.start, diagonal.right_end(), play, most)
  reads_like_its_corner(gauge, edge.end, diagonal.left_end(), play, most)
  reads_like_its_corner(gauge, edge.end, diagonal.right_end(), play, most)
  ends_bound_readings(edge, gauge, point, most)
}

proof fn may_have_its_points(diagonal: Diagonal, edge: Segment, point: Point) {
  require diagonal.follows(edge) and edge.is_sound() and edge.spans(point)
  claim diagonal.may_have(point)

  holds_all_between(diagonal.bounds, edge, point)
  prove every gauge: Arrow { diagonal.range(gauge).has(gauge, point) } by {
    reads_like_its_diagonal(diagonal, edge, gauge, point)
    reads_like_its_diagonal(diagonal, edge, gauge.times(-1), point)
  }
}

proof fn holds_all_between(box: Bounds, edge: Segment, point: Point) {
  require box.holds(edge.start) and box.holds(edge.end) and edge.is_sound() and edge.spans(point)
  claim box.holds(point)

  ends_bound_readings(edge, Arrow { x: 1, y: 0 }, point, box.right)
  ends_bound_readings(edge, Arrow { x: -1, y: 0 }, point, -box.left)
  ends_bound_readings(edge, Arrow { x: 0, y: 1 }, point, box.top)
  ends_bound_readings(edge, Arrow { x: 0, y: -1 }, point, -box.bottom)
}

// Whether a box meets the bounds of every segment that passes through a point.
pub spec fn meets_all_through(box: Bounds, point: Point) -> Bool {
  every other: Segment {
    every rough: Diagonal {
      if other.is_sound() and other.spans(point) and rough.follows(other) {
        rough.bounds.is_within(box, 0)
      }
    }
  }
}

// A line from one segment to another stays inside their joined bounds.
pub proof fn joined_holds_line(
  a: Segment,
  b: Segment,
  rough_a: Diagonal,
  rough_b: Diagonal,
  box: Bounds,
  line: Segment,
  point: Point,
) {
  require a.is_sound() and b.is_sound() and rough_a.follows(a) and rough_b.follows(b)
  require box.is_join_of(rough_a.bounds, rough_b.bounds)
  require line.is_sound() and a.spans(line.start) and b.spans(line.end) and line.spans(point)
  claim meets_all_through(box, point)

  holds_all_between(rough_b.bounds, b, line.end)
  holds_all_between(box, line, point)
  prove every other: Segment {
    every rough: Diagonal {
      if other.is_sound() and other.spans(point) and rough.follows(other) {
        rough.bounds.is_within(box, 0)
      }
    }
  } by {
    holds_all_between(rough.bounds, other, point)
  }
}

// A line is shorter than the way around the bounds of its ends.
proof fn shorter_than_around(box: Bounds, a: Point, b: Point, limit: Int) {
  require box.holds(a) and box.holds(b) and limit > box.right - box.left + box.top - box.bottom
  claim measure.are_closer_than(a, b, limit)

  spec (step, scale) = (way(a, b), a.scale.value() * b.scale.value())
  spec (width, height) = ((box.right - box.left) * scale, (box.top - box.bottom) * scale)
  under_the_sum(step, width, height, limit * scale)
}

proof fn under_the_sum(step: Arrow, width: Int, height: Int, most: Int) {
  require -width <= step.x <= width and -height <= step.y <= height and most > width + height
  claim step.dot(step) < most * most
}

proof fn near_in_each_coordinate(a: Point, b: Point, distance: Int) {
  require distance >= 0 and measure.are_near(a, b, distance)

  spec most = distance * (a.scale.value() * b.scale.value())
  claim most >= 0
  claim way(a, b).is_zero() or (-most < way(a, b).x < most and -most < way(a, b).y < most)

  spec step = way(a, b)
  if not step.is_zero() {
    prove step.x * step.x + step.y * step.y < most * most
    smaller_square_is_smaller(step.x, step.y, most)
    smaller_square_is_smaller(step.y, step.x, most)
  }
}

proof fn smaller_square_is_smaller(n: Int, other: Int, most: Int) {
  require most >= 0 and n * n + other * other < most * most
  claim -most < n < most
}

pub proof fn near_segments_seem_near(
  a: Segment,
  b: Segment,
  rough_a: Diagonal,
  rough_b: Diagonal,
  on_a: Point,
  on_b: Point,
  distance: Int,
) {
  require a.is_sound() and b.is_sound() and rough_a.follows(a) and rough_b.follows(b)
  require a.spans(on_a)
    and b.spans(on_b)
    and distance >= 0
    and measure.are_near(on_a, on_b, distance)
  claim rough_a.seems_near(rough_b, distance)

  spec (box_a, box_b) = (rough_a.bounds, rough_b.bounds)
  near_in_each_coordinate(on_a, on_b, distance)
  may_have_its_points(rough_a, a, on_a)
  may_have_its_points(rough_b, b, on_b)
  spec gap = if way(on_a, on_b).is_zero() { 0 } else { distance }
  readings_differ(Arrow { x: 1, y: 0 }, on_a, on_b, box_a.right, box_b.left, gap)
  readings_differ(Arrow { x: -1, y: 0 }, on_a, on_b, -box_a.left, -box_b.right, gap)
  readings_differ(Arrow { x: 0, y: 1 }, on_a, on_b, box_a.top, box_b.bottom, gap)
  readings_differ(Arrow { x: 0, y: -1 }, on_a, on_b, -box_a.bottom, -box_b.top, gap)
}

// Rounding two points outward leaves each beside the corner that's on its side.
proof fn rounding_stays_beside(edge: Segment, first: Bounds, last: Bounds, diagonal: Diagonal) {
  require edge.is_sound() and first.hugs(edge.start) and last.hugs(edge.end)
  require diagonal.bounds.is_join_of(first, last)
  require diagonal.is_rising == (sign_of(edge.course().x) == sign_of(edge.course().y))
  require if diagonal.is_exact { first.is_point() and last.is_point() }
  claim diagonal.follows(edge)

  segment.course_is_way(edge, Arrow { x: 1, y: 0 })
  spec (a, b, box) = (edge.start, edge.end, diagonal.bounds)
  joined_range(Arrow { x: 1, y: 0 }, a, b, first.left, first.right, last.left, last.right)
  joined_range(Arrow { x: 1, y: 0 }, b, a, last.left, last.right, first.left, first.right)
  joined_range(Arrow { x: 0, y: 1 }, a, b, first.bottom, first.top, last.bottom, last.top)
  joined_range(Arrow { x: 0, y: 1 }, b, a, last.bottom, last.top, first.bottom, first.top)
}

// The same in one coordinate, for the first of two points.
proof fn joined_range(
  axis: Arrow,
  a: Point,
  b: Point,
  low: Int,
  high: Int,
  other_low: Int,
  other_high: Int,
) {
  spec (at, scale) = (axis.dot(a.scaled.value()), a.scale.value())

  require low * scale <= at <= high * scale and high <= low + 1
  require other_low * b.scale.value() <= axis.dot(b.scaled.value()) <= other_high * b.scale.value()
    and other_high <= other_low + 1

  spec (least, most) = (min(low, other_low), max(high, other_high))
  claim least * scale <= at <= most * scale
  claim if axis.dot(way(a, b)) >= 0 { (least - 1) * scale <= at <= (least + 1) * scale }
  claim if high == low and other_high == other_low {
    at == (if axis.dot(way(a, b)) >= 0 { least } else { most }) * scale
      and (axis.dot(way(a, b)) != 0 or least == most)
  }

  claim if axis.dot(way(a, b)) <= 0 { (most - 1) * scale <= at <= (most + 1) * scale }

  lower_reading_is_bounded(axis, a, b, other_low + 1)
  lower_reading_is_bounded(axis.times(-1), a, b, 1 - other_high)
}
