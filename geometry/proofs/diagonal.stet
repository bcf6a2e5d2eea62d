// Why the diagonals of two segments that are near each other never seem far apart.

part of diagonal

spec fn Diagonal.play(self) -> Int {
  if @is_exact { 0 } else { 1 }
}

spec fn Diagonal.left_end(self) -> Arrow {
  Arrow { x: @bounds.left, y: if @is_rising { @bounds.bottom } else { @bounds.top } }
}

spec fn Diagonal.right_end(self) -> Arrow {
  Arrow { x: @bounds.right, y: if @is_rising { @bounds.top } else { @bounds.bottom } }
}

// What the points of its segment can read.
pub spec fn Diagonal.range(self, gauge: Arrow) -> Range {
  opaque

  (first, last) = (gauge.dot(@left_end()), gauge.dot(@right_end()))
  slack = if @is_exact { 0 } else { stride(gauge) }
  Range { low: min(first, last) - slack, high: max(first, last) + slack }
}

// Whether no box or strip could tell that a point is off its segment.
pub spec fn Diagonal.may_have(self, point: Point) -> Bool {
  @bounds.holds(point) and every gauge: Arrow { @range(gauge).has(gauge, point) }
}

pub spec fn Diagonal.comes_within(self, other: Diagonal, distance: Int) -> Bool {
  opaque

  distance >= 0 and any a: Point {
    @may_have(a) and any b: Point { other.may_have(b) and measure.are_near(a, b, distance) }
  }
}

proof fn reads_like_its_diagonal(diagonal: Diagonal, edge: Segment, gauge: Arrow, point: Point) {
  require diagonal.follows(edge) and edge.is_sound() and edge.spans(point)

  spec (most, play) = (diagonal.range(gauge).high, diagonal.play())
  claim reads_at_most(gauge, point, most)

  // The edge's start may be beside either end of the diagonal.
  reads_like_its_corner(gauge, edge.start, diagonal.left_end(), play, most)
  reads_like_its_corner(gauge, edge.start, diagonal.right_end(), play, most)

  // So may its end.
  reads_like_its_corner(gauge, edge.end, diagonal.left_end(), play, most)
  reads_like_its_corner(gauge, edge.end, diagonal.right_end(), play, most)
  ends_bound_readings(edge, gauge, point, most)
}

proof fn may_have_its_points(diagonal: Diagonal, edge: Segment, point: Point) {
  require diagonal.follows(edge) and edge.is_sound() and edge.spans(point)
  claim diagonal.may_have(point)

  holds_all_between(diagonal.bounds, edge, point)
  prove every gauge: Arrow { diagonal.range(gauge).has(gauge, point) } by {
    reads_like_its_diagonal(diagonal, edge, gauge, point)
    reads_like_its_diagonal(diagonal, edge, gauge.times(-1), point)
  }
}

// Whether a box meets the bounds of every segment that passes through a point.
pub spec fn meets_all_through(box: Bounds, point: Point) -> Bool {
  every other: Segment {
    every rough: Diagonal {
      if other.is_sound() and other.spans(point) and rough.follows(other) {
        rough.bounds.is_within(box, 0)
      }
    }
  }
}

// A line from one segment to another stays inside their joined bounds.
pub proof fn joined_holds_line(
  a: Segment,
  b: Segment,
  rough_a: Diagonal,
  rough_b: Diagonal,
  box: Bounds,
  line: Segment,
  point: Point,
) {
  require a.is_sound() and b.is_sound() and rough_a.follows(a) and rough_b.follows(b)
  require box.is_join_of(rough_a.bounds, rough_b.bounds)
  require line.is_sound() and a.spans(line.start) and b.spans(line.end) and line.spans(point)
  claim meets_all_through(box, point)

  holds_all_between(box, line, point)
  prove every other: Segment {
    every rough: Diagonal {
      if other.is_sound() and other.spans(point) and rough.follows(other) {
        rough.bounds.is_within(box, 0)
      }
    }
  } by {
    holds_all_between(rough.bounds, other, point)
  }
}

proof fn near_in_each_coordinate(a: Point, b: Point, distance: Int) {
  require distance >= 0 and measure.are_near(a, b, distance)

  spec most = distance * (a.scale.value() * b.scale.value())
  claim most >= 0
  claim way(a, b).is_zero() or (-most < way(a, b).x < most and -most < way(a, b).y < most)

  spec step = way(a, b)
  if not step.is_zero() {
    prove step.x * step.x + step.y * step.y < most * most
    smaller_square_is_smaller(step.x, step.y, most)
    smaller_square_is_smaller(step.y, step.x, most)
  }
}

proof fn smaller_square_is_smaller(n: Int, other: Int, most: Int) {
  require most >= 0 and n * n + other * other < most * most
  claim -most < n < most
}

pub proof fn near_segments_seem_near(
  a: Segment,
  b: Segment,
  rough_a: Diagonal,
  rough_b: Diagonal,
  on_a: Point,
  on_b: Point,
  distance: Int,
) {
  require a.is_sound() and b.is_sound() and rough_a.follows(a) and rough_b.follows(b)
  require a.spans(on_a)
    and b.spans(on_b)
    and distance >= 0
    and measure.are_near(on_a, on_b, distance)
  claim rough_a.seems_near(rough_b, distance)

  spec (box_a, box_b) = (rough_a.bounds, rough_b.bounds)
  near_in_each_coordinate(on_a, on_b, distance)
  may_have_its_points(rough_a, a, on_a)
  may_have_its_points(rough_b, b, on_b)
  spec gap = if way(on_a, on_b).is_zero() { 0 } else { distance }
  readings_differ(Arrow { x: 1, y: 0 }, on_a, on_b, box_a.right, box_b.left, gap)
  readings_differ(Arrow { x: -1, y: 0 }, on_a, on_b, -box_a.left, -box_b.right, gap)
  readings_differ(Arrow { x: 0, y: 1 }, on_a, on_b, box_a.top, box_b.bottom, gap)
  readings_differ(Arrow { x: 0, y: -1 }, on_a, on_b, -box_a.bottom, -box_b.top, gap)
}

// Rounding two points outward leaves each beside the corner that's on its side.
proof fn rounding_stays_beside(edge: Segment, first: Bounds, last: Bounds, diagonal: Diagonal) {
  require edge.is_sound() and first.hugs(edge.start) and last.hugs(edge.end)
  require diagonal.bounds.is_join_of(first, last)
  require diagonal.is_rising == (sign_of(edge.course().x) == sign_of(edge.course().y))
  require if diagonal.is_exact { first.is_point() and last.is_point() }
  claim diagonal.follows(edge)

  segment.course_is_way(edge, Arrow { x: 1, y: 0 })
  spec (a, b, box) = (edge.start, edge.end, diagonal.bounds)
  joined_range(Arrow { x: 1, y: 0 }, a, b, first.left, first.right, last.left, last.right)
  joined_range(Arrow { x: 1, y: 0 }, b, a, last.left, last.right, first.left, first.right)
  joined_range(Arrow { x: 0, y: 1 }, a, b, first.bottom, first.top, last.bottom, last.top)
  joined_range(Arrow { x: 0, y: 1 }, b, a, last.bottom, last.top, first.bottom, first.top)
}

// The same in one coordinate, for the first of two points.
proof fn joined_range(
  axis: Arrow,
  a: Point,
  b: Point,
  low: Int,
  high: Int,
  other_low: Int,
  other_high: Int,
) {
  spec (at, scale) = (axis.dot(a.scaled.value()), a.scale.value())

  require low * scale <= at <= high * scale and high <= low + 1
  require other_low * b.scale.value() <= axis.dot(b.scaled.value()) <= other_high * b.scale.value()
    and other_high <= other_low + 1

  spec (least, most) = (min(low, other_low), max(high, other_high))
  claim least * scale <= at <= most * scale
  claim if axis.dot(way(a, b)) >= 0 { (least - 1) * scale <= at <= (least + 1) * scale }
  claim if high == low and other_high == other_low {
    at == (if axis.dot(way(a, b)) >= 0 { least } else { most }) * scale
      and (axis.dot(way(a, b)) != 0 or least == most)
  }

  claim if axis.dot(way(a, b)) <= 0 { (most - 1) * scale <= at <= (most + 1) * scale }

  lower_reading_is_bounded(axis, a, b, other_low + 1)
  lower_reading_is_bounded(axis.times(-1), a, b, 1 - other_high)
}
