// Why the rough outlines of two segments that are near each other never seem far apart.
//
// An arrow serves as a gauge here. It reads a point as its dot product with it, so x, y and a
// strip's run * y - rise * x are all readings.

part of bounds

spec fn reads_at_most(gauge: Arrow, point: Point, most: Int) -> Bool {
  gauge.dot(point.scaled.value()) <= most * point.scale.value()
}

// The most that a step of 1 in each of x and y can change a reading by.
spec fn stride(gauge: Arrow) -> Int { max(gauge.x, -gauge.x) + max(gauge.y, -gauge.y) }

// Whether a point is within 1 of a corner, in x and in y.
spec fn is_beside(point: Point, corner: Arrow) -> Bool {
  (at, scale) = (point.scaled.value(), point.scale.value())
  (corner.x - 1) * scale <= at.x <= (corner.x + 1) * scale
    and (corner.y - 1) * scale <= at.y <= (corner.y + 1) * scale
}

spec fn Strip.gauge(self) -> Arrow { Arrow { x: -@rise, y: @run } }

spec fn Diagonal.left_end(self) -> Arrow {
  Arrow { x: @bounds.left, y: if @is_rising { @bounds.bottom } else { @bounds.top } }
}

spec fn Diagonal.right_end(self) -> Arrow {
  Arrow { x: @bounds.right, y: if @is_rising { @bounds.top } else { @bounds.bottom } }
}

spec fn Diagonal.highest(self, gauge: Arrow) -> Int {
  opaque

  max(gauge.dot(@left_end()), gauge.dot(@right_end()))
}

// Whether the other's lowest reading is no further above this one's highest than the distance
// allows.
spec fn Diagonal.reads_near(self, other: Diagonal, gauge: Arrow, distance: Int) -> Bool {
  -other.highest(gauge.times(-1)) - @highest(gauge) <= (distance + 2) * stride(gauge)
}

pub spec fn Strip.reaches(self, diagonal: Diagonal, distance: Int) -> Bool {
  slack = (distance + 2) * stride(@gauge())
  -diagonal.highest(@gauge().times(-1)) - slack <= @high
    and @low <= diagonal.highest(@gauge()) + slack
}

pub spec fn Strip.reaches_bounds(self, box: Bounds, distance: Int) -> Bool {
  @reaches(Diagonal { bounds: box, is_rising: @rise < 0 }, distance)
}

spec fn Bounds.is_join_of(self, a: Bounds, b: Bounds) -> Bool {
  @left == min(a.left, b.left)
    and @right == max(a.right, b.right)
    and @bottom == min(a.bottom, b.bottom)
    and @top == max(a.top, b.top)
}

// Two diagonals that seem near are within reach of any strips and bounds that hold them.
pub proof fn holders_reach(
  a: Diagonal,
  b: Diagonal,
  distance: Int,
  strip_a: Strip,
  strip_b: Strip,
  box_b: Bounds,
) {
  require a.seems_near(b, distance)
    and strip_a.holds(a)
    and strip_b.holds(b)
    and box_b.contains(b.bounds)
  claim strip_b.reaches(a, distance) and strip_a.reaches_bounds(box_b, distance)

  leaning_diagonal_spans(strip_a, box_b, b)
}

// What two points read bounds what the way between them does.
proof fn readings_differ(gauge: Arrow, a: Point, b: Point, high: Int, low: Int, gap: Int) {
  require reads_at_most(gauge, a, high) and reads_at_most(gauge.times(-1), b, -low)

  spec scale = a.scale.value() * b.scale.value()
  claim if gauge.dot(way(a, b)) <= gap * scale { low - high <= gap }
  claim if gauge.dot(way(a, b)) < gap * scale { low - high < gap }
}

proof fn lower_reading_is_bounded(gauge: Arrow, lower: Point, higher: Point, most: Int) {
  claim if gauge.dot(way(lower, higher)) >= 0 and reads_at_most(gauge, higher, most) {
    reads_at_most(gauge, lower, most)
  }
}

proof fn ends_bound_readings(edge: Segment, gauge: Arrow, point: Point, most: Int) {
  require edge.is_sound() and edge.spans(point)
  require reads_at_most(gauge, edge.start, most) and reads_at_most(gauge, edge.end, most)
  claim reads_at_most(gauge, point, most)

  plane.runs_along(edge.line, point, edge.start)
  plane.runs_along(edge.line, point, edge.end)
  arrow.parallel_scales(edge.course(), way(point, edge.start), gauge)
  arrow.parallel_scales(edge.course(), way(point, edge.end), gauge)
  prove edge.course().dot(way(point, edge.start)) <= 0 <= edge.course().dot(way(point, edge.end))
  lower_reading_is_bounded(gauge, point, edge.start, most)
}

proof fn short_step_reads_little(gauge: Arrow, step: Arrow, most: Int) {
  require -most <= step.x <= most and -most <= step.y <= most
  claim gauge.dot(step) <= stride(gauge) * most
}

proof fn reads_like_its_corner(gauge: Arrow, point: Point, corner: Arrow, most: Int) {
  require gauge.dot(corner) <= most
  claim if is_beside(point, corner) { reads_at_most(gauge, point, most + stride(gauge)) }

  spec (at, scale) = (point.scaled.value(), point.scale.value())
  if is_beside(point, corner) {
    short_step_reads_little(
      gauge,
      Arrow { x: at.x - corner.x * scale, y: at.y - corner.y * scale },
      scale,
    )
  }
}

proof fn reads_like_its_diagonal(diagonal: Diagonal, edge: Segment, gauge: Arrow, point: Point) {
  require diagonal.follows(edge) and edge.is_sound() and edge.spans(point)

  spec most = diagonal.highest(gauge)
  claim reads_at_most(gauge, point, most + stride(gauge))

  reads_like_its_corner(gauge, edge.start, diagonal.left_end(), most)
  reads_like_its_corner(gauge, edge.start, diagonal.right_end(), most)
  reads_like_its_corner(gauge, edge.end, diagonal.left_end(), most)
  reads_like_its_corner(gauge, edge.end, diagonal.right_end(), most)
  ends_bound_readings(edge, gauge, point, most + stride(gauge))
}

proof fn holds_all_between(box: Bounds, edge: Segment, point: Point) {
  require box.holds(edge.start) and box.holds(edge.end) and edge.is_sound() and edge.spans(point)
  claim box.holds(point)

  ends_bound_readings(edge, Arrow { x: 1, y: 0 }, point, box.right)
  ends_bound_readings(edge, Arrow { x: -1, y: 0 }, point, -box.left)
  ends_bound_readings(edge, Arrow { x: 0, y: 1 }, point, box.top)
  ends_bound_readings(edge, Arrow { x: 0, y: -1 }, point, -box.bottom)
}

// Whether a box meets the bounds of every segment that passes through a point.
pub spec fn meets_all_through(box: Bounds, point: Point) -> Bool {
  every other: Segment {
    every rough: Diagonal {
      if other.is_sound() and other.spans(point) and rough.follows(other) {
        rough.bounds.is_within(box, 0)
      }
    }
  }
}

// A line from one segment to another stays inside their joined bounds.
pub proof fn joined_holds_line(
  a: Segment,
  b: Segment,
  rough_a: Diagonal,
  rough_b: Diagonal,
  box: Bounds,
  line: Segment,
  point: Point,
) {
  require a.is_sound() and b.is_sound() and rough_a.follows(a) and rough_b.follows(b)
  require box.is_join_of(rough_a.bounds, rough_b.bounds)
  require line.is_sound() and a.spans(line.start) and b.spans(line.end) and line.spans(point)
  claim meets_all_through(box, point)

  holds_all_between(rough_b.bounds, b, line.end)
  holds_all_between(box, line, point)
  prove every other: Segment {
    every rough: Diagonal {
      if other.is_sound() and other.spans(point) and rough.follows(other) {
        rough.bounds.is_within(box, 0)
      }
    }
  } by {
    holds_all_between(rough.bounds, other, point)
  }
}

// A line is shorter than the way around the bounds of its ends.
proof fn shorter_than_around(box: Bounds, a: Point, b: Point, limit: Int) {
  require box.holds(a) and box.holds(b) and limit > box.right - box.left + box.top - box.bottom
  claim measure.are_closer_than(a, b, limit)

  spec (step, scale) = (way(a, b), a.scale.value() * b.scale.value())
  spec (width, height) = ((box.right - box.left) * scale, (box.top - box.bottom) * scale)
  under_the_sum(step, width, height, limit * scale)
}

proof fn under_the_sum(step: Arrow, width: Int, height: Int, most: Int) {
  require -width <= step.x <= width and -height <= step.y <= height and most > width + height
  claim step.dot(step) < most * most
}

proof fn near_in_each_coordinate(a: Point, b: Point, distance: Int) {
  require distance >= 0 and measure.are_near(a, b, distance)

  spec most = distance * (a.scale.value() * b.scale.value())
  claim most >= 0
  claim way(a, b).is_zero() or (-most < way(a, b).x < most and -most < way(a, b).y < most)

  spec step = way(a, b)
  if not step.is_zero() {
    prove step.x * step.x + step.y * step.y < most * most
    smaller_square_is_smaller(step.x, step.y, most)
    smaller_square_is_smaller(step.y, step.x, most)
  }
}

proof fn smaller_square_is_smaller(n: Int, other: Int, most: Int) {
  require most >= 0 and n * n + other * other < most * most
  claim -most < n < most
}

pub proof fn near_segments_seem_near(
  a: Segment,
  b: Segment,
  rough_a: Diagonal,
  rough_b: Diagonal,
  on_a: Point,
  on_b: Point,
  distance: Int,
) {
  require a.is_sound() and b.is_sound() and rough_a.follows(a) and rough_b.follows(b)
  require a.spans(on_a)
    and b.spans(on_b)
    and distance >= 0
    and measure.are_near(on_a, on_b, distance)
  claim rough_a.seems_near(rough_b, distance)

  spec (box_a, box_b) = (rough_a.bounds, rough_b.bounds)
  near_in_each_coordinate(on_a, on_b, distance)
  holds_all_between(box_a, a, on_a)
  holds_all_between(box_b, b, on_b)
  spec gap = if way(on_a, on_b).is_zero() { 0 } else { distance }
  readings_differ(Arrow { x: 1, y: 0 }, on_a, on_b, box_a.right, box_b.left, gap)
  readings_differ(Arrow { x: -1, y: 0 }, on_a, on_b, -box_a.left, -box_b.right, gap)
  readings_differ(Arrow { x: 0, y: 1 }, on_a, on_b, box_a.top, box_b.bottom, gap)
  readings_differ(Arrow { x: 0, y: -1 }, on_a, on_b, -box_a.bottom, -box_b.top, gap)

  prove every gauge: Arrow { rough_a.reads_near(rough_b, gauge, distance) } by {
    reads_like_its_diagonal(rough_a, a, gauge, on_a)
    reads_like_its_diagonal(rough_b, b, gauge.times(-1), on_b)
    short_step_reads_little(
      gauge,
      way(on_a, on_b),
      distance * (on_a.scale.value() * on_b.scale.value()),
    )
    readings_differ(
      gauge,
      on_a,
      on_b,
      rough_a.highest(gauge) + stride(gauge),
      -rough_b.highest(gauge.times(-1)) - stride(gauge),
      stride(gauge) * distance,
    )
  }
}

// Rounding two points outward leaves each beside the corner that's on its side.
proof fn rounding_stays_beside(edge: Segment, first: Bounds, last: Bounds, diagonal: Diagonal) {
  require edge.is_sound() and first.hugs(edge.start) and last.hugs(edge.end)
  require diagonal.bounds.is_join_of(first, last)
  require diagonal.is_rising == (sign_of(edge.course().x) == sign_of(edge.course().y))
  claim diagonal.follows(edge)

  segment.course_is_way(edge, Arrow { x: 1, y: 0 })
  spec (a, b, box) = (edge.start, edge.end, diagonal.bounds)
  joined_range(Arrow { x: 1, y: 0 }, a, b, first.left, first.right, last.left, last.right)
  joined_range(Arrow { x: 1, y: 0 }, b, a, last.left, last.right, first.left, first.right)
  joined_range(Arrow { x: 0, y: 1 }, a, b, first.bottom, first.top, last.bottom, last.top)
  joined_range(Arrow { x: 0, y: 1 }, b, a, last.bottom, last.top, first.bottom, first.top)
}

// The same in one coordinate, for the first of two points.
proof fn joined_range(
  axis: Arrow,
  a: Point,
  b: Point,
  low: Int,
  high: Int,
  other_low: Int,
  other_high: Int,
) {
  spec (at, scale) = (axis.dot(a.scaled.value()), a.scale.value())

  require low * scale <= at <= high * scale and high <= low + 1
  require other_low * b.scale.value() <= axis.dot(b.scaled.value()) <= other_high * b.scale.value()
    and other_high <= other_low + 1

  spec (least, most) = (min(low, other_low), max(high, other_high))
  claim least * scale <= at <= most * scale
  claim if axis.dot(way(a, b)) >= 0 { (least - 1) * scale <= at <= (least + 1) * scale }
  claim if axis.dot(way(a, b)) <= 0 { (most - 1) * scale <= at <= (most + 1) * scale }

  lower_reading_is_bounded(axis, a, b, other_low + 1)
  lower_reading_is_bounded(axis.times(-1), a, b, 1 - other_high)
}

// The diagonal that leans against a strip reads as high and as low as anything inside its bounds.
proof fn leaning_diagonal_spans(strip: Strip, box: Bounds, inner: Diagonal) {
  require box.contains(inner.bounds)
    and inner.bounds.left <= inner.bounds.right
    and inner.bounds.bottom <= inner.bounds.top

  spec leaning = Diagonal { bounds: box, is_rising: strip.rise < 0 }
  claim inner.highest(strip.gauge()) <= leaning.highest(strip.gauge())
  claim inner.highest(strip.gauge().times(-1)) <= leaning.highest(strip.gauge().times(-1))

  corner_reads_between(strip, box, inner.left_end())
  corner_reads_between(strip, box, inner.right_end())
}

proof fn corner_reads_between(strip: Strip, box: Bounds, corner: Arrow) {
  require box.left <= corner.x <= box.right and box.bottom <= corner.y <= box.top

  spec leaning = Diagonal { bounds: box, is_rising: strip.rise < 0 }
  claim -leaning.highest(strip.gauge().times(-1))
    <= strip.gauge().dot(corner)
    <= leaning.highest(strip.gauge())
}
