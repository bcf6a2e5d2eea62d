// What the points inside some bounds can read, and how far apart they can be.

part of bounds

pub spec fn Bounds.range(self, gauge: Arrow) -> Range {
  opaque

  (low_x, high_x) = if gauge.x < 0 { (@right, @left) } else { (@left, @right) }
  (low_y, high_y) = if gauge.y < 0 { (@top, @bottom) } else { (@bottom, @top) }
  Range { low: gauge.x * low_x + gauge.y * low_y, high: gauge.x * high_x + gauge.y * high_y }
}

pub spec fn Bounds.reaches(self, other: Bounds, distance: Int) -> Bool {
  is_short(
    Range { low: @bottom, high: @top }.gap_to(Range { low: other.bottom, high: other.top }),
    Range { low: @left, high: @right }.gap_to(Range { low: other.left, high: other.right }),
    distance,
  )
}

pub spec fn Bounds.is_join_of(self, a: Bounds, b: Bounds) -> Bool {
  @left == min(a.left, b.left)
    and @right == max(a.right, b.right)
    and @bottom == min(a.bottom, b.bottom)
    and @top == max(a.top, b.top)
}

pub proof fn box_has_reading(box: Bounds, gauge: Arrow, point: Point) {
  require box.holds(point)
  claim box.range(gauge).has(gauge, point)
}

pub proof fn holds_all_between(box: Bounds, edge: Segment, point: Point) {
  require box.holds(edge.start) and box.holds(edge.end) and edge.is_sound() and edge.spans(point)
  claim box.holds(point)

  ends_bound_readings(edge, Arrow { x: 1, y: 0 }, point, box.right)
  ends_bound_readings(edge, Arrow { x: -1, y: 0 }, point, -box.left)
  ends_bound_readings(edge, Arrow { x: 0, y: 1 }, point, box.top)
  ends_bound_readings(edge, Arrow { x: 0, y: -1 }, point, -box.bottom)
}

// A line is shorter than the way around the bounds of its ends.
proof fn shorter_than_around(box: Bounds, a: Point, b: Point, limit: Int) {
  require box.holds(a) and box.holds(b) and limit > box.right - box.left + box.top - box.bottom
  claim measure.are_closer_than(a, b, limit)

  spec (step, scale) = (way(a, b), a.scale.value() * b.scale.value())
  spec (width, height) = ((box.right - box.left) * scale, (box.top - box.bottom) * scale)
  under_the_sum(step, width, height, limit * scale)
}

proof fn under_the_sum(step: Arrow, width: Int, height: Int, most: Int) {
  require -width <= step.x <= width and -height <= step.y <= height and most > width + height
  claim step.dot(step) < most * most
}
