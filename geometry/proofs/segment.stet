// Facts about the points of a segment.

part of segment

pub proof fn spans_its_ends(segment: Segment) {
  require segment.is_sound()
  claim segment.spans(segment.start) and segment.spans(segment.end)
}

pub proof fn spans_same_place(segment: Segment, a: Point, b: Point) {
  require way(a, b).is_zero()
  claim segment.spans(a) == segment.spans(b)

  plane.same_place_same_side(segment.line, a, b)
  plane.advances_add(segment.course(), segment.start, a, b)
  plane.advances_add(segment.course(), a, b, segment.end)
}

// Two points of a segment's line are sorted in the order that it passes them, or the opposite one.
pub proof fn sorted_along(segment: Segment, a: Point, b: Point) {
  require segment.is_sound() and segment.line.height(a) == 0 and segment.line.height(b) == 0
  claim way(a, b).heading() == sign_of(segment.line.advance(a, b)) * segment.course().heading()
  claim segment.course().heading() is 1 | -1

  plane.runs_along(segment.line, a, b)
  arrow.parallel_heads_alike(segment.course(), way(a, b))
}

// The points of a segment are those that lie between its ends.
pub proof fn spans_between_ends(segment: Segment, point: Point) {
  require segment.is_sound()
  claim segment.spans(point) == lies_between(point, segment.start, segment.end)
  claim segment.spans(point) == lies_between(point, segment.end, segment.start)

  Segment { start, end, line } = segment
  plane.runs_along(line, start, end)
  arrow.parallel_scales(segment.course(), way(start, end), way(start, point))
  plane.height_from(line, start, point)
  spec twist = way(point, start).cross(way(point, end))
  prove way(start, point).cross(way(start, end)) * point.scale.value()
    == -twist * start.scale.value()
  arrow.scaling_keeps_sign(way(start, point).cross(way(start, end)), point.scale.value())
  arrow.scaling_keeps_sign(-twist, start.scale.value())
  prove (twist == 0) == (line.height(point) == 0)
  if line.height(point) == 0 {
    plane.runs_along(line, point, end)
    arrow.parallel_scales(segment.course(), way(point, end), way(point, start))
    plane.advances_add(segment.course(), start, point, end)
  }
}

// A point of a segment is between its ends in height above any line.
pub proof fn height_is_between(segment: Segment, line: Line, point: Point) {
  require segment.is_sound() and segment.spans(point)

  spec (low, high, here) =
    (line.height(segment.start), line.height(segment.end), line.height(point))
  claim if low >= 0 and high >= 0 { here >= 0 }
  claim if low <= 0 and high <= 0 { here <= 0 }
  claim if low > 0 and high > 0 { here > 0 }
  claim if low < 0 and high < 0 { here < 0 }

  plane.heights_interpolate(segment.line, line, segment.start, segment.end, point)
  plane.advances_add(segment.course(), segment.start, point, segment.end)
  arrow.scaling_keeps_sign(here, segment.line.advance(segment.start, segment.end))
  arrow.sign_of_product(low, segment.line.advance(point, segment.end))
  arrow.sign_of_product(high, segment.line.advance(segment.start, point))
}

// A segment whose ends are on opposite sides of a line crosses it between them.
proof fn crosses_inside(segment: Segment, line: Line, cut: Point) {
  require segment.is_sound() and segment.line.height(cut) == 0 and line.height(cut) == 0
  require sign_of(line.height(segment.start)) * sign_of(line.height(segment.end)) < 0
  claim segment.line.advance(segment.start, cut) > 0 and segment.line.advance(cut, segment.end) > 0
  claim segment.spans(cut)

  plane.heights_interpolate(segment.line, line, segment.start, segment.end, cut)
  plane.advances_add(segment.course(), segment.start, cut, segment.end)
  arrow.sign_of_product(line.height(segment.start), segment.line.advance(cut, segment.end))
  arrow.sign_of_product(line.height(segment.end), segment.line.advance(segment.start, cut))
}

spec fn left_part(segment: Segment, line: Line, cut: Point) -> Segment {
  if line.height(segment.start) > 0 {
    Segment { ..segment, end: cut }
  } else {
    Segment { ..segment, start: cut }
  }
}

// What's left of the cut has just the points that aren't to the right of the line.
proof fn cut_divides(segment: Segment, line: Line, cut: Point, point: Point) {
  require segment.is_sound() and segment.line.height(cut) == 0 and line.height(cut) == 0
  require segment.line.advance(segment.start, cut) > 0
    and segment.line.advance(cut, segment.end) > 0
  require sign_of(line.height(segment.start)) * sign_of(line.height(segment.end)) < 0

  claim left_part(segment, line, cut).spans(point)
    == (segment.spans(point) and line.height(point) >= 0)

  if segment.line.height(point) == 0 {
    plane.heights_interpolate(segment.line, line, segment.start, cut, point)
    arrow.scaling_keeps_sign(line.height(point), segment.line.advance(segment.start, cut))
    arrow.sign_of_product(line.height(segment.start), segment.line.advance(point, cut))
    plane.advances_add(segment.course(), point, cut, segment.end)
    plane.advances_add(segment.course(), segment.start, cut, point)
    prove segment.line.advance(cut, point) == -segment.line.advance(point, cut)
  }
}

proof fn has_if_spans(segment: Segment, point: Point) {
  require segment.is_sound()
  claim segment.spans(point)
    == (segment.line.height(point) == 0
      and way(segment.start, point).heading() * way(point, segment.end).heading() >= 0)

  if segment.line.height(point) == 0 {
    sorted_along(segment, segment.start, point)
    sorted_along(segment, point, segment.end)
    plane.advances_add(segment.course(), segment.start, point, segment.end)
  }
}

// The foot of a point that's level with a segment is on it.
pub proof fn spans_foot(segment: Segment, point: Point, foot: Point) {
  require segment.line.height(foot) == 0 and segment.line.advance(point, foot) == 0
  require segment.line.advance(segment.start, point) >= 0
    and segment.line.advance(point, segment.end) >= 0
  claim segment.spans(foot)

  plane.advances_add(segment.course(), segment.start, point, foot)
  plane.advances_add(segment.course(), foot, point, segment.end)
}

pub proof fn spans_middle(segment: Segment, middle: Point) {
  require segment.is_sound()
  require way(segment.start, middle)
    == way(segment.start, segment.end).times(segment.start.scale.value())
  require way(middle, segment.end)
    == way(segment.start, segment.end).times(segment.end.scale.value())
  claim segment.spans(middle)

  Segment { start, end, line } = segment
  plane.runs_along(line, start, end)
  plane.height_from(line, start, middle)
  prove segment.course().cross(way(start, middle))
    == segment.course().cross(way(start, end)) * start.scale.value()
  prove line.advance(start, middle) == line.advance(start, end) * start.scale.value()
  prove line.advance(middle, end) == line.advance(start, end) * end.scale.value()
}

// Two points of a forward segment, in their sorted order, are the ends of a part of it.
pub proof fn ends_make_a_part(whole: Segment, start: Point, end: Point) {
  require whole.is_sound() and whole.course().heading() == 1
  require whole.spans(start) and whole.spans(end) and way(start, end).heading() == 1

  spec part = Segment { start, end, line: whole.line }
  claim part.is_part_of(whole)

  sorted_along(whole, start, end)
  prove every point: Point { not part.spans(point) or whole.spans(point) } by {
    plane.advances_add(whole.course(), whole.start, start, point)
    plane.advances_add(whole.course(), point, end, whole.end)
  }
}

// A segment's direction can stand in for the way between its ends.
pub proof fn course_is_way(segment: Segment, other: Arrow) {
  require segment.is_sound()
  claim sign_of(other.dot(segment.ends().way())) == sign_of(other.dot(segment.course()))
  claim sign_of(other.cross(segment.ends().way())) == sign_of(other.cross(segment.course()))
  claim arrow.points_like(segment.course(), segment.ends().way())

  plane.runs_along(segment.line, segment.start, segment.end)
  arrow.parallel_scales(segment.course(), segment.ends().way(), other)
}

pub proof fn courses_are_ways(a: Segment, b: Segment) {
  require a.is_sound() and b.is_sound()
  claim sign_of(a.ends().way().dot(b.ends().way())) == sign_of(a.course().dot(b.course()))
  claim sign_of(a.ends().way().cross(b.ends().way())) == sign_of(a.course().cross(b.course()))

  course_is_way(b, a.ends().way())
  course_is_way(a, b.course())
}

pub proof fn side_is_turn(segment: Segment, point: Point) {
  require segment.is_sound()
  claim sign_of(segment.line.height(point)) == plane.turn_of(segment.start, segment.end, point)

  plane.height_from(segment.line, segment.start, point)
  course_is_way(segment, way(segment.start, point))
}

// A point of a segment is between its ends in any direction.
pub proof fn advance_is_between(segment: Segment, direction: Arrow, origin: Point, point: Point) {
  require segment.is_sound() and segment.spans(point)

  spec first = direction.dot(way(origin, segment.start))
  spec last = direction.dot(way(origin, segment.end))
  claim if first > 0 and last > 0 { direction.dot(way(origin, point)) > 0 }
  claim if first < 0 and last < 0 { direction.dot(way(origin, point)) < 0 }

  plane.runs_along(segment.line, segment.start, point)
  plane.runs_along(segment.line, segment.end, point)
  arrow.parallel_scales(segment.course(), way(segment.start, point), direction)
  arrow.parallel_scales(segment.course(), way(segment.end, point), direction)
  prove segment.course().dot(way(segment.end, point)) <= 0
  plane.advances_add(direction, origin, segment.start, point)
  plane.advances_add(direction, origin, segment.end, point)
}

// Whether one segment crosses the other's line, or else one of them has an end on the other.
spec fn may_touch(a: Segment, b: Segment) -> Bool {
  sides = sign_of(b.line.height(a.start)) * sign_of(b.line.height(a.end))
  sides < 0 or (sides == 0 and (b.spans(a.start) or b.spans(a.end) or a.spans(b.start)))
}

proof fn sharing_is_contact(a: Segment, b: Segment, point: Point) {
  require a.is_sound() and b.is_sound() and a.spans(point) and b.spans(point)

  claim may_touch(a, b)

  spec (first, last) = (b.line.height(a.start), b.line.height(a.end))
  height_is_between(a, b.line, point)
  if first == 0 and last == 0 {
    overlap_has_an_end(a, b, point)
  } else if first == 0 or last == 0 {
    plane.heights_interpolate(a.line, b.line, a.start, a.end, point)
    arrow.sign_of_product(first, a.line.advance(point, a.end))
    arrow.sign_of_product(last, a.line.advance(a.start, point))
    sorted_along(a, a.start, point)
    sorted_along(a, point, a.end)
    if first == 0 { spans_same_place(b, a.start, point) } else { spans_same_place(b, point, a.end) }
  }
}

proof fn overlap_has_an_end(a: Segment, b: Segment, point: Point) {
  require a.is_sound() and b.is_sound() and a.spans(point) and b.spans(point)
  require b.line.height(a.start) == 0 and b.line.height(a.end) == 0
  claim b.spans(a.start) or b.spans(a.end) or a.spans(b.start)

  advance_is_between(a, b.course(), b.start, point)
  advance_is_between(a, b.course(), b.end, point)
  plane.advances_add(b.course(), b.start, b.end, a.start)
  plane.advances_add(b.course(), b.start, b.end, a.end)
  prove b.line.advance(b.end, point) == -b.line.advance(point, b.end)
  prove b.line.advance(b.end, a.start) == -b.line.advance(a.start, b.end)
  prove b.line.advance(b.end, a.end) == -b.line.advance(a.end, b.end)
  plane.runs_along(b.line, b.start, a.start)
  plane.runs_along(b.line, b.start, a.end)
  arrow.parallel_scales(b.course(), way(b.start, a.end), way(b.start, a.start))
  spans_between_ends(a, b.start)
}

// Going along a segment from one of its points, the height above a line rises or falls as its
// course does.
pub proof fn rises_with_course(segment: Segment, line: Line, from: Point, to: Point) {
  require segment.is_sound() and segment.spans(from) and segment.spans(to)

  spec course = line.direction.value()
  claim sign_of(course.cross(way(from, to)))
    == sign_of(segment.line.advance(from, to)) * sign_of(course.cross(segment.course()))
  claim segment.line.advance(segment.start, to) >= 0 and segment.line.advance(segment.end, to) <= 0

  plane.runs_along(segment.line, from, to)
  arrow.parallel_scales(segment.course(), way(from, to), course)
}

proof fn ends_keep_it_away(segment: Segment, line: Line, point: Point, distance: Int) {
  require segment.is_sound() and segment.spans(point)
  require sign_of(line.height(segment.start)) * sign_of(line.height(segment.end)) > 0
  require line.room(segment.start, distance) <= 0 and line.room(segment.end, distance) <= 0
  claim line.room(point, distance) <= 0

  rises_with_course(segment, line, segment.start, point)
  rises_with_course(segment, line, segment.end, point)
  if sign_of(line.direction.value().cross(segment.course()))
      == sign_of(line.height(segment.start)) {
    plane.stepping_off(line, segment.start, point, distance)
  } else {
    plane.stepping_off(line, segment.end, point, distance)
  }
}

// Along a segment, points get no nearer to a center once they're level with it.
proof fn moving_away(segment: Segment, center: Point, near: Point, far: Point, limit: Int) {
  require segment.is_sound() and segment.spans(near) and segment.spans(far)

  spec (past, step) = (segment.line.advance(center, near), segment.line.advance(near, far))
  claim if sign_of(past) * sign_of(step) >= 0 and are_closer_than(center, far, limit) {
    are_closer_than(center, near, limit)
  }

  plane.runs_along(segment.line, near, far)
  arrow.parallel_scales(segment.course(), way(near, far), way(center, near))
  if sign_of(past) * sign_of(step) >= 0 { measure.stepping_away(center, near, far, limit) }
}

// Whether a point is level with the center, or is the end that's nearer to being so.
spec fn is_nearest(segment: Segment, center: Point, point: Point) -> Bool {
  past = segment.line.advance(center, point)
  segment.spans(point)
    and (past == 0 or (point == segment.start and past > 0) or (point == segment.end and past < 0))
}

proof fn none_is_nearer(segment: Segment, center: Point, nearest: Point) {
  require segment.is_sound() and is_nearest(segment, center, nearest)
  claim is_as_near(segment, center, nearest)

  prove every other: Point {
    every limit: Int {
      if segment.spans(other) and are_closer_than(center, other, limit) {
        are_closer_than(center, nearest, limit)
      }
    }
  } by {
    moving_away(segment, center, nearest, other, limit)
    prove segment.line.advance(segment.start, other) >= 0
      and segment.line.advance(segment.end, other) <= 0
  }
}

// Where a line passes between two points of a segment, it's no farther from a center than both of
// them.
pub proof fn crossing_is_near(
  segment: Segment,
  line: Line,
  center: Point,
  a: Point,
  b: Point,
  cut: Point,
  limit: Int,
) {
  require segment.is_sound() and segment.spans(a) and segment.spans(b) and segment.spans(cut)
  require sign_of(line.height(a)) * sign_of(line.height(b)) < 0 and line.height(cut) == 0
  require are_closer_than(center, a, limit) and are_closer_than(center, b, limit)
  claim are_closer_than(center, cut, limit)

  plane.heights_interpolate(segment.line, line, a, b, cut)
  arrow.sign_of_product(line.height(a), segment.line.advance(cut, b))
  arrow.sign_of_product(line.height(b), segment.line.advance(a, cut))
  moving_away(segment, center, cut, a, limit)
  moving_away(segment, center, cut, b, limit)
}

// A point of a segment is no farther from either end than the other end is.
pub proof fn ends_are_near(segment: Segment, point: Point, limit: Int) {
  require segment.is_sound()
    and segment.spans(point)
    and are_closer_than(segment.start, segment.end, limit)
  claim are_closer_than(segment.start, point, limit) and are_closer_than(segment.end, point, limit)

  moving_away(segment, segment.start, point, segment.end, limit)
  moving_away(segment, segment.end, point, segment.start, limit)
}
