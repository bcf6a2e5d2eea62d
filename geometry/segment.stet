// Straight edges with a direction.

part proofs/segment

import ./arrow { Arrow }
import ./measure { Measure, are_closer_than }
import ./number { sign_of }
import ./plane { Ends, Line, Point, Vector, lies_between, way }

// The part of a line from start to end, which are different points. The line is kept because its
// numbers stay small however often the segment is cut.
pub data Segment { start: Point, end: Point, line: Line }

pub spec fn Segment.ends(self) -> Ends { Ends { start: @start, end: @end } }

pub spec fn Segment.course(self) -> Arrow { @line.direction.value() }

// Whether its line runs through its start, and then through its end.
pub spec fn Segment.is_sound(self) -> Bool {
  @line.height(@start) == 0 and @line.height(@end) == 0 and @line.advance(@start, @end) > 0
}

// Whether a point is one of its own.
pub spec fn Segment.spans(self, point: Point) -> Bool {
  opaque

  @line.height(point) == 0 and @line.advance(@start, point) >= 0 and @line.advance(point, @end) >= 0
}

pub spec fn Segment.is_part_of(self, whole: Segment) -> Bool {
  @is_sound() and every point: Point { not @spans(point) or whole.spans(point) }
}

pub fn Segment.follows_its_line(self) -> Bool {
  claim result == @is_sound()

  @line.side_of(@start) == 0
    and @line.side_of(@end) == 0
    and @start.direction_to(@end).dot(@direction()).sign() > 0
}

// If start is whole, the line is in lowest terms, so forward segments that are in line have equal
// lines.
pub fn Segment.new(take start: Point, take end: Point) -> Segment {
  line = Line.through(start, start.direction_to(end).reduced())
  Segment { start, end, line }
}

// The same for the ends of a measuring line. It saves putting the line in lowest terms.
pub fn Segment.along(measure: Measure) -> Segment {
  claim result.start == measure.from and result.end == measure.to
  claim result.is_sound() or way(measure.from, measure.to).is_zero()

  (start, end) = (measure.from, measure.to)
  Segment { start, end, line: Line.through(start, start.direction_to(end)) }
}

pub fn Segment.direction(self) -> read Vector { @line.direction }

pub fn Segment.reversed(self) -> Segment {
  claim result.start == @end and result.end == @start and result.course() == @course().times(-1)
  claim result.is_sound() == @is_sound()
  claim every point: Point { result.spans(point) == @spans(point) }
  claim every point: Point { result.line.height(point) == -@line.height(point) }

  Segment { start: @end, end: @start, line: @line.reversed() }
}

// Whether it runs in the order that points are sorted in.
pub fn Segment.is_forward(self) -> Bool { (@direction().x.sign(), @direction().y.sign()) > (0, 0) }

// Returns the same points as a forward segment.
pub fn Segment.forward(self) -> Segment {
  claim if @is_sound() { result.is_sound() and result.course().heading() == 1 }
  claim every point: Point { result.spans(point) == @spans(point) }

  if @is_forward() { self } else { @reversed() }
}

pub fn Segment.has_end(self, point: Point) -> Bool { point == @start or point == @end }

pub fn Segment.has(self, point: Point) -> Bool {
  claim if @is_sound() { result == @spans(point) }

  proof if @is_sound() { has_if_spans(self, point) }
  @line.side_of(point) == 0 and @start.compare(point) * point.compare(@end) >= 0
}

// Returns the part that's on the line or to its left, or none if that's less than a segment.
pub fn Segment.left_of(self, line: Line) -> Segment? {
  claim if @is_sound() and result is some(part) {
    part.is_sound() and part.line == @line and every point: Point {
      part.spans(point) == (@spans(point) and line.height(point) >= 0)
    }
  }

  claim if result is some(part) {
    (part.start == @start or line.height(part.start) == 0)
      and (part.end == @end or line.height(part.end) == 0)
  }

  claim if sign_of(line.height(@start)) * sign_of(line.height(@end)) < 0 {
    result is some(part) and (line.height(part.start) == 0 or line.height(part.end) == 0)
  }

  claim if @is_sound() and result is none {
    every point: Point { not @spans(point) or line.height(point) <= 0 }
  }

  start_side = line.side_of(@start)
  end_side = line.side_of(@end)
  prove every point: Point {
    if @is_sound() and @spans(point) {
      (start_side < 0 or end_side < 0 or line.height(point) >= 0)
        and (start_side > 0 or end_side > 0 or line.height(point) <= 0)
    }
  } by {
    height_is_between(self, line, point)
  }

  if start_side >= 0 and end_side >= 0 { return self }
  if start_side <= 0 and end_side <= 0 { return none }
  cut = @line.crossing(line)
  proof if @is_sound() { crosses_inside(self, line, cut) }
  prove every point: Point {
    if @is_sound() {
      left_part(self, line, cut).spans(point) == (@spans(point) and line.height(point) >= 0)
    }
  } by {
    cut_divides(self, line, cut, point)
  }

  if start_side > 0 { Segment { ..self, end: cut } } else { Segment { ..self, start: cut } }
}

// Returns the point where two segments cross, or else each end of one that lies on the other.
pub fn Segment.contacts(self, other: Segment) -> List<Point> {
  claim if @is_sound() and other.is_sound() {
    every point in result { @spans(point) and other.spans(point) }
  }

  claim every point: Point {
    if @is_sound() and other.is_sound() and @spans(point) and other.spans(point) { result.size > 0 }
  }

  prove every point: Point {
    if @is_sound() and other.is_sound() and @spans(point) and other.spans(point) {
      may_touch(self, other) and may_touch(other, self)
    }
  } by {
    sharing_is_contact(self, other, point)
  }

  if @line.side_of(other.start) * @line.side_of(other.end) > 0 { return [] }
  if @straddles(other.line) and other.straddles(@line) {
    cut = @line.crossing(other.line)
    proof if @is_sound() and other.is_sound() {
      crosses_inside(self, other.line, cut)
      crosses_inside(other, @line, cut)
    }

    return [cut]
  }

  proof if @is_sound() and other.is_sound() {
    spans_its_ends(self)
    spans_its_ends(other)
  }

  var points = List<Point>()
  if @has(other.start) { points.push(other.start) }
  if @has(other.end) { points.push(other.end) }
  if other.has(@start) { points.push_unique(@start) }
  if other.has(@end) { points.push_unique(@end) }
  points
}

fn Segment.straddles(self, line: Line) -> Bool { line.side_of(@start) * line.side_of(@end) < 0 }

// Whether all of the segment is on one side of a line, and at least the distance away from it.
pub fn Segment.stays_away_from(self, line: Line, distance: Int) -> Bool {
  claim if @is_sound() and result {
    every point: Point { not @spans(point) or line.room(point, distance) <= 0 }
  }

  prove every point: Point {
    if @is_sound()
        and @spans(point)
        and sign_of(line.height(@start)) * sign_of(line.height(@end)) > 0
        and line.room(@start, distance) <= 0
        and line.room(@end, distance) <= 0 {
      line.room(point, distance) <= 0
    }
  } by {
    ends_keep_it_away(self, line, point, distance)
  }

  line.side_of(@start) * line.side_of(@end) > 0
    and line.is_far_from(@start, distance)
    and line.is_far_from(@end, distance)
}

// Returns the segment's nearest point to the given one.
pub fn Segment.nearest_to(self, point: Point) -> Point {
  claim if @is_sound() { is_nearest(self, point, result) }

  proof if @is_sound() { spans_its_ends(self) }
  if @start.direction_to(point).dot(@direction()).sign() <= 0 { return @start }
  if @end.direction_to(point).dot(@direction()).sign() >= 0 { return @end }
  foot = @line.foot_of(point)
  proof spans_foot(self, point, foot)
  foot
}

pub fn Segment.middle(self) -> Point {
  claim if @is_sound() { @spans(result) }

  halfway = @start.halfway_to(@end)
  middle = halfway.reduced()
  proof if @is_sound() { spans_middle(self, halfway) }
  proof spans_same_place(self, halfway, middle)
  middle
}

// Returns the shortest line from a point to the segment.
pub fn Segment.measure_from(self, point: Point) -> Measure {
  claim result.from == point
  claim if @is_sound() { @spans(result.to) and is_as_near(self, point, result.to) }

  nearest = @nearest_to(point)
  proof if @is_sound() { none_is_nearer(self, point, nearest) }
  Measure(point, nearest)
}

// Whether a point is under every limit, from a center, that any point of the segment is under.
pub spec fn is_as_near(segment: Segment, center: Point, nearest: Point) -> Bool {
  every other: Point {
    every limit: Int {
      if segment.spans(other) and are_closer_than(center, other, limit) {
        are_closer_than(center, nearest, limit)
      }
    }
  }
}
