// Straight edges with a direction.

import ./measure { Measure }
import ./plane { Line, Point, Vector }

// The part of a line from start to end, which are different points. The line is kept because its
// numbers stay small however often the segment is cut.
pub data Segment { start: Point, end: Point, line: Line }

// If start is whole, the line is in lowest terms, so forward segments that are in line have equal
// lines.
pub fn Segment.new(take start: Point, take end: Point) -> Segment {
  line = Line.through(start, start.direction_to(end).reduced())
  Segment { start, end, line }
}

pub fn Segment.direction(self) -> read Vector { @line.direction }

pub fn Segment.reversed(self) -> Segment {
  Segment { start: @end, end: @start, line: @line.reversed() }
}

// Whether it runs in the order that points are sorted in.
pub fn Segment.is_forward(self) -> Bool { (@direction().x.sign(), @direction().y.sign()) > (0, 0) }

// Returns the same points as a forward segment.
pub fn Segment.forward(self) -> Segment {
  if @is_forward() { self } else { @reversed() }
}

pub fn Segment.has_end(self, point: Point) -> Bool { point == @start or point == @end }

pub fn Segment.has(self, point: Point) -> Bool {
  @line.side_of(point) == 0 and @start.compare(point) * point.compare(@end) >= 0
}

// Returns the part that's on the line or to its left, or none if that's less than a segment.
pub fn Segment.left_of(self, line: Line) -> Segment? {
  start_side = line.side_of(@start)
  end_side = line.side_of(@end)
  if start_side >= 0 and end_side >= 0 { return self }
  if start_side <= 0 and end_side <= 0 { return none }
  cut = @line.crossing(line).reduced()
  if start_side > 0 { Segment { ..self, end: cut } } else { Segment { ..self, start: cut } }
}

// Returns the point where two segments cross, or else each end of one that lies on the other.
pub fn Segment.contacts(self, other: Segment) -> List<Point> {
  if @line.side_of(other.start) * @line.side_of(other.end) > 0 { return [] }
  if @straddles(other.line) and other.straddles(@line) {
    return [@line.crossing(other.line).reduced()]
  }

  var points = List<Point>()
  if @has(other.start) { points.push(other.start) }
  if @has(other.end) { points.push(other.end) }
  if other.has(@start) { points.push_unique(@start) }
  if other.has(@end) { points.push_unique(@end) }
  points
}

fn Segment.straddles(self, line: Line) -> Bool { line.side_of(@start) * line.side_of(@end) < 0 }

// Whether all of the segment is on one side of a line, and at least the distance away from it.
pub fn Segment.stays_away_from(self, line: Line, distance: Int) -> Bool {
  line.side_of(@start) * line.side_of(@end) > 0
    and line.is_far_from(@start, distance)
    and line.is_far_from(@end, distance)
}

// Returns the segment's nearest point to the given one.
pub fn Segment.nearest_to(self, point: Point) -> Point {
  if @start.direction_to(point).dot(@direction()).sign() <= 0 { return @start }
  if @end.direction_to(point).dot(@direction()).sign() >= 0 { return @end }
  @line.foot_of(point).reduced()
}

// Returns the shortest line from a point to the segment.
pub fn Segment.measure_from(self, point: Point) -> Measure { Measure(point, @nearest_to(point)) }
