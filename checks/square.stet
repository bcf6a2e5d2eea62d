// Says where a line stands square to the outline. One that does so at neither of its ends only cuts
// off a bend, and isn't a neck or a gap.

import ../geometry/measure { Measure }
import ../geometry/plane { Point, Vector }
import ../geometry/segment { Segment }

// An edge, with the directions that the outline has just before it and just after it.
pub data Side { edge: Segment, before: Vector, after: Vector }

// Takes an edge by itself, as if the outline doubled back at both ends. The line from a point to
// the nearest point of such a side is always square to it.
pub fn Side.alone(take edge: Segment) -> Side {
  claim result.edge == edge

  back = edge.direction().negated()
  Side { edge, before: back, after: back }
}

// Whether a line from one side to another stands square to at least one of them.
pub fn is_straight_across(line: Measure, from: Side, to: Side) -> Bool {
  way = line.from.direction_to(line.to)
  to.is_square_at(line.to, way.negated()) or from.is_square_at(line.from, way)
}

fn Side.is_square_at(self, point: Point, way: Vector) -> Bool {
  along = @edge.direction()
  if point == @edge.start { return is_between_perpendiculars(way, @before, along) }
  if point == @edge.end { return is_between_perpendiculars(way, along, @after) }
  way.dot(along).sign() == 0
}

// Whether a way out of a corner is along the perpendicular to the left of one of its edges, or
// between those two.
fn is_between_perpendiculars(way: Vector, arriving: Vector, leaving: Vector) -> Bool {
  if arriving.cross(leaving).sign() > 0 {
    way.dot(arriving).sign() <= 0 <= way.dot(leaving).sign()
  } else {
    way.dot(leaving).sign() <= 0 <= way.dot(arriving).sign()
  }
}
