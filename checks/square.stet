// Says where a line stands square to the outline. One that does so at neither of its ends only cuts
// off a bend, and isn't a neck or a gap.

import ../geometry/arrow { Arrow }
import ../geometry/boundary { are_sound, outline_of }
import ../geometry/measure { Measure }
import ../geometry/plane { Point, Vector, way }
import ../geometry/segment { Segment }
import ./terms { is_square_to_corner }

// An edge, with the directions that the outline has just before it and just after it.
pub data Side { edge: Segment, before: Vector, after: Vector }

// Whether its directions are those of the edges that it meets in a boundary.
pub spec fn Side.is_side_of(self, edges: [Segment]) -> Bool {
  (any other in edges {
    other.end == @edge.start and other.course() == @before.value()
  })
    and any other in edges {
      other.start == @edge.end and other.course() == @after.value()
    }
}

pub spec fn Side.is_alone(self) -> Bool {
  @before.value() == @after.value() == @edge.course().times(-1)
}

// Takes an edge by itself, as if the outline doubled back at both ends. The line from a point to
// the nearest point of such a side is always square to it.
pub fn Side.alone(take edge: Segment) -> Side {
  claim result.edge == edge and result.is_alone()

  back = edge.direction().negated()
  Side { edge, before: back, after: back }
}

// Whether a line from one side to another stands square to at least one of them.
pub fn is_straight_across(line: Measure, from: Side, to: Side) -> Bool {
  claim if result { is_square_to_either(line.from, line.to, from, to) }

  claim if to.is_fanned_at(line.to, way(line.to, line.from)) { result }

  out = line.from.direction_to(line.to)
  to.is_square_at(line.to, out.negated()) or from.is_square_at(line.from, out)
}

pub spec fn is_square_to_either(from: Point, to: Point, a: Side, b: Side) -> Bool {
  a.stands_square(from, way(from, to)) or b.stands_square(to, way(to, from))
}

pub proof fn square_to_outline(side: Side, edges: [Segment], at: Point, out: Arrow) {
  require are_sound(edges) and side.edge.is_sound() and side.is_side_of(edges)
  claim if side.stands_square(at, out) {
    terms.stands_square(at, out, side.edge.ends(), outline_of(edges))
  }

  segment.course_is_way(side.edge, out)
  if edges.find_where(
    other => other.end == side.edge.start and other.course() == side.before.value()
  ) is some(i) {
    segment.course_is_way(edges[i], out)
    segment.courses_are_ways(edges[i], side.edge)
  }

  if edges.find_where(
    other => other.start == side.edge.end and other.course() == side.after.value()
  ) is some(i) {
    segment.course_is_way(edges[i], out)
    segment.courses_are_ways(side.edge, edges[i])
  }
}

pub spec fn Side.stands_square(self, at: Point, out: Arrow) -> Bool {
  opaque

  out.dot(@edge.course()) == 0
    or (at == @edge.start and is_square_to_corner(out, @before.value(), @edge.course()))
    or (at == @edge.end and is_square_to_corner(out, @edge.course(), @after.value()))
}

// Whether a corner juts out, and a way out of it is in the fan from one edge's perpendicular to the
// other's.
pub spec fn Side.is_fanned_at(self, corner: Point, out: Arrow) -> Bool {
  (arriving, leaving) = @turn_at(corner)
  @edge.ends().has_end(corner)
    and arriving.cross(leaving) <= 0
    and out.dot(leaving) <= 0 <= out.dot(arriving)
}

// The same, for a way that's along neither perpendicular.
pub spec fn Side.is_inside_fan(self, corner: Point, out: Arrow) -> Bool {
  (arriving, leaving) = @turn_at(corner)
  @is_fanned_at(corner, out) and out.dot(leaving) < 0 < out.dot(arriving)
}

pub spec fn Side.turn_at(self, corner: Point) -> (Arrow, Arrow) {
  if corner == @edge.start {
    (@before.value(), @edge.course())
  } else {
    (@edge.course(), @after.value())
  }
}

fn Side.is_square_at(self, point: Point, out: Vector) -> Bool {
  claim if result { @stands_square(point, out.value()) }

  claim if @is_fanned_at(point, out.value()) { result }

  along = @edge.direction()
  if point == @edge.start { return is_between_perpendiculars(out, @before, along) }
  if point == @edge.end { return is_between_perpendiculars(out, along, @after) }
  out.dot(along).sign() == 0
}

// Whether a way out of a corner is along the perpendicular to the left of one of its edges, or
// between those two.
fn is_between_perpendiculars(out: Vector, arriving: Vector, leaving: Vector) -> Bool {
  claim if result {
    is_square_to_corner(out.value(), arriving.value(), leaving.value())
  }

  if arriving.cross(leaving).sign() > 0 {
    out.dot(arriving).sign() <= 0 <= out.dot(leaving).sign()
  } else {
    out.dot(leaving).sign() <= 0 <= out.dot(arriving).sign()
  }
}
