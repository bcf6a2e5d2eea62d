// The rules in plain geometry, for claims. These terms know edges only by their ends, and share no
// code with the checks. An outline has the space that's measured on the left of each edge.

import ../geometry/angle { is_sharper }
import ../geometry/arrow { Arrow }
import ../geometry/measure { are_closer_than }
import ../geometry/number { sign_of }
import ../geometry/plane { Ends, Point, turn_of, way }

// Whether a line from one edge to another stands square to the outline at one end or both.
pub spec fn goes_straight_across(
  from: Point,
  to: Point,
  a: Ends,
  b: Ends,
  outline: [Ends],
) -> Bool {
  stands_square(from, way(from, to), a, outline) or stands_square(to, way(to, from), b, outline)
}

// Whether a way out of an edge is at a right angle to it, or is square to a corner at its end.
pub spec fn stands_square(at: Point, out: Arrow, edge: Ends, outline: [Ends]) -> Bool {
  opaque

  out.dot(edge.way()) == 0 or any other in outline {
    (other.end == at == edge.start and is_square_to_corner(out, other.way(), edge.way()))
      or (edge.end == at == other.start and is_square_to_corner(out, edge.way(), other.way()))
  }
}

// Whether a way out of a corner is the left perpendicular of one of its edges, or a mix of the two.
// A share of either one leans along the other edge, to a side that depends on the corner's turn.
pub spec fn is_square_to_corner(out: Arrow, arriving: Arrow, leaving: Arrow) -> Bool {
  turn = sign_of(arriving.cross(leaving))
  (back, ahead) = (sign_of(out.dot(arriving)), sign_of(out.dot(leaving)))
  back * ahead <= 0 and turn * back <= 0 <= turn * ahead
}

// Whether two edges meet at a point, in a corner that's sharper than the limit on their left.
pub spec fn meet_sharply(a: Ends, b: Ends, at: Point, limit: Int) -> Bool {
  (a.end == at == b.start and is_sharper(b.way(), a.turned().way(), limit))
    or (b.end == at == a.start and is_sharper(a.way(), b.turned().way(), limit))
}

// Whether two edges of an outline break a width or a spacing, in one of the ways that are proved to
// be found.
pub spec fn is_violation(outline: [Ends], i: Int, j: Int, limit: Int, angle: Int) -> Bool {
  opaque

  i != j
    and outline.get(i) is some(a)
    and outline.get(j) is some(b)
    and b.end != a.start
    and if a.end == b.start {
      is_sharper(b.way(), a.turned().way(), angle)
        and every k, other in outline { k == i or other.end != a.end }
    } else {
      limit > 0 and share_a_point(a, b)
    }
}

// The same for an inner edge and an outer one, which never form a corner.
pub spec fn is_margin_violation(outline: [Ends], i: Int, j: Int, limit: Int) -> Bool {
  opaque

  outline.get(i) is some(a) and outline.get(j) is some(b) and limit > 0 and share_a_point(a, b)
}

pub spec fn share_a_point(a: Ends, b: Ends) -> Bool {
  any point: Point { a.spans(point) and b.spans(point) }
}

// Whether a third edge crosses or touches a line to the target, or is in line with it. One that
// only meets the target at the corner where the line ends isn't in the way.
pub spec fn is_in_the_way(other: Ends, line: Ends, target: Ends) -> Bool {
  opaque

  reaches_across(other, line)
    and reaches_across(line, other)
    and not (target.has_end(line.end) and other.has_end(line.end))
}

// Whether one isn't wholly to one side of the other.
pub spec fn reaches_across(a: Ends, b: Ends) -> Bool {
  turn_of(b.start, b.end, a.start) * turn_of(b.start, b.end, a.end) <= 0
}
