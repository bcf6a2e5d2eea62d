// The rules in plain geometry, for claims. These terms know edges only by their ends, and share no
// code with the checks. An outline has the space that's measured on the left of each edge.

part proofs/terms

import ../geometry/angle { is_sharper }
import ../geometry/arrow { Arrow }
import ../geometry/measure { are_closer_than }
import ../geometry/number { sign_of }
import ../geometry/plane { Ends, Point, Vector, turn_of, way }

// Whether a line from one edge to another stands square to the outline at one end or both.
pub spec fn goes_straight_across(
  from: Point,
  to: Point,
  a: Ends,
  b: Ends,
  outline: [Ends],
) -> Bool {
  stands_square(from, way(from, to), a, outline) or stands_square(to, way(to, from), b, outline)
}

// Whether a way out of an edge is at a right angle to it, or is square to a corner at its end.
pub spec fn stands_square(at: Point, out: Arrow, edge: Ends, outline: [Ends]) -> Bool {
  opaque

  out.dot(edge.way()) == 0 or any other in outline {
    (other.end == at == edge.start and is_square_to_corner(out, other.way(), edge.way()))
      or (edge.end == at == other.start and is_square_to_corner(out, edge.way(), other.way()))
  }
}

// Whether a way out of a corner is the left perpendicular of one of its edges, or a mix of the two.
// A share of either one leans along the other edge, to a side that depends on the corner's turn.
pub spec fn is_square_to_corner(out: Arrow, arriving: Arrow, leaving: Arrow) -> Bool {
  turn = sign_of(arriving.cross(leaving))
  (back, ahead) = (sign_of(out.dot(arriving)), sign_of(out.dot(leaving)))
  back * ahead <= 0 and turn * back <= 0 <= turn * ahead
}

// Whether two edges meet at a point, in a corner that's sharper than the limit on their left.
pub spec fn meet_sharply(a: Ends, b: Ends, at: Point, limit: Int) -> Bool {
  (a.end == at == b.start and is_sharper(b.way(), a.turned().way(), limit))
    or (b.end == at == a.start and is_sharper(a.way(), b.turned().way(), limit))
}

// Whether two edges of an outline break a width or a spacing, in one of the ways that are proved to
// be found.
pub spec fn is_violation(outline: [Ends], i: Int, j: Int, limit: Int, angle: Int) -> Bool {
  opaque

  i != j
    and outline.get(i) is some(a)
    and outline.get(j) is some(b)
    and b.end != a.start
    and if a.end == b.start {
      is_sharper(b.way(), a.turned().way(), angle)
        and every k, other in outline { k == i or other.end != a.end }
    } else {
      are_too_close(outline, i, j, limit, true)
    }
}

// The same for an inner edge and an outer one. They never form a corner, and any line between them
// counts.
pub spec fn is_margin_violation(outline: [Ends], i: Int, j: Int, limit: Int) -> Bool {
  are_too_close(outline, i, j, limit, false)
}

// A margin's lines have to get past the edges of both layers, and of what's uncovered.
pub spec fn margin_outline(inner: [Ends], outer: [Ends], bare: [Ends]) -> [Ends] {
  inner.map(edge => edge.turned()) + outer + bare
}

pub spec fn are_too_close(outline: [Ends], i: Int, j: Int, limit: Int, needs_square: Bool) -> Bool {
  opaque

  limit > 0
    and outline.get(i) is some(a)
    and outline.get(j) is some(b)
    and (share_a_point(a, b) or any line: Ends {
      is_neck(line, outline, i, j, limit, needs_square)
        or is_neck(line, outline, j, i, limit, needs_square)
    })
}

// Whether a line from one edge to another that faces it is under the limit, with no third edge in
// its way.
pub spec fn is_neck(
  line: Ends,
  outline: [Ends],
  i: Int,
  j: Int,
  limit: Int,
  needs_square: Bool,
) -> Bool {
  opaque

  outline.get(i) is some(source)
    and outline.get(j) is some(target)
    and source.way().dot(target.way()) < 0
    and source.spans(line.start)
    and are_closer_than(line.start, line.end, limit)
    and (every k, other in outline { k == i or k == j or not is_in_the_way(other, line, target) })
    and (drops_onto(line, target)
      or (runs_to_corner(line, source, target)
        and (not needs_square or is_inside_fan(line, target, outline))))
}

// Whether a line comes from in front of an edge, and meets it at a right angle between its ends.
pub spec fn drops_onto(line: Ends, edge: Ends) -> Bool {
  edge.spans(line.end)
    and turn_of(edge.start, edge.end, line.start) > 0
    and edge.way().dot(line.way()) == 0
    and edge.way().dot(way(edge.start, line.start)) > 0
    and edge.way().dot(way(line.start, edge.end)) > 0
}

// Whether a line leaves the front of the source, and comes to an end of the target from beyond it.
pub spec fn runs_to_corner(line: Ends, source: Ends, target: Ends) -> Bool {
  lean = line.turned().way().dot(target.way())
  turn_of(source.start, source.end, line.end) > 0
    and ((line.end == target.start and lean < 0) or (line.end == target.end and lean > 0))
}

// Whether the corner that such a line comes to juts out, with the line short of the perpendicular
// to its other edge.
pub spec fn is_inside_fan(line: Ends, target: Ends, outline: [Ends]) -> Bool {
  every other in outline {
    (if other.end == line.end == target.start {
      other.way().cross(target.way()) <= 0 and line.turned().way().dot(other.way()) > 0
    })
      and if target.end == line.end == other.start {
        target.way().cross(other.way()) <= 0 and line.turned().way().dot(other.way()) < 0
      }
  }
}

pub spec fn share_a_point(a: Ends, b: Ends) -> Bool {
  any point: Point { a.spans(point) and b.spans(point) }
}

// Whether a third edge crosses or touches a line to the target, or is in line with it. One that
// only meets the target at the corner where the line ends isn't in the way.
pub spec fn is_in_the_way(other: Ends, line: Ends, target: Ends) -> Bool {
  opaque

  reaches_across(other, line)
    and reaches_across(line, other)
    and not (target.has_end(line.end) and other.has_end(line.end))
}

// Whether one isn't wholly to one side of the other.
pub spec fn reaches_across(a: Ends, b: Ends) -> Bool {
  turn_of(b.start, b.end, a.start) * turn_of(b.start, b.end, a.end) <= 0
}

// Whether two cross each other, at a point that isn't an end of either.
pub spec fn cross(a: Ends, b: Ends) -> Bool {
  opaque

  share_a_point(a, b) and straddles(a, b) and straddles(b, a)
}

// Whether the ends of one are on opposite sides of the other.
pub spec fn straddles(a: Ends, b: Ends) -> Bool {
  turn_of(b.start, b.end, a.start) * turn_of(b.start, b.end, a.end) < 0
}

// Whether some of an outline's edges each start where the one before ends, all the way around.
pub spec fn is_loop_of(chain: [Ends], outline: [Ends]) -> Bool {
  every i, edge in chain {
    outline.has(edge) and edge.end == chain[if i + 1 < chain.size { i + 1 } else { 0 }].start
  }
}

// Whether the line between two points crosses no edge of an outline.
pub spec fn crosses_nothing(from: Point, to: Point, outline: [Ends]) -> Bool {
  opaque

  every edge in outline { not cross(edge, Ends { start: from, end: to }) }
}
