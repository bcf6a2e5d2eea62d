// That no violation is missed would be an empty claim if nothing were a violation. These show that
// ordinary necks are.

part of terms

spec fn at(x: i32, y: i32) -> Point {
  Point { scaled: Vector { x: :small(x), y: :small(y) }, scale: :small(1) }
}

spec fn from_to(start: Point, end: Point) -> Ends { Ends { start, end } }

pub proof fn a_thin_bar_is_a_violation() {
  spec (a, b, c, d) = (at(0, 0), at(20, 0), at(20, 4), at(0, 4))
  spec bar = [from_to(a, b), from_to(b, c), from_to(c, d), from_to(d, a)]
  claim is_violation(bar, 0, 2, 5, 0)

  prove is_neck(from_to(at(10, 0), at(10, 4)), bar, 0, 2, 5, true)
}

pub proof fn a_waist_between_two_dents_is_a_violation() {
  spec (a, b, c, d, e, f) =
    (at(0, 0), at(200, 0), at(110, 100), at(200, 200), at(0, 200), at(90, 100))
  spec glass = [
    from_to(a, b),
    from_to(b, c),
    from_to(c, d),
    from_to(d, e),
    from_to(e, f),
    from_to(f, a),
  ]
  claim is_violation(glass, 1, 4, 31, 0)

  prove is_neck(from_to(at(119, 90), f), glass, 1, 4, 31, true)
}

pub proof fn a_wall_is_crossed() {
  spec (wall, line) = (from_to(at(10, -5), at(12, 5)), from_to(at(900, 0), at(0, 0)))
  claim not crosses_nothing(line.start, line.end, [wall])

  prove wall.spans(at(11, 0)) and line.spans(at(11, 0))
}

pub proof fn crosses_either_way(edge: Ends, line: Ends) {
  claim cross(edge, line) == cross(edge, line.turned())

  plane.turn_rotates(line.start, line.end, edge.start)
  plane.turn_rotates(line.end, edge.start, line.start)
  plane.turn_rotates(line.start, line.end, edge.end)
  plane.turn_rotates(line.end, edge.end, line.start)
  prove every point: Point { line.spans(point) == line.turned().spans(point) }
}
