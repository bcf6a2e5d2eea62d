// Facts about points and lines. A point's scale is positive, so each comes down to an identity
// whose two sides have been multiplied by scales.

part of plane

// Going from a to b and then on to c, in any one direction.
pub proof fn advances_add(direction: Arrow, a: Point, b: Point, c: Point) {
  spec first = direction.dot(way(a, b))
  spec second = direction.dot(way(b, c))
  spec whole = direction.dot(way(a, c))

  claim if first >= 0 and second >= 0 { whole >= 0 and (whole > 0) == (first > 0 or second > 0) }
  claim if first <= 0 and second <= 0 { whole <= 0 and (whole < 0) == (first < 0 or second < 0) }

  prove whole * b.scale.value() == first * c.scale.value() + second * a.scale.value()
}

pub proof fn same_place_same_side(line: Line, a: Point, b: Point) {
  require way(a, b).is_zero()
  claim sign_of(line.height(a)) == sign_of(line.height(b))

  // Two points' heights differ by how far the way between them turns from the line.
  prove line.height(b) * a.scale.value() - line.height(a) * b.scale.value()
    == line.direction.value().cross(way(a, b))

  scaling_keeps_sign(line.height(b), a.scale.value())
  scaling_keeps_sign(line.height(a), b.scale.value())
}

// The way between two points of a line runs along it.
pub proof fn runs_along(line: Line, a: Point, b: Point) {
  require line.height(a) == 0 and line.height(b) == 0
  claim line.direction.value().cross(way(a, b)) == 0
}

// Along a line, the height above another line changes evenly.
pub proof fn heights_interpolate(line: Line, other: Line, a: Point, b: Point, point: Point) {
  require line.height(a) == 0 and line.height(b) == 0 and line.height(point) == 0
  claim other.height(point) * line.advance(a, b)
    == other.height(a) * line.advance(point, b) + other.height(b) * line.advance(a, point)

  prove other.height(point) * line.advance(a, b)
      - other.height(a) * line.advance(point, b)
      - other.height(b) * line.advance(a, point)
    == line.height(point) * other.advance(a, b)
      - line.height(a) * other.advance(point, b)
      - line.height(b) * other.advance(a, point)
}

// Seen from a point of a line, another point's height is how far the way to it turns left.
pub proof fn height_from(line: Line, on: Point, point: Point) {
  require line.height(on) == 0
  claim sign_of(line.height(point)) == sign_of(line.direction.value().cross(way(on, point)))

  prove line.height(point) * on.scale.value() - line.height(on) * point.scale.value()
    == line.direction.value().cross(way(on, point))
}

pub proof fn turn_rotates(a: Point, b: Point, c: Point) {
  claim turn_of(a, b, c) == turn_of(b, c, a) and turn_of(a, b, c) == -turn_of(a, c, b)

  prove way(a, b).cross(way(a, c)) * b.scale.value() == way(b, c).cross(way(b, a)) * a.scale.value()
}

// A step that doesn't lean back toward a line leads no nearer to it.
pub proof fn stepping_off(line: Line, near: Point, far: Point, distance: Int) {
  spec rise = line.direction.value().cross(way(near, far))

  require (line.height(near) >= 0 and rise >= 0) or (line.height(near) <= 0 and rise <= 0)

  claim if line.room(far, distance) > 0 { line.room(near, distance) > 0 }

  spec (n, f) = (near.scale.value(), far.scale.value())
  prove line.room(near, distance) * (f * f)
    == line.room(far, distance) * (n * n) + rise * rise + line.height(near) * rise * (2 * f)
}

// If c is to the left of the way from a to b and d is to its right, then that way leads leftward
// across the way from c to d.
pub proof fn turns_of_a_crossing(a: Point, b: Point, c: Point, d: Point) {
  require turn_of(a, b, c) > 0 and turn_of(a, b, d) < 0
  claim turn_of(c, d, a) < 0 or turn_of(c, d, b) > 0

  spec (sa, sb, sc, sd) = (a.scale.value(), b.scale.value(), c.scale.value(), d.scale.value())
  spec (to_c, to_d) = (way(a, b).cross(way(a, c)), way(a, b).cross(way(a, d)))
  spec (to_a, to_b) = (way(c, d).cross(way(c, a)), way(c, d).cross(way(c, b)))
  prove to_c * (sd * sc) - to_d * (sc * sc) == to_b * (sa * sa) - to_a * (sb * sa)
}

// A point between two that are level in some direction is level with them.
pub proof fn between_is_level(direction: Arrow, a: Point, b: Point, point: Point) {
  require direction.dot(way(a, b)) == 0 and not way(a, b).is_zero() and lies_between(point, a, b)
  claim direction.dot(way(a, point)) == 0

  prove way(a, point).cross(way(a, b)) * point.scale.value()
    == -way(point, a).cross(way(point, b)) * a.scale.value()

  arrow.parallel_scales(way(a, b), way(a, point), direction)
}
