// Exact directions, points and lines. The y axis points up, which is what "left" and
// "counterclockwise" assume.

part proofs/plane

import ./arrow { Arrow, points_like, scaling_keeps_sign }
import ./number { Number, sign_of }

pub data Vector { x: Number, y: Number }

pub fn Vector.new(x: Int, y: Int) -> Vector { Vector { x: Number(x), y: Number(y) } }

pub spec fn Vector.value(self) -> Arrow { Arrow { x: @x.value(), y: @y.value() } }

pub fn Vector.plus(self, other: Vector) -> Vector {
  Vector { x: @x.plus(other.x), y: @y.plus(other.y) }
}

pub fn Vector.minus(self, other: Vector) -> Vector {
  claim result.x.value() == @x.value() - other.x.value()
  claim result.y.value() == @y.value() - other.y.value()

  Vector { x: @x.minus(other.x), y: @y.minus(other.y) }
}

pub fn Vector.times(self, factor: Number) -> Vector {
  claim result.x.value() == @x.value() * factor.value()
  claim result.y.value() == @y.value() * factor.value()

  Vector { x: @x.times(factor), y: @y.times(factor) }
}

pub fn Vector.negated(self) -> Vector {
  claim result.value() == @value().times(-1)

  Vector { x: @x.negated(), y: @y.negated() }
}

pub fn Vector.turned_left(self) -> Vector {
  claim result.x.value() == -@y.value() and result.y.value() == @x.value()

  Vector { x: @y.negated(), y: @x }
}

pub fn Vector.dot(self, other: Vector) -> Number {
  claim result.value() == @value().dot(other.value())

  @x.times(other.x).plus(@y.times(other.y))
}

// This is positive if the other vector points to the left of this one.
pub fn Vector.cross(self, other: Vector) -> Number {
  claim result.value() == @value().cross(other.value())

  @x.times(other.y).minus(@y.times(other.x))
}

// Returns the shortest whole vector that points the same way.
pub fn Vector.reduced(self) -> Vector {
  claim points_like(result.value(), @value()) or @value().is_zero()

  @divided_by(@x.gcd(@y))
}

fn Vector.divided_by(self, divisor: Number) -> Vector {
  claim result.value().times(divisor.value()) == @value() and divisor.value() != 0

  Vector { x: @x.exact_div(divisor), y: @y.exact_div(divisor) }
}

// The point at scaled / scale. Slanted edges cross between whole coordinates, and rounding those
// points would move a feature across its limit.
pub data Point { scaled: Vector, scale: Number } where scale.sign() > 0

pub fn Point.new(x: Int, y: Int) -> Point { Point { scaled: Vector(x, y), scale: Number(1) } }

// Returns the same point in lowest terms. Only such points can be compared by == or used as keys.
pub fn Point.reduced(self) -> Point {
  claim way(self, result).is_zero()

  if @scale == Number(1) { return self }
  divisor = @scale.gcd(@scaled.x).gcd(@scaled.y)
  Point { scaled: @scaled.divided_by(divisor), scale: @scale.exact_div(divisor) }
}

// Orders points by x and then by y, which also puts the points of any line in order along it.
pub fn Point.compare(self, other: Point) -> Int {
  claim result == -way(self, other).heading()

  if @scale is :small(1) and other.scale is :small(1) {
    order = @scaled.x.compare(other.scaled.x)
    return if order != 0 { order } else { @scaled.y.compare(other.scaled.y) }
  }

  by_x = @scaled.x.times(other.scale).compare(other.scaled.x.times(@scale))
  if by_x != 0 {
    by_x
  } else {
    @scaled.y.times(other.scale).compare(other.scaled.y.times(@scale))
  }
}

pub fn Point.is_before(self, other: Point) -> Bool { @compare(other) < 0 }

// The way from one point to another, multiplied by both points' scales.
pub spec fn way(from: Point, to: Point) -> Arrow {
  Arrow {
    x: to.scaled.x.value() * from.scale.value() - from.scaled.x.value() * to.scale.value(),
    y: to.scaled.y.value() * from.scale.value() - from.scaled.y.value() * to.scale.value(),
  }
}

// Whether a point is on the straight line from a to b: they're in line with it, and not on one
// side.
pub spec fn lies_between(point: Point, a: Point, b: Point) -> Bool {
  opaque

  way(point, a).cross(way(point, b)) == 0 and way(point, a).dot(way(point, b)) <= 0
}

// This is 1 if the way from a to b to c turns left, 0 if they're in line, and -1 if it turns right.
pub spec fn turn_of(a: Point, b: Point, c: Point) -> Int {
  opaque

  sign_of(way(a, b).cross(way(a, c)))
}

// An edge by its two ends alone, which is how a caller sees it.
pub spec data Ends { start: Point, end: Point }

pub spec fn Ends.way(self) -> Arrow { way(@start, @end) }
pub spec fn Ends.spans(self, point: Point) -> Bool { lies_between(point, @start, @end) }
pub spec fn Ends.has_end(self, point: Point) -> Bool { point == @start or point == @end }
pub spec fn Ends.turned(self) -> Ends { Ends { start: @end, end: @start } }

pub fn Point.direction_to(self, other: Point) -> Vector {
  claim result.value() == way(self, other)

  other.scaled.times(@scale).minus(@scaled.times(other.scale))
}

pub fn Point.halfway_to(self, other: Point) -> Point {
  claim way(self, result) == way(self, other).times(@scale.value())
  claim way(result, other) == way(self, other).times(other.scale.value())

  Point {
    scaled: @scaled.times(other.scale).plus(other.scaled.times(@scale)),
    scale: @scale.times(other.scale).times(Number(2)),
  }
}

// The points p where cross(direction, p) + offset is 0.
pub data Line { direction: Vector, offset: Number }

pub fn Line.through(point: Point, direction: Vector) -> Line {
  claim result.height(point) == 0
  claim every other: Point {
    result.height(other) == direction.value().cross(way(point, other))
  }

  Line { direction: direction.times(point.scale), offset: point.scaled.cross(direction) }
}

// Returns the line through a point that's square to a direction, and has what's behind on its left.
pub fn Line.across(point: Point, direction: Vector) -> Line {
  claim every other: Point {
    result.height(other) == direction.value().dot(way(other, point))
  }

  Line.through(point, direction.turned_left())
}

pub fn Line.reversed(self) -> Line {
  claim result.direction.value() == @direction.value().times(-1)
  claim every point: Point { result.height(point) == -@height(point) }

  Line { direction: @direction.negated(), offset: @offset.negated() }
}

// A positive multiple of how far the point is to the left of the line.
pub spec fn Line.height(self, point: Point) -> Int {
  @direction.x.value() * point.scaled.y.value()
    - @direction.y.value() * point.scaled.x.value()
    + @offset.value() * point.scale.value()
}

// A positive multiple of how much further along the line one point is than another.
pub spec fn Line.advance(self, from: Point, to: Point) -> Int {
  @direction.value().dot(way(from, to))
}

fn Line.height_of(self, point: Point) -> Number {
  claim result.value() == @height(point)

  @direction.cross(point.scaled).plus(@offset.times(point.scale))
}

// Returns 1 for a point to the left of the line, 0 for one on it, and -1 for one to its right.
pub fn Line.side_of(self, point: Point) -> Int {
  claim result == sign_of(@height(point))

  @height_of(point).sign()
}

// This is positive if a point is less than the distance from the line.
pub spec fn Line.room(self, point: Point, distance: Int) -> Int {
  opaque

  reach = distance * point.scale.value()
  reach * reach * @direction.value().dot(@direction.value()) - @height(point) * @height(point)
}

// Whether a point is at least the distance away from the line, on either side.
pub fn Line.is_far_from(self, point: Point, distance: Int) -> Bool {
  claim result == (@room(point, distance) <= 0)

  height = @height_of(point)
  reach = Number(distance).times(point.scale)
  height.times(height).compare(reach.times(reach).times(@direction.dot(@direction))) >= 0
}

// Returns the point where two lines cross, in lowest terms. They must not be parallel.
pub fn Line.crossing(self, other: Line) -> Point {
  claim @height(result) == 0 and other.height(result) == 0

  scaled = @direction.times(other.offset).minus(other.direction.times(@offset))
  scale = @direction.cross(other.direction)
  exact = if scale.sign() < 0 {
    Point { scaled: scaled.negated(), scale: scale.negated() }
  } else {
    Point { scaled, scale }
  }

  prove @height(exact) == 0 and other.height(exact) == 0
  cut = exact.reduced()

  // Reducing doesn't move the point, so it's still on both lines.
  proof same_place_same_side(self, exact, cut)
  proof same_place_same_side(other, exact, cut)
  cut
}

// Returns the foot of the perpendicular from a point to this line, in lowest terms.
pub fn Line.foot_of(self, point: Point) -> Point {
  claim @height(result) == 0
  claim @advance(point, result) == 0

  norm = @direction.dot(@direction)
  drop = @direction.turned_left().times(@height_of(point))
  exact = Point { scaled: point.scaled.times(norm).minus(drop), scale: point.scale.times(norm) }
  prove @height(exact) == 0 and @advance(point, exact) == 0
  foot = exact.reduced()
  proof same_place_same_side(self, exact, foot)
  proof advances_add(@direction.value(), point, exact, foot)
  foot
}
