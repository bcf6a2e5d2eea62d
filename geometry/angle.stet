// Compares angles with whole degrees, exactly.

part proofs/angle

import ./arrow { Arrow, points_like }
import ./number { sign_of }
import ./plane { Vector }

pub type Degrees = Int where 0 <= it <= 180

// Whether the counterclockwise turn from one direction to another is less than the limit. The two
// must not point the same way.
pub fn is_under(from: Vector, to: Vector, limit: Degrees) -> Bool {
  claim result == is_sharper(from.value(), to.value(), limit)

  turn = Vector { x: from.dot(to), y: from.cross(to) }
  if turn.y.sign() <= 0 { return false }

  // A limit that's a multiple of 45 is always settled here, with no long numbers.
  at_least = rounded_down_to_45(turn)
  proof eighths_passed(turn.value(), 180)
  if limit <= at_least { return false }
  if limit >= at_least + 45 { return true }
  shortest = turn.reduced()
  proof repeats_alike(shortest.value(), turn.value(), 180)
  whole_degrees(shortest) < limit
}

// These two functions take a vector above the x axis, and measure its angle from that axis.

fn rounded_down_to_45(turn: Vector) -> Int {
  claim if turn.y.value() > 0 { result == 45 * eighth_of(turn.value()) }

  if turn.y.compare(turn.x) < 0 { return 0 }
  if turn.x.sign() > 0 { return 45 }
  if turn.y.compare(turn.x.negated()) > 0 { 90 } else { 135 }
}

// Repeating a turn 180 times makes one half circle for each of its degrees. Each repeat is a
// multiplication of complex numbers, so nothing is rounded.
fn whole_degrees(turn: Vector) -> Int {
  claim result == half_circles_in(turn.value(), 180)

  var heading = Vector(1, 0), half_circles = 0
  for count in 0..180 {
    invariant heading.value() == repeated(turn.value(), count)
    invariant half_circles == half_circles_in(turn.value(), count)

    next = heading.times(turn.x).plus(heading.turned_left().times(turn.y))
    prove next.value() == turned_by(heading.value(), turn.value())
    if is_in_upper_half(next) != is_in_upper_half(heading) { half_circles += 1 }
    heading = next
  }

  half_circles
}

// Orders directions counterclockwise, starting from the positive x axis.
pub fn comes_before(a: Vector, b: Vector) -> Bool {
  if is_in_upper_half(a) != is_in_upper_half(b) { return is_in_upper_half(a) }
  a.cross(b).sign() > 0
}

fn is_in_upper_half(direction: Vector) -> Bool {
  claim result == is_upper(direction.value())

  (direction.y.sign(), direction.x.sign()) > (0, 0)
}

// What "under a limit" means, with no trigonometry. A turn to the left is under so many degrees if
// 180 such turns in a row make fewer than that many half circles.
pub spec fn is_sharper(from: Arrow, to: Arrow, limit: Int) -> Bool {
  opaque

  turn = turn_between(from, to)
  turn.y > 0 and half_circles_in(turn, 180) < limit
}

// A turn is an arrow, and goes from the x axis to that arrow.
spec fn turn_between(from: Arrow, to: Arrow) -> Arrow {
  Arrow { x: from.dot(to), y: from.cross(to) }
}

spec fn turned_by(a: Arrow, turn: Arrow) -> Arrow {
  Arrow { x: a.x * turn.x - a.y * turn.y, y: a.x * turn.y + a.y * turn.x }
}

spec fn repeated(turn: Arrow, count: Int) -> Arrow {
  if count <= 0 { Arrow { x: 1, y: 0 } } else { turned_by(repeated(turn, count - 1), turn) }
}

spec fn half_circles_in(turn: Arrow, count: Int) -> Int {
  if count <= 0 { return 0 }
  is_crossing = is_upper(repeated(turn, count)) != is_upper(repeated(turn, count - 1))
  half_circles_in(turn, count - 1) + if is_crossing { 1 } else { 0 }
}

spec fn is_upper(a: Arrow) -> Bool { a.y > 0 or (a.y == 0 and a.x > 0) }
