// Compares angles with whole degrees, exactly.

import ./plane { Vector }

pub type Degrees = Int where 0 <= it <= 180

// Whether the counterclockwise turn from one direction to another is less than the limit. The two
// must not point the same way.
pub fn is_under(from: Vector, to: Vector, limit: Degrees) -> Bool {
  turn = Vector { x: from.dot(to), y: from.cross(to) }
  if turn.y.sign() <= 0 { return false }

  // A limit that's a multiple of 45 is always settled here, with no long numbers.
  at_least = rounded_down_to_45(turn)
  if limit <= at_least { return false }
  if limit >= at_least + 45 { return true }
  whole_degrees(turn.reduced()) < limit
}

// These two functions take a vector above the x axis, and measure its angle from that axis.

fn rounded_down_to_45(turn: Vector) -> Int {
  if turn.y.compare(turn.x) < 0 { return 0 }
  if turn.x.sign() > 0 { return 45 }
  if turn.y.compare(turn.x.negated()) > 0 { 90 } else { 135 }
}

// Repeating a turn 180 times makes one half circle for each of its degrees. Each repeat is a
// multiplication of complex numbers, so nothing is rounded.
fn whole_degrees(turn: Vector) -> Int {
  var heading = Vector(1, 0), half_circles = 0
  for _ in 0..180 {
    next = heading.times(turn.x).plus(heading.turned_left().times(turn.y))
    if is_in_upper_half(next) != is_in_upper_half(heading) { half_circles += 1 }
    heading = next
  }

  half_circles
}

// Orders directions counterclockwise, starting from the positive x axis.
pub fn comes_before(a: Vector, b: Vector) -> Bool {
  if is_in_upper_half(a) != is_in_upper_half(b) { return is_in_upper_half(a) }
  a.cross(b).sign() > 0
}

fn is_in_upper_half(direction: Vector) -> Bool { (direction.y.sign(), direction.x.sign()) > (0, 0) }
