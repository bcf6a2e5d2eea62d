// Why the shortcut for multiples of 45° is right, and why an angle doesn't depend on the lengths of
// its sides.

part of angle

// Which eighth of the circle an arrow is in, counterclockwise from the x axis.
spec fn eighth_of(a: Arrow) -> Int {
  claim 0 <= result < 8

  (x, y, half) = if is_upper(a) { (a.x, a.y, 0) } else { (-a.x, -a.y, 4) }
  half + if y < x { 0 } else if x > 0 { 1 } else if y > -x { 2 } else { 3 }
}

spec fn turned_back_45(a: Arrow) -> Arrow { Arrow { x: a.x + a.y, y: a.y - a.x } }

// Angles add up, so their eighths do too, with perhaps one more from what's left over.
proof fn eighths_add(a: Arrow, turn: Arrow) {
  require not a.is_zero() and not turn.is_zero()
  decreases eighth_of(a) + eighth_of(turn)
  claim (eighth_of(turned_by(a, turn)) + 16 - eighth_of(a) - eighth_of(turn)) % 8 <= 1

  if eighth_of(a) > 0 {
    eighths_add(turned_back_45(a), turn)
  } else if eighth_of(turn) > 0 {
    eighths_add(a, turned_back_45(turn))
  } else {
    // Two angles that are each under 45° make one that's under 90°.
    prove turned_by(a, turn).x > 0 and turned_by(a, turn).y >= 0
  }
}

// Each repeat of a turn passes as many eighths as the turn has, or one more. The first has no more.
proof fn eighths_passed(turn: Arrow, count: Int) {
  require turn.y > 0 and count >= 1

  spec eighth = eighth_of(repeated(turn, count))
  spec passed = 4 * half_circles_in(turn, count) + eighth % 4
  claim not repeated(turn, count).is_zero() and half_circles_in(turn, count) % 2 == eighth / 4
  claim count * eighth_of(turn) <= passed < count * (eighth_of(turn) + 1)

  if count > 1 {
    eighths_passed(turn, count - 1)
    eighths_add(repeated(turn, count - 1), turn)
  }
}

proof fn turning_keeps_alike(a: Arrow, b: Arrow, turn: Arrow, other: Arrow) {
  require points_like(a, b) and points_like(turn, other)
  claim points_like(turned_by(a, turn), turned_by(b, other))

  prove turned_by(a, turn).dot(turned_by(b, other))
    == a.dot(b) * turn.dot(other) - a.cross(b) * turn.cross(other)
}

proof fn alike_in_signs(a: Arrow, b: Arrow) {
  require points_like(a, b)
  claim sign_of(a.x) == sign_of(b.x) and sign_of(a.y) == sign_of(b.y)
}

proof fn repeats_alike(turn: Arrow, other: Arrow, count: Int) {
  require points_like(turn, other) and count >= 0
  claim points_like(repeated(turn, count), repeated(other, count))
  claim half_circles_in(turn, count) == half_circles_in(other, count)

  if count > 0 {
    repeats_alike(turn, other, count - 1)
    turning_keeps_alike(repeated(turn, count - 1), repeated(other, count - 1), turn, other)
    alike_in_signs(repeated(turn, count - 1), repeated(other, count - 1))
    alike_in_signs(repeated(turn, count), repeated(other, count))
  }
}

pub proof fn lengths_play_no_part(
  from: Arrow,
  to: Arrow,
  other_from: Arrow,
  other_to: Arrow,
  limit: Int,
) {
  require points_like(from, other_from) and points_like(to, other_to)
  claim is_sharper(from, to, limit) == is_sharper(other_from, other_to, limit)

  spec (back, other_back) =
    (Arrow { x: from.x, y: -from.y }, Arrow { x: other_from.x, y: -other_from.y })
  turning_keeps_alike(back, other_back, to, other_to)
  alike_in_signs(turn_between(from, to), turn_between(other_from, other_to))
  repeats_alike(turn_between(from, to), turn_between(other_from, other_to), 180)
}
