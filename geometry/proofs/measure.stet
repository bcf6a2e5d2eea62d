// Facts about distances.

part of measure

pub proof fn closer_either_way(a: Point, b: Point, limit: Int) {
  claim are_closer_than(a, b, limit) == are_closer_than(b, a, limit)
  claim if are_closer_than(a, b, limit) { limit != 0 }
}

// A step that doesn't lean back toward the center leads no nearer to it.
pub proof fn stepping_away(center: Point, near: Point, far: Point, limit: Int) {
  require way(center, near).dot(way(near, far)) >= 0
  claim if are_closer_than(center, far, limit) { are_closer_than(center, near, limit) }

  spec (c, n, f) = (center.scale.value(), near.scale.value(), far.scale.value())
  spec (out, step) = (way(center, near), way(near, far))
  spec near_room = square(limit * c * n) - scaled_square(center, near)
  spec far_room = square(limit * c * f) - scaled_square(center, far)
  sum_is_longer(way(center, far), out, step, n, f, c)
  prove near_room * (f * f) >= far_room * (n * n)
}

proof fn sum_is_longer(sum: Arrow, a: Arrow, b: Arrow, n: Int, f: Int, c: Int) {
  require f > 0 and c > 0 and a.dot(b) >= 0
  require sum.x * n == a.x * f + b.x * c and sum.y * n == a.y * f + b.y * c
  claim sum.dot(sum) * (n * n) >= a.dot(a) * (f * f)

  prove sum.dot(sum) * (n * n) == a.dot(a) * (f * f) + a.dot(b) * (2 * c * f) + b.dot(b) * (c * c)
}

// No point of a line is nearer than the line is, and the foot of the perpendicular is just as near.
pub proof fn foot_is_nearest(line: Line, point: Point, on: Point, limit: Int) {
  require line.height(on) == 0 and not line.direction.value().is_zero()
  claim if are_closer_than(point, on, limit) { line.room(point, limit) > 0 }
  claim if line.advance(point, on) == 0 and line.room(point, limit) > 0 {
    are_closer_than(point, on, limit)
  }

  spec (course, scale) = (line.direction.value(), on.scale.value())
  spec (along, rise) = (line.advance(point, on), course.cross(way(on, point)))
  spec room = square(limit * point.scale.value() * scale) - scaled_square(point, on)
  prove rise == line.height(point) * scale - line.height(on) * point.scale.value()

  // Pythagoras splits the way to the line's point into its parts across the line and along it.
  prove scaled_square(point, on) * course.dot(course) == rise * rise + along * along
  prove room * course.dot(course) + along * along == line.room(point, limit) * (scale * scale)
  arrow.has_length(course)
}

// The shorter of two lines is under any limit that the longer one is.
pub proof fn shorter_is_under(a: Measure, b: Measure) {
  claim every limit: Int {
    if is_shorter(a, b) {
      not are_closer_than(b.from, b.to, limit) or are_closer_than(a.from, a.to, limit)
    } else {
      not are_closer_than(a.from, a.to, limit) or are_closer_than(b.from, b.to, limit)
    }
  } by {
    spec (of_a, of_b) = (
      square(a.from.scale.value() * a.to.scale.value()),
      square(b.from.scale.value() * b.to.scale.value()),
    )
    fractions_chain(
      scaled_square(a.from, a.to),
      of_a,
      scaled_square(b.from, b.to),
      of_b,
      square(limit),
    )
    fractions_chain(
      scaled_square(b.from, b.to),
      of_b,
      scaled_square(a.from, a.to),
      of_a,
      square(limit),
    )
  }
}

proof fn fractions_chain(a: Int, under_a: Int, b: Int, under_b: Int, most: Int) {
  require under_a > 0 and under_b > 0
  claim if a * under_b <= b * under_a and b < most * under_b { a < most * under_a }
}
