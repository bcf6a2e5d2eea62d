// Vectors of plain whole numbers with no limit, for claims.

import ./number { sign_of }

pub spec data Arrow { x: Int, y: Int }

pub spec fn Arrow.dot(self, other: Arrow) -> Int { @x * other.x + @y * other.y }
pub spec fn Arrow.cross(self, other: Arrow) -> Int { @x * other.y - @y * other.x }
pub spec fn Arrow.times(self, factor: Int) -> Arrow { Arrow { x: @x * factor, y: @y * factor } }
pub spec fn Arrow.is_zero(self) -> Bool { @x == 0 and @y == 0 }

// This is 1 if it leads to a later point in the order that points are sorted in, and -1 for an
// earlier one.
pub spec fn Arrow.heading(self) -> Int {
  if @x != 0 { sign_of(@x) } else { sign_of(@y) }
}

pub spec fn points_like(a: Arrow, b: Arrow) -> Bool { a.cross(b) == 0 and a.dot(b) > 0 }

pub proof fn sign_of_product(a: Int, b: Int) { claim sign_of(a * b) == sign_of(a) * sign_of(b) }

pub proof fn scaling_keeps_sign(n: Int, factor: Int) {
  require factor > 0
  claim sign_of(n * factor) == sign_of(n)
}

pub proof fn has_length(a: Arrow) { claim a.dot(a) >= 0 and (a.dot(a) == 0) == a.is_zero() }

// An arrow that's parallel to a direction is a multiple of it, and so are its products with any
// other.
pub proof fn parallel_scales(direction: Arrow, a: Arrow, other: Arrow) {
  require direction.cross(a) == 0 and not direction.is_zero()

  spec sense = sign_of(direction.dot(a))
  claim sign_of(other.dot(a)) == sense * sign_of(other.dot(direction))
  claim sign_of(other.cross(a)) == sense * sign_of(other.cross(direction))

  spec norm = direction.dot(direction)
  prove other.dot(a) * norm
    == direction.dot(a) * other.dot(direction) - direction.cross(a) * other.cross(direction)
  prove other.cross(a) * norm
    == direction.dot(a) * other.cross(direction) + direction.cross(a) * other.dot(direction)
  scaling_keeps_sign(other.dot(a), norm)
}

pub proof fn parallel_heads_alike(direction: Arrow, a: Arrow) {
  require direction.cross(a) == 0 and not direction.is_zero()
  claim a.heading() == sign_of(direction.dot(a)) * direction.heading()
}
