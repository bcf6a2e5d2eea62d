// Measuring lines, whose lengths are compared exactly.

part proofs/measure

import ./arrow { Arrow }
import ./number { Number }
import ./plane { Line, Point, way }

// A straight line from one point to another. Its length is usually irrational, so it keeps the
// square of the length, as a fraction.
pub type Measure {
  pub readonly from: Point,
  pub readonly to: Point,
  pub readonly numerator: Number,
  pub readonly denominator: Number,
}
  claim @numerator.value() == scaled_square(@from, @to)
  claim @denominator.value() == square(@from.scale.value() * @to.scale.value())

pub fn Measure.new(take from: Point, take to: Point) -> Measure {
  claim result.from == old from and result.to == old to

  across = from.direction_to(to)
  scale = from.scale.times(to.scale)
  Measure { from, to, numerator: across.dot(across), denominator: scale.times(scale) }
}

pub fn Measure.reversed(self) -> Measure { Measure { ..self, from: @to, to: @from } }

pub fn Measure.is_under(self, limit: Int) -> Bool {
  claim result == are_closer_than(@from, @to, limit)

  @numerator.compare(Number(limit).times(Number(limit)).times(@denominator)) < 0
}

pub fn Measure.is_over(self, limit: Int) -> Bool {
  claim result == (@numerator.value() > square(limit) * @denominator.value())

  @numerator.compare(Number(limit).times(Number(limit)).times(@denominator)) > 0
}

pub fn Measure.is_shorter_than(self, other: Measure) -> Bool {
  claim result == is_shorter(self, other)

  @numerator.times(other.denominator).compare(other.numerator.times(@denominator)) < 0
}

// The claims above are written in these terms. They're Pythagoras' theorem on fractions, with both
// sides multiplied by the denominators.

pub spec fn are_closer_than(a: Point, b: Point, limit: Int) -> Bool {
  opaque

  scaled_square(a, b) < square(limit * a.scale.value() * b.scale.value())
}

// A point is near itself, even at a limit of 0.
pub spec fn are_near(a: Point, b: Point, limit: Int) -> Bool {
  way(a, b).is_zero() or are_closer_than(a, b, limit)
}

pub spec fn is_shorter(a: Measure, b: Measure) -> Bool {
  scaled_square(a.from, a.to) * square(b.from.scale.value() * b.to.scale.value())
    < scaled_square(b.from, b.to) * square(a.from.scale.value() * a.to.scale.value())
}

spec fn scaled_square(a: Point, b: Point) -> Int { way(a, b).dot(way(a, b)) }

spec fn square(n: Int) -> Int { n * n }
