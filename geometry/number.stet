// Whole numbers that never overflow. Geometry multiplies coordinates many times over, but most of
// the products are small, so a number only goes on the heap once it has outgrown an Int.

import big

// A number is large only if it doesn't fit in an Int, so equal numbers are stored alike.
pub type Number = small(Int) | large(Frozen<big.Integer>)

pub spec fn Number.value(self) -> Int {
  match self {
    :small(n) => n
    :large(n) => n.value.value()
  }
}

pub fn Number.new(n: Int) -> Number {
  claim result.value() == n

  :small(n)
}

fn from_big(take n: big.Integer) -> Number {
  claim result.value() == (old n).value()

  if n.to_int() is some(small) { :small(small) } else { :large(Frozen.of(n)) }
}

pub fn Number.to_big(self) -> big.Integer {
  claim result.value() == @value()

  match self {
    :small(n) => big.Integer.from_int(n)
    :large(n) => n.value
  }
}

pub fn Number.plus(self, other: Number) -> Number {
  claim result.value() == @value() + other.value()

  if self is :small(a) and other is :small(b) and a.checked_add(b) is some(sum) {
    return :small(sum)
  }

  big_sum(self, other)
}

pub fn Number.minus(self, other: Number) -> Number {
  claim result.value() == @value() - other.value()

  if self is :small(a) and other is :small(b) and a.checked_sub(b) is some(difference) {
    return :small(difference)
  }

  big_difference(self, other)
}

pub fn Number.times(self, other: Number) -> Number {
  claim result.value() == @value() * other.value()

  if self is :small(a) and other is :small(b) and a.checked_mul(b) is some(product) {
    return :small(product)
  }

  big_product(self, other)
}

pub fn Number.negated(self) -> Number {
  claim result.value() == -@value()

  Number(0).minus(self)
}

// Returns -1, 0 or 1, as this number is less than, equal to or greater than the other.
pub fn Number.compare(self, other: Number) -> Int {
  claim result == sign_of(@value() - other.value())

  if self is :small(a) and other is :small(b) { return Int(a > b) - Int(a < b) }
  big_order(self, other)
}

// These four are separate, so that what's left of their callers is small enough to inline.

fn big_sum(a: Number, b: Number) -> Number {
  claim result.value() == a.value() + b.value()

  from_big(a.to_big().add(b.to_big()))
}

fn big_difference(a: Number, b: Number) -> Number {
  claim result.value() == a.value() - b.value()

  from_big(a.to_big().sub(b.to_big()))
}

fn big_product(a: Number, b: Number) -> Number {
  claim result.value() == a.value() * b.value()

  from_big(a.to_big().mul(b.to_big()))
}

fn big_order(a: Number, b: Number) -> Int {
  claim result == sign_of(a.value() - b.value())

  a.to_big().compare(b.to_big())
}

pub fn Number.sign(self) -> Int {
  claim result == sign_of(@value())

  @compare(Number(0))
}

pub spec fn sign_of(n: Int) -> Int {
  if n < 0 { -1 } else if n == 0 { 0 } else { 1 }
}

// Divides, and rounds down.
pub fn Number.floor_div(self, divisor: Number) -> Number {
  claim if divisor.value() > 0 {
    result.value() * divisor.value() <= @value() < (result.value() + 1) * divisor.value()
  }

  if self is :small(a) and divisor is :small(b) and b > 0 { return :small(a.floor_div(b)) }
  division = @to_big().div_rem_floor(divisor.to_big()) else panic("a divisor is never zero")
  from_big(division.quotient)
}

// Divides, and rounds up.
pub fn Number.ceil_div(self, divisor: Number) -> Number { @negated().floor_div(divisor).negated() }

// Returns the square root, rounded down.
pub fn Number.floor_sqrt(self) -> Number {
  require @sign() >= 0

  match self {
    :small(n) => :small(n.isqrt())
    :large(n) => from_big(n.magnitude.sqrt().to_integer())
  }
}

// Returns the square root, rounded up.
pub fn Number.ceil_sqrt(self) -> Number {
  root = @floor_sqrt()
  if root.times(root) == self { root } else { root.plus(Number(1)) }
}

// Divides by a factor. The gcd of large numbers isn't proved, so this checks that nothing is left.
pub fn Number.exact_div(self, factor: Number) -> Number {
  claim result.value() * factor.value() == @value() and factor.value() != 0

  if self is :small(a) and factor is :small(b) and b > 0 and a % b == 0 { return :small(a / b) }
  division = @to_big().div_rem_floor(factor.to_big()) else panic("a factor is never zero")
  if not division.remainder.is_zero() { panic("a factor leaves no remainder") }
  from_big(division.quotient)
}

// Returns the greatest common divisor.
pub fn Number.gcd(self, other: Number) -> Number {
  claim result.value() >= 0

  if self is :small(a) and other is :small(b) and min(a, b) > Int.min_value() {
    return :small(a.gcd(b))
  }

  from_big(@to_big().magnitude.gcd(other.to_big().magnitude).to_integer())
}
