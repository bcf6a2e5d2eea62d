// Numbers with a square root in them. They're rounded exactly, so they can be compared with any
// fraction.

import ./number { Number }

// The number (whole + factor * √radicand) / divisor.
pub data Surd { whole: Number, factor: Number, radicand: Number, divisor: Number }
  where radicand.sign() >= 0 and divisor.sign() > 0

pub fn Surd.times(self, scale: Number) -> Surd {
  Surd { ..self, whole: @whole.times(scale), factor: @factor.times(scale) }
}

// Returns the least whole number that it isn't over.
pub fn Surd.ceiling(self) -> Number {
  square = @factor.times(@factor).times(@radicand)
  root = if @factor.sign() < 0 { square.floor_sqrt().negated() } else { square.ceil_sqrt() }
  @whole.plus(root).ceil_div(@divisor)
}
