// The points and lines that a check returns. They're exact, and have floats for drawing.

part of necks

// A fraction in lowest terms, whose denominator is positive.
pub data Fraction { numerator: big.Integer, denominator: big.Integer }

Fraction is Shown {
  fn text(self) -> Text {
    if @denominator.to_int() == 1 { "{@numerator}" } else { "{@numerator}/{@denominator}" }
  }
}

fn fraction(numerator: Number, denominator: Number) -> Fraction {
  divisor = numerator.gcd(denominator)
  Fraction {
    numerator: numerator.floor_div(divisor).to_big(),
    denominator: denominator.floor_div(divisor).to_big(),
  }
}

fn quotient(numerator: Number, denominator: Number) -> F64 {
  numerator.to_big().divide_to_float(denominator.to_big())
    else panic("a coordinate, or the square of a length, fits in a float")
}

// A point that may lie between whole coordinates.
pub type Position { point: plane.Point }

Position is Equal

pub fn Position.x(self) -> F64 { quotient(@point.scaled.x, @point.scale) }
pub fn Position.y(self) -> F64 { quotient(@point.scaled.y, @point.scale) }
pub fn Position.exact_x(self) -> Fraction { fraction(@point.scaled.x, @point.scale) }
pub fn Position.exact_y(self) -> Fraction { fraction(@point.scaled.y, @point.scale) }

Position is Shown {
  fn text(self) -> Text { "({@exact_x()}, {@exact_y()})" }
}

// An edge of a layer's fused polygons. The material is on its left, if the y axis points up.
pub data Edge { start: Position, end: Position }

Edge is Shown {
  fn text(self) -> Text { "{@start} to {@end}" }
}

fn Edge.of(segment: Segment) -> Edge {
  Edge { start: Position { point: segment.start }, end: Position { point: segment.end } }
}

// A line from one edge to another. Where they meet, both of its ends are that point.
pub type MeasuringLine { measure: Measure }

MeasuringLine is Equal

pub fn MeasuringLine.from(self) -> Position { Position { point: @measure.from } }
pub fn MeasuringLine.to(self) -> Position { Position { point: @measure.to } }

// This is rounded, so it may equal a limit that the line is under. Decide by is_under.
pub fn MeasuringLine.length(self) -> F64 {
  quotient(@measure.numerator, @measure.denominator).sqrt()
}

pub fn MeasuringLine.squared_length(self) -> Fraction {
  fraction(@measure.numerator, @measure.denominator)
}

pub fn MeasuringLine.is_under(self, limit: Distance) -> Bool { @measure.is_under(limit) }

pub fn MeasuringLine.is_shorter_than(self, other: MeasuringLine) -> Bool {
  @measure.is_shorter_than(other.measure)
}

MeasuringLine is Shown {
  fn text(self) -> Text { "{@from()} to {@to()}" }
}
