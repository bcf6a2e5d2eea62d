// Finds how far an edge stays near another. The point where it gets a given distance away usually
// has a square root in its coordinates, so it isn't a Point.

import ./measure { Measure }
import ./number { Number }
import ./plane { Line, Point, Vector }
import ./segment { Segment }
import ./surd { Surd }

// The point base + direction * √(numerator / denominator).
pub type Exit { base: Point, direction: Vector, numerator: Number, denominator: Number }

// Returns the last point of an edge that's at most the distance from another edge, or none if
// that's its end. Some point of it has to be nearer than that.
pub fn exit_of(edge: Segment, other: Segment, distance: Int) -> Exit? {
  if not other.measure_from(edge.end).is_over(distance) { return none }

  // What's near the other edge is a band along it, with a disc around each end.
  along = other.direction()
  if edge.direction().cross(along).sign() == 0 {
    ahead = if edge.direction().dot(along).sign() > 0 { other.end } else { other.start }
    return disc_exit(edge.line, ahead, distance)
  }

  exit = band_exit(edge.line, other.line, distance)
  if exit.is_beyond(other.end, along) { return disc_exit(edge.line, other.end, distance) }
  if exit.is_beyond(other.start, along.negated()) {
    return disc_exit(edge.line, other.start, distance)
  }

  exit
}

// Where a line gets the distance away from one that it crosses.
fn band_exit(line: Line, other: Line, distance: Int) -> Exit {
  spread = line.direction.cross(other.direction)
  Exit {
    base: line.crossing(other),
    direction: line.direction,
    numerator: squared(Number(distance)).times(other.direction.dot(other.direction)),
    denominator: squared(spread),
  }
}

// Where a line leaves a disc that it passes through.
fn disc_exit(line: Line, center: Point, radius: Int) -> Exit {
  drop = Measure(center, line.foot_of(center))
  Exit {
    base: drop.to,
    direction: line.direction,
    numerator: squared(Number(radius)).times(drop.denominator).minus(drop.numerator),
    denominator: drop.denominator.times(line.direction.dot(line.direction)),
  }
}

// Whether it's further in a direction than a point is.
fn Exit.is_beyond(self, point: Point, heading: Vector) -> Bool {
  lead = Surd {
    whole: point.direction_to(@base).dot(heading).times(@denominator),
    factor: @direction.dot(heading).times(point.scale).times(@base.scale),
    radicand: @numerator.times(@denominator),
    divisor: Number(1),
  }

  lead.ceiling().sign() > 0
}

pub fn Exit.squared_distance_from(self, point: Point) -> Surd {
  (to_base, scale) = (point.direction_to(@base), point.scale.times(@base.scale))
  step = @direction.times(scale)
  Surd {
    whole: to_base.dot(to_base).times(@denominator).plus(step.dot(step).times(@numerator)),
    factor: to_base.dot(step).times(Number(2)),
    radicand: @numerator.times(@denominator),
    divisor: squared(scale).times(@denominator),
  }
}

fn squared(n: Number) -> Number { n.times(n) }
