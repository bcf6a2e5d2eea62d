// Why a strip is always within reach of a diagonal that seems near to one that it holds.

part of strip

spec fn Strip.ahead(self) -> Arrow { Arrow { x: @heading.run, y: @heading.rise } }

spec fn Strip.aside(self) -> Arrow { left_of(@ahead()) }

spec fn Span.range(self) -> Range { Range { low: @low, high: @high } }

spec fn Strip.reaches_ranges(self, aside: Range, ahead: Range, distance: Int) -> Bool {
  is_short(@crosswise.range().gap_to(aside), @lengthwise.range().gap_to(ahead), distance * unit)
}

pub spec fn Strip.reaches(self, diagonal: Diagonal, distance: Int) -> Bool {
  @reaches_ranges(diagonal.range(@aside()), diagonal.range(@ahead()), distance)
}

pub spec fn Strip.reaches_bounds(self, box: Bounds, distance: Int) -> Bool {
  @reaches_ranges(box.range(@aside()), box.range(@ahead()), distance)
}

// Of two diagonals that seem near, a strip that holds either one is within reach of the other.
pub proof fn strip_reaches(strip: Strip, held: Diagonal, other: Diagonal, distance: Int) {
  require strip.holds(held)
    and (held.seems_near(other, distance) or other.seems_near(held, distance))
  claim strip.reaches(other, distance)

  prove every a: Point {
    every b: Point {
      if held.may_have(a)
          and other.may_have(b)
          and distance >= 0
          and (measure.are_near(a, b, distance) or measure.are_near(b, a, distance)) {
        strip.reaches(other, distance)
      }
    }
  } by {
    strip_reaches_point(
      strip,
      held,
      a,
      b,
      other.range(strip.aside()),
      other.range(strip.ahead()),
      distance,
    )
  }
}

// So are any bounds around the second, from the first one's bounds and from its strip.
pub proof fn bounds_are_reached(
  strip: Strip,
  held: Diagonal,
  other: Diagonal,
  box: Bounds,
  distance: Int,
) {
  require strip.holds(held) and held.seems_near(other, distance) and box.contains(other.bounds)

  spec own = held.bounds
  claim strip.reaches_bounds(box, distance) and own.reaches(box, distance)

  prove every a: Point {
    every b: Point {
      if held.may_have(a)
          and other.may_have(b)
          and distance >= 0
          and measure.are_near(a, b, distance) {
        strip.reaches_bounds(box, distance) and own.reaches(box, distance)
      }
    }
  } by {
    // The box has the far point, both across the strip and along it.
    box_has_reading(box, strip.aside(), b)
    box_has_reading(box, strip.ahead(), b)
    strip_reaches_point(
      strip,
      held,
      a,
      b,
      box.range(strip.aside()),
      box.range(strip.ahead()),
      distance,
    )
    gaps_are_short(
      Arrow { x: 1, y: 0 },
      1,
      a,
      b,
      (Range { low: own.bottom, high: own.top }, Range { low: box.bottom, high: box.top }),
      (Range { low: own.left, high: own.right }, Range { low: box.left, high: box.right }),
      distance,
    )
  }
}

proof fn strip_reaches_point(
  strip: Strip,
  held: Diagonal,
  a: Point,
  b: Point,
  aside: Range,
  ahead: Range,
  distance: Int,
) {
  require strip.holds(held)
    and held.may_have(a)
    and distance >= 0
    and measure.are_near(a, b, distance)
  require aside.has(strip.aside(), b) and ahead.has(strip.ahead(), b)
  claim strip.reaches_ranges(aside, ahead, distance)

  gaps_are_short(
    strip.ahead(),
    unit,
    a,
    b,
    (strip.crosswise.range(), aside),
    (strip.lengthwise.range(), ahead),
    distance,
  )
}

// Steps that are within a limit stay so when they and the limit are divided, rounding down.
proof fn quotients_are_short(a: Int, b: Int, divisor: Int) {
  require a >= 0 and b >= 0 and divisor > 0 and is_short(a, b, divisor * unit)
  claim a / divisor * (a / divisor) + b / divisor * (b / divisor) <= unit * unit

  scaled_steps_are_short(a / divisor, b / divisor, divisor, a, b, unit)
}
