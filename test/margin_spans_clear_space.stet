// A wide margin that spans the clear space between two layers, and passes, mustn't take over three
// times as long as a narrow one.

import math { tau }
import necks { Layer, Point, Polygon }
import ./shapes { dot, layers_of, punched, turned, whole }
import ./timing { Bound, compare_margins, passes_in_time }

const bound = Bound { max_slowdown: 3, turns: 3 }

type Shape = round | square

// How far a point is from the origin, in a shape's radii.
fn Shape.radius_at(self, x: F64, y: F64) -> F64 {
  if self == :round { (x * x + y * y).sqrt() } else { max(x.abs(), y.abs()) }
}

// Every other corner is set back by the depth, so that a square has many edges too.
fn Shape.outline(self, radius: Int, sides: Int, depth: Int = 0) -> Polygon {
  Polygon("outline", List.filled_by(sides, i => {
    angle = tau * F64(i) / F64(sides)
    scale = F64(radius - i % 2 * depth) / @radius_at(angle.cos(), angle.sin())
    (whole(scale * angle.cos()), whole(scale * angle.sin()))
  }))
}

// The dots whose centers are between two radii, which count in rows.
fn Shape.dots(self, first: Int, last: Int) -> List<Polygon> {
  var dots = List<Polygon>()
  for i in -last..=last {
    for j in -last..=last {
      if F64(first) <= @radius_at(F64(i), F64(j)) <= F64(last) { dots.push(dot(400 * i, 400 * j)) }
    }
  }

  dots
}

// Level bars that are 2 high, and reach nearly to the outline.
fn Shape.hatching(self, radius: Int) -> List<Polygon> {
  List.filled_by(radius / 2 - 2, i => {
    y = 4 * i - radius + 4
    end = if self == :round { (radius.pow(2) - (y.abs() + 2).pow(2)).isqrt() } else { radius }
    Polygon.rectangle("bar", -end, y, end, y + 2)
  })
}

fn sheet_with(holes: [Polygon]) -> Polygon {
  punched(Polygon.rectangle("card", -200_000, -200_000, 200_000, 200_000), holes)
}

fn Shape.panel(self, ink_rows: Int, first_holes: Int, last_holes: Int) -> List<Layer> {
  layers_of(@dots(0, ink_rows), [sheet_with(@dots(first_holes, last_holes))])
}

fn discs(ink_radius: Int, card_radius: Int) -> List<Layer> {
  layers_of([Shape.round.outline(ink_radius, 50_000)], [Shape.round.outline(card_radius, 50_000)])
}

type Ink = halftone | solid | hatched
type Card = perforated | cut_out

// Returns the layers, and a margin that's within a few units of the widest that would pass.
fn Shape.drawing(self, ink: Ink, card: Card) -> (List<Layer>, Size) {
  inner: List<Polygon> = match ink {
    :halftone => @dots(0, 25)
    :solid => [@outline(10_000, 8000, 3)]
    :hatched => @hatching(10_000)
  }

  outer = match card {
    :perforated => sheet_with(@dots(100, 103))
    :cut_out => @outline(40_000, 20_000, 3)
  }

  reach = @radii_of(inner.flat_map(polygon => polygon.outline)).max() else panic("there's ink")
  room =
    @radii_of(outer.outline + outer.holes.flat_map(hole => hole)).min() else panic("it has one")
  (layers_of(inner, [outer]), whole(room - reach) - 2)
}

fn Shape.radii_of(self, corners: [Point]) -> List<F64> {
  corners.map(corner => @radius_at(F64(corner.x), F64(corner.y)))
}

fn holds(name: Str, layers: [Layer], narrow: Size, wide: necks.Distance) -> Bool {
  passes_in_time(compare_margins(name, bound, layers, narrow, wide))
}

fn main() -> u8 {
  // These have from 90,000 to 360,000 edges. The rest are smaller, and try every combination.
  var results: List<Bool> = [
    holds("panel", Shape.round.panel(40, 120, 128), 1000, 31_600),
    holds("large panel", Shape.round.panel(80, 240, 256), 1000, 56_000),
    holds("square panel, turned", turned(Shape.square.panel(40, 120, 128)), 5000, 158_000),
    holds("discs", discs(30_000_000, 50_000_000), 1_000_000, 19_000_000),
  ]

  for shape in Shape.all {
    for ink in Ink.all {
      for card in Card.all {
        (layers, widest) = shape.drawing(ink, card)
        results.push(holds("{shape}, {ink}, {card}", layers, 1, widest))
        results.push(holds("{shape}, {ink}, {card}, turned", turned(layers), 1, 5 * widest))
      }
    }
  }

  if results.has(false) { 1 } else { 0 }
}
