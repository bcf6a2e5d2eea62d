// A wide margin with nothing in it mustn't take much longer than a narrow one.

import math { tau }
import necks { Layer, Polygon }
import ./timing { dot, layers_of, timed, turned }

const max_slowdown = 3

// A panel's dots fill a disc or a square, and its holes lie in a band of that shape.
type Panel = round | square

fn Panel.layers(self, ink_radius: Int, first_holes: Int, last_holes: Int) -> List<Layer> {
  var ink = List<Polygon>(), card = Polygon.rectangle("card", -200_000, -200_000, 200_000, 200_000)
  for i in -last_holes..=last_holes {
    for j in -last_holes..=last_holes {
      squared = if self == :round { i * i + j * j } else { max(i * i, j * j) }
      if squared <= ink_radius.pow(2) { ink.push(dot(400 * i, 400 * j)) }
      if first_holes.pow(2) <= squared <= last_holes.pow(2) {
        card.holes.push(dot(400 * i, 400 * j).outline)
      }
    }
  }

  layers_of(ink, [card])
}

fn polar(radius: Int, share: F64) -> (Int, Int) {
  (x, y) = (F64(radius) * (tau * share).cos(), F64(radius) * (tau * share).sin())
  (x.round().to_int() else panic("it fits"), y.round().to_int() else panic("it fits"))
}

fn circle(radius: Int, sides: Int = 50_000) -> List<(Int, Int)> {
  List.filled_by(sides, i => polar(radius, F64(i) / F64(sides)))
}

fn discs(ink_radius: Int, card_radius: Int) -> List<Layer> {
  layers_of([Polygon("ink", circle(ink_radius))], [Polygon("card", circle(card_radius))])
}

fn holds(name: Str, layers: [Layer], narrow: Size, wide: necks.Distance) -> Bool {
  (narrow_spots, narrow_time) = timed(layers, narrow)
  allowed = narrow_time * max_slowdown
  (wide_spots, wide_time) = timed(layers, wide, allowed)
  Console.print("{name}: {narrow_time} at a margin of {narrow}, and {wide_time} at {wide}")
  narrow_spots.is_empty() and wide_spots.is_empty() and wide_time <= allowed
}

fn main() -> u8 {
  // These are the owner's drawings.
  results = [
    holds("panel", Panel.round.layers(40, 120, 128), 1000, 31_600),
    holds("large panel", Panel.round.layers(80, 240, 256), 1000, 56_000),
    holds("square panel, turned", turned(Panel.square.layers(40, 120, 128)), 5000, 158_000),
    holds("discs", discs(30_000_000, 50_000_000), 1_000_000, 19_000_000),
  ]

  if results.has(false) { 1 } else { 0 }
}
