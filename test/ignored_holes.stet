// Ignoring holes mustn't make a margin much slower, however many holes and pieces the card has. The
// argument is roughly how many edges each drawing should have.

import necks { Layer, Polygon, min_margin }
import ./shapes { layers_of }
import ./timing { Bound, compare }

const pitch = 100
const margin = 30

// Following each hole or piece against all the others would take hundreds of times as long.
const bound = Bound { max_slowdown: 6, runs: 2 }

// Each cell of the card has a hole, with a mark that's 10 from it. The card is one sheet, a tag for
// each cell, or a sheet with a piece and another mark in each hole.
type Card = sheet | tags | islands

fn square(label: Str, x: Int, y: Int, size: Int) -> Polygon {
  Polygon.rectangle(label, x, y, x + size, y + size)
}

fn Card.layers(self, side: Int) -> List<Layer> {
  cells = List.filled_by(side * side, i => (pitch * (i % side), pitch * (i / side)))
  holes = cells.map(((x, y)) => square("hole", x + 5, y + 30, 20).outline)
  var ink = cells.map(((x, y)) => square("mark", x + 35, y + 35, 10))
  var card: List<Polygon> = if self == :tags {
    List.filled_by(cells.size, i => Polygon {
      ..square("tag", cells[i].0, cells[i].1, 80),
      holes: [holes[i]],
    })
  } else {
    [Polygon { ..square("sheet", 0, 0, pitch * side), holes }]
  }

  if self == :islands {
    card.append(cells.map(((x, y)) => square("island", x + 7, y + 32, 16)))
    ink.append(cells.map(((x, y)) => square("dot", x + 10, y + 35, 10)))
  }

  layers_of(ink, card)
}

fn count_spots(layers: [Layer], ignore_holes: Bool) -> Int {
  necks.check(layers, [min_margin("ink", "card", margin, ignore_holes)]).size
}

fn main() -> u8 {
  edges = Env.args().first().map(arg => arg.to_int() else panic("give a number")) else 100_000
  var failures = 0
  for card in Card.all {
    side = (
      edges / match card {
        :sheet => 8
        :tags => 12
        :islands => 16
      }
    ).isqrt()
    layers = card.layers(side)
    counts =
      compare("{card}", bound, () => count_spots(layers, false), () => count_spots(layers, true))
    expected = if card == :islands { side * side } else { 0 }
    if counts.hard != expected or not counts.keeps_up { failures += 1 }
  }

  if failures == 0 { 0 } else { 1 }
}
