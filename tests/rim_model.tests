// Margins that ignore holes, on cards that are made of square cells. The model finds their pieces
// and rims by flooding from cell to cell, which never passes where two only touch at a corner.

import necks { Finding, Layer, Polygon, Spot, min_margin }
import random

const side = 11
const pitch = 6

type Cell = (Int, Int)

// The cells of a piece, and those that are inside its rim.
data Piece { cells: Set<Cell>, inside: Set<Cell> }

// This includes a border around the card.
fn all_cells() -> List<Cell> {
  List.filled_by((side + 2) * (side + 2), i => (i % (side + 2) - 1, i / (side + 2) - 1))
}

// Frames that lie one in another, with a few or many of the cells flipped.
fn random_card(edit rng: random.Rng) -> Set<Cell> {
  noise = rng.float().powi(2) / 2.0
  var card = Set<Cell>()
  for (x, y) in all_cells() {
    depth = min(min(x, y), side - 1 - max(x, y))
    if depth >= 0 and (depth % 2 == 0) != rng.chance(noise) { _ = card.add((x, y)) }
  }

  card
}

fn flood(start: Cell, is_open: fn(Cell) -> Bool) -> Set<Cell> {
  var reached = Set<Cell>(), waiting: List<Cell> = [start]
  while waiting.pop() is some((x, y)) {
    if -1 <= x <= side and -1 <= y <= side and is_open((x, y)) and reached.add((x, y)) {
      waiting.extend([(x - 1, y), (x + 1, y), (x, y - 1), (x, y + 1)])
    }
  }

  reached
}

fn pieces_of(card: Set<Cell>) -> List<Piece> {
  var pieces = List<Piece>()
  for start in card {
    if pieces.any(piece => piece.cells.has(start)) { continue }
    cells = flood(start, cell => card.has(cell))
    outside = flood((-1, -1), cell => not cells.has(cell))
    pieces.push(Piece { cells, inside: Set.of(all_cells()).difference(outside) })
  }

  pieces
}

fn checked(ink: [Polygon], card: [Cell], margin: necks.Distance, ignore_holes: Bool) -> List<Spot> {
  polygons = card.map(((x, y)) => {
    Polygon.rectangle("card", pitch * x, pitch * y, pitch * (x + 1), pitch * (y + 1))
  })

  layers: List<Layer> = [Layer { name: "ink", polygons: ink }, Layer { name: "card", polygons }]
  necks.check(layers, [min_margin("ink", "card", margin, ignore_holes)])
}

fn findings_of(spots: [Spot]) -> List<Finding> { spots.flat_map(spot => spot.findings) }

// Whether the ink just beside an edge is on the cells all the way along. The edge is level or
// upright, with the ink on its left.
fn lies_on(edge: necks.Edge, cells: [Cell]) -> Bool {
  (x, y) = (edge.start.x(), edge.start.y())
  length = (edge.end.x() - x).abs() + (edge.end.y() - y).abs()
  (dx, dy) = ((edge.end.x() - x) / length, (edge.end.y() - y) / length)
  var along = 0.5
  while along < length {
    if not cells.has((cell_at(x + along * dx - dy / 2.0), cell_at(y + along * dy + dx / 2.0))) {
      return false
    }

    along += 1.0
  }

  true
}

fn cell_at(coordinate: F64) -> Int {
  (coordinate / F64(pitch)).floor().to_int() else panic("the drawing is small")
}

test "the findings are those of the filled pieces, and what the real ones leave uncovered" (
  seed: u32,
) {
  set_time_limit(120s)
  var rng = random.new(seed)
  (card, margin) = (random_card(edit rng), rng.below(5 * pitch))
  ink = List.filled_by(1 + rng.below(8), _ => {
    (x, y) = (rng.between(-2, side * pitch), rng.between(-2, side * pitch))
    size = if rng.chance(0.3) { 4 * pitch } else { pitch }
    Polygon.rectangle("ink", x, y, x + 1 + rng.below(size), y + 1 + rng.below(size))
  })

  pieces = pieces_of(card)
  var expected = findings_of(checked(ink, card.keys(), 0, false))
  for depth in 0..side {
    filled = all_cells().filter(cell => pieces.count(piece => piece.inside.has(cell)) > depth)
    if filled.is_empty() { break }
    islands = filled.filter(cell => pieces.count(piece => piece.inside.has(cell)) > depth + 1)
    for finding in findings_of(checked(ink, filled, margin, false)) {
      if finding.reason != :uncovered and not lies_on(finding.edges[0], islands) {
        expected.push(finding)
      }
    }
  }

  found = findings_of(checked(ink, card.keys(), margin, true))
  expect found.size == expected.size and expected.all(finding => found.has(finding))
}

// The gap along one axis, between a cell and a stretch.
fn gap(cell: Int, low: Int, high: Int) -> Int {
  max(0, max(pitch * cell - high, low - pitch * (cell + 1)))
}

test "a dot fails just when it's too near its own piece's rim, by its true distance" (seed: u32) {
  set_time_limit(120s)
  var rng = random.new(seed)
  card = random_card(edit rng)
  (column, row) = rng.choice(card.keys()) else panic("a card has some cells")
  (x, y) = (pitch * column + rng.between(1, pitch - 2), pitch * row + rng.between(1, pitch - 2))
  dot = Polygon.rectangle("dot", x, y, x + 1, y + 1)

  home =
    pieces_of(card).first_where(piece => piece.cells.has((column, row))) else panic("it's on one")
  squares = all_cells()
    .filter(cell => not home.inside.has(cell))
    .map(((i, j)) => gap(i, x, x + 1).pow(2) + gap(j, y, y + 1).pow(2))
  least = squares.min() else panic("the border is outside")

  expect checked([dot], card.keys(), least.isqrt(), true).is_empty()
  lengths = checked([dot], card.keys(), least.isqrt() + 1 + rng.below(4 * pitch), true)
    .map(spot => spot.line.length())
  expect lengths.min() is some(length) and (length * length - F64(least)).abs() < 1e-9
}
