// Margins that ignore holes, on cards that are made of square cells. The model finds their pieces
// and rims by flooding from cell to cell, which never passes where two only touch at a corner.

import necks { Finding, Polygon, Spot }
import random
import ./helpers { ink_on_card, margin_of }

const side = 11
const pitch = 6

type Cell = (Int, Int)

// The cells of a piece, and those that are inside its rim.
data Piece { cells: Set<Cell>, inside: Set<Cell> }

// This includes a border around the card.
fn all_cells() -> List<Cell> {
  List.filled_by((side + 2) * (side + 2), i => (i % (side + 2) - 1, i / (side + 2) - 1))
}

// Frames that lie one in another, with a few or many of the cells flipped.
fn random_card(edit rng: random.Rng) -> Set<Cell> {
  noise = rng.float().powi(2) / 2.0
  var card = Set<Cell>()
  for (x, y) in all_cells() {
    depth = min(min(x, y), side - 1 - max(x, y))
    if depth >= 0 and (depth % 2 == 0) != rng.chance(noise) { _ = card.add((x, y)) }
  }

  card
}

fn flood(start: Cell, is_open: fn(Cell) -> Bool) -> Set<Cell> {
  var reached = Set<Cell>(), waiting: List<Cell> = [start]
  while waiting.pop() is some((x, y)) {
    if -1 <= x <= side and -1 <= y <= side and is_open((x, y)) and reached.add((x, y)) {
      waiting.extend([(x - 1, y), (x + 1, y), (x, y - 1), (x, y + 1)])
    }
  }

  reached
}

fn pieces_of(card: Set<Cell>) -> List<Piece> {
  var pieces = List<Piece>()
  for start in card {
    if pieces.any(piece => piece.cells.has(start)) { continue }
    cells = flood(start, cell => card.has(cell))
    outside = flood((-1, -1), cell => not cells.has(cell))
    pieces.push(Piece { cells, inside: Set.of(all_cells()).difference(outside) })
  }

  pieces
}

fn squares_of(label: Str, cells: [Cell]) -> List<Polygon> {
  cells.map(((x, y)) => {
    Polygon.rectangle(label, pitch * x, pitch * y, pitch * (x + 1), pitch * (y + 1))
  })
}

fn checked(ink: [Polygon], card: [Cell], margin: necks.Distance, ignore_holes: Bool) -> List<Spot> {
  necks.check(ink_on_card(ink, squares_of("card", card)), [margin_of(margin, ignore_holes)])
}

fn findings_of(spots: [Spot]) -> List<Finding> { spots.flat_map(spot => spot.findings) }

// Returns a place that's just to the left of each unit of an edge, in order. The edge is level or
// upright.
fn places_beside(edge: necks.Edge) -> List<(F64, F64)> {
  (x, y) = (edge.start.x(), edge.start.y())
  length = (edge.end.x() - x).abs() + (edge.end.y() - y).abs()
  (dx, dy) = ((edge.end.x() - x) / length, (edge.end.y() - y) / length)
  List.filled_by(length.to_int() else panic("the drawing is small"), unit => {
    along = F64(unit) + 0.5
    (x + along * dx - dy / 2.0, y + along * dy + dx / 2.0)
  })
}

// Whether the ink, which is on an edge's left, is on the cells all the way along.
fn lies_on(edge: necks.Edge, cells: [Cell]) -> Bool {
  places_beside(edge).all(((x, y)) => cells.has((cell_at(x), cell_at(y))))
}

fn cell_at(coordinate: F64) -> Int {
  (coordinate / F64(pitch)).floor().to_int() else panic("the drawing is small")
}

// How far two rectangles overlap in x and in y. It's negative where there's a gap.
fn overlap(a: Polygon, b: Polygon) -> (Int, Int) {
  (
    min(a.outline[2].x, b.outline[2].x) - max(a.outline[0].x, b.outline[0].x),
    min(a.outline[2].y, b.outline[2].y) - max(a.outline[0].y, b.outline[0].y),
  )
}

// A piece of the ink, with the cells that it covers any of.
data Blot { rectangles: List<Polygon>, cells: Set<Cell> }

fn blots_of(take ink: List<Polygon>) -> List<Blot> {
  var blots = List<Blot>()
  while ink.pop() is some(first) {
    var blot = Blot { rectangles: [], cells: Set() }, waiting: List<Polygon> = [first]
    while waiting.pop() is some(next) {
      waiting.append(ink.filter(other => are_fused(next, other)))
      ink.retain(other => not are_fused(next, other))
      (low, high) = (next.outline[0], next.outline[2])
      for x in low.x.floor_div(pitch)..high.x.ceil_div(pitch) {
        for y in low.y.floor_div(pitch)..high.y.ceil_div(pitch) { _ = blot.cells.add((x, y)) }
      }

      blot.rectangles.push(next)
    }

    blots.push(blot)
  }

  blots
}

fn are_fused(a: Polygon, b: Polygon) -> Bool {
  (x, y) = overlap(a, b)
  min(x, y) >= 0 and max(x, y) > 0
}

fn Blot.has(self, place: (F64, F64)) -> Bool {
  @rectangles.any(rectangle => {
    (low, high) = (rectangle.outline[0], rectangle.outline[2])
    F64(low.x) < place.0 < F64(high.x) and F64(low.y) < place.1 < F64(high.y)
  })
}

// Whether a finding's ink is on a piece that has the other piece in a hole, and not on that other.
fn reaches_into_hole(finding: Finding, blots: [Blot], pieces: [Piece]) -> Bool {
  (on_ink, (x, y)) = (places_beside(finding.edges[0])[0], places_beside(finding.edges[1])[0])
  blot = blots.first_where(blot => blot.has(on_ink)) else panic("ink is on its edges' left")
  cell = (cell_at(x), cell_at(y))
  own = pieces.first_where(piece => piece.cells.has(cell)) else panic("a rim has a piece")
  not blot.cells.has_any(own.cells)
    and pieces.any(piece => piece.inside.has(cell) and blot.cells.has_any(piece.cells))
}

// Ink that's made of cells often touches a piece, and its blots have holes of their own.
type Ink = rectangles | cells | frames

fn Ink.drawn(self, edit rng: random.Rng) -> List<Polygon> {
  match self {
    :rectangles => List.filled_by(1 + rng.below(8), _ => {
      (x, y) = (rng.between(-2, side * pitch), rng.between(-2, side * pitch))
      size = if rng.chance(0.3) { 4 * pitch } else { pitch }
      Polygon.rectangle("ink", x, y, x + 1 + rng.below(size), y + 1 + rng.below(size))
    })
    :cells => {
      density = rng.float()
      squares_of("ink", all_cells().filter(_ => rng.chance(density)))
    }
    :frames => squares_of("ink", random_card(edit rng).keys())
  }
}

test "the findings are those of the filled pieces, and what the real ones leave uncovered" (
  seed: u32,
) {
  set_time_limit(120s)
  var rng = random.new(seed)
  (card, margin) = (random_card(edit rng), rng.below(5 * pitch))
  ink = each(Ink.all).drawn(edit rng)
  (pieces, blots) = (pieces_of(card), blots_of(ink))
  var expected = findings_of(checked(ink, card.keys(), 0, false))
  for depth in 0..side {
    filled = all_cells().filter(cell => pieces.count(piece => piece.inside.has(cell)) > depth)
    if filled.is_empty() { break }
    islands = filled.filter(cell => pieces.count(piece => piece.inside.has(cell)) > depth + 1)
    for finding in findings_of(checked(ink, filled, margin, false)) {
      if finding.reason != :uncovered
          and not lies_on(finding.edges[0], islands)
          and not reaches_into_hole(finding, blots, pieces) {
        expected.push(finding)
      }
    }
  }

  found = findings_of(checked(ink, card.keys(), margin, true))
  expect found.size == expected.size and expected.all(finding => found.has(finding))
}

// The gap along one axis, between a cell and a stretch.
fn gap(cell: Int, low: Int, high: Int) -> Int {
  max(0, max(pitch * cell - high, low - pitch * (cell + 1)))
}

test "a dot fails just when it's too near its own piece's rim, by its true distance" (seed: u32) {
  set_time_limit(120s)
  var rng = random.new(seed)
  card = random_card(edit rng)
  (column, row) = rng.choice(card.keys()) else panic("a card has some cells")
  (x, y) = (pitch * column + rng.between(1, pitch - 2), pitch * row + rng.between(1, pitch - 2))
  dot = Polygon.rectangle("dot", x, y, x + 1, y + 1)

  home =
    pieces_of(card).first_where(piece => piece.cells.has((column, row))) else panic("it's on one")
  squares = all_cells()
    .filter(cell => not home.inside.has(cell))
    .map(((i, j)) => gap(i, x, x + 1).pow(2) + gap(j, y, y + 1).pow(2))
  least = squares.min() else panic("the border is outside")

  expect checked([dot], card.keys(), least.isqrt(), true).is_empty()
  lengths = checked([dot], card.keys(), least.isqrt() + 1 + rng.below(4 * pitch), true)
    .map(spot => spot.line.length())
  expect lengths.min() is some(length) and (length * length - F64(least)).abs() < 1e-9
}

// Whether all of a cell is at least the margin from a piece's rim.
fn Piece.has_room_for(self, cell: Cell, margin: Int) -> Bool {
  (x, y) = (pitch * cell.0, pitch * cell.1)
  all_cells().all(((i, j)) => {
    @inside.has((i, j))
      or gap(i, x, x + pitch).pow(2) + gap(j, y, y + pitch).pow(2) >= margin.pow(2)
  })
}

test "ink that's covered, and is the margin away from its own piece's rim, passes" (seed: u32) {
  set_time_limit(120s)
  var rng = random.new(seed)
  (card, margin, density) = (random_card(edit rng), rng.between(1, 2 * pitch), rng.float())
  var ink = List<Cell>()
  for piece in pieces_of(card) {
    for cell in piece.cells {
      if rng.chance(density) and piece.has_room_for(cell, margin) { ink.push(cell) }
    }
  }

  expect checked(squares_of("ink", ink), card.keys(), margin, true).is_empty()
}
