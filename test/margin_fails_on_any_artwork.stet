// A margin that fails deep into a crowd mustn't cost more for each pair of edges as the crowd
// around them grows, whatever the artwork is and whichever way the card's edges run.

import math { tau }
import necks { Point, Polygon }
import random
import ./shapes { layers_of, polar }
import ./timing { Bound, compare_margins }

// Each shape is in a square cell of this size.
const cell = 400
const edges_per_drawing = 20_000

// Looking at the whole crowd for each pair takes many times as long as this allows.
const bound = Bound { max_slowdown: 10, runs: 3 }

// Specks leave most lines clear, and pads leave streets. Only shards overlap.
type Artwork = lettering | pads | specks | shards

// A regular polygon around the origin. Its first side is turned by a share of a full turn.
table Card | sides: Int | turn: F64 {
  upright  | 4          | 0.0
  askew    | 4          | 0.003
  diamond  | 4          | 0.125
  hexagon  | 6          | 0.061
}

fn Card.polygon(self, reach: Int) -> Polygon {
  step = 1.0 / F64(@sides)
  radius = F64(reach) / (tau * step / 2.0).cos()
  Polygon("card", List.filled_by(@sides, i => polar(radius, @turn + step * (F64(i) + 0.5))))
}

// Whether a point is more than a cell inside it.
fn Card.has_room_at(self, x: Int, y: Int, reach: Int) -> Bool {
  List
    .filled_by(@sides, i => tau * (@turn + F64(i) / F64(@sides)))
    .all(angle => F64(x) * angle.cos() + F64(y) * angle.sin() < F64(reach - cell))
}

fn arc(radius: F64, sides: Int) -> List<(Int, Int)> {
  List.filled_by(sides + 1, i => polar(radius, F64(i + 2) / 20.0))
}

fn letter(edit rng: random.Rng) -> Polygon {
  match rng.below(5) {
    0 => Polygon("o", arc(150.0, 19)).with_hole(arc(110.0, 19))
    1 => Polygon("c", arc(150.0, 16) + arc(110.0, 16).reversed())
    2 => Polygon("v", [
      (-150, 150),
      (-20, -150),
      (20, -150),
      (150, 150),
      (105, 150),
      (0, -95),
      (-105, 150),
    ])
    3 => Polygon("L", [
      (-120, 170),
      (-120, -150),
      (130, -150),
      (130, -110),
      (-80, -110),
      (-80, 170),
    ])
    else => Polygon.rectangle("l", -20, -150, 20, 170)
  }
}

// Returns a shape around the origin.
fn Artwork.shape(self, edit rng: random.Rng) -> Polygon {
  match self {
    :lettering => letter(edit rng)
    :pads => Polygon.rectangle("pad", -150, -150, 150, 150)
    :specks => {
      (x, y) = (rng.between(-150, 100), rng.between(-150, 100))
      Polygon("speck", [(x, y), (x + 50, y + 10), (x + 40, y + 50), (x - 10, y + 40)])
    }
    :shards => {
      turn = rng.float()
      Polygon(
        "shard",
        List.filled_by(3, i => polar(F64(rng.between(150, 270)), turn + F64(i) / 3.0)),
      )
    }
  }
}

fn moved(polygon: Polygon, x: Int, y: Int) -> Polygon {
  Polygon {
    ..polygon,
    outline: polygon.outline.map(p => Point(p.x + x, p.y + y)),
    holes: polygon.holes.map(hole => hole.map(p => Point(p.x + x, p.y + y))),
  }
}

fn is_fast_enough(artwork: Artwork, card: Card) -> Bool {
  var rng = random.new(1), ink = List<Polygon>()
  rows = (edges_per_drawing / if artwork == :lettering { 18 } else { 4 }).isqrt()
  reach = rows * cell / 2
  for x in -2 * reach..2 * reach by cell {
    for y in -2 * reach..2 * reach by cell {
      if card.has_room_at(x, y, reach) { ink.push(moved(artwork.shape(edit rng), x, y)) }
    }
  }

  layers = layers_of(ink, [card.polygon(reach)])
  spots = compare_margins("{artwork}, {card}", bound, layers, 1, reach / 2)
  spots.keeps_up and spots.easy.is_empty() and not spots.hard.is_empty()
}

fn main() -> u8 {
  var failures = 0
  for artwork in Artwork.all {
    for card in Card.all {
      if not is_fast_enough(artwork, card) { failures += 1 }
    }
  }

  if failures == 0 { 0 } else { 1 }
}
