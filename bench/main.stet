// Times some large drawings. The argument is roughly how many edges each should have.

import math { tau }
import necks { Layer, Point, Polygon, min_margin, min_spacing, min_width }
import random

// Squares in rows, where every seventh one crowds its neighbor.
fn pads(edges: Int) -> List<Polygon> {
  side = (edges / 4).isqrt()
  List.filled_by(side * side, i => {
    (x, y) = (40 * (i % side), 40 * (i / side))
    Polygon.rectangle("pad {i}", x, y, x + if i % 7 == 0 { 33 } else { 30 }, y + 30)
  })
}

// One polygon, with long teeth that are all too thin and too close.
fn comb(edges: Int) -> List<Polygon> {
  var corners: List<(Int, Int)> = [(0, 0)]
  for y in 0..edges * 3 by 12 {
    corners.extend([(9000, y), (9000, y + 6), (50, y + 6), (50, y + 12)])
  }

  corners.push((0, corners[corners.size - 1].1))
  [Polygon("comb", corners)]
}

fn circle(x: Int, y: Int, radius: F64, corners: Int) -> List<Point> {
  List.filled_by(corners, i => {
    turn = tau * F64(i) / F64(corners)
    (dx, dy) = (radius * turn.cos(), radius * turn.sin())
    Point(x + dx.round().to_int_clamped(-999, 999), y + dy.round().to_int_clamped(-999, 999))
  })
}

// Rings that are too thin and too close. The more corners they have, the more pairs of edges fail.
fn rings(edges: Int, corners: Int) -> List<Polygon> {
  side = (edges / corners / 2).isqrt()
  List.filled_by(side * side, i => {
    (x, y) = (408 * (i % side), 408 * (i / side))
    Polygon {
      label: "ring {i}",
      outline: circle(x, y, 200.0, corners),
      holes: [circle(x, y, 193.0, corners)],
    }
  })
}

// Triangles that overlap at all angles, so that many vertices are fractions.
fn shards(edges: Int) -> List<Polygon> {
  var rng = random.new(1)
  size = 60 * (edges / 3).isqrt()
  List.filled_by(edges / 3, i => {
    (x, y) = (rng.below(size), rng.below(size))
    Polygon("shard {i}", [
      (x, y),
      (x + 40 + rng.below(40), y + rng.below(30)),
      (x + rng.below(30), y + 40 + rng.below(40)),
    ])
  })
}

// Long diagonal stripes, whose bounding boxes all overlap.
fn hatch(edges: Int) -> List<Polygon> {
  length = 7 * edges
  List.filled_by(edges / 4, i => {
    x = 28 * i
    Polygon("stripe {i}", [(x, 0), (x + 15, 0), (x + 15 + length, length), (x + length, length)])
  })
}

fn time(name: Str, take polygons: List<Polygon>) {
  sheet = Polygon.rectangle("sheet", -205, -205, 1 << 30, 1 << 30)
  layers: List<Layer> = [
    Layer { name: "ink", polygons },
    Layer { name: "sheet", polygons: [sheet] },
  ]
  start = Clock.monotonic()
  spots = necks.check(layers, [
    min_width("ink", 10),
    min_spacing("ink", 10),
    min_margin("ink", "sheet", 10),
  ]) catch problem {
    panic("the drawings are valid, but {problem}")
  }

  findings = spots.sum(spot => spot.findings.size)
  Console.print("{name}: {spots.size} spots and {findings} findings in {Clock.monotonic() - start}")
}

fn main() {
  edges = Env.args().first().map(arg => arg.to_int() else panic("give a number")) else 100_000
  time("pads", pads(edges))
  time("comb", comb(edges))
  time("rings", rings(edges, 250))
  time("fine rings", rings(edges, 1000))
  time("shards", shards(edges))
  time("hatch", hatch(edges))
}
