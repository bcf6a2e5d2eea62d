// Times a margin for the scripts in this folder. They're scripts because time is simulated in a
// test.

import necks { Layer, Point, Polygon, Spot, min_margin }

pub fn layers_of(take ink: List<Polygon>, take card: List<Polygon>) -> List<Layer> {
  [Layer { name: "ink", polygons: ink }, Layer { name: "card", polygons: card }]
}

// An octagon that's 240 across.
pub fn dot(x: Int, y: Int) -> Polygon {
  corners: List<(Int, Int)> = [
    (50, -120),
    (120, -50),
    (120, 50),
    (50, 120),
    (-50, 120),
    (-120, 50),
    (-120, -50),
    (-50, -120),
  ]

  Polygon("dot", corners.map(((dx, dy)) => (x + dx, y + dy)))
}

// This also makes the drawing five times as large.
pub fn turned(take layers: List<Layer>) -> List<Layer> {
  for edit layer in layers {
    for edit polygon in layer.polygons {
      polygon.outline = turned_loop(polygon.outline)
      polygon.holes = polygon.holes.map(hole => turned_loop(hole))
    }
  }

  layers
}

fn turned_loop(corners: [Point]) -> List<Point> {
  corners.map(p => Point(4 * p.x - 3 * p.y, 3 * p.x + 4 * p.y))
}

// Returns the spots, and the best of a few times, since the machine may be busy. It doesn't try
// again after a time that's good enough.
pub fn timed(
  layers: [Layer],
  margin: necks.Distance,
  good_enough: Duration = 0s,
) -> (List<Spot>, Duration) {
  var spots = List<Spot>(), best: Duration = forever
  for _ in 0..3 {
    start = Clock.monotonic()
    spots = necks.check(layers, [min_margin("ink", "card", margin)])
    best = min(best, Clock.monotonic() - start)
    if best <= good_enough { break }
  }

  (spots, best)
}
