// Draws for the scripts in this folder.

import math { tau }
import necks { Layer, Point, Polygon }

pub fn layers_of(take ink: List<Polygon>, take card: List<Polygon>) -> List<Layer> {
  [Layer { name: "ink", polygons: ink }, Layer { name: "card", polygons: card }]
}

// An octagon that's 240 across.
pub fn dot(x: Int, y: Int) -> Polygon {
  corners: List<(Int, Int)> = [
    (50, -120),
    (120, -50),
    (120, 50),
    (50, 120),
    (-50, 120),
    (-120, 50),
    (-120, -50),
    (-50, -120),
  ]

  Polygon("dot", corners.map(((dx, dy)) => (x + dx, y + dy)))
}

// This also makes the drawing five times as large.
pub fn turned(take layers: List<Layer>) -> List<Layer> {
  for edit layer in layers {
    for edit polygon in layer.polygons {
      polygon.outline = turned_loop(polygon.outline)
      polygon.holes = polygon.holes.map(hole => turned_loop(hole))
    }
  }

  layers
}

fn turned_loop(corners: [Point]) -> List<Point> {
  corners.map(p => Point(4 * p.x - 3 * p.y, 3 * p.x + 4 * p.y))
}

pub fn punched(polygon: Polygon, holes: [Polygon]) -> Polygon {
  Polygon { ..polygon, holes: holes.map(hole => hole.outline) }
}

pub fn whole(x: F64) -> Int { x.round().to_int() else panic("the drawings fit") }

// The whole point at a radius from the origin, and a share of a full turn.
pub fn polar(radius: F64, share: F64) -> (Int, Int) {
  (whole(radius * (tau * share).cos()), whole(radius * (tau * share).sin()))
}
