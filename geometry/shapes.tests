// Builds segments from whole coordinates, for the tests here and in checks/.

import ./boundary { checked }
import ./plane { Point }
import ./region
import ./segment { Segment }

pub fn edge(x0: Int, y0: Int, x1: Int, y1: Int) -> Segment { Segment(Point(x0, y0), Point(x1, y1)) }

// The loop just as it's drawn.
pub fn ring(corners: [(Int, Int)]) -> List<Segment> {
  region.loop_through(corners.map(((x, y)) => Point(x, y)))
}

// The boundary of what some loops go around.
pub fn boundary_of(rings: [List<(Int, Int)>]) -> List<Segment> {
  checked(region.fill(rings.flat_map(corners => ring(corners))))
}
