// Tells which spots are tips, and how deep they are. In the empty space, a tip is a notch.
//
// A point on one of a finding's edges is thin if it's under the limit from the other. A spot's
// stretch is the part of its loop that holds all of its thin points, and its depth is the greatest
// distance from a corner of the stretch to any point of it.

import ../geometry/hull { Hull, Trail }
import ../geometry/measure { Measure }
import ../geometry/number { Number }
import ../geometry/plane { Point }
import ../geometry/reach { Exit, exit_of }
import ../geometry/segment { Segment }
import ./corners { Corners }
import ./findings { Distance, Finding }

// A boundary's loops, with the place that each edge has in them.
pub type Loops { edges: [Segment], loops: List<Loop>, places: List<Place> }

data Place { loop_index: Size, position: Size }

// Each corner has the position of the edge that leaves it. The poles are the diameter's ends.
data Loop { corners: Trail, diameter: Measure, poles: [Size; 2] }

// The outermost corners of a stretch, and the places between corners where a thin part of its first
// or last edge stops. Its own ends are among them.
data Stretch { corners: List<Point>, exits: List<Exit> = [] }

pub fn Loops.new(edges: [Segment]) -> Loops {
  var loops = List<Loop>(), places = List.filled(edges.size, Place { loop_index: 0, position: 0 })
  for loop_index, members in Corners(edges).loops() {
    for position, edge in members { places[edge] = Place { loop_index, position } }
    loops.push(Loop(members.map(edge => edges[edge].start)))
  }

  Loops { edges, loops, places }
}

fn Loop.new(take points: List<Point>) -> Loop {
  corners = Trail(points)
  diameter = Hull(corners.outermost(0, corners.points.size)).diameter()
  from = corners.points.find(diameter.from) else panic("a diameter starts at a corner")
  to = corners.points.find(diameter.to) else panic("a diameter ends at a corner")
  Loop { corners, diameter, poles: [from, to] }
}

// Returns a tip's depth, rounded up, which is the least allowance that forgives it. It's none if
// the spot isn't a tip, or is deeper than any allowance could be.
pub fn Loops.least_allowance(self, spot: [Finding], limit: Distance) -> Distance? {
  require spot.size > 0

  home = @places[spot[0].first].loop_index
  if not spot.all(finding => finding.reason is :too_close and @is_on(finding, home)) { return none }

  // Four times the square of the depth has to be at most the square of the diameter. With the
  // diameter's denominator moved to the other side, rounding up doesn't change the answer.
  diameter = @loops[home].diameter
  scale = diameter.denominator.times(Number(4))
  square = @stretch_of(spot, @loops[home], limit).squared_depth_times(scale)
  if square.compare(diameter.numerator) > 0 { return none }
  :small(depth) = square.ceil_div(scale).ceil_sqrt() else return none
  depth
}

fn Loops.is_on(self, finding: Finding, loop_index: Size) -> Bool {
  @places[finding.first].loop_index == loop_index
    and @places[finding.second].loop_index == loop_index
}

// Returns the shortest stretch that holds a spot's thin points and doesn't run through the far
// pole. Any that does is too deep for a tip, so if the spot is one, this stretch has its depth.
fn Loops.stretch_of(self, spot: [Finding], home: Loop, limit: Distance) -> Stretch {
  (size, pole) = (home.corners.points.size, home.pole_far_from(spot[0].line))
  var pairs = spot.flat_map(one => [(one.first, one.second), (one.second, one.first)])
  pairs.sort_by_int(((own, _)) => (@places[own].position - pole).floor_mod(size))
  (first, last) = (pairs[0].0, pairs[pairs.size - 1].0)

  var stretch = Stretch {
    corners: home.corners_between(@places[first].position, @places[last].position),
  }

  for (own, other) in pairs {
    if own == first {
      stretch.run_along(@edges[own].reversed(), @edges[other], limit)
    }

    if own == last { stretch.run_along(@edges[own], @edges[other], limit) }
  }

  stretch
}

// Returns a pole that's more than half the diameter from an end of the line. There is one, since
// only the diameter's middle is that near to both.
fn Loop.pole_far_from(self, line: Measure) -> Size {
  (a, b) = (@poles[0], @poles[1])
  if longest_from(@corners.points[a], line)
      .is_shorter_than(longest_from(@corners.points[b], line)) {
    b
  } else {
    a
  }
}

fn longest_from(point: Point, line: Measure) -> Measure {
  (a, b) = (Measure(point, line.from), Measure(point, line.to))
  if a.is_shorter_than(b) { b } else { a }
}

// Returns the outermost corners that the loop passes on its way from one edge to another.
fn Loop.corners_between(self, first: Size, last: Size) -> List<Point> {
  if first < last {
    @corners.outermost(first + 1, last + 1)
  } else {
    @corners.outermost(first + 1, @corners.points.size) + @corners.outermost(0, last + 1)
  }
}

// Takes in as much of an edge as is thin, by being under the limit from the other.
fn Stretch.run_along(edit self, edge: Segment, other: Segment, limit: Distance) {
  if exit_of(edge, other, limit) is some(exit) {
    @exits.push(exit)
  } else {
    @corners.push(edge.end)
  }
}

// The answer is rounded up.
fn Stretch.squared_depth_times(take self, scale: Number) -> Number {
  outline = Hull(take @corners)
  across = outline.diameter()
  var greatest = across.numerator.times(scale).ceil_div(across.denominator)
  for corner in outline.corners() {
    for exit in @exits {
      square = exit.squared_distance_from(corner).times(scale).ceiling()
      if square.compare(greatest) > 0 { greatest = square }
    }
  }

  greatest
}
