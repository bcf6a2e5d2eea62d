// Tells which spots are tips, and how deep they are. In the empty space, a tip is a notch.
//
// A point on one of a finding's edges is thin if it's under the limit from the other. A spot's
// stretch is the part of its loop that holds all of its thin points, and its depth is the greatest
// distance from a corner of the stretch to any point of it.

import ../geometry/hull { Hull, Trail }
import ../geometry/measure { Measure }
import ../geometry/number { Number }
import ../geometry/plane { Point }
import ../geometry/reach { Exit, exit_of }
import ../geometry/segment { Segment }
import ./corners { Corners, is_closed }
import ./findings { Distance, Finding }

// A boundary's loops, with the place that each edge has in them.
pub type Loops { pub readonly edges: [Segment], loops: List<Loop>, places: List<Place?> }
  claim every one in @loops { is_closed(one.members, @edges) }
  claim every edge, place in @places {
    if place is some(Place { loop_index, position }) {
      @loops.get(loop_index) is some(one) and one.members.get(position) == edge
    }
  }

data Place { loop_index: Size, position: Size }

// Each corner has the position of the edge that leaves it. The poles are the diameter's ends.
data Loop { members: List<Size>, corners: Trail, diameter: Measure, poles: [Size; 2] }

// The positions in its loop of a stretch's first and last edges.
data Extent { loop_index: Size, first: Size, last: Size }

// The outermost corners of a stretch, and the places between corners where a thin part of its first
// or last edge stops. Its own ends are among them.
data Stretch { corners: List<Point>, exits: List<Exit> = [] }

pub fn Loops.new(edges: [Segment]) -> Loops {
  claim result.edges == edges

  var loops = List<Loop>(), places = List<Place?>.filled(edges.size, none)
  for members in Corners(edges).loops(edges) {
    loop_index = loops.size
    for position, edge in members { places[edge] = Place { loop_index, position } }
    loops.push(Loop(members, edges))
  }

  Loops { edges, loops, places }
}

fn Loops.place_of(self, edge: Size) -> Place { @places[edge] else panic("every edge is on a loop") }

fn Loop.new(take members: List<Size>, edges: [Segment]) -> Loop {
  claim result.members == old members

  corners = Trail(members.map(edge => edges[edge].start))
  diameter = Hull(corners.outermost(0, corners.points.size)).diameter()
  from = corners.points.find(diameter.from) else panic("a diameter starts at a corner")
  to = corners.points.find(diameter.to) else panic("a diameter ends at a corner")
  Loop { members, corners, diameter, poles: [from, to] }
}

// Returns the least allowance that forgives a spot, or none if the given one doesn't.
pub fn Loops.need_of(self, spot: [Finding], limit: Distance, allowance: Distance) -> Distance? {
  require spot.size > 0
  claim if result is some(need) {
    need <= allowance
      and (every finding in spot { finding.reason is :too_close })
      and any members: [Size] { is_loop_through(members, spot, @edges) }
  }

  // One chord rules out most long stretches, which would be slow to measure if they're curved.
  extent = try @extent_of(spot)
  if @chord_of(extent).is_over(allowance) { return none }
  depth = try @depth_as_tip(spot, extent, limit)
  if depth <= allowance { depth } else { none }
}

// The allowance decides whether a spot is forgiven, and never what it needs.
pub proof fn more_allowance_forgives_too(
  loops: Loops,
  spot: [Finding],
  limit: Distance,
  less: Distance,
  more: Distance,
) {
  require spot.size > 0 and less <= more
  claim if loops.need_of(spot, limit, less) returns before
      and loops.need_of(spot, limit, more) returns after {
    before is none or after == before
  }

  prove every chord: Measure { not chord.is_over(more) or chord.is_over(less) }
}

// Whether the edges at these positions make a closed loop, and include all of a spot's.
pub spec fn is_loop_through(members: [Size], spot: [Finding], edges: [Segment]) -> Bool {
  is_closed(members, edges)
    and every finding in spot { members.has(finding.first) and members.has(finding.second) }
}

// Returns the first and last of a spot's edges, going around from the far pole. A stretch that runs
// through that pole is too deep for a tip, so a tip's stretch can only lie between those two. It's
// none if the spot is on more than one loop, or has a sharp corner or a touch.
fn Loops.extent_of(self, spot: [Finding]) -> Extent? {
  require spot.size > 0
  claim if result is not none {
    (every finding in spot { finding.reason is :too_close })
      and any members: [Size] { is_loop_through(members, spot, @edges) }
  }

  loop_index = @place_of(spot[0].first).loop_index
  if not spot.all(finding => finding.reason is :too_close and @is_on(finding, loop_index)) {
    return none
  }

  home = @loops[loop_index]
  pole = home.pole_far_from(spot[0].line)
  var positions = spot.flat_map(finding => [
    @place_of(finding.first).position,
    @place_of(finding.second).position,
  ])
  positions.sort_by_int(position => (position - pole).floor_mod(home.size()))
  Extent { loop_index, first: positions[0], last: positions[positions.size - 1] }
}

fn Loops.is_on(self, finding: Finding, loop_index: Size) -> Bool {
  @place_of(finding.first).loop_index == loop_index
    and @place_of(finding.second).loop_index == loop_index
}

// Returns the line from a stretch's first corner to its middle one.
fn Loops.chord_of(self, extent: Extent) -> Measure {
  home = @loops[extent.loop_index]
  count = (extent.last - extent.first).floor_mod(home.size())
  Measure(home.corner(extent.first + 1), home.corner(extent.first + 1 + count / 2))
}

// Returns a spot's depth, rounded up. That's none if it's over half of its loop's diameter, or over
// any allowance.
fn Loops.depth_as_tip(self, spot: [Finding], extent: Extent, limit: Distance) -> Distance? {
  // Four times the square of the depth has to be at most the square of the diameter. With the
  // diameter's denominator moved to the other side, rounding up doesn't change the answer.
  diameter = @loops[extent.loop_index].diameter
  scale = diameter.denominator.times(Number(4))
  square = @stretch_of(spot, extent, limit).squared_depth_times(scale)
  if square.compare(diameter.numerator) > 0 { return none }
  :small(depth) = square.ceil_div(scale).ceil_sqrt() else return none
  depth
}

fn Loops.stretch_of(self, spot: [Finding], extent: Extent, limit: Distance) -> Stretch {
  home = @loops[extent.loop_index]
  (first, last) = (home.members[extent.first], home.members[extent.last])
  var stretch = Stretch { corners: home.corners_between(extent.first, extent.last) }
  for finding in spot {
    for (own, other) in [(finding.first, finding.second), (finding.second, finding.first)] {
      if own == first {
        stretch.run_along(@edges[own].reversed(), @edges[other], limit)
      }

      if own == last { stretch.run_along(@edges[own], @edges[other], limit) }
    }
  }

  stretch
}

fn Loop.size(self) -> Size { @members.size }

// Returns the corner at a position, which may count more than once around.
fn Loop.corner(self, position: Size) -> read Point { @corners.points[position % @size()] }

// Returns a pole that's more than half the diameter from an end of the line. There is one, since
// only the diameter's middle is that near to both.
fn Loop.pole_far_from(self, line: Measure) -> Size {
  (a, b) = (@poles[0], @poles[1])
  (from_a, from_b) = (longest_from(@corner(a), line), longest_from(@corner(b), line))
  if from_a.is_shorter_than(from_b) { b } else { a }
}

fn longest_from(point: Point, line: Measure) -> Measure {
  (a, b) = (Measure(point, line.from), Measure(point, line.to))
  if a.is_shorter_than(b) { b } else { a }
}

// Returns the outermost corners that the loop passes on its way from one edge to another.
fn Loop.corners_between(self, first: Size, last: Size) -> List<Point> {
  if first < last {
    @corners.outermost(first + 1, last + 1)
  } else {
    @corners.outermost(first + 1, @size()) + @corners.outermost(0, last + 1)
  }
}

// Takes in as much of an edge as is thin, by being under the limit from the other.
fn Stretch.run_along(edit self, edge: Segment, other: Segment, limit: Distance) {
  if exit_of(edge, other, limit) is some(exit) {
    @exits.push(exit)
  } else {
    @corners.push(edge.end)
  }
}

// The answer is rounded up.
fn Stretch.squared_depth_times(take self, scale: Number) -> Number {
  outline = Hull(take @corners)
  across = outline.diameter()
  var greatest = across.numerator.times(scale).ceil_div(across.denominator)
  for corner in outline.corners() {
    for exit in @exits {
      square = exit.squared_distance_from(corner).times(scale).ceiling()
      if square.compare(greatest) > 0 { greatest = square }
    }
  }

  greatest
}
