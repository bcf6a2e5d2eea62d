// Convex hulls. Of any set of points, only its hull's corners can be the farthest from somewhere.

import ./measure { Measure }
import ./plane { Point }

const max_run_size = 64

// Both chains run counterclockwise: the lower one from the first point in sorted order to the last,
// and the upper one back again.
pub type Hull { lower: List<Point>, upper: List<Point> }

// The points have to be in lowest terms.
pub fn Hull.new(take points: List<Point>) -> Hull {
  require points.size > 0

  points.sort_with((a, b) => a.is_before(b))
  points.dedup()
  lower = chain_around(points)
  points.reverse()
  Hull { lower, upper: chain_around(points) }
}

// Goes from the first of some sorted points to the last, and has none of them on its right.
fn chain_around(points: [Point]) -> List<Point> {
  var chain = List<Point>()
  for point in points {
    while chain is [.., a, b] and a.direction_to(b).cross(a.direction_to(point)).sign() <= 0 {
      _ = chain.pop()
    }

    chain.push(point)
  }

  chain
}

pub fn Hull.corners(self) -> List<Point> { @lower + @upper[1..max(@upper.size - 1, 1)] }

// Returns the longest line between two of the points. Two parallel lines roll around the hull, one
// on each chain, and that line's ends are among the pairs of corners that they touch.
pub fn Hull.diameter(self) -> Measure {
  var lower = @lower[..], upper = @upper[..]
  var longest = Measure(lower[0], upper[0])
  while lower.size > 1 or upper.size > 1 {
    if turns_first(lower, upper) { lower = lower[1..] } else { upper = upper[1..] }
    line = Measure(lower[0], upper[0])
    if longest.is_shorter_than(line) { longest = line }
  }

  longest
}

// Whether the line that rolls on one chain comes to its next corner before that on the other does.
fn turns_first(chain: [Point], other: [Point]) -> Bool {
  [a, b, ..] = chain else return false
  [c, d, ..] = other else return true
  a.direction_to(b).cross(d.direction_to(c)).sign() > 0
}

// A list of points that keeps the hulls of its halves, of their halves and so on. The hull of any
// part of it can then be made from a few of those.
pub type Trail { pub readonly points: List<Point>, whole: Run }

// Those of a trail's points whose positions are in from..to. A short run has no halves.
data Run { from: Size, to: Size, corners: List<Point>, halves: List<Run> }

pub fn Trail.new(take points: List<Point>) -> Trail {
  require points.size > 0

  whole = Run(points, 0, points.size)
  Trail { points, whole }
}

fn Run.new(points: [Point], from: Size, to: Size) -> Run {
  decreases to - from

  if to - from <= max_run_size {
    return Run { from, to, corners: Hull(copy points[from..to]).corners(), halves: [] }
  }

  middle = (from + to) / 2
  halves: List<Run> = [Run(points, from, middle), Run(points, middle, to)]
  Run { from, to, corners: Hull(halves.flat_map(half => half.corners)).corners(), halves }
}

// Returns some of the points in from..to, which have the same hull as all of those.
pub fn Trail.outermost(self, from: Size, to: Size) -> List<Point> {
  @whole.outermost(@points, from, to)
}

fn Run.outermost(self, points: [Point], from: Size, to: Size) -> List<Point> {
  if to <= @from or @to <= from { return [] }
  if from <= @from and @to <= to { return @corners }
  if @halves.is_empty() { return copy points[max(from, @from)..min(to, @to)] }
  @halves.flat_map(half => half.outermost(points, from, to))
}
