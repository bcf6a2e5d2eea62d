// Works out the boundary of what some closed loops cover.
//
// A boundary is a list of edges with the region on their left. They meet only at their ends, and
// each is as long as it can be: it ends only where the boundary turns or touches itself. They're
// sorted by position. So a region has just one boundary, however it was drawn.

import ./nearby { Index }
import ./plane { Point }
import ./segment { Segment }
import ./sweep { Stop, Sweep, next_below }

// How many times the solid loops, and the cutting loops, go counterclockwise around a place.
data Winding { solid: Int = 0, cut: Int = 0 }

fn Winding.plus(self, other: Winding) -> Winding {
  Winding { solid: @solid + other.solid, cut: @cut + other.cut }
}

fn Winding.is_filled(self) -> Bool { @solid != 0 and @cut == 0 }

// A forward segment that nothing crosses. Stepping from its right to its left adds the change.
data Fragment { segment: Segment, change: Winding }

// Returns the boundary of the area that the loops go around, in either direction.
pub fn fill(loops: [Segment]) -> List<Segment> { subtract(loops, []) }

// Returns the boundary of the area that the solid loops go around and the cutting loops don't.
pub fn subtract(solids: [Segment], cutters: [Segment]) -> List<Segment> {
  (segments, changes) = without_overlaps(cut_into_fragments(solids, cutters, _ => 1))
  var tracer = Tracer { segments, changes }
  for stop in Sweep(segments) { tracer.pass(stop) }
  tracer.edges
}

// A boundary with a number for each edge, which says what part of the region is on its left.
pub data Numbered { edges: [Segment], numbers: List<Size> }

// Returns the numbers of each part of one region and part of another that have some area in common.
pub fn overlaps(a: Numbered, b: Numbered) -> Set<(Size, Size)> {
  // A part's edges go around it once more than its number, so a winding tells which part it's in.
  numbers = a.numbers + b.numbers
  (segments, changes) = without_overlaps(cut_into_fragments(a.edges, b.edges, i => numbers[i] + 1))

  var lefts = List<Winding>(), pairs = Set<(Size, Size)>()
  for i, below in next_below(segments) {
    left = (below.map(other => lefts[other]) else Winding {}).plus(changes[i])
    if left.solid > 0 and left.cut > 0 { _ = pairs.add((left.solid - 1, left.cut - 1)) }
    lefts.push(left)
  }

  pairs
}

// For each of a boundary's edges, returns the one that's next below its first point in sorted
// order.
pub fn edges_below(boundary: [Segment]) -> List<Size?> {
  next_below(boundary.map(edge => edge.forward()))
}

// Cuts the segments wherever they meet each other. Each counts for the turns that its position is
// given, where the cutters follow the solids.
fn cut_into_fragments(
  solids: [Segment],
  cutters: [Segment],
  turns: fn(Size) -> Int,
) -> List<Fragment> {
  segments = solids + cutters
  index = Index(segments)

  var fragments = List<Fragment>()
  for i, segment in segments {
    var stops: List<Point> = [segment.start, segment.end]
    for j in index.near(segment, 0) {
      if j != i { stops.append(segment.contacts(segments[j])) }
    }

    stops.sort_with((a, b) => a.is_before(b))
    stops.dedup()

    step = if segment.is_forward() { turns(i) } else { -turns(i) }
    change = if i < solids.size { Winding { solid: step } } else { Winding { cut: step } }
    line = segment.forward().line
    for k in 1..stops.size {
      fragments.push(Fragment {
        segment: Segment { start: stops[k - 1], end: stops[k], line },
        change,
      })
    }
  }

  fragments
}

// Sorts the fragments by their start and then from bottom to top, and adds up those that coincide.
// Returns their segments, and the change across each.
fn without_overlaps(take fragments: List<Fragment>) -> (List<Segment>, List<Winding>) {
  fragments.sort_with((a, b) => {
    order = a.segment.start.compare(b.segment.start)
    order < 0 or (order == 0 and a.segment.direction().cross(b.segment.direction()).sign() > 0)
  })

  var segments = List<Segment>(), changes = List<Winding>()
  for fragment in take fragments {
    Fragment { segment, change } = take fragment
    if segments.last() is some(last) and last.start == segment.start and last.end == segment.end {
      changes[changes.size - 1] = changes[changes.size - 1].plus(change)
    } else {
      segments.push(segment)
      changes.push(change)
    }
  }

  (segments, changes)
}

// Follows a sweep over the fragments, and makes edges of those that are filled on just one side.
type Tracer {
  segments: [Segment],
  changes: [Winding],
  traced: List<Traced> = [],
  edges: List<Segment> = [],
}

// A fragment that the sweep has reached. If it's on the boundary, it's part of the edge at that
// position.
data Traced { left: Winding, edge: Size? }

fn Tracer.pass(edit self, stop: Stop) {
  var winding = stop.below.map(at => @traced[at].left) else Winding {}
  var leaving = List<Segment>()
  for at in stop.from..stop.to {
    left = winding.plus(@changes[at])
    var edge: Size? = none
    if left.is_filled() != winding.is_filled() {
      edge = @edges.size + leaving.size
      leaving.push(if left.is_filled() { @segments[at] } else { @segments[at].reversed() })
    }

    @traced.push(Traced { left, edge })
    winding = left
  }

  arriving = stop.ending.filter_map(at => @traced[at].edge)
  if arriving is [edge] and leaving is [next] and try_extend(edit @edges[edge], next) {
    for edit started in @traced[stop.from..] { started.edge = started.edge.map(_ => edge) }
  } else {
    @edges.append(leaving)
  }
}

// Lengthens an edge by the next fragment of the boundary, if that carries straight on.
fn try_extend(edit edge: Segment, next: Segment) -> Bool {
  if edge.direction().cross(next.direction()).sign() != 0 { return false }
  if edge.is_forward() { edge.end = next.end } else { edge.start = next.start }
  true
}

// Returns the closed loop through some points, skipping any that repeats the one before it.
pub fn loop_through(points: [Point]) -> List<Segment> {
  var segments = List<Segment>()
  for i, point in points {
    next = points[(i + 1) % points.size]
    if next != point { segments.push(Segment(point, next)) }
  }

  segments
}
