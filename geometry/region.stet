// Works out the boundary of what some closed loops cover.
//
// A boundary is a list of edges with the region on their left. They meet only at their ends, and
// each is as long as it can be: it ends only where the boundary turns or touches itself. They're
// sorted by position. So a region has just one boundary, however it was drawn.

import ./nearby { Index }
import ./plane { Point }
import ./segment { Segment }

const max_block_size = 256

// How many times the solid loops, and the cutting loops, go counterclockwise around a place.
data Winding { solid: Int = 0, cut: Int = 0 }

fn Winding.plus(self, other: Winding) -> Winding {
  Winding { solid: @solid + other.solid, cut: @cut + other.cut }
}

fn Winding.is_filled(self) -> Bool { @solid != 0 and @cut == 0 }

// A forward segment that nothing crosses. Stepping from its right to its left adds the change.
data Fragment { segment: Segment, change: Winding }

// A fragment that the sweep has begun and not finished. If it's on the boundary, it's part of the
// edge at that position.
data OpenFragment { fragment: Size, left: Winding, edge: Size? }

// Returns the boundary of the area that the loops go around, in either direction.
pub fn fill(loops: [Segment]) -> List<Segment> { subtract(loops, []) }

// Returns the boundary of the area that the solid loops go around and the cutting loops don't.
pub fn subtract(solids: [Segment], cutters: [Segment]) -> List<Segment> {
  fragments = without_overlaps(cut_into_fragments(solids, cutters, _ => 1))

  // A vertical line sweeps from left to right. It leans a little, so that it meets the points in
  // their sorted order, and the left of a forward fragment is always above it.
  var sweep = Sweep {}
  for vertex in vertices_of(fragments) { _ = sweep.pass(vertex, fragments) }
  sweep.edges
}

// A boundary with a number for each edge, which says what part of the region is on its left.
pub data Numbered { edges: [Segment], numbers: List<Size> }

// Returns the numbers of each part of one region and part of another that have some area in common.
pub fn overlaps(a: Numbered, b: Numbered) -> Set<(Size, Size)> {
  // A part's edges go around it once more than its number, so a winding tells which part it's in.
  numbers = a.numbers + b.numbers
  fragments = without_overlaps(cut_into_fragments(a.edges, b.edges, i => numbers[i] + 1))

  var lefts = List<Winding>(), pairs = Set<(Size, Size)>()
  for i, below in fragments_below(fragments) {
    left = (below.map(other => lefts[other]) else Winding {}).plus(fragments[i].change)
    if left.solid > 0 and left.cut > 0 { _ = pairs.add((left.solid - 1, left.cut - 1)) }
    lefts.push(left)
  }

  pairs
}

// For each of a boundary's edges, returns the one that's next below its first point in sorted
// order.
pub fn edges_below(boundary: [Segment]) -> List<Size?> {
  fragments_below(boundary.map(edge => Fragment { segment: edge.forward(), change: Winding {} }))
}

fn fragments_below(fragments: [Fragment]) -> List<Size?> {
  var sweep = Sweep {}, found = List<Size?>()
  for vertex in vertices_of(fragments) {
    var below = sweep.pass(vertex, fragments)
    for fragment in found.size..sweep.next_fragment {
      found.push(below)
      below = fragment
    }
  }

  found
}

// Cuts the segments wherever they meet each other. Each counts for the turns that its position is
// given, where the cutters follow the solids.
fn cut_into_fragments(
  solids: [Segment],
  cutters: [Segment],
  turns: fn(Size) -> Int,
) -> List<Fragment> {
  segments = solids + cutters
  index = Index(segments)

  var fragments = List<Fragment>()
  for i, segment in segments {
    var stops: List<Point> = [segment.start, segment.end]
    for j in index.near(segment, 0) {
      if j != i { stops.append(segment.contacts(segments[j])) }
    }

    stops.sort_with((a, b) => a.is_before(b))
    stops.dedup()

    step = if segment.is_forward() { turns(i) } else { -turns(i) }
    change = if i < solids.size { Winding { solid: step } } else { Winding { cut: step } }
    line = segment.forward().line
    for k in 1..stops.size {
      fragments.push(Fragment {
        segment: Segment { start: stops[k - 1], end: stops[k], line },
        change,
      })
    }
  }

  fragments
}

// Sorts the fragments by their start and then from bottom to top, and adds up those that coincide.
fn without_overlaps(take fragments: List<Fragment>) -> List<Fragment> {
  fragments.sort_with((a, b) => {
    order = a.segment.start.compare(b.segment.start)
    order < 0 or (order == 0 and a.segment.direction().cross(b.segment.direction()).sign() > 0)
  })

  var merged = List<Fragment>()
  for fragment in take fragments {
    if edit merged.last() is some(last)
        and last.segment.start == fragment.segment.start
        and last.segment.end == fragment.segment.end {
      last.change = last.change.plus(fragment.change)
    } else {
      merged.push(fragment)
    }
  }

  merged
}

fn vertices_of(fragments: [Fragment]) -> List<Point> {
  var vertices = List<Point>()
  for fragment in fragments {
    vertices.push(fragment.segment.start)
    vertices.push(fragment.segment.end)
  }

  vertices.sort_with((a, b) => a.is_before(b))
  vertices.dedup()
  vertices
}

type Sweep {
  next_fragment: Size = 0,
  // The open fragments, from bottom to top. They're kept in blocks, so that a change doesn't have
  // to shift them all. Only the first block may be empty.
  blocks: List<List<OpenFragment>> = [[]],
  edges: List<Segment> = [],
}

// Replaces the open fragments that end at a vertex with those that start there, and returns the
// fragment that's next below it.
fn Sweep.pass(edit self, vertex: Point, fragments: [Fragment]) -> Size? {
  block = @gather_block(vertex, fragments)
  edit open = @blocks[block]
  first = open.partition_point(other => other.is_below(vertex, fragments))
  var end = first, arriving = List<Size>()
  while end < open.size and fragments[open[end].fragment].segment.end == vertex {
    if open[end].edge is some(edge) { arriving.push(edge) }
    end += 1
  }

  below: OpenFragment? = if first == 0 { none } else { open[first - 1] }
  var winding = below?.left else Winding {}
  var starting = List<OpenFragment>(), leaving = List<Segment>()
  while fragments.get(@next_fragment) is some(fragment) and fragment.segment.start == vertex {
    left = winding.plus(fragment.change)
    var edge: Size? = none
    if left.is_filled() != winding.is_filled() {
      edge = @edges.size + leaving.size
      leaving.push(if left.is_filled() { fragment.segment } else { fragment.segment.reversed() })
    }

    starting.push(OpenFragment { fragment: @next_fragment, left, edge })
    winding = left
    @next_fragment += 1
  }

  if arriving is [edge] and leaving is [next] and try_extend(edit @edges[edge], next) {
    for edit started in starting { started.edge = started.edge.map(_ => edge) }
  } else {
    @edges.append(leaving)
  }

  open.replace_range(first, end, starting)
  if open.size > max_block_size {
    upper = open.split_off(open.size / 2)
    @blocks.insert(block + 1, upper)
  }

  below?.fragment
}

// Returns the block that has the fragment just below a vertex, after moving into it all the
// fragments that end there.
fn Sweep.gather_block(edit self, vertex: Point, fragments: [Fragment]) -> Size {
  block = @blocks[1..].partition_point(open => open[0].is_below(vertex, fragments))
  while block + 1 < @blocks.size
      and fragments[@blocks[block + 1][0].fragment].segment.end == vertex {
    next = @blocks.remove(block + 1)
    @blocks[block].append(next)
  }

  block
}

fn OpenFragment.is_below(self, vertex: Point, fragments: [Fragment]) -> Bool {
  fragments[@fragment].segment.line.side_of(vertex) > 0
}

// Lengthens an edge by the next fragment of the boundary, if that carries straight on.
fn try_extend(edit edge: Segment, next: Segment) -> Bool {
  if edge.direction().cross(next.direction()).sign() != 0 { return false }
  if edge.is_forward() { edge.end = next.end } else { edge.start = next.start }
  true
}

// Returns the closed loop through some points, skipping any that repeats the one before it.
pub fn loop_through(points: [Point]) -> List<Segment> {
  var segments = List<Segment>()
  for i, point in points {
    next = points[(i + 1) % points.size]
    if next != point { segments.push(Segment(point, next)) }
  }

  segments
}
