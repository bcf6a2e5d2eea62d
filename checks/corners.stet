// Says which of a boundary's edges form corners. Usually two edges meet at a vertex, but more do
// where the boundary touches itself, and then only neighbors around the vertex form a corner.

import ../geometry/angle
import ../geometry/plane { Point, Vector }
import ../geometry/segment { Segment }
import ./square { Side }

// For each edge, these give the next edge counterclockwise around its start, and around its end.
// The region lies in the first of those corners, and not in the second. The following edge is the
// next one clockwise around its end, so the region lies in that corner too.
pub type Corners { around_start: List<Size>, around_end: List<Size>, following: List<Size> }

// An edge as it's seen from one of its ends.
data Spoke { hub: Point, direction: Vector, edge: Size, is_start: Bool }

pub fn Corners.new(edges: [Segment]) -> Corners {
  claim result.fit(edges)

  var spokes = List<Spoke>()
  for edge, segment in edges {
    spokes.push(Spoke { hub: segment.start, direction: segment.direction(), edge, is_start: true })
    spokes.push(Spoke {
      hub: segment.end,
      direction: segment.direction().negated(),
      edge,
      is_start: false,
    })
  }

  spokes.sort_with((a, b) => {
    order = a.hub.compare(b.hub)
    order < 0 or (order == 0 and angle.comes_before(a.direction, b.direction))
  })

  var around_start = List.filled(edges.size, Size(0)), around_end = List.filled(edges.size, Size(0))
  for wheel in spokes.chunks_by(spoke => spoke.hub) {
    for i, spoke in wheel {
      next = wheel[(i + 1) % wheel.size].edge
      if spoke.is_start { around_start[spoke.edge] = next } else { around_end[spoke.edge] = next }
    }
  }

  var following = List.filled(edges.size, Size(0))
  for leaving, arriving in around_start { following[arriving] = leaving }

  // Around a point of a boundary, edges arrive and leave by turns. That's only tested of fusing.
  for i, edge in edges {
    invariant every k in 0..i {
      are_joined(edges, around_start[k], k)
        and are_joined(edges, k, around_end[k])
        and are_joined(edges, k, following[k])
    }

    if edges[around_start[i]].end != edge.start
        or edges[around_end[i]].start != edge.end
        or edges[following[i]].start != edge.end {
      panic("a boundary is made of closed loops")
    }
  }

  Corners { around_start, around_end, following }
}

// Whether each of the corners is between two edges that meet.
pub spec fn Corners.fit(self, edges: [Segment]) -> Bool {
  @around_start.size == edges.size
    and @around_end.size == edges.size
    and @following.size == edges.size
    and every i in 0..edges.size {
      are_joined(edges, @around_start[i], i)
        and are_joined(edges, i, @around_end[i])
        and are_joined(edges, i, @following[i])
    }
}

pub spec fn are_joined(edges: [Segment], arriving: Int, leaving: Int) -> Bool {
  edges.get(arriving) is some(first)
    and edges.get(leaving) is some(second)
    and first.end == second.start
}

// Whether each of the edges at these positions leads to the next, and the last to the first.
pub spec fn is_closed(members: [Size], edges: [Segment]) -> Bool {
  every i, edge in members {
    are_joined(edges, edge, members[if i + 1 < members.size { i + 1 } else { 0 }])
  }
}

// Returns an edge with the corners that the region has at its ends.
pub fn Corners.side(self, edge: Size, edges: [Segment]) -> Side {
  claim result.edge == edges[edge]
  claim if @fit(edges) { result.is_side_of(edges) }

  Side {
    edge: edges[edge],
    before: edges[@around_start[edge]].direction(),
    after: edges[@following[edge]].direction(),
  }
}

// Returns the edges of each closed loop in order. A loop follows the corners that the region lies
// in.
pub fn Corners.loops(self, edges: [Segment]) -> List<List<Size>> {
  proved require @fit(edges)
  claim every members in result { is_closed(members, edges) }

  var loops = List<List<Size>>(), is_taken = List.filled(@following.size, false)
  for start in 0..@following.size {
    if is_taken[start] { continue }
    var members = List<Size>(), edge = start
    while not is_taken[edge] {
      invariant every i in 1..members.size { are_joined(edges, members[i - 1], members[i]) }
      invariant if members.last() is some(last) {
        members[0] == start and are_joined(edges, last, edge)
      } else {
        edge == start
      }

      is_taken[edge] = true
      members.push(edge)
      edge = @following[edge]
    }

    if edge != start { panic("a boundary is made of closed loops") }
    loops.push(members)
  }

  loops
}

// Whether the boundary arrives by one edge and leaves by the other, with the region between them.
pub fn Corners.is_inner(self, arriving: Size, leaving: Size) -> Bool {
  claim result == @has_inner(arriving, leaving)

  @around_start[leaving] == arriving
}

// Whether two edges form a corner that the region isn't in.
pub fn Corners.is_outer(self, a: Size, b: Size) -> Bool {
  claim result == @has_outer(a, b)

  @around_end[a] == b or @around_end[b] == a
}

pub spec fn Corners.has_inner(self, arriving: Int, leaving: Int) -> Bool {
  @around_start.get(leaving) is some(i) and i == arriving
}

pub spec fn Corners.has_outer(self, a: Int, b: Int) -> Bool {
  (@around_end.get(a) is some(next) and next == b)
    or (@around_end.get(b) is some(next) and next == a)
}
