// Works out which pieces of an outer region each piece of an inner one lies on. Pieces that only
// touch at points are separate.

import graph { UnionFind }
import ../geometry/nearby { Index }
import ../geometry/plane { Point, Vector }
import ../geometry/region { Numbered }
import ../geometry/segment { Segment }
import ./corners { Corners }

// Pieces go by their numbers. An outer piece is found by where and which way one of its edges
// starts, since a rim's edge may run on past the end of the piece's own.
pub type Placement {
  inner_pieces: List<Size>,
  outer_pieces: Map<(Point, Vector), Size>,
  lies_on: Set<(Size, Size)>,
  // For each outer piece that's in a hole, this has the piece whose hole that is.
  surrounding: Map<Size, Size>,
}

// The tiers are those of the outer region's rims.
pub fn Placement.new(inner: [Segment], outer: [Segment], tiers: [List<Segment>]) -> Placement {
  (inside, outside) = (numbered_by_piece(inner), numbered_by_piece(outer))
  var outer_pieces = Map<(Point, Vector), Size>()
  for i, edge in outer {
    outer_pieces[(edge.start, edge.direction())] = outside.numbers[i]
  }

  rims = tiers.map(tier => {
    Numbered { edges: tier, numbers: tier.map(rim => piece_of(rim, outer_pieces)) }
  })

  var surrounding = Map<Size, Size>()
  for depth in 1..rims.size {
    for (piece, around) in region.overlaps(rims[depth], rims[depth - 1]) {
      surrounding[piece] = around
    }
  }

  lies_on = region.overlaps(inside, outside)
  Placement { inner_pieces: inside.numbers, outer_pieces, lies_on, surrounding }
}

// Whether the piece of the inner edge at a position stays off a rim's piece, and lies on one that
// has that piece in a hole, however deep.
pub fn Placement.only_lies_around(self, edge: Size, rim: Segment) -> Bool {
  inner = @inner_pieces[edge]
  var outer = piece_of(rim, @outer_pieces)
  if @lies_on.has((inner, outer)) { return false }
  while @surrounding.get(outer) is some(around) {
    if @lies_on.has((inner, around)) { return true }
    outer = around
  }

  false
}

fn piece_of(rim: Segment, pieces: Map<(Point, Vector), Size>) -> Size {
  pieces.get((rim.start, rim.direction())) else panic("a rim starts along an edge of its piece")
}

// A loop stays on one piece. Each hole has an edge with material below it, which reaches down to
// another of the piece's loops.
fn numbered_by_piece(edges: [Segment]) -> Numbered {
  var links = UnionFind.new()
  for members in Corners(edges).loops(edges) {
    for member in members { _ = links.union(members[0], member) }
  }

  for i, below in region.edges_below(edges) {
    if not edges[i].is_forward() and below is some(floor) { _ = links.union(i, floor) }
  }

  Numbered { edges, numbers: links.labels(edges.size) }
}

// For each of a boundary's edges, returns whether the islands cover its region all along it.
pub fn lie_wholly_on(edges: [Segment], islands: [Segment]) -> List<Bool> {
  claim result.size == edges.size and (islands.size > 0 or not result.has(true))

  if islands.is_empty() { return List.filled(edges.size, false) }
  rest = region.subtract(edges, islands)
  index = Index(rest)
  edges.map(edge => index.near(edge, 0).all(i => edge.contacts(rest[i]).size < 2))
}
