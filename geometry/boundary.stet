// What the proofs of the checks take for granted about a fused boundary. Fusing is only tested, so
// these facts are checked on every call.

import ./plane { Ends, Point }
import ./segment { Segment }

// Returns the edges as they are, and panics if fusing has gone wrong.
pub fn checked(take edges: List<Segment>) -> List<Segment> {
  claim result == edges and is_boundary(result)

  var seen = Set<(Point, Point)>()
  for edge in edges {
    if not edge.follows_its_line() { panic("an edge runs along its line") }
    if not seen.add((edge.start, edge.end)) { panic("a boundary has each edge once") }
  }

  edges
}

pub spec fn outline_of(edges: [Segment]) -> [Ends] { edges.map(edge => edge.ends()) }

pub spec fn is_boundary(edges: [Segment]) -> Bool { are_sound(edges) and has_no_repeats(edges) }

pub spec fn are_sound(edges: [Segment]) -> Bool {
  every edge in edges { edge.is_sound() }
}

pub spec fn has_no_repeats(edges: [Segment]) -> Bool {
  every i in 0..edges.size {
    every j in 0..i {
      edges[j].start != edges[i].start or edges[j].end != edges[i].end
    }
  }
}
