// Finds the rims of a region's pieces, without their holes. Pieces that only touch at points are
// separate, and a hole that touches its piece's rim is still a hole.

import ../geometry/boundary { are_sound, checked }
import ../geometry/plane { Point }
import ../geometry/region
import ../geometry/segment { Segment }
import ./corners { Corners }

// Returns the boundaries of the pieces with their holes filled in, one for each tier. The first
// tier has the pieces that aren't in any hole, the second has those in the first's holes, and so
// on.
pub fn tiers_of(edges: [Segment]) -> List<List<Segment>> {
  claim every tier in result { are_sound(tier) }

  // The rims go around a place once for each tier that it's in. Adding a tier in reverse takes one
  // of those turns away.
  var loops = rims_of(edges), tiers = List<List<Segment>>()
  loop {
    tier = checked(region.fill(loops))
    if tier.is_empty() { return tiers }
    loops.append(tier.map(edge => edge.reversed()))
    tiers.push(tier)
  }
}

// With the region on the left, a rim runs counterclockwise and a hole runs clockwise.
fn rims_of(edges: [Segment]) -> List<Segment> {
  var rims = List<Segment>()
  for members in Corners(edges).loops(edges) {
    for ring in rings_of(members.map(member => edges[member])) {
      if is_counterclockwise(ring) { rims.extend(ring) }
    }
  }

  rims
}

// Divides a loop wherever it comes back to a point, so that no part touches itself. A loop stays on
// one piece, but turns into any hole that it touches.
fn rings_of(take chain: List<Segment>) -> List<List<Segment>> {
  var rings = List<List<Segment>>(), path = List<Segment>(), leaving = Map<Point, Size>()
  for edge in take chain {
    end = edge.end
    leaving[edge.start] = path.size
    path.push(edge)
    if leaving.get(end) is some(position) {
      ring = path.split_off(position)
      for part in ring { _ = leaving.swap_remove(part.start) }
      rings.push(ring)
    }
  }

  rings
}

// A ring's first point in sorted order juts out, so it turns there the way that it does overall.
fn is_counterclockwise(ring: [Segment]) -> Bool {
  var first = 0
  for i, edge in ring {
    if edge.start.is_before(ring[first].start) { first = i }
  }

  arriving = ring[(first - 1).floor_mod(ring.size)]
  arriving.direction().cross(ring[first].direction()).sign() > 0
}
