// Measures a margin just to the rims of the outer region's pieces.
//
// Each tier of pieces gets an ordinary margin of its own, with its holes filled in. So neither a
// hole nor a piece inside one can hide the rim around it.

import ../geometry/boundary { are_sound, checked }
import ../geometry/nearby { Index }
import ../geometry/region
import ../geometry/segment { Segment }
import ./findings { Distance, Finding }
import ./rims

// Returns the findings, and the edges that they refer to: the inner ones turned to face outward,
// the rims, and then the boundary of what's uncovered. A hole covers nothing, ignored or not.
pub fn margins(
  inner: [Segment],
  outer: [Segment],
  margin: Distance,
) -> (List<Segment>, List<Finding>) {
  proved require are_sound(inner)

  tiers = rims.tiers_of(outer)
  var edges = inner.map(edge => edge.reversed()), found = List<Finding>()
  for depth, tier in tiers {
    shift = edges.size - inner.size
    for finding in margins_to(tier, tiers.get(depth + 1) else [], inner, margin) {
      found.push(Finding { ..finding, second: finding.second + shift })
    }

    edges.extend(tier)
  }

  found.sort_by_int(finding => finding.first)
  for edge in checked(region.subtract(inner, outer)) {
    found.push(Finding.uncovered(edge, edges.size))
    edges.push(edge)
  }

  (edges, found)
}

// The islands are the pieces in the tier's holes. What lies on those is measured to their own rims.
fn margins_to(
  tier: [Segment],
  islands: [Segment],
  inner: [Segment],
  margin: Distance,
) -> List<Finding> {
  proved require are_sound(inner) and are_sound(tier)

  is_on_island = lie_wholly_on(inner, islands)
  (_, found) = findings.margins(inner, tier, margin)
  found.filter(finding => finding.reason is not :uncovered and not is_on_island[finding.first])
}

// For each of a boundary's edges, returns whether the islands cover its region all along it.
fn lie_wholly_on(edges: [Segment], islands: [Segment]) -> List<Bool> {
  if islands.is_empty() { return List.filled(edges.size, false) }
  rest = region.subtract(edges, islands)
  index = Index(rest)
  edges.map(edge => index.near(edge, 0).all(i => edge.contacts(rest[i]).size < 2))
}
