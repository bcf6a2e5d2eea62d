// The terms in which a margin that ignores holes makes its promises. Unlike those in terms.stet,
// they call code that's only tested, to tell what's uncovered and what lies on which piece.

import ../geometry/boundary { outline_of }
import ../geometry/measure { Measure }
import ../geometry/plane { Ends }
import ../geometry/region
import ../geometry/segment { Segment }
import ./findings { Reason }
import ./pieces { Placement, lie_wholly_on }
import ./terms { crosses_nothing, is_margin_violation, margin_outline }

// Whether an inner edge would break an ordinary margin with an edge of one tier, if that tier were
// the whole outer layer. One that lies wholly on the next tier doesn't count.
pub spec fn is_too_near(
  inner: [Segment],
  tiers: [List<Segment>],
  depth: Int,
  i: Int,
  j: Int,
  margin: Int,
) -> Bool {
  opaque

  tiers.get(depth) is some(tier)
    and region.subtract(inner, tier) returns _
    and is_margin_violation(
      margin_outline(outline_of(inner), outline_of(tier), outline_of(region.subtract(inner, tier))),
      i,
      inner.size + j,
      margin,
    )
    and if tiers.get(depth + 1) is some(islands) {
      lie_wholly_on(inner, islands) returns _ and lie_wholly_on(inner, islands).get(i) == false
    } else {
      true
    }
}

// Whether an inner edge has to keep the margin from a rim. It needn't if its piece only lies around
// the hole that the rim is in.
pub spec fn is_held_to(
  inner: [Segment],
  outer: [Segment],
  tiers: [List<Segment>],
  edge: Size,
  rim: Segment,
) -> Bool {
  opaque

  Placement(inner, outer, tiers) returns _
    and Placement(inner, outer, tiers).only_lies_around(edge, rim) returns _
    and not Placement(inner, outer, tiers).only_lies_around(edge, rim)
}

// Whether a finding's outer edge is one of a tier's. If it's too close, its line crosses neither
// those nor the inner edges.
pub spec fn runs_to_rim(
  reason: Reason,
  line: Measure,
  outer: Ends,
  inner: [Segment],
  tier: [Segment],
) -> Bool {
  opaque

  outline_of(tier).has(outer)
    and (reason is not :too_close
      or crosses_nothing(
        line.from,
        line.to,
        margin_outline(outline_of(inner), outline_of(tier), []),
      ))
}
