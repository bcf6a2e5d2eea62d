// Measures a margin just to the rims of the outer region's pieces.
//
// Each tier of pieces gets an ordinary margin of its own, with its holes filled in. So neither a
// hole nor a piece inside one can hide the rim around it. What only lies around a hole isn't
// measured to the pieces in it.

import ../geometry/boundary { are_sound, checked, has_no_repeats, is_boundary, outline_of }
import ../geometry/plane { Ends }
import ../geometry/segment { Segment }
import ./findings { Distance, Finding, are_justified, has_each_pair_once, has_pair }
import ./margins { MarginEdges, MarginFindings, is_pair, uncovered_by }
import ./pieces { Placement, lie_wholly_on }
import ./rim_terms { is_held_to, is_too_near, runs_to_rim }
import ./terms { crosses_nothing, margin_outline }

// The outer edges of what it returns are the rims, a tier at a time.
pub fn measure(
  inner: [Segment],
  outer: [Segment],
  tiers: [List<Segment>],
  uncovered: [Segment],
  margin: Distance,
) -> MarginFindings {
  proved require are_sound(inner) and are_sound(uncovered)
  proved require every tier in tiers { are_sound(tier) }

  spec rims = result.edges.all[result.edges.inner_end..result.edges.outer_end]

  claim result.edges.come_from(inner, rims, uncovered) and has_no_repeats(rims)
  claim are_justified(result.found, margin) and run_to_rims(result.found, rims, inner, tiers)
  claim miss_no_rim(result.found, rims, inner, outer, tiers, tiers.size, margin)

  (all_rims, pairs) = thin_margins(inner, outer, tiers, margin)
  MarginFindings(MarginEdges(inner, all_rims, uncovered), pairs)
}

// Returns all the tiers' edges, and the pairs that are too near. A rim's position follows the inner
// edges'.
fn thin_margins(
  inner: [Segment],
  outer: [Segment],
  tiers: [List<Segment>],
  margin: Distance,
) -> (List<Segment>, List<Finding>) {
  proved require are_sound(inner) and every tier in tiers { are_sound(tier) }
  claim is_boundary(result.0)
  claim has_each_pair_once(result.1) and join_inner_to(result.1, result.0, inner)
  claim are_justified(result.1, margin) and run_to_rims(result.1, result.0, inner, tiers)
  claim miss_no_rim(result.1, result.0, inner, outer, tiers, tiers.size, margin)

  var rims = List<Segment>(), found = List<Finding>()
  for depth, tier in tiers {
    invariant has_each_pair_once(found) and join_inner_to(found, rims, inner)
    invariant are_justified(found, margin) and run_to_rims(found, rims, inner, tiers)
    invariant miss_no_rim(found, rims, inner, outer, tiers, depth, margin)

    own = thin_margins_to(inner, tiers, depth, margin)
    found.append(own.map(finding => Finding { ..finding, second: finding.second + rims.size }))
    rims.extend(tier)
  }

  // What stays off a piece can only be measured to it if they touch, which is rare.
  islands_start = inner.size + (tiers.first()?.size else 0)
  if found.any(finding => finding.reason is :touching and finding.second >= islands_start) {
    placement = Placement(inner, outer, tiers)
    found.retain(finding => {
      not placement.only_lies_around(finding.first, rims[finding.second - inner.size])
    })
  }

  found.sort_by_int(finding => finding.first)

  // No two tiers may share an edge, or a pair could be shown twice.
  (checked(rims), found)
}

// Measures to one tier. What lies on the pieces in its holes is left to the next tier.
fn thin_margins_to(
  inner: [Segment],
  tiers: [List<Segment>],
  depth: Size,
  margin: Distance,
) -> List<Finding> {
  proved require are_sound(inner) and depth < tiers.size and are_sound(tiers[depth])

  spec tier = tiers[depth]

  claim has_each_pair_once(result) and are_justified(result, margin)
  claim join_inner_to(result, tier, inner)
  claim every finding in result { runs_to_tier(finding, inner, tier) }
  claim every i in 0..inner.size {
    every j in 0..tier.size {
      not is_too_near(inner, tiers, depth, i, j, margin) or has_pair(result, i, inner.size + j)
    }
  }

  uncovered = uncovered_by(inner, tiers[depth])
  edges = MarginEdges(inner, tiers[depth], uncovered)
  found = edges.thin_margins(margin)
  proof margins.edges_make_the_outline(edges, inner, tier, uncovered)
  prove every finding in found { runs_to_tier(finding, inner, tier) } by {
    clear_line_runs_to_rim(finding, inner, tier, outline_of(uncovered))
  }

  is_on_island = lie_wholly_on(inner, tiers.get(depth + 1) else [])
  found.filter(finding => not is_on_island[finding.first])
}

proof fn clear_line_runs_to_rim(finding: Finding, inner: [Segment], tier: [Segment], bare: [Ends]) {
  spec outline = margin_outline(outline_of(inner), outline_of(tier), bare)

  claim if inner.size <= finding.second < inner.size + tier.size
      and (finding.reason is not :too_close
        or crosses_nothing(finding.line.from, finding.line.to, outline)) {
    runs_to_tier(finding, inner, tier)
  }
}

// Whether each finding's line goes from its inner edge to its rim.
spec fn join_inner_to(found: [Finding], rims: [Segment], inner: [Segment]) -> Bool {
  every finding in found {
    is_pair(finding, inner.size, inner.size + rims.size)
      and inner[finding.first].spans(finding.line.from)
      and rims[finding.second - inner.size].spans(finding.line.to)
  }
}

spec fn runs_to_tier(finding: Finding, inner: [Segment], tier: [Segment]) -> Bool {
  tier.get(finding.second - inner.size) is some(rim)
    and runs_to_rim(finding.reason, finding.line, rim.ends(), inner, tier)
}

pub spec fn run_to_rims(
  found: [Finding],
  rims: [Segment],
  inner: [Segment],
  tiers: [List<Segment>],
) -> Bool {
  every finding in found {
    finding.reason is :uncovered
      or (rims.get(finding.second - inner.size) is some(rim) and any tier in tiers {
        runs_to_rim(finding.reason, finding.line, rim.ends(), inner, tier)
      })
  }
}

// This covers the first so many tiers.
pub spec fn miss_no_rim(
  found: [Finding],
  rims: [Segment],
  inner: [Segment],
  outer: [Segment],
  tiers: [List<Segment>],
  count: Int,
  margin: Int,
) -> Bool {
  every depth, tier in tiers {
    every i in 0..inner.size {
      every j, rim in tier {
        depth >= count
          or not is_too_near(inner, tiers, depth, i, j, margin)
          or not is_held_to(inner, outer, tiers, i, rim)
          or any finding in found {
            finding.first == i and rims.get(finding.second - inner.size) == rim
          }
      }
    }
  }
}
