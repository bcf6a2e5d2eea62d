// Measures a margin just to the rims of the outer region's pieces.
//
// Each tier of pieces gets an ordinary margin of its own, with its holes filled in. So neither a
// hole nor a piece inside one can hide the rim around it. What only lies around a hole isn't
// measured to the pieces in it.

import ../geometry/boundary { are_sound, checked, has_no_repeats, outline_of }
import ../geometry/measure { Measure }
import ../geometry/nearby { Index }
import ../geometry/plane { Ends }
import ../geometry/region
import ../geometry/segment { Segment }
import ./findings {
  Distance, Finding, Reason, are_justified, end_on_their_edges, has_each_pair_once, has_uncovered,
}
import ./pieces { Placement }
import ./terms { crosses_nothing, is_margin_violation, margin_outline }

// Returns the findings, and the edges that they refer to: the inner ones turned to face outward,
// the rims, and then the boundary of what's uncovered.
pub fn margins(
  inner: [Segment],
  outer: [Segment],
  tiers: [List<Segment>],
  uncovered: [Segment],
  margin: Distance,
) -> (List<Segment>, List<Finding>) {
  proved require are_sound(inner)
    and are_sound(uncovered)
    and every tier in tiers { are_sound(tier) }

  spec bare_start = result.0.size - uncovered.size

  claim are_sound(result.0) and are_laid_out(result.0, inner, uncovered)
  claim are_placed(result.1, inner.size, bare_start, result.0.size)
  claim has_each_pair_once(result.1) and end_on_their_edges(result.1, result.0)
  claim are_justified(result.1, margin) and run_to_rims(result.1, result.0, inner, tiers)
  claim miss_no_rim(result.1, result.0, inner, outer, tiers, tiers.size, margin)
  claim every i in bare_start..result.0.size { has_uncovered(result.1, i) }

  var (edges, found) = thin_margins(inner, outer, tiers, margin)
  rims_end = edges.size
  edges.extend(uncovered)
  for i, edge in uncovered {
    invariant every k in rims_end..rims_end + i { has_uncovered(found, k) }
    invariant has_each_pair_once(found) and are_placed(found, inner.size, rims_end, rims_end + i)
    invariant run_to_rims(found, edges, inner, tiers)
    invariant miss_no_rim(found, edges, inner, outer, tiers, tiers.size, margin)

    found.push(Finding.uncovered(edge, rims_end + i))
  }

  (edges, found)
}

fn thin_margins(
  inner: [Segment],
  outer: [Segment],
  tiers: [List<Segment>],
  margin: Distance,
) -> (List<Segment>, List<Finding>) {
  proved require are_sound(inner) and every tier in tiers { are_sound(tier) }
  claim are_sound(result.0) and are_laid_out(result.0, inner, [])
  claim are_placed(result.1, inner.size, result.0.size, result.0.size)
  claim has_each_pair_once(result.1) and end_on_their_edges(result.1, result.0)
  claim are_justified(result.1, margin) and run_to_rims(result.1, result.0, inner, tiers)
  claim miss_no_rim(result.1, result.0, inner, outer, tiers, tiers.size, margin)

  var edges = inner.map(edge => edge.reversed()), found = List<Finding>()
  for depth, tier in tiers {
    invariant has_each_pair_once(found) and end_on_their_edges(found, edges)
    invariant are_justified(found, margin) and run_to_rims(found, edges, inner, tiers)
    invariant miss_no_rim(found, edges, inner, outer, tiers, depth, margin)

    shift = edges.size - inner.size
    own = margins_to(inner, tiers, depth, margin)
    found.append(own.map(finding => Finding { ..finding, second: finding.second + shift }))
    edges.extend(tier)
  }

  // No two tiers share an edge, or a pair could be shown twice.
  _ = checked(edges[inner.size..])

  // What stays off a piece can only be measured to it if they touch, which is rare.
  islands_start = inner.size + (tiers.first()?.size else 0)
  if found.any(finding => finding.reason is :touching and finding.second >= islands_start) {
    placement = Placement(inner, outer, tiers)
    found.retain(finding => not placement.only_lies_around(finding.first, edges[finding.second]))
  }

  found.sort_by_int(finding => finding.first)
  (edges, found)
}

// Measures to one tier, whose edges' positions follow the inner ones'. What lies on the pieces in
// its holes is left to the next tier.
fn margins_to(
  inner: [Segment],
  tiers: [List<Segment>],
  depth: Size,
  margin: Distance,
) -> List<Finding> {
  proved require are_sound(inner) and depth < tiers.size and are_sound(tiers[depth])

  spec tier = tiers[depth]

  claim has_each_pair_once(result) and are_justified(result, margin)
  claim every finding in result {
    finding.reason is not :uncovered | :sharp_corner
      and finding.first < inner.size <= finding.second < inner.size + tier.size
      and inner[finding.first].spans(finding.line.from)
      and tier[finding.second - inner.size].spans(finding.line.to)
      and runs_to_rim(
        finding.reason,
        finding.line,
        tier[finding.second - inner.size].ends(),
        inner,
        tier,
      )
  }

  claim every i in 0..inner.size {
    every j in 0..tier.size {
      not is_too_near(inner, tiers, depth, i, j, margin)
        or findings.has_pair(result, i, inner.size + j)
    }
  }

  (scene, found) = findings.margins(inner, tiers[depth], margin)
  spec bare = outline_of(scene.edges[inner.size + tier.size..])
  prove outline_of(scene.edges) == margin_outline(outline_of(inner), outline_of(tier), bare)
  prove every finding in found {
    if finding.reason is not :uncovered {
      runs_to_rim(
        finding.reason,
        finding.line,
        tier[finding.second - inner.size].ends(),
        inner,
        tier,
      )
    }
  } by {
    clear_line_runs_to_rim(finding, inner, tier, bare)
  }

  is_on_island = lie_wholly_on(inner, tiers.get(depth + 1) else [])
  found.filter(finding => finding.reason is not :uncovered and not is_on_island[finding.first])
}

// For each of a boundary's edges, returns whether the islands cover its region all along it.
fn lie_wholly_on(edges: [Segment], islands: [Segment]) -> List<Bool> {
  claim result.size == edges.size and (islands.size > 0 or not result.has(true))

  if islands.is_empty() { return List.filled(edges.size, false) }
  rest = region.subtract(edges, islands)
  index = Index(rest)
  edges.map(edge => index.near(edge, 0).all(i => edge.contacts(rest[i]).size < 2))
}

proof fn clear_line_runs_to_rim(finding: Finding, inner: [Segment], tier: [Segment], bare: [Ends]) {
  spec outline = margin_outline(outline_of(inner), outline_of(tier), bare)

  claim if inner.size <= finding.second < inner.size + tier.size
      and (finding.reason is not :too_close
        or crosses_nothing(finding.line.from, finding.line.to, outline)) {
    runs_to_rim(finding.reason, finding.line, tier[finding.second - inner.size].ends(), inner, tier)
  }
}

// Whether an inner edge would break an ordinary margin with an edge of one tier, if that tier were
// the whole outer layer. One that lies wholly on the next tier doesn't count.
pub spec fn is_too_near(
  inner: [Segment],
  tiers: [List<Segment>],
  depth: Int,
  i: Int,
  j: Int,
  margin: Int,
) -> Bool {
  opaque

  tiers.get(depth) is some(tier)
    and region.subtract(inner, tier) returns _
    and is_margin_violation(
      margin_outline(outline_of(inner), outline_of(tier), outline_of(region.subtract(inner, tier))),
      i,
      inner.size + j,
      margin,
    )
    and if tiers.get(depth + 1) is some(islands) {
      lie_wholly_on(inner, islands) returns _ and lie_wholly_on(inner, islands).get(i) == false
    } else {
      true
    }
}

// Whether an inner edge has to keep the margin from a rim. It needn't if its piece only lies around
// the hole that the rim is in.
pub spec fn is_held_to(
  inner: [Segment],
  outer: [Segment],
  tiers: [List<Segment>],
  edge: Size,
  rim: Segment,
) -> Bool {
  opaque

  Placement(inner, outer, tiers) returns _
    and Placement(inner, outer, tiers).only_lies_around(edge, rim) returns _
    and not Placement(inner, outer, tiers).only_lies_around(edge, rim)
}

// Whether a finding's outer edge is one of a tier's. If it's too close, its line crosses neither
// those nor the inner edges.
pub spec fn runs_to_rim(
  reason: Reason,
  line: Measure,
  outer: Ends,
  inner: [Segment],
  tier: [Segment],
) -> Bool {
  opaque

  outline_of(tier).has(outer)
    and (reason is not :too_close
      or crosses_nothing(
        line.from,
        line.to,
        margin_outline(outline_of(inner), outline_of(tier), []),
      ))
}

pub spec fn run_to_rims(
  found: [Finding],
  edges: [Segment],
  inner: [Segment],
  tiers: [List<Segment>],
) -> Bool {
  every finding in found {
    finding.reason is :uncovered
      or (edges.get(finding.second) is some(outer) and any tier in tiers {
        runs_to_rim(finding.reason, finding.line, outer.ends(), inner, tier)
      })
  }
}

// This covers the first so many tiers.
pub spec fn miss_no_rim(
  found: [Finding],
  edges: [Segment],
  inner: [Segment],
  outer: [Segment],
  tiers: [List<Segment>],
  count: Int,
  margin: Int,
) -> Bool {
  every depth, tier in tiers {
    every i in 0..inner.size {
      every j, rim in tier {
        depth >= count
          or not is_too_near(inner, tiers, depth, i, j, margin)
          or not is_held_to(inner, outer, tiers, i, rim)
          or has_finding(found, edges, i, rim)
      }
    }
  }
}

pub spec fn has_finding(found: [Finding], edges: [Segment], first: Int, outer: Segment) -> Bool {
  any finding in found {
    finding.reason is not :uncovered
      and finding.first == first
      and edges.get(finding.second) == outer
  }
}

pub spec fn start_with(edges: [Segment], inner: [Segment]) -> Bool {
  edges.size >= inner.size
    and every i, edge in inner { edges[i].start == edge.end and edges[i].end == edge.start }
}

pub spec fn are_laid_out(edges: [Segment], inner: [Segment], uncovered: [Segment]) -> Bool {
  start_with(edges, inner)
    and edges.size >= inner.size + uncovered.size
    and has_no_repeats(edges[inner.size..edges.size - uncovered.size])
    and edges[edges.size - uncovered.size..] == uncovered
}

// Whether each finding is of an inner edge and a rim, or else of one uncovered edge.
pub spec fn are_placed(found: [Finding], inner_end: Int, rims_end: Int, end: Int) -> Bool {
  every finding in found {
    if finding.reason is :uncovered {
      finding.first == finding.second and rims_end <= finding.first < end
    } else {
      finding.reason is not :sharp_corner and finding.first < inner_end <= finding.second < rims_end
    }
  }
}
