// Finds where an outer region fails to surround an inner one by a margin. One that ignores holes
// shares these types, and is in rim_margins.stet.

import ../geometry/boundary { are_sound, checked, is_boundary, outline_of }
import ../geometry/plane { Point }
import ../geometry/region
import ../geometry/segment { Segment }
import ./findings {
  Distance, Finding, Scene, are_clear, are_justified, end_on_their_edges, has_each_pair_once,
  has_every_thin_margin, has_uncovered,
}
import ./terms { margin_outline }

// The edges that a margin's findings refer to: the inner ones turned to face outward, the outer
// ones, and then the boundary of what's uncovered. Those last ones keep any line from being
// measured outside the margin.
pub type MarginEdges {
  pub readonly all: List<Segment>,
  pub readonly inner_end: Size,
  pub readonly outer_end: Size,
}
  claim @inner_end <= @outer_end <= @all.size and are_sound(@all)

pub fn MarginEdges.new(inner: [Segment], outer: [Segment], uncovered: [Segment]) -> MarginEdges {
  proved require are_sound(inner) and are_sound(outer) and are_sound(uncovered)
  claim result.come_from(inner, outer, uncovered)
  claim every i, edge in inner {
    every point: Point { result.all[i].spans(point) == edge.spans(point) }
  }

  all = inner.map(edge => edge.reversed()) + outer + uncovered
  MarginEdges { all, inner_end: inner.size, outer_end: inner.size + outer.size }
}

// Returns the boundary of the part of the inner region that the outer one doesn't cover.
pub fn uncovered_by(inner: [Segment], outer: [Segment]) -> List<Segment> {
  claim result == region.subtract(inner, outer) and is_boundary(result)

  checked(region.subtract(inner, outer))
}

// Returns the pairs of an inner edge and an outer one that are under the margin apart.
pub fn MarginEdges.thin_margins(self, margin: Distance) -> List<Finding> {
  claim every finding in result { is_pair(finding, @inner_end, @outer_end) }
  claim has_each_pair_once(result) and end_on_their_edges(result, @all)
  claim are_justified(result, margin) and are_clear(result, @all)
  claim has_every_thin_margin(result, @all, @inner_end, @outer_end, margin)

  Scene(@all).thin_margins(@inner_end, @outer_end, margin)
}

// All that either kind of margin finds: its pairs, and then each uncovered edge.
pub type MarginFindings { pub readonly edges: MarginEdges, pub readonly found: List<Finding> }
  claim has_each_pair_once(@found) and end_on_their_edges(@found, @edges.all)
  claim every finding in @found { @edges.has_place_for(finding) }
  claim every i in @edges.outer_end..@edges.all.size { has_uncovered(@found, i) }

pub fn MarginFindings.new(take edges: MarginEdges, take pairs: List<Finding>) -> MarginFindings {
  proved require has_each_pair_once(pairs) and end_on_their_edges(pairs, edges.all)
  proved require every finding in pairs { is_pair(finding, edges.inner_end, edges.outer_end) }
  claim result.edges == old edges and only_adds_uncovered(result.found, old pairs)

  var found = pairs
  for at in edges.outer_end..edges.all.size {
    invariant every k in edges.outer_end..at { has_uncovered(found, k) }
    invariant has_each_pair_once(found) and every finding in found { finding.second < at }

    found.push(Finding.uncovered(edges.all[at], at))
  }

  MarginFindings { edges, found }
}

// Measures an ordinary margin, given the boundaries of the two regions and of what's uncovered.
pub fn measure(
  inner: [Segment],
  outer: [Segment],
  uncovered: [Segment],
  margin: Distance,
) -> MarginFindings {
  proved require are_sound(inner) and are_sound(outer) and are_sound(uncovered)
  claim result.edges.come_from(inner, outer, uncovered)
  claim are_justified(result.found, margin) and are_clear(result.found, result.edges.all)
  claim has_every_thin_margin(
    result.found, result.edges.all, inner.size, result.edges.outer_end, margin,
  )

  edges = MarginEdges(inner, outer, uncovered)
  pairs = edges.thin_margins(margin)
  MarginFindings(edges, pairs)
}

pub spec fn MarginEdges.come_from(
  self,
  inner: [Segment],
  outer: [Segment],
  uncovered: [Segment],
) -> Bool {
  @inner_end == inner.size
    and @outer_end == inner.size + outer.size
    and @all.size == @outer_end + uncovered.size
    and (every i, edge in inner { @all[i].start == edge.end and @all[i].end == edge.start })
    and @all[@inner_end..@outer_end] == outer
    and @all[@outer_end..] == uncovered
}

// Whether a finding is of an inner edge and an outer one, or else of one uncovered edge.
pub spec fn MarginEdges.has_place_for(self, finding: Finding) -> Bool {
  is_pair(finding, @inner_end, @outer_end)
    or (finding.reason is :uncovered and @outer_end <= finding.first == finding.second)
}

pub spec fn is_pair(finding: Finding, inner_end: Int, outer_end: Int) -> Bool {
  finding.reason is :too_close | :touching
    and finding.first < inner_end <= finding.second < outer_end
}

pub spec fn only_adds_uncovered(found: [Finding], pairs: [Finding]) -> Bool {
  found.size >= pairs.size and every i, finding in found {
    if i < pairs.size { finding == pairs[i] } else { finding.reason is :uncovered }
  }
}

pub proof fn edges_make_the_outline(
  edges: MarginEdges,
  inner: [Segment],
  outer: [Segment],
  uncovered: [Segment],
) {
  require edges.come_from(inner, outer, uncovered)
  claim outline_of(edges.all)
    == margin_outline(outline_of(inner), outline_of(outer), outline_of(uncovered))
}
