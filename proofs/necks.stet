// Why what's proved of a scene's findings, by their edges' positions, holds of what the caller
// gets.

part of necks

spec fn described(rule: Rule, finding: judging.Finding, edges: [Segment]) -> Finding {
  is_bare = rule is :enclosure(_) and finding.reason is :uncovered
  Finding {
    reason: finding.reason,
    between: if is_bare or rule is :spacing(_) { :empty_space } else { :material },
    edges: if is_bare {
      shown_edge(edges, finding.first, false)
    } else {
      shown_edge(edges, finding.first, rule is not :width(_))
        + shown_edge(edges, finding.second, rule is :spacing(_))
    },
    line: MeasuringLine { measure: finding.line },
  }
}

spec fn shown_edge(edges: [Segment], at: Int, is_turned: Bool) -> [Edge] {
  edge = edges.get(at) else return []
  (start, end) = if is_turned { (edge.end, edge.start) } else { (edge.start, edge.end) }
  [Edge { start: Position { point: start }, end: Position { point: end } }]
}

proof fn flattens_alike(
  rule: Rule,
  groups: [List<judging.Finding>],
  merged: [Outcome],
  edges: [Segment],
) {
  require merged.size == groups.size
  require every i in 0..groups.size {
    merged[i].spot().findings == groups[i].map(finding => described(rule, finding, edges))
  }

  claim findings_in(merged)
    == groups.flat_map(group => group).map(finding => described(rule, finding, edges))
}

spec fn is_shown(rule: Rule, found: [judging.Finding], edges: [Segment], shown: [Finding]) -> Bool {
  is_permutation(shown, found.map(finding => described(rule, finding, edges)))
}

proof fn narrows_are_shown(
  rule: Rule,
  min_angle: Int,
  found: [judging.Finding],
  edges: [Segment],
  shown: [Finding],
) {
  require rule is not :enclosure(_) and is_shown(rule, found, edges, shown)
  require judging.has_every_violation(found, edges, rule.distance(), min_angle)
  require judging.are_clear(found, edges)
  require has_no_repeats(edges) and judging.has_each_pair_once(found)
  require every finding in found {
    finding.reason is not :uncovered and finding.second < edges.size
  }

  claim has_each_pair_once(rule, shown)
  claim has_every_violation(rule, min_angle, shown, outline_of(edges))
  claim cross_no_edge(shown, outline_of(edges))

  prove every finding in found {
    if finding.first < edges.size and finding.second < edges.size {
      shows_pair(rule, shown, outline_of(edges)[finding.first], outline_of(edges)[finding.second])
    }
  }
}

// What holds of either kind of margin. For one that ignores holes, the outer edges are the rims.
proof fn margin_findings_are_shown(
  rule: Rule,
  inner: [Segment],
  outer: [Segment],
  uncovered: [Segment],
  measured: MarginFindings,
  shown: [Finding],
) {
  spec (found, edges) = (measured.found, measured.edges)

  require rule is :enclosure(_) and is_shown(rule, found, edges.all, shown)
  require edges.come_from(inner, outer, uncovered)
  require has_no_repeats(inner) and has_no_repeats(outer) and has_no_repeats(uncovered)

  claim has_each_pair_once(rule, shown) and shows_every_bare_edge(shown, uncovered)
  claim every finding in found {
    if finding.first < inner.size <= finding.second < inner.size + outer.size {
      shows_pair(
        rule,
        shown,
        inner[finding.first].ends(),
        outer[finding.second - inner.size].ends(),
      )
    }
  }

  prove every i in 0..uncovered.size {
    judging.has_uncovered(found, edges.outer_end + i)
      and shows_bare(shown, outline_of(uncovered)[i])
  }
}

proof fn margins_are_shown(
  rule: Rule,
  inner: [Segment],
  outer: [Segment],
  uncovered: [Segment],
  measured: MarginFindings,
  shown: [Finding],
) {
  spec (found, edges) = (measured.found, measured.edges)

  require rule is :enclosure(_) and is_shown(rule, found, edges.all, shown)
  require edges.come_from(inner, outer, uncovered) and judging.are_clear(found, edges.all)
  require has_no_repeats(inner) and has_no_repeats(outer) and has_no_repeats(uncovered)
  require judging.has_every_thin_margin(
    found,
    edges.all,
    edges.inner_end,
    edges.outer_end,
    rule.distance(),
  )

  claim has_each_pair_once(rule, shown) and shows_every_bare_edge(shown, uncovered)
  claim keeps_margin_promises(rule, shown, inner, outer, uncovered)

  margin_findings_are_shown(rule, inner, outer, uncovered, measured, shown)
  margins.edges_make_the_outline(edges, inner, outer, uncovered)
}

proof fn rim_margins_are_shown(
  rule: Rule,
  inner: [Segment],
  outer: [Segment],
  tiers: [List<Segment>],
  uncovered: [Segment],
  measured: MarginFindings,
  shown: [Finding],
) {
  spec (found, edges) = (measured.found, measured.edges)
  spec all_rims = edges.all[edges.inner_end..edges.outer_end]

  require rule is :enclosure(_) and is_shown(rule, found, edges.all, shown)
  require edges.come_from(inner, all_rims, uncovered)
  require has_no_repeats(inner) and has_no_repeats(all_rims) and has_no_repeats(uncovered)
  require rim_margins.run_to_rims(found, all_rims, inner, tiers)
  require rim_margins.miss_no_rim(found, all_rims, inner, outer, tiers, tiers.size, rule.distance())

  claim has_each_pair_once(rule, shown) and shows_every_bare_edge(shown, uncovered)
  claim are_measured_to_rims(shown, inner, tiers)
    and has_every_thin_rim(rule, shown, inner, outer, tiers)

  margin_findings_are_shown(rule, inner, all_rims, uncovered, measured, shown)
}

proof fn loop_is_shown(spot: Spot, group: [judging.Finding], edges: [Segment], members: [Size]) {
  require spot.rule is not :enclosure(_) and tips.is_loop_through(members, group, edges)
  require spot.findings == group.map(finding => described(spot.rule, finding, edges))
  claim spot.is_on_one_loop(outline_of(edges))

  prove every i in 0..members.size { members[i] < edges.size }

  spec chain = members.map(member => outline_of(edges)[member])
  prove terms.is_loop_of(chain, outline_of(edges))
  prove every finding in group {
    chain.has(edges[finding.first].ends()) and chain.has(edges[finding.second].ends())
  }

  prove every finding in spot.findings {
    every edge in finding.edges { chain.has(facing(spot.rule, edge.ends())) }
  }
}

proof fn outcomes_only_forgive_more(
  strict: Rule,
  lenient: Rule,
  marks: Marks,
  materials: Map<Text, Material>,
) {
  spec (found, edges) = (marks.findings, marks.edges)

  require lenient.only_allows_more_than(strict)
  require judging.are_justified(found, strict.distance())
  require are_sound(edges) and judging.end_on_their_edges(found, edges)

  claim if outcomes_of(lenient, marks, materials) returns after
      and outcomes_of(strict, marks, materials) returns before {
    only_forgive_more(after, before)
  }

  if marks.merged() returns groups
      and loops_for(lenient, edges) returns more
      and loops_for(strict, edges) returns less
      and outcomes_of(lenient, marks, materials) returns after
      and outcomes_of(strict, marks, materials) returns before {
    prove after.size == groups.size and before.size == groups.size
    prove every i in 0..groups.size { only_forgives_more(after[i], before[i]) } by {
      outcome_only_forgives_more(strict, lenient, groups[i], edges, materials)
      prove after[i] == outcome_of(lenient, groups[i], edges, materials, more)
      prove before[i] == outcome_of(strict, groups[i], edges, materials, less)
    }
  }
}

proof fn outcome_only_forgives_more(
  strict: Rule,
  lenient: Rule,
  group: [judging.Finding],
  edges: [Segment],
  materials: Map<Text, Material>,
) {
  require lenient.only_allows_more_than(strict) and group.size > 0
  require judging.are_justified(group, strict.distance())
  require are_sound(edges) and judging.end_on_their_edges(group, edges)
  claim if loops_for(lenient, edges) returns more
      and loops_for(strict, edges) returns less
      and outcome_of(lenient, group, edges, materials, more) returns after
      and outcome_of(strict, group, edges, materials, less) returns before {
    only_forgives_more(after, before)
  }

  prove identical(lenient.layer_names(), strict.layer_names())
  prove group.map(finding => described(lenient, finding, edges))
    == group.map(finding => described(strict, finding, edges))

  if loops_for(strict, edges) returns some(loops) {
    tips.more_allowance_forgives_too(
      loops,
      group,
      strict.distance(),
      strict.tip_allowance(),
      lenient.tip_allowance(),
    )
  }
}
