// What a check promises, in terms of what the caller gets.
//
// keeps_promises is claimed of each rule's spots, and allowance_only_forgives compares two
// allowances. The rest is claimed of every Spot and ForgivenSpot, in trouble.stet. The geometry
// that they speak of is defined in checks/terms.stet, and for rims in checks/rim_terms.stet.

part of necks

spec fn keeps_promises(rule: Rule, outcomes: [Outcome], materials: Map<Text, Material>) -> Bool {
  findings = findings_in(outcomes)
  keeps_common_promises(rule, outcomes) and match rule {
    :width(minimum) | :spacing(minimum) => materials.get(minimum.layer) is some(material)
      and keeps_minimum_promises(rule, minimum.angle, outcomes, material.outline_for(rule))
    :enclosure(enclosure) => materials.get(enclosure.inner) is some(inner)
      and materials.get(enclosure.outer) is some(outer)
      and keeps_enclosure_promises(
        rule, enclosure.ignore_holes, findings, inner.boundary, outer.boundary,
      )
  }
}

// Every kind of rule keeps these.
spec fn keeps_common_promises(rule: Rule, outcomes: [Outcome]) -> Bool {
  (every outcome in outcomes { outcome.spot().rule == rule })
    and has_each_pair_once(rule, findings_in(outcomes))
    and every finding in findings_in(outcomes) { finding.is_sharp_if_said(rule) }
}

// A width or a spacing keeps these.
spec fn keeps_minimum_promises(
  rule: Rule,
  min_angle: Int,
  outcomes: [Outcome],
  outline: [Ends],
) -> Bool {
  findings = findings_in(outcomes)
  (every finding in findings { finding.goes_straight_across(rule, outline) })
    and cross_no_edge(findings, outline)
    and has_every_violation(rule, min_angle, findings, outline)
    and forgive_only_within_loops(outcomes, outline)
}

// Either kind of margin shows what's uncovered, and then has promises of its own.
spec fn keeps_enclosure_promises(
  rule: Rule,
  ignores_holes: Bool,
  findings: [Finding],
  inner: [Segment],
  outer: [Segment],
) -> Bool {
  if not (region.subtract(inner, outer) returns _) { return false }
  uncovered = region.subtract(inner, outer)
  shows_every_bare_edge(findings, uncovered)
    and if ignores_holes {
      keeps_rim_promises(rule, findings, inner, outer)
    } else {
      keeps_margin_promises(rule, findings, inner, outer, uncovered)
    }
}

// An ordinary margin keeps these.
spec fn keeps_margin_promises(
  rule: Rule,
  findings: [Finding],
  inner: [Segment],
  outer: [Segment],
  uncovered: [Segment],
) -> Bool {
  outline = margin_outline(outline_of(inner), outline_of(outer), outline_of(uncovered))
  cross_no_edge(findings, outline) and has_every_thin_margin(rule, findings, inner, outer, outline)
}

// A margin that ignores holes keeps these.
spec fn keeps_rim_promises(
  rule: Rule,
  findings: [Finding],
  inner: [Segment],
  outer: [Segment],
) -> Bool {
  if not (rims.tiers_of(outer) returns _) { return false }
  tiers = rims.tiers_of(outer)
  are_measured_to_rims(findings, inner, tiers)
    and has_every_thin_rim(rule, findings, inner, outer, tiers)
}

spec fn Outcome.spot(self) -> Spot {
  match self {
    :reported(spot) => spot
    :forgiven(tip) => tip.spot
  }
}

spec fn Outcome.need(self) -> Distance? {
  if self is :forgiven(tip) { tip.least_allowance } else { none }
}

spec fn reported_in(outcomes: [Outcome]) -> [Spot] {
  outcomes.filter_map(outcome => if outcome is :reported(spot) { spot } else { none })
}

spec fn forgiven_in(outcomes: [Outcome]) -> [ForgivenSpot] {
  outcomes.filter_map(outcome => if outcome is :forgiven(tip) { tip } else { none })
}

spec fn findings_in(outcomes: [Outcome]) -> [Finding] {
  outcomes.flat_map(outcome => outcome.spot().findings)
}

spec fn forgive_only_within_loops(outcomes: [Outcome], outline: [Ends]) -> Bool {
  every outcome in outcomes {
    outcome is :reported(_) or outcome.spot().is_on_one_loop(outline)
  }
}

spec fn Spot.is_on_one_loop(self, outline: [Ends]) -> Bool {
  opaque

  any chain: [Ends] {
    terms.is_loop_of(chain, outline) and every finding in @findings {
      every edge in finding.edges { chain.has(facing(@rule, edge.ends())) }
    }
  }
}

spec fn has_each_pair_once(rule: Rule, findings: [Finding]) -> Bool {
  every i in 0..findings.size {
    every j in 0..i { not is_same_pair(rule, findings[j].edges, findings[i].edges) }
  }
}

// A margin's edges are of different layers, so two that are swapped are another pair.
spec fn is_same_pair(rule: Rule, a: [Edge], b: [Edge]) -> Bool {
  a == b or (rule is not :enclosure(_) and a is [first, second] and b == [second, first])
}

// Whether its line goes from its first edge to its last, which are the same if it has only one.
spec fn Finding.ends_on_its_edges(self) -> Bool {
  @edges.first() is some(first)
    and first.spans(@line.measure.from)
    and @edges.last() is some(last)
    and last.spans(@line.measure.to)
}

spec fn Edge.spans(self, point: plane.Point) -> Bool {
  lies_between(point, @start.point, @end.point)
}

// An edge, turned if need be to have on its left the space that a width or a spacing measures.
spec fn facing(rule: Rule, edge: Ends) -> Ends {
  if rule is :spacing(_) { edge.turned() } else { edge }
}

spec fn Edge.ends(self) -> Ends { Ends { start: @start.point, end: @end.point } }

spec fn Material.outline_for(self, rule: Rule) -> [Ends] {
  @boundary.map(edge => facing(rule, edge.ends()))
}

spec fn Finding.goes_straight_across(self, rule: Rule, outline: [Ends]) -> Bool {
  @reason is not :too_close
    or (@edges is [a, b]
      and terms.goes_straight_across(
        @line.measure.from,
        @line.measure.to,
        facing(rule, a.ends()),
        facing(rule, b.ends()),
        outline,
      ))
}

spec fn cross_no_edge(findings: [Finding], outline: [Ends]) -> Bool {
  every finding in findings {
    finding.reason is not :too_close
      or terms.crosses_nothing(finding.line.measure.from, finding.line.measure.to, outline)
  }
}

// Each finding is either uncovered, or runs to the rim of one tier of the outer layer's pieces.
spec fn are_measured_to_rims(
  findings: [Finding],
  inner: [Segment],
  tiers: [List<Segment>],
) -> Bool {
  every finding in findings {
    finding.reason is :uncovered
      or (finding.edges is [_, outer] and any tier in tiers {
        rim_terms.runs_to_rim(finding.reason, finding.line.measure, outer.ends(), inner, tier)
      })
  }
}

// A finding that's about distance has to be under the limit.
spec fn Finding.is_under_if_said(self, limit: Int) -> Bool {
  @reason is :sharp_corner | :uncovered
    or are_closer_than(@line.measure.from, @line.measure.to, limit)
}

// A margin has no corners. Any other rule's are where their edges meet, and are under its angle.
spec fn Finding.is_sharp_if_said(self, rule: Rule) -> Bool {
  @reason is not :sharp_corner
    or (rule is :width(minimum) | :spacing(minimum)
      and @edges is [a, b]
      and @line.measure.from == @line.measure.to
      and terms.meet_sharply(
        facing(rule, a.ends()),
        facing(rule, b.ends()),
        @line.measure.from,
        minimum.angle,
      ))
}

spec fn shows_pair(rule: Rule, findings: [Finding], a: Ends, b: Ends) -> Bool {
  opaque

  any finding in findings {
    finding.edges is [first, second]
      and facing(rule, first.ends()) == a
      and facing(rule, second.ends()) == b
  }
}

spec fn has_every_violation(
  rule: Rule,
  min_angle: Int,
  findings: [Finding],
  outline: [Ends],
) -> Bool {
  every i, a in outline {
    every j, b in outline {
      not terms.is_violation(outline, i, j, rule.distance(), min_angle)
        or shows_pair(rule, findings, a, b)
        or shows_pair(rule, findings, b, a)
    }
  }
}

// The bare edges are those that bound what's uncovered.
spec fn shows_every_bare_edge(findings: [Finding], uncovered: [Segment]) -> Bool {
  every edge in outline_of(uncovered) { shows_bare(findings, edge) }
}

spec fn shows_bare(findings: [Finding], edge: Ends) -> Bool {
  opaque

  any finding in findings {
    finding.reason is :uncovered and finding.edges is [only] and only.ends() == edge
  }
}

spec fn has_every_thin_margin(
  rule: Rule,
  findings: [Finding],
  inner: [Segment],
  outer: [Segment],
  outline: [Ends],
) -> Bool {
  every i, a in inner {
    every j, b in outer {
      not terms.is_margin_violation(outline, i, inner.size + j, rule.distance())
        or shows_pair(rule, findings, a.ends(), b.ends())
    }
  }
}

spec fn has_every_thin_rim(
  rule: Rule,
  findings: [Finding],
  inner: [Segment],
  outer: [Segment],
  tiers: [List<Segment>],
) -> Bool {
  every depth, tier in tiers {
    every i, a in inner {
      every j, b in tier {
        not rim_terms.is_too_near(inner, tiers, depth, i, j, rule.distance())
          or not rim_terms.is_held_to(inner, outer, tiers, i, b)
          or shows_pair(rule, findings, a.ends(), b.ends())
      }
    }
  }
}

// A rule gives the same spots whatever its allowance is. A spot that one allowance forgives is
// forgiven by any larger one, and needs the same.
pub proof fn allowance_only_forgives(strict: Rule, lenient: Rule, materials: Map<Text, Material>) {
  require lenient.only_allows_more_than(strict)
  claim if check_rule(lenient, materials) returns after
      and check_rule(strict, materials) returns before {
    only_forgive_more(after, before)
  }

  if strict is :width(minimum) | :spacing(minimum)
      and materials.get(minimum.layer) is some(material)
      and material.edges_for(strict) returns edges
      and judging.Scene(edges) returns scene
      and scene.narrows(minimum.distance, minimum.angle) returns found
      and Marks(found, edges, minimum.distance) returns marks {
    outcomes_only_forgive_more(strict, lenient, marks, materials)
  }
}

spec fn Rule.only_allows_more_than(self, other: Rule) -> Bool {
  (self, other) is (:width(a), :width(b)) | (:spacing(a), :spacing(b))
    and a.tip_allowance >= b.tip_allowance
    and (a.layer, a.distance, a.angle) == (b.layer, b.distance, b.angle)
}

spec fn only_forgive_more(lenient: [Outcome], strict: [Outcome]) -> Bool {
  lenient.size == strict.size
    and every i in 0..strict.size { only_forgives_more(lenient[i], strict[i]) }
}

spec fn only_forgives_more(lenient: Outcome, strict: Outcome) -> Bool {
  opaque

  (a, b) = (lenient.spot(), strict.spot())
  a.line == b.line
    and a.labels == b.labels
    and a.findings == b.findings
    and (strict.need() is none or lenient.need() == strict.need())
}
