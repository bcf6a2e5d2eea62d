// Merges a rule's findings into the spots that a caller gets, and decides which are forgiven.

part of necks

type Outcome = reported(Spot) | forgiven(ForgivenSpot)

fn outcomes_of(rule: Rule, take marks: Marks, materials: Map<Text, Material>) -> List<Outcome> {
  spec found = (old marks).findings
  spec edges = (old marks).edges

  proved require judging.are_justified(found, rule.distance())
  proved require are_sound(edges) and judging.end_on_their_edges(found, edges)
  claim every outcome in result { outcome.spot().rule == rule }
  claim forgive_only_within_loops(result, outline_of(edges))
  claim if (old marks).merged() returns parts and loops_for(rule, edges) returns known {
    result.size == parts.size and every i in 0..parts.size {
      outcome_of(rule, parts[i], edges, materials, known) returns _
        and result[i] == outcome_of(rule, parts[i], edges, materials, known)
    }
  }

  claim is_shown(rule, found, edges, findings_in(result))

  segments = marks.edges
  groups = marks.merged()
  loops = loops_for(rule, segments)
  merged = groups.map(group => outcome_of(rule, group, segments, materials, loops))
  proof flattens_alike(rule, groups, merged, edges)
  proof permutation_map(
    groups.flat_map(group => group),
    found,
    finding => described(rule, finding, edges),
  )
  merged
}

// A rule that forgives nothing doesn't pay for finding the loops.
fn loops_for(rule: Rule, edges: [Segment]) -> Loops? {
  if rule.tip_allowance() > 0 { Loops(edges) } else { none }
}

fn outcome_of(
  rule: Rule,
  group: [judging.Finding],
  edges: [Segment],
  materials: Map<Text, Material>,
  loops: Loops?,
) -> Outcome {
  proved require judging.are_justified(group, rule.distance())
  proved require are_sound(edges) and judging.end_on_their_edges(group, edges)
  proved require if loops is some(known) { known.edges == edges and rule.tip_allowance() > 0 }
  claim result.spot() == spot_of(rule, group, edges, materials)
  claim result.need() == loops?.need_of(group, rule.distance(), rule.tip_allowance())
  claim result is :reported(_) or result.spot().is_on_one_loop(outline_of(edges))

  spot = spot_of(rule, group, edges, materials)
  least_allowance =
    loops?.need_of(group, rule.distance(), rule.tip_allowance()) else return :reported(spot)
  prove every members: [Size] {
    if tips.is_loop_through(members, group, edges) { spot.is_on_one_loop(outline_of(edges)) }
  } by {
    loop_is_shown(spot, group, edges, members)
  }

  :forgiven(ForgivenSpot { spot, least_allowance })
}

fn spot_of(
  rule: Rule,
  group: [judging.Finding],
  edges: [Segment],
  materials: Map<Text, Material>,
) -> Spot {
  proved require judging.are_justified(group, rule.distance())
  proved require are_sound(edges) and judging.end_on_their_edges(group, edges)
  claim result.rule == rule and result.line.measure == spots.shortest_line(group)
  claim result.labels == labels_of(rule.layer_names(), group, materials)
  claim result.findings == group.map(finding => described(rule, finding, edges))

  prove every finding in group { described(rule, finding, edges).ends_on_its_edges() } by {
    segment.spans_between_ends(edges[finding.first], finding.line.from)
    segment.spans_between_ends(edges[finding.second], finding.line.to)
  }

  Spot {
    rule,
    line: MeasuringLine { measure: spots.shortest_line(group) },
    labels: labels_of(rule.layer_names(), group, materials),
    findings: group.map(finding => describe(rule, finding, edges)),
  }
}

fn labels_of(
  names: [Text],
  group: [judging.Finding],
  materials: Map<Text, Material>,
) -> List<Text> {
  var labels = Set<Text>()
  for name in names {
    drawn = material_named(materials, name).drawn
    for finding in group {
      labels.extend(drawn.labels_at(finding.line.from))
      labels.extend(drawn.labels_at(finding.line.to))
    }
  }

  labels.keys().sorted()
}

// Edges that were turned to face empty space are turned back, so that the material is on their
// left.
fn describe(rule: Rule, finding: judging.Finding, edges: [Segment]) -> Finding {
  claim result == described(rule, finding, edges)

  first = edges[finding.first]
  second = edges[finding.second]
  shown: (Medium, List<Segment>) = match rule {
    :width(_) => (:material, [first, second])
    :spacing(_) => (:empty_space, [first.reversed(), second.reversed()])
    :enclosure(_) if finding.reason is :uncovered => (:empty_space, [first])
    :enclosure(_) => (:material, [first.reversed(), second])
  }

  (between, pair) = shown
  line = MeasuringLine { measure: finding.line }
  Finding { reason: finding.reason, between, edges: pair.map(edge => Edge.of(edge)), line }
}
