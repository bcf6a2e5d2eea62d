// Checks labeled polygons for parts that are too thin, too close together or too near the edge of
// what should enclose them. All of its decisions are made in exact arithmetic.

pub module

part layers, rules, lines, trouble, outcomes, promises, proofs/necks

import big
import ./checks/findings as judging
import ./checks/margins { MarginFindings }
import ./checks/rim_margins
import ./checks/rim_terms
import ./checks/rims
import ./checks/spots { Marks }
import ./checks/terms { margin_outline }
import ./checks/tips { Loops }
import ./geometry/angle
import ./geometry/boundary { are_sound, checked, has_no_repeats, is_boundary, outline_of }
import ./geometry/measure { Measure, are_closer_than, is_shorter }
import ./geometry/nearby { Area, Index }
import ./geometry/number { Number }
import ./geometry/plane { Ends, lies_between }
import ./geometry/region
import ./geometry/segment { Segment }

// Input that can't be checked. A polygon's position counts from 0 in its layer.
pub type Problem = unknown_layer(Text) | duplicate_layer(Text) | no_area(EmptyPolygon)

pub data EmptyPolygon { layer: Text, position: Size, label: Text }

Problem is Shown {
  fn text(self) -> Text {
    match self {
      :unknown_layer(name) => "a rule names the layer \"{name}\", which isn't given"
      :duplicate_layer(name) => "more than one layer is named \"{name}\""
      :no_area(EmptyPolygon { layer, position, label }) => {
        "polygon {position} of the layer \"{layer}\", labeled \"{label}\", has no area"
      }
    }
  }
}

// Returns the trouble spots of each rule in turn, apart from the tips that it forgives. It's empty
// if the layers pass.
pub fn check(layers: [Layer], rules: [Rule]) -> List<Spot> fails Problem {
  claim if check_rules(layers, rules) returns outcomes {
    succeeds and result == reported_in(outcomes)
  }

  var reported = List<Spot>()
  for outcome in take check_rules(layers, rules) {
    if take outcome is :reported(spot) { reported.push(spot) }
  }

  reported
}

// Returns just the spots that check leaves out, in the order that it would have given them. It
// refuses the same input.
pub fn forgiven(layers: [Layer], rules: [Rule]) -> List<ForgivenSpot> fails Problem {
  claim if check_rules(layers, rules) returns outcomes {
    succeeds and result == forgiven_in(outcomes)
  }

  var let_through = List<ForgivenSpot>()
  for outcome in take check_rules(layers, rules) {
    if take outcome is :forgiven(tip) { let_through.push(tip) }
  }

  let_through
}

fn check_rules(layers: [Layer], rules: [Rule]) -> List<Outcome> {
  // So each rule's spots keep its promises, and none of them is left out.
  claim if fuse_layers(layers, rules) returns fused {
    succeeds and result == rules.flat_map(rule => check_rule(rule, fused))
  }

  materials = fuse_layers(layers, rules)
  rules.flat_map(rule => check_rule(rule, materials))
}

// Fuses each layer that a rule names, once.
fn fuse_layers(layers: [Layer], rules: [Rule]) -> Map<Text, Material> {
  var positions = Map<Text, Size>()
  for position, layer in layers {
    if positions.has(layer.name) { fail Problem.duplicate_layer(layer.name) }
    positions[layer.name] = position
  }

  var materials = Map<Text, Material>()
  for name in rules.flat_map(rule => rule.layer_names()) {
    position = positions.get(name) else fail Problem.unknown_layer(name)
    if not materials.has(name) { materials[name] = Material(layers[position]) }
  }

  materials
}

fn material_named(materials: Map<Text, Material>, name: Str) -> read Material {
  materials.get(name) else panic("every layer that a rule names has been fused")
}

fn check_rule(rule: Rule, materials: Map<Text, Material>) -> List<Outcome> {
  claim keeps_promises(rule, result, materials)

  match rule {
    :width(minimum) | :spacing(minimum) => {
      edges = material_named(materials, minimum.layer).edges_for(rule)
      check_minimum(rule, minimum.angle, edges, materials)
    }
    :enclosure(enclosure) => {
      inner = material_named(materials, enclosure.inner).boundary
      outer = material_named(materials, enclosure.outer).boundary
      uncovered = margins.uncovered_by(inner, outer)
      if enclosure.ignore_holes {
        check_rim_margin(rule, inner, outer, uncovered, materials)
      } else {
        check_margin(rule, inner, outer, uncovered, materials)
      }
    }
  }
}

// A gap is a neck of the empty space, whose boundary is the material's with each edge turned
// around.
fn Material.edges_for(self, rule: Rule) -> List<Segment> {
  claim outline_of(result) == @outline_for(rule) and is_boundary(result)

  if rule is :spacing(_) { @boundary.map(edge => edge.reversed()) } else { @boundary }
}

// Checks a width or a spacing.
fn check_minimum(
  rule: Rule,
  min_angle: Degrees,
  edges: [Segment],
  materials: Map<Text, Material>,
) -> List<Outcome> {
  proved require rule is :width(minimum) | :spacing(minimum) and minimum.angle == min_angle
  proved require is_boundary(edges)
  claim keeps_common_promises(rule, result)
  claim keeps_minimum_promises(rule, min_angle, result, outline_of(edges))

  found = judging.Scene(edges).narrows(rule.distance(), min_angle)
  outcomes = outcomes_of(rule, Marks(found, edges, rule.distance()), materials)
  proof narrows_are_shown(rule, min_angle, found, edges, findings_in(outcomes))
  outcomes
}

fn check_margin(
  rule: Rule,
  inner: [Segment],
  outer: [Segment],
  uncovered: [Segment],
  materials: Map<Text, Material>,
) -> List<Outcome> {
  proved require rule is :enclosure(_)
  proved require is_boundary(inner) and is_boundary(outer) and is_boundary(uncovered)
  claim keeps_common_promises(rule, result)
    and shows_every_bare_edge(findings_in(result), uncovered)
  claim keeps_margin_promises(rule, findings_in(result), inner, outer, uncovered)

  measured = margins.measure(inner, outer, uncovered, rule.distance())
  marks = Marks(measured.found, measured.edges.all, rule.distance())
  outcomes = outcomes_of(rule, marks, materials)
  proof margins_are_shown(rule, inner, outer, uncovered, measured, findings_in(outcomes))
  outcomes
}

// Checks a margin that ignores holes.
fn check_rim_margin(
  rule: Rule,
  inner: [Segment],
  outer: [Segment],
  uncovered: [Segment],
  materials: Map<Text, Material>,
) -> List<Outcome> {
  proved require rule is :enclosure(_) and is_boundary(inner) and is_boundary(uncovered)
  claim keeps_common_promises(rule, result)
    and shows_every_bare_edge(findings_in(result), uncovered)
  claim keeps_rim_promises(rule, findings_in(result), inner, outer)

  tiers = rims.tiers_of(outer)
  measured = rim_margins.measure(inner, outer, tiers, uncovered, rule.distance())

  // The uncovered edges around a hole can touch an inner edge, and there's no finding for that.
  marks = Marks(measured.found, measured.edges.all, rule.distance()).with_junctions()
  outcomes = outcomes_of(rule, marks, materials)
  proof rim_margins_are_shown(rule, inner, outer, tiers, uncovered, measured, findings_in(outcomes))
  outcomes
}
