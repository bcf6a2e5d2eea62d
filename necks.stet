// Checks labeled polygons for parts that are too thin, too close together or too near the edge of
// what should enclose them. All of its decisions are made in exact arithmetic.

pub module

part layers, rules, lines, trouble, promises, proofs/necks

import big
import ./checks/findings as judging
import ./checks/margins { MarginFindings, uncovered_by }
import ./checks/rim_margins
import ./checks/rims
import ./checks/spots { Marks }
import ./checks/terms { margin_outline }
import ./checks/tips { Loops }
import ./geometry/angle
import ./geometry/boundary { are_sound, checked, has_no_repeats, outline_of }
import ./geometry/measure { Measure, is_shorter }
import ./geometry/nearby { Area, Index }
import ./geometry/number { Number }
import ./geometry/plane { Ends, lies_between }
import ./geometry/region
import ./geometry/segment { Segment }

// Input that can't be checked. A polygon's position counts from 0 in its layer.
pub type Problem = unknown_layer(Text) | duplicate_layer(Text) | no_area(EmptyPolygon)

pub data EmptyPolygon { layer: Text, position: Size, label: Text }

Problem is Shown {
  fn text(self) -> Text {
    match self {
      :unknown_layer(name) => "a rule names the layer \"{name}\", which isn't given"
      :duplicate_layer(name) => "more than one layer is named \"{name}\""
      :no_area(EmptyPolygon { layer, position, label }) => {
        "polygon {position} of the layer \"{layer}\", labeled \"{label}\", has no area"
      }
    }
  }
}

// Returns the trouble spots of each rule in turn, apart from the tips that it forgives. It's empty
// if the layers pass.
pub fn check(layers: [Layer], rules: [Rule]) -> List<Spot> fails Problem {
  claim if check_rules(layers, rules) returns outcomes {
    succeeds and result == reported_in(outcomes)
  }

  var reported = List<Spot>()
  for outcome in take check_rules(layers, rules) {
    if take outcome is :reported(spot) { reported.push(spot) }
  }

  reported
}

// Returns just the spots that check leaves out, in the order that it would have given them. It
// refuses the same input.
pub fn forgiven(layers: [Layer], rules: [Rule]) -> List<ForgivenSpot> fails Problem {
  claim if check_rules(layers, rules) returns outcomes {
    succeeds and result == forgiven_in(outcomes)
  }

  var let_through = List<ForgivenSpot>()
  for outcome in take check_rules(layers, rules) {
    if take outcome is :forgiven(tip) { let_through.push(tip) }
  }

  let_through
}

fn check_rules(layers: [Layer], rules: [Rule]) -> List<Outcome> {
  // So check_rule's claims hold of each rule's spots, and none of those is left out.
  claim if fuse_layers(layers, rules) returns fused {
    succeeds and result == rules.flat_map(rule => check_rule(rule, fused))
  }

  materials = fuse_layers(layers, rules)
  rules.flat_map(rule => check_rule(rule, materials))
}

// Fuses each layer that a rule names, once.
fn fuse_layers(layers: [Layer], rules: [Rule]) -> Map<Text, Material> {
  var positions = Map<Text, Size>()
  for position, layer in layers {
    if positions.has(layer.name) { fail Problem.duplicate_layer(layer.name) }
    positions[layer.name] = position
  }

  var materials = Map<Text, Material>()
  for name in rules.flat_map(rule => rule.layer_names()) {
    position = positions.get(name) else fail Problem.unknown_layer(name)
    if not materials.has(name) { materials[name] = Material(layers[position]) }
  }

  materials
}

fn material_named(materials: Map<Text, Material>, name: Str) -> read Material {
  materials.get(name) else panic("every layer that a rule names has been fused")
}

fn check_rule(rule: Rule, materials: Map<Text, Material>) -> List<Outcome> {
  claim every outcome in result { outcome.spot().rule == rule }
  claim has_each_pair_once(rule, findings_in(result))
  claim every finding in findings_in(result) { finding.is_sharp_if_said(rule) }
  claim match rule {
    :width(minimum) | :spacing(minimum) => materials.get(minimum.layer) is some(material)
      and (every finding in findings_in(result) {
        finding.goes_straight_across(rule, material.outline_for(rule))
      })
      and cross_no_edge(findings_in(result), material.outline_for(rule))
      and forgive_only_within_loops(result, material.outline_for(rule))
      and has_every_violation(rule, findings_in(result), material.outline_for(rule), minimum)
    :enclosure(Enclosure { inner, outer, ignore_holes: true, .. }) => materials.get(inner)
        is some(inside)
      and materials.get(outer) is some(outside)
      and are_measured_to_rims(
        findings_in(result),
        inside.boundary,
        rims.tiers_of(outside.boundary),
      )
      and has_every_thin_rim(
        rule,
        findings_in(result),
        inside.boundary,
        outside.boundary,
        rims.tiers_of(outside.boundary),
      )
      and every edge in outline_of(region.subtract(inside.boundary, outside.boundary)) {
        shows_bare(findings_in(result), edge)
      }
    :enclosure(Enclosure { inner, outer, .. }) => materials.get(inner) is some(inside)
      and materials.get(outer) is some(outside)
      and cross_no_edge(
        findings_in(result),
        margin_outline(
          outline_of(inside.boundary),
          outline_of(outside.boundary),
          outline_of(region.subtract(inside.boundary, outside.boundary)),
        ),
      )
      and has_every_margin_fault(
        rule,
        findings_in(result),
        outline_of(inside.boundary),
        outline_of(outside.boundary),
        outline_of(region.subtract(inside.boundary, outside.boundary)),
      )
  }

  match rule {
    :width(minimum) | :spacing(minimum) => {
      edges = material_named(materials, minimum.layer).edges_for(rule)
      found = judging.Scene(edges).narrows(minimum.distance, minimum.angle)
      merged = outcomes_of(rule, Marks(found, edges, minimum.distance), materials)
      proof narrows_are_shown(rule, minimum, found, edges, findings_in(merged))
      merged
    }
    :enclosure(Enclosure { inner, outer, margin, ignore_holes: true }) => {
      inside = material_named(materials, inner).boundary
      outside = material_named(materials, outer).boundary
      tiers = rims.tiers_of(outside)
      measured = rim_margins.measure(inside, outside, tiers, margin)

      // An uncovered edge around a hole can touch an inner edge, and there's no finding for that.
      marks = Marks(measured.found, measured.edges.all, margin).with_junctions()
      merged = outcomes_of(rule, marks, materials)
      proof rim_margins_are_shown(
        rule,
        inside,
        outside,
        tiers,
        uncovered_by(inside, outside),
        measured,
        findings_in(merged),
      )
      merged
    }
    :enclosure(Enclosure { inner, outer, margin, .. }) => {
      inside = material_named(materials, inner).boundary
      outside = material_named(materials, outer).boundary
      measured = margins.measure(inside, outside, margin)
      merged = outcomes_of(rule, Marks(measured.found, measured.edges.all, margin), materials)
      proof margins_are_shown(
        rule,
        inside,
        outside,
        uncovered_by(inside, outside),
        measured,
        findings_in(merged),
      )
      merged
    }
  }
}

// A gap is a neck of the empty space, whose boundary is the material's with each edge turned
// around.
fn Material.edges_for(self, rule: Rule) -> List<Segment> {
  claim outline_of(result) == @outline_for(rule) and are_sound(result) and has_no_repeats(result)

  if rule is :spacing(_) { @boundary.map(edge => edge.reversed()) } else { @boundary }
}
