// Short ways to give the package a drawing, and to read its answer. The tests' layers are "ink" and
// "card".

import necks { Distance, Layer, Polygon, Rule, Spot }

pub fn ink_alone(take polygons: List<Polygon>) -> List<Layer> { [Layer { name: "ink", polygons }] }

pub fn ink_on_card(take ink: List<Polygon>, take card: List<Polygon>) -> List<Layer> {
  ink_alone(ink) + [Layer { name: "card", polygons: card }]
}

pub fn punched(take polygon: Polygon, left: Int, bottom: Int, right: Int, top: Int) -> Polygon {
  polygon.with_hole([(left, bottom), (right, bottom), (right, top), (left, top)])
}

pub fn margin_of(margin: Distance, ignore_holes: Bool = false) -> Rule {
  necks.min_margin("ink", "card", margin, ignore_holes)
}

pub fn spots(take ink: List<Polygon>, take rule: Rule) -> List<Spot> {
  necks.check(ink_alone(ink), [rule])
}

// A margin forgives nothing, so this checks that too.
pub fn spots_on(ink: [Polygon], card: [Polygon], rules: [Rule]) -> List<Spot> {
  layers = ink_on_card(ink, card)
  expect necks.forgiven(layers, rules).is_empty()
  necks.check(layers, rules)
}

pub fn lines(found: [Spot]) -> List<Text> { found.map(spot => "{spot.line}") }

// Returns each spot's line, and how many findings it has.
pub fn counted_lines(found: [Spot]) -> List<Text> {
  found.map(spot => "{spot.line} of {spot.findings.size}")
}
