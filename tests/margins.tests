import necks { Layer, Polygon, Reason, Spot, min_margin }

fn spots(
  take inner: List<Polygon>,
  take outer: List<Polygon>,
  margin: necks.Distance,
) -> List<Spot> {
  layers: List<Layer> = [
    Layer { name: "ink", polygons: inner },
    Layer { name: "card", polygons: outer },
  ]
  necks.check(layers, [min_margin("ink", "card", margin)])
}

fn card() -> Polygon { Polygon.rectangle("card", 0, 0, 100, 100) }

fn count(spot: Spot, reason: Reason) -> Int {
  spot.findings.count(finding => finding.reason == reason)
}

test "a margin is measured from the inner edge to the outer one" {
  logo = Polygon.rectangle("logo", 30, 3, 50, 50)
  expect spots([logo], [card()], 3).is_empty()
  [spot] = spots([logo], [card()], 4) else panic("one side is too near")
  expect "{spot}" == "margin 4 of card around ink: 3.00 from (40, 3) to (40, 0), at card, logo"
  expect spot.findings.map(finding => finding.between) == [:material]
  expect spot.findings[0].edges.map(edge => "{edge}")
    == ["(30, 3) to (50, 3)", "(0, 0) to (100, 0)"]
}

test "a margin that's too small all round is one spot" {
  found = spots([Polygon.rectangle("logo", 3, 2, 97, 97)], [card()], 4)
  expect found.map(spot => (spot.findings.size, spot.line.length())) == [(4, 2.0)]
}

test "a hole in the outer layer needs a margin too, and a seam in it doesn't" {
  logo = Polygon.rectangle("logo", 30, 30, 50, 50)
  punched = card().with_hole([(53, 54), (60, 54), (60, 60), (53, 60)])
  expect spots([logo], [punched], 5).is_empty()
  expect spots([logo], [punched], 6).map(spot => "{spot.line}") == ["(50, 50) to (53, 54)"]

  halves: List<Polygon> = [
    Polygon.rectangle("a", 0, 0, 40, 100),
    Polygon.rectangle("b", 40, 0, 100, 100),
  ]
  expect spots([logo], halves, 30).is_empty()
}

test "edges that are flush pass only a margin of 0" {
  logo = Polygon.rectangle("logo", 30, 0, 50, 50)
  expect spots([logo], [card()], 0).is_empty()
  expect spots([card()], [card()], 0).is_empty()
  expect spots([logo], [card()], 1).map(spot => count(spot, :touching)) == [3]
}

test "a shape that sticks out is one spot, whatever the margin" {
  found = spots([Polygon.rectangle("logo", 30, -9, 70, 50)], [card()], each(0, 1, 20))
  expect found.map(spot => (count(spot, :uncovered), count(spot, :too_close))) == [(4, 0)]
  expect found[0].labels == ["card", "logo"] and found[0].line.length() == 0.0
}

test "a shape that's wholly outside is reported, however far away it is" {
  stray = Polygon.rectangle("stray", 500, 500, 510, 510)
  found = spots([stray], [card()][..each(0, 1)], each(0, 5))
  expect found.map(spot => (spot.labels.join(" "), count(spot, :uncovered))) == [("stray", 4)]
  expect found[0].findings.all(
    finding => finding.edges.size == 1 and finding.between == :empty_space
  )
}

test "a hole under the inner shape leaves it uncovered" {
  punched = card().with_hole([(48, 48), (52, 48), (50, 52)])
  found = spots([Polygon.rectangle("logo", 20, 20, 80, 80)], [punched], 5)
  expect found.map(spot => count(spot, :uncovered)) == [3]
}

test "a shape that abuts the outer layer from outside is uncovered, and has no margin to measure" {
  logo = Polygon.rectangle("logo", 2, 0, 9, 7)
  [spot] = spots([logo], [Polygon.rectangle("card", 6, 7, 9, 9)], 3) else panic("it's one spot")
  expect count(spot, :uncovered) == 4 and count(spot, :touching) > 0
  expect count(spot, :too_close) == 0
}

test "a corner that touches the middle of an uncovered edge is in the same spot" {
  tooth = Polygon("tooth", [(7, 7), (4, 7), (5, 4)])
  found = spots([Polygon.rectangle("logo", 7, 5, 9, 12)], [tooth], 1)
  expect found.map(spot => (count(spot, :uncovered), count(spot, :touching))) == [(4, 2)]
}
