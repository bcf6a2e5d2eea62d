import necks { Layer, Polygon, min_spacing, min_width }
import ./helpers { counted_lines, ink_alone, lines, spots }

test "a neck is reported with its edges, its line and what's between them" {
  bells: List<Polygon> = [
    Polygon.rectangle("left", 0, 0, 20, 20),
    Polygon.rectangle("bar", 10, 8, 50, 12),
    Polygon.rectangle("right", 40, 0, 60, 20),
  ]

  expect spots(bells, min_width("ink", 4)).is_empty()
  [spot] = spots(bells, min_width("ink", 5)) else panic("there's one neck")
  expect "{spot}" == "width 5 of ink: 4.00 from (30, 8) to (30, 12), at bar"
  expect spot.findings.map(finding => (finding.reason, finding.between))
    == [(:too_close, :material)]
  expect spot.findings[0].edges.map(edge => "{edge}")
    == ["(20, 8) to (40, 8)", "(40, 12) to (20, 12)"]
  expect spots(bells, min_spacing("ink", 5)).is_empty()
}

test "a gap is reported between two polygons, and inside one" {
  pair: List<Polygon> = [
    Polygon.rectangle("b", 0, 0, 20, 20),
    Polygon.rectangle("a", 23, 0, 43, 20),
  ]
  [spot] = spots(pair, min_spacing("ink", 4)) else panic("there's one gap")
  expect "{spot}" == "spacing 4 of ink: 3.00 from (20, 10) to (23, 10), at a, b"
  expect spot.findings[0].between == :empty_space
  expect spot.findings[0].edges.map(edge => "{edge}")
    == ["(20, 0) to (20, 20)", "(23, 20) to (23, 0)"]
  expect spots(pair, min_width("ink", 4)).is_empty()

  slotted = Polygon.rectangle("plate", 0, 0, 40, 40).with_hole([(9, 9), (31, 9), (31, 12), (9, 12)])
  expect lines(spots([slotted], min_spacing("ink", 4))) == ["(20, 9) to (20, 12)"]
}

test "a slanted bar right at its limit passes, at any size" {
  k = each(1, 1001, 1 << 57)
  bar = Polygon("bar", [(0, 0), (40 * k, 30 * k), (37 * k, 34 * k), (-3 * k, 4 * k)])
  expect spots([bar], min_width("ink", 5 * k)).is_empty()
  expect spots([bar], min_width("ink", 5 * k + 1)).size == 1
}

test "coordinates and limits may be as large as an Int" {
  (low, high) = (Int.min_value(), Int.max_value())
  expect spots([Polygon.rectangle("all", low, low, high, high)], min_width("ink", high)).is_empty()
  expect spots([Polygon.rectangle("half", low, 0, high, high)], min_width("ink", high)).is_empty()
  expect spots([Polygon.rectangle("less", low, 1, high, high)], min_width("ink", high)).size == 1
}

test "corners that point at each other are measured diagonally" {
  pair: List<Polygon> = [
    Polygon.rectangle("a", 0, 0, 20, 20),
    Polygon.rectangle("b", 23, 24, 43, 44),
  ]
  expect spots(pair, min_spacing("ink", 5)).is_empty()
  expect lines(spots(pair, min_spacing("ink", 6))) == ["(20, 20) to (23, 24)"]
}

test "a gap isn't measured across a bar, or a neck across a gap" {
  bars = List.filled_by(3, i => Polygon.rectangle("bar {i}", 4 * i, 0, 4 * i + 2, 100))
  expect lines(spots(bars, min_spacing("ink", 50))) == ["(2, 50) to (4, 50)", "(6, 50) to (8, 50)"]
  expect spots(bars, min_width("ink", 50)).map(spot => spot.findings.size) == [1, 1, 1]
}

test "tips belong to the width rule, and notches to the spacing rule" {
  crown = Polygon("crown", [(0, 0), (40, 0), (40, 60), (30, 60), (20, 20), (10, 60), (0, 60)])
  expect lines(spots([crown], min_spacing("ink", 1))) == ["(20, 20) to (20, 20)"]
  expect spots([crown], min_spacing("ink", 15, angle: 28)).is_empty()
  expect spots([crown], min_spacing("ink", 15, angle: 29)).size == 1
  expect spots([crown], min_width("ink", 1)).is_empty()
  expect spots([crown], min_width("ink", 1, angle: 91)).size == 4
}

test "allowing sharp corners doesn't hide a tip that nearly touches a wall" {
  wall = Polygon.rectangle("wall", 0, -9, 40, 0)
  needle = Polygon("needle", [(20, 2), (21, 40), (19, 40)])
  expect lines(spots([wall, needle], min_spacing("ink", 3, angle: 0))) == ["(20, 0) to (20, 2)"]
}

test "pieces that touch at a point are both a neck and a gap" {
  wall = Polygon.rectangle("wall", 0, -9, 40, 0)
  diamond = Polygon("diamond", [(20, 0), (29, 9), (20, 18), (11, 9)])
  rule = each(min_width("ink", 1, angle: 0), min_spacing("ink", 1, angle: 0))
  expect lines(spots([wall, diamond], rule)) == ["(20, 0) to (20, 0)"]
}

test "a bridge of no width isn't material" {
  blocks = Polygon("blocks", [
    (0, 0),
    (200, 0),
    (200, 100),
    (400, 100),
    (400, 0),
    (600, 0),
    (600, 200),
    (400, 200),
    (400, 100),
    (200, 100),
    (200, 200),
    (0, 200),
  ])

  expect spots([blocks], each(min_width("ink", 200), min_spacing("ink", 200))).is_empty()
  expect counted_lines(spots([blocks], min_spacing("ink", 201)))
    == ["(200, 100) to (400, 100) of 1"]
}

test "a wire of three polygons names just the one that its line ends on" {
  wire: List<Polygon> = [
    Polygon.rectangle("A", 0, 0, 1000, 10),
    Polygon.rectangle("B", 1000, 0, 1010, 10),
    Polygon.rectangle("C", 1010, 0, 2010, 10),
  ]

  expect spots(wire, min_width("ink", 11)).map(spot => "{spot}")
    == ["width 11 of ink: 10.00 from (1005, 0) to (1005, 10), at B"]
}

test "a loop that crosses itself touches there" {
  bow = Polygon("bow", [(0, 0), (200, 200), (200, 0), (0, 200)])
  expect spots([bow], min_width("ink", 0, angle: 45)).is_empty()
  [spot] = spots([bow], min_width("ink", 1, angle: 45)) else panic("it's one spot")
  expect spot.findings.map(finding => (finding.reason, "{finding.line}"))
    == List.filled(2, (necks.Reason.touching, "(100, 100) to (100, 100)"))
}

test "bad input is refused, and says why" {
  expect spots([], min_width("ink", 5)).is_empty()
  expect spots([], min_width("inc", 5)) fails :unknown_layer("inc")
  expect necks.check(ink_alone([]) + ink_alone([]), []) fails :duplicate_layer("ink")
  expect spots([Polygon("dot", [(1, 1)])], min_width("ink", 5)) fails :no_area(_)
  expect "{necks.Problem.unknown_layer("inc")}" == `a rule names the layer "inc", which isn't given`
}

test "a layer that no rule names is only looked at for its name" {
  ink = ink_alone([Polygon.rectangle("bar", 0, 0, 40, 4)])
  notes = Layer { name: "notes", polygons: [Polygon("hair", [(0, 0), (9, 9)])] }
  width = min_width("ink", 5)
  expect lines(necks.check(ink + [notes], [width])) == ["(20, 0) to (20, 4)"]
  expect necks.check(ink + [notes], [width, min_width("notes", 5)]) fails :no_area(
    necks.EmptyPolygon { layer: "notes", position: 0, label: "hair" }
  )
  expect necks.check(ink + [notes, notes], [width]) fails :duplicate_layer("notes")
}

test "a refusal names the layer and the polygon" {
  empty = necks.EmptyPolygon { layer: "ink", position: 2, label: "dot" }
  expect "{necks.Problem.no_area(empty)}"
    == `polygon 2 of the layer "ink", labeled "dot", has no area`
  expect "{necks.Problem.duplicate_layer("ink")}" == `more than one layer is named "ink"`
}

test "a pair appears once for each rule that it breaks" {
  ink = ink_alone([Polygon.rectangle("bar", 0, 0, 40, 4)])
  found = necks.check(ink, [min_width("ink", 9), min_width("ink", 4), min_width("ink", 5)])
  expect found.map(spot => (spot.rule.distance(), spot.findings.size)) == [(9, 1), (5, 1)]
}
