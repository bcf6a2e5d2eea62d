// Examples of margins that ignore holes.

import necks { Enclosure, Polygon, Reason, Rule, Spot, min_margin, min_width }
import ./helpers { counted_lines, margin_of, punched, spots_on }

fn ordinary(margin: necks.Distance = 30) -> Rule { margin_of(margin) }
fn to_rim(margin: necks.Distance = 30) -> Rule { margin_of(margin, ignore_holes: true) }

fn blank() -> Polygon { Polygon.rectangle("tag", 0, 0, 850, 550) }
fn tag() -> Polygon { punched(blank(), 60, 245, 120, 305) }

fn logo(left: Int = 130, bottom: Int = 100, right: Int = 750, top: Int = 450) -> Polygon {
  Polygon.rectangle("logo", left, bottom, right, top)
}

fn reasons(spot: Spot) -> List<Reason> { spot.findings.map(finding => finding.reason) }

test "ink may come right up to a hole" {
  expect counted_lines(spots_on([logo()], [tag()], [ordinary()]))
    == ["(130, 275) to (120, 275) of 1"]
  expect spots_on([logo(left: each(130, 120))], [tag()], [to_rim()]).is_empty()
}

test "ink that's too near the rim is reported, and ink right at the margin passes" {
  expect spots_on([logo(right: 830)], [tag()], [ordinary()]).size == 2
  expect spots_on([logo(right: 830)], [tag()], [to_rim()]).map(spot => "{spot}")
    == ["margin 30 of card around ink: 20.00 from (830, 275) to (850, 275), at logo, tag"]
  expect counted_lines(spots_on([logo(right: 821)], [tag()], [to_rim()]))
    == ["(821, 275) to (850, 275) of 1"]
  expect spots_on([logo(right: 820)], [tag()], [to_rim()]).is_empty()
}

test "other rules still see the holes" {
  width = "width 70 of card: 60.00 from (0, 275) to (60, 275), at tag"
  expect spots_on([logo()], [tag()], [to_rim(), ordinary(11), min_width("card", 70)])
      .map(spot => "{spot}")
    == ["margin 11 of card around ink: 10.00 from (130, 275) to (120, 275), at logo, tag", width]
  expect spots_on([logo()], [tag()], [to_rim(), ordinary(10), min_width("card", 70)])
      .map(spot => "{spot}")
    == [width]
}

test "an open notch is part of the rim" {
  notched = Polygon("tag", [
    (0, 0),
    (850, 0),
    (850, 550),
    (0, 550),
    (0, 305),
    (120, 305),
    (120, 245),
    (0, 245),
  ])
  expect counted_lines(spots_on([logo()], [notched], [each(ordinary(), to_rim())]))
    == ["(130, 275) to (120, 275) of 1"]
}

test "a hole that touches the rim is still a hole" {
  card = blank().with_hole([(0, 275), (120, 245), (120, 305)])
  expect spots_on([logo()], [card], [ordinary()]).map(spot => spot.line.length()) == [10.0]
  expect spots_on([logo()], [card], [to_rim()]).is_empty()
}

test "a spot at both a hole and the rim keeps just the rim's findings" {
  card = punched(blank(), 60, 40, 120, 100)
  expect counted_lines(spots_on([logo(bottom: 20)], [card], [ordinary()]))
    == ["(130, 70) to (120, 70) of 2"]
  expect counted_lines(spots_on([logo(bottom: 20)], [card], [to_rim()]))
    == ["(440, 20) to (440, 0) of 1"]
}

test "each tag has its own rim" {
  ink: List<Polygon> = [logo(), Polygon.rectangle("logo 2", 1030, 100, 1650, 535)]
  second = punched(Polygon.rectangle("tag 2", 900, 0, 1750, 550), 960, 245, 1020, 305)
  expect spots_on(ink, [tag(), second], [ordinary()]).size == 3
  expect spots_on(ink, [tag(), second], [to_rim()]).map(spot => "{spot}")
    == ["margin 30 of card around ink: 15.00 from (1340, 535) to (1340, 550), at logo 2, tag 2"]
}

test "ink over a hole is still uncovered" {
  found = spots_on([logo(left: each(50, 119))], [tag()], [to_rim(each(0, 30))])
  expect found.map(spot => reasons(spot)) == [List.filled(4, Reason.uncovered)]
}

test "a covered hole is in the spot of a thin margin that its corner touches" {
  card = blank().with_hole([(820, 260), each((830, 275), (829, 275)), (820, 290)])
  is_touching = card.holes[0][1].x == 830
  expect spots_on([logo(right: 830)], [card], [to_rim()]).map(spot => spot.findings.size)
    == if is_touching { [4] } else { [1, 3] }
}

test "ink past the rim is reported as by any margin" {
  (ink, margin) = (logo(200, 100, each(850, 900)), each(0, 30))
  expect spots_on([ink], [tag()], [to_rim(margin)]).map(spot => spot.findings)
    == spots_on([ink], [tag()], [ordinary(margin)]).map(spot => spot.findings)
}

test "neither a slot nor a piece in it hides the rim" {
  card: List<Polygon> = [
    punched(blank(), 5, 10, 20, 540),
    Polygon.rectangle("strip", 10, 15, 15, 535),
  ]
  expect counted_lines(spots_on([logo(left: 25)], card[..each(1, 2)], [to_rim()]))
    == ["(25, 275) to (0, 275) of 1"]
  expect spots_on([logo(left: 30)], card[..each(1, 2)], [to_rim()]).is_empty()
}

test "ink on a piece in a slot hides other ink from the rim" {
  card: List<Polygon> = [
    punched(Polygon.rectangle("card", 0, 0, 1000, 1000), 5, 100, 45, 900),
    Polygon.rectangle("piece", 10, 110, 40, 890),
  ]

  (ink, mark) = (logo(50, 400, 500, 600), Polygon.rectangle("mark", 20, 200, 30, 800))
  expect counted_lines(spots_on([ink], card, [to_rim(60)])) == ["(50, 500) to (0, 500) of 1"]
  expect spots_on([ink, mark], card, [to_rim(60)])
      .map(spot => "{spot.line} at {spot.labels.join(" ")}")
    == ["(20, 500) to (10, 500) at mark piece", "(30, 500) to (40, 500) at mark piece"]
}

test "ink on a piece in a hole is measured to just that piece's rim" {
  island = punched(Polygon.rectangle("island", 10, 10, 840, 540), 760, 245, 800, 305)
  card: List<Polygon> = [punched(blank(), 5, 5, 845, 545), island]
  expect spots_on([logo(left: 40)], card, [to_rim()]).is_empty()
  expect spots_on([logo(left: 20)], card, [to_rim()]).map(spot => (spot.findings.size, "{spot}"))
    == [(1, "margin 30 of card around ink: 10.00 from (20, 275) to (10, 275), at island, logo")]
}

test "ink that runs off a piece in a hole is measured to the rim around it too" {
  card: List<Polygon> = [
    punched(blank(), 5, 5, 400, 545),
    Polygon.rectangle("island", 10, 10, 390, 540),
  ]
  found = spots_on([logo(bottom: 20)], card, [to_rim()]).flat_map(spot => spot.findings)
  expect found.filter(finding => finding.reason == :too_close).map(finding => finding.line.length())
    == [20.0, 10.0]
}

test "spots are in order from left to right, whichever piece they're on" {
  card: List<Polygon> = [tag(), Polygon.rectangle("island", 70, 255, 110, 295)]
  expect spots_on([logo(right: 830), logo(80, 265, 100, 285)], card, [to_rim()])
      .map(spot => spot.line.length())
    == [10.0, 20.0]
}

test "a spot that's only uncovered comes last, and a covered hole names just the card" {
  card = punched(Polygon.rectangle("card", 0, 0, 1000, 1000), 200, 400, 300, 500)
  [thin, bare] = spots_on([logo(100, 100, 980, 900)], [card], [each(ordinary(), to_rim())])
    else panic("there are two spots")

  expect thin.findings.map(finding => "{finding.line}") == ["(980, 500) to (1000, 500)"]
  expect thin.labels == ["card", "logo"]
  expect reasons(bare) == List.filled(4, Reason.uncovered) and bare.labels == ["card"]
}

test "a hole is one of the fused layer, however it's drawn" {
  open = punched(blank(), 0, 245, 120, 305)
  expect spots_on([logo()], [open], [to_rim()]).size == 1
  expect spots_on([logo()], [open, Polygon.rectangle("bar", 0, 200, 60, 400)], [to_rim()])
    .is_empty()
}

test "a hole that cuts the card in two is rim" {
  halves = blank().with_hole([(100, 0), (120, 275), (100, 550), (80, 275)])
  expect spots_on([logo()], [halves], [to_rim()]).map(spot => spot.line.length()) == [10.0]
}

test "a margin prints the same either way, and its record shows ignore_holes only if it's set" {
  plain = Enclosure { inner: "a \"b\"", outer: "card", margin: 5 }
  expect "{to_rim()}" == "{ordinary()}"
  expect Rule.enclosure(plain) == min_margin("a \"b\"", "card", 5)
  expect "{plain}" == `Enclosure { inner: "a \"b\"", outer: "card", margin: 5 }`
  expect "{Enclosure { ..plain, inner: "ink", ignore_holes: true }}"
    == `Enclosure { inner: "ink", outer: "card", margin: 5, ignore_holes: true }`
}

// A piece in a hole, which touches the hole's wall at (400, 500).
fn card_with_piece() -> List<Polygon> {
  [
    punched(Polygon.rectangle("card", 0, 0, 1000, 1000), 400, 400, 600, 600),
    Polygon("piece", [(400, 500), (410, 490), (420, 500), (410, 510)]),
  ]
}

test "ink may come up to a hole where a piece in it touches the wall" {
  expect spots_on([logo(200, 200, 400, 800)], card_with_piece(), [to_rim()]).is_empty()
  expect counted_lines(spots_on([logo(20, 200, 400, 800)], card_with_piece(), [to_rim()]))
    == ["(20, 500) to (0, 500) of 1"]
}

test "ink that touches a piece in a hole doesn't join the spot of ink that's on it" {
  mark = Polygon.rectangle("mark", 408, 498, 412, 502)
  found = spots_on([logo(200, 200, 400, 800), mark], card_with_piece(), [to_rim()])
  expect found.map(spot => (spot.findings.size, spot.line.length().to_fixed(2), spot.labels))
    == [(8, "4.24", ["mark", "piece"])]
  expect found == spots_on([logo(200, 200, 399, 800), mark], card_with_piece(), [to_rim()])
}

test "ink may come up to a piece that four holes cut off" {
  var card = Polygon.rectangle("card", 0, 0, 1000, 1000)
  for (x, y) in [(480, 500), (520, 500), (500, 480), (500, 520)] {
    card = punched(card, x, y, x + 20, y + 20)
  }

  (ink, mark) = (logo(400, 400, 500, 500), Polygon.rectangle("mark", 505, 505, 515, 515))
  expect spots_on([ink], [card], [to_rim()]).is_empty()
  expect spots_on([ink, mark], [card], [to_rim()])
      .map(spot => (spot.findings.size, spot.line.length(), spot.labels))
    == [(4, 5.0, ["card", "mark"])]
}

// Returns the points where the ink is reported to touch a rim.
fn touches(ink: [Polygon], card: [Polygon]) -> List<Text> {
  found = spots_on(ink, card, [to_rim()]).flat_map(spot => spot.findings)
  found.filter(finding => finding.reason == :touching).map(finding => "{finding.line.from()}")
}

test "ink that lies on a piece in a hole, even in part, is measured to it everywhere" {
  arm = Polygon("arm", [(300, 700), (300, 650), (408, 650), (408, 502), (412, 502), (412, 700)])
  expect touches([logo(200, 200, 400, 800), arm], card_with_piece()).has("(400, 500)")
}

test "ink that lies on one piece in a hole isn't measured to another that it only touches" {
  card = card_with_piece() + [Polygon.rectangle("other", 450, 550, 550, 590)]
  arm = Polygon("arm", [(300, 700), (300, 650), (490, 650), (490, 570), (510, 570), (510, 700)])
  expect touches([logo(200, 200, 400, 800), arm], card) == ["(490, 590)", "(510, 590)"]
}

test "ink that hangs over a hole isn't measured to a piece that it only touches" {
  ink = logo(500, 200, 550, 450)
  card = card_with_piece() + [Polygon.rectangle("other", 450, 450, 590, 590)]
  expect spots_on([ink], card, [to_rim()]).map(spot => reasons(spot))
    == [List.filled(4, Reason.uncovered)]
}

test "ink that's all over a hole is measured to a piece that it touches" {
  expect touches([logo(420, 450, 450, 550)], card_with_piece()) == ["(420, 500)", "(420, 500)"]
}

test "two pieces of ink that touch at a hole's wall are each measured to their own rim" {
  mark = Polygon("mark", [(400, 500), (410, 498), (410, 502)])
  found = spots_on([logo(200, 200, 400, 800), mark], card_with_piece(), [to_rim()])
  expect found.map(spot => spot.findings)
    == spots_on([mark], card_with_piece(), [to_rim()]).map(spot => spot.findings)
}

test "ink may surround a hole, however deep in it a piece that touches the wall lies" {
  card: List<Polygon> = [
    card_with_piece()[0],
    Polygon("piece", [(400, 500), (500, 410), (590, 500), (500, 590)])
      .with_hole([(400, 500), (500, 450), (500, 550)]),
    Polygon("chip", [(400, 500), (480, 490), (480, 510)]),
  ]

  expect spots_on([punched(logo(200, 200, 800, 800), 400, 400, 600, 600)], card, [to_rim()])
    .is_empty()
}
