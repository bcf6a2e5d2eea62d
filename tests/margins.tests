import necks { Point, Polygon, Reason, Spot, min_margin }
import random
import ./helpers { lines, margin_of, punched, spots, spots_on }

fn card() -> Polygon { Polygon.rectangle("card", 0, 0, 100, 100) }

fn count(spot: Spot, reason: Reason) -> Int {
  spot.findings.count(finding => finding.reason == reason)
}

test "a margin is measured from the inner edge to the outer one" {
  logo = Polygon.rectangle("logo", 30, 3, 50, 50)
  expect spots_on([logo], [card()], [margin_of(3)]).is_empty()
  [spot] = spots_on([logo], [card()], [margin_of(4)]) else panic("one side is too near")
  expect "{spot}" == "margin 4 of card around ink: 3.00 from (40, 3) to (40, 0), at card, logo"
  expect spot.findings.map(finding => finding.between) == [:material]
  expect spot.findings[0].edges.map(edge => "{edge}")
    == ["(30, 3) to (50, 3)", "(0, 0) to (100, 0)"]
}

test "a margin that's too small all round is one spot" {
  found = spots_on([Polygon.rectangle("logo", 3, 2, 97, 97)], [card()], [margin_of(4)])
  expect found.map(spot => (spot.findings.size, spot.line.length())) == [(4, 2.0)]
}

test "a hole in the outer layer needs a margin too, and a seam in it doesn't" {
  logo = Polygon.rectangle("logo", 30, 30, 50, 50)
  holed = punched(card(), 53, 54, 60, 60)
  expect spots_on([logo], [holed], [margin_of(5)]).is_empty()
  expect lines(spots_on([logo], [holed], [margin_of(6)])) == ["(50, 50) to (53, 54)"]

  halves: List<Polygon> = [
    Polygon.rectangle("a", 0, 0, 40, 100),
    Polygon.rectangle("b", 40, 0, 100, 100),
  ]
  expect spots_on([logo], halves, [margin_of(30)]).is_empty()
}

test "edges that are flush pass only a margin of 0" {
  logo = Polygon.rectangle("logo", 30, 0, 50, 50)
  expect spots_on([logo], [card()], [margin_of(0)]).is_empty()
  expect spots_on([card()], [card()], [margin_of(0)]).is_empty()
  expect spots_on([logo], [card()], [margin_of(1)]).map(spot => count(spot, :touching)) == [3]
}

test "a layer around itself passes only a margin of 0" {
  bar = Polygon.rectangle("bar", 0, 0, 40, 4)
  expect spots([bar], min_margin("ink", "ink", 0)).is_empty()
  [spot] = spots([bar], min_margin("ink", "ink", 1)) else panic("it's one spot")
  expect spot.findings.size == 12 and count(spot, :touching) == 12
}

test "a shape that sticks out is one spot, whatever the margin" {
  found =
    spots_on([Polygon.rectangle("logo", 30, -9, 70, 50)], [card()], [margin_of(each(0, 1, 20))])
  expect found.map(spot => (count(spot, :uncovered), count(spot, :too_close))) == [(4, 0)]
  expect found[0].labels == ["card", "logo"] and found[0].line.length() == 0.0
}

test "a shape that's wholly outside is reported, however far away it is" {
  stray = Polygon.rectangle("stray", 500, 500, 510, 510)
  found = spots_on([stray], [card()][..each(0, 1)], [margin_of(each(0, 5))])
  expect found.map(spot => (spot.labels.join(" "), count(spot, :uncovered))) == [("stray", 4)]
  expect found[0].findings.all(
    finding => finding.edges.size == 1 and finding.between == :empty_space
  )
}

test "a hole under the inner shape leaves it uncovered" {
  holed = card().with_hole([(48, 48), (52, 48), (50, 52)])
  found = spots_on([Polygon.rectangle("logo", 20, 20, 80, 80)], [holed], [margin_of(5)])
  expect found.map(spot => count(spot, :uncovered)) == [3]
}

test "a shape that abuts the outer layer from outside is uncovered, and has no margin to measure" {
  logo = Polygon.rectangle("logo", 2, 0, 9, 7)
  [spot] = spots_on([logo], [Polygon.rectangle("card", 6, 7, 9, 9)], [margin_of(3)])
    else panic("it's one spot")
  expect count(spot, :uncovered) == 4 and count(spot, :touching) > 0
  expect count(spot, :too_close) == 0
}

test "a corner that touches the middle of an uncovered edge is in the same spot" {
  tooth = Polygon("tooth", [(7, 7), (4, 7), (5, 4)])
  found = spots_on([Polygon.rectangle("logo", 7, 5, 9, 12)], [tooth], [margin_of(1)])
  expect found.map(spot => (count(spot, :uncovered), count(spot, :touching))) == [(4, 2)]
}

fn spots_behind(take walls: List<Polygon>, margin: necks.Distance) -> List<Spot> {
  block = Polygon.rectangle("block", 900, 2400, 950, 2600)
  spots_on(walls + [block], [Polygon.rectangle("card", 0, 0, 5000, 5000)], [margin_of(margin)])
}

fn lengths(spot: Spot) -> List<F64> { spot.findings.map(finding => finding.line.length()) }

test "a block behind a wall is hidden, though the wall is far from it" {
  found = spots_behind([Polygon.rectangle("wall", 10, 1000, 20, 4000)], 1000)
  expect found.map(spot => (lengths(spot), spot.labels.join(" "))) == [([10.0], "card wall")]
}

test "a block is measured through a slit in a wall" {
  walls: List<Polygon> = [
    Polygon.rectangle("wall", 10, 1000, 20, 2499),
    Polygon.rectangle("wall", 10, 2500, 20, 4000),
  ]

  [merged] = spots_behind(walls, 901) else panic("it's one spot")
  expect lengths(merged) == [10.0, 10.0, 900.0]
  expect "{merged.findings[2].line}" == "(900, 4999/2) to (0, 4999/2)"
  expect spots_behind(walls, 900).map(spot => lengths(spot)) == [[10.0], [10.0]]
}

// This also makes it 5 times as large for (4, 3), and so on.
fn turned(polygon: Polygon, run: Int, rise: Int) -> Polygon {
  outline = polygon.outline.map(p => Point(run * p.x - rise * p.y, rise * p.x + run * p.y))
  Polygon { ..polygon, outline }
}

// The slits are 1 wide and in line. The block's near side is either flat, or has a tip that points
// through them. A speck between any two walls can plug them.
test "a block is measured through any number of slits, unless one is plugged" (
  seed: u32,
  is_pointed: Bool,
  is_plugged: Bool,
) {
  var rng = random.new(seed), ink = List<Polygon>()
  (count, pitch) = (1 + rng.below(40), 10.pow(rng.between(1, 10)))
  depth = (count + 1) * pitch
  for x in pitch..depth by pitch {
    ink.push(Polygon.rectangle("wall", x, -2 * depth, x + 3, 0))
    ink.push(Polygon.rectangle("wall", x, 1, x + 3, 2 * depth))
  }

  if is_plugged {
    x = pitch * rng.below(count + 1) + 5
    ink.push(Polygon("speck", [(x, -1), (x + 2, 0), (x + 1, 2)]))
  }

  back = if is_pointed { 2 * depth } else { depth }
  ink.push(Polygon("block", [(depth, 0), (back, -depth), (3 * depth, 0), (back, depth)]))

  turns: List<(Int, Int, Int)> = [(1, 0, 1), (0, -1, 1), (-4, 3, 5), (-99, -20, 101)]
  (run, rise, scale) = turns[rng.below(turns.size)]
  sheet = Polygon.rectangle("card", 0, -9 * depth, 9 * depth, 9 * depth)
  found = spots_on(
    ink.map(shape => turned(shape, run, rise)),
    [turned(sheet, run, rise)],
    [margin_of(scale * depth + 1)],
  )
  to_block = found
    .flat_map(spot => spot.findings)
    .filter(finding => not finding.line.is_under(scale * depth))
  expect to_block.is_empty() == is_plugged
  expect to_block.all(finding => finding.line.length() == F64(scale * depth))
  expect found.any(spot => spot.labels.has("block")) != is_plugged
}
