// With a tip allowance, neither call may take more than twice as long as a check without one.

import math { tau }
import necks { Layer, Point, Polygon, Rule, min_spacing, min_width }
import random
import ./shapes { polar, whole }
import ./timing { Bound, compare }

const bound = Bound { max_slowdown: 2, turns: 5 }

// A bar with 25,000 teeth, each of which is a tip.
fn comb() -> List<Polygon> {
  teeth = List.filled_by(25_000, i => {
    Polygon.rectangle("tooth", 200 * i + 100, 1000, 200 * i + 130, 1040)
  })

  teeth + [Polygon.rectangle("bar", 0, 0, 5_000_000, 1000)]
}

// A curved stroke whose inside is moved over, so that it tapers toward both ends.
fn crescent(sides: Int) -> List<(Int, Int)> {
  shares = List.filled_by(sides + 1, i => 0.1 + 0.8 * F64(i) / F64(sides))
  shares.map(share => polar(2000.0, share))
    + shares.reversed().map(share => polar(1700.0, share)).map(((x, y)) => (x + 330, y))
}

fn letter(edit rng: random.Rng) -> List<(Int, Int)> {
  match rng.below(4) {
    0 => crescent(40)
    1 => crescent(12)
    2 => [
      (-1500, 2000),
      (-20, -2000),
      (20, -2000),
      (1500, 2000),
      (900, 2000),
      (15, -500),
      (-15, -500),
      (-900, 2000),
    ]
    else => {
      // A stem with a serif on each side of its foot, and a round-tipped spur at its top.
      spur = List
        .filled_by(7, i => polar(40.0, F64(i) / 12.0 - 0.25))
        .map(((x, y)) => (x + 700, y + 1900))
      foot: List<(Int, Int)> = [
        (-300, 2000),
        (-300, -1800),
        (-600, -1960),
        (-600, -2000),
        (600, -2000),
        (600, -1960),
        (300, -1800),
        (300, 1700),
      ]
      foot + spur
    }
  }
}

// Every letter tapers somewhere, and each is turned a little, so that few edges are upright.
fn lettering() -> List<Polygon> {
  var rng = random.new(1)
  List.filled_by(1000, i => {
    (turn, left, bottom) = (rng.float() / 2.0, 6000 * (i % 40), 6000 * (i / 40))
    outline = letter(edit rng).map(
      ((x, y)) => Point(
        left + whole(F64(x) * turn.cos() - F64(y) * turn.sin()),
        bottom + whole(F64(x) * turn.sin() + F64(y) * turn.cos()),
      )
    )

    Polygon { label: "letter", outline }
  })
}

// A thin string of beads, bent into an arc. Each neck's stretch takes in all the beads beyond it.
fn necklace(count: Int, radius: F64) -> List<Polygon> {
  var outside = List<(Int, Int)>(), inside = List<(Int, Int)>()
  for i in 0..count {
    for (along, reach) in [(0.0, 15.0), (10.0, 150.0), (350.0, 150.0), (360.0, 15.0)] {
      share = (500.0 * F64(i) + along) / radius / tau
      outside.push(polar(radius + reach, share))
      inside.push(polar(radius - reach, share))
    }
  }

  [Polygon("necklace", outside + inside.reversed())]
}

// The allowance has to forgive that many spots.
fn holds(
  name: Str,
  take polygons: List<Polygon>,
  plain: [Rule],
  allowing: [Rule],
  tips: Size,
) -> Bool {
  layers: List<Layer> = [Layer { name: "ink", polygons }]
  reported = compare(
    "{name}, checked",
    bound,
    () => necks.check(layers, plain).size,
    () => necks.check(layers, allowing).size,
  )

  forgiven = compare(
    "{name}, listed",
    bound,
    () => necks.check(layers, plain).size,
    () => necks.forgiven(layers, allowing).size,
  )

  reported.keeps_up
    and forgiven.keeps_up
    and forgiven.hard == tips
    and reported.hard + forgiven.hard == reported.easy
}

fn width(allowance: necks.Distance) -> Rule { min_width("ink", 100, 20, allowance) }
fn spacing(allowance: necks.Distance) -> Rule { min_spacing("ink", 100, 20, allowance) }

fn each_tooth_needs_50() -> Bool {
  layers: List<Layer> = [Layer { name: "ink", polygons: comb() }]
  tips = necks.forgiven(layers, [min_width("ink", 100, tip_allowance: 50)])
  tips.size == 25_000
    and tips.all(tip => tip.least_allowance == 50)
    and necks.check(layers, [min_width("ink", 100, tip_allowance: 49)]).size == 25_000
}

fn main() -> u8 {
  results = [
    holds("comb", comb(), [width(0)], [width(400)], 25_000),
    holds("comb, generous", comb(), [width(0)], [width(1_000_000)], 25_000),
    holds("lettering", lettering(), [width(0), spacing(0)], [width(400), spacing(400)], 1321),
    holds("necklace", necklace(3000, 300_000.0), [width(0)], [width(400)], 0),
    each_tooth_needs_50(),
  ]

  if results.has(false) { 1 } else { 0 }
}
