// Hatching with ragged ends mustn't take over three times as long as with even ones.

import necks { Layer, Polygon, Rule, min_margin, min_spacing, min_width }
import random
import ./shapes { layers_of, turned }
import ./timing { Bound, compare, passes_in_time }

const bound = Bound { max_slowdown: 3, turns: 3 }

// A bar is half as high as this, and the card reaches the border beyond them all.
const pitch = 40
const border = 100

fn bar(row: Int, left: Int, right: Int) -> Polygon {
  Polygon.rectangle("bar", left, pitch * row, right, pitch * row + pitch / 2)
}

fn on_card(take bars: List<Polygon>, width: Int, rows: Int) -> List<Layer> {
  card = Polygon.rectangle("card", -border, -border, width + border, pitch * rows + border)
  layers_of(bars, [card])
}

fn even(width: Int, rows: Int) -> List<Layer> {
  on_card(List.filled_by(rows, row => bar(row, 0, width)), width, rows)
}

// Each is right at its limit, in a drawing that's so many times as large.
fn rules_at(scale: Size) -> List<Rule> {
  [
    min_width("ink", scale * pitch / 2),
    min_spacing("ink", scale * pitch / 2),
    min_margin("ink", "card", scale * border),
  ]
}

fn holds(name: Str, neat: [Layer], ragged: [Layer], rules: [Rule]) -> Bool {
  passes_in_time(
    compare(name, bound, () => necks.check(neat, rules), () => necks.check(ragged, rules))
  )
}

// Each bar crosses the middle of the card, and its ends are scattered by a formula.
fn long_bars_hold(rows: Int, is_turned: Bool) -> Bool {
  half = 20 * rows + 9
  bars = List.filled_by(rows, i => bar(i, 7919 * i * i % half, half + 104_729 * i * i % half))
  (neat, ragged) = (even(2 * half, rows), on_card(bars, 2 * half, rows))
  if is_turned {
    holds("{rows} bars, turned", turned(neat), turned(ragged), rules_at(5))
  } else {
    holds("{rows} bars", neat, ragged, rules_at(1))
  }
}

fn long_strip_holds() -> Bool {
  var rng = random.new(1)
  (half, rows) = (1_000_000_000, 25_000)
  bars = List.filled_by(rows, row => bar(row, rng.below(half), half + 20 + rng.below(half)))
  width = 2 * half + 20
  holds("a long strip", even(width, rows), on_card(bars, width, rows), [min_width("ink", 20)])
}

type Ends = ragged | one_sided | staggered | any_length

// Returns where a bar starts and stops.
fn Ends.drawn(self, edit rng: random.Rng, width: Int) -> (Int, Int) {
  (start, length) = (rng.below(width / 2), rng.between(pitch, width / 2))
  match self {
    :ragged => (start, width / 2 + length)
    :one_sided => (0, 2 * length)
    :staggered => (start, start + width / 4)
    :any_length => (start, start + pitch + ((length - pitch) >> rng.below(12)))
  }
}

// Only the bars slant on a level sheet. A second patch runs at right angles to the first, right
// beside it.
type Layout = level | turned | on_level_sheet | two_patches

fn Layout.of(self, take bars: List<Polygon>, width: Int) -> List<Layer> {
  rows = bars.size
  sheet = Polygon.rectangle("sheet", -9 * width, -9 * width, 20 * width, 20 * width)
  match self {
    :level => on_card(bars, width, rows)
    :turned => turned(on_card(bars, width, rows))
    :on_level_sheet => layers_of(turned(layers_of(bars, []))[0].polygons, [sheet])
    :two_patches => {
      upright = bars[..rows / 3].map(bar => {
        Polygon("upright", bar.outline.map(p => (width + pitch + p.y, p.x)))
      })

      turned(layers_of(bars + upright, [sheet]))
    }
  }
}

fn drawn_bars_hold(ends: Ends, layout: Layout, width: Int) -> Bool {
  var rng = random.new(1)
  neat = List.filled_by(5000, row => bar(row, 0, width))
  ragged = List.filled_by(neat.size, row => {
    (left, right) = ends.drawn(edit rng, width)
    bar(row, left, right)
  })

  rules = rules_at(if layout == :level { 1 } else { 5 })
  holds("{ends}, {layout}, {width} wide", layout.of(neat, width), layout.of(ragged, width), rules)
}

fn main() -> u8 {
  // These have from 100,000 to 400,000 edges. The rest are smaller, and try every combination.
  var results: List<Bool> = [
    long_bars_hold(100_000, is_turned: false),
    long_bars_hold(25_000, is_turned: true),
    long_bars_hold(50_000, is_turned: true),
    long_strip_holds(),
  ]

  for ends in Ends.all {
    for layout in Layout.all {
      for width in [200_000, 200_000_000] { results.push(drawn_bars_hold(ends, layout, width)) }
    }
  }

  if results.has(false) { 1 } else { 0 }
}
