// Hatching with ragged ends mustn't take over three times as long as with even ones.

import necks { Layer, Polygon, Rule, min_margin, min_spacing, min_width }
import random
import ./timing { Job, keeps_up, layers_of, turned }

// A bar is half as high as this, and the card reaches the border beyond them all.
const pitch = 40
const border = 100

fn bar(row: Int, left: Int, right: Int) -> Polygon {
  Polygon.rectangle("bar", left, pitch * row, right, pitch * row + pitch / 2)
}

fn on_card(take bars: List<Polygon>, width: Int, rows: Int) -> List<Layer> {
  card = Polygon.rectangle("card", -border, -border, width + border, pitch * rows + border)
  layers_of(bars, [card])
}

fn even(width: Int, rows: Int) -> List<Layer> {
  on_card(List.filled_by(rows, row => bar(row, 0, width)), width, rows)
}

// Each is right at its limit, in a drawing that's so many times as large.
fn rules_at(scale: Size) -> List<Rule> {
  [
    min_width("ink", scale * pitch / 2),
    min_spacing("ink", scale * pitch / 2),
    min_margin("ink", "card", scale * border),
  ]
}

fn holds(name: Str, neat: [Layer], ragged: [Layer], rules: [Rule]) -> Bool {
  keeps_up(name, Job { layers: neat, rules }, Job { layers: ragged, rules })
}

fn owners_bars_hold(rows: Int, is_turned: Bool) -> Bool {
  half = 20 * rows + 9
  bars = List.filled_by(rows, i => bar(i, 7919 * i * i % half, half + 104_729 * i * i % half))
  (neat, ragged) = (even(2 * half, rows), on_card(bars, 2 * half, rows))
  if is_turned {
    holds("{rows} bars, turned", turned(neat), turned(ragged), rules_at(5))
  } else {
    holds("{rows} bars", neat, ragged, rules_at(1))
  }
}

fn long_strip_holds() -> Bool {
  var rng = random.new(1)
  (half, rows) = (1_000_000_000, 25_000)
  bars = List.filled_by(rows, row => bar(row, rng.below(half), half + 20 + rng.below(half)))
  width = 2 * half + 20
  holds("a long strip", even(width, rows), on_card(bars, width, rows), [min_width("ink", 20)])
}

fn main() -> u8 {
  // These are the owner's drawings.
  results = [
    owners_bars_hold(100_000, is_turned: false),
    owners_bars_hold(25_000, is_turned: true),
    owners_bars_hold(50_000, is_turned: true),
    long_strip_holds(),
  ]

  if results.has(false) { 1 } else { 0 }
}
