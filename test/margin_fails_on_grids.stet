// A margin that fails many rows deep into a full-size grid of dots or squares mustn't take much
// longer than one that passes, and has to give just the expected findings.

import necks { Layer, Polygon }
import ./shapes { dot, layers_of, turned }
import ./timing { Bound, compare_margins }

const bound = Bound { max_slowdown: 10, runs: 3 }

fn dots() -> List<Layer> {
  ink = List.filled_by(100 * 100, i => dot(400 * (i % 100), 400 * (i / 100)))
  layers_of(ink, [Polygon.rectangle("card", -1120, -1120, 40_720, 40_720)])
}

fn squares() -> List<Layer> {
  ink = List.filled_by(160 * 160, i => {
    (x, y) = (40 * (i % 160), 40 * (i / 160))
    Polygon.rectangle("square", x, y, x + 30, y + 30)
  })

  layers_of(ink, [Polygon.rectangle("card", -10, -10, 6400, 6400)])
}

// The failing margin has to give that many spots and findings, and its shortest line has to be as
// long as the margin that passes.
fn holds(name: Str, layers: [Layer], passing: Size, failing: Size, counts: (Int, Int)) -> Bool {
  spots = compare_margins(name, bound, layers, passing, failing)
  spots.keeps_up
    and spots.easy.is_empty()
    and (spots.hard.size, spots.hard.sum(spot => spot.findings.size)) == counts
    and spots.hard.map(spot => spot.line.length()).min() == F64(passing)
}

fn main() -> u8 {
  results = [
    holds("dots", dots(), 1000, 10_000, (1, 13_096)),
    holds("dots, half as deep", dots(), 1000, 5000, (1, 6688)),
    holds("dots, turned", turned(dots()), 5000, 25_000, (1, 6688)),
    holds("squares", squares(), 10, 1200, (404, 19_200)),
  ]

  if results.has(false) { 1 } else { 0 }
}
