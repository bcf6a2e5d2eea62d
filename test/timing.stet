// Times a margin for the scripts in this folder. They're scripts because time is simulated in a
// test.

import necks { Layer, Polygon, Spot, min_margin }

pub fn layers_of(take ink: List<Polygon>, take card: List<Polygon>) -> List<Layer> {
  [Layer { name: "ink", polygons: ink }, Layer { name: "card", polygons: card }]
}

// Returns the spots, and the best of a few times, since the machine may be busy. It doesn't try
// again after a time that's good enough.
pub fn timed(
  layers: [Layer],
  margin: necks.Distance,
  good_enough: Duration = 0s,
) -> (List<Spot>, Duration) {
  var spots = List<Spot>(), best: Duration = forever
  for _ in 0..3 {
    start = Clock.monotonic()
    spots = necks.check(layers, [min_margin("ink", "card", margin)])
    best = min(best, Clock.monotonic() - start)
    if best <= good_enough { break }
  }

  (spots, best)
}
