// Draws and times for the scripts in this folder. They're scripts because time is simulated in a
// test.

import necks { Layer, Point, Polygon, Rule, Spot, min_margin }

pub fn layers_of(take ink: List<Polygon>, take card: List<Polygon>) -> List<Layer> {
  [Layer { name: "ink", polygons: ink }, Layer { name: "card", polygons: card }]
}

// An octagon that's 240 across.
pub fn dot(x: Int, y: Int) -> Polygon {
  corners: List<(Int, Int)> = [
    (50, -120),
    (120, -50),
    (120, 50),
    (50, 120),
    (-50, 120),
    (-120, 50),
    (-120, -50),
    (-50, -120),
  ]

  Polygon("dot", corners.map(((dx, dy)) => (x + dx, y + dy)))
}

// This also makes the drawing five times as large.
pub fn turned(take layers: List<Layer>) -> List<Layer> {
  for edit layer in layers {
    for edit polygon in layer.polygons {
      polygon.outline = turned_loop(polygon.outline)
      polygon.holes = polygon.holes.map(hole => turned_loop(hole))
    }
  }

  layers
}

fn turned_loop(corners: [Point]) -> List<Point> {
  corners.map(p => Point(4 * p.x - 3 * p.y, 3 * p.x + 4 * p.y))
}

// Returns the spots, and the best of a few times, since the machine may be busy. It doesn't try
// again after a time that's good enough.
pub fn timed(
  layers: [Layer],
  margin: necks.Distance,
  good_enough: Duration = 0s,
) -> (List<Spot>, Duration) {
  var spots = List<Spot>(), best: Duration = forever
  for _ in 0..3 {
    start = Clock.monotonic()
    spots = necks.check(layers, [min_margin("ink", "card", margin)])
    best = min(best, Clock.monotonic() - start)
    if best <= good_enough { break }
  }

  (spots, best)
}

pub data Job { layers: [Layer], rules: [Rule] }

// Whether two jobs both pass, and the second takes at most three times as long. They take turns,
// and get a few tries, since the machine may be busy.
pub fn keeps_up(name: Str, easy: Job, hard: Job) -> Bool {
  for _ in 0..3 {
    easy_time = easy.time_to_pass() else return false
    hard_time = hard.time_to_pass() else return false
    Console.print("{name}: {hard_time}, against {easy_time}")
    if hard_time <= easy_time * 3 { return true }
  }

  false
}

fn Job.time_to_pass(self) -> Duration? {
  start = Clock.monotonic()
  [spot, ..] = necks.check(@layers, @rules) else return Clock.monotonic() - start
  Console.print("it should pass, but: {spot}")
  none
}
