// Checks that a wide margin takes about as long as a narrow one, where both give the same answer.
// It's a script because time is simulated in a test.

import necks { Layer, Polygon, Spot, min_margin }

const side = 3200
const wide = 2 * side

// Comparing every two edges of a crowd takes dozens of times as long.
const max_slowdown = 5

// Squares in rows, which fill a square of that side.
fn pads() -> List<Polygon> {
  count = side / 40
  List.filled_by(count * count, i => {
    (x, y) = (40 * (i % count), 40 * (i / count))
    Polygon.rectangle("pad", x, y, x + 30, y + 30)
  })
}

// Returns the spots, and the best of a few times, since the machine may be busy.
fn timed(layers: [Layer], margin: necks.Distance) -> (List<Spot>, Duration) {
  var spots = List<Spot>(), best: Duration = forever
  for _ in 0..3 {
    start = Clock.monotonic()
    spots = necks.check(layers, [min_margin("ink", "card", margin)])
    best = min(best, Clock.monotonic() - start)
  }

  (spots, best)
}

fn is_as_fast(name: Str, take ink: List<Polygon>, take card: List<Polygon>) -> Bool {
  layers: List<Layer> = [
    Layer { name: "ink", polygons: ink },
    Layer { name: "card", polygons: card },
  ]

  (narrow_spots, narrow_time) = timed(layers, 1)
  (wide_spots, wide_time) = timed(layers, wide)
  Console.print("{name}: {narrow_time} at a margin of 1, and {wide_time} at {wide}")
  narrow_spots.size == wide_spots.size and wide_time <= narrow_time * max_slowdown
}

fn main() -> u8 {
  card = Polygon.rectangle("card", -wide, -wide, side + wide, side + wide)
  if is_as_fast("pads on a card", pads(), [card]) { 0 } else { 1 }
}
