// The trouble spots depend on the material alone, and not on how or where it's drawn.

import necks { Layer, Point, Polygon, Spot }
import random
import ./drawings { Kind, random_layers, random_star, rule_of }
import ./helpers { ink_alone }

fn moved(take layers: List<Layer>, move: fn(Point) -> Point) -> List<Layer> {
  for edit layer in layers {
    for edit polygon in layer.polygons {
      polygon.outline = polygon.outline.map(move)
      for edit hole in polygon.holes { hole = hole.map(move) }
    }
  }

  layers
}

// Adds repeats, midpoints and spikes, and may start the loop elsewhere or turn it around. The
// coordinates have to be even.
fn redrawn(corners: [Point], edit rng: random.Rng) -> List<Point> {
  var points = List<Point>()
  start = rng.below(corners.size)
  for i in start..start + corners.size {
    here = corners[i % corners.size]
    next = corners[(i + 1) % corners.size]
    points.push(here)
    if rng.chance(0.3) { points.push(here) }
    if rng.chance(0.2) { points.extend([Point(rng.below(30), rng.below(30)), here]) }
    if rng.chance(0.5) {
      points.push(Point((here.x + next.x) / 2, (here.y + next.y) / 2))
    }
  }

  if rng.chance(0.5) { points.reverse() }
  points
}

test "redundant vertices and polygons change nothing" (seed: u32, kind: Kind) {
  var rng = random.new(seed)
  plain = moved(random_layers(edit rng), point => Point(2 * point.x, 2 * point.y))
  var cluttered = copy plain
  for edit layer in cluttered {
    if rng.choice(layer.polygons) is some(twin) { layer.polygons.push(twin) }
    rng.shuffle(edit layer.polygons)
    for edit polygon in layer.polygons {
      polygon.outline = redrawn(polygon.outline, edit rng)
      for edit hole in polygon.holes { hole = redrawn(hole, edit rng) }
    }
  }

  rule = rule_of(kind, rng.below(12), rng.below(181))
  expect necks.check(cluttered, [rule]) == necks.check(plain, [rule])
}

fn summary(spots: [Spot], scale: Int) -> List<(Int, Int)> {
  spots
    .map(spot => {
      millionths = (spot.line.length() / F64(scale) * 1e6).round().to_int() else panic("it's short")
      (spot.findings.size, millionths)
    })
    .sorted()
}

test "turning, mirroring, enlarging and moving a drawing changes nothing" (seed: u32, kind: Kind) {
  var rng = random.new(seed)
  layers = random_layers(edit rng)
  (distance, angle) = (rng.below(6), 45 * rng.below(5))

  // This turns by the angle of a 3-4-5 triangle, and so enlarges by 5 more.
  zoom = if rng.chance(0.5) { 1 } else { 1_000_000_000_000_037 }
  flip = if rng.chance(0.5) { 1 } else { -1 }
  far = moved(layers, point => {
    Point(zoom * (3 * point.x - 4 * point.y) - 77, flip * zoom * (4 * point.x + 3 * point.y) + 13)
  })

  before = necks.check(layers, [rule_of(kind, distance, angle)])
  after = necks.check(far, [rule_of(kind, 5 * zoom * distance, angle)])
  expect summary(after, 5 * zoom) == summary(before, 1)
}

test "a tip that's turned and enlarged needs as much more" (seed: u32) {
  var rng = random.new(seed)
  star = Polygon { label: "star", outline: random_star(edit rng, 3, 30) }
  layers = ink_alone([star])
  (distance, zoom) = (rng.between(5, 15), 1_000_000_000_000_037)
  far = moved(layers, point => {
    Point(zoom * (3 * point.x - 4 * point.y) - 77, -zoom * (4 * point.x + 3 * point.y) + 13)
  })

  before = necks.forgiven(layers, [necks.min_width("ink", distance, 0, 20)])
  after = necks.forgiven(far, [necks.min_width("ink", 5 * zoom * distance, 0, 5 * zoom * 20)])
  expect after.map(tip => tip.least_allowance.ceil_div(5 * zoom)).sorted()
    == before.map(tip => Int(tip.least_allowance)).sorted()
}
