// A margin is between two layers, so edges that are only near others of their own layer mustn't
// make a wide one slower than a narrow one.

import necks { Polygon }
import random
import ./shapes { layers_of, punched }
import ./timing { Bound, compare_margins }

const side = 2400
const wide = 2 * side

// Comparing every two edges of a crowd takes over ten times as long.
const bound = Bound { max_slowdown: 5, runs: 3 }

// A crowd is many small shapes that fill a square of that side. Only shards overlap.
type Crowd = pads | stripes | shards

// Where the crowd is. None of its edges comes within the wide margin of the other layer's.
type Role = covered_ink | uncovered_ink | holes_in_ink | pieces_of_card | holes_in_card

fn Crowd.shapes(self, left: Int) -> List<Polygon> {
  var rng = random.new(1)
  count = side / 40
  List.filled_by(count * count, i => {
    (x, y) = (left + 40 * (i % count), 40 * (i / count))
    match self {
      :pads => Polygon.rectangle("pad", x, y, x + 30, y + 30)
      :stripes => Polygon("stripe", [(x, y), (x + 9, y), (x + 39, y + 30), (x + 30, y + 30)])
      :shards => {
        (right, top) = (x + rng.between(25, 45), y + rng.between(25, 45))
        Polygon("shard", [(x, y), (right, y + rng.below(20)), (x + rng.below(20), top)])
      }
    }
  })
}

// Returns the ink and the card.
fn Role.polygons(self, crowd: Crowd) -> (List<Polygon>, List<Polygon>) {
  logo = Polygon.rectangle("logo", -9, -9, side + 9, side + 9)
  card = Polygon.rectangle("card", -2 * wide, -2 * wide, 4 * wide, 4 * wide)
  (on_logo, on_card, off_card) = (0, 2 * wide, 6 * wide)
  match self {
    :covered_ink => (crowd.shapes(on_logo), [card])
    :uncovered_ink => (crowd.shapes(off_card), [card])
    :holes_in_ink => ([punched(logo, crowd.shapes(on_logo))], [card])
    :pieces_of_card => ([logo], crowd.shapes(off_card) + [card])
    :holes_in_card => ([logo], [punched(card, crowd.shapes(on_card))])
  }
}

fn is_as_fast(crowd: Crowd, role: Role) -> Bool {
  (ink, card) = role.polygons(crowd)
  spots = compare_margins("{crowd} as {role}", bound, layers_of(ink, card), 1, wide)
  spots.keeps_up and spots.easy.size == spots.hard.size
}

fn main() -> u8 {
  var failures = 0
  for crowd in Crowd.all {
    for role in Role.all {
      if not is_as_fast(crowd, role) { failures += 1 }
    }
  }

  if failures == 0 { 0 } else { 1 }
}
