// Slow geometry in floats, for the model. It shares nothing with the package. The drawings are on
// a small grid, so numbers that are within the tolerance of each other are really equal.

import necks { Edge, Point, Polygon, Position }
import ./drawings { Kind }

pub const tolerance = 1e-9

pub data Place { x: F64, y: F64 }
pub data Side { from: Place, to: Place }

pub fn place_of(position: Position) -> Place { Place { x: position.x(), y: position.y() } }
pub fn side_of(edge: Edge) -> Side { Side { from: place_of(edge.start), to: place_of(edge.end) } }

pub fn distance(a: Place, b: Place) -> F64 { Side { from: a, to: b }.length() }
pub fn is_same(a: Place, b: Place) -> Bool { distance(a, b) < tolerance }

pub fn Side.length(self) -> F64 { @dot(self).sqrt() }
pub fn Side.reversed(self) -> Side { Side { from: @to, to: @from } }
pub fn Side.heading(self) -> F64 { (@to.y - @from.y).atan2(@to.x - @from.x).to_degrees() }

pub fn Side.matches(self, other: Side) -> Bool {
  is_same(@from, other.from) and is_same(@to, other.to)
}

pub fn Side.has(self, place: Place) -> Bool { @distance_to(place) < tolerance }
pub fn Side.distance_to(self, place: Place) -> F64 { distance(@nearest(place), place) }
pub fn Side.nearest(self, place: Place) -> Place { @at(@share(place).clamp(0.0, 1.0)) }

pub fn Side.dot(self, other: Side) -> F64 {
  (@to.x - @from.x) * (other.to.x - other.from.x) + (@to.y - @from.y) * (other.to.y - other.from.y)
}

// Returns the place at a share of the way along the side, and the given distance to its left.
pub fn Side.at(self, share: F64, left: F64 = 0.0) -> Place {
  (dx, dy) = (@to.x - @from.x, @to.y - @from.y)
  aside = if left == 0.0 { 0.0 } else { left / @length() }
  Place { x: @from.x + share * dx - aside * dy, y: @from.y + share * dy + aside * dx }
}

pub fn Side.share(self, place: Place) -> F64 {
  if @length() == 0.0 { 0.0 } else { @dot(Side { from: @from, to: place }) / @dot(self) }
}

// How far a place is to the left of the side's line.
pub fn Side.height(self, place: Place) -> F64 {
  ((@to.x - @from.x) * (place.y - @from.y) - (@to.y - @from.y) * (place.x - @from.x)) / @length()
}

// Whether the other side's ends are on opposite sides of this one's line.
pub fn Side.divides(self, other: Side) -> Bool {
  (a, b) = (@height(other.from), @height(other.to))
  min(a, b) < -1e-12 and max(a, b) > 1e-12
}

// This is false only if the sides are further apart than the distance in x alone, or in y alone.
pub fn Side.may_be_within(self, other: Side, distance: F64) -> Bool {
  reach = distance + 0.5
  min(@from.x, @to.x) - reach < max(other.from.x, other.to.x)
    and min(other.from.x, other.to.x) - reach < max(@from.x, @to.x)
    and min(@from.y, @to.y) - reach < max(other.from.y, other.to.y)
    and min(other.from.y, other.to.y) - reach < max(@from.y, @to.y)
}

pub fn Side.contacts(self, other: Side) -> List<Place> {
  if not @may_be_within(other, 0.0) { return [] }
  var places = [@from, @to, other.from, other.to].filter(place => @has(place) and other.has(place))
  if @divides(other) and other.divides(self) {
    places.push(@at(other.height(@from) / (other.height(@from) - other.height(@to))))
  }

  places
}

fn sides_of(corners: [Point]) -> List<Side> {
  places = corners.map(corner => Place { x: F64(corner.x), y: F64(corner.y) })
  List
    .filled_by(places.size, i => Side { from: places[i], to: places[(i + 1) % places.size] })
    .filter(side => side.length() > 0.0)
}

pub fn drawn_sides(polygons: [Polygon]) -> List<Side> {
  polygons.flat_map(
    polygon => sides_of(polygon.outline) + polygon.holes.flat_map(hole => sides_of(hole))
  )
}

fn goes_around(corners: [Point], place: Place) -> Bool {
  var turns = 0
  for side in sides_of(corners) {
    if side.from.y <= place.y < side.to.y and side.height(place) > 0.0 { turns += 1 }
    if side.to.y <= place.y < side.from.y and side.height(place) < 0.0 { turns -= 1 }
  }

  turns != 0
}

pub fn covers(polygons: [Polygon], place: Place) -> Bool {
  polygons.any(polygon => {
    goes_around(polygon.outline, place) and not polygon.holes.any(hole => goes_around(hole, place))
  })
}

pub fn outline_of(polygons: [Polygon]) -> List<Side> {
  boundary(drawn_sides(polygons), place => covers(polygons, place))
}

// Whether a place is in the space that a rule measures.
pub fn is_measured(kind: Kind, ink: [Polygon], card: [Polygon], place: Place) -> Bool {
  match kind {
    :width => covers(ink, place)
    :spacing => not covers(ink, place)
    :margin => covers(card, place) and not covers(ink, place)
  }
}

// Cuts the sides wherever they meet, keeps the fragments that have the region on just their left,
// and joins those that carry straight on.
pub fn boundary(sides: [Side], is_inside: fn(Place) -> Bool) -> List<Side> {
  var fragments = List<Side>()
  for side in sides {
    stops = sides.flat_map(other => side.contacts(other)).sorted_by(place => side.share(place))
    for i in 1..stops.size {
      cut = Side { from: stops[i - 1], to: stops[i] }
      if cut.length() < tolerance { continue }
      is_left_inside = is_inside(cut.at(0.5, 1e-8))
      fragment = if is_left_inside { cut } else { cut.reversed() }
      if is_left_inside != is_inside(cut.at(0.5, -1e-8))
          and not fragments.any(other => other.matches(fragment)) {
        fragments.push(fragment)
      }
    }
  }

  for vertex in fragments.map(fragment => fragment.to) {
    if fragments.count(fragment => is_same(fragment.to, vertex)) != 1 { continue }
    arriving =
      fragments.find_where(fragment => is_same(fragment.to, vertex)) else panic("it was counted")
    leaving = fragments.find_where(fragment => is_same(fragment.from, vertex))
      else panic("loops are closed")
    joined = Side { from: fragments[arriving].from, to: fragments[leaving].to }
    if joined.has(vertex) {
      fragments[arriving] = joined
      fragments.remove(leaving)
    }
  }

  fragments
}
