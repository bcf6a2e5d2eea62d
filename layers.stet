// The shapes that a caller gives, and the material that they make.

part of necks

// Coordinates may be in any unit, as long as the rules use the same one.
pub data Point { x: Int, y: Int }

pub fn Point.new(x: Int, y: Int) -> Point { Point { x, y } }

// A polygon covers what its outline goes around, apart from what any of its holes go around. Each
// of those loops may run either way and cross itself, and needn't repeat its first point.
pub data Polygon { label: Text, outline: List<Point>, holes: List<List<Point>> = [] }

pub fn Polygon.new(take label: Text, corners: [(Int, Int)]) -> Polygon {
  Polygon { label, outline: points(corners) }
}

pub fn Polygon.rectangle(
  take label: Text,
  left: Int,
  bottom: Int,
  right: Int,
  top: Int,
) -> Polygon {
  Polygon(label, [(left, bottom), (right, bottom), (right, top), (left, top)])
}

pub fn Polygon.with_hole(take self, corners: [(Int, Int)]) -> Polygon {
  @holes.push(points(corners))
  self
}

fn points(corners: [(Int, Int)]) -> List<Point> { corners.map(((x, y)) => Point(x, y)) }

// A layer's polygons are fused wherever they overlap or abut.
pub data Layer { name: Text, polygons: List<Polygon> }

// A layer after its polygons have been fused.
type Material { boundary: List<Segment>, drawn: DrawnEdges }
  claim is_boundary(@boundary)

// Each polygon's own edges, which are kept to find the labels at a point.
type DrawnEdges { edges: List<Segment>, owners: List<Size>, labels: List<Text>, index: Index }

fn Material.new(layer: Layer) -> Material {
  var edges = List<Segment>(), owners = List<Size>()
  for position, polygon in layer.polygons {
    boundary = polygon.boundary()

    // No process could make this polygon, and yet it would pass every rule.
    if boundary.is_empty() {
      fail Problem.no_area(EmptyPolygon { layer: layer.name, position, label: polygon.label })
    }

    owners.grow_by(boundary.size, position)
    edges.append(boundary)
  }

  boundary = checked(region.fill(edges))
  index = Index(edges)
  labels = layer.polygons.map(polygon => polygon.label)
  Material { boundary, drawn: DrawnEdges { edges, owners, labels, index } }
}

// Each loop is filled by itself first, so that two which run opposite ways can't cancel out.
fn Polygon.boundary(self) -> List<Segment> {
  solid = inside_of(@outline)
  if @holes.is_empty() {
    solid
  } else {
    region.subtract(solid, @holes.flat_map(hole => inside_of(hole)))
  }
}

fn inside_of(corners: [Point]) -> List<Segment> {
  region.fill(region.loop_through(corners.map(corner => plane.Point(corner.x, corner.y))))
}

// Returns the labels of the polygons that have the point on an edge.
fn DrawnEdges.labels_at(self, point: plane.Point) -> List<Text> {
  @index.find(Area.at(point)).filter(i => @edges[i].has(point)).map(i => @labels[@owners[i]])
}
