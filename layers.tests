fn material(take polygons: List<Polygon>) -> Material { Material(Layer { name: "ink", polygons }) }

test "polygons fuse, whichever way each of them runs" {
  halves = material([Polygon.rectangle("a", 0, 0, 6, 4), Polygon.rectangle("b", 9, 0, 3, 4)])
  expect halves.boundary == material([Polygon.rectangle("c", 0, 0, 9, 4)]).boundary
  expect Set.of(halves.drawn.labels_at(plane.Point(4, 0))) == Set.of(["a", "b"])
  expect halves.drawn.labels_at(plane.Point(7, 0)) == ["b"]
}

test "a hole cuts only its own polygon" {
  frame = Polygon.rectangle("frame", 0, 0, 9, 9).with_hole([(3, 3), (6, 3), (6, 6), (3, 6)])
  expect material([frame]).boundary.size == 8
  expect material([frame, Polygon.rectangle("plug", 2, 2, 7, 7)]).boundary.size == 4
}

test "a hole may be drawn by a cut from the outline" {
  frame = Polygon.rectangle("frame", 0, 0, 9, 9).with_hole([(3, 3), (6, 3), (6, 6), (3, 6)])
  outer: List<(Int, Int)> = [(0, 0), (9, 0), (9, 9), (0, 9), (0, 0)]
  keyhole = Polygon("frame", outer + [(3, 3), (3, 6), (6, 6), (6, 3), (3, 3)])
  expect material([keyhole]).boundary == material([frame]).boundary
}

test "holes that overlap are one hole, whichever way each of them runs" {
  plate = Polygon.rectangle("plate", 0, 0, 9, 9)
  two = plate
    .with_hole([(1, 1), (6, 1), (6, 5), (1, 5)])
    .with_hole([(3, 1), (3, 5), (8, 5), (8, 1)])
  one = plate.with_hole([(1, 1), (8, 1), (8, 5), (1, 5)])
  expect material([two]).boundary == material([one]).boundary
}

test "a polygon with no area is refused" {
  hair = Polygon("hair", [(0, 0), (4, 4), (9, 9)][..each(0..=3)])
  expect material([Polygon.rectangle("plate", 0, 0, 9, 9), hair]) fails :no_area(EmptyPolygon {
    layer: "ink",
    position: 1,
    label: "hair",
  })
}
