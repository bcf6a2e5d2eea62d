import ../geometry/shapes { boundary_of }
import ./findings { Scene }
import ./spots { Marks }

test "where the outline touches itself, a loop keeps to the corners of the region on its left" {
  squares = boundary_of([[(0, 0), (2, 0), (2, 2), (0, 2)], [(2, 2), (5, 2), (5, 5), (2, 5)]])
  expect Loops(squares).loops.map(one => one.size()) == [4, 4]

  around = squares.map(edge => edge.reversed())
  [both] = Loops(around).loops else panic("the empty space has one outline")
  expect both.size() == 8 and both.diameter == Measure(Point(0, 0), Point(5, 5))
}

test "a stub is as deep as its diagonal, on whichever side the loop starts" {
  var outline: List<(Int, Int)> = [
    (0, 0),
    (100, 0),
    (100, 40),
    (104, 40),
    (104, 43),
    (100, 43),
    (100, 100),
    (0, 100),
  ]
  for _ in 0..4 {
    outline = outline.map(((x, y)) => (-y, x))
    edges = boundary_of([outline])
    found = Scene(edges).narrows(10, 90)
    [spot] = Marks(found, edges, 10).merged() else panic("there's one stub")
    expect Loops(edges).need_of(spot, 10, 99) == 5
  }
}
