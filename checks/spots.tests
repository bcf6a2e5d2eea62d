import ../geometry/shapes { boundary_of }
import ./findings { Scene }

// Returns how many findings each group has, for the material inside the rings.
fn group_sizes(rings: [List<(Int, Int)>], limit: Distance) -> List<Int> {
  edges = boundary_of(rings)
  found = Scene(edges).narrows(limit, 0)
  Marks(found, edges, limit).merged().map(group => group.size)
}

test "a thin wire is one group, even around a bend" {
  expect group_sizes([[(0, 0), (40, 0), (40, 4), (4, 4), (4, 40), (0, 40)]], 5) == [2]
}

test "two necks along one edge are apart, until the part between them is thin too" {
  plate: List<(Int, Int)> = [(0, 0), (90, 0), (90, 30), (60, 2), (45, 8), (30, 2), (0, 30)]
  expect group_sizes([plate], 3).size == 2
  expect group_sizes([plate], 8).size == 2
  expect group_sizes([plate], 9).size == 1
}

test "a neck adjoins the narrower ones that an island makes inside it" {
  bar: List<(Int, Int)> = [(0, 0), (90, 0), (90, 9), (0, 9)]
  hole: List<(Int, Int)> = [(40, 3), (40, 6), (60, 6), (60, 3)]
  expect group_sizes([bar, hole], 4) == [1, 1]
  expect group_sizes([bar, hole], 10) == [3]
}
