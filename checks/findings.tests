import ../geometry/shapes { boundary_of }

fn reasons(findings: [Finding]) -> List<Reason> { findings.map(finding => finding.reason) }

test "a bar's long sides are one pair" {
  bar = boundary_of([[(0, 0), (20, 0), (20, 4), (0, 4)]])
  expect Scene(bar).narrows(4, 90).is_empty()
  expect Scene(bar).narrows(5, 90).map(finding => finding.line)
    == [Measure(Point(10, 0), Point(10, 4))]
}

test "a corner is judged by its angle, whatever the limit" {
  limit = each(0, 1, 1000)
  triangle = boundary_of([[(0, 0), (10, 0), (0, 10)]])
  expect Scene(triangle).narrows(limit, 45).is_empty()
  expect reasons(Scene(triangle).narrows(limit, 46)) == [:sharp_corner, :sharp_corner]
  expect Scene(triangle).narrows(limit, 91).size == 3
}

test "squares that touch at a point are 0 apart" {
  squares = boundary_of([[(0, 0), (9, 0), (9, 9), (0, 9)], [(9, 9), (18, 9), (18, 18), (9, 18)]])
  expect Scene(squares).narrows(0, 90).is_empty()
  expect reasons(Scene(squares).narrows(1, 90)) == [:touching, :touching]
}
