// A width or a gap is measured straight across, and never by a line that only cuts off a bend.

import necks { Point, Polygon, Spot, min_spacing, min_width }
import ./drawings { circle, stroke }
import ./helpers { counted_lines, lines, spots }

const octagon: List<(Int, Int)> = [
  (290, 0),
  (710, 0),
  (1000, 290),
  (1000, 710),
  (710, 1000),
  (290, 1000),
  (0, 710),
  (0, 290),
]

fn squared_lengths(found: [Spot]) -> List<Text> {
  found.map(spot => "{spot.line.squared_length()}")
}

fn round_pad(x: Int) -> Polygon {
  Polygon { label: "pad", outline: circle(Point(x, 0), 500, 64) }
}

test "an octagonal pad is measured across its flats" {
  pad = Polygon("pad", octagon)
  expect spots([pad], min_width("ink", each(800, 1000))).is_empty()

  barely = spots([pad], min_width("ink", 1001)).flat_map(spot => spot.findings)
  expect barely.size > 0 and barely.all(finding => "{finding.line.squared_length()}" == "1000000")
  expect squared_lengths(spots([pad], min_width("ink", 1100))) == ["1000000"]
}

test "an octagonal hole is measured across its flats" {
  plate = Polygon.rectangle("plate", -2000, -2000, 3000, 3000).with_hole(octagon)
  expect spots([plate], min_spacing("ink", 1000)).is_empty()

  found = spots([plate], min_spacing("ink", 1100))
  expect squared_lengths(found) == ["1000000"]
  expect found[0].findings.all(finding => finding.between == :empty_space)
}

test "a round pad is measured by its diameter" {
  expect spots([round_pad(0)], min_width("ink", each(750, 990))).is_empty()
  [spot] = spots([round_pad(0)], min_width("ink", each(1010, 5000))) else panic("it's one spot")
  expect 995.0 <= spot.line.length() <= 1000.0
}

test "a stroke with round ends is measured by its width" {
  track = Polygon { label: "track", outline: stroke(Point(0, 0), Point(3000, 0), 100, 16) }
  expect spots([track], min_width("ink", each(150, 190))).is_empty()
  [spot] = spots([track], min_width("ink", 210)) else panic("it's one spot")
  expect 195.0 <= spot.line.length() <= 200.0
}

test "two round pads are measured between their nearest corners" {
  pads: List<Polygon> = [round_pad(0), round_pad(1040)]
  expect spots(pads, min_spacing("ink", 40)).is_empty()
  expect lines(spots(pads, min_spacing("ink", each(41, 200)))) == ["(500, 0) to (540, 0)"]
}

test "a taper is reported at its blunt tip" {
  taper = Polygon("taper", [(0, 0), (1000, 90), (1000, 110), (0, 200)])
  expect spots([taper], min_width("ink", 20, angle: 45)).is_empty()
  [spot] = spots([taper], min_width("ink", 100, angle: 45)) else panic("it's one spot")
  expect spot.line.is_under(21) and not spot.line.is_under(20)
  expect spot.line.from().x() > 990.0 and spot.line.to().x() > 990.0
}

test "a tip that's 2 wide measures over 16 if its sides are 85° apart" {
  tip = Polygon("tip", [(-1, 0), (1, 0), (9164, 10_000), (-9164, 10_000)])
  expect spots([tip], min_width("ink", each(15, 16), angle: 45)).is_empty()
  expect spots([tip], min_width("ink", 17, angle: 45)).size == 1
}

test "a cut corner is a tip, which is measured from each of its ends" {
  pad = Polygon("pad", [(0, 0), (1000, 0), (1000, 800), (800, 1000), (0, 1000)])
  expect spots([pad], min_width("ink", 800)).is_empty()
  expect counted_lines(spots([pad], min_width("ink", 801)))
    == ["(1000, 0) to (1000, 800) of 1", "(0, 1000) to (800, 1000) of 1"]
}

test "an hourglass is measured between the corners of its waist" {
  glass = Polygon("glass", [(0, 0), (200, 0), (110, 100), (200, 200), (0, 200), (90, 100)])
  expect spots([glass], min_width("ink", 20, angle: 45)).is_empty()
  expect lines(spots([glass], min_width("ink", 21, angle: 45))) == ["(90, 100) to (110, 100)"]
}
