// The length in a spot's text, which is rounded.

import necks { Layer, Polygon, min_width }

// It's a little thinner than its height.
fn leaning_bar(length: Int, height: Int) -> Polygon {
  Polygon("bar", [(0, 0), (length, 1), (length, height + 1), (0, height)])
}

fn text_at(bar: Polygon, width: necks.Distance) -> Text {
  spots = necks.check([Layer { name: "ink", polygons: [bar] }], [min_width("ink", width, 45)])
  "{spots[0]}"
}

test "a length that's just under the limit doesn't print as the limit" {
  expect text_at(leaning_bar(1000, 10), 10).starts_with("width 10 of ink: 9.99 from")
  expect text_at(leaning_bar(1000, 10), 11).starts_with("width 11 of ink: 10.00 from")
}

test "nor does one that's too long for a float to tell from it" {
  height = 100_000_000_000_000_000
  expect text_at(leaning_bar(10 * height, height), height).contains(": 99999999999999999.99 from")
}
