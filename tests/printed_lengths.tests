// The length in a spot's text, which is rounded.

import big
import necks { Polygon, Spot, min_spacing, min_width }
import random
import ./helpers { ink_on_card, margin_of, spots }

// It's a little thinner than its height.
fn leaning_bar(length: Int, height: Int) -> Polygon {
  Polygon("bar", [(0, 0), (length, 1), (length, height + 1), (0, height)])
}

fn text_at(bar: Polygon, width: necks.Distance) -> Text {
  found = spots([bar], min_width("ink", width, 45))
  "{found[0]}"
}

test "a length that's just under the limit doesn't print as the limit" {
  expect text_at(leaning_bar(1000, 10), 10).starts_with("width 10 of ink: 9.99 from")
  expect text_at(leaning_bar(1000, 10), 11).starts_with("width 11 of ink: 10.00 from")
}

test "nor does one that's too long for a float to tell from it" {
  height = 100_000_000_000_000_000
  expect text_at(leaning_bar(10 * height, height), height).contains(": 99999999999999999.99 from")
}

type Fault = width | spacing | margin | margin_to_rim | forgiven_tip

// Returns the spots of a drawing in which a leaning bar is the neck, the gap, the margin or a tip.
fn Fault.spots(self, length: Int, height: Int, limit: necks.Distance) -> List<Spot> {
  (bar, far) = (leaning_bar(length, height), 3 * length)
  block = Polygon.rectangle("block", -far, -far, far, far)
  ink: List<Polygon> = match self {
    :width => [bar]
    :spacing => [Polygon { ..block, holes: [bar.outline] }]
    :margin | :margin_to_rim => [
      Polygon("logo", [(0, -length), (length, -length), (length, 1), (0, 0)]),
    ]
    :forgiven_tip => [bar, Polygon.rectangle("stem", -far, -far, 0, far)]
  }

  card = Polygon("card", [(-far, -far), (far, -far), (far, height + 3), (-far, height - 3)])
  layers = ink_on_card(ink, [card])
  rules = [
    match self {
      :width => min_width("ink", limit, 45)
      :spacing => min_spacing("ink", limit, 45)
      :margin | :margin_to_rim => margin_of(limit, self == :margin_to_rim)
      :forgiven_tip => min_width("ink", limit, 45, tip_allowance: Int.max_value())
    },
  ]

  if self != :forgiven_tip { return necks.check(layers, rules) }
  tips = necks.forgiven(layers, rules)
  expect tips.all(tip => "{tip}".starts_with("{tip.spot}, "))
  tips.map(tip => tip.spot)
}

fn hundredths(length: Str) -> big.Integer {
  big.Integer.parse_decimal(length.replace(".", "")) else panic("a length is a decimal")
}

test "a length prints as near to its rounded value as it can while under the limit" (
  seed: u32,
  fault: Fault,
) {
  var rng = random.new(seed)
  height = 1 + rng.below(1 << rng.below(55))
  limit = height + if rng.chance(0.5) { 0 } else { rng.below(min(height, 20) + 1) }
  [spot] = fault.spots(height * rng.between(4, 100), height, limit) else panic("there's one spot")

  printed = hundredths("{spot}".words().first_where(word => word.contains(".")) else "")
  rounded = hundredths(spot.line.length().to_fixed(2))
  longest = big.Integer.from_int(limit).mul_int(100).sub_int(1)
  expect printed == if rounded.compare(longest) <= 0 { rounded } else { longest }
}

test "the largest limit holds a length under it too, and a limit of 0 leaves a corner at 0" {
  (low, high) = (Int.min_value(), Int.max_value())
  text = text_at(Polygon.rectangle("bar", low, 1, high, high), high)
  expect text.contains(": {high - 1}.99 from")
  expect text_at(Polygon("spike", [(0, 0), (90, 0), (0, 9)]), 0).contains(": 0.00 from")
}
