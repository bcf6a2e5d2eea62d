// Which spots a tip allowance forgives.

import necks { Minimum, Point, Polygon, Rule, min_spacing, min_width }
import ./drawings { stroke }
import ./helpers { ink_alone, ink_on_card, margin_of, punched }

const generous = 1_000_000

fn box(left: Int, bottom: Int, right: Int, top: Int) -> Polygon {
  Polygon.rectangle("box", left, bottom, right, top)
}

fn block() -> Polygon { box(0, 0, 1000, 1000) }
fn stub() -> Polygon { box(1000, 400, 1040, 430) }

fn allowing(rule: Rule, tip_allowance: necks.Distance) -> Rule {
  match rule {
    :width(minimum) => :width(Minimum { ..minimum, tip_allowance })
    :spacing(minimum) => :spacing(Minimum { ..minimum, tip_allowance })
    :enclosure(_) => panic("a margin has no allowance")
  }
}

// For each of the rule's spots, there's the allowance that it needs, or none if it stays.
fn expect_needs(take polygons: List<Polygon>, rule: Rule, needs: [necks.Distance?]) {
  layers = ink_alone(polygons)
  all = necks.check(layers, [rule]).map(spot => spot.findings)
  expect all.size == needs.size

  var allowances: List<Int> = [0, generous, Int.max_value()]
  for least in needs.filter_map(need => need) { allowances.extend([least - 1, least]) }
  for allowance in allowances {
    var reported = List<List<necks.Finding>>(), forgiven = List<(List<necks.Finding>, Int)>()
    for i, findings in all {
      if needs[i] is some(least) and least <= allowance {
        forgiven.push((findings, least))
      } else {
        reported.push(findings)
      }
    }

    rules = [allowing(rule, allowance)]
    expect necks.check(layers, rules).map(spot => spot.findings) == reported
    expect necks.forgiven(layers, rules).map(tip => (tip.spot.findings, Int(tip.least_allowance)))
      == forgiven
  }
}

test "a stub needs its diagonal" {
  stubs: List<Polygon> = [block(), stub(), box(1000, 700, 1072, 730)]
  expect_needs(stubs, min_width("ink", 100), [50, 78])

  rules = [min_width("ink", 100, tip_allowance: 60)]
  expect necks.check(ink_alone(stubs), rules).map(spot => "{spot}")
    == ["width 100 of ink: 30.00 from (1036, 700) to (1036, 730), at box"]
  expect necks.forgiven(ink_alone(stubs), rules).map(tip => "{tip}")
    == ["width 100 of ink: 30.00 from (1020, 400) to (1020, 430), at box, needs an allowance of 50"]
}

test "a cut-off wedge is thin out to where it reaches the limit" {
  wedge = Polygon("wedge", [(40, 0), (4000, 0), (4000, 3000), (40, 30)])
  expect_needs([wedge], min_width("ink", 300, angle: 30), [469])
  expect_needs([wedge], min_width("ink", 300, angle: 60), [469, none])
}

test "a sharp corner keeps its whole spot" {
  pointed = Polygon("point", [(1000, 400), (1040, 400), (1070, 415), (1040, 430), (1000, 430)])
  expect_needs([block(), pointed], min_width("ink", 100, angle: 45), [72])
  expect_needs([block(), pointed], min_width("ink", 100), [none])

  spots =
    necks.check(ink_alone([block(), pointed]), [min_width("ink", 100, 45), min_width("ink", 100)])
  expect spots.map(spot => spot.findings.size) == [3, 4]
}

test "a notch may be half as deep as its loop is across, and no more" {
  k = each(1, 1 << 55)
  notched =
    List.filled_by(2, i => punched(box(0, 0, 60 * k, (80 - i) * k), 20 * k, 25 * k, 60 * k, 55 * k))
  expect_needs([notched[0]], min_spacing("ink", 100 * k), [50 * k])
  expect_needs([notched[1]], min_spacing("ink", 100 * k), [none])
}

test "a small knob on a stalk is a tip, and a neck between two blocks isn't" {
  expect_needs([block(), stub(), box(1040, 315, 1240, 515)], min_width("ink", 100), [283])

  bridged: List<Polygon> = [block(), stub(), box(1040, 0, 2040, 1000)]
  expect_needs(bridged, min_width("ink", 100), [none])
  expect_needs(bridged, min_spacing("ink", 100), [402, 572])
}

test "a stencil's island on one thin bridge is a tip" {
  sheet = punched(box(0, 0, 3000, 3000), 1200, 1200, 1800, 1800)
  (island, bridge) = (box(1400, 1400, 1600, 1600), box(1200, 1500, 1400, 1501))
  expect_needs([sheet, island, bridge], min_width("ink", 100), [413])
}

test "a speck, a pinhole, a wall and a touch aren't tips" {
  expect_needs([stub()], min_width("ink", 100), [none])
  expect_needs([punched(block(), 500, 500, 540, 530)], min_spacing("ink", 100), [none])
  expect_needs([punched(block(), 10, 500, 40, 530)], min_width("ink", 100), [none])
  expect_needs([block(), box(1000, 1000, 2000, 2000)], min_spacing("ink", 100), [none])
}

test "a speck or a pinhole whose edges only meet or don't face each other passes at a low angle" {
  arrowhead: List<(Int, Int)> = [(0, 0), (10, -5), (7, 0), (10, 5)]
  corners: List<(Int, Int)> = each(arrowhead, [(0, 0), (4, 0), (2, 3)])
  expect_needs([Polygon("speck", corners)], min_width("ink", 1000, angle: 20), [])
  plate = box(-2000, -2000, 2000, 2000).with_hole(corners)
  expect_needs([plate], min_spacing("ink", 1000, angle: 20), [])
}

test "a stroke's round ends are tips, until the whole stroke is thin" {
  rounded = Polygon { label: "stroke", outline: stroke(Point(0, 0), Point(3000, 0), 100, 16) }
  expect necks.check(ink_alone([rounded]), [min_width("ink", 200)])
      .map(spot => spot.line.length().to_fixed(2))
    == ["198.97", "198.97"]
  expect_needs([rounded], min_width("ink", 200), [202, 202])
  expect_needs([rounded], min_width("ink", 201), [none])
}

test "each tooth of a comb is a tip" {
  teeth = List.filled_by(25, i => box(200 * i + 100, 1000, 200 * i + 130, 1040))
  expect_needs(teeth + [box(0, 0, 5000, 1000)], min_width("ink", 100), teeth.map(_ => 50))
}

test "a depth that ends between corners is compared exactly" {
  // The sides are thin as far as (500, 0) and (400, 300), which is 375 from the corner at (175, 0).
  k = each(1, 1 << 45)
  corners: List<(Int, Int)> = [(175, 0), (40_000, 0), (40_000, 30_000), (176, 132)]
  wedge = Polygon("wedge", corners.map(((x, y)) => (x * k, y * k)))
  expect_needs([wedge], min_width("ink", 300 * k, angle: 30), [375 * k])
}

test "a stretch isn't measured from end to end" {
  // The sides are 80° apart, so their thin ends are 392 apart, and at most 302.3 from a corner.
  flared = Polygon("flared", [(-10, 0), (10, 0), (8401, 10_000), (-8401, 10_000)])
  expect_needs([flared], min_width("ink", 300, angle: 0), [303])
}

test "a very low angle lets a pointed sliver pass" {
  sliver = Polygon("sliver", [(1000, 400), (9000, 415), (1000, 430)])
  expect_needs([block(), sliver], min_width("ink", 100, angle: 0), [])
  expect_needs([block(), sliver], min_width("ink", 100, angle: 20), [none])
}

test "a tip may be deeper than any allowance" {
  (low, high) = (Int.min_value(), Int.max_value())
  corner = box(low, low, low + 1000, high)
  foot = box(low, low, high, low + 1000)
  spike = box(low, -5, 2000, 5)
  expect_needs([corner, foot, spike], min_width("ink", 100), [none])
}

test "each rule has its own allowance, and a margin has none" {
  layers = ink_on_card([block(), stub()], [box(-99, -99, 1041, 1099)])
  rules = [
    min_width("ink", 100, tip_allowance: 50),
    margin_of(5),
    min_width("ink", 100),
    min_width("ink", 31, tip_allowance: 70),
  ]

  expect rules.map(rule => rule.tip_allowance()) == [50, 0, 0, 70]
  expect necks.check(layers, rules).map(spot => spot.rule) == [rules[1], rules[2]]
  expect necks.forgiven(layers, rules).map(tip => tip.spot.rule) == [rules[0], rules[3]]
}

test "both calls refuse the same input, even with no allowance" {
  rule = min_width("ink", 5, tip_allowance: each(0, 9))
  expect necks.forgiven([], [rule]) fails :unknown_layer("ink")
  expect necks.forgiven(ink_alone([]) + ink_alone([]), []) fails :duplicate_layer("ink")
  expect necks.forgiven(ink_alone([Polygon("dot", [(1, 1)])]), [rule]) fails :no_area(_)
}

test "a minimum's allowance is 0 unless it's given, and 0 isn't printed" {
  plain = Minimum { layer: "a \"b\"", distance: 5, angle: 90 }
  expect Rule.width(plain) == min_width("a \"b\"", 5)
  expect "{plain}" == `Minimum { layer: "a \"b\"", distance: 5, angle: 90 }`
  expect "{Minimum { ..plain, layer: "ink", tip_allowance: 7 }}"
    == `Minimum { layer: "ink", distance: 5, angle: 90, tip_allowance: 7 }`
}
