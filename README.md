# Thin Necks and Narrow Gaps

A Stet package that checks labeled polygons for parts that are too thin, too close together or too
near the edge of what should enclose them. Use it on a stencil, a logo or an etched pattern before
it's made. Distances are compared exactly, so a feature right at its limit passes.

Add it to a program with `stet add PATH_TO_THIS_FOLDER local/necks`, and then:

```stet
import local/necks { Layer, Polygon, min_margin, min_spacing, min_width }

fn main() {
  ink: List<Polygon> = [
    Polygon.rectangle("stem", 10, 10, 14, 60),
    Polygon("flag", [(17, 30), (40, 30), (45, 45), (40, 60), (17, 60)]),
  ]

  layers: List<Layer> = [
    Layer { name: "ink", polygons: ink },
    Layer { name: "card", polygons: [Polygon.rectangle("card", 0, 0, 50, 70)] },
  ]

  rules = [min_width("ink", 5), min_spacing("ink", 4), min_margin("ink", "card", 10)]
  for spot in necks.check(layers, rules) { Console.print("{spot}") }
}
```

```text
width 5 of ink: 4.00 from (10, 35) to (14, 35), at stem
spacing 4 of ink: 3.00 from (14, 45) to (17, 45), at flag, stem
margin 10 of card around ink: 5.00 from (45, 45) to (50, 45), at card, flag
```

demo/main.stet is a longer example, which also prints each spot's findings.

## What you give it
A `Polygon` has a label, an outline and any number of holes (`with_hole`). A coordinate may be any
Int. A loop may run either way, repeat points or cross itself, and covers whatever it goes around.
A layer's polygons are fused where they overlap or abut, so an *edge* is a whole straight side of
the fused shape. A spike or a cut of no width isn't part of that shape.

| Rule | What breaks it |
|-|-|
| `min_width(layer, distance, angle: 90)` | Material that's thinner than the distance, or a tip that's sharper than the angle |
| `min_spacing(layer, distance, angle: 90)` | A gap that's narrower than the distance, even within one polygon, or a notch that's sharper than the angle |
| `min_margin(inner, outer, margin)` | An inner edge that's nearer than the margin to an outer one, or any part of the inner layer that the outer doesn't cover |

A `Distance` is an Int from 0 up, and `Degrees` is one from 0 to 180. Convert a number from outside
with `Distance.of` or `Degrees.of`. `check` fails with a `Problem` if two layers have the same name,
a rule names a layer that isn't given, or a polygon in a layer that a rule names has no area.

## What you get back
`check` returns the trouble spots of each rule in turn. A `Spot` has its `rule`, its `findings`, the
shortest `line` among them, and the `labels` of the polygons that their lines end on.

A `Finding` has its `edges`, its own `line`, what's `between` the edges (`:material` or
`:empty_space`) and a `reason`:

| Reason | Meaning |
|-|-|
| `:too_close` | Two edges face each other at less than the distance |
| `:sharp_corner` | Two edges meet at a corner that's sharper than the angle. The distance plays no part |
| `:touching` | Two edges touch without forming a corner, which breaks any distance but 0 |
| `:uncovered` | One edge bounds a part of the inner layer that the outer layer doesn't cover |

A line has `from()`, `to()` and `length()`, and for the last three reasons it's a single point. Its
ends may lie between whole coordinates. `x()`, `y()` and `length()` are floats for drawing, while
`exact_x()`, `exact_y()`, `squared_length()` and `is_under(limit)` are exact.

Two edges **face each other** if they're less than 90° from opposite, and a line from a point on one
to the nearest point on the other runs through just material (for a width), just empty space (for a
spacing) or just the margin. For a width or a spacing, that line also has to go straight across. The
finding's line is the shortest of those, so a pair that's partly hidden by a third edge is measured
where it isn't.

Findings **adjoin** if the stretches of edge that they mark share a point. A finding marks its line's
ends, the ends of any line under the limit from an end of one edge to the nearest point of the
other, and what lies between those on each edge. So a thin wire is one spot, even around its bends.

## Straight across
**A width or a gap is measured only by lines that stand square to the outline at one end or both.**
On an edge, square means at a right angle. At a corner, it means along the perpendicular of either
edge, or anywhere between those two. There's no tolerance. Any other line only cuts off a bend. A
margin is a plain distance, and doesn't use this rule.

- **A round pad, hole or stroke end** is measured from a side to the far side, through about its
  middle. An octagon that's 1000 across its flats measures exactly 1000. A circle that's drawn as a
  polygon measures a little under its diameter, since its sides are flat and its corners are rounded
  to whole points. Keep its sides several units long, or that rounding tilts them, and the lines
  miss the middle.
- **A cut-off tip** is measured from a corner of the tip, square to the side that ends there, over to
  the other side. If the sides spread evenly, that's longer than the tip: by 1% when they're 10°
  apart, 12% at 30° and 73% at 60°. Sides that are 90° or more apart don't face each other.
- **Two corners that point at each other** are measured from one to the other. The shortest line
  between two separate pieces, or two holes, is always square, so it gives their true distance.

## Speed
Three rules take 1 to 2 seconds on 100,000 edges, and 8 to 25 seconds and about 2 GB on a million,
even with trouble everywhere (bench/main.stet). The work grows with the number of pairs of edges
that are within a limit of each other, so a limit that spans hundreds of edges is much slower.

## What's proved
These hold for every call that returns:
- A `:too_close` or `:touching` finding's line is strictly shorter than its rule's distance, by exact
  arithmetic on its two ends.
- A spot's line is one of its findings' lines, and none of them is shorter.
- The search for pairs yields each pair of the fused edges at most once, and merging puts each
  finding that it's given in exactly one spot.

## What's only tested
The rest is tested by examples and on random drawings:
- Fusing, which pairs are reported, that a line is clear, straight across and the shortest for its
  pair, and which findings adjoin are compared with a separate, slow model.
- Round pads, holes and strokes measure within 2% of their diameter, with 32 to 48 sides to a circle
  of radius 1000 or more. Regular ones with an even number of sides measure across their flats.
- That nothing is missed: two separate triangles fail just when they're too close, by their true
  distance. Ragged pieces and holes are reported at their true distance too. A convex pad with four
  or more corners is reported if it fits a slot that's narrower than the limit.
- Angles are compared exactly, and a corner is judged by its angle alone.
- Redundant vertices and polygons change nothing. Nor does turning or enlarging a drawing change
  the spots' lengths or how many findings they have.

Indexes, and the ranges of distances and angles, are checked at run time.
