# Thin Necks and Narrow Gaps

This Stet package checks labeled polygons for parts that are too thin, too close together or too
near the edge of what should enclose them. Use it on a stencil, a logo or an etched pattern before
it's made. Distances are compared exactly, so a feature right at its limit passes.

## Running a check
You give `check` some named layers of polygons and some rules, and it returns the trouble spots. In
your program's folder, add the package with `stet add PATH_TO_THIS_FOLDER local/necks`. Then put
this in src/main.stet, and run it with `stet run src/main.stet`.

```stet
import local/necks { Layer, Polygon, min_margin, min_spacing, min_width }

fn main() {
  ink: List<Polygon> = [
    Polygon.rectangle("stem", 10, 10, 14, 60),
    Polygon("flag", [(17, 30), (40, 30), (45, 45), (40, 60), (17, 60)]),
  ]

  layers: List<Layer> = [
    Layer { name: "ink", polygons: ink },
    Layer { name: "card", polygons: [Polygon.rectangle("card", 0, 0, 50, 70)] },
  ]

  rules = [min_width("ink", 5), min_spacing("ink", 4), min_margin("ink", "card", 10)]
  for spot in necks.check(layers, rules) { Console.print("{spot}") }
}
```

It prints each spot's rule, its shortest measuring line and the polygons that are involved:

```text
width 5 of ink: 4.00 from (10, 35) to (14, 35), at stem
spacing 4 of ink: 3.00 from (14, 45) to (17, 45), at flag, stem
margin 10 of card around ink: 5.00 from (45, 45) to (50, 45), at card, flag
```

A drawing that passes has no spots. demo/main.stet is a longer example, which also prints the pairs
of edges, or *findings*, that make up each spot.

## What you can trust
The package first fuses each layer's polygons into outlines. From there on, **these are proved:**
- Whatever is reported as too close really has a line that's under the limit.
- A neck, gap or margin that's too small is never missed if it can be seen straight across, with no
  other edge in the way. Nor is a corner that's too sharp. The proofs say less where an outline
  touches itself, and where a margin that ignores holes meets a piece in one.
- No pair of edges is reported twice for a rule, and a spot's line is the shortest of its findings'.
- A tip allowance only sets spots aside, and `forgiven` returns every one of those.

**These are only tested,** by examples and against slow models on random drawings:
- The polygons are fused correctly, and so the outlines, the rims and what's uncovered are right.
- Nothing that keeps the rules is reported, and each line is the shortest for its two edges.
- Findings are grouped and labeled correctly, and only real tips are forgiven.

A drawing can pass and still be too fine to make, such as a tiny triangle, so read
[the limits](#limits). The rest of this page gives [the exact rules](#what-you-give-it),
[the slow cases](#speed) and [the fine print on the proofs](#whats-proved).

## What you give it
A `Polygon` has a label, an outline and any number of holes (`with_hole`). A coordinate may be any
Int. A loop may run either way, repeat points or cross itself, and covers whatever it goes around.
A layer's polygons are fused where they overlap or abut. An *edge* is a straight side of the fused
shape, which ends where the outline turns or touches itself. A spike, a bridge or a cut of no width
isn't material.

| Rule | What breaks it |
|-|-|
| `min_width(layer, distance, angle: 90, tip_allowance: 0)` | Material that's thinner than the distance, or a tip that's sharper than the angle |
| `min_spacing(layer, distance, angle: 90, tip_allowance: 0)` | A gap that's narrower than the distance, even within one polygon, or a notch that's sharper than the angle |
| `min_margin(inner, outer, margin, ignore_holes: false)` | An inner edge that's nearer than the margin to an outer one, or any part of the inner layer that the outer doesn't cover |

A `Distance` is an Int from 0 up, and `Degrees` is one from 0 to 180. Convert a number from outside
with `Distance.of` or `Degrees.of`. `check` fails with a `Problem` if two layers have the same name,
a rule names a layer that isn't given, or a polygon in a layer that a rule names has no area. A
layer that no rule names isn't looked at, apart from its name.

## What you get back
`check` returns the trouble spots of each rule in turn, apart from any tips that it forgives. A
`Spot` has its `rule`, its `findings`, the shortest `line` among them, and the `labels` of just the
polygons that their lines end on. A spot's text rounds its length to two places, but never up to a
limit that it's under: 9.999 prints as 9.99 at a limit of 10.

A `Finding` has its `edges`, its own `line`, what's `between` the edges (`:material` or
`:empty_space`) and a `reason`:

| Reason | Meaning |
|-|-|
| `:too_close` | Two edges face each other at less than the distance |
| `:sharp_corner` | Two edges meet at a corner that's sharper than the angle. The distance plays no part |
| `:touching` | Two edges touch without forming a corner, which breaks any distance but 0 |
| `:uncovered` | One edge bounds a part of the inner layer that the outer layer doesn't cover |

A line has `from()`, `to()` and `length()`, and for the last three reasons it's a single point. Its
ends may lie between whole coordinates. `x()`, `y()` and `length()` are floats for drawing, while
`exact_x()`, `exact_y()`, `squared_length()` and `is_under(limit)` are exact.

Two edges **face each other** if they're less than 90° from opposite, and a line from a point on one
to the nearest point on the other runs through just material (for a width), just empty space (for a
spacing) or just the margin. For a width or a spacing, that line also has to go straight across. The
finding's line is the shortest of those, so a pair that's partly hidden by a third edge is measured
where it isn't.

Findings **adjoin** if the stretches of edge that they mark share a point. A finding marks its line's
ends, the ends of any line under the limit from an end of one edge to the nearest point of the
other, and what lies between those on each edge. So a thin wire is one spot, even around its bends.

## Straight across
**A width or a gap is measured only by lines that stand square to the outline at one end or both.**
On an edge, square means at a right angle. At a corner, it means along the perpendicular of either
edge, or anywhere between those two. There's no tolerance. Any other line only cuts off a bend. A
margin is a plain distance, and doesn't use this rule.

- **A round pad, hole or stroke end** is measured from a side to the far side, through about its
  middle. An octagon that's 1000 across its flats measures exactly 1000. A circle that's drawn as a
  polygon measures a little under its diameter, since its sides are flat and its corners are rounded
  to whole points.
- **A cut-off tip** isn't measured along the cut. Its line goes from a corner of the tip, square to
  the side that ends there, over to the other side. If the sides spread evenly, that's longer than
  the tip: by 1% when they're 10° apart, 12% at 30° and 73% at 60°. Sides that are 90° or more apart
  don't face each other. Any side can be such a tip, so a square that's 1000 across measures 800 if
  200 is cut off one corner.
- **Two corners that point at each other** are measured from one to the other. The shortest line
  between two separate pieces, or two holes, is always square, so it gives their true distance.

## Tips and notches
Nearly every letter tapers somewhere, and the process would only blunt it there. Give a width or a
spacing a `tip_allowance`, and `check` leaves out the tips and notches that are no deeper than that.
**Lettering also needs a low angle, such as 20,** since a sharp corner is never forgiven. But a low
angle and an allowance each have their [limits](#limits).

`forgiven` takes the same layers and rules, refuses the same input, and returns just the spots that
`check` leaves out, in the same order. Each `ForgivenSpot` has its `spot` and the `least_allowance`
that forgives it. Use it to review what was let through, or try a generous allowance to choose a
tight one.

```stet
import local/necks { Layer, Polygon, min_width }

fn main() {
  ink: List<Polygon> = [
    Polygon.rectangle("stem", 0, 0, 1000, 1000),
    Polygon.rectangle("serif", 1000, 400, 1040, 430),
    Polygon.rectangle("hairline", 1000, 700, 1072, 730),
  ]

  layers: List<Layer> = [Layer { name: "ink", polygons: ink }]
  rules = [min_width("ink", 100, angle: 20, tip_allowance: 60)]
  for spot in necks.check(layers, rules) { Console.print("{spot}") }
  for tip in necks.forgiven(layers, rules) { Console.print("forgiven: {tip}") }
}
```

```text
width 100 of ink: 30.00 from (1036, 700) to (1036, 730), at hairline
forgiven: width 100 of ink: 30.00 from (1020, 400) to (1020, 430), at serif, needs an allowance of 50
```

- A **loop** is one closed outline of the fused layer, around a piece or a hole. Where the outline
  touches itself, it follows the corners around material for a width, and around empty space for a
  spacing.
- A point on either edge of a finding is **thin** if it's under the rule's distance from the other
  edge, whatever lies between. So a taper is thin out to where it reaches the limit.
- A spot's **depth** is that of the shallowest unbroken stretch of its loop that holds all its thin
  points: the greatest distance from a corner of the stretch to any point of it. The serif above is
  as deep as its diagonal.

A spot is a **tip** if all its findings are `:too_close`, all its edges are on one loop, and its
depth is at most half the greatest distance between two corners of that loop. A tip is forgiven,
whole, if its depth is at most the allowance. Both comparisons are exact.

So no allowance forgives a touch, a gap between two pieces, or a spot that's thin from one end of a
speck, a pinhole or a wire to the other.

## Ignoring holes
A card is trimmed far less accurately than it's punched. With `ignore_holes: true`, a margin is
measured only to the rim of its outer layer, and ink may come right up to a hole. For a smaller
margin at the holes, add an ordinary one beside it.

```stet
import local/necks { Layer, Polygon, min_margin }

fn main() {
  blank = Polygon.rectangle("tag", 0, 0, 850, 550)
  tag = blank.with_hole([(60, 245), (120, 245), (120, 305), (60, 305)])
  layers: List<Layer> = [
    Layer { name: "ink", polygons: [Polygon.rectangle("logo", 130, 100, 830, 450)] },
    Layer { name: "card", polygons: [tag] },
  ]

  rules = [min_margin("ink", "card", 30, ignore_holes: true), min_margin("ink", "card", 10)]
  for spot in necks.check(layers, rules) { Console.print("{spot}") }
}
```

```text
margin 30 of card around ink: 20.00 from (830, 275) to (850, 275), at logo, tag
```

- **Ink over a hole is still reported,** as `:uncovered`.
- **A hole never hides the rim.** The line runs straight through it, and through any piece in it.
- Ink around a hole isn't measured to a piece in it, even where they touch. If any part of a
  connected piece of ink lies on the piece in the hole, all of it is measured to that piece too.
- Each separate piece of the fused layer has its own rim, even one that lies in a hole. Pieces that
  only touch at points are separate. A notch that's open to the outside is part of the rim.
- A hole that touches the rim at a point is still a hole, and the rim's edge runs on past it. One
  that cuts the card in two is the rim of both halves.

## Limits
These follow the rules above, but can let through a part that couldn't be made:
- **A bridge of no width isn't reported,** and nor is such a spike or cut. Two blocks that are
  joined by one pass any width that the blocks do.
- **A triangle is judged by its angles alone,** however small it is, since its edges only meet at
  corners. At an angle of 45, the triangle (0, 0), (4, 0), (2, 3) passes a width of 100.
- **At a low angle, a shape whose edges only meet, or don't face each other, can pass however small
  it is.** At 20, the speck (0, 0), (10, -5), (7, 0), (10, 5) passes a width of 1000. As a hole it
  passes a spacing of 1000, and so does that triangle. So not every speck or pinhole is reported.
- **At a very low angle, a pointed sliver can pass any width.** Its two sides meet at a corner, so
  they're judged by the angle alone, and its length doesn't count.
- **A cut-off tip can pass a width that's many times its own.** One that's 2 wide, between sides
  that are 85° apart, passes a width of 15.
- **A small knob on a thin stalk counts as a tip,** as deep as the stalk and the knob together. An
  allowance that covers them lets the stalk pass, though the knob could break off.
- **So does a stencil's island on one thin bridge.** An island that's 200 square, on a bridge that's
  200 long and 1 wide, is forgiven at an allowance of 413, though it could fall out.

A report may not name all that's wrong:
- **Labels are only those of the polygons that a line ends on.** A thin wire of abutting polygons
  may name just one of them. A hole that lies wholly under a logo names just the card.
- **Nearer ink hides other ink from a margin's outer edge,** so the other is only reported once the
  nearer has moved. When holes are ignored, even ink on a piece in a hole hides it from the rim.

A finely drawn curve can raise a false alarm. **Keep a circle's sides at least 8 units long,** in a
finer unit if need be. Rounding turns shorter ones into steps, which get no tolerance: a pad that's
200 across measures 198 with 128 sides, but 154 with 360.

## Speed
Three rules take 1 to 3 seconds on 100,000 edges, and 10 to 35 seconds and about 2 GB on a million,
even with trouble everywhere (bench/main.stet).
- A wide margin that passes takes about as long as a narrow one, and seldom half as long again,
  whether the outlines are round, level or turned. That's under a second on 100,000 edges, and 3
  seconds on 360,000 (test/margin_spans_clear_space.stet).
- A margin that fails 25 or 30 rows deep into 100,000 edges of lettering, dots or pads takes 1 to 5
  seconds, whichever way the card's edges run (test/margin_fails_on_grids.stet times some).
- Hatching with ragged ends takes up to half as long again as with even ones, slanted or level, or
  twice as long where it zigzags. Three rules take 1.5 seconds on 25,000 bars, and 6 on 100,000
  (test/ragged_hatching.stet).
- With a tip allowance, either call takes about a quarter longer than a check without one, or half
  as long again if nearly everything tapers (test/tip_allowance.stet).
- A margin that ignores holes takes up to half as long again as an ordinary one, or up to 2.5 times
  as long if there are pieces in the holes or thousands that touch (test/ignored_holes.stet times
  some). A checkerboard is slower.

These are slower:
- A margin that only just passes, where thousands of edges are all nearly as close. That can take 3
  times as long as a narrow one, or 8 times for fine ink at the very center of a card with 50,000
  sides that's 100,000 times as wide.
- Ragged bars that fan out from a point, or that lie in a narrow band on a far larger card with tens
  of thousands of sides. They take 3 times as long as even ones.
- A width or a spacing that spans hundreds of edges. A pad with 2,000 sides that's too small takes
  over a second.
- A margin that reaches much deeper into a regular pattern, whose rows it can see between. On 100 by
  100 dots, 50 rows take 6 seconds, and all 100 take 30.
- A deep margin inside a finely curved card, where each edge is paired with dozens of the card's.
  With 360 sides, 25 rows deep into 80,000 edges takes 5 to 20 seconds.
- A margin that's far too wide for a crowded outer layer. With 100 by 100 dots, each on its own pad,
  one that fails just at the pads takes 2 seconds, and one that spans 8 rows takes a minute.
- Slanted edges that cross in a very fine unit. 100,000 edges of overlapping triangles take 3
  seconds, but 12 in a unit a million times finer.
- Many corners very near the angle limit. A saw with 100,000 of them takes 8 to 13 seconds.
- Cuts of no width that overlap. A plate that's drawn as one loop, with a cut from its side to each
  of 158 by 158 holes, takes 15 seconds. Give the holes by `with_hole` instead.
- Thousands of polygons that overlap each other or meet at one point. A fan of 2,000 triangles takes
  4 seconds, and the time grows with the square of their number. If they only touch at the point, a
  width reports nearly every two edges there, which takes 11 seconds for 300 triangles.
- An allowance that spans thousands of necks in a row along a curve. An arc of 3,000 beads takes 5
  seconds, and one of 12,500 takes 50. With a small allowance, or in a straight row, that takes 1.
- Ignoring the holes of a checkerboard, whose pieces all touch. That takes 3 or 4 times as long as
  an ordinary margin.
- Ignoring holes where pieces lie deep inside each other's holes, since each level costs another
  margin. 100 frames, one in another, take under half a second, and 1,000 take 15 or more.

## What's proved
These rules hold whenever a call succeeds. promises.stet states them exactly, along with the claims
on `Spot` and `ForgivenSpot` in trouble.stet. Their geometry is defined in checks/terms.stet, and
for rims in checks/rim_terms.stet. Three limits apply to them all:
- **They start from the fused outlines.** Fusing the polygons, working out what's uncovered and
  finding the rims are only tested.
- **A forgiven spot counts as reported.** So a neck that's never missed may be returned by
  `forgiven`, and not by `check`.
- **They say less at a point where an outline touches itself.** There, it's only tested that a sharp
  corner or a neck is found, that the right corner makes a line square, and which way a loop goes.

**Findings and spots are as they say.**
- A finding's line starts on its first edge and ends on its last.
- A `:too_close` or `:touching` line is shorter than its rule's distance, by exact arithmetic. A
  line right at the limit is never reported as either.
- A `:too_close` line crosses no edge of its rule's layers, unless the rule ignores holes (see
  below). That it doesn't slip through an outline exactly at a corner is only tested.
- For a width or a spacing, a `:too_close` line goes straight across.
- A `:sharp_corner` is where its two edges meet, and is under the rule's angle.
- A rule reports no pair of edges twice, and no uncovered edge twice.
- Merging findings into spots neither loses one nor makes one up.
- A spot's line is the shortest of its findings' lines.

That doesn't rule out a false alarm, or a neck that's narrower than its line. It's only tested that
a line runs through the right space, that it's the shortest for its two edges, and that nothing else
is reported.

**A width, a spacing or an ordinary margin never misses these:**
- A neck, gap or margin that's too small, if it's seen clearly (see below).
- Two edges that touch, unless the rule's distance is 0. For a width or a spacing, they don't count
  if one ends where the other starts.
- A corner that's sharper than a width's or a spacing's angle.
- An edge of what a margin's outer layer leaves uncovered.

The proof is that those edges are in a finding. That a pair gets the right reason is only tested.

A neck, gap or margin is *seen clearly* if its two edges don't meet, are less than 90° from
opposite, and are joined by a line like this:
- It's under the limit, and runs through the space that the rule measures.
- It lands on one of the edges at a right angle, between its ends. Or it comes from beyond an end of
  that edge, and lands on the corner there. For a width or a spacing, that corner has to jut into
  the neck or gap, and the line has to lie strictly between its two perpendiculars.
- No third edge crosses it, touches it or is in line with it, apart from the edges of that corner.

**A margin that ignores holes keeps to the rims.** It takes the outer layer's pieces a *tier* at a
time: first those that are in no hole, then those in their holes, and so on.
- Every edge of what's uncovered is reported, even over a hole.
- Every other finding runs to a rim. It isn't proved that this is the rim of the piece that the ink
  lies on.
- A `:too_close` line crosses no inner edge, and no rim of its own tier.
- A touch with a rim, or a margin to it that's too small and seen clearly, is never missed. Holes
  and other tiers don't block the view, but other ink does.
- There are two exceptions. An inner edge that lies wholly on a piece in a hole isn't measured to
  the rim around that hole. Ink that lies around a hole, and not on a piece in it, isn't measured to
  that piece. Finding those edges is only tested.

**An allowance only sets spots aside.**
- Each spot is returned by either `check` or `forgiven`, once and in order.
- A rule has the same spots whatever its allowance is, with the same findings, lines and labels.
- Raising an allowance never brings a spot back, or changes its `least_allowance`.
- A forgiven spot has only `:too_close` findings, and its `least_allowance` is at most the rule's
  allowance.
- A margin, or an allowance of 0, forgives nothing.
- A forgiven spot is all on one closed outline, so it's never between two outlines that are apart.

Which spots are tips, and how deep they are, is only tested. So it isn't proved that a wire that's
thin from end to end is never forgiven.

## What's checked on every call
The proofs rely on these, and a call panics if one is false, which would be a bug in the package:
- Fused edges are straight, and none is repeated. For a width, a spacing or the outer layer of a
  margin that ignores holes, they make closed loops. The rims' edges are straight and unrepeated too.
- Putting a point or a direction in lowest terms leaves no remainder.
- The search for nearby edges picks its directions in floats, but measures along them exactly. None
  of them is long enough to overstate a distance.

Indexes, and the ranges of distances and angles, are checked at run time too.

## What's only tested
The rest is tested by examples and on random drawings:
- Fusing, what's uncovered, that a line runs through the right space and is the shortest for its
  pair, that no other pairs are reported, which findings adjoin, and the labels are compared with a
  separate, slow model. So are the necks, touches and corners that the proof leaves out. The
  drawings have from one polygon to over two hundred in a layer.
- The search for a pair's line gives the very same one as looking at every edge around the pair,
  even where lines tie. A margin is measured through up to 40 narrow slits, unless one is plugged.
- That nothing is missed, from the shapes alone: two separate triangles, two dents of one piece and
  a margin around a jagged shape fail just when they're too close, by their true distance. Ragged
  pieces and holes are reported at their true distance too. Wherever a disc under the limit is wedged
  between a corner and the outline opposite, its diameter is reported. A convex pad with four or
  more corners is reported if it fits a slot that's narrower than the limit.
- Round pads, holes and strokes measure within 2% of their diameter, with 32 to 48 sides to a circle
  of radius 1000 or more. Regular ones with an even number of sides measure across their flats.
- A margin that ignores holes is compared with the slow model on punched cards. On cards made of
  square cells, with pieces that touch and nest, its rims are compared with ones found by flooding,
  and a dot fails just when it's too near the rim of its own piece, by its true distance. Covered
  ink that's the margin away from its own piece's rim passes there, whatever it touches in a hole.
- A length that's under its limit never prints as long as the limit, for any rule or size.
- A corner is judged by its angle alone.
- Which spots are forgiven, and what each needs, are compared with a slow model that tries every
  stretch of a spot's loop. Depths right at a limit are tested by examples, at small and huge sizes.
- Redundant vertices and polygons change nothing. Nor does turning or enlarging a drawing change
  the spots' lengths or how many findings they have.
- Which input is refused, that each rule gets the layers that it names, and the floats and fractions
  that a line gives.
