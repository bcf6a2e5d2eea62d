# Notes

## Open questions
1. Is "ink" in rule 19 a whole piece of ink? It's taken so. A piece that lies partly on a piece in a
   hole is measured to that rim everywhere, even by an edge that only touches it from the wall.
   One that hangs over the hole from around it, and only touches the piece, is just uncovered.

## Rules that must always hold
1. A feature right at its limit passes, and one that's under it by any amount fails.
2. No neck, gap or margin that's too small is missed, however deep in the artwork its edge lies and
   however narrow the opening that it's seen through. Two separate pieces, or two holes, that are
   too close are reported at their true distance, exactly. The one exception is a forgiven tip.
3. A neck is measured through material and a gap through empty space. No neck, gap or margin is
   measured across a third edge, wherever along the line that edge lies. To a margin that ignores
   holes, a piece's holes and the pieces in them have no edges.
4. Edges that meet at a corner are judged by the angle limit alone.
5. Each violating pair of edges appears once per rule, in exactly one spot, reported or forgiven.
6. A trouble spot's measuring line is the shortest of all its findings.
7. The same material gives the same trouble spots, however it's drawn. Redundant vertices never
   create a new one.
8. Polygons of one layer that overlap or abut are fused into one piece, whatever their labels.
9. A touch at a point breaks any positive width or spacing. Only edges that are next to each other
   around the point form a corner, and the others are 0 apart.
10. The angle limit applies only to corners. Edges that don't meet can face each other whenever
    they're less than 90° from opposite.
11. What the outer layer doesn't cover is reported, even at a margin of 0, and even over a hole that
    the margin ignores.
12. A width or a gap is measured straight across, by a line that stands square to the outline at one
    end or both. So a round pad, hole or stroke end is judged by its width across.
13. A spot is forgiven just if it's a tip whose depth is at most its rule's tip allowance. A tip has
    only findings that are too close, is all on one loop, and is at most half as deep as that loop is
    across. Both comparisons are exact.
14. The reported and the forgiven spots together are exactly those that the rules give with no
    allowance, each once and unchanged.
15. Nothing is forgiven that lies between two loops, or that's deeper than the allowance.
16. Raising an allowance never brings a spot back.
17. A margin that ignores holes is measured only to the rim, straight through any hole and any piece
    in it. Ink that's too near the rim of its piece is reported, unless nearer ink hides it, which
    even ink on a piece in a hole does. Each separate piece has its own rim, even inside another's
    hole. An open notch is rim, and so is a hole that cuts the card in two. A hole that touches the
    rim at one point is a hole.
18. Ignoring holes changes nothing for any other rule.
19. Ink that's all covered, and is at least the margin from the rim of the piece that it lies on,
    passes a margin that ignores holes. Ink on a surrounding piece is never measured to the rim of a
    piece in its hole, even where they touch, unless it lies on that piece too.
20. A line that's under its rule's distance never prints as long as that distance. If rounding would
    make it, it prints as the distance less 0.01.

## Other rules that a user would notice
- Where an inner edge and an outer edge run together, they're reported as touching, and no margin
  is measured from or to that stretch.
- Edges of different layers never form a corner, so a margin has no angle limit.
- Where the outline touches itself, a line that ends there is square or not by one corner: the one
  that its edge forms around the material (for a width) or the empty space (for a spacing).
- Two parallel edges are measured in the middle of the first stretch where they see each other.
- A rule's spots are in a fixed order, roughly from left to right, whatever order the polygons are in.
  Those with only uncovered edges come last.
- A spot where a hole in the outer layer lies wholly under the inner one has just the outer layer's
  labels, since its lines end on the hole.
- A layer that no rule names isn't looked at, apart from its name.
- A spot's `rule` is the one that the caller gave, with its tip allowance. A rule's text leaves the
  allowance out, as it does the angle and whether a margin ignores holes.
- A depth always starts at a corner. It's never measured from one end of a stretch to the other,
  unless one of them is a corner.
- If an edge reaches the rule's distance exactly at a corner, that corner is on the tip's stretch. A
  point where the outline touches itself is a corner of each loop there, even one that runs straight.
- To a margin that ignores holes, a straight side of the rim is one edge, even if a hole touches it.
- An inner edge that runs off a piece in a hole is measured both to that piece's rim and to the rim
  around the hole.
- Ink that touches a piece in a hole is measured to it if it doesn't lie on any piece around it, as
  when it's all over the hole.
