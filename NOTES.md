# Notes

## Open questions
There are none.

## Rules that must always hold
1. A feature right at its limit passes, and one that's under it by any amount fails.
2. No neck, gap or margin that's too small is missed, however deep in the artwork its edge lies and
   however narrow the opening that it's seen through. Two separate pieces, or two holes, that are
   too close are reported at their true distance, exactly. The one exception is a forgiven tip.
3. A neck is measured through material and a gap through empty space. No neck, gap or margin is
   measured across a third edge, wherever along the line that edge lies.
4. A width or a gap is measured straight across, by a line that stands square to the outline at one
   end or both. So a round pad, hole or stroke end is judged by its width across.
5. Edges that meet at a corner are judged by the angle limit alone, and it applies to no others.
   Edges that don't meet can face each other whenever they're less than 90° from opposite.
6. A touch at a point breaks any positive width or spacing. Only edges that are next to each other
   around the point form a corner, and the others are 0 apart.
7. Each violating pair of edges appears once per rule, in exactly one spot, reported or forgiven.
8. A trouble spot's measuring line is the shortest of all its findings.
9. Polygons of one layer that overlap or abut are fused into one piece, whatever their labels. The
   same material gives the same trouble spots, however it's drawn, so redundant vertices never
   create a new one.
10. What the outer layer doesn't cover is reported, even at a margin of 0, and even over a hole that
    the margin ignores.
11. An allowance only sets spots aside: the reported and the forgiven ones together are exactly
    those that the rules give with no allowance, each once and unchanged. A spot is forgiven just if
    it's a tip whose depth is at most the allowance, so raising that never brings one back. A tip has
    only findings that are too close, is all on one loop, and is at most half as deep as that loop is
    across. Both comparisons are exact.
12. A margin that ignores holes is measured only to the rim of the piece that the ink lies on,
    straight through that piece's holes and any pieces in them. Here "ink" is a whole connected piece
    of the inner layer.
    - Ink that's too near that rim is reported, unless nearer ink hides it, which even ink on a piece
      in a hole does. Ink that's all covered, and is at least the margin from that rim, passes.
    - Each separate piece has its own rim, even inside another's hole. Ink on a surrounding piece is
      never measured to the rim of a piece in its hole, even where they touch, unless some of it lies
      on that piece too.
    - An open notch is rim, and so is a hole that cuts the card in two. A hole that touches the rim
      at one point is a hole.
13. A line that's under its rule's distance never prints as long as that distance. If rounding would
    make it, it prints as the distance less 0.01.

## Other rules that a user would notice
- Where an inner edge and an outer edge run together, they're reported as touching, and no margin
  is measured from or to that stretch.
- Edges of different layers never form a corner, so a margin has no angle limit.
- Where the outline touches itself, a line that ends there is square or not by one corner: the one
  that its edge forms around the material (for a width) or the empty space (for a spacing).
- Two parallel edges are measured in the middle of the first stretch where they see each other.
- A rule's spots are in a fixed order, roughly from left to right, whatever order the polygons are in.
  Those with only uncovered edges come last.
- A spot's `rule` is the one that the caller gave, with its tip allowance. A rule's text leaves the
  allowance out, as it does the angle and whether a margin ignores holes.
- If an edge reaches the rule's distance exactly at a corner, that corner is on the tip's stretch. A
  point where the outline touches itself is a corner of each loop there, even one that runs straight.
- To a margin that ignores holes, an inner edge that runs off a piece in a hole is measured both to
  that piece's rim and to the rim around the hole.
- Such a margin also measures ink to a piece in a hole that it only touches, if it doesn't lie on any
  piece around that one, as when it's all over the hole.
