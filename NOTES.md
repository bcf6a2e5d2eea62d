# Notes

## Open questions
None.

## Rules that must always hold
1. A feature right at its limit passes, and one that's under it by any amount fails.
2. No neck, gap or margin that's too small is missed, however deep in the artwork its edge lies and
   however narrow the opening that it's seen through. Two separate pieces, or two holes, that are
   too close are reported at their true distance, exactly.
3. A neck is measured through material and a gap through empty space. No neck, gap or margin is
   measured across a third edge, wherever along the line that edge lies.
4. Edges that meet at a corner are judged by the angle limit alone.
5. Each violating pair of edges appears once per rule, in exactly one trouble spot.
6. A trouble spot's measuring line is the shortest of all its findings.
7. The same material gives the same trouble spots, however it's drawn. Redundant vertices never
   create a new one.
8. Polygons of one layer that overlap or abut are fused into one piece, whatever their labels.
9. A touch at a point breaks any positive width or spacing. Only edges that are next to each other
   around the point form a corner, and the others are 0 apart.
10. The angle limit applies only to corners. Edges that don't meet can face each other whenever
    they're less than 90° from opposite.
11. What the outer layer doesn't cover is reported, even at a margin of 0.
12. A width or a gap is measured straight across, by a line that stands square to the outline at one
    end or both. So a round pad, hole or stroke end is judged by its width across.

## Other rules that a user would notice
- Where an inner edge and an outer edge run together, they're reported as touching, and no margin
  is measured from or to that stretch.
- Edges of different layers never form a corner, so a margin has no angle limit.
- Where the outline touches itself, a line that ends there is square or not by one corner: the one
  that its edge forms around the material (for a width) or the empty space (for a spacing).
- Two parallel edges are measured in the middle of the first stretch where they see each other.
- A rule's spots are in a fixed order, roughly from left to right, whatever order the polygons are in.
  Those with only uncovered edges come last.
- A spot where a hole in the outer layer lies wholly under the inner one has just the outer layer's
  labels, since its lines end on the hole.
- A layer that no rule names isn't looked at, apart from its name.
