# Notes

## Open questions
Each says what the package does today.
1. **Should a part of no width be reported?** Two blocks that one outline joins by a bridge of no
   width pass any width that the blocks do, though they'd fall apart. A spike that leaves the outer
   layer passes a margin, and a hole with no area is ignored. Rounding a hairline to whole points can
   make any of these. Refusing them would also refuse a hole that's drawn by a cut from the outline,
   and some redundant vertices.
2. **Should a finely drawn circle be forgiven its steps?** With 360 sides, a pad that's 200 across
   fails a width of 160, and one that's 50 across fails 12. Passing those takes a tolerance, which
   rule 12 doesn't have.
3. **Should a tiny triangle fail a width?** (0, 0), (4, 0), (2, 3) passes a width of 100 at an angle
   of 45, by rule 4. So does a dart that's 6 wide and 100 long, at an angle of 0. The alternative is
   to report any piece or hole that fits a slot under the limit. The default angle catches both.
4. **Should a cut-off tip be measured along the cut?** A tip that's 2 wide, between sides 85° apart,
   passes a width of 15. The other way, a regular pentagon that's 1809 across fails 1400, since each
   side counts as a tip. Both follow from rule 12.

## Rules that must always hold
1. A feature right at its limit passes, and one that's under it by any amount fails.
2. No neck, gap or margin that's too small is missed. Two separate pieces, or two holes, that are too
   close are reported at their true distance, exactly.
3. A neck is measured through material and a gap through empty space, never across a third edge.
4. Edges that meet at a corner are judged by the angle limit alone.
5. Each violating pair of edges appears once per rule, in exactly one trouble spot.
6. A trouble spot's measuring line is the shortest of all its findings.
7. The same material gives the same trouble spots, however it's drawn. Redundant vertices never
   create a new one.
8. Polygons of one layer that overlap or abut are fused into one piece, whatever their labels.
9. A touch at a point breaks any positive width or spacing. Only edges that are next to each other
   around the point form a corner, and the others are 0 apart.
10. The angle limit applies only to corners. Edges that don't meet can face each other whenever
    they're less than 90° from opposite.
11. What the outer layer doesn't cover is reported, even at a margin of 0.
12. A width or a gap is measured straight across, by a line that stands square to the outline at one
    end or both. So a round pad, hole or stroke end is judged by its width across.

## Other rules that a user would notice
- Where an inner edge and an outer edge run together, they're reported as touching, and no margin
  is measured from or to that stretch.
- Edges of different layers never form a corner, so a margin has no angle limit.
- Where the outline touches itself, a line that ends there is square or not by one corner: the one
  that its edge forms around the material (for a width) or the empty space (for a spacing).
- Two parallel edges are measured in the middle of the first stretch where they see each other.
- A rule's spots are in a fixed order, roughly from left to right, whatever order the polygons are in.
  Those with only uncovered edges come last.
- A spot where a hole in the outer layer lies wholly under the inner one has just the outer layer's
  labels, since its lines end on the hole.
- A layer that no rule names isn't looked at, apart from its name.
