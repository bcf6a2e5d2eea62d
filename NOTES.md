# Notes

## Open questions about the spec
- **Do polygons that overlap or abut in one layer count as one piece?** We say yes, whatever their
  labels, since that's what the process makes of them.
- **Are two pieces that touch at a single point "edges that meet at a corner"?** We say that only
  edges that are next to each other around the point are. The others are 0 apart, so the point
  breaks any positive width or spacing. Otherwise two squares would fail when they're 1 apart or
  overlap by 1, and pass in between.
- **Does the angle limit also apply to edges that don't meet?** We say no. They can face each other
  whenever they're less than 90° from opposite. Otherwise, lowering the limit to allow sharp tips
  would also hide a tip that nearly touches a wall.
- **What if a shape isn't inside what should enclose it at all?** We report it, even with a margin
  of 0.

## Rules that must always hold
1. A feature right at its limit passes, and one that's under it by any amount fails.
2. No neck, gap or margin that's too small is missed.
3. A neck is measured through material and a gap through empty space, never across a third edge.
4. Edges that meet at a corner are judged by the angle limit alone.
5. Each violating pair of edges appears once per rule, in exactly one trouble spot.
6. A trouble spot's measuring line is the shortest of all its findings.
7. The same material gives the same trouble spots, however it's drawn. Redundant vertices never
   create a new one.

## Other rules that a user would notice
- Where an inner edge and an outer edge run together, they're reported as touching, and no margin
  is measured from or to that stretch.
- Edges of different layers never form a corner, so a margin has no angle limit.
- Two parallel edges are measured in the middle of the first stretch where they see each other.
- A rule's spots are in a fixed order, roughly from left to right, whatever order the polygons are in.
- A layer that no rule names isn't looked at, apart from its name.
